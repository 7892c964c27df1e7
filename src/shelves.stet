// The copies that each request wants, arranged so that a turn needn't price them all.
import ./catalog { Catalog }
import ./contested { Marks, counts_toward_limit }
import ./market { BuyerId, ListingId, RequestId, SellerId }
import ./wants { Want, all_suit }

// The copies that a request wants from one seller: either the contested ones, or the others.
// They're by price, and then in listing order. They all add the same postage, so if one is too dear
// or over the budget, so are those after it.
pub data Shelf { request: RequestId, copies: [ListingId] }

// Where a shelf is among its request's copies.
pub data ShelfId { request: RequestId, seller: SellerId, start: u32, end: u32 }

pub type Shelves {
  by_request: SideTable<RequestId, Bookcase>,
  by_buyer: SideTable<BuyerId, List<ShelfId>>,  // By seller, and then by age.
}

// Every shelf has copies that suit its request, and is filed under the right request and buyer.
pub spec fn Shelves.are_for(self, catalog: Catalog) -> Bool {
  are_shelved(catalog, @by_request)
    and every at, ids in @by_buyer.items { are_shelves_of(catalog, @by_request, at, ids) }
}

spec fn are_shelved(catalog: Catalog, by_request: SideTable<RequestId, Bookcase>) -> Bool {
  every request: RequestId {
    if by_request.get(request) is some(bookcase) { bookcase.is_for(catalog, request) }
  }
}

spec fn are_shelves_of(
  catalog: Catalog,
  by_request: SideTable<RequestId, Bookcase>,
  buyer: Int,
  ids: [ShelfId],
) -> Bool {
  (every id in ids { is_shelf_of(catalog, by_request, buyer, id) }) and every later in 0..ids.size {
    every earlier in 0..later { ids[earlier].seller <= ids[later].seller }
  }
}

spec fn is_shelf_of(
  catalog: Catalog,
  by_request: SideTable<RequestId, Bookcase>,
  buyer: Int,
  id: ShelfId,
) -> Bool {
  catalog.buyer_of.get(id.request) is some(owner)
    and Int(owner) == buyer
    and by_request.get(id.request) is some(bookcase)
    and bookcase.ids.has(id)
}

// Takes each request's copies, in listing order.
pub fn Shelves.new(
  catalog: Catalog,
  is_contested: Marks,
  take copies_for: SideTable<RequestId, List<ListingId>>,
) -> Shelves {
  proved require all_suit(catalog, copies_for)
  claim result.are_for(catalog)

  by_request = shelve(catalog, is_contested, copies_for)
  Shelves { by_buyer: file_by_buyer(catalog, by_request), by_request }
}

fn shelve(
  catalog: Catalog,
  is_contested: Marks,
  take copies_for: SideTable<RequestId, List<ListingId>>,
) -> SideTable<RequestId, Bookcase> {
  proved require all_suit(catalog, copies_for)
  claim are_shelved(catalog, result)

  var by_request = SideTable<RequestId, Bookcase>()
  for at, request in catalog.request_ids() {
    invariant by_request.items.size == at and are_shelved(catalog, by_request)
    invariant all_suit(catalog, copies_for)

    copies = replace(edit copies_for[request], [])
    by_request.push(Bookcase(catalog, request, copies, listing => {
      counts_toward_limit(catalog, is_contested, Want { request, listing })
    }))
  }

  by_request
}

fn file_by_buyer(
  catalog: Catalog,
  by_request: SideTable<RequestId, Bookcase>,
) -> SideTable<BuyerId, List<ShelfId>> {
  proved require are_shelved(catalog, by_request)
  claim every at, ids in result.items { are_shelves_of(catalog, by_request, at, ids) }

  var by_buyer = SideTable<BuyerId, List<ShelfId>>.filled(catalog.market.buyers, [])
  for request in catalog.request_ids() {
    invariant every at, ids in by_buyer.items {
      every id in ids { is_shelf_of(catalog, by_request, at, id) }
    }

    by_buyer[catalog.buyer_of[request]].extend(by_request[request].ids)
  }

  for edit ids in by_buyer.items { ids.sort_by_int(id => Int(id.seller)) }
  by_buyer
}

// By seller, with each one's contested copies last.
pub fn Shelves.of_request(self, request: RequestId) -> List<Shelf> { @by_request[request].list() }

pub fn Shelves.has(self, want: Want) -> Bool { @by_request[want.request].copies.has(want.listing) }

// One seller's shelves for all the buyer's requests, oldest request first.
pub fn Shelves.ids_from(self, buyer: BuyerId, seller: SellerId) -> [ShelfId] {
  ids = @by_buyer[buyer][..]
  start = ids.partition_point(id => id.seller < seller)
  end = ids.partition_point(id => id.seller <= seller)
  ids[start..end]
}

pub fn Shelves.get(self, id: ShelfId) -> Shelf { @by_request[id.request].get(id) }

// One request's shelves, end to end.
type Bookcase { copies: List<ListingId>, ids: List<ShelfId> }

spec fn Bookcase.is_for(self, catalog: Catalog, request: RequestId) -> Bool {
  (every listing in @copies { catalog.suits(request, listing) })
    and every id in @ids { id.request == request and id.is_in(catalog, @copies) }
}

// Its copies are all its seller's.
spec fn ShelfId.is_in(self, catalog: Catalog, copies: [ListingId]) -> Bool {
  @start <= @end <= copies.size
    and every at in Int(@start)..Int(@end) { catalog.seller_of.get(copies[at]) == @seller }
}

// Takes the copies in listing order.
fn Bookcase.new(
  catalog: Catalog,
  request: RequestId,
  take copies: List<ListingId>,
  is_contested: fn(ListingId) -> Bool,
) -> Bookcase {
  claim if (every listing in old copies { catalog.suits(request, listing) }) {
    result.is_for(catalog, request)
  }

  copies.sort_by_int(listing => catalog.listing(listing).price.units)
  copies.sort_by_int(listing => shelf_number(catalog.seller_of[listing], is_contested(listing)))
  var ids = List<ShelfId>(), start = 0
  while start < copies.size {
    (seller, mark) = (catalog.seller_of[copies[start]], is_contested(copies[start]))
    size = copies[start..].find_where(
      it => catalog.seller_of[it] != seller or is_contested(it) != mark
    ) else (copies.size - start)
    ids.push(ShelfId { request, seller, start: u32(start), end: u32(start + size) })
    start += size
  }

  Bookcase { copies, ids }
}

// Each seller has two shelves, with the contested one second. Sorting by one number is quicker than
// sorting by the pair.
fn shelf_number(seller: SellerId, is_contested: Bool) -> Int { Int(seller) * 2 + Int(is_contested) }

fn Bookcase.get(self, id: ShelfId) -> Shelf {
  Shelf { request: id.request, copies: @copies[Int(id.start)..Int(id.end)] }
}

fn Bookcase.list(self) -> List<Shelf> {
  claim every shelf in result {
    (any id in @ids { id.request == shelf.request })
      and every listing in shelf.copies { @copies.has(listing) }
  }

  @ids.map(id => @get(id))
}
