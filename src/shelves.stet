// The copies that one request wants, arranged so that a turn needn't price them all.
import ./catalog { Catalog }
import ./market { ListingId, RequestId, SellerId }

// One seller's contested copies, or their others. They're by price, and then in listing order. They
// all add the same postage, so if one is too dear or over the budget, so are those after it.
pub data Shelf { request: RequestId, copies: [ListingId] }

// Where a shelf is among its request's copies.
pub data ShelfId { request: RequestId, seller: SellerId, start: u32, end: u32 }

// By seller, with the contested copies last.
pub type Shelves { pub readonly copies: List<ListingId>, pub readonly ids: List<ShelfId> }

pub spec fn Shelves.are_for(self, catalog: Catalog, request: RequestId) -> Bool {
  (every listing in @copies { catalog.suits(request, listing) })
    and every id in @ids { id.request == request and id.is_in(catalog, @copies) }
}

// Its copies are all its seller's.
pub spec fn ShelfId.is_in(self, catalog: Catalog, copies: [ListingId]) -> Bool {
  @start <= @end <= copies.size
    and every at in Int(@start)..Int(@end) { catalog.seller_of.get(copies[at]) == @seller }
}

// Takes the copies in listing order.
pub fn Shelves.new(
  catalog: Catalog,
  request: RequestId,
  take copies: List<ListingId>,
  is_contested: fn(ListingId) -> Bool,
) -> Shelves {
  claim if (every listing in old copies { catalog.suits(request, listing) }) {
    result.are_for(catalog, request)
  }

  copies.sort_by_int(listing => catalog.listing(listing).price.units)
  copies.sort_by_int(listing => Int(catalog.seller_of[listing]) * 2 + Int(is_contested(listing)))
  var ids = List<ShelfId>(), start = 0
  while start < copies.size {
    (seller, mark) = (catalog.seller_of[copies[start]], is_contested(copies[start]))
    size = copies[start..].find_where(
      it => catalog.seller_of[it] != seller or is_contested(it) != mark
    ) else (copies.size - start)
    ids.push(ShelfId { request, seller, start: u32(start), end: u32(start + size) })
    start += size
  }

  Shelves { copies, ids }
}

pub fn Shelves.get(self, id: ShelfId) -> Shelf {
  Shelf { request: id.request, copies: @copies[Int(id.start)..Int(id.end)] }
}

pub fn Shelves.list(self) -> List<Shelf> {
  claim every shelf in result {
    (any id in @ids { id.request == shelf.request })
      and every listing in shelf.copies { @copies.has(listing) }
  }

  @ids.map(id => @get(id))
}
