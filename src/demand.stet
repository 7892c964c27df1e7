// Which copies each request might buy, and which copies are contested. This is worked out before
// any turn, and again only if held books are released, so it doesn't depend on who wins what.
import graph
import ./catalog { Catalog }
import ./holdings { Holdings }
import ./market { BuyerId, ListingId, RequestId, SellerId }
import ./money { Amount }
import ./parcel { Book }
import ./rivals { Rivals }
import ./shelves { Shelf, ShelfId, Shelves }

// A copy has the right edition and condition for a request, and could be within its top price if
// the buyer's other requests shared the postage.
pub data Want { request: RequestId, listing: ListingId }

// A copy that a buyer wants, and their oldest request for it. It's contested only if it would be
// for all their requests.
pub data WantedCopy { oldest: Want, is_contested: Bool }

pub type Demand {
  pub readonly holdings: Holdings,
  pub readonly by_request: SideTable<RequestId, Shelves>,
  by_buyer: SideTable<BuyerId, List<ShelfId>>,            // By seller, and then by age.
  pub readonly request_counts: SideTable<BuyerId, Size>,  // With those that are filled.
  pub readonly is_contested: Marks,

  // The most books that a buyer's requests could put in one parcel, if they had the seller to
  // themselves and no budget. That counts held books, and may be left out if it's under 2.
  largest_parcels: Map<(BuyerId, SellerId), Size>,

  // Each copy that a buyer wants, just once. By seller, and then by price.
  copies_by_buyer: SideTable<BuyerId, List<WantedCopy>>,
}

// Every want is for a copy that suits its request, and is filed under the right request and buyer.
pub spec fn Demand.is_for(self, catalog: Catalog) -> Bool {
  are_shelved(catalog, @by_request)
    and every at, ids in @by_buyer.items { are_shelves_of(catalog, @by_request, at, ids) }
}

spec fn are_shelved(catalog: Catalog, by_request: SideTable<RequestId, Shelves>) -> Bool {
  every request: RequestId {
    if by_request.get(request) is some(shelves) { shelves.are_for(catalog, request) }
  }
}

spec fn all_suit(catalog: Catalog, copies_for: SideTable<RequestId, List<ListingId>>) -> Bool {
  every request: RequestId {
    if copies_for.get(request) is some(listings) {
      every listing in listings { catalog.suits(request, listing) }
    }
  }
}

spec fn are_shelves_of(
  catalog: Catalog,
  by_request: SideTable<RequestId, Shelves>,
  buyer: Int,
  ids: [ShelfId],
) -> Bool {
  (every id in ids { is_shelf_of(catalog, by_request, buyer, id) }) and every later in 0..ids.size {
    every earlier in 0..later { ids[earlier].seller <= ids[later].seller }
  }
}

spec fn is_shelf_of(
  catalog: Catalog,
  by_request: SideTable<RequestId, Shelves>,
  buyer: Int,
  id: ShelfId,
) -> Bool {
  catalog.buyer_of.get(id.request) is some(owner)
    and Int(owner) == buyer
    and by_request.get(id.request) is some(shelves)
    and shelves.ids.has(id)
}

pub fn Demand.new(catalog: Catalog) -> Demand {
  claim result.is_for(catalog)

  Demand.given(catalog, Holdings(catalog), found => found)
}

// Takes the held books that a withdrawal took out of their parcels. Their requests wait again, and
// the copies that weren't withdrawn go back on sale.
pub fn Demand.release(edit self, catalog: Catalog, books: [Book], withdrawn: Set<ListingId>) {
  claim @is_for(catalog)
  claim every listing: ListingId {
    books.any(book => book.listing == listing)
      or @is_contested.get(listing) == (old @is_contested).get(listing)
  }

  relisted = books.map(book => book.listing).filter(listing => not withdrawn.has(listing))
  for book in books { @holdings.release(catalog, book) }
  for listing in relisted { @holdings.relist(listing) }

  // The other copies stay as they were marked, since some have been counted against the limit.
  var fresh = Demand.given(catalog, @holdings, found => {
    var marks = @is_contested
    for listing in relisted { marks[listing] = found[listing] }
    marks
  })

  // As with any withdrawal, a copy that was within reach doesn't become too dear all along.
  for shelf, size in @largest_parcels {
    fresh.largest_parcels[shelf] = max(size, fresh.largest_parcels.get(shelf) else 0)
  }

  self = fresh
}

// Which copies are contested.
pub type Marks = SideTable<ListingId, Bool>

// Whether the copy would count toward the contested limit, if that request had it. One that goes
// back to the request that it was held for doesn't, just as if it had stayed.
pub fn counts(catalog: Catalog, is_contested: Marks, want: Want) -> Bool {
  is_contested[want.listing] and not catalog.was_held_for(want.request, want.listing)
}

// `mark` is given the copies that these requests would make contested, and has the last word.
inline fn Demand.given(
  catalog: Catalog,
  take holdings: Holdings,
  mark: fn(Marks) -> Marks,
) -> Demand {
  claim result.is_for(catalog)

  var requests_of = SideTable<BuyerId, List<RequestId>>.filled(catalog.market.buyers, [])
  for request in catalog.request_ids() { requests_of[catalog.buyer_of[request]].push(request) }
  wants_of = SideTable<BuyerId, List<Want>>.filled_by(
    requests_of.items,
    requests => wants_of_buyer(
      catalog,
      holdings,
      requests.filter(it => not holdings.has_filled(it)),
    ),
  )
  copies_for = file_by_request(catalog, wants_of.items)
  is_contested = mark(find_contested(catalog, holdings, copies_for))
  largest_parcels = find_largest_parcels(catalog, holdings, wants_of)
  copies_by_buyer = SideTable<BuyerId, List<WantedCopy>>.filled_by(
    wants_of.items,
    wants => one_per_copy(catalog, is_contested, wants),
  )

  by_request = shelve(catalog, is_contested, copies_for)
  Demand {
    holdings,
    by_buyer: file_by_buyer(catalog, by_request),
    by_request,
    request_counts: SideTable<BuyerId, Size>.filled_by(
      requests_of.items,
      requests => requests.size,
    ),
    is_contested,
    largest_parcels,
    copies_by_buyer,
  }
}

// Each request's copies, in listing order.
fn file_by_request(
  catalog: Catalog,
  wants_of: [List<Want>],
) -> SideTable<RequestId, List<ListingId>> {
  proved require every wants in wants_of {
    every want in wants { catalog.suits(want.request, want.listing) }
  }

  claim all_suit(catalog, result)

  var copies_for = SideTable<RequestId, List<ListingId>>.filled(catalog.market.requests, [])
  for wants in wants_of {
    for want in wants { copies_for[want.request].push(want.listing) }
  }

  for edit listings in copies_for.items { listings.sort() }
  copies_for
}

fn shelve(
  catalog: Catalog,
  is_contested: Marks,
  take copies_for: SideTable<RequestId, List<ListingId>>,
) -> SideTable<RequestId, Shelves> {
  proved require all_suit(catalog, copies_for)
  claim are_shelved(catalog, result)

  var by_request = SideTable<RequestId, Shelves>()
  for at, request in catalog.request_ids() {
    invariant by_request.items.size == at and are_shelved(catalog, by_request)
    invariant all_suit(catalog, copies_for)

    copies = replace(edit copies_for[request], [])
    by_request.push(Shelves(catalog, request, copies, listing => {
      counts(catalog, is_contested, Want { request, listing })
    }))
  }

  by_request
}

fn file_by_buyer(
  catalog: Catalog,
  by_request: SideTable<RequestId, Shelves>,
) -> SideTable<BuyerId, List<ShelfId>> {
  proved require are_shelved(catalog, by_request)
  claim every at, ids in result.items { are_shelves_of(catalog, by_request, at, ids) }

  var by_buyer = SideTable<BuyerId, List<ShelfId>>.filled(catalog.market.buyers, [])
  for request in catalog.request_ids() {
    invariant every at, ids in by_buyer.items {
      every id in ids { is_shelf_of(catalog, by_request, at, id) }
    }

    by_buyer[catalog.buyer_of[request]].extend(by_request[request].ids)
  }

  for edit ids in by_buyer.items { ids.sort_by_int(id => Int(id.seller)) }
  by_buyer
}

// Whether the top price covers the copy alone, or in the largest parcel that the buyer could fill.
pub fn Demand.is_within_reach(self, catalog: Catalog, want: Want) -> Bool {
  shelf = (catalog.buyer_of[want.request], catalog.seller_of[want.listing])
  fits_alone(catalog, @holdings, want)
    or (@largest_parcels.get(shelf) is some(size) and fits(catalog, want, size))
}

// Whether the top price covers the copy with no other book of the day's to share its postage.
pub fn fits_alone(catalog: Catalog, holdings: Holdings, want: Want) -> Bool {
  fits(catalog, want, holdings.sharing(catalog, want.request, want.listing) + 1)
}

// One seller's shelves for all the buyer's requests, oldest request first.
pub fn Demand.shelves_from(self, buyer: BuyerId, seller: SellerId) -> [ShelfId] {
  ids = @by_buyer[buyer][..]
  start = ids.partition_point(id => id.seller < seller)
  end = ids.partition_point(id => id.seller <= seller)
  ids[start..end]
}

pub fn Demand.shelf(self, id: ShelfId) -> Shelf { @by_request[id.request].get(id) }

// Each copy that the buyer wants from one seller, cheapest first.
pub fn Demand.copies_from(
  self,
  catalog: Catalog,
  buyer: BuyerId,
  seller: SellerId,
) -> [WantedCopy] {
  copies = @copies_by_buyer[buyer][..]
  start = copies.partition_point(it => catalog.seller_of[it.oldest.listing] < seller)
  end = copies.partition_point(it => catalog.seller_of[it.oldest.listing] <= seller)
  copies[start..end]
}

// Takes one buyer's wants, and orders their copies by seller and then by price.
fn one_per_copy(catalog: Catalog, is_contested: Marks, wants: [Want]) -> List<WantedCopy> {
  var copies = Map<ListingId, WantedCopy>()
  for want in wants {
    edit one = copies.get_or_insert(want.listing, WantedCopy { oldest: want, is_contested: true })
    if not counts(catalog, is_contested, want) { one.is_contested = false }
  }

  copies.values().sorted_by(it => {
    (catalog.seller_of[it.oldest.listing], catalog.listing(it.oldest.listing).price)
  })
}

// Takes one buyer's requests, oldest first. The wants are ordered by seller, and then by age.
fn wants_of_buyer(catalog: Catalog, holdings: Holdings, requests: [RequestId]) -> List<Want> {
  claim every want in result {
    catalog.suits(want.request, want.listing) and requests.has(want.request)
  }

  var suitable = List<Want>()
  for request in requests {
    invariant every want in suitable {
      catalog.suits(want.request, want.listing) and requests.has(want.request)
    }

    for listing in catalog.suitable_listings(request) {
      if holdings.is_listed(listing) { suitable.push(Want { request, listing }) }
    }
  }

  suitable.sort_by_int(want => Int(catalog.seller_of[want.listing]))
  var sharers = Map<SellerId, Size>()
  for shelf in suitable.chunks_by(want => catalog.seller_of[want.listing]) {
    held = holdings.sharing(catalog, shelf[0].request, shelf[0].listing)
    sharers[catalog.seller_of[shelf[0].listing]] = held + shelf.chunks_by(want => want.request).size
  }

  suitable.filter(want => fits(catalog, want, sharers[catalog.seller_of[want.listing]]))
}

fn find_largest_parcels(
  catalog: Catalog,
  holdings: Holdings,
  wants_of: SideTable<BuyerId, List<Want>>,
) -> Map<(BuyerId, SellerId), Size> {
  var sizes = holdings.sizes
  for wants in wants_of.items {
    for shelf in wants.chunks_by(want => catalog.seller_of[want.listing]) {
      size = largest_parcel(catalog, holdings, shelf)
      if size < 2 { continue }
      sizes[(catalog.buyer_of[shelf[0].request], catalog.seller_of[shelf[0].listing])] = size
    }
  }

  sizes
}

// Takes what one buyer wants from one seller, by request. A smaller parcel has larger shares, so
// this hopes for a book for every request, and lowers its hopes until that many books fit.
fn largest_parcel(catalog: Catalog, holdings: Holdings, shelf: [Want]) -> Size {
  held = holdings.sharing(catalog, shelf[0].request, shelf[0].listing)
  var size = held + shelf.chunks_by(want => want.request).size
  while size > max(held, 1) {
    filled = held + most_books(shelf.filter(want => fits(catalog, want, size)))
    if filled >= size { break }
    size = filled
  }

  size
}

// The most of these wants that can be met at once, with no request or copy used twice.
fn most_books(wants: [Want]) -> Size {
  if wants.size <= 1 { return wants.size }

  var requests = Map<RequestId, Int>(), copies = Map<ListingId, Int>(), edges = List<(Int, Int)>()
  for want in wants {
    request_node = requests.get_or_insert(want.request, requests.size + copies.size)
    copy_node = copies.get_or_insert(want.listing, requests.size + copies.size)
    edges.push((request_node, copy_node))
  }

  network = graph.Network.undirected(requests.size + copies.size, edges)
    else panic("every node was numbered above")
  network.maximum_matching().count(partner => partner is not none) / 2
}

inline fn fits(catalog: Catalog, want: Want, parcel_size: Size) -> Bool {
  cost(catalog, want, parcel_size) <= catalog.request(want.request).top_price
}

inline fn cost(catalog: Catalog, want: Want, parcel_size: Size) -> Amount {
  postage = catalog.postage(catalog.buyer_of[want.request], catalog.slot_for(want.listing))
  catalog.listing(want.listing).price + postage.largest_share(parcel_size)
}

// A copy is contested if several buyers want it, unless there are plainly enough to go around: each
// of its rivals has as many choices as this copy has rivals, and is sure of one of them. Without
// that exception, common books would use up the limit that's meant for rare ones.
fn find_contested(
  catalog: Catalog,
  holdings: Holdings,
  copies_for: SideTable<RequestId, List<ListingId>>,
) -> Marks {
  rivals =
    Rivals(catalog, request => within_budget(catalog, holdings, request, copies_for[request]))

  var choices = SideTable<RequestId, Choices>()
  for request in catalog.request_ids() {
    copies = within_budget(catalog, holdings, request, copies_for[request])
    affordable = copies.filter(listing => fits_alone(catalog, holdings, Want { request, listing }))
    alone = count_if_sure(catalog, rivals, affordable)
    choices.push(Choices {
      alone,
      shared: if affordable == copies { alone } else { count_if_sure(catalog, rivals, copies) },
    })
  }

  var is_contested = Marks()
  for listing: ListingId, _ in catalog.market.listings {
    requests = rivals.by_listing[listing]
    has_two_buyers = requests.any(it => catalog.buyer_of[it] != catalog.buyer_of[requests[0]])
    is_contested.push(
      has_two_buyers and requests.any(request => {
        choices[request].alone < requests.size
          and (choices[request].shared < requests.size
            or fits_alone(catalog, holdings, Want { request, listing }))
      })
    )
  }

  is_contested
}

// How many copies a request could buy by itself, and how many it's a rival for. The second is no
// comfort for losing a copy that it could have bought by itself, since its parcel may never form.
data Choices { alone: Size, shared: Size }

// A request's choices count for nothing if other requests could take them all.
fn count_if_sure(catalog: Catalog, rivals: Rivals, choices: List<ListingId>) -> Size {
  if rivals.leave_one_of(catalog, choices) { choices.size } else { 0 }
}

fn within_budget(
  catalog: Catalog,
  holdings: Holdings,
  request: RequestId,
  listings: [ListingId],
) -> List<ListingId> {
  buyer = catalog.buyer_of[request]
  allowance = holdings.allowance(catalog, buyer)
  listings.filter(listing => {
    size = holdings.sharing(catalog, request, listing) + 1
    postage = catalog.postage(buyer, catalog.slot_for(listing)).for_last_of(size)
    catalog.listing(listing).price + postage <= allowance
  })
}
