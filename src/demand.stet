// Which copies each request might buy, and which copies are contested. This is worked out once,
// before any turn, so it doesn't depend on who wins what.
import ./catalog { Catalog }
import ./market { BuyerId, ListingId, RequestId, SellerId }
import ./money { Amount }

// A copy has the right edition and condition for a request, and could be within its top price if
// the buyer's other requests shared the postage.
pub data Want { request: RequestId, listing: ListingId }

pub type Demand {
  pub readonly by_request: SideTable<RequestId, List<ListingId>>,  // In listing order.
  by_buyer: SideTable<BuyerId, List<Want>>,                        // By seller, and then by age.
  pub readonly is_contested: SideTable<ListingId, Bool>,
}

pub fn Demand.new(catalog: Catalog) -> Demand {
  var requests_of = SideTable<BuyerId, List<RequestId>>.filled(catalog.market.buyers, [])
  for request in catalog.request_ids() { requests_of[catalog.buyer_of[request]].push(request) }

  by_buyer = SideTable<BuyerId, List<Want>>.filled_by(
    requests_of.items,
    requests => wants_of_buyer(catalog, requests),
  )
  var by_request = SideTable<RequestId, List<ListingId>>.filled(catalog.market.requests, [])
  for wants in by_buyer.items {
    for want in wants { by_request[want.request].push(want.listing) }
  }

  for edit listings in by_request.items { listings.sort() }
  is_contested = find_contested(catalog, by_request)
  Demand { by_request, by_buyer, is_contested }
}

pub fn Demand.wants(self, request: RequestId, listing: ListingId) -> Bool {
  listings = @by_request[request]
  listings.get(listings.partition_point(other => other < listing)) == listing
}

// All that the buyer wants from one seller, oldest request first.
pub fn Demand.wants_from(self, catalog: Catalog, buyer: BuyerId, seller: SellerId) -> List<Want> {
  wants = @by_buyer[buyer]
  start = wants.partition_point(want => catalog.seller_of[want.listing] < seller)
  end = wants.partition_point(want => catalog.seller_of[want.listing] <= seller)
  copy wants[start..end]
}

// Takes one buyer's requests, oldest first. The wants are ordered by seller, and then by age.
fn wants_of_buyer(catalog: Catalog, requests: [RequestId]) -> List<Want> {
  var suitable = List<Want>()
  for request in requests {
    for listing in catalog.suitable_listings(request) { suitable.push(Want { request, listing }) }
  }

  suitable.sort_by_int(want => Int(catalog.seller_of[want.listing]))
  var wants = List<Want>()
  for shelf in suitable.chunks_by(want => catalog.seller_of[want.listing]) {
    largest_parcel = shelf.chunks_by(want => want.request).size
    wants.extend(shelf.filter(want => fits(catalog, want, largest_parcel)))
  }

  wants
}

fn fits(catalog: Catalog, want: Want, parcel_size: Size) -> Bool {
  cost(catalog, want.listing, parcel_size) <= catalog.request(want.request).top_price
}

fn cost(catalog: Catalog, listing: ListingId, parcel_size: Size) -> Amount {
  postage = catalog.postage(catalog.seller_of[listing])
  catalog.listing(listing).price + postage.largest_share(parcel_size)
}

// The requests that want one copy, leaving out those whose buyers' budgets can't cover it.
data Rivals { requests: Size, buyer: BuyerId, has_other_buyers: Bool, fewest_choices: Size }

// A copy is contested if several buyers want it, unless there are plainly enough to go around: each
// request that wants it can afford, without sharing postage, as many copies as this one has rivals.
// Without that exception, common books would use up the limit that's meant for rare ones.
fn find_contested(
  catalog: Catalog,
  by_request: SideTable<RequestId, List<ListingId>>,
) -> SideTable<ListingId, Bool> {
  var rivals_for = SideTable<ListingId, Rivals?>.filled(catalog.market.listings, none)
  for request in catalog.request_ids() {
    buyer = catalog.buyer_of[request]
    allowance = catalog.market.buyers[buyer].allowance(catalog.market.date)
    listings = by_request[request].filter(listing => cost(catalog, listing, 1) <= allowance)
    choices = listings.count(listing => fits(catalog, Want { request, listing }, 1))
    for listing in listings {
      so_far = rivals_for[listing]
        else Rivals { requests: 0, buyer, has_other_buyers: false, fewest_choices: choices }
      rivals_for[listing] = Rivals {
        requests: so_far.requests + 1,
        buyer,
        has_other_buyers: so_far.has_other_buyers or so_far.buyer != buyer,
        fewest_choices: min(so_far.fewest_choices, choices),
      }
    }
  }

  SideTable<ListingId, Bool>.filled_by(rivals_for.items, found => {
    found is some(rivals) and rivals.has_other_buyers and rivals.fewest_choices < rivals.requests
  })
}
