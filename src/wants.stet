// Which copies each waiting request might buy. It doesn't depend on who wins what.
import ./catalog { Catalog }
import ./holdings { Holdings }
import ./market { BuyerId, ListingId, RequestId, SellerId }
import ./money { Amount }

// A copy has the right edition and condition for a request, and could be within its top price if
// the buyer's other requests shared the postage.
pub data Want { request: RequestId, listing: ListingId }

// The same wants, filed in two ways.
pub data Wants {
  by_buyer: SideTable<BuyerId, List<Want>>,           // By seller, and then by age.
  by_request: SideTable<RequestId, List<ListingId>>,  // In listing order.
}

pub spec fn all_suit(catalog: Catalog, copies_for: SideTable<RequestId, List<ListingId>>) -> Bool {
  every request: RequestId {
    if copies_for.get(request) is some(listings) {
      every listing in listings { catalog.suits(request, listing) }
    }
  }
}

pub fn Wants.new(catalog: Catalog, holdings: Holdings) -> Wants {
  claim all_suit(catalog, result.by_request)

  var waiting = SideTable<BuyerId, List<RequestId>>.filled(catalog.market.buyers, [])
  for request in catalog.request_ids() {
    if not holdings.has_filled(request) { waiting[catalog.buyer_of[request]].push(request) }
  }

  by_buyer = SideTable<BuyerId, List<Want>>.filled_by(
    waiting.items,
    requests => wants_of_buyer(catalog, holdings, requests),
  )

  Wants { by_request: file_by_request(catalog, by_buyer.items), by_buyer }
}

// Takes one buyer's requests, oldest first. The wants are ordered by seller, and then by age.
fn wants_of_buyer(catalog: Catalog, holdings: Holdings, requests: [RequestId]) -> List<Want> {
  claim every want in result {
    catalog.suits(want.request, want.listing) and requests.has(want.request)
  }

  var suitable = List<Want>()
  for request in requests {
    invariant every want in suitable {
      catalog.suits(want.request, want.listing) and requests.has(want.request)
    }

    for listing in catalog.suitable_listings(request) {
      if holdings.is_listed(listing) { suitable.push(Want { request, listing }) }
    }
  }

  suitable.sort_by_int(want => Int(catalog.seller_of[want.listing]))
  var sharers = Map<SellerId, Size>()
  for from_seller in suitable.chunks_by(want => catalog.seller_of[want.listing]) {
    first = from_seller[0]
    held = holdings.sharing(catalog, first.request, first.listing)
    requests_sharing = from_seller.chunks_by(want => want.request).size
    sharers[catalog.seller_of[first.listing]] = held + requests_sharing
  }

  suitable.filter(want => fits(catalog, want, sharers[catalog.seller_of[want.listing]]))
}

fn file_by_request(
  catalog: Catalog,
  wants_of: [List<Want>],
) -> SideTable<RequestId, List<ListingId>> {
  proved require every wants in wants_of {
    every want in wants { catalog.suits(want.request, want.listing) }
  }

  claim all_suit(catalog, result)

  var copies_for = SideTable<RequestId, List<ListingId>>.filled(catalog.market.requests, [])
  for wants in wants_of {
    for want in wants { copies_for[want.request].push(want.listing) }
  }

  for edit listings in copies_for.items { listings.sort() }
  copies_for
}

// Whether the top price covers the copy with no other book of the day's to share its postage.
pub fn fits_alone(catalog: Catalog, holdings: Holdings, want: Want) -> Bool {
  fits(catalog, want, holdings.sharing(catalog, want.request, want.listing) + 1)
}

// Whether the top price covers the copy in a parcel of that many books.
pub inline fn fits(catalog: Catalog, want: Want, parcel_size: Size) -> Bool {
  cost(catalog, want, parcel_size) <= catalog.request(want.request).top_price
}

inline fn cost(catalog: Catalog, want: Want, parcel_size: Size) -> Amount {
  postage = catalog.postage(catalog.buyer_of[want.request], catalog.slot_for(want.listing))
  catalog.listing(want.listing).price + postage.largest_share(parcel_size)
}
