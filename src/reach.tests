import ./demand { Demand }
import ./market { Request }
import ./samples { listed, sample, wanted }

// Which requests have the first listing within reach. A book at 10.00 costs 12.50 in a parcel of
// two, and 12.00 in one of three.
fn reaches(requests: List<Request>) -> List<Bool> {
  listings = ["attic/emma", "attic/kim", "attic/nana", "barn/kim"].map(id => listed(id, 10))
  catalog = Catalog(sample(listings, requests))
  (demand, listing) = (Demand(catalog), ListingId.at(catalog.market.listings, 0))
  catalog.request_ids().map(request => demand.is_within_reach(catalog, Want { request, listing }))
}

test "a copy is within reach of a parcel only if each book has a copy of its own, and fits" {
  ann = wanted("ann/emma+kim+nana", 12)
  expect reaches([ann, wanted("ann/emma+kim", 12), wanted("ann/emma", 12)]) == [true, true, true]
  expect reaches([ann, wanted("ann/emma", 12), wanted("ann/emma/2", 12.49)])
    == [false, false, false]
  expect reaches([wanted("ann/emma", 12), wanted("ann/emma+kim", 12.50), wanted("ann/kim", 12.50)])
    == [false, true, true]
  expect reaches([wanted("ann/emma", 12.50), wanted("bo/kim", 14)]) == [false, true]
}
