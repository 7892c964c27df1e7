import ./market { Request }
import ./samples { january, listed, sample, wanted }

// Each filled request, with its copy and what it pays including postage.
fn Settlement.sold(self) -> List<Text> {
  lines = @outcome().shipments.flat_map(shipment => shipment.lines)
  lines.map(line => "{line.request} {line.listing} {line.price + line.postage_share}").sorted()
}

test "a rare copy goes to the oldest request, and not the highest" {
  oldest = Request { ..wanted("bo/emma", 14), placed: january(1) }
  settlement = settle(sample([listed("attic/emma", 10)], [wanted("ann/emma", 90), oldest]))
  expect settlement.sold() == ["bo/emma attic/emma 14.00"]
  expect settlement.outcome().misses.map(miss => miss.request) == ["ann/emma"]
}

test "a request is passed over for its edition, condition or top price" {
  requests = [
    wanted("ann/kim", 90),
    wanted("ann/emma", 90, :very_good),
    wanted("bo/emma", 13.99),
    wanted("cy/kim+emma", 14),
  ]

  expect settle(sample([listed("attic/emma", 10)], requests)).sold()
    == ["cy/kim+emma attic/emma 14.00"]
}

test "a request gets just the cheapest copy, and the better of two that cost the same" {
  listings = [
    listed("attic/emma", 11, :as_new),
    listed("attic/kim", 10),
    listed("barn/emma", 10, :fine),
  ]

  settlement = settle(sample(listings, [wanted("ann/emma+kim", 90)]))
  expect settlement.sold() == ["ann/emma+kim barn/emma 14.00"]
  expect settlement.outcome().unsold == ["attic/emma", "attic/kim"]
}

test "a dearer copy is chosen if it saves more in postage" {
  listings = [listed("attic/emma", 10), listed("barn/kim", 8), listed("attic/kim", 10)]
  settlement = settle(sample(listings, [wanted("ann/emma", 90), wanted("ann/kim", 90)]))
  expect settlement.sold() == ["ann/emma attic/emma 12.50", "ann/kim attic/kim 12.50"]
  expect settlement.outcome().shipments.map(parcel => (parcel.postage, parcel.total)) == [(5, 25)]
}

test "a budget goes to the oldest requests that it can cover" {
  listings = [listed("attic/emma", 60), listed("attic/kim", 35.01), listed("barn/nana", 32)]
  requests = [wanted("ann/emma", 90), wanted("ann/kim", 90), wanted("ann/nana", 90)]
  expect settle(sample(listings, requests)).sold()
    == ["ann/emma attic/emma 64.00", "ann/nana barn/nana 36.00"]
}

test "an empty day settles to nothing" {
  expect settle(sample([], [])).outcome() == Outcome { shipments: [], misses: [], unsold: [] }
}

test "a buyer at the contested limit is passed over, but still gets other copies" {
  listings = [listed("attic/emma", 10), listed("attic/kim", 10), listed("attic/nana", 10)]
  requests = ["ann/emma", "ann/kim", "ann/nana", "bo/emma", "bo/kim"].map(id => wanted(id, 20))
  expect settle(Market { ..sample(listings, requests), contested_limit: 1 }).sold()
    == ["ann/emma attic/emma 12.50", "ann/nana attic/nana 12.50", "bo/kim attic/kim 14.00"]
}
