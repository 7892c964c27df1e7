import ./demand { Demand }
import ./market { Listing, Request }
import ./samples { listed, sample, wanted }

fn contested(listings: List<Listing>, requests: List<Request>) -> List<Bool> {
  Demand(Catalog(sample(listings, requests))).is_contested.items
}

test "a copy is contested between buyers, and not between one buyer's requests" {
  one = [listed("attic/emma", 10)]
  expect contested(one, [wanted("ann/emma", 14), wanted("bo/emma", 14)]) == [true]
  expect contested(one, [wanted("ann/emma", 14), wanted("ann/emma/2", 14)]) == [false]
}

test "a request that could never have the copy is no rival" {
  ann = wanted("ann/emma", 200)
  expect contested([listed("attic/emma", 10)], [ann, wanted("bo/emma", 13.99)]) == [false]
  expect contested([listed("attic/emma", 10)], [ann, wanted("bo/emma", 14, :fine)]) == [false]

  var market = sample([listed("attic/emma", 10)], [ann, wanted("bo/emma", 14)])
  market.buyers[1].monthly_budget = 13.99
  expect Demand(Catalog(market)).is_contested.items == [false]
}

test "a request that could share the postage is a rival" {
  listings = [listed("attic/emma", 10), listed("attic/kim", 10)]
  requests = [wanted("ann/emma", 14), wanted("bo/emma", 12.50), wanted("bo/kim", 14)]
  expect contested(listings, requests) == [true, false]
}

test "copies aren't contested when there are enough to go around" {
  listings = [listed("attic/emma", 10, :fine), listed("barn/emma", 10)]
  (ann, bo) = (wanted("ann/emma", 14), wanted("bo/emma", 14))
  expect contested(listings, [ann, bo]) == [false, false]
  expect contested(listings, [ann, bo, wanted("cy/emma", 14)]) == [true, true]
  expect contested(listings, [ann, wanted("bo/emma", 14, :fine)]) == [true, false]
}

test "a rival that could buy the copy by itself isn't content with one that needs shared postage" {
  listings = [listed("attic/emma", 9), listed("attic/emma/2", 10), listed("attic/kim", 10)]
  requests = ["ann/emma", "ann/kim", "bo/emma", "bo/kim"].map(id => wanted(id, 13))
  expect contested(listings, requests) == [true, false, true]
}

test "a choice that others may take doesn't make a copy plentiful" {
  listings = [listed("attic/emma", 10), listed("barn/kim", 10)]
  requests = ["ann/emma+kim", "bo/emma+kim", "cy/kim"].map(id => wanted(id, 14))
  expect contested(listings, requests) == [true, true]
  expect contested(listings + [listed("barn/emma", 10)], requests) == [false, true, false]

  // Each copy has two rivals, and each rival has two choices, but any two can shut out the third.
  circle = ["ann/emma+kim", "bo/kim+nana", "cy/nana+emma"].map(id => wanted(id, 14))
  expect contested(listings + [listed("barn/nana", 10)], circle) == [true, true, true]
}

test "a crowd for the best copy doesn't make the others contested" {
  listings = [listed("attic/emma", 10, :fine), listed("attic/emma/2", 10), listed("barn/emma", 10)]
  crowd = List.filled_by(5, n => wanted("cy/emma/{n}", 14, :fine))
  expect contested(listings, [wanted("ann/emma", 14), wanted("bo/emma", 14)] + crowd)
    == [true, false, false]
}
