import ./samples { january, listed, sample, wanted }

test "requests are ordered by age, and then as they were given" {
  oldest = Request { ..wanted("cy/emma", 9), placed: january(2) }
  catalog = Catalog(sample([], [wanted("bo/emma", 9), wanted("ann/emma", 9), oldest]))
  expect catalog.market.requests.map(request => request.id) == ["cy/emma", "bo/emma", "ann/emma"]
}

test "a copy is found once, even if its edition is named twice" {
  listings = [listed("attic/kim", 5), listed("attic/nana", 5), listed("barn/emma", 5)]
  catalog = Catalog(sample(listings, [wanted("ann/emma+kim+emma", 9)]))
  found = catalog.editions_listed(RequestId.at(catalog.market.requests, 0))
  expect found.map(id => catalog.listing(id).id) == ["attic/kim", "barn/emma"]
}

test "an id can't be used twice" {
  good = sample([listed("attic/emma", 5)], [wanted("ann/emma", 9)])
  expect Catalog(Market { ..good, sellers: good.sellers + good.sellers }) fails :repeated_id(
    "seller",
    "attic",
  )
  expect Catalog(Market { ..good, buyers: good.buyers + good.buyers }) fails :repeated_id(
    "buyer",
    "ann",
  )
  expect Catalog(Market { ..good, listings: good.listings + good.listings }) fails :repeated_id(
    "listing",
    "attic/emma",
  )
  expect Catalog(Market { ..good, requests: good.requests + good.requests }) fails :repeated_id(
    "request",
    "ann/emma",
  )
}

test "sellers and buyers have to be known" {
  expect Catalog(sample([listed("shed/emma", 5)], [])) fails :unknown_seller("shed/emma", "shed")
  expect Catalog(sample([], [wanted("di/emma", 9)])) fails :unknown_buyer("di/emma", "di")
}

test "a request can be placed on the day itself, but not later" {
  request = wanted("ann/emma", 9)
  _ = Catalog(sample([], [Request { ..request, placed: january(20) }]))
  expect Catalog(sample([], [Request { ..request, placed: january(21) }])) fails :placed_in_future(
    "ann/emma"
  )
}
