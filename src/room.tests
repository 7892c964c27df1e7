// Newer requests that share an older one's postage, and stand in the way of a request between them.
import ./market { Buyer, Listing, Market, Request, Seller }
import ./money { Money }
import ./postage { Postage }
import ./samples { listed, sample, wanted }
import ./settled { missed }
import ./settlement { settle }

// Bo has X when Ann's turn comes, but only until Cy takes Y. By then Ann has bought A, B and C.
// Postage is 4.00 for a parcel of any size.
fn freed_late(top_price_for_a: Money) -> Market {
  var market = sample(
    ["attic/a", "attic/b", "attic/c", "barn/x", "barn/y"].map(id => listed(id, 10)),
    [wanted("bo/x", 12), wanted("ann/a", top_price_for_a)]
      + ["ann/x", "ann/b", "ann/c", "cy/y"].map(id => wanted(id, 14))
      + [wanted("bo/y", 12)],
  )
  for edit seller in market.sellers { seller.postage = Postage { first_book: 4, each_further: 0 } }
  market.buyers[0].monthly_budget = 40
  Market { ..market, contested_limit: 5 }
}

fn parcels(market: Market) -> List<Text> {
  settle(market).outcome().shipments.map(parcel => {
    "{parcel.buyer}: {parcel.lines.map(line => line.listing).sorted().join(" ")}, {parcel.total}"
  })
}

test "a companion that isn't needed gives back the budget" {
  market = freed_late(12)
  expect parcels(market)
    == ["ann: attic/a attic/b, 24.00", "ann: barn/x, 14.00", "cy: barn/y, 14.00"]
  expect missed(settle(market))
    .has("ann/c: getting attic/c would add 10.00, with 2.00 left in the month's budget")
}

test "companions that are both needed stay" {
  market = freed_late(11.50)
  expect parcels(market) == ["ann: attic/a attic/b attic/c, 34.00", "cy: barn/y, 14.00"]
  expect missed(settle(market))
    .has("ann/x: getting barn/x would add 14.00, with 6.00 left in the month's budget")
}

// Ann may win three contested copies, and Di's requests make these editions contested.
fn at_limit(editions: [Str]) -> Market {
  var market = Market { ..freed_late(12), contested_limit: 3 }
  market.buyers[0].monthly_budget = 100
  market.buyers.push(Buyer { id: "di", monthly_budget: 100 })
  market.requests.append(editions.map(edition => wanted("di/{edition}", 14)))
  market
}

test "a companion that isn't needed gives back its place under the contested limit" {
  expect parcels(at_limit(["a", "b", "c"])) == [
    "ann: attic/a attic/b, 24.00",
    "ann: barn/x, 14.00",
    "cy: barn/y, 14.00",
    "di: attic/c, 14.00",
  ]
}

test "a newer companion stays in place of an older one, if only that leaves enough" {
  var market = freed_late(12)
  market.listings[2].price = 8
  expect parcels(market)[0] == "ann: attic/a attic/b, 24.00"

  market.buyers[0].monthly_budget = 36
  expect parcels(market).first_items(2) == ["ann: attic/a attic/c, 22.00", "ann: barn/x, 14.00"]

  expect parcels(Market { ..at_limit(["a", "b"]), contested_limit: 2 }) == [
    "ann: attic/a attic/c, 24.00",
    "ann: barn/x, 14.00",
    "cy: barn/y, 14.00",
    "di: attic/b, 14.00",
  ]
}

test "a request that joins the parcel takes the newest companion's place" {
  var market = freed_late(11.50)
  for edit listing in market.listings { listing.seller = "attic" }
  expect parcels(market)[0] == "ann: attic/a attic/b barn/x, 34.00"
}

// Ann's A and D each need one companion. X comes free late, as in `freed_late`.
test "the companions of two parcels are chosen together, and the newest give way" {
  ids = ["s/a", "s/b", "s/c", "t/d", "t/e", "t/f", "u/x", "u/y"]
  var market = sample(
    ids.map(id => listed(id, if id == "s/c" or id == "t/f" { 8 } else { 10 })),
    ["bo/x", "ann/a", "ann/d"].map(id => wanted(id, 12))
      + ["ann/x", "ann/b", "ann/e", "ann/c", "ann/f", "cy/y"].map(id => wanted(id, 14))
      + [wanted("bo/y", 12)],
  )
  postage = Postage { first_book: 4, each_further: 0 }
  market.sellers = ["s", "t", "u"].map(id => Seller { id, postage })
  others: List<Text> = ["ann: t/d t/e, 24.00", "ann: u/x, 14.00", "cy: u/y, 14.00"]

  market.buyers[0].monthly_budget = 64
  expect parcels(market) == ["ann: s/a s/b, 24.00"] + others

  market.buyers[0].monthly_budget = 60
  expect parcels(market) == ["ann: s/a s/c, 22.00"] + others
}
