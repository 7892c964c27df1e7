import time
import ./audit { Audit }
import ./generated { crowded_market, holding_market, lopsided_market }
import ./samples { january, listed, sample, wanted }
import ./settled { after, missed, sold, withdrawing }

test "a rare copy goes to the oldest request, and not the highest" {
  oldest = wanted("bo/emma", 14, placed: "2025-12-31")
  settlement = settle(sample([listed("attic/emma", 10)], [wanted("ann/emma", 90), oldest]))
  expect sold(settlement) == ["bo/emma attic/emma 14.00"]
  expect settlement.outcome().misses.map(miss => miss.request) == ["ann/emma"]
}

test "a request is passed over for its edition, condition or top price" {
  requests = [
    wanted("ann/kim", 90),
    wanted("ann/emma", 90, :very_good),
    wanted("bo/emma", 13.99),
    wanted("cy/kim+emma", 14),
  ]

  expect sold(settle(sample([listed("attic/emma", 10)], requests)))
    == ["cy/kim+emma attic/emma 14.00"]
}

test "a request gets just the cheapest copy, and the better of two that cost the same" {
  listings = [
    listed("attic/emma", 11, :as_new),
    listed("attic/kim", 10),
    listed("barn/emma", 10, :fine),
  ]

  settlement = settle(sample(listings, [wanted("ann/emma+kim", 90)]))
  expect sold(settlement) == ["ann/emma+kim barn/emma 14.00"]
  expect settlement.outcome().unsold == ["attic/emma", "attic/kim"]
}

test "a tie goes to an unsold copy, then to an uncontested one, then to the first listed" {
  kims = [listed("attic/kim", 10), listed("barn/kim", 10)]
  requests = [wanted("ann/emma", 12.50), wanted("bo/kim", 20), wanted("ann/kim", 20)]
  expect sold(settle(sample([listed("attic/emma", 10)] + kims, requests)))
    .has("bo/kim barn/kim 14.00")

  rivals = [wanted("ann/emma+kim", 20), wanted("bo/emma", 20)]
  expect sold(settle(sample([listed("attic/emma", 10), kims[0]], rivals)))
    == ["ann/emma+kim attic/kim 14.00", "bo/emma attic/emma 14.00"]

  expect sold(settle(sample([kims[1], kims[0]], [wanted("ann/kim", 20)])))
    == ["ann/kim barn/kim 14.00"]
}

test "parcels are in the order of their sellers, and their first books pay the odd cents" {
  listings = ["barn/emma", "attic/kim", "attic/nana"].map(id => listed(id, 10))
  var market = sample(listings, ["ann/emma", "ann/kim", "ann/nana"].map(id => wanted(id, 20)))
  market.sellers[0].postage.first_book = 4.01
  lines = settle(market).outcome().shipments.flat_map(shipment => shipment.lines)
  expect lines.map(line => "{line.listing} {line.postage_share}")
    == ["attic/kim 2.51", "attic/nana 2.50", "barn/emma 4.00"]
}

test "each top price has to cover a share that's rounded up, though only one book pays the odd cent" {
  listings = [listed("attic/emma", 10), listed("attic/kim", 10)]
  var market = sample(listings, [wanted("ann/emma", 12.51), wanted("ann/kim", 12.50)])
  market.sellers[0].postage.first_book = 4.01
  expect sold(settle(market)).is_empty()
  expect missed(settle(market)) == [
    "ann/emma: attic/emma would cost 14.01 with postage, over the top price of 12.51",
    "ann/kim: attic/kim would cost 14.01 with postage, over the top price of 12.50",
  ]

  market.requests[1].top_price = 12.51
  expect sold(settle(market)) == ["ann/emma attic/emma 12.51", "ann/kim attic/kim 12.50"]
  expect settle(market).outcome().shipments.map(parcel => parcel.total) == [25.01]
}

test "a filled request doesn't move to help a waiting one, and editions have to match exactly" {
  listings = [listed("attic/Emma", 10), listed("attic/Kim", 10.01)]
  settlement =
    settle(sample(listings, ["ann/Emma+Kim", "bo/Emma", "cy/kim"].map(id => wanted(id, 20))))
  expect sold(settlement) == ["ann/Emma+Kim attic/Emma 14.00"]
  expect missed(settlement)
    == ["bo/Emma: attic/Emma went to an older request", "cy/kim: none of its editions is listed"]
  expect settlement.outcome().unsold == ["attic/Kim"]
}

test "a dearer copy is chosen if it saves more in postage" {
  listings = [listed("attic/emma", 10), listed("barn/kim", 8), listed("attic/kim", 10)]
  settlement = settle(sample(listings, [wanted("ann/emma", 90), wanted("ann/kim", 90)]))
  expect sold(settlement) == ["ann/emma attic/emma 12.50", "ann/kim attic/kim 12.50"]
  expect settlement.outcome().shipments.map(parcel => (parcel.postage, parcel.total)) == [(5, 25)]
}

test "a budget goes to the oldest requests that it can cover" {
  listings = [listed("attic/emma", 60), listed("attic/kim", 35.01), listed("barn/nana", 32)]
  requests = [wanted("ann/emma", 90), wanted("ann/kim", 90), wanted("ann/nana", 90)]
  expect sold(settle(sample(listings, requests)))
    == ["ann/emma attic/emma 64.00", "ann/nana barn/nana 36.00"]
}

test "an empty day settles to nothing" {
  expect settle(sample([], [])).outcome()
    == Outcome { shipments: [], held: [], misses: [], unsold: [] }
}

test "a buyer at the contested limit is passed over, but still gets other copies" {
  listings = [listed("attic/emma", 10), listed("attic/kim", 10), listed("attic/nana", 10)]
  requests = ["ann/emma", "ann/kim", "ann/nana", "bo/emma", "bo/kim"].map(id => wanted(id, 20))
  expect sold(settle(Market { ..sample(listings, requests), contested_limit: 1 }))
    == ["ann/emma attic/emma 12.50", "ann/nana attic/nana 12.50", "bo/kim attic/kim 14.00"]
}

test "settling the leftovers starts the contested count again, even on the same date" {
  editions = ["emma", "kim", "nana"]
  requests =
    editions.map(it => wanted("ann/{it}", 20)) + editions.map(it => wanted("bo/{it}", 12.50))
  var market = sample(editions.map(it => listed("attic/{it}", 10)), requests)
  market.contested_limit = 1
  for edition in editions {
    expect sold(settle(market)) == ["ann/{edition} attic/{edition} 14.00"]
    market = after(market, "{market.date}")
  }
}

test "a second choice that's spoken for doesn't let one buyer pass the contested limit" {
  listings = ["attic/emma", "attic/kim", "barn/nana"].map(id => listed(id, 10))
  ids = ["cy/nana", "ann/emma+nana", "ann/kim+nana", "bo/emma+nana", "bo/kim+nana"]
  market = Market { ..sample(listings, ids.map(id => wanted(id, 20))), contested_limit: 1 }
  expect sold(settle(market))
    == ["ann/emma+nana attic/emma 14.00", "bo/kim+nana attic/kim 14.00", "cy/nana barn/nana 14.00"]
}

// Ann and Bo each want Emma and Kim, at a top price that needs shared postage.
fn two_pairs_wanted(listings: List<Listing>) -> Settlement {
  requests = ["ann/emma", "ann/kim", "bo/emma", "bo/kim"].map(id => wanted(id, 13))
  settle(Market { ..sample(listings, requests), contested_limit: 1 })
}

test "plentiful books are sold to buyers who need to share postage" {
  listings = ["emma", "kim"].flat_map(it => List.filled_by(50, n => listed("attic/{it}/{n}", 10)))
  outcome = two_pairs_wanted(listings).outcome()
  expect outcome.shipments.map(it => "{it.buyer} {it.lines.size} {it.total}")
    == ["ann 2 25.00", "bo 2 25.00"]
  expect outcome.misses.is_empty() and outcome.unsold.size == 96
}

test "another seller's copies make an edition plentiful, but scarce ones stay contested" {
  attic = ["attic/emma", "attic/kim"].map(id => listed(id, 10))
  barn = ["barn/emma", "barn/kim"].map(id => listed(id, 10.25))
  expect sold(two_pairs_wanted(attic)).is_empty()
  expect sold(two_pairs_wanted(attic + barn)) == [
    "ann/emma attic/emma 12.50",
    "ann/kim attic/kim 12.50",
    "bo/emma barn/emma 12.75",
    "bo/kim barn/kim 12.75",
  ]
}

test "two books that are too dear alone are bought together" {
  listings = [listed("attic/emma", 10), listed("attic/kim", 10)]
  expect sold(settle(sample(listings, [wanted("ann/emma", 12.50), wanted("ann/kim", 12.50)])))
    == ["ann/emma attic/emma 12.50", "ann/kim attic/kim 12.50"]
  expect sold(settle(sample(listings, [wanted("ann/emma", 12.50), wanted("ann/kim", 12.49)]))) == []
}

test "a parcel grows until its books fit, but one copy can't count twice" {
  listings = [listed("attic/emma", 10), listed("attic/kim", 10), listed("attic/nana", 10)]
  expect sold(
    settle(sample(listings, ["ann/emma", "ann/kim", "ann/nana"].map(id => wanted(id, 12))))
  ).size == 3
  expect sold(
    settle(sample(listings, ["ann/emma", "ann/kim", "ann/kim/2"].map(id => wanted(id, 12))))
  ) == []
  expect sold(settle(sample(listings, ["ann/emma", "ann/kim+nana"].map(id => wanted(id, 12)))))
    == []
}

test "the oldest request keeps a rare copy by sharing postage with a newer one" {
  listings = [listed("attic/emma", 10), listed("attic/kim", 10)]
  requests = [wanted("ann/emma", 12.50), wanted("bo/emma", 90), wanted("ann/kim", 90)]
  expect sold(settle(sample(listings, requests)))
    == ["ann/emma attic/emma 12.50", "ann/kim attic/kim 12.50"]
}

test "the oldest companion is chosen, or else one that the budget allows" {
  requests = [wanted("ann/emma", 12.50), wanted("ann/kim", 99), wanted("ann/nana", 99)]
  (emma, nana) = (listed("attic/emma", 10), listed("attic/nana", 5))
  expect sold(settle(sample([emma, listed("attic/kim", 85), nana], requests)))
    == ["ann/emma attic/emma 12.50", "ann/kim attic/kim 87.50"]
  expect sold(settle(sample([emma, listed("attic/kim", 85.01), nana], requests)))
    == ["ann/emma attic/emma 12.50", "ann/nana attic/nana 7.50"]
}

test "at the contested limit, an uncontested companion is found" {
  listings = [listed("attic/emma", 10), listed("attic/kim", 5), listed("attic/nana", 10)]
  requests = [wanted("ann/emma", 12.50)]
    + ["ann/kim", "ann/nana", "bo/emma", "bo/kim"].map(id => wanted(id, 20))
  expect sold(settle(Market { ..sample(listings, requests), contested_limit: 1 }))
    == ["ann/emma attic/emma 12.50", "ann/nana attic/nana 12.50", "bo/kim attic/kim 9.00"]
}

// The bundle can't wait for Nana's turn, since by then Pip would have spent the budget.
test "if the contested limit stops a pair, a larger bundle of uncontested copies is found" {
  listings = ["attic/emma", "attic/kim", "attic/nana", "attic/olga"].map(id => listed(id, 10))
  requests = [wanted("ann/emma", 12.50)]
    + ["ann/pip", "ann/kim", "bo/kim"].map(id => wanted(id, 99))
    + ["ann/nana", "ann/olga"].map(id => wanted(id, 12))
  market = Market { ..sample(listings + [listed("barn/pip", 80)], requests), contested_limit: 0 }
  expect sold(settle(market))
    == ["ann/emma attic/emma 12.00", "ann/nana attic/nana 12.00", "ann/olga attic/olga 12.00"]
}

test "a bundle is chosen for having the fewest companions, even if it costs more" {
  listings = [
    listed("attic/emma", 10),
    listed("attic/kim", 1),
    listed("attic/nana", 1),
    listed("barn/emma", 7.50),
    listed("barn/olga", 1),
  ]

  // Ann can't swap later, since Bo takes whichever Emma she leaves.
  requests = [wanted("ann/emma", 12)]
    + ["bo/emma", "ann/kim", "ann/nana", "ann/olga"].map(id => wanted(id, 20))
  var market = sample(listings, requests)
  market.sellers[1].postage = Postage { first_book: 9, each_further: 0 }
  expect sold(settle(market)).has("ann/emma barn/emma 12.00")
}

// Ann can't swap later, since Bo takes whichever Emma she leaves.
test "a bundle is chosen for its first book's price and condition, and not its companion's price" {
  listings = [
    listed("attic/emma", 9.99),
    listed("attic/kim", 50),
    listed("barn/emma", 10),
    listed("barn/nana", 5),
  ]
  requests = [
    wanted("ann/emma", 12.50),
    wanted("bo/emma", 20),
    wanted("ann/kim", 99),
    wanted("ann/nana", 99),
  ]
  expect sold(settle(sample(listings, requests))).has("ann/emma attic/emma 12.49")

  copies = [listed("attic/emma", 10), listed("attic/emma/2", 10), listed("attic/emma/3", 10, :fine)]
  expect sold(settle(sample(copies + [listings[1]], [requests[0], requests[2]])))
    .has("ann/emma attic/emma/3 12.50")
}

test "at the contested limit, a bundle starts from a dearer copy that's uncontested" {
  listings = [
    listed("attic/emma", 9),
    listed("attic/emma/2", 9),
    listed("attic/kim", 10),
    listed("attic/nana", 10),
  ]
  requests = [
    wanted("ann/emma+kim", 12.50),
    wanted("ann/nana", 99),
    wanted("bo/emma", 20),
    wanted("cy/emma", 20),
  ]
  market = Market { ..sample(listings + [listed("barn/nana", 1)], requests), contested_limit: 0 }
  expect sold(settle(market)) == ["ann/emma+kim attic/kim 12.50", "ann/nana attic/nana 12.50"]
}

test "a request that loses its book goes again before a newer one can spend the budget" {
  listings = ["attic/emma", "attic/kim", "barn/emma", "barn/nana"].map(id => listed(id, 10))
  requests = [wanted("ann/emma", 12.50)]
    + ["bo/kim", "ann/kim", "ann/olga", "ann/nana"].map(id => wanted(id, 99))
  expect sold(settle(sample(listings + [listed("attic/olga", 90)], requests)))
    == ["ann/emma barn/emma 12.50", "ann/nana barn/nana 12.50", "bo/kim attic/kim 14.00"]
}

// Ann has Emma when Cy's turn comes, but only until Bo takes Kim, and she ends up with nothing.
test "a parcel that falls apart doesn't let a buyer's newer request spend an older one's budget" {
  listings = ["attic/emma", "attic/kim", "barn/nana"].map(id => listed(id, 10))
  ids = ["cy/emma", "bo/kim", "cy/nana", "ann/kim", "bo/emma"]
  var market = sample(listings, [wanted("ann/emma", 12.50)] + ids.map(id => wanted(id, 20)))
  market.buyers[2].monthly_budget = 20
  if each(false, true) { market.requests.swap(2, 3) }
  expect sold(settle(market)) == ["bo/kim attic/kim 14.00", "cy/emma attic/emma 14.00"]
}

// Bo's older request for Olga has used one of his two contested wins.
test "a parcel that falls apart doesn't let a buyer's newer request use up the contested limit" {
  listings = ["attic/emma", "attic/kim", "barn/nana", "barn/olga"].map(id => listed(id, 10))
  ids = ["bo/olga", "bo/emma", "bo/nana", "cy/kim", "ann/kim", "cy/nana", "cy/olga"]
  market = sample(listings, [wanted("ann/emma", 12.50)] + ids.map(id => wanted(id, 20)))
  expect sold(settle(Market { ..market, contested_limit: 2 })) == [
    "bo/emma attic/emma 14.00",
    "bo/olga barn/olga 14.00",
    "cy/kim attic/kim 14.00",
    "cy/nana barn/nana 14.00",
  ]
}

test "a parcel that falls apart doesn't let a buyer's newer request take an older one's copy" {
  listings = [listed("attic/emma", 10), listed("attic/kim", 10)]
  requests = [wanted("ann/emma", 12.50)]
    + ["cy/emma", "bo/kim", "ann/kim", "cy/emma/2"].map(id => wanted(id, 20))
  expect sold(settle(sample(listings, requests)))
    == ["bo/kim attic/kim 14.00", "cy/emma attic/emma 14.00"]
}

test "a newer request keeps its book if an older one in its parcel needs it" {
  listings = ["attic/emma", "attic/kim", "barn/nana"].map(id => listed(id, 10))
  var market =
    sample(listings, [wanted("ann/emma", 12.50), wanted("ann/nana", 20), wanted("ann/kim", 20)])
  market.buyers[0].monthly_budget = 30
  expect sold(settle(market)) == ["ann/emma attic/emma 12.50", "ann/kim attic/kim 12.50"]
}

test "a companion can't jump the queue, and its parcel is rechecked without it" {
  listings = [listed("attic/emma", 10), listed("attic/kim", 10)]
  requests = [
    wanted("ann/emma", 12.50),
    wanted("bo/kim", 20),
    wanted("ann/kim", 20),
    wanted("cy/emma", 20),
  ]
  expect sold(settle(sample(listings, requests)))
    == ["bo/kim attic/kim 14.00", "cy/emma attic/emma 14.00"]
}

test "a request whose parcel falls apart keeps its place in the queue" {
  listings = ["attic/emma", "attic/kim", "barn/emma", "barn/nana"].map(id => listed(id, 10))
  requests = [
    wanted("ann/emma", 12.50),
    wanted("cy/emma", 20),
    wanted("bo/kim", 20),
    wanted("ann/kim", 20),
    wanted("ann/nana", 20),
  ]

  // By the time that Bo takes Kim, Cy has the barn's Emma. Ann is older, so they change places.
  expect sold(settle(sample(listings, requests))) == [
    "ann/emma barn/emma 12.50",
    "ann/nana barn/nana 12.50",
    "bo/kim attic/kim 14.00",
    "cy/emma attic/emma 14.00",
  ]
}

// Each buyer needs a pair, and one book of each pair is wanted by another buyer's older request.
test "three parcels that break each other up in a circle still settle" {
  listings = ["attic/emma", "attic/kim", "attic/nana"].map(id => listed(id, 10))
  ids = ["ann/emma", "bo/kim", "cy/nana", "ann/kim", "bo/nana", "cy/emma"]
  settlement = settle(sample(listings, ids.map(id => wanted(id, 12.50))))
  expect sold(settlement).sorted() == ["ann/emma attic/emma 12.50", "ann/kim attic/kim 12.50"]
  expect missed(settlement)[0]
    == "bo/kim: its parcel lost attic/nana, so attic/kim would cost 14.00 with postage, "
      + "over the top price of 12.50"
}

test "a miss names the copy that came closest" {
  listings = [
    listed("attic/emma", 1, :poor),
    listed("attic/emma/2", 30),
    listed("barn/emma", 20, :very_good),
  ]
  requests = [wanted("ann/kim", 90), wanted("bo/emma", 90, :fine), wanted("cy/emma", 23.99)]
  expect missed(settle(sample(listings, requests))) == [
    "ann/kim: none of its editions is listed",
    "bo/emma: the best copy, barn/emma, is only very good",
    "cy/emma: barn/emma would cost 24.00 with postage, over the top price of 23.99",
  ]
}

test "reasons are ranked in the order that NOTES.md gives" {
  one = OneCopy { listing: "L1" }
  closest_first: List<Reason> = [
    :contested_limit(one),
    :over_budget(OverBudget { listing: "L1", added_cost: 99, left: 0 }),
    :parcel_lost_book(LostBook { listing: "L1", lost: "L2", cost: 99, top_price: 0 }),
    :withdrawn(one),
    :went_to_older(one),
    :went_to_newer(one),
    :went_to_own_request(OwnRequest { listing: "L1", request: "R1" }),
    :over_top_price(OverPrice { listing: "L1", cost: 1, top_price: 0 }),
    :condition_too_low(LowCondition { listing: "L1", condition: :fine }),
    :not_listed,
  ]

  expect closest_first.reversed().sorted_by(reason => distance(reason)) == closest_first
}

test "a miss says where the copy went, unless it was too dear anyway" {
  requests = [
    wanted("ann/emma", 14),
    wanted("ann/emma/2", 14),
    wanted("bo/emma", 14),
    wanted("cy/emma", 9),
  ]
  expect missed(settle(sample([listed("attic/emma", 10)], requests))) == [
    "ann/emma/2: attic/emma went to the same buyer's request ann/emma",
    "bo/emma: attic/emma went to an older request",
    "cy/emma: attic/emma would cost 14.00 with postage, over the top price of 9.00",
  ]
}

test "a request that the copy was too dear for isn't told that the buyer's other request got it" {
  var requests: List<Request> = [wanted("ann/emma", each(5, 13.99)), wanted("ann/emma/2", 20)]
  top_price = requests[0].top_price
  if each(false, true) { requests.reverse() }
  expect missed(settle(sample([listed("attic/emma", 10)], requests)))
    == ["ann/emma: attic/emma would cost 14.00 with postage, over the top price of {top_price}"]
}

test "a copy that's gone was too dear anyway, unless the buyer could have filled a parcel" {
  listings = [listed("attic/emma", 10), listed("attic/kim", 10)]
  (bo, ann) = (wanted("bo/emma", 20), wanted("ann/emma", 12.50))
  is_withdrawn = each(false, true)
  gone = if is_withdrawn { "was withdrawn" } else { "went to an older request" }
  too_dear = "would cost 14.00 with postage, over the top price of 12.50"
  cases = [
    (wanted("ann/emma/2", 12.50), too_dear),
    (wanted("ann/kim", 12.49), too_dear),
    (wanted("ann/kim", 12.50), gone),
  ]

  for (companion, reason) in cases {
    var settlement = settle(sample(listings, [bo, ann, companion]))
    if is_withdrawn { settlement.withdraw(["attic/emma"]) }
    expect missed(settlement).has("ann/emma: attic/emma {reason}")
  }
}

test "a bundle that's over budget is blamed on the budget" {
  listings = [listed("attic/emma", 50), listed("attic/kim", 50)]
  expect missed(settle(sample(listings, [wanted("ann/emma", 53), wanted("ann/kim", 53)]))) == [
    "ann/emma: getting attic/emma would add 105.00, with 100.00 left in the month's budget",
    "ann/kim: getting attic/kim would add 105.00, with 100.00 left in the month's budget",
  ]
}

test "neither the budget nor the contested limit is blamed for a copy that's too dear anyway" {
  var market =
    sample([listed("attic/emma", 10)], [wanted("ann/emma", 13), wanted("ann/emma/2", 13)])
  if each(false, true) {
    market.buyers[0].monthly_budget = 10
  } else {
    market.requests.extend([wanted("bo/emma", 20), wanted("cy/emma", 20)])
    market.contested_limit = 0
  }

  expect missed(settle(market)).first_items(2) == [
    "ann/emma: attic/emma would cost 14.00 with postage, over the top price of 13.00",
    "ann/emma/2: attic/emma would cost 14.00 with postage, over the top price of 13.00",
  ]
}

test "a budget is told the cost of the cheapest bundle, even if one book alone is over it" {
  listings = [listed("attic/emma", 10), listed("attic/kim", 30), listed("attic/nana", 5)]
  var market =
    sample(listings, [wanted("ann/emma", 13), wanted("ann/kim", 99), wanted("ann/nana", 8)])
  market.buyers[0].monthly_budget = 10
  expect missed(settle(market))[0]
    == "ann/emma: getting attic/emma would add 20.00, with 10.00 left in the month's budget"
}

test "the cheapest bundle may be a larger one" {
  listings = [
    listed("attic/emma", 10),
    listed("attic/kim", 10.01),
    listed("attic/nana", 4.50),
    listed("attic/olga", 4.50),
  ]
  requests = [
    wanted("ann/emma", 12.50),
    wanted("ann/kim", 99),
    wanted("ann/nana", 6.50),
    wanted("ann/olga", 6.50),
  ]
  var market = sample(listings, requests)
  market.buyers[0].monthly_budget = 10
  expect missed(settle(market))[0]
    == "ann/emma: getting attic/emma would add 25.00, with 10.00 left in the month's budget"
}

test "a miss names the book that its parcel lost" {
  listings = [listed("attic/emma", 10), listed("attic/kim", 10)]
  requests = [wanted("ann/emma", 13), wanted("bo/kim", 20), wanted("ann/kim", 20)]
  expect missed(settle(sample(listings, requests))) == [
    "ann/emma: its parcel lost attic/kim, so attic/emma would cost 14.00 with postage, "
      + "over the top price of 13.00",
    "ann/kim: attic/kim went to an older request",
  ]
}

// Bo takes Nana from Ann's parcel of three, and then one of her older requests takes it back.
test "a miss doesn't blame a lost book that's in the buyer's parcel" {
  listings = [listed("attic/emma", 10), listed("attic/kim", 11), listed("attic/nana", 9)]
  requests = [
    wanted("ann/emma", 12),
    wanted("ann/kim+nana", 13),
    wanted("bo/nana", 13),
    wanted("ann/nana", 14),
  ]
  settlement = settle(sample(listings, requests))
  expect sold(settlement) == ["ann/kim+nana attic/nana 13.00"]
  expect missed(settlement)[0]
    == "ann/emma: attic/emma would cost 12.50 with postage, over the top price of 12.00"
}

test "a book moves into a later parcel if that lowers the bill" {
  requests = [wanted("ann/emma", 20), wanted("ann/kim", 20), wanted("bo/emma", 14)]
  (emma, kim) = (listed("attic/emma", 10), listed("barn/kim", 10))
  expect sold(settle(sample([emma, kim, listed("barn/emma", 12.99)], requests))).sorted()
    == ["ann/emma barn/emma 15.49", "ann/kim barn/kim 12.50", "bo/emma attic/emma 14.00"]
  expect sold(settle(sample([emma, kim, listed("barn/emma", 13)], requests)))
    == ["ann/emma attic/emma 14.00", "ann/kim barn/kim 14.00"]
}

test "a book doesn't move if its parcel can't do without it" {
  listings = [listed("attic/emma", 10), listed("attic/kim", 10), listed("barn/kim", 1)]
  expect sold(settle(sample(listings, [wanted("ann/emma", 12.50), wanted("ann/kim", 20)])))
    == ["ann/emma attic/emma 12.50", "ann/kim attic/kim 12.50"]
}

test "a withdrawal rechecks the parcel, and what drops out goes to the next in line" {
  listings = [listed("attic/emma", 10), listed("attic/kim", 10), listed("attic/nana", 10)]
  requests = [
    wanted("ann/emma", 12),
    wanted("ann/kim", 20),
    wanted("ann/nana", 20),
    wanted("bo/emma", 20),
  ]
  var settlement = settle(sample(listings, requests))
  settlement.withdraw(["attic/kim"])
  expect sold(settlement) == ["ann/nana attic/nana 14.00", "bo/emma attic/emma 14.00"]
  expect settlement.outcome().unsold.is_empty()
  expect missed(settlement) == [
    "ann/emma: its parcel lost attic/kim, so attic/emma would cost 12.50 with postage, "
      + "over the top price of 12.00",
    "ann/kim: attic/kim was withdrawn",
  ]
}

test "a withdrawn copy is replaced by an unsold one, and never by someone else's" {
  listings = [listed("attic/emma", 10), listed("attic/emma/2", 11), listed("barn/emma", 12)]
  var settlement = settle(sample(listings, [wanted("ann/emma", 20), wanted("bo/emma", 20)]))
  settlement.withdraw(["attic/emma"])
  expect sold(settlement) == ["ann/emma barn/emma 16.00", "bo/emma attic/emma/2 15.00"]

  settlement.withdraw(["barn/emma", "barn/emma"])
  expect sold(settlement) == ["bo/emma attic/emma/2 15.00"]
  expect missed(settlement) == ["ann/emma: attic/emma was withdrawn"]
}

test "the oldest gets the replacement if copies are withdrawn at once, and else the first to lose" {
  listings = [listed("attic/emma", 10), listed("attic/emma/2", 11), listed("attic/emma/3", 12)]
  market = sample(listings, [wanted("ann/emma", 20), wanted("bo/emma", 20)])
  var at_once = settle(market)
  expect sold(at_once) == ["ann/emma attic/emma 14.00", "bo/emma attic/emma/2 15.00"]

  at_once.withdraw(["attic/emma/2", "attic/emma"])
  expect sold(at_once) == ["ann/emma attic/emma/3 16.00"]

  // Both withdrawn copies came equally close, so Bo hears of the first listed, and not of his own.
  expect missed(at_once) == ["bo/emma: attic/emma was withdrawn"]

  in_turn = withdrawing(market, ["attic/emma/2", "attic/emma"])
  expect sold(in_turn) == ["bo/emma attic/emma/3 16.00"]
  expect missed(in_turn) == ["ann/emma: attic/emma was withdrawn"]
}

test "a book that drops out comes back if the lost copy can be replaced" {
  listings = [listed("attic/emma", 10), listed("attic/kim", 10), listed("attic/kim/2", 11)]
  requests = [wanted("ann/emma", 12.50), wanted("bo/emma", 20), wanted("ann/kim", 20)]
  var settlement = settle(sample(listings, requests))
  settlement.withdraw(["attic/kim"])
  expect sold(settlement) == ["ann/emma attic/emma 12.50", "ann/kim attic/kim/2 13.50"]

  settlement.withdraw(["attic/kim/2"])
  expect missed(settlement)[0].starts_with("ann/emma: its parcel lost attic/kim/2,")
}

test "a withdrawal that frees a budget doesn't take back what a newer request was promised" {
  listings = [listed("attic/emma", 90), listed("barn/kim", 10)]
  var settlement =
    settle(sample(listings, ["ann/emma", "ann/kim", "bo/kim"].map(id => wanted(id, 99))))
  settlement.withdraw(["attic/emma"])
  expect missed(settlement) == [
    "ann/emma: attic/emma was withdrawn",
    "ann/kim: barn/kim had already gone to a newer request",
  ]
}

test "after a withdrawal, a request doesn't take what its buyer's newer one was promised" {
  listings = [listed("attic/emma", 10), listed("attic/emma/2", 90), listed("barn/kim", 10)]
  var settlement = settle(sample(listings, [wanted("ann/emma", 99), wanted("ann/kim", 99)]))
  settlement.withdraw(["attic/emma"])
  expect sold(settlement) == ["ann/kim barn/kim 14.00"]
}

test "an unknown id withdraws nothing" {
  var settlement = settle(sample([listed("attic/emma", 10)], [wanted("ann/emma", 20)]))
  expect settlement.withdraw(["attic/emma", "attic/kim"]) fails UnknownListing { id: "attic/kim" }
  expect sold(settlement) == ["ann/emma attic/emma 14.00"]
}

test "a budget carries over from one day to the next, and starts again with the month" {
  requests = [wanted("ann/emma", 90), wanted("ann/kim", 90)]
  var market = settle(sample([listed("attic/emma", 60)], requests)).leftovers()
  expect market.listings.is_empty() and market.requests == [requests[1]]

  market.date = january(31)
  market.listings.push(listed("attic/kim", 60))
  expect missed(settle(market))
    == ["ann/kim: getting attic/kim would add 64.00, with 36.00 left in the month's budget"]

  market = settle(market).leftovers()
  market.date = market.date.plus_days(1) else panic("February follows January")
  expect sold(settle(market)) == ["ann/kim attic/kim 64.00"]
}

test "the leftovers leave out a withdrawn copy, and keep its request and other months' spending" {
  (listings, requests) =
    ([listed("attic/emma", 10), listed("barn/kim", 5)], [wanted("ann/emma", 20)])
  var market = sample(listings, requests)
  market.buyers[0].spent[time.YearMonth { year: 2026, month: 12 }] = 70
  market.buyers[0].spent[time.YearMonth { year: 2027, month: 2 }] = 30
  var settlement = settle(market)
  settlement.withdraw(["attic/emma"])
  expect settlement.leftovers() == Market { ..market, listings: [listings[1]] }
}

test "a request leaves the cheapest copy to a companion that can use no other" {
  listings = [listed("attic/emma", 9), listed("attic/kim", 10), listed("attic/kim/2", 10)]
  expect sold(settle(sample(listings, [wanted("ann/emma+kim", 12.50), wanted("ann/emma", 11.50)])))
      .sorted()
    == ["ann/emma attic/emma 11.50", "ann/emma+kim attic/kim 12.50"]
}

// Bo's newer requests make Emma and Kim contested, and Ann's first request uses up her limit.
fn at_contested_limit(listings: List<Listing>, request: Request) -> Market {
  requests = [wanted("ann/emma", 20), request, wanted("bo/emma", 20), wanted("bo/kim", 20)]
  Market { ..sample([listed("attic/emma", 10)] + listings, requests), contested_limit: 1 }
}

test "a copy that only the contested limit keeps back is closer than one that's over budget" {
  var listings: List<Listing> = [listed("barn/nana", 83), listed("barn/kim", 10)]
  if each(false, true) { listings.reverse() }
  expect missed(settle(at_contested_limit(listings, wanted("ann/kim+nana", 90))))[0]
    == "ann/kim+nana: getting barn/kim would pass the limit on contested copies"
  expect missed(settle(at_contested_limit(listings, wanted("ann/nana", 90))))[0]
    == "ann/nana: getting barn/nana would add 87.00, with 86.00 left in the month's budget"
}

test "a copy that's over both the budget and the contested limit is blamed on the budget" {
  var market = at_contested_limit([listed("barn/kim", 10)], wanted("ann/kim", 20))
  market.buyers[0].monthly_budget = 27.99
  expect missed(settle(market))[0]
    == "ann/kim: getting barn/kim would add 14.00, with 13.99 left in the month's budget"
}

// Ann takes the attic's Emma, and then starts a parcel at the barn, where Emma would add less. Bo
// and Cy make copies of Emma contested, but have spent their budgets on older requests.
fn swap_at_limit(attic_emma: Listing) -> Market {
  listings = [
    attic_emma,
    listed("attic/nana", 90),
    listed("attic/nana/2", 90),
    listed("barn/emma", 11),
    listed("barn/kim", 10),
  ]
  requests = [
    wanted("bo/nana", 99),
    wanted("cy/nana", 99),
    wanted("ann/emma", 20, :fair),
    wanted("ann/kim", 20),
    wanted("bo/emma", 20),
    wanted("cy/emma", 20),
  ]
  Market { ..sample(listings, requests), contested_limit: 1 }
}

test "a buyer at the contested limit may swap one contested copy for another" {
  settlement = settle(swap_at_limit(listed("attic/emma", 10)))
  expect settlement.demand.is_contested.items == [true, false, false, true, false]
  expect sold(settlement).sorted().first_items(2)
    == ["ann/emma barn/emma 13.50", "ann/kim barn/kim 12.50"]
}

test "a swap from an uncontested copy to a contested one needs room under the limit" {
  market = swap_at_limit(listed("attic/emma", 10, :fair))
  expect sold(settle(market)).sorted().first_items(2)
    == ["ann/emma barn/emma 13.50", "ann/kim barn/kim 12.50"]
  expect sold(settle(Market { ..market, contested_limit: 0 })).first_items(2)
    == ["ann/emma attic/emma 14.00", "ann/kim barn/kim 14.00"]
}

fn Settlement.swaps_made(self) -> List<(Text, Text)> {
  @swapped.map(want => (@catalog.request(want.request).id, @catalog.listing(want.listing).id))
}

test "no swap that would lower a bill is left unmade" {
  set_time_limit(120s)
  for seed in 0..3000 {
    for market in [
      crowded_market(u64(seed)),
      lopsided_market(u64(seed)),
      holding_market(u64(seed)),
    ] {
      settlement = settle(market)
      Audit { market, outcome: settlement.outcome() }.expect_no_cheaper_swap(
        settlement.swaps_made()
      )
    }
  }
}

// A longer search found this. R4 swaps to L4 and loses it again, and ends up with a dearer copy.
test "a request swaps to a given copy only once" {
  settlement = settle(crowded_market(101264))
  expect settlement.swaps_made().has(("R4", "L4")) and settlement.outcome().unsold.has("L4")
  expect sold(settlement).has("R4 L9 11.44")
}
