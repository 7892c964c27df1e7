// Small, crowded markets, where top prices are close to what books cost with postage.
import random
import ./audit { Audit }
import ./market { Buyer, Condition, Listing, Market, Request, Seller }
import ./money { Amount }
import ./postage { Postage }
import ./samples { january, listed, sample, wanted }
import ./settlement { settle }

fn cents(edit rng: random.Rng, low: Int, high: Int) -> Amount {
  Amount.units(low + rng.below(high - low + 1))
}

pub fn crowded_market(seed: u64) -> Market {
  var rng = random.new(seed)
  (sellers, buyers, editions) = (1 + rng.below(3), 1 + rng.below(4), 2 + rng.below(9))
  Market {
    date: january(20),
    contested_limit: rng.below(6),
    sellers: List.filled_by(sellers, n => Seller {
      id: "s{n}",
      postage: Postage {
        first_book: cents(edit rng, 200, 600),
        each_further: cents(edit rng, 0, 200),
      },
    }),
    buyers: List.filled_by(buyers, n => Buyer {
      id: "b{n}",
      monthly_budget: cents(edit rng, 1000, 9000),
      spent: Map.of_pairs([(january(1).year_month(), cents(edit rng, 0, 2000))]),
    }),
    listings: List.filled_by(rng.below(14), n => Listing {
      id: "L{n}",
      seller: "s{rng.below(sellers)}",
      edition: "e{rng.below(editions)}",
      condition: Condition.all[1 + rng.below(6)],
      price: cents(edit rng, 900, 1100),
    }),
    requests: List.filled_by(rng.below(16), n => Request {
      id: "R{n}",
      buyer: "b{rng.below(buyers)}",
      placed: january(1 + rng.below(9)),
      editions: List.filled_by(1 + rng.below(2), _ => "e{rng.below(editions)}"),
      lowest_condition: Condition.all[rng.below(4)],
      top_price: cents(edit rng, 1100, 1550),
    }),
  }
}

// The same crowd, with amounts that differ widely, often tie, and may be nothing at all.
pub fn lopsided_market(seed: u64) -> Market {
  var market = crowded_market(seed), rng = random.new(~seed)
  for edit seller in market.sellers {
    each_further = cents(edit rng, 0, 1) * 100
    seller.postage = Postage {
      first_book: each_further + cents(edit rng, 0, 4) * 200,
      each_further,
    }
  }

  for edit buyer in market.buyers {
    buyer.monthly_budget = cents(edit rng, 0, 12) * 500
    buyer.spent.clear()
  }

  for edit listing in market.listings { listing.price = cents(edit rng, 0, 6) * 300 }
  for edit request in market.requests { request.top_price = cents(edit rng, 0, 22) * 100 }
  market.contested_limit = rng.below(3)
  market
}

// The same crowd, where most requests need shared postage and the rest can pay for any copy alone,
// so that parcels often fall apart.
fn fragile_market(seed: u64) -> Market {
  var market = crowded_market(seed), rng = random.new(~seed)
  for edit seller in market.sellers { seller.postage = Postage { first_book: 6, each_further: 0 } }
  for edit listing in market.listings { listing.condition = :fine }
  top_prices: List<Amount> = [12, 13, 14, 20, 20]
  for edit request in market.requests { request.top_price = top_prices[rng.below(5)] }
  market
}

// A few requests that mostly need shared postage, with about enough copies to go around.
fn stocked_market(seed: u64) -> Market {
  var market = fragile_market(seed), rng = random.new(seed ^ 0x570c)
  market.contested_limit = rng.below(2)
  market.requests.truncate(6)
  for edit listing in market.listings { listing.edition = "e{rng.below(2)}" }
  for edit request in market.requests {
    request.editions = List.filled_by(1 + rng.below(2), _ => "e{rng.below(2)}")
    request.top_price = cents(edit rng, 1200, 1600)
  }

  market
}

// Ann's oldest requests need companions. Her next wants X, which Bo has until Cy takes Y from his
// parcel, and by then her newest have had their turns. Di makes some of the copies contested.
fn late_copy_market(seed: u64) -> Market {
  var rng = random.new(seed ^ 0x1a7e)
  sellers = ["attic", "barn"]
  (late, needy, editions) = (sellers[rng.below(2)], 1 + rng.below(2), 4 + rng.below(4))
  var listings = List.filled_by(editions, n => {
    listed(
      "{sellers[rng.below(4) / 3]}/e{n}",
      if n < needy { 10 } else { cents(edit rng, 2, 6) * 200 },
    )
  })

  var requests = List.filled_by(editions, n => {
    postage = if n < needy or rng.below(3) == 0 { cents(edit rng, 100, 250) } else { Amount(4) }
    wanted("ann/e{n}", listings[n].price + postage)
  })

  second_choice = if rng.below(4) == 0 { "+e{rng.below(editions)}" } else { "" }
  requests.insert(needy, wanted("ann/x{second_choice}", 14))
  requests = [wanted("bo/x", 12)] + requests + [wanted("cy/y", 14), wanted("bo/y", 12)]
  requests.append(listings.filter(_ => rng.below(2) == 0).map(it => wanted("di/{it.edition}", 20)))
  listings.extend([listed("{late}/x", 10), listed("{late}/y", 10)])

  var market = Market { ..sample(listings, requests), contested_limit: 2 + rng.below(4) }
  for edit seller in market.sellers { seller.postage = Postage { first_book: 4, each_further: 0 } }
  market.buyers[0].monthly_budget = cents(edit rng, 2400, 7000)
  market.buyers.push(Buyer { id: "di", monthly_budget: 100 })
  market
}

// A later day of a market where parcels are held. Some of its listings and requests came earlier,
// and rates and budgets may have changed since.
pub fn holding_market(seed: u64) -> Market {
  var rng = random.new(seed ^ 0x5eed)
  var market = match rng.below(4) {
    0 => crowded_market(seed)
    1 => lopsided_market(seed)
    else => fragile_market(seed)
  }

  for edit seller in market.sellers { seller.hold_days = 30 - rng.below(28) }
  for edit buyer in market.buyers { buyer.hold_days = rng.below(31) }
  (listings, requests) = (market.listings, market.requests)
  market.requests.retain(_ => rng.below(3) > 0)
  market.contested_limit += 2

  var next = settle(market).leftovers()
  next.date = next.date.plus_days([0, 1, 1, 2, 5, 12][rng.below(6)]) else panic("too late a date")
  next.contested_limit -= 2
  next.requests.extend(requests.filter(it => not market.requests.has(it)))
  next.listings.extend(listings
    .filter(_ => rng.below(3) == 0)
    .map(it => Listing { ..it, id: "{it.id}b", seller: "s0" }))
  if rng.below(2) == 0 {
    next.sellers[0].postage = Postage { first_book: cents(edit rng, 100, 800), each_further: 1 }
  }

  if rng.below(3) == 0 { next.buyers[0].monthly_budget = cents(edit rng, 0, 5000) }
  next
}

// A day with a tight limit, when each held parcel's first book has a spare, and a newcomer asks for
// the rest.
fn mended_market(seed: u64) -> Market {
  var market = fragile_market(seed), rng = random.new(seed ^ 0x3e4d)
  for edit seller in market.sellers { seller.hold_days = 7 }
  for edit buyer in market.buyers { buyer.hold_days = 7 }
  market.requests.truncate(7)

  var next = Market { ..settle(market).leftovers(), contested_limit: rng.below(2) }
  next.buyers.push(Buyer { id: "new", monthly_budget: 100 })
  for parcel in copy next.held {
    next.listings.push(Listing { ..parcel.books[0].listing, id: "{parcel.books[0].listing.id}b" })
    for book in parcel.books[1..] {
      id = "{book.request.id}b"
      next.requests.push(Request {
        ..book.request,
        id,
        buyer: "new",
        placed: next.date,
        top_price: 20,
      })
    }
  }

  next
}

// Now and then, a buyer drops their `back_on`, or gives one from a few days ago up to the limit.
pub fn change_trips(edit market: Market, edit rng: random.Rng) {
  for edit buyer in market.buyers {
    match rng.below(6) {
      0 => buyer.back_on = none
      1 => buyer.back_on = market.date.plus_days(rng.below(7) - 3)
      2 | 3 => buyer.back_on = market.date.plus_days(rng.below(61))
      else => {}
    }
  }
}

// The third day of a market whose buyers travel. The second is in the next month, so a seller may
// be holding two parcels for one buyer.
fn away_market(seed: u64) -> Market {
  var rng = random.new(seed ^ 0xa3a7)
  var market = if rng.below(3) == 0 { lopsided_market(seed) } else { fragile_market(seed) }
  for edit seller in market.sellers { seller.hold_days = rng.below(31) }
  for edit buyer in market.buyers { buyer.hold_days = [0, 9][rng.below(2)] }
  (listings, requests) = (market.listings, market.requests)
  market.contested_limit += 2
  for round, gap in [12, [0, 1, 5, 30][rng.below(4)]] {
    change_trips(edit market, edit rng)
    market = settle(market).leftovers()
    market.date = market.date.plus_days(gap) else panic("too late a date")
    market.listings =
      listings.filter(_ => rng.below(2) == 0).map(it => Listing { ..it, id: "{it.id}/{round}" })
    market.requests =
      requests.filter(_ => rng.below(2) == 0).map(it => Request { ..it, id: "{it.id}/{round}" })
  }

  market.contested_limit -= 2
  change_trips(edit market, edit rng)
  market
}

fn expect_good_settlement(market: Market) {
  var settlement = settle(market), audit = Audit { market, outcome: settlement.outcome() }
  audit.expect_safe()
  audit.expect_rare_copies_shared()
  audit.expect_served_by_age()
  audit.expect_own_requests_served_by_age()
  audit.expect_nothing_wasted()
  audit.expect_true_reasons()

  // The first book of a held parcel is the likeliest to have others relying on it.
  held = market.held.flat_map(parcel => copy parcel.books.first_items(2)).map(book => book.listing)
  later = held.filter(it => it != held[0]).reversed()
  for listing in held.first_items(1) + market.listings.first_items(3) + later.first_items(2) {
    before = audit.outcome
    settlement.withdraw([listing.id])
    audit.withdraw([listing.id], settlement.outcome())
    audit.expect_safe()
    audit.expect_kept(before)
    audit.expect_nothing_wasted()
    audit.expect_true_reasons()
  }
}

test "every rule is kept in each kind of generated market" (seed: u64) {
  expect_good_settlement(crowded_market(seed))
  expect_good_settlement(lopsided_market(seed))
  expect_good_settlement(fragile_market(seed))
  expect_good_settlement(stocked_market(seed))
  expect_good_settlement(late_copy_market(seed))
  expect_good_settlement(holding_market(seed))
  expect_good_settlement(mended_market(seed))
  expect_good_settlement(away_market(seed))
}

// Generated seeds favor a few values, and few markets end with a parcel that has fallen apart.
test "every rule is kept in the first few thousand crowded markets" {
  set_time_limit(480s)
  for seed in 0..3000 { expect_good_settlement(crowded_market(u64(seed))) }
}

test "every rule is kept in a few thousand lopsided markets" {
  set_time_limit(480s)
  for seed in 0..3000 { expect_good_settlement(lopsided_market(u64(seed))) }
}

test "every rule is kept in a few thousand fragile markets" {
  set_time_limit(480s)
  for seed in 0..3000 { expect_good_settlement(fragile_market(u64(seed))) }
}

test "every rule is kept in a thousand well-stocked markets" {
  set_time_limit(480s)
  for seed in 0..1000 { expect_good_settlement(stocked_market(u64(seed))) }
}

test "every rule is kept in a thousand markets where a copy comes free late" {
  set_time_limit(480s)
  for seed in 0..1000 { expect_good_settlement(late_copy_market(u64(seed))) }
}

test "every rule is kept in a thousand markets with held parcels" {
  set_time_limit(480s)
  for seed in 0..1000 { expect_good_settlement(holding_market(u64(seed))) }
}

test "every rule is kept in a thousand markets whose held parcels can be mended" {
  set_time_limit(480s)
  for seed in 0..1000 { expect_good_settlement(mended_market(u64(seed))) }
}

test "every rule is kept in a thousand markets whose buyers travel" {
  set_time_limit(480s)
  markets = List.filled_by(1000, seed => away_market(u64(seed)))
  for market in markets { expect_good_settlement(market) }

  // They'd test little if few sellers were holding two parcels for one buyer.
  expect markets.count(market => {
    Set.of(market.held.map(it => (it.buyer, it.seller))).size < market.held.size
  }) >= 100
}

// A longer search found these. In each, the order of age can't be kept.
test "every rule is kept in markets where a newer request ends up with an older one's copy" {
  expect_good_settlement(crowded_market(each(15182, 17798, 25507, 28309, 34890)))
}

// A longer search found these too.
test "every rule is kept in markets where a parcel loses a copy and gets it back" {
  expect_good_settlement(fragile_market(each(44141, 52383)))
}

// The sellers are alike and stock every edition, so no request has a reason to prefer one copy.
test "the contested limit changes nothing if there's a copy for every request" (seed: u64) {
  var market = fragile_market(seed)
  editions = Set.of(market.requests.flat_map(request => request.editions))
  each_has = market.requests.size.ceil_div(market.sellers.size)
  market.listings = market.sellers.flat_map(seller => editions.keys().flat_map(edition => {
    List.filled_by(each_has, n => listed("{seller.id}/{edition}/{n}", 10, :fine))
  }))

  expect settle(Market { ..market, contested_limit: each(0, 1) }).outcome()
    == settle(Market { ..market, contested_limit: 99 }).outcome()
}

test "with flat postage, a settlement matches a plain queue" (seed: u64) {
  var market = crowded_market(seed)
  for edit seller in market.sellers { seller.postage.first_book = seller.postage.each_further }
  Audit { market, outcome: settle(market).outcome() }.expect_plain_queue()
}
