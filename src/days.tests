// Runs a marketplace for months, starting each day from the last one's leftovers. The test keeps
// its own history, from the outcomes alone.
import json
import random
import time
import ./audit { Audit }
import ./generated { crowded_market }
import ./market { Listing, Market, Request }
import ./money { Amount }
import ./outcome { Outcome }
import ./settlement { settle }

data History {
  listings: List<Listing> = [],
  requests: List<Request> = [],
  gone: Set<Text> = Set(),  // The copies that were sold or withdrawn.
  filled: Set<Text> = Set(),
  spent: Map<Text, Map<time.YearMonth, Amount>> = Map(),
}

fn History.start(market: Market) -> History {
  var history = History { listings: market.listings, requests: market.requests }
  for buyer in market.buyers {
    history.spent[buyer.id] = Map()
    for month, amount in buyer.spent { history.spent[buyer.id][month] = amount }
  }

  history
}

// Records a day, and expects that it did no harm in the light of all the days before.
fn History.record(edit self, market: Market, outcome: Outcome, withdrawn: [Text]) {
  @gone.extend(withdrawn)
  for shipment in outcome.shipments {
    for line in shipment.lines {
      expect not @gone.has(line.listing) and not @filled.has(line.request)
      @gone.add(line.listing)
      @filled.add(line.request)
    }

    edit spent = @spent[shipment.buyer].get_or_insert(market.date.year_month(), 0)
    spent += shipment.total
    expect market.buyers.any(buyer => buyer.id == shipment.buyer and spent <= buyer.monthly_budget)
  }
}

// Nothing is lost or changed, and the requests keep their places in the queue.
fn History.expect_leftovers(self, market: Market, leftovers: Market) {
  var expected = Market {
    ..market,
    listings: @listings.filter(it => not @gone.has(it.id)),
    requests: @requests.filter(it => not @filled.has(it.id)).sorted_by(it => it.placed),
  }

  for edit buyer in expected.buyers {
    buyer.spent.clear()
    for month, amount in @spent[buyer.id] { buyer.spent[month] = amount }
  }

  expect leftovers == expected
}

// Adds a few listings and requests, and now and then changes a budget.
fn History.add_news(edit self, edit market: Market, edit rng: random.Rng) {
  news = crowded_market(u64(rng.below(1_000_000)))
  for listing in news.listings.first_items(3) {
    seller = market.sellers[rng.below(market.sellers.size)].id
    added = Listing { ..listing, id: "L{@listings.size}", seller }
    market.listings.push(added)
    @listings.push(added)
  }

  for request in news.requests.first_items(2) {
    buyer = market.buyers[rng.below(market.buyers.size)].id
    added = Request { ..request, id: "R{@requests.size}", buyer, placed: market.date }
    market.requests.push(added)
    @requests.push(added)
  }

  if rng.below(8) == 0 {
    market.buyers[0].monthly_budget = news.buyers[0].monthly_budget
  }
}

// A day may be settled again, and a gap of a year comes back to a month with the same name.
const gaps: List<Int> = [0, 1, 1, 1, 2, 3, 5, 11, 365]

fn run_days(seed: u64, days: Size) {
  var rng = random.new(seed), market = crowded_market(seed), history = History.start(market)
  for _ in 0..days {
    withdrawn = market.listings.filter(_ => rng.below(8) == 0).map(it => it.id)
    var settlement = settle(market)
    settlement.withdraw(withdrawn)
    outcome = settlement.outcome()
    Audit { market, outcome, withdrawn }.expect_safe()
    history.record(market, outcome, withdrawn)

    // The command passes the leftovers on as JSON.
    leftovers = json.decode_strict<Market>(json.encode(settlement.leftovers()))
    history.expect_leftovers(market, leftovers)

    market = leftovers
    market.date = market.date.plus_days(gaps[rng.below(gaps.size)]) else panic("too late a date")
    history.add_news(edit market, edit rng)
  }
}

test "budgets, copies and requests hold from day to day" (seed: u64) { run_days(seed, 10) }

test "they hold over long runs too" {
  set_time_limit(120s)
  for seed in 0..60 { run_days(u64(seed), 60) }
}
