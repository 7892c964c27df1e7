// Runs a marketplace for months, starting each day from the last one's leftovers. The test keeps
// its own history, from the outcomes alone.
import json
import random
import time
import ./audit { Audit, month_sold }
import ./generated { change_trips, crowded_market }
import ./market { HeldBook, HeldParcel, Listing, Market, Request }
import ./money { Amount }
import ./outcome { Outcome, Shipment }
import ./settlement { settle }

data History {
  listings: List<Listing> = [],
  requests: List<Request> = [],
  gone: Set<Text> = Set(),  // The copies that have shipped or were withdrawn.
  filled: Set<Text> = Set(),
  spent: Map<Text, Map<time.YearMonth, Amount>> = Map(),
}

fn History.start(market: Market) -> History {
  var history = History { listings: market.listings, requests: market.requests }
  for buyer in market.buyers {
    history.spent[buyer.id] = Map()
    for month, amount in buyer.spent { history.spent[buyer.id][month] = amount }
  }

  history
}

// Records a day, and expects that it did no harm in the light of all the days before. A parcel is
// recorded only when it ships, so its final total is all that it ever adds.
fn History.record(edit self, market: Market, outcome: Outcome, withdrawn: [Text]) {
  @gone.extend(withdrawn)
  for shipment in outcome.shipments {
    expect market.buyers.all(
      it => it.id != shipment.buyer or (it.back_on else market.date) <= market.date
    )
    for line in shipment.lines {
      expect not @gone.has(line.listing) and not @filled.has(line.request)
      @gone.add(line.listing)
      @filled.add(line.request)
    }

    @spent[shipment.buyer].get_or_insert(month_sold(shipment), 0) += shipment.total
  }

  // A month stays in a buyer's spending even if its held parcel comes to nothing.
  for parcel in outcome.held {
    _ = @spent[parcel.buyer].get_or_insert(month_sold(parcel), 0)
  }

  // A buyer who lowers their budget keeps what's held, but gets nothing more.
  was_held = market.held.flat_map(parcel => parcel.books).map(book => book.listing.id)
  for parcel in outcome.shipments + outcome.held {
    if parcel.lines.all(line => was_held.has(line.listing)) { continue }
    spent = @spent_by(parcel.buyer, outcome)[market.date.year_month()]
    expect market.buyers.any(buyer => buyer.id == parcel.buyer and spent <= buyer.monthly_budget)
  }
}

fn History.spent_by(self, buyer: Str, outcome: Outcome) -> Map<time.YearMonth, Amount> {
  var spent = @spent[buyer]
  for parcel in outcome.held.filter(it => it.buyer == buyer) {
    spent[month_sold(parcel)] += parcel.total
  }

  spent
}

fn History.held_parcel(self, market: Market, parcel: Shipment) -> HeldParcel {
  (buyer, seller, ships, month) = (parcel.buyer, parcel.seller, parcel.ships, month_sold(parcel))
  opened = market.held.first_where(
    it => (it.buyer, it.seller, it.books[0].sold.year_month()) == (buyer, seller, month)
  )
  rates_now = market.sellers.first_where(it => it.id == seller)?.postage
  books = parcel.lines.map(line => HeldBook {
    listing: @listings.first_where(it => it.id == line.listing) else panic("no such listing"),
    request: @requests.first_where(it => it.id == line.request) else panic("no such request"),
    sold: line.sold,
  })

  HeldParcel {
    buyer,
    seller,
    ships,
    postage: opened?.postage else rates_now else panic("no such seller"),
    books,
    paid_in: if ships > month.last_day() { month } else { none },
  }
}

// Nothing is lost or changed, and the requests keep their places in the queue.
fn History.expect_leftovers(edit self, market: Market, outcome: Outcome, leftovers: Market) {
  held = outcome.held.map(parcel => @held_parcel(market, parcel))
  books = held.flat_map(parcel => parcel.books)
  var expected = Market {
    ..market,
    listings: @listings.filter(
      it => not @gone.has(it.id) and books.all(book => book.listing != it)
    ),
    requests: @requests
      .filter(it => not @filled.has(it.id) and books.all(book => book.request != it))
      .sorted_by(it => it.placed),
    held,
  }

  for edit buyer in expected.buyers {
    buyer.spent.clear()
    for month, amount in @spent_by(buyer.id, outcome) { buyer.spent[month] = amount }
  }

  expect leftovers == expected

  // If a held book is released, its copy and its request count as given first.
  @listings.sort_by(it => books.find_where(book => book.listing == it) else books.size)
  @requests.sort_by(it => books.find_where(book => book.request == it) else books.size)
}

// Adds a few listings and requests, and now and then changes a budget.
fn History.add_news(edit self, edit market: Market, edit rng: random.Rng) {
  news = crowded_market(u64(rng.below(1_000_000)))
  for listing in news.listings.first_items(3) {
    seller = market.sellers[rng.below(market.sellers.size)].id
    added = Listing { ..listing, id: "L{@listings.size}", seller }
    market.listings.push(added)
    @listings.push(added)
  }

  for request in news.requests.first_items(2) {
    buyer = market.buyers[rng.below(market.buyers.size)].id
    added = Request { ..request, id: "R{@requests.size}", buyer, placed: market.date }
    market.requests.push(added)
    @requests.push(added)
  }

  if rng.below(8) == 0 {
    market.buyers[0].monthly_budget = news.buyers[0].monthly_budget
  }
}

// A day may be settled again, and a gap of a year comes back to a month with the same name.
const gaps: List<Int> = [0, 1, 1, 1, 2, 3, 5, 11, 365]

// Changes one seller's rates, and how long that seller and one buyer will hold a parcel.
fn change_terms(edit market: Market, edit rng: random.Rng) {
  edit seller = market.sellers[rng.below(market.sellers.size)]
  seller.postage = crowded_market(u64(rng.below(1_000_000))).sellers[0].postage
  seller.hold_days = rng.below(31)
  market.buyers[rng.below(market.buyers.size)].hold_days = rng.below(31)
}

fn run_days(seed: u64, days: Size, has_holding: Bool, has_trips: Bool) {
  var rng = random.new(seed), market = crowded_market(seed), history = History.start(market)
  for _ in 0..days {
    if has_holding { change_terms(edit market, edit rng) }
    if has_trips { change_trips(edit market, edit rng) }
    copies = market.listings + market.held.flat_map(parcel => parcel.books).map(it => it.listing)
    withdrawn = copies.filter(_ => rng.below(8) == 0).map(it => it.id)
    var settlement = settle(market), audit = Audit { market, outcome: settlement.outcome() }
    settlement.withdraw(withdrawn)
    outcome = settlement.outcome()
    audit.withdraw(withdrawn, outcome)
    audit.expect_safe()
    history.record(market, outcome, withdrawn)

    // The command passes the leftovers on as JSON.
    leftovers = json.decode_strict<Market>(json.encode(settlement.leftovers()))
    history.expect_leftovers(market, outcome, leftovers)

    market = leftovers
    market.date = market.date.plus_days(gaps[rng.below(gaps.size)]) else panic("too late a date")
    history.add_news(edit market, edit rng)
  }
}

test "budgets, copies and requests carry over from day to day" (seed: u64) {
  run_days(seed, 10, each(false, true), each(false, true))
}

test "budgets, copies and requests carry over through runs of 60 days" {
  set_time_limit(120s)
  (has_holding, has_trips) = (each(false, true), each(false, true))
  for seed in 0..60 { run_days(u64(seed), 60, has_holding, has_trips) }
}
