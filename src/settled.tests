// Short ways to read a settlement in a test, and to go on from one.
import json
import time
import ./market { Listing, Market, Request }
import ./money { Amount }
import ./report { report }
import ./samples { day }
import ./settlement { Settlement, settle }

// Each filled request, with its copy and what it pays including postage, in the outcome's order.
// Its parcel's date follows, unless that's the day being settled.
pub fn sold(settlement: Settlement) -> List<Text> {
  outcome = settlement.outcome()
  (outcome.shipments + outcome.held).flat_map(parcel => {
    ships = if parcel.ships == settlement.date() { "" } else { " {parcel.ships}" }
    parcel.lines.map(it => "{it.request} {it.listing} {it.price + it.postage_share}{ships}")
  })
}

pub fn missed(settlement: Settlement) -> List<Text> {
  settlement.outcome().misses.map(miss => "{miss.request}: {miss.reason}")
}

pub fn printed(settlement: Settlement) -> Text { report(settlement.outcome(), settlement.date()) }

// Ann's spending in a month of 2027.
pub fn spent(settlement: Settlement, month: time.Month) -> Amount {
  settlement.leftovers().buyers[0].spent.get(time.YearMonth { year: 2027, month }) else 0
}

// Settles the market, and then withdraws these copies one at a time.
pub fn withdrawing(market: Market, ids: [Text]) -> Settlement {
  var settlement = settle(market)
  for id in ids { settlement.withdraw([id]) }
  settlement
}

// The next settlement's market, which is passed on as JSON.
pub fn after(
  market: Market,
  date: Str,
  listings: List<Listing> = [],
  requests: List<Request> = [],
) -> Market {
  var next = json.decode_strict<Market>(json.encode(settle(market).leftovers()))
  next.date = day(date)
  next.listings.append(listings)
  next.requests.append(requests)
  next
}
