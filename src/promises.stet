// The spec's promises, said of a market as it was given and an outcome as it's returned. They're
// only for claims, and they use none of the code that settles a day. Sums are in cents.
import time
import ./market { Buyer, Listing, Market, Request }
import ./outcome { Line, Outcome, Shipment }
import ./postage { Postage }

pub spec fn keeps_promises(market: Market, outcome: Outcome) -> Bool {
  market.has_distinct_ids()
    and sells_nothing_twice(outcome.parcels())
    and has_one_parcel_per_seller(outcome.parcels())
    and (every shipment in outcome.parcels() { is_fair(market, shipment) })
    and keeps_budgets(market, outcome.parcels())
}

// A copy goes to one buyer, and a request gets at most one copy.
pub spec fn sells_nothing_twice(shipments: [Shipment]) -> Bool {
  (every shipment in shipments { repeats_nothing(shipment.lines) })
    and every later in 0..shipments.size {
      every earlier in 0..later { share_nothing(shipments[earlier], shipments[later]) }
    }
}

pub spec fn repeats_nothing(lines: [Line]) -> Bool {
  every later in 0..lines.size {
    every earlier in 0..later { are_apart(lines[earlier], lines[later]) }
  }
}

pub spec fn share_nothing(a: Shipment, b: Shipment) -> Bool {
  every one in a.lines {
    every other in b.lines { are_apart(one, other) }
  }
}

spec fn are_apart(a: Line, b: Line) -> Bool { a.listing != b.listing and a.request != b.request }

// A buyer never pays one seller's first-book postage twice.
pub spec fn has_one_parcel_per_seller(shipments: [Shipment]) -> Bool {
  every later in 0..shipments.size {
    every earlier in 0..later {
      shipments[earlier].buyer != shipments[later].buyer
        or shipments[earlier].seller != shipments[later].seller
    }
  }
}

// The parcel is charged at its seller's rates, and each line is one of the seller's copies, which
// fills one of the buyer's requests.
pub spec fn is_fair(market: Market, shipment: Shipment) -> Bool {
  (any seller in market.sellers {
    seller.id == shipment.seller and adds_up(shipment, seller.postage)
  }) and every line in shipment.lines { is_asked_for(market, shipment, line) }
}

// The shares are even to within a cent, and the buyer is billed for the lines and nothing else.
pub spec fn adds_up(shipment: Shipment, rates: Postage) -> Bool {
  lines = shipment.lines
  lines.size > 0
    and shipment.postage.units
      == rates.first_book.units + rates.each_further.units * (lines.size - 1)
    and shipment.postage.units == lines.sum(line => line.postage_share.units)
    and shipment.total.units == shipment.postage.units + lines.sum(line => line.price.units)
    and every line in lines {
      line.postage_share >= 0
        and every other in lines { line.postage_share.units <= other.postage_share.units + 1 }
    }
}

pub spec fn is_asked_for(market: Market, shipment: Shipment, line: Line) -> Bool {
  any request in market.requests {
    any listing in market.listings { fills(shipment, line, request, listing) }
  }
}

// The buyer gets an edition and a condition that they named, at the listed price, and pays no more
// than their top price with their share of postage.
pub spec fn fills(shipment: Shipment, line: Line, request: Request, listing: Listing) -> Bool {
  request.id == line.request
    and request.buyer == shipment.buyer
    and listing.id == line.listing
    and listing.seller == shipment.seller
    and request.accepts(listing)
    and line.price == listing.price
    and listing.price.units + line.postage_share.units <= request.top_price.units
}

// A buyer who is billed at all is still within their budget for the month.
pub spec fn keeps_budgets(market: Market, shipments: [Shipment]) -> Bool {
  every buyer in market.buyers {
    bill = billed(shipments, buyer.id)
    bill == 0 or buyer.cents_spent(market.date.year_month()) + bill <= buyer.monthly_budget.units
  }
}

pub spec fn billed(shipments: [Shipment], buyer: Text) -> Int {
  shipments.sum(shipment => if shipment.buyer == buyer { shipment.total.units } else { 0 })
}

// The next day starts on the same terms. Each buyer has spent what they were billed, and nothing
// that has been sold or filled is left.
pub spec fn carries_over(market: Market, shipments: [Shipment], next: Market) -> Bool {
  (next.date, next.contested_limit) == (market.date, market.contested_limit)
    and next.sellers == market.sellers
    and next.buyers.size == market.buyers.size
    and (every at, buyer in market.buyers {
      has_paid(buyer, next.buyers[at], market.date.year_month(), billed(shipments, buyer.id))
    })
    and (every listing in next.listings { market.listings.has(listing) })
    and (every request in next.requests { market.requests.has(request) })
    and every shipment in shipments {
      every line in shipment.lines { is_left_out(line, next) }
    }
}

// Only one month's spending has changed.
pub spec fn has_paid(before: Buyer, after: Buyer, paid_in: time.YearMonth, bill: Int) -> Bool {
  after.id == before.id
    and after.monthly_budget == before.monthly_budget
    and every month: time.YearMonth {
      after.cents_spent(month)
        == before.cents_spent(month) + if month == paid_in { bill } else { 0 }
    }
}

pub spec fn is_left_out(line: Line, next: Market) -> Bool {
  (every listing in next.listings { listing.id != line.listing })
    and every request in next.requests { request.id != line.request }
}
