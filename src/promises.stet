// The spec's promises, said of a market as it was given and an outcome as it's returned. They're
// only for claims, and they use none of the code that settles a day. Sums are in cents.
import time
import ./market { Buyer, HeldParcel, Listing, Market, Request, cents_held }
import ./outcome { Line, Outcome, Shipment }
import ./postage { Postage }

pub spec fn keeps_promises(market: Market, outcome: Outcome) -> Bool {
  parcels = outcome.parcels()
  has_distinct_ids(market)
    and sells_nothing_twice(parcels)
    and has_one_parcel_per_seller(parcels)
    and (every shipment in parcels { is_fair(market, shipment) })
    and keeps_budgets(market, parcels)
    and (every shipment in outcome.shipments { shipment.ships <= market.date })
    and (every shipment in outcome.held { shipment.ships > market.date })
    and sends_nothing_while_away(market, outcome)
}

// Nothing is sent to a buyer before the day that they're back.
pub spec fn sends_nothing_while_away(market: Market, outcome: Outcome) -> Bool {
  every buyer in market.buyers {
    if buyer.back_on is some(back_on) and market.date < back_on {
      every shipment in outcome.shipments { shipment.buyer != buyer.id }
    }
  }
}

// The month that a parcel is paid for in. `is_fair` says that all its books were sold then.
pub spec fn month_of(shipment: Shipment) -> time.YearMonth {
  (if shipment.lines.size > 0 { shipment.lines[0].sold } else { shipment.ships }).year_month()
}

// An id names just one record, even counting the held books.
pub spec fn has_distinct_ids(market: Market) -> Bool {
  market.sellers.all_distinct(seller => seller.id)
    and market.buyers.all_distinct(buyer => buyer.id)
    and market.all_listings().all_distinct(listing => listing.id)
    and market.all_requests().all_distinct(request => request.id)
}

// A copy goes to one buyer, and a request gets at most one copy.
pub spec fn sells_nothing_twice(shipments: [Shipment]) -> Bool {
  (every shipment in shipments { repeats_nothing(shipment.lines) })
    and every later in 0..shipments.size {
      every earlier in 0..later { share_nothing(shipments[earlier], shipments[later]) }
    }
}

pub spec fn repeats_nothing(lines: [Line]) -> Bool {
  every later in 0..lines.size {
    every earlier in 0..later { are_apart(lines[earlier], lines[later]) }
  }
}

pub spec fn share_nothing(a: Shipment, b: Shipment) -> Bool {
  every one in a.lines {
    every other in b.lines { are_apart(one, other) }
  }
}

spec fn are_apart(a: Line, b: Line) -> Bool { a.listing != b.listing and a.request != b.request }

// A buyer never pays one seller's first-book postage twice on one month's parcels.
pub spec fn has_one_parcel_per_seller(shipments: [Shipment]) -> Bool {
  every later in 0..shipments.size {
    every earlier in 0..later {
      shipments[earlier].buyer != shipments[later].buyer
        or shipments[earlier].seller != shipments[later].seller
        or month_of(shipments[earlier]) != month_of(shipments[later])
    }
  }
}

// The parcel is on the right terms, and each line is one of the seller's copies, which fills one of
// the buyer's requests, and was sold in the parcel's month.
pub spec fn is_fair(market: Market, shipment: Shipment) -> Bool {
  is_on_terms(market, shipment) and every line in shipment.lines {
    is_asked_for(market.all_listings(), market.all_requests(), shipment, line)
      and line.sold.year_month() == month_of(shipment)
  }
}

// A held parcel keeps its date and its rates. Any other is this month's, is dated in it, and is at
// its seller's rates. Either date may have to wait for the buyer.
pub spec fn is_on_terms(market: Market, shipment: Shipment) -> Bool {
  if any held in market.held { continues(shipment, held) } {
    any held in market.held {
      continues(shipment, held)
        and is_dated(market, shipment, held.ships)
        and adds_up(shipment, held.postage)
    }
  } else {
    month_of(shipment) == market.date.year_month()
      and (any date: time.Date {
        date.year_month() == market.date.year_month() and is_dated(market, shipment, date)
      })
      and any seller in market.sellers {
        seller.id == shipment.seller and adds_up(shipment, seller.postage)
      }
  }
}

// The parcel has that date, unless its buyer is away until a later one. Then it has that.
pub spec fn is_dated(market: Market, shipment: Shipment, date: time.Date) -> Bool {
  any buyer in market.buyers {
    back_on = buyer.back_on else market.date
    buyer.id == shipment.buyer
      and shipment.ships == if back_on <= market.date or back_on <= date { date } else { back_on }
  }
}

pub spec fn continues(shipment: Shipment, held: HeldParcel) -> Bool {
  shipment.buyer == held.buyer
    and shipment.seller == held.seller
    and month_of(shipment) == held.month()
}

// Each of the held parcel's books is still in it, for the same request.
pub spec fn is_kept(market: Market, held: HeldParcel, shipments: [Shipment]) -> Bool {
  any shipment in shipments {
    continues(shipment, held)
      and is_dated(market, shipment, held.ships)
      and every book in held.books {
        any line in shipment.lines {
          line.listing == book.listing.id and line.request == book.request.id
        }
      }
  }
}

// The shares are even to within a cent, and the buyer is billed for the lines and nothing else.
pub spec fn adds_up(shipment: Shipment, rates: Postage) -> Bool {
  lines = shipment.lines
  lines.size > 0
    and shipment.postage.units
      == rates.first_book.units + rates.each_further.units * (lines.size - 1)
    and shipment.postage.units == lines.sum(line => line.postage_share.units)
    and shipment.total.units == shipment.postage.units + lines.sum(line => line.price.units)
    and every line in lines {
      line.postage_share >= 0
        and every other in lines { line.postage_share.units <= other.postage_share.units + 1 }
    }
}

pub spec fn is_asked_for(
  listings: [Listing],
  requests: [Request],
  shipment: Shipment,
  line: Line,
) -> Bool {
  any request in requests {
    any listing in listings { fills(shipment, line, request, listing) }
  }
}

// The buyer gets an edition and a condition that they named, at the listed price, and pays no more
// than their top price with their share of postage.
pub spec fn fills(shipment: Shipment, line: Line, request: Request, listing: Listing) -> Bool {
  request.id == line.request
    and request.buyer == shipment.buyer
    and listing.id == line.listing
    and listing.seller == shipment.seller
    and request.accepts(listing)
    and line.price == listing.price
    and listing.price.units + line.postage_share.units <= request.top_price.units
}

// A buyer whose spending for the month rises at all is still within their budget.
pub spec fn keeps_budgets(market: Market, shipments: [Shipment]) -> Bool {
  month = market.date.year_month()
  every buyer in market.buyers {
    rise = billed(shipments, buyer.id, month) - cents_held(market.held, buyer.id, month)
    rise <= 0 or buyer.cents_spent(month) + rise <= buyer.monthly_budget.units
  }
}

pub spec fn billed(shipments: [Shipment], buyer: Text, month: time.YearMonth) -> Int {
  shipments.sum(shipment => cents_for(shipment, buyer, month))
}

pub spec fn cents_for(shipment: Shipment, buyer: Text, month: time.YearMonth) -> Int {
  if shipment.buyer == buyer and month_of(shipment) == month { shipment.total.units } else { 0 }
}

// The next day starts on the same terms. Each buyer has spent what they were billed, nothing that
// has been sold or filled is on the market, and just the parcels that didn't ship are held.
pub spec fn carries_over(market: Market, outcome: Outcome, next: Market) -> Bool {
  (next.date, next.contested_limit) == (market.date, market.contested_limit)
    and next.sellers == market.sellers
    and next.buyers.size == market.buyers.size
    and (every at, buyer in market.buyers {
      has_paid(buyer, next.buyers[at], market.held, outcome.parcels())
    })
    and (every listing in next.listings { market.all_listings().has(listing) })
    and (every request in next.requests { market.all_requests().has(request) })
    and (every shipment in outcome.parcels() {
      every line in shipment.lines { is_left_out(line, next) }
    })
    and are_held_as(outcome.held, next.held, market.all_listings(), market.all_requests())
}

// In each month's spending, the parcels as they are now replace those that were held. So over all
// its days, a parcel adds just its final total, to the month that its books were sold in.
pub spec fn has_paid(
  before: Buyer,
  after: Buyer,
  held: [HeldParcel],
  shipments: [Shipment],
) -> Bool {
  after.has_terms_of(before) and every month: time.YearMonth {
    after.cents_spent(month)
      == before.cents_spent(month)
        - cents_held(held, before.id, month)
        + billed(shipments, before.id, month)
  }
}

pub spec fn are_held_as(
  shipments: [Shipment],
  held: [HeldParcel],
  listings: [Listing],
  requests: [Request],
) -> Bool {
  held.size == shipments.size
    and every at, parcel in held { is_held_as(shipments[at], parcel, listings, requests) }
}

// The held parcel is that shipment, with the market's own records for its lines.
pub spec fn is_held_as(
  shipment: Shipment,
  held: HeldParcel,
  listings: [Listing],
  requests: [Request],
) -> Bool {
  (held.buyer, held.seller, held.ships) == (shipment.buyer, shipment.seller, shipment.ships)
    and held.month() == month_of(shipment)
    and held.exact_total() == shipment.total.units
    and adds_up(shipment, held.postage)
    and held.books.size == shipment.lines.size
    and every at, book in held.books {
      line = shipment.lines[at]
      (book.listing.id, book.request.id, book.sold) == (line.listing, line.request, line.sold)
        and listings.has(book.listing)
        and requests.has(book.request)
    }
}

pub spec fn is_left_out(line: Line, next: Market) -> Bool {
  (every listing in next.listings { listing.id != line.listing })
    and every request in next.requests { request.id != line.request }
}
