// Short ways to write a market in a test.
import time
import ./market {
  Buyer, Condition, HeldBook, HeldParcel, HoldDays, Listing, ListingId, Market, Request, RequestId,
  Seller, SellerId,
}
import ./money { Money }
import ./parcel { Book, Parcel, Slot }
import ./postage { Postage }

pub fn day(text: Str) -> time.Date { time.Date.parse(text) else panic("no such day") }

pub fn january(n: Int) -> time.Date { time.Date.of(2027, 1, n) else panic("no such day") }

// One book costs 4.00 to send, two cost 5.00 and three cost 6.00.
pub const rates = Postage { first_book: 4, each_further: 1 }

// Both sellers charge those rates, and each buyer has 100.00.
pub fn sample(listings: List<Listing>, requests: List<Request>) -> Market {
  Market {
    date: january(20),
    contested_limit: 9,
    sellers: ["attic", "barn"].map(id => Seller { id, postage: rates }),
    buyers: ["ann", "bo", "cy"].map(id => Buyer { id, monthly_budget: 100 }),
    listings,
    requests,
  }
}

// The id names the seller and then the edition, as in "attic/emma" or "attic/emma/2".
pub fn listed(id: Str, price: Money, condition: Condition = :good) -> Listing {
  [name, edition, ..] = id.split('/').list() else panic("expected seller/edition")
  Listing { id, seller: name, edition, condition, price }
}

// The id names the buyer and then the editions, as in "ann/emma" or "ann/emma+kim/2". Requests that
// are placed on the same day are served in the order that they're given.
pub fn wanted(
  id: Str,
  top_price: Money,
  lowest_condition: Condition = :good,
  placed: Str = "2026-01-01",
) -> Request {
  [buyer, editions, ..] = id.split('/').list() else panic("expected buyer/editions")
  Request {
    id,
    buyer,
    placed: day(placed),
    editions: editions.split('+').map(edition => copy edition),
    lowest_condition,
    top_price,
  }
}

// January 8, when Ann buys Emma from attic, who holds it for a week. She also wants Kim, which she
// can afford only if it shares that parcel.
pub fn ann_holding() -> Market {
  requests = [wanted("ann/emma", 30), wanted("ann/kim", 13, placed: "2026-02-01")]
  var market = sample([listed("attic/emma", 20)], requests)
  (market.sellers[0].hold_days, market.buyers[0].hold_days) = (14, 7)
  Market { ..market, date: january(8), contested_limit: 1 }
}

// The same day, but Ann is away until the 20th, and Bo buys Nana. Ann and attic both give these
// `hold_days`.
pub fn ann_away(hold_days: HoldDays = 0) -> Market {
  var market = ann_holding()
  (market.sellers[0].hold_days, market.buyers[0].hold_days) = (hold_days, hold_days)
  market.buyers[0].back_on = january(20)
  market.listings.push(listed("attic/nana", 10))
  market.requests.push(wanted("bo/nana", 20, placed: "2026-03-01"))
  market
}

// A parcel at the sample's rates, whose books were sold on January 15 and ship on the 25th.
pub fn held(books: List<(Listing, Request)>) -> HeldParcel {
  HeldParcel {
    buyer: books[0].1.buyer,
    seller: books[0].0.seller,
    ships: january(25),
    postage: rates,
    books: books.map(((listing, request)) => HeldBook { listing, request, sold: january(15) }),
  }
}

// January's parcel from seller number `n`.
pub fn seller(n: Size) -> Slot {
  Slot { seller: SellerId.at(sample([], []).sellers, n), month: january(1).year_month() }
}

// Listing number `n`, paired with request number `n`.
pub fn book(n: Size, price: Money, top_price: Money) -> Book {
  market =
    sample(List.filled(n + 1, listed("attic/emma", 0)), List.filled(n + 1, wanted("ann/emma", 0)))
  Book {
    request: RequestId.at(market.requests, n),
    listing: ListingId.at(market.listings, n),
    price,
    top_price,
    is_contested: false,
  }
}

pub fn parcel_of(books: [Book]) -> Parcel {
  var parcel = Parcel(rates)
  parcel.add(books)
  parcel
}
