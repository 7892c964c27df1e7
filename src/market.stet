// What the library is given: one day's listings, the standing requests, and the people behind them.
import json { Json }
import time
import ./money { Amount, Money }
import ./postage { Postage }

// The book trade's grades, from worst to best.
pub table Condition | words: Str {
  poor              | "poor"
  fair              | "fair"
  good              | "good"
  very_good         | "very good"
  near_fine         | "near fine"
  fine              | "fine"
  as_new            | "as new"
}

pub fn Condition.is_at_least(self, lowest: Condition) -> Bool { Int(self) >= Int(lowest) }

// How long a buyer or a seller will let a parcel wait for more books.
pub type HoldDays = Int where 0 <= it <= 30

// A buyer's `back_on` is at most this long after the day being settled.
pub const max_days_away = 60

pub fn is_too_far_off(date: time.Date, today: time.Date) -> Bool {
  date.day_number() - today.day_number() > max_days_away
}

pub data Seller { id: Text, postage: Postage, hold_days: HoldDays = 0 }

pub data Buyer {
  id: Text,
  monthly_budget: Money,
  spent: Map<time.YearMonth, Money> = Map(),  // Before this settlement, and including postage.
  hold_days: HoldDays = 0,
  back_on: time.Date? = none,  // Nothing is sent to them before this day.
}

// A parcel's date, once it has waited for its buyer. A day that has come already changes nothing.
pub fn Buyer.put_off(self, ships: time.Date, today: time.Date) -> time.Date {
  if @back_on is some(back_on) and back_on > today and back_on > ships { back_on } else { ships }
}

// When a parcel that's opened on this day is due, unless its buyer is away. It's in the same month.
pub fn ship_date(opened: time.Date, buyer: Buyer, seller: Seller) -> time.Date {
  claim result.year_month() == opened.year_month()

  opened.with_day(opened.day + min(buyer.hold_days, seller.hold_days))
}

pub spec fn Buyer.cents_spent(self, month: time.YearMonth) -> Int {
  if @spent.get(month) is some(amount) { amount.units } else { 0 }
}

// The two differ only in their spending.
pub spec fn Buyer.has_terms_of(self, other: Buyer) -> Bool {
  @id == other.id
    and @monthly_budget == other.monthly_budget
    and @hold_days == other.hold_days
    and @back_on == other.back_on
}

pub spec fn Buyer.cents_left(self, date: time.Date) -> Int {
  max(@monthly_budget.units - @cents_spent(date.year_month()), 0)
}

// What the buyer may still spend in the month of `date`. It's 0, and not negative, for a buyer who
// has lowered their budget below what they've already spent.
pub fn Buyer.allowance(self, date: time.Date) -> Money {
  claim result.units == @cents_left(date)

  spent: Amount = @spent.get(date.year_month()) else 0
  if spent < @monthly_budget { @monthly_budget - spent } else { 0 }
}

pub fn Buyer.spend(edit self, paid_in: time.YearMonth, amount: Amount) {
  require amount >= 0
  claim every month: time.YearMonth {
    added = if month == paid_in { amount.units } else { 0 }
    @cents_spent(month) == (old self).cents_spent(month) + added
  }

  if amount > 0 { @spent.get_or_insert(paid_in, 0) += amount }
}

// Takes an amount off a month's spending, or returns false if they haven't spent that much.
pub fn Buyer.refund(edit self, month: time.YearMonth, amount: Amount) -> Bool {
  require amount >= 0
  claim every other: time.YearMonth {
    taken = if result and other == month { amount.units } else { 0 }
    @cents_spent(other) == (old self).cents_spent(other) - taken
  }

  spent: Amount = @spent.get(month) else 0
  if amount > spent { return false }
  if amount > 0 { @spent[month] = spent - amount }
  true
}

// One copy of a book. An edition is any text that both sides agree on, such as an ISBN.
pub data Listing { id: Text, seller: Text, edition: Text, condition: Condition, price: Money }

// A standing request for one copy of any of the editions.
pub data Request {
  id: Text,
  buyer: Text,
  placed: time.Date,
  editions: List<Text>,
  lowest_condition: Condition,
  top_price: Money,  // This includes the copy's share of postage.
}

// The copy is one of the request's editions, in at least its lowest condition.
pub spec fn Request.accepts(self, listing: Listing) -> Bool {
  @editions.has(listing.edition) and Int(listing.condition) >= Int(@lowest_condition)
}

pub data HeldBook { listing: Listing, request: Request, sold: time.Date }

// Books that have been sold and paid for, and that their seller has set aside until `ships`.
pub data HeldParcel {
  buyer: Text,
  seller: Text,
  ships: time.Date,
  postage: Postage,  // The seller's rates on the day that it was opened.
  books: List<HeldBook>,
  paid_in: time.YearMonth? = none,  // Only given if it has been put off into a later month.
}

// The month that its books were sold in, and whose spending it counts toward.
pub fn HeldParcel.month(self) -> time.YearMonth { @paid_in else @ships.year_month() }

// The book is the parcel's buyer's and seller's, and its copy suits its request.
pub spec fn HeldParcel.can_have(self, book: HeldBook) -> Bool {
  book.request.buyer == @buyer
    and book.listing.seller == @seller
    and book.request.accepts(book.listing)
}

pub spec fn HeldParcel.exact_total(self) -> Int {
  @books.sum(book => book.listing.price.units) + @postage.cents(@books.size)
}

pub data Market {
  date: time.Date,
  contested_limit: Size,  // The most contested copies that one buyer may win.
  sellers: List<Seller>,
  buyers: List<Buyer>,
  listings: List<Listing>,
  requests: List<Request>,
  held: List<HeldParcel> = [],
}

pub Market is Json

// No two sellers, buyers, listings or requests have the same id.
pub spec fn Market.has_distinct_ids(self) -> Bool {
  @sellers.all_distinct(seller => seller.id)
    and @buyers.all_distinct(buyer => buyer.id)
    and @listings.all_distinct(listing => listing.id)
    and @requests.all_distinct(request => request.id)
}

pub spec fn Market.held_books(self) -> [HeldBook] { @held.flat_map(parcel => parcel.books) }

pub spec fn Market.all_listings(self) -> [Listing] {
  @held_books().map(book => book.listing) + @listings
}

pub spec fn Market.all_requests(self) -> [Request] {
  @held_books().map(book => book.request) + @requests
}

// How much of a buyer's spending for a month went on these parcels.
pub spec fn cents_held(held: [HeldParcel], buyer: Text, month: time.YearMonth) -> Int {
  held.sum(parcel => if parcel.buyer == buyer and parcel.month() == month {
    parcel.exact_total()
  } else {
    0
  })
}

// This is `given` as if its held books hadn't been sold, with its requests in any order.
pub spec fn Market.is_unpacking_of(self, given: Market) -> Bool {
  identical(self, Market { ..given, buyers: @buyers, listings: @listings, requests: @requests })
    and @listings == given.all_listings()
    and is_permutation(@requests, given.all_requests())
    and are_refunded(@buyers, given.buyers, given.held)
}

pub spec fn are_refunded(buyers: [Buyer], given: [Buyer], held: [HeldParcel]) -> Bool {
  buyers.size == given.size and every at, buyer in given {
    buyers[at].has_terms_of(buyer) and every month: time.YearMonth {
      buyers[at].cents_spent(month) == buyer.cents_spent(month) - cents_held(held, buyer.id, month)
    }
  }
}

pub type SellerId = index of Market.sellers
pub type BuyerId = index of Market.buyers
pub type ListingId = index of Market.listings
pub type RequestId = index of Market.requests
