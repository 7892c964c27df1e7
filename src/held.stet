// Checks the parcels that earlier settlements left held, and numbers their books.
part of catalog

// A held parcel as it was at the start of the day.
pub data Hold { buyer: BuyerId, slot: Slot, ships: time.Date, parcel: Parcel }

// The request that a held copy was sold to, and when.
data HeldCopy { request: RequestId, sold: time.Date }

// The held copies are the first listings, so this table stops short of the others.
type HeldCopies = SideTable<ListingId, HeldCopy>

// Why no earlier settlement could have left a held parcel.
pub type BadParcel =
  | unknown_buyer
  | unknown_seller
  | repeated
  | no_books
  | other_buyer(request: Text)
  | other_seller(listing: Text)
  | unsuitable(listing: Text, request: Text)
  | over_top_price(listing: Text, request: Text)
  | sold_in_future(listing: Text)
  | sold_in_other_month(listing: Text)
  | paid_in_other_month(listing: Text)
  | not_put_off(month: time.YearMonth, ships: time.Date)
  | over_spent(month: time.YearMonth)

pub BadParcel is Shown {
  fn text(self) -> Text {
    match self {
      :unknown_buyer => "names an unknown buyer"
      :unknown_seller => "names an unknown seller"
      :repeated => "is given twice"
      :no_books => "has no books"
      :other_buyer(request) => "has another buyer's request, {request}"
      :other_seller(listing) => "has another seller's listing, {listing}"
      :unsuitable(listing, request) => "has {listing}, which doesn't suit {request}"
      :over_top_price(listing, request) => "has {listing}, which is over the top price of {request}"
      :sold_in_future(listing) => "has {listing}, which was sold after the day being settled"
      :sold_in_other_month(listing) => "has {listing}, which wasn't sold in the month that it ships"
      :paid_in_other_month(listing) => "has {listing}, which wasn't sold in the month of `paid_in`"
      :not_put_off(month, ships) => "couldn't have been put off from {month} until {ships}"
      :over_spent(month) => "takes the buyer's held parcels above what they spent in {month}"
    }
  }
}

// The hold is that parcel, with its records numbered by these lists.
pub spec fn Hold.is_of(self, held: HeldParcel, listings: [Listing], requests: [Request]) -> Bool {
  @ships == held.ships
    and @slot.month == held.month()
    and @parcel.postage == held.postage
    and @parcel.exact_total() == held.exact_total()
    and held.books.size > 0
    and (every given in held.books { given.sold.year_month() == held.month() })
    and are_distinct(@parcel.books)
    and (every book in @parcel.books {
      any given in held.books {
        is_book_of(book, given, listings, requests) and held.can_have(given)
      }
    })
    and every given in held.books {
      any book in @parcel.books { is_book_of(book, given, listings, requests) }
    }
}

pub spec fn is_book_of(
  book: Book,
  given: HeldBook,
  listings: [Listing],
  requests: [Request],
) -> Bool {
  listings.get(Int(book.listing)) == given.listing
    and requests.get(Int(book.request)) == given.request
    and book.price == given.listing.price
    and book.top_price == given.request.top_price
    and book.is_held
    and not book.is_contested
}

// Where each id is in the market's lists.
data Positions {
  sellers: Map<Text, Size>,
  buyers: Map<Text, Size>,
  listings: Map<Text, Size>,
  requests: Map<Text, Size>,
}

spec fn Positions.are_of(self, market: Market) -> Bool {
  market.has_distinct_ids()
    and (every id, at in @sellers { at < market.sellers.size and market.sellers[at].id == id })
    and (every id, at in @buyers { at < market.buyers.size and market.buyers[at].id == id })
    and (every id, at in @listings { at < market.listings.size and market.listings[at].id == id })
    and (every id, at in @requests { at < market.requests.size and market.requests[at].id == id })
}

// Each hold is the market's held parcel at the same position.
spec fn are_holds_of(holds: [Hold], market: Market) -> Bool {
  holds.size == market.held.size
    and every at, hold in holds { is_hold_of(hold, market.held[at], market) }
}

pub spec fn is_hold_of(hold: Hold, held: HeldParcel, market: Market) -> Bool {
  Int(hold.buyer) < market.buyers.size
    and market.buyers[hold.buyer].id == held.buyer
    and Int(hold.slot.seller) < market.sellers.size
    and market.sellers[hold.slot.seller].id == held.seller
    and hold.is_of(held, market.listings, market.requests)
}

spec fn is_index_of(found: Map<(BuyerId, Slot), Size>, holds: [Hold]) -> Bool {
  (every at, hold in holds { found.get((hold.buyer, hold.slot)) == at })
    and every key, at in found { at < holds.size and (holds[at].buyer, holds[at].slot) == key }
}

// The table has each hold's copies, with their requests and a day in its month, and no others.
spec fn are_copies_of(copies: HeldCopies, holds: [Hold]) -> Bool {
  (every hold in holds {
    every book in hold.parcel.books {
      copies.get(book.listing) is some(held)
        and held.request == book.request
        and held.sold.year_month() == hold.slot.month
    }
  })
    and every listing: ListingId {
      if copies.get(listing) is some(held) {
        any hold in holds {
          any book in hold.parcel.books { book.listing == listing and book.request == held.request }
        }
      }
    }
}

// Each of the copies is the book at the same position.
spec fn are_numbered(copies: HeldCopies, books: [HeldBook], market: Market) -> Bool {
  copies.items.size == books.size and every at, held in copies.items {
    market.requests.get(Int(held.request))?.id == books[at].request.id
      and held.sold == books[at].sold
  }
}

// Takes the held books in the order of their listings.
fn number_held_copies(market: Market, positions: Positions, books: [HeldBook]) -> HeldCopies {
  proved require positions.are_of(market)
  claim are_numbered(result, books, market)

  HeldCopies.filled_by(books, book => HeldCopy {
    request: RequestId.at(market.requests, positions.requests[book.request.id]),
    sold: book.sold,
  })
}

// Takes the positions in a market whose lists already have the held books.
fn number_holds(market: Market, positions: Positions) -> (List<Hold>, Map<(BuyerId, Slot), Size>) {
  proved require positions.are_of(market)
  proved require every held in market.held { is_among(held, market) }
  claim if succeeds {
    are_holds_of(result.0, market) and is_index_of(result.1, result.0)
  }

  var holds = List<Hold>(), found = Map<(BuyerId, Slot), Size>()
  var in_own_month = Set<(BuyerId, SellerId)>()
  for at, held in market.held {
    hold = number(market, positions, held) catch problem { fail refusal(held, problem) }
    if found.has((hold.buyer, hold.slot)) { fail refusal(held, :repeated) }

    // Unless a parcel has been put off, it ships by the time that a later month's is opened.
    if held.paid_in is none {
      if in_own_month.has((hold.buyer, hold.slot.seller)) { fail refusal(held, :repeated) }
      in_own_month.add((hold.buyer, hold.slot.seller))
    }

    found[(hold.buyer, hold.slot)] = at
    holds.push(hold)
  }

  (holds, found)
}

// The market's buyers, with the held parcels taken off their spending.
fn refunded_buyers(market: Market, holds: [Hold]) -> List<Buyer> {
  proved require market.has_distinct_ids() and are_holds_of(holds, market)
  claim if succeeds { are_refunded(result, market.buyers, market.held) }

  var buyers = market.buyers
  for at, hold in holds {
    invariant are_refunded(buyers, market.buyers, market.held[..at])

    if not buyers[Int(hold.buyer)].refund(hold.slot.month, hold.parcel.total()) {
      fail refusal(market.held[at], :over_spent(hold.slot.month))
    }
  }

  buyers
}

fn refusal(held: HeldParcel, problem: BadParcel) -> BadMarket {
  :bad_parcel(held.seller, held.buyer, problem)
}

fn number(market: Market, positions: Positions, held: HeldParcel) -> Hold {
  proved require positions.are_of(market) and is_among(held, market)
  claim if succeeds { is_hold_of(result, held, market) }

  buyer = positions.buyers.get(held.buyer) else fail BadParcel.unknown_buyer
  seller = positions.sellers.get(held.seller) else fail BadParcel.unknown_seller
  if held.books.is_empty() { fail BadParcel.no_books }
  if held.paid_in is some(month)
      and (held.ships.year_month() <= month or is_too_far_off(held.ships, market.date)) {
    fail BadParcel.not_put_off(month, held.ships)
  }

  for book in held.books { check_book(held, book, market.date) }

  // Earlier days' books pay the odd cents.
  oldest_first = held.books.sorted_by(book => book.sold)
  books = oldest_first.map(book => number_book(market, positions, book))
  prove every at, book in books {
    is_book_of(book, oldest_first[at], market.listings, market.requests)
  }

  prove are_different(oldest_first)
  prove are_distinct(books)
  prove books.map(book => book.price.units) == oldest_first.map(book => book.listing.price.units)
  prove books.sum(book => book.price.units) == held.books.sum(book => book.listing.price.units)
  var parcel = Parcel(held.postage)
  parcel.add(books)
  Hold {
    buyer: BuyerId.at(market.buyers, buyer),
    slot: Slot { seller: SellerId.at(market.sellers, seller), month: held.month() },
    ships: held.ships,
    parcel,
  }
}

fn number_book(market: Market, positions: Positions, book: HeldBook) -> Book {
  proved require positions.are_of(market)
  proved require market.listings.has(book.listing) and market.requests.has(book.request)
  claim is_book_of(result, book, market.listings, market.requests)

  Book {
    request: RequestId.at(market.requests, positions.requests[book.request.id]),
    listing: ListingId.at(market.listings, positions.listings[book.listing.id]),
    price: book.listing.price,
    top_price: book.request.top_price,
    is_contested: false,
    is_held: true,
  }
}

fn check_book(held: HeldParcel, book: HeldBook, today: time.Date) {
  require held.books.size > 0
  claim if succeeds {
    held.can_have(book)
      and book.sold.year_month() == held.month()
      and book.listing.price + held.postage.largest_share(held.books.size) <= book.request.top_price
  }

  (listing, request) = (book.listing, book.request)
  if request.buyer != held.buyer { fail BadParcel.other_buyer(request.id) }
  if listing.seller != held.seller { fail BadParcel.other_seller(listing.id) }
  if not request.editions.has(listing.edition)
      or not listing.condition.is_at_least(request.lowest_condition) {
    fail BadParcel.unsuitable(listing.id, request.id)
  }

  if listing.price + held.postage.largest_share(held.books.size) > request.top_price {
    fail BadParcel.over_top_price(listing.id, request.id)
  }

  if book.sold > today { fail BadParcel.sold_in_future(listing.id) }
  if book.sold.year_month() != held.month() {
    if held.paid_in is not none { fail BadParcel.paid_in_other_month(listing.id) }
    fail BadParcel.sold_in_other_month(listing.id)
  }
}
