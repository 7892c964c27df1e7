// Checks the parcels that earlier settlements left held, and numbers their books.
part of catalog

// A held parcel as it was at the start of the day.
pub data Hold { buyer: BuyerId, slot: Slot, ships: time.Date, parcel: Parcel }

// Why no earlier settlement could have left a held parcel.
pub type BadParcel =
  | unknown_buyer
  | unknown_seller
  | repeated
  | no_books
  | other_buyer(request: Text)
  | other_seller(listing: Text)
  | unsuitable(listing: Text, request: Text)
  | over_top_price(listing: Text, request: Text)
  | sold_in_future(listing: Text)
  | sold_in_other_month(listing: Text)
  | over_spent(month: time.YearMonth)

pub BadParcel is Shown {
  fn text(self) -> Text {
    match self {
      :unknown_buyer => "names an unknown buyer"
      :unknown_seller => "names an unknown seller"
      :repeated => "is given twice"
      :no_books => "has no books"
      :other_buyer(request) => "has another buyer's request, {request}"
      :other_seller(listing) => "has another seller's listing, {listing}"
      :unsuitable(listing, request) => "has {listing}, which doesn't suit {request}"
      :over_top_price(listing, request) => "has {listing}, which is over the top price of {request}"
      :sold_in_future(listing) => "has {listing}, which was sold after the day being settled"
      :sold_in_other_month(listing) => "has {listing}, which wasn't sold in the month that it ships"
      :over_spent(month) => "takes the buyer's held parcels above what they spent in {month}"
    }
  }
}

// Where each id is in the market's lists.
data Positions {
  sellers: Map<Text, Size>,
  buyers: Map<Text, Size>,
  listings: Map<Text, Size>,
  requests: Map<Text, Size>,
}

// Numbers the held parcels, and takes their totals off their buyers' spending.
fn unpack_holds(edit market: Market, positions: Positions) -> Map<(BuyerId, SellerId), Hold> {
  var holds = Map<(BuyerId, SellerId), Hold>(), buyers = market.buyers
  for held in market.held {
    hold = number(market, positions, held) catch problem { fail refusal(held, problem) }
    if holds.has((hold.buyer, hold.slot.seller)) { fail refusal(held, :repeated) }
    if not buyers[Int(hold.buyer)].refund(hold.slot.month, hold.parcel.total()) {
      fail refusal(held, :over_spent(hold.slot.month))
    }

    holds[(hold.buyer, hold.slot.seller)] = hold
  }

  market.buyers = buyers
  holds
}

fn refusal(held: HeldParcel, problem: BadParcel) -> BadMarket {
  :bad_parcel(held.seller, held.buyer, problem)
}

fn number(market: Market, positions: Positions, held: HeldParcel) -> Hold {
  buyer = positions.buyers.get(held.buyer) else fail BadParcel.unknown_buyer
  seller = positions.sellers.get(held.seller) else fail BadParcel.unknown_seller
  if held.books.is_empty() { fail BadParcel.no_books }
  for book in held.books { check_book(held, book, market.date) }

  // Earlier days' books pay the odd cents.
  books = held.books.sorted_by(book => book.sold).map(book => Book {
    request: RequestId.at(market.requests, positions.requests[book.request.id]),
    listing: ListingId.at(market.listings, positions.listings[book.listing.id]),
    price: book.listing.price,
    top_price: book.request.top_price,
    is_contested: false,
    is_held: true,
  })

  Hold {
    buyer: BuyerId.at(market.buyers, buyer),
    slot: Slot { seller: SellerId.at(market.sellers, seller), month: held.ships.year_month() },
    ships: held.ships,
    parcel: Parcel.of(held.postage, books) else panic("each book was checked above"),
  }
}

fn check_book(held: HeldParcel, book: HeldBook, today: time.Date) {
  (listing, request) = (book.listing, book.request)
  if request.buyer != held.buyer { fail BadParcel.other_buyer(request.id) }
  if listing.seller != held.seller { fail BadParcel.other_seller(listing.id) }
  if not request.editions.has(listing.edition)
      or not listing.condition.is_at_least(request.lowest_condition) {
    fail BadParcel.unsuitable(listing.id, request.id)
  }

  if listing.price + held.postage.largest_share(held.books.size) > request.top_price {
    fail BadParcel.over_top_price(listing.id, request.id)
  }

  if book.sold > today { fail BadParcel.sold_in_future(listing.id) }
  if book.sold.year_month() != held.ships.year_month() {
    fail BadParcel.sold_in_other_month(listing.id)
  }
}
