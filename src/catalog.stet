// A market that has been checked, with its records numbered and its requests put in order of age.
part held, proofs/held

import time
import ./market {
  Buyer, BuyerId, HeldBook, HeldParcel, Listing, ListingId, Market, Request, RequestId, SellerId,
  are_refunded, is_too_far_off, max_days_away, ship_date,
}
import ./parcel { Book, Parcel, Slot, are_distinct }
import ./postage { Postage }

// Why a market can't be settled.
pub type BadMarket =
  | repeated_id(kind: Text, id: Text)
  | unknown_seller(listing: Text, seller: Text)
  | unknown_buyer(request: Text, buyer: Text)
  | placed_in_future(request: Text)
  | away_too_long(buyer: Text)
  | bad_parcel(seller: Text, buyer: Text, problem: BadParcel)

pub BadMarket is Shown {
  fn text(self) -> Text {
    match self {
      :repeated_id(kind, id) => "two {kind}s have the id {id}"
      :unknown_seller(listing, seller) => "listing {listing} names an unknown seller, {seller}"
      :unknown_buyer(request, buyer) => "request {request} names an unknown buyer, {buyer}"
      :placed_in_future(request) => "request {request} was placed after the day being settled"
      :away_too_long(buyer) =>
        "buyer {buyer} has a back_on more than {max_days_away} days after the day being settled"
      :bad_parcel(seller, buyer, problem) => "the held parcel from {seller} to {buyer} {problem}"
    }
  }
}

// The requests are sorted, so an older one has a smaller RequestId.
pub type Catalog {
  // As if the held books hadn't been sold: their copies and requests were given first, and their
  // parcels aren't in the buyers' spending. So one that leaves its parcel already has its place.
  pub readonly market: Market,

  pub readonly holds: List<Hold>,
  hold_positions: Map<(BuyerId, Slot), Size>,
  held_copies: HeldCopies,
  pub readonly seller_of: SideTable<ListingId, SellerId>,
  pub readonly buyer_of: SideTable<RequestId, BuyerId>,
  listing_positions: Map<Text, Size>,
  by_edition: Map<Text, List<ListingId>>,
}
  claim @market.has_distinct_ids()
  claim @market.buyers.size < 1 << 32  // So each has a BuyerId.
  claim are_holds_of(@holds, @market) and is_index_of(@hold_positions, @holds)
  claim are_apart(@market.held)
  claim are_copies_of(@held_copies, @holds)
  claim @seller_of.items.size == @market.listings.size
  claim every at, seller in @seller_of.items {
    Int(seller) < @market.sellers.size and @market.sellers[seller].id == @market.listings[at].seller
  }
  claim @buyer_of.items.size == @market.requests.size
  claim every at, buyer in @buyer_of.items {
    Int(buyer) < @market.buyers.size and @market.buyers[buyer].id == @market.requests[at].buyer
  }
  claim every id, at in @listing_positions {
    at < @market.listings.size and @market.listings[at].id == id
  }
  claim every edition, copies in @by_edition {
    every id in copies {
      Int(id) < @market.listings.size and @market.listings[id].edition == edition
    }
  }

// The request and the copy both exist, and the one accepts the other.
pub spec fn Catalog.suits(self, request: RequestId, listing: ListingId) -> Bool {
  Int(request) < @market.requests.size
    and Int(listing) < @market.listings.size
    and @market.requests[request].accepts(@market.listings[listing])
}

pub fn Catalog.new(take market: Market) -> Catalog {
  claim if succeeds { result.market.is_unpacking_of(old market) }

  for buyer in market.buyers {
    if buyer.back_on is some(back_on) and is_too_far_off(back_on, market.date) {
      fail BadMarket.away_too_long(buyer.id)
    }
  }

  held_books = market.held.flat_map(parcel => parcel.books)
  if not held_books.is_empty() {
    market.listings = held_books.map(book => book.listing) + market.listings
    market.requests = held_books.map(book => book.request) + market.requests
  }

  market.requests.sort_by(request => request.placed)
  found = Positions {
    sellers: positions("seller", market.sellers.map(seller => seller.id)),
    buyers: positions("buyer", market.buyers.map(buyer => buyer.id)),
    listings: positions("listing", market.listings.map(listing => listing.id)),
    requests: positions("request", market.requests.map(request => request.id)),
  }

  proof held_books_are_apart(market, old market)
  (holds, hold_positions) = number_holds(market, found)
  market.buyers = refunded_buyers(market, holds)
  held_copies = number_held_copies(market, found, held_books)
  proof copies_match_holds(market, held_books, held_copies, holds)
  var seller_of = SideTable<ListingId, SellerId>(), by_edition = Map<Text, List<ListingId>>()
  for id: ListingId, listing in market.listings {
    at = found.sellers.get(listing.seller)
      else fail BadMarket.unknown_seller(listing.id, listing.seller)
    seller_of.push(SellerId.at(market.sellers, at))
    by_edition.get_or_insert(listing.edition, []).push(id)
  }

  var buyer_of = SideTable<RequestId, BuyerId>()
  for request in market.requests {
    if request.placed > market.date { fail BadMarket.placed_in_future(request.id) }
    at = found.buyers.get(request.buyer)
      else fail BadMarket.unknown_buyer(request.id, request.buyer)
    buyer_of.push(BuyerId.at(market.buyers, at))
  }

  Catalog {
    market,
    holds,
    hold_positions,
    held_copies,
    seller_of,
    buyer_of,
    listing_positions: take found.listings,
    by_edition,
  }
}

// Maps each id to its position, and fails if one is repeated.
fn positions(kind: Str, ids: [Text]) -> Map<Text, Size> {
  claim if succeeds { ids.all_distinct(id => id) and result.size == ids.size }
  claim if succeeds {
    every id, at in result { at < ids.size and ids[at] == id }
  }

  var found = Map<Text, Size>()
  for at, id in ids {
    if found.has(id) { fail BadMarket.repeated_id(kind, id) }
    found[id] = at
  }

  found
}

pub fn Catalog.request(self, id: RequestId) -> read Request { @market.requests[id] }
pub fn Catalog.listing(self, id: ListingId) -> read Listing { @market.listings[id] }

// The parcel that the copy would go in, if it were bought today.
pub fn Catalog.slot_for(self, listing: ListingId) -> Slot {
  Slot { seller: @seller_of[listing], month: @market.date.year_month() }
}

pub fn Catalog.hold(self, buyer: BuyerId, slot: Slot) -> read Hold? {
  if @holds.is_empty() { return none }  // This saves a hash for each copy that's priced.
  @holds[try @hold_positions.get((buyer, slot))]
}

// The rates for one of a buyer's parcels. A held one keeps those that it opened with.
pub fn Catalog.postage(self, buyer: BuyerId, slot: Slot) -> Postage {
  if @hold(buyer, slot) is some(hold) { return hold.parcel.postage }
  @market.sellers[slot.seller].postage
}

// When one of a buyer's parcels is due. A held one keeps its date, unless they're away then.
pub fn Catalog.ships(self, buyer: BuyerId, slot: Slot) -> time.Date {
  ships = @hold(buyer, slot)?.ships
    else ship_date(@market.date, @market.buyers[buyer], @market.sellers[slot.seller])
  @market.buyers[buyer].put_off(ships, @market.date)
}

pub fn Catalog.date_sold(self, book: Book) -> time.Date {
  if book.is_held { @held_copies[book.listing].sold } else { @market.date }
}

// The copy was held for that request at the start of the day.
pub fn Catalog.was_held_for(self, request: RequestId, listing: ListingId) -> Bool {
  claim result == any hold in @holds {
    any book in hold.parcel.books { book.request == request and book.listing == listing }
  }

  @held_copies.get(listing) is some(held) and held.request == request
}

// The copy was held at the start of the day, and had been sold in that month.
pub spec fn Catalog.was_sold_in(self, listing: ListingId, month: time.YearMonth) -> Bool {
  @held_copies.get(listing) is some(held) and held.sold.year_month() == month
}

pub spec fn Catalog.charges(self, buyer: BuyerId, slot: Slot, postage: Postage) -> Bool {
  Int(slot.seller) < @market.sellers.size and @postage(buyer, slot) == postage
}

pub fn Catalog.find_listing(self, id: Str) -> ListingId? {
  claim if result is some(found) {
    Int(found) < @market.listings.size and @market.listings[found].id == id
  }

  ListingId.at(@market.listings, try @listing_positions.get(id))
}

// Oldest first.
pub fn Catalog.request_ids(self) -> List<RequestId> {
  List.filled_by(@market.requests.size, at => RequestId.at(@market.requests, at))
}

// The copies of the request's editions, whatever their condition and price, in listing order.
pub fn Catalog.editions_listed(self, request: RequestId) -> List<ListingId> {
  claim every id in result {
    Int(id) < @market.listings.size
      and @market.requests[request].editions.has(@market.listings[id].edition)
  }

  var listings = List<ListingId>()
  for edition in Set.of(@request(request).editions) {
    if @by_edition.get(edition) is some(copies) { listings.extend(copies) }
  }

  listings.sort()
  listings
}

pub fn Catalog.is_good_enough(self, request: RequestId, listing: ListingId) -> Bool {
  @listing(listing).condition.is_at_least(@request(request).lowest_condition)
}

// The copies that have the right edition and condition, whatever their price.
pub fn Catalog.suitable_listings(self, request: RequestId) -> List<ListingId> {
  claim every listing in result { @suits(request, listing) }

  @editions_listed(request).filter(listing => @is_good_enough(request, listing))
}
