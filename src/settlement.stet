// The library's entry point. `settle` shares a day's listings among the standing requests.
//
// This module chooses, and proves that the ledger can sell whatever it has chosen. The ledger, its
// accounts and their parcels keep the rules about copies, budgets and top prices.
part access
part offers
part bundles
part bundle_sizes
part room
part swaps
part misses
part results
part proofs/holds
part proofs/swaps
part proofs/results

import bitset { BitSet }
import time
import ./account { Account, Refusal, cents_in }
import ./catalog { Catalog, Hold }
import ./contested { counts_toward_limit }
import ./demand { Demand, WantedCopy }
import ./ledger { Ledger, Sale }
import ./leeway { Leeway }
import ./market {
  Buyer, BuyerId, HeldBook, HeldParcel, Listing, ListingId, Market, Request, RequestId, SellerId,
  cents_held,
}
import ./money { Amount }
import ./outcome {
  Line, LostBook, LowCondition, Miss, OneCopy, Outcome, OverBudget, OverPrice, OwnRequest, Reason,
  Shipment,
}
import ./parcel { Book, Parcel, Slot, are_distinct, count_contested }
import ./postage { Postage }
import ./promises
import ./shelves { Shelf }
import ./wants { Want, fits_alone }

pub type Settlement {
  catalog: Catalog,
  demand: Demand,
  ledger: Ledger,

  // The copies that each request has taken from newer ones.
  seized: SideTable<RequestId, Set<ListingId>>,

  // Each copy that a request has swapped to. It may do so only once, so that the rounds end.
  swapped: Set<Want> = Set(),

  // Each book that went over its top price when its parcel lost a copy, and each such copy in turn.
  pushed_out: Map<Want, List<ListingId>> = Map(),

  withdrawn: Set<ListingId> = Set(),

  // The copies that had been sold before the latest withdrawal. Their buyers may have been told.
  // They're bits, since a turn asks this of every copy that a newer request has.
  promised: BitSet = BitSet(),
}
  claim every method { identical(@catalog, old @catalog) }
  claim every method {
    every listing in old @withdrawn { @withdrawn.has(listing) }
  }
  claim @demand.is_for(@catalog)
  claim @ledger.is_on_terms_of(@catalog)
  claim every sale: Sale {
    if @ledger.has(sale) {
      is_genuine(@catalog, @demand, sale) and not @withdrawn.has(sale.book.listing)
    }
  }
  claim every hold in @catalog.holds {
    @ledger.contains(hold.buyer, hold.slot, hold.parcel)
      or any book in hold.parcel.books { @withdrawn.has(book.listing) }
  }

// The copy suits the request, and the sale has the market's own buyer, seller and prices.
spec fn is_genuine(catalog: Catalog, demand: Demand, sale: Sale) -> Bool {
  book = sale.book
  catalog.suits(book.request, book.listing)
    and sale.buyer == catalog.buyer_of[book.request]
    and sale.slot.seller == catalog.seller_of[book.listing]
    and book.price == catalog.market.listings[book.listing].price
    and book.top_price == catalog.market.requests[book.request].top_price
    and if book.is_held {
      catalog.hold(sale.buyer, sale.slot) is not none
        and catalog.was_sold_in(book.listing, sale.slot.month)
        and not book.is_contested
    } else {
      sale.slot == catalog.slot_for(book.listing)
        and demand.is_contested.get(book.listing) is some(is_marked)
        and book.is_contested
          == (is_marked and not catalog.was_held_for(book.request, book.listing))
    }
}

// A request that has the copy that was held for it uses none of the contested limit for that, even
// if the copy has left its parcel and come back. An account counts just the books that say so.
pub proof fn held_copies_never_count(settlement: Settlement, hold: Hold, held: Book, sale: Sale) {
  require settlement.catalog.holds.has(hold) and hold.parcel.books.has(held)
  require settlement.ledger.has(sale) and want_of(sale.book) == want_of(held)
  claim not sale.book.is_contested
}

// This is the settlement of that market. No method changes that.
pub spec fn Settlement.is_of(self, market: Market) -> Bool {
  @catalog.market.is_unpacking_of(market)
}

// `withdraw` has taken the copy with this id. No method puts one back.
pub spec fn Settlement.has_withdrawn(self, id: Text) -> Bool {
  any listing in @withdrawn { @catalog.market.listings.get(Int(listing))?.id == id }
}

// The day being settled.
pub fn Settlement.date(self) -> time.Date { @catalog.market.date }

pub data UnknownListing { id: Text }

pub UnknownListing is Shown {
  fn text(self) -> Text { "no listing has the id {@id}" }
}

// Fails with a catalog.BadMarket if the market's records don't agree with each other.
pub fn settle(take market: Market) -> Settlement {
  claim if succeeds { result.is_of(old market) }

  var settlement = open_settlement(market)
  while settlement.play_round() {}
  settlement
}

// The settlement before any request has had a turn.
fn open_settlement(take market: Market) -> Settlement {
  claim if succeeds { result.is_of(old market) }

  catalog = Catalog(market)
  ledger = open_ledger(catalog)
  demand = Demand(catalog)
  proof held_sales_are_genuine(catalog, demand, ledger)
  seized = SideTable<RequestId, Set<ListingId>>.filled(catalog.market.requests, Set())
  Settlement { catalog, demand, ledger, seized }
}

// A ledger that has just the held parcels.
fn open_ledger(catalog: Catalog) -> Ledger {
  claim result.is_on_terms_of(catalog) and has_just(result, catalog.holds)

  var ledger = Ledger(catalog)
  for at, hold in catalog.holds {
    // Each account's bill is what its buyer has paid for the parcels so far.
    invariant has_restored(ledger, catalog, at)

    spec before = ledger
    proof can_restore(ledger, catalog, at)
    ledger.restore(hold.buyer, hold.slot, hold.parcel)
    proof restored_one_more(before, ledger, catalog, at)
  }

  ledger
}

// Takes copies off the market, as when a seller finds that they've gone from the shelf. Each parcel
// that loses a book is rechecked, and then the waiting requests are offered what's unsold. Books
// that are still within their top prices stay where they are.
//
// It fails with UnknownListing, and changes nothing, if an id isn't a listing or a held copy.
pub fn Settlement.withdraw(edit self, ids: [Text]) {
  claim if succeeds {
    every id in ids { @has_withdrawn(id) }
  }

  claim if fails { identical(self, old self) }

  listings = ids.map(id => @catalog.find_listing(id) else fail UnknownListing { id })
  @take_off_market(listings)
  @promised = BitSet.of(@ledger.sold_listings().map(listing => Size(Int(listing))))
  while @play_round() {}
}

// Withdraws the copies, and releases the held books that leave their parcels as a result.
fn Settlement.take_off_market(edit self, listings: [ListingId]) {
  claim every listing in listings { @withdrawn.has(listing) }
  claim every listing in @withdrawn { listings.has(listing) or (old @withdrawn).has(listing) }
  claim every sale: Sale {
    if @ledger.has(sale) { (old @ledger).has(sale) }
  }

  var released = List<Book>()
  for listing in listings {
    invariant every book in released { @ledger.sale_of(book.listing) is none }

    lost = @take_back(listing, :withdrawal)
    note_pushed_out(edit @pushed_out, listing, lost)
    released.append(lost.filter(book => book.is_held))
  }

  if not released.is_empty() { @demand.release(@catalog, released, @withdrawn) }
}

// Gives every request a turn, oldest first, and returns whether anything changed. If so, a request
// may do better in another round, since it might now have a parcel to join or more to spend.
fn Settlement.play_round(edit self) -> Bool {
  var turns = Heap.of(@catalog.request_ids(), is_older), has_changed = false
  var known = KnownCompanions()
  while turns.pop(is_older) is some(request) {
    // A turn that does nothing leaves the companions as they were.
    invariant @is_fresh(known)

    if @ledger.sale_to(request) is some(sale) {
      if @is_promised(sale.book) or not @swap_for_cheaper(sale) { continue }
    } else {
      lost = @fill(request, edit known) else continue

      // A request that loses its book goes again before any newer one, even if it has had its turn.
      for book in lost { turns.push(book.request, is_older) }
    }

    has_changed = true
    known = KnownCompanions()
  }

  has_changed
}

// Buys a book for a waiting request, and returns those that other requests lost as a result. It
// returns none if there's nothing that the request can have.
fn Settlement.fill(edit self, request: RequestId, edit known: KnownCompanions) -> List<Book>? {
  proved require @ledger.sale_to(request) is none and @is_fresh(known)
  claim if result is none { @is_fresh(known) }

  offer = @best_offer(request, edit known) else return @fill_by_making_room(request)
  @accept(offer)
}

fn is_older(a: RequestId, b: RequestId) -> Bool { a < b }

fn Settlement.is_unsold(self, listing: ListingId) -> Bool {
  @ledger.sale_of(listing) is none and not @withdrawn.has(listing)
}

fn want_of(book: Book) -> Want { Want { request: book.request, listing: book.listing } }

// Buys the offer's books, and returns those that other buyers lost as a result.
fn Settlement.accept(edit self, offer: Offer) -> List<Book> {
  proved require @is_sound(offer)

  var lost = List<Book>()
  for at, book in offer.books {
    invariant every sale: Sale {
      if @ledger.has(sale) { (old @ledger).has(sale) }
    }

    invariant identical(
      @ledger.accounts[Int(offer.buyer)],
      (old @ledger).accounts[Int(offer.buyer)],
    )
    invariant every freed in offer.books[..at] { @ledger.sale_of(freed.listing) is none }
    invariant every offered in offer.books {
      @ledger.sale_to(offered.request) is none and not @withdrawn.has(offered.listing)
    }

    if @ledger.sale_of(book.listing) is none { continue }
    @seized[book.request].add(book.listing)
    removed = @take_back(book.listing, :older_request)
    note_pushed_out(edit @pushed_out, book.listing, removed)
    lost.append(removed)
  }

  // The copies have been taken back, and no other buyer's loss fills one of these requests.
  prove every book in offer.books { @ledger.is_free(book) }
  @ledger.sell(offer.buyer, offer.slot, @catalog.postage(offer.buyer, offer.slot), offer.books)
  lost
}

// An earlier settlement sold the copy, and it's still in that parcel.
spec fn Settlement.is_held(self, listing: ListingId) -> Bool {
  @ledger.sale_of(listing) is some(sale) and sale.book.is_held
}

// Why a copy has to leave its parcel. Only a withdrawal can take a held one.
type Cause = withdrawal | older_request

// Takes a copy out of its parcel, and returns all the books that left the parcel as a result.
fn Settlement.take_back(edit self, listing: ListingId, cause: Cause) -> List<Book> {
  proved require cause is :withdrawal or not @is_held(listing)
  claim @ledger.sale_of(listing) is none
  claim every book in result { @ledger.sale_of(book.listing) is none }
  claim every other: ListingId {
    @withdrawn.has(other)
      == ((old @withdrawn).has(other) or (cause is :withdrawal and other == listing))
  }

  claim every buyer: BuyerId {
    if Int(buyer) < @ledger.accounts.size and (old @ledger).sale_of(listing)?.buyer != buyer {
      identical(@ledger.accounts[Int(buyer)], (old @ledger).accounts[Int(buyer)])
    }
  }

  claim every sale: Sale {
    if @ledger.has(sale) { (old @ledger).has(sale) }
  }

  if cause is :older_request {
    proof holds_lack(self, listing)
  }

  lost = @ledger.take_back(listing)
  if cause is :withdrawal { @withdrawn.add(listing) }
  lost
}

// Notes that these books left their parcel because it lost that copy, so that a miss can say so.
fn note_pushed_out(edit pushed_out: Map<Want, List<ListingId>>, listing: ListingId, lost: [Book]) {
  for book in lost {
    if book.listing != listing { pushed_out.get_or_insert(want_of(book), []).push(listing) }
  }
}
