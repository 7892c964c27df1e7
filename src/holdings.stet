// What the held books mean for the rest of the day. Their copies and requests are off the market,
// and their parcels have used some of a budget, but will share the postage of a later book.
import ./catalog { Catalog }
import ./market { BuyerId, ListingId, RequestId, SellerId }
import ./money { Amount }
import ./parcel { Book }

pub type Holdings {
  unlisted: Set<ListingId> = Set(),  // A copy that's withdrawn from its parcel stays here.
  filled: Set<RequestId> = Set(),

  // These leave out the parcels from earlier months, which take no more books.
  pub readonly sizes: Map<(BuyerId, SellerId), Size> = Map(),
  totals: Map<BuyerId, Amount> = Map(),
}

pub fn Holdings.new(catalog: Catalog) -> Holdings {
  var holdings = Holdings {}
  for hold in catalog.holds {
    for book in hold.parcel.books {
      holdings.unlisted.add(book.listing)
      holdings.filled.add(book.request)
    }

    if hold.slot.month == catalog.market.date.year_month() {
      holdings.sizes[(hold.buyer, hold.slot.seller)] = hold.parcel.books.size
      holdings.totals.get_or_insert(hold.buyer, 0) += hold.parcel.total()
    }
  }

  holdings
}

// A held book has left its parcel, so its request is waiting again.
pub fn Holdings.release(edit self, catalog: Catalog, book: Book) {
  _ = @filled.swap_remove(book.request)
  (buyer, slot) = (catalog.buyer_of[book.request], catalog.slot_for(book.listing))

  // An earlier month's parcel wasn't counted, though this month's from that seller may have been.
  if catalog.date_sold(book).year_month() != slot.month { return }
  edit size = @sizes[(buyer, slot.seller)]
  @totals[buyer] -= book.price + catalog.postage(buyer, slot).for_last_of(size)
  size -= 1
}

pub fn Holdings.relist(edit self, listing: ListingId) { _ = @unlisted.swap_remove(listing) }

pub fn Holdings.is_listed(self, listing: ListingId) -> Bool {
  @unlisted.is_empty() or not @unlisted.has(listing)
}

// Whether a miss may name the copy. Only its own request hears of one that was withdrawn while
// held.
pub fn Holdings.is_known_to(
  self,
  catalog: Catalog,
  request: RequestId,
  listing: ListingId,
) -> Bool {
  @is_listed(listing) or catalog.was_held_for(request, listing)
}

pub fn Holdings.has_filled(self, request: RequestId) -> Bool { @filled.has(request) }

// How many held books would share the postage, if the request bought this copy.
pub fn Holdings.sharing(self, catalog: Catalog, request: RequestId, listing: ListingId) -> Size {
  if @sizes.is_empty() { return 0 }
  @sizes.get((catalog.buyer_of[request], catalog.seller_of[listing])) else 0
}

// What the month's budget leaves for the day's purchases.
pub fn Holdings.allowance(self, catalog: Catalog, buyer: BuyerId) -> Amount {
  max(catalog.market.buyers[buyer].allowance(catalog.market.date) - (@totals.get(buyer) else 0), 0)
}
