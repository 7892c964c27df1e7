// Who is getting which copy. A copy goes to one buyer, and a request gets at most one copy.
import ./account { Account }
import ./catalog { Catalog }
import ./market { BuyerId, ListingId, RequestId, cents_held }
import ./parcel { Book, Parcel, Slot, are_distinct, has_no_repeats, no_repeats_means_apart }
import ./postage { Postage }

pub data Sale { buyer: BuyerId, slot: Slot, book: Book }

// Each copy's sale, if it has one. It isn't a Map, since a turn may pass over thousands of copies.
type Sales = SideTable<ListingId, Sale?>

pub type Ledger {
  pub readonly accounts: List<Account>,
  sales: Sales,
  filled: Map<RequestId, ListingId>,
}
  // `sales` and `filled` record every book in every parcel, and nothing else.
  claim every sale: Sale {
    if has_sale(@accounts, sale) { is_recorded(@sales, @filled, sale) }
  }
  claim every listing: ListingId {
    if sale_in(@sales, listing) is some(sale) {
      sale.book.listing == listing and has_sale(@accounts, sale)
    }
  }
  claim every request, listing in @filled {
    sale_in(@sales, listing) is some(sale) and sale.book.request == request
  }

fn sale_in(sales: Sales, listing: ListingId) -> Sale? { try sales.get(listing) }

// The sale's book is in the parcel from its seller to its buyer.
pub spec fn Ledger.has(self, sale: Sale) -> Bool { has_sale(@accounts, sale) }

// All the core's books are in that parcel.
pub spec fn Ledger.contains(self, buyer: BuyerId, slot: Slot, core: Parcel) -> Bool {
  Int(buyer) < @accounts.size and @accounts[Int(buyer)].contains(slot, core)
}

// Each account has its buyer's allowance and the market's contested limit, and each parcel is
// priced at the catalog's rates.
pub spec fn Ledger.is_on_terms_of(self, catalog: Catalog) -> Bool {
  market = catalog.market
  @accounts.size == market.buyers.size
    and (every at, account in @accounts {
      held = cents_held(market.held, market.buyers[at].id, account.month)
      account.month == market.date.year_month()
        and account.allowance.units == market.buyers[at].cents_left(market.date)
        and account.ceiling.units <= max(account.allowance.units, held)
        and account.contested_limit == market.contested_limit
    })
    and every buyer: BuyerId, slot: Slot {
      if Int(buyer) < @accounts.size and @accounts[Int(buyer)].rates(slot) is some(rates) {
        catalog.charges(buyer, slot, rates)
      }
    }
}

spec fn has_sale(accounts: [Account], sale: Sale) -> Bool {
  accounts.get(Int(sale.buyer)) is some(account) and account.has_book(sale.slot, sale.book)
}

spec fn is_recorded(sales: Sales, filled: Map<RequestId, ListingId>, sale: Sale) -> Bool {
  sale_in(sales, sale.book.listing) == sale and filled.get(sale.book.request) == sale.book.listing
}

// If two books in the parcels share a copy or a request, they're the same book in the same parcel.
// A Parcel never lists a book twice.
pub proof fn nothing_is_sold_twice(ledger: Ledger, a: Sale, b: Sale) {
  require has_sale(ledger.accounts, a) and has_sale(ledger.accounts, b)
  claim if a.book.listing == b.book.listing or a.book.request == b.book.request { a == b }
}

pub fn Ledger.new(catalog: Catalog) -> Ledger {
  claim result.is_on_terms_of(catalog)
  claim every sale: Sale { not result.has(sale) }
  claim every account in result.accounts {
    account.parcels.is_empty() and account.bill == 0 and account.contested_won == 0
  }

  market = catalog.market
  accounts = market.buyers.map(
    buyer => Account(market.date.year_month(), buyer.allowance(market.date), market.contested_limit)
  )
  Ledger { accounts, sales: Sales.filled(market.listings, none), filled: Map() }
}

pub fn Ledger.account(self, buyer: BuyerId) -> read Account { @accounts[Int(buyer)] }

pub fn Ledger.sale_of(self, listing: ListingId) -> Sale? { sale_in(@sales, listing) }

pub fn Ledger.sale_to(self, request: RequestId) -> Sale? { @sale_of(try @filled.get(request)) }

// Whether the rest of the sale's parcel would stay within their top prices without its book.
pub fn Ledger.can_spare(self, sale: Sale) -> Bool {
  @account(sale.buyer).parcels[sale.slot].can_spare(sale.book)
}

pub fn Ledger.sold_listings(self) -> List<ListingId> { @filled.values() }

// The buyer exists, and their account can take the books.
pub spec fn Ledger.can_take(
  self,
  buyer: BuyerId,
  slot: Slot,
  postage: Postage,
  books: [Book],
) -> Bool {
  Int(buyer) < @accounts.size and @accounts[Int(buyer)].can_take(slot, postage, books)
}

// The copy is unsold, and the request is waiting.
pub spec fn Ledger.is_free(self, book: Book) -> Bool {
  @sale_of(book.listing) is none and not @filled.has(book.request)
}

// Sells unsold copies to waiting requests, as one step.
pub fn Ledger.sell(edit self, buyer: BuyerId, slot: Slot, postage: Postage, books: [Book]) {
  proved require @can_take(buyer, slot, postage, books) and are_distinct(books)
  proved require every book in books { @is_free(book) }
  claim every sale: Sale {
    @has(sale)
      == ((old self).has(sale)
        or (sale.buyer == buyer and sale.slot == slot and books.has(sale.book)))
  }

  claim every catalog: Catalog {
    if (old self).is_on_terms_of(catalog) and catalog.charges(buyer, slot, postage) {
      @is_on_terms_of(catalog)
    }
  }

  claim every to: BuyerId, from: Slot, core: Parcel {
    if (old self).contains(to, from, core) { @contains(to, from, core) }
  }

  record(edit @sales, edit @filled, buyer, slot, books)
  @accounts[Int(buyer)].add(slot, postage, books) catch _ {
    prove false  // Every caller proves that the account can take the books.
    panic("the account refused its quote")
  }
}

// Puts back a parcel that an earlier settlement sold, whose books no longer count as contested.
pub fn Ledger.restore(edit self, buyer: BuyerId, slot: Slot, parcel: Parcel) {
  proved require Int(buyer) < @accounts.size and not @accounts[Int(buyer)].parcels.has(slot)
  proved require are_distinct(parcel.books)
  proved require every book in parcel.books { @is_free(book) and not book.is_contested }
  claim @accounts.size == (old @accounts).size
  claim every at, account in old @accounts {
    if at == Int(buyer) {
      @accounts[at].has_restored(account, slot, parcel)
    } else {
      identical(@accounts[at], account)
    }
  }

  claim every sale: Sale {
    @has(sale)
      == ((old self).has(sale)
        or (sale.buyer == buyer and sale.slot == slot and parcel.books.has(sale.book)))
  }

  record(edit @sales, edit @filled, buyer, slot, parcel.books)
  @accounts[Int(buyer)].restore(slot, parcel)
}

// Adds the books of one parcel to the ledger's two indexes.
fn record(
  edit sales: Sales,
  edit filled: Map<RequestId, ListingId>,
  buyer: BuyerId,
  slot: Slot,
  books: [Book],
) {
  proved require are_distinct(books)
  proved require every book in books {
    sale_in(sales, book.listing) is none and not filled.has(book.request)
  }

  claim every book in books { is_recorded(sales, filled, Sale { buyer, slot, book }) }
  claim every listing: ListingId {
    if sale_in(old sales, listing) is some(sale) { sale_in(sales, listing) == sale }
  }

  claim every request, listing in old filled { filled.get(request) == listing }
  claim every listing: ListingId {
    sale_in(old sales, listing) == sale_in(sales, listing)
      or (sale_in(sales, listing) is some(sale)
        and sale.book.listing == listing
        and sale.buyer == buyer
        and sale.slot == slot
        and books.has(sale.book))
  }

  claim every request, listing in filled {
    (old filled).get(request) == listing
      or (sale_in(sales, listing) is some(sale) and sale.book.request == request)
  }

  for book in books {
    sales[book.listing] = Sale { buyer, slot, book }
    filled[book.request] = book.listing
  }
}

// Takes a copy out of its parcel, if it's in one. Returns that book, and any others that went over
// their top prices without it. Their copies are unsold again, and their requests are waiting.
pub fn Ledger.take_back(edit self, listing: ListingId) -> List<Book> {
  claim @accounts.size == (old @accounts).size
  claim every at, account in old @accounts {
    if (old self).sale_of(listing) is some(sale) and Int(sale.buyer) == at {
      @accounts[at].has_lost(account, sale.slot, result)
    } else {
      identical(@accounts[at], account)
    }
  }

  claim @sale_of(listing) is none and are_distinct(result)
  claim every book in result { @is_free(book) }
  claim every buyer: BuyerId, slot: Slot, core: Parcel {
    if (old self).contains(buyer, slot, core) and core.lacks(listing) {
      @contains(buyer, slot, core)
    }
  }

  claim if (old self).sale_of(listing) is some(sale) and (old self).can_spare(sale) {
    every book in result { book == sale.book }
  }

  claim every sale: Sale {
    @has(sale) == ((old self).has(sale) and not result.has(sale.book))
  }

  claim every book in result {
    (old self).sale_of(listing) is some(sale) and (old self).has(Sale { ..sale, book })
  }

  claim every catalog: Catalog {
    if (old self).is_on_terms_of(catalog) { @is_on_terms_of(catalog) }
  }

  sale = @sale_of(listing) else return []

  // No other book in the parcel has this copy.
  prove if @can_spare(sale) {
    @accounts[Int(sale.buyer)].parcels[sale.slot].lets_go(sale.book, listing)
  } by {
    prove every book in @accounts[Int(sale.buyer)].parcels[sale.slot].books {
      is_recorded(@sales, @filled, Sale { ..sale, book })
    }
  }

  removed = @accounts[Int(sale.buyer)].remove(sale.slot, listing)
  prove every book in removed {
    has_sale(old @accounts, Sale { ..sale, book })
      and not has_sale(@accounts, Sale { ..sale, book })
  }

  prove every book in removed { is_recorded(@sales, @filled, Sale { ..sale, book }) }
  proof no_repeats_means_apart(removed)
  prove are_distinct(removed)
  for at, book in removed {
    invariant every sold: ListingId {
      if sale_in(@sales, sold) is some(other) {
        sale_in(old @sales, sold) == other
          and (has_sale(@accounts, other) or removed[at..].has(other.book))
      }
    }

    invariant every request, sold in @filled {
      sale_in(@sales, sold) is some(other) and other.book.request == request
    }

    invariant every kept: Sale {
      if has_sale(@accounts, kept) { is_recorded(@sales, @filled, kept) }
    }

    prove every kept: Sale {
      if has_sale(@accounts, kept) {
        kept.book.listing != book.listing and kept.book.request != book.request
      }
    }

    @sales[book.listing] = none
    _ = @filled.swap_remove(book.request)
  }

  removed
}
