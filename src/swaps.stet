// A request that has a book may swap it for an unsold copy that lowers its buyer's bill. Usually
// that's one that can join a parcel which a newer request has started.
part of settlement

// Makes the swap that saves the most, and returns whether there was one.
fn Settlement.swap_for_cheaper(edit self, sale: Sale) -> Bool {
  proved require @ledger.has(sale) and not sale.book.is_held
  claim if not result { identical(self, old self) }

  book = @best_swap(sale) else return false
  slot = @catalog.slot_for(book.listing)

  // Other books only leave if the new copy is from the same seller, and then they go back in.
  proof holds_lack(self, sale.book.listing)
  removed = @ledger.take_back(sale.book.listing)
  var books = removed.filter(other => other != sale.book)
  books.push(book)

  // The old book's request is waiting again, and the new copy is still unsold.
  prove @ledger.is_free(book)
  proof swap_can_be_sold(old self, @ledger, sale, removed, book)
  @ledger.sell(sale.buyer, slot, @catalog.postage(sale.buyer, slot), books)
  @swapped.add(want_of(book))
  true
}

// The book is an unsold copy for the same request, and the sale's parcel survives the swap.
spec fn Settlement.can_swap(self, sale: Sale, book: Book) -> Bool {
  @is_candidate(book)
    and @ledger.sale_of(book.listing) is none
    and book.request == sale.book.request
    and @is_no_worse(sale, book)
    and (@catalog.slot_for(book.listing) == sale.slot or @ledger.can_spare(sale))
}

fn Settlement.best_swap(self, sale: Sale) -> Book? {
  proved require @ledger.has(sale)
  claim if result is some(book) { @can_swap(sale, book) }

  request = sale.book.request
  shelves = @demand.shelves.of_request(request)
  prove every shelf in shelves {
    every listing in shelf.copies { @catalog.suits(request, listing) }
  }

  var savings = shelves.filter_map(shelf => {
    // If a shelf's cheapest copy won't do, nor will the rest.
    listing = try shelf.copies.first_where(listing => {
      @is_unsold(listing) and not @swapped.has(Want { request, listing })
    })

    book = @book(request, listing)
    some((book, try @saving(sale, book)))
  })

  if not savings.is_empty() and not @ledger.can_spare(sale) {
    savings.retain(((book, _)) => @catalog.slot_for(book.listing) == sale.slot)
  }

  (book, _) = try savings.min_by(((book, saving)) => (-saving, book.listing))
  book
}

// In place of the sale's book, this one would be within its top price and the contested limit, and
// wouldn't raise the bill.
spec fn Settlement.is_no_worse(self, sale: Sale, book: Book) -> Bool {
  slot = @catalog.slot_for(book.listing)
  is_no_worse(
    @ledger.accounts[Int(sale.buyer)],
    sale,
    slot,
    @catalog.postage(sale.buyer, slot),
    book,
  )
}

spec fn is_no_worse(
  account: Account,
  sale: Sale,
  slot: Slot,
  postage: Postage,
  book: Book,
) -> Bool {
  had = sale.book
  old_size = account.parcel_size(sale.slot)
  size = account.parcel_size(slot) + if slot == sale.slot { 0 } else { 1 }
  book.is_within(postage, size)
    and account.bill <= account.allowance
    and (had.is_contested
      or not book.is_contested
      or account.contested_won < account.contested_limit)
    and account.rates(sale.slot) is some(rates)
    and book.price.units + postage.cents(size) - postage.cents(size - 1)
      <= had.price.units + rates.cents(old_size) - rates.cents(old_size - 1)
}

// How much the buyer would save by having an unsold `book` in place of the one in `sale`. It's none
// if they'd save nothing, or their limits don't allow it.
fn Settlement.saving(self, sale: Sale, book: Book) -> Amount? {
  claim if result is not none and @ledger.has(sale) and @catalog.suits(book.request, book.listing) {
    @is_no_worse(sale, book)
  }

  // If held parcels are over a lowered budget, any book that was bought today was free.
  account = @ledger.account(sale.buyer)
  if account.bill > account.allowance { return none }

  adds_contested = book.is_contested and not sale.book.is_contested
  if adds_contested and account.contested_won == account.contested_limit { return none }

  slot = @catalog.slot_for(book.listing)
  size = account.parcel_size(slot) + if slot == sale.slot { 0 } else { 1 }
  if not book.fits(@catalog.postage(sale.buyer, slot), size) { return none }

  before = sale.book.price
    + @catalog.postage(sale.buyer, sale.slot).for_last_of(account.parcel_size(sale.slot))
  after = book.price + @catalog.postage(sale.buyer, slot).for_last_of(size)
  if after < before { before - after } else { none }
}
