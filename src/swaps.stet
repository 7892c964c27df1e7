// A request that has a book may swap it for an unsold copy that lowers its buyer's bill. Usually
// that's one that can join a parcel which a newer request has started.
part of settlement

// Makes the swap that saves the most, and returns whether there was one.
fn Settlement.swap_for_cheaper(edit self, sale: Sale) -> Bool {
  proved require @ledger.has(sale)

  book = @best_swap(sale) else return false
  seller = @catalog.seller_of[book.listing]

  // Other books only leave if the new copy is from the same seller, and then they go back in.
  var books = @ledger.take_back(sale.book.listing).filter(other => other != sale.book)
  prove every other in books { (old @ledger).has(Sale { ..sale, book: other }) }
  prove are_distinct(books)
  prove every other in books {
    other.listing != book.listing and other.request != book.request
  }

  books.push(book)
  @ledger.sell(sale.buyer, seller, @catalog.postage(seller), books)
  @swapped.add(want_of(book))
  true
}

fn Settlement.best_swap(self, sale: Sale) -> Book? {
  proved require @ledger.has(sale)
  claim if result is some(book) {
    @is_candidate(book)
      and @ledger.sale_of(book.listing) is none
      and book.request == sale.book.request
      and (@catalog.seller_of[book.listing] == sale.seller or @ledger.can_spare(sale))
  }

  request = sale.book.request
  var savings = @demand.by_request[request].filter_map(listing => {
    book = @book(request, listing)
    some((book, try @saving(sale, book)))
  })

  if not savings.is_empty() and not @ledger.can_spare(sale) {
    savings.retain(((book, _)) => @catalog.seller_of[book.listing] == sale.seller)
  }

  (book, _) = try savings.max_by(((_, saving)) => saving)
  book
}

// How much the buyer would save by having `book` in place of the one in `sale`. It's none if they'd
// save nothing, or can't have it.
fn Settlement.saving(self, sale: Sale, book: Book) -> Amount? {
  if not @is_unsold(book.listing) or @swapped.has(want_of(book)) { return none }

  account = @ledger.account(sale.buyer)
  adds_contested = book.is_contested and not sale.book.is_contested
  if adds_contested and account.contested_won == account.contested_limit { return none }

  seller = @catalog.seller_of[book.listing]
  size = account.parcel_size(seller) + if seller == sale.seller { 0 } else { 1 }
  if not book.fits(@catalog.postage(seller), size) { return none }

  before =
    sale.book.price + @catalog.postage(sale.seller).for_last_of(account.parcel_size(sale.seller))
  after = book.price + @catalog.postage(seller).for_last_of(size)
  if after < before { before - after } else { none }
}
