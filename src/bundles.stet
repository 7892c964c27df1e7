// A book that's over its top price may fit if the buyer's other waiting requests buy from the same
// seller and share the postage. Those books are its companions, and together they're a bundle.
part of settlement

// Takes one request's available books, and returns those that are worth building a bundle for.
//
// Only their top price may be in the way. And of a seller's contested copies, or of their others,
// the two cheapest will do: a companion may need one of them, but a third has nothing more to offer
// a pair. Trying them all takes minutes when an edition is common.
fn Settlement.bundle_starters(self, books: [Book]) -> List<Book> {
  var too_dear = books.filter(book => @refusal([book]) == :over_top_price)
  too_dear.sort_by(book => (@shelf_of(book), book.price, -@grade(book)))
  too_dear.chunks_by(book => @shelf_of(book)).flat_map(shelf => copy shelf.first_items(2))
}

fn Settlement.shelf_of(self, book: Book) -> (SellerId, Bool) {
  (@catalog.seller_of[book.listing], book.is_contested)
}

// Finds the smallest bundle for a book. If some met their top prices and the account refused them
// all, it fails with the reason for the first.
fn Settlement.bundle(self, book: Book) -> Offer {
  buyer = @catalog.buyer_of[book.request]
  seller = @catalog.seller_of[book.listing]
  postage = @catalog.postage(seller)
  by_age = @companions(buyer, seller)

  // The oldest requests come first. If the budget or the contested limit won't allow those, it may
  // allow the cheapest or the uncontested.
  by_price = by_age.sorted_by(other => other.price)
  preferences = [by_age, by_price, by_price.sorted_by(other => other.is_contested)]

  already_in_parcel = @ledger.account(buyer).parcel_size(seller)
  var refusal = Refusal.over_top_price
  for count in 2..=by_age.size {
    size = already_in_parcel + count

    // A larger parcel with the same shares lets in no new books, so it can't do any better.
    is_no_cheaper = count > 2 and postage.largest_share(size) == postage.largest_share(size - 1)
    if is_no_cheaper or not book.fits(postage, size) { continue }
    for candidates in preferences {
      books = fill_bundle(book, candidates, count, other => other.fits(postage, size)) else continue
      return @offer(books) catch reason {
        if refusal is :over_top_price { refusal = reason }
        continue
      }
    }
  }

  fail refusal
}

// The books that the buyer's waiting requests could have from this seller, oldest request first and
// then cheapest first.
fn Settlement.companions(self, buyer: BuyerId, seller: SellerId) -> List<Book> {
  var books = List<Book>()
  for want in @demand.wants_from(@catalog, buyer, seller) {
    if @ledger.sale_to(want.request) is not none { continue }
    book = @book(want.request, want.listing)
    if @is_available(book) { books.push(book) }
  }

  books.sorted_by(book => (book.request, book.price))
}

// Adds the first candidates that fit until there are `count` books, with no request or copy twice.
fn fill_bundle(
  first: Book,
  candidates: [Book],
  count: Size,
  fits: fn(Book) -> Bool,
) -> List<Book>? {
  var books: List<Book> = [first]
  var requests = Set.of([first.request]), listings = Set.of([first.listing])
  for book in candidates {
    if not fits(book) or requests.has(book.request) or listings.has(book.listing) { continue }
    books.push(book)
    if books.size == count { return books }
    requests.add(book.request)
    listings.add(book.listing)
  }

  none
}
