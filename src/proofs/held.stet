// Why no two held books share a copy or a request, once the market's ids are known to be distinct,
// and why the table of held copies agrees with the holds.
part of catalog

spec fn are_different(books: [HeldBook]) -> Bool {
  books.all_distinct(book => book.listing.id) and books.all_distinct(book => book.request.id)
}

// The parcel's books are different ones, and are in the market's lists.
spec fn is_among(held: HeldParcel, market: Market) -> Bool {
  are_different(held.books) and every book in held.books {
    market.listings.has(book.listing) and market.requests.has(book.request)
  }
}

// No two of the parcels share a copy or a request.
pub spec fn are_apart(held: [HeldParcel]) -> Bool {
  every later in 0..held.size {
    every earlier in 0..later {
      every a in held[earlier].books {
        every b in held[later].books {
          a.listing.id != b.listing.id and a.request.id != b.request.id
        }
      }
    }
  }
}

proof fn held_books_are_apart(market: Market, given: Market) {
  require market.has_distinct_ids()
  require market.listings == given.all_listings()
    and is_permutation(market.requests, given.all_requests())
  claim are_apart(given.held) and every held in given.held { is_among(held, market) }

  split_into_parcels(given.held)
}

proof fn split_into_parcels(held: [HeldParcel]) {
  spec books = held.flat_map(parcel => parcel.books)

  require are_different(books)

  claim are_apart(held)
  claim every parcel in held {
    are_different(parcel.books) and every book in parcel.books { books.has(book) }
  }

  if held.size > 0 { split_into_parcels(held[..held.size - 1]) }
}

proof fn copies_match_holds(market: Market, books: [HeldBook], copies: HeldCopies, holds: [Hold]) {
  require market.has_distinct_ids() and are_holds_of(holds, market)
  require books == market.held_books() and are_numbered(copies, books, market)
  require books.size <= market.listings.size
    and every at, book in books { market.listings[at] == book.listing }
  claim are_copies_of(copies, holds)

  prove every at, given in books {
    every book: Book {
      if is_book_of(book, given, market.listings, market.requests) {
        Int(book.listing) == at and book.request == copies.items[at].request
      }
    }
  }
}
