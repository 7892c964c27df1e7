// Finds the best thing that a request could buy on its turn.
part of settlement

// Books from one seller that the buyer's account would accept. The first is for the request whose
// turn it is.
data Offer { buyer: BuyerId, slot: Slot, books: List<Book>, added_cost: Amount }

// The book is true to the market, and its copy is there to be had.
spec fn Settlement.is_candidate(self, book: Book) -> Bool {
  @catalog.suits(book.request, book.listing)
    and is_genuine(@catalog, @demand, Sale {
      buyer: @catalog.buyer_of[book.request],
      slot: @catalog.slot_for(book.listing),
      book,
    })
    and not book.is_held
    and not @is_held(book.listing)
    and not @withdrawn.has(book.listing)
    and @ledger.sale_of(book.listing)?.buyer != @catalog.buyer_of[book.request]
}

// The books are all candidates for one parcel, which is the one that `first` would go in.
spec fn Settlement.go_with(self, first: Book, books: [Book]) -> Bool {
  @is_candidate(first) and every book in books {
    @is_candidate(book)
      and @ledger.sale_to(book.request) is none
      and @catalog.buyer_of[book.request] == @catalog.buyer_of[first.request]
      and @catalog.seller_of[book.listing] == @catalog.seller_of[first.listing]
  }
}

// The ledger can sell the offer, once any other buyers have given up its copies.
spec fn Settlement.is_sound(self, offer: Offer) -> Bool {
  offer.books.size > 0
    and @go_with(offer.books[0], offer.books)
    and are_distinct(offer.books)
    and offer.buyer == @catalog.buyer_of[offer.books[0].request]
    and offer.slot == @catalog.slot_for(offer.books[0].listing)
    and @ledger.can_take(
      offer.buyer,
      offer.slot,
      @catalog.postage(offer.buyer, offer.slot),
      offer.books,
    )
}

fn Settlement.best_offer(self, request: RequestId) -> Offer? {
  proved require @ledger.sale_to(request) is none
  claim if result is some(offer) { @is_sound(offer) }

  books = @available_books(request)

  // Other requests are only brought along if this one can't be filled without them.
  if @best_single_offer(books) is some(offer) { return offer }
  too_dear = books.filter(book => @refusal([book]) == :over_top_price)
  @bundle_starters(too_dear)
    .filter(book => @is_worth_bundling(book))
    .filter_map(book => @bundle(book, @companions(book)) catch _ { none })
    .min_by(offer => @rank(offer))
}

// The best of one request's books that it can buy with no companions.
fn Settlement.best_single_offer(self, books: [Book]) -> Offer? {
  proved require every book in books { @go_with(book, [book]) }
  claim if result is some(offer) { @is_sound(offer) }

  books.filter_map(book => @offer([book]) catch _ { none }).min_by(offer => @rank(offer))
}

// Lower is better. First come the fewest companions, and then the least price and added postage,
// which favors a parcel that's already coming. Ties go to the best condition, and then to a copy
// that costs nobody else their book or isn't contested.
fn Settlement.rank(self, offer: Offer) -> (Size, Amount, Int, Bool, Bool) {
  book = offer.books[0]
  cost = offer.added_cost - offer.books[1..].sum(companion => Amount(companion.price))
  is_taken = @ledger.sale_of(book.listing) is not none
  (offer.books.size, cost, -@grade(book), is_taken, book.is_contested)
}

fn Settlement.grade(self, book: Book) -> Int { Int(@catalog.listing(book.listing).condition) }

fn Settlement.available_books(self, request: RequestId) -> List<Book> {
  claim every book in result { book.request == request and @is_candidate(book) }

  books = @demand.by_request[request].map(listing => @book(request, listing))
  books.filter(book => @is_available(book))
}

fn Settlement.book(self, request: RequestId, listing: ListingId) -> Book {
  Book {
    request,
    listing,
    price: @catalog.listing(listing).price,
    top_price: @catalog.request(request).top_price,
    is_contested: counts(@catalog, @demand.is_contested, Want { request, listing }),
  }
}

// Where the book would go if it were bought today.
fn Settlement.parcel_for(self, book: Book) -> (BuyerId, Slot) {
  (@catalog.buyer_of[book.request], @catalog.slot_for(book.listing))
}

// A request may have a copy that's unsold, or that another buyer's newer request has taken.
fn Settlement.is_open(self, want: Want) -> Bool {
  sale = @ledger.sale_of(want.listing) else return not @withdrawn.has(want.listing)
  @gives_way(sale, want.request)
}

fn Settlement.gives_way(self, sale: Sale, request: RequestId) -> Bool {
  sale.buyer != @catalog.buyer_of[request] and not @outranks(sale.book, request)
}

// Parcels that rely on shared postage could break each other up in a circle forever. So a request
// can seize a given copy only once, unless it can pay all the postage itself. Then only a still
// older request can make it let go, which can't go on forever.
fn Settlement.is_available(self, book: Book) -> Bool {
  sale = @ledger.sale_of(book.listing) else return not @withdrawn.has(book.listing)
  @gives_way(sale, book.request) and (@fits_alone(book) or not @seized.has(want_of(book)))
}

// Whether a book that's been sold comes before a waiting request.
fn Settlement.outranks(self, book: Book, request: RequestId) -> Bool {
  is_older(book.request, request) or @is_promised(book)
}

fn Settlement.fits_alone(self, book: Book) -> Bool {
  fits_alone(@catalog, @demand.holdings, want_of(book))
}

// Fails with the account's Refusal if the buyer can't take these books.
inline fn Settlement.offer(self, books: [Book]) -> Offer {
  claim if succeeds and books.size > 0 and @go_with(books[0], books) and are_distinct(books) {
    @is_sound(result)
  }

  (buyer, slot) = @parcel_for(books[0])
  added_cost = @ledger.account(buyer).quote(slot, @catalog.postage(buyer, slot), books)
  Offer { buyer, slot, books, added_cost }
}

fn Settlement.refusal(self, books: [Book]) -> Refusal? {
  _ = @offer(books) catch refusal { return refusal }
  none
}
