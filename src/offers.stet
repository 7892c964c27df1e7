// Finds the best thing that a request could buy on its turn.
part of settlement

// Books from one seller that the buyer's account would accept. The first is for the request whose
// turn it is.
data Offer { buyer: BuyerId, slot: Slot, books: List<Book>, added_cost: Amount }

// The book is true to the market, and its copy is there to be had.
spec fn Settlement.is_candidate(self, book: Book) -> Bool {
  @catalog.suits(book.request, book.listing)
    and is_genuine(@catalog, @demand, Sale {
      buyer: @catalog.buyer_of[book.request],
      slot: @catalog.slot_for(book.listing),
      book,
    })
    and not book.is_held
    and not @is_held(book.listing)
    and not @withdrawn.has(book.listing)
    and @ledger.sale_of(book.listing)?.buyer != @catalog.buyer_of[book.request]
}

// The books are all candidates for one parcel, which is the one that `first` would go in.
spec fn Settlement.go_with(self, first: Book, books: [Book]) -> Bool {
  @is_candidate(first) and every book in books {
    @is_candidate(book)
      and @ledger.sale_to(book.request) is none
      and @catalog.buyer_of[book.request] == @catalog.buyer_of[first.request]
      and @catalog.seller_of[book.listing] == @catalog.seller_of[first.listing]
  }
}

// The ledger can sell the offer, once any other buyers have given up its copies.
spec fn Settlement.is_sound(self, offer: Offer) -> Bool {
  offer.books.size > 0
    and @go_with(offer.books[0], offer.books)
    and are_distinct(offer.books)
    and offer.buyer == @catalog.buyer_of[offer.books[0].request]
    and offer.slot == @catalog.slot_for(offer.books[0].listing)
    and @ledger.can_take(
      offer.buyer,
      offer.slot,
      @catalog.postage(offer.buyer, offer.slot),
      offer.books,
    )
}

fn Settlement.best_offer(self, request: RequestId) -> Offer? {
  proved require @ledger.sale_to(request) is none
  claim if result is some(offer) { @is_sound(offer) }

  shelves = @open_shelves(request)

  // Other requests are only brought along if this one can't be filled without them.
  if @best_single_offer(shelves) is some(offer) { return offer }
  shelves
    .flat_map(shelf => @bundle_starters(shelf, _ => true))
    .filter(book => @is_worth_bundling(book))
    .filter_map(book => @bundle(book, @companions(book)) catch _ { none })
    .min_by(offer => @rank(offer))
}

// The best book that one request can buy with no companions.
fn Settlement.best_single_offer(self, shelves: [Shelf]) -> Offer? {
  choices = shelves.filter_map(shelf => {
    book = try @best_copy(shelf, other => @is_available(other))
    cost = @quote([book]) catch _ { return none }
    some((book, @standing(book, cost)))
  })

  (book, _) = try choices.min_by(((book, standing)) => (standing, book.listing))
  @offer([book]) catch _ { none }
}

// Lower is better. First come the fewest companions, and then the first book's standing.
fn Settlement.rank(self, offer: Offer) -> (Size, Standing) {
  cost = offer.added_cost - offer.books[1..].sum(companion => Amount(companion.price))
  (offer.books.size, @standing(offer.books[0], cost))
}

// Lower is better. First comes the least price and added postage, which favors a parcel that's
// already coming. Ties go to the best condition, and then to a copy that costs no other buyer their
// book or isn't contested.
type Standing = (Amount, Int, Bool, Bool)

fn Settlement.standing(self, book: Book, cost: Amount) -> Standing {
  (cost, -@grade(book), @is_taken(book), book.is_contested)
}

fn Settlement.grade(self, book: Book) -> Int { Int(@catalog.listing(book.listing).condition) }

// Another buyer has the copy.
fn Settlement.is_taken(self, book: Book) -> Bool {
  @ledger.holder_of(book.listing) is some(holder)
    and @catalog.buyer_of[holder] != @catalog.buyer_of[book.request]
}

// The request's shelves that have an available copy, each from the first such one.
fn Settlement.open_shelves(self, request: RequestId) -> List<Shelf> {
  @demand.by_request[request].list().filter_map(shelf => {
    first = try shelf.copies.find_where(listing => {
      not @is_out_of_reach(request, listing) and @is_available(@book(request, listing))
    })

    some(Shelf { request, copies: shelf.copies[first..] })
  })
}

// An older request has the copy. This rules out most copies at a glance, and `is_available` decides
// the rest.
fn Settlement.is_out_of_reach(self, request: RequestId, listing: ListingId) -> Bool {
  @ledger.holder_of(listing) is some(holder) and is_older(holder, request)
}

// The book with the best standing, of those on the shelf that are wanted and within reach.
fn Settlement.best_copy(self, shelf: Shelf, is_wanted: fn(Book) -> Bool) -> Book? {
  @cheapest(shelf, is_wanted, book => (-@grade(book), @is_taken(book)))
}

// Of the wanted books that have the lowest price, it's the first whose `tie` is least.
fn Settlement.cheapest<K: Ordered + Plain>(
  self,
  shelf: Shelf,
  is_wanted: fn(Book) -> Bool,
  tie: fn(Book) -> K,
) -> Book? {
  var best: Book? = none
  for listing in shelf.copies {
    if @is_out_of_reach(shelf.request, listing) { continue }
    book = @book(shelf.request, listing)
    if best is some(other) {
      if book.price > other.price { break }
      if tie(book) >= tie(other) { continue }
    }

    if is_wanted(book) { best = book }
  }

  best
}

fn Settlement.book(self, request: RequestId, listing: ListingId) -> Book {
  Book {
    request,
    listing,
    price: @catalog.listing(listing).price,
    top_price: @catalog.request(request).top_price,
    is_contested: counts(@catalog, @demand.is_contested, Want { request, listing }),
  }
}

// Where the book would go if it were bought today.
fn Settlement.parcel_for(self, book: Book) -> (BuyerId, Slot) {
  (@catalog.buyer_of[book.request], @catalog.slot_for(book.listing))
}

// A request may have a copy that's unsold, or that another buyer's newer request has taken.
fn Settlement.is_open(self, want: Want) -> Bool {
  if @is_out_of_reach(want.request, want.listing) { return false }
  sale = @ledger.sale_of(want.listing) else return not @withdrawn.has(want.listing)
  @gives_way(sale, want.request)
}

fn Settlement.gives_way(self, sale: Sale, request: RequestId) -> Bool {
  sale.buyer != @catalog.buyer_of[request] and not @outranks(sale.book, request)
}

// Parcels that rely on shared postage could break each other up in a circle forever. So a request
// can seize a given copy only once, unless it can pay all the postage itself. Then only a still
// older request can make it let go, which can't go on forever.
fn Settlement.is_available(self, book: Book) -> Bool {
  sale = @ledger.sale_of(book.listing) else return not @withdrawn.has(book.listing)
  @gives_way(sale, book.request) and (@fits_alone(book) or not @seized.has(want_of(book)))
}

// Whether a book that's been sold comes before a waiting request.
fn Settlement.outranks(self, book: Book, request: RequestId) -> Bool {
  is_older(book.request, request) or @is_promised(book)
}

fn Settlement.fits_alone(self, book: Book) -> Bool {
  fits_alone(@catalog, @demand.holdings, want_of(book))
}

// Fails with the account's Refusal if the buyer can't take these books.
inline fn Settlement.offer(self, books: [Book]) -> Offer {
  claim if succeeds and books.size > 0 and @go_with(books[0], books) and are_distinct(books) {
    @is_sound(result)
  }

  (buyer, slot) = @parcel_for(books[0])
  added_cost = @quote(books)
  Offer { buyer, slot, books, added_cost }
}

// What the books would add to the bill. It fails as `offer` does.
inline fn Settlement.quote(self, books: [Book]) -> Amount {
  (buyer, slot) = @parcel_for(books[0])
  @ledger.account(buyer).quote(slot, @catalog.postage(buyer, slot), books)
}

fn Settlement.refusal(self, books: [Book]) -> Refusal? {
  _ = @quote(books) catch refusal { return refusal }
  none
}
