// Finds the best thing that a request could buy on its turn.
part of settlement

// Books from one seller that the buyer's account would accept. The first is for the request whose
// turn it is.
data Offer { buyer: BuyerId, slot: Slot, books: List<Book> }

// The book is true to the market, and its copy is there to be had.
spec fn Settlement.is_candidate(self, book: Book) -> Bool {
  @catalog.suits(book.request, book.listing)
    and is_genuine(@catalog, @demand, Sale {
      buyer: @catalog.buyer_of[book.request],
      slot: @catalog.slot_for(book.listing),
      book,
    })
    and not book.is_held
    and not @is_held(book.listing)
    and not @withdrawn.has(book.listing)
    and @ledger.sale_of(book.listing)?.buyer != @catalog.buyer_of[book.request]
}

// The book is a candidate, and its request is waiting.
spec fn Settlement.can_offer(self, book: Book) -> Bool {
  @is_candidate(book) and @ledger.sale_to(book.request) is none
}

// The books can all be offered, in that buyer's parcel from that seller.
spec fn Settlement.are_from(self, buyer: BuyerId, seller: SellerId, books: [Book]) -> Bool {
  every book in books {
    @can_offer(book)
      and @catalog.buyer_of[book.request] == buyer
      and @catalog.seller_of[book.listing] == seller
  }
}

// The ledger can sell the offer, once any other buyers have given up its copies.
spec fn Settlement.is_sound(self, offer: Offer) -> Bool {
  offer.books.size > 0
    and @are_from(offer.buyer, offer.slot.seller, offer.books)
    and are_distinct(offer.books)
    and offer.slot == @catalog.slot_for(offer.books[0].listing)
    and @ledger.can_take(
      offer.buyer,
      offer.slot,
      @catalog.postage(offer.buyer, offer.slot),
      offer.books,
    )
}

// The shelf is for a waiting request, and has only copies that suit it.
spec fn Settlement.is_waiting(self, shelf: Shelf) -> Bool {
  @ledger.sale_to(shelf.request) is none
    and every listing in shelf.copies { @catalog.suits(shelf.request, listing) }
}

spec fn Settlement.are_waiting(self, shelves: [Shelf]) -> Bool {
  every shelf in shelves { @is_waiting(shelf) }
}

fn Settlement.best_offer(self, request: RequestId, edit known: KnownCompanions) -> Offer? {
  proved require @ledger.sale_to(request) is none and @is_fresh(known)
  claim @is_fresh(known)
  claim if result is some(offer) { @is_sound(offer) }

  // Other requests are only brought along if this one can't be filled without them.
  shelves = @open_shelves(request)
  @best_single_offer(shelves) else @best_bundle(shelves, edit known)
}

// The best book that one request can buy with no companions.
fn Settlement.best_single_offer(self, shelves: [Shelf]) -> Offer? {
  proved require @are_waiting(shelves)
  claim if result is some(offer) { @is_sound(offer) }

  var choices = List<(Book, Standing)>()
  for shelf in shelves {
    invariant every choice in choices { @can_offer(choice.0) }

    book = @best_copy(shelf) else continue
    cost = @quote([book]) catch _ { continue }
    choices.push((book, @standing(book, cost)))
  }

  (book, _) = try choices.min_by(((book, standing)) => (standing, book.listing))
  @offer([book]) catch _ { none }
}

// Lower is better. First comes the least price and added postage, which favors a parcel that's
// already coming. Ties go to the best condition, and then to a copy that costs no other buyer their
// book or isn't contested.
type Standing = (Amount, Int, Bool, Bool)

fn Settlement.standing(self, book: Book, cost: Amount) -> Standing {
  (cost, -@grade(book), @access(want_of(book)) is :other_buyer, book.is_contested)
}

fn Settlement.grade(self, book: Book) -> Int { Int(@catalog.listing(book.listing).condition) }

// The request's shelves that have an available copy, each from the first such one.
fn Settlement.open_shelves(self, request: RequestId) -> List<Shelf> {
  claim if @ledger.sale_to(request) is none { @are_waiting(result) }

  @demand.shelves.of_request(request).filter_map(shelf => {
    first = try shelf.copies.find_where(listing => @is_available(Want { request, listing }))
    some(Shelf { request, copies: shelf.copies[first..] })
  })
}

// The available book with the best standing.
fn Settlement.best_copy(self, shelf: Shelf) -> Book? {
  claim if @is_waiting(shelf) and result is some(book) { @can_offer(book) }

  @cheapest(shelf, _ => true, book => (-@grade(book), @access(want_of(book)) is :other_buyer))
}

// Of the wanted and available books that have the lowest price, it's the first whose `tie` is
// least.
fn Settlement.cheapest<K: Ordered + Plain>(
  self,
  shelf: Shelf,
  is_wanted: fn(Book) -> Bool,
  tie: fn(Book) -> K,
) -> Book? {
  claim if @is_waiting(shelf) and result is some(book) { @can_offer(book) }

  var best: (Book, K)? = none
  for listing in shelf.copies {
    book = @book(shelf.request, listing)
    if best is some((other, least)) {
      if book.price > other.price { break }
      if tie(book) >= least { continue }
    }

    if @is_available(want_of(book)) and is_wanted(book) { best = (book, tie(book)) }
  }

  (try best).0
}

fn Settlement.book(self, request: RequestId, listing: ListingId) -> Book {
  Book {
    request,
    listing,
    price: @catalog.listing(listing).price,
    top_price: @catalog.request(request).top_price,
    is_contested: counts_toward_limit(@catalog, @demand.is_contested, Want { request, listing }),
  }
}

// Where the book would go if it were bought today.
fn Settlement.parcel_for(self, book: Book) -> (BuyerId, Slot) {
  (@catalog.buyer_of[book.request], @catalog.slot_for(book.listing))
}

// Fails with the account's Refusal if the buyer can't take these books.
inline fn Settlement.offer(self, books: [Book]) -> Offer {
  claim every buyer: BuyerId, seller: SellerId {
    if succeeds and books.size > 0 and @are_from(buyer, seller, books) and are_distinct(books) {
      @is_sound(result)
    }
  }

  (buyer, slot) = @parcel_for(books[0])
  _ = @quote(books)
  Offer { buyer, slot, books }
}

// What the books would add to the bill. It fails as `offer` does.
inline fn Settlement.quote(self, books: [Book]) -> Amount {
  (buyer, slot) = @parcel_for(books[0])
  @ledger.account(buyer).quote(slot, @catalog.postage(buyer, slot), books)
}

fn Settlement.refusal(self, books: [Book]) -> Refusal? {
  _ = @quote(books) catch refusal { return refusal }
  none
}
