// Finds the best thing that a request could buy on its turn.
part of settlement

// Books from one seller that the buyer's account would accept. The first is for the request whose
// turn it is.
data Offer { buyer: BuyerId, seller: SellerId, books: List<Book>, added_cost: Amount }

fn Settlement.best_offer(self, request: RequestId) -> Offer? {
  var books = @demand.by_request[request].map(listing => @book(request, listing))
  books.retain(book => @is_available(book))
  offers = books.filter_map(book => @offer([book]) catch _ { none })
  offers.min_by(offer => @rank(offer))
}

// Lower is better. First comes the least added to the bill, which favors a parcel that's already
// coming, then the best condition, and then a copy that isn't contested.
fn Settlement.rank(self, offer: Offer) -> (Amount, Int, Bool) {
  book = offer.books[0]
  (offer.added_cost, -Int(@catalog.listing(book.listing).condition), book.is_contested)
}

fn Settlement.book(self, request: RequestId, listing: ListingId) -> Book {
  Book {
    request,
    listing,
    price: @catalog.listing(listing).price,
    top_price: @catalog.request(request).top_price,
    is_contested: @demand.is_contested[listing],
  }
}

fn Settlement.is_available(self, book: Book) -> Bool { @ledger.sale_of(book.listing) is none }

// Fails with the account's Refusal if the buyer can't take these books.
fn Settlement.offer(self, books: [Book]) -> Offer {
  buyer = @catalog.buyer_of[books[0].request]
  seller = @catalog.seller_of[books[0].listing]
  added_cost = @ledger.account(buyer).quote(seller, @catalog.postage(seller), books)
  Offer { buyer, seller, books, added_cost }
}
