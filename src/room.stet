// A copy can come free after a request's turn, as when another buyer's parcel falls apart. By then
// the buyer's newer requests may have taken that copy, or used up the budget or the contested
// limit. So they give up their books to make room, and go again.
part of settlement

// Fills a request that only its buyer's newer ones keep from a copy. Returns all the books that
// were lost as a result, or none if the request still can't be filled.
//
// The request has to be able to pay all the postage itself. Then only a still older request can
// make it let go, so the rounds still end.
fn Settlement.fill_by_making_room(edit self, request: RequestId) -> List<Book>? {
  proved require @ledger.sale_to(request) is none

  var lost = try @books_in_the_way(request)
  for book in lost {
    invariant @ledger.sale_to(request) is none
    invariant every other in lost { not @is_held(other.listing) }

    _ = @take_back(book.listing)
  }

  offer = @best_single_offer(@available_books(request).filter(book => @fits_alone(book)))
    else panic("the account had room without those books")
  lost.append(@accept(offer))
  lost
}

// The books of the buyer's newer requests, if this one could buy a copy by itself without them.
fn Settlement.books_in_the_way(self, request: RequestId) -> List<Book>? {
  claim if result is some(books) {
    every book in books { not @is_held(book.listing) }
  }

  buyer = @catalog.buyer_of[request]
  account = @ledger.account(buyer)
  if account.parcels.all((_, parcel) => parcel.books.all(book => @outranks(book, request))) {
    return none
  }

  (rest, given_up) = account.keeping(book => @outranks(book, request))
  prove every book in given_up {
    not book.is_held and any slot: Slot { @ledger.has(Sale { buyer, slot, book }) }
  }

  freed = Set.of(given_up.map(book => book.listing))
  for listing in @demand.by_request[request] {
    (book, slot) = (@book(request, listing), @catalog.slot_for(listing))
    if not @fits_alone(book) or not (freed.has(listing) or @is_available(book)) { continue }
    _ = rest.quote(slot, @catalog.postage(buyer, slot), [book]) catch _ { continue }
    return given_up
  }

  none
}
