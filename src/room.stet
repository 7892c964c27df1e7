// A copy can come free after a request's turn, as when another buyer's parcel falls apart. By then
// the buyer's newer requests may have taken that copy, or used up the budget or the contested
// limit. So they give up their books to make room, and go again. They keep only those that an older
// book needs to share its postage.
part of settlement

// Fills a request that only its buyer's newer ones keep from a copy. Returns all the books that
// were lost as a result, or none if the request still can't be filled.
//
// The request has to be able to pay all the postage itself. Then only a still older request can
// make it let go, so the rounds still end.
fn Settlement.fill_by_making_room(edit self, request: RequestId) -> List<Book>? {
  claim if result is none { identical(self, old self) }

  (wanted, given_up) = try @room_for(request)
  leaving = Set.of(given_up)

  // If the new book takes a companion's place, others drop out until it's there. They go back in
  // with it, so their parcel isn't said to have lost anything.
  var books: List<Book> = [wanted]
  for book in given_up {
    invariant every other in given_up { not @is_held(other.listing) }

    removed = @take_back(book.listing, :older_request)
    note_pushed_out(edit @pushed_out, book.listing, removed.filter(other => leaving.has(other)))
    books.extend(removed.filter(other => not leaving.has(other)))
  }

  offer = @checked_offer(books) else panic("the account had room without those books")
  given_up + @accept(offer)
}

// The best copy that the request could buy by itself if its buyer's newer requests made room, and
// the books that they'd give up.
fn Settlement.room_for(self, request: RequestId) -> (Book, List<Book>)? {
  claim if result is some((_, given_up)) {
    every book in given_up { not @is_held(book.listing) }
  }

  buyer = @catalog.buyer_of[request]
  account = @ledger.account(buyer)
  if account.parcels.all((_, parcel) => parcel.books.all(book => @outranks(book, request))) {
    return none
  }

  // A copy that a newer request gives up can be had even if a cheaper one on its shelf can't.
  books = @demand.shelves.of_request(request)
    .flat_map(shelf => [@best_copy(shelf), @best_own_copy(shelf)].filter_map(it => it))
    .filter(book => @fits_alone(want_of(book)))
  if books.is_empty() { return none }

  leeway = Leeway(account, book => @outranks(book, request))
  choices = books.filter_map(book => {
    slot = @catalog.slot_for(book.listing)
    postage = @catalog.postage(buyer, slot)
    if not leeway.allows(slot, postage, book) { return none }
    some((book, @standing(book, leeway.added_cost(slot, postage, book))))
  })

  (wanted, _) = try choices.min_by(((book, standing)) => (standing, book.listing))
  slot = @catalog.slot_for(wanted.listing)
  kept = leeway.companions(slot, @catalog.postage(buyer, slot), wanted)
  given_up =
    account.books().filter(book => not (@outranks(book, request) or kept.has(book.request)))
  prove every book in given_up {
    not book.is_held and any from: Slot { @ledger.has(Sale { buyer, slot: from, book }) }
  }

  (wanted, given_up)
}

// The best copy on the shelf that one of the same buyer's newer requests could give up.
fn Settlement.best_own_copy(self, shelf: Shelf) -> Book? {
  shelf.copies
    .filter(listing => @access(Want { request: shelf.request, listing }) is :own_buyer)
    .map(listing => @book(shelf.request, listing))
    .min_by(book => (book.price, -@grade(book)))
}

// It's none unless these books can all be sold, in one parcel.
//
// Other offers are proved sound as they're built. This one is sound only if Leeway's search chose
// the right companions, which is tested but not proved. So it's checked here, and a slip in that
// search would be a panic, and never a sale that breaks a rule.
fn Settlement.checked_offer(self, books: [Book]) -> Offer? {
  claim if result is some(offer) { @is_sound(offer) }

  first = try books.first()
  are_free = books.all(book => {
    @demand.shelves.has(want_of(book))
      and book == @book(book.request, book.listing)
      and @is_available(want_of(book))
      and @ledger.sale_to(book.request) is none
      and @parcel_for(book) == @parcel_for(first)
  })

  are_apart = Set.of(books.map(book => book.listing)).size == books.size
    and Set.of(books.map(book => book.request)).size == books.size
  if are_free and are_apart {
    @offer(books) catch _ { none }
  } else {
    none
  }
}
