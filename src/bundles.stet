// A book that's over its top price may fit if the buyer's other waiting requests buy from the same
// seller and share the postage. Those books are its companions, and together they're a bundle.
part of settlement

// The best bundle for one request, none of whose books can be bought by itself. The books are tried
// in order of the best that each could do, so the first bundle that's found is usually the last.
fn Settlement.best_bundle(self, shelves: [Shelf], edit known: KnownCompanions) -> Offer? {
  proved require @is_fresh(known) and @are_waiting(shelves)
  claim @is_fresh(known)
  claim if result is some(offer) { @is_sound(offer) }

  waiting = @count_waiting(@catalog.buyer_of[(try shelves.first()).request])
  if waiting < 2 { return none }

  var hopes = List<(Rank, Book)>()
  for shelf in shelves {
    invariant every hope in hopes { @can_offer(hope.1) }

    for book in @bundle_starters(shelf, _ => true) {
      count = @fewest_to_bundle(book) else break
      if count <= waiting { hopes.push((@rank(book, count), book)) }
    }
  }

  hopes.sort_by(((hope, _)) => hope)
  var best: (Rank, Offer)? = none
  for (hope, book) in hopes {
    invariant if best is some((_, offer)) { @is_sound(offer) }

    if best is some((rank, _)) and rank < hope { break }
    offer = @bundle(book, waiting, edit known) else continue
    rank = @rank(book, offer.books.size)
    if best is not some((lowest, _)) or rank < lowest { best = (rank, offer) }
  }

  (try best).1
}

// Lower is better. First come the fewest companions, and then the first book's standing, with all
// the postage and none of the companions' prices.
type Rank = (Size, Standing, SellerId, ListingId)

fn Settlement.rank(self, first: Book, count: Size) -> Rank {
  (buyer, slot) = @parcel_for(first)
  (size, postage) = (@ledger.account(buyer).parcel_size(slot), @catalog.postage(buyer, slot))
  cost = first.price + postage.total(size + count) - postage.total(size)
  (count, @standing(first, cost), slot.seller, first.listing)
}

fn Settlement.count_waiting(self, buyer: BuyerId) -> Int {
  @demand.request_counts[buyer] - @ledger.account(buyer).count_books()
}

// The books on a shelf that are worth building a bundle for, of those that are too dear by
// themselves.
//
// The two cheapest will do: a companion may need one of them, but a third has nothing more to offer
// a pair. Trying them all takes minutes when an edition is common.
fn Settlement.bundle_starters(self, shelf: Shelf, is_too_dear: fn(Book) -> Bool) -> List<Book> {
  claim if @is_waiting(shelf) {
    every book in result { @can_offer(book) }
  }

  var starters = List<Book>()
  while starters.size < 2 {
    next = @cheapest(
      shelf,
      book => not starters.has(book) and is_too_dear(book),
      book => -@grade(book),
    ) else break
    starters.push(next)
  }

  starters
}

// The smallest bundle for a book that its buyer can take, if they have this many requests waiting.
fn Settlement.bundle(self, first: Book, waiting: Int, edit known: KnownCompanions) -> Offer? {
  proved require @is_fresh(known)
  claim @is_fresh(known)
  claim if @can_offer(first) and result is some(offer) { @is_sound(offer) }

  (buyer, slot) = @parcel_for(first)
  account = @ledger.account(buyer)
  if first.is_contested and account.contested_left() == 0 { return none }

  limits = BundleLimits { cost: account.left(), contested: account.contested_left() }
  var sizes = try @bundle_sizes(first, waiting)
  while @next_size(edit sizes, limits) is some(count) {
    companions =
      known.get_or_insert_by((buyer, slot.seller, count), () => @companions(buyer, slot, count))
    for candidates in companions.preferences() {
      books = fill_bundle(first, candidates, count) else continue
      return @offer(books) catch _ { continue }
    }
  }

  none
}

// The books that a buyer's waiting requests could put in a bundle of some size from one seller, in
// three orders.
data Companions { by_age: List<Book>, by_price: List<Book>, uncontested_first: List<Book> }

// Those that have been gathered since the last sale, by the size of bundle. A dealer may have
// thousands of requests that all try the same ones.
type KnownCompanions = Map<(BuyerId, SellerId, Size), Companions>

// The oldest requests come first. If the budget or the contested limit won't allow those, it may
// allow the cheapest or the uncontested.
fn Companions.preferences(self) -> [[Book]; 3] {
  [@by_age[..], @by_price[..], @uncontested_first[..]]
}

spec fn Settlement.are_for(self, buyer: BuyerId, seller: SellerId, companions: Companions) -> Bool {
  @are_from(buyer, seller, companions.by_age)
    and @are_from(buyer, seller, companions.by_price)
    and @are_from(buyer, seller, companions.uncontested_first)
}

spec fn Settlement.is_fresh(self, known: KnownCompanions) -> Bool {
  every key, companions in known { @are_for(key.0, key.1, companions) }
}

// The companions for a bundle of `count` books, in one of a buyer's parcels.
//
// The other books in a bundle have fewer than `count` copies and requests. So it never comes to
// more than that many of a request's copies on one shelf, or of a copy's requests, and the rest are
// left out. A dealer may want each of a thousand copies a thousand times.
fn Settlement.companions(self, buyer: BuyerId, slot: Slot, count: Size) -> Companions {
  claim @are_for(buyer, slot.seller, result)

  postage = @catalog.postage(buyer, slot)
  share = postage.largest_share(@ledger.account(buyer).parcel_size(slot) + count)
  var books = List<Book>(), takers = Map<(ListingId, Bool), Int>(), shelves_used = 0
  for id in @demand.shelves.ids_from(buyer, slot.seller) {
    if @ledger.sale_to(id.request) is not none { continue }
    var found = 0
    for listing in @demand.shelves.get(id).copies {
      if not @is_available(Want { request: id.request, listing }) { continue }
      book = @book(id.request, listing)
      if book.price + share > book.top_price { break }
      found += 1
      edit earlier = takers.get_or_insert((listing, book.is_contested), 0)
      if earlier < count { books.push(book) }
      earlier += 1
      if found == count { break }
    }

    if found > 0 { shelves_used += 1 }
  }

  // With too few copies or requests there's no bundle, whichever book comes first. These two
  // counts may be too high, as a request can have two shelves, but they're never too low.
  if min(takers.size, shelves_used) < count { books.clear() }
  by_age = books.sorted_by(book => (book.request, book.price, book.listing))
  by_price = by_age.sorted_by(book => book.price)
  Companions { by_age, by_price, uncontested_first: by_price.sorted_by(book => book.is_contested) }
}

// Adds the first candidates until there are `count` books, with no request or copy twice.
fn fill_bundle(first: Book, candidates: [Book], count: Size) -> List<Book>? {
  claim if result is some(books) {
    are_distinct(books)
      and books.first() == first
      and every book in books { book == first or candidates.has(book) }
  }

  if candidates.is_empty() { return none }

  var books: List<Book> = [first]
  var requests = Set.of([first.request]), listings = Set.of([first.listing])
  for book in candidates {
    invariant are_distinct(books) and books.first() == first
    invariant every chosen in books {
      requests.has(chosen.request)
        and listings.has(chosen.listing)
        and (chosen == first or candidates.has(chosen))
    }

    if requests.has(book.request) or listings.has(book.listing) { continue }
    books.push(book)
    if books.size == count { return books }
    requests.add(book.request)
    listings.add(book.listing)
  }

  none
}
