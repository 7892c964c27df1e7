// A book that's over its top price may fit if the buyer's other waiting requests buy from the same
// seller and share the postage. Those books are its companions, and together they're a bundle.
part of settlement

// The best bundle for one request, none of whose books can be bought by itself. The books are tried
// in order of the best that each could do, so the first bundle that's found is usually the last.
fn Settlement.best_bundle(self, shelves: [Shelf], edit known: KnownCompanions) -> Offer? {
  proved require @is_fresh(known) and @are_waiting(shelves)
  claim @is_fresh(known)
  claim if result is some(offer) { @is_sound(offer) }

  waiting = @count_waiting(@catalog.buyer_of[(try shelves.first()).request])
  if waiting < 2 { return none }

  var hopes = List<(Rank, Book)>()
  for shelf in shelves {
    invariant every hope in hopes { @can_offer(hope.1) }

    for book in @bundle_starters(shelf, _ => true) {
      count = @fewest_to_bundle(book) else break
      if count <= waiting { hopes.push((@rank(book, count), book)) }
    }
  }

  hopes.sort_by(((hope, _)) => hope)
  var best: (Rank, Offer)? = none
  for (hope, book) in hopes {
    invariant if best is some((_, offer)) { @is_sound(offer) }

    if best is some((rank, _)) and rank < hope { break }

    // No refusal is closer than the contested limit, so this looks for nothing less than a sale.
    offer = @bundle(book, waiting, :contested_limit, edit known) catch _ { continue }
    rank = @rank(book, offer.books.size)
    if best is not some((lowest, _)) or rank < lowest { best = (rank, offer) }
  }

  (try best).1
}

// Lower is better. First come the fewest companions, and then the first book's standing, with all
// the postage and none of the companions' prices.
type Rank = (Size, Standing, SellerId, ListingId)

fn Settlement.rank(self, first: Book, count: Size) -> Rank {
  (buyer, slot) = @parcel_for(first)
  (size, postage) = (@ledger.account(buyer).parcel_size(slot), @catalog.postage(buyer, slot))
  cost = first.price + postage.total(size + count) - postage.total(size)
  (count, @standing(first, cost), slot.seller, first.listing)
}

fn Settlement.count_waiting(self, buyer: BuyerId) -> Int {
  @demand.request_counts[buyer] - @ledger.account(buyer).count_books()
}

// The size of the smallest bundle in which the book would be within its top price.
fn Settlement.fewest_to_bundle(self, book: Book) -> Size? {
  (buyer, slot) = @parcel_for(book)
  size = try book.smallest_parcel(@catalog.postage(buyer, slot))
  max(size - @ledger.account(buyer).parcel_size(slot), 2)
}

// The books on a shelf that are worth building a bundle for, of those that are too dear by
// themselves.
//
// The two cheapest will do: a companion may need one of them, but a third has nothing more to offer
// a pair. Trying them all takes minutes when an edition is common.
fn Settlement.bundle_starters(self, shelf: Shelf, is_too_dear: fn(Book) -> Bool) -> List<Book> {
  claim if @is_waiting(shelf) {
    every book in result { @can_offer(book) }
  }

  var starters = List<Book>()
  while starters.size < 2 {
    next = @cheapest(
      shelf,
      book => not starters.has(book) and is_too_dear(book),
      book => -@grade(book),
    ) else break
    starters.push(next)
  }

  starters
}

// No bundle for this book with more books than this is within the budget and the contested limit,
// and the number of requests that are waiting.
fn Settlement.most_affordable(self, first: Book, waiting: Int) -> Size {
  (buyer, slot) = @parcel_for(first)
  (account, postage) = (@ledger.account(buyer), @catalog.postage(buyer, slot))
  already_in_parcel = account.parcel_size(slot)
  var cost = first.price + postage.for_last_of(already_in_parcel + 1)
  var contested = account.contested_won + count_contested([first]), count = 1
  if contested > account.contested_limit { return 0 }
  for one in @demand.copies_from(@catalog, buyer, slot.seller) {
    if one.is_contested and contested >= account.contested_limit { continue }
    if one.oldest.listing == first.listing or @access(one.oldest) is :own_buyer | :gone { continue }
    cost += @catalog.listing(one.oldest.listing).price + postage.each_further
    if cost > account.left() { break }
    contested += Int(one.is_contested)
    count += 1
    if count >= waiting { break }
  }

  count
}

// Finds the smallest bundle for a book, from a buyer with this many requests waiting. If the
// account refuses them all, it fails with the refusal that came closest, or with `to_beat` if none
// came closer.
fn Settlement.bundle(
  self,
  book: Book,
  waiting: Int,
  to_beat: Refusal,
  edit known: KnownCompanions,
) -> Offer {
  proved require @is_fresh(known)
  claim @is_fresh(known)
  claim if succeeds and @can_offer(book) { @is_sound(result) }

  (buyer, slot) = @parcel_for(book)
  postage = @catalog.postage(buyer, slot)
  already_in_parcel = @ledger.account(buyer).parcel_size(slot)
  fewest = @fewest_to_bundle(book) else fail to_beat
  most_affordable = @most_affordable(book, waiting)
  var refusal = to_beat
  var count = 1
  var least_cost = book.price + postage.for_last_of(already_in_parcel + 1)
  if refusal is :contested_limit and fewest > most_affordable { fail refusal }

  // Each further book needs a copy of its own, and no bundle costs less than one of the cheapest.
  for one in @demand.copies_from(@catalog, buyer, slot.seller) {
    if one.oldest.listing == book.listing or @access(one.oldest) is :own_buyer | :gone { continue }
    count += 1
    least_cost += @catalog.listing(one.oldest.listing).price + postage.each_further
    if count > waiting { break }

    // From here on, every bundle would be refused, and none can come closer than this.
    if refusal is :contested_limit and count > most_affordable { break }
    if refusal is :over_budget(added_cost) and least_cost >= added_cost { break }

    // A larger parcel with the same shares lets in no new books, so it can't do any better.
    size = already_in_parcel + count
    if count < fewest { continue }
    if count > 2 and postage.largest_share(size) == postage.largest_share(size - 1) { continue }
    companions =
      known.get_or_insert_by((buyer, slot.seller, count), () => @companions(buyer, slot, count))
    for candidates in companions.preferences() {
      books = fill_bundle(book, candidates, count) else continue
      return @offer(books) catch reason {
        if is_closer(reason, refusal) { refusal = reason }
        continue
      }
    }
  }

  fail refusal
}

// Whether a bundle that was refused for `a` came closer to being bought than one refused for `b`.
fn is_closer(a: Refusal, b: Refusal) -> Bool {
  match (a, b) {
    (:over_budget(less), :over_budget(more)) => less < more
    (:contested_limit, _) | (_, :over_top_price) => true
    else => false
  }
}

// The books that a buyer's waiting requests could put in a bundle of some size from one seller, in
// three orders.
data Companions { by_age: List<Book>, by_price: List<Book>, uncontested_first: List<Book> }

// Those that have been gathered since the last sale, by the size of bundle. A dealer may have
// thousands of requests that all try the same ones.
type KnownCompanions = Map<(BuyerId, SellerId, Size), Companions>

// The oldest requests come first. If the budget or the contested limit won't allow those, it may
// allow the cheapest or the uncontested.
fn Companions.preferences(self) -> [[Book]; 3] {
  [@by_age[..], @by_price[..], @uncontested_first[..]]
}

spec fn Settlement.are_for(self, buyer: BuyerId, seller: SellerId, companions: Companions) -> Bool {
  @are_from(buyer, seller, companions.by_age)
    and @are_from(buyer, seller, companions.by_price)
    and @are_from(buyer, seller, companions.uncontested_first)
}

spec fn Settlement.is_fresh(self, known: KnownCompanions) -> Bool {
  every key, companions in known { @are_for(key.0, key.1, companions) }
}

// The companions for a bundle of `count` books, in one of a buyer's parcels.
//
// The other books in a bundle have fewer than `count` copies and requests. So it never comes to
// more than that many of a request's copies on one shelf, or of a copy's requests, and the rest are
// left out. A dealer may want each of a thousand copies a thousand times.
fn Settlement.companions(self, buyer: BuyerId, slot: Slot, count: Size) -> Companions {
  claim @are_for(buyer, slot.seller, result)

  postage = @catalog.postage(buyer, slot)
  share = postage.largest_share(@ledger.account(buyer).parcel_size(slot) + count)
  var books = List<Book>(), takers = Map<(ListingId, Bool), Int>(), requests = 0
  for id in @demand.shelves_from(buyer, slot.seller) {
    if @ledger.sale_to(id.request) is not none { continue }
    var found = 0
    for listing in @demand.shelf(id).copies {
      if found == count { break }
      if not @is_available(Want { request: id.request, listing }) { continue }
      book = @book(id.request, listing)
      if book.price + share > book.top_price { break }
      found += 1
      edit earlier = takers.get_or_insert((listing, book.is_contested), 0)
      if earlier < count { books.push(book) }
      earlier += 1
    }

    if found > 0 { requests += 1 }
  }

  // With too few copies or requests there's no bundle, whichever book comes first.
  if min(takers.size, requests) < count { books.clear() }
  by_age = books.sorted_by(book => (book.request, book.price, book.listing))
  by_price = by_age.sorted_by(book => book.price)
  Companions { by_age, by_price, uncontested_first: by_price.sorted_by(book => book.is_contested) }
}

// Adds the first candidates until there are `count` books, with no request or copy twice.
fn fill_bundle(first: Book, candidates: [Book], count: Size) -> List<Book>? {
  claim if result is some(books) {
    are_distinct(books)
      and books.first() == first
      and every book in books { book == first or candidates.has(book) }
  }

  if candidates.is_empty() { return none }

  var books: List<Book> = [first]
  var requests = Set.of([first.request]), listings = Set.of([first.listing])
  for book in candidates {
    invariant are_distinct(books) and books.first() == first
    invariant every chosen in books {
      requests.has(chosen.request)
        and listings.has(chosen.listing)
        and (chosen == first or candidates.has(chosen))
    }

    if requests.has(book.request) or listings.has(book.listing) { continue }
    books.push(book)
    if books.size == count { return books }
    requests.add(book.request)
    listings.add(book.listing)
  }

  none
}
