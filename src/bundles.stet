// A book that's over its top price may fit if the buyer's other waiting requests buy from the same
// seller and share the postage. Those books are its companions, and together they're a bundle.
part of settlement

// The books on a shelf that are worth building a bundle for, of those that are too dear by
// themselves.
//
// The two cheapest will do: a companion may need one of them, but a third has nothing more to offer
// a pair. Trying them all takes minutes when an edition is common.
fn Settlement.bundle_starters(self, shelf: Shelf, is_too_dear: fn(Book) -> Bool) -> List<Book> {
  var starters = List<Book>()
  while starters.size < 2 {
    next = @cheapest(
      shelf,
      book => not starters.has(book) and @is_available(book) and is_too_dear(book),
      book => -@grade(book),
    ) else break
    starters.push(next)
  }

  starters
}

// Whether the book would fit the largest bundle that the account might take. A dealer may want each
// of a thousand copies a thousand times, so it's slow to gather companions only to be refused.
fn Settlement.is_worth_bundling(self, book: Book) -> Bool {
  (buyer, slot) = @parcel_for(book)
  size = @ledger.account(buyer).parcel_size(slot) + @most_affordable(book)
  book.fits(@catalog.postage(buyer, slot), size)
}

// No bundle for this book with more books than this is within the budget and the contested limit.
fn Settlement.most_affordable(self, first: Book) -> Size {
  (buyer, slot) = @parcel_for(first)
  (account, postage) = (@ledger.account(buyer), @catalog.postage(buyer, slot))
  already_in_parcel = account.parcel_size(slot)
  var cost = first.price + postage.for_last_of(already_in_parcel + 1)
  var contested = account.contested_won + count_contested([first]), count = 1
  for one in @demand.copies_from(@catalog, buyer, slot.seller) {
    if one.oldest.listing == first.listing or not @is_open(one.oldest) { continue }
    if one.is_contested and contested >= account.contested_limit { continue }
    cost += @catalog.listing(one.oldest.listing).price + postage.each_further
    if cost > account.left() { break }
    contested += Int(one.is_contested)
    count += 1
  }

  count
}

// Finds the smallest bundle for a book. If some met their top prices and the account refused them
// all, it fails with the refusal that came closest.
fn Settlement.bundle(self, book: Book, companions: Companions) -> Offer {
  claim if succeeds and @go_with(book, [book]) and @are_for(book, companions) { @is_sound(result) }

  (buyer, slot) = @parcel_for(book)
  postage = @catalog.postage(buyer, slot)
  already_in_parcel = @ledger.account(buyer).parcel_size(slot)
  copies = @demand.copies_from(@catalog, buyer, slot.seller).count(one => @is_open(one.oldest))
  most_affordable = @most_affordable(book)
  var refusal = Refusal.over_top_price
  for count in 2..=min(companions.by_age.size, copies) {
    size = already_in_parcel + count

    // From here on, every bundle would be refused, and none can come closer than this.
    if refusal is :contested_limit and count > most_affordable { break }

    // From here on, every bundle would be further over the budget than one that's been tried.
    least_cost = book.price + companions.by_price[0].price * (count - 1)
    if refusal is :over_budget(added_cost) and least_cost >= added_cost { break }

    // A larger parcel with the same shares lets in no new books, so it can't do any better.
    is_no_cheaper = count > 2 and postage.largest_share(size) == postage.largest_share(size - 1)
    if is_no_cheaper or not book.fits(postage, size) { continue }
    for candidates in companions.preferences() {
      books = fill_bundle(book, candidates, count, other => other.fits(postage, size)) else continue
      return @offer(books) catch reason {
        if is_closer(reason, refusal) { refusal = reason }
        continue
      }
    }
  }

  fail refusal
}

// Whether a bundle that was refused for `a` came closer to being bought than one refused for `b`.
fn is_closer(a: Refusal, b: Refusal) -> Bool {
  match (a, b) {
    (:over_budget(less), :over_budget(more)) => less < more
    (:contested_limit, _) | (_, :over_top_price) => true
    else => false
  }
}

// The books that a buyer's waiting requests could have from one seller, in three orders.
data Companions { by_age: List<Book>, by_price: List<Book>, uncontested_first: List<Book> }

// The oldest requests come first. If the budget or the contested limit won't allow those, it may
// allow the cheapest or the uncontested.
fn Companions.preferences(self) -> [[Book]; 3] {
  [@by_age[..], @by_price[..], @uncontested_first[..]]
}

spec fn Settlement.are_for(self, first: Book, companions: Companions) -> Bool {
  @go_with(first, companions.by_age)
    and @go_with(first, companions.by_price)
    and @go_with(first, companions.uncontested_first)
}

// The companions for a book, from its buyer and its seller.
fn Settlement.companions(self, first: Book) -> Companions {
  claim if @is_candidate(first) { @are_for(first, result) }

  (buyer, seller) = (@catalog.buyer_of[first.request], @catalog.seller_of[first.listing])
  var books = List<Book>()
  for want in @demand.wants_from(@catalog, buyer, seller) {
    if @ledger.sale_to(want.request) is not none { continue }
    book = @book(want.request, want.listing)
    if @is_available(book) { books.push(book) }
  }

  by_age = books.sorted_by(book => (book.request, book.price))
  by_price = by_age.sorted_by(book => book.price)
  Companions { by_age, by_price, uncontested_first: by_price.sorted_by(book => book.is_contested) }
}

// Adds the first candidates that fit until there are `count` books, with no request or copy twice.
fn fill_bundle(
  first: Book,
  candidates: [Book],
  count: Size,
  fits: fn(Book) -> Bool,
) -> List<Book>? {
  claim if result is some(books) {
    are_distinct(books)
      and books.first() == first
      and every book in books { book == first or candidates.has(book) }
  }

  var books: List<Book> = [first]
  var requests = Set.of([first.request]), listings = Set.of([first.listing])
  for book in candidates {
    invariant are_distinct(books) and books.first() == first
    invariant every chosen in books {
      requests.has(chosen.request)
        and listings.has(chosen.listing)
        and (chosen == first or candidates.has(chosen))
    }

    if not fits(book) or requests.has(book.request) or listings.has(book.listing) { continue }
    books.push(book)
    if books.size == count { return books }
    requests.add(book.request)
    listings.add(book.listing)
  }

  none
}
