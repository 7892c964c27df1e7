// The search for a request's best purchase, done slowly and plainly: it prices every copy, and
// tries every size of bundle. The real one skips most of that, and has to give the same answers.
import random
import ./generated { holding_market }
import ./market { Condition, Seller }
import ./samples { listed, sample, wanted }

// In listing order.
fn Settlement.every_book(self, request: RequestId) -> List<Book> {
  listings = @catalog.suitable_listings(request).filter(it => @demand.holdings.is_listed(it))
  listings.map(listing => @book(request, listing))
}

fn Settlement.plain_offer(self, request: RequestId) -> Offer? {
  books = @every_book(request).filter(book => @is_available(want_of(book)))
  var offers = books.filter_map(book => @offer([book]) catch _ { none })
  if offers.is_empty() {
    bundles = @plain_starters(books).flat_map(book => @plain_bundles(book))
    offers = bundles.filter_map(bundle => @offer(bundle) catch _ { none })
  }

  // Of a book's bundles, only the first that can be bought is considered.
  offers.dedup_by(offer => offer.books[0])
  offers.min_by(offer => {
    book = offer.books[0]
    cost = @quote(offer.books) - offer.books[1..].sum(companion => Amount(companion.price))
    is_taken = @ledger.sale_of(book.listing) is not none
    (offer.books.size, cost, -@grade(book), is_taken, book.is_contested)
  })
}

// The two cheapest of each seller's contested copies, and of their others.
fn Settlement.plain_starters(self, books: [Book]) -> List<Book> {
  books
    .sorted_by(it => (@catalog.seller_of[it.listing], it.is_contested, it.price, -@grade(it)))
    .chunks_by(it => (@catalog.seller_of[it.listing], it.is_contested))
    .flat_map(shelf => copy shelf.first_items(2))
}

// Each bundle that's within its top prices, in the order that they're tried.
fn Settlement.plain_bundles(self, first: Book) -> List<List<Book>> {
  (buyer, slot) = @parcel_for(first)
  waiting = @catalog.request_ids()
    .filter(request => @catalog.buyer_of[request] == buyer and @ledger.sale_to(request) is none)
  by_age = waiting.flat_map(request => {
    @every_book(request)
      .filter(book => @parcel_for(book).1 == slot and @is_available(want_of(book)))
      .sorted_by(book => book.price)
  })

  by_price = by_age.sorted_by(book => book.price)
  postage = @catalog.postage(buyer, slot)
  var bundles = List<List<Book>>()
  for count in 2..=waiting.size {
    size = @ledger.account(buyer).parcel_size(slot) + count
    if not first.fits(postage, size) { continue }
    if count > 2 and postage.largest_share(size) == postage.largest_share(size - 1) { continue }
    for candidates in [by_age, by_price, by_price.sorted_by(book => book.is_contested)] {
      var books: List<Book> = [first]
      for book in candidates.filter(it => it.fits(postage, size)) {
        is_new = books.all(it => it.request != book.request and it.listing != book.listing)
        if is_new and books.size < count { books.push(book) }
      }

      if books.size == count { bundles.push(books) }
    }
  }

  bundles
}

fn Settlement.plain_swap(self, sale: Sale) -> Book? {
  @every_book(sale.book.request)
    .filter(book => @is_unsold(book.listing) and not @swapped.has(want_of(book)))
    .filter(book => @saving(sale, book) is not none)
    .filter(book => @parcel_for(book).1 == sale.slot or @ledger.can_spare(sale))
    .max_by(book => @saving(sale, book) else 0)
}

fn Settlement.plain_reason(self, request: RequestId) -> Reason {
  var reasons = @catalog.editions_listed(request)
    .filter(listing => @demand.holdings.is_known_to(@catalog, request, listing))
    .map(listing => @obstacle(request, listing))
  too_dear =
    @every_book(request).filter(book => @is_available(want_of(book)) and @is_too_dear(book))
  for book in @plain_starters(too_dear) {
    for bundle in @plain_bundles(book) {
      reasons.push(@refused(book, @refusal(bundle) else panic("it should have been sold")))
    }
  }

  reasons.min_by(reason => distance(reason)) else :not_listed
}

// Dozens of requests for a few editions. Prices tie in some markets, and seldom do in others.
fn busy_market(seed: u64) -> Market {
  var rng = random.new(seed)
  (sellers, buyers, editions) = (1 + rng.below(3), 1 + rng.below(6), 1 + rng.below(4))
  (step, spread) = ([1, 50, 100][rng.below(3)], [1, 150, 400][rng.below(3)])
  listings = List.filled_by(
    rng.below(30),
    n => listed(
      "s{rng.below(sellers)}/e{rng.below(editions)}/{n}",
      Amount.units(1000 + rng.below(200) / step * step),
      Condition.all[2 + rng.below(3)],
    ),
  )

  requests = List.filled_by(
    rng.below(40),
    n => wanted(
      "b{rng.below(buyers)}/e{rng.below(editions)}+e{rng.below(editions * 2)}/{n}",
      Amount.units(1250 + rng.below(spread)),
      Condition.all[rng.below(5)],
    ),
  )

  Market {
    ..sample(listings, requests),
    contested_limit: [0, 1, 3, 5, 99][rng.below(5)],
    sellers: List.filled_by(sellers, n => Seller {
      id: "s{n}",
      postage: Postage {
        first_book: Amount.units(400 + rng.below(2) * 200),
        each_further: Amount.units(rng.below(2) * 100),
      },
    }),
    buyers: List.filled_by(buyers, n => Buyer {
      id: "b{n}",
      monthly_budget: Amount.units(rng.below(15_000)),
    }),
  }
}

// Gives each request two turns, and compares the searches at every one.
fn Settlement.expect_plain_turns(edit self) {
  for request in @catalog.request_ids() + @catalog.request_ids() {
    if @ledger.sale_to(request) is some(sale) {
      if @is_promised(sale.book) { continue }
      expect @best_swap(sale) == @plain_swap(sale)
      _ = @swap_for_cheaper(sale)
    } else {
      var known = KnownCompanions()
      expect @best_offer(request, edit known) == @plain_offer(request)
      _ = @fill(request, edit known)
    }
  }
}

fn expect_plain_search(market: Market) {
  var settlement = open_settlement(market)
  catalog = settlement.catalog
  settlement.expect_plain_turns()

  // This releases held books too. Unlike `withdraw`, it promises nothing, so copies still change
  // hands.
  first = catalog.find_listing(catalog.market.listings.first()?.id else "") else return
  settlement.take_off_market([first])
  settlement.expect_plain_turns()

  while settlement.play_round() {}
  waiting = catalog.request_ids().filter(request => settlement.ledger.sale_to(request) is none)
  expect settlement.misses().map(miss => miss.reason)
    == waiting.map(request => settlement.plain_reason(request))
}

test "the search finds what a plain one does" (seed: u64) { expect_plain_search(busy_market(seed)) }

test "the search finds what a plain one does in a thousand busy markets, and with held parcels" {
  set_time_limit(240s)
  for seed in 0..1000 {
    expect_plain_search(busy_market(u64(seed)))
    expect_plain_search(holding_market(u64(seed)))
  }
}
