// Explains a request that wasn't filled, by the copy that came closest. Each reason is worked out
// from the finished settlement, so that it agrees with the parcels that the buyer sees.
part of settlement

// Oldest request first.
fn Settlement.misses(self) -> List<Miss> {
  waiting = @catalog.request_ids().filter(request => @ledger.sale_to(request) is none)
  var reasons = SideTable<RequestId, Reason>.filled(@catalog.market.requests, :not_listed)

  // A dealer may have hundreds of misses, so those of one buyer share their lists of companions.
  for _, requests in waiting.group_by(request => @catalog.buyer_of[request]) {
    var companions = KnownCompanions()
    for request in requests { reasons[request] = @explain(request, edit companions) }
  }

  waiting.map(id => Miss {
    request: @catalog.request(id).id,
    buyer: @catalog.request(id).buyer,
    reason: reasons[id],
  })
}

fn Settlement.explain(self, request: RequestId, edit known: KnownCompanions) -> Reason {
  proved require @is_fresh(known)
  claim @is_fresh(known)

  listings = @catalog.editions_listed(request)
    .filter(listing => @demand.holdings.is_known_to(@catalog, request, listing))
  var closest = listings.map(listing => @obstacle(request, listing)).min_by(it => distance(it))
    else return :not_listed

  waiting = @count_waiting(@catalog.buyer_of[request])
  for shelf in @open_shelves(request) {
    if closest is :contested_limit(_) { break }
    for book in @bundle_starters(shelf, book => @is_too_dear(book)) {
      @find_closer_bundle(book, waiting, edit closest, edit known)
    }
  }

  closest
}

// Tries the book's bundles, and puts the refusal of any that comes closer in place of `closest`.
fn Settlement.find_closer_bundle(
  self,
  first: Book,
  waiting: Int,
  edit closest: Reason,
  edit known: KnownCompanions,
) {
  proved require @is_fresh(known)
  claim @is_fresh(known)

  (buyer, slot) = @parcel_for(first)
  var sizes = @bundle_sizes(first, waiting) else return
  while limits_to_beat(closest) is some(limits) and @next_size(edit sizes, limits) is some(count) {
    companions =
      known.get_or_insert_by((buyer, slot.seller, count), () => @companions(buyer, slot, count))
    for candidates in companions.preferences() {
      books = fill_bundle(first, candidates, count) else continue
      refusal = @refusal(books) else panic("the last round would have sold this bundle")
      reason = @refused(first, refusal)
      if distance(reason) < distance(closest) { closest = reason }
    }
  }
}

// What a bundle has to be within to come closer than that, or none if no bundle could.
fn limits_to_beat(closest: Reason) -> BundleLimits? {
  match closest {
    :contested_limit(_) => none
    :over_budget(detail) => BundleLimits { cost: detail.added_cost - 0.01 }
    else => BundleLimits {}
  }
}

// Lower is closer. First come the copies that the buyer's own limits kept from them, then those
// that went elsewhere, and last those that weren't what they asked for.
fn distance(reason: Reason) -> (Int, Amount) {
  match reason {
    :contested_limit(_) => (0, 0)
    :over_budget(detail) => (1, detail.added_cost)
    :parcel_lost_book(_) => (2, 0)
    :withdrawn(_) => (3, 0)
    :went_to_older(_) => (4, 0)
    :went_to_newer(_) => (5, 0)
    :went_to_own_request(_) => (6, 0)
    :over_top_price(detail) => (7, detail.cost)
    :condition_too_low(detail) => (8, Amount.units(-Int(detail.condition)))
    :not_listed => (9, 0)
  }
}

// What stands between a waiting request and one copy of an edition that it names.
fn Settlement.obstacle(self, request: RequestId, listing: ListingId) -> Reason {
  id = @catalog.listing(listing).id
  if not @demand.holdings.is_listed(listing) { return :withdrawn(OneCopy { listing: id }) }
  if not @catalog.is_good_enough(request, listing) {
    return :condition_too_low(LowCondition {
      listing: id,
      condition: @catalog.listing(listing).condition,
    })
  }

  book = @book(request, listing)
  sale = @ledger.sale_of(listing)
  if sale is some(own) and own.buyer == @catalog.buyer_of[request] {
    if @is_too_dear(book) { return @too_dear(book) }
    return :went_to_own_request(OwnRequest {
      listing: id,
      request: @catalog.request(own.book.request).id,
    })
  }

  if not @demand.is_within_reach(@catalog, want_of(book)) { return @too_dear(book) }
  if @withdrawn.has(listing) { return :withdrawn(OneCopy { listing: id }) }
  if sale is some(other) and is_older(other.book.request, request) {
    return :went_to_older(OneCopy { listing: id })
  }

  // The account looks at the budget first, but no budget would buy a book that's too dear.
  if @is_too_dear(book) { return @too_dear(book) }
  if @refusal([book]) is some(refusal) { return @refused(book, refusal) }
  if sale is none { panic("the last round would have sold this copy") }
  :went_to_newer(OneCopy { listing: id })
}

fn Settlement.refused(self, book: Book, refusal: Refusal) -> Reason {
  listing = @catalog.listing(book.listing).id
  account = @ledger.account(@catalog.buyer_of[book.request])
  match refusal {
    :over_top_price => @too_dear(book)
    :over_budget(added_cost) =>
      :over_budget(OverBudget { listing, added_cost, left: account.left() })
    :contested_limit => :contested_limit(OneCopy { listing })
  }
}

// What the book would come to in the buyer's parcel from that seller, as the parcel stands.
fn Settlement.cost_of(self, book: Book) -> Amount {
  (buyer, slot) = @parcel_for(book)
  is_in_parcel = @ledger.sale_of(book.listing)?.buyer == buyer
  size = @ledger.account(buyer).parcel_size(slot) + if is_in_parcel { 0 } else { 1 }
  book.cost(@catalog.postage(buyer, slot), size)
}

fn Settlement.is_too_dear(self, book: Book) -> Bool { @cost_of(book) > book.top_price }

fn Settlement.too_dear(self, book: Book) -> Reason {
  cost = @cost_of(book)
  (listing, top_price) = (@catalog.listing(book.listing).id, book.top_price)
  if @lost_copy(book) is some(lost) {
    return :parcel_lost_book(LostBook { listing, lost: @catalog.listing(lost).id, cost, top_price })
  }

  :over_top_price(OverPrice { listing, cost, top_price })
}

// The latest copy whose loss pushed this book out of its parcel, and that the buyer didn't get
// back.
fn Settlement.lost_copy(self, book: Book) -> ListingId? {
  buyer = @catalog.buyer_of[book.request]
  (try @pushed_out.get(want_of(book))).last_where(lost => @ledger.sale_of(lost)?.buyer != buyer)
}
