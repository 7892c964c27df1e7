// The sizes of bundle that are worth trying for a book. Each further book needs a copy of its own,
// and no bundle costs less than one of the cheapest copies, so this adds those up as it goes.
part of settlement

// A walk through the sizes, from the smallest.
data BundleSizes {
  first: ListingId,
  postage: Postage,
  already_in_parcel: Size,
  fewest: Size,          // With fewer books, the first would be over its top price.
  most: Int,             // One book for each of the buyer's waiting requests.
  copies: [WantedCopy],  // Those that the walk hasn't come to, cheapest first.

  // The cheapest bundle of the size that the walk has reached.
  count: Size = 1,
  cost: Amount,
  contested: Size,
}

// The most that a bundle may add to the bill, and the most contested copies that it may have.
data BundleLimits { cost: Amount? = none, contested: Int? = none }

fn BundleLimits.allow_cost(self, cost: Amount) -> Bool { @cost is not some(most) or cost <= most }

fn BundleLimits.allow_contested(self, count: Int) -> Bool {
  @contested is not some(most) or count <= most
}

// It's none if no number of companions would bring the book within its top price.
fn Settlement.bundle_sizes(self, first: Book, waiting: Int) -> BundleSizes? {
  (buyer, slot) = @parcel_for(first)
  postage = @catalog.postage(buyer, slot)
  already_in_parcel = @ledger.account(buyer).parcel_size(slot)
  BundleSizes {
    first: first.listing,
    postage,
    already_in_parcel,
    fewest: try @fewest_to_bundle(first),
    most: waiting,
    copies: @demand.copies_from(@catalog, buyer, slot.seller),
    cost: first.price + postage.for_last_of(already_in_parcel + 1),
    contested: count_contested([first]),
  }
}

// The size of the smallest bundle in which the book would be within its top price.
fn Settlement.fewest_to_bundle(self, book: Book) -> Size? {
  (buyer, slot) = @parcel_for(book)
  size = try book.smallest_parcel(@catalog.postage(buyer, slot))
  max(size - @ledger.account(buyer).parcel_size(slot), 2)
}

// The next size to try, or none if no larger bundle could be within the limits. Those may get
// tighter from one call to the next, but not looser.
fn Settlement.next_size(self, edit sizes: BundleSizes, limits: BundleLimits) -> Size? {
  copies = sizes.copies
  for at, one in copies {
    if one.is_contested and not limits.allow_contested(sizes.contested + 1) { continue }

    // If the oldest request has no access to a copy, none of the buyer's has. That isn't so of
    // `is_available`, since a newer one may still seize a copy that the oldest can't seize again.
    if one.oldest.listing == sizes.first or @access(one.oldest) is :own_buyer | :gone { continue }
    sizes.count += 1
    sizes.cost += @catalog.listing(one.oldest.listing).price + sizes.postage.each_further
    sizes.contested += Int(one.is_contested)
    if sizes.count > sizes.most or not limits.allow_cost(sizes.cost) { break }
    if sizes.is_worth_trying() {
      sizes.copies = copies[at + 1..]
      return sizes.count
    }
  }

  none
}

// A larger parcel with the same shares lets in no new books, so it can't do any better.
fn BundleSizes.is_worth_trying(self) -> Bool {
  size = @already_in_parcel + @count
  @count >= @fewest
    and (@count == 2 or @postage.largest_share(size) != @postage.largest_share(size - 1))
}
