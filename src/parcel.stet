// The books that one seller sends to one buyer. Every one of them is within its top price.
import time
import ./market { ListingId, RequestId, SellerId }
import ./money { Amount, Money }
import ./postage { Postage, sharing_never_costs_more }

// Which of a buyer's parcels. They have at most one from each seller for each month's spending.
pub data Slot { seller: SellerId, month: time.YearMonth }

// A copy, paired with a request that it could fill.
pub data Book {
  request: RequestId,
  listing: ListingId,
  price: Money,
  top_price: Money,
  is_contested: Bool,
  is_held: Bool = false,  // An earlier settlement sold it, and it hasn't left its parcel since.
}

// The most that this book can cost in a parcel of `size` books.
pub fn Book.cost(self, postage: Postage, size: Size) -> Amount {
  require size > 0

  @price + postage.largest_share(size)
}

// The book's price and its share of the postage, rounded up to the cent, are within its top price.
pub spec fn Book.is_within(self, postage: Postage, size: Int) -> Bool {
  size > 0 and @price.units + postage.cents(size).ceil_div(size) <= @top_price.units
}

pub fn Book.fits(self, postage: Postage, size: Size) -> Bool {
  require size > 0
  claim result == @is_within(postage, size)

  @cost(postage, size) <= @top_price
}

// The fewest books that a parcel can have with this one within its top price, if there's any such.
pub fn Book.smallest_parcel(self, postage: Postage) -> Size? {
  postage.fewest_books(@top_price - @price)
}

pub type Parcel { pub readonly postage: Postage, pub readonly books: List<Book> }
  claim every book in @books { book.fits(@postage, @books.size) }
  claim every book in @books { book.is_within(@postage, @books.size) }
  claim has_no_repeats(@books)

pub spec fn has_no_repeats(books: [Book]) -> Bool {
  every book in books { books.count(other => other == book) == 1 }
}

// No two of the books have the same copy, or the same request.
pub spec fn are_distinct(books: [Book]) -> Bool {
  books.all_distinct(book => book.listing) and books.all_distinct(book => book.request)
}

// A list with no repeats has different books at different positions.
pub proof fn no_repeats_means_apart(books: [Book]) {
  require has_no_repeats(books)
  claim every later in 0..books.size {
    every earlier in 0..later { books[earlier] != books[later] }
  }
}

pub fn Parcel.new(postage: Postage) -> Parcel { Parcel { postage, books: [] } }

// The books' prices and the postage, in cents.
pub spec fn Parcel.exact_total(self) -> Int {
  further = @postage.each_further.units * (@books.size - 1)
  postage = if @books.is_empty() { 0 } else { @postage.first_book.units + further }
  @books.sum(book => book.price.units) + postage
}

pub fn Parcel.total(self) -> Amount {
  claim result.units == @exact_total()

  price_of(@books) + @postage.total(@books.size)
}

// How much the total would rise if these books joined the parcel.
pub fn Parcel.added_cost(self, books: [Book]) -> Amount {
  price_of(books) + @postage.total(@books.size + books.size) - @postage.total(@books.size)
}

fn price_of(books: [Book]) -> Amount {
  claim result.units == books.sum(book => book.price.units)

  Amount.units(books.sum(book => book.price.units))
}

pub fn count_contested(books: [Book]) -> Size { books.count(book => book.is_contested) }

// Whether each of these books would be within its top price if they all joined the parcel.
pub fn Parcel.can_add(self, books: [Book]) -> Bool {
  books.all(book => book.fits(@postage, @books.size + books.size))
}

pub fn Parcel.add(edit self, books: [Book]) {
  proved require @can_add(books) and has_no_repeats(books)
  proved require every book in books { not @books.has(book) }
  claim @books == old @books + books and @postage == old @postage

  if not @books.is_empty() {
    proof sharing_never_costs_more(@postage, @books.size, @books.size + books.size)
  }

  @books.extend(books)
}

// Whether the other books would stay within their top prices without this one.
pub fn Parcel.can_spare(self, book: Book) -> Bool {
  @books.all(other => other == book or other.fits(@postage, @books.size - 1))
}

// This is the one book with that copy, and the parcel can spare it.
pub spec fn Parcel.lets_go(self, book: Book, listing: ListingId) -> Bool {
  @books.has(book) and every other in @books {
    (other == book) == (other.listing == listing)
      and (other == book or (@books.size > 1 and other.fits(@postage, @books.size - 1)))
  }
}

// `core` is some of this parcel's books, at the same rates.
pub spec fn Parcel.contains(self, core: Parcel) -> Bool {
  core.postage == @postage and every book in core.books { @books.has(book) }
}

pub spec fn Parcel.lacks(self, listing: ListingId) -> Bool {
  every book in @books { book.listing != listing }
}

// Books that fit a parcel of their own also fit among any others.
proof fn core_fits(core: Parcel, books: [Book], size: Size) {
  require size == books.size and every book in core.books { books.has(book) }
  claim every book in core.books { book.fits(core.postage, size) }

  pigeonhole(core.books, book => book, books)
  if core.books.size > 0 {
    // The parcel is at least as large as its core, so no share is any higher.
    sharing_never_costs_more(core.postage, core.books.size, size)
  }
}

// Removes a copy. That raises the others' shares of postage, so it also removes each book that goes
// over its top price, and so on until the rest fit. Returns all the books that left.
pub fn Parcel.remove(edit self, listing: ListingId) -> List<Book> {
  claim every book in @books { book.listing != listing }
  claim every book in old @books { @books.has(book) != result.has(book) }
  claim every book in @books { (old @books).has(book) }
  claim every book in result { (old @books).has(book) }
  claim is_permutation(@books + result, old @books) and has_no_repeats(result)
  claim @postage == old @postage and @exact_total() <= (old self).exact_total()
  claim count_contested(@books) <= count_contested(old @books)

  // Any other book that left couldn't be put back.
  claim every book in result {
    book.listing == listing or not book.fits(@postage, @books.size + 1)
  }

  // Books that could be a parcel by themselves all stay, unless one of them has that copy.
  claim every core: Parcel {
    if (old self).contains(core) and core.lacks(listing) { @contains(core) }
  }

  // No other book leaves if the parcel can spare the one with that copy.
  claim every book in old @books {
    if (old self).lets_go(book, listing) {
      every other in result { other == book }
    }
  }

  var removed = @books.filter(book => book.listing == listing)
  @books.retain(book => book.listing != listing)
  prove every book in old @books {
    if (old self).lets_go(book, listing) { @books.size == (old @books).size - 1 }
  } by {
    proof count_same(old @books, other => other.listing == listing, other => other == book)
  }

  while @books.any(book => not book.fits(@postage, @books.size)) {
    invariant is_permutation(@books + removed, old @books)
    invariant every book in old @books {
      if (old self).lets_go(book, listing) {
        (every other in removed { other == book })
          and every other in @books { other.fits(@postage, @books.size) }
      }
    }

    invariant every book in removed {
      book.listing == listing or not book.fits(@postage, @books.size + 1)
    }

    invariant every core: Parcel {
      if (old self).contains(core) and core.lacks(listing) {
        every book in core.books { @books.has(book) }
      }
    }

    size = @books.size
    prove every core: Parcel {
      if (old self).contains(core) and core.lacks(listing) {
        every book in core.books { book.fits(@postage, size) }
      }
    } by {
      core_fits(core, @books, size)
    }

    removed.extend(@books.filter(book => not book.fits(@postage, size)))
    @books.retain(book => book.fits(@postage, size))
    prove @books.size < size
    proof sharing_never_costs_more(@postage, @books.size + 1, size)
    proof sharing_never_costs_more(@postage, @books.size + 1, size + 1)
  }

  prove every book in removed { removed.count(other => other == book) == 1 } by {
    prove (@books + removed).count(other => other == book)
      == (old @books).count(other => other == book)
    prove removed.count(other => other == book) >= 1
  }

  removed
}

// Each book's share of the postage.
pub fn Parcel.shares(self) -> List<Amount> {
  claim result.size == @books.size and result.sum() == @postage.total(@books.size)
  claim every at, book in @books {
    0 <= result[at] and book.price + result[at] <= book.top_price
  }

  @postage.shares(@books.size)
}
