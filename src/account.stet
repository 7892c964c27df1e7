// One buyer's parcels. What's added to them stays within what's left of their monthly budget, and
// within the limit on contested copies.
import time
import ./market { ListingId }
import ./money { Amount, Money }
import ./parcel { Book, Parcel, Slot, count_contested, has_no_repeats }
import ./postage { Postage }

pub type Account {
  pub readonly month: time.YearMonth,
  pub readonly allowance: Money,  // What the month's budget leaves for these parcels.

  // The allowance, or what the held parcels came to, if the buyer has lowered their budget since.
  pub readonly ceiling: Amount,

  pub readonly contested_limit: Size,
  pub readonly parcels: Map<Slot, Parcel>,  // One that has lost all its books stays, empty.
  pub readonly bill: Amount,                // For this month's parcels.
  pub readonly contested_won: Size,
}
  claim @bill.units == cents_in(@parcels, @month)
  claim @bill <= @ceiling and @allowance <= @ceiling
  claim @contested_won == @parcels.values().sum(parcel => count_contested(parcel.books))
  claim @contested_won <= @contested_limit

pub spec fn cents_in(parcels: Map<Slot, Parcel>, month: time.YearMonth) -> Int {
  parcels.entry_list()
    .sum(entry => if entry.key.month == month { entry.value.exact_total() } else { 0 })
}

// Why a buyer can't take some books.
pub type Refusal = over_top_price | over_budget(added_cost: Amount) | contested_limit

pub fn Account.new(month: time.YearMonth, allowance: Money, contested_limit: Size) -> Account {
  Account {
    month,
    allowance,
    ceiling: allowance,
    contested_limit,
    parcels: Map(),
    bill: 0,
    contested_won: 0,
  }
}

// What the buyer may still spend this month.
pub fn Account.left(self) -> Amount {
  claim result.units == max(@allowance.units - @bill.units, 0)

  if @bill < @allowance { @allowance - @bill } else { 0 }
}

// How many more contested copies the buyer may win.
pub fn Account.contested_left(self) -> Int { @contested_limit - @contested_won }

pub spec fn Account.has_limits_of(self, other: Account) -> Bool {
  @month == other.month
    and @allowance == other.allowance
    and @contested_limit == other.contested_limit
}

pub spec fn Account.has_book(self, slot: Slot, book: Book) -> Bool {
  @parcels.get(slot) is some(parcel) and parcel.books.has(book)
}

pub spec fn Account.contains(self, slot: Slot, core: Parcel) -> Bool {
  @parcels.get(slot) is some(parcel) and parcel.contains(core)
}

// The rates that a parcel is priced at. They're fixed when it gets its first book.
pub spec fn Account.rates(self, slot: Slot) -> Postage? {
  if @parcels.get(slot) is some(parcel) { parcel.postage } else { none }
}

pub fn Account.parcel_size(self, slot: Slot) -> Size {
  if @parcels.get(slot) is some(parcel) { parcel.books.size } else { 0 }
}

// What these books would add to the bill.
pub spec fn Account.added_cents(self, slot: Slot, postage: Postage, books: [Book]) -> Int {
  (rates, size) = (@rates(slot) else postage, @parcel_size(slot))
  books.sum(book => book.price.units) + rates.cents(size + books.size) - rates.cents(size)
}

// The parcel is this month's, and the books are within the budget, the contested limit and their
// top prices.
pub spec fn Account.can_take(self, slot: Slot, postage: Postage, books: [Book]) -> Bool {
  slot.month == @month
    and @added_cents(slot, postage, books) <= max(@allowance.units - @bill.units, 0)
    and @contested_won + books.count(book => book.is_contested) <= @contested_limit
    and every book in books {
      book.is_within(@rates(slot) else postage, @parcel_size(slot) + books.size)
    }
}

// Returns how much these books would add to the bill, or fails if the buyer can't take them all.
pub fn Account.quote(self, slot: Slot, postage: Postage, books: [Book]) -> Amount {
  proved require slot.month == @month
  claim succeeds == @can_take(slot, postage, books)

  empty = Parcel(postage)
  parcel = @parcels.get(slot) else empty
  added_cost = parcel.added_cost(books)
  if added_cost > @left() { fail Refusal.over_budget(added_cost) }
  if count_contested(books) > @contested_left() { fail Refusal.contested_limit }

  // This comes last, since it's the only refusal that more books could cure.
  if not parcel.can_add(books) { fail Refusal.over_top_price }
  added_cost
}

// Adds all the books to the slot's parcel, or fails and adds none.
pub fn Account.add(edit self, slot: Slot, postage: Postage, books: [Book]) {
  proved require slot.month == @month
  proved require has_no_repeats(books) and every book in books { not @has_book(slot, book) }
  claim @has_limits_of(old self) and @ceiling == old @ceiling
  claim succeeds == (old self).can_take(slot, postage, books)
  claim if fails { identical(self, old self) }
  claim if succeeds {
    every from: Slot, book: Book {
      @has_book(from, book)
        == ((old self).has_book(from, book) or (from == slot and books.has(book)))
    }
  }

  claim every from: Slot {
    @rates(from) == (old self).rates(from) or (from == slot and @rates(from) == postage)
  }

  claim every from: Slot, core: Parcel {
    if (old self).contains(from, core) { @contains(from, core) }
  }

  @bill += @quote(slot, postage, books)
  @contested_won += count_contested(books)
  @parcels.get_or_insert(slot, Parcel(postage)).add(books)
}

// The account is as it was, except that it has this parcel too.
pub spec fn Account.has_restored(self, before: Account, slot: Slot, parcel: Parcel) -> Bool {
  (every from: Slot {
    @parcels.get(from) == if from == slot { some(parcel) } else { before.parcels.get(from) }
  })
    and @has_limits_of(before)
    and @ceiling == max(before.ceiling, @bill)
    and @contested_won == before.contested_won + count_contested(parcel.books)
    and @bill.units
      == before.bill.units + if slot.month == @month { parcel.exact_total() } else { 0 }
}

// Puts back a parcel whose books have already been sold, whatever the budget is now.
pub fn Account.restore(edit self, slot: Slot, parcel: Parcel) {
  proved require count_contested(parcel.books) <= @contested_limit - @contested_won
  proved require not @parcels.has(slot)
  claim @has_restored(old self, slot, parcel)

  if slot.month == @month { @bill += parcel.total() }
  @ceiling = max(@ceiling, @bill)
  @contested_won += count_contested(parcel.books)
  @parcels[slot] = parcel
}

pub fn Account.count_books(self) -> Size {
  var count = 0
  for _, parcel in @parcels { count += parcel.books.size }
  count
}

// The books in all the parcels.
pub fn Account.books(self) -> List<Book> {
  claim every book in result {
    any slot: Slot { @has_book(slot, book) }
  }

  var books = List<Book>()
  for _, parcel in @parcels { books.extend(parcel.books) }
  books
}

// The account is as it was, except that these books have left the slot's parcel.
pub spec fn Account.has_lost(self, before: Account, slot: Slot, books: [Book]) -> Bool {
  (every from: Slot {
    @rates(from) == before.rates(from)
      and @parcel_size(from) == before.parcel_size(from) - if from == slot { books.size } else { 0 }
  })
    and @has_limits_of(before)
    and @ceiling == before.ceiling
    and @contested_won + books.count(book => book.is_contested) == before.contested_won
    and if @rates(slot) is some(rates) {
      before.bill.units
        == @bill.units + if slot.month == @month { @added_cents(slot, rates, books) } else { 0 }
    }
}

// Removes a copy, along with any books that no longer fit without it, and returns them all.
pub fn Account.remove(edit self, slot: Slot, listing: ListingId) -> List<Book> {
  claim @has_limits_of(old self) and @ceiling == old @ceiling
  claim every from: Slot { @rates(from) == (old self).rates(from) }
  claim every book: Book {
    if @has_book(slot, book) { book.listing != listing }
  }

  claim every book in result { (old self).has_book(slot, book) }
  claim has_no_repeats(result)
  claim @has_lost(old self, slot, result)
  claim every from: Slot, core: Parcel {
    if (old self).contains(from, core) and core.lacks(listing) { @contains(from, core) }
  }

  claim every book: Book {
    if (old @parcels).get(slot) is some(parcel) and parcel.lets_go(book, listing) {
      every other in result { other == book }
    }
  }

  claim every from: Slot, book: Book {
    @has_book(from, book)
      == ((old self).has_book(from, book) and not (from == slot and result.has(book)))
  }

  edit parcel = @parcels.get(slot) else return []
  (total_before, contested_before) = (parcel.total(), count_contested(parcel.books))
  removed = parcel.remove(listing)
  if slot.month == @month { @bill -= total_before - parcel.total() }
  @contested_won -= contested_before - count_contested(parcel.books)
  removed
}
