// One buyer's parcels, which together stay within what's left of their monthly budget, and within
// the limit on contested copies.
import ./market { ListingId }
import ./money { Amount, Money }
import ./parcel { Book, Parcel, Slot, count_contested, has_no_repeats }
import ./postage { Postage }

pub type Account {
  pub readonly allowance: Money,
  pub readonly contested_limit: Size,
  pub readonly parcels: Map<Slot, Parcel>,  // One that has lost all its books stays, empty.
  pub readonly bill: Amount,
  pub readonly contested_won: Size,
}
  claim @bill.units == @parcels.values().sum(parcel => parcel.exact_total())
  claim @bill <= @allowance
  claim @contested_won == @parcels.values().sum(parcel => count_contested(parcel.books))
  claim @contested_won <= @contested_limit

// Why a buyer can't take some books.
pub type Refusal = over_top_price | over_budget(added_cost: Amount) | contested_limit

pub fn Account.new(allowance: Money, contested_limit: Size) -> Account {
  Account { allowance, contested_limit, parcels: Map(), bill: 0, contested_won: 0 }
}

pub spec fn Account.holds(self, slot: Slot, book: Book) -> Bool {
  @parcels.get(slot) is some(parcel) and parcel.books.has(book)
}

// The rates that a parcel is priced at. They're fixed when it gets its first book.
pub spec fn Account.rates(self, slot: Slot) -> Postage? {
  if @parcels.get(slot) is some(parcel) { parcel.postage } else { none }
}

pub fn Account.parcel_size(self, slot: Slot) -> Size {
  if @parcels.get(slot) is some(parcel) { parcel.books.size } else { 0 }
}

// What these books would add to the bill.
pub spec fn Account.added_cents(self, slot: Slot, postage: Postage, books: [Book]) -> Int {
  (rates, size) = (@rates(slot) else postage, @parcel_size(slot))
  books.sum(book => book.price.units) + rates.cents(size + books.size) - rates.cents(size)
}

// The books are within the budget, the contested limit and their top prices.
pub spec fn Account.can_take(self, slot: Slot, postage: Postage, books: [Book]) -> Bool {
  @bill.units + @added_cents(slot, postage, books) <= @allowance.units
    and @contested_won + books.count(book => book.is_contested) <= @contested_limit
    and every book in books {
      book.is_within(@rates(slot) else postage, @parcel_size(slot) + books.size)
    }
}

// Returns how much these books would add to the bill, or fails if the buyer can't take them all.
pub fn Account.quote(self, slot: Slot, postage: Postage, books: [Book]) -> Amount {
  claim succeeds == @can_take(slot, postage, books)

  empty = Parcel(postage)
  parcel = @parcels.get(slot) else empty
  added_cost = parcel.added_cost(books)
  if @bill + added_cost > @allowance { fail Refusal.over_budget(added_cost) }
  if count_contested(books) > @contested_limit - @contested_won { fail Refusal.contested_limit }

  // This comes last, since it's the only refusal that more books could cure.
  if not parcel.can_add(books) { fail Refusal.over_top_price }
  added_cost
}

// Adds all the books to the slot's parcel, or fails and adds none.
pub fn Account.add(edit self, slot: Slot, postage: Postage, books: [Book]) {
  proved require has_no_repeats(books) and every book in books { not @holds(slot, book) }
  claim @allowance == old @allowance and @contested_limit == old @contested_limit
  claim succeeds == (old self).can_take(slot, postage, books)
  claim if fails { identical(self, old self) }
  claim if succeeds {
    every from: Slot, book: Book {
      @holds(from, book) == ((old self).holds(from, book) or (from == slot and books.has(book)))
    }
  }

  claim every from: Slot {
    @rates(from) == (old self).rates(from) or (from == slot and @rates(from) == postage)
  }

  @bill += @quote(slot, postage, books)
  @contested_won += count_contested(books)
  @parcels.get_or_insert(slot, Parcel(postage)).add(books)
}

// The account as it would be with only the books that `stays` picks, and the books that would go. A
// parcel is kept whole if those books would be over their top prices without the others.
pub fn Account.keeping(self, stays: fn(Book) -> Bool) -> (Account, List<Book>) {
  var rest = Account(@allowance, @contested_limit), given_up = List<Book>()
  slots = @parcels.keys()
  for at, slot in slots {
    invariant every from: Slot, book: Book {
      if rest.holds(from, book) { slots[..at].has(from) }
    }

    parcel = @parcels[slot]
    var kept = parcel.books.filter(book => stays(book))
    if Parcel(parcel.postage).can_add(kept) {
      given_up.append(parcel.books.filter(book => not stays(book)))
    } else {
      kept = parcel.books
    }

    rest.add(slot, parcel.postage, kept) catch _ { panic("fewer books never cost more") }
  }

  (rest, given_up)
}

// The account is as it was, except that these books have left the slot's parcel.
pub spec fn Account.has_lost(self, before: Account, slot: Slot, books: [Book]) -> Bool {
  (every from: Slot {
    @rates(from) == before.rates(from)
      and @parcel_size(from) == before.parcel_size(from) - if from == slot { books.size } else { 0 }
  })
    and @allowance == before.allowance
    and @contested_limit == before.contested_limit
    and @contested_won + books.count(book => book.is_contested) == before.contested_won
    and if @rates(slot) is some(rates) {
      @bill.units + @added_cents(slot, rates, books) == before.bill.units
    }
}

// Removes a copy, along with any books that no longer fit without it, and returns them all.
pub fn Account.remove(edit self, slot: Slot, listing: ListingId) -> List<Book> {
  claim @allowance == old @allowance and @contested_limit == old @contested_limit
  claim every from: Slot { @rates(from) == (old self).rates(from) }
  claim every book: Book {
    if @holds(slot, book) { book.listing != listing }
  }

  claim every book in result { (old self).holds(slot, book) }
  claim has_no_repeats(result)
  claim @has_lost(old self, slot, result)
  claim every book: Book {
    if (old @parcels).get(slot) is some(parcel) and parcel.lets_go(book, listing) {
      every other in result { other == book }
    }
  }

  claim every from: Slot, book: Book {
    @holds(from, book) == ((old self).holds(from, book) and not (from == slot and result.has(book)))
  }

  edit parcel = @parcels.get(slot) else return []
  (total_before, contested_before) = (parcel.total(), count_contested(parcel.books))
  removed = parcel.remove(listing)
  @bill -= total_before - parcel.total()
  @contested_won -= contested_before - count_contested(parcel.books)
  removed
}
