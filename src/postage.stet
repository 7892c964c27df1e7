// What a seller charges to send a parcel, and how that's shared among its books.
import ./money { Amount, Money }

pub data Postage { first_book: Money, each_further: Money }
  where each_further <= first_book, "a further book can't cost more to send than the first"

pub spec fn Postage.cents(self, books: Int) -> Int {
  if books == 0 { 0 } else { @first_book.units + @each_further.units * (books - 1) }
}

pub fn Postage.total(self, books: Size) -> Amount {
  if books == 0 { 0 } else { @first_book + @each_further * (books - 1) }
}

// How much more a parcel of this many books costs to send than one with a book fewer.
pub fn Postage.for_last_of(self, books: Size) -> Amount {
  require books > 0

  @total(books) - @total(books - 1)
}

// An even share, rounded up to the cent. This is what a top price has to cover.
pub fn Postage.largest_share(self, books: Size) -> Amount {
  require books > 0
  claim result.units == @total(books).units.ceil_div(books)

  @each_further + Amount.units(@saving().ceil_div(books))
}

// The fewest books that bring the largest share down to this much, if any number does.
pub fn Postage.fewest_books(self, share: Amount) -> Size? {
  if share >= @first_book { return 1 }
  if share <= @each_further { return none }
  @saving().ceil_div((share - @each_further).units)
}

// Splits the postage evenly. The first books take the odd cents.
pub fn Postage.shares(self, books: Size) -> List<Amount> {
  claim result.size == books
  claim result.sum() == @total(books)
  claim every share in result {
    share >= 0 and @largest_share(books) - 0.01 <= share <= @largest_share(books)
  }

  var shares = List<Amount>()
  if books == 0 { return shares }
  even = @each_further + Amount.units(@saving() / books)
  odd_cents = @saving() % books
  for at in 0..books {
    invariant shares.sum().units == even.units * at + min(at, odd_cents)

    shares.push(if at < odd_cents { even + 0.01 } else { even })
  }

  shares
}

// The cents that are paid just once for a parcel, and so are saved on each further book.
fn Postage.saving(self) -> Int { (@first_book - @each_further).units }

// A book that fits a parcel still fits when more books join it.
pub proof fn sharing_never_costs_more(postage: Postage, fewer: Size, more: Size) {
  require 0 < fewer <= more
  claim postage.largest_share(more) <= postage.largest_share(fewer)
}
