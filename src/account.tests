import ./samples { book, parcel_of, rates, seller }

const this_month = time.YearMonth { year: 2027, month: 1 }

test "the budget covers the postage of every parcel, to the cent" {
  var account = Account(this_month, 30, 0)
  account.add(seller(0), rates, [book(0, 10, 99)])
  expect account.quote(seller(0), rates, [book(1, 15, 99)]) == 16
  expect account.add(seller(1), rates, [book(1, 12.01, 99)]) fails :over_budget(16.01)

  account.add(seller(1), rates, [book(1, 12, 99)])
  expect account.bill == 30
}

test "a book that's over its top price is refused" {
  expect Account(this_month, 30, 0)
    .quote(seller(0), rates, [book(0, 10, 13.99)]) fails :over_top_price
}

test "a parcel that falls apart costs nothing" {
  var account = Account(this_month, 30, 0)
  pair = [book(0, 10, 12.50), book(1, 10, 12.50)]
  account.add(seller(0), rates, pair)
  expect account.remove(seller(0), pair[0].listing) == pair
  expect account.bill == 0 and account.parcel_size(seller(0)) == 0
}

test "a contested copy stops counting toward the limit when it leaves its parcel" {
  var account = Account(this_month, 90, 1)
  first = Book { ..book(0, 10, 99), is_contested: true }
  second = Book { ..book(1, 10, 99), is_contested: true }
  expect account.add(seller(0), rates, [first, second]) fails :contested_limit

  account.add(seller(0), rates, [first, book(2, 10, 99)])
  expect account.add(seller(1), rates, [second]) fails :contested_limit

  _ = account.remove(seller(0), first.listing)
  account.add(seller(1), rates, [second])
  expect account.contested_won == 1
}

test "a held parcel stays when the budget is lowered, but then only a free book can join it" {
  var account = Account(this_month, 20, 0)
  held = [book(0, 10, 99), book(1, 10, 99)]
  account.restore(seller(0), parcel_of(held))
  expect account.bill == 25 and account.left() == 0
  expect account.quote(seller(0), rates, [book(2, 0, 99)]) fails :over_budget(1)
  expect account.quote(seller(1), Postage { first_book: 0, each_further: 0 }, [book(2, 0, 99)]) == 0

  _ = account.remove(seller(0), held[0].listing)
  expect account.left() == 6
}

test "an earlier month's parcel neither uses nor frees this month's budget" {
  var account = Account(this_month, 30, 0)
  december = Slot { ..seller(0), month: time.YearMonth { year: 2026, month: 12 } }
  held = book(0, 10, 99)
  account.restore(december, parcel_of([held]))
  account.add(seller(0), rates, [book(1, 10, 99)])
  expect account.left() == 16
  expect account.remove(december, held.listing) == [held] and account.left() == 16
}
