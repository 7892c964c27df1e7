// At the sample's rates, a share is 4.00 alone, 2.50 among two, 2.00 among three and 1.75 among
// four.
import ./samples { book, parcel_of }

test "two books can fit together when neither fits alone" {
  pair = [book(0, 10, 12.50), book(1, 20, 22.50)]
  expect not parcel_of([]).can_add(pair[..1])
  expect not parcel_of([]).can_add([pair[0], book(1, 20, 22.49)])
  expect parcel_of([]).added_cost(pair) == 35
  expect parcel_of(pair).total() == 35
  expect parcel_of(pair).shares() == [2.50, 2.50]
}

test "the others stay if they can bear the larger shares" {
  books = [book(0, 10, 12.50), book(1, 10, 12.50), book(2, 10, 12)]
  var parcel = parcel_of(books)
  expect parcel.remove(books[2].listing) == [books[2]]
  expect parcel.total() == 25
}

test "one lost book can push out others, one after another" {
  books = [book(0, 10, 14), book(1, 10, 12), book(2, 10, 11.75), book(3, 10, 99)]
  var parcel = parcel_of(books)
  expect parcel.remove(books[3].listing) == [books[3], books[2], books[1]]
  expect parcel.books == [books[0]]
  expect parcel.shares() == [4.00]
}
