// Why the ledger can always sell a swap: the new book, and any others that left with the old one.
part of settlement

// `ledger` is the settlement's own, after `removed` has been taken back from it.
proof fn swap_can_be_sold(
  settlement: Settlement,
  ledger: Ledger,
  sale: Sale,
  removed: [Book],
  book: Book,
) {
  require settlement.ledger.has(sale) and not sale.book.is_held and settlement.can_swap(sale, book)
  require are_distinct(removed) and removed.has(sale.book)
  require every other in removed { settlement.ledger.has(Sale { ..sale, book: other }) }
  require settlement.catalog.slot_for(book.listing) == sale.slot
    or every other in removed { other == sale.book }
  require ledger.accounts.size == settlement.ledger.accounts.size
  require ledger.accounts[Int(sale.buyer)].has_lost(
    settlement.ledger.accounts[Int(sale.buyer)],
    sale.slot,
    removed,
  )

  spec slot = settlement.catalog.slot_for(book.listing)
  spec postage = settlement.catalog.postage(sale.buyer, slot)
  spec books = removed.filter(other => other != sale.book) + [book]
  claim are_distinct(books)
  claim ledger.can_take(sale.buyer, slot, postage, books)

  spec rest = removed.filter(other => other != sale.book)
  prove are_distinct(rest)
  prove every other in rest {
    other.listing != book.listing and other.request != book.request
  }

  swap_is_affordable(
    settlement.ledger.accounts[Int(sale.buyer)],
    ledger.accounts[Int(sale.buyer)],
    sale,
    removed,
    slot,
    postage,
    book,
  )
}

// The parcel gets back its old size, or else lost only the one book, so nothing costs any more.
proof fn swap_is_affordable(
  before: Account,
  after: Account,
  sale: Sale,
  removed: [Book],
  slot: Slot,
  postage: Postage,
  book: Book,
) {
  require slot.month == before.month and sale.slot.month == before.month
  require after.has_lost(before, sale.slot, removed)
  require are_distinct(removed) and removed.has(sale.book)
  require every other in removed { before.has_book(sale.slot, other) }
  require slot == sale.slot or every other in removed { other == sale.book }
  require (before.rates(slot) else postage) == postage
  require is_no_worse(before, sale, slot, postage, book)
  claim after.can_take(slot, postage, removed.filter(other => other != sale.book) + [book])

  spec rest = removed.filter(other => other != sale.book)
  one_fewer(removed, sale.book)
  prove (rest + [book]).sum(other => other.price.units)
    == rest.sum(other => other.price.units) + book.price.units
  if slot == sale.slot {
    prove after.parcel_size(slot) + rest.size + 1 == before.parcel_size(slot)
    prove every other in rest { other.is_within(postage, before.parcel_size(slot)) }
  } else {
    prove rest.size == 0
  }
}

// Filtering out one book takes just that book off each total.
proof fn one_fewer(books: [Book], gone: Book) {
  require are_distinct(books) and books.has(gone)

  spec rest = books.filter(book => book != gone)
  claim rest.size == books.size - 1
  claim rest.sum(book => book.price.units) == books.sum(book => book.price.units) - gone.price.units
  claim rest.count(book => book.is_contested)
    == books.count(book => book.is_contested) - if gone.is_contested { 1 } else { 0 }

  if books.find(gone) is some(at) { prove rest == books[..at] + books[at + 1..] }
}
