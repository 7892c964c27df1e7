// Why the held parcels can always be put back in the ledger, and then stay there.
part of settlement

// The ledger's books are those of the holds.
spec fn has_just(ledger: Ledger, holds: [Hold]) -> Bool {
  (every hold in holds {
    Int(hold.buyer) < ledger.accounts.size
      and ledger.accounts[Int(hold.buyer)].parcels.get(hold.slot) == hold.parcel
  })
    and every buyer: BuyerId, slot: Slot {
      if Int(buyer) < ledger.accounts.size and ledger.accounts[Int(buyer)].parcels.has(slot) {
        any hold in holds { hold.buyer == buyer and hold.slot == slot }
      }
    }
}

// The ledger has the first `count` of the held parcels, and nothing else.
spec fn has_restored(ledger: Ledger, catalog: Catalog, count: Int) -> Bool {
  market = catalog.market
  0 <= count <= catalog.holds.size
    and ledger.is_on_terms_of(catalog)
    and has_just(ledger, catalog.holds[..count])
    and every at, account in ledger.accounts {
      account.contested_won == 0
        and account.bill.units
          == cents_held(market.held[..count], market.buyers[at].id, account.month)
    }
}

proof fn can_restore(ledger: Ledger, catalog: Catalog, next: Size) {
  require next < catalog.holds.size and has_restored(ledger, catalog, next)

  spec hold = catalog.holds[next]
  claim Int(hold.buyer) < ledger.accounts.size
    and not ledger.accounts[Int(hold.buyer)].parcels.has(hold.slot)
  claim are_distinct(hold.parcel.books)
  claim every book in hold.parcel.books { ledger.is_free(book) and not book.is_contested }

  prove every earlier in 0..next {
    every a in catalog.holds[earlier].parcel.books {
      every b in hold.parcel.books { a.listing != b.listing and a.request != b.request }
    }
  }

  prove every sale: Sale {
    if ledger.has(sale) {
      any earlier in 0..next { catalog.holds[earlier].parcel.books.has(sale.book) }
    }
  }
}

proof fn restored_one_more(before: Ledger, after: Ledger, catalog: Catalog, next: Size) {
  require next < catalog.holds.size and has_restored(before, catalog, next)

  spec hold = catalog.holds[next]

  require after.accounts.size == before.accounts.size
  require every at, account in before.accounts {
    if at == Int(hold.buyer) {
      after.accounts[at].has_restored(account, hold.slot, hold.parcel)
    } else {
      identical(after.accounts[at], account)
    }
  }

  claim has_restored(after, catalog, next + 1)

  spec market = catalog.market
  can_restore(before, catalog, next)
  prove count_contested(hold.parcel.books) == 0
  prove every parcel in market.held { parcel.exact_total() >= 0 }
  prove every at, account in after.accounts {
    account.bill.units == cents_held(market.held[..next + 1], market.buyers[at].id, account.month)
  }

  prove every at, account in after.accounts {
    account.bill.units <= cents_held(market.held, market.buyers[at].id, account.month)
  }

  prove catalog.charges(hold.buyer, hold.slot, hold.parcel.postage)
  prove after.is_on_terms_of(catalog)
  prove has_just(after, catalog.holds[..next + 1])
}

proof fn held_sales_are_genuine(catalog: Catalog, demand: Demand, ledger: Ledger) {
  require has_just(ledger, catalog.holds)
  claim every sale: Sale {
    if ledger.has(sale) { is_genuine(catalog, demand, sale) }
  }

  prove every hold in catalog.holds {
    every book in hold.parcel.books {
      is_genuine(catalog, demand, Sale { buyer: hold.buyer, slot: hold.slot, book })
    }
  }
}

// So taking that copy back leaves each whole held parcel as it is.
proof fn holds_lack(settlement: Settlement, listing: ListingId) {
  require not settlement.is_held(listing)
  claim every hold in settlement.catalog.holds {
    if settlement.ledger.contains(hold.buyer, hold.slot, hold.parcel) { hold.parcel.lacks(listing) }
  }

  prove every hold in settlement.catalog.holds {
    if settlement.ledger.contains(hold.buyer, hold.slot, hold.parcel) {
      every book in hold.parcel.books {
        book.is_held and settlement.ledger.has(Sale { buyer: hold.buyer, slot: hold.slot, book })
      }
    }
  }
}
