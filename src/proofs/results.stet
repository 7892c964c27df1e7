// Why the outcome shows just the ledger's parcels, and so keeps the promises that the ledger does.
part of settlement

spec fn Settlement.parcel_at(self, place: Place) -> Parcel? {
  if Int(place.buyer) < @ledger.accounts.size {
    @ledger.accounts[Int(place.buyer)].parcels.get(place.slot)
  } else {
    none
  }
}

spec fn Settlement.has_books(self, place: Place) -> Bool {
  @parcel_at(place) is some(parcel) and parcel.books.size > 0
}

// Each parcel that has books is listed once.
spec fn Settlement.has_parcels_at(self, places: [Place]) -> Bool {
  places.all_distinct(place => place)
    and every place: Place { places.has(place) == @has_books(place) }
}

// The same, for just the parcels that are due, or just those that aren't.
spec fn Settlement.are_places(self, places: [Place], due: Bool) -> Bool {
  places.all_distinct(place => place) and every place: Place {
    places.has(place) == (@has_books(place) and @is_due(place) == due)
  }
}

spec fn Settlement.shows(self, places: [Place], shipments: [Shipment]) -> Bool {
  places.size == shipments.size
    and every at, place in places { @is_shipment_of(place, shipments[at]) }
}

// The shipment is that parcel, line by line.
spec fn Settlement.is_shipment_of(self, place: Place, shipment: Shipment) -> Bool {
  market = @catalog.market
  @parcel_at(place) is some(parcel)
    and @catalog.charges(place.buyer, place.slot, parcel.postage)
    and shipment.buyer == market.buyers[place.buyer].id
    and shipment.seller == market.sellers[place.slot.seller].id
    and shipment.ships == @catalog.ships(place.buyer, place.slot)
    and promises.month_of(shipment) == place.slot.month
    and (every line in shipment.lines { line.sold.year_month() == place.slot.month })
    and shipment.total.units == parcel.exact_total()
    and shipment.lines.size == parcel.books.size > 0
    and @has_lines_of(place, parcel, shipment)
}

spec fn Settlement.has_lines_of(self, place: Place, parcel: Parcel, shipment: Shipment) -> Bool {
  opaque
  promises.adds_up(shipment, parcel.postage)
    and promises.repeats_nothing(shipment.lines)
    and shipment.lines.size == parcel.books.size
    and every at, line in shipment.lines {
      @is_line_of(Sale { buyer: place.buyer, slot: place.slot, book: parcel.books[at] }, line)
        and promises.is_asked_for(
          @catalog.market.listings, @catalog.market.requests, shipment, line,
        )
    }
}

spec fn Settlement.is_line_of(self, sale: Sale, line: Line) -> Bool {
  market = @catalog.market
  @ledger.has(sale)
    and market.requests[sale.book.request].id == line.request
    and market.listings[sale.book.listing].id == line.listing
    and line.sold == @catalog.date_sold(sale.book)
}

// Each shipment is a different one of the ledger's parcels, none is left out, and they add up to
// the buyers' bills.
spec fn Settlement.is_shown_by(self, shipments: [Shipment]) -> Bool {
  promises.has_one_parcel_per_seller(shipments)
    and (every shipment in shipments {
      any place: Place { @is_shipment_of(place, shipment) }
    })
    and (every place: Place {
      if @has_books(place) {
        any shipment in shipments { @is_shipment_of(place, shipment) }
      }
    })
    and every at, buyer in @catalog.market.buyers {
      every month: time.YearMonth {
        promises.billed(shipments, buyer.id, month) == cents_in(@ledger.accounts[at].parcels, month)
      }
    }
}

proof fn shows_every_parcel(
  settlement: Settlement,
  due: [Place],
  later: [Place],
  outcome: Outcome,
) {
  require settlement.are_places(due, true) and settlement.are_places(later, false)
  require settlement.shows(due, outcome.shipments) and settlement.shows(later, outcome.held)
  claim settlement.is_shown_by(outcome.parcels())

  shows_all(settlement, due + later, outcome.parcels())
}

proof fn shows_all(settlement: Settlement, places: [Place], shipments: [Shipment]) {
  require settlement.has_parcels_at(places) and settlement.shows(places, shipments)
  claim settlement.is_shown_by(shipments)

  prove every at, buyer in settlement.catalog.market.buyers {
    every month: time.YearMonth {
      promises.billed(shipments, buyer.id, month)
        == cents_in(settlement.ledger.accounts[at].parcels, month)
    }
  } by {
    bills_agree(
      settlement,
      places,
      shipments,
      BuyerId.at(settlement.catalog.market.buyers, at),
      month,
    )
  }
}

spec fn cents_from(parcels: Map<Slot, Parcel>, slot: Slot, month: time.YearMonth) -> Int {
  if parcels.get(slot) is some(parcel) and slot.month == month { parcel.exact_total() } else { 0 }
}

proof fn bills_agree(
  settlement: Settlement,
  places: [Place],
  shipments: [Shipment],
  owner: BuyerId,
  month: time.YearMonth,
) {
  require settlement.has_parcels_at(places) and settlement.shows(places, shipments)
  require Int(owner) < settlement.catalog.market.buyers.size

  spec buyer = Int(owner)
  spec id = settlement.catalog.market.buyers[buyer].id
  spec parcels = settlement.ledger.accounts[buyer].parcels
  claim promises.billed(shipments, id, month) == cents_in(parcels, month)

  spec own = places.filter(place => Int(place.buyer) == buyer).map(place => place.slot)
  spec filled =
    parcels.keys().filter(slot => parcels.get(slot) is some(parcel) and parcel.books.size > 0)
  prove shipments.map(shipment => promises.cents_for(shipment, id, month))
    == places.map(place => if Int(place.buyer) == buyer {
      cents_from(parcels, place.slot, month)
    } else {
      0
    })

  prove promises.billed(shipments, id, month) == own.sum(slot => cents_from(parcels, slot, month))
  prove own.all_distinct(slot => slot) and filled.all_distinct(slot => slot)
  prove every place in places {
    if Int(place.buyer) == buyer {
      settlement.has_books(place) and parcels.keys().has(place.slot) and filled.has(place.slot)
    }
  }

  prove every slot in filled { places.has(Place { buyer: owner, slot }) }
  same_slots(own, filled)
  prove filled.sum(slot => cents_from(parcels, slot, month))
    == parcels.keys().sum(slot => cents_from(parcels, slot, month))
  prove parcels.keys().map(slot => cents_from(parcels, slot, month))
    == parcels.entry_list()
      .map(entry => if entry.key.month == month { entry.value.exact_total() } else { 0 })
}

proof fn ledger_keeps_promises(settlement: Settlement, shipments: [Shipment]) {
  require settlement.is_shown_by(shipments)
  claim promises.sells_nothing_twice(shipments)
  claim every shipment in shipments {
    every line in shipment.lines {
      any sale: Sale { settlement.is_line_of(sale, line) }
    }
  }

  claim every market: Market {
    if settlement.is_of(market) {
      promises.has_distinct_ids(market)
        and promises.keeps_budgets(market, shipments)
        and every shipment in shipments { promises.is_fair(market, shipment) }
    }
  }

  prove every a: Place, b: Place, one: Shipment, other: Shipment {
    if a != b and settlement.is_shipment_of(a, one) and settlement.is_shipment_of(b, other) {
      promises.share_nothing(one, other)
    }
  } by {
    parcels_share_nothing(settlement, a, b, one, other)
  }

  prove every market: Market, place: Place, shipment: Shipment {
    if settlement.is_of(market) and settlement.is_shipment_of(place, shipment) {
      promises.is_fair(market, shipment)
    }
  } by {
    parcel_is_fair(settlement, market, place, shipment)
  }
}

proof fn parcels_share_nothing(
  settlement: Settlement,
  a: Place,
  b: Place,
  one: Shipment,
  other: Shipment,
) {
  require a != b and settlement.is_shipment_of(a, one) and settlement.is_shipment_of(b, other)
  claim promises.share_nothing(one, other)
}

proof fn parcel_is_fair(settlement: Settlement, market: Market, place: Place, shipment: Shipment) {
  require settlement.is_of(market) and settlement.is_shipment_of(place, shipment)
  claim promises.is_fair(market, shipment)

  spec catalog = settlement.catalog
  prove every at, held in market.held {
    promises.continues(shipment, held)
      == (catalog.holds[at].buyer == place.buyer and catalog.holds[at].slot == place.slot)
  }

  prove promises.is_on_terms(market, shipment)
}

proof fn ledger_keeps_holds(settlement: Settlement, shipments: [Shipment]) {
  require settlement.is_shown_by(shipments)
  claim every held in settlement.catalog.market.held {
    promises.is_kept(settlement.catalog.market, held, shipments)
      or any book in held.books { settlement.has_withdrawn(book.listing.id) }
  }

  prove every at, hold in settlement.catalog.holds {
    if settlement.ledger.contains(hold.buyer, hold.slot, hold.parcel) {
      promises.is_kept(settlement.catalog.market, settlement.catalog.market.held[at], shipments)
    }
  } by {
    hold_is_shown(settlement, shipments, at)
  }
}

proof fn hold_is_shown(settlement: Settlement, shipments: [Shipment], at: Int) {
  require settlement.is_shown_by(shipments) and 0 <= at < settlement.catalog.holds.size

  spec hold = settlement.catalog.holds[at]
  spec held = settlement.catalog.market.held[at]

  require settlement.ledger.contains(hold.buyer, hold.slot, hold.parcel)

  claim promises.is_kept(settlement.catalog.market, held, shipments)

  spec place = Place { buyer: hold.buyer, slot: hold.slot }
  prove settlement.has_books(place)
  prove every shipment in shipments {
    if settlement.is_shipment_of(place, shipment) {
      every book in hold.parcel.books {
        any line in shipment.lines {
          settlement.is_line_of(Sale { buyer: hold.buyer, slot: hold.slot, book }, line)
        }
      }
    }
  } by {
    lists_every_book(settlement, place, shipment)
  }

  prove every shipment in shipments {
    if settlement.is_shipment_of(place, shipment) {
      promises.continues(shipment, held)
        and promises.is_dated(settlement.catalog.market, shipment, held.ships)
        and every book in held.books {
          any line in shipment.lines {
            line.listing == book.listing.id and line.request == book.request.id
          }
        }
    }
  }
}

proof fn lists_every_book(settlement: Settlement, place: Place, shipment: Shipment) {
  require settlement.is_shipment_of(place, shipment)

  spec books = settlement.parcel(place).books
  claim every book in books {
    any line in shipment.lines {
      settlement.is_line_of(Sale { buyer: place.buyer, slot: place.slot, book }, line)
    }
  }
}

proof fn same_slots(a: [Slot], b: [Slot]) {
  require a.all_distinct(slot => slot) and b.all_distinct(slot => slot)
  require (every slot in a { b.has(slot) }) and every slot in b { a.has(slot) }
  claim is_permutation(a, b)
}

proof fn reordering_keeps_held(
  shipments: [Shipment],
  held: [HeldParcel],
  market: Market,
  given: Market,
) {
  require market.is_unpacking_of(given)
  require promises.are_held_as(shipments, held, market.listings, market.requests)
  claim promises.are_held_as(shipments, held, given.all_listings(), given.all_requests())
}
