// Turns the ledger back into the caller's ids, as the day's outcome and the next day's market.
part of settlement

pub fn Settlement.outcome(self) -> Outcome {
  // The spec's promises hold of the market that `settle` was given, whatever has been withdrawn.
  claim every market: Market {
    if @is_of(market) { promises.keeps_promises(market, result) }
  }

  // A copy that has been withdrawn isn't sent.
  claim every shipment in result.parcels() {
    every line in shipment.lines { not @has_withdrawn(line.listing) }
  }

  claim @is_shown_by(result.parcels())

  var shipments = @shipments()
  held = shipments.filter(parcel => not @is_due(parcel.ships))
  shipments.retain(parcel => @is_due(parcel.ships))
  proof ledger_keeps_promises(self, shipments + held)
  var unsold = List<Text>()
  for id: ListingId, listing in @catalog.market.listings {
    if @is_unsold(id) { unsold.push(listing.id) }
  }

  Outcome { shipments, held, misses: @misses(), unsold }
}

fn Settlement.is_due(self, ships: time.Date) -> Bool { ships <= @date() }

proof fn ledger_keeps_promises(settlement: Settlement, shipments: [Shipment]) {
  require settlement.is_shown_by(shipments)
  claim promises.sells_nothing_twice(shipments)
  claim promises.keeps_budgets(settlement.catalog.market, shipments)
  claim every market: Market {
    if settlement.is_of(market) {
      market.has_distinct_ids()
        and every shipment in shipments { promises.is_fair(market, shipment) }
    }
  }
}

// Each shipment is a different one of the ledger's parcels, and they add up to the buyers' bills.
spec fn Settlement.is_shown_by(self, shipments: [Shipment]) -> Bool {
  promises.has_one_parcel_per_seller(shipments)
    and (every shipment in shipments { @is_sent(shipment) })
    and every at, buyer in @catalog.market.buyers {
      promises.billed(shipments, buyer.id) == @ledger.accounts[at].bill.units
    }
}

// The shipment is fair, and each of its lines is a different one of the ledger's sales.
spec fn Settlement.is_sent(self, shipment: Shipment) -> Bool {
  opaque
  promises.is_fair(@catalog.market, shipment)
    and promises.repeats_nothing(shipment.lines)
    and every line in shipment.lines {
      any sale: Sale { @is_line_of(sale, shipment, line) }
    }
}

spec fn Settlement.is_line_of(self, sale: Sale, shipment: Shipment, line: Line) -> Bool {
  market = @catalog.market
  @ledger.has(sale)
    and market.requests[sale.book.request].id == line.request
    and market.listings[sale.book.listing].id == line.listing
    and market.buyers[sale.buyer].id == shipment.buyer
    and market.sellers[sale.slot.seller].id == shipment.seller
}

fn Settlement.shipments(self) -> List<Shipment> {
  claim @is_shown_by(result)

  var shipments = List<Shipment>()
  for buyer: BuyerId, _ in @catalog.market.buyers {
    invariant promises.has_one_parcel_per_seller(shipments)
    invariant every shipment in shipments { @is_sent(shipment) }
    invariant every at, other in @catalog.market.buyers {
      if at < Int(buyer) {
        promises.billed(shipments, other.id) == @ledger.accounts[at].bill.units
      } else {
        every shipment in shipments { shipment.buyer != other.id }
      }
    }

    shipments.append(@shipments_to(buyer))
  }

  shipments
}

fn Settlement.shipments_to(self, buyer: BuyerId) -> List<Shipment> {
  claim every shipment in result {
    @is_sent(shipment) and shipment.buyer == @catalog.market.buyers[buyer].id
  }

  claim promises.has_one_parcel_per_seller(result)
  claim result.sum(shipment => shipment.total.units) == @ledger.accounts[Int(buyer)].bill.units

  parcels = @ledger.account(buyer).parcels
  slots = slots_in_order(parcels)
  spec cents = parcels.values().sum(parcel => parcel.exact_total())
  prove parcels.keys().map(slot => cents_from(parcels, slot))
    == parcels.values().map(parcel => parcel.exact_total())
  prove parcels.keys().sum(slot => cents_from(parcels, slot)) == cents
  prove slots.sum(slot => cents_from(parcels, slot)) == cents
  var shipments = List<Shipment>()
  for at, slot in slots {
    invariant shipments.sum(shipment => shipment.total.units)
      == slots[..at].sum(done => cents_from(parcels, done))
    invariant every shipment in shipments {
      @is_sent(shipment) and shipment.buyer == @catalog.market.buyers[buyer].id
    }

    invariant every shipment in shipments {
      any done in slots[..at] {
        @catalog.market.sellers.get(Int(done.seller))?.id == shipment.seller
      }
    }

    invariant promises.has_one_parcel_per_seller(shipments)

    parcel = parcels[slot]
    if not parcel.books.is_empty() { shipments.push(@shipment(buyer, slot, parcel)) }
  }

  shipments
}

fn slots_in_order(parcels: Map<Slot, Parcel>) -> List<Slot> {
  parcels.keys().sorted_by(slot => (slot.seller, slot.month))
}

spec fn cents_from(parcels: Map<Slot, Parcel>, slot: Slot) -> Int {
  if parcels.get(slot) is some(parcel) { parcel.exact_total() } else { 0 }
}

fn Settlement.shipment(self, buyer: BuyerId, slot: Slot, parcel: Parcel) -> Shipment {
  proved require Int(buyer) < @ledger.accounts.size
  proved require @ledger.accounts[Int(buyer)].parcels.get(slot) == parcel and parcel.books.size > 0
  claim @is_sent(result) and result.total.units == parcel.exact_total()
  claim result.buyer == @catalog.market.buyers[buyer].id
  claim result.seller == @catalog.market.sellers[slot.seller].id

  shares = parcel.shares()
  lines = List.filled_by(parcel.books.size, at => Line {
    request: @catalog.request(parcel.books[at].request).id,
    listing: @catalog.listing(parcel.books[at].listing).id,
    price: parcel.books[at].price,
    postage_share: shares[at],
    sold: @catalog.date_sold(parcel.books[at]),
  })

  shipment = Shipment {
    buyer: @catalog.market.buyers[buyer].id,
    seller: @catalog.market.sellers[slot.seller].id,
    ships: @catalog.ships(buyer, slot),
    lines,
    postage: parcel.postage.total(parcel.books.size),
    total: parcel.total(),
  }

  prove every book in parcel.books { @ledger.has(Sale { buyer, slot, book }) }
  prove every at, line in shipment.lines {
    @is_line_of(Sale { buyer, slot, book: parcel.books[at] }, shipment, line)
  }

  prove every at, line in shipment.lines {
    promises.fills(
      shipment,
      line,
      @catalog.market.requests[parcel.books[at].request],
      @catalog.market.listings[parcel.books[at].listing],
    )
  }

  prove @ledger.accounts[Int(buyer)].rates(slot) == parcel.postage
  prove @catalog.charges(buyer, slot, parcel.postage)
  prove shipment.lines.map(line => line.postage_share) == shares
  prove shipment.lines.map(line => line.price.units) == parcel.books.map(book => book.price.units)
  prove promises.adds_up(shipment, parcel.postage)
  prove promises.is_fair(@catalog.market, shipment)
  prove promises.repeats_nothing(shipment.lines)
  shipment
}

// What's left for the next day: the waiting requests, the unsold copies, the parcels that aren't
// due, and the buyers with all the parcels added to their spending. The caller sets the next date
// and adds what's new.
pub fn Settlement.leftovers(self) -> Market {
  // Each buyer has spent just what the outcome bills them, and nothing in its parcels comes back.
  claim if @outcome() returns outcome {
    every market: Market {
      if @is_of(market) { promises.carries_over(market, outcome.parcels(), result) }
    }
  }

  // A copy that has been withdrawn isn't offered again.
  claim every listing in result.listings { not @has_withdrawn(listing.id) }

  var listings = List<Listing>(), requests = List<Request>()
  for id: ListingId, listing in @catalog.market.listings {
    invariant every kept in listings {
      any at: ListingId {
        @catalog.market.listings.get(Int(at)) == kept and @is_unsold(at)
      }
    }

    if @is_unsold(id) { listings.push(listing) }
  }

  for id: RequestId, request in @catalog.market.requests {
    invariant every kept in requests {
      any at: RequestId {
        @catalog.market.requests.get(Int(at)) == kept and @ledger.sale_to(at) is none
      }
    }

    if @ledger.sale_to(id) is none { requests.push(request) }
  }

  Market { ..@catalog.market, buyers: @billed_buyers(), listings, requests, held: @held_parcels() }
}

fn Settlement.held_parcels(self) -> List<HeldParcel> {
  var held = List<HeldParcel>()
  for buyer: BuyerId, _ in @catalog.market.buyers {
    parcels = @ledger.account(buyer).parcels
    for slot in slots_in_order(parcels) {
      if parcels[slot].books.is_empty() or @is_due(@catalog.ships(buyer, slot)) { continue }
      held.push(@held_parcel(buyer, slot, parcels[slot]))
    }
  }

  held
}

fn Settlement.held_parcel(self, buyer: BuyerId, slot: Slot, parcel: Parcel) -> HeldParcel {
  HeldParcel {
    buyer: @catalog.market.buyers[buyer].id,
    seller: @catalog.market.sellers[slot.seller].id,
    ships: @catalog.ships(buyer, slot),
    postage: parcel.postage,
    books: parcel.books.map(book => HeldBook {
      listing: @catalog.listing(book.listing),
      request: @catalog.request(book.request),
      sold: @catalog.date_sold(book),
    }),
  }
}

fn Settlement.billed_buyers(self) -> List<Buyer> {
  claim result.size == @catalog.market.buyers.size
  claim every at, buyer in @catalog.market.buyers {
    promises.has_paid(
      buyer,
      result[at],
      @catalog.market.date.year_month(),
      @ledger.accounts[at].bill.units,
    )
  }

  // The catalog's buyers have had their held parcels refunded, so each is charged in full.
  var buyers = @catalog.market.buyers
  for at, edit buyer in buyers {
    for slot, parcel in @ledger.accounts[at].parcels { buyer.spend(slot.month, parcel.total()) }
  }

  buyers
}
