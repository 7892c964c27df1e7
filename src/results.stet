// Turns the ledger back into the caller's ids, as the day's outcome and the next day's market.
part of settlement

pub fn Settlement.outcome(self) -> Outcome {
  // The spec's promises hold of the market that `settle` was given, whatever has been withdrawn.
  claim every market: Market {
    if @is_of(market) { promises.keeps_promises(market, result) }
  }

  // A copy that has been withdrawn isn't sent.
  claim every shipment in result.parcels() {
    every line in shipment.lines { not @has_withdrawn(line.listing) }
  }

  // A held parcel keeps all its books, unless one of those copies has been withdrawn. It keeps its
  // date too, unless it has to wait for its buyer.
  claim every market: Market {
    if @is_of(market) {
      every held in market.held {
        promises.is_kept(market, held, result.parcels())
          or any book in held.books { @has_withdrawn(book.listing.id) }
      }
    }
  }

  claim @is_shown_by(result.parcels())
  claim every shipment in result.parcels() {
    every line in shipment.lines {
      any sale: Sale { @is_line_of(sale, line) }
    }
  }

  claim @shows(@places(due: false), result.held)

  (due, later) = (@places(due: true), @places(due: false))
  outcome = Outcome {
    shipments: @shipments(due),
    held: @shipments(later),
    misses: @misses(),
    unsold: @unsold(),
  }

  proof shows_every_parcel(self, due, later, outcome)
  proof ledger_keeps_promises(self, outcome.parcels())
  proof ledger_keeps_holds(self, outcome.parcels())
  outcome
}

fn Settlement.unsold(self) -> List<Text> {
  var unsold = List<Text>()
  for id: ListingId, listing in @catalog.market.listings {
    if @is_unsold(id) { unsold.push(listing.id) }
  }

  unsold
}

// Where a parcel is in the ledger.
data Place { buyer: BuyerId, slot: Slot }

fn Settlement.parcel(self, place: Place) -> read Parcel {
  @ledger.account(place.buyer).parcels[place.slot]
}

fn Settlement.is_due(self, place: Place) -> Bool {
  @catalog.ships(place.buyer, place.slot) <= @date()
}

// The parcels that ship today, or else those that don't. They're by buyer, seller and then month.
fn Settlement.places(self, due: Bool) -> List<Place> {
  claim @are_places(result, due)

  var places = List<Place>()
  for buyer: BuyerId, _ in @catalog.market.buyers {
    invariant places.all_distinct(place => place)
    invariant every place: Place {
      places.has(place) == (@has_books(place) and Int(place.buyer) < Int(buyer))
    }

    places.append(@places_of(buyer))
  }

  places.filter(place => @is_due(place) == due)
}

fn Settlement.places_of(self, buyer: BuyerId) -> List<Place> {
  claim result.all_distinct(place => place)
  claim every place: Place {
    result.has(place) == (@has_books(place) and place.buyer == buyer)
  }

  parcels = @ledger.account(buyer).parcels
  slots = parcels.keys().filter(slot => not parcels[slot].books.is_empty())
  slots.sorted_by(slot => (slot.seller, slot.month)).map(slot => Place { buyer, slot })
}

fn Settlement.shipments(self, places: [Place]) -> List<Shipment> {
  proved require every place in places { @has_books(place) }
  claim @shows(places, result)

  places.map(place => @shipment(place))
}

fn Settlement.shipment(self, place: Place) -> Shipment {
  proved require @has_books(place)
  claim @is_shipment_of(place, result)

  (buyer, slot, parcel) = (place.buyer, place.slot, @parcel(place))
  shares = parcel.shares()
  lines = List.filled_by(parcel.books.size, at => Line {
    request: @catalog.request(parcel.books[at].request).id,
    listing: @catalog.listing(parcel.books[at].listing).id,
    price: parcel.books[at].price,
    postage_share: shares[at],
    sold: @catalog.date_sold(parcel.books[at]),
  })

  shipment = Shipment {
    buyer: @catalog.market.buyers[buyer].id,
    seller: @catalog.market.sellers[slot.seller].id,
    ships: @catalog.ships(buyer, slot),
    lines,
    postage: parcel.postage.total(parcel.books.size),
    total: parcel.total(),
  }

  prove every book in parcel.books { @ledger.has(Sale { buyer, slot, book }) }
  prove every at, line in shipment.lines {
    @is_line_of(Sale { buyer, slot, book: parcel.books[at] }, line)
  }

  prove every at, line in shipment.lines {
    promises.fills(
      shipment,
      line,
      @catalog.market.requests[parcel.books[at].request],
      @catalog.market.listings[parcel.books[at].listing],
    )
  }

  prove @ledger.accounts[Int(buyer)].rates(slot) == parcel.postage
  prove @catalog.charges(buyer, slot, parcel.postage)
  prove shipment.lines.map(line => line.postage_share) == shares
  prove shipment.lines.map(line => line.price.units) == parcel.books.map(book => book.price.units)
  prove promises.adds_up(shipment, parcel.postage)
  prove promises.repeats_nothing(shipment.lines)
  shipment
}

// What's left for the next day: the waiting requests, the unsold copies, the parcels that aren't
// due, and the buyers with all the parcels added to their spending. The caller sets the next date
// and adds what's new.
pub fn Settlement.leftovers(self) -> Market {
  // Each buyer has spent just what the outcome bills them, and nothing in its parcels comes back.
  claim if @outcome() returns outcome {
    every market: Market {
      if @is_of(market) { promises.carries_over(market, outcome, result) }
    }
  }

  // A copy that has been withdrawn isn't offered again.
  claim every listing in result.listings { not @has_withdrawn(listing.id) }

  var listings = List<Listing>(), requests = List<Request>()
  for id: ListingId, listing in @catalog.market.listings {
    invariant every kept in listings {
      any at: ListingId {
        @catalog.market.listings.get(Int(at)) == kept and @is_unsold(at)
      }
    }

    if @is_unsold(id) { listings.push(listing) }
  }

  for id: RequestId, request in @catalog.market.requests {
    invariant every kept in requests {
      any at: RequestId {
        @catalog.market.requests.get(Int(at)) == kept and @ledger.sale_to(at) is none
      }
    }

    if @ledger.sale_to(id) is none { requests.push(request) }
  }

  places = @places(due: false)
  held = @held_parcels(places)
  next = Market { ..@catalog.market, buyers: @billed_buyers(), listings, requests, held }
  prove every sale: Sale, line: Line {
    if @is_line_of(sale, line) { promises.is_left_out(line, next) }
  }

  prove if @outcome() returns outcome {
    promises.are_held_as(
      outcome.held, next.held, @catalog.market.listings, @catalog.market.requests,
    )
  }

  prove every market: Market, shipments: List<Shipment> {
    if @is_of(market)
        and promises.are_held_as(
          shipments, next.held, @catalog.market.listings, @catalog.market.requests,
        ) {
      promises.are_held_as(shipments, next.held, market.all_listings(), market.all_requests())
    }
  } by {
    reordering_keeps_held(shipments, next.held, @catalog.market, market)
  }

  next
}

fn Settlement.held_parcels(self, places: [Place]) -> List<HeldParcel> {
  proved require every place in places { @has_books(place) }
  claim every shipments: List<Shipment> {
    if @shows(places, shipments) {
      promises.are_held_as(shipments, result, @catalog.market.listings, @catalog.market.requests)
    }
  }

  places.map(place => @held_parcel(place))
}

fn Settlement.held_parcel(self, place: Place) -> HeldParcel {
  proved require @has_books(place)
  claim every shipment: Shipment {
    if @is_shipment_of(place, shipment) {
      promises.is_held_as(shipment, result, @catalog.market.listings, @catalog.market.requests)
    }
  }

  (buyer, slot, parcel) = (place.buyer, place.slot, @parcel(place))
  ships = @catalog.ships(buyer, slot)
  held = HeldParcel {
    buyer: @catalog.market.buyers[buyer].id,
    seller: @catalog.market.sellers[slot.seller].id,
    ships,
    postage: parcel.postage,
    books: parcel.books.map(book => HeldBook {
      listing: @catalog.listing(book.listing),
      request: @catalog.request(book.request),
      sold: @catalog.date_sold(book),
    }),
    paid_in: if ships.year_month() == slot.month { none } else { slot.month },
  }

  prove every book in parcel.books { @ledger.has(Sale { buyer, slot, book }) }
  prove held.books.map(book => book.listing.price.units)
    == parcel.books.map(book => book.price.units)
  prove held.exact_total() == parcel.exact_total()
  held
}

fn Settlement.billed_buyers(self) -> List<Buyer> {
  claim result.size == @catalog.market.buyers.size
  claim every at, buyer in @catalog.market.buyers {
    result[at].has_terms_of(buyer) and every month: time.YearMonth {
      result[at].cents_spent(month)
        == buyer.cents_spent(month) + cents_in(@ledger.accounts[at].parcels, month)
    }
  }

  // The catalog's buyers have had their held parcels refunded, so each is charged in full.
  var buyers = @catalog.market.buyers
  for at, edit buyer in buyers { charge(edit buyer, @ledger.accounts[at].parcels) }
  buyers
}

fn charge(edit buyer: Buyer, parcels: Map<Slot, Parcel>) {
  claim buyer.has_terms_of(old buyer)
  claim every month: time.YearMonth {
    buyer.cents_spent(month) == (old buyer).cents_spent(month) + cents_in(parcels, month)
  }

  for slot, parcel in parcels { buyer.spend(slot.month, parcel.total()) }
}
