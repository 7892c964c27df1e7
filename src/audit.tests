// Checks an outcome against the rules in NOTES.md, slowly and plainly. It sees only the market and
// the outcome, and calls none of the library's code.
import bitset { BitSet }
import time
import ./market { HeldBook, HeldParcel, Listing, Market, Request }
import ./money { Amount }
import ./outcome { Line, Miss, Outcome, Reason, Shipment }
import ./postage { Postage }

pub data Audit {
  market: Market,  // Without the held books that have been released, as `withdraw` explains.
  outcome: Outcome,
  withdrawn: List<Text> = [],
  earlier: List<Market> = [],  // The market before each release.
}

fn Audit.given(self) -> read Market { @earlier.first() else @market }

fn held_books(market: Market) -> List<HeldBook> { market.held.flat_map(parcel => parcel.books) }

fn Audit.request(self, id: Str) -> Request {
  if @market.requests.first_where(request => request.id == id) is some(found) { return found }
  (held_books(@market).first_where(it => it.request.id == id) else panic("no such request")).request
}

fn Audit.listing(self, id: Str) -> Listing {
  if @market.listings.first_where(listing => listing.id == id) is some(found) { return found }
  (held_books(@given()).first_where(it => it.listing.id == id)
    else panic("no such listing")).listing
}

fn Audit.is_held(self, line: Line) -> Bool {
  @market.held.any(parcel => parcel.books.any(book => book.listing.id == line.listing))
}

// The held copy that was withdrawn from this request, if it never went back on sale.
fn Audit.withdrawn_from(self, request: Request) -> Text? {
  id = (try held_books(@given()).first_where(it => it.request == request)).listing.id
  if @market.listings.any(it => it.id == id) { none } else { id }
}

fn in_same_month(a: time.Date, b: time.Date) -> Bool { (a.year, a.month) == (b.year, b.month) }

// A parcel belongs to the month that its books were sold in, whenever it ships.
pub fn month_sold(shipment: Shipment) -> time.YearMonth { shipment.lines[0].sold.year_month() }

// This doesn't go by the books, since a withdrawal may have taken them all.
fn month_paid(held: HeldParcel) -> time.YearMonth { held.paid_in else held.ships.year_month() }

fn Audit.month(self) -> time.YearMonth { @market.date.year_month() }

// The parcel that was held for the buyer by this seller, for that month.
fn Audit.hold(self, buyer: Str, seller: Str, month: time.YearMonth) -> read HeldParcel? {
  @market.held.first_where(
    it => it.buyer == buyer and it.seller == seller and month_paid(it) == month
  )
}

// How many held books a purchase from this seller would join.
fn Audit.held_size(self, buyer: Str, seller: Str) -> Int {
  if @hold(buyer, seller, @month()) is some(held) { held.books.size } else { 0 }
}

fn Audit.rates(self, buyer: Str, seller: Str, month: time.YearMonth) -> Postage {
  if @hold(buyer, seller, month) is some(held) { return held.postage }
  (@market.sellers.first_where(it => it.id == seller) else panic("no such seller")).postage
}

// The day that the buyer is back, if that's still to come.
fn Audit.away_until(self, buyer: Str) -> time.Date? {
  back_on = try @market.buyers.first_where(it => it.id == buyer)?.back_on
  if back_on <= @market.date { none } else { back_on }
}

fn Audit.date_for(self, shipment: Shipment) -> time.Date {
  usual = @usual_date(shipment)
  max(usual, @away_until(shipment.buyer) else usual)
}

fn Audit.usual_date(self, shipment: Shipment) -> time.Date {
  if @hold(shipment.buyer, shipment.seller, month_sold(shipment)) is some(held) {
    return held.ships
  }

  buyer = @market.buyers.first_where(it => it.id == shipment.buyer) else panic("no such buyer")
  seller = @market.sellers.first_where(it => it.id == shipment.seller) else panic("no such seller")
  last = @market.date.plus_days(min(buyer.hold_days, seller.hold_days)) else panic("too late")
  if in_same_month(last, @market.date) { last } else { @market.date.year_month().last_day() }
}

// All amounts here are in cents.
fn postage_at(rates: Postage, books: Int) -> Int {
  if books == 0 {
    0
  } else {
    rates.first_book.units + rates.each_further.units * (books - 1)
  }
}

fn total_of(parcel: HeldParcel) -> Int {
  parcel.books.sum(it => it.listing.price.units) + postage_at(parcel.postage, parcel.books.size)
}

fn Audit.postage(self, buyer: Str, seller: Str, books: Int) -> Int {
  postage_at(@rates(buyer, seller, @month()), books)
}

fn Audit.cost(self, buyer: Str, listing: Listing, books: Int) -> Int {
  listing.price.units + @postage(buyer, listing.seller, books).ceil_div(books)
}

fn unspent(market: Market, id: Str) -> Int {
  buyer = market.buyers.first_where(it => it.id == id) else panic("no such buyer")
  buyer.monthly_budget.units - (buyer.spent.get(market.date.year_month()) else 0).units
}

// It's negative for a buyer who has lowered their budget below their spending.
fn Audit.unspent_after(self, buyer: Str) -> Int {
  unspent(@market, buyer)
    + @market.held.sum(it => if it.buyer == buyer and month_paid(it) == @month() {
      total_of(it)
    } else {
      0
    })
    - @sum_open(buyer, it => it.total.units)
}

fn Audit.budget_left(self, buyer: Str) -> Int { max(@unspent_after(buyer), 0) }

fn Audit.parcels(self) -> List<Shipment> { @outcome.shipments + @outcome.held }

// Adds something up over the buyer's parcels for this month.
fn Audit.sum_open(self, buyer: Str, f: fn(Shipment) -> Int) -> Int {
  [@outcome.shipments[..], @outcome.held[..]].sum(parcels => {
    parcels.sum(it => if it.buyer == buyer and month_sold(it) == @month() { f(it) } else { 0 })
  })
}

fn Audit.parcel_size(self, buyer: Str, seller: Str) -> Int {
  @sum_open(buyer, it => if it.seller == seller { it.lines.size } else { 0 })
}

fn Audit.winner(self, listing: Str) -> Request? {
  for parcels in [@outcome.shipments[..], @outcome.held[..]] {
    for parcel in parcels {
      if parcel.lines.first_where(it => it.listing == listing) is some(line) {
        return @request(line.request)
      }
    }
  }

  none
}

fn Audit.is_older(self, a: Request, b: Request) -> Bool {
  (a.placed, @market.requests.find(a) else 0) < (b.placed, @market.requests.find(b) else 0)
}

fn suits(request: Request, listing: Listing) -> Bool {
  request.editions.has(listing.edition) and Int(listing.condition) >= Int(request.lowest_condition)
}

fn Audit.is_rival(self, request: Request, listing: Listing) -> Bool {
  if not suits(request, listing) { return false }

  largest_parcel = @held_size(request.buyer, listing.seller) + @market.requests.count(
    other => other.buyer == request.buyer
      and @market.listings.any(it => it.seller == listing.seller and suits(other, it))
  )
  @fits(request, listing, largest_parcel) and @was_within_budget(request.buyer, listing)
}

// Whether the budget covered the copy at the start of the day.
fn Audit.was_within_budget(self, buyer: Str, listing: Listing) -> Bool {
  held = @held_size(buyer, listing.seller)
  postage = @postage(buyer, listing.seller, held + 1) - @postage(buyer, listing.seller, held)
  listing.price.units + postage <= max(unspent(@market, buyer), 0)
}

// It's decided when the copy goes on sale.
fn Audit.is_contested(self, listing: Listing) -> Bool {
  if @earlier.first_where(it => it.listings.has(listing)) is some(market) {
    return Audit { market, outcome: @outcome }.is_contested(listing)
  }

  rivals = @market.requests.filter(request => @is_rival(request, listing))
  rivals.any(rival => rival.buyer != rivals[0].buyer) and not rivals.all(rival => {
    @has_plenty(@market.listings.filter(it => @can_afford_alone(rival, it)), rivals.size)
      or (not @can_afford_alone(rival, listing)
        and @has_plenty(@market.listings.filter(it => @is_rival(rival, it)), rivals.size))
  })
}

fn Audit.has_plenty(self, choices: [Listing], rivals: Int) -> Bool {
  choices.size >= rivals and @has_enough_to_go_around(choices)
}

fn Audit.has_enough_to_go_around(self, choices: [Listing]) -> Bool {
  least_wanted_first = choices.sorted_by(it => @count_rivals([it]))
  for n in 1..=choices.size {
    if @count_rivals(least_wanted_first[..n]) <= n { return true }
  }

  false
}

fn Audit.count_rivals(self, listings: [Listing]) -> Int {
  @market.requests.count(request => listings.any(it => @is_rival(request, it)))
}

fn Audit.contested_left(self, buyer: Str) -> Int {
  @market.contested_limit - @sum_open(buyer, it => {
    it.lines.count(line => @counts(@request(line.request), @listing(line.listing)))
  })
}

fn Audit.was_held_for(self, request: Request, listing: Listing) -> Bool {
  @given().held.any(
    parcel => parcel.books.any(it => it.request.id == request.id and it.listing.id == listing.id)
  )
}

// Whether the copy would count toward the contested limit, if this request had it.
fn Audit.counts(self, request: Request, listing: Listing) -> Bool {
  not @was_held_for(request, listing) and @is_contested(listing)
}

// What these copies, all from one seller, would add to the buyer's bill.
fn Audit.added_cost(self, buyer: Str, books: [Listing]) -> Int {
  seller = books[0].seller
  size = @parcel_size(buyer, seller)
  books.sum(it => it.price.units)
    + @postage(buyer, seller, size + books.size)
    - @postage(buyer, seller, size)
}

// Whether one buyer's requests could add these copies, all from one seller, to what they've won.
fn Audit.could_add(self, pairs: [(Request, Listing)]) -> Bool {
  (buyer, seller) = (pairs[0].0.buyer, pairs[0].1.seller)
  size = @parcel_size(buyer, seller)
  pairs.all(
    ((request, it)) => suits(request, it)
      and @cost(buyer, it, size + pairs.size) <= request.top_price.units
  )
    and @added_cost(buyer, pairs.map(((_, it)) => it)) <= @budget_left(buyer)
    and pairs.count(((request, it)) => @counts(request, it)) <= @contested_left(buyer)
}

// Rules 1 to 5, 8, 10 and 11.
pub fn Audit.expect_safe(self) {
  (lines, given) = (@parcels().flat_map(shipment => shipment.lines), @given())
  expect (lines.map(it => it.listing) + @outcome.unsold + @withdrawn).sorted()
    == (given.listings + held_books(given).map(it => it.listing)).map(it => it.id).sorted()
  expect (lines.map(it => it.request) + @outcome.misses.map(it => it.request)).sorted()
    == (given.requests + held_books(given).map(it => it.request)).map(it => it.id).sorted()

  expect Set.of(@parcels().map(it => (it.buyer, it.seller, month_sold(it)))).size == @parcels().size
  for shipment in @parcels() {
    postage =
      postage_at(@rates(shipment.buyer, shipment.seller, month_sold(shipment)), shipment.lines.size)
    expect shipment.lines.size > 0
    expect shipment.postage.units == postage == shipment.lines.sum(it => it.postage_share.units)
    expect shipment.total.units == postage + shipment.lines.sum(it => it.price.units)
    for line in shipment.lines {
      (request, listing) = (@request(line.request), @listing(line.listing))
      expect request.buyer == shipment.buyer and listing.seller == shipment.seller
      expect suits(request, listing) and line.price == listing.price
      expect line.price + line.postage_share <= request.top_price
    }
  }

  for buyer in @market.buyers {
    expect @unspent_after(buyer.id) >= min(unspent(given, buyer.id), 0)
    expect @contested_left(buyer.id) >= 0
  }

  @expect_dates_kept()
}

// Each parcel ships when it's due. Its held books come first, and only this month's takes others.
fn Audit.expect_dates_kept(self) {
  expect @outcome.shipments.all(it => it.ships <= @market.date and @away_until(it.buyer) is none)
  expect @outcome.held.all(it => it.ships > @market.date)
  for shipment in @parcels() {
    expect shipment.ships == @date_for(shipment)
    expect shipment.lines.map(it => it.sold).is_sorted()
    expect shipment.lines.map(it => -it.postage_share.units).is_sorted()
    expect shipment.lines.all(line => {
      line.sold.year_month() == month_sold(shipment)
        and (@is_held(line) or line.sold == @market.date)
    })
  }

  for held in @market.held {
    ships = max(held.ships, @away_until(held.buyer) else held.ships)
    lines = @parcels().filter(it => it.ships == ships).flat_map(it => it.lines)
    for book in held.books {
      expect lines.any(
        it => (it.listing, it.request, it.sold) == (book.listing.id, book.request.id, book.sold)
      )
    }
  }
}

// Rule 5 as a buyer who missed would put it, whatever is marked as contested: nobody wins more than
// the limit of the copies that other buyers went without.
pub fn Audit.expect_rare_copies_shared(self) {
  left_with_nothing = @outcome.misses.map(miss => @request(miss.request)).filter(request => {
    not @outcome.unsold.any(id => @can_afford_alone(request, @listing(id)))
  })

  for buyer in @market.buyers {
    won = @market.listings.filter(it => @winner(it.id)?.buyer == buyer.id)
    others = left_with_nothing.filter(request => request.buyer != buyer.id)
    expect won.count(it => others.any(other => @can_afford_alone(other, it)))
      <= @market.contested_limit
  }
}

// Whether the request could have bought the copy by itself at the start of the day.
fn Audit.can_afford_alone(self, request: Request, listing: Listing) -> Bool {
  @fits_alone(request, listing) and @was_within_budget(request.buyer, listing)
}

fn Audit.fits_alone(self, request: Request, listing: Listing) -> Bool {
  @fits(request, listing, @held_size(request.buyer, listing.seller) + 1)
}

// Rule 6.
pub fn Audit.expect_served_by_age(self) {
  for miss in @outcome.misses {
    request = @request(miss.request)
    for listing in @market.listings {
      winner = @winner(listing.id) else continue
      if winner.buyer == request.buyer or @is_older(winner, request) { continue }
      expect not @fits_alone(request, listing) or not @could_add([(request, listing)])
    }
  }
}

// Rule 6, among one buyer's requests: none could be filled by giving up some of their newer ones'
// books, whichever those are, while all that stay are within their top prices.
pub fn Audit.expect_own_requests_served_by_age(self) {
  for miss in @outcome.misses {
    request = @request(miss.request)
    copies = @market.listings.filter(it => @fits_alone(request, it))
    if copies.is_empty() { continue }
    newer = @parcels()
      .filter(it => it.buyer == request.buyer)
      .flat_map(it => it.lines)
      .filter(line => not @is_held(line) and @is_older(request, @request(line.request)))
    for bits in 0..1 << newer.size {
      rest = @without(BitSet.of_words([u64(bits)]).list().map(at => newer[at].listing))
      expect not copies.any(it => {
        rest.is_open_to(request, it)
          and rest.would_stand_with(request.buyer, it)
          and rest.could_add([(request, it)])
      })
    }
  }
}

// As if these copies, which aren't held, hadn't been sold.
fn Audit.without(self, ids: [Text]) -> Audit {
  var shipments = @parcels()
  for edit shipment in shipments {
    if not shipment.lines.any(line => ids.has(line.listing)) { continue }
    shipment.lines.retain(line => not ids.has(line.listing))
    shipment.total = Amount.units(
      shipment.lines.sum(it => it.price.units)
        + @postage(shipment.buyer, shipment.seller, shipment.lines.size)
    )
  }

  shipments.retain(it => not it.lines.is_empty())
  Audit { ..self, outcome: Outcome { ..@outcome, shipments, held: [] } }
}

// Whether the buyer's books for this month would be within their top prices, with this copy too.
fn Audit.would_stand_with(self, buyer: Str, listing: Listing) -> Bool {
  @parcels().filter(it => it.buyer == buyer and month_sold(it) == @month()).all(parcel => {
    size = parcel.lines.size + if parcel.seller == listing.seller { 1 } else { 0 }
    parcel.lines.all(it => @fits(@request(it.request), @listing(it.listing), size))
  })
}

// No request that missed could have had an unsold copy, by itself or with one companion.
pub fn Audit.expect_nothing_wasted(self) {
  var pairs = List<(Request, Listing)>()
  for miss in @outcome.misses {
    for id in @outcome.unsold { pairs.push((@request(miss.request), @listing(id))) }
  }

  pairs.retain(((request, listing)) => suits(request, listing))
  for a in pairs {
    expect not @could_add([a])
    for b in pairs {
      if a.0.buyer != b.0.buyer or a.1.seller != b.1.seller or a.0 == b.0 or a.1 == b.1 { continue }
      expect not @could_add([a, b])
    }
  }
}

// No filled request could lower its buyer's bill by swapping to an unsold copy, unless it has
// swapped to that one before. An outcome doesn't show those, so `made` has their requests and
// copies.
pub fn Audit.expect_no_cheaper_swap(self, made: [(Text, Text)]) {
  for shipment in @parcels() {
    for line in shipment.lines.filter(it => not @is_held(it)) {
      for id in @outcome.unsold {
        expect not @is_good_swap(shipment, line, @listing(id)) or made.has((line.request, id))
      }
    }
  }
}

fn Audit.is_good_swap(self, from: Shipment, line: Line, wanted: Listing) -> Bool {
  (request, held, size) = (@request(line.request), @listing(line.listing), from.lines.size)
  is_same_parcel = wanted.seller == from.seller
  new_size = if is_same_parcel { size } else { @parcel_size(from.buyer, wanted.seller) + 1 }
  if not @fits(request, wanted, new_size) { return false }

  saved = held.price.units
    + @postage(from.buyer, from.seller, size)
    - @postage(from.buyer, from.seller, size - 1)
  added = wanted.price.units
    + @postage(from.buyer, wanted.seller, new_size)
    - @postage(from.buyer, wanted.seller, new_size - 1)
  rest_fit = is_same_parcel or from.lines.all(other => {
    other == line or @fits(@request(other.request), @listing(other.listing), size - 1)
  })

  added < saved
    and rest_fit
    and (@counts(request, held) or not @counts(request, wanted) or @contested_left(from.buyer) > 0)
}

// The books that stay in a parcel once the withdrawn copies have left it.
fn Audit.survivors(self, shipment: Shipment) -> List<Line> {
  rates = @rates(shipment.buyer, shipment.seller, month_sold(shipment))
  var kept = shipment.lines.filter(line => not @withdrawn.has(line.listing))
  for _ in shipment.lines {
    size = kept.size
    kept.retain(line => {
      line.price.units + postage_at(rates, size).ceil_div(size)
        <= @request(line.request).top_price.units
    })
  }

  kept
}

// Moves on to the outcome after a withdrawal. The market becomes the one that would have been given
// if the held books that this releases had never been sold, except that an emptied parcel stays.
pub fn Audit.withdraw(edit self, ids: [Text], take outcome: Outcome) {
  @withdrawn.extend(ids)
  kept = @parcels().flat_map(shipment => @survivors(shipment)).map(line => line.listing)
  @outcome = outcome
  if held_books(@market).all(book => kept.has(book.listing.id)) { return }

  @earlier.push(@market)
  for edit parcel in @market.held {
    before = total_of(parcel)
    parcel.books.retain(book => kept.has(book.listing.id))
    edit buyer = @market.buyers.first_where(it => it.id == parcel.buyer) else panic("no such buyer")
    buyer.spent.get_or_insert(month_paid(parcel), 0) -= Amount.units(before - total_of(parcel))
  }

  released = held_books(@given()).filter(book => not held_books(@market).has(book))
  relisted = released
    .map(it => it.listing)
    .filter(it => @market.listings.has(it) or not @withdrawn.has(it.id))
  @market.listings = relisted + @given().listings
  @market.requests = released.map(it => it.request) + @given().requests
}

// A withdrawal takes a book from nobody else, unless it would go over its top price in what's left
// of its parcel.
pub fn Audit.expect_kept(self, before: Outcome) {
  for shipment in before.shipments + before.held {
    for line in @survivors(shipment) { expect @winner(line.listing) == @request(line.request) }

    // Whoever had a book is never told simply that the price or the condition was wrong.
    for miss in @outcome.misses.filter(
      it => shipment.lines.any(line => line.request == it.request)
    ) {
      expect standing_of(miss.reason) < ranked(:price)
    }
  }
}

// Rule 7. It isn't enough for a reason to state a fact: nothing else may be blamed for a copy that
// was too dear anyway, and no other copy may have come closer.
pub fn Audit.expect_true_reasons(self) {
  for miss in @outcome.misses {
    expect @is_true(miss)
    request = @request(miss.request)
    expect @withdrawn_from(request) is none or standing_of(miss.reason) <= ranked(:withdrawn)
    for listing in @market.listings.filter(it => request.editions.has(it.edition)) {
      expect standing_of(miss.reason) <= @standing(request, listing)
      for standing in @pair_standings(request, listing) {
        expect standing_of(miss.reason) <= standing
      }
    }
  }
}

// The kinds of miss, closest first, as NOTES.md orders them.
type Kind =
  | limit
  | budget
  | lost_book
  | withdrawn
  | older
  | newer
  | own
  | price
  | condition
  | unlisted

// A kind's position, and then what breaks a tie. Lower is closer.
type Standing = (Int, Int)

fn ranked(kind: Kind, tie: Int = 0) -> Standing { (Int(kind), tie) }

fn standing_of(reason: Reason) -> Standing {
  match reason {
    :contested_limit(_) => ranked(:limit)
    :over_budget(it) => ranked(:budget, it.added_cost.units)
    :parcel_lost_book(_) => ranked(:lost_book)
    :withdrawn(_) => ranked(:withdrawn)
    :went_to_older(_) => ranked(:older)
    :went_to_newer(_) => ranked(:newer)
    :went_to_own_request(_) => ranked(:own)
    :over_top_price(it) => ranked(:price, it.cost.units)
    :condition_too_low(it) => ranked(:condition, -Int(it.condition))
    :not_listed => ranked(:unlisted)
  }
}

// How close a waiting request came to buying one copy by itself.
fn Audit.standing(self, request: Request, listing: Listing) -> Standing {
  if not suits(request, listing) { return ranked(:condition, -Int(listing.condition)) }

  size = @size_with(request, listing)
  too_dear = ranked(:price, @cost(request.buyer, listing, size))
  is_own = @winner(listing.id)?.buyer == request.buyer
  if not is_own and not @is_open_to(request, listing) {
    if not @is_within_reach(request, listing) { return too_dear }
    return ranked(if @withdrawn.has(listing.id) { :withdrawn } else { :older })
  }

  if not @fits(request, listing, size) { return too_dear }
  if is_own { ranked(:own) } else { @purchase_standing([(request, listing)]) }
}

// How close it came to buying an unsold copy together with one other waiting request.
fn Audit.pair_standings(self, request: Request, listing: Listing) -> List<Standing> {
  size = @parcel_size(request.buyer, listing.seller) + 2
  if not @outcome.unsold.has(listing.id) or not @fits(request, listing, size) { return [] }

  partners = @outcome.unsold
    .map(id => @listing(id))
    .filter(it => it != listing and it.seller == listing.seller)
  @waiting_with(request).flat_map(other => {
    partners
      .filter(it => @fits(other, it, size))
      .map(it => @purchase_standing([(request, listing), (other, it)]))
  })
}

// Takes one buyer's requests, with copies that are within their top prices.
fn Audit.purchase_standing(self, pairs: [(Request, Listing)]) -> Standing {
  buyer = pairs[0].0.buyer
  added_cost = @added_cost(buyer, pairs.map(((_, it)) => it))
  if added_cost > @budget_left(buyer) { return ranked(:budget, added_cost) }
  contested = pairs.count(((request, it)) => @counts(request, it))
  ranked(if contested > @contested_left(buyer) { :limit } else { :newer })
}

// The same buyer's other requests that weren't filled.
fn Audit.waiting_with(self, request: Request) -> List<Request> {
  @outcome.misses
    .filter(miss => miss.buyer == request.buyer and miss.request != request.id)
    .map(miss => @request(miss.request))
}

fn copy_named(reason: Reason) -> Text? {
  match reason {
    :not_listed => none
    :condition_too_low(it) => it.listing
    :over_top_price(it) => it.listing
    :parcel_lost_book(it) => it.listing
    :over_budget(it) => it.listing
    :went_to_own_request(it) => it.listing
    :withdrawn(it) | :contested_limit(it) | :went_to_older(it) | :went_to_newer(it) => it.listing
  }
}

fn Audit.is_true(self, miss: Miss) -> Bool {
  request = @request(miss.request)
  copies = @market.listings.filter(listing => request.editions.has(listing.edition))
  if miss.buyer != request.buyer { return false }
  if copy_named(miss.reason) is some(id) and not copies.any(it => it.id == id) {
    return miss.reason is :withdrawn(_) and @withdrawn_from(request) == id
  }

  match miss.reason {
    :not_listed => copies.is_empty()
    :condition_too_low(it) => copies.any(
      one => one.id == it.listing and one.condition == it.condition
    ) and copies.all(one => not suits(request, one) and Int(one.condition) <= Int(it.condition))
    :over_top_price(it) =>
      @is_too_dear(request, it.listing, it.cost.units) and it.top_price == request.top_price
    :parcel_lost_book(it) => @is_too_dear(request, it.listing, it.cost.units)
      and it.top_price == request.top_price
      and (@is_within_reach(request, @listing(it.listing))
        or held_books(@given())
          .any(book => book.request == request and book.listing.id == it.listing))
      and it.lost != it.listing
      and @winner(it.lost)?.buyer != miss.buyer
      and @listing(it.lost).seller == @listing(it.listing).seller
      and @market.requests.any(other => {
        other != request and other.buyer == miss.buyer and suits(other, @listing(it.lost))
      })
    :over_budget(it) => @is_blocked(request, it.listing)
      and it.added_cost.units > it.left.units == @budget_left(miss.buyer)
      and @any_purchase(request, @listing(it.listing), (books, _) => {
        @added_cost(miss.buyer, books) == it.added_cost.units
      })
    :contested_limit(it) => @is_blocked(request, it.listing)
      and @any_purchase(request, @listing(it.listing), (books, new_books) => {
        @added_cost(miss.buyer, books) <= @budget_left(miss.buyer)
          and new_books.count(book => @is_contested(book)) > @contested_left(miss.buyer)
      })
    :withdrawn(it) => @withdrawn.has(it.listing) and @is_within_reach(request, @listing(it.listing))
    :went_to_older(it) => @winner(it.listing) is some(winner)
      and winner.buyer != miss.buyer
      and @is_older(winner, request)
      and @is_within_reach(request, @listing(it.listing))
    :went_to_newer(it) => @winner(it.listing) is some(winner)
      and winner.buyer != miss.buyer
      and @is_older(request, winner)
      and @could_add([(request, @listing(it.listing))])
    :went_to_own_request(it) => @winner(it.listing) == @request(it.request)
      and @request(it.request).buyer == miss.buyer
      and @fits(request, @listing(it.listing), @size_with(request, @listing(it.listing)))
  }
}

// The size of the buyer's parcel if the request had this copy, and the rest stayed as it is.
fn Audit.size_with(self, request: Request, listing: Listing) -> Int {
  is_in_parcel = @winner(listing.id)?.buyer == request.buyer
  @parcel_size(request.buyer, listing.seller) + if is_in_parcel { 0 } else { 1 }
}

// Whether the top price covers the copy alone, or in some parcel that the buyer's requests could
// fill if they had the seller to themselves, now or before a release.
fn Audit.is_within_reach(self, request: Request, listing: Listing) -> Bool {
  @fits_some_parcel(request, listing)
    or @earlier.any(
      market => Audit { market, outcome: @outcome }.fits_some_parcel(request, listing)
    )
}

fn Audit.fits_some_parcel(self, request: Request, listing: Listing) -> Bool {
  held = @held_size(request.buyer, listing.seller)
  requests = @market.requests.filter(it => it.buyer == request.buyer)
  shelf = @market.listings.filter(it => it.seller == listing.seller)
  for size in max(held, 1)..=held + requests.size {
    if not @fits(request, listing, size) { continue }
    choices = requests.map(other => @picks(other, shelf.filter(it => @fits(other, it, size))))
    if not selections(choices, size - held).is_empty() { return true }
  }

  false
}

fn Audit.fits(self, request: Request, listing: Listing, parcel_size: Int) -> Bool {
  suits(request, listing) and @cost(request.buyer, listing, parcel_size) <= request.top_price.units
}

// Whether the copy is unsold, or went to another buyer's newer request.
fn Audit.is_open_to(self, request: Request, listing: Listing) -> Bool {
  winner = @winner(listing.id) else return not @withdrawn.has(listing.id)
  winner.buyer != request.buyer and @is_older(request, winner)
}

// Tries every way for the request to buy this copy within all the top prices, by itself or with the
// buyer's other waiting requests. It leaves the budget and the contested limit to `is_wanted`,
// which is given all the copies, and then those that aren't going back to the requests that held
// them.
fn Audit.any_purchase(
  self,
  request: Request,
  listing: Listing,
  is_wanted: fn([Listing], [Listing]) -> Bool,
) -> Bool {
  others = @waiting_with(request)
  shelf = @market.listings.filter(it => it.seller == listing.seller and it != listing)
  for count in 0..=others.size {
    size = @parcel_size(request.buyer, listing.seller) + 1 + count
    if not (@fits(request, listing, size) and @is_open_to(request, listing)) { continue }
    choices = others.map(other => {
      @picks(other, shelf.filter(it => @fits(other, it, size) and @is_open_to(other, it)))
    })

    for companions in selections(choices, count) {
      picks = @picks(request, [listing]) + companions
      new_books = picks.filter(it => not it.1).map(it => @listing(it.0))
      if is_wanted(picks.map(it => @listing(it.0)), new_books) { return true }
    }
  }

  false
}

// A copy's id, and whether it was held for the request that picks it.
type Pick = (Text, Bool)

fn Audit.picks(self, request: Request, listings: [Listing]) -> List<Pick> {
  listings.map(it => (it.id, @was_held_for(request, it)))
}

// Every set of `count` different copies that takes at most one from each list.
fn selections(choices: [List<Pick>], count: Int) -> List<List<Pick>> {
  var found = Set.of([List<Pick>()])
  for picks in choices {
    for so_far in found.keys().filter(it => it.size < count) {
      for pick in picks {
        if so_far.all(it => it.0 != pick.0) { found.add((so_far + [pick]).sorted()) }
      }
    }
  }

  found.keys().filter(it => it.size == count)
}

fn Audit.is_blocked(self, request: Request, id: Str) -> Bool {
  suits(request, @listing(id)) and not @could_add([(request, @listing(id))])
}

fn Audit.is_too_dear(self, request: Request, id: Str, cost: Int) -> Bool {
  listing = @listing(id)
  suits(request, listing)
    and request.top_price.units
      < cost
      == @cost(request.buyer, listing, @size_with(request, listing))
}

// With no postage to be saved by sharing, there's just one right answer: each request in turn takes
// the best copy that's left.
pub fn Audit.expect_plain_queue(self) {
  var model = Audit {
    market: @market,
    outcome: Outcome { shipments: [], held: [], misses: [], unsold: [] },
  }

  for request in @market.requests.sorted_by(it => it.placed) {
    choices = @market.listings.filter(
      it => model.winner(it.id) is none and model.could_add([(request, it)])
    )
    best = choices.min_by(
      it => (@cost(request.buyer, it, 1), -Int(it.condition), @is_contested(it))
    ) else continue
    postage = Amount.units(@postage(request.buyer, best.seller, 1))
    model.outcome.shipments.push(Shipment {
      buyer: request.buyer,
      seller: best.seller,
      ships: @market.date,
      lines: [
        Line {
          request: request.id,
          listing: best.id,
          price: best.price,
          postage_share: postage,
          sold: @market.date,
        },
      ],
      postage,
      total: best.price + postage,
    })
  }

  for listing in @market.listings { expect @winner(listing.id) == model.winner(listing.id) }
}
