// Checks an outcome against the rules in NOTES.md, slowly and plainly. It sees only the market and
// the outcome, and calls none of the library's code.
import ./market { Listing, Market, Request }
import ./money { Amount }
import ./outcome { Line, Miss, Outcome, Reason, Shipment }

pub data Audit { market: Market, outcome: Outcome, withdrawn: List<Text> = [] }

fn Audit.request(self, id: Str) -> Request {
  @market.requests.first_where(request => request.id == id) else panic("no such request")
}

fn Audit.listing(self, id: Str) -> Listing {
  @market.listings.first_where(listing => listing.id == id) else panic("no such listing")
}

// All amounts here are in cents.
fn Audit.postage(self, seller: Str, books: Int) -> Int {
  rates = (@market.sellers.first_where(it => it.id == seller) else panic("no such seller")).postage
  if books == 0 {
    0
  } else {
    rates.first_book.units + rates.each_further.units * (books - 1)
  }
}

fn Audit.cost(self, listing: Listing, books: Int) -> Int {
  listing.price.units + @postage(listing.seller, books).ceil_div(books)
}

fn Audit.allowance(self, id: Str) -> Int {
  buyer = @market.buyers.first_where(it => it.id == id) else panic("no such buyer")
  max(buyer.monthly_budget.units - (buyer.spent.get(@market.date.year_month()) else 0).units, 0)
}

fn Audit.budget_left(self, buyer: Str) -> Int {
  @allowance(buyer) - @outcome.shipments.filter(it => it.buyer == buyer).sum(it => it.total.units)
}

fn Audit.parcel_size(self, buyer: Str, seller: Str) -> Int {
  @outcome.shipments
    .filter(it => it.buyer == buyer and it.seller == seller)
    .sum(it => it.lines.size)
}

fn Audit.winner(self, listing: Str) -> Request? {
  lines = @outcome.shipments.flat_map(shipment => shipment.lines)
  @request((try lines.first_where(line => line.listing == listing)).request)
}

fn Audit.is_older(self, a: Request, b: Request) -> Bool {
  (a.placed, @market.requests.find(a) else 0) < (b.placed, @market.requests.find(b) else 0)
}

fn suits(request: Request, listing: Listing) -> Bool {
  request.editions.has(listing.edition) and Int(listing.condition) >= Int(request.lowest_condition)
}

fn Audit.is_rival(self, request: Request, listing: Listing) -> Bool {
  largest_parcel = @market.requests.count(
    other => other.buyer == request.buyer
      and @market.listings.any(it => it.seller == listing.seller and suits(other, it))
  )
  suits(request, listing)
    and @cost(listing, largest_parcel) <= request.top_price.units
    and @cost(listing, 1) <= @allowance(request.buyer)
}

fn Audit.is_contested(self, listing: Listing) -> Bool {
  rivals = @market.requests.filter(request => @is_rival(request, listing))
  rivals.any(rival => rival.buyer != rivals[0].buyer) and rivals.any(rival => {
    choices = @market.listings.filter(it => @can_afford_alone(rival, it))
    choices.size < rivals.size or not @has_enough_to_go_around(choices)
  })
}

fn Audit.has_enough_to_go_around(self, choices: [Listing]) -> Bool {
  least_wanted_first = choices.sorted_by(it => @count_rivals([it]))
  for n in 1..=choices.size {
    if @count_rivals(least_wanted_first[..n]) <= n { return true }
  }

  false
}

fn Audit.count_rivals(self, listings: [Listing]) -> Int {
  @market.requests.count(request => listings.any(it => @is_rival(request, it)))
}

fn Audit.contested_left(self, buyer: Str) -> Int {
  lines = @outcome.shipments.filter(it => it.buyer == buyer).flat_map(it => it.lines)
  @market.contested_limit - lines.count(line => @is_contested(@listing(line.listing)))
}

// What these copies, all from one seller, would add to the buyer's bill.
fn Audit.added_cost(self, buyer: Str, books: [Listing]) -> Int {
  seller = books[0].seller
  size = @parcel_size(buyer, seller)
  books.sum(it => it.price.units) + @postage(seller, size + books.size) - @postage(seller, size)
}

// Whether one buyer's requests could add these copies, all from one seller, to what they've won.
fn Audit.could_add(self, pairs: [(Request, Listing)]) -> Bool {
  (buyer, seller) = (pairs[0].0.buyer, pairs[0].1.seller)
  size = @parcel_size(buyer, seller)
  pairs.all(
    ((request, it)) => suits(request, it)
      and @cost(it, size + pairs.size) <= request.top_price.units
  )
    and @added_cost(buyer, pairs.map(((_, it)) => it)) <= @budget_left(buyer)
    and pairs.count(((_, it)) => @is_contested(it)) <= @contested_left(buyer)
}

// Rules 1 to 5.
pub fn Audit.expect_safe(self) {
  lines = @outcome.shipments.flat_map(shipment => shipment.lines)
  expect (lines.map(it => it.listing) + @outcome.unsold + @withdrawn).sorted()
    == @market.listings.map(it => it.id).sorted()
  expect (lines.map(it => it.request) + @outcome.misses.map(it => it.request)).sorted()
    == @market.requests.map(it => it.id).sorted()

  for shipment in @outcome.shipments {
    postage = @postage(shipment.seller, shipment.lines.size)
    expect @parcel_size(shipment.buyer, shipment.seller) == shipment.lines.size > 0
    expect shipment.postage.units == postage == shipment.lines.sum(it => it.postage_share.units)
    expect shipment.total.units == postage + shipment.lines.sum(it => it.price.units)
    for line in shipment.lines {
      (request, listing) = (@request(line.request), @listing(line.listing))
      expect request.buyer == shipment.buyer and listing.seller == shipment.seller
      expect suits(request, listing) and line.price == listing.price
      expect line.price + line.postage_share <= request.top_price
    }
  }

  for buyer in @market.buyers {
    expect @budget_left(buyer.id) >= 0 and @contested_left(buyer.id) >= 0
  }
}

// Rule 5 as a buyer who missed would put it, whatever is marked as contested: nobody wins more than
// the limit of the copies that other buyers went without.
pub fn Audit.expect_rare_copies_shared(self) {
  left_with_nothing = @outcome.misses.map(miss => @request(miss.request)).filter(request => {
    not @outcome.unsold.any(id => @can_afford_alone(request, @listing(id)))
  })

  for buyer in @market.buyers {
    won = @market.listings.filter(it => @winner(it.id)?.buyer == buyer.id)
    others = left_with_nothing.filter(request => request.buyer != buyer.id)
    expect won.count(it => others.any(other => @can_afford_alone(other, it)))
      <= @market.contested_limit
  }
}

// Whether the request could have bought the copy by itself at the start of the day.
fn Audit.can_afford_alone(self, request: Request, listing: Listing) -> Bool {
  @fits(request, listing, 1) and @cost(listing, 1) <= @allowance(request.buyer)
}

// Rule 6.
pub fn Audit.expect_served_by_age(self) {
  for miss in @outcome.misses {
    request = @request(miss.request)
    for listing in @market.listings {
      winner = @winner(listing.id) else continue
      if winner.buyer == request.buyer or @is_older(winner, request) { continue }
      expect @cost(listing, 1) > request.top_price.units or not @could_add([(request, listing)])
    }
  }
}

// Rule 6, among one buyer's requests: none would have been filled if their newer ones had waited.
pub fn Audit.expect_own_requests_served_by_age(self) {
  for miss in @outcome.misses {
    request = @request(miss.request)
    earlier = @without_own_newer(request)
    for listing in @market.listings.filter(it => @fits(request, it, 1)) {
      expect not (earlier.is_open_to(request, listing) and earlier.could_add([(request, listing)]))
    }
  }
}

// Takes away the books of the same buyer's newer requests, except in a parcel where an older book
// relies on shared postage.
fn Audit.without_own_newer(self, request: Request) -> Audit {
  var shipments = @outcome.shipments
  for edit shipment in shipments {
    older = shipment.lines.filter(line => @is_older(@request(line.request), request))
    can_stand = older.all(it => @fits(@request(it.request), @listing(it.listing), older.size))
    if shipment.buyer != request.buyer or not can_stand { continue }
    shipment.total =
      Amount.units(older.sum(it => it.price.units) + @postage(shipment.seller, older.size))
    shipment.lines = older
  }

  Audit { ..self, outcome: Outcome { ..@outcome, shipments } }
}

// No request that missed could have had an unsold copy, by itself or with one companion.
pub fn Audit.expect_nothing_wasted(self) {
  var pairs = List<(Request, Listing)>()
  for miss in @outcome.misses {
    for id in @outcome.unsold { pairs.push((@request(miss.request), @listing(id))) }
  }

  pairs.retain(((request, listing)) => suits(request, listing))
  for a in pairs {
    expect not @could_add([a])
    for b in pairs {
      if a.0.buyer != b.0.buyer or a.1.seller != b.1.seller or a.0 == b.0 or a.1 == b.1 { continue }
      expect not @could_add([a, b])
    }
  }
}

// No filled request could lower its buyer's bill by swapping to an unsold copy, unless it has
// swapped to that one before. An outcome doesn't show those, so `made` has their requests and
// copies.
pub fn Audit.expect_no_cheaper_swap(self, made: [(Text, Text)]) {
  for shipment in @outcome.shipments {
    for line in shipment.lines {
      for id in @outcome.unsold {
        expect not @is_good_swap(shipment, line, @listing(id)) or made.has((line.request, id))
      }
    }
  }
}

fn Audit.is_good_swap(self, from: Shipment, line: Line, wanted: Listing) -> Bool {
  (held, size) = (@listing(line.listing), from.lines.size)
  is_same_parcel = wanted.seller == from.seller
  new_size = if is_same_parcel { size } else { @parcel_size(from.buyer, wanted.seller) + 1 }
  if not @fits(@request(line.request), wanted, new_size) { return false }

  saved = held.price.units + @postage(from.seller, size) - @postage(from.seller, size - 1)
  added =
    wanted.price.units + @postage(wanted.seller, new_size) - @postage(wanted.seller, new_size - 1)
  rest_fit = is_same_parcel or from.lines.all(other => {
    other == line or @fits(@request(other.request), @listing(other.listing), size - 1)
  })

  added < saved
    and rest_fit
    and (@is_contested(held) or not @is_contested(wanted) or @contested_left(from.buyer) > 0)
}

// A withdrawal takes a book from nobody else, unless it would go over its top price in what's left
// of its parcel.
pub fn Audit.expect_kept(self, before: Outcome) {
  for shipment in before.shipments {
    var kept = shipment.lines.filter(line => not @withdrawn.has(line.listing))
    for _ in shipment.lines {
      size = kept.size
      kept.retain(
        line => @cost(@listing(line.listing), size) <= @request(line.request).top_price.units
      )
    }

    for line in kept { expect @winner(line.listing) == @request(line.request) }

    // Whoever had a book is never told simply that the price or the condition was wrong.
    for miss in @outcome.misses.filter(
      it => shipment.lines.any(line => line.request == it.request)
    ) {
      expect standing_of(miss.reason) < ranked(:price)
    }
  }
}

// Rule 7. It isn't enough for a reason to state a fact: nothing else may be blamed for a copy that
// was too dear anyway, and no other copy may have come closer.
pub fn Audit.expect_true_reasons(self) {
  for miss in @outcome.misses {
    expect @is_true(miss)
    request = @request(miss.request)
    for listing in @market.listings.filter(it => request.editions.has(it.edition)) {
      expect standing_of(miss.reason) <= @standing(request, listing)
      for standing in @pair_standings(request, listing) {
        expect standing_of(miss.reason) <= standing
      }
    }
  }
}

// The kinds of miss, closest first, as NOTES.md orders them.
type Kind =
  | limit
  | budget
  | lost_book
  | withdrawn
  | older
  | newer
  | own
  | price
  | condition
  | unlisted

// A kind's position, and then what breaks a tie. Lower is closer.
type Standing = (Int, Int)

fn ranked(kind: Kind, tie: Int = 0) -> Standing { (Int(kind), tie) }

fn standing_of(reason: Reason) -> Standing {
  match reason {
    :contested_limit(_) => ranked(:limit)
    :over_budget(it) => ranked(:budget, it.added_cost.units)
    :parcel_lost_book(_) => ranked(:lost_book)
    :withdrawn(_) => ranked(:withdrawn)
    :went_to_older(_) => ranked(:older)
    :went_to_newer(_) => ranked(:newer)
    :went_to_own_request(_) => ranked(:own)
    :over_top_price(it) => ranked(:price, it.cost.units)
    :condition_too_low(it) => ranked(:condition, -Int(it.condition))
    :not_listed => ranked(:unlisted)
  }
}

// How close a waiting request came to buying one copy by itself.
fn Audit.standing(self, request: Request, listing: Listing) -> Standing {
  if not suits(request, listing) { return ranked(:condition, -Int(listing.condition)) }

  size = @size_with(request, listing)
  too_dear = ranked(:price, @cost(listing, size))
  is_own = @winner(listing.id)?.buyer == request.buyer
  if not is_own and not @is_open_to(request, listing) {
    if not @is_within_reach(request, listing) { return too_dear }
    return ranked(if @withdrawn.has(listing.id) { :withdrawn } else { :older })
  }

  if not @fits(request, listing, size) { return too_dear }
  if is_own { ranked(:own) } else { @purchase_standing(request.buyer, [listing]) }
}

// How close it came to buying an unsold copy together with one other waiting request.
fn Audit.pair_standings(self, request: Request, listing: Listing) -> List<Standing> {
  size = @parcel_size(request.buyer, listing.seller) + 2
  if not @outcome.unsold.has(listing.id) or not @fits(request, listing, size) { return [] }

  partners = @outcome.unsold.map(id => @listing(id)).filter(it => {
    it != listing
      and it.seller == listing.seller
      and @waiting_with(request).any(other => @fits(other, it, size))
  })

  partners.map(partner => @purchase_standing(request.buyer, [listing, partner]))
}

// Takes copies that are within their top prices.
fn Audit.purchase_standing(self, buyer: Str, books: [Listing]) -> Standing {
  added_cost = @added_cost(buyer, books)
  if added_cost > @budget_left(buyer) { return ranked(:budget, added_cost) }
  ranked(
    if books.count(it => @is_contested(it)) > @contested_left(buyer) { :limit } else { :newer }
  )
}

// The same buyer's other requests that weren't filled.
fn Audit.waiting_with(self, request: Request) -> List<Request> {
  @outcome.misses
    .filter(miss => miss.buyer == request.buyer and miss.request != request.id)
    .map(miss => @request(miss.request))
}

fn Audit.is_true(self, miss: Miss) -> Bool {
  request = @request(miss.request)
  copies = @market.listings.filter(listing => request.editions.has(listing.edition))
  if miss.buyer != request.buyer { return false }

  match miss.reason {
    :not_listed => copies.is_empty()
    :condition_too_low(it) => copies.any(
      one => one.id == it.listing and one.condition == it.condition
    ) and copies.all(one => not suits(request, one) and Int(one.condition) <= Int(it.condition))
    :over_top_price(it) =>
      @is_too_dear(request, it.listing, it.cost.units) and it.top_price == request.top_price
    :parcel_lost_book(it) => @is_too_dear(request, it.listing, it.cost.units)
      and it.top_price == request.top_price
      and @is_within_reach(request, @listing(it.listing))
      and it.lost != it.listing
      and @winner(it.lost)?.buyer != miss.buyer
      and @listing(it.lost).seller == @listing(it.listing).seller
      and @market.requests.any(other => {
        other != request and other.buyer == miss.buyer and suits(other, @listing(it.lost))
      })
    :over_budget(it) => @is_blocked(request, it.listing)
      and it.added_cost.units > it.left.units == @budget_left(miss.buyer)
      and @any_purchase(request, @listing(it.listing), books => {
        @added_cost(miss.buyer, books) == it.added_cost.units
      })
    :contested_limit(it) => @is_blocked(request, it.listing)
      and @any_purchase(request, @listing(it.listing), books => {
        @added_cost(miss.buyer, books) <= @budget_left(miss.buyer)
          and books.count(book => @is_contested(book)) > @contested_left(miss.buyer)
      })
    :withdrawn(it) => @withdrawn.has(it.listing) and @is_within_reach(request, @listing(it.listing))
    :went_to_older(it) => @winner(it.listing) is some(winner)
      and winner.buyer != miss.buyer
      and @is_older(winner, request)
      and @is_within_reach(request, @listing(it.listing))
    :went_to_newer(it) => @winner(it.listing) is some(winner)
      and winner.buyer != miss.buyer
      and @is_older(request, winner)
      and @could_add([(request, @listing(it.listing))])
    :went_to_own_request(it) => @winner(it.listing) == @request(it.request)
      and @request(it.request).buyer == miss.buyer
      and @fits(request, @listing(it.listing), @size_with(request, @listing(it.listing)))
  }
}

// The size of the buyer's parcel if the request had this copy, and the rest stayed as it is.
fn Audit.size_with(self, request: Request, listing: Listing) -> Int {
  is_in_parcel = @winner(listing.id)?.buyer == request.buyer
  @parcel_size(request.buyer, listing.seller) + if is_in_parcel { 0 } else { 1 }
}

// Whether the top price covers the copy alone, or in some parcel that the buyer's requests could
// fill if they had the seller to themselves.
fn Audit.is_within_reach(self, request: Request, listing: Listing) -> Bool {
  requests = @market.requests.filter(it => it.buyer == request.buyer)
  shelf = @market.listings.filter(it => it.seller == listing.seller)
  for size in 1..=requests.size {
    if not @fits(request, listing, size) { continue }
    choices = requests.map(other => shelf.filter(it => @fits(other, it, size)).map(it => it.id))
    if not selections(choices, size).is_empty() { return true }
  }

  false
}

fn Audit.fits(self, request: Request, listing: Listing, parcel_size: Int) -> Bool {
  suits(request, listing) and @cost(listing, parcel_size) <= request.top_price.units
}

// Whether the copy is unsold, or is held by another buyer's newer request.
fn Audit.is_open_to(self, request: Request, listing: Listing) -> Bool {
  winner = @winner(listing.id) else return not @withdrawn.has(listing.id)
  winner.buyer != request.buyer and @is_older(request, winner)
}

// Tries every way for the request to buy this copy within all the top prices, by itself or with the
// buyer's other waiting requests. It leaves the budget and the contested limit to `is_wanted`.
fn Audit.any_purchase(
  self,
  request: Request,
  listing: Listing,
  is_wanted: fn([Listing]) -> Bool,
) -> Bool {
  others = @waiting_with(request)
  shelf = @market.listings.filter(it => it.seller == listing.seller and it != listing)
  for count in 0..=others.size {
    size = @parcel_size(request.buyer, listing.seller) + 1 + count
    if not (@fits(request, listing, size) and @is_open_to(request, listing)) { continue }
    choices = others.map(other => {
      shelf.filter(it => @fits(other, it, size) and @is_open_to(other, it)).map(it => it.id)
    })

    for ids in selections(choices, count) {
      if is_wanted([listing] + ids.map(id => @listing(id))) { return true }
    }
  }

  false
}

// Every set of `count` different ids that takes at most one from each list.
fn selections(choices: [List<Text>], count: Int) -> List<List<Text>> {
  var found = Set.of([List<Text>()])
  for ids in choices {
    for so_far in found.keys().filter(it => it.size < count) {
      for id in ids {
        if not so_far.has(id) { found.add((so_far + [id]).sorted()) }
      }
    }
  }

  found.keys().filter(it => it.size == count)
}

fn Audit.is_blocked(self, request: Request, id: Str) -> Bool {
  suits(request, @listing(id)) and not @could_add([(request, @listing(id))])
}

fn Audit.is_too_dear(self, request: Request, id: Str, cost: Int) -> Bool {
  listing = @listing(id)
  suits(request, listing)
    and request.top_price.units < cost == @cost(listing, @size_with(request, listing))
}

// With no postage to be saved by sharing, there's just one right answer: each request in turn takes
// the best copy that's left.
pub fn Audit.expect_plain_queue(self) {
  var model = Audit {
    market: @market,
    outcome: Outcome { shipments: [], held: [], misses: [], unsold: [] },
  }

  for request in @market.requests.sorted_by(it => it.placed) {
    choices = @market.listings.filter(
      it => model.winner(it.id) is none and model.could_add([(request, it)])
    )
    best = choices.min_by(it => (@cost(it, 1), -Int(it.condition), @is_contested(it))) else continue
    postage = Amount.units(@postage(best.seller, 1))
    model.outcome.shipments.push(Shipment {
      buyer: request.buyer,
      seller: best.seller,
      ships: @market.date,
      lines: [
        Line {
          request: request.id,
          listing: best.id,
          price: best.price,
          postage_share: postage,
          sold: @market.date,
        },
      ],
      postage,
      total: best.price + postage,
    })
  }

  for listing in @market.listings { expect @winner(listing.id) == model.winner(listing.id) }
}
