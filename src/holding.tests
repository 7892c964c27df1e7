// Parcels that are held open for later books. The numbered cases are the owner's.
import ./market { Buyer, Listing, Market, Request, Seller }
import ./money { Money }
import ./postage { Postage }
import ./samples { day, january }
import ./settled { after, missed, printed, sold, spent, withdrawing }
import ./settlement { settle }

pub fn copy_of(id: Str, edition: Str, price: Money) -> Listing {
  Listing { id, seller: "attic", edition, condition: :good, price }
}

pub fn asks(id: Str, buyer: Str, edition: Str, top_price: Money, placed: Str) -> Request {
  Request {
    id,
    buyer,
    placed: day(placed),
    editions: [edition],
    lowest_condition: :good,
    top_price,
  }
}

pub fn first_day() -> Market {
  Market {
    date: january(8),
    contested_limit: 1,
    sellers: [
      Seller { id: "attic", postage: Postage { first_book: 4, each_further: 1 }, hold_days: 14 },
    ],
    buyers: [
      Buyer { id: "ann", monthly_budget: 100, hold_days: 7 },
      Buyer { id: "bo", monthly_budget: 100 },
    ],
    listings: [copy_of("L1", "emma", 20)],
    requests: [
      asks("R1", "ann", "emma", 30, "2026-01-01"),
      asks("R2", "ann", "kim", 13, "2026-02-01"),
    ],
  }
}

test "case 1: a parcel is held, and is paid for at once" {
  settlement = settle(first_day())
  expect spent(settlement, 1) == 24
  expect printed(settlement) == """
    Parcels: none
    Held:
      attic to ann: 1 book, 24.00 including 4.00 postage, ships 2027-01-15
        R1 gets L1 for 20.00 + 4.00
    Misses:
      R2 (ann): none of its editions is listed
    Unsold: none

    """
}

test "a parcel that's opened on the month's last day ships at once" {
  outcome = settle(Market { ..first_day(), date: january(31) }).outcome()
  expect outcome.held.is_empty() and outcome.shipments.map(it => it.ships) == [january(31)]
}

fn second_day() -> Market {
  var market = after(
    first_day(),
    "2027-01-12",
    [copy_of("L2", "kim", 10)],
    [asks("R3", "bo", "kim", 20, "2026-03-01")],
  )
  market.sellers[0].postage = Postage { first_book: 6, each_further: 2 }
  market
}

test "case 2: a later book joins at the opening rates" {
  settlement = settle(second_day())
  expect spent(settlement, 1) == 35
  expect printed(settlement) == """
    Parcels: none
    Held:
      attic to ann: 2 books, 35.00 including 5.00 postage, ships 2027-01-15
        R1 gets L1 for 20.00 + 2.50, sold 2027-01-08
        R2 gets L2 for 10.00 + 2.50
    Misses:
      R3 (bo): L2 went to an older request
    Unsold: none

    """
}

test "case 2: the parcel ships at the first settlement on or after its date" {
  expect settle(after(second_day(), "2027-01-14")).outcome().shipments.is_empty()

  settlement = settle(after(second_day(), each("2027-01-15", "2027-01-20", "2028-01-01")))
  expect spent(settlement, 1) == 35 and settlement.leftovers().held.is_empty()
  expect printed(settlement) == """
    Parcels:
      attic to ann: 2 books, 35.00 including 5.00 postage
        R1 gets L1 for 20.00 + 2.50, sold 2027-01-08
        R2 gets L2 for 10.00 + 2.50, sold 2027-01-12
    Misses:
      R3 (bo): none of its editions is listed
    Unsold: none

    """
}

test "a parcel keeps its date, and takes books in the settlement that ships it" {
  var market =
    after(first_day(), each("2027-01-12", "2027-01-15", "2027-01-31"), [copy_of("L2", "kim", 10)])
  market.buyers[0].hold_days = each(0, 30)
  ships = if market.date == january(15) { "" } else { " 2027-01-15" }
  expect sold(settle(market)) == ["R1 L1 22.50{ships}", "R2 L2 12.50{ships}"]
}

fn february() -> Market {
  after(Market { ..first_day(), date: january(28) }, "2027-02-02", [copy_of("L2", "kim", 9)])
}

test "case 4: a parcel from an earlier month takes no more books" {
  settlement = settle(february())
  expect sold(settlement) == ["R1 L1 24.00 2027-01-31", "R2 L2 13.00 2027-02-09"]
  expect settlement.outcome().shipments.size == 1 and settlement.leftovers().held.size == 1
  expect spent(settlement, 1) == 24 and spent(settlement, 2) == 13

  var market = february()
  market.buyers[0].hold_days = 0
  expect settle(market).outcome().shipments.map(it => it.ships) == [january(31), market.date]
}

test "case 5: a lowered budget stops a later book, but takes none away" {
  var market = after(first_day(), "2027-01-12", [copy_of("L2", "kim", 10)])
  market.buyers[0].monthly_budget = 35
  expect missed(settle(market)).is_empty()

  for (budget, left) in [(Money(34.99), "10.99"), (Money(5), "0.00")] {
    market.buyers[0].monthly_budget = budget
    settlement = settle(market)
    expect missed(settlement)
      == ["R2: getting L2 would add 11.00, with {left} left in the month's budget"]
    expect sold(settlement) == ["R1 L1 24.00 2027-01-15"] and spent(settlement, 1) == 24
  }
}

test "case 6: a held book isn't listed to an older request, and isn't swapped" {
  older = settle(after(first_day(), "2027-01-12", [], [asks("R0", "bo", "emma", 30, "2025-01-01")]))
  expect missed(older)[0] == "R0: none of its editions is listed"

  cheaper = settle(after(first_day(), "2027-01-12", [copy_of("L3", "emma", 5)]))
  expect sold(cheaper) == ["R1 L1 24.00 2027-01-15"] and cheaper.outcome().unsold == ["L3"]
}

test "case 7: a held book shares a rival's postage, but doesn't count toward the contested limit" {
  var market = first_day()
  market.requests.push(asks("R4", "bo", "emma", 30, "2026-06-01"))
  settlement = settle(
    after(
      market,
      "2027-01-12",
      [copy_of("L2", "kim", 10), copy_of("L4", "nana", 10)],
      [
        asks("R5", "ann", "nana", 12, "2026-02-02"),
        asks("R3", "bo", "kim", 20, "2026-03-01"),
        asks("R6", "bo", "nana", 20, "2026-03-02"),
      ],
    )
  )

  expect sold(settlement) == ["R6 L4 14.00", "R1 L1 22.50 2027-01-15", "R2 L2 12.50 2027-01-15"]
  expect missed(settlement)[0] == "R5: getting L4 would pass the limit on contested copies"
}

test "a request with a held book is no rival for another copy" {
  market = after(
    first_day(),
    "2027-01-12",
    [copy_of("L3", "emma", 5)],
    [asks("R4", "bo", "emma", 30, "2026-06-01")],
  )
  expect sold(settle(Market { ..market, contested_limit: 0 }))[0] == "R4 L3 9.00"
}

test "earlier days' books pay the odd cents, in whatever order they're given" {
  var market = after(second_day(), "2027-01-13")
  market.held[0].postage.each_further = 0.99
  market.held[0].books.reverse()
  expect sold(settle(market)) == ["R1 L1 22.50 2027-01-15", "R2 L2 12.49 2027-01-15"]
}

test "case 3: a withdrawal pushes out the book that relied on it" {
  settlement = withdrawing(after(second_day(), each("2027-01-13", "2027-01-15")), ["L1"])
  expect sold(settlement) == ["R3 L2 16.00"] and spent(settlement, 1) == 0
  expect missed(settlement) == [
    "R1: L1 was withdrawn",
    "R2: its parcel lost L1, so L2 would cost 14.00 with postage, over the top price of 13.00",
  ]

  leftovers = settlement.leftovers()
  expect leftovers.requests == first_day().requests
  expect leftovers.held.is_empty() and leftovers.listings.is_empty()
}

test "case 4: a withdrawal comes off its parcel's own month" {
  settlement = withdrawing(february(), ["L1"])
  expect sold(settlement) == ["R2 L2 13.00 2027-02-09"]
  expect missed(settlement) == ["R1: L1 was withdrawn"]
  expect spent(settlement, 1) == 0 and spent(settlement, 2) == 13
}

test "only the request that had a held copy is told that it was withdrawn" {
  market = after(second_day(), "2027-01-13")
  settlement = withdrawing(market, ["L2"])
  expect sold(settlement) == ["R1 L1 24.00 2027-01-15"] and spent(settlement, 1) == 24
  expect missed(settlement) == ["R2: L2 was withdrawn", "R3: none of its editions is listed"]

  // By the second withdrawal, L2 has been on sale again.
  expect missed(withdrawing(market, ["L1", "L2"]))
    == ["R1: L1 was withdrawn", "R2: L2 was withdrawn", "R3: L2 was withdrawn"]
}

test "a replacement goes in the emptied parcel, and the book that was pushed out can rejoin it" {
  settlement = withdrawing(after(second_day(), "2027-01-13", [copy_of("L3", "emma", 21)]), ["L1"])
  expect sold(settlement) == ["R1 L3 23.50 2027-01-15", "R2 L2 12.50 2027-01-15"]
  expect settlement.leftovers().held[0].books.all(book => book.sold == january(13))
  expect spent(settlement, 1) == 36
}

test "a held book stays if one of the day's shares its postage, until that's withdrawn too" {
  market = after(
    second_day(),
    "2027-01-13",
    [copy_of("L4", "nana", 10)],
    [asks("R5", "ann", "nana", 20, "2026-04-01")],
  )
  expect sold(withdrawing(market, ["L1"])) == ["R2 L2 12.50 2027-01-15", "R5 L4 12.50 2027-01-15"]
  expect sold(withdrawing(market, ["L1", "L4"])) == ["R3 L2 16.00"]
}

test "a refund is spent only as far as a lowered budget allows" {
  var market = after(first_day(), "2027-01-12", [copy_of("L3", "emma", 5)])
  market.buyers[0].spent[january(1).year_month()] = 50
  market.buyers[0].monthly_budget = 34.99
  expect missed(withdrawing(market, ["L1"]))[0]
    == "R1: getting L3 would add 9.00, with 8.99 left in the month's budget"

  market.buyers[0].monthly_budget = 35
  expect spent(withdrawing(market, ["L1"]), 1) == 35
}

test "a request that waits again, and a copy that's pushed out, come first in ties" {
  var market = after(second_day(), "2027-01-13", [copy_of("L5", "kim", 10)])
  market.requests = [asks("R7", "bo", "walden", 20, "2026-01-01")]
  leftovers = withdrawing(market, ["L1"]).leftovers()
  expect leftovers.requests.map(it => it.id) == ["R1", "R7", "R2"]
  expect leftovers.listings.map(it => it.id) == ["L2", "L5"]
}

test "copies that are pushed out count toward the contested limit" {
  var market = after(
    after(
      first_day(),
      "2027-01-12",
      [copy_of("L2", "kim", 10), copy_of("L4", "nana", 10)],
      [asks("R5", "ann", "nana", 12, "2026-02-02")],
    ),
    "2027-01-13",
    [],
    [asks("R3", "bo", "kim", 20, "2026-03-01"), asks("R6", "bo", "nana", 20, "2026-03-02")],
  )
  expect sold(withdrawing(market, ["L1"])) == ["R3 L2 12.50", "R6 L4 12.50"]

  market.buyers.push(Buyer { id: "cy", monthly_budget: 100 })
  market.requests.extend([
    asks("R8", "cy", "kim", 20, "2026-04-01"),
    asks("R9", "cy", "nana", 20, "2026-04-02"),
  ])
  expect sold(withdrawing(market, ["L1"])) == ["R3 L2 14.00", "R9 L4 14.00"]
}

// Ann's Emma and Kim are held, and Kim relies on Emma. Today she wins the one contested copy that
// she may, and Bo asks for Kim.
fn at_limit_with(replacements: List<Listing>) -> Market {
  var market = first_day()
  market.sellers.push(Seller { id: "barn", postage: market.sellers[0].postage })
  market.listings = [copy_of("E1", "emma", 10), copy_of("K1", "kim", 10)]
  market.requests.push(asks("R3", "ann", "nana", 30, "2026-03-01"))
  after(
    market,
    "2027-01-12",
    replacements + [Listing { ..copy_of("N1", "nana", 10), seller: "barn" }],
    [asks("R4", "bo", "nana", 30, "2027-01-12"), asks("R5", "bo", "kim", 30, "2027-01-12")],
  )
}

test "a held copy that goes back to its request doesn't count toward the contested limit" {
  mended = withdrawing(at_limit_with([copy_of("E2", "emma", 10)]), ["E1"])
  expect sold(mended) == ["R3 N1 14.00", "R1 E2 12.50 2027-01-15", "R2 K1 12.50 2027-01-15"]
  expect spent(mended, 1) == 39

  expect sold(withdrawing(at_limit_with([]), ["E1"])) == ["R3 N1 14.00", "R5 K1 14.00"]
}

// R1 could use K1 too, and is older, but K1 is contested for any request but R2.
test "a held copy that goes back to its request can be a companion at the contested limit" {
  var market = at_limit_with([copy_of("E2", "emma", 10)])
  market.held[0].books[0].request.editions.push("kim")
  market.held[0].books[0].request.top_price = 13
  market.listings[0].price = 10.25
  expect sold(withdrawing(market, ["E1"]))
    == ["R3 N1 14.00", "R1 E2 12.75 2027-01-15", "R2 K1 12.50 2027-01-15"]
}

// January's parcel has been put off until February 10, and Kim has opened another since.
fn two_months() -> Market {
  var market = february()
  (market.held[0].ships, market.held[0].paid_in) = (day("2027-02-10"), january(1).year_month())
  after(market, "2027-02-03")
}

test "a parcel that's been put off stays in its own month" {
  settlement = settle(two_months())
  expect sold(settlement) == ["R1 L1 24.00 2027-02-10", "R2 L2 13.00 2027-02-09"]
  expect spent(settlement, 1) == 24 and spent(settlement, 2) == 13
  expect settlement.leftovers().held.map(it => it.paid_in) == [some(january(1).year_month()), none]
}

test "a withdrawal from it leaves the other month's parcel to share a later book's postage" {
  var market = two_months()
  market.listings.push(copy_of("L4", "emma", 27.50))
  settlement = withdrawing(market, ["L1"])
  expect sold(settlement) == ["R2 L2 11.50 2027-02-09", "R1 L4 30.00 2027-02-09"]
  expect spent(settlement, 1) == 0 and spent(settlement, 2) == 41.50
}

test "replacements keep their marks, so one buyer may get several that another went without" {
  var market = Market { ..first_day(), contested_limit: 2 }
  market.buyers[1].hold_days = 7
  market.listings = [
    copy_of("L1", "emma", 5),
    copy_of("L2", "kim", 5),
    copy_of("L3", "emma", 5),
    copy_of("L4", "kim", 5),
  ]
  market.requests.extend([
    asks("R3", "bo", "emma", 20, "2026-03-01"),
    asks("R4", "bo", "kim", 20, "2026-03-02"),
  ])

  // Nobody is waiting for these two in the morning, so they aren't contested.
  next = after(market, "2027-01-12", [copy_of("L5", "emma", 6), copy_of("L6", "kim", 6)])
  var settlement = settle(Market { ..next, contested_limit: 1 })
  settlement.withdraw(["L1", "L2", "L3", "L4"])
  expect sold(settlement) == ["R1 L5 8.50 2027-01-15", "R2 L6 8.50 2027-01-15"]
  expect missed(settlement) == ["R3: L3 was withdrawn", "R4: L4 was withdrawn"]
}
