// Parcels that are held open for later books.
import ./market { Listing, Market }
import ./money { Money }
import ./postage { Postage }
import ./samples { ann_holding, day, january, listed, wanted }
import ./settled { after, missed, printed, sold, spent, withdrawing }
import ./settlement { settle }

test "a parcel is held, and is paid for at once" {
  settlement = settle(ann_holding())
  expect spent(settlement, 1) == 24
  expect printed(settlement) == """
    Parcels: none
    Held:
      attic to ann: 1 book, 24.00 including 4.00 postage, ships 2027-01-15
        ann/emma gets attic/emma for 20.00 + 4.00
    Misses:
      ann/kim (ann): none of its editions is listed
    Unsold: none

    """
}

test "a parcel that's opened on the month's last day ships at once" {
  outcome = settle(Market { ..ann_holding(), date: january(31) }).outcome()
  expect outcome.held.is_empty() and outcome.shipments.map(it => it.ships) == [january(31)]
}

fn second_day() -> Market {
  var market = after(
    ann_holding(),
    "2027-01-12",
    [listed("attic/kim", 10)],
    [wanted("bo/kim", 20, placed: "2026-03-01")],
  )
  market.sellers[0].postage = Postage { first_book: 6, each_further: 2 }
  market
}

test "a later book joins a held parcel at its opening rates" {
  settlement = settle(second_day())
  expect spent(settlement, 1) == 35
  expect printed(settlement) == """
    Parcels: none
    Held:
      attic to ann: 2 books, 35.00 including 5.00 postage, ships 2027-01-15
        ann/emma gets attic/emma for 20.00 + 2.50, sold 2027-01-08
        ann/kim gets attic/kim for 10.00 + 2.50
    Misses:
      bo/kim (bo): attic/kim went to an older request
    Unsold: none

    """
}

test "a held parcel ships at the first settlement on or after its date" {
  expect settle(after(second_day(), "2027-01-14")).outcome().shipments.is_empty()

  settlement = settle(after(second_day(), each("2027-01-15", "2027-01-20", "2028-01-01")))
  expect spent(settlement, 1) == 35 and settlement.leftovers().held.is_empty()
  expect printed(settlement) == """
    Parcels:
      attic to ann: 2 books, 35.00 including 5.00 postage
        ann/emma gets attic/emma for 20.00 + 2.50, sold 2027-01-08
        ann/kim gets attic/kim for 10.00 + 2.50, sold 2027-01-12
    Misses:
      bo/kim (bo): none of its editions is listed
    Unsold: none

    """
}

test "a parcel keeps its date, and takes books in the settlement that ships it" {
  var market =
    after(ann_holding(), each("2027-01-12", "2027-01-15", "2027-01-31"), [listed("attic/kim", 10)])
  market.buyers[0].hold_days = each(0, 30)
  ships = if market.date == january(15) { "" } else { " 2027-01-15" }
  expect sold(settle(market))
    == ["ann/emma attic/emma 22.50{ships}", "ann/kim attic/kim 12.50{ships}"]
}

fn february() -> Market {
  after(Market { ..ann_holding(), date: january(28) }, "2027-02-02", [listed("attic/kim", 9)])
}

test "a parcel from an earlier month takes no more books" {
  settlement = settle(february())
  expect sold(settlement)
    == ["ann/emma attic/emma 24.00 2027-01-31", "ann/kim attic/kim 13.00 2027-02-09"]
  expect settlement.outcome().shipments.size == 1 and settlement.leftovers().held.size == 1
  expect spent(settlement, 1) == 24 and spent(settlement, 2) == 13

  var market = february()
  market.buyers[0].hold_days = 0
  expect settle(market).outcome().shipments.map(it => it.ships) == [january(31), market.date]
}

test "a lowered budget stops a later book, but takes none away" {
  var market = after(ann_holding(), "2027-01-12", [listed("attic/kim", 10)])
  market.buyers[0].monthly_budget = 35
  expect missed(settle(market)).is_empty()

  for (budget, left) in [(Money(34.99), "10.99"), (Money(5), "0.00")] {
    market.buyers[0].monthly_budget = budget
    settlement = settle(market)
    expect missed(settlement)
      == ["ann/kim: getting attic/kim would add 11.00, with {left} left in the month's budget"]
    expect sold(settlement) == ["ann/emma attic/emma 24.00 2027-01-15"]
      and spent(settlement, 1) == 24
  }
}

test "a held book isn't listed to an older request, and isn't swapped" {
  older =
    settle(after(ann_holding(), "2027-01-12", [], [wanted("bo/emma", 30, placed: "2025-01-01")]))
  expect missed(older)[0] == "bo/emma: none of its editions is listed"

  cheaper = settle(after(ann_holding(), "2027-01-12", [listed("attic/emma/2", 5)]))
  expect sold(cheaper) == ["ann/emma attic/emma 24.00 2027-01-15"]
    and cheaper.outcome().unsold == ["attic/emma/2"]
}

test "a held book shares a rival's postage, but doesn't count toward the contested limit" {
  var market = ann_holding()
  market.requests.push(wanted("bo/emma", 30, placed: "2026-06-01"))
  settlement = settle(
    after(
      market,
      "2027-01-12",
      [listed("attic/kim", 10), listed("attic/nana", 10)],
      [
        wanted("ann/nana", 12, placed: "2026-02-02"),
        wanted("bo/kim", 20, placed: "2026-03-01"),
        wanted("bo/nana", 20, placed: "2026-03-02"),
      ],
    )
  )

  expect sold(settlement) == [
    "bo/nana attic/nana 14.00",
    "ann/emma attic/emma 22.50 2027-01-15",
    "ann/kim attic/kim 12.50 2027-01-15",
  ]
  expect missed(settlement)[0]
    == "ann/nana: getting attic/nana would pass the limit on contested copies"
}

test "a request with a held book is no rival for another copy" {
  market = after(
    ann_holding(),
    "2027-01-12",
    [listed("attic/emma/2", 5)],
    [wanted("bo/emma", 30, placed: "2026-06-01")],
  )
  expect sold(settle(Market { ..market, contested_limit: 0 }))[0] == "bo/emma attic/emma/2 9.00"
}

test "earlier days' books pay the odd cents, in whatever order they're given" {
  var market = after(second_day(), "2027-01-13")
  market.held[0].postage.each_further = 0.99
  market.held[0].books.reverse()
  expect sold(settle(market))
    == ["ann/emma attic/emma 22.50 2027-01-15", "ann/kim attic/kim 12.49 2027-01-15"]
}

test "a withdrawal pushes out the held book that relied on it" {
  settlement = withdrawing(after(second_day(), each("2027-01-13", "2027-01-15")), ["attic/emma"])
  expect sold(settlement) == ["bo/kim attic/kim 16.00"] and spent(settlement, 1) == 0
  expect missed(settlement) == [
    "ann/emma: attic/emma was withdrawn",
    "ann/kim: its parcel lost attic/emma, so attic/kim would cost 14.00 with postage, "
      + "over the top price of 13.00",
  ]

  leftovers = settlement.leftovers()
  expect leftovers.requests == ann_holding().requests
  expect leftovers.held.is_empty() and leftovers.listings.is_empty()
}

test "a withdrawal comes off its parcel's own month" {
  settlement = withdrawing(february(), ["attic/emma"])
  expect sold(settlement) == ["ann/kim attic/kim 13.00 2027-02-09"]
  expect missed(settlement) == ["ann/emma: attic/emma was withdrawn"]
  expect spent(settlement, 1) == 0 and spent(settlement, 2) == 13
}

test "only the request that had a held copy is told that it was withdrawn" {
  market = after(second_day(), "2027-01-13")
  settlement = withdrawing(market, ["attic/kim"])
  expect sold(settlement) == ["ann/emma attic/emma 24.00 2027-01-15"] and spent(settlement, 1) == 24
  expect missed(settlement)
    == ["ann/kim: attic/kim was withdrawn", "bo/kim: none of its editions is listed"]

  // By the second withdrawal, Kim has been on sale again.
  expect missed(withdrawing(market, ["attic/emma", "attic/kim"])) == [
    "ann/emma: attic/emma was withdrawn",
    "ann/kim: attic/kim was withdrawn",
    "bo/kim: attic/kim was withdrawn",
  ]
}

test "a replacement goes in the emptied parcel, and the book that was pushed out can rejoin it" {
  settlement =
    withdrawing(after(second_day(), "2027-01-13", [listed("attic/emma/2", 21)]), ["attic/emma"])
  expect sold(settlement)
    == ["ann/emma attic/emma/2 23.50 2027-01-15", "ann/kim attic/kim 12.50 2027-01-15"]
  expect settlement.leftovers().held[0].books.all(book => book.sold == january(13))
  expect spent(settlement, 1) == 36
}

test "a held book stays if one of the day's shares its postage, until that's withdrawn too" {
  market = after(
    second_day(),
    "2027-01-13",
    [listed("attic/nana", 10)],
    [wanted("ann/nana", 20, placed: "2026-04-01")],
  )
  expect sold(withdrawing(market, ["attic/emma"]))
    == ["ann/kim attic/kim 12.50 2027-01-15", "ann/nana attic/nana 12.50 2027-01-15"]
  expect sold(withdrawing(market, ["attic/emma", "attic/nana"])) == ["bo/kim attic/kim 16.00"]
}

test "a refund is spent only as far as a lowered budget allows" {
  var market = after(ann_holding(), "2027-01-12", [listed("attic/emma/2", 5)])
  market.buyers[0].spent[january(1).year_month()] = 50
  market.buyers[0].monthly_budget = 34.99
  expect missed(withdrawing(market, ["attic/emma"]))[0]
    == "ann/emma: getting attic/emma/2 would add 9.00, with 8.99 left in the month's budget"

  market.buyers[0].monthly_budget = 35
  expect spent(withdrawing(market, ["attic/emma"]), 1) == 35
}

test "a request that waits again, and a copy that's pushed out, come first in ties" {
  var market = after(second_day(), "2027-01-13", [listed("attic/kim/2", 10)])
  market.requests = [wanted("bo/walden", 20)]
  leftovers = withdrawing(market, ["attic/emma"]).leftovers()
  expect leftovers.requests.map(it => it.id) == ["ann/emma", "bo/walden", "ann/kim"]
  expect leftovers.listings.map(it => it.id) == ["attic/kim", "attic/kim/2"]
}

test "copies that are pushed out count toward the contested limit" {
  var market = after(
    after(
      ann_holding(),
      "2027-01-12",
      [listed("attic/kim", 10), listed("attic/nana", 10)],
      [wanted("ann/nana", 12, placed: "2026-02-02")],
    ),
    "2027-01-13",
    [],
    [wanted("bo/kim", 20, placed: "2026-03-01"), wanted("bo/nana", 20, placed: "2026-03-02")],
  )
  expect sold(withdrawing(market, ["attic/emma"]))
    == ["bo/kim attic/kim 12.50", "bo/nana attic/nana 12.50"]

  market.requests.extend([
    wanted("cy/kim", 20, placed: "2026-04-01"),
    wanted("cy/nana", 20, placed: "2026-04-02"),
  ])
  expect sold(withdrawing(market, ["attic/emma"]))
    == ["bo/kim attic/kim 14.00", "cy/nana attic/nana 14.00"]
}

// Ann's Emma and Kim are held, and Kim relies on Emma. Today she wins the one contested copy that
// she may, and Bo asks for Kim.
fn at_limit_with(replacements: List<Listing>) -> Market {
  var market = ann_holding()
  market.listings = [listed("attic/emma", 10), listed("attic/kim", 10)]
  market.requests.push(wanted("ann/nana", 30, placed: "2026-03-01"))
  after(market, "2027-01-12", replacements + [listed("barn/nana", 10)], [
    wanted("bo/nana", 30, placed: "2027-01-12"),
    wanted("bo/kim", 30, placed: "2027-01-12"),
  ])
}

test "a held copy that goes back to its request doesn't count toward the contested limit" {
  mended = withdrawing(at_limit_with([listed("attic/emma/2", 10)]), ["attic/emma"])
  expect sold(mended) == [
    "ann/nana barn/nana 14.00",
    "ann/emma attic/emma/2 12.50 2027-01-15",
    "ann/kim attic/kim 12.50 2027-01-15",
  ]
  expect spent(mended, 1) == 39

  expect sold(withdrawing(at_limit_with([]), ["attic/emma"]))
    == ["ann/nana barn/nana 14.00", "bo/kim attic/kim 14.00"]
}

// Ann's older request could use Kim too, but Kim is contested for any request but the one that it
// was held for.
test "a held copy that goes back to its request can be a companion at the contested limit" {
  var market = at_limit_with([listed("attic/emma/2", 10)])
  market.held[0].books[0].request.editions.push("kim")
  market.held[0].books[0].request.top_price = 13
  market.listings[0].price = 10.25
  expect sold(withdrawing(market, ["attic/emma"])) == [
    "ann/nana barn/nana 14.00",
    "ann/emma attic/emma/2 12.75 2027-01-15",
    "ann/kim attic/kim 12.50 2027-01-15",
  ]
}

test "a held copy that's left unsold is an ordinary listing the next day, for its own request too" {
  var market = Market { ..ann_holding(), contested_limit: 0 }
  market.sellers[0].hold_days = 7
  market.listings = [listed("attic/emma", 10), listed("attic/kim", 10)]
  expect sold(settle(market))
    == ["ann/emma attic/emma 12.50 2027-01-15", "ann/kim attic/kim 12.50 2027-01-15"]

  var next = withdrawing(after(market, "2027-01-12"), ["attic/emma"]).leftovers()
  expect next.listings == [listed("attic/kim", 10)]

  next.date = january(13)
  next.listings.push(listed("attic/emma/2", 10))
  next.requests.push(wanted("bo/kim", 20, placed: "2027-01-13"))
  settlement = settle(next)
  expect sold(settlement) == ["ann/emma attic/emma/2 14.00 2027-01-20"]
  expect settlement.outcome().unsold == ["attic/kim"]
  expect missed(settlement) == [
    "ann/kim: getting attic/kim would pass the limit on contested copies",
    "bo/kim: getting attic/kim would pass the limit on contested copies",
  ]
}

// January's parcel has been put off until February 10, and Kim has opened another since.
fn two_months() -> Market {
  var market = february()
  (market.held[0].ships, market.held[0].paid_in) = (day("2027-02-10"), january(1).year_month())
  after(market, "2027-02-03")
}

test "a parcel that's been put off stays in its own month" {
  settlement = settle(two_months())
  expect sold(settlement)
    == ["ann/emma attic/emma 24.00 2027-02-10", "ann/kim attic/kim 13.00 2027-02-09"]
  expect spent(settlement, 1) == 24 and spent(settlement, 2) == 13
  expect settlement.leftovers().held.map(it => it.paid_in) == [some(january(1).year_month()), none]
}

test "a withdrawal from a put-off parcel leaves this month's to share a later book's postage" {
  var market = two_months()
  market.listings.push(listed("attic/emma/2", 27.50))
  settlement = withdrawing(market, ["attic/emma"])
  expect sold(settlement)
    == ["ann/kim attic/kim 11.50 2027-02-09", "ann/emma attic/emma/2 30.00 2027-02-09"]
  expect spent(settlement, 1) == 0 and spent(settlement, 2) == 41.50
}

test "replacements keep their marks, so one buyer may get several that another went without" {
  var market = Market { ..ann_holding(), contested_limit: 2 }
  market.buyers[1].hold_days = 7
  market.listings = [
    listed("attic/emma", 5),
    listed("attic/kim", 5),
    listed("attic/emma/2", 5),
    listed("attic/kim/2", 5),
  ]
  market.requests.extend([
    wanted("bo/emma", 20, placed: "2026-03-01"),
    wanted("bo/kim", 20, placed: "2026-03-02"),
  ])

  // Nobody is waiting for these two in the morning, so they aren't contested.
  next = after(market, "2027-01-12", [listed("attic/emma/3", 6), listed("attic/kim/3", 6)])
  var settlement = settle(Market { ..next, contested_limit: 1 })
  settlement.withdraw(["attic/emma", "attic/kim", "attic/emma/2", "attic/kim/2"])
  expect sold(settlement)
    == ["ann/emma attic/emma/3 8.50 2027-01-15", "ann/kim attic/kim/3 8.50 2027-01-15"]
  expect missed(settlement)
    == ["bo/emma: attic/emma/2 was withdrawn", "bo/kim: attic/kim/2 was withdrawn"]
}
