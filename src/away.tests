// Nothing is sent while a buyer is away.
import json
import ./market { Market }
import ./money { Money }
import ./samples { ann_away, day, listed }
import ./settled { after, missed, printed, sold, spent, withdrawing }
import ./settlement { settle }

fn back_on(take market: Market, date: Str?) -> Market {
  market.buyers[0].back_on = date.map(text => day(text))
  market
}

// What happens to each of Ann's parcels, in the outcome and in the leftovers alike.
fn fates(market: Market) -> List<Text> {
  settlement = settle(market)
  outcome = settlement.outcome()
  expect settlement.leftovers().held.map(it => it.ships) == outcome.held.map(it => it.ships)
  outcome.shipments.filter(it => it.buyer == "ann").map(it => "sent, dated {it.ships}")
    + outcome.held.filter(it => it.buyer == "ann").map(it => "held until {it.ships}")
}

test "a parcel is held until its buyer is back, and is paid for at once" {
  settlement = settle(ann_away())
  expect spent(settlement, 1) == 24
  expect printed(settlement) == """
    Parcels:
      attic to bo: 1 book, 14.00 including 4.00 postage
        bo/nana gets attic/nana for 10.00 + 4.00
    Held:
      attic to ann: 1 book, 24.00 including 4.00 postage, ships 2027-01-20
        ann/emma gets attic/emma for 20.00 + 4.00
    Misses:
      ann/kim (ann): none of its editions is listed
    Unsold: none

    """

  leftovers = json.encode(settlement.leftovers())
  expect leftovers.contains(`"back_on":"2027-01-20"},{"id":"bo"`)
  expect leftovers.count("back_on") == 1 and not leftovers.contains("paid_in")
}

test "a later book joins an away buyer's parcel, which ships on the day that they're back" {
  joined = after(ann_away(), "2027-01-12", [listed("attic/kim", 10)])
  expect sold(settle(joined))
    == ["ann/emma attic/emma 22.50 2027-01-20", "ann/kim attic/kim 12.50 2027-01-20"]
  expect settle(joined).outcome().held[0].total == 35

  eve = after(joined, "2027-01-19")
  expect fates(eve) == ["held until 2027-01-20"]
  expect fates(after(eve, "2027-01-20")) == ["sent, dated 2027-01-20"]
  expect spent(settle(after(eve, "2027-01-20")), 1) == 35
}

test "a parcel waits for the later of its own date and its buyer's return" {
  expect fates(ann_away(14)) == ["held until 2027-01-22"]
  expect fates(ann_away(7)) == ["held until 2027-01-20"]
}

test "an overdue parcel waits for its buyer, unless they're back" {
  home = back_on(ann_away(7), none)
  expect fates(home) == ["held until 2027-01-15"]
  expect fates(back_on(after(home, "2027-01-17"), "2027-01-20")) == ["held until 2027-01-20"]
  expect fates(back_on(after(home, "2027-01-17"), "2027-01-17")) == ["sent, dated 2027-01-15"]
  expect fates(back_on(after(home, "2027-01-15"), "2027-01-16")) == ["held until 2027-01-16"]
}

test "a parcel is put off with its buyer's return, but isn't brought forward" {
  market = after(ann_away(), "2027-01-12")
  expect fates(back_on(market, "2027-01-25")) == ["held until 2027-01-25"]
  expect fates(back_on(market, "2027-01-14")) == ["held until 2027-01-20"]
  expect fates(back_on(market, none)) == ["held until 2027-01-20"]
}

test "a copy that's waiting for its buyer can be withdrawn" {
  settlement = withdrawing(after(ann_away(), "2027-01-12"), ["attic/emma"])
  expect settlement.outcome().held.is_empty() and settlement.leftovers().held.is_empty()
  expect spent(settlement, 1) == 0 and missed(settlement)[0] == "ann/emma: attic/emma was withdrawn"
}

test "a back_on that has come changes nothing, and is kept as it was given" {
  market = back_on(ann_away(each(0, 7)), each("2027-01-08", "2026-12-01"))
  expect settle(market).outcome() == settle(back_on(market, none)).outcome()
  expect settle(market).leftovers().buyers[0].back_on == market.buyers[0].back_on
}

// Ann is away until March 9, and a month after Emma was sold to her, Kim is listed.
fn long_trip(price: Money) -> Market {
  after(back_on(ann_away(), "2027-03-09"), "2027-02-08", [listed("attic/kim", price)])
}

test "over a month's end, each book is paid for in the month that it's sold" {
  expect missed(settle(long_trip(10)))
    == ["ann/kim: attic/kim would cost 14.00 with postage, over the top price of 13.00"]

  expect fates(long_trip(9)) == ["held until 2027-03-09", "held until 2027-03-09"]
  settlement = settle(after(after(long_trip(9), "2027-03-08"), "2027-03-09"))
  expect [spent(settlement, 1), spent(settlement, 2), spent(settlement, 3)] == [24, 13, 0]
  expect printed(settlement) == """
    Parcels:
      attic to ann: 1 book, 24.00 including 4.00 postage
        ann/emma gets attic/emma for 20.00 + 4.00, sold 2027-01-08
      attic to ann: 1 book, 13.00 including 4.00 postage
        ann/kim gets attic/kim for 9.00 + 4.00, sold 2027-02-08
    Misses: none
    Unsold: none

    """
}

test "a parcel that's dated next month takes this month's books, from this month's budget" {
  var market = after(back_on(ann_away(), "2027-02-10"), "2027-01-31", [listed("attic/kim", 10)])
  expect sold(settle(market))
    == ["ann/emma attic/emma 22.50 2027-02-10", "ann/kim attic/kim 12.50 2027-02-10"]
  expect spent(settle(market), 1) == 35 and spent(settle(market), 2) == 0

  market.buyers[0].monthly_budget = 34.99
  expect missed(settle(market))
    == ["ann/kim: getting attic/kim would add 11.00, with 10.99 left in the month's budget"]
}

test "parcels keep a later month's date if their buyer comes back early" {
  market = back_on(after(long_trip(9), "2027-02-09"), each(none, some("2027-02-10")))
  expect fates(after(market, "2027-03-08")) == ["held until 2027-03-09", "held until 2027-03-09"]
}

test "last month's overdue parcel waits, and a withdrawal comes off last month's spending" {
  market = back_on(after(back_on(ann_away(7), none), "2027-02-02"), "2027-02-10")
  expect fates(market) == ["held until 2027-02-10"]

  next = after(market, "2027-02-03")
  expect spent(settle(next), 1) == 24 and spent(withdrawing(next, ["attic/emma"]), 1) == 0
}

test "a buyer can be away until the calendar's last day" {
  market = back_on(Market { ..ann_away(), date: day("9999-11-30") }, "9999-12-31")
  expect fates(after(market, "9999-12-30")) == ["held until 9999-12-31"]
}
