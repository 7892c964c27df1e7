// Parcels that are held open for later books. The numbered cases are the owner's.
import time
import ./market { Buyer, Listing, Market, Request, Seller }
import ./money { Amount, Money }
import ./postage { Postage }
import ./report { report }
import ./samples { january }
import ./settlement { Settlement, settle }

fn day(text: Str) -> time.Date { time.Date.parse(text) else panic("no such day") }

fn copy_of(id: Str, edition: Str, price: Money) -> Listing {
  Listing { id, seller: "attic", edition, condition: :good, price }
}

fn asks(id: Str, buyer: Str, edition: Str, top_price: Money, placed: Str) -> Request {
  Request {
    id,
    buyer,
    placed: day(placed),
    editions: [edition],
    lowest_condition: :good,
    top_price,
  }
}

pub fn first_day() -> Market {
  Market {
    date: january(8),
    contested_limit: 1,
    sellers: [
      Seller { id: "attic", postage: Postage { first_book: 4, each_further: 1 }, hold_days: 14 },
    ],
    buyers: [
      Buyer { id: "ann", monthly_budget: 100, hold_days: 7 },
      Buyer { id: "bo", monthly_budget: 100 },
    ],
    listings: [copy_of("L1", "emma", 20)],
    requests: [
      asks("R1", "ann", "emma", 30, "2026-01-01"),
      asks("R2", "ann", "kim", 13, "2026-02-01"),
    ],
  }
}

fn printed(settlement: Settlement) -> Text { report(settlement.outcome(), settlement.date()) }

// Ann's spending in a month of 2027.
fn spent(settlement: Settlement, month: time.Month) -> Amount {
  settlement.leftovers().buyers[0].spent.get(time.YearMonth { year: 2027, month }) else 0
}

test "case 1: a parcel is held, and is paid for at once" {
  settlement = settle(first_day())
  expect spent(settlement, 1) == 24
  expect printed(settlement) == """
    Parcels: none
    Held:
      attic to ann: 1 book, 24.00 including 4.00 postage, ships 2027-01-15
        R1 gets L1 for 20.00 + 4.00
    Misses:
      R2 (ann): none of its editions is listed
    Unsold: none

    """
}

test "a parcel that's opened on the month's last day ships at once" {
  outcome = settle(Market { ..first_day(), date: january(31) }).outcome()
  expect outcome.held.is_empty() and outcome.shipments.map(it => it.ships) == [january(31)]
}
