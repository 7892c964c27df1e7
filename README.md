# Used Book Want Lists

A library that shares a day's newly listed secondhand books among buyers' standing requests, and a
small command that drives it. It serves the oldest requests first, limits how many contested copies
one buyer wins, combines books into parcels to save postage, holds those open for later books, and
explains each miss. [NOTES.md](NOTES.md) has the detailed rules.

## The command

    stet build
    tmp/main examples/day.json                    # the parcels, the misses and the unsold copies
    tmp/main examples/day.json --withdraw L4      # the same, after L4's parcel has lost it
    tmp/main examples/day.json --print json       # the same as the first, for another program
    tmp/main examples/day.json --print leftovers  # the market to start the next day from
    tmp/main examples/held.json                   # a day that starts with a held parcel

The first of those prints, in part:

    Parcels:
      barn to cy: 2 books, 24.00 including 4.00 postage
        R5 gets L3 for 8.00 + 2.00
        R6 gets L4 for 12.00 + 2.00
    Misses:
      R2 (ann): getting L2 would pass the limit on contested copies
      R3 (bo): L1 went to an older request
      R7 (bo): getting L5 would add 33.50, with 31.00 left in the month's budget

If a buyer and a seller both give `hold_days`, from 0 to 30, a parcel waits for the smaller number of
days, or until the month ends, and later books join it. The last command above prints, in part:

    Held:
      attic to ann: 2 books, 35.00 including 5.00 postage, ships 2027-01-15
        R1 gets L1 for 20.00 + 2.50, sold 2027-01-08
        R2 gets L2 for 10.00 + 2.50

A buyer who's travelling can give `back_on`, a date up to 60 days ahead. Their requests are served as
usual, but their parcels are held at least until that day, whatever the `hold_days`. Books are still
paid for in the month that they're sold, so a trip over a month's end can leave a seller holding a
parcel for each month. In the leftovers, one that's dated after its month names that month as `paid_in`.

[examples/held.json](examples/held.json) shows every other field of the input. Only `spent`,
`hold_days`, `back_on`, `held` and `paid_in` are optional, and the leftovers fill in `spent` and `held`.
The conditions are `poor`, `fair`, `good`, `very_good`, `near_fine`, `fine` and `as_new`. With no
file, the command reads standard input. It saves nothing, so to go on to the next day, take the
leftovers, set `date`, and add the new listings and requests. For a further withdrawal on the same
day, run it again with all of that day's withdrawals, in the order that they happened. A held copy
can be withdrawn in any settlement, up to the one that ships it. A withdrawal that arrives between two
settlements can be given to the earlier one, before its leftovers are taken. Then a request that loses
a held copy is already waiting when the next day's listings are shared out.

It exits with 1 for a bad market or an unknown listing, 2 for a bad option or an unreadable file,
and 3 if its output was lost.

## The library

Build a `Market` (src/market.stet), and read an `Outcome` (src/outcome.stet). From a file in src/:

```stet
import io
import json
import ./market { Market }
import ./settlement { settle }

fn main() {
  var settlement = settle(json.decode_strict<Market>(io.read("examples/day.json")))
  settlement.withdraw(["L4"])
  for miss in settlement.outcome().misses { Console.print("{miss.request}: {miss.reason}") }
  Console.print("{settlement.leftovers().requests.size} requests are still waiting")
}
```

A day of 200,000 requests and 100,000 listings takes about 2 seconds and 260 MB. Each withdrawal adds
about a fifth of a second, or nearly a second if it takes a held book out of its parcel. The time grows
with the number of requests times the copies that suit each. So 4,000 requests for 2,000 copies of one
to three editions usually take a second or two, with the report, even if a few dealers have all the
requests and need to share postage. They take 3 to 5 seconds if a thousand buyers do, at top prices of
12.00 to 16.00 for copies at 10.00 to 13.00.

**One kind of day stays slow.** If a hundred or more buyers want the same few editions, nearly all of
them need shared postage, and their budgets and the contested limit let their parcels form, they can
break up each other's parcels a million times or more. Doubling such a day makes it six to eight times
slower. Of 500 assorted days of the size above, 18 took over 10 seconds, and all were of this kind. It's
worst when the copies cost much the same or the parcels have to be large. These are for one edition,
with postage of 4.00 and 1.00:

| Buyers | Sellers | Prices | Top prices | Budgets | Contested limit | Time |
|-|-|-|-|-|-|-|
| 1,000 | 30 | 10.00 to 13.00 | 12.00 to 14.00 | 100.00 | 5 | 30 to 40 seconds |
| 2,000 | 1 | 10.00 | 12.00 to 14.00 | 100.00 | 3 | 2 minutes |
| 300 | 100 | 10.00 to 11.00 | 12.00 | 500.00 | 5,000 | 7 minutes |
| 100 | 30 | 10.00 | 11.20 | 500.00 | 5,000 | 17 minutes, the worst that we timed |

## What's proved and what's tested

These are **proved** of what `outcome` returns, for any market that `settle` accepts and after any
withdrawals. [src/promises.stet](src/promises.stet) states them in terms of that market, and
they cover the held parcels as well as those that ship.

- A copy goes to one buyer, and a request gets at most one copy. A withdrawn copy goes to nobody.
- A buyer gets only an edition that their request named, in at least its lowest condition, from the
  seller who listed it and at the listed price.
- No book's price plus its share of postage is over its request's top price.
- A parcel's total is its prices plus its postage. The shares add up to the postage, and are even to
  within a cent.
- A settlement never raises a buyer's spending for the month to more than their budget.
- A parcel's books were all sold in one month. A settlement shows a buyer at most one parcel from each
  seller for each month.
- A new parcel is at its seller's rates, and is dated this month. A held one keeps its rates, its month
  and its date. But if the buyer is away until a later day, either is dated `back_on`.
- A held parcel keeps all its books, for the same requests, unless one of its copies is withdrawn.
- A parcel ships if its date has come, and is held if it hasn't.
- Nothing ships to a buyer before their `back_on`.

These are **proved** of what `leftovers` returns:

- A buyer's spending rises by each new parcel's total, and changes by as much as each held one's total
  has. So over all its days, a parcel adds just its final total, to the month that its books were sold in.
- The budgets, the postage rates, everyone's `hold_days` and `back_on`, and the contested limit are
  unchanged.
- Its held parcels are just the outcome's, with the same dates, months, books and totals. So one
  that has shipped can't ship again.
- Every listing and request in it was given or held, and none is now sold, withdrawn or filled.

These are **proved** further inside:

- A buyer never has more copies that are marked as contested than the market's limit, leaving out just
  those that are with the requests that they were held for. Those never count, even if they left their
  parcels and came back.
- When a parcel loses a copy, another book drops out only if it would be over its top price in what's
  left of the parcel, with its share rounded up to the cent.
- Settling never chooses a sale that would break these rules, so none of them rests on a check that
  panics.
- A withdrawal that fails changes nothing.

**Where the proofs stop.** They're about calls that return, and a settlement that sold nothing new would
satisfy them. Every copy that you withdraw is proved to be withdrawn, but that no other copy is treated
as withdrawn is only tested. The proofs trust the order of the conditions in src/market.stet and the
standard library's calendar, and don't cover JSON or the printed report. From one day to the next, a budget
or a held parcel is kept only if the caller starts from the last leftovers, taken after any withdrawals.

These are **only tested**, by examples and by an independent audit of thousands of generated markets:

- which copies are contested, and that, before any withdrawal, nobody wins more than the limit of those
  that others went without
- serving by age, between buyers and among one buyer's requests, and that newer ones keep only the
  books that an older one needs for postage
- that the quick search makes the same choices, and gives the same reasons, as one that tries every copy
- that no request misses an unsold copy that it could have had alone or in a pair, and that no swap
  to a cheaper copy is left unmade
- that each request is either filled or listed as a miss, and that the unsold copies are all listed
- that each miss's reason is true, blames nothing else for a copy that was too dear anyway, and is
  at least as close as any other copy alone, or any pair of unsold copies
- that a withdrawal leaves other parcels' books in place, through the library and the command
- which day a new parcel is due, which day of its month a book was `sold`, that an earlier month's
  parcel takes no more books, and that held books are left out of other requests' misses
- which books stay in a held parcel after one of its copies is withdrawn, and what becomes of the rest
- that the leftovers lose no waiting request or unsold copy and keep both of a held parcel's rates, and
  that they're accepted again, and budgets hold, over months of days that are passed on as JSON
- that settling finishes, and doesn't panic

The order of the conditions, the preference among bundles, most tie-breaks, the refusal of bad input and
the rest of the command are tested by examples alone.

Two things are **checked at run time**. `outcome` panics if, in explaining a miss, it comes upon a
sale that should have been made. Settling panics if newer requests give up their books for an older
one, and it still can't be filled.
