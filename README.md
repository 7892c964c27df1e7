# Used Book Want Lists

A library that shares a day's newly listed secondhand books among buyers' standing requests, and a
small command that drives it. It serves the oldest requests first, limits how many contested copies
one buyer wins, combines books into parcels to save postage, and explains each miss.
[NOTES.md](NOTES.md) has the detailed rules.

## The command

    stet build
    tmp/main examples/day.json                    # the parcels, the misses and the unsold copies
    tmp/main examples/day.json --withdraw L4      # the same, after L4's parcel has lost it
    tmp/main examples/day.json --print json       # the same as the first, for another program
    tmp/main examples/day.json --print leftovers  # the market to start the next day from

The first of those prints, in part:

    Parcels:
      barn to cy: 2 books, 24.00 including 4.00 postage
        R5 gets L3 for 8.00 + 2.00
        R6 gets L4 for 12.00 + 2.00
    Misses:
      R2 (ann): getting L2 would pass the limit on contested copies
      R3 (bo): L1 went to an older request
      R7 (bo): getting L5 would add 33.50, with 31.00 left in the month's budget

[examples/day.json](examples/day.json) shows every field of the input, and only `spent` is optional.
The conditions are `poor`, `fair`, `good`, `very_good`, `near_fine`, `fine` and `as_new`. With no
file, the command reads standard input. It saves nothing, so to go on to the next day, take the
leftovers, set `date`, and add the new listings and requests.

It exits with 1 for a bad market or an unknown listing, 2 for a bad option or an unreadable file,
and 3 if its output was lost.

## The library

Build a `Market` (src/market.stet), and read an `Outcome` (src/outcome.stet). From a file in src/:

```stet
import io
import json
import ./market { Market }
import ./settlement { settle }

fn main() {
  var settlement = settle(json.decode_strict<Market>(io.read("examples/day.json")))
  settlement.withdraw(["L4"])
  for miss in settlement.outcome().misses { Console.print("{miss.request}: {miss.reason}") }
  Console.print("{settlement.leftovers().requests.size} requests are still waiting")
}
```

A day of 200,000 requests and 100,000 listings takes about 2 seconds and 230 MB. The time grows with
the number of requests times the copies that suit each, so 4,000 requests for 2,000 copies of just
three editions take about 6 seconds.

## What's proved and what's tested

Every sale goes through a ledger of buyers' accounts and their parcels. These are **proved** of it,
whatever sales and withdrawals are made:

- No book's price plus its share of postage is over its top price. The shares are even to within a
  cent, and add up to the parcel's postage.
- When a parcel loses a copy, any other book that leaves with it would be over its top price if it
  were put back alone, with its share rounded up to the cent.
- A buyer's parcels, with postage, never cost more than their account's allowance. An allowance is
  the monthly budget less that month's spending, or nothing if that's all gone.
- A buyer never holds more copies that are marked as contested than the limit.

That a copy is in one parcel at most, and that a request gets one copy at most, is **checked on
every sale**, which panics if it would break that. It's proved that this check is enough.

These are **only tested**, by examples and by an independent audit of thousands of generated markets:

- that the ledger is given the right prices, budgets and postage, and the outcome copies it correctly
- editions, conditions, and which copies are contested
- serving by age, and that no request misses an unsold copy that it could have had alone or in a pair
- that each miss's reason is true, and that a withdrawal leaves other parcels' books in place
- that settling finishes, and doesn't panic

Moving books to save postage, the leftovers and the command are tested by examples alone.
