# Used Book Want Lists

Collectors on a secondhand marketplace leave standing requests for books. Each request names the
editions that will do, a lowest condition, and a top price that includes postage. This library takes a
day's listings and decides who gets which copy, which is called settling the day. A small command
drives it.

It serves the oldest requests first, and keeps each buyer within their monthly budget. It puts a buyer's
books from one seller in one parcel, since a seller charges one rate for the first book and no more than
that for each further one. If it can't fill a request, it says why.

A copy is **contested** if two or more buyers want it, and there aren't plainly enough other copies to go
around. The market's `contested_limit` is the most such copies that one buyer may win in a settlement.
[NOTES.md](NOTES.md) has the exact test, and the other detailed rules.

## Settling a day, and then the next

Run these commands from the top of the project. The first builds the program, and the second settles
the market in [examples/day.json](examples/day.json).

```sh
stet build
tmp/main examples/day.json
```
```text
Parcels:
  attic to ann: 1 book, 44.00 including 4.00 postage
    R1 gets L1 for 40.00 + 4.00
  attic to bo: 1 book, 29.00 including 4.00 postage
    R4 gets L2 for 25.00 + 4.00
  barn to cy: 2 books, 24.00 including 4.00 postage
    R5 gets L3 for 8.00 + 2.00
    R6 gets L4 for 12.00 + 2.00
Misses:
  R2 (ann): getting L2 would pass the limit on contested copies
  R3 (bo): L1 went to an older request
  R7 (bo): getting L5 would add 33.50, with 31.00 left in the month's budget
  R8 (ann): the best copy, L5, is only fair
Unsold:
  L5
```

The command saves nothing. To go on, ask it for the day's **leftovers**, which are a market with the
waiting requests, the unsold copies and each buyer's spending so far. Then set the date, add any new
listings and requests, and settle that. Here `sed` does the editing, and lists another copy of Kim.

```sh
tmp/main examples/day.json --print leftovers > tmp/leftovers.json
kim='{"id": "L6", "seller": "barn", "edition": "kim-1901", "condition": "good", "price": 20.00}'
sed -e 's/"date": "2027-01-08"/"date": "2027-01-09"/' -e "s/\"listings\": \[/&$kim,/" \
  tmp/leftovers.json > tmp/next.json
tmp/main tmp/next.json
```
```text
Parcels:
  barn to ann: 1 book, 23.50 including 3.50 postage
    R2 gets L6 for 20.00 + 3.50
Misses:
  R3 (bo): none of its editions is listed
  R7 (bo): getting L5 would add 33.50, with 31.00 left in the month's budget
  R8 (ann): the best copy, L5, is only fair
Unsold:
  L5
```

With no file, the command reads standard input. With `--print json`, it prints the outcome for another
program to read.

| Exit code | Meaning |
|-|-|
| 0 | The day was settled. |
| 1 | The market was refused, or a withdrawn listing is unknown. |
| 2 | An option is wrong, or the file can't be read. |
| 3 | The output is incomplete, as when the disk is full. |
| 141 | The output's reader went away, as `head` does. |

### The input

[examples/held.json](examples/held.json) shows every field except `back_on` and `paid_in`, which are
explained below. Only `spent`, `hold_days`, `back_on`, `held` and `paid_in` are optional, and the
leftovers fill in `spent`, `held` and `paid_in` for you. From worst to best, the conditions are `poor`,
`fair`, `good`, `very_good`, `near_fine`, `fine` and `as_new`.

### Withdrawing a copy

If a seller can't supply a copy after all, run the day again with `--withdraw`, as in
`tmp/main examples/day.json --withdraw L4`. Its parcel's other books are checked against their top
prices, and the waiting requests are offered what's unsold. For a further withdrawal on the same day,
give all of that day's withdrawals, in the order that they happened.

### Holding a parcel for later books

If a buyer and a seller both give `hold_days`, from 0 to 30, their parcel is **held** for the smaller
number of days, or until the month's last day if that's sooner. Later books join it at the rates that it
opened with. The command `tmp/main examples/held.json` settles a day on which one does, and its report
includes these lines:

```text
Held:
  attic to ann: 2 books, 35.00 including 5.00 postage, ships 2027-01-15
    R1 gets L1 for 20.00 + 2.50, sold 2027-01-08
    R2 gets L2 for 10.00 + 2.50
```

A held copy can be withdrawn in any settlement, up to the one that ships it. A withdrawal that arrives
between two settlements can be given to the earlier one, before its leftovers are taken. Then a request
that loses a held copy is already waiting when the next day's listings are shared out.

A buyer who's travelling can give `back_on`, a date up to 60 days ahead. Their requests are served as
usual, but their parcels are held at least until that day, whatever the `hold_days`. Books are still
paid for in the month that they're sold, so a trip over a month's end can leave a seller holding a
parcel for each month. In the leftovers, one that's dated after its month names that month as `paid_in`.

## Using the library

Build a `Market` ([src/market.stet](src/market.stet)) and pass it to `settle`. The settlement that you
get back can `withdraw` copies, and gives you its `outcome` ([src/outcome.stet](src/outcome.stet)) and
its `leftovers`. This example is in [examples/library.stet](examples/library.stet):

```stet
import io
import json
import /src/market { Market }
import /src/settlement { settle }

fn main() {
  var settlement = settle(json.decode_strict<Market>(io.read("examples/day.json")))
  settlement.withdraw(["L4"])
  for miss in settlement.outcome().misses { Console.print("{miss.request}: {miss.reason}") }
  Console.print("{settlement.leftovers().requests.size} requests are still waiting")
}
```

Run it from the top of the project with this command:

```sh
stet run examples/library.stet
```

The library is laid out as a program, so `stet add` refuses it, and its callers have to be in this project.

## What's proved and what's tested

These are **proved** of what `outcome` returns, for any market that `settle` accepts and after any
withdrawals. [src/promises.stet](src/promises.stet) states them in terms of that market, and
they cover the held parcels as well as those that ship.

- A copy goes to one buyer, and a request gets at most one copy. A withdrawn copy goes to nobody.
- A buyer gets only an edition that their request named, in at least its lowest condition, from the
  seller who listed it and at the listed price.
- No book's price plus its share of postage is over its request's top price.
- A parcel's total is its prices plus its postage. The shares add up to the postage, and are even to
  within a cent.
- A settlement never raises a buyer's spending for the month to more than their budget.
- A parcel's books were all sold in one month. A settlement shows a buyer at most one parcel from each
  seller for each month.
- A new parcel is at its seller's rates, and is dated this month. A held one keeps its rates, its month
  and its date. But if the buyer is away until a later day, either is dated `back_on`.
- A held parcel keeps all its books, for the same requests, unless one of its copies is withdrawn.
- A parcel ships if its date has come, and is held if it hasn't.
- Nothing ships to a buyer before their `back_on`.

These are **proved** of what `leftovers` returns:

- A buyer's spending rises by each new parcel's total, and changes by as much as each held one's total
  has. So over all its days, a parcel adds just its final total, to the month that its books were sold in.
- The budgets, the postage rates, everyone's `hold_days` and `back_on`, and the contested limit are
  unchanged.
- Its held parcels are just the outcome's, with the same dates, months, books and totals. So one
  that has shipped can't ship again.
- Every listing and request in it was given or held, and none is now sold, withdrawn or filled.

These are **proved** further inside:

- A buyer never has more copies that are marked as contested than the market's limit, leaving out just
  those that are with the requests that they were held for. Those never count, even if they left their
  parcels and came back.
- When a parcel loses a copy, another book drops out only if it would be over its top price in what's
  left of the parcel, with its share rounded up to the cent.
- The ledger is never asked for a sale that would break these rules. For one kind of sale, that's
  because it's checked first, as the list of run-time checks below says.
- A withdrawal that fails changes nothing.

**Where the proofs stop.** They're about calls that return, and a settlement that sold nothing new would
satisfy them. Every copy that you withdraw is proved to be withdrawn, but that no other copy is treated
as withdrawn is only tested. The proofs trust the order of the conditions in src/market.stet and the
standard library's calendar, and don't cover JSON or the printed report. From one day to the next, a budget
or a held parcel is kept only if the caller starts from the last leftovers, taken after any withdrawals.

These are **only tested**, by examples and by an independent audit of thousands of generated markets:

- The right copies are marked as contested. Before any withdrawal, nobody wins more than the limit of
  those that others went without.
- Requests are served by age, between buyers and among one buyer's requests, and newer ones keep only
  the books that an older one needs for postage.
- The quick search makes the same choices, and gives the same reasons, as one that tries every copy.
- No request misses an unsold copy that it could have had alone or in a pair, and no swap to a cheaper
  copy is left unmade.
- Each request is either filled or listed as a miss, and the unsold copies are all listed.
- Each miss's reason is true, blames nothing else for a copy that was too dear anyway, and is at least
  as close as any other copy alone, or any pair of unsold copies.
- A withdrawal leaves other parcels' books in place, through the library and the command.
- A new parcel is due on the right day, and each book shows the right day of its month as `sold`.
- An earlier month's parcel takes no more books, and held books are left out of other requests' misses.
- The right books stay in a held parcel after one of its copies is withdrawn, and the rest go back on sale.
- The leftovers lose no waiting request or unsold copy, and keep both of a held parcel's rates. They're
  accepted again, and budgets are kept, over months of days that are passed on as JSON.
- Settling finishes, and doesn't panic.

The order of the conditions, the preference among bundles, most tie-breaks, the refusal of bad input and
the rest of the command are tested by examples alone.

These are **checked at run time**. Each would take a bug to fail, and then the program panics instead
of giving an answer.

- When newer requests give up their books for an older one, its purchase has to be one that the rules
  allow ([src/room.stet](src/room.stet)).
- While it chooses which books they keep, each book has to fit some size of parcel, and a parcel's own
  books have to be enough to share its postage ([src/leeway.stet](src/leeway.stet)).
- In explaining a miss, `outcome` mustn't come upon a copy, or a set of books that share postage, that
  should have been sold ([src/misses.stet](src/misses.stet)).
- In finding the largest parcel that a buyer could fill, the graph of requests and copies has to be
  well formed ([src/reach.stet](src/reach.stet)).

Stet also checks any index or sum that it hasn't proved to be in range.

To run the proofs and then the tests, use `stet prove` and `stet test --scripts`.

## How long it takes

A day of 200,000 requests and 100,000 listings takes a second or two, and 260 MB. Each withdrawal adds
about a tenth of a second, or up to a second if it takes a held book out of its parcel.

The time grows with the number of requests times the copies that suit each. So 4,000 requests for 2,000
copies of one to three editions usually take a second or two, with the report, even if a few dealers
have all the requests and need to share postage. They take 3 to 5 seconds if a thousand buyers do, at
top prices of 12.00 to 16.00 for copies at 10.00 to 13.00.

**One kind of day is slow.** If a hundred or more buyers want the same few editions, nearly all of
them need shared postage, and their budgets and the contested limit let their parcels form, they can
break up each other's parcels a million times or more. Doubling such a day makes it six to eight times
slower. In a survey of 500 assorted days with 4,000 requests and 2,000 copies, 18 took over 10 seconds,
and all were of this kind. It's worst when the copies cost much the same or the parcels have to be
large. These times are for days of that size with one edition, and postage of 4.00 and 1.00:

| Buyers | Sellers | Prices | Top prices | Budgets | Contested limit | Time |
|-|-|-|-|-|-|-|
| 1,000 | 30 | 10.00 to 13.00 | 12.00 to 14.00 | 100.00 | 5 | about 30 seconds |
| 2,000 | 1 | 10.00 | 12.00 to 14.00 | 100.00 | 3 | 2 minutes |
| 300 | 100 | 10.00 to 11.00 | 12.00 | 500.00 | 5,000 | 6 minutes |
| 100 | 30 | 10.00 | 11.20 | 500.00 | 5,000 | 15 minutes, the worst that we timed |
