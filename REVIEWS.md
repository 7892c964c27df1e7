# Reviews

## 2027-01-08, of 944eb57

Two bugs, both seen in the built program. I found no lost book, wrong sum, early shipment or panic.

**Tried**
- 37,000 generated markets of six days each, with holding, trips over a month's end, changed rates and
  budgets, and withdrawals. A separate checker found nothing wrong with the copies, top prices, budgets,
  dates, spending or the figures in the misses, or with serving by age between buyers.
- Repeated fields and months, input that's cut short or given twice, odd amounts, dates and ids, the
  largest amounts, a full disk, and 60 MB of leftovers piped back in. Each was handled or refused.
- Timing: marketplaces of 200,000 requests, dealers with up to 40,000, and 3,500 days of at most 2,000
  requests and 2,000 copies. 14 of those days hadn't finished after 40 seconds.

### Bug 1: a small day takes minutes if a popular edition's buyers need to share postage

Ten sellers list 2,000 copies of one edition at 10.00 to 13.00, and 1,000 buyers have 4,000 requests for
it at 12.00 to 16.00. Save this as day.py, and run `python3 day.py 2000 4000 1000 10 1 100 3 12 16 > day.json`
and then `tmp/main day.json`.

```python
import json, random, sys
copies, requests, buyers, sellers, editions, budget, limit, low, high = map(int, sys.argv[1:])
r = random.Random(1)
print(json.dumps({"date": "2027-01-08", "contested_limit": limit,
  "sellers": [{"id": f"s{i}", "postage": {"first_book": 4, "each_further": 1}} for i in range(sellers)],
  "buyers": [{"id": f"b{i}", "monthly_budget": budget} for i in range(buyers)],
  "listings": [{"id": f"L{i}", "seller": f"s{i % sellers}", "edition": f"e{r.randrange(editions)}",
    "condition": "good", "price": r.randint(1000, 1300) / 100} for i in range(copies)],
  "requests": [{"id": f"R{i}", "buyer": f"b{r.randrange(buyers)}", "placed": "2026-01-01",
    "editions": [f"e{r.randrange(editions)}"], "lowest_condition": "good",
    "top_price": r.randint(low * 100, high * 100) / 100} for i in range(requests)]}))
```

**Right answer:** a few seconds. README.md says that the time grows with the requests times the copies
that suit each, and that 4,000 requests for 2,000 copies of three editions take about 2 seconds.

**What it did:** it took 146 seconds. Doubling the day makes it eight times slower, and not four.

| Arguments | The day | Seconds |
|-|-|-|
| `2000 4000 1000 10 1 100 3 12 16` | as above | 146 |
| `1000 2000 500 10 1 100 3 12 16` | half of it | 18 |
| `500 1000 250 10 1 100 3 12 16` | a quarter | 2 |
| `2000 4000 1000 10 1 100 3 17 21` | as above, but every top price covers full postage | 1 |
| `2000 4000 1000 1 3 100 5 13 16` | README.md's size, with three editions | 75 |
| `2000 4000 1000 1 3 100 5 17 20` | the same, but every top price covers full postage | 0.4 |

### Bug 2: a newer request that nobody needs for postage uses up an older one's budget

Sellers s and t charge 4.00 for the first book and nothing for further ones. s lists A, B and C, and t
lists X and Y. Each is its own edition, is good and costs 10.00. The contested limit is 5. Ann's budget
is 40.00, and Bo's and Cy's are 100.00. The requests, oldest first, are:

| | R1 | R2 | R3 | R4 | R5 | R6 | R7 |
|-|-|-|-|-|-|-|-|
| Buyer | Bo | Ann | Ann | Ann | Ann | Cy | Bo |
| Edition | X | A | X | B | C | Y | Y |
| Top price | 12.00 | 12.00 | 14.00 | 14.00 | 14.00 | 14.00 | 12.00 |

**Right answer:** Ann gets A and B for 24.00 and X for 14.00, and R5 misses. That's what she gets if R5
is left out. By rule 6 in NOTES.md, her newer requests can't keep R3 from a copy that it could buy by
itself, unless an older one needs them to share its postage. R2 needs R4, but doesn't need R5 too. The
owner also settled that a newer request passes an older one "only to share postage".

**What it did:** Ann got A, B and C for 34.00, X stayed unsold, and R3 was told "getting X would add 14.00,
with 6.00 left in the month's budget". A line under "Who gets what" allows this ("They keep a parcel in
which an older book relies on shared postage"), so NOTES.md disagrees with itself. I went by rule 6.

### For the owner to decide

README.md or NOTES.md names each of these, and I saw each happen. Postage is 4.00 and 1.00 unless it says.

1. **A collector who loses a held copy can lose the day's copy too.** Ann's request from 2026 has a held
   Emma. On January 12 it's withdrawn, and another is listed. That one goes to a request that Bo placed
   the same day, and Ann gets nothing. There's no way to give a withdrawal before settling.
2. **A buyer who's away over a month's end can miss a book.** Ann has a parcel from January 30, held until
   February 10. On February 1 that seller lists a 10.00 book, for which she'd pay 13.00. It's too dear at
   14.00 and stays unsold, though it would be 12.50 in her parcel. This adds to NOTES.md's first question.
3. **A canceled trip still delays later purchases.** Ann gives March 9 on January 8, buys a book, and
   removes `back_on` the next day. With no `hold_days`, a book that she then buys from that seller waits
   until March 9. So does a replacement, when the parcel's only book has been withdrawn.
4. **Accepting more editions can lose a buyer a whole parcel.** Postage is 5.00 and nothing, A to D cost
   10.00, and Ann has four requests at 11.25. If they're for B, A, D and C, she gets all four. If they're
   for A or B, A, C or D, and C, nothing is sold, and each is told that its copy would cost 15.00.
5. **Withdrawals through the command add up.** A day of 200,000 requests and 100,000 listings took 1.4
   seconds, and 63 with 1% of its copies withdrawn. Each further withdrawal means running them all again.

## 2027-01-09, of 02fe532

One new bug, seen in the built program. The code hasn't changed, so the two above are still open. I found
no wrong answer or panic.

**Tried**, where the last review didn't look
- 24,000 generated markets of four days each, with up to 12 buyers, holding, trips, a year's end and a
  leap day. Half went through a caller that gives the library up to eight withdrawals in one call, with
  repeats, after a call that fails. A separate checker found nothing wrong with rule 5, with rule 6 between
  buyers, or with where the misses say that copies went, and no copy or request was lost.
- Ids that look like options or hold commas, line separators or control characters, the same withdrawal
  twice, nulls, a byte order mark, a link, a folder, and the outcome piped back in. Each was handled or refused.
- Timing: about 3,700 days, most with up to 3,000 requests and copies, and one buyer's 20,000 requests
  across up to 5,000 sellers. Marketplaces of 200,000 requests, with some editions, sellers and buyers far
  busier than the rest, took at most 5 seconds and 440 MB.

### Bug 3: a day that settles in under a second takes minutes to print

A hundred sellers list 2,000 copies of one edition at 10.00 to 13.00. One dealer, with a budget of 100.00,
has 4,000 requests for it at 12.00. With day.py from bug 1, run
`python3 day.py 2000 4000 1 100 1 100 3 12 12 > day.json` and then `tmp/main day.json`.

**Right answer:** the report in a few seconds. README.md says that 4,000 requests for 2,000 copies take
about 2 seconds, and that the time grows with the requests times the copies that suit each.

**What it did:** it took 258 seconds to print 8 books and 3,992 misses. Doubling just the requests makes it
four times slower, and not two. `--print json` is slow too. It isn't bug 1, since no buyers compete
here, and `--print leftovers` settles the same day in 0.6 seconds.

| Arguments | The day | Report, seconds | Leftovers, seconds |
|-|-|-|-|
| `2000 4000 1 100 1 100 3 12 12` | as above | 258 | 0.6 |
| `2000 2000 1 100 1 100 3 12 12` | half the requests | 64 | 0.3 |
| `2000 1000 1 100 1 100 3 12 12` | a quarter | 18 | 0.2 |
| `2000 4000 4 100 1 500 1 12 12` | four dealers, who miss for the contested limit | 65 | 0.5 |
| `2000 4000 10 100 1 100 1 12 12` | ten such dealers | 28 | 0.4 |
| `2000 4000 1 100 1 100 3 17 17` | as the first, but the top price covers full postage | 1.3 | 1.0 |

### For the owner to decide

NOTES.md allows each of these, and I saw each happen. Books cost 10.00, postage is 4.00 and 1.00 unless it
says, and the contested limit is 1.

6. **Two buyers can keep each other from common books for good.** A seller lists 50 copies of Emma and 50
   of Kim. Ann and Bo each want one of each at 13.00, which a parcel of two would meet at 12.50. Nothing is
   sold, and all four requests are told that a copy "would pass the limit on contested copies". The
   leftovers sell nothing the next day or the next month either. Without Bo, Ann gets both, and with a
   limit of 2, they both do. The owner settled that rivals can leave a copy unsold "until the next day",
   for a buyer at the limit. These two have won nothing, and the wait doesn't end.
7. **A held parcel can cost a buyer a book when the seller's rates fall.** Ann has one book held at 10.00
   and 8.00. The seller now charges 4.00 and 1.00, and lists a book for which she'd pay 15.00. Alone it
   would be 14.00, but she's told 19.00, and it stays unsold. If her held book is withdrawn that day, she's
   told 20.00, the old rate for a parcel with nothing in it.
8. **A held book can go to a newer request even though its parcel is mended.** Ann has A and B held, and
   B, at 13.00, relies on A. On January 12 she wins a contested copy elsewhere, and A is withdrawn and
   replaced from the same seller. B would be 12.50 again, but Bo asked for it that morning, so it's now
   contested. She's at the limit, and the book that she paid for on January 8 goes to Bo.
