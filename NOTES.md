# Notes

## Open question
- **Should a request that loses the day's copy hear of that one, if an earlier listing was withdrawn too?**
  Ann has E1 and Bo has E2, and one call of `withdraw` takes both. Bo is told that E1 was withdrawn,
  since it's listed first. The owner's case gave E2 as today's answer, but also said that no answer may
  change, so it's still E1.

## Rules that must always hold
1. A copy goes to one buyer, and a request gets at most one copy.
2. I only get an edition that I named, in at least the condition that I asked for.
3. I never pay more than my top price, counting my share of postage, even if the parcel is held or
   loses a book.
4. My parcels, held or shipped, never take me past my monthly budget, over all the days of the month.
5. Nobody wins more contested copies in a day's settlement than the limit. A copy counts if another
   buyer's request could have bought it by itself, and was left with none that it could afford. But
   copies keep their contested marks through a withdrawal, and the limit counts just the marked ones,
   so replacements can leave one buyer with several copies that another went without.
6. When a day is settled, another buyer's newer request doesn't get a copy that I missed and could
   have bought by itself, within my budget and the contested limit. Nor do my own newer requests
   keep me from such a copy, except as far as a still older one of mine needs them to share its postage.
7. If my request isn't filled, I'm told why. The reason is true, and nothing else is blamed for a copy
   that was too dear for me anyway.
8. A book that I've been sold stays mine and ships exactly once, when its parcel is due, unless a
   withdrawal takes it or puts it over my top price.
9. Over all its days, a parcel adds exactly its final total to my spending, in one month.
10. A book that was held for my request never counts toward a later settlement's contested limit,
    whether it stays in its parcel, or is pushed out and comes back to that request.
11. Nothing is sent to me before the day that I'm back.

## Other rules
**Input**
- Amounts are in one currency, with two decimal places, from 0 to 1,000,000,000.
- Editions and ids match only if their text is exactly the same.
- The whole day is refused for a repeated id, an unknown buyer, seller or field, a request placed
  after the day, a `back_on` more than 60 days after it, or postage that's higher for a further book
  than for the first.
- It's also refused for a held parcel with an unknown or mismatched buyer or seller, no books, a book
  that's unsuitable or over its top price, or a sale after the day or outside the parcel's month, for
  two with one buyer and seller, and for totals above the buyer's `spent` for their month.
- A held parcel's month is its `paid_in`, or else its date's. One with `paid_in` has to be dated in a
  later month, and at most 60 days after the day. Its buyer may have others from that seller, for other
  months.
- A budget is for the calendar month of the day being settled.

**Postage**
- A buyer has one open parcel from each seller.
- Its postage is split evenly, and a generous top price doesn't carry another book's share.
- The first books in a parcel pay the odd cents, but every top price has to cover the rounded-up share.
  So 5.01 can't be split between books with 2.51 and 2.50 to spare.

**Holding**
- A held parcel ships at the first settlement on or after its date. Up to and in that settlement, the
  buyer's purchases from that seller join it, and count toward the month's spending at once. Shares are
  worked out afresh, with earlier days' books first.
- A parcel from an earlier month takes no more books, even if it has been put off into this one. So
  each month's parcel has its own first-book postage. Parcels with one buyer and seller that ship
  together, or are held together, are shown earliest month first.
- Wherever these notes say "by itself", "alone" or "with full postage", the copy is priced in the
  buyer's open parcel, with just the books that are held there. Those also share the postage when a
  rival or the largest parcel is judged.
- Held books aren't listed to other requests, and are never swapped or given up. Their requests are
  neither rivals nor misses.
- A buyer who lowers their budget keeps their held books.

**Being away**
- A buyer is away if their `back_on` is after the day being settled. Then even a parcel that's due or
  overdue waits for them.
- If `back_on` is put off, their parcels are too. If it's brought forward or removed, they keep their dates.

**Who gets what**
- Requests that were placed on the same date are served in the order that they were given.
- A request takes the copy that adds least to its buyer's bill. Ties go to the better condition, then
  to an unsold copy, then to an uncontested one, and then to the first listed.
- If no copy is within its top price, it brings along as few of the buyer's waiting requests as will
  share the postage enough: the oldest, or else the cheapest, or else the uncontested.
- Those companions can use up the budget that a request older than they are needed. If that request
  needs shared postage itself, it doesn't get back what newer ones have used.
- The search is greedy, so it can miss a parcel that needs three or more books at once.
- A filled request never moves just to help a waiting one, even if that would cost only a cent.
- An older request may take a copy from another buyer's newer one, on the day that it's sold. Requests
  that lose their books go again at once.
- A request that relies on shared postage can take a given copy that way only once, since parcels can
  break each other up in a circle. So, rarely, such a request loses a copy to a newer one.
- If only its own buyer's newer requests keep a request from a copy that it could buy by itself, they
  give up their books and go again. They keep only the books that an older one needs to share postage,
  counting that copy if it joins the parcel. The request takes the best copy that any such choice of
  books leaves room for. Where it makes no other difference, the newest give way.
- A filled request swaps to an unsold copy if that lowers the bill and its parcel can spare it. It
  swaps to a given copy only once, so, rarely, it keeps a dearer one.

**Contested copies**
- A request is a rival for a copy if the edition and condition suit it, the buyer's budget covers the
  copy, and its top price would if all the buyer's suitable requests shared that seller's postage.
- A copy is contested if it has rivals from two or more buyers, unless each rival has at least as many
  choices as this copy has rivals, and is sure of one of them. That's fixed at the start of the day.
- A rival's choices are the copies that it can afford with full postage. If this copy isn't one of
  those, they may instead be all that it's a rival for. Copies from any seller count.
- A request is sure of one of some copies if, for some n, the n least wanted of them have at most n
  rivals between them.
- A rival needn't be able to buy the copy, and a buyer can't pass the limit even if nobody else takes
  it. So two hopeless requests can keep a copy from a buyer who is at the limit, and leave it unsold.
- Settling the leftovers starts the count again, even on the same date.
- A held copy that's pushed out is judged contested as if it had been listed that morning, with the
  requests that lost held books among its rivals.

**Withdrawals**
- A seller can withdraw a copy, but a buyer can't cancel.
- After a withdrawal, books that are still within their top prices stay where they are, though their
  shares may rise. Waiting requests are offered only the unsold copies, oldest first.
- Copies that are given to one call of `withdraw` go at once. The command withdraws them one at a
  time, so the first to lose a copy has the first choice of a replacement.
- When a held parcel's total falls, that comes off its own month's spending.
- A held parcel that's emptied keeps its date and rates for the rest of that day, so a replacement from
  that seller goes in it. One that ends the day empty is dropped.
- Requests that lose held books wait again by their original dates, and copies that are pushed out go
  back on sale. In ties, both come first, in the order that `held` gave them.
- A held copy that comes back to its request is shown as sold that day. One that's still unsold in the
  leftovers is an ordinary listing from then on, for that request too.

**Misses**
- A miss gives one reason, about the copy that came closest. In order, that's one kept back by the
  contested limit, by the budget or by a parcel that lost a book, then one that was withdrawn or went
  to another request, then the cheapest that's too dear, and then the best in too low a condition.
  Of copies that were withdrawn, it names the first listed.
- When several things keep one copy from a request, the reason is the first of its condition, its
  price, a withdrawal or an older request, the budget, the contested limit, and a newer request.
- The budget or the contested limit is blamed only for a purchase that all its top prices allow. Of
  those that are over budget, the cheapest that the search found is named.
- A copy that was withdrawn or went to another buyer's older request is called too dear instead, unless
  the top price covers it alone, or in the largest parcel that the buyer's requests could fill from
  that seller. Any other copy is priced in the buyer's parcel as it stands.
- A request whose held copy was withdrawn is told so, unless another copy came closer. To other
  requests, that copy was never listed.
- A parcel isn't said to have lost a copy that it got back.
- A reason never names another buyer or their request.
