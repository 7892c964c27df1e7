# Notes

## Open questions
- **What is a book's share of postage?** We split a parcel's postage evenly. Letting a book with a
  generous top price carry another's share would fill more requests, but is the looser reading. We
  also round each share up, so 5.01 of postage can't be split between books with 2.51 and 2.50 to spare.
- **Over what period are contested copies limited?** We count them for one day's settlement, so
  settling the leftovers starts the count again, even on the same date.
- **Should a rival have to be able to buy the copy?** We count one that could if all its buyer's
  suitable requests shared the postage, even if there aren't the copies for them. So two hopeless
  requests can keep a copy from a buyer who is at the limit, and leave it unsold until the next day.
- **May a buyer pass that limit if nobody else takes the copy?** We say no. The copy stays unsold,
  and is offered again with the leftovers.
- **May a newer request pass an older one of the same buyer's?** Only to share postage. A companion
  for the oldest request can use up the budget that a request between them needed, and a request
  that needs shared postage itself doesn't get back what newer ones have used.
- **Should a filled request move to help a waiting one?** We say no. If Kim is a cent cheaper from
  another seller, it's bought there, and Emma misses for want of a book to share her postage.
- **Will other Stet projects use the library?** It's laid out as a program, so `stet add` refuses it,
  and callers have to be in src/. Making it a package would move and rename the command.
- **When does a parcel lose a book?** We cover two cases: an older request takes the copy while the
  day is being settled, and a seller withdraws it afterward. A buyer can't cancel.
- **Which reason is given when several things keep one copy from a request?** We give the first of
  its condition, its price, a withdrawal or an older request, the budget, the contested limit, and a
  newer request. So a larger budget may still meet the contested limit.

## Rules that must always hold
1. A copy goes to one buyer, and a request gets at most one copy.
2. I only get an edition that I named, in at least the condition that I asked for.
3. I never pay more than my top price, counting my share of postage, even if the parcel loses a book.
4. My parcels never take me past my monthly budget, over all the days of the month.
5. Nobody wins more contested copies in a day's settlement than the limit. A copy counts if another
   buyer's request could have bought it by itself, and was left with none that it could afford.
6. When a day is settled, another buyer's newer request doesn't get a copy that I missed and could
   have bought by itself, within my budget and the contested limit. Nor do my own newer requests
   keep me from such a copy, unless an older one of mine needs them to share its postage.
7. If my request isn't filled, I'm told why. The reason is true, and nothing else is blamed for a copy
   that was too dear for me anyway.

## Other rules
**Input**
- Amounts are in one currency, with two decimal places, from 0 to 1,000,000,000.
- Editions and ids match only if their text is exactly the same.
- The whole day is refused for a repeated id, an unknown buyer, seller or field, a request placed
  after the day, or postage that's higher for a further book than for the first.
- A budget is for the calendar month of the day being settled.

**Postage**
- A buyer gets one parcel a day from each seller, at one rate for the first book and another for
  each further one.
- The first books in a parcel pay the odd cents, but every top price has to cover the rounded-up share.

**Who gets what**
- Requests that were placed on the same date are served in the order that they were given.
- A request takes the copy that adds least to its buyer's bill. Ties go to the better condition, then
  to a copy that nobody holds, then to an uncontested one, and then to the first listed.
- If no copy is within its top price, it brings along as few of the buyer's waiting requests as will
  share the postage enough: the oldest, or else the cheapest, or else the uncontested.
- The search is greedy. It can miss a parcel that needs three or more books at once, and it never
  moves a filled request's book just to help another request.
- An older request may take a copy from another buyer's newer one. Requests that lose their books go
  again at once.
- If only its own buyer's newer requests keep it from a copy that it could buy by itself, they give
  up their books and go again. They keep a parcel in which an older book relies on shared postage.
- A request that relies on shared postage can take a given copy that way only once, since parcels can
  break each other up in a circle. So, rarely, such a request loses a copy to a newer one.
- A filled request swaps to an unsold copy if that lowers the bill and its parcel can spare it. It
  swaps to a given copy only once, so, rarely, it keeps a dearer one.

**Contested copies**
- A request is a rival for a copy if the edition and condition suit it, the buyer's budget covers the
  copy, and its top price would if all the buyer's suitable requests shared that seller's postage.
- A copy is contested if it has rivals from two or more buyers, unless each rival can afford, with
  full postage, at least as many copies as this one has rivals, and is sure of one of them. That's
  fixed at the start of the day.
- A request is sure of a copy if, for some n, the n least wanted of those that it can afford have at
  most n rivals between them.

**Withdrawals**
- After a withdrawal, books that are still within their top prices stay where they are, though their
  shares may rise. Waiting requests are offered only the unsold copies, oldest first.
- Copies that are given to one call of `withdraw` go at once. The command withdraws them one at a
  time, so the first to lose a copy has the first choice of a replacement.

**Misses**
- A miss gives one reason, about the copy that came closest. In order, that's one kept back by the
  contested limit, by the budget or by a parcel that lost a book, then one that was withdrawn or went
  to another request, then the cheapest that's too dear, and then the best in too low a condition.
- The budget or the contested limit is blamed only for a purchase that all its top prices allow. Of
  those that are over budget, the cheapest that the search found is named.
- A copy that was withdrawn or went to another buyer's older request is called too dear instead, unless
  the top price covers it alone, or in the largest parcel that the buyer's requests could fill from
  that seller. Any other copy is priced in the buyer's parcel as it stands.
- A parcel isn't said to have lost a copy that it got back.
- A reason never names another buyer or their request.
