# Notes

## Open questions
- **What is a book's share of postage?** We split a parcel's postage evenly. Letting a book with a
  generous top price carry another's share would fill more requests, but is the looser reading.
- **Over what period are contested copies limited?** We count them for one day's settlement.
- **When does a parcel lose a book?** We cover two cases: an older request takes the copy while the
  day is being settled, and a seller withdraws it afterward.

## Rules that must always hold
1. A copy goes to one buyer, and a request gets at most one copy.
2. I only get an edition that I named, in at least the condition that I asked for.
3. I never pay more than my top price, counting my share of postage, even if the parcel loses a book.
4. My parcels never take me past my monthly budget.
5. Nobody wins more contested copies in a day than the limit.
6. Another buyer's newer request doesn't get a copy that I missed and could have bought by itself.
7. If my request isn't filled, I'm told why, and the reason is true.
