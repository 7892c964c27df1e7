import ./money { Money }
import ./samples { held, january, listed, sample, wanted }

test "requests are ordered by age, and then as they were given" {
  oldest = wanted("cy/emma", 9, placed: "2025-12-31")
  catalog = Catalog(sample([], [wanted("bo/emma", 9), wanted("ann/emma", 9), oldest]))
  expect catalog.market.requests.map(request => request.id) == ["cy/emma", "bo/emma", "ann/emma"]
}

test "a copy is found once, even if its edition is named twice" {
  listings = [listed("attic/kim", 5), listed("attic/nana", 5), listed("barn/emma", 5)]
  catalog = Catalog(sample(listings, [wanted("ann/emma+kim+emma", 9)]))
  found = catalog.editions_listed(RequestId.at(catalog.market.requests, 0))
  expect found.map(id => catalog.listing(id).id) == ["attic/kim", "barn/emma"]
}

test "an id can't be used twice" {
  good = sample([listed("attic/emma", 5)], [wanted("ann/emma", 9)])
  expect Catalog(Market { ..good, sellers: good.sellers + good.sellers }) fails :repeated_id(
    "seller",
    "attic",
  )
  expect Catalog(Market { ..good, buyers: good.buyers + good.buyers }) fails :repeated_id(
    "buyer",
    "ann",
  )
  expect Catalog(Market { ..good, listings: good.listings + good.listings }) fails :repeated_id(
    "listing",
    "attic/emma",
  )
  expect Catalog(Market { ..good, requests: good.requests + good.requests }) fails :repeated_id(
    "request",
    "ann/emma",
  )
}

test "sellers and buyers have to be known" {
  expect Catalog(sample([listed("shed/emma", 5)], [])) fails :unknown_seller("shed/emma", "shed")
  expect Catalog(sample([], [wanted("di/emma", 9)])) fails :unknown_buyer("di/emma", "di")
}

test "a request can be placed on the day itself, but not later" {
  request = wanted("ann/emma", 9)
  _ = Catalog(sample([], [Request { ..request, placed: january(20) }]))
  expect Catalog(sample([], [Request { ..request, placed: january(21) }])) fails :placed_in_future(
    "ann/emma"
  )
}

// Ann has spent just what her two held parcels come to, and one of them is at its top prices.
fn with_held() -> Market {
  var market = sample([listed("attic/olga", 5)], [wanted("bo/olga", 9)])
  market.held = [
    held([
      (listed("attic/emma", 10), wanted("ann/emma", 12.50)),
      (listed("attic/kim", 10), wanted("ann/kim", 12.50)),
    ]),
    held([(listed("barn/nana", 10), wanted("ann/nana", 20))]),
  ]

  market.buyers[0].spent[january(1).year_month()] = 39
  market
}

test "held books come first in ties, and are taken off their buyer's spending" {
  market = Catalog(with_held()).market
  expect market.listings.map(it => it.id) == ["attic/emma", "attic/kim", "barn/nana", "attic/olga"]
  expect market.requests.map(it => it.id) == ["ann/emma", "ann/kim", "ann/nana", "bo/olga"]
  expect market.buyers[0].allowance(market.date) == 100
}

fn refusal_after(change: fn(edit Market)) -> Text {
  var market = with_held()
  change(edit market)
  _ = Catalog(market) catch e { return "{e}".trim_prefix("the held parcel from ") }
  "accepted"
}

test "a held parcel has to be one buyer's only parcel from one seller" {
  expect refusal_after(it => it.held[0].buyer = "di") == "attic to di names an unknown buyer"
  expect refusal_after(it => it.held[0].seller = "shed") == "shed to ann names an unknown seller"
  expect refusal_after(it => it.held[0].books[1].request.buyer = "bo")
    == "attic to ann has another buyer's request, ann/kim"
  expect refusal_after(it => it.held[0].books[1].listing.seller = "barn")
    == "attic to ann has another seller's listing, attic/kim"
  expect refusal_after(it => it.held[1].books.clear()) == "barn to ann has no books"

  december = time.Date { year: 2026, month: 12, day: 31 }
  expect refusal_after(it => {
    it.held[1] = held([(listed("attic/nana", 10), wanted("ann/nana", 20))])
    if each(false, true) {
      (it.held[1].ships, it.held[1].books[0].sold) = (december, december)
    }
  }) == "attic to ann is given twice"
}

test "a held book's ids can't be used again" {
  expect refusal_after(it => it.listings[0].id = "attic/kim")
    == "two listings have the id attic/kim"
  expect refusal_after(it => it.requests[0].id = "ann/kim") == "two requests have the id ann/kim"
  expect refusal_after(it => it.held[1].books[0].listing.id = "attic/kim")
    == "two listings have the id attic/kim"
  expect refusal_after(it => it.held[0].books[0].request.id = "ann/kim")
    == "two requests have the id ann/kim"
}

test "a held book has to suit its request, and be within its top price at the parcel's rates" {
  unsuitable = "attic to ann has attic/kim, which doesn't suit ann/kim"
  expect refusal_after(it => it.held[0].books[1].listing.edition = "emma") == unsuitable
  expect refusal_after(it => it.held[0].books[1].listing.condition = :fair) == unsuitable
  expect refusal_after(it => it.held[0].postage.first_book = 4.01)
    == "attic to ann has attic/emma, which is over the top price of ann/emma"
  expect refusal_after(it => it.sellers[0].postage.first_book = 99) == "accepted"
}

test "a held book was sold by now, in its parcel's month, and has been paid for" {
  expect refusal_after(it => it.date = january(15)) == "accepted"
  expect refusal_after(it => it.date = january(14))
    == "attic to ann has attic/emma, which was sold after the day being settled"
  expect refusal_after(it => it.held[1].ships = time.Date { year: 2028, month: 1, day: 25 })
    == "barn to ann has barn/nana, which wasn't sold in the month that it ships"
  expect refusal_after(it => it.held[1].books[0].request.placed = january(21))
    == "request ann/nana was placed after the day being settled"
  expect refusal_after(it => it.buyers[0].spent[january(1).year_month()] = 38.99)
    == "barn to ann takes the buyer's held parcels above what they spent in 2027-01"
}

// It's February 1, and the parcel from attic has been put off from January until February 10.
fn put_off(edit market: Market) {
  market.date = time.Date { year: 2027, month: 2, day: 1 }
  market.held[0].ships = market.date.with_day(10)
  market.held[0].paid_in = january(1).year_month()
}

fn refusal_if_put_off(change: fn(edit Market)) -> Text {
  refusal_after(it => {
    put_off(edit it)
    change(edit it)
  })
}

test "a parcel that's been put off was sold and paid for in an earlier month, and is due within 60 days" {
  expect refusal_if_put_off(it => it.held[0].ships = time.Date { year: 2027, month: 4, day: 2 })
    == "accepted"
  for ships in [time.Date { year: 2027, month: 4, day: 3 }, january(31)] {
    expect refusal_if_put_off(it => it.held[0].ships = ships)
      == "attic to ann couldn't have been put off from 2027-01 until {ships}"
  }

  expect refusal_if_put_off(it => it.held[0].books[1].sold = it.date)
    == "attic to ann has attic/kim, which wasn't sold in the month of `paid_in`"
  expect refusal_if_put_off(it => it.held[0].paid_in = none)
    == "attic to ann has attic/emma, which wasn't sold in the month that it ships"
  expect refusal_if_put_off(it => {
    it.buyers[0].spent = Map.of_pairs([(it.date.year_month(), Money(39))])
  }) == "attic to ann takes the buyer's held parcels above what they spent in 2027-01"
}

test "beside one that's been put off, a seller may hold another month's parcel for that buyer" {
  nana = held([(listed("attic/nana", 10), wanted("ann/nana", 20))])
  expect refusal_if_put_off(it => it.held[1] = nana) == "attic to ann is given twice"
  expect refusal_if_put_off(it => {
    it.held[1] = nana
    (it.held[1].ships, it.held[1].books[0].sold) = (it.held[0].ships, it.date)
    it.buyers[0].spent[it.date.year_month()] = 14
  }) == "accepted"
}
