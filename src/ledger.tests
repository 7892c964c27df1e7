import ./market { Market }
import ./samples { book, listed, parcel_of, rates, sample, seller }

fn two_copies() -> Market {
  sample([listed("attic/emma", 10), listed("attic/kim", 10)], [])
}

test "a copy that's taken back frees the books that relied on it" {
  market = two_copies()
  (ann, bo) = (BuyerId.at(market.buyers, 0), BuyerId.at(market.buyers, 1))
  slot = seller(0)
  pair = [book(0, 10, 12.50), book(1, 10, 14)]
  var ledger = Ledger(Catalog(market))
  ledger.sell(ann, slot, rates, pair)
  expect ledger.sale_to(pair[0].request) == Sale { buyer: ann, slot, book: pair[0] }
  expect ledger.sale_of(pair[0].listing) == ledger.sale_to(pair[0].request)

  expect ledger.take_back(pair[1].listing) == [pair[1], pair[0]]
  expect ledger.sale_to(pair[0].request) is none and ledger.sale_of(pair[0].listing) is none
  expect ledger.take_back(pair[1].listing).is_empty()

  ledger.sell(bo, slot, rates, [pair[1]])
  expect ledger.account(ann).bill == 0 and ledger.account(bo).bill == 14
}

test "a parcel that's restored is sold, and can lose its books like any other" {
  market = two_copies()
  (ann, slot) = (BuyerId.at(market.buyers, 0), seller(0))
  pair = [book(0, 10, 12.50), book(1, 10, 14)]
  var ledger = Ledger(Catalog(market))
  ledger.restore(ann, slot, parcel_of(pair))
  expect ledger.sale_to(pair[0].request) == Sale { buyer: ann, slot, book: pair[0] }
  expect ledger.take_back(pair[1].listing) == [pair[1], pair[0]]
  expect ledger.sold_listings().is_empty() and ledger.account(ann).bill == 0
}
