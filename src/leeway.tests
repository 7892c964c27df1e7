import random
import ./samples { book, seller }

const rates = Postage { first_book: 6, each_further: 1 }

// Book number n is for request number n, and goes in seller n % 2's parcel.
fn slot_of(one: Book) -> Slot { seller(Int(one.request) % 2) }

// It's none unless the books are within their top prices and the limits.
fn account_with(books: [Book], budget: Amount, contested_limit: Size) -> Account? {
  var account = Account(seller(0).month, budget, contested_limit)
  for slot, parcel in books.group_by(one => slot_of(one)) {
    account.add(slot, rates, parcel) catch _ { return none }
  }

  account
}

test "the companions are the first choice that works, if the newest are the first to be left out" {
  var needy = 0
  for seed in 0..1500 {
    var rng = random.new(u64(seed))
    books = List.filled_by(10, n => {
      price = Amount.units(rng.below(4) * 300)
      share = Amount.units([200, 267, 350, 600][rng.below(4)])
      Book { ..book(n, price, price + share), is_contested: rng.below(2) == 0 }
    })

    (older, newer) = (books[..2], books[2..])
    wanted = Book { ..book(10 + rng.below(2), 9, 99), is_contested: rng.below(2) == 0 }
    whole = account_with(books, 999, 99) else continue
    (budget, limit) = (whole.bill, whole.contested_won)
    account = account_with(books, budget, limit) else panic("it had just enough")

    // Counting up in binary reaches a newer book only after every choice of the older ones.
    choices =
      List.filled_by(256, bits => newer.filter(it => (bits >> (Int(it.request) - 2)) % 2 == 1))
    best = choices.first_where(it => account_with(older + it + [wanted], budget, limit) is not none)
    leeway = Leeway(account, it => older.has(it))
    expect leeway.allows(slot_of(wanted), rates, wanted) == (best is not none)
    kept = best else continue
    expect leeway.companions(slot_of(wanted), rates, wanted) == Set.of(kept.map(it => it.request))
    if not kept.is_empty() { needy += 1 }
  }

  expect needy >= 500
}
