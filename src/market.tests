import ./samples { january }

test "only this month's spending counts against a budget" {
  var buyer = Buyer { id: "ann", monthly_budget: 50 }
  buyer.spent[time.YearMonth { year: 2026, month: 12 }] = 50
  buyer.spent[time.YearMonth { year: 2026, month: 1 }] = 50
  expect buyer.allowance(january(1)) == 50

  buyer.spent[january(1).year_month()] = 12.50
  expect buyer.allowance(january(31)) == 37.50

  buyer.monthly_budget = 10
  expect buyer.allowance(january(31)) == 0
}

// The claims and the audit both take the order of the grades from their table.
test "the grades are in the book trade's order" {
  grades: List<Condition> = [:poor, :fair, :good, :very_good, :near_fine, :fine, :as_new]
  (grade, lowest) = (each(0..7), each(0..7))
  expect grades[grade].is_at_least(grades[lowest]) == (grade >= lowest)
}

fn due(opened: time.Date, buyer_days: HoldDays, seller_days: HoldDays) -> Text {
  buyer = Buyer { id: "ann", monthly_budget: 50, hold_days: buyer_days }
  seller = Seller {
    id: "attic",
    postage: Postage { first_book: 4, each_further: 1 },
    hold_days: seller_days,
  }

  "{ship_date(opened, buyer, seller)}"
}

test "a parcel waits as long as both sides allow, but not past the end of the month" {
  expect due(january(8), 7, 14) == "2027-01-15" and due(january(8), 14, 7) == "2027-01-15"
  expect due(january(8), 0, 30) == "2027-01-08" and due(january(8), 30, 0) == "2027-01-08"
  expect due(january(1), 30, 30) == "2027-01-31" and due(january(28), 7, 14) == "2027-01-31"
  expect due(time.Date { year: 2028, month: 2, day: 27 }, 7, 7) == "2028-02-29"
  expect due(time.Date { year: 9999, month: 12, day: 31 }, 30, 30) == "9999-12-31"
}
