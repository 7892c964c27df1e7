import ./samples { january }

test "only this month's spending counts against a budget" {
  var buyer = Buyer { id: "ann", monthly_budget: 50 }
  buyer.spent[time.YearMonth { year: 2026, month: 12 }] = 50
  buyer.spent[time.YearMonth { year: 2026, month: 1 }] = 50
  expect buyer.allowance(january(1)) == 50

  buyer.spent[january(1).year_month()] = 12.50
  expect buyer.allowance(january(31)) == 37.50

  buyer.monthly_budget = 10
  expect buyer.allowance(january(31)) == 0
}

// The claims and the audit both take the order of the grades from their table.
test "the grades are in the book trade's order" {
  grades: List<Condition> = [:poor, :fair, :good, :very_good, :near_fine, :fine, :as_new]
  (held, lowest) = (each(0..7), each(0..7))
  expect grades[held].is_at_least(grades[lowest]) == (held >= lowest)
}
