import ./samples { january }

test "only this month's spending counts against a budget" {
  var buyer = Buyer { id: "ann", monthly_budget: 50 }
  buyer.spent[time.YearMonth { year: 2026, month: 12 }] = 50
  buyer.spent[time.YearMonth { year: 2026, month: 1 }] = 50
  expect buyer.allowance(january(1)) == 50

  buyer.spent[january(1).year_month()] = 12.50
  expect buyer.allowance(january(31)) == 37.50

  buyer.monthly_budget = 10
  expect buyer.allowance(january(31)) == 0
}
