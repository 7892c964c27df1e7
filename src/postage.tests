const rates = Postage { first_book: 4.00, each_further: 1.50 }

test "the first book costs more to send than the others" {
  expect rates.total(0) == 0
  expect rates.total(1) == 4.00
  expect rates.total(3) == 7.00
}

test "the first books take the odd cents" {
  expect rates.shares(3) == [2.34, 2.33, 2.33]
  expect rates.largest_share(3) == 2.34
  expect rates.shares(0).is_empty()
}

test "the fewest books for a share are just enough" {
  share = Amount.units(each(-1..450))
  expect rates.fewest_books(share)
    == List.filled_by(300, n => n + 1).first_where(n => rates.largest_share(n) <= share)
}
