test "a total that doesn't fit is refused" {
  expect Income { wages: money.max_money, gains: 0.01 }.total() fails money.TooLarge {}
}

test "no more is taken from a kind than it has" {
  var income = Income { wages: 10, gains: 50 }
  expect take_from(edit income, :gains, 20) == 20
  expect take_from(edit income, :gains, 30.01) == 30
  expect income == Income { wages: 10 }
}

test "an amount comes off wages first, and then up the stack" {
  income = Income { wages: 10, other: 20, interest: 30, dividends: 40, gains: 50 }
  expect income.total() == 150
  expect less_from_bottom(income, 15) == Income { ..income, wages: 0, other: 15 }
  expect less_from_bottom(income, 149.99) == Income { gains: 0.01 }
  expect less_from_bottom(income, 999) == Income {}
}
