test "a share is rounded to the nearest cent, and half a cent goes up" {
  expect share(200, 7.5) == 15
  expect share(0.04, 10) == 0
  expect share(0.05, 10) == 0.01
  expect share(0.25, 10) == 0.03
  expect share(10_000, 0.0001) == 0.01
}

test "a share of the largest amount is exact" {
  expect share(max_money, 100) == max_money
  expect share(max_money, 50) == 46_116_860_184_273_879.04
  expect share(max_money, 0) == 0
}

test "an excess stops at zero" {
  expect excess(5, 3) == 2
  expect excess(3, 3) == 0
  expect excess(3, 5) == 0
}

test "a sum that doesn't fit is refused" {
  expect add(max_money - 0.01, 0.01) == max_money
  expect add(max_money, 0.01) fails TooLarge {}
  expect sum([max_money - 0.03, 0.01, 0.02]) == max_money
  expect sum([max_money - 0.03, 0.02, 0.02]) fails TooLarge {}
}
