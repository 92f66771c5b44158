test "a total that doesn't fit is refused" {
  expect Income { wages: money.max_money, gains: 0.01 }.total() fails money.TooLarge {}
}
