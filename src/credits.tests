const credits: Credits = [
  Credit { name: "study", kind: :expiring, amount: 100 },
  Credit { name: "solar", kind: :nonrefundable, amount: 200 },
  Credit { name: "work", kind: :refundable, amount: 50 },
]

fn carried(name: Str, amount: Money) -> Map<Text, Money> { Map.of_pairs([(name, amount)]) }

fn used(lines: [CreditLine]) -> List<Money> { lines.map(line => line.used) }

test "each credit is used up before the next is touched" {
  expect used(use_in_order(credits, Map(), 0)) == [0, 0, 0]
  expect used(use_in_order(credits, Map(), 100)) == [100, 0, 0]
  expect used(use_in_order(credits, Map(), 100.01)) == [100, 0.01, 0]
  expect used(use_in_order(credits, Map(), 320)) == [100, 200, 20]
  expect used(use_in_order(credits, Map(), 999)) == [100, 200, 50]
}

test "a refundable credit keeps its place in the order" {
  expect used(use_in_order(credits.reversed(), Map(), 120)) == [50, 70, 0]
}

test "what's carried in is added to this year's credit" {
  expect use_in_order(credits, carried("solar", 30), 310)[1]
    == CreditLine { name: "solar", kind: :nonrefundable, available: 230, used: 210, unused: 20 }
}

test "a credit can't be carried in to be lost or paid out" {
  expect use_in_order(credits, carried("wind", 30), 0) fails BadCarry.unknown("wind")
  expect use_in_order(credits, carried("work", 30), 0) fails BadCarry.refundable("work")
}

test "a credit that doesn't fit is refused" {
  expect use_in_order(credits, carried("solar", money.max_money), 0) fails money.TooLarge {}
}

test "two credits can't share a name" {
  expect Credits.of([credits[0], credits[1], credits[0]]) is none
}
