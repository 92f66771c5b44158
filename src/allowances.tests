const personal = Allowance {
  amount: 12_570,
  withdrawal: Withdrawal { above: 100_000, percent: 50 },
}

test "an allowance is whole up to its threshold, and then shrinks to nothing" {
  expect personal.left_at(0) == 12_570
  expect personal.left_at(100_000) == 12_570
  expect personal.left_at(100_000.02) == 12_569.99
  expect personal.left_at(110_000) == 7_570
  expect personal.left_at(125_140) == 0
  expect personal.left_at(money.max_money) == 0
}

test "an allowance with no withdrawal is kept at any income" {
  expect Allowance { amount: 500 }.left_at(money.max_money) == 500
}

test "each allowance gets a line, in the table's order" {
  var allowances = Map<Text, Allowance>()
  allowances["personal"] = personal
  allowances["age"] = Allowance {
    amount: 900,
    withdrawal: Withdrawal { above: 100_000, percent: 1 },
  }

  expect allow(allowances, Income { wages: 110_000 }).lines == [
    AllowanceLine { name: "personal", amount: 12_570, allowed: 7_570 },
    AllowanceLine { name: "age", amount: 900, allowed: 800 },
  ]
}

test "allowances for one kind take it in the table's order, and take no other" {
  allowed = allow(
    Map.of_pairs([
      ("small", Allowance { amount: 30, against: :gains }),
      ("general", Allowance { amount: 500 }),
      ("large", Allowance { amount: 100, against: :gains }),
      ("savings", Allowance { amount: 7, against: :interest }),
      ("late", Allowance { amount: 1, against: :gains }),
    ]),
    Income { wages: 1_000, interest: 9, gains: 50.01 },
  )

  expect allowed.lines.map(line => line.unused) == [0, none, 79.99, 0, 1]
  expect allowed.left == Income { wages: 1_000, interest: 2 }
  expect (allowed.total, allowed.general) == (638, 500)
}
