fn deductions() -> Map<Text, Deduction> {
  Map.of_pairs([("medical", Deduction { floor_percent: 7.5 }), ("charity", Deduction {})])
}

test "only what's above the floor counts" {
  medical = Deduction { floor_percent: 7.5 }
  expect medical.allowed(spent: 9_000, income: 100_000) == 1_500
  expect medical.allowed(spent: 7_500, income: 100_000) == 0
  expect medical.allowed(spent: 100, income: 100_000) == 0
  expect medical.allowed(spent: 100, income: 0) == 100
}

test "the cap applies after the floor" {
  rule = Deduction { floor_percent: 10, cap: 500 }
  expect rule.allowed(spent: 550, income: 1_000) == 450
  expect rule.allowed(spent: 700, income: 1_000) == 500
}

test "each expense gets a line" {
  expenses: Map<Text, Money> = Map.of_pairs([("charity", 40), ("medical", 100)])
  expect itemize(expenses, deductions(), 1_000) == [
    ExpenseLine { name: "charity", spent: 40, allowed: 40 },
    ExpenseLine { name: "medical", spent: 100, allowed: 25 },
  ]
}

test "an expense that the tables don't know is refused" {
  expenses: Map<Text, Money> = Map.of_pairs([("charity", 40), ("medicl", 100)])
  expect itemize(expenses, deductions(), 1_000) fails UnknownExpense { name: "medicl" }
}
