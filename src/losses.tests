import ./samples { amounts }

const losses: Losses = [
  Loss { name: "shares", against: :gains, limit: 30 },
  Loss { name: "business", against: :other },
  Loss { name: "rental", against: :other, limit: 0 },
]

// What each loss took from its own kind, what it took from the others, and what it carries.
fn parts(lines: [LossLine]) -> List<(Money, Money, Money)> {
  lines.map(line => (line.against_own, line.against_other, line.carried))
}

test "losses of one kind take from it in the table's order, whatever the filing's" {
  filed = amounts([("rental", 50), ("business", 70)])
  offset = set_against(Income { other: 100, wages: 500 }, losses, filed, Map())
  expect parts(offset.lines) == [(0, 0, 0), (70, 0, 0), (30, 0, 20)]
  expect offset.income.after == Income { wages: 500 }
}

test "every loss has its own kind before any takes from the others" {
  filed = amounts([("shares", 80), ("rental", 90)])
  offset = set_against(Income { other: 50, interest: 10 }, losses, filed, Map())
  expect parts(offset.lines) == [(0, 10, 70), (0, 0, 0), (50, 0, 40)]
}

test "the rest takes from the bottom of the stack up, until there's no income left" {
  income = Income { wages: 10, other: 20, interest: 30, dividends: 40, gains: 50 }
  expect set_against(income, losses, amounts([("business", 60.01)]), Map()).income.after
    == Income { dividends: 39.99, gains: 50 }

  offset = set_against(income, losses, amounts([("business", 999), ("shares", 999)]), Map())
  expect parts(offset.lines) == [(50, 30, 919), (20, 50, 929), (0, 0, 0)]
  expect offset.income == Netted { before: income, after: Income {} }
}

test "this year's loss and what's carried in share one limit" {
  filed = amounts([("shares", 20)])
  line = set_against(Income { wages: 500, gains: 5 }, losses, filed, filed).lines[0]
  expect (line.available, line.against_own, line.against_other, line.carried) == (40, 5, 30, 5)
}

test "the last listed is given back first, and only what it took from other kinds" {
  filed = amounts([("shares", 50), ("business", 20), ("rental", 9)])
  lines = set_against(Income { wages: 100, gains: 5 }, losses, filed, Map()).lines
  expect give_back(lines, 20.01).map(line => line.given_back) == [0.01, 20, 0]
  expect parts(give_back(lines, 50)) == [(5, 30, 45), (0, 20, 20), (0, 0, 9)]
}

test "a loss that isn't listed is refused, even at zero" {
  farm = amounts([("farm", each(Money(0), Money(1)))])
  expect set_against(Income {}, losses, farm, Map()) fails UnknownLoss { name: "farm" }
  expect set_against(Income {}, losses, Map(), farm) fails UnknownLoss { name: "farm" }
}

test "a loss that doesn't fit is refused" {
  most = amounts([("shares", money.max_money)])
  expect set_against(Income {}, losses, most, amounts([("shares", 0.01)])) fails money.TooLarge {}
}

test "two losses can't share a name" {
  expect Losses.of([losses[0], losses[1], Loss { name: "shares", against: :wages }]) is none
}
