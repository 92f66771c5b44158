// Whole returns, by topic. What's given back to losses is tested in src/unneeded.tests.

import ./src/cases { Case, Cents }
import ./src/samples {
  amounts, example_tables, exempt_tables, taken_by_kind, unused_allowances, with_allowance,
}

// The method and the credits.

fn credit_tables() -> Tables {
  Tables {
    brackets: Schedules {
      ordinary: [Bracket { from: 0, percent: 10 }, Bracket { from: 20_000, percent: 25 }],
      gains: [Bracket { from: 0, percent: 0 }, Bracket { from: 50_000, percent: 15 }],
    },
    standard_deduction: 10_000,
    itemized_deductions: Map.of_pairs([("medical", Deduction { floor_percent: 5 })]),
    allowances: Map.of_pairs([
      (
        "personal",
        Allowance { amount: 4_000, withdrawal: Withdrawal { above: 60_000, percent: 10 } },
      ),
    ]),
    credits: [
      Credit { name: "solar", kind: :nonrefundable, amount: 3_000 },
      Credit { name: "work", kind: :refundable, amount: 500 },
    ],
  }
}

fn filing(income: Income, medical: Money = 0, paid: Money = 0) -> Filing {
  Filing { income, expenses: Map.of_pairs([("medical", medical)]), paid }
}

test "a return that's worked by hand" {
  sheet =
    prepare(credit_tables(), filing(Income { wages: 60_000, gains: 20_000 }, 18_000, paid: 6_000))

  // Gains count as income, both in withdrawing the allowance and in the medical floor.
  expect sheet.total_allowances == 2_000
  expect sheet.itemized.deduction == 14_000

  // Standard: 2,000 + 28,000 at 25% + 18,000 of gains at 15%.
  // Itemized: 2,000 + 24,000 at 25% + 14,000 of gains at 15%.
  expect (sheet.standard.tax, sheet.itemized.tax) == (11_700, 10_100)
  expect (sheet.method, sheet.is_forced, sheet.tax) == (:itemized, false, 10_100)
  expect (sheet.settlement.owed, sheet.settlement.refund) == (600, 0)
}

test "forcing the dearer method costs the difference" {
  facts = filing(Income { wages: 60_000, gains: 20_000 }, 18_000, paid: 6_000)
  sheet = prepare(credit_tables(), facts, force: :standard)
  expect (sheet.method, sheet.is_forced, sheet.settlement.owed) == (:standard, true, 2_200)
}

test "the smaller deduction is chosen if it gives less tax" {
  falling = Tables {
    ..credit_tables(),
    brackets: Schedules {
      ordinary: [Bracket { from: 0, percent: 0 }],
      gains: [Bracket { from: 0, percent: 50 }, Bracket { from: 20_000, percent: 0 }],
    },
  }

  sheet = prepare(falling, filing(Income { wages: 30_000, gains: 1_000 }))
  expect (sheet.itemized.deduction, sheet.standard.tax) == (0, 500)
  expect (sheet.method, sheet.tax) == (:itemized, 0)
}

test "when credits cover either tax, the lower one is chosen, and more is carried" {
  sheet = prepare(credit_tables(), filing(Income { wages: 20_000 }, 13_000))
  expect (sheet.method, sheet.tax) == (:itemized, 400)
  expect sheet.settlement.carry_forward.get("solar") == 2_600
}

test "with no income, only the refundable credit is paid out" {
  sheet = prepare(credit_tables(), filing(Income {}))
  expect (sheet.method, sheet.tax, sheet.settlement.refund) == (:standard, 0, 500)
  expect sheet.settlement.carry_forward.get("solar") == 3_000
}

test "one year's unused credit pays the next year's tax" {
  first = prepare(credit_tables(), filing(Income { wages: 24_000 })).settlement
  expect first.carry_forward.get("solar") == 2_000

  next_year = Filing { income: Income { wages: 54_000 }, carried_in: first.carry_forward }
  second = prepare(credit_tables(), next_year).settlement
  expect second.owed == 7_000 - 3_000 - 2_000 - 500
  expect second.carry_forward.is_empty()
}

test "a refundable credit that's listed first can waste a later credit" {
  study = Credit { name: "study", kind: :expiring, amount: 500 }
  work = Credit { name: "work", kind: :refundable, amount: 500 }
  facts = Filing { income: Income { wages: 15_000 } }

  sheet = prepare(Tables { ..example_tables(), credits: [study, work] }, facts)
  expect (sheet.tax, sheet.settlement.owed, sheet.settlement.refund) == (500, 0, 500)

  swapped = prepare(Tables { ..example_tables(), credits: [work, study] }, facts)
  expect (swapped.tax, swapped.settlement.owed, swapped.settlement.refund) == (500, 0, 0)
}

// What losses take.

test "a loss takes its own kind and then its limit, and the next year uses the rest" {
  first = prepare(example_tables(), Filing {
    income: Income { wages: 60_000, gains: 4_000 },
    losses: amounts([("shares", 10_000)]),
  })

  expect taken_by_kind(first) == [3_000, 0, 0, 0, 4_000]
  expect (first.total_income, first.income_after_losses) == (64_000, 57_000)
  expect (first.method, first.standard.taxable, first.tax) == (:standard, 47_000, 5_400)
  expect first.settlement.loss_carry_forward == amounts([("shares", 3_000)])

  second = prepare(example_tables(), Filing {
    income: Income { wages: 55_000, gains: 12_000 },
    losses: amounts([("shares", 500)]),
    losses_carried_in: first.settlement.loss_carry_forward,
  })

  expect taken_by_kind(second) == [0, 0, 0, 0, 3_500]
  expect second.standard.layers.map(layer => layer.to) == [45_000, 45_000, 45_000, 45_000, 53_500]
  expect (second.method, second.tax) == (:standard, 5_525)
  expect second.settlement.loss_carry_forward.is_empty()
}

test "a loss that's listed later still has the first call on its own kind" {
  sheet = prepare(example_tables(), Filing {
    income: Income { wages: 2_000, other: 5_000, interest: 30_000 },
    losses: amounts([("shares", 8_000), ("rental", 9_000)]),
  })

  expect sheet.losses.map(line => (line.against_own, line.against_other))
    == [(0, 3_000), (0, 0), (5_000, 0)]
  expect taken_by_kind(sheet) == [2_000, 5_000, 1_000, 0, 0]
  expect (sheet.method, sheet.income_after_losses, sheet.tax) == (:standard, 29_000, 1_900)
  expect sheet.settlement.loss_carry_forward == amounts([("shares", 5_000), ("rental", 4_000)])
}

test "the order of two losses against one kind can change the tax" {
  facts = Filing {
    income: Income { wages: 60_000, other: 5_000 },
    losses: amounts([("business", 5_000), ("rental", 5_000)]),
  }

  expect prepare(example_tables(), facts).tax == 6_000
  expect prepare(
    Tables { ..example_tables(), losses: example_tables().losses.reversed() },
    facts,
  ).tax == 5_000
}

test "income after losses withdraws allowances and sets floors" {
  personal = Allowance { amount: 4_000, withdrawal: Withdrawal { above: 80_000, percent: 50 } }
  sheet = prepare(with_allowance(example_tables(), "personal", personal), Filing {
    income: Income { wages: 90_000 },
    expenses: amounts([("medical", 16_200)]),
    losses: amounts([("business", 6_000)]),
  })

  expect (sheet.income_after_losses, sheet.total_allowances) == (84_000, 2_000)
  expect sheet.itemized.deduction == 12_000
  expect (sheet.standard.tax, sheet.itemized.tax, sheet.method) == (10_400, 10_000, :itemized)
  expect sheet.settlement.loss_carry_forward.is_empty()
}

// Allowances follow the income after losses, and more income changes what the losses take.
test "with losses too, more income never raises an allowance" (case: Case, extra: Cents) {
  (listed, facts) = cases.inputs(case)
  lower = prepare(listed, facts)
  for kind in IncomeKind.all {
    var richer = copy facts
    richer.income.add(kind, Amount.units(extra))
    higher = prepare(listed, richer)
    expect 0 <= higher.income_after_losses.units - lower.income_after_losses.units <= extra
    for at, line in higher.allowances { expect line.allowed <= lower.allowances[at].allowed }
  }
}

// Allowances for one kind of income.

fn spans(sheet: Worksheet) -> List<(IncomeKind, Money, Money)> {
  layers = sheet.assessment(sheet.method).layers
  layers.filter(layer => layer.from < layer.to).map(layer => (layer.kind, layer.from, layer.to))
}

test "an allowance for gains comes off gains" {
  sheet = prepare(exempt_tables(), Filing { income: Income { wages: 70_000, gains: 8_000 } })
  expect spans(sheet) == [(:wages, 0, 60_000), (:gains, 60_000, 65_000)]
  expect (sheet.method, sheet.tax, sheet.total_allowances) == (:standard, 8_750, 4_000)
  expect unused_allowances(sheet) == [0, 1_000]
}

test "an allowance whose kind has no income saves nothing" {
  sheet = prepare(exempt_tables(), Filing { income: Income { wages: 70_000 } })
  expect (sheet.method, sheet.standard.taxable, sheet.tax) == (:standard, 60_000, 8_000)
  expect sheet.allowances.map(line => line.allowed) == [3_000, 1_000]
  expect unused_allowances(sheet) == [3_000, 1_000]
}

test "the kinds above an exempt part slide down" {
  income = Income { wages: 55_000, interest: 2_500, gains: 9_000 }
  sheet = prepare(exempt_tables(), Filing { income })
  expect spans(sheet)
    == [(:wages, 0, 45_000), (:interest, 45_000, 46_500), (:gains, 46_500, 52_500)]
  expect (sheet.method, sheet.tax) == (:standard, 5_675)
  expect unused_allowances(sheet) == [0, 0]
}

test "an allowance takes its own kind before the deduction does" {
  income = Income { wages: 4_000, interest: 6_500, dividends: 20_000 }
  sheet = prepare(exempt_tables(), Filing { income })
  expect spans(sheet) == [(:dividends, 0, 19_500)]
  expect (sheet.method, sheet.tax) == (:standard, 1_950)
  expect unused_allowances(sheet) == [3_000, 0]
}

test "an allowance takes only what losses left of its kind" {
  sheet = prepare(exempt_tables(), Filing {
    income: Income { wages: 70_000, gains: 8_000 },
    losses: amounts([("shares", 6_000)]),
  })

  expect unused_allowances(sheet) == [1_000, 1_000]
  expect taken_by_kind(sheet) == [0, 0, 0, 0, 6_000]
  expect (sheet.income_after_losses, sheet.standard.taxable) == (72_000, 60_000)
  expect (sheet.method, sheet.tax) == (:standard, 8_000)
  expect sheet.settlement.loss_carry_forward.is_empty()
}

test "allowances for one kind are withdrawn by all income, and go in the table's order" {
  var listed = exempt_tables()
  withdrawal = Withdrawal { above: 80_000, percent: 50 }
  listed.allowances["exempt"] = Allowance { amount: 3_000, withdrawal, against: :gains }
  listed.allowances["founder"] = Allowance { amount: 2_000, against: :gains }
  listed.allowances["personal"] = Allowance { amount: 4_000 }

  sheet = prepare(listed, Filing { income: Income { wages: 79_000, gains: 3_000 } })
  expect sheet.allowances.map(line => line.allowed) == [2_000, 1_000, 2_000, 4_000]
  expect unused_allowances(sheet) == [0, 1_000, 1_000, none]
  expect (sheet.total_allowances, sheet.standard.taxable) == (9_000, 65_000)
  expect (sheet.method, sheet.tax) == (:standard, 9_000)
}

test "an allowance comes off its own kind under both methods" {
  facts = Filing {
    income: Income { wages: 70_000, gains: 8_000 },
    expenses: amounts([("charity", 12_000)]),
  }

  sheet = prepare(exempt_tables(), facts)
  expect spans(sheet) == [(:wages, 0, 58_000), (:gains, 58_000, 63_000)]
  expect (sheet.method, sheet.tax) == (:itemized, 8_350)
  expect prepare(exempt_tables(), facts, force: :standard).tax == 8_750
}

// Refusals.

test "a filing with several mistakes is refused for the earliest step's" {
  facts = Filing {
    income: Income {},
    expenses: amounts([("yacht", 1)]),
    carried_in: amounts([("wind", 1)]),
  }

  // The first allowance is too large to add to the deduction, and the second to the first.
  one = with_allowance(example_tables(), "first", Allowance { amount: money.max_money })
  two = with_allowance(one, "second", Allowance { amount: 1, against: :gains })
  expect prepare(two, Filing { ..facts, losses: amounts([("farm", 1)]) }) fails UnknownLoss { .. }
  expect prepare(two, facts) fails TooLarge {}
  expect prepare(one, facts) fails UnknownExpense { .. }
  expect prepare(one, Filing { ..facts, expenses: Map() }) fails TooLarge {}
}
