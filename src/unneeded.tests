// What's given back to losses, as whole returns show it.

import ./allowances { Allowance, Withdrawal }
import ./brackets { Bracket }
import ./cases { Case, Unit }
import ./credits { Credit }
import ./itemizing { Deduction }
import ./samples {
  amounts, example_tables, exempt_tables, taken_by_kind, unused_allowances, with_allowance,
}
import ./stacking { Schedules }
import ../tax { Worksheet, prepare }

// The example's losses, with one rate of 10%, and a floor of 10% for `medical`.
fn flat_tables(standard_deduction: Money) -> Tables {
  Tables {
    brackets: Schedules { ordinary: [Bracket { from: 0, percent: 10 }] },
    standard_deduction,
    itemized_deductions: Map.of_pairs([("medical", Deduction { floor_percent: 10 })]),
    losses: example_tables().losses,
  }
}

// A filing whose `shares` loss is just its limit.
fn with_shares(income: Income, medical: Money = 0) -> Filing {
  Filing { income, expenses: amounts([("medical", medical)]), losses: amounts([("shares", 3_000)]) }
}

// Income that the deduction would have covered.

test "a loss isn't wasted on income that the deduction covers" {
  sheet = prepare(example_tables(), Filing {
    income: Income { wages: 12_000 },
    losses: amounts([("shares", 5_000), ("business", 1_500)]),
  })

  expect sheet.losses.map(line => (line.against_other, line.given_back))
    == [(3_000, 1_000), (1_500, 1_500), (0, 0)]
  expect (sheet.method, sheet.income_after_losses, sheet.tax) == (:standard, 7_500, 0)
  expect sheet.settlement.loss_carry_forward == amounts([("shares", 3_000), ("business", 1_500)])
}

test "what a loss took from its own kind isn't given back" {
  sheet = prepare(example_tables(), Filing {
    income: Income { gains: 6_000 },
    losses: amounts([("shares", 7_000.01)]),
  })

  expect (sheet.losses[0].against_own, sheet.losses[0].given_back) == (6_000, 0)
  expect (sheet.method, sheet.income_after_losses, sheet.tax) == (:standard, 0, 0)
  expect sheet.settlement.loss_carry_forward == amounts([("shares", 1_000.01)])
}

test "a loss that took income taxed at 0% is used up, if anything is taxable" {
  sheet = prepare(example_tables(), Filing {
    income: Income { gains: 40_000 },
    losses: amounts([("business", 15_000)]),
  })

  expect (sheet.method, sheet.standard.taxable, sheet.tax) == (:standard, 15_000, 0)
  expect sheet.losses.map(line => line.given_back) == [0, 0, 0]
  expect sheet.settlement.loss_carry_forward.is_empty()
}

test "a loss is used up even if a credit would have paid the tax" {
  study = Credit { name: "study", kind: :expiring, amount: 1_500 }
  sheet = prepare(
    Tables { ..example_tables(), credits: [study] },
    Filing { income: Income { wages: 25_000 }, losses: amounts([("business", 5_000)]) },
  )

  expect (sheet.tax, sheet.settlement.owed, sheet.credits[0].unused) == (1_000, 0, 500)
  expect sheet.settlement.carry_forward.is_empty()
  expect sheet.settlement.loss_carry_forward.is_empty()
}

// Withdrawals and floors, which follow the income that's given back.

fn withdrawn_tables() -> Tables {
  withdrawal = Withdrawal { above: 17_000, percent: 50 }
  with_allowance(flat_tables(standard_deduction: 0), "personal", Allowance {
    amount: 20_000,
    withdrawal,
  })
}

test "the part of a loss that restored an allowance is used up, year by year" {
  income = Income { wages: 20_000 }
  expect prepare(withdrawn_tables(), Filing { income }).tax == 150

  var sheet = prepare(withdrawn_tables(), with_shares(income))
  expect (sheet.losses[0].against_other, sheet.losses[0].given_back) == (3_000, 2_000)
  expect (sheet.income_after_losses, sheet.allowances[0].allowed) == (17_000, 20_000)

  for left in [Money(2_000), Money(1_000), Money(0)] {
    expect (sheet.method, sheet.tax, sheet.losses[0].carried) == (:standard, 0, left)
    losses_carried_in = sheet.settlement.loss_carry_forward
    sheet = prepare(withdrawn_tables(), Filing { income, losses_carried_in })
  }

  expect sheet.tax == 150
}

test "the last listed loss is the first to be given back" {
  both = prepare(withdrawn_tables(), Filing {
    income: Income { wages: 20_000 },
    losses: amounts([("shares", 2_500), ("business", 500)]),
  })

  expect both.settlement.loss_carry_forward == amounts([("shares", 1_500), ("business", 500)])
}

test "a loss that took all income is given back what the allowance would have covered" {
  sheet = prepare(withdrawn_tables(), Filing {
    income: Income { wages: 100_000 },
    losses: amounts([("business", 100_000)]),
  })

  expect (sheet.method, sheet.income_after_losses, sheet.tax) == (:standard, 0, 0)
  expect sheet.settlement.loss_carry_forward == amounts([("business", 19_000)])
}

test "the part of a loss that lowered a floor is used up" {
  sheet = prepare(
    flat_tables(standard_deduction: 0),
    with_shares(Income { wages: 20_000 }, medical: 21_800),
  )
  expect (sheet.method, sheet.itemized.deduction, sheet.tax) == (:itemized, 20_100, 0)
  expect sheet.settlement.loss_carry_forward == amounts([("shares", 2_818.18)])
}

test "an expense that's held to its cap covers no more than the cap" {
  var tables = example_tables()
  tables.itemized_deductions["medical"] = Deduction { floor_percent: 5, cap: 19_000 }
  sheet = prepare(tables, with_shares(Income { wages: 20_000 }, medical: 25_000))
  expect (sheet.method, sheet.itemized.deduction, sheet.tax) == (:itemized, 19_000, 0)
  expect sheet.settlement.loss_carry_forward == amounts([("shares", 2_000)])
}

// Allowances for one kind of income.

fn savings_tables() -> Tables {
  savings = Allowance { amount: 3_000, against: :interest }
  with_allowance(flat_tables(standard_deduction: 10_000), "savings", savings)
}

test "a loss that was all needed is used up, even if allowances go unused" {
  facts = Filing { income: Income { wages: 13_000 }, losses: amounts([("shares", 3_000)]) }
  expect prepare(exempt_tables(), Filing { income: facts.income }).tax == 300

  sheet = prepare(exempt_tables(), facts)
  expect (sheet.tax, sheet.losses[0].given_back, sheet.losses[0].carried) == (0, 0, 0)
}

test "wages aren't given back on the strength of an allowance for interest" {
  sheet = prepare(savings_tables(), with_shares(Income { wages: 12_000 }))
  expect (sheet.method, sheet.tax, sheet.losses[0].carried) == (:standard, 0, 1_000)
}

test "a loss isn't needed for income that's exempt" {
  sheet = prepare(exempt_tables(), Filing {
    income: Income { wages: 12_000, interest: 600 },
    losses: amounts([("shares", 3_000)]),
  })

  expect unused_allowances(sheet) == [3_000, 400]
  expect (sheet.tax, sheet.losses[0].given_back, sheet.losses[0].carried) == (0, 1_000, 1_000)
}

test "an allowance is still shown as unused when its income is given back" {
  sheet = prepare(
    Tables { ..exempt_tables(), standard_deduction: 0 },
    Filing { income: Income { interest: 1_000 }, losses: amounts([("shares", 400)]) },
  )

  expect unused_allowances(sheet) == [3_000, 400]
  expect (sheet.tax, sheet.losses[0].against_other, sheet.losses[0].carried) == (0, 400, 400)
}

test "a loss that took exempt income is carried, if nothing was taxable without it" {
  income = Income { interest: 3_000, dividends: 10_000 }
  expect prepare(savings_tables(), Filing { income }).standard.taxable == 0

  sheet = prepare(savings_tables(), with_shares(income))
  expect taken_by_kind(sheet) == [0, 0, 3_000, 0, 0]
  expect (sheet.method, sheet.tax, unused_allowances(sheet)) == (:standard, 0, [3_000])
  expect (sheet.losses[0].given_back, sheet.losses[0].carried) == (3_000, 3_000)
}

test "a loss that took exempt income is used up, if anything is taxable" {
  sheet = prepare(savings_tables(), with_shares(Income { interest: 3_000, dividends: 40_000 }))
  expect (sheet.method, sheet.tax, sheet.losses[0].carried) == (:standard, 3_000, 0)
}

test "income goes back to its own kinds, the last taken first" {
  // The loss took the wages and then the interest. Only the interest would have been exempt.
  sheet = prepare(
    savings_tables(),
    with_shares(Income { wages: 1_000, interest: 2_000, dividends: 10_000 }),
  )

  expect (sheet.tax, sheet.losses[0].carried) == (0, 2_000)

  // Here it took the interest and then dividends, and the dividends would have to go back first.
  blocked = prepare(savings_tables(), with_shares(Income { interest: 2_000, dividends: 11_000 }))
  expect (blocked.tax, blocked.losses[0].carried) == (0, 0)
}

test "an allowance for one kind is withdrawn by the income that's given back" {
  withdrawal = Withdrawal { above: 14_000, percent: 50 }
  savings = Allowance { amount: 5_000, withdrawal, against: :interest }
  tables = with_allowance(example_tables(), "savings", savings)
  income = Income { interest: 6_000, dividends: 10_000 }
  expect prepare(tables, Filing { income }).tax == 200

  sheet = prepare(tables, with_shares(income))
  expect (sheet.allowances[0].allowed, sheet.allowances[0].unused, sheet.tax) == (5_000, 2_000, 0)
  expect sheet.settlement.loss_carry_forward == amounts([("shares", 1_666.66)])
}

// Ties between the methods.

test "in a tie, the method that carries more loss wins, and then the standard deduction" {
  facts = Filing {
    income: Income { wages: 12_000 },
    expenses: amounts([("charity", 11_500)]),
    losses: amounts([("shares", 5_000)]),
  }

  free = prepare(example_tables(), facts)
  expect (free.income_after_losses, free.standard.tax, free.itemized.tax) == (9_000, 0, 0)
  expect (free.method, free.losses[0].given_back, free.losses[0].carried)
    == (:itemized, 2_500, 4_500)

  forced = prepare(example_tables(), facts, force: :standard)
  expect (forced.losses[0].given_back, forced.losses[0].carried) == (1_000, 3_000)

  poorer = Filing { ..facts, income: Income { wages: 8_000 } }
  expect prepare(example_tables(), poorer, each(Method.all)).losses[0].carried == 5_000
  expect prepare(example_tables(), poorer).method == :standard
}

test "a tie goes to the method that carries more loss, even if allowances go unused" {
  sheet = prepare(exempt_tables(), Filing {
    income: Income { wages: 12_000 },
    expenses: amounts([("charity", 11_500)]),
    losses: amounts([("shares", 3_000)]),
  })

  expect (sheet.standard.tax, sheet.itemized.tax) == (0, 0)
  expect (sheet.method, sheet.losses[0].carried) == (:itemized, 2_500)
}

test "a tie goes to the method that needs less of the loss, even with a smaller deduction" {
  listed = flat_tables(standard_deduction: 19_700)
  facts = with_shares(Income { wages: 20_000 }, medical: 21_500)
  free = prepare(listed, facts)
  expect (free.standard.tax, free.itemized.tax, free.itemized.deduction) == (0, 0, 19_800)
  expect (free.method, free.losses[0].carried) == (:standard, 2_700)
  expect prepare(listed, facts, force: :itemized).losses[0].carried == 2_545.45
}

test "a tie at 0% goes to the method that leaves nothing taxable" {
  facts = Filing {
    income: Income { gains: 40_000 },
    expenses: amounts([("charity", 30_000)]),
    losses: amounts([("business", 15_000)]),
  }

  free = prepare(example_tables(), facts)
  expect (free.standard.tax, free.itemized.tax) == (0, 0)
  expect (free.standard.taxable, free.itemized.taxable, free.method) == (15_000, 0, :itemized)
  expect free.settlement.loss_carry_forward == amounts([("business", 5_000)])
  expect prepare(example_tables(), facts, force: :standard).settlement.loss_carry_forward.is_empty()
}

// Drawn returns, filed again with smaller losses.

// The same year, filed with only the part of each loss that the worksheet didn't carry.
fn refiled(facts: Filing, sheet: Worksheet) -> Filing {
  used = Map.of(sheet.losses, line => (line.name, Money(line.available - line.carried)))
  Filing { ..facts, losses: used, losses_carried_in: Map() }
}

test "without what's carried, this year's tax would be the same" (case: Case, unit: Unit) {
  for size in cases.sizes(unit) {
    (listed, facts) = cases.inputs(case, size)
    for force in [none, some(Method.standard), some(Method.itemized)] {
      sheet = prepare(listed, facts, force)
      again = prepare(listed, refiled(facts, sheet), force)
      expect again.tax == sheet.tax
      expect again.assessment(sheet.method).taxable == sheet.assessment(sheet.method).taxable
    }
  }
}

test "with a cent less of what a loss kept, something would be taxable" (case: Case, unit: Unit) {
  for size in cases.sizes(unit) {
    (listed, facts) = cases.inputs(case, size)
    for method in Method.all {
      sheet = prepare(listed, facts, method)
      for line in sheet.losses.filter(line => line.given_back < line.against_other) {
        var smaller = refiled(facts, sheet)
        smaller.losses[line.name] = line.available - line.carried - 0.01
        expect prepare(listed, smaller, method).assessment(method).taxable > 0
      }
    }
  }
}
