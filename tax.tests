import ./src/cases { Case, Cents, Unit }

fn tables() -> Tables {
  Tables {
    brackets: Schedules {
      ordinary: [Bracket { from: 0, percent: 10 }, Bracket { from: 20_000, percent: 25 }],
      gains: [Bracket { from: 0, percent: 0 }, Bracket { from: 50_000, percent: 15 }],
    },
    standard_deduction: 10_000,
    itemized_deductions: Map.of_pairs([("medical", Deduction { floor_percent: 5 })]),
    allowances: Map.of_pairs([
      (
        "personal",
        Allowance { amount: 4_000, withdrawal: Withdrawal { above: 60_000, percent: 10 } },
      ),
    ]),
    credits: [
      Credit { name: "solar", kind: :nonrefundable, amount: 3_000 },
      Credit { name: "work", kind: :refundable, amount: 500 },
    ],
  }
}

fn filing(income: Income, medical: Money = 0, paid: Money = 0) -> Filing {
  Filing { income, expenses: Map.of_pairs([("medical", medical)]), paid }
}

test "a return that's worked by hand" {
  sheet = prepare(tables(), filing(Income { wages: 60_000, gains: 20_000 }, 18_000, paid: 6_000))

  // Gains count as income, both in withdrawing the allowance and in the medical floor.
  expect sheet.total_allowances == 2_000
  expect sheet.itemized.deduction == 14_000

  // Standard: 2,000 + 28,000 at 25% + 18,000 of gains at 15%.
  // Itemized: 2,000 + 24,000 at 25% + 14,000 of gains at 15%.
  expect (sheet.standard.tax, sheet.itemized.tax) == (11_700, 10_100)
  expect (sheet.method, sheet.is_forced, sheet.tax) == (:itemized, false, 10_100)
  expect (sheet.settlement.owed, sheet.settlement.refund) == (600, 0)
}

test "forcing the dearer method costs the difference" {
  facts = filing(Income { wages: 60_000, gains: 20_000 }, 18_000, paid: 6_000)
  sheet = prepare(tables(), facts, force: :standard)
  expect (sheet.method, sheet.is_forced, sheet.settlement.owed) == (:standard, true, 2_200)
}

test "the smaller deduction is chosen if it gives less tax" {
  falling = Tables {
    ..tables(),
    brackets: Schedules {
      ordinary: [Bracket { from: 0, percent: 0 }],
      gains: [Bracket { from: 0, percent: 50 }, Bracket { from: 20_000, percent: 0 }],
    },
  }

  sheet = prepare(falling, filing(Income { wages: 30_000, gains: 1_000 }))
  expect (sheet.itemized.deduction, sheet.standard.tax) == (0, 500)
  expect (sheet.method, sheet.tax) == (:itemized, 0)
}

test "when credits cover either tax, the lower one is chosen, and more is carried" {
  sheet = prepare(tables(), filing(Income { wages: 20_000 }, 13_000))
  expect (sheet.method, sheet.tax) == (:itemized, 400)
  expect sheet.settlement.carry_forward.get("solar") == 2_600
}

test "with no income, only the refundable credit is paid out" {
  sheet = prepare(tables(), filing(Income {}))
  expect (sheet.method, sheet.tax, sheet.settlement.refund) == (:standard, 0, 500)
  expect sheet.settlement.carry_forward.get("solar") == 3_000
}

test "one year's unused credit pays the next year's tax" {
  first = prepare(tables(), filing(Income { wages: 24_000 })).settlement
  expect first.carry_forward.get("solar") == 2_000

  next_year = Filing { income: Income { wages: 54_000 }, carried_in: first.carry_forward }
  second = prepare(tables(), next_year).settlement
  expect second.owed == 7_000 - 3_000 - 2_000 - 500
  expect second.carry_forward.is_empty()
}

const loss_tables = Tables {
  brackets: Schedules {
    ordinary: [Bracket { from: 0, percent: 10 }, Bracket { from: 40_000, percent: 20 }],
    gains: [Bracket { from: 0, percent: 0 }, Bracket { from: 50_000, percent: 15 }],
  },
  standard_deduction: 10_000,
  itemized_deductions: Map.of_pairs([
    ("medical", Deduction { floor_percent: 5 }),
    ("charity", Deduction {}),
  ]),
  losses: [
    Loss { name: "shares", against: :gains, limit: 3_000 },
    Loss { name: "business", against: :other },
    Loss { name: "rental", against: :other, limit: 0 },
  ],
}

fn amounts(pairs: [(Text, Money)]) -> Map<Text, Money> { Map.of(pairs, pair => pair) }

fn taken_by_kind(sheet: Worksheet) -> List<Money> {
  sheet.assessment(sheet.method).layers.map(layer => layer.losses)
}

test "a loss takes its own kind and then its limit, and the next year uses the rest" {
  first = prepare(loss_tables, Filing {
    income: Income { wages: 60_000, gains: 4_000 },
    losses: amounts([("shares", 10_000)]),
  })

  expect taken_by_kind(first) == [3_000, 0, 0, 0, 4_000]
  expect (first.total_income, first.income_after_losses) == (64_000, 57_000)
  expect (first.method, first.standard.taxable, first.tax) == (:standard, 47_000, 5_400)
  expect first.settlement.loss_carry_forward == amounts([("shares", 3_000)])

  second = prepare(loss_tables, Filing {
    income: Income { wages: 55_000, gains: 12_000 },
    losses: amounts([("shares", 500)]),
    losses_carried_in: first.settlement.loss_carry_forward,
  })

  expect taken_by_kind(second) == [0, 0, 0, 0, 3_500]
  expect second.standard.layers.map(layer => layer.to) == [45_000, 45_000, 45_000, 45_000, 53_500]
  expect (second.method, second.tax) == (:standard, 5_525)
  expect second.settlement.loss_carry_forward.is_empty()
}

test "a loss that's listed later still has the first call on its own kind" {
  sheet = prepare(loss_tables, Filing {
    income: Income { wages: 2_000, other: 5_000, interest: 30_000 },
    losses: amounts([("shares", 8_000), ("rental", 9_000)]),
  })

  expect sheet.losses.map(line => (line.against_own, line.against_other))
    == [(0, 3_000), (0, 0), (5_000, 0)]
  expect taken_by_kind(sheet) == [2_000, 5_000, 1_000, 0, 0]
  expect (sheet.method, sheet.income_after_losses, sheet.tax) == (:standard, 29_000, 1_900)
  expect sheet.settlement.loss_carry_forward == amounts([("shares", 5_000), ("rental", 4_000)])
}

test "income after losses withdraws allowances and sets floors" {
  personal = Allowance { amount: 4_000, withdrawal: Withdrawal { above: 80_000, percent: 50 } }
  sheet = prepare(
    Tables { ..loss_tables, allowances: Map.of_pairs([("personal", personal)]) },
    Filing {
      income: Income { wages: 90_000 },
      expenses: amounts([("medical", 16_200)]),
      losses: amounts([("business", 6_000)]),
    },
  )

  expect (sheet.income_after_losses, sheet.total_allowances) == (84_000, 2_000)
  expect sheet.itemized.deduction == 12_000
  expect (sheet.standard.tax, sheet.itemized.tax, sheet.method) == (10_400, 10_000, :itemized)
  expect sheet.settlement.loss_carry_forward.is_empty()
}

test "a loss isn't wasted on income that the deduction covers" {
  sheet = prepare(loss_tables, Filing {
    income: Income { wages: 12_000 },
    losses: amounts([("shares", 5_000), ("business", 1_500)]),
  })

  expect sheet.losses.map(line => (line.against_other, line.given_back))
    == [(3_000, 1_000), (1_500, 1_500), (0, 0)]
  expect (sheet.method, sheet.income_after_losses, sheet.tax) == (:standard, 7_500, 0)
  expect sheet.settlement.loss_carry_forward == amounts([("shares", 3_000), ("business", 1_500)])
}

test "in a tie, the method that carries more loss wins, and then the standard deduction" {
  facts = Filing {
    income: Income { wages: 12_000 },
    expenses: amounts([("charity", 11_500)]),
    losses: amounts([("shares", 5_000)]),
  }

  free = prepare(loss_tables, facts)
  expect (free.income_after_losses, free.standard.tax, free.itemized.tax) == (9_000, 0, 0)
  expect (free.method, free.losses[0].given_back, free.losses[0].carried)
    == (:itemized, 2_500, 4_500)

  forced = prepare(loss_tables, facts, force: :standard)
  expect (forced.losses[0].given_back, forced.losses[0].carried) == (1_000, 3_000)

  poorer = Filing { ..facts, income: Income { wages: 8_000 } }
  expect prepare(loss_tables, poorer, each(Method.all)).losses[0].carried == 5_000
  expect prepare(loss_tables, poorer).method == :standard
}

test "what a loss took from its own kind isn't given back" {
  sheet = prepare(loss_tables, Filing {
    income: Income { gains: 6_000 },
    losses: amounts([("shares", 7_000.01)]),
  })

  expect (sheet.losses[0].against_own, sheet.losses[0].given_back) == (6_000, 0)
  expect (sheet.method, sheet.income_after_losses, sheet.tax) == (:standard, 0, 0)
  expect sheet.settlement.loss_carry_forward == amounts([("shares", 1_000.01)])
}

// Allowances follow the income after losses, and more income changes what the losses take.
test "with losses too, more income never raises an allowance" (case: Case, extra: Cents) {
  (listed, facts) = cases.inputs(case)
  lower = prepare(listed, facts)
  for kind in IncomeKind.all {
    var richer = copy facts
    richer.income.add(kind, Amount.units(extra))
    higher = prepare(listed, richer)
    expect 0 <= higher.income_after_losses.units - lower.income_after_losses.units <= extra
    for at, line in higher.allowances { expect line.allowed <= lower.allowances[at].allowed }
  }
}

const exempt_tables = Tables {
  ..loss_tables,
  itemized_deductions: Map.of_pairs([("charity", Deduction {})]),
  losses: [Loss { name: "shares", against: :gains, limit: 3_000 }],
  allowances: Map.of_pairs([
    ("exempt", Allowance { amount: 3_000, against: :gains }),
    ("savings", Allowance { amount: 1_000, against: :interest }),
  ]),
}

fn spans(sheet: Worksheet) -> List<(IncomeKind, Money, Money)> {
  layers = sheet.assessment(sheet.method).layers
  layers.filter(layer => layer.from < layer.to).map(layer => (layer.kind, layer.from, layer.to))
}

fn unused(sheet: Worksheet) -> List<Money?> { sheet.allowances.map(line => line.unused) }

test "an allowance for gains comes off gains" {
  sheet = prepare(exempt_tables, Filing { income: Income { wages: 70_000, gains: 8_000 } })
  expect spans(sheet) == [(:wages, 0, 60_000), (:gains, 60_000, 65_000)]
  expect (sheet.method, sheet.tax, sheet.total_allowances) == (:standard, 8_750, 4_000)
  expect unused(sheet) == [0, 1_000]
}

test "an allowance whose kind has no income saves nothing" {
  sheet = prepare(exempt_tables, Filing { income: Income { wages: 70_000 } })
  expect (sheet.method, sheet.standard.taxable, sheet.tax) == (:standard, 60_000, 8_000)
  expect sheet.allowances.map(line => line.allowed) == [3_000, 1_000]
  expect unused(sheet) == [3_000, 1_000]
}

test "the kinds above an exempt part slide down" {
  income = Income { wages: 55_000, interest: 2_500, gains: 9_000 }
  sheet = prepare(exempt_tables, Filing { income })
  expect spans(sheet)
    == [(:wages, 0, 45_000), (:interest, 45_000, 46_500), (:gains, 46_500, 52_500)]
  expect (sheet.method, sheet.tax) == (:standard, 5_675)
  expect unused(sheet) == [0, 0]
}

test "an allowance takes its own kind before the deduction does" {
  income = Income { wages: 4_000, interest: 6_500, dividends: 20_000 }
  sheet = prepare(exempt_tables, Filing { income })
  expect spans(sheet) == [(:dividends, 0, 19_500)]
  expect (sheet.method, sheet.tax) == (:standard, 1_950)
  expect unused(sheet) == [3_000, 0]
}

test "an allowance takes only what losses left of its kind" {
  sheet = prepare(exempt_tables, Filing {
    income: Income { wages: 70_000, gains: 8_000 },
    losses: amounts([("shares", 6_000)]),
  })

  expect unused(sheet) == [1_000, 1_000]
  expect taken_by_kind(sheet) == [0, 0, 0, 0, 6_000]
  expect (sheet.income_after_losses, sheet.standard.taxable) == (72_000, 60_000)
  expect (sheet.method, sheet.tax) == (:standard, 8_000)
  expect sheet.settlement.loss_carry_forward.is_empty()
}

test "allowances for one kind are withdrawn by all income, and go in the table's order" {
  var listed = exempt_tables
  withdrawal = Withdrawal { above: 80_000, percent: 50 }
  listed.allowances["exempt"] = Allowance { amount: 3_000, withdrawal, against: :gains }
  listed.allowances["founder"] = Allowance { amount: 2_000, against: :gains }
  listed.allowances["personal"] = Allowance { amount: 4_000 }

  sheet = prepare(listed, Filing { income: Income { wages: 79_000, gains: 3_000 } })
  expect sheet.allowances.map(line => line.allowed) == [2_000, 1_000, 2_000, 4_000]
  expect unused(sheet) == [0, 1_000, 1_000, none]
  expect (sheet.total_allowances, sheet.standard.taxable) == (9_000, 65_000)
  expect (sheet.method, sheet.tax) == (:standard, 9_000)
}

test "an allowance comes off its own kind under both methods" {
  facts = Filing {
    income: Income { wages: 70_000, gains: 8_000 },
    expenses: amounts([("charity", 12_000)]),
  }

  sheet = prepare(exempt_tables, facts)
  expect spans(sheet) == [(:wages, 0, 58_000), (:gains, 58_000, 63_000)]
  expect (sheet.method, sheet.tax) == (:itemized, 8_350)
  expect prepare(exempt_tables, facts, force: :standard).tax == 8_750
}

test "an unused allowance gives nothing back to a loss that cut the tax" {
  facts = Filing { income: Income { wages: 13_000 }, losses: amounts([("shares", 3_000)]) }
  expect prepare(exempt_tables, Filing { income: facts.income }).tax == 300

  sheet = prepare(exempt_tables, facts)
  expect (sheet.tax, sheet.losses[0].given_back, sheet.losses[0].carried) == (0, 0, 0)
}

test "the used part of an allowance frees the deduction, which gives that much back" {
  sheet = prepare(exempt_tables, Filing {
    income: Income { wages: 12_000, interest: 600 },
    losses: amounts([("shares", 3_000)]),
  })

  expect unused(sheet) == [3_000, 400]
  expect (sheet.tax, sheet.losses[0].given_back, sheet.losses[0].carried) == (0, 1_000, 1_000)
}

test "an allowance that a loss left no income for still expires" {
  sheet = prepare(
    Tables { ..exempt_tables, standard_deduction: 0 },
    Filing { income: Income { interest: 1_000 }, losses: amounts([("shares", 400)]) },
  )

  expect unused(sheet) == [3_000, 400]
  expect (sheet.tax, sheet.losses[0].against_other, sheet.losses[0].carried) == (0, 400, 400)
}

test "an unused allowance doesn't hide which method carries more loss" {
  sheet = prepare(exempt_tables, Filing {
    income: Income { wages: 12_000 },
    expenses: amounts([("charity", 11_500)]),
    losses: amounts([("shares", 3_000)]),
  })

  expect (sheet.standard.tax, sheet.itemized.tax) == (0, 0)
  expect (sheet.method, sheet.losses[0].carried) == (:itemized, 2_500)
}

const flat_tables = Tables {
  brackets: Schedules { ordinary: [Bracket { from: 0, percent: 10 }] },
  itemized_deductions: Map.of_pairs([("medical", Deduction { floor_percent: 10 })]),
  losses: [
    Loss { name: "shares", against: :gains, limit: 3_000 },
    Loss { name: "business", against: :other },
  ],
}

const withdrawn_tables = Tables {
  ..flat_tables,
  allowances: Map.of_pairs([
    (
      "personal",
      Allowance { amount: 20_000, withdrawal: Withdrawal { above: 17_000, percent: 50 } },
    ),
  ]),
}

fn with_shares(income: Income, medical: Money = 0) -> Filing {
  Filing { ..filing(income, medical), losses: amounts([("shares", 3_000)]) }
}

test "the part of a loss that restored an allowance is used up, year by year" {
  income = Income { wages: 20_000 }
  expect prepare(withdrawn_tables, Filing { income }).tax == 150

  var sheet = prepare(withdrawn_tables, with_shares(income))
  expect (sheet.losses[0].against_other, sheet.losses[0].given_back) == (3_000, 2_000)
  expect (sheet.income_after_losses, sheet.allowances[0].allowed) == (17_000, 20_000)

  for left in [Money(2_000), Money(1_000), Money(0)] {
    expect (sheet.method, sheet.tax, sheet.losses[0].carried) == (:standard, 0, left)
    losses_carried_in = sheet.settlement.loss_carry_forward
    sheet = prepare(withdrawn_tables, Filing { income, losses_carried_in })
  }

  expect sheet.tax == 150
}

test "the last listed loss is the first to keep what wasn't needed" {
  both = prepare(withdrawn_tables, Filing {
    income: Income { wages: 20_000 },
    losses: amounts([("shares", 2_500), ("business", 500)]),
  })

  expect both.settlement.loss_carry_forward == amounts([("shares", 1_500), ("business", 500)])
}

test "a loss that took all income keeps only what the allowance would have covered" {
  sheet = prepare(withdrawn_tables, Filing {
    income: Income { wages: 100_000 },
    losses: amounts([("business", 100_000)]),
  })

  expect (sheet.method, sheet.income_after_losses, sheet.tax) == (:standard, 0, 0)
  expect sheet.settlement.loss_carry_forward == amounts([("business", 19_000)])
}

test "the part of a loss that lowered a floor is used up" {
  sheet = prepare(flat_tables, with_shares(Income { wages: 20_000 }, medical: 21_800))
  expect (sheet.method, sheet.itemized.deduction, sheet.tax) == (:itemized, 20_100, 0)
  expect sheet.settlement.loss_carry_forward == amounts([("shares", 2_818.18)])
}

test "a tie goes to the method that needs less of the loss, even with a smaller deduction" {
  listed = Tables { ..flat_tables, standard_deduction: 19_700 }
  facts = with_shares(Income { wages: 20_000 }, medical: 21_500)
  free = prepare(listed, facts)
  expect (free.standard.tax, free.itemized.tax, free.itemized.deduction) == (0, 0, 19_800)
  expect (free.method, free.losses[0].carried) == (:standard, 2_700)
  expect prepare(listed, facts, force: :itemized).losses[0].carried == 2_545.45
}

const savings_tables = Tables {
  ..flat_tables,
  standard_deduction: 10_000,
  allowances: Map.of_pairs([("savings", Allowance { amount: 3_000, against: :interest })]),
}

test "a loss that took exempt income is carried, if nothing was taxable without it" {
  income = Income { interest: 3_000, dividends: 10_000 }
  expect prepare(savings_tables, Filing { income }).standard.taxable == 0

  sheet = prepare(savings_tables, with_shares(income))
  expect taken_by_kind(sheet) == [0, 0, 3_000, 0, 0]
  expect (sheet.method, sheet.tax, unused(sheet)) == (:standard, 0, [3_000])
  expect (sheet.losses[0].given_back, sheet.losses[0].carried) == (3_000, 3_000)
}

test "a loss that took exempt income is used up, if anything is taxable" {
  sheet = prepare(savings_tables, with_shares(Income { interest: 3_000, dividends: 40_000 }))
  expect (sheet.method, sheet.tax, sheet.losses[0].carried) == (:standard, 3_000, 0)
}

test "an allowance that would have found no income gives nothing back" {
  sheet = prepare(savings_tables, with_shares(Income { wages: 12_000 }))
  expect (sheet.method, sheet.tax, sheet.losses[0].carried) == (:standard, 0, 1_000)
}

test "income goes back to its own kinds, the last taken first" {
  // The loss took the wages and then the interest. Only the interest would have been exempt.
  sheet = prepare(savings_tables, with_shares(Income {
    wages: 1_000,
    interest: 2_000,
    dividends: 10_000,
  }))

  expect (sheet.tax, sheet.losses[0].carried) == (0, 2_000)

  // Here it took the interest and then dividends, and the dividends would have to go back first.
  blocked = prepare(savings_tables, with_shares(Income { interest: 2_000, dividends: 11_000 }))
  expect (blocked.tax, blocked.losses[0].carried) == (0, 0)
}

// The same year, filed with only the part of each loss that the worksheet didn't carry.
fn refiled(facts: Filing, sheet: Worksheet) -> Filing {
  used = Map.of(sheet.losses, line => (line.name, Money(line.available - line.carried)))
  Filing { ..facts, losses: used, losses_carried_in: Map() }
}

test "without what's carried, this year's tax would be the same" (case: Case, unit: Unit) {
  for size in cases.sizes(unit) {
    (listed, facts) = cases.inputs(case, size)
    for force in [none, some(Method.standard), some(Method.itemized)] {
      sheet = prepare(listed, facts, force)
      again = prepare(listed, refiled(facts, sheet), force)
      expect again.tax == sheet.tax
      expect again.assessment(sheet.method).taxable == sheet.assessment(sheet.method).taxable
    }
  }
}

test "with a cent less of what a loss kept, something would be taxable" (case: Case, unit: Unit) {
  for size in cases.sizes(unit) {
    (listed, facts) = cases.inputs(case, size)
    for method in Method.all {
      sheet = prepare(listed, facts, method)
      for line in sheet.losses.filter(line => line.given_back < line.against_other) {
        var smaller = refiled(facts, sheet)
        smaller.losses[line.name] = line.available - line.carried - 0.01
        expect prepare(listed, smaller, method).assessment(method).taxable > 0
      }
    }
  }
}

test "the README's two losses against one kind, in both orders" {
  facts = Filing {
    income: Income { wages: 60_000, other: 5_000 },
    losses: amounts([("business", 5_000), ("rental", 5_000)]),
  }

  expect prepare(loss_tables, facts).tax == 6_000
  expect prepare(Tables { ..loss_tables, losses: loss_tables.losses.reversed() }, facts).tax
    == 5_000
}
