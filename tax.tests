fn tables() -> Tables {
  Tables {
    brackets: Schedules {
      ordinary: [Bracket { from: 0, percent: 10 }, Bracket { from: 20_000, percent: 25 }],
      gains: [Bracket { from: 0, percent: 0 }, Bracket { from: 50_000, percent: 15 }],
    },
    standard_deduction: 10_000,
    itemized_deductions: Map.of_pairs([("medical", Deduction { floor_percent: 5 })]),
    allowances: Map.of_pairs([
      (
        "personal",
        Allowance { amount: 4_000, withdrawal: Withdrawal { above: 60_000, percent: 10 } },
      ),
    ]),
    credits: [
      Credit { name: "solar", kind: :nonrefundable, amount: 3_000 },
      Credit { name: "work", kind: :refundable, amount: 500 },
    ],
  }
}

fn filing(income: Income, medical: Money = 0, paid: Money = 0) -> Filing {
  Filing { income, expenses: Map.of_pairs([("medical", medical)]), paid }
}

test "a return that's worked by hand" {
  sheet = prepare(tables(), filing(Income { wages: 60_000, gains: 20_000 }, 18_000, paid: 6_000))

  // Gains count as income, both in withdrawing the allowance and in the medical floor.
  expect sheet.total_allowances == 2_000
  expect sheet.itemized.deduction == 14_000

  // Standard: 2,000 + 28,000 at 25% + 18,000 of gains at 15%.
  // Itemized: 2,000 + 24,000 at 25% + 14,000 of gains at 15%.
  expect (sheet.standard.tax, sheet.itemized.tax) == (11_700, 10_100)
  expect (sheet.method, sheet.is_forced, sheet.tax) == (:itemized, false, 10_100)
  expect (sheet.settlement.owed, sheet.settlement.refund) == (600, 0)
}

test "forcing the dearer method costs the difference" {
  facts = filing(Income { wages: 60_000, gains: 20_000 }, 18_000, paid: 6_000)
  sheet = prepare(tables(), facts, force: :standard)
  expect (sheet.method, sheet.is_forced, sheet.settlement.owed) == (:standard, true, 2_200)
}

test "the smaller deduction is chosen if it gives less tax" {
  falling = Tables {
    ..tables(),
    brackets: Schedules {
      ordinary: [Bracket { from: 0, percent: 0 }],
      gains: [Bracket { from: 0, percent: 50 }, Bracket { from: 20_000, percent: 0 }],
    },
  }

  sheet = prepare(falling, filing(Income { wages: 30_000, gains: 1_000 }))
  expect (sheet.itemized.deduction, sheet.standard.tax) == (0, 500)
  expect (sheet.method, sheet.tax) == (:itemized, 0)
}

test "when credits cover either tax, the lower one is chosen, and more is carried" {
  sheet = prepare(tables(), filing(Income { wages: 20_000 }, 13_000))
  expect (sheet.method, sheet.tax) == (:itemized, 400)
  expect sheet.settlement.carry_forward.get("solar") == 2_600
}

test "with no income, only the refundable credit is paid out" {
  sheet = prepare(tables(), filing(Income {}))
  expect (sheet.method, sheet.tax, sheet.settlement.refund) == (:standard, 0, 500)
  expect sheet.settlement.carry_forward.get("solar") == 3_000
}

test "one year's unused credit pays the next year's tax" {
  first = prepare(tables(), filing(Income { wages: 24_000 })).settlement
  expect first.carry_forward.get("solar") == 2_000

  next_year = Filing { income: Income { wages: 54_000 }, carried_in: first.carry_forward }
  second = prepare(tables(), next_year).settlement
  expect second.owed == 7_000 - 3_000 - 2_000 - 500
  expect second.carry_forward.is_empty()
}
