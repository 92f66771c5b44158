import ./tax {
  Allowance, Bracket, Credit, Filing, Income, Loss, Money, Percent, Schedules, Tables, Withdrawal,
}

const flat = Tables {
  brackets: Schedules { ordinary: [Bracket { from: 0, percent: 12.5 }] },
  standard_deduction: 100,
}

test "a forced method is marked, and empty sections are left out" {
  sheet = tax.prepare(flat, Filing { income: Income { other: 1_000 }, paid: 25 }, force: :itemized)
  expect text(sheet) == """
    Income     Amount  Deducted   Taxable
      other  1,000.00      0.00  1,000.00
      total  1,000.00      0.00  1,000.00

    Method      Deduction  Allowances   Taxable     Tax
      standard     100.00        0.00    900.00  112.50
      itemized       0.00        0.00  1,000.00  125.00  forced

    Brackets  From        To    Amount   Rate     Tax
      other   0.00  1,000.00  1,000.00  12.5%  125.00

    Result              Amount
      tax               125.00
      credits used        0.00
      credits paid out    0.00
      already paid       25.00
      owed              100.00

    """
}

test "losses are shown, and are carried apart from a credit of the same name" {
  tables = Tables {
    ..flat,
    credits: [Credit { name: "farm", kind: :nonrefundable, amount: 7 }],
    losses: [
      Loss { name: "farm", against: :other, limit: 80 },
      Loss { name: "shares", against: :gains },
    ],
  }

  filing = Filing {
    income: Income { wages: 150, other: 20 },
    losses: Map.of_pairs([("farm", Money(1_000))]),
  }

  expect text(tax.prepare(tables, filing)) == """
    Income   Amount  Losses  After losses  Deducted  Taxable
      wages  150.00   80.00         70.00     70.00     0.00
      other   20.00   20.00          0.00      0.00     0.00
      total  170.00  100.00         70.00     70.00     0.00

    Losses    Available  Against own  Against other  Given back  Carried
      farm     1,000.00        20.00          80.00       30.00   930.00
      shares       0.00         0.00           0.00        0.00     0.00

    Method      Deduction  Allowances  Taxable   Tax
      standard     100.00        0.00     0.00  0.00  chosen
      itemized       0.00        0.00    70.00  8.75

    Credits  Available  Used  Unused
      farm        7.00  0.00    7.00  carried

    Result              Amount
      tax                 0.00
      credits used        0.00
      credits paid out    0.00
      already paid        0.00
      owed                0.00

    Credits to carry into next year  Amount
      farm                             7.00

    Losses to carry into next year  Amount
      farm                          930.00

    """
}

test "an allowance's kind and unused part are shown, and only the rest counts for a method" {
  withdrawal = Withdrawal { above: 1_000, percent: 10 }
  tables = Tables {
    ..flat,
    allowances: Map.of_pairs([
      ("exempt", Allowance { amount: 300, withdrawal, against: :gains }),
      ("personal", Allowance { amount: 50 }),
    ]),
  }

  shown = text(tax.prepare(tables, Filing { income: Income { wages: 1_000, gains: 200 } }))
  expect shown.starts_with("""
    Income     Amount  Deducted  Taxable
      wages  1,000.00    150.00   850.00
      gains    200.00    200.00     0.00
      total  1,200.00    350.00   850.00

    Allowances    Full  Withdrawn  Allowed  Against  Unused  Applied
      exempt    300.00      20.00   280.00    gains   80.00   200.00
      personal   50.00       0.00    50.00      any            50.00

    Method      Deduction  Allowances applied  Taxable     Tax
      standard     100.00              250.00   850.00  106.25  chosen
      itemized       0.00              250.00   950.00  118.75

    """)
}

test "a lost credit is shown, and its name can't forge a line" {
  tables = Tables { ..flat, credits: [Credit { name: "a\nb", kind: :expiring, amount: 5 }] }
  shown = text(tax.prepare(tables, Filing { income: Income {} }))
  expect shown.lines().has("  a\u{FFFD}b         5.00  0.00    5.00  expired")
}

test "a kind of income that's wholly deducted is still listed" {
  shown =
    text(tax.prepare(flat, Filing { income: Income { wages: 60, interest: 0.01, gains: 90 } }))
  expect shown.lines()[..5] == [
    "Income      Amount  Deducted  Taxable",
    "  wages      60.00     60.00     0.00",
    "  interest    0.01      0.01     0.00",
    "  gains      90.00     39.99    50.01",
    "  total     150.01    100.00    50.01",
  ]
}

test "one cent decides between owing and a refund" {
  (paid, last_line) = each(
    (Money(112.49), "  owed                0.01"),
    (Money(112.50), "  owed                0.00"),
    (Money(112.51), "  refund              0.01"),
  )
  shown = text(tax.prepare(flat, Filing { income: Income { wages: 1_000 }, paid }))
  expect shown.lines().last() == last_line
}

test "a rate is printed with just the places that it has" {
  (percent, shown) =
    each((Percent(0.0001), " 0.0001%"), (Percent(33.3333), " 33.3333%"), (Percent(100), " 100%"))
  tables = Tables { brackets: Schedules { ordinary: [Bracket { from: 0, percent }] } }
  expect text(tax.prepare(tables, Filing { income: Income { wages: 1 } })).contains(shown)
}
