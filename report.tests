import ./tax { Bracket, Credit, Filing, Income, Percent, Schedules, Tables }

const flat = Tables {
  brackets: Schedules { ordinary: [Bracket { from: 0, percent: 12.5 }] },
  standard_deduction: 100,
}

test "a forced method is marked, and empty sections are left out" {
  sheet = tax.prepare(flat, Filing { income: Income { other: 1_000 }, paid: 25 }, force: :itemized)
  expect text(sheet) == """
    Income     Amount  Deducted   Taxable
      other  1,000.00      0.00  1,000.00
      total  1,000.00      0.00  1,000.00

    Method      Deduction  Allowances   Taxable     Tax
      standard     100.00        0.00    900.00  112.50
      itemized       0.00        0.00  1,000.00  125.00  forced

    Brackets  From        To    Amount   Rate     Tax
      other   0.00  1,000.00  1,000.00  12.5%  125.00

    Result              Amount
      tax               125.00
      credits used        0.00
      credits paid out    0.00
      already paid       25.00
      owed              100.00

    """
}

test "a lost credit is shown, and its name can't forge a line" {
  tables = Tables { ..flat, credits: [Credit { name: "a\nb", kind: :expiring, amount: 5 }] }
  shown = text(tax.prepare(tables, Filing { income: Income {} }))
  expect shown.lines().has("  a\u{FFFD}b         5.00  0.00    5.00  expired")
}

test "a kind of income that's wholly deducted is still listed" {
  shown =
    text(tax.prepare(flat, Filing { income: Income { wages: 60, interest: 0.01, gains: 90 } }))
  expect shown.lines()[..5] == [
    "Income      Amount  Deducted  Taxable",
    "  wages      60.00     60.00     0.00",
    "  interest    0.01      0.01     0.00",
    "  gains      90.00     39.99    50.01",
    "  total     150.01    100.00    50.01",
  ]
}

test "one cent decides between owing and a refund" {
  (paid, last_line) = each(
    (Money(112.49), "  owed                0.01"),
    (Money(112.50), "  owed                0.00"),
    (Money(112.51), "  refund              0.01"),
  )
  shown = text(tax.prepare(flat, Filing { income: Income { wages: 1_000 }, paid }))
  expect shown.lines().last() == last_line
}

test "a rate is printed with just the places that it has" {
  (percent, shown) =
    each((Percent(0.0001), " 0.0001%"), (Percent(33.3333), " 33.3333%"), (Percent(100), " 100%"))
  tables = Tables { brackets: Schedules { ordinary: [Bracket { from: 0, percent }] } }
  expect text(tax.prepare(tables, Filing { income: Income { wages: 1 } })).contains(shown)
}
