fn line(name: Str, kind: credits.Kind, used: Money, unused: Money) -> CreditLine {
  CreditLine { name, kind, available: used + unused, used, unused }
}

test "what's been paid is set against the tax that the credits leave" {
  lines = [line("solar", :nonrefundable, used: 30, unused: 0)]
  short = settle(lines, tax: 100, paid: 69.99, loss_lines: [])
  expect (short.tax_after_credits, short.owed, short.refund) == (70, 0.01, 0)

  over = settle(lines, tax: 100, paid: 70.01, loss_lines: [])
  expect (over.owed, over.refund) == (0, 0.01)
  expect over.carry_forward.is_empty()
}

test "an unused credit is carried, lost or paid out, by its kind" {
  lines = [
    line("solar", :nonrefundable, used: 100, unused: 1),
    line("study", :expiring, used: 0, unused: 20),
    line("work", :refundable, used: 0, unused: 300),
  ]
  expect settle(lines, tax: 100, paid: 4_000, loss_lines: []) == Settlement {
    tax_after_credits: 0,
    credits_paid_out: 300,
    paid: 4_000,
    owed: 0,
    refund: 4_300,
    carry_forward: Map.of_pairs([("solar", 1)]),
  }
}

test "a refund that doesn't fit is refused" {
  lines = [line("work", :refundable, used: 0, unused: 0.01)]
  expect settle(lines, tax: 0, paid: money.max_money, loss_lines: []) fails money.TooLarge {}
}
