import ./brackets { Bracket }

// An income of 1,000 at 10%, less a deduction of 200 and allowances of 50.
test "only what's left after losses, exemptions and deductions is taxed" {
  (gains_after_losses, taxable_gains, total, tax) = each(
    (Money(100), Money(100), Money(750), Money(75)),
    (Money(30), Money(30), Money(680), Money(68)),
    (Money(30), Money(10), Money(660), Money(66)),
  )
  schedules = Schedules { ordinary: [Bracket { from: 0, percent: 10 }] }
  before = Income { wages: 900, gains: 100 }
  income = Netted { before, after: Income { ..before, gains: gains_after_losses } }
  taxable = Income { wages: 650, gains: taxable_gains }
  assessment = assess(income, Deducted { expenses: [], deduction: 200, taxable }, schedules)
  expect (assessment.deduction, assessment.taxable, assessment.tax) == (200, total, tax)
}

test "the lower tax wins, and a tie goes to the standard deduction" {
  expect choose(10, 9.99, none, 0, 0) == :itemized
  expect choose(10, 10, none, 0, 0) == :standard
  expect choose(10, 10.01, none, 0, 0) == :standard
}

test "giving more back to the losses breaks a tie, and only a tie" {
  expect choose(10, 10, none, standard_given_back: 5, itemized_given_back: 5.01) == :itemized
  expect choose(10, 10, none, standard_given_back: 5, itemized_given_back: each(0, 5)) == :standard
  expect choose(10, 10.01, none, standard_given_back: 0, itemized_given_back: 99) == :standard
  expect choose(10, 9.99, none, standard_given_back: 99, itemized_given_back: 0) == :itemized
}

test "a forced method wins whatever it costs" {
  expect choose(10, each(0, 10, 99), :standard, 0, 0) == :standard
  expect choose(10, each(0, 10, 99), :itemized, 0, 0) == :itemized
}
