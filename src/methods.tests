import ./brackets { Bracket }
import ./incomes { Income }

test "what's left after losses, exemptions and deductions is taxed" {
  schedules = Schedules { ordinary: [Bracket { from: 0, percent: 10 }] }
  before = Income { wages: 900, gains: 100 }

  // The gains after losses, the gains that are taxable, and then all that's taxable and its tax.
  cases: List<(Money, Money, Money, Money)> = [
    (100, 100, 750, 75),
    (30, 30, 680, 68),
    (30, 10, 660, 66),
  ]
  for (after_losses, gains, total, tax) in cases {
    income = Netted { before, after: Income { ..before, gains: after_losses } }
    deducted = Deducted { expenses: [], deduction: 200, taxable: Income { wages: 650, gains } }
    assessment = assess(income, deducted, schedules)
    expect (assessment.deduction, assessment.taxable, assessment.tax) == (200, total, tax)
  }
}

fn trial(tax: Money, given_back: Money = 0) -> Trial {
  assessment = Assessment { deduction: 0, taxable: tax, layers: [], tax }
  Trial { expenses: [], assessment, given_back }
}

test "the lower tax wins, and a tie goes to the standard deduction" {
  expect choose(standard: trial(10), itemized: trial(9.99), forced: none) == :itemized
  expect choose(standard: trial(10), itemized: trial(10), forced: none) == :standard
  expect choose(standard: trial(10), itemized: trial(10.01), forced: none) == :standard
}

test "giving more back to the losses breaks a tie, and only a tie" {
  expect choose(trial(10, given_back: 5), trial(10, given_back: 5.01), none) == :itemized
  expect choose(trial(10, given_back: 5), trial(10, given_back: each(0, 5)), none) == :standard
  expect choose(trial(10, given_back: 0), trial(10.01, given_back: 99), none) == :standard
  expect choose(trial(10, given_back: 99), trial(9.99, given_back: 0), none) == :itemized
}

test "a forced method wins whatever it costs" {
  forced = each(Method.all)
  expect choose(standard: trial(10), itemized: trial(each(0, 10, 99)), forced: forced) == forced
}
