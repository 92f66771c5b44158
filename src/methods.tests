import ./brackets { Bracket }

test "the deduction and the allowances both come off the income" {
  schedules = Schedules { ordinary: [Bracket { from: 0, percent: 10 }] }
  assessment = assess(Income { wages: 900, gains: 100 }, schedules, deduction: 200, allowances: 50)
  expect (assessment.deduction, assessment.taxable, assessment.tax) == (200, 750, 75)

  expect assess(Income { wages: 100 }, schedules, deduction: 200, allowances: 50).taxable == 0
}

test "only the income that losses leave is taxable" {
  schedules = Schedules { ordinary: [Bracket { from: 0, percent: 10 }] }
  assessment = assess(Income { wages: 900, gains: 100 }, schedules, 200, 50, Income { gains: 70 })
  expect (assessment.taxable, assessment.tax) == (680, 68)
}

test "what's exempt isn't taxable either" {
  schedules = Schedules { ordinary: [Bracket { from: 0, percent: 10 }] }
  income = Income { wages: 900, gains: 100 }
  assessment = assess(income, schedules, 200, 50, Income { gains: 70 }, Income { gains: 20 })
  expect (assessment.taxable, assessment.tax) == (660, 66)
}

test "the lower tax wins, and a tie goes to the standard deduction" {
  expect choose(standard_tax: 10, itemized_tax: 9.99, forced: none) == :itemized
  expect choose(standard_tax: 10, itemized_tax: 10, forced: none) == :standard
  expect choose(standard_tax: 10, itemized_tax: 10.01, forced: none) == :standard
}

test "giving more back to the losses breaks a tie, and only a tie" {
  expect choose(10, 10, none, standard_given_back: 5, itemized_given_back: 5.01) == :itemized
  expect choose(10, 10, none, standard_given_back: 5, itemized_given_back: each(0, 5)) == :standard
  expect choose(10, 10.01, none, standard_given_back: 0, itemized_given_back: 99) == :standard
  expect choose(10, 9.99, none, standard_given_back: 99, itemized_given_back: 0) == :itemized
}

test "a forced method wins whatever it costs" {
  expect choose(standard_tax: 10, itemized_tax: each(0, 10, 99), forced: :standard) == :standard
  expect choose(standard_tax: 10, itemized_tax: each(0, 10, 99), forced: :itemized) == :itemized
}
