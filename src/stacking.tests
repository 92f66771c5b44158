const schedules = Schedules {
  ordinary: [Bracket { from: 0, percent: 10 }, Bracket { from: 1000, percent: 30 }],
  gains: [Bracket { from: 0, percent: 0 }, Bracket { from: 1200, percent: 15 }],
}

fn spans(layers: [Layer]) -> Text {
  layers
    .filter(layer => layer.from < layer.to)
    .map(layer => "{layer.kind} {layer.from}-{layer.to}")
    .join(", ")
}

test "wages push gains out of their lowest bracket" {
  expect tax_on(stack(Income { gains: 500 }, schedules, 0)) == 0

  layers = stack(Income { wages: 1000, gains: 500 }, schedules, 0)
  expect layers[Int(Kind.gains)].slices == [
    Slice { from: 1000, to: 1200, percent: 0, tax: 0 },
    Slice { from: 1200, to: 1500, percent: 15, tax: 45 },
  ]
  expect tax_on(layers) == 145
}

test "a kind with no schedule of its own uses the ordinary one" {
  expect tax_on(stack(Income { wages: 900, interest: 100, dividends: 100 }, schedules, 0)) == 130
}

test "each kind of investment income can have its own schedule" {
  own = Schedules {
    ordinary: [Bracket { from: 0, percent: 1 }],
    interest: [Bracket { from: 0, percent: 2 }],
    dividends: [Bracket { from: 0, percent: 3 }],
    gains: [Bracket { from: 0, percent: 4 }],
  }

  income = Income { wages: 100, other: 100, interest: 100, dividends: 100, gains: 100 }
  expect stack(income, own, 0).map(layer => layer.slices[0].tax) == [1, 1, 2, 3, 4]
}

test "relief comes off wages first, and then up the stack" {
  income = Income { wages: 10, other: 20, interest: 30, dividends: 40, gains: 50 }
  expect income.total() == 150
  expect spans(stack(income, schedules, 15))
    == "other 0.00-15.00, interest 15.00-45.00, dividends 45.00-85.00, gains 85.00-135.00"
  expect spans(stack(income, schedules, 149.99)) == "gains 0.00-0.01"
  expect spans(stack(income, schedules, 999)) == ""
}

test "what losses leave is stacked, and relief comes off the bottom of that" {
  income = Income { wages: 10, other: 20, interest: 30, gains: 50 }
  layers = stack(income, schedules, 15, losses: Income { wages: 4, interest: 30, gains: 1 })
  expect spans(layers) == "other 0.00-11.00, gains 11.00-60.00"
  expect layers.map(layer => (layer.income, layer.losses))
    == [(10, 4), (20, 0), (30, 30), (0, 0), (50, 1)]
}

test "what's exempt comes off its own kind before relief does, and those above slide down" {
  income = Income { wages: 10, interest: 30, dividends: 40, gains: 50 }
  exempt = Income { interest: 22, gains: 9 }
  layers = stack(income, schedules, 15, losses: Income { gains: 1 }, exempt: exempt)
  expect spans(layers) == "interest 0.00-3.00, dividends 3.00-43.00, gains 43.00-83.00"
  expect layers.map(layer => (layer.income, layer.losses))
    == [(10, 0), (0, 0), (30, 0), (40, 0), (50, 1)]
}
