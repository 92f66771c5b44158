const schedules = Schedules {
  ordinary: [Bracket { from: 0, percent: 10 }, Bracket { from: 1000, percent: 30 }],
  gains: [Bracket { from: 0, percent: 0 }, Bracket { from: 1200, percent: 15 }],
}

// The layers of an income that's all taxable.
fn stack_all(income: Income, rates: Schedules) -> List<Layer> {
  stack(Netted { before: income, after: income }, income, rates)
}

fn spans(layers: [Layer]) -> Text {
  layers
    .filter(layer => layer.from < layer.to)
    .map(layer => "{layer.kind} {layer.from}-{layer.to}")
    .join(", ")
}

test "wages push gains out of their lowest bracket" {
  expect tax_on(stack_all(Income { gains: 500 }, schedules)) == 0

  layers = stack_all(Income { wages: 1000, gains: 500 }, schedules)
  expect layers[Int(Kind.gains)].slices == [
    Slice { from: 1000, to: 1200, percent: 0, tax: 0 },
    Slice { from: 1200, to: 1500, percent: 15, tax: 45 },
  ]
  expect tax_on(layers) == 145
}

test "a kind with no schedule of its own uses the ordinary one" {
  expect tax_on(stack_all(Income { wages: 900, interest: 100, dividends: 100 }, schedules)) == 130
}

test "each kind of investment income can have its own schedule" {
  own = Schedules {
    ordinary: [Bracket { from: 0, percent: 1 }],
    interest: [Bracket { from: 0, percent: 2 }],
    dividends: [Bracket { from: 0, percent: 3 }],
    gains: [Bracket { from: 0, percent: 4 }],
  }

  income = Income { wages: 100, other: 100, interest: 100, dividends: 100, gains: 100 }
  expect stack_all(income, own).map(layer => layer.slices[0].tax) == [1, 1, 2, 3, 4]
}

test "each kind starts where the one below it ends" {
  income = Income { other: 15, interest: 30, dividends: 40, gains: 50 }
  expect spans(stack_all(income, schedules))
    == "other 0.00-15.00, interest 15.00-45.00, dividends 45.00-85.00, gains 85.00-135.00"
  expect spans(stack_all(Income { gains: 0.01 }, schedules)) == "gains 0.00-0.01"
  expect spans(stack_all(Income {}, schedules)) == ""
}

test "only what's taxable is stacked, and each layer shows its income and losses" {
  income = Netted {
    before: Income { wages: 10, other: 20, interest: 30, gains: 50 },
    after: Income { wages: 6, other: 20, gains: 49 },
  }

  layers = stack(income, Income { other: 11, gains: 49 }, schedules)
  expect spans(layers) == "other 0.00-11.00, gains 11.00-60.00"
  expect layers.map(layer => (layer.income, layer.losses))
    == [(10, 4), (20, 0), (30, 30), (0, 0), (50, 1)]
}

test "the kinds above an exempt part slide down, and it isn't shown as a loss" {
  before = Income { wages: 10, interest: 30, dividends: 40, gains: 50 }
  income = Netted { before, after: Income { ..before, gains: 49 } }
  layers = stack(income, Income { interest: 3, dividends: 40, gains: 40 }, schedules)
  expect spans(layers) == "interest 0.00-3.00, dividends 3.00-43.00, gains 43.00-83.00"
  expect layers.map(layer => (layer.income, layer.losses))
    == [(10, 0), (0, 0), (30, 0), (40, 0), (50, 1)]
}
