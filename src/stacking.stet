// Stacks the kinds of income on top of each other, so that each starts in the bracket where the one
// below it ended.

import ./brackets { Bracket, Schedule, Slice }
import ./incomes { Income, Kind, Stack, stack_of, stack_left }
import ./money { Money }

// A kind of investment income that has no schedule of its own uses the ordinary one.
pub data Schedules {
  ordinary: Schedule,
  interest: Schedule? = none,
  dividends: Schedule? = none,
  gains: Schedule? = none,
}

// One kind's place in the taxable income. It's smaller than `income` by what `losses` took from it,
// and by what was then deducted.
pub data Layer {
  kind: Kind,
  income: Money,
  losses: Money = 0,
  from: Money,
  to: Money,
  slices: List<Slice>,
}

pub fn Schedules.for_kind(self, kind: Kind) -> read Schedule {
  match kind {
    :wages | :other => @ordinary
    :interest => @interest else @ordinary
    :dividends => @dividends else @ordinary
    :gains => @gains else @ordinary
  }
}

// The next two say again what `for_kind` and Kind's order do, so that a slip in the code can't
// change what's claimed of it.
spec fn schedule_for(schedules: Schedules, kind: Kind) -> [Bracket] {
  if kind == :interest and schedules.interest is some(own) { return own }
  if kind == :dividends and schedules.dividends is some(own) { return own }
  if kind == :gains and schedules.gains is some(own) { return own }
  schedules.ordinary
}

// The cents of income that are stacked under a kind.
spec fn cents_under(left: Stack, kind: Kind) -> Int {
  earned = left.wages + left.other
  match kind {
    :wages => 0
    :other => left.wages
    :interest => earned
    :dividends => earned + left.interest
    :gains => earned + left.interest + left.dividends
  }
}

// The layer shows its kind's `income` and `losses`. It's where the kind belongs once `relief` has
// come off the bottom of what's `left`. Its slices cover it exactly, at the rates for that kind.
pub spec fn is_placed(
  layer: Layer,
  income: Income,
  losses: Income,
  left: Stack,
  schedules: Schedules,
  relief: Int,
) -> Bool {
  under = cents_under(left, layer.kind)
  schedule = schedule_for(schedules, layer.kind)
  layer.income.units == stack_of(income).of_kind(layer.kind)
    and layer.losses.units == stack_of(losses).of_kind(layer.kind)
    and layer.from.units == max(under - relief, 0)
    and layer.to.units == max(under + left.of_kind(layer.kind) - relief, 0)
    and brackets.is_cut_only_at_edges(layer.slices, schedule)
    and every slice in layer.slices {
      layer.from <= slice.from and slice.to <= layer.to and brackets.is_taxed_by(slice, schedule)
    }
}

// There's one layer for each kind, even one that has nothing taxable, from the bottom up.
pub spec fn has_every_kind(layers: [Layer]) -> Bool {
  layers.map(layer => layer.kind) == [Kind.wages, :other, :interest, :dividends, :gains]
}

// What the layers say that losses took from each kind.
pub spec fn losses_in(layers: [Layer]) -> Income {
  [wages, other, interest, dividends, gains] = layers else return Income {}
  Income {
    wages: wages.losses,
    other: other.losses,
    interest: interest.losses,
    dividends: dividends.losses,
    gains: gains.losses,
  }
}

pub spec fn slices_holding(layers: [Layer], cent: Int) -> Int {
  layers.sum(layer => brackets.slices_holding(layer.slices, cent))
}

pub spec fn cents_of_tax(layers: [Layer]) -> Int {
  layers.sum(layer => layer.slices.sum(slice => slice.tax.units))
}

// Returns a layer for every kind, from the bottom up. `losses` is what they took from each kind,
// and `exempt` is what that kind's own allowances then took. `relief` comes off the bottom of the
// rest.
pub fn stack(
  income: Income,
  schedules: Schedules,
  relief: Money,
  losses: Income = Income {},
  exempt: Income = Income {},
) -> List<Layer> {
  proved require income.cents() <= money.max_money.units and income.covers(losses)
  proved require income.less(losses).covers(exempt)

  spec rest = stack_left(income.less(losses), exempt)
  spec taxable = max(rest.cents() - relief.units, 0)
  claim has_every_kind(result)
  claim losses_in(result) == losses
  claim every layer in result {
    is_placed(layer, income, losses, rest, schedules, relief.units)
  }

  claim every cent: Int {
    slices_holding(result, cent) == if 0 <= cent < taxable { 1 } else { 0 }
  }

  claim 0 <= cents_of_tax(result) <= taxable

  var layers = List<Layer>(), under: Money = 0
  for kind in Kind.all {
    amount = income.of_kind(kind)
    lost = losses.of_kind(kind)
    left = amount - lost - exempt.of_kind(kind)
    from = money.excess(under, relief)
    to = money.excess(under + left, relief)
    slices = brackets.split(schedules.for_kind(kind), from, to)
    layers.push(Layer { kind, income: amount, losses: lost, from, to, slices })
    under += left
  }

  layers
}

pub fn tax_on(layers: [Layer]) -> Money {
  proved require cents_of_tax(layers) <= money.max_money.units

  claim result.units == cents_of_tax(layers)

  var total: Money = 0
  for at, layer in layers {
    invariant total.units == cents_of_tax(layers[..at])

    total += layer.slices.sum(slice => slice.tax)
  }

  total
}
