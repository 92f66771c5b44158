// Stacks the kinds of income on top of each other, so that each starts in the bracket where the one
// below it ended.

import ./brackets { Bracket, Schedule, Slice }
import ./incomes { Income, Kind, Netted, Stack, stack_of }
import ./money { Money }

// A kind of investment income that has no schedule of its own uses the ordinary one.
pub data Schedules {
  ordinary: Schedule,
  interest: Schedule? = none,
  dividends: Schedule? = none,
  gains: Schedule? = none,
}

// One kind's place in the taxable income. It's smaller than `income` by what `losses` took from it,
// and by what was then deducted.
pub data Layer {
  kind: Kind,
  income: Money,
  losses: Money = 0,
  from: Money,
  to: Money,
  slices: List<Slice>,
}

pub fn Schedules.for_kind(self, kind: Kind) -> read Schedule {
  match kind {
    :wages | :other => @ordinary
    :interest => @interest else @ordinary
    :dividends => @dividends else @ordinary
    :gains => @gains else @ordinary
  }
}

// The next two say again what `for_kind` and Kind's order do, so that a slip in the code can't
// change what's claimed of it.
spec fn schedule_for(schedules: Schedules, kind: Kind) -> [Bracket] {
  if kind == :interest and schedules.interest is some(own) { return own }
  if kind == :dividends and schedules.dividends is some(own) { return own }
  if kind == :gains and schedules.gains is some(own) { return own }
  schedules.ordinary
}

// The cents of income that are stacked under a kind.
spec fn cents_under(taxable: Stack, kind: Kind) -> Int {
  earned = taxable.wages + taxable.other
  match kind {
    :wages => 0
    :other => taxable.wages
    :interest => earned
    :dividends => earned + taxable.interest
    :gains => earned + taxable.interest + taxable.dividends
  }
}

// Each layer shows its kind's income, and what losses took from it.
pub spec fn shows_losses(layers: [Layer], before: Stack, after: Stack) -> Bool {
  every layer in layers {
    layer.income.units == before.of_kind(layer.kind)
      and layer.losses.units == before.of_kind(layer.kind) - after.of_kind(layer.kind)
  }
}

// The layer is where its kind belongs in `taxable`. Its slices cover it exactly, at the rates for
// that kind.
pub spec fn is_placed(layer: Layer, taxable: Stack, schedules: Schedules) -> Bool {
  under = cents_under(taxable, layer.kind)
  schedule = schedule_for(schedules, layer.kind)
  layer.from.units == under
    and layer.to.units == under + taxable.of_kind(layer.kind)
    and brackets.is_cut_only_at_edges(layer.slices, schedule)
    and every slice in layer.slices {
      layer.from <= slice.from and slice.to <= layer.to and brackets.is_taxed_by(slice, schedule)
    }
}

// There's one layer for each kind, even one that has nothing taxable, from the bottom up.
pub spec fn has_every_kind(layers: [Layer]) -> Bool {
  layers.map(layer => layer.kind) == [Kind.wages, :other, :interest, :dividends, :gains]
}

pub spec fn cents_of_losses(layers: [Layer]) -> Int { layers.sum(layer => layer.losses.units) }

pub spec fn slices_holding(layers: [Layer], cent: Int) -> Int {
  layers.sum(layer => brackets.slices_holding(layer.slices, cent))
}

pub spec fn cents_of_tax(layers: [Layer]) -> Int {
  layers.sum(layer => layer.slices.sum(slice => slice.tax.units))
}

// Returns a layer for every kind, from the bottom up. `taxable` sets its place and its tax, and
// `income` is only shown.
pub fn stack(income: Netted, taxable: Income, schedules: Schedules) -> List<Layer> {
  proved require income.before.covers(income.after) and taxable.cents() <= money.max_money.units

  claim has_every_kind(result)
  claim shows_losses(result, stack_of(income.before), stack_of(income.after))
  claim cents_of_losses(result) == income.before.cents() - income.after.cents()
  claim every layer in result { is_placed(layer, stack_of(taxable), schedules) }
  claim every cent: Int {
    slices_holding(result, cent) == if 0 <= cent < taxable.cents() { 1 } else { 0 }
  }

  claim 0 <= cents_of_tax(result) <= taxable.cents()

  var layers = List<Layer>(), from: Money = 0
  for kind in Kind.all {
    amount = income.before.of_kind(kind)
    losses = amount - income.after.of_kind(kind)
    to = from + taxable.of_kind(kind)
    slices = brackets.split(schedules.for_kind(kind), from, to)
    layers.push(Layer { kind, income: amount, losses, from, to, slices })
    from = to
  }

  layers
}

pub fn tax_on(layers: [Layer]) -> Money {
  proved require cents_of_tax(layers) <= money.max_money.units

  claim result.units == cents_of_tax(layers)

  var total: Money = 0
  for at, layer in layers {
    invariant total.units == cents_of_tax(layers[..at])

    total += layer.slices.sum(slice => slice.tax)
  }

  total
}
