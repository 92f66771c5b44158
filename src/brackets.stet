// Cuts a span of taxable income at the edges of the brackets, and taxes each piece.

import ./money { Money, Percent }

// A bracket ends where the next one begins, and the last one has no end. So a schedule can't have a
// gap or an overlap.
pub data Bracket { from: Money, percent: Percent }

pub type Schedule = List<Bracket>
  where it.size > 0 and it[0].from == 0, "the first bracket must start from 0",
    every i in 1..it.size { it[i - 1].from < it[i].from },
    "each bracket must start above the one before it"

// The taxable income above `from`, up to and including `to`, all of which is in one bracket.
pub data Slice { from: Money, to: Money, percent: Percent, tax: Money }

// Cents are numbered from 0, at the bottom of the taxable income.
pub spec fn slices_holding(slices: [Slice], cent: Int) -> Int {
  slices.count(slice => slice.from.units <= cent < slice.to.units)
}

spec fn is_within(slice: Slice, schedule: [Bracket], at: Int) -> Bool {
  0 <= at < schedule.size
    and schedule[at].from <= slice.from < slice.to
    and (at == schedule.size - 1 or slice.to <= schedule[at + 1].from)
    and slice.percent == schedule[at].percent
}

// The slice is inside one bracket, and its tax is that bracket's share of it.
pub spec fn is_taxed_by(slice: Slice, schedule: [Bracket]) -> Bool {
  slice.tax.units == money.exact_share(slice.to.units - slice.from.units, slice.percent)
    and any at in 0..schedule.size { is_within(slice, schedule, at) }
}

// Each slice starts where the one before it ends, and that's at the edge of a bracket. Without
// this, a bracket could be cut into pieces so small that the tax on each rounds to nothing.
pub spec fn is_cut_only_at_edges(slices: [Slice], schedule: [Bracket]) -> Bool {
  every i in 1..slices.size {
    slices[i - 1].to == slices[i].from
      and any bracket in schedule { bracket.from == slices[i].from }
  }
}

// Returns a slice for each bracket that the span reaches, from the lowest.
pub fn split(schedule: Schedule, from: Money, to: Money) -> List<Slice> {
  require from <= to

  claim every cent: Int {
    slices_holding(result, cent) == if from.units <= cent < to.units { 1 } else { 0 }
  }

  claim every slice in result { from <= slice.from and slice.to <= to }
  claim every slice in result { is_taxed_by(slice, schedule) }
  claim is_cut_only_at_edges(result, schedule)
  claim 0 <= result.sum(slice => slice.tax.units) <= to.units - from.units

  var slices = List<Slice>(), reached = from
  for at, bracket in schedule {
    invariant reached
      == if at == schedule.size { to } else { max(from, min(schedule[at].from, to)) }
    invariant every cent: Int {
      slices_holding(slices, cent) == if from.units <= cent < reached.units { 1 } else { 0 }
    }

    invariant if slices.last() is some(last) { last.to == reached and from < reached }
    invariant 0 <= slices.sum(slice => slice.tax.units) <= reached.units - from.units

    end = if schedule.get(at + 1) is some(next) { min(next.from, to) } else { to }
    if end <= reached { continue }
    tax = money.share(end - reached, bracket.percent)
    slices.push(Slice { from: reached, to: end, percent: bracket.percent, tax })
    reached = end
  }

  slices
}
