// Sets losses against income, first their own kind and then the others, and carries the rest.

import ./incomes { Income, Kind, Netted, Stack, stack_of }
import ./money { Money }
import ./names

// `against` is the loss's own kind. `limit` is the most that it may take from the others in a year.
pub data Loss { name: Text, against: Kind, limit: Money? = none }

// They're used in this order. Two of one name would both get the amounts that are filed under it.
pub type Losses = List<Loss>
  where names.are_distinct(it.map(loss => loss.name)), "two losses have the same name"

// `available` is this year's amount and what was carried in. What's `carried` is that, less the two
// amounts that it took, plus what was given back.
pub data LossLine {
  name: Text,
  available: Money,
  against_own: Money,
  against_other: Money,  // Before giving back.
  given_back: Money,
  carried: Money,
}

// A line for each loss, and the income that they leave. `after_own` is what was left once each had
// taken from its own kind, and before any took from the others.
pub data Offset { lines: List<LossLine>, income: Netted, after_own: Income }

// This is refused, since skipping a misspelled name would silently lose the loss.
pub data UnknownLoss { name: Text }

UnknownLoss is Shown {
  fn text(self) -> Text { "the loss \"{@name}\" isn't in the tables" }
}

pub spec fn are_listed(losses: [Loss], amounts: Map<Text, Money>) -> Bool {
  every name, _ in amounts {
    any loss in losses { loss.name == name }
  }
}

// A filing's losses by name: this year's, and those that were carried in.
pub spec data Filed { this_year: Map<Text, Money>, carried_in: Map<Text, Money> }

pub spec fn cents_available(loss: Loss, filed: Filed) -> Int {
  (if filed.this_year.get(loss.name) is some(amount) { amount.units } else { 0 })
    + if filed.carried_in.get(loss.name) is some(amount) { amount.units } else { 0 }
}

pub spec fn cents_against_own(lines: [LossLine]) -> Int {
  lines.sum(line => line.against_own.units)
}

pub spec fn cents_against_other(lines: [LossLine]) -> Int {
  lines.sum(line => line.against_other.units)
}

pub spec fn cents_carried(lines: [LossLine]) -> Int { lines.sum(line => line.carried.units) }

// What's left of a kind once these losses have each taken all that they can from their own.
spec fn cents_left(income: Income, kind: Kind, losses: [Loss], filed: Filed) -> Int {
  own = losses.sum(loss => if loss.against == kind { cents_available(loss, filed) } else { 0 })
  max(stack_of(income).of_kind(kind) - own, 0)
}

// Each loss has a line, and takes all that it can of what those before it left of its own kind.
pub spec fn is_set_against_own(
  lines: [LossLine],
  income: Income,
  losses: [Loss],
  filed: Filed,
) -> Bool {
  lines.size == losses.size and every at, line in lines {
    line.name == losses[at].name
      and line.available.units == cents_available(losses[at], filed)
      and line.against_own.units
        == min(line.available.units, cents_left(income, losses[at].against, losses[..at], filed))
  }
}

spec fn cents_within_limit(line: LossLine, loss: Loss) -> Int {
  rest = line.available.units - line.against_own.units
  if loss.limit is some(limit) and rest > limit.units { limit.units } else { rest }
}

// The rest of each, up to its limit, takes all that it can of what those before it left of `pool`.
pub spec fn is_set_against_other(lines: [LossLine], losses: [Loss], pool: Int) -> Bool {
  lines.size == losses.size and every at, line in lines {
    line.against_other.units
      == min(cents_within_limit(line, losses[at]), pool - cents_against_other(lines[..at]))
  }
}

pub spec fn left_after_own(income: Income, losses: [Loss], filed: Filed) -> Stack {
  Stack {
    wages: cents_left(income, :wages, losses, filed),
    other: cents_left(income, :other, losses, filed),
    interest: cents_left(income, :interest, losses, filed),
    dividends: cents_left(income, :dividends, losses, filed),
    gains: cents_left(income, :gains, losses, filed),
  }
}

// The income falls by just what the lines say, and their second round comes off the bottom.
pub spec fn has_incomes_of_lines(offset: Offset) -> Bool {
  against_other = cents_against_other(offset.lines)
  offset.income.before.covers(offset.after_own)
    and offset.after_own.covers(offset.income.after)
    and offset.after_own.cents() == offset.income.before.cents() - cents_against_own(offset.lines)
    and offset.income.after.cents() == offset.after_own.cents() - against_other
    and stack_of(offset.income.after) == stack_of(offset.after_own).lowered(against_other)
}

// Each loss gets what those after it leave of the total, up to what it took from other kinds.
pub spec fn is_given_back(lines: [LossLine], total: Int) -> Bool {
  every at, line in lines {
    line.given_back.units
      == min(line.against_other.units, max(total - cents_against_other(lines[at + 1..]), 0))
  }
}

// Every cent of the loss is used once, or carried.
pub spec fn is_accounted_for(line: LossLine) -> Bool {
  line.given_back <= line.against_other
    and line.available.units
      == line.against_own.units
        + line.against_other.units
        - line.given_back.units
        + line.carried.units
}

// The map has what each loss carries, if that's anything, and nothing else.
pub spec fn is_carried(carried: Map<Text, Money>, lines: [LossLine]) -> Bool {
  (every line in lines {
    if line.carried > 0 { carried.get(line.name) == line.carried }
  })
    and every name, amount in carried {
      amount > 0 and any line in lines { line.name == name and line.carried == amount }
    }
}

fn check_listed(losses: [Loss], amounts: Map<Text, Money>) {
  claim succeeds == are_listed(losses, amounts)

  listed = Set.of(losses.map(loss => loss.name))
  for name, _ in amounts {
    if not listed.has(name) { fail UnknownLoss { name } }
  }
}

// Nothing is given back yet, since that depends on the deduction method.
pub fn set_against(
  income: Income,
  losses: Losses,
  this_year: Map<Text, Money>,
  carried_in: Map<Text, Money>,
) -> Offset {
  spec filed = Filed { this_year, carried_in }
  claim succeeds
    == (are_listed(losses, this_year)
      and are_listed(losses, carried_in)
      and every loss in losses { cents_available(loss, filed) <= money.max_money.units })
  claim if succeeds { is_set_against_own(result.lines, income, losses, filed) }
  claim if succeeds {
    is_set_against_other(result.lines, losses, income.cents() - cents_against_own(result.lines))
  }

  claim if succeeds {
    result.income.before == income
      and stack_of(result.after_own) == left_after_own(income, losses, filed)
      and has_incomes_of_lines(result)
  }

  claim if succeeds {
    every line in result.lines { is_accounted_for(line) and line.given_back == 0 }
  }

  claim if succeeds {
    cents_carried(result.lines)
      == losses.sum(loss => cents_available(loss, filed))
        - income.cents()
        + result.income.after.cents()
  }

  check_listed(losses, this_year)
  check_listed(losses, carried_in)

  var lines = List<LossLine>(), left = income
  for at, loss in losses {
    invariant is_set_against_own(lines, income, losses[..at], filed)
    invariant stack_of(left) == left_after_own(income, losses[..at], filed)
    invariant left.cents() == income.cents() - cents_against_own(lines)
    invariant every line in lines { is_accounted_for(line) and line.against_other == 0 }

    available = money.add(this_year.get(loss.name) else 0, carried_in.get(loss.name) else 0)
    against_own = incomes.take_from(edit left, loss.against, available)
    lines.push(LossLine {
      name: loss.name,
      available,
      against_own,
      against_other: 0,
      given_back: 0,
      carried: available - against_own,
    })
  }

  after_own = left

  // A loss that has anything left has emptied its own kind, so all that it finds is of other kinds.
  spec own = cents_against_own(lines)
  for at, edit line in lines {
    // The lines before `at` have had their second round, and the rest have had only their first.
    invariant is_set_against_own(lines, income, losses, filed) and cents_against_own(lines) == own
    invariant is_set_against_other(lines[..at], losses[..at], income.cents() - own)
    invariant stack_of(left) == stack_of(after_own).lowered(cents_against_other(lines[..at]))
    invariant left.cents() == income.cents() - own - cents_against_other(lines[..at])
    invariant every each in lines { is_accounted_for(each) and each.given_back == 0 }
    invariant cents_carried(lines) + income.cents() - left.cents()
      == losses.sum(loss => cents_available(loss, filed))
    invariant every i in at..lines.size { lines[i].against_other == 0 }

    wanted = if losses[at].limit is some(limit) { min(line.carried, limit) } else { line.carried }
    line.against_other = incomes.take_from_bottom(edit left, wanted)
    line.carried -= line.against_other
  }

  Offset { lines, income: Netted { before: income, after: left }, after_own }
}

spec fn differ_only_in_giving_back(a: [LossLine], b: [LossLine]) -> Bool {
  a.size == b.size and every at, line in a {
    line == LossLine { ..b[at], given_back: line.given_back, carried: line.carried }
  }
}

// Each loss of `smaller` is what it took from its own kind in `lines`, and no more of the rest than
// it took from the others.
pub spec fn is_within_takings(smaller: Filed, lines: [LossLine], losses: [Loss]) -> Bool {
  lines.size == losses.size and every at, line in lines {
    0 <= cents_available(losses[at], smaller) - line.against_own.units <= line.against_other.units
  }
}

// Each loss of `smaller` is the part of it that `lines` don't carry.
pub spec fn is_uncarried_part(smaller: Filed, lines: [LossLine], losses: [Loss]) -> Bool {
  lines.size == losses.size and every at, line in lines {
    cents_available(losses[at], smaller) == line.available.units - line.carried.units
  }
}

pub proof fn uncarried_parts_add_up(
  smaller: Filed,
  filed: Filed,
  lines: [LossLine],
  losses: [Loss],
) {
  require is_uncarried_part(smaller, lines, losses)
  require every at, line in lines { line.available.units == cents_available(losses[at], filed) }

  claim losses.sum(loss => cents_available(loss, smaller))
    == losses.sum(loss => cents_available(loss, filed)) - cents_carried(lines)

  if losses.size > 0 {
    last = losses.size - 1
    uncarried_parts_add_up(smaller, filed, lines[..last], losses[..last])
  }
}

// Losses within those takings take the same from their own kinds, and all the rest from the others.
pub proof fn smaller_losses_are_used_up(
  lines: [LossLine],
  again: [LossLine],
  income: Income,
  losses: [Loss],
  filed: Filed,
  smaller: Filed,
  pool: Int,
) {
  require is_set_against_own(lines, income, losses, filed)
  require is_set_against_own(again, income, losses, smaller)
  require is_set_against_other(lines, losses, pool)
  require is_within_takings(smaller, lines, losses)

  claim every kind: Kind {
    cents_left(income, kind, losses, smaller) == cents_left(income, kind, losses, filed)
  }

  claim cents_against_own(again) == cents_against_own(lines)
  claim if is_set_against_other(again, losses, pool) {
    cents_against_other(again) <= cents_against_other(lines)
      and cents_against_own(again) + cents_against_other(again)
        == losses.sum(loss => cents_available(loss, smaller))
  }

  if losses.size > 0 {
    last = losses.size - 1
    smaller_losses_are_used_up(
      lines[..last],
      again[..last],
      income,
      losses[..last],
      filed,
      smaller,
      pool,
    )
    prove if is_set_against_other(again, losses, pool) {
      is_set_against_other(again[..last], losses[..last], pool)
    }
  }
}

// The last listed gets its share of `total` first, and each gets at most what it took from other
// kinds.
pub fn give_back(take lines: List<LossLine>, total: Money) -> List<LossLine> {
  proved require every line in lines { is_accounted_for(line) and line.given_back == 0 }

  claim differ_only_in_giving_back(result, old lines)
  claim cents_against_own(result) == cents_against_own(old lines)
  claim cents_against_other(result) == cents_against_other(old lines)
  claim every at in 0..result.size {
    cents_against_other(result[..at]) == cents_against_other((old lines)[..at])
  }

  claim is_given_back(result, total.units)
  claim every line in result { is_accounted_for(line) }
  claim cents_carried(result)
    == cents_carried(old lines) + min(total.units, cents_against_other(old lines))

  spec before = lines
  var rest = total
  for at, edit line in reverse lines {
    invariant rest.units == max(total.units - cents_against_other(lines[at..]), 0)
    invariant is_given_back(lines[at..], total.units)
    invariant cents_carried(lines) == cents_carried(before) + total.units - rest.units

    line.given_back = min(rest, line.against_other)
    line.carried += line.given_back
    rest -= line.given_back
  }

  lines
}

// An entry of zero would get next year's filing refused, once a loss that's used up is dropped from
// the tables.
pub fn carry_forward(lines: [LossLine]) -> Map<Text, Money> {
  proved require every j in 0..lines.size {
    every i in 0..j { lines[i].name != lines[j].name }
  }

  claim is_carried(result, lines)

  var carried = Map<Text, Money>()
  for line in lines {
    if line.carried > 0 { carried[line.name] = line.carried }
  }

  carried
}
