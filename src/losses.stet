// Sets losses against income, first their own kind and then the others, and carries the rest.

import ./money { Money }
import ./names
import ./stacking { Income, Kind }

// `against` is the loss's own kind. `limit` is the most that it may take from the others in a year.
pub data Loss { name: Text, against: Kind, limit: Money? = none }

// They're used in this order. Two of one name would both get the amounts that are filed under it.
pub type Losses = List<Loss>
  where names.are_distinct(it.map(loss => loss.name)), "two losses have the same name"

// `available` is this year's amount and what was carried in. What's `carried` is that, less the two
// amounts that it took, plus what was given back.
pub data LossLine {
  name: Text,
  available: Money,
  against_own: Money,
  against_other: Money,  // Before giving back.
  given_back: Money,
  carried: Money,
}

// A line for each loss, and what they took together from each kind of income.
pub data Offset { lines: List<LossLine>, taken: Income }

// This is refused, since skipping a misspelled name would silently lose the loss.
pub data UnknownLoss { name: Text }

UnknownLoss is Shown {
  fn text(self) -> Text { "the loss \"{@name}\" isn't in the tables" }
}

fn check_listed(losses: [Loss], amounts: Map<Text, Money>) {
  listed = Set.of(losses.map(loss => loss.name))
  for name, _ in amounts {
    if not listed.has(name) { fail UnknownLoss { name } }
  }
}

// Takes all that it can of `wanted` from what's left of one kind, and returns how much that was.
fn take_from(kind: Kind, wanted: Money, income: Income, edit taken: Income) -> Money {
  part = min(wanted, income.of_kind(kind) - taken.of_kind(kind))
  taken.add(kind, part)
  part
}

fn take_from_bottom(wanted: Money, income: Income, edit taken: Income) -> Money {
  var rest = wanted
  for kind in Kind.all { rest -= take_from(kind, rest, income, edit taken) }
  wanted - rest
}

// Nothing is given back yet, since that depends on the deduction method.
pub fn set_against(
  income: Income,
  losses: Losses,
  this_year: Map<Text, Money>,
  carried_in: Map<Text, Money>,
) -> Offset {
  check_listed(losses, this_year)
  check_listed(losses, carried_in)

  var lines = List<LossLine>(), taken = Income {}
  for loss in losses {
    available = money.add(this_year.get(loss.name) else 0, carried_in.get(loss.name) else 0)
    against_own = take_from(loss.against, available, income, edit taken)
    lines.push(LossLine {
      name: loss.name,
      available,
      against_own,
      against_other: 0,
      given_back: 0,
      carried: available - against_own,
    })
  }

  // A loss that has anything left has emptied its own kind, so all that it finds is of other kinds.
  for at, edit line in lines {
    wanted = if losses[at].limit is some(limit) { min(line.carried, limit) } else { line.carried }
    line.against_other = take_from_bottom(wanted, income, edit taken)
    line.carried -= line.against_other
  }

  Offset { lines, taken }
}

// How much of an `excess` of deductions over income the losses can get back, in all.
pub fn reclaimable(lines: [LossLine], excess: Money) -> Money {
  min(excess, lines.sum(line => line.against_other))
}

// The last listed gets it first, and each gets at most what it took from other kinds.
pub fn give_back(take lines: List<LossLine>, amount: Money) -> List<LossLine> {
  var rest = amount
  for edit line in reverse lines {
    line.given_back = min(rest, line.against_other)
    line.carried += line.given_back
    rest -= line.given_back
  }

  lines
}

// An entry of zero would get next year's filing refused, once a loss that's used up is dropped from
// the tables.
pub fn carry_forward(lines: [LossLine]) -> Map<Text, Money> {
  var carried = Map<Text, Money>()
  for line in lines {
    if line.carried > 0 { carried[line.name] = line.carried }
  }

  carried
}
