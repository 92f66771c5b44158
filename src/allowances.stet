// Allowances, which are deducted under either method, and shrink as income rises.

import ./incomes { Income, Kind, Stack, stack_of }
import ./money { Money, Percent }

// With `against`, it comes off that kind of income alone, and otherwise off the bottom of the
// stack.
pub data Allowance { amount: Money, withdrawal: Withdrawal? = none, against: Kind? = none }

// The allowance shrinks by this percentage of the income that's above the threshold.
pub data Withdrawal { above: Money, percent: Percent }

// `allowed` is what the withdrawal leaves. Only an allowance with `against` has `unused`, which is
// the part of that which its kind had no income for.
pub data AllowanceLine {
  name: Text,
  amount: Money,
  allowed: Money,
  against: Kind? = none,
  unused: Money? = none,
}

// What goes toward lowering the taxable income.
pub fn AllowanceLine.applied(self) -> Money { @allowed - (@unused else 0) }

// The allowances at one income.
pub data Allowed {
  lines: List<AllowanceLine>,
  total: Money,    // After withdrawal, used or not.
  general: Money,  // The part of `total` that has no `against`.
  left: Income,    // What those with `against` leave.
}

pub spec fn cents_left(allowance: Allowance, income: Int) -> Int {
  rule = allowance.withdrawal else return allowance.amount.units
  if income <= rule.above.units { return allowance.amount.units }
  max(allowance.amount.units - money.exact_share(income - rule.above.units, rule.percent), 0)
}

pub fn Allowance.left_at(self, income: Money) -> Money {
  claim result.units == cents_left(self, income.units)

  rule = @withdrawal else return @amount
  withdrawn = money.share(money.excess(income, rule.above), rule.percent)
  money.excess(@amount, withdrawn)
}

// Earning more never raises an allowance. Nor is there a cliff, where it costs more allowance than
// was earned.
pub proof fn shrinks_gradually(allowance: Allowance, lower: Money, higher: Money) {
  require lower <= higher

  claim allowance.left_at(higher) <= allowance.left_at(lower) <= allowance.amount
  claim allowance.left_at(lower) - allowance.left_at(higher) <= higher - lower
}

// What the table allows in all against one kind, or with `none`, against no kind.
pub spec fn cents_left_against(allowances: [Allowance], against: Kind?, income: Int) -> Int {
  allowances.sum(each => if each.against == against { cents_left(each, income) } else { 0 })
}

// There's a line for each allowance, in the table's order, with its kind, its full amount and
// what's left.
pub spec fn is_allowed(
  lines: [AllowanceLine],
  allowances: Map<Text, Allowance>,
  income: Int,
) -> Bool {
  lines.map(line => line.name) == allowances.keys()
    and lines.map(line => line.amount) == allowances.values().map(allowance => allowance.amount)
    and lines.map(line => line.against) == allowances.values().map(allowance => allowance.against)
    and lines.map(line => line.allowed.units)
      == allowances.values().map(allowance => cents_left(allowance, income))
}

pub spec fn cents_general(lines: [AllowanceLine]) -> Int {
  lines.sum(line => if line.against is none { line.allowed.units } else { 0 })
}

pub spec fn cents_against(lines: [AllowanceLine], kind: Kind) -> Int {
  lines.sum(line => if line.against == kind { line.allowed.units } else { 0 })
}

spec fn cents_applied_by(line: AllowanceLine) -> Int {
  line.allowed.units - if line.unused is some(unused) { unused.units } else { 0 }
}

// All that's allowed, less what the lines say is unused.
pub spec fn cents_applied(lines: [AllowanceLine]) -> Int {
  lines.sum(line => cents_applied_by(line))
}

pub spec fn cents_applied_to(lines: [AllowanceLine], kind: Kind) -> Int {
  lines.sum(line => if line.against == kind { cents_applied_by(line) } else { 0 })
}

// What remains of each kind once its own allowances have taken all that they can.
pub spec fn remaining(income: Stack, lines: [AllowanceLine]) -> Stack {
  Stack {
    wages: max(income.wages - cents_against(lines, :wages), 0),
    other: max(income.other - cents_against(lines, :other), 0),
    interest: max(income.interest - cents_against(lines, :interest), 0),
    dividends: max(income.dividends - cents_against(lines, :dividends), 0),
    gains: max(income.gains - cents_against(lines, :gains), 0),
  }
}

// Each allowance for a kind takes all that it can of what those before it left of that kind, and
// the rest is unused. No other has an unused part.
pub spec fn is_used_in_order(lines: [AllowanceLine], income: Stack) -> Bool {
  every at, line in lines {
    if line.against is some(kind) {
      room = max(income.of_kind(kind) - cents_against(lines[..at], kind), 0)
      line.unused is some(unused) and unused.units == max(line.allowed.units - room, 0)
    } else {
      line.unused is none
    }
  }
}

// What the lines say was applied to each kind is all that's allowed against it, or else all of it.
pub spec fn is_within_kinds(lines: [AllowanceLine], income: Stack) -> Bool {
  every kind: Kind {
    0 <= cents_applied_to(lines, kind) == min(cents_against(lines, kind), income.of_kind(kind))
  }
}

// The totals are what the table gives at this income.
pub spec fn has_totals_of(allowed: Allowed, table: [Allowance], income: Stack) -> Bool {
  allowed.general.units == cents_left_against(table, none, income.cents())
    and allowed.general.units <= table.sum(allowance => allowance.amount.units)
    and every kind: Kind {
      stack_of(allowed.left).of_kind(kind)
        == max(income.of_kind(kind) - cents_left_against(table, kind, income.cents()), 0)
    }
}

// `income` is what losses left. Each allowance is withdrawn by itself, against the whole of that.
pub fn allow(allowances: Map<Text, Allowance>, income: Income) -> Allowed {
  spec whole = stack_of(income)
  spec allowed_in_all = allowances.values().sum(allowance => cents_left(allowance, income.cents()))
  claim fails == (max(income.cents(), allowed_in_all) > money.max_money.units)
  claim if succeeds { is_allowed(result.lines, allowances, income.cents()) }
  claim if succeeds {
    result.total.units == result.lines.sum(line => line.allowed.units) == allowed_in_all
      and result.general.units == cents_general(result.lines)
  }

  claim if succeeds {
    is_used_in_order(result.lines, whole) and is_within_kinds(result.lines, whole)
  }

  claim if succeeds {
    stack_of(result.left) == remaining(whole, result.lines)
      and cents_applied(result.lines) == result.general.units + income.cents() - result.left.cents()
  }

  claim if succeeds { has_totals_of(result, allowances.values(), whole) }

  total_income = income.total()
  var lines = List<AllowanceLine>(), left = income, total: Money = 0, general: Money = 0
  for name, allowance in allowances {
    invariant total.units == lines.sum(line => line.allowed.units)
    invariant general.units == cents_general(lines) <= total.units
    invariant is_used_in_order(lines, whole)
    invariant stack_of(left) == remaining(whole, lines)
    invariant cents_applied(lines) == cents_general(lines) + income.cents() - left.cents()
    invariant every kind: Kind {
      cents_applied_to(lines, kind) == whole.of_kind(kind) - stack_of(left).of_kind(kind)
    }

    allowed = allowance.left_at(total_income)
    total = money.add(total, allowed)
    var line = AllowanceLine { name, amount: allowance.amount, allowed, against: allowance.against }
    if allowance.against is some(kind) {
      line.unused = allowed - incomes.take_from(edit left, kind, allowed)
    } else {
      general += allowed
    }

    lines.push(line)
  }

  prove allowed_in_all <= allowances.values().sum(allowance => allowance.amount.units)
  proof totals_follow_table(lines, allowances, income.cents())
  Allowed { lines, total, general, left }
}

proof fn totals_follow_table(
  lines: [AllowanceLine],
  allowances: Map<Text, Allowance>,
  income: Int,
) {
  require is_allowed(lines, allowances, income)

  claim cents_general(lines) == cents_left_against(allowances.values(), none, income)
  claim every kind: Kind {
    cents_against(lines, kind) == cents_left_against(allowances.values(), kind, income)
  }
}

pub proof fn shrink_together(allowances: [Allowance], lower: Int, higher: Int) {
  require lower <= higher

  claim every against: Kind? {
    cents_left_against(allowances, against, higher)
      <= cents_left_against(allowances, against, lower)
  }
}
