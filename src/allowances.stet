// Allowances, which are deducted under either method, and shrink as income rises.

import ./money { Money, Percent }
import ./stacking { Income, Kind }

// With `against`, it comes off that kind of income alone, and otherwise off the bottom of the
// stack.
pub data Allowance { amount: Money, withdrawal: Withdrawal? = none, against: Kind? = none }

// The allowance shrinks by this percentage of the income that's above the threshold.
pub data Withdrawal { above: Money, percent: Percent }

// `allowed` is what the withdrawal leaves. Only an allowance with `against` has `unused`, which is
// the part of that which its kind had no income for.
pub data AllowanceLine {
  name: Text,
  amount: Money,
  allowed: Money,
  against: Kind? = none,
  unused: Money? = none,
}

// What goes toward lowering the taxable income.
pub fn AllowanceLine.applied(self) -> Money { @allowed - (@unused else 0) }

// A line for each allowance, and what those with `against` took together from each kind of income.
pub data Allowed { lines: List<AllowanceLine>, exempt: Income }

pub spec fn cents_left(allowance: Allowance, income: Int) -> Int {
  rule = allowance.withdrawal else return allowance.amount.units
  if income <= rule.above.units { return allowance.amount.units }
  max(allowance.amount.units - money.exact_share(income - rule.above.units, rule.percent), 0)
}

pub fn Allowance.left_at(self, income: Money) -> Money {
  claim result.units == cents_left(self, income.units)

  rule = @withdrawal else return @amount
  withdrawn = money.share(money.excess(income, rule.above), rule.percent)
  money.excess(@amount, withdrawn)
}

// Earning more never raises an allowance. Nor is there a cliff, where it costs more allowance than
// was earned.
pub proof fn shrinks_gradually(allowance: Allowance, lower: Money, higher: Money) {
  require lower <= higher

  claim allowance.left_at(higher) <= allowance.left_at(lower) <= allowance.amount
  claim allowance.left_at(lower) - allowance.left_at(higher) <= higher - lower
}

// There's a line for each allowance, in the table's order, with its full amount and what's left.
pub spec fn is_allowed(
  lines: [AllowanceLine],
  allowances: Map<Text, Allowance>,
  income: Int,
) -> Bool {
  lines.map(line => line.name) == allowances.keys()
    and lines.map(line => line.amount) == allowances.values().map(allowance => allowance.amount)
    and lines.map(line => line.allowed.units)
      == allowances.values().map(allowance => cents_left(allowance, income))
}

// `income` is what losses left. Each allowance is withdrawn by itself, against the whole of that.
pub fn allow(allowances: Map<Text, Allowance>, income: Income) -> Allowed {
  claim if succeeds { is_allowed(result.lines, allowances, income.cents()) }
  claim if succeeds {
    result.lines.sum(line => line.allowed.units)
      <= allowances.values().sum(allowance => allowance.amount.units)
  }

  total = income.total()
  var lines = List<AllowanceLine>(), exempt = Income {}
  for name, allowance in allowances {
    allowed = allowance.left_at(total)
    var line = AllowanceLine { name, amount: allowance.amount, allowed, against: allowance.against }
    if allowance.against is some(kind) {
      line.unused = allowed - stacking.take_from(kind, allowed, income, edit exempt)
    }

    lines.push(line)
  }

  Allowed { lines, exempt }
}

// The total of the allowances that belong to no one kind of income.
pub fn general_total(lines: [AllowanceLine]) -> Money {
  money.sum(lines.map(line => if line.against is none { line.allowed } else { 0 }))
}
