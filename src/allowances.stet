// Allowances, which are deducted under either method, and shrink as income rises.

import ./money { Money, Percent }

pub data Allowance { amount: Money, withdrawal: Withdrawal? = none }

// The allowance shrinks by this percentage of the income that's above the threshold.
pub data Withdrawal { above: Money, percent: Percent }

pub data AllowanceLine { name: Text, amount: Money, allowed: Money }

pub spec fn cents_left(allowance: Allowance, income: Int) -> Int {
  rule = allowance.withdrawal else return allowance.amount.units
  if income <= rule.above.units { return allowance.amount.units }
  max(allowance.amount.units - money.exact_share(income - rule.above.units, rule.percent), 0)
}

pub fn Allowance.left_at(self, income: Money) -> Money {
  claim result.units == cents_left(self, income.units)

  rule = @withdrawal else return @amount
  withdrawn = money.share(money.excess(income, rule.above), rule.percent)
  money.excess(@amount, withdrawn)
}

// Earning more never raises an allowance. Nor is there a cliff, where it costs more allowance than
// was earned.
pub proof fn shrinks_gradually(allowance: Allowance, lower: Money, higher: Money) {
  require lower <= higher

  claim allowance.left_at(higher) <= allowance.left_at(lower) <= allowance.amount
  claim allowance.left_at(lower) - allowance.left_at(higher) <= higher - lower
}

// There's a line for each allowance, in the table's order, with its full amount and what's left.
pub spec fn is_allowed(
  lines: [AllowanceLine],
  allowances: Map<Text, Allowance>,
  income: Int,
) -> Bool {
  lines.map(line => line.name) == allowances.keys()
    and lines.map(line => line.amount) == allowances.values().map(allowance => allowance.amount)
    and lines.map(line => line.allowed.units)
      == allowances.values().map(allowance => cents_left(allowance, income))
}

// Each allowance is withdrawn by itself, against the same income.
pub fn allow(allowances: Map<Text, Allowance>, income: Money) -> List<AllowanceLine> {
  claim is_allowed(result, allowances, income.units)
  claim result.sum(line => line.allowed.units)
    <= allowances.values().sum(allowance => allowance.amount.units)

  allowances.map((name, allowance) => {
    AllowanceLine { name, amount: allowance.amount, allowed: allowance.left_at(income) }
  })
}
