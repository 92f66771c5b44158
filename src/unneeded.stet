// Finds how much of what losses took from other kinds of income this year didn't need.

import ./allowances
import ./itemizing
import ./losses
import ./methods { Method }
import ./money { Amount, Money }
import ./stacking { Income }
import ../tax { Filing, Tables }

// What would be taxable if losses had left `income`, with the allowances and floors of that income.
fn taxable_at(tables: Tables, filing: Filing, method: Method, income: Income) -> Money {
  total = income.total()
  allowed = allowances.allow(tables.allowances, income)
  applied = money.sum(allowed.lines.map(line => line.applied()))
  deduction = match method {
    :standard => tables.standard_deduction
    :itemized => {
      expenses = itemizing.itemize(filing.expenses, tables.itemized_deductions, total)
      money.sum(expenses.map(line => line.allowed))
    }
  }

  money.excess(money.excess(total, applied), deduction)
}

// The losses took `others` off the bottom of `after_own`. Returns the most of it that they could
// have left with nothing taxable, or 0 if something is taxable even so.
//
// Each withdrawal and floor is rounded by itself, so no formula gives this to the cent. But more
// income is never less taxable, so it's found by halving, in at most 63 tries.
pub fn most(
  tables: Tables,
  filing: Filing,
  method: Method,
  after_own: Income,
  others: Money,
) -> Money {
  var low = 0, high = others.units
  while low < high {
    middle = high - (high - low) / 2
    income = losses.less_from_bottom(after_own, others - Amount.units(middle))
    if taxable_at(tables, filing, method, income) == 0 { low = middle } else { high = middle - 1 }
  }

  Amount.units(low)
}
