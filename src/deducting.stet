// Works out what's taxable under a deduction method. The worksheet and the search in unneeded.stet
// both get it from `deduct`, so that's where a new deduction goes.

import ./allowances { Allowed }
import ./incomes { Income, Kind, Stack, stack_of }
import ./inputs { Filing, Tables }
import ./itemizing { ExpenseLine }
import ./money { Money }

pub type Method = standard | itemized

// `expenses` are the lines that make up an itemized `deduction`. The standard one has none.
pub data Deducted { expenses: List<ExpenseLine>, deduction: Money, taxable: Income }

spec fn cents_not_exempt(tables: Tables, income: Stack, kind: Kind) -> Int {
  exempt = allowances.cents_left_against(tables.allowances.values(), kind, income.cents())
  max(income.of_kind(kind) - exempt, 0)
}

spec fn cents_of_deduction(tables: Tables, filing: Filing, method: Method, income: Int) -> Int {
  if method == :standard { return tables.standard_deduction.units }
  itemizing.cents_itemized(filing.expenses, tables.itemized_deductions, income)
}

// What's taxable if losses leave `income`, straight from the tables.
pub spec fn cents_taxable(tables: Tables, filing: Filing, method: Method, income: Stack) -> Int {
  opaque

  claim result >= 0

  not_exempt = cents_not_exempt(tables, income, :wages)
    + cents_not_exempt(tables, income, :other)
    + cents_not_exempt(tables, income, :interest)
    + cents_not_exempt(tables, income, :dividends)
    + cents_not_exempt(tables, income, :gains)
  general = allowances.cents_left_against(tables.allowances.values(), none, income.cents())
  max(not_exempt - general - cents_of_deduction(tables, filing, method, income.cents()), 0)
}

pub spec fn has_known_expenses(tables: Tables, filing: Filing) -> Bool {
  every name, _ in filing.expenses { tables.itemized_deductions.has(name) }
}

// No total of deductions and allowances is too large, at any income.
pub spec fn deductions_fit(tables: Tables, filing: Filing) -> Bool {
  tables.standard_deduction.units
      + filing.expenses.values().sum(spent => spent.units)
      + tables.allowances.values().sum(allowance => allowance.amount.units)
    <= money.max_money.units
}

// The deduction is the tables' own, or the total of a line for each expense.
pub spec fn is_deduction(
  deduction: Money,
  expenses: [ExpenseLine],
  tables: Tables,
  filing: Filing,
  method: Method,
  income: Int,
) -> Bool {
  if method == :standard { return deduction == tables.standard_deduction }
  itemizing.is_itemized(expenses, filing.expenses, tables.itemized_deductions, income)
    and deduction.units == expenses.sum(line => line.allowed.units)
}

// `income` is what losses left, and `allowed` is the allowances at that income. They're the same
// under both methods, so the caller works them out once.
pub fn deduct(
  tables: Tables,
  filing: Filing,
  method: Method,
  income: Income,
  allowed: Allowed,
) -> Deducted {
  proved require income.cents() <= money.max_money.units
  proved require allowances.has_totals_of(allowed, tables.allowances.values(), stack_of(income))

  spec is_known = method == :standard or has_known_expenses(tables, filing)
  spec relief = cents_of_deduction(tables, filing, method, income.cents()) + allowed.general.units
  claim succeeds == (is_known and relief <= money.max_money.units)
  claim if deductions_fit(tables, filing) { succeeds == is_known }

  claim if succeeds {
    is_deduction(result.deduction, result.expenses, tables, filing, method, income.cents())
  }

  claim if succeeds {
    stack_of(result.taxable)
        == stack_of(allowed.left).lowered(result.deduction.units + allowed.general.units)
      and result.taxable.cents()
        == max(allowed.left.cents() - result.deduction.units - allowed.general.units, 0)
  }

  claim if succeeds {
    result.taxable.cents()
      == cents_taxable(tables, filing, method, stack_of(income))
      <= income.cents()
  }

  var expenses = List<ExpenseLine>(), deduction = tables.standard_deduction
  if method == :itemized {
    expenses = itemizing.itemize(filing.expenses, tables.itemized_deductions, income.total())
    deduction = money.sum(expenses.map(line => line.allowed))
  }

  taxable = incomes.less_from_bottom(allowed.left, money.add(deduction, allowed.general))
  Deducted { expenses, deduction, taxable }
}
