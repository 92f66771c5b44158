// Finds how much of what losses took from other kinds of income this year didn't need.

import ./allowances
import ./incomes { Income, Kind, Stack, stack_of }
import ./inputs { Filing, Tables }
import ./itemizing
import ./losses
import ./methods { Method }
import ./money { Amount, Money }

spec fn cents_not_exempt(tables: Tables, income: Stack, kind: Kind) -> Int {
  exempt = allowances.cents_left_against(tables.allowances.values(), kind, income.cents())
  max(income.of_kind(kind) - exempt, 0)
}

spec fn cents_of_deduction(tables: Tables, filing: Filing, method: Method, income: Int) -> Int {
  if method == :standard { return tables.standard_deduction.units }
  itemizing.cents_itemized(filing.expenses, tables.itemized_deductions, income)
}

pub spec fn cents_taxable(tables: Tables, filing: Filing, method: Method, income: Stack) -> Int {
  opaque

  claim result >= 0

  not_exempt = cents_not_exempt(tables, income, :wages)
    + cents_not_exempt(tables, income, :other)
    + cents_not_exempt(tables, income, :interest)
    + cents_not_exempt(tables, income, :dividends)
    + cents_not_exempt(tables, income, :gains)
  general = allowances.cents_left_against(tables.allowances.values(), none, income.cents())
  max(not_exempt - general - cents_of_deduction(tables, filing, method, income.cents()), 0)
}

// What would be taxable if the losses took just `kept` from other kinds, off `after_own`.
pub spec fn cents_taxable_keeping(
  tables: Tables,
  filing: Filing,
  method: Method,
  after_own: Stack,
  kept: Int,
) -> Int {
  cents_taxable(tables, filing, method, after_own.lowered(kept))
}

// The least of `others` that the losses could keep with nothing taxable, or else all of it.
pub spec fn cents_needed(
  tables: Tables,
  filing: Filing,
  method: Method,
  after_own: Stack,
  others: Int,
) -> Int {
  opaque

  claim 0 <= result <= max(others, 0)
  claim result >= others or cents_taxable_keeping(tables, filing, method, after_own, result) == 0
  claim every kept in 0..result {
    cents_taxable_keeping(tables, filing, method, after_own, kept) > 0
  }

  if others <= 0 { return 0 }
  least = cents_needed(tables, filing, method, after_own, others - 1)
  if cents_taxable_keeping(tables, filing, method, after_own, least) == 0 { least } else { others }
}

// A smaller loss leaves more of each kind, smaller allowances and higher floors.
pub proof fn keeping_less_is_no_less_taxable(
  tables: Tables,
  filing: Filing,
  method: Method,
  after_own: Income,
  less: Int,
  more: Int,
) {
  require 0 <= less <= more

  spec whole = stack_of(after_own)
  claim cents_taxable_keeping(tables, filing, method, whole, less)
    >= cents_taxable_keeping(tables, filing, method, whole, more)

  spec higher = whole.lowered(less).cents()
  spec lower = whole.lowered(more).cents()
  allowances.shrink_together(tables.allowances.values(), lower, higher)
  itemizing.floors_rise(filing.expenses, tables.itemized_deductions, lower, higher)
}

// Every expense has a rule, and no total is too large at any income up to `income`.
pub spec fn can_try(tables: Tables, filing: Filing, income: Income) -> Bool {
  income.cents() <= money.max_money.units
    and filing.expenses.values().sum(spent => spent.units) <= money.max_money.units
    and every name, _ in filing.expenses { tables.itemized_deductions.has(name) }
}

// What would be taxable if losses had left `income`, with the allowances and floors of that income.
fn taxable_at(tables: Tables, filing: Filing, method: Method, income: Income) -> Money {
  claim if can_try(tables, filing, income) { succeeds }
  claim if succeeds {
    result.units == cents_taxable(tables, filing, method, stack_of(income))
  }

  total = income.total()
  allowed = allowances.allow(tables.allowances, income)
  var rest = allowed.left.total()
  for at, line in allowed.lines {
    invariant rest.units
      == max(allowed.left.cents() - allowances.cents_general(allowed.lines[..at]), 0)

    if line.against is none { rest = money.excess(rest, line.allowed) }
  }

  deduction = match method {
    :standard => tables.standard_deduction
    :itemized => {
      expenses = itemizing.itemize(filing.expenses, tables.itemized_deductions, total)
      money.sum(expenses.map(line => line.allowed))
    }
  }

  money.excess(rest, deduction)
}

// The losses took `others` off the bottom of `after_own`. Returns the most of it that they could
// have left with nothing taxable, or 0 if something is taxable even so.
//
// Each withdrawal and floor is rounded by itself, so no formula gives this to the cent. But more
// income is never less taxable, so it's found by halving, in at most 63 tries.
pub fn most(
  tables: Tables,
  filing: Filing,
  method: Method,
  after_own: Income,
  others: Money,
) -> Money {
  spec whole = stack_of(after_own)
  spec needed = cents_needed(tables, filing, method, whole, others.units)
  claim if can_try(tables, filing, after_own) { succeeds }
  claim if succeeds { result.units == others.units - needed }
  claim if succeeds and result > 0 {
    cents_taxable_keeping(tables, filing, method, whole, others.units) == 0
  }

  // Most returns have no such loss, or have something taxable, and need no search.
  if others == 0 { return 0 }
  proof keeping_less_is_no_less_taxable(tables, filing, method, after_own, needed, others.units)
  if taxable_at(tables, filing, method, incomes.less_from_bottom(after_own, others)) > 0 {
    return 0
  }

  var low = 0, high = others.units
  while low < high {
    invariant 0 <= low <= others.units - needed <= high <= others.units

    middle = high - (high - low) / 2
    income = incomes.less_from_bottom(after_own, others - Amount.units(middle))
    proof if needed <= others.units - middle {
      keeping_less_is_no_less_taxable(
        tables,
        filing,
        method,
        after_own,
        needed,
        others.units - middle,
      )
    }

    if taxable_at(tables, filing, method, income) == 0 { low = middle } else { high = middle - 1 }
  }

  Amount.units(low)
}
