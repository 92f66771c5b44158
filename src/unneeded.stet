// Finds how much of what losses took from other kinds of income this year didn't need.

import ./allowances
import ./deducting { Method }
import ./incomes { Income, Stack, stack_of }
import ./inputs { Filing, Tables }
import ./itemizing
import ./money { Amount, Money }

// What would be taxable if the losses took just `kept` from other kinds, off `after_own`.
pub spec fn cents_taxable_keeping(
  tables: Tables,
  filing: Filing,
  method: Method,
  after_own: Stack,
  kept: Int,
) -> Int {
  deducting.cents_taxable(tables, filing, method, after_own.lowered(kept))
}

// The least of `against_other` that the losses could keep with nothing taxable, or else all of it.
pub spec fn cents_needed(
  tables: Tables,
  filing: Filing,
  method: Method,
  after_own: Stack,
  against_other: Int,
) -> Int {
  opaque

  claim 0 <= result <= max(against_other, 0)
  claim result >= against_other
    or cents_taxable_keeping(tables, filing, method, after_own, result) == 0
  claim every kept in 0..result {
    cents_taxable_keeping(tables, filing, method, after_own, kept) > 0
  }

  if against_other <= 0 { return 0 }
  least = cents_needed(tables, filing, method, after_own, against_other - 1)
  is_enough = cents_taxable_keeping(tables, filing, method, after_own, least) == 0
  if is_enough { least } else { against_other }
}

// A smaller loss leaves more of each kind, smaller allowances and higher floors.
proof fn keeping_less_is_no_less_taxable(
  tables: Tables,
  filing: Filing,
  method: Method,
  after_own: Income,
  less: Int,
  more: Int,
) {
  require 0 <= less <= more

  spec whole = stack_of(after_own)
  claim cents_taxable_keeping(tables, filing, method, whole, less)
    >= cents_taxable_keeping(tables, filing, method, whole, more)

  spec higher = whole.lowered(less).cents()
  spec lower = whole.lowered(more).cents()
  allowances.shrink_together(tables.allowances.values(), lower, higher)
  itemizing.floors_rise(filing.expenses, tables.itemized_deductions, lower, higher)
}

spec fn can_deduct_at_any_income(tables: Tables, filing: Filing, method: Method) -> Bool {
  deducting.deductions_fit(tables, filing)
    and (method == :standard or deducting.has_known_expenses(tables, filing))
}

// Withdrawals and floors follow the income, so each try takes the worksheet's steps again.
fn is_enough_to_keep(
  tables: Tables,
  filing: Filing,
  method: Method,
  after_own: Income,
  kept: Money,
) -> Bool {
  proved require after_own.cents() <= money.max_money.units

  claim if can_deduct_at_any_income(tables, filing, method) { succeeds }
  claim if succeeds {
    result == (cents_taxable_keeping(tables, filing, method, stack_of(after_own), kept.units) == 0)
  }

  income = incomes.less_from_bottom(after_own, kept)
  allowed = allowances.allow(tables.allowances, income)
  deducting.deduct(tables, filing, method, income, allowed).taxable.total() == 0
}

// The losses took `against_other` off the bottom of `after_own`. Returns the most of it that they
// could have left with nothing taxable, or 0 if something is taxable even so.
//
// Each withdrawal and floor is rounded by itself, so no formula gives this to the cent. But more
// income is never less taxable, so it's found by halving, in at most 63 tries.
pub fn amount_to_give_back(
  tables: Tables,
  filing: Filing,
  method: Method,
  after_own: Income,
  against_other: Money,
) -> Money {
  proved require after_own.cents() <= money.max_money.units

  spec whole = stack_of(after_own)
  spec needed = cents_needed(tables, filing, method, whole, against_other.units)
  claim if can_deduct_at_any_income(tables, filing, method) { succeeds }
  claim if succeeds { result.units == against_other.units - needed }
  claim if succeeds and result > 0 {
    cents_taxable_keeping(tables, filing, method, whole, against_other.units) == 0
  }

  // Most returns have no such loss, or have something taxable, and need no search.
  if against_other == 0 { return 0 }
  proof keeping_less_is_no_less_taxable(
    tables, filing, method, after_own, needed, against_other.units,
  )
  if not is_enough_to_keep(tables, filing, method, after_own, against_other) { return 0 }

  var low = 0, high = against_other.units
  while low < high {
    invariant 0 <= low <= against_other.units - needed <= high <= against_other.units

    middle = high - (high - low) / 2
    kept = against_other - Amount.units(middle)
    proof if needed <= kept.units {
      keeping_less_is_no_less_taxable(tables, filing, method, after_own, needed, kept.units)
    }

    if is_enough_to_keep(tables, filing, method, after_own, kept) {
      low = middle
    } else {
      high = middle - 1
    }
  }

  Amount.units(low)
}
