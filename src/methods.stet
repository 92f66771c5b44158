// Works out a year under each deduction method, and chooses between the two.

import ./allowances { Allowed }
import ./deducting { Deducted, Method }
import ./incomes { Netted, Stack, stack_of }
import ./inputs { Filing, Tables }
import ./itemizing { ExpenseLine }
import ./losses { Offset }
import ./money { Money }
import ./stacking { Layer, Schedules }
import ./unneeded

// The tax before credits, if this deduction is taken.
pub data Assessment { deduction: Money, taxable: Money, layers: List<Layer>, tax: Money }

// How the year would turn out under one method. `given_back` is what the losses wouldn't need.
pub data Trial { expenses: List<ExpenseLine>, assessment: Assessment, given_back: Money }

// Every kind of income has its layer, every cent of `taxable` is in exactly one slice, and the tax
// is the sum of the slices' taxes.
pub spec fn is_assessed(assessment: Assessment, taxable: Stack, schedules: Schedules) -> Bool {
  assessment.taxable.units == taxable.cents()
    and assessment.tax.units == stacking.cents_of_tax(assessment.layers)
    and stacking.has_every_kind(assessment.layers)
    and (every layer in assessment.layers { stacking.is_placed(layer, taxable, schedules) })
    and every cent: Int {
      stacking.slices_holding(assessment.layers, cent)
        == if 0 <= cent < taxable.cents() { 1 } else { 0 }
    }
}

fn assess(income: Netted, deducted: Deducted, schedules: Schedules) -> Assessment {
  proved require income.before.covers(income.after)

  claim fails == (deducted.taxable.cents() > money.max_money.units)
  claim if succeeds {
    result.deduction == deducted.deduction
      and is_assessed(result, stack_of(deducted.taxable), schedules)
      and result.tax <= result.taxable
  }

  claim if succeeds {
    stacking.shows_losses(result.layers, stack_of(income.before), stack_of(income.after))
      and stacking.cents_of_losses(result.layers) == income.before.cents() - income.after.cents()
  }

  taxable = deducted.taxable.total()
  layers = stacking.stack(income, deducted.taxable, schedules)
  Assessment { deduction: deducted.deduction, taxable, tax: stacking.tax_on(layers), layers }
}

// `offset` and `allowed` are the losses and the allowances, which are the same under both methods.
pub fn try_method(
  tables: Tables,
  filing: Filing,
  method: Method,
  offset: Offset,
  allowed: Allowed,
) -> Trial {
  spec before = offset.income.before
  spec after = offset.income.after
  spec against_other = losses.cents_against_other(offset.lines)
  proved require before.cents() <= money.max_money.units and losses.has_incomes_of_lines(offset)
  proved require allowances.has_totals_of(allowed, tables.allowances.values(), stack_of(after))

  claim if deducting.deductions_fit(tables, filing) {
    succeeds == (method == :standard or deducting.has_known_expenses(tables, filing))
  }

  claim if succeeds {
    deducting.is_deduction(
      result.assessment.deduction,
      result.expenses,
      tables,
      filing,
      method,
      after.cents(),
    )
  }

  claim if succeeds {
    relief = result.assessment.deduction.units + allowed.general.units
    is_assessed(result.assessment, stack_of(allowed.left).lowered(relief), tables.brackets)
      and result.assessment.taxable.units == max(allowed.left.cents() - relief, 0)
  }

  claim if succeeds {
    result.assessment.taxable.units
        == deducting.cents_taxable(tables, filing, method, stack_of(after))
      and result.assessment.tax.units <= after.cents()
  }

  claim if succeeds {
    stacking.shows_losses(result.assessment.layers, stack_of(before), stack_of(after))
      and stacking.cents_of_losses(result.assessment.layers) == before.cents() - after.cents()
  }

  claim if succeeds {
    needed =
      unneeded.cents_needed(tables, filing, method, stack_of(offset.after_own), against_other)
    result.given_back.units == against_other - needed <= against_other
      and (result.given_back == 0 or result.assessment.taxable == 0)
  }

  deducted = deducting.deduct(tables, filing, method, offset.income.after, allowed)
  assessment = assess(offset.income, deducted, tables.brackets)
  taken = offset.after_own.total() - offset.income.after.total()
  given_back = unneeded.amount_to_give_back(tables, filing, method, offset.after_own, taken)
  Trial { expenses: deducted.expenses, assessment, given_back }
}

// This compares taxes and not deductions. A larger deduction slides investment income down, and the
// tables may have a higher rate there. A tie goes to the method that gives more back to the losses,
// and so carries more, and then to the one that needs no receipts.
pub fn choose(standard: Trial, itemized: Trial, forced: Method?) -> Method {
  is_itemized_better = itemized.assessment.tax < standard.assessment.tax
    or (itemized.assessment.tax == standard.assessment.tax
      and itemized.given_back > standard.given_back)
  forced else if is_itemized_better { :itemized } else { :standard }
}
