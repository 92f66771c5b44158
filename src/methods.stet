// Works out the tax under a deduction method, and chooses between the two methods.

import ./incomes { Income, Stack }
import ./money { Money }
import ./stacking { Layer, Schedules }

pub type Method = standard | itemized

// The tax before credits, if this deduction is taken.
pub data Assessment { deduction: Money, taxable: Money, layers: List<Layer>, tax: Money }

// Every kind of income has its layer, every taxable cent is in exactly one slice, and the tax is
// the sum of the slices' taxes. The deduction and `allowances` come off the bottom of what's
// `left`.
pub spec fn is_assessed(
  assessment: Assessment,
  income: Income,
  losses: Income,
  left: Stack,
  schedules: Schedules,
  allowances: Int,
) -> Bool {
  relief = assessment.deduction.units + allowances
  taxable = assessment.taxable.units
  taxable == max(left.cents() - relief, 0)
    and assessment.tax.units == stacking.cents_of_tax(assessment.layers)
    and stacking.has_every_kind(assessment.layers)
    and (every layer in assessment.layers {
      stacking.is_placed(layer, income, losses, left, schedules, relief)
    })
    and every cent: Int {
      stacking.slices_holding(assessment.layers, cent) == if 0 <= cent < taxable { 1 } else { 0 }
    }
}

// `losses` is what they took from each kind of income, and `exempt` is what that kind's own
// allowances then took. `allowances` is the total of those that belong to no kind.
pub fn assess(
  income: Income,
  schedules: Schedules,
  deduction: Money,
  allowances: Money,
  losses: Income = Income {},
  exempt: Income = Income {},
) -> Assessment {
  proved require income.covers(losses) and income.less(losses).covers(exempt)

  spec left = incomes.stack_left(income.less(losses), exempt)
  claim fails == (max(income.cents(), deduction.units + allowances.units) > money.max_money.units)
  claim if succeeds {
    result.deduction == deduction
      and is_assessed(result, income, losses, left, schedules, allowances.units)
  }

  claim if succeeds { result.tax <= result.taxable }
  claim if succeeds { stacking.losses_in(result.layers) == losses }

  relief = money.add(deduction, allowances)
  taxable = money.excess(income.total() - losses.total() - exempt.total(), relief)
  layers = stacking.stack(income, schedules, relief, losses, exempt)
  Assessment { deduction, taxable, tax: stacking.tax_on(layers), layers }
}

// This compares taxes and not deductions. A larger deduction slides investment income down, and the
// tables may have a higher rate there. A tie goes to the method that gives more back to the losses,
// and so carries more, and then to the one that needs no receipts.
pub fn choose(
  standard_tax: Money,
  itemized_tax: Money,
  forced: Method?,
  standard_given_back: Money = 0,
  itemized_given_back: Money = 0,
) -> Method {
  is_itemized_better = itemized_tax < standard_tax
    or (itemized_tax == standard_tax and itemized_given_back > standard_given_back)
  forced else if is_itemized_better { :itemized } else { :standard }
}
