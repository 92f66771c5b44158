// Works out the tax under a deduction method, and chooses between the two methods.

import ./deducting { Deducted, Method }
import ./incomes { Income, Netted, Stack, stack_of }
import ./money { Money }
import ./stacking { Layer, Schedules }

// The tax before credits, if this deduction is taken.
pub data Assessment { deduction: Money, taxable: Money, layers: List<Layer>, tax: Money }

// Every kind of income has its layer, every cent of `taxable` is in exactly one slice, and the tax
// is the sum of the slices' taxes.
pub spec fn is_assessed(assessment: Assessment, taxable: Stack, schedules: Schedules) -> Bool {
  assessment.taxable.units == taxable.cents()
    and assessment.tax.units == stacking.cents_of_tax(assessment.layers)
    and stacking.has_every_kind(assessment.layers)
    and (every layer in assessment.layers { stacking.is_placed(layer, taxable, schedules) })
    and every cent: Int {
      stacking.slices_holding(assessment.layers, cent)
        == if 0 <= cent < taxable.cents() { 1 } else { 0 }
    }
}

pub fn assess(income: Netted, deducted: Deducted, schedules: Schedules) -> Assessment {
  proved require income.before.covers(income.after)

  claim fails == (deducted.taxable.cents() > money.max_money.units)
  claim if succeeds {
    result.deduction == deducted.deduction
      and is_assessed(result, stack_of(deducted.taxable), schedules)
      and result.tax <= result.taxable
  }

  claim if succeeds {
    stacking.shows_losses(result.layers, stack_of(income.before), stack_of(income.after))
      and stacking.cents_of_losses(result.layers) == income.before.cents() - income.after.cents()
  }

  taxable = deducted.taxable.total()
  layers = stacking.stack(income, deducted.taxable, schedules)
  Assessment { deduction: deducted.deduction, taxable, tax: stacking.tax_on(layers), layers }
}

// This compares taxes and not deductions. A larger deduction slides investment income down, and the
// tables may have a higher rate there. A tie goes to the method that gives more back to the losses,
// and so carries more, and then to the one that needs no receipts.
pub fn choose(
  standard_tax: Money,
  itemized_tax: Money,
  forced: Method?,
  standard_given_back: Money,
  itemized_given_back: Money,
) -> Method {
  is_itemized_better = itemized_tax < standard_tax
    or (itemized_tax == standard_tax and itemized_given_back > standard_given_back)
  forced else if is_itemized_better { :itemized } else { :standard }
}
