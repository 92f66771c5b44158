// Rules that follow from the claims of `prepare`. Most compare two returns.

part of tax

// The choice is made before credits, and it's still the best one after them.
pub proof fn forcing_never_pays(tables: Tables, filing: Filing, forced: Method) {
  require prepare(tables, filing) succeeds, prepare(tables, filing, forced) succeeds

  spec free = prepare(tables, filing)
  spec bound = prepare(tables, filing, forced)
  claim free.settlement.owed <= bound.settlement.owed
  claim free.settlement.refund >= bound.settlement.refund
  claim losses.cents_carried(free.losses) >= losses.cents_carried(bound.losses)

  settling.less_tax_is_no_worse(
    free.credits, bound.credits, tables.credits, filing.carried_in, free.tax.units, bound.tax.units,
  )
}

// The two filings have the same income and expenses. Their losses may differ.
spec fn is_same_year(a: Filing, b: Filing) -> Bool {
  a.income == b.income and identical(a.expenses, b.expenses)
}

// What's taxable at a given income doesn't depend on the losses that were filed.
proof fn same_year_is_taxed_alike(
  tables: Tables,
  a: Filing,
  b: Filing,
  method: Method,
  income: incomes.Stack,
) {
  require is_same_year(a, b)

  claim deducting.cents_taxable(tables, a, method, income)
    == deducting.cents_taxable(tables, b, method, income)
}

// Had only the part of each loss that wasn't carried been filed, the tax would be the same.
pub proof fn no_cent_counts_twice(tables: Tables, filing: Filing, smaller: Filing, force: Method?) {
  require prepare(tables, filing, force) succeeds, prepare(tables, smaller, force) succeeds
  require is_same_year(filing, smaller)
  require losses.is_uncarried_part(
    promises.filed_losses(smaller),
    prepare(tables, filing, force).losses,
    tables.losses,
  )

  spec sheet = prepare(tables, filing, force)
  spec again = prepare(tables, smaller, force)
  claim again.tax == sheet.tax

  filed = promises.filed_losses(filing)
  refiled = promises.filed_losses(smaller)
  pool = filing.income.cents() - losses.cents_against_own(sheet.losses)
  losses.smaller_losses_are_used_up(
    sheet.losses, again.losses, filing.income, tables.losses, filed, refiled, pool,
  )
  losses.uncarried_parts_add_up(refiled, filed, sheet.losses, tables.losses)
  after_own = losses.left_after_own(filing.income, tables.losses, filed)
  against_other = losses.cents_against_other(sheet.losses)
  kept = losses.cents_against_other(again.losses)
  prove losses.left_after_own(smaller.income, tables.losses, refiled) == after_own
  prove kept == unneeded.cents_needed(tables, filing, sheet.method, after_own, against_other)
  same_year_is_taxed_alike(tables, filing, smaller, sheet.method, after_own.lowered(kept))
  prove again.assessment(sheet.method).taxable.units
    == unneeded.cents_taxable_keeping(tables, filing, sheet.method, after_own, kept)
  if kept < against_other {
    // Something was given back, so nothing is taxable either way.
    prove sheet.assessment(sheet.method).taxable == 0
    prove again.assessment(sheet.method).taxable == 0
    prove again.tax == 0 and sheet.tax == 0
  } else {
    // Nothing was given back, so the losses take just what they did.
    prove again.income_after_losses == sheet.income_after_losses
    prove again.allowances == sheet.allowances
    prove again.standard.tax == sheet.standard.tax
    prove again.itemized.tax == sheet.itemized.tax
  }
}

// Had the losses kept any less from other kinds, something would be taxable under that method.
pub proof fn every_kept_cent_was_needed(
  tables: Tables,
  filing: Filing,
  smaller: Filing,
  force: Method?,
) {
  require prepare(tables, filing, force) succeeds, prepare(tables, smaller, force) succeeds
  require is_same_year(filing, smaller)
  require losses.is_within_takings(
    promises.filed_losses(smaller),
    prepare(tables, filing, force).losses,
    tables.losses,
  )

  spec sheet = prepare(tables, filing, force)
  spec again = prepare(tables, smaller, force)
  spec filed = promises.filed_losses(filing)
  spec refiled = promises.filed_losses(smaller)
  spec used = tables.losses.sum(loss => losses.cents_available(loss, filed))
    - losses.cents_carried(sheet.losses)
  claim if tables.losses.sum(loss => losses.cents_available(loss, refiled)) < used {
    again.assessment(sheet.method).taxable > 0
  }

  pool = filing.income.cents() - losses.cents_against_own(sheet.losses)
  losses.smaller_losses_are_used_up(
    sheet.losses, again.losses, filing.income, tables.losses, filed, refiled, pool,
  )
  after_own = losses.left_after_own(filing.income, tables.losses, filed)
  kept = losses.cents_against_other(again.losses)
  prove losses.left_after_own(smaller.income, tables.losses, refiled) == after_own
  same_year_is_taxed_alike(tables, filing, smaller, sheet.method, after_own.lowered(kept))
  prove again.assessment(sheet.method).taxable.units
    == unneeded.cents_taxable_keeping(tables, filing, sheet.method, after_own, kept)
}

// A kind's own allowances take no more than losses left of it. All else that's deducted from it is
// covered by the method's deduction and the allowances that have no kind.
spec fn keeps_kinds_apart(assessment: Assessment, lines: [AllowanceLine]) -> Bool {
  every layer in assessment.layers {
    own = allowances.cents_applied_to(lines, layer.kind)
    deducted = layer.income.units - layer.losses.units - (layer.to.units - layer.from.units)
    0 <= own <= layer.income.units - layer.losses.units
      and own <= deducted <= own + assessment.deduction.units + allowances.cents_general(lines)
  }
}

// No allowance takes its kind below zero, or comes off another kind.
pub proof fn allowances_keep_to_their_kinds(tables: Tables, filing: Filing, force: Method?) {
  require prepare(tables, filing, force) succeeds

  spec sheet = prepare(tables, filing, force)
  claim keeps_kinds_apart(sheet.standard, sheet.allowances)
  claim keeps_kinds_apart(sheet.itemized, sheet.allowances)
}
