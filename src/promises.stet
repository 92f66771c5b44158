// What `prepare` claims of every worksheet, in the order of its steps. None of this runs.

import ./allowances
import ./credits
import ./deducting { Method }
import ./incomes { Stack, stack_of }
import ./inputs { Filing, Tables }
import ./itemizing
import ./losses
import ./methods
import ./money
import ./settling
import ./stacking
import ./unneeded
import ./worksheet { Worksheet }

pub spec fn filed_losses(filing: Filing) -> losses.Filed {
  losses.Filed { this_year: filing.losses, carried_in: filing.losses_carried_in }
}

// A filing is refused for a name that the tables don't allow, and otherwise only for its size.
pub spec fn has_known_names(tables: Tables, filing: Filing) -> Bool {
  credits.can_carry_in(tables.credits, filing.carried_in)
    and losses.are_listed(tables.losses, filing.losses)
    and losses.are_listed(tables.losses, filing.losses_carried_in)
    and deducting.has_known_expenses(tables, filing)
}

// The limit is written out, so that lowering `max_money` can't lower what's promised.
pub spec fn amounts_fit(tables: Tables, filing: Filing) -> Bool {
  claim if result { deducting.deductions_fit(tables, filing) }
  claim if result {
    filing.paid.units
        + tables.credits.sum(credit => credits.cents_available(credit, filing.carried_in))
      <= money.max_money.units
  }

  cents = filing.income.cents()
    + filing.paid.units
    + tables.standard_deduction.units
    + filing.expenses.values().sum(spent => spent.units)
    + tables.allowances.values().sum(allowance => allowance.amount.units)
    + tables.credits.sum(credit => credits.cents_available(credit, filing.carried_in))
    + tables.losses.sum(loss => losses.cents_available(loss, filed_losses(filing)))
  cents <= 9_223_372_036_854_775_807
}

// Each kind gave up what its own losses wanted, and then the rest came off the bottom.
spec fn after_losses(sheet: Worksheet, tables: Tables, filing: Filing) -> Stack {
  after_own = losses.left_after_own(filing.income, tables.losses, filed_losses(filing))
  after_own.lowered(losses.cents_against_other(sheet.losses))
}

spec fn cents_taken_by_losses(sheet: Worksheet) -> Int {
  losses.cents_against_own(sheet.losses) + losses.cents_against_other(sheet.losses)
}

pub spec fn sets_losses_against_income(sheet: Worksheet, tables: Tables, filing: Filing) -> Bool {
  income = filing.income.cents()
  filed = filed_losses(filing)
  left = after_losses(sheet, tables, filing)

  // Every loss takes from its own kind, and then each takes from the bottom of what's left.
  pool = income - losses.cents_against_own(sheet.losses)
  follows_the_rule = losses.is_set_against_own(sheet.losses, filing.income, tables.losses, filed)
    and losses.is_set_against_other(sheet.losses, tables.losses, pool)
    and stacking.shows_losses(sheet.standard.layers, stack_of(filing.income), left)
    and stacking.shows_losses(sheet.itemized.layers, stack_of(filing.income), left)

  // Income falls by just what the losses gave up.
  adds_up = sheet.total_income.units == income
    and sheet.income_after_losses.units == income - cents_taken_by_losses(sheet)
    and stacking.cents_of_losses(sheet.standard.layers) == cents_taken_by_losses(sheet)

  // No loss takes a kind of income below zero, or goes past its limit.
  is_within_bounds = (every layer in sheet.standard.layers { layer.losses <= layer.income })
    and every at, line in sheet.losses {
      if tables.losses.get(at)?.limit is some(limit) { line.against_other <= limit }
    }

  follows_the_rule and adds_up and is_within_bounds
}

pub spec fn deducts_what_is_allowed(sheet: Worksheet, tables: Tables, filing: Filing) -> Bool {
  income = sheet.income_after_losses.units
  by_kind = after_losses(sheet, tables, filing)

  // Each line has what the tables allow at the income after losses.
  follows_the_tables = allowances.is_allowed(sheet.allowances, tables.allowances, income)
    and itemizing.is_itemized(sheet.expenses, filing.expenses, tables.itemized_deductions, income)
    and sheet.standard.deduction == tables.standard_deduction

  // The totals that were used agree with the tables, and with the lines that are shown.
  adds_up = sheet.total_allowances.units
      == tables.allowances.values().sum(each => allowances.cents_left(each, income))
    and sheet.total_allowances.units == sheet.allowances.sum(line => line.allowed.units)
    and sheet.itemized.deduction.units == sheet.expenses.sum(line => line.allowed.units)

  // Allowances for a kind take what losses left of it, in the table's order.
  keeps_to_kinds = allowances.is_used_in_order(sheet.allowances, by_kind)
    and allowances.is_within_kinds(sheet.allowances, by_kind)

  // Under each method, the lines lead from the income after losses to the taxable amount.
  rest = income - allowances.cents_applied(sheet.allowances)
  leaves_taxable = sheet.standard.taxable.units == max(rest - sheet.standard.deduction.units, 0)
    and sheet.itemized.taxable.units == max(rest - sheet.itemized.deduction.units, 0)

  follows_the_tables and adds_up and keeps_to_kinds and leaves_taxable
}

// Under each method, every taxable cent is in one bracket, at its kind's place in the stack. The
// deduction and the allowances with no kind have come off the bottom.
pub spec fn taxes_every_cent_once(sheet: Worksheet, tables: Tables, filing: Filing) -> Bool {
  left = allowances.remaining(after_losses(sheet, tables, filing), sheet.allowances)
  general = allowances.cents_general(sheet.allowances)
  standard = left.lowered(sheet.standard.deduction.units + general)
  itemized = left.lowered(sheet.itemized.deduction.units + general)
  methods.is_assessed(sheet.standard, standard, tables.brackets)
    and methods.is_assessed(sheet.itemized, itemized, tables.brackets)
}

// The most that the losses could have left untaken from other kinds, with nothing taxable.
spec fn cents_given_back(sheet: Worksheet, tables: Tables, filing: Filing, method: Method) -> Int {
  after_own = losses.left_after_own(filing.income, tables.losses, filed_losses(filing))
  against_other = losses.cents_against_other(sheet.losses)
  against_other - unneeded.cents_needed(tables, filing, method, after_own, against_other)
}

pub spec fn chooses_the_method(
  sheet: Worksheet,
  tables: Tables,
  filing: Filing,
  force: Method?,
) -> Bool {
  is_reported = sheet.is_forced == (force is not none)
    and sheet.tax == (if sheet.method == :standard { sheet.standard } else { sheet.itemized }).tax
  if force is some(forced) { return is_reported and sheet.method == forced }

  // A tie goes to the method that gives more back to the losses, and then to the standard
  // deduction.
  breaks_a_tie = sheet.standard.tax != sheet.itemized.tax
    or (sheet.method == :itemized)
      == (cents_given_back(sheet, tables, filing, :itemized)
        > cents_given_back(sheet, tables, filing, :standard))

  is_reported
    and sheet.tax <= sheet.standard.tax
    and sheet.tax <= sheet.itemized.tax
    and breaks_a_tie
}

pub spec fn carries_unneeded_losses(sheet: Worksheet, tables: Tables, filing: Filing) -> Bool {
  filed = filed_losses(filing)
  given_back = cents_given_back(sheet, tables, filing, sheet.method)

  // The method that's used gives back what it didn't need, and the rest of each loss is carried.
  follows_the_rule = losses.is_given_back(sheet.losses, given_back)
    and losses.is_carried(sheet.settlement.loss_carry_forward, sheet.losses)

  // What's needed is judged by the same sum that gives the worksheet's taxable amounts.
  left = after_losses(sheet, tables, filing)
  is_judged_alike = sheet.standard.taxable.units
      == deducting.cents_taxable(tables, filing, :standard, left)
    and sheet.itemized.taxable.units == deducting.cents_taxable(tables, filing, :itemized, left)

  // No cent of a loss vanishes or counts twice.
  available = tables.losses.sum(loss => losses.cents_available(loss, filed))
  adds_up = (every line in sheet.losses { losses.is_accounted_for(line) })
    and losses.cents_carried(sheet.losses) == available - cents_taken_by_losses(sheet) + given_back

  // Nothing is given back while any income is taxable, whatever allowances went unused.
  is_only_if_untaxed = every line in sheet.losses {
    line.given_back == 0 or sheet.assessment(sheet.method).taxable == 0
  }

  follows_the_rule and is_judged_alike and adds_up and is_only_if_untaxed
}

pub spec fn settles_the_tax(sheet: Worksheet, tables: Tables, filing: Filing) -> Bool {
  settled = sheet.settlement

  // The credits are used in order, and the rest is settled or carried.
  follows_the_rule = credits.is_used_in_order(
    sheet.credits, tables.credits, filing.carried_in, sheet.tax.units,
  )
    and settling.is_carried(settled.carry_forward, sheet.credits)
    and settling.is_settled(settled, sheet.credits, sheet.tax.units, filing.paid.units)

  // No credit that isn't refundable adds a cent to a refund. Nobody owes more than they made, or
  // both owes and gets a refund.
  is_within_bounds = settled.refund.units
      <= filing.paid.units + credits.cents_refundable(tables.credits)
    and settled.owed.units <= filing.income.cents()
    and (settled.owed == 0 or settled.refund == 0)

  follows_the_rule and is_within_bounds
}
