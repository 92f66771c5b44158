// Works out a year's income tax, and shows where it comes from. Start with `prepare`.

pub module

import ./src/allowances
import ./src/brackets
import ./src/credits
import ./src/inputs
import ./src/itemizing
import ./src/losses
import ./src/methods
import ./src/money
import ./src/settling
import ./src/stacking
import ./src/unneeded
import ./src/worksheet

// The tables and a filing, and what callers need to build them.
pub type Tables = inputs.Tables
pub type Filing = inputs.Filing
pub type Amount = money.Amount
pub type Money = money.Money
pub type Rate = money.Rate
pub type Percent = money.Percent
pub type Bracket = brackets.Bracket
pub type Schedule = brackets.Schedule
pub type Schedules = stacking.Schedules
pub type Income = stacking.Income
pub type Loss = losses.Loss
pub type Losses = losses.Losses
pub type Deduction = itemizing.Deduction
pub type Allowance = allowances.Allowance
pub type Withdrawal = allowances.Withdrawal
pub type Credit = credits.Credit
pub type Credits = credits.Credits
pub type CreditKind = credits.Kind
pub type Method = methods.Method

// A worksheet and its parts.
pub type Worksheet = worksheet.Worksheet
pub type LossLine = losses.LossLine
pub type AllowanceLine = allowances.AllowanceLine
pub type ExpenseLine = itemizing.ExpenseLine
pub type Assessment = methods.Assessment
pub type Layer = stacking.Layer
pub type IncomeKind = stacking.Kind
pub type Slice = brackets.Slice
pub type CreditLine = credits.CreditLine
pub type Settlement = settling.Settlement

// Why a filing is refused.
pub type UnknownLoss = losses.UnknownLoss
pub type UnknownExpense = itemizing.UnknownExpense
pub type BadCarry = credits.BadCarry
pub type TooLarge = money.TooLarge

spec fn filed_losses(filing: Filing) -> losses.Filed {
  losses.Filed { this_year: filing.losses, carried_in: filing.losses_carried_in }
}

spec fn has_known_names(tables: Tables, filing: Filing) -> Bool {
  credits.can_carry_in(tables.credits, filing.carried_in)
    and losses.are_listed(tables.losses, filing.losses)
    and losses.are_listed(tables.losses, filing.losses_carried_in)
    and every name, _ in filing.expenses { tables.itemized_deductions.has(name) }
}

spec fn cents_in_all(tables: Tables, filing: Filing) -> Int {
  filing.income.cents()
    + filing.paid.units
    + tables.standard_deduction.units
    + filing.expenses.values().sum(spent => spent.units)
    + tables.allowances.values().sum(allowance => allowance.amount.units)
    + tables.credits.sum(credit => credits.cents_available(credit, filing.carried_in))
    + tables.losses.sum(loss => losses.cents_available(loss, filed_losses(filing)))
}

// The most that the losses could have left untaken from other kinds, with nothing taxable.
spec fn cents_given_back(tables: Tables, filing: Filing, sheet: Worksheet, method: Method) -> Int {
  after_own = losses.left_after_own(filing.income, tables.losses, filed_losses(filing))
  others = losses.cents_against_other(sheet.losses)
  others - unneeded.cents_needed(tables, filing, method, after_own, others)
}

// Uses the method that gives less tax, unless one is forced.
pub fn prepare(tables: Tables, filing: Filing, force: Method? = none) -> Worksheet
    fails UnknownLoss | UnknownExpense | BadCarry | TooLarge {
  spec income = filing.income.cents()
  spec filed = filed_losses(filing)
  spec refundable =
    tables.credits.sum(credit => if credit.kind == :refundable { credit.amount.units } else { 0 })

  claim never panics

  // A filing is refused for a name that the tables don't allow, and otherwise only for its size.
  // The limit is written out, so that lowering `max_money` can't lower what's promised.
  claim if cents_in_all(tables, filing) <= 9_223_372_036_854_775_807 {
    succeeds == has_known_names(tables, filing)
  }

  // The method is the one that's forced, or else no method gives less tax.
  claim if succeeds {
    result.tax == (if result.method == :standard { result.standard } else { result.itemized }).tax
      and if force is some(forced) {
        result.method == forced
      } else {
        result.tax <= result.standard.tax and result.tax <= result.itemized.tax
      }
  }

  // The worksheet says whether it was forced. A tie goes to the method that gives more back to the
  // losses, and then to the standard deduction.
  claim if succeeds {
    result.is_forced == (force is not none)
      and if force is none and result.standard.tax == result.itemized.tax {
        (result.method == :itemized)
          == (cents_given_back(tables, filing, result, :itemized)
            > cents_given_back(tables, filing, result, :standard))
      }
  }

  // Under each method, every taxable cent is in one bracket, at its kind's place in the stack.
  claim if succeeds {
    taken = stacking.losses_in(result.standard.layers)
    left = allowances.remaining(stacking.stack_left(filing.income, taken), result.allowances)
    relief = allowances.cents_general(result.allowances)
    methods.is_assessed(result.standard, filing.income, taken, left, tables.brackets, relief)
      and methods.is_assessed(result.itemized, filing.income, taken, left, tables.brackets, relief)
  }

  // Allowances for a kind take what losses left of it, in the table's order.
  claim if succeeds {
    taken = stacking.losses_in(result.standard.layers)
    allowances.is_used_in_order(result.allowances, stacking.stack_left(filing.income, taken))
      and allowances.is_within_kinds(result.allowances, stacking.stack_left(filing.income, taken))
  }

  // Under each method, the lines add up from the income after losses to the taxable amount.
  claim if succeeds {
    rest = result.income_after_losses.units - allowances.cents_applied(result.allowances)
    result.standard.taxable.units == max(rest - result.standard.deduction.units, 0)
      and result.itemized.taxable.units == max(rest - result.itemized.deduction.units, 0)
  }

  // Giving back is judged by the same sum that gives the worksheet's taxable amounts.
  claim if succeeds {
    after_own = losses.left_after_own(filing.income, tables.losses, filed)
    left = losses.lowered(after_own, losses.cents_against_other(result.losses))
    result.standard.taxable.units == unneeded.cents_taxable(tables, filing, :standard, left)
      and result.itemized.taxable.units == unneeded.cents_taxable(tables, filing, :itemized, left)
  }

  // What's deducted is what the tables allow at the income after losses.
  claim if succeeds {
    after_losses = result.income_after_losses.units
    result.total_allowances.units
        == tables.allowances.values().sum(each => allowances.cents_left(each, after_losses))
      and result.standard.deduction == tables.standard_deduction
      and result.itemized.deduction.units == result.expenses.sum(line => line.allowed.units)
      and itemizing.is_itemized(
        result.expenses, filing.expenses, tables.itemized_deductions, after_losses,
      )
  }

  // The lines that are shown agree with the totals that were used.
  claim if succeeds {
    result.total_income.units == income
      and result.total_allowances.units == result.allowances.sum(line => line.allowed.units)
      and allowances.is_allowed(
        result.allowances, tables.allowances, result.income_after_losses.units,
      )
  }

  // Every loss takes from its own kind, and then each takes from the bottom of what's left.
  claim if succeeds {
    pool = income - losses.cents_against_own(result.losses)
    losses.is_set_against_own(result.losses, filing.income, tables.losses, filed)
      and losses.is_set_against_other(result.losses, tables.losses, pool)
      and losses.is_taken(
        stacking.losses_in(result.standard.layers),
        filing.income,
        tables.losses,
        filed,
        losses.cents_against_other(result.losses),
      )
  }

  // The method that's used gives back what it didn't need, and the rest of each loss is carried.
  claim if succeeds {
    losses.is_given_back(result.losses, cents_given_back(tables, filing, result, result.method))
      and losses.is_carried(result.settlement.loss_carry_forward, result.losses)
  }

  // No cent of a loss vanishes or counts twice: income falls by just what the losses gave up.
  claim if succeeds {
    taken = losses.cents_against_own(result.losses) + losses.cents_against_other(result.losses)
    (every line in result.losses { losses.is_accounted_for(line) })
      and result.income_after_losses.units == income - taken
      and stacking.losses_in(result.standard.layers).cents() == taken
      and losses.cents_carried(result.losses)
        == tables.losses.sum(loss => losses.cents_available(loss, filed))
          - taken
          + cents_given_back(tables, filing, result, result.method)
  }

  // Nothing is given back to a loss while any income is taxable, whatever allowances went unused.
  claim if succeeds {
    every line in result.losses {
      line.given_back == 0 or result.assessment(result.method).taxable == 0
    }
  }

  // No loss goes past its limit, or takes a kind of income below zero.
  claim if succeeds {
    filing.income.covers(stacking.losses_in(result.standard.layers))
      and every at, line in result.losses {
        if tables.losses.get(at)?.limit is some(limit) { line.against_other <= limit }
      }
  }

  // The credits are used in order, and the rest is settled or carried.
  claim if succeeds {
    credits.is_used_in_order(result.credits, tables.credits, filing.carried_in, result.tax.units)
      and settling.is_carried(result.settlement.carry_forward, result.credits)
      and settling.is_settled(
        result.settlement, result.credits, result.tax.units, filing.paid.units,
      )
  }

  // No credit that isn't refundable adds a cent to what can be refunded.
  claim if succeeds {
    result.settlement.refund.units <= filing.paid.units + refundable
  }

  // Nobody owes more than they made, or both owes and gets a refund.
  claim if succeeds {
    result.settlement.owed.units <= income
      and (result.settlement.owed == 0 or result.settlement.refund == 0)
  }

  total_income = filing.income.total()
  offset = losses.set_against(filing.income, tables.losses, filing.losses, filing.losses_carried_in)
  income_after_losses = total_income - offset.taken.total()

  allowed = allowances.allow(tables.allowances, filing.income.less(offset.taken))
  total_allowances = money.sum(allowed.lines.map(line => line.allowed))
  general = allowances.general_total(allowed.lines)
  expenses = itemizing.itemize(filing.expenses, tables.itemized_deductions, income_after_losses)
  total_expenses = money.sum(expenses.map(line => line.allowed))

  prove if cents_in_all(tables, filing) <= money.max_money.units {
    max(tables.standard_deduction, total_expenses).units + general.units <= money.max_money.units
  }

  standard = methods.assess(
    filing.income, tables.brackets, tables.standard_deduction, general, offset.taken,
    allowed.exempt,
  )
  itemized = methods.assess(
    filing.income, tables.brackets, total_expenses, general, offset.taken, allowed.exempt,
  )

  others = offset.after_own.total() - income_after_losses
  spec after_own = losses.left_after_own(filing.income, tables.losses, filed)
  spec lowered = losses.lowered(after_own, others.units)
  prove others.units == losses.cents_against_other(offset.lines)
  prove lowered == stacking.stack_left(filing.income, offset.taken)
  prove lowered.cents() == income_after_losses.units
  prove total_expenses.units
    == itemizing.cents_itemized(filing.expenses, tables.itemized_deductions, lowered.cents())
  prove standard.taxable.units == unneeded.cents_taxable(tables, filing, :standard, lowered)
  prove itemized.taxable.units == unneeded.cents_taxable(tables, filing, :itemized, lowered)
  prove if cents_in_all(tables, filing) <= money.max_money.units {
    unneeded.can_try(tables, filing, offset.after_own)
  }

  standard_given_back = unneeded.most(tables, filing, :standard, offset.after_own, others)
  itemized_given_back = unneeded.most(tables, filing, :itemized, offset.after_own, others)
  prove standard_given_back <= others and itemized_given_back <= others
  method =
    methods.choose(standard.tax, itemized.tax, force, standard_given_back, itemized_given_back)
  (tax, given_back) = match method {
    :standard => (standard.tax, standard_given_back)
    :itemized => (itemized.tax, itemized_given_back)
  }

  spec before = offset.lines
  loss_lines = losses.give_back(offset.lines, given_back)
  proof losses.giving_back_keeps_takings(loss_lines, before, filing.income, tables.losses, filed)

  prove given_back.units
    == others.units - unneeded.cents_needed(tables, filing, method, after_own, others.units)
  prove losses.cents_carried(loss_lines) == losses.cents_carried(before) + given_back.units

  prove if cents_in_all(tables, filing) <= money.max_money.units {
    filing.paid.units
        + tables.credits.sum(credit => credits.cents_available(credit, filing.carried_in))
      <= money.max_money.units
  }

  credit_lines = credits.use_in_order(tables.credits, filing.carried_in, tax)
  prove settling.cents_paid_out(credit_lines)
    <= tables.credits.sum(credit => credits.cents_available(credit, filing.carried_in))
  prove settling.cents_paid_out(credit_lines) <= refundable
  settlement = settling.settle(credit_lines, tax, filing.paid, loss_lines)
  Worksheet {
    total_income,
    losses: loss_lines,
    income_after_losses,
    allowances: allowed.lines,
    total_allowances,
    expenses,
    standard,
    itemized,
    method,
    is_forced: force is not none,
    tax,
    credits: credit_lines,
    settlement,
  }
}

// The choice is made before credits, and it's still the best one after them.
pub proof fn forcing_never_pays(tables: Tables, filing: Filing, forced: Method) {
  require prepare(tables, filing) succeeds, prepare(tables, filing, forced) succeeds

  spec free = prepare(tables, filing)
  spec bound = prepare(tables, filing, forced)
  claim free.settlement.owed <= bound.settlement.owed
  claim free.settlement.refund >= bound.settlement.refund
  claim losses.cents_carried(free.losses) >= losses.cents_carried(bound.losses)

  settling.less_tax_is_no_worse(
    free.credits, bound.credits, tables.credits, filing.carried_in, free.tax.units, bound.tax.units,
  )
}

// The two filings have the same income and expenses. Their losses may differ.
spec fn is_same_year(a: Filing, b: Filing) -> Bool {
  a.income == b.income and identical(a.expenses, b.expenses)
}

// Had only the part of each loss that wasn't carried been filed, the tax would be the same.
pub proof fn no_cent_counts_twice(tables: Tables, filing: Filing, smaller: Filing, force: Method?) {
  require prepare(tables, filing, force) succeeds, prepare(tables, smaller, force) succeeds
  require is_same_year(filing, smaller)
  require losses.is_uncarried_part(
    filed_losses(smaller),
    prepare(tables, filing, force).losses,
    tables.losses,
  )

  spec sheet = prepare(tables, filing, force)
  spec again = prepare(tables, smaller, force)
  claim again.tax == sheet.tax

  filed = filed_losses(filing)
  refiled = filed_losses(smaller)
  pool = filing.income.cents() - losses.cents_against_own(sheet.losses)
  losses.smaller_losses_are_used_up(
    sheet.losses, again.losses, filing.income, tables.losses, filed, refiled, pool,
  )
  losses.uncarried_parts_add_up(refiled, filed, sheet.losses, tables.losses)
  after_own = losses.left_after_own(filing.income, tables.losses, filed)
  others = losses.cents_against_other(sheet.losses)
  kept = losses.cents_against_other(again.losses)
  prove losses.left_after_own(smaller.income, tables.losses, refiled) == after_own
  prove kept == unneeded.cents_needed(tables, filing, sheet.method, after_own, others)
  prove again.assessment(sheet.method).taxable.units
    == unneeded.cents_taxable_keeping(tables, filing, sheet.method, after_own, kept)
  if kept < others {
    // Something was given back, so nothing is taxable either way.
    prove sheet.assessment(sheet.method).taxable == 0
    prove again.assessment(sheet.method).taxable == 0
    prove again.tax == 0 and sheet.tax == 0
  } else {
    // Nothing was given back, so the losses take just what they did.
    prove stacking.losses_in(again.standard.layers) == stacking.losses_in(sheet.standard.layers)
    prove again.income_after_losses == sheet.income_after_losses
    prove again.allowances == sheet.allowances
    prove again.standard.tax == sheet.standard.tax
    prove again.itemized.tax == sheet.itemized.tax
  }
}

// Had the losses kept any less from other kinds, something would be taxable under that method.
pub proof fn every_kept_cent_was_needed(
  tables: Tables,
  filing: Filing,
  smaller: Filing,
  force: Method?,
) {
  require prepare(tables, filing, force) succeeds, prepare(tables, smaller, force) succeeds
  require is_same_year(filing, smaller)
  require losses.is_within_takings(
    filed_losses(smaller),
    prepare(tables, filing, force).losses,
    tables.losses,
  )

  spec sheet = prepare(tables, filing, force)
  spec again = prepare(tables, smaller, force)
  spec filed = filed_losses(filing)
  spec refiled = filed_losses(smaller)
  spec used = tables.losses.sum(loss => losses.cents_available(loss, filed))
    - losses.cents_carried(sheet.losses)
  claim if tables.losses.sum(loss => losses.cents_available(loss, refiled)) < used {
    again.assessment(sheet.method).taxable > 0
  }

  pool = filing.income.cents() - losses.cents_against_own(sheet.losses)
  losses.smaller_losses_are_used_up(
    sheet.losses, again.losses, filing.income, tables.losses, filed, refiled, pool,
  )
  after_own = losses.left_after_own(filing.income, tables.losses, filed)
  kept = losses.cents_against_other(again.losses)
  prove losses.left_after_own(smaller.income, tables.losses, refiled) == after_own
  prove again.assessment(sheet.method).taxable.units
    == unneeded.cents_taxable_keeping(tables, filing, sheet.method, after_own, kept)
}

// A kind's own allowances take no more than losses left of it. All else that's deducted from it is
// covered by the method's deduction and the allowances that have no kind.
spec fn keeps_kinds_apart(assessment: Assessment, lines: [AllowanceLine]) -> Bool {
  every layer in assessment.layers {
    own = allowances.cents_applied_to(lines, layer.kind)
    deducted = layer.income.units - layer.losses.units - (layer.to.units - layer.from.units)
    0 <= own <= layer.income.units - layer.losses.units
      and own <= deducted <= own + assessment.deduction.units + allowances.cents_general(lines)
  }
}

// No allowance takes its kind below zero, or comes off another kind.
pub proof fn allowances_keep_to_their_kinds(tables: Tables, filing: Filing, force: Method?) {
  require prepare(tables, filing, force) succeeds

  spec sheet = prepare(tables, filing, force)
  claim keeps_kinds_apart(sheet.standard, sheet.allowances)
  claim keeps_kinds_apart(sheet.itemized, sheet.allowances)
}
