// Works out a year's income tax, and shows where it comes from. Start with `prepare`.

pub module

import ./src/allowances
import ./src/brackets
import ./src/credits
import ./src/deducting
import ./src/incomes
import ./src/inputs
import ./src/itemizing
import ./src/losses
import ./src/methods
import ./src/money
import ./src/promises
import ./src/settling
import ./src/stacking
import ./src/unneeded
import ./src/worksheet

part proofs/tax

// The tables and a filing, and what callers need to build them.
pub type Tables = inputs.Tables
pub type Filing = inputs.Filing
pub type Amount = money.Amount
pub type Money = money.Money
pub type Rate = money.Rate
pub type Percent = money.Percent
pub type Bracket = brackets.Bracket
pub type Schedule = brackets.Schedule
pub type Schedules = stacking.Schedules
pub type Income = incomes.Income
pub type Loss = losses.Loss
pub type Losses = losses.Losses
pub type Deduction = itemizing.Deduction
pub type Allowance = allowances.Allowance
pub type Withdrawal = allowances.Withdrawal
pub type Credit = credits.Credit
pub type Credits = credits.Credits
pub type CreditKind = credits.Kind
pub type Method = deducting.Method

// A worksheet and its parts.
pub type Worksheet = worksheet.Worksheet
pub type LossLine = losses.LossLine
pub type AllowanceLine = allowances.AllowanceLine
pub type ExpenseLine = itemizing.ExpenseLine
pub type Assessment = methods.Assessment
pub type Layer = stacking.Layer
pub type IncomeKind = incomes.Kind
pub type Slice = brackets.Slice
pub type CreditLine = credits.CreditLine
pub type Settlement = settling.Settlement

// Why a filing is refused.
pub type UnknownLoss = losses.UnknownLoss
pub type UnknownExpense = itemizing.UnknownExpense
pub type BadCarry = credits.BadCarry
pub type TooLarge = money.TooLarge

// Uses the method that gives less tax, unless one is forced.
pub fn prepare(tables: Tables, filing: Filing, force: Method? = none) -> Worksheet
    fails UnknownLoss | UnknownExpense | BadCarry | TooLarge {
  claim never panics
  claim if promises.amounts_fit(tables, filing) {
    succeeds == promises.has_known_names(tables, filing)
  }

  claim if succeeds {
    promises.sets_losses_against_income(result, tables, filing)
      and promises.deducts_what_is_allowed(result, tables, filing)
      and promises.taxes_every_cent_once(result, tables, filing)
      and promises.chooses_the_method(result, tables, filing, force)
      and promises.carries_unneeded_losses(result, tables, filing)
      and promises.settles_the_tax(result, tables, filing)
  }

  spec filed = promises.filed_losses(filing)
  spec refundable = promises.cents_refundable(tables)
  total_income = filing.income.total()
  offset = losses.set_against(filing.income, tables.losses, filing.losses, filing.losses_carried_in)
  income_after_losses = offset.income.after.total()

  allowed = allowances.allow(tables.allowances, offset.income.after)
  itemized_deducted = deducting.deduct(tables, filing, :itemized, offset.income.after, allowed)
  standard_deducted = deducting.deduct(tables, filing, :standard, offset.income.after, allowed)
  standard = methods.assess(offset.income, standard_deducted, tables.brackets)
  itemized = methods.assess(offset.income, itemized_deducted, tables.brackets)

  against_other = offset.after_own.total() - income_after_losses
  spec after_own = losses.left_after_own(filing.income, tables.losses, filed)
  standard_given_back =
    unneeded.amount_to_give_back(tables, filing, :standard, offset.after_own, against_other)
  itemized_given_back =
    unneeded.amount_to_give_back(tables, filing, :itemized, offset.after_own, against_other)
  prove standard_given_back <= against_other and itemized_given_back <= against_other
  method =
    methods.choose(standard.tax, itemized.tax, force, standard_given_back, itemized_given_back)
  (tax, given_back) = match method {
    :standard => (standard.tax, standard_given_back)
    :itemized => (itemized.tax, itemized_given_back)
  }

  spec before = offset.lines
  loss_lines = losses.give_back(offset.lines, given_back)
  proof losses.giving_back_keeps_takings(loss_lines, before, filing.income, tables.losses, filed)

  prove given_back.units
    == against_other.units
      - unneeded.cents_needed(tables, filing, method, after_own, against_other.units)
  prove losses.cents_carried(loss_lines) == losses.cents_carried(before) + given_back.units

  prove if promises.amounts_fit(tables, filing) {
    filing.paid.units
        + tables.credits.sum(credit => credits.cents_available(credit, filing.carried_in))
      <= money.max_money.units
  }

  credit_lines = credits.use_in_order(tables.credits, filing.carried_in, tax)
  prove settling.cents_paid_out(credit_lines)
    <= tables.credits.sum(credit => credits.cents_available(credit, filing.carried_in))
  prove settling.cents_paid_out(credit_lines) <= refundable
  settlement = settling.settle(credit_lines, tax, filing.paid, loss_lines)
  Worksheet {
    total_income,
    losses: loss_lines,
    income_after_losses,
    allowances: allowed.lines,
    total_allowances: allowed.total,
    expenses: itemized_deducted.expenses,
    standard,
    itemized,
    method,
    is_forced: force is not none,
    tax,
    credits: credit_lines,
    settlement,
  }
}
