// Works out a year's income tax, and shows where it comes from. Start with `prepare`.

pub module

import ./src/allowances
import ./src/brackets
import ./src/credits
import ./src/deducting
import ./src/incomes
import ./src/inputs
import ./src/itemizing
import ./src/losses
import ./src/methods
import ./src/money
import ./src/promises
import ./src/settling
import ./src/stacking
import ./src/unneeded
import ./src/worksheet

part proofs/tax

// The tables and a filing, and what callers need to build them.
pub type Tables = inputs.Tables
pub type Filing = inputs.Filing
pub type Amount = money.Amount
pub type Money = money.Money
pub type Rate = money.Rate
pub type Percent = money.Percent
pub type Bracket = brackets.Bracket
pub type Schedule = brackets.Schedule
pub type Schedules = stacking.Schedules
pub type Income = incomes.Income
pub type Loss = losses.Loss
pub type Losses = losses.Losses
pub type Deduction = itemizing.Deduction
pub type Allowance = allowances.Allowance
pub type Withdrawal = allowances.Withdrawal
pub type Credit = credits.Credit
pub type Credits = credits.Credits
pub type CreditKind = credits.Kind
pub type Method = deducting.Method

// A worksheet and its parts.
pub type Worksheet = worksheet.Worksheet
pub type LossLine = losses.LossLine
pub type AllowanceLine = allowances.AllowanceLine
pub type ExpenseLine = itemizing.ExpenseLine
pub type Assessment = methods.Assessment
pub type Layer = stacking.Layer
pub type IncomeKind = incomes.Kind
pub type Slice = brackets.Slice
pub type CreditLine = credits.CreditLine
pub type Settlement = settling.Settlement

// Why a filing is refused.
pub type UnknownLoss = losses.UnknownLoss
pub type UnknownExpense = itemizing.UnknownExpense
pub type BadCarry = credits.BadCarry
pub type TooLarge = money.TooLarge

// Uses the method that gives less tax, unless one is forced.
pub fn prepare(tables: Tables, filing: Filing, force: Method? = none) -> Worksheet
    fails UnknownLoss | UnknownExpense | BadCarry | TooLarge {
  claim never panics
  claim if promises.amounts_fit(tables, filing) {
    succeeds == promises.has_known_names(tables, filing)
  }

  claim if succeeds {
    promises.sets_losses_against_income(result, tables, filing)
      and promises.deducts_what_is_allowed(result, tables, filing)
      and promises.taxes_every_cent_once(result, tables, filing)
      and promises.chooses_the_method(result, tables, filing, force)
      and promises.carries_unneeded_losses(result, tables, filing)
      and promises.settles_the_tax(result, tables, filing)
  }

  total_income = filing.income.total()
  offset = losses.set_against(filing.income, tables.losses, filing.losses, filing.losses_carried_in)
  allowed = allowances.allow(tables.allowances, offset.income.after)

  // Itemizing goes first, so that an unknown expense is refused before a deduction that's too
  // large.
  itemized = methods.try_method(tables, filing, :itemized, offset, allowed)
  standard = methods.try_method(tables, filing, :standard, offset, allowed)
  method = methods.choose(standard, itemized, force)
  (tax, given_back) = match method {
    :standard => (standard.assessment.tax, standard.given_back)
    :itemized => (itemized.assessment.tax, itemized.given_back)
  }

  loss_lines = losses.give_back(offset.lines, given_back)
  credit_lines = credits.use_in_order(tables.credits, filing.carried_in, tax)
  settlement = settling.settle(credit_lines, tax, filing.paid, loss_lines)
  Worksheet {
    total_income,
    losses: loss_lines,
    income_after_losses: offset.income.after.total(),
    allowances: allowed.lines,
    total_allowances: allowed.total,
    expenses: itemized.expenses,
    standard: standard.assessment,
    itemized: itemized.assessment,
    method,
    is_forced: force is not none,
    tax,
    credits: credit_lines,
    settlement,
  }
}
