// A finished return, and its form in JSON.

import json { Json }
import ./allowances { AllowanceLine }
import ./credits { CreditLine }
import ./deducting { Method }
import ./itemizing { ExpenseLine }
import ./losses { LossLine }
import ./methods { Assessment }
import ./money { Money }
import ./settling { Settlement }

// Every step from the income to the settlement, with the tax under both methods.
pub data Worksheet is Json {
  total_income: Money,  // Before losses.
  losses: List<LossLine>,
  income_after_losses: Money,
  allowances: List<AllowanceLine>,
  total_allowances: Money,  // After withdrawal, used or not.
  expenses: List<ExpenseLine>,
  standard: Assessment,
  itemized: Assessment,
  method: Method,
  is_forced: Bool,
  tax: Money,  // Under `method`, before credits.
  credits: List<CreditLine>,
  settlement: Settlement,
}

pub fn Worksheet.assessment(self, method: Method) -> read Assessment {
  claim result == if method == :standard { @standard } else { @itemized }

  match method {
    :standard => @standard
    :itemized => @itemized
  }
}

// A worksheet that was saved before there were losses has no `income_after_losses`, which is then
// its `total_income`. A field's default can't be another field, so JSON goes through this copy of
// Worksheet, which differs only in its two defaults.
data WrittenWorksheet {
  total_income: Money,
  losses: List<LossLine> = [],
  income_after_losses: Money? = none,
  allowances: List<AllowanceLine>,
  total_allowances: Money,
  expenses: List<ExpenseLine>,
  standard: Assessment,
  itemized: Assessment,
  method: Method,
  is_forced: Bool,
  tax: Money,
  credits: List<CreditLine>,
  settlement: Settlement,
}

pub Worksheet is StandIn {
  fn stand_in(self) -> WrittenWorksheet {
    WrittenWorksheet {
      total_income: @total_income,
      losses: @losses,
      income_after_losses: @income_after_losses,
      allowances: @allowances,
      total_allowances: @total_allowances,
      expenses: @expenses,
      standard: @standard,
      itemized: @itemized,
      method: @method,
      is_forced: @is_forced,
      tax: @tax,
      credits: @credits,
      settlement: @settlement,
    }
  }

  fn from_stand_in(take written: WrittenWorksheet) -> Worksheet? {
    Worksheet {
      total_income: written.total_income,
      losses: written.losses,
      income_after_losses: written.income_after_losses else written.total_income,
      allowances: written.allowances,
      total_allowances: written.total_allowances,
      expenses: written.expenses,
      standard: written.standard,
      itemized: written.itemized,
      method: written.method,
      is_forced: written.is_forced,
      tax: written.tax,
      credits: written.credits,
      settlement: written.settlement,
    }
  }
}
