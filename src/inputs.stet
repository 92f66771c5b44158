// What a return is worked out from.

import json { Json }
import ./allowances { Allowance }
import ./credits { Credits }
import ./incomes { Income }
import ./itemizing { Deduction }
import ./losses { Losses }
import ./money { Money }
import ./stacking { Schedules }

// The year's rules, with the allowances and credits that this filer qualifies for.
pub data Tables is Json {
  brackets: Schedules,
  standard_deduction: Money = 0,
  itemized_deductions: Map<Text, Deduction> = Map(),
  allowances: Map<Text, Allowance> = Map(),
  credits: Credits = [],
  losses: Losses = [],
}

// The year's facts.
pub data Filing is Json {
  income: Income,
  expenses: Map<Text, Money> = Map(),           // By their names in `itemized_deductions`.
  carried_in: Map<Text, Money> = Map(),         // Last year's `carry_forward`.
  paid: Money = 0,                              // Tax that was withheld, or paid in advance.
  losses: Map<Text, Money> = Map(),             // This year's, by their names in the tables.
  losses_carried_in: Map<Text, Money> = Map(),  // Last year's `loss_carry_forward`.
}
