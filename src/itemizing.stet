// Works out how much of each expense may be deducted, for a filer who itemizes.

import ./money { Money, Percent }

// The rule for one kind of expense. Only what's above a percentage of the income counts, and then
// only up to the cap.
pub data Deduction { floor_percent: Percent = 0, cap: Money? = none }

pub data ExpenseLine { name: Text, spent: Money, allowed: Money }

// This is refused, since skipping a misspelled name would silently raise the tax.
pub data UnknownExpense { name: Text }

UnknownExpense is Shown {
  fn text(self) -> Text {
    "the tables have no itemized deduction for the expense \"{@name}\""
  }
}

pub spec fn cents_allowed(deduction: Deduction, spent: Int, income: Int) -> Int {
  over_floor = max(spent - money.exact_share(income, deduction.floor_percent), 0)
  if deduction.cap is some(cap) and over_floor > cap.units { cap.units } else { over_floor }
}

pub fn Deduction.allowed(self, spent: Money, income: Money) -> Money {
  claim result.units == cents_allowed(self, spent.units, income.units)
  claim result <= spent

  over_floor = money.excess(spent, money.share(income, @floor_percent))
  if @cap is some(cap) { min(over_floor, cap) } else { over_floor }
}

// What the rules allow of all the expenses together.
pub spec fn cents_itemized(
  expenses: Map<Text, Money>,
  deductions: Map<Text, Deduction>,
  income: Int,
) -> Int {
  expenses.entry_list().sum(expense => {
    if deductions.get(expense.key) is some(rule) {
      cents_allowed(rule, expense.value.units, income)
    } else {
      0
    }
  })
}

// There's a line for each expense, in the filer's order, with what its rule allows.
pub spec fn is_itemized(
  lines: [ExpenseLine],
  expenses: Map<Text, Money>,
  deductions: Map<Text, Deduction>,
  income: Int,
) -> Bool {
  lines.map(line => line.name) == expenses.keys() and every line in lines {
    expenses.get(line.name) == line.spent
      and deductions.get(line.name) is some(deduction)
      and line.allowed.units == cents_allowed(deduction, line.spent.units, income)
  }
}

pub fn itemize(
  expenses: Map<Text, Money>,
  deductions: Map<Text, Deduction>,
  income: Money,
) -> List<ExpenseLine> {
  claim fails == any name, _ in expenses { not deductions.has(name) }
  claim if succeeds { is_itemized(result, expenses, deductions, income.units) }
  claim if succeeds {
    result.sum(line => line.allowed.units) <= expenses.values().sum(spent => spent.units)
  }

  claim if succeeds {
    result.sum(line => line.allowed.units) == cents_itemized(expenses, deductions, income.units)
  }

  var lines = List<ExpenseLine>()
  for name, spent in expenses {
    deduction = deductions.get(name) else fail UnknownExpense { name }
    lines.push(ExpenseLine { name, spent, allowed: deduction.allowed(spent, income) })
  }

  lines
}

pub proof fn floors_rise(
  expenses: Map<Text, Money>,
  deductions: Map<Text, Deduction>,
  lower: Int,
  higher: Int,
) {
  require 0 <= lower <= higher

  claim cents_itemized(expenses, deductions, higher) <= cents_itemized(expenses, deductions, lower)
}
