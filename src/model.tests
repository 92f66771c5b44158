// Compares `prepare` with a slow model that handles one cent at a time, and calls none of the
// library's functions. The amounts are a few dollars, so that they often meet at an edge.

import ./allowances { Allowance, Withdrawal }
import ./brackets { Bracket, Schedule }
import ./credits { Credit, Credits }
import ./itemizing { Deduction }
import ./methods { Method }
import ./money { Amount, Money, Percent, Rate }
import ./stacking { Income, Schedules }
import ./tax { Filing, Tables }

type Cents = Int where 0 <= it <= 300
type Width = Int where 1 <= it <= 200
type WholePercent = Int where 0 <= it <= 100

// Each bracket's width and rate. The last has no end, whatever its width.
type Steps = [(Width, WholePercent); 4]

data Case {
  income: [Cents; 5],  // Wages, other, interest, dividends and gains.
  ordinary: Steps,
  investment: [Steps?; 3],
  standard: Cents,
  expenses: [CaseExpense?; 3],
  allowances: [CaseAllowance?; 2],
  credits: [CaseCredit?; 4],
  paid: Cents,
  force: Method?,
}

data CaseExpense { spent: Cents, floor: WholePercent, cap: Cents? }
data CaseAllowance { amount: Cents, above: Cents, percent: WholePercent }
data CaseCredit { kind: credits.Kind, amount: Cents, carried_in: Cents }

data Answer { method: Method, tax: Int, balance: Int, carried: List<(Text, Int)> }

fn rounded(cents: Int, percent: Int) -> Int { (cents * percent + 50) / 100 }

fn bracket_of(steps: Steps, position: Int) -> Int {
  var end = 0
  for at, (width, _) in steps {
    end += width
    if position < end { return at }
  }

  steps.size - 1
}

fn model_tax(case: Case, deducted: Int) -> Int {
  var to_deduct = deducted, position = 0, total = 0
  for kind, cents in case.income {
    steps = if kind < 2 { case.ordinary } else { case.investment[kind - 2] else case.ordinary }
    var in_bracket = [0; 4]
    for _ in 0..cents {
      if to_deduct > 0 {
        to_deduct -= 1
      } else {
        in_bracket[bracket_of(steps, position)] += 1
        position += 1
      }
    }

    for at, (_, percent) in steps { total += rounded(in_bracket[at], percent) }
  }

  total
}

fn model(case: Case) -> Answer {
  income = case.income.sum()
  allowed = case.allowances.filter_map(it => it).sum(allowance => {
    max(0, allowance.amount - rounded(max(0, income - allowance.above), allowance.percent))
  })

  itemized = case.expenses.filter_map(it => it).sum(expense => {
    min(max(0, expense.spent - rounded(income, expense.floor)), expense.cap else expense.spent)
  })

  standard_tax = model_tax(case, case.standard + allowed)
  itemized_tax = model_tax(case, itemized + allowed)
  method: Method = case.force else if standard_tax <= itemized_tax { :standard } else { :itemized }
  due = if method == :standard { standard_tax } else { itemized_tax }

  var balance = due, carried = List<(Text, Int)>()
  for at, listed in case.credits {
    credit = listed else continue
    var left = credit.amount + if credit.kind == :refundable { 0 } else { credit.carried_in }
    while left > 0 and (balance > 0 or credit.kind == :refundable) {
      left -= 1
      balance -= 1
    }

    if left > 0 and credit.kind == :nonrefundable { carried.push(("{at}", left)) }
  }

  Answer { method, tax: due, balance: balance - case.paid, carried }
}

fn money_of(cents: Int) -> Money { Amount.units(cents) }
fn percent_of(percent: Int) -> Percent { Rate(percent) }

fn schedule_of(steps: Steps) -> Schedule {
  var listed = List<Bracket>(), from = 0
  for (width, percent) in steps {
    listed.push(Bracket { from: money_of(from), percent: percent_of(percent) })
    from += width
  }

  listed
}

fn inputs(case: Case) -> (Tables, Filing) {
  [wages, other, interest, dividends, gains] =
    case.income.map(cents => money_of(cents)) else panic("there are five kinds of income")
  own = case.investment.map(steps => steps.map(it => schedule_of(it)))
  var tables = Tables {
    brackets: Schedules {
      ordinary: schedule_of(case.ordinary),
      interest: own[0],
      dividends: own[1],
      gains: own[2],
    },
    standard_deduction: money_of(case.standard),
  }

  var filing = Filing {
    income: Income { wages, other, interest, dividends, gains },
    paid: money_of(case.paid),
  }

  for at, listed in case.expenses {
    expense = listed else continue
    filing.expenses["{at}"] = money_of(expense.spent)
    tables.itemized_deductions["{at}"] = Deduction {
      floor_percent: percent_of(expense.floor),
      cap: expense.cap.map(it => money_of(it)),
    }
  }

  for at, listed in case.allowances {
    allowance = listed else continue
    withdrawal = Withdrawal {
      above: money_of(allowance.above),
      percent: percent_of(allowance.percent),
    }

    tables.allowances["{at}"] = Allowance { amount: money_of(allowance.amount), withdrawal }
  }

  for at, listed in case.credits {
    credit = listed else continue
    tables.credits.push(Credit { name: "{at}", kind: credit.kind, amount: money_of(credit.amount) })
    if credit.kind != :refundable { filing.carried_in["{at}"] = money_of(credit.carried_in) }
  }

  (tables, filing)
}

test "prepare agrees with the model" (case: Case) {
  (tables, filing) = inputs(case)
  sheet = tax.prepare(tables, filing, case.force)
  settled = sheet.settlement
  expect model(case) == Answer {
    method: sheet.method,
    tax: sheet.tax.units,
    balance: settled.owed.units - settled.refund.units,
    carried: settled.carry_forward.map((name, amount) => (name, amount.units)),
  }
}
