// Compares `prepare` with a slow model that handles one cent at a time, and calls none of the
// library's functions.

import ./cases { Case, CasePercent, Steps }
import ./methods { Method }
import ../tax

data Answer { method: Method, tax: Int, balance: Int, carried: List<(Text, Int)> }

fn rounded(cents: Int, percent: CasePercent) -> Int {
  (cents * percent.millionths() + 500_000) / 1_000_000
}

fn bracket_of(steps: Steps, position: Int) -> Int {
  var end = 0
  for at, (width, _) in steps {
    end += width
    if position < end { return at }
  }

  steps.size - 1
}

fn model_tax(case: Case, deducted: Int) -> Int {
  var to_deduct = deducted, position = 0, total = 0
  for kind, cents in case.income {
    steps = if kind < 2 { case.ordinary } else { case.investment[kind - 2] else case.ordinary }
    var in_bracket = [0; 4]
    for _ in 0..cents {
      if to_deduct > 0 {
        to_deduct -= 1
      } else {
        in_bracket[bracket_of(steps, position)] += 1
        position += 1
      }
    }

    for at, (_, percent) in steps { total += rounded(in_bracket[at], percent) }
  }

  total
}

fn model(case: Case) -> Answer {
  income = case.income.sum()
  allowed = case.allowances.filter_map(it => it).sum(allowance => {
    max(0, allowance.amount - rounded(max(0, income - allowance.above), allowance.percent))
  })

  itemized = case.expenses.filter_map(it => it).sum(expense => {
    min(max(0, expense.spent - rounded(income, expense.floor)), expense.cap else expense.spent)
  })

  standard_tax = model_tax(case, case.standard + allowed)
  itemized_tax = model_tax(case, itemized + allowed)
  method: Method = case.force else if standard_tax <= itemized_tax { :standard } else { :itemized }
  due = if method == :standard { standard_tax } else { itemized_tax }

  var balance = due, carried = List<(Text, Int)>()
  for at, listed in case.credits {
    credit = listed else continue
    var left = credit.amount + if credit.kind == :refundable { 0 } else { credit.carried_in }
    while left > 0 and (balance > 0 or credit.kind == :refundable) {
      left -= 1
      balance -= 1
    }

    if left > 0 and credit.kind == :nonrefundable { carried.push((cases.names[at], left)) }
  }

  Answer { method, tax: due, balance: balance - case.paid, carried }
}

test "prepare agrees with the model" (case: Case) {
  (tables, filing) = cases.inputs(case)
  sheet = tax.prepare(tables, filing, case.force)
  settled = sheet.settlement
  expect model(case) == Answer {
    method: sheet.method,
    tax: sheet.tax.units,
    balance: settled.owed.units - settled.refund.units,
    carried: settled.carry_forward.map((name, amount) => (name, amount.units)),
  }
}
