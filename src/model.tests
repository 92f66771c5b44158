// Compares `prepare` with a slow model that handles one cent at a time, and calls none of the
// library's functions.

import ./cases { Case, CaseAllowance, CasePercent, Steps }
import ./methods { Method }
import ../tax

data Answer {
  method: Method,
  tax: Int,
  balance: Int,
  carried: List<(Text, Int)>,
  losses_carried: List<(Text, Int)>,
  expired: List<Int>,  // Of each allowance that belongs to one kind.
}

// The cents that are left of each kind of income and of each loss. `takers` has the position of the
// loss that took each cent under the second rule, in the order that they were taken.
data Netted { income: [Int; 5], unused: [Int; 4], takers: List<Int> }

fn rounded(cents: Int, percent: CasePercent) -> Int {
  (cents * percent.millionths() + 500_000) / 1_000_000
}

fn allowed_at(income: Int, allowance: CaseAllowance) -> Int {
  max(0, allowance.amount - rounded(max(0, income - allowance.above), allowance.percent))
}

fn bracket_of(steps: Steps, position: Int) -> Int {
  var end = 0
  for at, (width, _) in steps {
    end += width
    if position < end { return at }
  }

  steps.size - 1
}

fn net(case: Case) -> Netted {
  var income = [0; 5], unused = [0; 4], takers = List<Int>()
  for kind, cents in case.income { income[kind] = cents }
  for at, listed in case.losses {
    loss = listed else continue
    unused[at] = (loss.amount else 0) + (loss.carried_in else 0)
    while unused[at] > 0 and income[Int(loss.against)] > 0 {
      unused[at] -= 1
      income[Int(loss.against)] -= 1
    }
  }

  for at, listed in case.losses {
    loss = listed else continue
    var taken = 0
    while unused[at] > 0 and loss.limit != taken {
      lowest = income.find_where(cents => cents > 0) else break
      income[lowest] -= 1
      unused[at] -= 1
      taken += 1
      takers.push(at)
    }
  }

  Netted { income, unused, takers }
}

// Each cent that's deducted beyond the income undoes the latest of the second rule's takings.
fn losses_left(take netted: Netted, deducted: Int) -> [Int; 4] {
  for _ in netted.income.sum()..deducted {
    taker = netted.takers.pop() else break
    netted.unused[taker] += 1
  }

  netted.unused
}

fn model_tax(case: Case, income: [Int], deducted: Int) -> Int {
  var to_deduct = deducted, position = 0, total = 0
  for kind, cents in income {
    steps = if kind < 2 { case.ordinary } else { case.investment[kind - 2] else case.ordinary }
    var in_bracket = [0; 4]
    for _ in 0..cents {
      if to_deduct > 0 {
        to_deduct -= 1
      } else {
        in_bracket[bracket_of(steps, position)] += 1
        position += 1
      }
    }

    for at, (_, percent) in steps { total += rounded(in_bracket[at], percent) }
  }

  total
}

fn model(case: Case) -> Answer {
  var netted = net(case), expired = List<Int>()
  income = netted.income.sum()
  for listed in case.exemptions {
    (kind, allowance) = listed else continue
    var left = allowed_at(income, allowance)
    while left > 0 and netted.income[Int(kind)] > 0 {
      left -= 1
      netted.income[Int(kind)] -= 1
    }

    expired.push(left)
  }

  allowed = case.allowances.filter_map(it => it).sum(allowance => allowed_at(income, allowance))

  itemized = case.expenses.filter_map(it => it).sum(expense => {
    min(max(0, expense.spent - rounded(income, expense.floor)), expense.cap else expense.spent)
  })

  standard_tax = model_tax(case, netted.income, case.standard + allowed)
  itemized_tax = model_tax(case, netted.income, itemized + allowed)
  standard_left = losses_left(netted, case.standard + allowed)
  itemized_left = losses_left(netted, itemized + allowed)
  is_standard_best = (standard_tax, -standard_left.sum()) <= (itemized_tax, -itemized_left.sum())
  method: Method = case.force else if is_standard_best { :standard } else { :itemized }
  due = if method == :standard { standard_tax } else { itemized_tax }

  var balance = due, carried = List<(Text, Int)>()
  for at, listed in case.credits {
    credit = listed else continue
    var left = credit.amount + if credit.kind == :refundable { 0 } else { credit.carried_in }
    while left > 0 and (balance > 0 or credit.kind == :refundable) {
      left -= 1
      balance -= 1
    }

    if left > 0 and credit.kind == :nonrefundable { carried.push((cases.names[at], left)) }
  }

  var losses_carried = List<(Text, Int)>()
  for at, left in if method == :standard { standard_left } else { itemized_left } {
    if left > 0 { losses_carried.push((cases.names[at], left)) }
  }

  Answer { method, tax: due, balance: balance - case.paid, carried, losses_carried, expired }
}

test "prepare agrees with the model" (case: Case) {
  (tables, filing) = cases.inputs(case)
  sheet = tax.prepare(tables, filing, case.force)
  settled = sheet.settlement
  expect model(case) == Answer {
    method: sheet.method,
    tax: sheet.tax.units,
    balance: settled.owed.units - settled.refund.units,
    carried: settled.carry_forward.map((name, amount) => (name, amount.units)),
    losses_carried: settled.loss_carry_forward.map((name, amount) => (name, amount.units)),
    expired: sheet.allowances.filter_map(line => line.unused?.units),
  }
}
