// Compares `prepare` with a slow model that handles one cent at a time, and calls none of the
// library's functions.

import ./cases { Case, CaseAllowance, CasePercent, Steps }
import ./deducting { Method }
import ../tax

data Answer {
  method: Method,
  tax: Int,
  balance: Int,
  carried: List<(Text, Int)>,
  losses_carried: List<(Text, Int)>,
  expired: List<Int>,  // Of each allowance that belongs to one kind.
}

// The cents that are left of each kind of income and of each loss. `takings` has the positions of
// the loss and the kind for each cent that was taken under the second rule, in the order of taking.
data Netted { income: [Int; 5], unused: [Int; 4], takings: List<(Int, Int)> }

fn rounded(cents: Int, percent: CasePercent) -> Int {
  (cents * percent.millionths() + 500_000) / 1_000_000
}

fn allowed_at(income: Int, allowance: CaseAllowance) -> Int {
  max(0, allowance.amount - rounded(max(0, income - allowance.above), allowance.percent))
}

fn bracket_of(steps: Steps, position: Int) -> Int {
  var end = 0
  for at, (width, _) in steps {
    end += width
    if position < end { return at }
  }

  steps.size - 1
}

fn net(case: Case) -> Netted {
  var income = [0; 5], unused = [0; 4], takings = List<(Int, Int)>()
  for kind, cents in case.income { income[kind] = cents }
  for at, listed in case.losses {
    loss = listed else continue
    unused[at] = (loss.amount else 0) + (loss.carried_in else 0)
    while unused[at] > 0 and income[Int(loss.against)] > 0 {
      unused[at] -= 1
      income[Int(loss.against)] -= 1
    }
  }

  for at, listed in case.losses {
    loss = listed else continue
    var taken = 0
    while unused[at] > 0 and loss.limit != taken {
      lowest = income.find_where(cents => cents > 0) else break
      income[lowest] -= 1
      unused[at] -= 1
      taken += 1
      takings.push((at, lowest))
    }
  }

  Netted { income, unused, takings }
}

// What's left of each kind after its own allowances, and the part of each of those that expires.
fn exempted(case: Case, income: [Int; 5]) -> ([Int; 5], List<Int>) {
  var rest = income, expired = List<Int>()
  for listed in case.exemptions {
    (kind, allowance) = listed else continue
    var left = allowed_at(income.sum(), allowance)
    while left > 0 and rest[Int(kind)] > 0 {
      left -= 1
      rest[Int(kind)] -= 1
    }

    expired.push(left)
  }

  (rest, expired)
}

// The method's deduction and the allowances that have no kind.
fn deducted_at(case: Case, method: Method, income: Int) -> Int {
  allowed = case.allowances.filter_map(it => it).sum(allowance => allowed_at(income, allowance))
  itemized = case.expenses.filter_map(it => it).sum(expense => {
    min(max(0, expense.spent - rounded(income, expense.floor)), expense.cap else expense.spent)
  })

  allowed + if method == :standard { case.standard } else { itemized }
}

// Undoes all of the second rule's takings, latest first, and returns what was left of each loss the
// last time that nothing was taxable.
fn losses_left(case: Case, method: Method, take netted: Netted) -> [Int; 4] {
  var best = netted.unused
  while netted.takings.pop() is some((taker, kind)) {
    netted.unused[taker] += 1
    netted.income[kind] += 1
    (rest, _) = exempted(case, netted.income)
    if rest.sum() <= deducted_at(case, method, netted.income.sum()) { best = netted.unused }
  }

  best
}

fn model_tax(case: Case, income: [Int], deducted: Int) -> Int {
  var to_deduct = deducted, position = 0, total = 0
  for kind, cents in income {
    steps = if kind < 2 { case.ordinary } else { case.investment[kind - 2] else case.ordinary }
    var in_bracket = [0; 4]
    for _ in 0..cents {
      if to_deduct > 0 {
        to_deduct -= 1
      } else {
        in_bracket[bracket_of(steps, position)] += 1
        position += 1
      }
    }

    for at, (_, percent) in steps { total += rounded(in_bracket[at], percent) }
  }

  total
}

fn model(case: Case) -> Answer {
  netted = net(case)
  (rest, expired) = exempted(case, netted.income)
  standard_tax = model_tax(case, rest, deducted_at(case, :standard, netted.income.sum()))
  itemized_tax = model_tax(case, rest, deducted_at(case, :itemized, netted.income.sum()))
  standard_left = losses_left(case, :standard, netted)
  itemized_left = losses_left(case, :itemized, netted)
  is_standard_best = (standard_tax, -standard_left.sum()) <= (itemized_tax, -itemized_left.sum())
  method: Method = case.force else if is_standard_best { :standard } else { :itemized }
  due = if method == :standard { standard_tax } else { itemized_tax }

  var balance = due, carried = List<(Text, Int)>()
  for at, listed in case.credits {
    credit = listed else continue
    var left = credit.amount + if credit.kind == :refundable { 0 } else { credit.carried_in }
    while left > 0 and (balance > 0 or credit.kind == :refundable) {
      left -= 1
      balance -= 1
    }

    if left > 0 and credit.kind == :nonrefundable { carried.push((cases.names[at], left)) }
  }

  var losses_carried = List<(Text, Int)>()
  for at, left in if method == :standard { standard_left } else { itemized_left } {
    if left > 0 { losses_carried.push((cases.names[at], left)) }
  }

  Answer { method, tax: due, balance: balance - case.paid, carried, losses_carried, expired }
}

test "prepare agrees with the model" (case: Case) {
  (tables, filing) = cases.inputs(case)
  sheet = tax.prepare(tables, filing, case.force)
  settled = sheet.settlement
  expect model(case) == Answer {
    method: sheet.method,
    tax: sheet.tax.units,
    balance: settled.owed.units - settled.refund.units,
    carried: settled.carry_forward.map((name, amount) => (name, amount.units)),
    losses_carried: settled.loss_carry_forward.map((name, amount) => (name, amount.units)),
    expired: sheet.allowances.filter_map(line => line.unused?.units),
  }
}
