// Compares every field of a worksheet with a model that calls none of the library's functions. It
// uses formulas where model.tests counts cents, so it can take amounts of any size.

import ./allowances { AllowanceLine }
import ./brackets { Bracket, Slice }
import ./cases { Case, Unit }
import ./credits { CreditLine }
import ./itemizing { ExpenseLine }
import ./methods { Assessment, Method }
import ./money { Amount, Money, Percent }
import ./settling { Settlement }
import ./stacking { Kind, Layer }
import ../tax { Filing, Tables, Worksheet }

fn part(amount: Amount, percent: Percent) -> Money {
  Amount.units(Int((i128(amount.units) * i128(percent.units) + 500_000) / 1_000_000))
}

fn positive(amount: Amount) -> Money { max(amount, 0) }

// Where each bracket overlaps the span.
fn slices(schedule: [Bracket], bottom: Money, top: Money) -> List<Slice> {
  var found = List<Slice>()
  for at, bracket in schedule {
    from = max(bracket.from, bottom)
    to = min(schedule.get(at + 1)?.from else top, top)
    if from < to {
      found.push(Slice {
        from,
        to,
        percent: bracket.percent,
        tax: part(to - from, bracket.percent),
      })
    }
  }

  found
}

fn assessment(tables: Tables, filing: Filing, deduction: Money, allowed: Money) -> Assessment {
  ordinary = tables.brackets.ordinary
  stack = [
    (Kind.wages, filing.income.wages, ordinary),
    (Kind.other, filing.income.other, ordinary),
    (Kind.interest, filing.income.interest, tables.brackets.interest else ordinary),
    (Kind.dividends, filing.income.dividends, tables.brackets.dividends else ordinary),
    (Kind.gains, filing.income.gains, tables.brackets.gains else ordinary),
  ]

  var layers = List<Layer>(), to_deduct = deduction + allowed, top: Money = 0
  for (kind, income, schedule) in stack {
    deducted = min(income, to_deduct)
    to_deduct -= deducted
    from = top
    top += income - deducted
    layers.push(Layer { kind, income, from, to: top, slices: slices(schedule, from, top) })
  }

  due = layers.flat_map(layer => layer.slices).sum(slice => slice.tax)
  Assessment { deduction, taxable: top, layers, tax: due }
}

fn credited(tables: Tables, filing: Filing, due: Money) -> (List<CreditLine>, Settlement) {
  var lines = List<CreditLine>(), carry_forward = Map<Text, Money>()
  var left = due, paid_out: Money = 0
  for credit in tables.credits {
    available = credit.amount + (filing.carried_in.get(credit.name) else 0)
    unused = positive(available - left)
    used = available - unused
    left -= used
    lines.push(CreditLine { name: credit.name, kind: credit.kind, available, used, unused })
    if credit.kind == :refundable { paid_out += unused }
    if credit.kind == :nonrefundable and unused > 0 { carry_forward[credit.name] = unused }
  }

  settlement = Settlement {
    tax_after_credits: left,
    credits_paid_out: paid_out,
    paid: filing.paid,
    owed: positive(left - paid_out - filing.paid),
    refund: positive(paid_out + filing.paid - left),
    carry_forward,
  }

  (lines, settlement)
}

fn model(tables: Tables, filing: Filing, force: Method?) -> Worksheet {
  income = filing.income
  total_income = income.wages + income.other + income.interest + income.dividends + income.gains
  allowance_lines = tables.allowances.map((name, allowance) => {
    withdrawn =
      allowance.withdrawal.map(rule => part(positive(total_income - rule.above), rule.percent))
    AllowanceLine {
      name,
      amount: allowance.amount,
      allowed: positive(allowance.amount - (withdrawn else 0)),
    }
  })

  expenses = filing.expenses.map((name, spent) => {
    rule = tables.itemized_deductions.get(name) else panic("every drawn expense has a rule")
    over_floor = positive(spent - part(total_income, rule.floor_percent))
    ExpenseLine { name, spent, allowed: min(over_floor, rule.cap else spent) }
  })

  allowed = allowance_lines.sum(line => line.allowed)
  standard = assessment(tables, filing, tables.standard_deduction, allowed)
  itemized = assessment(tables, filing, expenses.sum(line => line.allowed), allowed)
  method: Method = force else if standard.tax <= itemized.tax { :standard } else { :itemized }
  due = if method == :standard { standard.tax } else { itemized.tax }
  (credit_lines, settlement) = credited(tables, filing, due)
  Worksheet {
    total_income,
    losses: [],
    income_after_losses: total_income,
    allowances: allowance_lines,
    total_allowances: allowed,
    expenses,
    standard,
    itemized,
    method,
    is_forced: force is not none,
    tax: due,
    credits: credit_lines,
    settlement,
  }
}

test "the whole worksheet agrees with the formulas, at any size" (case: Case, unit: Unit) {
  for size in cases.sizes(unit) {
    (tables, filing) = cases.inputs(case, size)
    expect tax.prepare(tables, filing, case.force) == model(tables, filing, case.force)
  }
}
