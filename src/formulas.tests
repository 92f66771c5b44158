// Compares every field of a worksheet with a model that calls none of the library's functions. It
// uses formulas where model.tests counts cents, so it can take amounts of any size.

import ./allowances { AllowanceLine }
import ./brackets { Bracket, Slice }
import ./cases { Case, Unit }
import ./credits { CreditLine }
import ./deducting { Method }
import ./incomes { Kind }
import ./itemizing { ExpenseLine }
import ./losses { LossLine }
import ./methods { Assessment }
import ./money { Amount, Money, Percent }
import ./settling { Settlement }
import ./stacking { Layer }
import ../tax { Filing, Tables, Worksheet }

fn part(amount: Amount, percent: Percent) -> Money {
  Amount.units(Int((i128(amount.units) * i128(percent.units) + 500_000) / 1_000_000))
}

fn positive(amount: Amount) -> Money { max(amount, 0) }

// Where each bracket overlaps the span.
fn slices(schedule: [Bracket], bottom: Money, top: Money) -> List<Slice> {
  var found = List<Slice>()
  for at, bracket in schedule {
    from = max(bracket.from, bottom)
    to = min(schedule.get(at + 1)?.from else top, top)
    if from < to {
      found.push(Slice {
        from,
        to,
        percent: bracket.percent,
        tax: part(to - from, bracket.percent),
      })
    }
  }

  found
}

// Each loss's line before any giving back, and what's left of each kind, from the bottom up.
// With `at_most`, the losses stop once they've taken that much from other kinds.
fn netted(tables: Tables, filing: Filing, at_most: Money? = none) -> (List<LossLine>, List<Money>) {
  income = filing.income
  var left: List<Money> = [
    income.wages,
    income.other,
    income.interest,
    income.dividends,
    income.gains,
  ]
  var rests = List<(Money, Money)>()
  for loss in tables.losses {
    available =
      (filing.losses.get(loss.name) else 0) + (filing.losses_carried_in.get(loss.name) else 0)
    own = left[Int(loss.against)]
    left[Int(loss.against)] = positive(own - available)
    rests.push((available, positive(available - own)))
  }

  var lines = List<LossLine>()
  for at, (available, rest) in rests {
    var against_other: Money = 0, wanted = min(rest, tables.losses[at].limit else rest)
    if at_most is some(most) {
      wanted = min(wanted, most - lines.sum(line => line.against_other))
    }

    for kind, edit amount in left {
      if kind == Int(tables.losses[at].against) { continue }
      taken = min(amount, wanted - against_other)
      amount -= taken
      against_other += taken
    }

    lines.push(LossLine {
      name: tables.losses[at].name,
      available,
      against_own: available - rest,
      against_other,
      given_back: 0,
      carried: rest - against_other,
    })
  }

  (lines, left)
}

// Each loss gets what those after it leave of the total.
fn with_given_back(lines: [LossLine], total: Money) -> List<LossLine> {
  List.filled_by(lines.size, at => {
    line = lines[at]
    later = lines[at + 1..].sum(each => each.against_other)
    given_back = min(line.against_other, positive(total - later))
    LossLine { ..line, given_back, carried: line.carried + given_back }
  })
}

fn carried_in_all(lines: [LossLine]) -> i128 { lines.sum(line => i128(line.carried.units)) }

// Each allowance's line, and what those with `against` leave of each kind.
fn exempted(tables: Tables, after_losses: [Money]) -> (List<AllowanceLine>, List<Money>) {
  income = after_losses.sum()
  var lines = List<AllowanceLine>(), left = copy after_losses
  for name, allowance in tables.allowances {
    withdrawn = allowance.withdrawal.map(rule => part(positive(income - rule.above), rule.percent))
    allowed = positive(allowance.amount - (withdrawn else 0))
    against = allowance.against
    unused = against.map(kind => positive(allowed - left[Int(kind)]))
    if against is some(kind) { left[Int(kind)] = positive(left[Int(kind)] - allowed) }
    lines.push(AllowanceLine { name, amount: allowance.amount, allowed, against, unused })
  }

  (lines, left)
}

fn expense_lines(tables: Tables, filing: Filing, income: Money) -> List<ExpenseLine> {
  filing.expenses.map((name, spent) => {
    rule = tables.itemized_deductions.get(name) else panic("every drawn expense has a rule")
    over_floor = positive(spent - part(income, rule.floor_percent))
    ExpenseLine { name, spent, allowed: min(over_floor, rule.cap else spent) }
  })
}

// The most that the losses could have left untaken with nothing taxable, found a bit at a time.
fn not_needed(tables: Tables, filing: Filing, method: Method) -> Money {
  taken = netted(tables, filing).0.sum(line => line.against_other)
  var found: Money = 0
  for bit in reverse 0..63 {
    step = Amount.units(1 << bit)
    if step > taken - found { continue }
    (_, by_kind) = netted(tables, filing, at_most: taken - found - step)
    (lines, left) = exempted(tables, by_kind)
    allowed = lines.filter(line => line.against is none).sum(line => line.allowed)
    itemized = expense_lines(tables, filing, by_kind.sum()).sum(line => line.allowed)
    deduction = if method == :standard { tables.standard_deduction } else { itemized }
    if left.sum() <= deduction + allowed { found += step }
  }

  found
}

fn assessment(
  tables: Tables,
  filing: Filing,
  after_losses: [Money],
  left: [Money],
  deduction: Money,
  allowed: Money,
) -> Assessment {
  ordinary = tables.brackets.ordinary
  stack = [
    (Kind.wages, filing.income.wages, ordinary),
    (Kind.other, filing.income.other, ordinary),
    (Kind.interest, filing.income.interest, tables.brackets.interest else ordinary),
    (Kind.dividends, filing.income.dividends, tables.brackets.dividends else ordinary),
    (Kind.gains, filing.income.gains, tables.brackets.gains else ordinary),
  ]

  var layers = List<Layer>(), to_deduct = deduction + allowed, top: Money = 0
  for at, (kind, income, schedule) in stack {
    deducted = min(left[at], to_deduct)
    to_deduct -= deducted
    from = top
    top += left[at] - deducted
    layers.push(Layer {
      kind,
      income,
      losses: income - after_losses[at],
      from,
      to: top,
      slices: slices(schedule, from, top),
    })
  }

  due = layers.flat_map(layer => layer.slices).sum(slice => slice.tax)
  Assessment { deduction, taxable: top, layers, tax: due }
}

fn credited(
  tables: Tables,
  filing: Filing,
  due: Money,
  loss_lines: [LossLine],
) -> (List<CreditLine>, Settlement) {
  var lines = List<CreditLine>(), carry_forward = Map<Text, Money>()
  var left = due, paid_out: Money = 0
  for credit in tables.credits {
    available = credit.amount + (filing.carried_in.get(credit.name) else 0)
    unused = positive(available - left)
    used = available - unused
    left -= used
    lines.push(CreditLine { name: credit.name, kind: credit.kind, available, used, unused })
    if credit.kind == :refundable { paid_out += unused }
    if credit.kind == :nonrefundable and unused > 0 { carry_forward[credit.name] = unused }
  }

  settlement = Settlement {
    tax_after_credits: left,
    credits_paid_out: paid_out,
    paid: filing.paid,
    owed: positive(left - paid_out - filing.paid),
    refund: positive(paid_out + filing.paid - left),
    carry_forward,
    loss_carry_forward: Map.of(
      loss_lines.filter(line => line.carried != 0),
      line => (line.name, line.carried),
    ),
  }

  (lines, settlement)
}

fn model(tables: Tables, filing: Filing, force: Method?) -> Worksheet {
  income = filing.income
  total_income = income.wages + income.other + income.interest + income.dividends + income.gains
  (netted_lines, by_kind) = netted(tables, filing)
  after_losses = by_kind.sum()
  (allowance_lines, left) = exempted(tables, by_kind)
  expenses = expense_lines(tables, filing, after_losses)
  allowed = allowance_lines.filter(line => line.against is none).sum(line => line.allowed)
  standard = assessment(tables, filing, by_kind, left, tables.standard_deduction, allowed)
  itemized = assessment(tables, filing, by_kind, left, expenses.sum(line => line.allowed), allowed)
  standard_lines = with_given_back(netted_lines, not_needed(tables, filing, :standard))
  itemized_lines = with_given_back(netted_lines, not_needed(tables, filing, :itemized))
  is_standard_best =
    (standard.tax, carried_in_all(itemized_lines)) <= (itemized.tax, carried_in_all(standard_lines))
  method: Method = force else if is_standard_best { :standard } else { :itemized }
  loss_lines = if method == :standard { standard_lines } else { itemized_lines }
  due = if method == :standard { standard.tax } else { itemized.tax }
  (credit_lines, settlement) = credited(tables, filing, due, loss_lines)
  Worksheet {
    total_income,
    losses: loss_lines,
    income_after_losses: after_losses,
    allowances: allowance_lines,
    total_allowances: allowance_lines.sum(line => line.allowed),
    expenses,
    standard,
    itemized,
    method,
    is_forced: force is not none,
    tax: due,
    credits: credit_lines,
    settlement,
  }
}

test "the whole worksheet agrees with the formulas, at any size" (case: Case, unit: Unit) {
  for size in cases.sizes(unit) {
    (tables, filing) = cases.inputs(case, size)
    expect tax.prepare(tables, filing, case.force) == model(tables, filing, case.force)
  }
}
