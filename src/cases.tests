// Tables and filings for tests to draw. The amounts are a few dollars, so that they often meet at
// an edge.

import ./allowances { Allowance, Withdrawal }
import ./brackets { Bracket, Schedule }
import ./credits { Credit, Credits }
import ./deducting { Method }
import ./incomes { Income, Kind }
import ./itemizing { Deduction }
import ./losses { Loss }
import ./money { Amount, Money, Percent, Rate }
import ./stacking { Schedules }
import ../tax { Filing, Tables }

pub type Cents = Int where 0 <= it <= 300
pub type Width = Int where 1 <= it <= 200
pub type WholePercent = Int where 0 <= it <= 100
pub type FourPlaces = Int where 0 <= it <= 9_999

// Whole percentages are drawn often, since they're the ones that give ties and exact half cents.
pub data CasePercent { whole: WholePercent, places: FourPlaces? }

pub fn CasePercent.millionths(self) -> Int { min(@whole * 10_000 + (@places else 0), 1_000_000) }

// Each bracket's width and rate. The last has no end, whatever its width.
pub type Steps = [(Width, CasePercent); 4]

pub data Case {
  income: [Cents; 5],  // Wages, other, interest, dividends and gains.
  ordinary: Steps,
  investment: [Steps?; 3],
  standard: Cents,
  expenses: [CaseExpense?; 3],
  allowances: [CaseAllowance?; 2],
  exemptions: [(Kind, CaseAllowance)?; 3],  // Allowances that belong to one kind.
  credits: [CaseCredit?; 4],
  losses: [CaseLoss?; 4],
  paid: Cents,
  force: Method?,
}

pub data CaseExpense { spent: Cents, floor: CasePercent, cap: Cents? }
pub data CaseAllowance { amount: Cents, above: Cents, percent: CasePercent }
pub data CaseCredit { kind: credits.Kind, amount: Cents, carried_in: Cents }
pub data CaseLoss { against: Kind, limit: Cents?, amount: Cents?, carried_in: Cents? }

// No figure on a case's worksheet is above 1,500 units, which fits in a Money even for the largest.
pub type Unit = Int where 1 <= it <= 6_000_000_000_000_000

// A case's own size, the size of a real return, and any size at all.
pub fn sizes(unit: Unit) -> List<Unit> { [1, 10_000 + unit % 90_000, unit] }

// These aren't sorted, so that a change of order shows.
pub const names: List<Text> = ["solar", "local tax", "élève", `a "b" \c`]

fn money_of(cents: Int, unit: Unit) -> Money { Amount.units(cents * unit) }
fn percent_of(percent: CasePercent) -> Percent { Rate.units(percent.millionths()) }

fn schedule_of(steps: Steps, unit: Unit) -> Schedule {
  var listed = List<Bracket>(), from = 0
  for (width, percent) in steps {
    listed.push(Bracket { from: money_of(from, unit), percent: percent_of(percent) })
    from += width
  }

  listed
}

fn allowance_of(drawn: CaseAllowance, unit: Unit, against: Kind? = none) -> Allowance {
  withdrawal = Withdrawal { above: money_of(drawn.above, unit), percent: percent_of(drawn.percent) }
  Allowance { amount: money_of(drawn.amount, unit), withdrawal, against }
}

// Every amount is multiplied by `unit`, so those that met at an edge still do.
pub fn inputs(case: Case, unit: Unit = 1) -> (Tables, Filing) {
  [wages, other, interest, dividends, gains] =
    case.income.map(cents => money_of(cents, unit)) else panic("there are five kinds of income")
  own = case.investment.map(steps => steps.map(it => schedule_of(it, unit)))
  var tables = Tables {
    brackets: Schedules {
      ordinary: schedule_of(case.ordinary, unit),
      interest: own[0],
      dividends: own[1],
      gains: own[2],
    },
    standard_deduction: money_of(case.standard, unit),
  }

  var filing = Filing {
    income: Income { wages, other, interest, dividends, gains },
    paid: money_of(case.paid, unit),
  }

  for at, listed in case.expenses {
    expense = listed else continue
    filing.expenses[names[at]] = money_of(expense.spent, unit)
    tables.itemized_deductions[names[at]] = Deduction {
      floor_percent: percent_of(expense.floor),
      cap: expense.cap.map(it => money_of(it, unit)),
    }
  }

  // The two sorts of allowance alternate in the table.
  for at, listed in case.exemptions {
    if listed is some((kind, drawn)) {
      tables.allowances["own {names[at]}"] = allowance_of(drawn, unit, kind)
    }

    if at < case.allowances.size and case.allowances[at] is some(drawn) {
      tables.allowances[names[at]] = allowance_of(drawn, unit)
    }
  }

  for at, listed in case.credits {
    credit = listed else continue
    tables.credits.push(Credit {
      name: names[at],
      kind: credit.kind,
      amount: money_of(credit.amount, unit),
    })

    if credit.kind != :refundable {
      filing.carried_in[names[at]] = money_of(credit.carried_in, unit)
    }
  }

  for at, listed in case.losses {
    loss = listed else continue
    limit = loss.limit.map(it => money_of(it, unit))
    tables.losses.push(Loss { name: names[at], against: loss.against, limit })
    if loss.amount is some(cents) { filing.losses[names[at]] = money_of(cents, unit) }
    if loss.carried_in is some(cents) {
      filing.losses_carried_in[names[at]] = money_of(cents, unit)
    }
  }

  (tables, filing)
}
