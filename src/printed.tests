// Reads the printed worksheet back as a person would, on drawn inputs. One test checks that its
// figures are the worksheet's, and the other that they add up, from the page alone.

import ./cases { Case, Unit }
import ./money { Amount, Money, Rate }
import ../report
import ../tax { Worksheet }

// `note` is a word among the figures, such as "chosen".
data Line { label: Text, figures: List<Amount>, rate: Rate? = none, note: Text = "" }

// The lines under each heading. A heading's cells are joined by "|".
type Page = Map<Text, List<Line>>

const income = "Income|Amount|Deducted|Taxable"
const income_with_losses = "Income|Amount|Losses|After losses|Deducted|Taxable"
const losses = "Losses|Available|Against own|Against other|Given back|Carried"
const allowances = "Allowances|Full|Withdrawn|Allowed"
const allowances_with_kinds = "Allowances|Full|Withdrawn|Allowed|Against|Unused|Applied"
const expenses = "Expenses|Spent|Allowed"
const methods = "Method|Deduction|Allowances|Taxable|Tax"
const methods_with_kinds = "Method|Deduction|Allowances applied|Taxable|Tax"
const brackets = "Brackets|From|To|Amount|Rate|Tax"
const credits = "Credits|Available|Used|Unused"
const outcome = "Result|Amount"
const carried = "Carry into next year|Amount"
const carried_credits = "Credits to carry into next year|Amount"
const carried_losses = "Losses to carry into next year|Amount"

// Columns are at least two spaces apart.
fn cells(line: Str) -> List<Text> {
  line.split_text("  ").filter(cell => not cell.is_blank()).map(cell => "{cell.trim()}")
}

fn read_line(text: Str) -> Line {
  found = cells(text)
  var line = Line { label: found[0], figures: [] }
  for cell in found[1..] {
    if cell.strip_suffix("%") is some(number) {
      line.rate = Rate.read(number)
    } else if Amount.read(cell.replace(",", "")) is some(figure) {
      line.figures.push(figure)
    } else {
      line.note += cell
    }
  }

  line
}

fn read_page(text: Str) -> List<(Text, List<Line>)> {
  text.split_text("\n\n").map(section => {
    lines = section.lines()
    (cells(lines[0]).join("|"), lines[1..].map(line => read_line(line)))
  })
}

fn expected_page(sheet: Worksheet) -> List<(Text, List<Line>)> {
  used = if sheet.method == :standard { sheet.standard } else { sheet.itemized }
  settled = sheet.settlement
  has_losses = not sheet.losses.is_empty()
  has_kinds = sheet.allowances.any(line => line.against is not none)

  var income_lines = used.layers.filter(layer => layer.income != 0).map(layer => {
    income_line(
      layer.kind.name,
      layer.income,
      if has_losses { some(layer.losses) } else { none },
      layer.to - layer.from,
    )
  })

  lost = if has_losses { some(sheet.total_income - sheet.income_after_losses) } else { none }
  income_lines.push(income_line("total", sheet.total_income, lost, used.taxable))

  loss_lines = sheet.losses.map(line => {
    figures: List<Amount> = [
      line.available,
      line.against_own,
      line.against_other,
      line.given_back,
      line.carried,
    ]
    Line { label: line.name, figures }
  })

  allowance_lines = sheet.allowances.map(line => {
    figures: List<Amount> = [line.amount, line.amount - line.allowed, line.allowed]
    match (line.against, line.unused) {
      (some(kind), some(unused)) => Line {
        label: line.name,
        figures: figures + [unused, line.allowed - unused],
        note: kind.name,
      }
      _ if has_kinds => Line { label: line.name, figures: figures + [line.allowed], note: "any" }
      else => Line { label: line.name, figures }
    }
  })

  expense_lines =
    sheet.expenses.map(line => Line { label: line.name, figures: [line.spent, line.allowed] })

  applied = sheet.total_allowances - sheet.allowances.filter_map(line => line.unused).sum()
  mark = if sheet.is_forced { "forced" } else { "chosen" }
  method_lines = [("standard", sheet.standard), ("itemized", sheet.itemized)].map(
    ((label, tried)) => {
      figures: List<Amount> = [tried.deduction, applied, tried.taxable, tried.tax]
      Line { label, figures, note: if label == sheet.method.name { mark } else { "" } }
    }
  )

  bracket_lines = used.layers.flat_map(layer => layer.slices.map(slice => {
    figures: List<Amount> = [slice.from, slice.to, slice.to - slice.from, slice.tax]
    Line { label: layer.kind.name, figures, rate: slice.percent }
  }))

  credit_lines = sheet.credits.map(line => {
    note = match line.kind {
      _ if line.unused == 0 => ""
      :refundable => "paid out"
      :nonrefundable => "carried"
      :expiring => "expired"
    }

    Line { label: line.name, figures: [line.available, line.used, line.unused], note }
  })

  outcome_lines: List<Line> = [
    single("tax", sheet.tax),
    single("credits used", sheet.credits.sum(line => line.used)),
    single("credits paid out", settled.credits_paid_out),
    single("already paid", settled.paid),
    if settled.refund == 0 {
      single("owed", settled.owed)
    } else {
      single("refund", settled.refund)
    },
  ]

  sections: List<(Text, List<Line>)> = [
    (if has_losses { income_with_losses } else { income }, income_lines),
    (losses, loss_lines),
    (if has_kinds { allowances_with_kinds } else { allowances }, allowance_lines),
    (expenses, expense_lines),
    (if has_kinds { methods_with_kinds } else { methods }, method_lines),
    (brackets, bracket_lines),
    (credits, credit_lines),
    (outcome, outcome_lines),
    (
      if has_losses { carried_credits } else { carried },
      settled.carry_forward.map((name, amount) => single(name, amount)),
    ),
    (carried_losses, settled.loss_carry_forward.map((name, amount) => single(name, amount))),
  ]
  sections.filter(((_, lines)) => not lines.is_empty())
}

fn income_line(label: Str, amount: Amount, losses_taken: Amount?, taxable: Amount) -> Line {
  lost = losses_taken else return Line { label, figures: [amount, amount - taxable, taxable] }
  Line { label, figures: [amount, lost, amount - lost, amount - lost - taxable, taxable] }
}

fn single(label: Str, figure: Amount) -> Line { Line { label, figures: [figure] } }

test "the printed figures are the worksheet's" (case: Case, unit: Unit) {
  for size in cases.sizes(unit) {
    (tables, filing) = cases.inputs(case, size)
    sheet = tax.prepare(tables, filing, case.force)
    expect read_page(report.text(sheet)) == expected_page(sheet)
  }
}

fn lines_under(page: Page, heading: Str) -> List<Line> { page.get(heading) else [] }

fn column_total(lines: [Line], column: Int) -> Amount { lines.sum(line => line.figures[column]) }

fn line_named(lines: [Line], label: Str) -> Line {
  lines.first_where(line => line.label == label) else panic("no line is labeled {label}")
}

fn allowances_on(page: Page) -> List<Line> {
  page.get(allowances_with_kinds) else lines_under(page, allowances)
}

fn methods_on(page: Page) -> List<Line> {
  lines_under(page, if page.has(allowances_with_kinds) { methods_with_kinds } else { methods })
}

// An allowance's last figure is what's applied, with or without the columns about kinds.
fn total_applied(lines: [Line]) -> Amount { lines.sum(line => line.figures[line.figures.size - 1]) }

// The line of the method that's marked as chosen or forced.
fn marked_method(page: Page) -> Line {
  marked = methods_on(page).filter(line => line.note != "")
  expect marked.size == 1
  marked[0]
}

// The income's last three columns: what losses leave, what's deducted and what's taxable.
fn income_to_tax(page: Page) -> List<Line> {
  lines = page.get(income_with_losses) else return lines_under(page, income)
  lines.map(line => Line { ..line, figures: copy line.figures[2..] })
}

fn expect_losses_add_up(page: Page) {
  listed = lines_under(page, losses)
  for line in listed {
    [available, own, other, given_back, left] = line.figures else panic("a loss has five figures")
    expect available - own - other + given_back == left
  }

  expect lines_under(page, carried_losses)
    == listed.filter(line => line.figures[4] > 0).map(line => single(line.label, line.figures[4]))

  expect page.has(income_with_losses) == page.has(losses)
  lines = page.get(income_with_losses) else return
  total = line_named(lines, "total")
  kinds = lines.filter(line => line.label != "total")
  for column in 0..2 { expect column_total(kinds, column) == total.figures[column] }
  for line in lines { expect line.figures[0] == line.figures[1] + line.figures[2] }
  expect total.figures[1] == column_total(listed, 1) + column_total(listed, 2)

  method = marked_method(page)
  given_back = column_total(listed, 3)
  excess = max(method.figures[1] - total.figures[2] + method.figures[0], 0)
  if method.figures[2] > 0 { expect given_back == 0 }

  // The page has no rates of withdrawal and no floors, so with those it only gives a bound.
  if allowances_on(page).is_empty() and (method.label == "standard" or not page.has(expenses)) {
    expect given_back == min(excess, column_total(listed, 2))
  } else {
    unused = column_total(allowances_on(page), 2) - total_applied(allowances_on(page))
    expect given_back <= min(excess + unused, column_total(listed, 2))
  }
}

fn expect_income_adds_up(page: Page) {
  total = line_named(income_to_tax(page), "total")
  kinds = income_to_tax(page).filter(line => line.label != "total")
  for column in 0..3 { expect column_total(kinds, column) == total.figures[column] }

  for line in income_to_tax(page) + allowances_on(page) + lines_under(page, credits) {
    expect line.figures[0] == line.figures[1] + line.figures[2]
  }

  tried = methods_on(page)
  expect line_named(tried, "itemized").figures[0] == column_total(lines_under(page, expenses), 1)
  for line in tried {
    expect line.figures[1] == total_applied(allowances_on(page))
    expect line.figures[2] == max(total.figures[0] - line.figures[0] - line.figures[1], 0)
  }

  expect marked_method(page).figures[2] == total.figures[2]
}

// Each kind's "Deducted" is what its own allowances took, and then its share of the rest.
fn expect_allowances_add_up(page: Page) {
  listed = lines_under(page, allowances_with_kinds)
  for line in listed { expect line.figures[2] == line.figures[3..].sum() }

  method = marked_method(page)
  own_in_all = total_applied(listed.filter(line => line.note != "any"))
  var rest = method.figures[1] - own_in_all + method.figures[0]
  for kind in income_to_tax(page).filter(line => line.label != "total") {
    own = total_applied(listed.filter(line => line.note == kind.label))
    expect own <= kind.figures[0]

    share = min(rest, kind.figures[0] - own)
    expect kind.figures[1] == own + share
    rest -= share
  }
}

fn expect_brackets_add_up(page: Page) {
  slices = lines_under(page, brackets)
  var reached: Amount = 0
  for line in slices {
    expect line.figures[0] == reached
    reached += line.figures[2]
    expect line.figures[1] == reached

    rate = line.rate else panic("a bracket's line has no rate")
    expect line.figures[2].mul_div(rate.units, 1_000_000, :half_up) == line.figures[3]
  }

  for kind in income_to_tax(page) {
    own = slices.filter(line => kind.label == "total" or line.label == kind.label)
    expect column_total(own, 2) == kind.figures[2]
  }

  expect column_total(slices, 3) == marked_method(page).figures[3]
}

fn expect_outcome_adds_up(page: Page) {
  [due, used, paid_out, paid, last] =
    lines_under(page, outcome) else panic("a result has five lines")
  listed = lines_under(page, credits)
  expect due.figures[0] == marked_method(page).figures[3]
  expect used.figures[0] == column_total(listed, 1)
  expect paid_out.figures[0] == column_total(listed.filter(line => line.note == "paid out"), 2)

  balance = due.figures[0] - used.figures[0] - paid_out.figures[0] - paid.figures[0]
  expect last == single(if balance < 0 { "refund" } else { "owed" }, balance.abs())
  expect lines_under(page, if page.has(losses) { carried_credits } else { carried })
    == listed
      .filter(line => line.note == "carried")
      .map(line => single(line.label, line.figures[2]))
}

test "the printed figures add up" (case: Case, unit: Unit) {
  for size in cases.sizes(unit) {
    (tables, filing) = cases.inputs(case, size)
    page = Map.of_pairs(read_page(report.text(tax.prepare(tables, filing, case.force))))
    expect_losses_add_up(page)
    expect_income_adds_up(page)
    expect_allowances_add_up(page)
    expect_brackets_add_up(page)
    expect_outcome_adds_up(page)
  }
}
