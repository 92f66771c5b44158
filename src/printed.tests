// Reads the printed worksheet back as a person would, on drawn inputs. One test checks that its
// figures are the worksheet's, and the other that they add up, from the page alone.

import ./cases { Case, Unit }
import ./money { Amount, Money, Rate }
import ../report
import ../tax { Assessment, Worksheet }

// `figures` go by the headings of their columns. `note` is a word among them, such as "chosen".
data Line { label: Text, figures: Map<Text, Amount>, rate: Rate? = none, note: Text = "" }

fn line_of(label: Str, figures: [(Text, Amount)], note: Str = "") -> Line {
  Line { label, figures: Map.of(figures, pair => pair), note }
}

fn Line.under(self, heading: Str) -> Amount {
  @figures.get(heading) else panic("{@label} has no figure under {heading}")
}

// The lines under each heading. A heading's cells are joined by "|".
type Page = Map<Text, List<Line>>

const income = "Income|Amount|Deducted|Taxable"
const income_with_losses = "Income|Amount|Losses|After losses|Deducted|Taxable"
const losses = "Losses|Available|Against own|Against other|Given back|Carried"
const allowances = "Allowances|Full|Withdrawn|Allowed"
const allowances_with_kinds = "Allowances|Full|Withdrawn|Allowed|Against|Unused|Applied"
const expenses = "Expenses|Spent|Allowed"
const methods = "Method|Deduction|Allowances|Taxable|Tax"
const methods_with_kinds = "Method|Deduction|Allowances applied|Taxable|Tax"
const brackets = "Brackets|From|To|Amount|Rate|Tax"
const credits = "Credits|Available|Used|Unused"
const outcome = "Result|Amount"
const carried = "Carry into next year|Amount"
const carried_credits = "Credits to carry into next year|Amount"
const carried_losses = "Losses to carry into next year|Amount"

// Reading the page.

// `end` is the number of characters up to the cell's right edge.
data Cell { text: Text, end: Int }

// Columns are at least two spaces apart.
fn cells(line: Str) -> List<Cell> {
  var found = List<Cell>(), start = 0
  for piece in line.split_text("  ") {
    if not piece.is_blank() {
      found.push(Cell { text: piece.trim(), end: start + piece.trim_end().char_count() })
    }

    start += piece.char_count() + 2
  }

  found
}

// A figure belongs to the heading whose right edge it shares.
fn read_line(text: Str, headings: [Cell]) -> Line {
  found = cells(text)
  var line = line_of(found[0].text, [])
  for cell in found[1..] {
    if cell.text.strip_suffix("%") is some(number) {
      line.rate = Rate.read(number)
    } else if Amount.read(cell.text.replace(",", "")) is some(figure) {
      heading = headings.first_where(it => it.end == cell.end) else panic("{figure} has no heading")
      line.figures[heading.text] = figure
    } else {
      line.note += cell.text
    }
  }

  line
}

fn read_page(text: Str) -> List<(Text, List<Line>)> {
  text.split_text("\n\n").map(section => {
    lines = section.lines()
    headings = cells(lines[0])
    (headings.map(cell => cell.text).join("|"), lines[1..].map(line => read_line(line, headings)))
  })
}

// What the page should say.

fn single(label: Str, figure: Amount) -> Line { line_of(label, [("Amount", figure)]) }

fn method_used(sheet: Worksheet) -> Assessment {
  if sheet.method == :standard { sheet.standard } else { sheet.itemized }
}

fn has_kinds(sheet: Worksheet) -> Bool { sheet.allowances.any(line => line.against is not none) }

fn income_line(
  sheet: Worksheet,
  label: Str,
  amount: Amount,
  lost: Amount,
  taxable: Amount,
) -> Line {
  var line =
    line_of(label, [("Amount", amount), ("Deducted", amount - taxable), ("Taxable", taxable)])
  if not sheet.losses.is_empty() {
    line.figures["Losses"] = lost
    line.figures["After losses"] = amount - lost
    line.figures["Deducted"] = amount - lost - taxable
  }

  line
}

fn income_lines(sheet: Worksheet) -> List<Line> {
  used = method_used(sheet)
  kinds = used.layers.filter(layer => layer.income != 0).map(layer => {
    income_line(sheet, layer.kind.name, layer.income, layer.losses, layer.to - layer.from)
  })

  lost = sheet.total_income - sheet.income_after_losses
  kinds + [income_line(sheet, "total", sheet.total_income, lost, used.taxable)]
}

fn loss_lines(sheet: Worksheet) -> List<Line> {
  sheet.losses.map(line => line_of(line.name, [
    ("Available", line.available),
    ("Against own", line.against_own),
    ("Against other", line.against_other),
    ("Given back", line.given_back),
    ("Carried", line.carried),
  ]))
}

fn allowance_lines(sheet: Worksheet) -> List<Line> {
  sheet.allowances.map(line => {
    var shown = line_of(line.name, [
      ("Full", line.amount),
      ("Withdrawn", line.amount - line.allowed),
      ("Allowed", line.allowed),
    ])

    if line.unused is some(unused) { shown.figures["Unused"] = unused }
    if has_kinds(sheet) {
      shown.note = line.against?.name else "any"
      shown.figures["Applied"] = line.allowed - (line.unused else 0)
    }

    shown
  })
}

fn expense_lines(sheet: Worksheet) -> List<Line> {
  sheet.expenses.map(line => line_of(line.name, [("Spent", line.spent), ("Allowed", line.allowed)]))
}

fn method_lines(sheet: Worksheet) -> List<Line> {
  applied = sheet.total_allowances - sheet.allowances.filter_map(line => line.unused).sum()
  mark = if sheet.is_forced { "forced" } else { "chosen" }
  [("standard", sheet.standard), ("itemized", sheet.itemized)].map(((label, tried)) => {
    figures: List<(Text, Amount)> = [
      ("Deduction", tried.deduction),
      (if has_kinds(sheet) { "Allowances applied" } else { "Allowances" }, applied),
      ("Taxable", tried.taxable),
      ("Tax", tried.tax),
    ]
    line_of(label, figures, note: if label == sheet.method.name { mark } else { "" })
  })
}

fn bracket_lines(sheet: Worksheet) -> List<Line> {
  method_used(sheet).layers.flat_map(layer => layer.slices.map(slice => {
    line = line_of(layer.kind.name, [
      ("From", slice.from),
      ("To", slice.to),
      ("Amount", slice.to - slice.from),
      ("Tax", slice.tax),
    ])

    Line { ..line, rate: slice.percent }
  }))
}

fn credit_lines(sheet: Worksheet) -> List<Line> {
  sheet.credits.map(line => {
    note = match line.kind {
      _ if line.unused == 0 => ""
      :refundable => "paid out"
      :nonrefundable => "carried"
      :expiring => "expired"
    }

    figures: List<(Text, Amount)> = [
      ("Available", line.available),
      ("Used", line.used),
      ("Unused", line.unused),
    ]
    line_of(line.name, figures, note)
  })
}

fn outcome_lines(sheet: Worksheet) -> List<Line> {
  settled = sheet.settlement
  [
    single("tax", sheet.tax),
    single("credits used", sheet.credits.sum(line => line.used)),
    single("credits paid out", settled.credits_paid_out),
    single("already paid", settled.paid),
    if settled.refund == 0 {
      single("owed", settled.owed)
    } else {
      single("refund", settled.refund)
    },
  ]
}

fn expected_page(sheet: Worksheet) -> List<(Text, List<Line>)> {
  settled = sheet.settlement
  has_losses = not sheet.losses.is_empty()
  sections: List<(Text, List<Line>)> = [
    (if has_losses { income_with_losses } else { income }, income_lines(sheet)),
    (losses, loss_lines(sheet)),
    (if has_kinds(sheet) { allowances_with_kinds } else { allowances }, allowance_lines(sheet)),
    (expenses, expense_lines(sheet)),
    (if has_kinds(sheet) { methods_with_kinds } else { methods }, method_lines(sheet)),
    (brackets, bracket_lines(sheet)),
    (credits, credit_lines(sheet)),
    (outcome, outcome_lines(sheet)),
    (
      if has_losses { carried_credits } else { carried },
      settled.carry_forward.map((name, amount) => single(name, amount)),
    ),
    (carried_losses, settled.loss_carry_forward.map((name, amount) => single(name, amount))),
  ]
  sections.filter(((_, lines)) => not lines.is_empty())
}

test "the printed figures are the worksheet's" (case: Case, unit: Unit) {
  for size in cases.sizes(unit) {
    (tables, filing) = cases.inputs(case, size)
    sheet = tax.prepare(tables, filing, case.force)
    expect read_page(report.text(sheet)) == expected_page(sheet)
  }
}

// Adding up the page.

fn lines_under(page: Page, heading: Str) -> List<Line> { page.get(heading) else [] }

fn column_total(lines: [Line], heading: Str) -> Amount { lines.sum(line => line.under(heading)) }

fn line_named(lines: [Line], label: Str) -> Line {
  lines.first_where(line => line.label == label) else panic("no line is labeled {label}")
}

fn income_on(page: Page) -> List<Line> {
  page.get(income_with_losses) else lines_under(page, income)
}

fn kinds_on(page: Page) -> List<Line> { income_on(page).filter(line => line.label != "total") }

fn allowances_on(page: Page) -> List<Line> {
  page.get(allowances_with_kinds) else lines_under(page, allowances)
}

fn methods_on(page: Page) -> List<Line> {
  lines_under(page, if page.has(allowances_with_kinds) { methods_with_kinds } else { methods })
}

// The line of the method that's marked as chosen or forced.
fn marked_method(page: Page) -> Line {
  marked = methods_on(page).filter(line => line.note != "")
  expect marked.size == 1
  marked[0]
}

// The next three read a column that's only on some pages, or else the one that stands for it.
fn after_losses(kind: Line) -> Amount { kind.figures.get("After losses") else kind.under("Amount") }

fn total_applied(lines: [Line]) -> Amount {
  lines.sum(line => line.figures.get("Applied") else line.under("Allowed"))
}

fn allowances_of(method: Line) -> Amount {
  method.figures.get("Allowances applied") else method.under("Allowances")
}

fn expect_losses_add_up(page: Page) {
  listed = lines_under(page, losses)
  for line in listed {
    taken = line.under("Against own") + line.under("Against other")
    expect line.under("Available") - taken + line.under("Given back") == line.under("Carried")
  }

  carrying = listed.filter(line => line.under("Carried") > 0)
  expect lines_under(page, carried_losses)
    == carrying.map(line => single(line.label, line.under("Carried")))

  expect page.has(income_with_losses) == page.has(losses)
  lines = page.get(income_with_losses) else return
  for line in lines {
    expect line.under("Amount") == line.under("Losses") + line.under("After losses")
  }

  total = line_named(lines, "total")
  against_other = column_total(listed, "Against other")
  expect total.under("Losses") == column_total(listed, "Against own") + against_other

  method = marked_method(page)
  given_back = column_total(listed, "Given back")
  excess = max(allowances_of(method) - total.under("After losses") + method.under("Deduction"), 0)
  if method.under("Taxable") > 0 { expect given_back == 0 }

  // The page has no rates of withdrawal and no floors, so with those it only gives a bound.
  if allowances_on(page).is_empty() and (method.label == "standard" or not page.has(expenses)) {
    expect given_back == min(excess, against_other)
  } else {
    unused = column_total(allowances_on(page), "Allowed") - total_applied(allowances_on(page))
    expect given_back <= min(excess + unused, against_other)
  }
}

fn expect_income_adds_up(page: Page) {
  total = line_named(income_on(page), "total")
  for heading, figure in total.figures { expect column_total(kinds_on(page), heading) == figure }
  for line in income_on(page) {
    expect after_losses(line) == line.under("Deducted") + line.under("Taxable")
  }

  tried = methods_on(page)
  expect line_named(tried, "itemized").under("Deduction")
    == column_total(lines_under(page, expenses), "Allowed")
  for line in tried {
    expect allowances_of(line) == total_applied(allowances_on(page))
    expect line.under("Taxable")
      == max(after_losses(total) - line.under("Deduction") - allowances_of(line), 0)
  }

  expect marked_method(page).under("Taxable") == total.under("Taxable")
}

fn expect_allowances_add_up(page: Page) {
  for line in allowances_on(page) {
    expect line.under("Full") == line.under("Withdrawn") + line.under("Allowed")
  }

  listed = lines_under(page, allowances_with_kinds)
  for line in listed {
    expect line.under("Allowed") == (line.figures.get("Unused") else 0) + line.under("Applied")
  }

  // Each kind's "Deducted" is what its own allowances took, and then its share of the rest.
  method = marked_method(page)
  own_in_all = total_applied(listed.filter(line => line.note != "any"))
  var rest = allowances_of(method) - own_in_all + method.under("Deduction")
  for kind in kinds_on(page) {
    own = total_applied(listed.filter(line => line.note == kind.label))
    expect own <= after_losses(kind)

    share = min(rest, after_losses(kind) - own)
    expect kind.under("Deducted") == own + share
    rest -= share
  }
}

fn expect_brackets_add_up(page: Page) {
  slices = lines_under(page, brackets)
  var reached: Amount = 0
  for line in slices {
    expect line.under("From") == reached
    reached += line.under("Amount")
    expect line.under("To") == reached

    rate = line.rate else panic("a bracket's line has no rate")
    expect line.under("Amount").mul_div(rate.units, 1_000_000, :half_up) == line.under("Tax")
  }

  for kind in income_on(page) {
    own = slices.filter(line => kind.label == "total" or line.label == kind.label)
    expect column_total(own, "Amount") == kind.under("Taxable")
  }

  expect column_total(slices, "Tax") == marked_method(page).under("Tax")
}

fn expect_outcome_adds_up(page: Page) {
  listed = lines_under(page, credits)
  for line in listed {
    expect line.under("Available") == line.under("Used") + line.under("Unused")
  }

  lines = lines_under(page, outcome)
  due = line_named(lines, "tax").under("Amount")
  used = line_named(lines, "credits used").under("Amount")
  paid_out = line_named(lines, "credits paid out").under("Amount")
  paid = line_named(lines, "already paid").under("Amount")
  expect lines.size == 5
  expect due == marked_method(page).under("Tax")
  expect used == column_total(listed, "Used")
  expect paid_out == column_total(listed.filter(line => line.note == "paid out"), "Unused")

  balance = due - used - paid_out - paid
  expect lines.last() == single(if balance < 0 { "refund" } else { "owed" }, balance.abs())
  expect lines_under(page, if page.has(losses) { carried_credits } else { carried })
    == listed
      .filter(line => line.note == "carried")
      .map(line => single(line.label, line.under("Unused")))
}

test "the printed figures add up" (case: Case, unit: Unit) {
  for size in cases.sizes(unit) {
    (tables, filing) = cases.inputs(case, size)
    page = Map.of_pairs(read_page(report.text(tax.prepare(tables, filing, case.force))))
    expect_losses_add_up(page)
    expect_income_adds_up(page)
    expect_allowances_add_up(page)
    expect_brackets_add_up(page)
    expect_outcome_adds_up(page)
  }
}
