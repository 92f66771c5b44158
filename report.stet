// Lays out a worksheet for a person to read.

pub module

import unicode { Align }
import ./tax { CreditKind, IncomeKind, Method, Money, Slice, Worksheet }

// A section of the worksheet is a list of these, from the left, with a cell in each for every line.
data Column { heading: Text, cells: List<Text>, align: Align }

// Takes a worksheet as `prepare` returned it, and may panic if its figures disagree. A section that
// would have only its heading is left out.
pub fn text(sheet: Worksheet) -> Text {
  sections = [
    income_section(sheet),
    loss_section(sheet),
    allowance_section(sheet),
    expense_section(sheet),
    method_section(sheet),
    bracket_section(sheet),
    credit_section(sheet),
    settlement_section(sheet),
    credit_carry_section(sheet),
    carry_section("Losses to carry into next year", sheet.settlement.loss_carry_forward),
  ]
  sections.filter_map(section => section).join("\n")
}

// Returns none if the section has no lines.
fn lay_out(take columns: List<Column>) -> Text? {
  line_count = columns[0].cells.size
  if line_count == 0 { return none }

  alignments = columns.map(column => column.align)
  var rows = List.filled(line_count + 1, List<Text>())
  for edit row in rows { row.reserve(columns.size) }
  for column in take columns {
    rows[0].push(take column.heading)
    for at, cell in take column.cells { rows[at + 1].push(cell) }
  }

  unicode.format_table(rows, alignments)
}

fn labels<Line>(title: Str, lines: [Line], label: fn(Line) -> Str) -> Column {
  Column { heading: title, cells: lines.map(line => "  {label(line)}"), align: :left }
}

fn words<Line>(heading: Str, lines: [Line], word: fn(Line) -> Text) -> Column {
  Column { heading, cells: lines.map(word), align: :right }
}

fn amounts<Line>(heading: Str, lines: [Line], amount: fn(Line) -> Money) -> Column {
  words(heading, lines, line => figure(amount(line)))
}

// A last column with no heading, for a remark on some of the lines.
fn notes<Line>(lines: [Line], note: fn(Line) -> Text) -> Column {
  Column { heading: "", cells: lines.map(note), align: :left }
}

fn figure(amount: Money) -> Text { amount.text().with_commas() }

// One kind of income, or the total.
data IncomeLine { label: Text, amount: Money, after_losses: Money, taxable: Money }

fn income_lines(sheet: Worksheet) -> List<IncomeLine> {
  assessment = sheet.assessment(sheet.method)
  var lines = List<IncomeLine>()
  for layer in assessment.layers {
    if layer.income == 0 { continue }
    lines.push(IncomeLine {
      label: layer.kind.name,
      amount: layer.income,
      after_losses: layer.income - layer.losses,
      taxable: layer.to - layer.from,
    })
  }

  lines.push(IncomeLine {
    label: "total",
    amount: sheet.total_income,
    after_losses: sheet.income_after_losses,
    taxable: assessment.taxable,
  })

  lines
}

fn income_section(sheet: Worksheet) -> Text? {
  lines = income_lines(sheet)
  var columns = List<Column>()
  columns.push(labels("Income", lines, line => line.label))
  columns.push(amounts("Amount", lines, line => line.amount))
  if not sheet.losses.is_empty() {
    columns.push(amounts("Losses", lines, line => line.amount - line.after_losses))
    columns.push(amounts("After losses", lines, line => line.after_losses))
  }

  columns.push(amounts("Deducted", lines, line => line.after_losses - line.taxable))
  columns.push(amounts("Taxable", lines, line => line.taxable))
  lay_out(columns)
}

fn loss_section(sheet: Worksheet) -> Text? {
  lay_out([
    labels("Losses", sheet.losses, line => line.name),
    amounts("Available", sheet.losses, line => line.available),
    amounts("Against own", sheet.losses, line => line.against_own),
    amounts("Against other", sheet.losses, line => line.against_other),
    amounts("Given back", sheet.losses, line => line.given_back),
    amounts("Carried", sheet.losses, line => line.carried),
  ])
}

fn has_allowance_for_a_kind(sheet: Worksheet) -> Bool {
  sheet.allowances.any(line => line.against is not none)
}

fn allowance_section(sheet: Worksheet) -> Text? {
  lines = sheet.allowances
  var columns = List<Column>()
  columns.push(labels("Allowances", lines, line => line.name))
  columns.push(amounts("Full", lines, line => line.amount))
  columns.push(amounts("Withdrawn", lines, line => line.amount - line.allowed))
  columns.push(amounts("Allowed", lines, line => line.allowed))
  if has_allowance_for_a_kind(sheet) {
    columns.push(words("Against", lines, line => line.against?.name else "any"))
    columns.push(words("Unused", lines, line => line.unused.map(figure) else ""))
    columns.push(amounts("Applied", lines, line => line.applied()))
  }

  lay_out(columns)
}

fn expense_section(sheet: Worksheet) -> Text? {
  lay_out([
    labels("Expenses", sheet.expenses, line => line.name),
    amounts("Spent", sheet.expenses, line => line.spent),
    amounts("Allowed", sheet.expenses, line => line.allowed),
  ])
}

fn method_section(sheet: Worksheet) -> Text? {
  applied_heading = if has_allowance_for_a_kind(sheet) {
    "Allowances applied"
  } else {
    "Allowances"
  }

  applied = sheet.allowances.sum(line => line.applied())
  mark = if sheet.is_forced { "forced" } else { "chosen" }
  lay_out([
    labels("Method", Method.all, method => method.name),
    amounts("Deduction", Method.all, method => sheet.assessment(method).deduction),
    amounts(applied_heading, Method.all, _ => applied),
    amounts("Taxable", Method.all, method => sheet.assessment(method).taxable),
    amounts("Tax", Method.all, method => sheet.assessment(method).tax),
    notes(Method.all, method => if method == sheet.method { mark } else { "" }),
  ])
}

data BracketLine { kind: IncomeKind, slice: Slice }

fn bracket_section(sheet: Worksheet) -> Text? {
  lines = sheet.assessment(sheet.method).layers.flat_map(layer => {
    layer.slices.map(slice => BracketLine { kind: layer.kind, slice })
  })

  lay_out([
    labels("Brackets", lines, line => line.kind.name),
    amounts("From", lines, line => line.slice.from),
    amounts("To", lines, line => line.slice.to),
    amounts("Amount", lines, line => line.slice.to - line.slice.from),
    words("Rate", lines, line => "{line.slice.percent.text().without_trailing_zeros()}%"),
    amounts("Tax", lines, line => line.slice.tax),
  ])
}

table fate_of_unused(kind: CreditKind) -> Str {
  :refundable    => "paid out"
  :nonrefundable => "carried"
  :expiring      => "expired"
}

fn credit_section(sheet: Worksheet) -> Text? {
  lay_out([
    labels("Credits", sheet.credits, line => line.name),
    amounts("Available", sheet.credits, line => line.available),
    amounts("Used", sheet.credits, line => line.used),
    amounts("Unused", sheet.credits, line => line.unused),
    notes(sheet.credits, line => if line.unused > 0 { fate_of_unused(line.kind) } else { "" }),
  ])
}

// A section that has one amount for each label.
fn amount_section(title: Str, lines: [(Str, Money)]) -> Text? {
  lay_out([
    labels(title, lines, ((label, _)) => label),
    amounts("Amount", lines, ((_, amount)) => amount),
  ])
}

fn settlement_section(sheet: Worksheet) -> Text? {
  settled = sheet.settlement
  amount_section("Result", [
    ("tax", sheet.tax),
    ("credits used", sheet.tax - settled.tax_after_credits),
    ("credits paid out", settled.credits_paid_out),
    ("already paid", settled.paid),
    if settled.refund > 0 { ("refund", settled.refund) } else { ("owed", settled.owed) },
  ])
}

// A loss and a credit may share a name, so where there are losses the heading says which these are.
fn credit_carry_section(sheet: Worksheet) -> Text? {
  title = if sheet.losses.is_empty() {
    "Carry into next year"
  } else {
    "Credits to carry into next year"
  }

  carry_section(title, sheet.settlement.carry_forward)
}

fn carry_section(title: Str, carried: Map<Text, Money>) -> Text? {
  var lines = List<(Str, Money)>()
  for name, amount in carried { lines.push((name, amount)) }
  amount_section(title, lines)
}
