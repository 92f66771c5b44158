// Lays out a worksheet for a person to read.

pub module

import unicode { Align }
import ./tax { CreditKind, Method, Money, Worksheet }

type Row = List<Text>

// Takes a worksheet as `prepare` returned it, and may panic if its figures disagree. A section that
// would have only its heading is left out.
pub fn text(sheet: Worksheet) -> Text {
  sections = [
    income_rows(sheet),
    loss_rows(sheet),
    allowance_rows(sheet),
    expense_rows(sheet),
    method_rows(sheet),
    bracket_rows(sheet),
    credit_rows(sheet),
    settlement_rows(sheet),
    credit_carry_rows(sheet),
    carry_rows("Losses to carry into next year", sheet.settlement.loss_carry_forward),
  ]
  sections.filter(rows => rows.size > 1).map(rows => columns(rows)).join("\n")
}

// The first row is the heading, and the first column has the labels.
fn columns(rows: [Row]) -> Text {
  alignments = List<Align>.filled_by(rows[0].size, at => if at == 0 { :left } else { :right })
  unicode.format_table(rows, alignments)
}

fn cell(amount: Money) -> Text { amount.text().with_commas() }

fn row(label: Str, amounts: [Money]) -> Row { ["  {label}"] + amounts.map(amount => cell(amount)) }

fn income_row(label: Str, amount: Money, after_losses: Money, taxable: Money) -> Row {
  row(label, [amount, amount - after_losses, after_losses, after_losses - taxable, taxable])
}

fn income_rows(sheet: Worksheet) -> List<Row> {
  var rows: List<Row> = [["Income", "Amount", "Losses", "After losses", "Deducted", "Taxable"]]
  assessment = sheet.assessment(sheet.method)
  for layer in assessment.layers {
    taxable = layer.to - layer.from
    if layer.income > 0 {
      rows.push(income_row(layer.kind.name, layer.income, layer.income - layer.losses, taxable))
    }
  }

  rows.push(income_row("total", sheet.total_income, sheet.income_after_losses, assessment.taxable))

  // The two columns about losses are left out if the tables list none.
  if sheet.losses.is_empty() {
    for edit cells in rows { cells.remove_range(2, 4) }
  }

  rows
}

fn loss_rows(sheet: Worksheet) -> List<Row> {
  heading: Row = ["Losses", "Available", "Against own", "Against other", "Given back", "Carried"]
  [heading] + sheet.losses.map(line => {
    row(line.name, [
      line.available,
      line.against_own,
      line.against_other,
      line.given_back,
      line.carried,
    ])
  })
}

fn has_allowance_for_a_kind(sheet: Worksheet) -> Bool {
  sheet.allowances.any(line => line.against is not none)
}

// The last three columns are left out if no allowance belongs to one kind of income.
fn allowance_rows(sheet: Worksheet) -> List<Row> {
  shows_kinds = has_allowance_for_a_kind(sheet)
  var heading: Row = ["Allowances", "Full", "Withdrawn", "Allowed"]
  if shows_kinds { heading.append(["Against", "Unused", "Applied"]) }
  [heading] + sheet.allowances.map(line => {
    var cells = row(line.name, [line.amount, line.amount - line.allowed, line.allowed])
    if shows_kinds {
      cells.push(line.against?.name else "any")
      cells.push(line.unused.map(unused => cell(unused)) else "")
      cells.push(cell(line.applied()))
    }

    cells
  })
}

fn expense_rows(sheet: Worksheet) -> List<Row> {
  heading: Row = ["Expenses", "Spent", "Allowed"]
  [heading] + sheet.expenses.map(line => row(line.name, [line.spent, line.allowed]))
}

fn method_rows(sheet: Worksheet) -> List<Row> {
  title = if has_allowance_for_a_kind(sheet) { "Allowances applied" } else { "Allowances" }
  applied = sheet.allowances.sum(line => line.applied())
  var rows: List<Row> = [["Method", "Deduction", title, "Taxable", "Tax"]]
  for method in Method.all {
    tried = sheet.assessment(method)
    var cells = row(method.name, [tried.deduction, applied, tried.taxable, tried.tax])
    if method == sheet.method {
      cells.push(if sheet.is_forced { "forced" } else { "chosen" })
    }

    rows.push(cells)
  }

  rows
}

fn bracket_rows(sheet: Worksheet) -> List<Row> {
  var rows: List<Row> = [["Brackets", "From", "To", "Amount", "Rate", "Tax"]]
  for layer in sheet.assessment(sheet.method).layers {
    for slice in layer.slices {
      var cells = row(layer.kind.name, [slice.from, slice.to, slice.to - slice.from, slice.tax])
      cells.insert(4, "{slice.percent.text().without_trailing_zeros()}%")
      rows.push(cells)
    }
  }

  rows
}

table fate_of_unused(kind: CreditKind) -> Str {
  :refundable    => "paid out"
  :nonrefundable => "carried"
  :expiring      => "expired"
}

fn credit_rows(sheet: Worksheet) -> List<Row> {
  var rows: List<Row> = [["Credits", "Available", "Used", "Unused"]]
  for line in sheet.credits {
    var cells = row(line.name, [line.available, line.used, line.unused])
    if line.unused > 0 { cells.push(fate_of_unused(line.kind)) }
    rows.push(cells)
  }

  rows
}

fn settlement_rows(sheet: Worksheet) -> List<Row> {
  settled = sheet.settlement
  [
    ["Result", "Amount"],
    row("tax", [sheet.tax]),
    row("credits used", [sheet.tax - settled.tax_after_credits]),
    row("credits paid out", [settled.credits_paid_out]),
    row("already paid", [settled.paid]),
    if settled.refund > 0 { row("refund", [settled.refund]) } else { row("owed", [settled.owed]) },
  ]
}

// A loss and a credit may share a name, so where there are losses the heading says which these are.
fn credit_carry_rows(sheet: Worksheet) -> List<Row> {
  title = if sheet.losses.is_empty() {
    "Carry into next year"
  } else {
    "Credits to carry into next year"
  }

  carry_rows(title, sheet.settlement.carry_forward)
}

fn carry_rows(title: Str, carried: Map<Text, Money>) -> List<Row> {
  heading: Row = [title, "Amount"]
  [heading] + carried.map((name, amount) => row(name, [amount]))
}
