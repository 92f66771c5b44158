// Imports the library by its name, and so sees only what another project would. Between them, these
// tests name every type that goes into `prepare` or comes out of it.

import json
import tax {
  Allowance, AllowanceLine, Amount, Assessment, BadCarry, Bracket, Credit, CreditKind, CreditLine,
  Credits, Deduction, ExpenseLine, Filing, Income, IncomeKind, Layer, Loss, LossLine, Losses,
  Method, Money, Percent, Rate, Schedule, Schedules, Settlement, Slice, Tables, TooLarge,
  UnknownExpense, UnknownLoss, Withdrawal, Worksheet,
}
import tax/report

const tables = Tables {
  brackets: Schedules { ordinary: [Bracket { from: 0, percent: 10 }] },
  standard_deduction: 100,
  itemized_deductions: Map.of_pairs([("medical", Deduction { floor_percent: 5, cap: 400 })]),
  allowances: Map.of_pairs([
    ("personal", Allowance { amount: 300, withdrawal: Withdrawal { above: 800, percent: 50 } }),
  ]),
  credits: [Credit { name: "solar", kind: CreditKind.nonrefundable, amount: 45 }],
}

fn five_of(name: Str) -> Map<Text, Money> { Map.of_pairs([(name, Money(5))]) }

test "a caller can give every input, and take every part of the worksheet" {
  filing = Filing {
    income: Income { wages: 1_000 },
    expenses: Map.of_pairs([("medical", Money(500))]),
    carried_in: five_of("solar"),
    paid: 7,
  }

  sheet: Worksheet = tax.prepare(tables, filing, force: Method.itemized)
  expect sheet.allowances == [AllowanceLine { name: "personal", amount: 300, allowed: 200 }]
  expect sheet.expenses == [ExpenseLine { name: "medical", spent: 500, allowed: 400 }]

  used: Assessment = sheet.assessment(sheet.method)
  slice = Slice { from: 0, to: 400, percent: 10, tax: 40 }
  expect used.layers[0]
    == Layer { kind: IncomeKind.wages, income: 1_000, from: 0, to: 400, slices: [slice] }
  expect sheet.credits
    == [CreditLine { name: "solar", kind: :nonrefundable, available: 50, used: 40, unused: 10 }]
  expect sheet.settlement == Settlement {
    tax_after_credits: 0,
    credits_paid_out: 0,
    paid: 7,
    owed: 0,
    refund: 7,
    carry_forward: Map.of_pairs([("solar", Money(10))]),
  }

  expect report.text(sheet).ends_with("  solar                10.00\n")
}

test "a caller can give losses, and take their lines" {
  listed: Losses = [Loss { name: "shares", against: IncomeKind.gains, limit: 2 }]
  filing = Filing {
    income: Income { wages: 1_000, gains: 1 },
    losses: five_of("shares"),
    losses_carried_in: five_of("shares"),
  }

  sheet = tax.prepare(Tables { ..tables, losses: listed }, filing)
  expect sheet.losses == [
    LossLine {
      name: "shares",
      available: 10,
      against_own: 1,
      against_other: 2,
      given_back: 0,
      carried: 7,
    },
  ]
  expect sheet.settlement.loss_carry_forward == Map.of_pairs([("shares", Money(7))])
}

test "a caller can give an allowance a kind, and take its unused part" {
  listed: Map<Text, Allowance> =
    Map.of_pairs([("exempt", Allowance { amount: 5, against: IncomeKind.gains })])
  filing = Filing { income: Income { wages: 1_000, gains: 2 } }
  expect tax.prepare(Tables { ..tables, allowances: listed }, filing).allowances
    == [AllowanceLine { name: "exempt", amount: 5, allowed: 5, against: :gains, unused: 3 }]
}

test "a caller can check values from outside without a panic" {
  expect Money.of(Amount.units(-1)) is none
  expect Percent.of(Rate.units(1_000_001)) is none
  expect Schedule.of([Bracket { from: 1, percent: 10 }]) is none
  expect Credits.of([tables.credits[0], tables.credits[0]]) is none
}

test "a caller can tell the refusals apart" {
  expect tax.prepare(tables, Filing {
    income: Income {},
    expenses: five_of("yacht"),
  }) fails UnknownExpense { name: "yacht" }

  expect tax.prepare(tables, Filing {
    income: Income {},
    carried_in: five_of("wind"),
  }) fails BadCarry.unknown("wind")

  expect tax.prepare(tables, Filing {
    income: Income {},
    losses: five_of("farm"),
  }) fails UnknownLoss { name: "farm" }

  most = Amount.units(Int.max_value())
  expect tax.prepare(tables, Filing { income: Income { wages: most, gains: 1 } }) fails TooLarge {}
}

const old_worksheet: Str = embed "worksheet-before-losses.json"
const new_worksheet: Str = embed "../example/worksheet.json"

test "a worksheet that a caller saved before there were losses still opens" {
  expect json.decode_strict<Worksheet>(old_worksheet)
    == json.decode_strict<Worksheet>(new_worksheet)
}
