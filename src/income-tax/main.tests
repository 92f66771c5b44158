// These tests run the real main on a simulated machine.
import tax { Worksheet }
import server/scenarios { CommandResult, run_command, write_file }
import ../cases { Case, Unit }
import ../credits { Credit, CreditLine }
import ../money

const example_tables: Str = embed "../../example/tables.json"
const example_filing: Str = embed "../../example/filing.json"
const example_worksheet: Str = embed "../../example/worksheet.txt"
const example_json: Str = embed "../../example/worksheet.json"

fn with_example(scene: fn()) {
  files = [("tables", example_tables.bytes), ("filing", example_filing.bytes)]
  scenarios.run(main, autostart: false, files: files, scene)
}

fn worksheet(arguments: Str) -> Worksheet {
  json.decode_strict<Worksheet>(run_command("{arguments} --json").stdout)
}

fn expect_refusal(file: Str, contents: Str, message: Str) {
  with_example(() => {
    write_file(file, contents)
    expect run_command("tables filing")
      == CommandResult { exit_code: 1, stderr: "income-tax: {message}\n" }
  })
}

test "the example's worksheet" with scenarios {
  with_example(() => {
    expect run_command("tables filing") == CommandResult { stdout: example_worksheet }
    expect run_command("tables filing --json") == CommandResult { stdout: example_json }
  })
}

test "the command prints what the library returns" (case: Case, unit: Unit) with scenarios {
  (tables, filing) = cases.inputs(case, unit)
  sheet = tax.prepare(tables, filing, case.force)
  arguments = "tables filing"
    + if case.force is some(method) { " --force {method.name}" } else { "" }
  with_example(() => {
    write_file("tables", json.encode(tables))
    write_file("filing", json.encode(filing))
    expect run_command(arguments) == CommandResult { stdout: report.text(sheet) }
    expect worksheet(arguments) == sheet
  })
}

test "each kind of income and its schedule are read by the names in the README" with scenarios {
  with_example(() => {
    write_file(
      "tables",
      `{"brackets": {"gains": [{"from": 0, "percent": 4.0001}], `
        + `"dividends": [{"from": 0, "percent": 3}], "interest": [{"from": 0, "percent": 2}], `
        + `"ordinary": [{"from": 0, "percent": 1}]}}`,
    )
    write_file(
      "filing",
      `{"income": {"gains": 50000, "dividends": 400, "interest": 300, "other": 200, "wages": 100}}`,
    )
    expect worksheet("tables filing").standard.layers.map(layer => layer.slices[0].tax)
      == [1, 2, 6, 12, 2_000.05]
  })
}

test "the example itemizes, unless it's forced not to" with scenarios {
  with_example(() => {
    free = worksheet("tables filing")
    expect (free.method, free.tax, free.settlement.refund) == (:itemized, 8_460.81, 3_500)
    expect free.settlement.carry_forward.get("solar") == 839.19

    forced = worksheet("tables filing --force standard")
    expect (forced.method, forced.tax) == (:standard, 9_045.86)
    expect forced.settlement.carry_forward.get("solar") == 254.14
  })
}

test "a mistake in the filing is named" with scenarios {
  (contents, message) = each(
    (`{"income": {"wages": -1}}`, `filing: "income.wages": can't be negative`),
    (
      `{"income": {"wages": 1.001}}`,
      `filing: "income.wages": must have at most 2 digits after the point`,
    ),
    (
      `{"income": {"wage": 1}}`,
      `filing: "income": line 1: wage isn't allowed here. Did you mean wages?`,
    ),
    (`{"Income": {}}`, "filing: line 1: Income isn't allowed here. Did you mean income?"),
    (`{"income": {"wages": 1, "wages": 2}}`, `filing: "income.wages": appears twice`),
    (`{"income": {"wages": 92233720368547758.08}}`, `filing: "income.wages": is out of range`),
    (
      `{"income": {}, "carried_in": {"solar": -1}}`,
      `filing: "carried_in.solar": can't be negative`,
    ),
    (
      `{"income": {}, "expenses": {"Medical": 1}}`,
      `the tables have no itemized deduction for the expense "Medical"`,
    ),
    (`{"income": {}, "expenses": {"a": 1, "a": 2}}`, `filing: "expenses.a": appears twice`),
    (
      `{"income": {}, "expenses": {"yacht": 1}}`,
      `the tables have no itemized deduction for the expense "yacht"`,
    ),
    (
      `{"income": {}, "carried_in": {"wind": 1}}`,
      `the credit "wind" is carried in, but isn't in the tables`,
    ),
    (
      `{"income": {}, "carried_in": {"child": 1}}`,
      `the credit "child" is refundable, so it can't be carried in`,
    ),
    (
      `{"income": {"wages": 92233720368547758.07, "gains": 0.01}}`,
      "the amounts add up to more than 92233720368547758.07",
    ),
    ("", "filing: must be JSON, but is empty"),
    (`{"income": `, "filing: must be JSON, but ends too soon"),
  )
  expect_refusal("filing", contents, message)
}

test "a mistake in the tables is named" with scenarios {
  (right, wrong, message) = each(
    (
      `0, "percent": 10`,
      `1, "percent": 10`,
      `"brackets.ordinary": the first bracket must start from 0`,
    ),
    ("48000", "12000", `"brackets.ordinary": each bracket must start above the one before it`),
    (": 22", ": 101", `"brackets.ordinary[2].percent": must be from 0 to 100`),
    (": 22", ": -1", `"brackets.ordinary[2].percent": must be from 0 to 100`),
    (
      ": 22",
      ": 22.00001",
      `"brackets.ordinary[2].percent": must have at most 4 digits after the point`,
    ),
    (
      `0, "percent": 0}`,
      `1, "percent": 0}`,
      `"brackets.gains": the first bracket must start from 0`,
    ),
    (
      "withdrawal",
      "withdrawl",
      `"allowances.personal": line 20: withdrawl isn't allowed here. Did you mean withdrawal?`,
    ),
    (`"kind": "expiring", `, "", `"credits[0].kind": is needed`),
    ("education", "solar", `"credits": two credits have the same name`),
  )
  expect_refusal("tables", example_tables.replace(right, wrong), "tables: {message}")
}

test "a missing file or a wrong option exits with 2" with scenarios {
  with_example(() => {
    expect run_command("tables x")
      == CommandResult { exit_code: 2, stderr: "income-tax: x: no such file or folder\n" }
    expect run_command("tables filing --force both").exit_code == 2
  })
}

test "--help prints the usage" with scenarios {
  with_example(() => {
    ran = run_command("--help")
    expect (ran.exit_code, ran.stderr) == (0, "")
    expect ran.stdout.starts_with("usage: income-tax [options] TABLES FILING\nWorks out")
  })
}

// Cuts the object out of what --json prints, byte for byte, as a user would.
fn printed_carry_forward(arguments: Str) -> Text {
  printed = run_command("{arguments} --json").stdout
  rest = printed.cut_text(`"carry_forward": `).1 else panic("no carry_forward was printed")
  rest.cut_text(",\n    \"loss_carry_forward\": ").0
}

fn write_filing(wages: Str, carried_in: Str) {
  write_file("filing", `{"income": {"wages": ` + wages + `}, "carried_in": ` + carried_in + "}")
}

test "what --json carries forward is next year's carried_in" with scenarios {
  with_example(() => {
    // The example leaves 839.19 of the solar credit, and there's no new credit after that.
    carried = printed_carry_forward("tables filing")
    later_tables = `{"brackets": {"ordinary": [{"from": 0, "percent": 10}]},`
      + `"credits": [{"name": "solar", "kind": "nonrefundable", "amount": 0}]}`
    write_file("tables", later_tables)
    write_filing("5000", carried)
    expect worksheet("tables filing").credits == [
      CreditLine {
        name: "solar",
        kind: :nonrefundable,
        available: 839.19,
        used: 500,
        unused: 339.19,
      },
    ]

    // The third year uses the rest.
    write_filing("5000", printed_carry_forward("tables filing"))
    expect worksheet("tables filing").settlement.owed == 160.81
    expect printed_carry_forward("tables filing") == "\{}"

    // If it's listed as expiring, what this year doesn't use is lost.
    write_file("tables", later_tables.replace("nonrefundable", "expiring"))
    write_filing("5000", carried)
    expect worksheet("tables filing").credits[0].unused == 339.19
    expect printed_carry_forward("tables filing") == "\{}"
  })
}

test "no cent of a credit is lost between years" (case: Case, unit: Unit) with scenarios {
  (tables, filing) = cases.inputs(case, unit)
  first = tax.prepare(tables, filing)
  later = Tables { ..tables, credits: tables.credits.map(credit => Credit { ..credit, amount: 0 }) }
  with_example(() => {
    write_file("tables", json.encode(tables))
    write_file("filing", json.encode(filing))
    write_filing("0", printed_carry_forward("tables filing"))
    write_file("tables", json.encode(later))
    expect worksheet("tables filing").credits.map(line => line.available.units)
      == first.credits.map(line => if line.kind == :nonrefundable { line.unused.units } else { 0 })
  })
}

test "any name and any amount can be carried" (name: Text) with scenarios {
  credit = Credit { name, kind: :nonrefundable, amount: money.max_money }
  tables = json.decode_strict<Tables>(example_tables)
  with_example(() => {
    write_file("tables", json.encode(Tables { ..tables, credits: [credit] }))
    write_filing("0", "\{}")
    write_filing("0", printed_carry_forward("tables filing"))
    write_file("tables", json.encode(Tables {
      ..tables,
      credits: [Credit { ..credit, amount: 0 }],
    }))

    expect worksheet("tables filing").settlement.carry_forward
      == Map.of_pairs([(name, money.max_money)])
  })
}

const loss_tables: Str = embed "../../example/losses/tables.json"
const first_year: Str = embed "../../example/losses/year1.json"
const second_year: Str = embed "../../example/losses/year2.json"
const first_worksheet: Str = embed "../../example/losses/year1.txt"
const second_worksheet: Str = embed "../../example/losses/year2.txt"

// Like `printed_carry_forward`. This one is the last field.
fn printed_losses(arguments: Str) -> Text {
  printed = run_command("{arguments} --json").stdout
  rest = printed.cut_text(`"loss_carry_forward": `).1 else panic("no carried losses were printed")
  rest.trim_suffix("\n  }\n}\n")
}

test "the README's two years with a loss" with scenarios {
  with_example(() => {
    write_file("tables", loss_tables)
    write_file("filing", first_year)
    expect run_command("tables filing") == CommandResult { stdout: first_worksheet }

    carried = printed_losses("tables filing")
    expect carried.words().list().join("") == `{"shares":3000.00}`
    write_file("filing", second_year.replace(`{"shares": 3000.00}`, carried))
    expect run_command("tables filing") == CommandResult { stdout: second_worksheet }
    expect printed_losses("tables filing") == "\{}"
  })
}

test "a loss's figures are written by the names in the README" with scenarios {
  with_example(() => {
    write_file("tables", loss_tables)
    write_file("filing", `{"income": {"wages": 12000, "gains": 7}, "losses": {"shares": 5000}}`)
    printed = run_command("tables filing --json").stdout.words().list().join("")
    expect printed.starts_with(
      `{"total_income":12007.00,"losses":[{"name":"shares","available":5000.00,"against_own":7.00,`
        + `"against_other":3000.00,"given_back":1000.00,"carried":2993.00},{"name":"business",`
    )
    expect printed.contains(`"income_after_losses":9000.00,`)
    expect printed.contains(`{"kind":"wages","income":12000.00,"losses":3000.00,`)
  })
}

test "no cent of a loss is lost between years" (case: Case, unit: Unit) with scenarios {
  (tables, filing) = cases.inputs(case, unit)
  with_example(() => {
    write_file("tables", json.encode(tables))
    write_file("filing", json.encode(filing))
    carried = printed_losses("tables filing")
    write_file("filing", `{"income": {}, "losses_carried_in": ` + carried + "}")
    expect worksheet("tables filing").losses.map(line => line.available)
      == tax.prepare(tables, filing).losses.map(line => line.carried)
  })
}

test "a mistake in the filing's losses is named" with scenarios {
  field = each("losses", "losses_carried_in")
  (amounts, message) = each(
    (`{"farm": 1}`, `the loss "farm" isn't in the tables`),
    (`{"shares": -1}`, "filing: \"{field}.shares\": can't be negative"),
    (`{"shares": 1, "shares": 2}`, "filing: \"{field}.shares\": appears twice"),
  )
  with_example(() => {
    write_file("tables", loss_tables)
    write_file("filing", `{"income": {}, "` + field + `": ` + amounts + "}")
    expect run_command("tables filing")
      == CommandResult { exit_code: 1, stderr: "income-tax: {message}\n" }
  })
}

test "a mistake in the tables' losses is named" with scenarios {
  (right, wrong, message) = each(
    ("business", "shares", `"losses": two losses have the same name (the loss "shares")`),
    (
      `"against": "gains"`,
      `"against": "rent"`,
      `"losses[0].against": must be wages, other, interest, dividends or gains (the loss "shares")`,
    ),
    (`"limit": 0`, `"limit": -0.01`, `"losses[2].limit": can't be negative (the loss "rental")`),
  )
  expect_refusal("tables", loss_tables.replace(right, wrong), "tables: {message}")
}

const exempt_tables: Str = embed "../../example/allowances/tables.json"
const exempt_filing: Str = embed "../../example/allowances/filing.json"
const exempt_worksheet: Str = embed "../../example/allowances/worksheet.txt"

test "the README's allowances for one kind of income" with scenarios {
  with_example(() => {
    write_file("tables", exempt_tables)
    write_file("filing", exempt_filing)
    expect run_command("tables filing") == CommandResult { stdout: exempt_worksheet }

    printed = run_command("tables filing --json").stdout.words().list().join("")
    expect printed.contains(
      `"allowances":[{"name":"exempt","amount":3000.00,"allowed":3000.00,"against":"gains",`
        + `"unused":0.00},{"name":"savings","amount":1000.00,"allowed":1000.00,`
        + `"against":"interest","unused":1000.00}],"total_allowances":4000.00,`
    )
    expect printed.contains(`{"kind":"gains","income":8000.00,"losses":0.00,"from":60000.00,`)
  })
}

test "an allowance against what's no kind of income is refused" with scenarios {
  wrong = each(`"rent"`, `"Gains"`, `""`, `"any"`, `4`, `["gains"]`)
  expect_refusal(
    "tables",
    exempt_tables.replace(`"interest"`, wrong),
    `tables: "allowances.savings.against, line 9": must be wages, other, interest, dividends or gains`,
  )
}

test "an allowance against null is one with no kind" with scenarios {
  with_example(() => {
    write_file("tables", example_tables.replace(`"withdrawal"`, `"against": null, "withdrawal"`))
    expect run_command("tables filing --json") == CommandResult { stdout: example_json }
  })
}

test "a refused entry of the filing is named, and the others aren't" with scenarios {
  (field, message) = each(
    (`"expenses": {"medical": -5}`, `"expenses.medical": can't be negative`),
    (`"expenses": {"medical": 1, "medical": 2}`, `"expenses.medical": appears twice`),
    (
      `"losses_carried_in": {"shares": 5, "business": "1,000"}`,
      `"losses_carried_in.business": isn't valid`,
    ),
    (
      `"carried_in": {"solar": 1.001}`,
      `"carried_in.solar": must have at most 2 digits after the point`,
    ),
    (`"expenses": {"\u00e9l\u00e8ve\n2": -1}`, `"expenses.élève\x0a2": can't be negative`),
    (`"expenses": {"a": 1, "\u0061": 1}`, `"expenses.a": appears twice`),
    (`"expenses": {"a": 1, "": -1}`, `"expenses.": can't be negative`),
    (`"losses": [{"name": "a"}, {"name": "a"}]`, `"losses": must be an object`),
  )
  mark = each("", "\u{feff}")
  expect_refusal("filing", mark + `{"income": {}, ` + field + "}", "filing: {message}")
}

fn tables_with(field: Str) -> Text {
  `{"brackets": {"ordinary": [{"from": 0, "percent": 10}]}, ` + field + "}"
}

test "a refused entry of the tables is named" with scenarios {
  (field, message) = each(
    (
      `"allowances": {"savings": {"amount": 1, "against": "rent"}}`,
      `"allowances.savings.against": must be wages, other, interest, dividends or gains`,
    ),
    (`"allowances": {"savings": {}}`, `"allowances.savings.amount": is needed`),
    (
      `"itemized_deductions": {"medical": {"floor_percent": 200}}`,
      `"itemized_deductions.medical.floor_percent": must be from 0 to 100`,
    ),
    (`"losses": [{"against": "gains"}]`, `"losses[0].name": is needed`),
  )
  expect_refusal("tables", tables_with(field), "tables: {message}")
}

// A field whose entries go by name, with a good value and wrong ones. NAME stands for the name.
data Named { file: Str, field: Str, good: Str, wrong: List<Str> }

fn named_fields() -> List<Named> {
  amounts: List<Str> = ["NAME: -1", "NAME: 0.001", `NAME: "1,000"`, "NAME: null", "NAME: [1]"]
  filed = ["expenses", "carried_in", "losses", "losses_carried_in"].map(field => {
    Named { file: "filing", field, good: "NAME: 1", wrong: amounts }
  })

  filed + [
    Named {
      file: "tables",
      field: "itemized_deductions",
      good: `NAME: {}`,
      wrong: ["NAME: 1", `NAME: {"cap": -1}`, `NAME: {"x": 1}`, `NAME: {"cap": 1, "cap": 1}`],
    },
    Named {
      file: "tables",
      field: "allowances",
      good: `NAME: {"amount": 1}`,
      wrong: [
        `NAME: {}`,
        `NAME: {"against": 1}`,
        `NAME: {"amount": 1, "withdrawal": {"above": 1}}`,
      ],
    },
    Named {
      file: "tables",
      field: "losses",
      good: `{"name": NAME, "against": "gains"}`,
      wrong: [`{"name": NAME}`, `{"limit": -1, "name": NAME}`, `{"x": 1, "name": NAME}`],
    },
  ]
}

test "whatever is wrong with an entry, one line has its whole name" (text: Text) with scenarios {
  name = text + each("", "*.\"\\\n[1]é".repeat(20)) + "!"
  shown = system.unquoted_line(" {name}").unquoted()[1..]
  with_example(() => {
    for named in named_fields() {
      good = named.good.replace("NAME", json.quote(name))
      for wrong in named.wrong.map(it => it.replace("NAME", json.quote(name)))
          + ["{good}, {good}"] {
        neighbors = [`"north"`, `"south"`].map(it => named.good.replace("NAME", it))
        entries = neighbors.join(",\n{wrong},\n")
        value = if named.good.starts_with("NAME") { "\{{entries}}" } else { "[{entries}]" }
        field = "\"{named.field}\": {value}"
        write_file("tables", if named.file == "tables" { tables_with(field) } else { loss_tables })
        write_file("filing", if named.file == "filing" { "\{{field}}" } else { first_year })

        ran = run_command("tables filing")
        expect (ran.exit_code, ran.stdout, ran.stderr.count("\n")) == (1, "", 1)
        expect ran.stderr.starts_with("income-tax: {named.file}: \"{named.field}")
        expect ran.stderr.contains(shown)

        rest = ran.stderr.replace(shown, "")
        expect not rest.contains("north") and not rest.contains("south")
      }
    }
  })
}

test "--force can't be given twice" with scenarios {
  with_example(() => {
    write_file("tables", tables_with(`"standard_deduction": 20000`))
    write_file("filing", `{"income": {"wages": 60000}}`)
    expect worksheet("tables filing --force standard").tax == 4_000
    expect worksheet("tables filing --force itemized").tax == 6_000

    (first, second) = each(("standard", "itemized"), ("itemized", "standard"))
    ran = run_command("tables filing --force {first} --force {second}")
    expect (ran.exit_code, ran.stdout) == (2, "")
  })
}
