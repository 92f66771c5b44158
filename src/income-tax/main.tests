// These tests run the real main on a simulated machine.

import tax { Worksheet }
import server/scenarios { CommandResult, run_command, write_file }
import ../cases { Case, Unit }
import ../credits { Credit, CreditLine }
import ../money

const readme: Str = embed "../../README.md"
const readme_tables: Str = embed "../../example/first/tables.json"
const readme_filing: Str = embed "../../example/first/filing.json"

const example_tables: Str = embed "../../example/tables.json"
const example_filing: Str = embed "../../example/filing.json"
const example_worksheet: Str = embed "../../example/worksheet.txt"
const example_json: Str = embed "../../example/worksheet.json"

const loss_tables: Str = embed "../../example/losses/tables.json"
const first_year: Str = embed "../../example/losses/year1.json"
const second_year: Str = embed "../../example/losses/year2.json"
const first_worksheet: Str = embed "../../example/losses/year1.txt"
const second_worksheet: Str = embed "../../example/losses/year2.txt"

const exempt_tables: Str = embed "../../example/allowances/tables.json"
const exempt_filing: Str = embed "../../example/allowances/filing.json"
const exempt_worksheet: Str = embed "../../example/allowances/worksheet.txt"

// Runs the scene on a machine that has these in the files `tables` and `filing`.
fn with_files(tables: Str, filing: Str, scene: fn()) {
  files = [("tables", tables.bytes), ("filing", filing.bytes)]
  scenarios.run(main, autostart: false, files: files, scene)
}

// Tables with one bracket of 10%, and this field.
fn tables_with(field: Str) -> Text {
  `{"brackets": {"ordinary": [{"from": 0, "percent": 10}]}, ` + field + "}"
}

// A filing with no income, and this field.
fn filing_with(field: Str) -> Text { `{"income": {}, ` + field + "}" }

fn printed_json(options: Str = "") -> Text { run_command("tables filing {options} --json").stdout }

fn worksheet(options: Str = "") -> Worksheet {
  json.decode_strict<Worksheet>(printed_json(options))
}

fn without_spaces(text: Str) -> Text { text.words().list().join("") }

// What's printed.

test "the README's first return runs as shown" with scenarios {
  with_files(readme_tables, readme_filing, () => {
    ran = run_command("tables filing")
    expect (ran.exit_code, ran.stderr) == (0, "")
    for shown in [readme_tables, readme_filing, ran.stdout[..]] {
      expect readme.contains("```\n{shown}```\n")
    }
  })
}

test "the example's worksheet" with scenarios {
  with_files(example_tables, example_filing, () => {
    expect run_command("tables filing") == CommandResult { stdout: example_worksheet }
    expect run_command("tables filing --json") == CommandResult { stdout: example_json }
  })
}

test "the README's allowances for one kind of income" with scenarios {
  with_files(exempt_tables, exempt_filing, () => {
    expect run_command("tables filing") == CommandResult { stdout: exempt_worksheet }

    printed = without_spaces(printed_json())
    expect printed.contains(
      `"allowances":[{"name":"exempt","amount":3000.00,"allowed":3000.00,"against":"gains",`
        + `"unused":0.00},{"name":"savings","amount":1000.00,"allowed":1000.00,`
        + `"against":"interest","unused":1000.00}],"total_allowances":4000.00,`
    )
    expect printed.contains(`{"kind":"gains","income":8000.00,"losses":0.00,"from":60000.00,`)
  })
}

test "a loss's figures are written by the names in the README" with scenarios {
  filing = `{"income": {"wages": 12000, "gains": 7}, "losses": {"shares": 5000}}`
  with_files(loss_tables, filing, () => {
    printed = without_spaces(printed_json())
    expect printed.starts_with(
      `{"total_income":12007.00,"losses":[{"name":"shares","available":5000.00,"against_own":7.00,`
        + `"against_other":3000.00,"given_back":1000.00,"carried":2993.00},{"name":"business",`
    )
    expect printed.contains(`"income_after_losses":9000.00,`)
    expect printed.contains(`{"kind":"wages","income":12000.00,"losses":3000.00,`)
  })
}

test "the command prints what the library returns" (case: Case, unit: Unit) with scenarios {
  (tables, filing) = cases.inputs(case, unit)
  sheet = tax.prepare(tables, filing, case.force)
  options = if case.force is some(method) { "--force {method.name}" } else { "" }
  with_files(json.encode(tables), json.encode(filing), () => {
    expect run_command("tables filing {options}") == CommandResult { stdout: report.text(sheet) }
    expect worksheet(options) == sheet
  })
}

// What's read.

test "each kind of income and its schedule are read by the names in the README" with scenarios {
  tables = `{"brackets": {"gains": [{"from": 0, "percent": 4.0001}], `
    + `"dividends": [{"from": 0, "percent": 3}], "interest": [{"from": 0, "percent": 2}], `
    + `"ordinary": [{"from": 0, "percent": 1}]}}`
  filing =
    `{"income": {"gains": 50000, "dividends": 400, "interest": 300, "other": 200, "wages": 100}}`
  with_files(tables, filing, () => {
    expect worksheet().standard.layers.map(layer => layer.slices[0].tax) == [1, 2, 6, 12, 2_000.05]
  })
}

test "an allowance against null is one with no kind" with scenarios {
  tables = example_tables.replace(`"withdrawal"`, `"against": null, "withdrawal"`)
  with_files(tables, example_filing, () => {
    expect run_command("tables filing --json") == CommandResult { stdout: example_json }
  })
}

test "null for a separate schedule, a cap, a withdrawal or a limit means none" with scenarios {
  // The tables leave a field out wherever they have its name in capitals.
  tables = `{"brackets": {"ordinary": [{"from": 0, "percent": 10}] INTEREST DIVIDENDS GAINS},`
    + `"itemized_deductions": {"medical": {"floor_percent": 5 CAP}},`
    + `"allowances": {"personal": {"amount": 4000 WITHDRAWAL}},`
    + `"losses": [{"name": "shares", "against": "gains" LIMIT}]}`
  filing = `{"income": {"wages": 60000, "interest": 100, "dividends": 200, "gains": 9000},`
    + `"expenses": {"medical": 9000}, "losses": {"shares": 8000}, `
    + `"losses_carried_in": {"shares": 5000}}`

  fields = ["interest", "dividends", "gains", "cap", "withdrawal", "limit"]
  chosen = each(fields)
  var left_out = copy tables
  var with_null = tables.replace(chosen.upper_ascii(), ", \"{chosen}\": null")
  for field in fields {
    left_out = left_out.replace(field.upper_ascii(), "")
    with_null = with_null.replace(field.upper_ascii(), "")
  }

  with_files(left_out, filing, () => {
    expected = worksheet()
    write_file("tables", with_null)
    expect worksheet() == expected
  })
}

test "zeros after the point aren't thousands, even in quotes" with scenarios {
  with_files(example_tables, `{"income": {"wages": 72}}`, () => {
    expected = worksheet()
    write_file("filing", `{"income": {"wages": ` + each(`72.000`, `"72.000"`) + "}}")
    expect worksheet() == expected
  })
}

// The options.

test "the example itemizes, unless it's forced not to" with scenarios {
  with_files(example_tables, example_filing, () => {
    free = worksheet()
    expect (free.method, free.tax, free.settlement.refund) == (:itemized, 8_460.81, 3_500)
    expect free.settlement.carry_forward.get("solar") == 839.19

    forced = worksheet("--force standard")
    expect (forced.method, forced.tax) == (:standard, 9_045.86)
    expect forced.settlement.carry_forward.get("solar") == 254.14
  })
}

test "--force can't be given twice" with scenarios {
  with_files(tables_with(`"standard_deduction": 20000`), `{"income": {"wages": 60000}}`, () => {
    expect worksheet("--force standard").tax == 4_000
    expect worksheet("--force itemized").tax == 6_000

    (first, second) = each(("standard", "itemized"), ("itemized", "standard"))
    ran = run_command("tables filing --force {first} --force {second}")
    expect (ran.exit_code, ran.stdout) == (2, "")
  })
}

test "a missing file or a wrong option exits with 2" with scenarios {
  with_files(example_tables, example_filing, () => {
    expect run_command("tables x")
      == CommandResult { exit_code: 2, stderr: "income-tax: x: no such file or folder\n" }
    expect run_command("tables filing --force both").exit_code == 2
  })
}

test "--help prints the usage" with scenarios {
  scenarios.run(main, autostart: false, () => {
    ran = run_command("--help")
    expect (ran.exit_code, ran.stderr) == (0, "")
    expect ran.stdout.starts_with("usage: income-tax [options] TABLES FILING\nWorks out")
  })
}

// From one year to the next.

// Cuts one of the settlement's objects out of what --json prints, byte for byte, as a user would.
fn printed_object(field: Str) -> Text {
  printed = printed_json()
  rest = printed.cut_text("\n    \"{field}\": ").1 else panic("no {field} was printed")
  if rest.starts_with("\{}") { "\{}" } else { rest.cut_text("\n    }").0 + "\n    }" }
}

fn write_filing(wages: Str, carried_in: Str) {
  write_file("filing", `{"income": {"wages": ` + wages + `}, "carried_in": ` + carried_in + "}")
}

test "what --json carries forward is next year's carried_in" with scenarios {
  with_files(example_tables, example_filing, () => {
    // The example leaves 839.19 of the solar credit, and there's no new credit after that.
    carried = printed_object("carry_forward")
    later_tables =
      tables_with(`"credits": [{"name": "solar", "kind": "nonrefundable", "amount": 0}]`)
    write_file("tables", later_tables)
    write_filing("5000", carried)
    expect worksheet().credits == [
      CreditLine {
        name: "solar",
        kind: :nonrefundable,
        available: 839.19,
        used: 500,
        unused: 339.19,
      },
    ]

    // The third year uses the rest.
    write_filing("5000", printed_object("carry_forward"))
    expect worksheet().settlement.owed == 160.81
    expect printed_object("carry_forward") == "\{}"

    // If it's listed as expiring, what this year doesn't use is lost.
    write_file("tables", later_tables.replace("nonrefundable", "expiring"))
    write_filing("5000", carried)
    expect worksheet().credits[0].unused == 339.19
    expect printed_object("carry_forward") == "\{}"
  })
}

test "last year's tables grant a credit again, on top of what's carried in" with scenarios {
  with_files(example_tables, example_filing.replace(`"solar": 800`, `"solar": 839.19`), () => {
    sheet = worksheet()
    expect (sheet.credits[1].name, sheet.credits[1].available) == ("solar", 7_839.19)
    expect (sheet.settlement.carry_forward.get("solar"), sheet.settlement.refund) == (878.38, 3_500)
  })
}

test "no cent of a credit is lost between years" (case: Case, unit: Unit) with scenarios {
  (tables, filing) = cases.inputs(case, unit)
  first = tax.prepare(tables, filing)
  later = Tables { ..tables, credits: tables.credits.map(credit => Credit { ..credit, amount: 0 }) }
  with_files(json.encode(tables), json.encode(filing), () => {
    write_filing("0", printed_object("carry_forward"))
    write_file("tables", json.encode(later))
    expect worksheet().credits.map(line => line.available.units)
      == first.credits.map(line => if line.kind == :nonrefundable { line.unused.units } else { 0 })
  })
}

test "any name and any amount can be carried" (name: Text) with scenarios {
  credit = Credit { name, kind: :nonrefundable, amount: money.max_money }
  tables = Tables { ..json.decode_strict<Tables>(example_tables), credits: [credit] }
  later = Tables { ..tables, credits: [Credit { ..credit, amount: 0 }] }
  with_files(json.encode(tables), filing_with(`"carried_in": {}`), () => {
    write_filing("0", printed_object("carry_forward"))
    write_file("tables", json.encode(later))
    expect worksheet().settlement.carry_forward == Map.of_pairs([(name, money.max_money)])
  })
}

test "the README's two years with a loss" with scenarios {
  with_files(loss_tables, first_year, () => {
    expect run_command("tables filing") == CommandResult { stdout: first_worksheet }

    carried = printed_object("loss_carry_forward")
    expect without_spaces(carried) == `{"shares":3000.00}`
    write_file("filing", second_year.replace(`{"shares": 3000.00}`, carried))
    expect run_command("tables filing") == CommandResult { stdout: second_worksheet }
    expect printed_object("loss_carry_forward") == "\{}"
  })
}

test "no cent of a loss is lost between years" (case: Case, unit: Unit) with scenarios {
  (tables, filing) = cases.inputs(case, unit)
  with_files(json.encode(tables), json.encode(filing), () => {
    write_file(
      "filing",
      filing_with(`"losses_carried_in": ` + printed_object("loss_carry_forward")),
    )
    expect worksheet().losses.map(line => line.available)
      == tax.prepare(tables, filing).losses.map(line => line.carried)
  })
}

// Refusals, by what's wrong.

fn expect_refusal(tables: Str, filing: Str, message: Str) {
  with_files(tables, filing, () => {
    expect run_command("tables filing")
      == CommandResult { exit_code: 1, stderr: "income-tax: {message}\n" }
  })
}

// The filing is tried with and without a byte-order mark, which moves the offset of a mistake.
fn expect_bad_filing(filing: Str, message: Str) {
  expect_refusal(example_tables, each("", "\u{feff}") + filing, "filing: {message}")
}

fn expect_bad_tables(tables: Str, message: Str) {
  expect_refusal(tables, example_filing, "tables: {message}")
}

test "a file that isn't JSON is refused as a whole" with scenarios {
  (filing, message) = each(
    ("", "filing: must be JSON, but is empty"),
    (`{"income": `, "filing: must be JSON, but ends too soon"),
  )
  expect_refusal(example_tables, filing, message)
}

test "a filed amount can't be negative, too exact or too large" with scenarios {
  (filing, message) = each(
    (`{"income": {"wages": -1}}`, `"income.wages": can't be negative`),
    (`{"income": {"wages": 1.001}}`, `"income.wages": must have at most 2 digits after the point`),
    (`{"income": {"wages": 92233720368547758.08}}`, `"income.wages": is out of range`),
    (`{"income": {}, "expenses": {"medical": -5}}`, `"expenses.medical": can't be negative`),
    (`{"income": {}, "carried_in": {"solar": -1}}`, `"carried_in.solar": can't be negative`),
    (
      `{"income": {}, "carried_in": {"solar": 1.001}}`,
      `"carried_in.solar": must have at most 2 digits after the point`,
    ),
    (`{"income": {}, "losses": {"shares": -1}}`, `"losses.shares": can't be negative`),
    (
      `{"income": {}, "losses_carried_in": {"shares": -1}}`,
      `"losses_carried_in.shares": can't be negative`,
    ),
    (
      `{"income": {}, "losses_carried_in": {"shares": 5, "business": "1,000"}}`,
      `"losses_carried_in.business": isn't valid`,
    ),
  )
  expect_bad_filing(filing, message)
}

test "amounts that each fit can't add up to too much" with scenarios {
  expect_refusal(
    example_tables,
    `{"income": {"wages": 92233720368547758.07, "gains": 0.01}}`,
    "the amounts add up to more than 92233720368547758.07",
  )
}

test "a filing's field can't be unknown, given twice or of the wrong shape" with scenarios {
  (filing, message) = each(
    (`{"Income": {}}`, "line 1: Income isn't allowed here. Did you mean income?"),
    (`{"income": {"wage": 1}}`, `"income": line 1: wage isn't allowed here. Did you mean wages?`),
    (`{"income": {"wages": 1, "wages": 2}}`, `"income.wages": appears twice`),
    (`{"income": {}, "losses": [{"name": "a"}, {"name": "a"}]}`, `"losses": must be an object`),
  )
  expect_bad_filing(filing, message)
}

test "a filing can't give an entry twice" with scenarios {
  (field, message) = each(
    (`"expenses": {"a": 1, "a": 2}`, `"expenses.a": appears twice`),
    (`"expenses": {"a": 1, "\u0061": 1}`, `"expenses.a": appears twice`),
    (`"expenses": {"medical": 1, "medical": 2}`, `"expenses.medical": appears twice`),
    (`"losses": {"shares": 1, "shares": 2}`, `"losses.shares": appears twice`),
    (
      `"losses_carried_in": {"shares": 1, "shares": 2}`,
      `"losses_carried_in.shares": appears twice`,
    ),
  )
  expect_bad_filing(filing_with(field), message)
}

test "a filing can't name what the tables don't allow" with scenarios {
  (tables, field, message) = each(
    (
      example_tables,
      `"expenses": {"yacht": 1}`,
      `the tables have no itemized deduction for the expense "yacht"`,
    ),
    (
      example_tables,
      `"expenses": {"Medical": 1}`,
      `the tables have no itemized deduction for the expense "Medical"`,
    ),
    (
      example_tables,
      `"carried_in": {"wind": 1}`,
      `the credit "wind" is carried in, but isn't in the tables`,
    ),
    (
      example_tables,
      `"carried_in": {"child": 1}`,
      `the credit "child" is refundable, so it can't be carried in`,
    ),
    (loss_tables, `"losses": {"farm": 1}`, `the loss "farm" isn't in the tables`),
    (loss_tables, `"losses_carried_in": {"farm": 1}`, `the loss "farm" isn't in the tables`),
  )
  expect_refusal(tables, filing_with(field), message)
}

test "a schedule must start from 0 and rise" with scenarios {
  (right, wrong, message) = each(
    (
      `0, "percent": 10`,
      `1, "percent": 10`,
      `"brackets.ordinary": the first bracket must start from 0`,
    ),
    (
      `0, "percent": 0}`,
      `1, "percent": 0}`,
      `"brackets.gains": the first bracket must start from 0`,
    ),
    ("48000", "12000", `"brackets.ordinary": each bracket must start above the one before it`),
  )
  expect_bad_tables(example_tables.replace(right, wrong), message)
}

test "a percentage or a limit in the tables must be in range" with scenarios {
  (tables, message) = each(
    (
      example_tables.replace(": 22", ": 101"),
      `"brackets.ordinary[2].percent": must be from 0 to 100`,
    ),
    (
      example_tables.replace(": 22", ": -1"),
      `"brackets.ordinary[2].percent": must be from 0 to 100`,
    ),
    (
      example_tables.replace(": 22", ": 22.00001"),
      `"brackets.ordinary[2].percent": must have at most 4 digits after the point`,
    ),
    (
      tables_with(`"itemized_deductions": {"medical": {"floor_percent": 200}}`),
      `"itemized_deductions.medical.floor_percent": must be from 0 to 100`,
    ),
    (
      loss_tables.replace(`"limit": 0`, `"limit": -0.01`),
      `"losses[2].limit": can't be negative (the loss "rental")`,
    ),
  )
  expect_bad_tables(tables, message)
}

test "a field of the tables can't be misspelled or missing" with scenarios {
  (tables, message) = each(
    (
      example_tables.replace("withdrawal", "withdrawl"),
      `"allowances.personal": line 20: withdrawl isn't allowed here. Did you mean withdrawal?`,
    ),
    (example_tables.replace(`"kind": "expiring", `, ""), `"credits[0].kind": is needed`),
    (tables_with(`"allowances": {"savings": {}}`), `"allowances.savings.amount": is needed`),
    (tables_with(`"losses": [{"against": "gains"}]`), `"losses[0].name": is needed`),
  )
  expect_bad_tables(tables, message)
}

test "null is refused for the standard deduction and for a floor" with scenarios {
  (field, message) = each(
    (`"standard_deduction": null`, `"standard_deduction": is null`),
    (
      `"itemized_deductions": {"medical": {"floor_percent": null}}`,
      `"itemized_deductions.medical.floor_percent": is null`,
    ),
  )
  expect_bad_tables(tables_with(field), message)
}

test "the tables can't list a credit or a loss twice, and only the loss is named" with scenarios {
  (tables, message) = each(
    (example_tables.replace("education", "solar"), `"credits": two credits have the same name`),
    (
      loss_tables.replace("business", "shares"),
      `"losses": two losses have the same name (the loss "shares")`,
    ),
  )
  expect_bad_tables(tables, message)
}

test "an allowance or a loss must be against a kind of income" with scenarios {
  reason = "must be wages, other, interest, dividends or gains"
  (tables, message) = each(
    (
      exempt_tables.replace(
        `"interest"`,
        each(`"rent"`, `"Gains"`, `""`, `"any"`, `4`, `["gains"]`),
      ),
      "\"allowances.savings.against, line 9\": {reason}",
    ),
    (
      tables_with(`"allowances": {"savings": {"amount": 1, "against": "rent"}}`),
      "\"allowances.savings.against\": {reason}",
    ),
    (
      loss_tables.replace(`"against": "gains"`, `"against": "rent"`),
      "\"losses[0].against\": {reason} (the loss \"shares\")",
    ),
  )
  expect_bad_tables(tables, message)
}

// The name that a refusal gives.

test "an entry's name may be empty, or have accents and control characters" with scenarios {
  (field, message) = each(
    (`"expenses": {"\u00e9l\u00e8ve\n2": -1}`, `"expenses.élève\x0a2": can't be negative`),
    (`"expenses": {"a": 1, "": -1}`, `"expenses.": can't be negative`),
  )
  expect_bad_filing(filing_with(field), message)
}

// A field whose entries go by name, with a good value and wrong ones. NAME stands for the name.
data Named { file: Str, field: Str, good: Str, wrong: List<Str> }

fn named_fields() -> List<Named> {
  amounts: List<Str> = ["NAME: -1", "NAME: 0.001", `NAME: "1,000"`, "NAME: null", "NAME: [1]"]
  filed = ["expenses", "carried_in", "losses", "losses_carried_in"].map(field => {
    Named { file: "filing", field, good: "NAME: 1", wrong: amounts }
  })

  filed + [
    Named {
      file: "tables",
      field: "itemized_deductions",
      good: `NAME: {}`,
      wrong: ["NAME: 1", `NAME: {"cap": -1}`, `NAME: {"x": 1}`, `NAME: {"cap": 1, "cap": 1}`],
    },
    Named {
      file: "tables",
      field: "allowances",
      good: `NAME: {"amount": 1}`,
      wrong: [
        `NAME: {}`,
        `NAME: {"against": 1}`,
        `NAME: {"amount": 1, "withdrawal": {"above": 1}}`,
      ],
    },
    Named {
      file: "tables",
      field: "losses",
      good: `{"name": NAME, "against": "gains"}`,
      wrong: [`{"name": NAME}`, `{"limit": -1, "name": NAME}`, `{"x": 1, "name": NAME}`],
    },
  ]
}

test "whatever is wrong with an entry, one line has its whole name" (text: Text) with scenarios {
  name = text + each("", "*.\"\\\n[1]é".repeat(20)) + "!"
  shown = system.unquoted_line(" {name}").unquoted()[1..]
  with_files(loss_tables, first_year, () => {
    for named in named_fields() {
      good = named.good.replace("NAME", json.quote(name))
      for wrong in named.wrong.map(it => it.replace("NAME", json.quote(name)))
          + ["{good}, {good}"] {
        neighbors = [`"north"`, `"south"`].map(it => named.good.replace("NAME", it))
        entries = neighbors.join(",\n{wrong},\n")
        value = if named.good.starts_with("NAME") { "\{{entries}}" } else { "[{entries}]" }
        field = "\"{named.field}\": {value}"
        write_file("tables", if named.file == "tables" { tables_with(field) } else { loss_tables })
        write_file("filing", if named.file == "filing" { "\{{field}}" } else { first_year })

        ran = run_command("tables filing")
        expect (ran.exit_code, ran.stdout, ran.stderr.count("\n")) == (1, "", 1)
        expect ran.stderr.starts_with("income-tax: {named.file}: \"{named.field}")
        expect ran.stderr.contains(shown)

        rest = ran.stderr.replace(shown, "")
        expect not rest.contains("north") and not rest.contains("south")
      }
    }
  })
}
