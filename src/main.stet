// Reads the tables and a filing from JSON files, and prints their worksheet.

import cli
import io
import json { Json }
import system
import ./methods { Method }
import ./report
import ./tax { Filing, Tables }

// Works out a year's income tax, and shows where it comes from.
data Options {
  tables: cli.File,  // JSON with the brackets, deductions, allowances and credits
  filing: cli.File,  // JSON with the year's income, expenses and payments
  force: Method?,    // use this deduction method, even if it gives more tax
  as_json: Bool,     // print the worksheet as JSON
}

Options is cli.Cli {
  tables as "TABLES", filing as "FILING", force as "--force", as_json as "--json"
}

type Failure = refused(Text) | io_failed(Text)

// An unknown field is refused, since a misspelled one would silently change the tax.
fn read_json<T: Json + Owned>(file: cli.File) -> T {
  source = io.read(file.path()) catch e { fail Failure.io_failed(e.unquoted()) }
  json.decode_strict<T>(source) catch e { fail Failure.refused("{file.path()}: {e}") }
}

fn run(options: Options) {
  tables = read_json<Tables>(options.tables)
  filing = read_json<Filing>(options.filing)
  sheet = tax.prepare(tables, filing, options.force) catch e { fail Failure.refused("{e}") }
  output = if options.as_json { json.pretty(json.encode(sheet)) + "\n" } else { report.text(sheet) }
  io.with_stdout(add => add(output)) catch e { fail Failure.io_failed("output was lost: {e}") }
}

fn main() -> u8 {
  options = cli.read<Options>("income-tax") catch e { return cli.report(e) }
  run(options) catch failure {
    return match failure {
      :refused(message) => io.report(1, "income-tax: {system.unquoted_line(message)}")
      :io_failed(message) => io.report(2, "income-tax: {system.unquoted_line(message)}")
    }
  }

  0
}
