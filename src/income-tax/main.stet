// Reads the tables and a filing from JSON files, and prints their worksheet.

import cli
import io
import json { Json }
import system
import tax { Filing, Method, Tables }
import tax/report
import ./refusals

// Works out a year's income tax, and shows where it comes from.
data Options {
  tables: cli.File,  // JSON with the brackets, deductions, allowances and credits
  filing: cli.File,  // JSON with the year's income, expenses and payments
  force: Method?,    // use this deduction method, even if it gives more tax
  as_json: Bool,     // print the worksheet as JSON
}

Options is cli.Cli {
  tables as "TABLES", filing as "FILING", force as "--force", as_json as "--json"
}

type Failure = bad_usage(cli.Error) | refused(Text) | io_failed(Text)

// An unknown field is refused, since a misspelled one would silently change the tax.
fn read_json<T: Json + Owned>(file: cli.File) -> T {
  source = io.read(file.path()) catch e { fail Failure.io_failed(e.unquoted()) }
  json.decode_strict<T>(source) catch e {
    fail Failure.refused("{file.path()}: {refusals.message(source, e)}")
  }
}

// The other ways to print end the program with their own exit code if the reader has gone.
fn print(output: Str) {
  io.write_stdout(output) catch e { fail Failure.io_failed("output was lost: {e}") }
}

fn run() {
  options = cli.read<Options>("income-tax", reject_repeats: true, prints_help: false) catch e {
    if e.reason != :help { fail Failure.bad_usage(e) }
    return print(e.help.map(line => "{line}\n").join(""))
  }

  tables = read_json<Tables>(options.tables)
  filing = read_json<Filing>(options.filing)
  sheet = tax.prepare(tables, filing, options.force) catch e { fail Failure.refused("{e}") }
  print(if options.as_json { json.pretty(json.encode(sheet)) + "\n" } else { report.text(sheet) })
}

fn main() -> u8 {
  run() catch failure {
    return match failure {
      :bad_usage(e) => cli.report(e)
      :refused(message) => io.report(1, "income-tax: {system.unquoted_line(message)}")
      :io_failed(message) => io.report(2, "income-tax: {system.unquoted_line(message)}")
    }
  }

  0
}
