#!/bin/sh
# Another project can add this library with `stet add`, and work out a tax with it.
set -eu

library=$(cd "$(dirname "$0")/.." && pwd)
scratch=$(mktemp -d)
trap 'rm -rf "$scratch"' EXIT
cd "$scratch"

stet new . tool empty
stet add "$library" home/tax
cat > src/main.stet <<'END'
import home/tax { Bracket, Filing, Income, Schedules, Tables }
import home/tax/report

fn main() {
  tables = Tables {
    brackets: Schedules {
      ordinary: [Bracket { from: 0, percent: 10 }, Bracket { from: 20_000, percent: 25 }],
    },
    standard_deduction: 10_000,
  }
  sheet = tax.prepare(tables, Filing { income: Income { wages: 50_000 }, paid: 6_000 })
  Console.print("owed: {sheet.settlement.owed}")  // owed: 1000.00
  Console.print(report.text(sheet))
}
END

stet run src/main.stet > printed
cat printed
grep -qx 'owed: 1000\.00' printed
grep -qxE '  owed +1,000\.00' printed
