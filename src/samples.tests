// Tables and helpers for the tests that are worked by hand.

import json
import ./allowances { Allowance }
import ./money { Money }
import ../tax { Tables, Worksheet }

const example_json: Str = embed "../example/losses/tables.json"

// - Ordinary income is taxed at 10%, and at 20% from 40,000.
// - Gains are taxed at 0%, and at 15% from 50,000.
// - The standard deduction is 10,000. `medical` has a floor of 5%, and `charity` has none.
// - `shares` is a loss against gains, with a limit of 3,000. `business` and `rental` are against
//   other income, with no limit and a limit of 0.
pub fn example_tables() -> Tables { json.decode_strict<Tables>(example_json) }

// Adds an allowance at the end of the table, or replaces the one that has this name.
pub fn with_allowance(take tables: Tables, name: Str, allowance: Allowance) -> Tables {
  tables.allowances[name] = allowance
  tables
}

// The example's tables, with 3,000 of gains and 1,000 of interest exempt.
pub fn exempt_tables() -> Tables {
  tables = with_allowance(example_tables(), "exempt", Allowance { amount: 3_000, against: :gains })
  with_allowance(tables, "savings", Allowance { amount: 1_000, against: :interest })
}

pub fn amounts(pairs: [(Text, Money)]) -> Map<Text, Money> { Map.of(pairs, pair => pair) }

// What losses took from each kind of income, from the bottom of the stack up.
pub fn taken_by_kind(sheet: Worksheet) -> List<Money> {
  sheet.assessment(sheet.method).layers.map(layer => layer.losses)
}

pub fn unused_allowances(sheet: Worksheet) -> List<Money?> {
  sheet.allowances.map(line => line.unused)
}
