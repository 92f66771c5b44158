# Personal Income Tax Worksheet

A Stet library, with a small command, that works out a year's income tax from your own tables and shows where it comes from. It withdraws allowances as income rises, tries both the standard and the itemized deduction, stacks investment income above wages, and uses credits in order. You get what's owed or refunded, and the credits to carry into next year.

## The command

    stet build src/income-tax/main.stet -o tmp/income-tax
    tmp/income-tax example/tables.json example/filing.json
    tmp/income-tax example/tables.json example/filing.json --force standard
    tmp/income-tax example/tables.json example/filing.json --json

The first prints [example/worksheet.txt](example/worksheet.txt), and the last [example/worksheet.json](example/worksheet.json). `--force` takes `standard` or `itemized`. The command exits with 1 if the tables or the filing are refused, and with 2 for a wrong option, a file that can't be read or output that can't be written, as on a full disk or a closed pipe.

Amounts have at most two decimal places, and can't be negative. Percentages are from 0 to 100, with at most four places. The example's figures are made up.

**The tables** ([example](example/tables.json)) need only `brackets.ordinary`.

| Field | What it holds |
|-|-|
| `brackets` | The `ordinary` schedule, and any separate ones for `interest`, `dividends` and `gains`. Each is a rising list of `{from, percent}` that starts from 0. |
| `standard_deduction` | An amount. |
| `itemized_deductions` | A rule for each kind of expense. Only the part above `floor_percent` of total income counts, and then only up to `cap`. Both are optional. |
| `allowances` | Each has an `amount`. With a `withdrawal`, it shrinks by `percent` of the total income that's `above` a threshold. They apply under both methods. |
| `credits` | A list of `{name, kind, amount}`, in the order of use. The unused part of a `refundable` credit is paid out, that of a `nonrefundable` one is carried forward, and that of an `expiring` one is lost. |

**The filing** ([example](example/filing.json)) needs only `income`.

| Field | What it holds |
|-|-|
| `income` | Any of `wages`, `other` (such as a pension), `interest`, `dividends` and `gains`. They're stacked in that order, from the bottom. |
| `expenses` | What was spent, by the names in `itemized_deductions`. |
| `carried_in` | Last year's `settlement.carry_forward`, as `--json` prints it. |
| `paid` | Tax that was withheld, or paid in advance. |

## The library

Add this folder to your project with `stet add DIR home/tax`, where `home` is any scope that you like. Then call `prepare` in [tax.stet](tax.stet), which reads no files and prints nothing. `Tables` and `Filing` have the fields above.

```stet
import home/tax { Bracket, Filing, Income, Schedules, Tables }
import home/tax/report

fn main() {
  tables = Tables {
    brackets: Schedules {
      ordinary: [Bracket { from: 0, percent: 10 }, Bracket { from: 20_000, percent: 25 }],
    },
    standard_deduction: 10_000,
  }
  sheet = tax.prepare(tables, Filing { income: Income { wages: 50_000 }, paid: 6_000 })
  Console.print("owed: {sheet.settlement.owed}")  // owed: 1000.00
  Console.print(report.text(sheet))
}
```

`report.text` is for a worksheet as `prepare` returned it, and may panic on one whose figures were changed.

Pass `force: :standard` or `force: :itemized` to choose the method. `prepare` fails with `tax.UnknownExpense`, `tax.BadCarry` or `tax.TooLarge`.

## What's proved

For all tables and filings, of the worksheet that `prepare` returns:

- A forced method is used, and is marked as forced. Otherwise the method is the one that gives less tax, or the standard deduction in a tie, and forcing the other never leaves you owing less or getting more back.
- Every taxable cent is in exactly one line of the brackets, and each line lies within one bracket and is taxed at its rate, to the nearest cent. A kind of income has one line for each bracket that it reaches, from the lowest. The tax is the sum of the lines.
- Interest, dividends and gains each use their own schedule if the tables give one. All other income uses the ordinary schedule.
- Each kind of income is there once, with its full amount, even if none of it is taxable. They're stacked in the order above, and deductions come off the bottom.
- Allowances and itemized deductions are what the tables allow at your income, and each has a line with its name and its full amount. An allowance never rises with income, goes below zero, or falls by more than the extra income.
- Each credit pays all that it can of the tax left by those before it. Exactly the unused parts of the nonrefundable ones are carried forward.
- The tax after credits, the credits paid out, and what's owed or refunded follow exactly from the credits' lines and from what you paid, which is recorded as you gave it.
- A refund is never more than what you paid plus this year's refundable credits, and you never owe more than your income.
- `prepare` never panics. So long as all the amounts together fit in about 92 quadrillion, it refuses only an unknown expense, or a carried-in credit that's unknown or refundable.

**Checked at run time:** the ranges of amounts and percentages, the order of brackets, and that credits have different names. A file that breaks one is refused. In code, building such a value panics, so use `Money.of`, `Schedule.of` and the like for values from outside.

**Only tested:** the proofs start at the `Tables` and `Filing` that `prepare` is given, and stop at the `Worksheet` that it returns. So they don't cover these:

- The printed worksheet. It's read back on drawn inputs, to see that its figures are the worksheet's and that they add up. Its spacing and commas are compared only on examples.
- Reading and writing JSON, including giving one year's printed `carry_forward` to the next year.
- The options, the exit codes, and which reason a refusal gives.
- That another project can add the library, and use its types.

The tests also compare `prepare` with two models, on percentages of up to four places. One handles a cent at a time, and the other writes out every field of the worksheet, for amounts up to 90 quadrillion. A script runs the built program on tables with 100,000 rows each.
