# Personal Income Tax Worksheet

This program works out a year's income tax, and shows where each part of it comes from. It's for people who are preparing a return. It knows no country's rules, so you give it your own tables of brackets, deductions, allowances and credits, along with your income and expenses. It tells you what you owe or get back, and which credits and losses to carry into next year.

It's a library written in Stet, with a small command. The figures in all the examples are made up.

## A first return

You write two JSON files. The *tables* hold the year's rules, as [example/first/tables.json](example/first/tables.json) does:

```
{
  "brackets": {
    "ordinary": [{"from": 0, "percent": 10}, {"from": 40000, "percent": 20}],
    "gains": [{"from": 0, "percent": 0}, {"from": 50000, "percent": 15}]
  },
  "standard_deduction": 10000,
  "itemized_deductions": {"charity": {}},
  "credits": [{"name": "solar", "kind": "nonrefundable", "amount": 500}]
}
```

The *filing* holds your facts. In [example/first/filing.json](example/first/filing.json), 5,200 of tax has already been paid:

```
{
  "income": {"wages": 55000, "gains": 8000},
  "expenses": {"charity": 2000},
  "paid": 5200
}
```

From this folder, build the command and run it on the two files:

    stet build src/income-tax/main.stet -o tmp/income-tax
    tmp/income-tax example/first/tables.json example/first/filing.json

It prints this worksheet:

```
Income      Amount   Deducted    Taxable
  wages  55,000.00  10,000.00  45,000.00
  gains   8,000.00       0.00   8,000.00
  total  63,000.00  10,000.00  53,000.00

Expenses      Spent   Allowed
  charity  2,000.00  2,000.00

Method      Deduction  Allowances    Taxable       Tax
  standard  10,000.00        0.00  53,000.00  5,450.00  chosen
  itemized   2,000.00        0.00  61,000.00  7,800.00

Brackets       From         To     Amount  Rate       Tax
  wages        0.00  40,000.00  40,000.00   10%  4,000.00
  wages   40,000.00  45,000.00   5,000.00   20%  1,000.00
  gains   45,000.00  50,000.00   5,000.00    0%      0.00
  gains   50,000.00  53,000.00   3,000.00   15%    450.00

Credits  Available    Used  Unused
  solar     500.00  500.00    0.00

Result                Amount
  tax               5,450.00
  credits used        500.00
  credits paid out      0.00
  already paid      5,200.00
  refund              250.00
```

The program tried both deduction methods, and chose the standard one because it gives less tax. The deduction came off the wages, and the gains were stacked on top of what was left, so 3,000 of them reached the 15% bracket. The credit and the tax already paid come to 250 more than the tax, and that's the refund.

Add `--json` to get the worksheet as JSON. Add `--force standard` or `--force itemized` to choose the method yourself. A fuller example, [example/tables.json](example/tables.json) with [example/filing.json](example/filing.json), prints [this worksheet](example/worksheet.txt) and [this JSON](example/worksheet.json).

The rest of this page covers [the two files](#the-two-files), [losses](#losses), [allowances for one kind of income](#an-allowance-for-one-kind-of-income), [refusals](#refusals-and-exit-codes), [the library](#the-library), and [what's proved and what's only tested](#whats-proved).

## The two files

**The tables** need only `brackets.ordinary`.

| Field | What it holds |
|-|-|
| `brackets` | The `ordinary` schedule, and any separate ones for `interest`, `dividends` and `gains`. Each is a rising list of `{from, percent}` that starts from 0. |
| `standard_deduction` | The amount that's deducted if you don't itemize. |
| `itemized_deductions` | A rule for each kind of expense. Only the part above `floor_percent` of the income after losses counts, and then only up to `cap`. Both are optional. |
| `allowances` | Each has an `amount`. With a `withdrawal`, it shrinks by `percent` of the income after losses that's `above` a threshold. They apply under both methods. With `against`, which names a kind of income, one comes off [that kind alone](#an-allowance-for-one-kind-of-income). |
| `credits` | A list of `{name, kind, amount}`, in the order of use. The unused part of a `refundable` credit is paid out, that of a `nonrefundable` one is carried forward, and that of an `expiring` one is lost. |
| `losses` | A list of `{name, against, limit}`, in the order of use. `against` is the loss's own kind of income. `limit` is the most that it may take from other kinds in a year, and if it's left out there's no limit. |

**A refundable credit that's listed first can waste a later credit.** It uses up tax that the later one could have paid. With 500 of tax, an `expiring` 500 and then a `refundable` 500 get you a refund of 500. The other way round there's no refund, and the expiring credit is lost. So list refundable credits last, unless your rules say otherwise.

**Last year's tables, if you reuse them, grant each credit's `amount` again,** on top of what's carried in. To use only what's carried in, list the credit with an `amount` of 0.

**The filing** needs only `income`.

| Field | What it holds |
|-|-|
| `income` | Any of `wages`, `other` (such as a pension), `interest`, `dividends` and `gains`. They're stacked in that order, from the bottom. |
| `expenses` | What was spent, by the names in `itemized_deductions`. |
| `carried_in` | Last year's `settlement.carry_forward`, as `--json` prints it. |
| `paid` | Tax that was withheld, or paid in advance. |
| `losses` | This year's losses, by the names in the tables' `losses`. |
| `losses_carried_in` | Last year's `settlement.loss_carry_forward`, as `--json` prints it. A loss's two amounts are added, and share its limit. |

Amounts have at most two decimal places, and can't be negative, so a loss is given as a positive amount. An amount may be in quotes, as in `"5.25"`. Percentages are from 0 to 100, with at most four places.

**A point is always a decimal point, so `72.000` is read as 72,** even in quotes, and not as 72 thousand. Zeros at the end don't count as places, so it isn't refused.

## Losses

A loss lowers your income before anything else is deducted. The program takes five steps:

1. In the table's order, each loss takes all that it can from its own kind.
2. Then, in the same order, the rest of each takes up to its limit from the remaining income, from the bottom of the stack up.
3. The income after losses withdraws allowances, sets the floors of expenses, and is stacked in the brackets.
4. If nothing is then taxable, the losses are given back the most, to the cent, that they could have left untaken in step 2 with nothing taxable still. That's judged as if they had really taken that much less: the income returns to the kinds that it came from, the last taken first, and withdrawals, floors and what each allowance with `against` covers are those of that higher income. The last listed loss gets its share first, and each gets at most what it took in step 2. This changes no income, allowance, unused part, floor or tax that the worksheet shows.
5. What a loss didn't take, or was given back, is carried forward, with no end date.

If both methods give the same tax, the one that carries more loss is chosen, and then the standard deduction.

Say that wages are 20,000, and an allowance of 20,000 is withdrawn at 50% above 17,000. A loss that takes 3,000 of the wages leaves nothing taxable. So would one of 1,000, since at an income of 19,000 the allowance is 19,000. So 2,000 is given back and carried.

**If anything is taxable after losses, nothing is given back.** The loss then counts as used, even where it saved nothing, because it took exempt income, income that's taxed at 0%, or tax that a credit would have paid.

**The order of two losses against one kind can change this year's tax, if one has a limit.** With [the example's tables](example/losses/tables.json), take wages of 60,000, other income of 5,000, and losses of 5,000 each for `business` and `rental`. `business` takes the other income, so `rental`, whose limit is 0, is all carried, and the tax is 6,000. With `rental` listed first, both are used, and the tax is 5,000.

In JSON, `total_income` and each layer's `income` are before losses. `income_after_losses` is what's left, and a layer's `losses` is what they took from that kind. The worksheet's `losses` has a line for each in the tables, whose `available` less `against_own` and `against_other`, plus `given_back`, is its `carried`.

### Two years running

These two returns carry a loss from one year into the next:

    tmp/income-tax example/losses/tables.json example/losses/year1.json
    tmp/income-tax example/losses/tables.json example/losses/year2.json

[The tables](example/losses/tables.json) list `{"name": "shares", "against": "gains", "limit": 3000}`. The first year's filing is:

    {"income": {"wages": 60000, "gains": 4000}, "losses": {"shares": 10000}}

The loss takes all 4,000 of the gains and 3,000 of the wages, and the tax is 5,400 ([worksheet](example/losses/year1.txt)). With `--json`, `settlement.loss_carry_forward` is `{"shares": 3000.00}`. Copy that into the second year's filing, which has a new loss too:

    {
      "income": {"wages": 55000, "gains": 12000},
      "losses": {"shares": 500},
      "losses_carried_in": {"shares": 3000.00}
    }

All 3,500 comes off the gains, the tax is 5,525, and nothing is carried ([worksheet](example/losses/year2.txt)).

## An allowance for one kind of income

An allowance with `against` comes off one kind of income alone. That may be `wages`, `other`, `interest`, `dividends` or `gains`, and any other name is refused.

1. It's withdrawn as any allowance is, by the income after losses of every kind. It doesn't change that income, or the floors of expenses.
2. What's allowed comes off what losses left of its kind. Several for one kind go in the table's order.
3. The part that its kind has no income for is unused, and expires.
4. The method's deduction and the other allowances then come off the bottom of what remains, and aren't moved to where they'd save the most. The stack has no gaps, so the kinds above slide down.

[These tables](example/allowances/tables.json) have a standard deduction of 10,000, and:

    "allowances": {
      "exempt": {"amount": 3000, "against": "gains"},
      "savings": {"amount": 1000, "against": "interest"}
    }

With wages of 70,000 and gains of 8,000, `exempt` comes off the gains, and `savings` finds no interest:

    tmp/income-tax example/allowances/tables.json example/allowances/filing.json

    Allowances      Full  Withdrawn   Allowed   Against    Unused   Applied
      exempt    3,000.00       0.00  3,000.00     gains      0.00  3,000.00
      savings   1,000.00       0.00  1,000.00  interest  1,000.00      0.00

So 78,000, less the deduction and the 3,000 that's applied, leaves 65,000 taxable, and the tax is 8,750 ([worksheet](example/allowances/worksheet.txt)). The last three columns are printed only if some allowance has `against`. One without it is then shown as against `any`, and all that's allowed of it is applied.

In JSON, `allowed` and `total_allowances` are the amounts after withdrawal, used or not. Only the line of an allowance with `against` also has `against` and `unused`. A layer's `income` and `losses` don't reflect allowances.

## Refusals and exit codes

If the tables or the filing have a mistake, the command prints one line about it and exits with 1. If the mistake is in one expense, allowance, loss or carried-in credit, or in an expense's rule, the line has that entry's name, as in `filing.json: "expenses.medical": can't be negative`.

It exits with 2 for a wrong option, `--force` given twice, a file that can't be read, or output that can't be written, as on a full disk or a closed pipe.

## The library

Add this folder to your project with `stet add DIR home/tax`, where `home` is any scope that you like. Then call `prepare` in [tax.stet](tax.stet), which reads no files and prints nothing. `Tables` and `Filing` have the fields above.

```stet
import home/tax { Bracket, Filing, Income, Schedules, Tables }
import home/tax/report

fn main() {
  tables = Tables {
    brackets: Schedules {
      ordinary: [Bracket { from: 0, percent: 10 }, Bracket { from: 20_000, percent: 25 }],
    },
    standard_deduction: 10_000,
  }
  sheet = tax.prepare(tables, Filing { income: Income { wages: 50_000 }, paid: 6_000 })
  Console.print("owed: {sheet.settlement.owed}")  // owed: 1000.00
  Console.print(report.text(sheet))
}
```

`report.text` is for a worksheet as `prepare` returned it, and may panic on one whose figures were changed.

Pass `force: :standard` or `force: :itemized` to choose the method. `prepare` fails with `tax.UnknownLoss`, `tax.UnknownExpense`, `tax.BadCarry` or `tax.TooLarge`.

## What's proved

The compiler proves that the rules below hold for every worksheet that `prepare` returns, whatever the tables and the filing. They're stated in [src/promises.stet](src/promises.stet) and [proofs/tax.stet](proofs/tax.stet), or beside the code that they're about. `stet prove` checks them.

**The method**
- A forced method is used, and is marked as forced. Otherwise you get the one with less tax before credits, even if credits would cover either tax. In a tie, you get the one that carries more loss, and then the standard deduction.
- Forcing a method never leaves you owing less, getting more back or carrying more loss in all.

**Losses**
- Each loss takes, and is given back, just what [the five steps](#losses) say. Nothing is given back while any income is taxable.
- No loss takes more than its limit from other kinds, and no kind of income goes below zero. Income falls by exactly what the losses took.
- Every cent of a loss is used once or carried: what it took, less what it was given back, plus what it carries, is the whole loss. `loss_carry_forward` has exactly the carried amounts that aren't zero.
- If you had filed only the part of each loss that wasn't carried, this year's tax would be the same.
- If your losses had been smaller than that, by even a cent of what they kept from other kinds, something would be taxable under the same method.

**Allowances and deductions**
- Each allowance and each expense has a line with its name, its full amount, and what the tables allow of it at your income after losses.
- As that income rises, what's allowed of any one allowance never grows, never goes below zero, and never falls by more than the extra income.
- An allowance with `against` takes all that it can of its own kind, after the losses and the allowances listed before it. It's never taken off another kind, and never takes its own below zero. Its line shows the kind and the unused part. No other allowance has an unused part.
- Under each method, the taxable amount is the income after losses, less the deduction and the allowances, and is never below zero. An allowance's unused part isn't deducted.

**Brackets**
- Each kind of income is listed once, with its full amount, even if none of it is taxable.
- What's left of each kind, after losses and its own allowances, is stacked from the bottom: wages, other, interest, dividends, gains. The deduction and the allowances with no `against` come off the bottom.
- Interest, dividends and gains each use their own schedule if the tables give one. All other income uses the ordinary schedule.
- A kind of income has one line for each bracket that it reaches, from the lowest, and every taxable cent is in exactly one line. Each line is taxed at its bracket's rate, to the nearest cent, and the tax is the sum of the lines.

**Credits and the result**
- Each credit pays all that it can of the tax left by those before it. The unused part of a `refundable` one is paid out, that of a `nonrefundable` one is carried, and that of an `expiring` one is neither.
- You owe the tax, less the credits that were used or paid out, less what you already paid. If that's below zero, it's your refund.
- A refund is never more than what you paid plus this year's refundable credits, and you never owe more than your income.

It's also proved that `prepare` never panics. So long as all the amounts together fit in about 92 quadrillion, it refuses only an unknown loss or expense, or a carried-in credit that's unknown or refundable.

Some rules about the inputs are checked when the program runs. These are the ranges of amounts and percentages, the order of brackets, and that no two credits, and no two losses, have the same name. A file that breaks one is refused. In code, building such a value panics, so use `Money.of`, `Schedule.of` and the like for values from outside.

## What's only tested

The proofs start at the `Tables` and `Filing` that `prepare` is given, and stop at the `Worksheet` that it returns. So they leave out what comes before and after:

- The printed worksheet is only tested. Tests read it back on random inputs, to see that its figures are right and add up, and that the "Against", "Unused" and "Applied" columns appear only if an allowance has `against`. Its spacing and commas are compared only on examples.
- Reading and writing JSON is only tested. That includes refusing an `against` that's no kind of income, giving one year's `carry_forward` and `loss_carry_forward` to the next year, and reading a worksheet that was saved before there were losses.
- The options, the exit codes, and the reason and name that a refusal gives are only tested.
- It's only tested that another project can add the library, and use its types.

That allowances never grow as your income *before* losses rises is only tested too.

The tests also compare `prepare` with two models, on percentages of up to four places. One handles a cent at a time, and the other writes out every field of the worksheet, for amounts up to 90 quadrillion. A script runs the built program on tables with 100,000 rows each. `stet test --scripts` runs them all.
