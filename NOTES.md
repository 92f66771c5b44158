# Notes

## Open questions about the spec
- Does the ticket's "entry of `losses` that goes by name" include the tables' list of losses, or only the filing's? It's taken to include both, so the loss's name follows the reason. `credits` isn't in the ticket's list, so a refused credit in the tables still has only its position, and a repeated one isn't named.

## Rules that must always hold
1. I get the deduction method that gives me less tax, unless I force the other. In a tie, I get the one that carries more loss, and then the standard deduction.
2. Every taxable cent of mine sits in exactly one bracket, and is taxed at that bracket's rate.
3. My investment income is stacked above my wages.
4. My allowances only shrink as my income rises, and never go below zero. That's what's allowed, whether or not it's used.
5. A nonrefundable credit can bring my tax to zero, but never creates a refund.
6. My credits are used in the table's order, and every cent of each is used, refunded, carried into next year or shown as expired.
7. Every cent of my loss is used once or carried: none vanishes, and none counts twice. If I had filed only the part of each loss that wasn't carried, this year's tax would be the same.
8. A loss never takes more than its limit from other kinds of my income, or takes any income below zero.
9. Forcing a method never leaves me owing less, getting more back, or carrying more loss.
10. My allowance for one kind of income is never taken off another kind, and never takes its own kind below zero.
11. If none of my allowances has `against`, that field changes none of my figures, and nothing on my printed worksheet.
12. If nothing is taxable, my losses keep no cent of other kinds of income that they didn't need to make it so.

## Other rules that a user would notice
- Every loss takes from its own kind of income before any takes from other kinds. Both rounds go in the table's order, and the second takes from the bottom of the stack up.
- Income after losses, of every kind and before any deduction, withdraws allowances and sets the floors of expenses.
- An allowance with `against` comes off what losses left of that kind, under both methods, and several for one kind go in the table's order. It's withdrawn like any other, and doesn't change the income after losses. The part that its kind has no income for is unused, and expires.
- The method's deduction and the other allowances come off the bottom of what then remains, with no gaps in the stack. They aren't moved to where they'd save the most.
- What a loss didn't take, or was given back, is carried forward with no end date. So is an unused nonrefundable credit, unless its table says that it expires.
- A loss that the tables don't list is refused, even if its amount is 0.
- Credits follow the table's order exactly. A nonrefundable one may free a later refundable one, or get back tax that was already paid, but is never itself paid out.
- The methods are compared by their tax before credits. So if credits would cover either tax, the lower one still wins, and leaves more credit unused.
- Each line of the brackets, each withdrawal and each floor is rounded to the nearest cent by itself, with half a cent going up. So the printed lines add up, but their total can be a few cents from a tax that's rounded once, and a cent more of income can lower the tax by a cent.
- Wages and `other` income always use the ordinary schedule, and so does investment income that has none of its own.
- Everything in the tables' allowances and credits is taken to apply to this filer. The library decides no eligibility, and credits don't shrink with income.
- If a carried-in credit is listed as `expiring`, this is its last year.
- An unknown expense is refused even when the standard deduction is forced, since the worksheet shows both methods.
- A JSON field that's unknown, or is given twice, is refused. Names must match exactly, including their case and spaces. Any text is a name, even an empty one.
- `null` means none for a separate schedule, an expense's `cap`, an allowance's `withdrawal` or `against`, and a loss's `limit`. It's refused for any other field, even one that may be left out.
- A refusal escapes any control character in a name, as in `\x0a`. A file that isn't valid JSON or valid Unicode is refused as a whole, with no entry's name.
- An amount in JSON may be in quotes, as in `"5.25"`. One with a comma in it is refused.
