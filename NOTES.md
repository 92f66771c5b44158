# Notes

## Rules that must always hold
1. I get the deduction method that gives me less tax, unless I force the other. In a tie, I get the one that carries more loss, and then the standard deduction. So forcing a method never leaves me owing less, getting more back, or carrying more loss.
2. Every taxable cent of mine sits in exactly one bracket, and is taxed at that bracket's rate.
3. My investment income is stacked above my wages.
4. My allowances only shrink as my income rises, and never go below zero. That's what's allowed, whether or not it's used.
5. My allowance for one kind of income is never taken off another kind, and never takes its own kind below zero.
6. My credits are used in the table's order, and every cent of each is used, refunded, carried into next year or shown as expired. A nonrefundable one can bring my tax to zero, but never creates a refund.
7. Every cent of my loss is used once or carried. If I had filed only the part of each loss that wasn't carried, this year's tax would be the same. If nothing is taxable, my losses keep no cent of other kinds of income that they didn't need to make it so.
8. A loss never takes more than its limit from other kinds of my income, or takes any income below zero.

## Other rules that a user would notice
- Each line of the brackets, each withdrawal and each floor is rounded to the nearest cent by itself, with half a cent going up. So the printed lines add up, but their total can be a few cents from a tax that's rounded once, and a cent more of income can lower the tax by a cent.
- Everything in the tables' allowances and credits is taken to apply to this filer. The library decides no eligibility, and credits don't shrink with income.
- A nonrefundable credit may free a later refundable one, or get back tax that was already paid, though it's never itself paid out.
- An unused credit is carried with no end date. If a carried-in credit is listed as `expiring`, this is its last year.
- A loss or an expense that the tables don't list is refused, even if its amount is 0 or the standard deduction is forced.
- A JSON field that's unknown, or is given twice, is refused. Names must match exactly, including their case and spaces. Any text is a name, even an empty one.
- `null` means none for a separate schedule, an expense's `cap`, an allowance's `withdrawal` or `against`, and a loss's `limit`. It's refused for any other field, even one that may be left out.
- An amount with a comma in it is refused, even in quotes.
- A refused loss in the tables is named after the reason, as in `(the loss "shares")`. A refused credit there has only its position, and a repeated one isn't named.
- A refusal escapes any control character in a name, as in `\x0a`. A file that isn't valid JSON or valid Unicode is refused as a whole, with no entry's name.
