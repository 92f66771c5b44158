# Notes

## Open questions about the spec
- **Does a refundable credit wait for the nonrefundable ones?** The spec only says that credits are used in order, so they follow the table exactly. With 500 of tax and 500 of each credit, listing the nonrefundable one first gets a refund of 500, which the refundable one alone wouldn't. Listing it second gets no refund, and it's carried, or lost if it expires. The alternative is to always use the refundable ones last.
- **May a nonrefundable credit get back tax that was already paid?** Here it may, since that's the filer's own money. It never adds to it.
- **Which unused credits carry forward?** Every nonrefundable one does, with no end date, unless its table says that it expires.
- **Which income withdraws an allowance?** All of it, of every kind, before any deduction.
- **Which income do deductions and allowances come off?** Wages first, and then up the stack. They aren't moved to where they'd save the most.
- **Is tax rounded on each line, or once?** On each line, so that the printed lines add up. So a cent more of income can lower the tax by a cent: with the example's tables and 2,000.04 of interest, wages of 30,000.05 give 1,320.02, and 30,000.06 give 1,320.01. Rounding once would avoid that, but the lines might not add up to the total.
- **Should `72.000` be refused as an amount?** Zeros at the end don't count as places, so it's read as 72.00, even in quotes. Someone who writes thousands with a point would mean 72,000, and only the worksheet would show the mistake.
- **Are there losses?** The spec names none, so a negative amount is refused.

## Rules that must always hold
1. I get the deduction method that gives me less tax, unless I force the other.
2. Every taxable cent of mine sits in exactly one bracket, and is taxed at that bracket's rate.
3. My investment income is stacked above my wages.
4. My allowances only shrink as my income rises, and never go below zero.
5. A nonrefundable credit can bring my tax to zero, but never creates a refund.
6. My credits are used in the table's order, and every cent of each is used, refunded, carried into next year or shown as expired.

## Other rules that a user would notice
- The methods are compared by their tax before credits. So if credits would cover either tax, the lower one still wins, and leaves more credit unused.
- Each line of the brackets, each withdrawal and each floor is rounded to the nearest cent by itself, with half a cent going up. So the printed lines add up, but their total can be a few cents from a tax that's rounded once.
- Wages and `other` income always use the ordinary schedule, and so does investment income that has none of its own.
- Everything in the tables' allowances and credits is taken to apply to this filer. The library decides no eligibility, and credits don't shrink with income.
- To use a carried-in credit that has no new amount this year, list it in the tables with an amount of 0. If it's listed as `expiring`, this is its last year.
- An unknown expense is refused even when the standard deduction is forced, since the worksheet shows both methods.
- A JSON field that's unknown, or is given twice, is refused. Names must match exactly, including their case and spaces. Any text is a name, even an empty one.
- An amount in JSON may be in quotes, as in `"5.25"`. One with a comma in it is refused.
