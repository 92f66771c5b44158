# Notes

## Open questions about the spec
- **Does a refundable credit wait for the nonrefundable ones?** The spec only says that credits are used in order, so they follow the table exactly. A refundable credit that's listed first uses up tax, and leaves less for a nonrefundable one after it.
- **May a nonrefundable credit get back tax that was already paid?** Here it may, since that's the filer's own money. It never adds to it.
- **Which unused credits carry forward?** Every nonrefundable one does, with no end date, unless its table says that it expires.
- **Which income withdraws an allowance?** All of it, of every kind, before any deduction.
- **Which income do deductions and allowances come off?** Wages first, and then up the stack. They aren't moved to where they'd save the most.
- **Are there losses?** The spec names none, so a negative amount is refused.

## Rules that must always hold
1. I get the deduction method that gives me less tax, unless I force the other.
2. Every taxable cent of mine sits in exactly one bracket, and is taxed at that bracket's rate.
3. My investment income is stacked above my wages.
4. My allowances only shrink as my income rises, and never go below zero.
5. A nonrefundable credit can bring my tax to zero, but never creates a refund.
6. My credits are used in the table's order, and every cent of each is used, refunded, carried into next year or shown as expired.
