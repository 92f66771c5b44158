# Reviews

The owner has since settled the questions below. [The README](README.md#losses) has the rules that hold now.

## 2027-01-07, at 983fb4b: no bug found

### What I tried
- **20,000 random returns** through the built command, against a separate model of the README's rules. They had losses, allowances with and without `against`, ties, forced methods, and amounts from a few cents to hundreds of trillions. Every JSON field agreed, and the printed income, methods, brackets and result added up.
- **Odd input:** about 50 spellings of an amount, 17 of `against`, repeated and unknown fields, nulls, bad schedules, and files that were cut short, doubled, swapped, in UTF-16 or with a byte-order mark. Each was read rightly or refused.
- **Odd names,** with newlines, escapes, quotes and right-to-left text. None forged a printed row, and all came back whole in JSON.
- **Files and options:** a link, a pipe, a folder, a full disk and wrong options. The README's examples match byte for byte.
- **The library, from another project:** tables, a filing and a worksheet came back the same from JSON, with the allowances in order.
- **Size:** with every table at 100,000 rows it takes 1 s, and at a million 12 s.

### For the owner to decide
Both follow the written rules, and the worksheet warns of neither. These cases have one bracket of 10%, and a loss `shares` against gains with a limit of 3,000.

1. **A loss can be used up on exempt income, and save nothing.** This is the open question in NOTES.md. Take a standard deduction of 10,000, an allowance of 3,000 against interest, interest of 3,000 and dividends of 10,000. The tax is 0. Add a `shares` loss of 3,000: it takes the interest, the allowance expires, the tax is still 0, and **nothing is carried**. If the allowance has no `against`, all 3,000 is carried. The losses ticket said that a loss "shouldn't be wasted on income that was untaxed anyway". With dividends of 40,000, the tax is 3,000 with or without the loss, and again nothing is carried. Should a loss get back what such an allowance would have covered, even if the rest of the unused part doesn't count?
2. **A loss can lower this year's tax and still be carried in full.** Take no standard deduction, wages of 20,000, and an allowance of 20,000 that's withdrawn at 50% above 17,000. The tax is 150. Add a `shares` loss of 3,000: the allowance is whole again, **the tax is 0, and all 3,000 is given back and carried**. A floor does the same: with no allowance, and an expense of 21,800 that has a floor of 10%, the tax falls from 20 to 0, and all 3,000 is carried. The losses ticket does say that giving back changes no allowance or floor. But NOTES.md calls cutting the tax and being carried too a breach of rule 7, that no cent counts twice. Is it allowed here?

### Small things
- NOTES.md says that a `null` for `against` means none, "as with the other optional fields". That's so for `cap` and a separate schedule, but a `null` for `floor_percent`, `standard_deduction`, `credits` or `losses` is refused, with a clear message.
- A mistake in an allowance or an expense's rule is reported as `allowances.*.against` or the like, without the name.

## 2027-01-07, at 7df4171, a second look: no bug found

### What I tried
The review above checked single returns against a model. This one compares returns with each other, and tries the gaps that the README names.

- **One change at a time,** on 3,000 random returns whose rates rise with the brackets. More loss, more expense or another allowance never raised the tax or lowered the loss carried, and more income never did the reverse (allowing 10 cents of tax for rounding). The order of allowances, and an allowance whose kind has no income, changed no result. A carried-in loss acted just like a new one. The order of losses did matter: see 2 below.
- **Ten years running,** 3,000 times, with some years forced. Every cent of every loss and credit was accounted for at the end.
- **60,000 damaged files.** None crashed. The 1,397 that were accepted were valid JSON, and gave the same worksheet when another parser rewrote them. The rest were refused in one line.
- **By hand:** 31 spellings of a percentage, repeats hidden by `\u` escapes or `null`, lists for objects, nesting a million deep, names in wide or combining characters, a slow pipe, and the command's output as its input. Each was read rightly or refused.
- **The library, from another project:** repeating a credit or a loss, or moving the first bracket, by editing the tables in place panics, as the README says. So does `report.text` on a worksheet whose JSON was edited, which `decode_strict` accepts. Generated tables and their worksheets came back the same from JSON.
- **Size:** 200,000 losses with long, similar names, and four schedules of 200,000 brackets, take under 2 s.

### For the owner to decide
Both follow the losses ticket's rules, and use [example/losses/tables.json](example/losses/tables.json). The two questions above are still open.

1. **A loss can be used up on income that's taxed at 0%.** With gains of 30,000 alone, the tax is 0. Add a `business` loss of 20,000: the tax is still 0, and **nothing is carried**. An expiring credit does the same. With one of 1,500 and wages of 25,000, nothing is owed. Add a `business` loss of 15,000: nothing is owed, the credit expires unused, and nothing is carried. Like question 1 above, this sits badly with "a loss shouldn't be wasted on income that was untaxed anyway", but it needs no allowance. Is that sentence meant to reach these cases?
2. **The order of two losses against the same kind can change the tax, if one has a limit.** Take wages of 60,000, other income of 5,000, and losses of 5,000 each for `business` and `rental`. `business` takes the other income, so `rental`, whose limit is 0, is all carried, and the tax is **6,000**. With `rental` listed first, both are used, and the tax is **5,000**. The loss is delayed and not lost. Should the README warn of this, as it does for the order of credits?

### Small things
- Reusing last year's tables grants each credit's `amount` again, on top of `carried_in`: the example's `solar` then has 7,839.19 available, and not 839.19. Only NOTES.md says to list it with an amount of 0.
- If `--force` is given twice with different methods, the command takes one and doesn't complain.
