# Reviews

## 2027-01-07, at 983fb4b: no bug found

### What I tried
- **20,000 random returns** through the built command, against a separate model of the README's rules. They had losses, allowances with and without `against`, ties, forced methods, and amounts from a few cents to hundreds of trillions. Every JSON field agreed, and the printed income, methods, brackets and result added up.
- **Odd input:** about 50 spellings of an amount, 17 of `against`, repeated and unknown fields, nulls, bad schedules, and files that were cut short, doubled, swapped, in UTF-16 or with a byte-order mark. Each was read rightly or refused.
- **Odd names,** with newlines, escapes, quotes and right-to-left text. None forged a printed row, and all came back whole in JSON.
- **Files and options:** a link, a pipe, a folder, a full disk and wrong options. The README's examples match byte for byte.
- **The library, from another project:** tables, a filing and a worksheet came back the same from JSON, with the allowances in order.
- **Size:** with every table at 100,000 rows it takes 1 s, and at a million 12 s.

### For the owner to decide
Both follow the written rules, and the worksheet warns of neither. These cases have one bracket of 10%, and a loss `shares` against gains with a limit of 3,000.

1. **A loss can be used up on exempt income, and save nothing.** This is the open question in NOTES.md. Take a standard deduction of 10,000, an allowance of 3,000 against interest, interest of 3,000 and dividends of 10,000. The tax is 0. Add a `shares` loss of 3,000: it takes the interest, the allowance expires, the tax is still 0, and **nothing is carried**. If the allowance has no `against`, all 3,000 is carried. The losses ticket said that a loss "shouldn't be wasted on income that was untaxed anyway". With dividends of 40,000, the tax is 3,000 with or without the loss, and again nothing is carried. Should a loss get back what such an allowance would have covered, even if the rest of the unused part doesn't count?
2. **A loss can lower this year's tax and still be carried in full.** Take no standard deduction, wages of 20,000, and an allowance of 20,000 that's withdrawn at 50% above 17,000. The tax is 150. Add a `shares` loss of 3,000: the allowance is whole again, **the tax is 0, and all 3,000 is given back and carried**. A floor does the same: with no allowance, and an expense of 21,800 that has a floor of 10%, the tax falls from 20 to 0, and all 3,000 is carried. The losses ticket does say that giving back changes no allowance or floor. But NOTES.md calls cutting the tax and being carried too a breach of rule 7, that no cent counts twice. Is it allowed here?

### Small things
- NOTES.md says that a `null` for `against` means none, "as with the other optional fields". That's so for `cap` and a separate schedule, but a `null` for `floor_percent`, `standard_deduction`, `credits` or `losses` is refused, with a clear message.
- A mistake in an allowance or an expense's rule is reported as `allowances.*.against` or the like, without the name.
