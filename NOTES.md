# Notes

## Open questions about the spec
- **Should the CSV guard a sign that isn't a name's first character?** As the ticket says, only the start
  of the printed name counts. So `A;=1+1` is written as it is, and a spreadsheet that's set to split at
  semicolons may run its second half. Nor is an apostrophe added if an invisible character, such as a
  zero-width space, is printed before the sign.

## Rules that must always hold
The first five are about the market's exact shares. Bookings round those, which can move a charity
off its budget.

1. Each charity spends exactly its budget.
2. Every hour of a skill that somebody wants is given out exactly once.
3. Nobody receives a skill when another would give them more usefulness per point.
4. Multiplying all of one charity's ratings by the same number changes no price.
5. No charity could have bought more usefulness with its budget, so none would rather have the hours
   of a charity whose budget is no larger.
6. The numbers are exact. A rounded one is only ever shown beside the exact one, marked "about".
7. The reason given for each skill that a charity didn't receive is true.
8. Every valid sheet gets a report, and the same sheet always gets the same one.
9. A name is spelled in one way throughout the report, the bookings and the warnings, and can't control
   the terminal. The only exception is the apostrophe that the CSV adds to keep rule 18.
10. Every wanted hour is booked exactly once, in whole slots.
11. Each booking, and each charity's total, is less than one slot from its exact share.
12. A valid sheet whose wanted hours are whole slots always gets its bookings, and always the same
    ones.
13. With `--everyone`, as few charities book nothing as rules 10 and 11 allow. So whenever they allow
    it, each small charity, whose shares add up to less than one slot, books one slot.
14. If every charity books something without `--everyone`, the option changes nothing.
15. `--everyone` changes no price and no share.
16. Nobody books a skill in which they have no share.
17. With `--everyone`, the warnings name exactly the charities that book nothing.
18. No cell of the bookings' CSV begins with =, +, - or @, and no two names print alike in it.

## Other rules that a user would notice
- A budget of 0, a skill with 0 hours and a charity that rates every skill 0 are each refused, with a
  message that names it.
- A skill that every charity rates 0 is free, and its hours stay with the company. They needn't be a
  whole number of slots.
- A share may split an hour. When several skills are equally good value, the shares may depend on the
  order of the sheet's rows and columns.
- An empty rating is a mistake, and isn't read as 0, since it may have been forgotten.
- The sheet needs at least one skill and one charity. Only one mistake is reported. Bad UTF-8 or CSV
  anywhere comes first. Then the skills are checked from left to right, and the charities in order.
- A name must be visible. Names are compared as the report would print them, so one control character
  matches any other. Letters that only look alike, such as a Latin and a Cyrillic "a", are different.
- The four forms of i are one letter under any accent too, and so is an i with a separate dot above it,
  which is how İ is often put in lower case.
- A name is compared with the labels for totals just as with other names. So "Sub-total" and "Total:"
  aren't noticed, and nor is a heading with a line break between "Grand" and "Total".
- The sheet is UTF-8 and separated by commas. Spaces around a cell, rows of empty cells, and the case
  of "charity", "budget" and "hours" are ignored. Only plain spaces and tabs may stand outside a
  cell's quotes. Other kinds of export are refused: semicolons, other encodings, lines that end in a
  lone CR, and an empty last column.
- The report keeps the sheet's order, except that a charity's purchases come before its explanations.
- The price that a skill "would have to fall to" is the one at which it would tie with the charity's
  best value, if the other prices stayed as they are.
- A number whose decimals end is printed as a decimal. Any other is a fraction in lowest terms, with a
  rounded value that has at least two places and three significant digits.
- A control character in a name is printed as U+FFFD. The invisible marks of direction in Hebrew and
  Arabic text are left out.
- A wrong argument is reported before the sheet is read, and a mistake in the sheet before hours that
  aren't whole slots. HOURS is just the number, with no spaces around it.
- The warnings of `--everyone` follow the bookings, so that they're the last thing on a terminal. There
  are none if the bookings can't all be written, and then the exit code isn't 0.
- In the bookings' CSV, hours are a decimal if their decimals end, and otherwise a fraction in lowest
  terms. Just the names with a comma or a quote are quoted.
