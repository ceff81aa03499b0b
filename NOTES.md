# Notes

## Open questions about the spec
- **Should a warning spell a name that begins with `{"` as the bookings do?** Rule 7 says so, but on
  standard error Stet escapes that brace, so a charity named `{"a` is warned of as `\x7b"a`. This came
  to light while tidying, when no message was allowed to change, so it's still that way.

## Rules that must always hold
The first five are about the market's exact shares. Bookings round those, which can move a charity
off its budget.

1. Each charity spends exactly its budget.
2. Every hour of a skill that somebody wants is given out exactly once.
3. Nobody receives a skill when another would give them more usefulness per point. So no charity could
   have bought more usefulness, and none would rather have the hours of one whose budget is no larger.
4. Multiplying all of one charity's ratings by the same number changes no price.
5. The reason given for each skill that a charity didn't receive is true.
6. The numbers are exact. A rounded one is only ever shown beside the exact one, marked "about".
7. A name is spelled in one way throughout the report, the bookings and the warnings, and can't control
   the terminal. The CSV may add an apostrophe, so that no cell begins with =, +, - or @, and no two
   names print alike in it.
8. Every valid sheet gets a report, and gets bookings if its wanted hours are whole slots. The same
   sheet and options always get the same answer.
9. Every wanted hour is booked exactly once, in whole slots. Each booking, and each charity's total, is
   less than one slot from its exact share, so nobody books a skill in which they have no share.
10. With `--everyone`, as few charities book nothing as rule 9 allows, and the warnings name exactly
    those. The option changes no price and no share, and changes no booking unless that leaves fewer
    charities out.

## Other rules that a user would notice
### The sheet
- An empty rating is a mistake, and isn't read as 0, since it may have been forgotten.
- The sheet needs at least one skill and one charity.
- The sheet is UTF-8. Spaces around a cell, rows of empty cells, and the case of "charity", "budget" and
  "hours" are ignored. Only plain spaces and tabs may stand outside a cell's quotes. Other kinds of
  export are refused: semicolons, other encodings, lines that end in a lone CR, and an empty last column.
- Only one mistake is reported. A wrong argument comes first, and next bad UTF-8 or CSV anywhere. Then
  the skills are checked from left to right, and the charities in order. Hours that aren't whole slots
  come last.

### Names
- A name must be visible. Names are compared as the report would print them, so one control character
  matches any other. Letters that only look alike, such as a Latin and a Cyrillic "a", are different.
- The four forms of i are one letter under any accent too, and so is an i with a separate dot above it,
  which is how İ is often put in lower case.
- A heading with a line break between "Grand" and "Total" isn't noticed as a total.
- A control character in a name is printed as U+FFFD. The invisible marks of direction in Hebrew and
  Arabic text are left out. A message about a mistake in the sheet shows both as escapes, such as `\x1b`.

### The report
- It keeps the sheet's order, except that a charity's purchases come before its explanations.
- The price that a skill "would have to fall to" is the one at which it would tie with the charity's
  best value, if the other prices stayed as they are.

### The bookings
- HOURS is just the number, with no spaces around it.
- The hours of a skill that nobody wants needn't be a whole number of slots.
- In the CSV, hours are a decimal if their decimals end, and otherwise a fraction in lowest terms. Just
  the names with a comma or a quote are quoted.
- The warnings of `--everyone` follow the bookings, so that they're the last thing on a terminal. There
  are none if the bookings can't all be written, and then the exit code isn't 0.
