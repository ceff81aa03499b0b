# Notes

## Open questions about the spec
- **What about a charity that rates every skill 0, a budget of 0, or a skill with 0 hours?** Each is
  refused, with a message that names it. The first charity can't spend its budget on anything that
  it wants. The second could be the only one to want a skill, and then no price would give those
  hours out. The third has no single price.
- **What about a skill that nobody wants?** The spec says both that "every skill is fully taken" and
  that "every wanted hour is given out". The program follows the second: a skill that every charity
  rates 0 has the price 0, and its hours stay with the company.
- **Can an hour be split?** Yes. Exact clearing prices don't always exist for whole hours.
- **Who gets what in a tie?** The prices are unique, but when several skills are equally good value
  there can be several ways to share the hours. The program prints one. It's always the same one for
  the same sheet, but it may change if rows or columns are reordered.
- **Should names that merely look alike count as the same?** Two that use different letters don't,
  such as a Latin and a Cyrillic "a", or the Turkish "IŞIK" and "Işık". A charity that's listed in
  both ways gets two budgets. Refusing them would catch that, but could refuse two real names.
- **Should more kinds of spreadsheet export be read?** Semicolons, encodings other than UTF-8, lines
  that end in a lone CR, and an empty last column are each refused as a mistake. The alternative is to
  guess what was meant.
- **Should there be a limit on size?** There's none, so a huge sheet, or one of very long numbers, can
  run for minutes with no sign of progress. A limit would refuse some valid sheets.

## Rules that must always hold
1. Each charity spends exactly its budget.
2. Every hour of a skill that somebody wants is given out exactly once.
3. Nobody receives a skill when another would give them more usefulness per point.
4. Multiplying all of one charity's ratings by the same number changes no price.
5. No charity could have bought more usefulness with its budget, so none would rather have the hours
   of a charity whose budget is no larger.
6. The numbers are exact. A rounded one is only ever shown beside the exact one, marked "about".
7. The reason given for each skill that a charity didn't receive is true.
8. Every valid sheet gets a report, and the same sheet always gets the same one.
9. A name is spelled in one way throughout the report, and can't control the terminal.

## Other rules that a user would notice
- An empty rating is a mistake, and isn't read as 0, since it may have been forgotten.
- The sheet needs at least one skill and one charity. Only one mistake is reported. Bad UTF-8 or CSV
  anywhere comes first. Then the skills are checked from left to right, and the charities in order.
- Two skills, or two charities, can't have names that would differ in the report only by case, by the
  kind or number of spaces between words, or by invisible characters. A name must be visible.
- The sheet is UTF-8 and separated by commas. Spaces around a cell, rows of empty cells, and the case
  of "charity", "budget" and "hours" are ignored. Only plain spaces and tabs may stand outside a
  cell's quotes.
- The report keeps the sheet's order, except that a charity's purchases come before its explanations.
- The price that a skill "would have to fall to" is the one at which it would tie with the charity's
  best value, if the other prices stayed as they are.
- A number whose decimals end is printed as a decimal. Any other is a fraction in lowest terms, with a
  rounded value that has at least two places and three significant digits.
- A control character in a name is printed as U+FFFD. The invisible marks of direction in Hebrew and
  Arabic text are left out.
