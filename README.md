# volunteer-market

Shares a company's skilled volunteer hours among charities. Each charity has a budget of points, and
rates how useful an hour of each skill would be. The command raises prices and reroutes spending
until every wanted hour is taken and each charity buys only its best value. It prints the exact
prices, each charity's hours, and why it received none of the other skills. It can also book
those hours in whole slots.

## Running it

    stet build
    tmp/main examples/spring.csv

It reads a CSV sheet from the file, or from standard input if there's none. This is that example:

    charity,budget,design,bookkeeping,carpentry
    hours,,40,30,20
    Food Bank,100,2,6,3
    Youth Theatre,60,5,1,8
    Animal Shelter,80,1,0,9
    Literacy Project,60,7,4,0

The first row names any number of skills, and the second has the hours on offer. Each later row has a
charity's name, budget and ratings, on any scale that it likes, where 0 means no use. Numbers are
written as `12`, `7.5` or `25/3`. A skill that every charity rates 0 is free, and its hours stay with the
company. A share may split an hour. When several skills are equally good value, the shares may depend on
the order of the sheet's rows and columns. The report begins:

    Skill        Hours  Points an hour
    design       40     25/9 (about 2.78)
    bookkeeping  30     10/3 (about 3.33)
    carpentry    20     40/9 (about 4.44)

    Food Bank spends 100 points, at 1.8 usefulness per point.
      30 hours of bookkeeping, for 100 points.
      No design: rated 2, it gives only 0.72 per point. Its price would have to fall to 10/9 (about 1.11).
      No carpentry: rated 3, it gives only 0.675 per point. Its price would have to fall to 5/3 (about 1.67).

Only a number marked "about" is rounded. The exit code is 1 for a mistake in the sheet, 2 for a wrong
argument or a file that can't be read, and 3 if the report can't be written. If its reader closes the
pipe early, as `head` does, it ends quietly with 141.

There's no limit on size. With whole numbers up to 1,000, a market of 200 charities and 20 skills
takes under a second, one of 1,000 and 30 about 5 seconds, and one of 3,000 and 40 up to two minutes.
Hundreds of skills are slow: 100 charities and 300 skills have taken from 6 seconds to 4 minutes.
Longer numbers make the exact prices longer. At 1,000 and 30, ratings of 16 digits take about 30
seconds and give a 58 MB report, and budgets that are fractions with many different denominators
take more than a minute.

## Names

A sheet is refused if a charity or a skill is listed twice. Names are compared without regard to case,
invisible characters, or the kind and number of spaces between words. The letters i, I, ı and İ count as
one, and so do the marks ', ‘ and ’. **Other variants of a name aren't noticed,** so "Café" and "Cafe"
each get a share, as do "St Mary's" and "St. Mary's".

It's also refused if a name, compared in that way, is Total, Totals, Subtotal, Grand Total or Sum.
Delete the totals, or else use a fuller name, such as "Total Sports". Only the name is looked at, so
**totals under any other label aren't noticed,** and are taken for a charity or a skill.

A charity's name can't have a line break inside it, since that's what two stray quotes make of the rows
between them. A skill's heading can.

## Booking whole slots

`--book HOURS` prints bookings in place of the report. HOURS is one slot's length, a number above 0
that's written as in the sheet. `tmp/main --book 2 examples/spring.csv` has a block for each skill,
and then a line for each charity, such as these:

    design, in 20 slots of 2 hours:
      Youth Theatre: 18 hours, for a share of 18.4.
      Literacy Project: 22 hours, for a share of 21.6.

    Youth Theatre books 20 hours, for 530/9 (about 58.89) points: 10/9 (about 1.11) under its budget.

A *share* is the exact hours that the report gives. Counted in slots:
1. Each booking is its share rounded down or up. A whole share stays as it is.
2. Every slot of a wanted skill is booked exactly once.
3. Each charity's total is the total of its shares, rounded down or up. A whole total stays as it is.

The shares are taken by their leftover part of a slot, largest first, and equal ones by row and then
column. Each is rounded up if the rules can still be kept. Points are the booked hours at the market's
prices, so rounding can leave a charity under or over its budget.

With `--csv` too, it prints only a row for each booking above 0, by charity and then skill. Hours are
exact, so they may be a fraction such as `5/3`.

    charity,skill,slots,hours
    Food Bank,bookkeeping,15,30
    Youth Theatre,design,9,18

So that a spreadsheet won't run it as a formula, a name that begins with =, +, - or @ gets an apostrophe
before it in the CSV, inside any quotes. So does one that begins with apostrophes and then such a sign.
For example, `=1+1` is written as `'=1+1`, and `'=1+1` as `''=1+1`.

**Only the start of a printed name is guarded,** so `A;=1+1` is written as it is, and so is a name with an
invisible character, such as a zero-width space, before its sign. Open the CSV as separated by commas,
since a spreadsheet that splits it at semicolons might run `=1+1`.

If a wanted skill's hours aren't a whole number of slots, it names the first such skill and exits
with 1. A missing or bad HOURS, or `--csv` or `--everyone` without `--book`, exits with 2.

At 1,000 charities and 30 skills, booking adds a few tenths of a second at most, with or without
`--everyone`, even if HOURS has 1,000 decimal places. With 10,000 places, writing the 60 MB of numbers
takes about 4 seconds. The time grows with the square of the number of charities, to between 20 and 80
seconds for 30,000.

### A slot for everyone

A charity is *small* if its shares add up to less than one slot, so rounding can leave it with
nothing. With `--everyone` too, each small charity books one slot, of a skill in which it has a share.
That comes ahead of anybody's leftover, so a larger charity is rounded down to make room. With
`--book 4 --everyone`, a block that had 12 hours and 0 becomes:

    design, in 3 slots of 4 hours:
      Hospice: 8 hours, for a share of 10.8.
      Library: 4 hours, for a share of 1.2.

The shares are taken in the same order, and each is rounded up if the rules can still be kept with a
slot for each small charity. So a small charity may not get the skill of its largest share. The option
changes no price and no share, and changes nothing if every charity already books something.

**There isn't always room for everyone,** because the three rules still hold. If shares of 2.7, 0.1 and
0.2 divide three slots, the first can't go below 2, which leaves one slot for two small charities. Then
as many as possible get a slot, and the order of the shares decides which. The command still exits
with 0, but it writes a line on standard error for each charity that books nothing, in the sheet's
order, with or without `--csv`. There's no such line without `--everyone`.

    volunteer-market: no slot is left for Library

## How far you can trust it

The proofs start at a sheet's cells, and stop where the numbers are put into sentences or CSV rows.

**Proved** of reading the sheet (src/sheet.stet, src/numerals.stet):
- Once it's split into cells, a sheet is accepted if it's *valid*, and otherwise refused. A valid sheet
  has the layout shown above, no name that's blank, repeated or one of the five labels for totals, hours
  and budgets above 0, and a rating above 0 from each charity. No charity's name has a line feed or a
  carriage return.
- The auction gets exactly the sheet's names, hours, budgets and ratings.

**Proved** of the prices and shares, for every valid sheet (src/auction.stet, src/clearing.stet):
- The auction ends, without a crash, and keeps the next three rules. They're checked again on every
  run, before anything is printed.
- Each charity spends exactly its budget.
- Every hour of a wanted skill is given out exactly once. Any other skill is free, and nobody gets it.
- Nobody receives a skill when another would give them more usefulness per point.

**Proved** to follow from those rules:
- No other prices would keep them (src/unique_prices.stet). Multiplying all the ratings in one
  charity's row by the same positive number changes no price (src/scaled_sheets.stet).
- Every charity receives something, and could afford nothing more useful. None would rather have the
  hours of a charity whose budget is no larger (src/fairness.stet).
- The reason that's chosen for a skill that a charity doesn't receive is true: it's of no use, it's
  worse value, or it ties with the best. The usefulness per point and the break-even price that are
  worked out for it are right (src/reasons.stet).

Those two lists are about the exact shares. After rounding to slots, a charity may be over or under its
budget, have nothing, or have less than an identical charity.

**Proved** of the bookings (src/booking.stet, src/rounding.stet):
- They keep the three rules under "Booking whole slots". So each booking and each charity's total is
  less than one slot from its share. A wanted skill's bookings add up to exactly the hours on offer,
  and no other skill is booked.
- The shares are taken in the order given there. Each is rounded up unless, after the earlier choices,
  that would break a booking rule or, with `--everyone`, leave more charities with nothing.
- With `--everyone`, as few charities book nothing as the booking rules allow. If they allow a slot for
  each small charity, each books exactly one, and every other charity at least one. That's for the
  shares that the auction chose. When skills tie, another order of the sheet's rows can give other
  shares, which may serve more charities.
- `--everyone` changes no booking unless it leaves fewer charities with nothing.
- Nobody books a skill in which they have no share, or one that's of no use to them, or worse value
  than another.
- The hours of each booking, and each charity's total hours and points, are worked out exactly.

**Proved** of the CSV (src/booking_report.stet):
- The cell that's made for a name never begins with =, +, - or @, even inside quotes. It's only tested
  that the rows are made of such cells and numbers, and that no two names print alike.

**Proved** of the numbers (src/fraction.stet, src/clearing.stet, src/numerals.stet):
- Each price, rating, number of hours and cost that's worked out for the report is exact.
- A number is written as its exact decimal if it has one, and otherwise as a fraction in lowest terms.
  The value marked "about" is then correctly rounded, to at least two places and three digits.

**Proved** of the command (src/main.stet):
- Every valid sheet gets a report on its own market, printed whole, unless the input can't be read or
  the output can't be written.
- With `--book`, it's refused if a wanted skill's hours aren't whole slots, and otherwise gets its
  bookings in the same way. They round the auction's own shares, with or without `--everyone`.
- With `--everyone`, the list of charities to warn about is exactly those that book nothing, each once
  and in the sheet's order. Without it, the list is empty. Writing a line for each is only tested.
- A sheet that's refused prints nothing on standard output.
- What's printed depends only on the text that was read and the options, so the same sheet gets the
  same hours and the same bookings, even in a tie.

The proofs take Stet's own libraries at their word. They don't cover how long a run takes, or running
out of memory, or out of stack in the library that multiplies and divides long numbers.

**Only tested:** the command line, reading the input, splitting the CSV text into trimmed cells, which
names count as blank, the same or a total, how names are printed, the messages about mistakes, and the
words and layout of the report, the bookings and their CSV. That includes covering every charity and
skill, which number goes where, a block's count of slots, and the difference from a budget. It's also
only tested that the report and the bookings show the same shares when skills tie. test/audit.py reads
the printed reports and bookings of hundreds of generated markets, and checks every number in them
against the rules, with arithmetic of its own.
