# volunteer-market

This command shares a company's skilled volunteer hours among charities. Each charity gets a budget of
points, and rates how useful an hour of each skill would be. The command finds the prices at which every
wanted hour is taken and each charity buys only its best value. It prints those prices exactly, with each
charity's hours and why it received none of the other skills. It can then book the hours in whole slots.

## One round, from the sheet to the bookings

Build the program with `stet build`, which writes tmp/main. Run the examples from this folder.

### 1. Write the sheet

The sheet is a CSV file. The first row names the skills, and the second has the hours on offer. Each later
row has a charity's name, its budget and its ratings.

    $ cat examples/spring.csv
    charity,budget,design,bookkeeping,carpentry
    hours,,40,30,20
    Food Bank,100,2,6,3
    Youth Theatre,60,5,1,8
    Animal Shelter,80,1,0,9
    Literacy Project,60,7,4,0

Numbers are written as `12`, `7.5` or `25/3`. A charity can rate on any scale that it likes, where 0 means
no use. Hours and budgets must be above 0, and each charity must rate some skill above 0. If there's a
mistake, the command says what it is and on which line.

### 2. Read the report

Name the file, or else give the sheet on standard input. These are the prices and the first two charities:

    $ tmp/main examples/spring.csv | head -n 14
    Skill        Hours  Points an hour
    design       40     25/9 (about 2.78)
    bookkeeping  30     10/3 (about 3.33)
    carpentry    20     40/9 (about 4.44)

    Food Bank spends 100 points, at 1.8 usefulness per point.
      30 hours of bookkeeping, for 100 points.
      No design: rated 2, it gives only 0.72 per point. Its price would have to fall to 10/9 (about 1.11).
      No carpentry: rated 3, it gives only 0.675 per point. Its price would have to fall to 5/3 (about 1.67).

    Youth Theatre spends 60 points, at 1.8 usefulness per point.
      18.4 hours of design, for 460/9 (about 51.11) points.
      2 hours of carpentry, for 80/9 (about 8.89) points.
      No bookkeeping: rated 1, it gives only 0.3 per point. Its price would have to fall to 5/9 (about 0.556).

Only a number marked "about" is rounded. The exact hours that a charity receives of a skill are its
*share*, which may split an hour. When several skills are equally good value, the shares may depend on the
order of the sheet's rows and columns. A skill that every charity rates 0 is free, and its hours stay with
the company.

### 3. Book whole slots

A share such as 18.4 hours is hard to put in a diary. `--book HOURS` rounds the shares to slots of that
length, and prints the bookings in place of the report. HOURS is a number above 0, written as in the sheet.

    $ tmp/main --book 2 examples/spring.csv
    design, in 20 slots of 2 hours:
      Youth Theatre: 18 hours, for a share of 18.4.
      Literacy Project: 22 hours, for a share of 21.6.

    bookkeeping, in 15 slots of 2 hours:
      Food Bank: 30 hours, for a share of 30.

    carpentry, in 10 slots of 2 hours:
      Youth Theatre: 2 hours, for a share of 2.
      Animal Shelter: 18 hours, for a share of 18.

    Food Bank books 30 hours, for 100 points: exactly its budget.
    Youth Theatre books 20 hours, for 530/9 (about 58.89) points: 10/9 (about 1.11) under its budget.
    Animal Shelter books 18 hours, for 80 points: exactly its budget.
    Literacy Project books 22 hours, for 550/9 (about 61.11) points: 10/9 (about 1.11) over its budget.

The bookings keep three *booking rules*, which count in slots:
1. Each booking is its share rounded down or up. A whole share stays as it is.
2. Every slot of a wanted skill is booked exactly once.
3. Each charity's total is the total of its shares, rounded down or up. A whole total stays as it is.

The shares are taken by their leftover part of a slot, largest first, and equal ones by row and then
column. Each is rounded up if the rules can still be kept. Points are the booked hours at the market's
prices, so rounding can leave a charity under or over its budget. If a wanted skill's hours aren't a whole
number of slots, the command names the first such skill, and books nothing.

### 4. Take the bookings to a spreadsheet

With `--csv` too, it prints a row for each booking above 0, by charity and then skill. The hours are exact,
so they may be a fraction such as `5/3`.

    $ tmp/main --book 2 --csv examples/spring.csv
    charity,skill,slots,hours
    Food Bank,bookkeeping,15,30
    Youth Theatre,design,9,18
    Youth Theatre,carpentry,1,2
    Animal Shelter,carpentry,9,18
    Literacy Project,design,11,22

So that a spreadsheet won't run it as a formula, a name that begins with =, +, - or @ gets an apostrophe
before it, inside any quotes. So does one that begins with apostrophes and then such a sign. For example,
`=1+1` is written as `'=1+1`, and `'=1+1` as `''=1+1`.

Only the start of a printed name is guarded, so `A;=1+1` is written as it is, and so is a name with an
invisible character, such as a zero-width space, before its sign. **Open the CSV as separated by commas,**
since a spreadsheet that splits it at semicolons might run `=1+1`.

## A slot for everyone

A charity is *small* if its shares add up to less than one slot, so rounding can leave it out, with nothing
booked. That happens to the Zoo here:

    $ cat examples/autumn.csv
    charity,budget,design
    hours,,12
    Hospice,14,1
    City Farm,13,1
    Library,2,1
    Zoo,1,1

    $ tmp/main --book 1 examples/autumn.csv | head -n 5
    design, in 12 slots of 1 hour:
      Hospice: 6 hours, for a share of 5.6.
      City Farm: 5 hours, for a share of 5.2.
      Library: 1 hour, for a share of 0.8.
      Zoo: 0 hours, for a share of 0.4.

With `--everyone` too, each small charity books one slot, of a skill in which it has a share. That comes
ahead of anybody's leftover, so a larger charity is rounded down to make room:

    $ tmp/main --book 1 --everyone examples/autumn.csv | head -n 5
    design, in 12 slots of 1 hour:
      Hospice: 5 hours, for a share of 5.6.
      City Farm: 5 hours, for a share of 5.2.
      Library: 1 hour, for a share of 0.8.
      Zoo: 1 hour, for a share of 0.4.

The shares are taken in the same order, and each is rounded up if the rules can still be kept with a slot
for each small charity. So a small charity may not get the skill of its largest share. The option changes
no price and no share, and changes nothing if every charity already books something.

**There isn't always room for everyone,** because the booking rules still hold. In slots of 4 hours, the two
larger charities must each keep one, which leaves one slot for two small charities:

    $ tmp/main --book 4 --everyone --csv examples/autumn.csv
    charity,skill,slots,hours
    Hospice,design,1,4
    City Farm,design,1,4
    Library,design,1,4
    volunteer-market: no slot is left for Zoo

Then as many as possible get a slot, and the order of the shares decides which. The last line above is a
warning on standard error. There's one for each charity that's left out, in the sheet's order, with or
without `--csv`. There are no warnings without `--everyone`.

## Which names are refused

A sheet is refused if a charity or a skill is listed twice. Names are compared without regard to case,
invisible characters, or the kind and number of spaces between words. The letters i, I, ı and İ count as
one, and so do the marks ', ‘ and ’. **Other variants of a name aren't noticed,** so "Café" and "Cafe"
each get a share, as do "St Mary's" and "St. Mary's".

It's also refused if a name, compared in that way, is Total, Totals, Subtotal, Grand Total or Sum.
Delete the totals, or else use a fuller name, such as "Total Sports". Only the name is looked at, so
**totals under any other label aren't noticed.** Even "Sub-total" and "Total:" are taken for a charity or a
skill.

A charity's name can't have a line break inside it, since that's what two stray quotes make of the rows
between them. A skill's heading can.

## Exit codes

| Code | What it means |
|-|-|
| 0 | The report or the bookings were printed, even if `--everyone` had to leave somebody out. |
| 1 | The sheet has a mistake, or a wanted skill's hours aren't a whole number of slots. |
| 2 | The file can't be read, or an argument is wrong, such as `--csv` or `--everyone` without `--book`. |
| 3 | The output can't be written. |
| 141 | The reader closed the pipe early, as `head` may. There's no message. |

## How long it takes

There's no limit on size. These times are for whole numbers up to 1,000. **They vary with the ratings,** and
with the machine, so take them as a rough guide.

| Charities | Skills | Time for the report |
|-|-|-|
| 200 | 20 | under a second |
| 1,000 | 30 | about 5 seconds with random ratings, and 10 with some others |
| 3,000 | 40 | from 40 seconds to 2 minutes |
| 100 | 300 | from 6 seconds to 4 minutes |

**Hundreds of skills are slow,** as the last row shows. So are long numbers, which make the exact prices
longer. At 1,000 charities and 30 skills, ratings of 16 digits take about 30 seconds and give a 58 MB report.
Budgets that are fractions with many different denominators take more than a minute.

At that size, booking adds a few tenths of a second at most, with or without `--everyone`, even if HOURS
has 1,000 decimal places. With 10,000 places, writing the 60 MB of numbers takes about 4 seconds. The time
for booking grows with the square of the number of charities, to between 20 and 80 seconds for 30,000.

## What is proved, and what is only tested

The proofs start at a sheet's cells, and stop where the numbers are put into sentences or CSV rows. They
hold for every input, but they take Stet's own libraries at their word. They don't cover how long a run
takes, or running out of memory, or out of stack in the library that multiplies and divides long numbers.

### The prices and shares are proved right
For every valid sheet, the auction ends without a crash, and keeps these three rules. They're also checked
on every run, before anything is printed.
1. Each charity spends exactly its budget.
2. Every hour of a wanted skill is given out exactly once. Any other skill is free, and nobody gets it.
3. Nobody receives a skill when another would give them more usefulness per point.

These are proved to follow:
- **The prices are the only ones** that keep those rules. Multiplying all of one charity's ratings by the
  same positive number changes none of them.
- **The shares are fair.** Every charity receives something, and could afford nothing more useful. None
  would rather have the hours of a charity whose budget is no larger.
- **The reasons are true.** A skill that a charity doesn't receive really is of no use, worse value or tied
  with its best, whichever reason is chosen. Its usefulness per point and break-even price are right.

All of that is about the exact shares. After rounding to slots, a charity may be over or under its budget,
have nothing, or have less than an identical charity.

### The bookings are proved right
- **They keep the three booking rules,** for the auction's own shares. A wanted skill's bookings add up to
  exactly the hours on offer, and no other skill is booked.
- **Nobody books the wrong skill:** one in which they have no share, that's of no use to them, or that's
  worse value than another.
- **The shares are taken in the stated order.** Each is rounded up unless, after the earlier choices, that
  would break a booking rule or, with `--everyone`, leave more charities out.
- **`--everyone` leaves as few charities out as the booking rules allow.** If they allow a slot for each
  small charity, each books exactly one, and every other charity at least one. That's for the shares that
  the auction chose. When skills tie, another order of the rows can give shares that serve more charities.
- **`--everyone` changes no booking** unless that leaves fewer charities out. Its list of charities to warn
  about is exactly those left out, each once and in the sheet's order. Without it, the list is empty.

### These are proved of the command as a whole
- **Just the valid sheets are accepted.** A valid sheet has the layout and the numbers described in step 1,
  no name that's blank, repeated or a label for totals, and no line feed or carriage return in a charity's
  name. The auction gets exactly its names and numbers.
- **Every valid sheet gets its whole report,** unless the input can't be read or the output can't be
  written. With `--book`, it gets its bookings in the same way, or is refused if a wanted skill's hours
  aren't whole slots. A sheet that's refused prints nothing on standard output.
- **The same sheet and options get the same output,** even in a tie.
- **The numbers are exact.** That covers each price, rating, share, cost and booking, and each charity's
  total hours and points. A number is written as its exact decimal if it has one, and otherwise as a
  fraction in lowest terms. A value marked "about" is correctly rounded, to at least two places and three
  significant digits.
- **The CSV cell that's made for a name never begins with =, +, - or @,** even inside quotes.

### The rest is only tested
- The command line, reading the input and splitting it into trimmed cells are only tested.
- So are which names count as blank, the same or a total, how names are printed, and the messages about
  mistakes.
- So are the words and layout of the report, the bookings and the CSV. That includes covering every charity
  and skill, which number goes where, a block's count of slots, and the difference from a budget.
- It's only tested that the report and the bookings show the same shares when skills tie, and that a line
  is written for each warning.
- It's only tested that the CSV's rows are made of those guarded cells and of numbers, and that no two names
  print alike in it.

test/audit.py reads the printed reports and bookings of hundreds of generated markets, and checks every
number in them against the rules, with arithmetic of its own.

## Working on the code

Run `stet prove --thorough` for the proofs, and `stet test --thorough --scripts` for the tests. NOTES.md has
the rules that a change must keep. Each claim is in src/, beside the code that it's about:

| Job | Modules |
|-|-|
| The command | main |
| Reading a sheet | sheet, naming, market |
| Finding the prices and shares | auction and auction/, links, clearing |
| What follows from the market's rules | unique_prices, scaled_sheets, fairness, reasons |
| Booking slots | booking, rounding |
| Writing the output | report, booking_report |
| Exact numbers | fraction, numerals, divisors, naturals |
| Lemmas | lemmas and proofs/ |
