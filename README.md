# volunteer-market

Shares a company's skilled volunteer hours among charities. Each charity has a budget of points, and
rates how useful an hour of each skill would be. The command raises prices and reroutes spending
until every wanted hour is taken and each charity buys only its best value. It prints the exact
prices, each charity's hours, and why it received none of the other skills.

## Running it

    stet build
    tmp/main examples/spring.csv

It reads a CSV sheet from the file, or from standard input if there's none. This is that example:

    charity,budget,design,bookkeeping,carpentry
    hours,,40,30,20
    Food Bank,100,2,6,3
    Youth Theatre,60,5,1,8
    Animal Shelter,80,1,0,9
    Literacy Project,60,7,4,0

The first row names any number of skills, and the second has the hours on offer. Each later row has a
charity's name, budget and ratings, on any scale that it likes, where 0 means no use. Numbers are
written as `12`, `7.5` or `25/3`. The report begins:

    Skill        Hours  Points an hour
    design       40     25/9 (about 2.78)
    bookkeeping  30     10/3 (about 3.33)
    carpentry    20     40/9 (about 4.44)

    Food Bank spends 100 points, at 1.8 usefulness per point.
      30 hours of bookkeeping, for 100 points.
      No design: rated 2, it gives only 0.72 per point. Its price would have to fall to 10/9 (about 1.11).
      No carpentry: rated 3, it gives only 0.675 per point. Its price would have to fall to 5/3 (about 1.67).

Only a number marked "about" is rounded. The exit code is 1 for a mistake in the sheet, 2 for a wrong
argument or a file that can't be read, and 3 if the report can't be written. If its reader closes the
pipe early, as `head` does, it ends quietly with 141.

There's no limit on size. With whole numbers up to 1,000, a market of 200 charities and 20 skills
takes under a second, one of 1,000 and 30 about 5 seconds, and one of 3,000 and 40 under a minute.
Longer numbers make the exact prices longer. At 1,000 and 30, ratings of 16 digits take about 30
seconds and give a 58 MB report, and budgets that are fractions with many different denominators
take more than a minute.

## How far you can trust it

The proofs start at a sheet's cells, and stop where the numbers are put into the report's sentences.

**Proved** of reading the sheet (src/sheet.stet, src/numerals.stet):
- Once it's split into cells, a sheet is accepted just when it's valid. The market then has exactly
  its names, hours, budgets and ratings.

**Proved** of the auction, for every market (src/auction.stet, with the rules in src/clearing.stet):
- It ends, without a panic, and with an outcome that keeps these rules. They're checked again on
  every run, before anything is printed.
- Each charity spends exactly its budget.
- Every hour of a wanted skill is given out exactly once. Any other skill is free, and nobody gets it.
- Nobody receives a skill when another would give them more usefulness per point.

**Proved** of every outcome that keeps those rules:
- No other prices would keep them (src/unique_prices.stet). Multiplying all the ratings in one
  charity's row by the same positive number changes no price (src/scaled_sheets.stet).
- Every charity receives something, and could afford nothing more useful. None would rather have the
  hours of a charity whose budget is no larger (src/fairness.stet).
- The reason that's chosen for a skill that a charity doesn't receive is true: it's of no use, it's
  worse value, or it ties with the best. The usefulness per point and the break-even price that are
  worked out for it are right (src/reasons.stet).

**Proved** of the numbers (src/fraction.stet, src/clearing.stet, src/numerals.stet):
- Each price, rating, number of hours and cost that's worked out for the report is exact.
- A number is written as its exact decimal if it has one, and otherwise as a fraction in lowest terms.
  The value marked "about" is then correctly rounded, to at least two places and three digits.

**Proved** of the command (src/main.stet):
- Every sheet that splits into valid cells gets a report, unless the input can't be read or the
  output can't be written. It's written from just that sheet's market, and is printed whole.
- What's printed depends only on the text that was read, so the same sheet gets the same hours, even
  in a tie.

The proofs take Stet's own libraries at their word. They don't cover how long a run takes, or running
out of memory, or out of stack in the library that multiplies and divides long numbers.

**Only tested:** the command line, reading the input, splitting the CSV text into trimmed cells, which
names count as blank or the same, how names are printed, the messages about mistakes, and the report's
words and layout, including that it covers every charity and skill, and which number goes where.
test/audit.py reads the printed reports of hundreds of generated markets, and checks every number in
them against the rules, with arithmetic of its own.
