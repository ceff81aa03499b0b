# Reviews

## 2027-01-07, at e1c3598
One small bug, in comparing names. No wrong price, share or booking was found.

### Bug: a Turkish name and its capitals count as two charities
With `--book 2 --csv`:

    charity,budget,design
    hours,,12
    Kızılay,10,1
    Library,10,1
    KIZILAY,10,1

- **Right answer:** exit 1, with "line 5: the charity KIZILAY is listed twice", as for "Café" and
  "CAFÉ". NOTES.md rules out two names that differ only by case, and KIZILAY is Kızılay in capitals.
- **What it did:** exited with 0, and booked 4 hours for each row. So the charity that was entered twice
  got 8 hours to the Library's 4, with no warning.

Of Unicode's 2,958 default changes of one character's case, only "ı" to "I" got through.

### For the owner to decide
1. **`--everyone` can leave a charity with nothing, and gives no warning.** This is NOTES.md's open
   question. With 12 hours of one skill, budgets of 27, 1 and 2, and `--book 4 --everyone --csv`, the
   second charity has no row, and the exit code is 0. It happened on 4 of 2,000 random sheets with 12
   charities, 4 skills of 20 to 60 hours, and budgets of 10 to 200. Without the option, 586 of them left
   somebody out. So it's rare enough that a coordinator may stop checking. Should it warn?
2. **When skills tie, the order of the rows can decide whether everyone gets a slot.** With
   `--book 4 --everyone`, A books 8 hours here and D books none:

       charity,budget,design,legal
       hours,,8,8
       A,3,1,1
       B,1,1,1
       C,3,1,1
       D,1,1,1

   In the order B, A, D, C, the prices are the same and all four book 4 hours. The ticket says that the
   option changes no share, so this keeps its rules. Should it be allowed to choose among tied shares?
3. **`--csv` passes on a name that looks like a formula.** A charity named `=1+1` gives the row
   `=1+1,a,2,2`, which a spreadsheet may run. That matters if charities type their own names.

### What was tried
- 6,000 random markets of up to 50 charities and 12 skills, many with ties. Their prices and shares
  kept the spec's rules. Their CSV bookings, with and without `--everyone`, matched an independent
  model that uses a cheapest flow, also on sheets too large for test/audit.py's search.
- 60,000 more, built from known shares. In neither set did `--everyone` take away a charity's only slot.
- Odd arguments and numbers; byte-order marks, line endings, encodings and stray quotes; names such as
  "hours", and names with controls, emoji or invisible characters. A name of just the blank Braille
  character U+2800 is accepted, though it shows nothing.
- A sheet given twice, cut short, sent in two pieces or reached through a link; the output piped back
  in; closed streams and a full disk.
- Speed, on 13 shapes of market. At 1,000 x 30, random ratings took 4 to 6 seconds, sorted budgets or
  smoothly varying ratings about 10, and budgets that grow from 2 to 400 million about 35. Booking added
  nothing that stood out from the noise. 3,000 x 40 took 46 seconds, as README.md allows.

## 2027-01-07, a second review, at b717637
No wrong price, share or booking was found. There are two bugs in speed, both on unusually large
sheets, and another case of the bug in names above, which is still open.

The slow sheets come from this Python, and each was timed by itself. On the same machine, random
ratings took 6 seconds at 1,000 x 30 and 40 at 3,000 x 40, much as README.md says.

    def sheet(charities, skills, hours, budget, rating):
        print("charity,budget", *(f"s{j}" for j in range(skills)), sep=",")
        print("hours,", *[hours] * skills, sep=",")
        for i in range(charities):
            print(f"c{i}", budget(i), *(rating(i, j) for j in range(skills)), sep=",")

### Bug 1: a sheet with hundreds of skills takes minutes
A company that gives each volunteer a column would have such a sheet. This one is 122 KB:

    sheet(100, 300, 40, lambda i: 100, lambda i, j: 1 + 3 * i + 2 * j)

- **Right answer:** the report within seconds. README.md allows "any number of skills", and gives about
  5 seconds for 1,000 x 30, which has as many ratings. A script that suits just this shape of market
  found the same exact prices in 0.02 seconds.
- **What it did:** took 245 seconds. With random ratings up to 1,000, 100 x 100 took 3 seconds,
  100 x 300 took 52, and 10 x 1,000 took 109. Ratings from 0 to 5 took only 6 at 100 x 300.

### Bug 2: two of README.md's times don't hold
- `sheet(3000, 40, 40, lambda i: 100, lambda i, j: 1 + i // 6 + 12 * j)` should take "under a minute",
  since it has only whole numbers up to 1,000. It took 98 and 113 seconds in two runs.
- On `sheet(30000, 30, 1000, lambda i: 1 + i % 997, lambda i, j: int(j == i % 30))`, booking should add
  "about 20 seconds". The report took 6, `--book 1` took 45, and with `--everyone` too, 55. With random
  budgets and hours, those were 6, 72 and 83. The ticket's limit at 1,000 x 30 did hold.

### Bug 3: the Turkish dotted İ gets through too
A cure for just "ı" and "I" would miss this. With `--book 2 --csv`:

    charity,budget,design
    hours,,12
    Deniz Feneri,10,1
    Library,10,1
    DENİZ FENERİ,10,1

- **Right answer:** exit 1, since line 5 is line 3's name in Turkish capitals, and NOTES.md rules out
  names that differ only by case.
- **What it did:** exited with 0, and booked 4 hours for each row.

### For the owner to decide
Each of these sheets is valid as written, and exits with 0 and no warning.

1. **A spreadsheet's row of totals is taken for a charity, and gets half of the points.** Add
   `Total,300,15,11,20` to examples/spring.csv. With `--book 2`, Total books 46 of the 90 hours. Should
   a last row that's the sum of the others be refused?
2. **Two stray quotes can merge several charities into one.** The rows `"Hospice,10,1`, `Library,10,1`
   and `Zoo",10,1` are read as one charity with one budget, whose name holds all three. README.md's
   proofs start after this step. Should a line break in a charity's name be refused?
3. **A curly and a straight apostrophe make different names.** `St Mary’s` and `St Mary's` each get a
   share. NOTES.md allows that for letters that look alike, but phones and word processors swap these
   two unasked. Should they count as the same?

### What was tried
- 40,000 sheets with mixed quoting, padding, line endings and byte-order marks, most with stray
  characters put in. The program accepted the same 13,474 as an independent reader, and gave each the
  same report as its cleanly written copy.
- 4,000 markets, many with ties, each changed in six ways, half with `--everyone`. No booking changed on
  scaling each charity's ratings, all the budgets, or the hours with the slot, or on adding an unwanted
  skill. No price changed on reversing the rows and columns, or on splitting a charity in two.
- Pipes that don't block, a slow reader, a terminal, a connection reset in mid-sheet, signals, a limit
  on the output file's size, and a file name that isn't UTF-8. None gave part of an answer with exit 0.
- A budget and a rating of a million digits, for the gap about the stack: no crash, and about 10 seconds
  at most.
- Speed on 12 shapes of ratings at four sizes. All took under a second at 200 x 20. At 1,000 x 30,
  booking added under 0.2 seconds with fractional budgets, 16-digit ratings or a slot of 1,000 places.
