# Reviews

## 2027-01-07, at e1c3598
One small bug, in comparing names. No wrong price, share or booking was found.

### Bug: a Turkish name and its capitals count as two charities
With `--book 2 --csv`:

    charity,budget,design
    hours,,12
    Kızılay,10,1
    Library,10,1
    KIZILAY,10,1

- **Right answer:** exit 1, with "line 5: the charity KIZILAY is listed twice", as for "Café" and
  "CAFÉ". NOTES.md rules out two names that differ only by case, and KIZILAY is Kızılay in capitals.
- **What it did:** exited with 0, and booked 4 hours for each row. So the charity that was entered twice
  got 8 hours to the Library's 4, with no warning.

Of Unicode's 2,958 default changes of one character's case, only "ı" to "I" got through.

### For the owner to decide
1. **`--everyone` can leave a charity with nothing, and gives no warning.** This is NOTES.md's open
   question. With 12 hours of one skill, budgets of 27, 1 and 2, and `--book 4 --everyone --csv`, the
   second charity has no row, and the exit code is 0. It happened on 4 of 2,000 random sheets with 12
   charities, 4 skills of 20 to 60 hours, and budgets of 10 to 200. Without the option, 586 of them left
   somebody out. So it's rare enough that a coordinator may stop checking. Should it warn?
2. **When skills tie, the order of the rows can decide whether everyone gets a slot.** With
   `--book 4 --everyone`, A books 8 hours here and D books none:

       charity,budget,design,legal
       hours,,8,8
       A,3,1,1
       B,1,1,1
       C,3,1,1
       D,1,1,1

   In the order B, A, D, C, the prices are the same and all four book 4 hours. The ticket says that the
   option changes no share, so this keeps its rules. Should it be allowed to choose among tied shares?
3. **`--csv` passes on a name that looks like a formula.** A charity named `=1+1` gives the row
   `=1+1,a,2,2`, which a spreadsheet may run. That matters if charities type their own names.

### What was tried
- 6,000 random markets of up to 50 charities and 12 skills, many with ties. Their prices and shares
  kept the spec's rules. Their CSV bookings, with and without `--everyone`, matched an independent
  model that uses a cheapest flow, also on sheets too large for test/audit.py's search.
- 60,000 more, built from known shares. In neither set did `--everyone` take away a charity's only slot.
- Odd arguments and numbers; byte-order marks, line endings, encodings and stray quotes; names such as
  "hours", and names with controls, emoji or invisible characters. A name of just the blank Braille
  character U+2800 is accepted, though it shows nothing.
- A sheet given twice, cut short, sent in two pieces or reached through a link; the output piped back
  in; closed streams and a full disk.
- Speed, on 13 shapes of market. At 1,000 x 30, random ratings took 4 to 6 seconds, sorted budgets or
  smoothly varying ratings about 10, and budgets that grow from 2 to 400 million about 35. Booking added
  nothing that stood out from the noise. 3,000 x 40 took 46 seconds, as README.md allows.
