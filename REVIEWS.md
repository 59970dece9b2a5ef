# Reviews

## 2027-01-09, at 797ae47

Five bugs, none of them in the responses, margins or forecasts of a table that's read correctly.

**What I tried,** on the built page in Chromium, with real keys and a real pointer where it mattered:

- 40 random boards, with any frequency, treatment, order and stretch and up to four lags, against a
  separate program. The fitted rows, responses, margins, verdicts and forecasts all agreed. The
  assumed zeros were exact, and no swap changed a forecast.
- About 80 pastes: forms of date, separators, decimal marks, headings, totals and duplicates.
- Dragging, Escape during a drag, another tab's paste during a drag, a double click on "Use these
  series" and then Undo, reloading, and full storage, which is reported.
- 24 series over 2,000 months with 12 lags, where no step took a second, and widths from 320 to 1,280.

To make a column below, repeatedly replace x by 16807x mod 2147483647, and write x mod 1000 each
time, for 120 rows. A starts from x = 1 (807, 249, 73, …), and B from x = 7777 (39, 239, 949, …).
Quarters run from 1990 Q1 to 2019 Q4, and months from 1990-01 to 1999-12.

### Bugs, worst first

**1. A total row is fitted as a period if its label has a year.**

- *Input:* `date,A,B` by months, with a last line of `Total 1999,5812,6006`.
- *Right:* refuse line 122, as it does for `Total`. README.md says that a row such as "Total" among
  dated ones is refused. Without that row, it's 120 months, and after its own shock A rises +288 at
  once and is flat in year 1.
- *Seen:* it's accepted as "121 quarters". A rises +573 at once, and falls −13 in year 1. The dialog
  notes only that some rows may be missing. The label `1999 average` does the same. With quarters to
  2019 Q3 and then `2019 YTD,1509,1755`, the total is fitted as a quarter with no note at all.

**2. Typing the last row to skip moves the first row, by years.**

- *Input:* in "Monetary policy", skip 2020 Q1 to 2025 Q4. Tab to "Last row to skip", and with its list
  closed, type `2020 Q4`. README.md offers typing as the way to find a row.
- *Right:* 2020 Q1 to 2020 Q4, since the row that was asked for isn't before the first. That's the
  ticket's case 1: 152 rows are fitted, and Output's first year is +0.082 ±0.083.
- *Seen:* the stretch is **2000 Q1** to 2020 Q4, and is named so. 72 rows are fitted, Output's first
  year is +0.078 ±0.110, and 1 of 15 reverses. Likewise, from 2008 Q3 to 2010 Q4, typing `2009 Q2`
  gives 2000 Q1 to 2009 Q2. With no stretch, typing `2020` there gives 2000 Q1 to 2020 Q1, and not
  one row.

**3. A fit whose shocks grow forever can get no caution.**

- *Input:* `date,G,B` by quarters. G is 5000, plus the running total of the column from x = 20, plus
  the column from x = 42. So it's a trend with noise: 6034, 6049, 6590, …
- *Right:* the caution that shocks don't die away and the margins may be too narrow, which README.md
  promises for such a fit. Its largest root is 1.0007. G's response to its own shock is 351 after 16
  quarters, 457 after 400 and 1,372 after 2,000.
- *Seen:* no caution, and year 2 is "+348 ±53, clear, holds". With the running total from each of
  x = 1 to 60, 21 fits have a root above 1, and 6 of those get no caution.

**4. Cells from a spreadsheet are refused if both the names and the numbers have commas.**

- *Input:* tab-separated quarters, headed `date`, `GDP, bn, real` and `Rate, %`. GDP is 5000 plus the
  running total of A, with thousands separators (`5,807`, `6,056`, …), and the rate is B.
- *Right:* two series over 120 quarters, which is what the heading `GDP, bn` gives. No cell is empty.
- *Seen:* "No row has a value for every series", which is false and suggests no remedy. So it is with
  no dates under `GDP, bn` and `Jobs, k`, and with decimal commas under `date;GDP, real, sa;CPI, all, sa`.

**5. The forecast charts cut dates off in the middle of the year.**

- *Input:* `date,A,B`, dated `January 1990` to `December 1999`. Open "Forecasts".
- *Right:* the axis says September 1996, April 1998 and December 1999, or shortens the months.
- *Seen:* "September 19", "April 1998" and "December 199".

### For the owner to decide

Each of these was seen, and gives curves. Most follow from a limit that README.md names.

1. **Should one odd date turn off the checks on all the others?** With one label written `2002 QIII`,
   a table that has 1992 Q2 before 1992 Q1 is accepted with no note. So is one dated `1990 I`,
   `1990 III`, `1990 IV`, `1991 I` and on, which lacks a quarter. If such years run downward and their
   quarters upward, each year is fitted backward.
2. **Should two-digit years be read, or refused?** `Jan-90` is how spreadsheets often show months. Those
   rows are taken as quarters, oldest first, even from `Dec-99` down to `Jan-90`. Weeks such as
   `1990-W01` and halves such as `1990 H1` become quarters too. Only the dialog notes it.
3. **Should a point ever be taken for a thousands separator?** With tabs or semicolons and no comma
   anywhere, a German column of `1.307`, `749`, `573` is fitted as 1.307, 749 and 573, with no note.
4. **Should more headings mean a date?** Under `yyyymm,A,B`, the dates 199001 and on become the
   slowest card, and the months become quarters. Under `year,qtr,A,B`, "qtr" becomes a card.
5. **Are these duplicates?** An exchange rate beside its reciprocal, to four places, gives "2 of 6
   conclusions reverse". A series also gets curves beside its own % growth, 100 × log(x / its first
   value), 400 × its log, or its log to six significant digits where that crosses 10. A coarsely
   rounded total and a copy with a typo get curves too, as you've already decided.
6. **Should a skipped zero rule out "% growth"?** A 0 that stands in for 2005 Q2 keeps that treatment
   off even once the row is skipped. The ticket left the treatments unchanged, but it's a way in which
   a skipped number limits the answers.
