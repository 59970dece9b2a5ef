# Reviews

## 2027-01-09, at 797ae47

Five bugs, none of them in the responses, margins or forecasts of a table that's read correctly.

**What I tried,** on the built page in Chromium, with real keys and a real pointer where it mattered:

- 40 random boards, with any frequency, treatment, order and stretch and up to four lags, against a
  separate program. The fitted rows, responses, margins, verdicts and forecasts all agreed. The
  assumed zeros were exact, and no swap changed a forecast.
- About 80 pastes: forms of date, separators, decimal marks, headings, totals and duplicates.
- Dragging, Escape during a drag, another tab's paste during a drag, a double click on "Use these
  series" and then Undo, reloading, and full storage, which is reported.
- 24 series over 2,000 months with 12 lags, where no step took a second, and widths from 320 to 1,280.

To make a column below, repeatedly replace x by 16807x mod 2147483647, and write x mod 1000 each
time, for 120 rows. A starts from x = 1 (807, 249, 73, …), and B from x = 7777 (39, 239, 949, …).
Quarters run from 1990 Q1 to 2019 Q4, and months from 1990-01 to 1999-12.

### Bugs, worst first

**1. A total row is fitted as a period if its label has a year.**

- *Input:* `date,A,B` by months, with a last line of `Total 1999,5812,6006`.
- *Right:* refuse line 122, as it does for `Total`. README.md says that a row such as "Total" among
  dated ones is refused. Without that row, it's 120 months, and after its own shock A rises +288 at
  once and is flat in year 1.
- *Seen:* it's accepted as "121 quarters". A rises +573 at once, and falls −13 in year 1. The dialog
  notes only that some rows may be missing. The label `1999 average` does the same. With quarters to
  2019 Q3 and then `2019 YTD,1509,1755`, the total is fitted as a quarter with no note at all.

**2. Typing the last row to skip moves the first row, by years.**

- *Input:* in "Monetary policy", skip 2020 Q1 to 2025 Q4. Tab to "Last row to skip", and with its list
  closed, type `2020 Q4`. README.md offers typing as the way to find a row.
- *Right:* 2020 Q1 to 2020 Q4, since the row that was asked for isn't before the first. That's the
  ticket's case 1: 152 rows are fitted, and Output's first year is +0.082 ±0.083.
- *Seen:* the stretch is **2000 Q1** to 2020 Q4, and is named so. 72 rows are fitted, Output's first
  year is +0.078 ±0.110, and 1 of 15 reverses. Likewise, from 2008 Q3 to 2010 Q4, typing `2009 Q2`
  gives 2000 Q1 to 2009 Q2. With no stretch, typing `2020` there gives 2000 Q1 to 2020 Q1, and not
  one row.

**3. A fit whose shocks grow forever can get no caution.**

- *Input:* `date,G,B` by quarters. G is 5000, plus the running total of the column from x = 20, plus
  the column from x = 42. So it's a trend with noise: 6034, 6049, 6590, …
- *Right:* the caution that shocks don't die away and the margins may be too narrow, which README.md
  promises for such a fit. Its largest root is 1.0007. G's response to its own shock is 351 after 16
  quarters, 457 after 400 and 1,372 after 2,000.
- *Seen:* no caution, and year 2 is "+348 ±53, clear, holds". With the running total from each of
  x = 1 to 60, 21 fits have a root above 1, and 6 of those get no caution.

**4. Cells from a spreadsheet are refused if both the names and the numbers have commas.**

- *Input:* tab-separated quarters, headed `date`, `GDP, bn, real` and `Rate, %`. GDP is 5000 plus the
  running total of A, with thousands separators (`5,807`, `6,056`, …), and the rate is B.
- *Right:* two series over 120 quarters, which is what the heading `GDP, bn` gives. No cell is empty.
- *Seen:* "No row has a value for every series", which is false and suggests no remedy. So it is with
  no dates under `GDP, bn` and `Jobs, k`, and with decimal commas under `date;GDP, real, sa;CPI, all, sa`.

**5. The forecast charts cut dates off in the middle of the year.**

- *Input:* `date,A,B`, dated `January 1990` to `December 1999`. Open "Forecasts".
- *Right:* the axis says September 1996, April 1998 and December 1999, or shortens the months.
- *Seen:* "September 19", "April 1998" and "December 199".

### For the owner to decide

Each of these was seen, and gives curves. Most follow from a limit that README.md names.

1. **Should one odd date turn off the checks on all the others?** With one label written `2002 QIII`,
   a table that has 1992 Q2 before 1992 Q1 is accepted with no note. So is one dated `1990 I`,
   `1990 III`, `1990 IV`, `1991 I` and on, which lacks a quarter. If such years run downward and their
   quarters upward, each year is fitted backward.
2. **Should two-digit years be read, or refused?** `Jan-90` is how spreadsheets often show months. Those
   rows are taken as quarters, oldest first, even from `Dec-99` down to `Jan-90`. Weeks such as
   `1990-W01` and halves such as `1990 H1` become quarters too. Only the dialog notes it.
3. **Should a point ever be taken for a thousands separator?** With tabs or semicolons and no comma
   anywhere, a German column of `1.307`, `749`, `573` is fitted as 1.307, 749 and 573, with no note.
4. **Should more headings mean a date?** Under `yyyymm,A,B`, the dates 199001 and on become the
   slowest card, and the months become quarters. Under `year,qtr,A,B`, "qtr" becomes a card.
5. **Are these duplicates?** An exchange rate beside its reciprocal, to four places, gives "2 of 6
   conclusions reverse". A series also gets curves beside its own % growth, 100 × log(x / its first
   value), 400 × its log, or its log to six significant digits where that crosses 10. A coarsely
   rounded total and a copy with a typo get curves too, as you've already decided.
6. **Should a skipped zero rule out "% growth"?** A 0 that stands in for 2005 Q2 keeps that treatment
   off even once the row is skipped. The ticket left the treatments unchanged, but it's a way in which
   a skipped number limits the answers.

## 2027-01-09, a second look, at 7833773

Four more bugs, of which the first can change a conclusion unnoticed. The code hasn't changed since
the review above, so its five still stand. A, B and the quarters are as they are there, and C starts
from x = 42.

**What I tried,** on the built page in Chromium, where that review hadn't looked:

- About 2,400 random uses of the buttons, selects and pastes. After every third, the text, charts
  and controls matched those of a freshly loaded tab. Nothing panicked or showed NaN.
- All 24 orders and every shock of "Taxes and spending" and "The oil market". Each verdict, headline
  count, "All shocks" total and count of agreeing orders matched what the other orders really showed.
- A board saved by the page as it was before stretches, which opens as it was. A tab that still runs
  that page doesn't overwrite a stretch. Also the Back button, blocked storage, and two pastes
  followed by Undo.
- About 70 pastes, mostly without dates or names, and the real clipboard. Files that are cut short,
  empty or too large, or have a byte-order mark or another encoding. The download's bytes.
- Moving cards by touch and by their handles, eight cards in a short window, very large and very
  small units, and 600 pairs of unrelated but persistent series.

### Bugs, worst first

**1. Without dates, a first series that can't be read is left off the board.**

- *Input:* tab-separated cells headed `Oil`, `B` and `C`, with no dates. Oil is A in a spreadsheet's
  currency format: `$807`, `$249`, `$73`, …
- *Right:* three series, or a refusal. With Oil as the second column, it says "Line 2 has “$807” for
  Oil, which can't be read as a number". The dialog says that dates are optional.
- *Seen:* it's accepted as "2 series over 120 quarters, from $807 to $412: B and C". No note says that
  Oil is gone, and every response comes from a model without it. So it is with spaces between
  thousands (`5 807`), or if most values are negatives such as `(188)`. With 1200 added to each
  price, it says "The dates are out of order. Sort the rows by date."

**2. Series with long names can't be told apart.**

- *Input:* A, B and C by quarters, headed `Real Personal Consumption Expenditures: Goods`, and the
  same with `Services` and `Energy`. Or A and B, with tabs, headed `Gross domestic product at market
  prices, chain linked volumes, Germany`, and the same with `France`.
- *Right:* each card shows which series it is, since ranking them is what the page is for. Neither
  README.md nor the dialog gives a limit on names.
- *Seen:* at 1,280 pixels, all three cards read "Real Personal Consumption…". In the second table the
  countries are lost for good: the series are named "… chain linked volume" and "… chain linked
  volume (2)". A name in Cyrillic is cut after about 30 letters.

**3. A change that's constant can get curves, made of the computer's rounding errors.**

- *Input:* `date,Trend,B` by quarters, where Trend is 20000.0, 20000.1, 20000.2, … Use Trend's change.
- *Right:* "Trend (change) never moves", as it says if Trend starts from 200.0. Every change is 0.1,
  and README.md says that a constant series is refused.
- *Seen:* curves, with no caution. Trend "rises +0.00000000000117 ±0.00000000000013" at once, and all
  three of its conclusions are clear and hold.

**4. A small response is shown with a wrong decimal.**

- *Input:* `date,A,B` by quarters. Shock A, and point at quarters 7 and 8 of its chart.
- *Right:* −0.4 ±1.8 and +0.4 ±1.2, or the same in whole numbers. The download has −0.387 and 0.377.
- *Seen:* "0.0 ±1.8" and "0.0 ±1.2". The conclusions do it too: year 2 is −0.07, and says "0.0 ±1.2".
  It happens only to responses that count as flat.

### For the owner to decide

1. **Should "Paste your own" still hold a table that's been used?** Use A and B, with no names or
   dates. Open the dialog again, and press Ctrl+V with C and the column from x = 20, each divided by
   100. It lands after the old table, which scrolls out of sight, and only "240 quarters" shows that
   they're joined. The first series' year 1 is "+67 ±19, clear", and alone it's flat at −0.05. With
   names and dates, it's refused for having “date” on line 122.
2. **Should series that wander get a caution?** README.md gives a zero effect about one chance in ten
   of being called clear at 90%. Of 300 pairs of unrelated random walks over 120 quarters, 278 got no
   caution. In 65 of those, or 23%, one's effect on the other in year 2 was clear. Series that keep
   0.9 of their last value gave 12%.
3. **Should an exact total be refused under any treatment?** X and Y are 5000 plus the running totals
   of A and B. Beside their sum, it's "Total duplicates X and Y". Use Total's % growth, and there are
   curves with no caution, and 2 of 9 conclusions about its shock reverse. All three as % growth get
   curves too. Copies and logs are caught whatever the treatment.
4. **Should a series that's left out shorten the others?** Paste nine series over 120 quarters, with
   the ninth empty before 2015. It isn't on the board, but the other eight lose 100 rows, and get
   "Too little data: 20 rows". The dialog notes the dropped rows, and not which series caused it.
5. **Should a sample keep its order and stretch?** Rank "Monetary policy" and skip a row. On the
   "Data" select, press Down and then Up. Both are gone, as README.md says, and there's no Undo.
6. **Should a tap show what pointing does?** With touch emulated at 390 pixels, tapping a chart, a
   conclusion or a mark in "All shocks" shows nothing. So a period's margin, and a conclusion's value
   under each swap, can't be read there.
7. **Should the download begin with a byte-order mark?** It has none, and its margins' headings all
   have "±". `stet doc csv.Writer.for_people` says that Excel then garbles such characters. I had no
   spreadsheet to try it in.
