# Economic Shock Ordering Board

Modelers often assume that some quantities, such as output, can't respond to others within the
quarter. This page shows how much of what they then conclude is only that assumption.

You paste some series, or pick an invented economy, and rank their cards from slow to fast. The page
fits each series to the recent past of them all, separates the surprises in your order by a Cholesky
factorization, and draws the responses to a shock. It marks each conclusion that reverses when two
neighbors swap, and gives it a margin, so that you can tell a finding from noise.

## Try it

The page is written in Stet, whose pages are experimental, and has been tried only in Chromium. It
has no server, and keeps your board in the browser. Run `stet run --watch`, and open
http://127.0.0.1:8080. Press "Paste your own", paste this table, and press "Use these series".

```csv
date,GDP,Prices,Rate
2000 Q1,0.8,3.0,3.9
2000 Q2,0.8,1.7,3.6
2000 Q3,2.1,2.8,3.0
2000 Q4,1.2,3.1,2.9
2001 Q1,3.7,3.7,4.1
2001 Q2,2.8,5.3,4.0
2001 Q3,1.5,3.6,4.4
2001 Q4,1.7,3.0,4.4
2002 Q1,2.0,3.4,4.9
2002 Q2,1.7,2.2,5.1
2002 Q3,0.0,2.1,3.0
2002 Q4,1.3,1.5,3.2
2003 Q1,5.3,2.7,5.1
2003 Q2,1.8,3.4,4.3
2003 Q3,1.8,3.3,4.3
2003 Q4,0.8,3.2,3.4
2004 Q1,3.5,2.8,5.0
2004 Q2,2.5,3.9,4.2
2004 Q3,3.1,3.7,5.5
2004 Q4,2.6,3.9,5.1
2005 Q1,2.7,4.1,6.1
2005 Q2,1.2,4.0,5.7
2005 Q3,1.2,3.4,5.5
2005 Q4,0.3,2.3,4.5
```

Press the bolt on the Prices card to shock it. The headline says:

> 1 of 9 conclusions reverses when two neighbors swap, none clearly
>
> Rate falls at once (−0.14 ±0.10). Swap GDP and Prices, and it rises (+0.25 ±0.30). That reversal
> may be noise.

Now press "Try that swap", which ranks Prices as slower than GDP. The same data then says:

> Rate rises at once (+0.25 ±0.30). Swap Prices and GDP, and it falls (−0.14 ±0.10). That reversal
> may be noise.

So the fall in the rate came from the order that you assumed. You can drag the cards into any other
order. "All shocks" maps every conclusion, and "Forecasts" shows what no order changes. Under "Data
and fit" you can set the lags, use changes or growth rates, leave series out, and skip some rows.

## Working on it

Run `stet test` for the tests, `stet prove` for the claims, and `stet release` to write the site to
site/dist. In site/src, rules/ has the arithmetic and its claims, display/ turns results into words
and shapes, state.stet has what the page knows, and views/ draws it. To follow a paste, start from
`read` in rules/pasting.stet. To follow a fit or a refusal, start from `screen` in
rules/screening.stet. Tests are beside what they test, and testing/ has their helpers.

## What's proved

The proofs are about what's worked out, and they don't rule out a crash or a hang.

- **A series' immediate response to a shock from anything ranked after it is exactly zero,** and so
  is its margin. It's called assumed, and nothing else is.
- **Reordering the cards never changes the fit, the forecasts, or whether the data is refused.** A
  card goes where it was sent, the others keep their order, and nothing but the ranking changes. The
  compiler checks that a drag or a swap can save only through the code for a move.
- **Every conclusion is tried under every swap of neighbors,** and gets the verdict that the rules
  below give it. Averaging a curve, and the line for flat, are only tested.
- **Conclusions and reversals are called clear exactly as those rules say,** and raising the level
  never makes one clear. The size of the margins is only tested.
- **With the same settings, no number in a skipped stretch changes the fitted model, nor whether or
  why the data is refused.** With no stretch the model is given every row, and a new paste has none.
- **The rows that are counted as fitted are exactly those that the rules say,** and two or more
  series are refused as too short exactly when those are too few. That the arithmetic uses just
  those rows is only tested.
- **A series that equals another, or is another rounded, is refused,** whether that's so of the
  columns as given or of what's fitted. So is a column that's found to be another's log. This covers
  one way of rounding halves. Finding every log, and the other kinds of duplicate, are only tested.
- **Dates that are all read in full pass only if no period is missing or repeated,** and their true
  frequency is then found. Reading them, finding a row that isn't a period, and giving the board
  those rows in order and at that frequency are only tested.
- **A row's whole name, once typed, gives the stretch that picking it would have.** Gathering the
  keys into a name, and saving the stretch, are only tested.
- **No choice of a sample, a shock or a setting alters the numbers that you pasted.** Going to a
  sample and back keeps their order and settings too, and Undo changes nothing if other series have
  been pasted since. The compiler checks that only a paste and its Undo replace them.
- **Telling names apart shortens none, and leaves no two the same,** even with spacing, unseen
  characters and the encoding of accents set aside. That every name goes through this is only
  tested.

## What's only tested

Everything else is only tested. That includes the arithmetic, reading pasted text, accepting good
data, saving, that the page shows what was worked out, and that each control asks for the right
change.

- **The arithmetic** is compared on generated economies with rules/reference.tests, a plain version
  that shares no code with it. Use that for any new expected figure, since the program in exact
  fractions that gave the older ones wasn't kept. against_reference.tests compares the whole page
  too.
- **The margins** at 90% have to call 7% to 13% of the effects at once and in the first year clear,
  on 500 pairs of unrelated series. The band is compared with trying every order of up to six
  series.
- **Tables, stretches, repeats and logs** are generated, with and without faults. The lines for
  enough data, a duplicate, flat, a thin fit and an explosion are tried from just either side.
- **Typing and long names** are tried in Chromium, and a test runs the example above.
- **Speed** was timed by hand. With 8 series, 12 lags and 2,000 months, a swap takes about 0.05 s,
  and a new fit about 0.3 s.

## The rules

### Conclusions and margins

- **A conclusion** is the direction of one series after an upward shock of one standard deviation:
  at once, or averaged over the first or the second year. It's *flat* within 2% of the series'
  typical surprise. It *reverses* if a swap of neighbors turns a rise to a fall or a fall to a rise,
  *holds* if no swap changes its direction, and is otherwise *fragile*.
- **A rise or a fall is clear** if it's further from zero than its margin before rounding, and
  otherwise it *may be noise*. A reversal is clear if both of its sides are, each by its own order's
  margin. The headline's example is the starkest clear reversal, or else the starkest of all.
- **A margin** is a standard error times 0.9945, 1.6449 or 1.9600, for a level of 68%, 90% or 95%.
  The level starts at 90%, and changes no curve, verdict, forecast or refusal. Each point of your
  order's curves has a margin, and a year has that of its average. The download has them after the
  curves, headed as in `Output ±90%`.
- **The standard error** is the delta method's, with the weights and the surprises' covariance S
  taken as independent. The weights' covariance is S ⊗ (X′X)⁻¹, and cov(Sij, Skl) is (Sik Sjl + Sil
  Sjk) / n, where X is the predictors and n is the number of rows fitted.
- **The band** is the range of every possible order, and isn't a confidence interval. A chart's
  scale has room for every order's margin at 95%, so it stays still as the cards or the level
  change.
- **Green** is for a conclusion that holds and is clear. **Solid red** is for a clear reversal, or a
  count that has one. Other reversals are outlined, with a strip on their chart in place of shading.
  In "All shocks", what may be noise is a hollow triangle.
- **Figures** have enough places that a response which isn't flat never rounds to nothing. A
  response or a margin that would as a whole number gets a decimal, as in −0.4 ±1.8 or +2 ±0.2, so a
  bare 0 is exactly zero.

### A skipped stretch

- **You choose a stretch** by its first and last rows, and it includes both. The first end that you
  choose makes a stretch of one row, and an end that passes the other takes it along. If any labels
  repeat, each is offered with its row's number.
- **Typing a row** into a closed list is like picking it, and case doesn't count. Part of a name
  goes to the first row that begins with it, and text that begins none changes nothing. After a
  second's pause, a key begins another name unless it helps to finish this one. An arrow key is a
  pick.
- **A row is fitted** if it has all the earlier rows that it needs, and neither it nor they are
  skipped. It needs its lags, and one more if any series is a change or a growth rate.
- **Responses, margins, refusals and cautions all go by the rows outside the stretch.** But
  forecasts start from the latest rows even if they're skipped, and "% growth" is offered only for a
  column that's above zero in every row.
- **Skipped rows are still shown,** in a dashed box or marked "skipped", and the fitted line has a
  gap wherever rows aren't fitted. Every tab names the stretch, even if the data is refused.

### Refusals and cautions

Refused data gets an explanation, and no curves or margins. Too little data is explained first, then
a series that never moves, and then a log. The other refusals are for any other duplicate, a series
that follows exactly from the past or adds nothing to it, and a fit that explodes.

- **Enough data** is ten more fitted rows than an equation has weights, which is `series × lags +
  1`. With no stretch, the page counts the table's rows, and so asks for `lags` more.
- **A caution** says that the margins may be too narrow. It's given if the fitted rows and one set
  of lags come to fewer than three for each weight, or if a surprise's echo is larger than a typical
  surprise anywhere from period 400 to 424.
- **A duplicate** is any of these:
  - Its surprises are over 99.9% explained by the others'.
  - It's another series, exactly or rounded to 0 to 15 decimal places.
  - It *repeats* another in any units, rounded to any fixed step and up to 12 rows late, so that one
    straight line passes within both roundings in every row. To keep chance out, each has to span
    two steps, and one has to make ten moves that rounding can't hide.
  - As given, it's another column's natural log, 100 times that, or its base-10 log, to within the
    rounding of both and about thirteen digits. A column's rounding is half a unit in the last
    decimal place that any of its values uses, not counting trailing zeros.

### Pasted tables

- **A table** may have 24 series and 2,000 rows, and 8 series can be on the board at once. Blank
  lines are skipped. Rows at either end are dropped if any series lacks a value, even one that's
  left out, and a gap in the middle is refused. A point is a decimal mark unless the table has
  decimal commas.
- **A name** may have 200 characters, counting an accented letter as one, and a longer one is
  refused with its column's number. Names are shown whole, and every card is as tall as the longest
  needs. One that would read like an earlier one gets its number, as in "GDP (2)". That goes for
  names that differ only in spacing or unseen characters, and for "A (change)" beside the change in
  A.
- **The first column** is judged by the first of these that fits:
  1. It's labels if it's headed date, observation_date, time, time_period, period, year, quarter or
     month. So are five or more row numbers that go by one throughout, five or more years that
     mostly do, and months such as 199001 that mostly do.
  2. If its filled cells are mostly amounts, it's a series, unless they're plain numbers that never
     fall or never rise, and other columns have headings while it has none. So dates such as 01.1990
     need a word for time. An amount may have a currency sign, brackets or spaces between thousands,
     but a series of those is refused. "807 kr" and "USD 807" count as words.
  3. It's labels if it's mostly words, or if its heading is empty while others aren't.
- **Labels get a note** that they weren't taken for a series, unless they're row numbers or dates.
  For that, dates all need a year, and either a frequency that the page can tell or a word for time.
- **A date takes two columns** if they're headed "year" and then "quarter" or "month", in any case,
  and is then shown as 1990 Q1 or 1990-01. The year has four digits, a quarter is 1 to 4 or Q1 to
  Q4, and a month is 1 to 12, or three or more letters of its English name. Anything else is refused
  with its line.

### Dates

Dates need four-digit years. They give the rows' frequency and direction, and rows that are out of
order are refused. Undated rows are taken as quarters, oldest first.

- **Dates are read in full** if they're bare years, at least half of which have a row to themselves,
  or have forms such as 2019 Q4, 2019M10, 2019-10-01, 1/10/2019 and Oct 2019. Words after a month or
  a quarter are ignored, as in "2019 Q4 (p)". A bare number, as in 2019:4 or 201904, is a quarter if
  no row's is over 4, but 2019-04 is always April. 1/10/2019 is read whichever way is more evenly
  spaced.
- **Those have to be one month, one quarter or one year apart throughout,** whatever the day of the
  month. The refusal names the first line that doesn't keep to the commonest spacing. So days and
  weeks are refused, and so is a fiscal year that's written "2019 Apr" to "2019 Mar".
- **A row that isn't a period,** such as "Total 1999", "2019 Q5" or "2019 (p)", is refused with its
  line. That takes over half of the labels to be read in full, and to run unbroken or make up nine
  rows in ten. A bare year is no period among months or quarters, nor are they among bare years.
  Otherwise a label is refused only if it has no year and isn't a number, while over half have a
  year.
- **Other dates,** such as 2019 IV, or 2004-05 followed by 2005-06, are checked by their years
  alone, and so is a whole table that has some. If the years don't all have 1, 4 or 12 rows, that's
  noted, and the rows are taken as quarters.

### What's kept

The browser keeps the board that's showing with its settings, and one set of pasted series. Undo for
the set before lasts ten seconds. A sample starts over when you choose other data. The level is kept
apart, so it outlasts other data and an Undo. Dates are checked only as they're pasted, so a saved
board opens with its rows and cards as they were, but duplicates are looked for whenever it's
fitted. A saved board that doesn't add up gives way to the first sample.

## Limits

- Margins are approximate, and apply to one conclusion at a time. At 90%, an effect that's truly
  zero is called clear about one time in ten, and over one in five for series that wander, with no
  caution.
- A fit whose shocks grow very slowly can get no caution.
- The constant change in 20000.0, 20000.1 and so on can get curves that are made of rounding errors.
  No figure is right beyond about 15 digits.
- Some near duplicates get curves: a coarsely rounded total, a total that's used as its % growth, a
  copy with a mistyped row, a short or sluggish pair that's very coarsely rounded, and a series
  beside its reciprocal, its own growth or its log in another scale or rounding.
- Two real series are refused if rounding can't tell them apart, such as a target rate in quarter
  points and a market rate that always stays within an eighth of it.
- A table with commas in both its names and its numbers can be refused with a misleading reason.
- Two-digit years, weeks such as 1990-W01 and half years aren't read. "Total 1999" is fitted among
  1999 IV or Okt 1999, and so is "Total" among row numbers.
- Names whose letters only look alike, in different alphabets, aren't told apart.
- The dialog keeps its last text, so a second paste is added to it.
- The forecast charts cut long dates short.
- A tap doesn't show what pointing does.
- The download has no byte-order mark.

## Stet's parts

The page uses the look, extra/sortable, extra/data_table, icons, uploads' file button, and the
dialog, tabs, toasts and tooltips widgets. It leaves out data_table's editable grid, since the
numbers are only shown, and extra/undo, since only replacing pasted data loses anything, and a toast
undoes that. It leaves out combobox, since a stretch's rows are in order, and typing a year into a
plain select jumps to it. This copy of Stet has no charts or matrices, so those are written here.
