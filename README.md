# Economic Shock Ordering Board

Modelers often assume that some quantities, such as output, can't respond to others within the
quarter. This page shows how much of what they then conclude is only that assumption.

Pick an invented economy, or paste your own series. Drag the cards from slow to fast, and press a
card's bolt to shock it. The page fits each series to the recent past of them all, separates the
surprises in your order by a Cholesky factorization, and draws the responses. Conclusions that
reverse when two neighbors swap are marked in red, and a band shows the range of every possible
order. Each conclusion and curve has a margin of sampling error, to tell a finding from noise. The
other tabs map all the shocks, show the forecasts, and let you set the lags, take changes or growth
rates, leave series out, and skip a stretch of rows. There's no server. The board is kept in the
browser.

It's written in Stet, whose pages are experimental. It has been tried only in Chromium.

    stet run --watch    # serves it at http://127.0.0.1:8080
    stet test           # runs the tests
    stet prove          # proves the claims
    stet release        # writes the site to site/dist

In site/src, rules/ has the arithmetic and its claims, display/ turns results into words and
shapes, state.stet has what the page knows, and views/ draws it.

## The rules, and what's proved

The rules below are proved, except where a part is called only tested. They share three gaps:

- The proofs are about what's worked out. That the page shows it, and that each control asks for the
  right change, is only tested.
- They assume that the work finishes, and don't rule out a crash or a hang.
- They don't show that good data is accepted. That's only tested.

### The order

- **A series' immediate response to a shock from anything ranked after it is exactly zero.** Its margin
  is exactly zero too, at every level. It's called assumed, and nothing else is. That the other
  responses are right is only tested.
- **Reordering the cards never changes the forecasts,** nor the fit, nor whether the data is refused.
- **Moving a card changes nothing but the ranking.** The card goes where it was sent, the others keep
  their order, and none is lost or repeated. The compiler checks that the drag, the swap buttons and
  "Try that swap" can save only through the code for a move. That this code saves the move and nothing
  else is only tested.

### Conclusions

- **Every conclusion is tried under every swap of neighbors.** It's marked "reverses" exactly when a
  swap turns a rise to a fall or a fall to a rise, and "holds" exactly when no swap changes its
  direction. Averaging a curve into a conclusion, and the 2% line for flat, are only tested.
- **A conclusion is called clear exactly when it rises or falls by more than its margin,** and isn't
  assumed. A reversal is called clear exactly when both of its sides are, each by its own order's
  margin. Raising the level never makes either clear. That the margins are the right size is only
  tested, and so are the counts of clear reversals and the choice of the headline's example.

### A skipped stretch

- **With the same settings, no number in the stretch changes the fitted model, nor whether or why the
  data is refused.** The responses, margins and verdicts come from that model. A skipped number can
  still change the forecasts, and one that's zero or less rules out "% growth".
- **A row is counted as fitted exactly when it has all the earlier rows that it needs, and neither it
  nor they are skipped.** It needs its lags, and one more if any series is a change or a growth rate.
  With no stretch, the model is given every row. That the arithmetic uses just the counted rows is
  only tested.
- **A new paste has no stretch.** How choosing one end changes a board's stretch is only tested.
- **A row's whole name, once typed, gives the stretch that picking the row would have given** before
  the first key. Gathering the keys into a name, and saving that stretch, are only tested.

### Refusals

- **Too little data is refused.** Two or more series are called too short exactly when the rows that
  can be fitted are fewer than an equation's weights plus ten.
- **Two series are refused if they're exactly equal, or if one is the other rounded** to 0 to 15
  decimal places, in the rows that aren't skipped. That holds for the columns as they were given, and
  for the changes or growth rates that are fitted. It's proved for one way of rounding halves. The
  other ways are only tested, and so are the 99.9% line and repeats: see "A duplicate", below.
- **A column is refused once it's found to be another's log,** whatever their order or treatment.
  Finding every log is only tested: see "A log", below.
- **Dates pass their check only if no period is missing or repeated,** and it then finds their true
  frequency. That holds only if every row's date is in a form that the page reads in full. A label in
  another form is either refused, or turns this check off for the whole table: see "A row that isn't
  a period", below. Finding such a row, reading the dates, putting every pasted row through the
  check, turning newest-first rows round, and giving the board that frequency are only tested.

### Your own series

- **No choice of a sample, a shock or a setting loses or alters the numbers that you pasted.** Going
  to a sample and back keeps their order and settings too. Undo changes nothing if other series have
  been pasted since. The compiler checks that only a paste and its Undo use the code that replaces
  them. Saving is only tested, and so is that a tab that's out of date edits the newest saved board.
- **Telling names apart shortens none, and leaves no two the same,** even once spacing, unseen
  characters and the way that accents are encoded are set aside. That those are all that a browser
  hides, that every name goes through this step, and that a card shows all of it are only tested.

## What's only tested

Everything else is only tested. That includes the arithmetic, the band, accepting good data, reading
pasted text, turning its columns into the series that enter the fit, and that a refusal shows an
explanation and no curves. It also includes that the level changes no curve, verdict, forecast or
refusal, and that a saved board that doesn't add up gives way to the first sample.

- **The arithmetic** is compared with site/src/rules/reference.tests, a plain version that shares no
  code with it and uses no Cholesky factorization. That covers the fit, the forecasts, the responses
  and the conclusions, on generated economies of 2 to 8 series with 1 to 12 lags. Use it for any new
  expected figure. The figures that are written out in the tests came from a program in exact
  fractions, which wasn't kept. The reference agrees with them on the small economy.
- **The standard errors** are compared with the same reference, which builds the two covariances as
  they're defined, and finds each slope by nudging. At 90%, 7% to 13% of the effects at once and in
  the first year have to come out clear, on 500 pairs of unrelated series.
- **Stretches** are generated anywhere in a table, with any lags and treatment, and the fit and the
  forecasts are compared with the reference. One at either end has to give just the fit of a table
  that stops short of it.
- **The band** is compared with trying each order in turn, for up to six series. With eight, random
  orders have to stay inside it.
- **The page** is given monthly, quarterly and yearly data. Its forecasts, curves, conclusions,
  margins and download are read back and compared with the reference.
- **The lines** for enough data, a duplicate, flat, a thin fit and an explosion are each tried from
  just either side.
- **Repeats** are tried on generated series that are recorded twice, in any units, steps and delay.
  Different series that are recorded in the same ways have to be accepted.
- **Logs** are tried on generated series, with each kind of log, 0 to 16 decimal places in either
  column, and every treatment. The edge of the rounding is tried from just either side.
- **Pasted tables** are generated with dates in fourteen forms, with rows exchanged, missing,
  repeated or added, and with damaged cells. Daily and weekly ones are generated in five forms. A
  date in two columns has to get just the answer that it would in one. Totals are put anywhere among
  the dates. A first column of amounts, in fourteen styles, has to get the answer that it would in
  second place, and other first columns have to be series, or be noted or refused.
- **Typing a row** is done with real keys in Chromium, and compared with picking it.
- **Long names** are measured in Chromium, at widths from 320 to 1,280 pixels.
- **Figures** of any size are read back, and have to be right to their last digit.

## Margins

**Margins are approximate, and apply to one conclusion at a time.** At 90%, an effect that's truly
zero has about a one in ten chance of being called clear, and a board has dozens of conclusions.
With a thin fit, or shocks that don't die away, the margins may be too narrow, and the page says so.
Series that wander are called clear by chance more often than the level says, even with no caution:
over 20% of the time at 90%.

- **A margin** is a standard error times 0.9945, 1.6449 or 1.9600, for a level of 68%, 90% or 95%.
  Each conclusion has one, and so does each point of your order's curves. A year's is the margin of
  its average. Refused data gets none.
- **The standard error** is the delta method's, with the weights and the surprises' covariance S
  taken as independent. The weights' covariance is S ⊗ (X′X)⁻¹, and cov(Sij, Skl) is
  (Sik Sjl + Sil Sjk) / n, where X is the predictors and n is the number of rows fitted.
- **The level** starts at 90%, and is one choice for the whole page. It's kept apart from the board,
  so it outlasts a reload, other data and an Undo.
- **A conclusion** is *assumed* if your order holds it at zero, and otherwise *flat*, *clear* or
  *may be noise*. It's clear if it rises or falls, and is further from zero than its margin. That's
  judged before rounding, so +0.05 ±0.05 can be either.
- **A reversal is clear** if the conclusion is, and a swap of neighbors gives the opposite direction,
  clear by that order's own margin. The headline's example is the starkest clear reversal, or else
  the starkest of all, which it says may be noise.
- **Green** is for a conclusion that holds and is clear, and **solid red** for a clear reversal. Other
  reversals are outlined, and get a strip along the top of their chart in place of shading. The
  count between two cards is solid if any of its reversals is clear. In "All shocks", a rise or a
  fall that may be noise is a hollow triangle.
- **Figures** have enough places that a response which isn't flat never rounds to nothing. One that
  would as a whole number gets one decimal, and so does its margin, as in −0.4 ±1.8. A margin that
  would gets one too, as in +2 ±0.2. So a response or a margin that's a bare 0 is exactly zero.
- **A chart's scale** has room for every order's margin at 95%, so it stays still when a card moves
  or the level changes.
- **The download** has each series' margin after the curves, headed as in `Output ±90%`.
- **Speed.** With 8 series, 12 lags and 2,000 months, a swap took about 0.05 s in Chromium, and a new
  fit about 0.2 s. That was timed by hand.

## Skipping a stretch

**No number in the stretch affects a response, a margin or a verdict. With no stretch, every answer
is as it was before there were stretches.**

- **A stretch** is chosen under "Data and fit" by its first and last rows, and includes both. The
  first end that's chosen makes a stretch of that one row, and choosing one end past the other moves
  the other to match. If any labels repeat, each is offered with its row's number. Every tab names
  the stretch, even if the data is refused. It's kept with its board, as the lags are.
- **Typing a row** into either end, with its list closed, ends just as picking it does. Part of a name
  goes to the first row that begins with it, and text that begins none leaves the stretch as it was.
  Case doesn't count. After a second's pause, a key begins another name, unless it helps to finish
  this one. Each press of an arrow key is a pick.
- **A row isn't fitted** if it or any of its lags is in the stretch, or has a change or a growth rate
  that's taken from a row in it. The weights, surprises and margins come from the other rows.
- **Refusals and cautions go by the rows outside the stretch,** or a skipped number could decide
  whether there are curves. So two series that differ only in the stretch are duplicates, and one
  that moves only there never moves. Enough data is ten more fitted rows than weights, and a fit is
  thin if it would be for an unbroken table with as many fitted rows.
- **Forecasts** start from the table's latest rows, even skipped ones. And a growth rate is still
  offered only for a column that's above zero in every row.
- **Skipped rows are still shown.** They have a dashed box in the histories and the forecast charts,
  and say "skipped" in "The numbers, as given". The fitted line has a gap wherever rows aren't fitted.

## What the brief left open

- **A conclusion** is the direction of one series after one shock: at once, averaged over the first
  year after it, or averaged over the second. A shock is one standard deviation, upward.
- **Flat** is within 2% of the series' typical surprise. A swap that takes a conclusion to or from
  flat makes it "fragile", and isn't counted as a reversal.
- **Enough data** is `lags + (series × lags + 1) + 10` rows, if none are skipped. With fewer than three
  rows for each fitted weight, or a fit whose shocks don't die away, the curves come with a caution.
- **A duplicate** is a series whose surprises are over 99.9% explained by the others', or that's
  another rounded to 0 to 15 decimal places, or that repeats another, or that's another's log. A
  coarsely rounded total, or a copy with a mistyped row, is judged by the 99.9% line alone, and so can
  get curves. So can a series beside its reciprocal, its own growth, or its log in another scale or
  rounding, and so can a total that's used as its % growth.
- **A repeat** is another series in any units, rounded to any fixed step, and up to 12 rows late: one
  straight line passes within both of their roundings in every row. To keep chance out, each has to
  span two steps or more, and one has to make ten moves that rounding can't hide. So a short or
  sluggish pair that's very coarsely rounded can still get curves. Rounded copies and repeats are
  refused even if they're two real series that rounding can't tell apart, such as a target rate in
  quarter points and a market rate that always stays within an eighth of it.
- **A log** is a column that, in every unskipped row as given, is another's natural log, 100 times
  that, or its base-10 log, to within the rounding of both. A column's rounding is half a unit in the
  last decimal place that any of those values uses, so trailing zeros don't count. Nor does a
  difference in a log's thirteenth digit or so. Too little data, or a series that never moves, is
  explained first.
- **Other refusals** are for a series that's constant or follows exactly from the past, and for a
  fit that explodes.
- **Pasted text** may have 24 series and 2,000 rows, and 8 series can be on the board at once.
  Incomplete rows at either end are dropped, and a gap in the middle is refused. Rows are dropped for
  a gap in any pasted series, even one that's left out. Blank lines are skipped. A point is a decimal
  mark unless the table has decimal commas.
- **A name** is kept whole, and may have 200 characters. An accented letter is one. A longer name is
  refused with its column's number. Names wrap wherever they're shown, and every card is as tall as
  the longest needs. One that would read like an earlier one gets its number added, as in "GDP (2)".
  That goes for names that differ only in spacing or unseen characters, and for "A (change)" beside
  the change in A. Letters of different alphabets that only look alike aren't noticed.
- **A row that isn't a period,** such as "Total 1999", "2019 YTD" or "2019 Q5", is refused with its
  line. That takes over half of the labels to be dates that are read in full, which either run
  unbroken or make up nine rows in ten. A bare year is no such date among months or quarters, nor are
  they among bare years. In other tables, a label is refused only if it has no year and isn't a
  number, while over half have a year. So "Total 1999" is still fitted among 1999 IV or Okt 1999, and
  so is "Total" among row numbers. Words after a month or a quarter are ignored, as in "2019 Q4 (p)".
  After a bare year they aren't, so "2019 (p)" is refused.
- **The first column** is labels if it's headed date, observation_date, time, time_period, period,
  year, quarter or month. Under any heading, so are five or more row numbers that go by one
  throughout, five or more years that mostly go by one a row, and months such as 199001 that mostly
  do. So 19900131, or 199003 followed by 199006, isn't a date for that reason. Otherwise, a column
  whose filled cells are mostly amounts is a series, and is read or refused as it would be in second
  place. The exception is plain numbers under an empty heading that never fall, or never rise, which
  are labels. So a trend that never dips needs a name, and dates such as 01.1990 need a word for
  time. In a table with no headings at all, a trend is a series. Any other first column is labels if
  it's mostly words, or its heading is empty.
- **An amount** is a number, perhaps with a currency sign such as € or US$, brackets, or spaces between
  thousands. Only plain numbers are read, so a series of the others is refused. "807 kr" and "USD 807"
  count as words.
- **Labels that are neither dates nor row numbers** get a note in the dialog, which says that their
  column wasn't taken for a series. To count as dates, they all need a four-digit year, and either a
  frequency that the page can tell or a word for time above them.
- **A date in two columns.** If the first column is headed "year" and the second "quarter" or
  "month", in any case of letters, the two are the date, which is shown as 1990 Q1 or 1990-01. Every
  rule for dates applies. The year has four digits, a quarter is 1 to 4 or Q1 to Q4, and a month is 1
  to 12, or three or more letters of its English name. Anything else is refused with its line, even
  an empty cell. Any other column after the first is a series, and "qtr" isn't a heading for a date.
- **Dates** give the rows' direction and frequency, and rows that are out of order are refused. They
  need four-digit years. Months and quarters are read from forms such as 2019 Q4, 2019M10,
  2019-10-01, 1/10/2019 and Oct 2019, as parts of a calendar year. So a fiscal year that's written
  "2019 Apr" to "2019 Mar" is refused. Two-digit years, weeks such as 1990-W01 and half years
  aren't read.
- **A break in the dates** is refused, if their months or quarters are read, or if they're bare years
  with a row each. Once incomplete rows are dropped from the ends, the rest have to be one month, one
  quarter or one year apart throughout, whatever the day of the month. The refusal names the first
  line, from the top, that doesn't keep to the commonest spacing. Daily and weekly rows are refused.
- **Dates that could be read two ways.** A bare number, as in 2019:4 or 201904, is a quarter if no
  row's is over 4, but 2019-04 is always April. 1/10/2019 is read whichever way is the more evenly
  spaced. Bare years count as a row each if at least half of the rows have a year to themselves.
- **Other dates,** such as 2019 IV, or 2004-05 followed by 2005-06, are checked by their years alone.
  So is a whole table that has some in such a form, unless they're refused as rows that aren't
  periods. If the years don't all have 1, 4 or 12 rows, that's noted, and the rows are taken as
  quarters. Undated rows are taken as quarters too.
- **What's kept** is the board that's showing, the level, and one set of pasted series. Undo for the
  set before lasts ten seconds. A sample's order and settings start over when other data is chosen.
  Dates are checked only as they're pasted, so a saved board opens with its rows and cards as they
  were. Duplicates are looked for whenever it's fitted.
- **The band isn't a confidence interval.** It's the doubt that comes from the order alone.

## Stet's parts

The page uses the look, extra/sortable, extra/data_table, icons, uploads' file button, and the
dialog, tabs, toasts and tooltips widgets. It leaves out data_table's editable grid, since the numbers
are only shown, and extra/undo, since only replacing pasted data loses anything, and a toast undoes
that. It leaves out combobox too: the stretch's ends are plain selects, like the settings beside
them, since their rows are in order and typing a year jumps to it. This copy of Stet has no charts or
matrices, so those are written here.
