// The page's sentences about the data and the conclusions.
import ../rules/conclusions { Findings }
import ../rules/gap { Gap }
import ../rules/level { Level }
import ../rules/model
import ../rules/ranking { Ranking }
import ../rules/screening { Problem, fitted_rows_needed, spare_rows }
import ../rules/setup { Setup }
import ../rules/sheet { Sheet }
import ../rules/stretch { Stretch }

pub data Explanation { title: Text, reason: Text, remedy: Text }

pub fn explain(problem: Problem, setup: Setup) -> Explanation {
  names = setup.names()
  match problem {
    :too_few_series => Explanation {
      title: "There's nothing to rank",
      reason: "An order needs at least two series.",
      remedy: "Bring in another series.",
    }
    :too_short => explain_shortage(setup)
    :constant(series) => Explanation {
      title: "{names[series]} never moves",
      reason: "A series that stays the same has no surprises, so it can't have a shock.",
      remedy: "Leave it out.",
    }
    :duplicate(series, sources) => Explanation {
      title: "{names[series]} duplicates {listed(sources.map(source => names[source]))}",
      reason: "Their surprises move in lockstep, so whichever is ranked last would have no shock of its own. No order can separate them.",
      remedy: "Leave one of them out.",
    }
    :rounded(series, source) => Explanation {
      title: "{names[series]} is a rounded copy of {names[source]}",
      reason: "Only the rounding sets them apart, so whichever is ranked last would have no real shock of its own.",
      remedy: "Leave one of them out.",
    }
    :repeated(repeat) => Explanation {
      title: "{names[repeat.series]} repeats {names[repeat.source]}"
        + if repeat.delay == 0 { "" } else { ", {repeat.delay.with_noun("row", "rows")} later" },
      reason: "Once their units are matched, they never differ by more than rounding could explain. So they can't each have a shock of their own.",
      remedy: "Leave one of them out. If they really are different, give them to more decimal places.",
    }
    :logged(series, source) => {
      // It's the columns that are related, so their names go without "(change)" or "(% growth)".
      given = setup.used().map(column => setup.sheet.columns[column].name)
      Explanation {
        title: "{given[series]} is the log of {given[source]}",
        reason: "As they were given, they're one series on two scales, apart from rounding. So they can't each have a shock of their own.",
        remedy: "Leave one of them out.",
      }
    }
    :predictable(series) => Explanation {
      title: "{names[series]} has no surprises",
      reason: "It follows exactly from the recent past, as a steady trend or a delayed copy of another series does.",
      remedy: "Leave it out.",
    }
    :entangled(series) => Explanation {
      title: "{names[series]} adds nothing to the past",
      reason: "Apart from a row or so at either end, it's constant or repeats other series. The fit can't tell what effect is its own.",
      remedy: "Leave it out.",
    }
    :explosive => Explanation {
      title: "The fitted model explodes",
      reason: "A small surprise would grow more than a million times over, so its curves would mean nothing.",
      remedy: "Look for a mistyped number, or use the changes in any series that keeps growing.",
    }
  }
}

// The rows that there are, and the rows that are needed. With a stretch, those are rows to fit.
// With none it's plainer to count the whole table, which also has the lags that the fit starts
// from.
fn rows_as_told(setup: Setup) -> (Int, Int) {
  needed = fitted_rows_needed(setup.used().size, setup.lags)
  if setup.stretch is none {
    (setup.history_size(), needed + setup.lags)
  } else {
    (setup.fitted_count(setup.lags), needed)
  }
}

// What the fit needs at least, as in "23 rows".
pub fn least_rows(setup: Setup) -> Text {
  (_, needed) = rows_as_told(setup)
  if setup.stretch is none { "{needed} rows" } else { "{needed} rows that can be fitted" }
}

fn explain_shortage(setup: Setup) -> Explanation {
  (count, lags) = (setup.used().size, setup.lags)
  (rows, needed) = rows_as_told(setup)
  weights = model.weight_count(count, lags)
  opening = "With {count} series and {lags.with_noun("lag", "lags")}, each equation has {weights} weights to fit. "
  remedy = shortage_remedy(setup)
  if setup.stretch is not none {
    return Explanation {
      title: "Too little data: {rows.with_noun("row", "rows")} to fit, and {needed} are needed",
      reason: opening
        + "That takes a row for each weight and {spare_rows} more to measure the surprises by. Rows in the stretch don't count, nor do those that look back into it.",
      remedy,
    }
  }

  Explanation {
    title: "Too little data: {rows.with_noun("row", "rows")}, and {needed} are needed",
    reason: opening
      + "That takes a row for each weight, {lags} to start from and {spare_rows} more to measure the surprises by.",
    remedy,
  }
}

// Only what could work is advised.
fn shortage_remedy(setup: Setup) -> Text {
  unskipped = Gap {}.fitted_count(setup.history_size(), setup.lags)
  is_table_enough = unskipped >= fitted_rows_needed(setup.used().size, setup.lags)
  more_rows = if is_table_enough { "Skip fewer rows" } else { "Add rows" }
  if setup.most_lags() is not none {
    "{more_rows}, leave a series out, or use fewer lags."
  } else if setup.fitted_count(1) >= fitted_rows_needed(2, 1) {
    "{more_rows}, or try fewer series and a single lag."
  } else {
    "{more_rows}."
  }
}

// Says what was found in some pasted text.
pub fn summary(sheet: Sheet) -> Text {
  (rows, period) = (sheet.labels.size, sheet.frequency.name)
  "{sheet.columns.size} series over {rows.with_noun(period, "{period}s")}, from {sheet.labels[0]} to {sheet.labels[rows - 1]}: "
    + "{listed(sheet.columns.map(column => column.name))}."
}

// The rows' labels, with their numbers too if any are alike, as when each has only its year.
pub fn row_names(labels: [Text]) -> List<Text> {
  if Set.of(labels).size == labels.size { return labels }
  List.filled_by(labels.size, row => "{labels[row]} (row {row + 1})")
}

// Names a stretch, as in "2020 Q1 to 2020 Q4".
pub fn stretch_name(stretch: Stretch, labels: [Text]) -> Text {
  names = row_names(labels)
  if stretch.first == stretch.last { return names[stretch.first] }
  "{names[stretch.first]} to {names[stretch.last]}"
}

// Names the two series at a seam, as in "Output and Inflation".
pub fn pair(seam: Int, ranking: Ranking, names: [Text]) -> Text {
  "{names[ranking.order[seam]]} and {names[ranking.order[seam + 1]]}"
}

// What follows the word "reverses".
pub fn clarity(is_clear: Bool) -> Str {
  if is_clear { "clearly" } else { "not clearly" }
}

// What follows a count of reversals, as in ", 2 clearly".
pub fn clear_share(reversed: Int, clear: Int) -> Text {
  if reversed == 0 { "" } else if clear == 0 { ", none clearly" } else { ", {clear} clearly" }
}

pub fn tally(found: Findings, level: Level) -> Text {
  (reversed, total) = (found.with_verdict(:reverses).size, found.conclusions.size)
  count = match reversed {
    0 => "None of {total} conclusions reverses when two neighbors swap"
    1 => "1 of {total} conclusions reverses when two neighbors swap"
    else => "{reversed} of {total} conclusions reverse when two neighbors swap"
  }

  count + clear_share(reversed, found.clear_reversal_count(level))
}

// What there is to say when nothing reverses.
pub fn reassurance(found: Findings) -> Text {
  (held, fragile) = (found.with_verdict(:holds).size, found.with_verdict(:fragile).size)
  if fragile == 0 { return "Every one of them holds under every swap." }
  "That leaves {held} that no swap changes, and {fragile} that a swap takes to or from flat."
}

// Joins words as in "a, b and c".
pub fn listed(words: [Text]) -> Text {
  if words.size < 2 { return words.join("") }
  "{words[..words.size - 1].join(", ")} and {words[words.size - 1]}"
}

expect listed(["a"]) == "a" and listed(["a", "b", "c"]) == "a, b and c"
