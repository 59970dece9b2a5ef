// All that the fit, and so the forecasts, depend on. The ranking is no part of it.
import json { Json }
import ./gap { Gap }
import ./logs { is_log }
import ./model { Lags, Paths }
import ./naming
import ./screening { Kept, Outcome, is_copy }
import ./sheet { Sheet }
import ./stretch { Stretch }

// More cards than this wouldn't fit on the board, and their orders would be slow to survey.
pub const max_series = 8

// How a column of the sheet enters the model. `suffix` is added to its name.
pub table Treatment | label: Str     | suffix: Str {
  as_given          | "As given"     | ""
  change            | "Its change"   | " (change)"
  growth            | "Its % growth" | " (% growth)"
  left_out          | "Left out"     | ""
}

pub Treatment is Json

// There's a treatment for each column. The columns that aren't left out are the model's series.
pub data Setup { sheet: Sheet, treatments: List<Treatment>, lags: Lags, stretch: Stretch? = none }
  where treatments.size == sheet.columns.size
    and (stretch is not some(skipped) or skipped.last < sheet.labels.size)

pub Setup is Json

pub fn Setup.new(sheet: Sheet) -> Setup {
  treatments = List.filled_by(sheet.columns.size, column => {
    if column < max_series { Treatment.as_given } else { :left_out }
  })

  Setup { sheet, treatments, lags: 2 }
}

// The column that each series comes from.
pub fn Setup.used(self) -> List<Int> {
  claim every column, treatment in @treatments { result.has(column) == (treatment != :left_out) }

  List
    .filled_by(@treatments.size, column => column)
    .filter(column => @treatments[column] != :left_out)
}

// A suffix could make one name into another, as with "A" and "A (change)".
pub fn Setup.names(self) -> List<Text> {
  naming.distinct(@used().map(column => @sheet.columns[column].name + @treatments[column].suffix))
}

// The first row has no change, so if any series needs one, they all start from the second.
fn Setup.first_row(self) -> Int {
  if @treatments.any(it => it is :change | :growth) { min(1, @sheet.labels.size) } else { 0 }
}

pub fn Setup.history_size(self) -> Size { @sheet.labels.size - @first_row() }

// The series in every row, skipped or not. It's what the forecasts start from.
pub fn Setup.history(self) -> Paths {
  first = @first_row()
  @used().map(column => {
    values = @sheet.columns[column].values
    List.filled_by(values.size - first, row => @treatments[column].value_at(values, first + row))
  })
}

fn Treatment.value_at(self, values: [F64], row: Int) -> F64 {
  match self {
    :as_given | :left_out => values[row]
    :change => values[row] - values[row - 1]
    :growth => 100.0 * (values[row] / values[row - 1] - 1.0)
  }
}

// What the stretch takes out of the columns as they were given, which is just its own rows.
fn Setup.column_gap(self) -> Gap {
  stretch = @stretch else return Gap {}
  Gap { at: stretch.first, size: stretch.last + 1 - stretch.first }
}

// What it takes out of the history. If that has changes or growth rates, it starts a row later, and
// also loses the row after the stretch, which is worked out from a skipped one.
fn Setup.history_gap(self) -> Gap {
  stretch = @stretch else return Gap {}
  at = max(stretch.first - @first_row(), 0)
  Gap { at, size: min(stretch.last + 1, @history_size()) - at }
}

// How many rows of the history it leaves.
fn Setup.kept_size(self) -> Size { @history_size() - @history_gap().size }

fn Setup.kept_history(self) -> Kept {
  gap = @history_gap()
  Kept { series: @history().map(values => gap.cut_from(values)), gap }
}

// The columns on the board, as they were given, less the stretch.
fn Setup.kept_columns(self) -> Kept {
  claim result.series.size == @used().size
  claim every series, column in @used() {
    identical(result.series[series], outside(@sheet.columns[column].values, @stretch))
  }

  gap = @column_gap()
  Kept { series: @used().map(column => gap.cut_from(@sheet.columns[column].values)), gap }
}

// The rows of the sheet that are fitted, if the data isn't refused.
pub fn Setup.fitted_rows(self) -> List<Int> {
  // A row is worked out from its lags, and from one more row if there's a change or a growth rate.
  spec reach = @lags + if any it in @treatments { it is :change | :growth } { 1 } else { 0 }
  claim every row: Int {
    result.has(row)
      == (reach <= row < @sheet.labels.size
        and (@stretch is not some(skipped) or row < skipped.first or row - reach > skipped.last))
  }

  (first, gap) = (@first_row(), @history_gap())
  kept = gap.fitted_positions(@kept_size(), @lags)
  prove every row in reach..first + gap.at { kept.has(row - first) }
  prove every row in reach + gap.at + gap.size..@sheet.labels.size {
    kept.has(row - first - gap.size)
  }

  kept.map(position => first + gap.row_at(position))
}

// How many rows there would be to fit with this many lags.
pub fn Setup.fitted_count(self, lags: Lags) -> Size {
  claim if lags == @lags { result == @fitted_rows().size }

  @history_gap().fitted_count(@kept_size(), lags)
}

// The most lags that there's enough data for.
pub fn Setup.most_lags(self) -> Lags? {
  screening.most_lags(@used().size, @kept_size(), @history_gap())
}

// Whether a column may be given this treatment. Only what's above zero has a growth rate.
pub fn Setup.allows(self, column: Int, treatment: Treatment) -> Bool {
  if treatment == :growth and not @sheet.columns[column].values.all(value => value > 1e-12) {
    return false
  }

  others = @used().count(other => other != column)
  if treatment == :left_out { others > 0 } else { others < max_series }
}

// The stretch is cut out before anything is fitted or judged. What's proved of this comes below.
pub fn Setup.fit(self) -> Outcome {
  // The page gets its model from here, so whatever screening refuses has to stay refused.
  claim identical(result, screening.screen(@kept_history(), @lags, columns: @kept_columns()))

  screening.screen(@kept_history(), @lags, columns: @kept_columns())
}

pub proof fn too_little_data_is_refused(setup: Setup) {
  spec count = setup.used().size
  spec weights = count * setup.lags + 1

  // With a stretch or without, it's the fitted rows that have to outnumber the weights by ten.
  claim if setup.fit() returns outcome {
    (outcome is :refused(:too_short)) == (count >= 2 and setup.fitted_rows().size < weights + 10)
  }

  // However those rows are counted, no model is fitted to a sheet that's too short.
  claim if setup.fit() returns :ready(_) { setup.sheet.labels.size >= setup.lags + weights + 10 }
}

pub proof fn no_stretch_skips_nothing(setup: Setup) {
  require setup.stretch is none
  claim if setup.fit() returns :ready(model) {
    identical(model.history, setup.history()) and model.gap == Gap {}
  }
}

// No treatment gets curves from a column that's on the board twice, exactly or rounded, nor from a
// column and its log. It's enough that they're so outside the stretch.
pub proof fn copies_and_logs_are_refused(setup: Setup, a: Size, b: Size) {
  require a < setup.treatments.size, b < setup.treatments.size, a != b
  require setup.treatments[a] != :left_out, setup.treatments[b] != :left_out

  spec one = outside(setup.sheet.columns[a].values, setup.stretch)
  spec other = outside(setup.sheet.columns[b].values, setup.stretch)
  claim if setup.fit() returns :ready(_) { not is_copy(one, other) and not is_log(one, other) }
}

// No number in the stretch changes the model, nor whether or why the data is refused. The
// responses, their margins and the verdicts are all worked out from that model.
pub proof fn skipped_numbers_change_nothing(one: Setup, other: Setup) {
  require identical(one.treatments, other.treatments), one.lags == other.lags
  require one.stretch == other.stretch, one.sheet.labels.size == other.sheet.labels.size
  require every column, given in one.sheet.columns {
    every row, value in given.values {
      (one.stretch is some(skipped) and skipped.first <= row <= skipped.last)
        or identical(other.sheet.columns[column].values[row], value)
    }
  }

  claim if one.fit() returns outcome and other.fit() returns same { identical(outcome, same) }

  prove identical(one.used(), other.used()) and one.first_row() == other.first_row()
  prove one.history_gap() == other.history_gap() and one.column_gap() == other.column_gap()
  prove identical(one.kept_columns(), other.kept_columns())
  prove identical(one.kept_history(), other.kept_history())
}

spec fn outside(values: [F64], stretch: Stretch?) -> [F64] {
  if stretch is some(skipped) {
    values[..skipped.first] + values[skipped.last + 1..]
  } else {
    values
  }
}
