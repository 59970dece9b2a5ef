// All that the fit, and so the forecasts, depend on. The ranking is no part of it.
import json { Json }
import ./logs { find_log, is_log }
import ./model { Lags, Paths }
import ./repeats { find_repeat }
import ./screening { Outcome }
import ./sheet { Sheet }

// More cards than this wouldn't fit on the board, and their orders would be slow to survey.
pub const max_series = 8

// How a column of the sheet enters the model. `suffix` is added to its name.
pub table Treatment | label: Str     | suffix: Str {
  as_given          | "As given"     | ""
  change            | "Its change"   | " (change)"
  growth            | "Its % growth" | " (% growth)"
  left_out          | "Left out"     | ""
}

pub Treatment is Json

// There's a treatment for each column. The columns that aren't left out are the model's series.
pub data Setup { sheet: Sheet, treatments: List<Treatment>, lags: Lags }
  where treatments.size == sheet.columns.size

pub Setup is Json

pub fn Setup.new(sheet: Sheet) -> Setup {
  treatments = List.filled_by(sheet.columns.size, column => {
    if column < max_series { Treatment.as_given } else { :left_out }
  })

  Setup { sheet, treatments, lags: 2 }
}

// The column that each series comes from.
pub fn Setup.used(self) -> List<Int> {
  claim every column, treatment in @treatments { result.has(column) == (treatment != :left_out) }

  List
    .filled_by(@treatments.size, column => column)
    .filter(column => @treatments[column] != :left_out)
}

pub fn Setup.names(self) -> List<Text> {
  @used().map(column => @sheet.columns[column].name + @treatments[column].suffix)
}

// The first row has no change, so if any series needs one, they all start from the second.
fn Setup.first_row(self) -> Int {
  if @treatments.any(it => it is :change | :growth) { min(1, @sheet.labels.size) } else { 0 }
}

pub fn Setup.history(self) -> Paths {
  first = @first_row()
  @used().map(column => {
    values = @sheet.columns[column].values
    List.filled_by(values.size - first, row => @treatments[column].value_at(values, first + row))
  })
}

fn Treatment.value_at(self, values: [F64], row: Int) -> F64 {
  match self {
    :as_given | :left_out => values[row]
    :change => values[row] - values[row - 1]
    :growth => 100.0 * (values[row] / values[row - 1] - 1.0)
  }
}

// Whether a column may be given this treatment. Only what's above zero has a growth rate.
pub fn Setup.allows(self, column: Int, treatment: Treatment) -> Bool {
  if treatment == :growth and not @sheet.columns[column].values.all(value => value > 1e-12) {
    return false
  }

  others = @used().count(other => other != column)
  if treatment == :left_out { others > 0 } else { others < max_series }
}

pub fn Setup.fit(self) -> Outcome {
  // The page gets its model from here, so whatever screening refuses has to stay refused. Only
  // a real log may take the place of its reason.
  spec screened = screening.screen(@history(), @lags)
  claim identical(result, screened)
    or (screened is :ready(_) and result is :refused(_))
    or (result is :refused(:logged(log, source))
      and is_log(@sheet.columns[@used()[log]].values, @sheet.columns[@used()[source]].values))
  claim (result is :refused(:too_short(_, _))) == (screened is :refused(:too_short(_, _)))

  // A model is never fitted to a sheet that's too short for the columns on the board.
  claim if result is :ready(_) { @sheet.labels.size >= @lags + @used().size * @lags + 1 + 10 }

  // No treatment gets curves from a column that's on the board twice, exactly or rounded.
  claim every a, twin in @sheet.columns {
    every b, source in @sheet.columns {
      if a != b and @treatments[a] != :left_out and @treatments[b] != :left_out {
        result is :refused(_) or not is_copy(twin.values, source.values)
      }
    }
  }

  // Nor from a column and its log.
  claim every a, log in @sheet.columns {
    every b, source in @sheet.columns {
      if a != b and @treatments[a] != :left_out and @treatments[b] != :left_out {
        result is :refused(_) or not is_log(log.values, source.values)
      }
    }
  }

  outcome = screening.screen(@history(), @lags)
  if outcome is :refused(:too_short(_, _) | :constant(_)) { return outcome }

  // A change or a growth rate would hide that one column was worked out from another. A log may
  // also pass for a plain duplicate, so it's named before the fit's own flaws.
  given = @used().map(column => @sheet.columns[column].values)
  if find_log(given) is some((log, source)) { return :refused(:logged(log, source)) }
  if outcome is :refused(_) { return outcome }
  if screening.find_twin(given) is some(problem) { return :refused(problem) }
  if find_repeat(given) is some(repeat) { :refused(:repeated(repeat)) } else { outcome }
}

spec fn is_copy(twin: [F64], source: [F64]) -> Bool {
  twin == source or any places in 0..=15 { screening.is_rounding(twin, source, places) }
}
