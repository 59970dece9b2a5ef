// Checks that a pasted table's rows are periods, one after another, and finds how long they are.
import ./dates { dating_of }
import ./first_column { FirstColumn }
import ./grid { Row }
import ./spacing { Pace, runs_evenly, spacing_of }
import ./unreadable { Unreadable, quoted }

const out_of_order = "The dates are out of order. Sort the rows by date."

// Each row's label, from the top, and how the rows run.
pub data Periods { labels: List<Text>, pace: Pace }

pub fn Periods.new(rows: [Row], first_column: FirstColumn, edit notes: List<Text>) -> Periods {
  // Dates that can be read are accepted only without a break, and then at their true frequency.
  claim if succeeds { dating_of(result.labels) is not :stray(_) }
  claim if succeeds and dating_of(result.labels) is :in_full(months) {
    runs_evenly(months, result.pace)
  }

  labels = rows.map(row => first_column.label(row.label_cells, row.line))
  dating = dating_of(labels)
  if first_column.note(labels, dating) is some(note) { notes.push(note) }
  pace = match dating {
    :stray(at) => fail Unreadable {
      message: "Line {rows[at].line} has {quoted(labels[at])} where the other rows have a date. Remove it, or give it a date.",
    }
    :in_full(months) => match spacing_of(months) {
      :even(pace) => pace
      :broken(at) => fail Unreadable { message: explain_break(labels, months, at, rows[at].line) }
    }
    :by_year(years) => pace_by_years(years, edit notes)
    :one_year | :undated => {
      notes.push("With no years to go by, the rows are taken as quarters, oldest first.")
      Pace { frequency: :quarter, is_newest_first: false }
    }
  }

  Periods { labels, pace }
}

fn explain_break(labels: [Text], months: [Int], at: Int, line: Int) -> Text {
  (date, above) = (quoted(labels[at]), quoted(labels[at - 1]))
  fault = if date == above { "{date} again" } else { "{date} after {above}" }
  if dates.are_days(labels, months) {
    "Line {line} has {fault}. The page takes monthly, quarterly or yearly rows, and not daily or weekly ones."
  } else if dates.flow_of(months) == :jumbled {
    "{out_of_order} The first break is on line {line}, which has {fault}."
  } else {
    "Line {line} has {fault}. The rows have to be one month, one quarter or one year apart throughout."
  }
}

// Without months or quarters, the rows of one year may be in any order, and a hole may not show.
fn pace_by_years(years: [Int], edit notes: List<Text>) -> Pace {
  flow = dates.flow_of(years)
  if flow == :jumbled { fail Unreadable { message: out_of_order } }
  frequency = dates.frequency_of(years)
  if frequency is none {
    notes.push(
      "The years don't all have 1, 4 or 12 rows, so some may be missing. They're taken as quarters."
    )
  }

  Pace { frequency: frequency else :quarter, is_newest_first: flow == :newest_first }
}
