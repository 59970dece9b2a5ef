// The curves as a file for a spreadsheet.
import csv
import ../rules/calendar { Frequency }
import ../rules/conclusions { Findings }
import ../rules/ranking { Ranking }

// There's a row for each shock and period. Shocks and columns both run from slow to fast, so the
// file also records the order that it came from.
pub fn responses_csv(
  findings: [Findings],
  ranking: Ranking,
  names: [Text],
  frequency: Frequency,
) -> Text {
  var writer = csv.Writer.for_people(',')
  headings: List<Text> = ["shock", frequency.name]
  writer.write_row(headings + ranking.order.map(series => names[series]))
  for shock in ranking.order {
    for period in 0..=frequency.horizon {
      values = ranking.order.map(series => "{findings[shock].curves[series][period]}")
      writer.write_row([names[shock], "{period}"] + values)
    }
  }

  writer.take_text()
}
