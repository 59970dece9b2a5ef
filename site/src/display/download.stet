// The curves as a file for a spreadsheet.
import csv
import ../rules/calendar { Frequency }
import ../rules/conclusions { Findings }
import ../rules/level { Level }
import ../rules/ranking { Ranking }

// There's a row for each shock and period. Shocks and columns both run from slow to fast, so the
// file also records the order that it came from. The margins follow the values, in the same order.
pub fn responses_csv(
  findings: [Findings],
  ranking: Ranking,
  names: [Text],
  frequency: Frequency,
  level: Level,
) -> Text {
  var writer = csv.Writer.for_people(',')
  headings: List<Text> = ["shock", frequency.name]
  ranked = ranking.order.map(series => names[series])
  writer.write_row(headings + ranked + ranked.map(name => "{name} ±{level.percent}%"))
  for shock in ranking.order {
    for period in 0..=frequency.horizon {
      values = ranking.order.map(series => "{findings[shock].curves[series][period]}")
      errors = ranking.order.map(series => findings[shock].errors[series].by_period[period])
      margins = errors.map(error => "{level.margin(error)}")
      writer.write_row([names[shock], "{period}"] + values + margins)
    }
  }

  writer.take_text()
}
