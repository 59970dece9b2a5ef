// Damages a table such as a statistical office gives out, and follows it from the text to the
// curves.
import ./display/wording
import ./rules/board { Board }
import ./rules/conclusions
import ./rules/pasting
import ./rules/sampling { Sampling }
import ./rules/setup { Treatment }
import ./testing/numbers

fn sample_cells() -> List<List<Text>> {
  economy = numbers.random_economy(1, 3, 24)
  var rows: List<List<Text>> = [["observation_date", "GDP", "\"Prices, all items\"", "Rate"]]
  for row in 0..24 {
    rows.push([
      "{2000 + row / 4}-{(row % 4 * 3 + 1).zero_pad(2)}-01",
      "\"21,{(500.0 + 10.0 * economy[0][row]).to_fixed(1)}\"",
      "{economy[1][row]}",
      "{(20.0 + economy[2][row]).to_fixed(2)}%",
    ])
  }

  rows
}

const scraps: List<Text> = [
  "", "0", "NA", "x", "1e18", "-1e18", "1e-300", "2e-12", "0,5", "\"", "\n", ",", "2003-13-45",
  "200310", "20031", "Q1 2003", "März 2003", "2003年1月", "1/2/3/2003", "date",
]

data Damage { row: u8, rows: u8, column: u8, scrap: u8 }

test "a damaged table gets an explanation, or else curves, margins and forecasts that are all numbers" (
  damages: List<Damage>,
  column: u8,
  treatment: Treatment,
) {
  var cells = sample_cells()
  for damage in damages[..min(damages.size, 3)] {
    first = Int(damage.row) % cells.size
    for row in first..min(first + 1 + Int(damage.rows) % cells.size, cells.size) {
      cells[row][Int(damage.column) % 4] = scraps[Int(damage.scrap) % scraps.size]
    }
  }

  sheet = pasting.read(cells.map(row => row.join(",")).join("\r\n")).sheet catch problem {
    expect not damages.is_empty() and not problem.message.is_empty()
    return
  }

  board = Board.pasted(sheet).with_treatment(Int(column) % sheet.columns.size, treatment)
  match board.setup.fit() {
    :refused(problem) => {
      expect not damages.is_empty() and not wording.explain(problem, board.setup).title.is_empty()
    }
    :ready(model) => {
      found = conclusions.findings(Sampling(model, sheet.frequency), board.ranking, board.shock)
      paths = model.forecast(board.setup.history(), 24)
        + found.curves
        + found.swapped.flat_map(curves => curves)
      errors = found.errors.map(it => it.by_period + it.by_span)
      expect (paths + errors).all(path => path.all(value => value.is_finite()))
    }
  }
}
