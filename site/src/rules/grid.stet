// Lays pasted text out as named series in full rows, within the page's limits. No cell is read as a
// value yet.
import ./first_column { FirstColumn }
import ./headings { series_names, take_headings }
import ./numerals { DecimalMark }
import ./splitting { Line, split }
import ./unreadable { Unreadable }

pub const max_columns = 24
pub const max_rows = 2000
pub const max_bytes = 2_000_000

// `label_cells` come before the series' own `cells`, and the first column says how many there are.
pub data Row { line: Int, label_cells: List<Text>, cells: List<Text> }

// Each row has a cell for each name. `empty_lines` are those that had separators and nothing else.
pub data Grid {
  first_column: FirstColumn,
  names: List<Text>,
  rows: List<Row>,
  empty_lines: List<Int>,
  usual_mark: DecimalMark,
}

pub fn read(text: Str) -> Grid {
  if text.size > max_bytes {
    fail Unreadable { message: "That's over 2 MB, which is too much." }
  }

  var given = split(text)
  headings = take_headings(edit given.lines)
  first_column = FirstColumn(headings, given.lines.map(line => line.cells[0]))
  label_columns = first_column.label_columns()
  check_size(headings.size - label_columns, given.lines.size)
  names = series_names(headings, label_columns)
  rows = square_up(given.lines, label_columns, names.size)

  // Semicolons are mostly used where the comma is taken, as the decimal mark.
  usual_mark: DecimalMark = if given.separator == ';' and has_commas(rows) {
    :comma
  } else {
    :point
  }

  Grid { first_column, names, rows, empty_lines: given.empty_lines, usual_mark }
}

pub fn has_commas(rows: [Row]) -> Bool { rows.any(row => row.cells.any(cell => cell.has(','))) }

fn square_up(lines: [Line], label_columns: Size, width: Size) -> List<Row> {
  // This takes a cell for every column of every row, however little text there was.
  proved require label_columns <= 2 and width <= max_columns and lines.size <= max_rows

  lines.map(line => Row {
    line: line.number,
    label_cells: List.filled_by(label_columns, column => line.cells.get(column) else ""),
    cells: List.filled_by(width, column => line.cells.get(label_columns + column) else ""),
  })
}

fn check_size(columns: Size, rows: Size) {
  if columns < 2 {
    fail Unreadable {
      message: "It takes at least two series, side by side, and this has {columns}.",
    }
  }

  if columns > max_columns {
    fail Unreadable {
      message: "This has {columns} series, and the most is {max_columns}. Each series should run down a column.",
    }
  }

  if rows > max_rows {
    fail Unreadable {
      message: "This has {rows.with_commas()} rows, and the most is {max_rows.with_commas()}.",
    }
  }
}
