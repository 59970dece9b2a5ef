// Splits pasted text into lines of cells, whatever they mean.
import csv
import ./unreadable { Unreadable }

// `number` counts from 1. Some cell is filled.
pub data Line { number: Int, cells: List<Text> }

// `empty_lines` are the numbers of those that had separators and nothing else.
pub data Split { lines: List<Line>, empty_lines: List<Int>, separator: csv.Separator }

// Leaves out blank lines. If no line has a separator, the cells are taken to be between spaces.
pub fn split(text: Str) -> Split {
  separator = csv.guess_separator(text)
  var lines = List<Line>(), empty_lines = List<Int>()
  repaired = csv.repair(text, separator, csv.Leniency { quotes: :allow_bare })
  var reader = csv.reader(repaired, separator)
  {
    while reader.next() {
      cells = reader.row.map(cell => Text(cell.trim()))
      if cells.any(cell => not cell.is_empty()) {
        lines.push(Line { number: reader.line, cells })
      } else if cells.size > 1 {
        empty_lines.push(reader.line)
      }
    }
  } catch error {
    fail Unreadable { message: "Line {error.line} can't be read. Check its quotation marks." }
  }

  if lines.all(line => line.cells.size == 1) {
    for edit line in lines {
      line.cells =
        line.cells[0].split(' ').list().filter(word => word != "").map(word => Text(word))
    }
  }

  Split { lines, empty_lines, separator }
}
