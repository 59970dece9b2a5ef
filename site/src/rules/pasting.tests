// Reading the values, and what happens to gaps in them.
import ../testing/reading { complaint, values }

test "a plain table is read with nothing to note" {
  pasted = read("year,a,b\n2001,1,2000.5\n2002,-3,4%")
  expect values(pasted) == [[1.0, -3.0], [2000.5, 4.0]]
  expect pasted.sheet.labels == ["2001", "2002"] and pasted.sheet.frequency == :year
  expect pasted.notes == []
}

test "any table of numbers reads back as it was written" (
  first: (i32, i32),
  rest: List<(i32, i32)>,
) {
  rows = ([first] + rest).map(((a, b)) => (F64(a) / 8.0 + 0.01, F64(b) * 1e-7))
  separator = each(",", "\t", ";", " ")
  text = "a{separator}b\n" + rows.map(((a, b)) => "{a}{separator}{b}").join("\n")
  expect values(read(text)) == [rows.map(row => row.0), rows.map(row => row.1)]
}

test "rows that run backward are turned round, and decimal commas are understood" {
  pasted = read("Jahr;a;b\n2002-01;0,5;1.200\n2001-01;1,5;900")
  expect values(pasted) == [[1.5, 0.5], [900.0, 1200.0]]
  expect pasted.sheet.labels == ["2001-01", "2002-01"]
  expect pasted.notes == [
    "The newest row came first, so the rows were turned round.",
    "Commas are read as decimal marks.",
  ]
}

test "a point is a decimal mark unless there are commas, and commas are always noted" {
  expect values(read("a;b\n1.885;0")) == [[1.885], [0.0]]
  expect values(read("a;b\n1,885;0")) == [[1.885], [0.0]]

  tabbed = read("a\tb\n1,885\t0")
  expect values(tabbed) == [[1885.0], [0.0]]
  expect tabbed.notes.has("Commas are read as thousands separators.")
}

test "a plus sign or an exponent doesn't make a decimal mark into a thousands separator" {
  expect values(read("a\tb\n+0,125\t+1,250")) == [[0.125], [1.25]]
  expect complaint("a;b\n1.5e3;0,5\n1,5;0,5").starts_with("Line 2 has “1.5e3”")
}

test "incomplete rows are dropped from the ends, but refused in the middle" {
  pasted = read("a,b\n1,\n2,3\n4,5\nNA,6\n7")
  expect values(pasted) == [[2.0, 4.0], [3.0, 5.0]]
  expect pasted.notes[0] == "Dropped 3 incomplete rows from the ends."
  expect complaint("a,b\n1,2\n3,.\n5,6") == "Line 3 has no value for b. A series can't have gaps."
  expect complaint("a,b\n1,\n,2") == "No row has a value for every series."
}

test "a bad cell and jumbled dates are refused" {
  expect complaint("a,b\n1,2\n3,4o") == "Line 3 has “4o” for b, which can't be read as a number."
  expect complaint("year,a,b\n2001,1,2\n2003,1,2\n2002,1,2")
    .starts_with("The dates are out of order")
}

test "each usual way to write a missing value is a gap" {
  gap = each("", ".", "..", "...", "-", "NA", "n/a", "#N/A", "NaN", "null")
  expect values(read("a,b\n1,{gap}\n2,3")) == [[2.0], [3.0]]
}

test "an empty row isn't closed up, unless the dates show that nothing is missing" {
  expect complaint("a\tb\n1\t2\n\t\n3\t4") == "Line 3 has no values. A series can't have gaps."
  expect values(read("year,a,b\n2001,1,2\n,,\n2002,3,4")) == [[1.0, 3.0], [2.0, 4.0]]
}

test "with no dates, a row that lacks any values is refused, unless it's at an end" (place: u8) {
  (separator, cells) = (each(",", "\t", ";"), each(["", ""], ["", "5"], ["NA", "NA"], [" ", " "]))
  var lines = List.filled_by(9, row => "{row * row}{separator}7")
  at = Int(place) % 10
  lines.insert(at, cells.join(separator))
  text = "a{separator}b\n{lines.join("\n")}"
  if at == 0 or at == 9 {
    expect read(text).sheet.labels.size == 9
  } else {
    expect complaint(text).starts_with("Line {at + 2} has no value")
  }
}
