import tasks

// Writes the names, and then each row as its label and its cells.
fn outline(text: Str) -> Text {
  grid = read(text) catch problem { return problem.message }
  (
    [grid.names.join("|")]
      + grid.rows.map(row => "{row.label_cells.join("|")}:{row.cells.join("|")}")
  ).join(" ")
}

test "cells can be between commas, tabs, semicolons or spaces" {
  text = each("a,b\n1,2\n", "a\tb\r\n1\t2\r\n", "a; b\n\n1; 2", " a   b\n 1   2", "a,b,\n1,2,\n,,")
  expect outline(text) == "a|b :1|2"
  expect outline("\u{feff}\"GDP, real\",b\n\"1,200\",2") == "GDP, real|b :1,200|2"
}

test "a first column of dates, years or row numbers labels the rows" {
  expect outline("when,a,b\n2020 Q1,1,2") == "a|b 2020 Q1:1|2"
  expect outline("Year,a,b\n2020,1,2") == "a|b 2020:1|2"
  expect outline("a b\n2020Q1 1 2") == "a|b 2020Q1:1|2"
  expect outline("n,a,b\n1,0,0\n2,0,0\n3,0,0\n4,0,0\n5,0,0").starts_with("a|b 1:0|0")
}

test "a first column with one mistyped number is still a series" {
  expect outline("a,b,c\n1,0,0\nx,0,0\n3,0,0") == "a|b|c :1|0|0 :x|0|0 :3|0|0"
}

test "series that have no name, or the same name, get their own" {
  expect outline("1,2\n3,4") == "Series 1|Series 2 :1|2 :3|4"
  expect outline("2020Q1,1,2") == "Series 1|Series 2 2020Q1:1|2"
  expect outline("a,a,a\n1,2,3") == "a|a (2)|a (3) :1|2|3"
}

test "text of the wrong shape is explained" {
  expect outline(" \n") == "There's nothing here to read."
  expect outline("a,b") == "There are names here, but no rows of numbers."
  expect outline("a\n1") == "It takes at least two series, side by side, and this has 1."
  expect outline("a,b\n\n1,2\n1,2,3") == "Line 4 has 3 cells, but the first line has only 2."
  expect outline("a,b\n1,\"2") == "Line 2 can't be read. Check its quotation marks."
  expect outline("0,".repeat(25)).starts_with("This has 25 series")
  expect outline("0,0\n".repeat(2001)) == "This has 2,001 rows, and the most is 2,000."
  expect outline(" ".repeat(2_000_001)) == "That's over 2 MB, which is too much."
  expect read("0,0\n".repeat(2000)).rows.size == 2000
}

test "any text gives full rows or an explanation" (picks: List<u8>) {
  pieces = [",", "\t", ";", "\n", "\n", " ", "1", "2.5", "date", "x", "\""]
  grid = read(picks.map(pick => pieces[Int(pick) % pieces.size]).join("")) catch _ { return }
  expect grid.rows.all(row => row.cells.size == grid.names.size)
}

test "a wide first line above many short ones is explained, in little memory" {
  (cell, start) = each((",c", "This has 20002 series"), (",", "This has 20,000 rows"))
  text = "a,b" + cell.repeat(20_000) + "\n" + "1,2\n".repeat(20_000)
  limits = tasks.Limits { memory: 64 << 20 }
  expect tasks.isolated(limits: limits, () => outline(text)).starts_with(start)
}
