// The series' names.
import ../testing/reading { complaint, values }
import ./pasting { read }
import ./setup { Setup, Treatment }

test "a row of names that are numbers, such as maturities, isn't taken for a period" {
  pasted = read("date,2,10\n2020 Q1,1.5,2.5\n2019 Q4,1.6,2.6")
  expect values(pasted) == [[1.6, 1.5], [2.6, 2.5]]
  expect pasted.sheet.columns.map(column => column.name) == ["2", "10"]
}

// Pieces of a heading, each with what a browser shows for it.
const pieces: List<(Text, Text)> = [
  ("", ""),
  ("a", "a"),
  ("\u{200b}", ""),
  (" a", " a"),
  ("  a", " a"),
  ("\u{a0}a", " a"),
  ("\na", " a"),
  ("é", "é"),
  ("e\u{301}", "é"),
  (" (2)", " (2)"),
  (" (change)", " (change)"),
  ("语".repeat(60), "语".repeat(60)),
  ("𝛑".repeat(60), "𝛑".repeat(60)),
]

data Heading { first: u8, second: u8, treatment: Treatment }

test "whatever the headings and treatments, names are kept whole and no two cards read alike" (
  one: Heading,
  other: Heading,
  rest: List<Heading>,
) {
  drawn = [one, other] + rest[..min(rest.size, 6)]
  headings = drawn.map(it => {
    "x{pieces[Int(it.first) % pieces.size].0}{pieces[Int(it.second) % pieces.size].0}"
  })

  sheet = read("date,\"{headings.join("\",\"")}\"\n2020 Q1{",1".repeat(drawn.size)}").sheet
  for column, heading in headings { expect sheet.columns[column].name.starts_with(heading) }

  var cards = Setup { sheet, treatments: drawn.map(it => it.treatment), lags: 1 }.names()
  for edit card in cards {
    for (piece, shown) in pieces[1..].reversed() { card = card.replace(piece, shown) }
  }

  expect Set.of(cards).size == cards.size
}

test "a name may have 200 characters in any alphabet, and a longer one's column is named" {
  letter = each("a", "ж", "语", "𝛑", "e\u{301}")
  (before, cells, column) =
    each(("", "", 1), ("date,a,", "1990,1,", 3), ("year,month,", "1990,1,", 3))
  name = letter.repeat(200)
  expect read("{before}{name},b\n{cells}1,2").sheet.columns.any(it => it.name == name)
  expect complaint("{before}{name}{letter},b\n{cells}1,2")
    .starts_with("Column {column} has a name of 201 characters")
}

test "names that differ only in case are left as they are" {
  expect read("r,R\n1,2").sheet.columns.map(column => column.name) == ["r", "R"]
}
