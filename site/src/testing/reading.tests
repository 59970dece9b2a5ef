// What comes of pasting some text, without the page.
import ../rules/pasting { Pasted, read }

pub fn values(pasted: Pasted) -> List<List<F64>> {
  pasted.sheet.columns.map(column => column.values)
}

// Why some text is refused, or else "none".
pub fn complaint(text: Str) -> Text {
  _ = read(text) catch problem { return problem.message }
  "none"
}

// All that the dialog shows of some text.
pub fn outcome_of(text: Str) -> (Pasted?, Text) {
  (read(text) catch problem { return (none, problem.message) }, "")
}
