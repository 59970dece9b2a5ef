// Why some pasted text can't be used, in words for the person who pasted it.
pub data Unreadable { message: Text }

// A cell may hold a whole footnote, and this much is enough to find it by.
const quoted_bytes = 30

pub fn quoted(cell: Str) -> Text { "“{cell.first_bytes(quoted_bytes)}”" }
