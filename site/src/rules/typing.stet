// A row's name as it's typed into an end of the stretch. A browser would pick a row for each key,
// and those on the way could take the other end along. So each key starts from the same stretch.
import unicode
import ./stretch { End, Stretch, with_end }

// After this many milliseconds, a key may begin another name.
const pause = 1000.0

// `before` is the stretch as it was at the first key, and `last_key_at` is in milliseconds.
pub data Typing { before: Stretch?, text: Text = "", last_key_at: F64 = 0.0 }

// Whether a key belongs to this name. After a pause, it does only if it helps to finish one.
pub fn Typing.goes_on_with(self, key: Str, time: F64, names: [Text]) -> Bool {
  if time - @last_key_at <= pause { return true }
  is_whole = names.any(name => loosely(name) == loosely(@text))
  not is_whole and not (@text + key).ends_with("  ") and row_for(@text + key, names) is not none
}

// The stretch that this leaves. Text that begins no row's name changes nothing.
pub fn Typing.stretch(self, end: End, names: [Text]) -> Stretch? {
  // A whole name does just what picking its row would have done.
  claim if names.find(@text) is some(row) { result == with_end(@before, end, row) }

  if row_for(@text, names) is some(row) { with_end(@before, end, row) } else { @before }
}

// The row that has this name, or else the first whose name begins with it.
fn row_for(text: Str, names: [Text]) -> Size? {
  if names.find(text) is some(row) { return row }
  (typed, known) = (loosely(text), names.map(name => loosely(name)))
  known.find(typed) else try known.find_where(name => name.starts_with(typed))
}

// Case and spacing don't count.
fn loosely(name: Str) -> Text { unicode.name_key(unicode.words(name).join(" ")) }
