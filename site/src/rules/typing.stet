// A row's name as it's typed into an end of the stretch. A browser would pick a row for each key,
// and those on the way could take the other end along. So each key starts from the same stretch.
import unicode
import ./stretch { End, Stretch, with_end }

// After this many milliseconds, a key may begin another name.
const pause = 1000.0

// `text` is the browser's name for a key, such as "a" or "ArrowUp", and `time` is in milliseconds.
pub data Key { text: Text, is_modified: Bool, time: F64 }

// `before` is the stretch as it was at the first key.
pub type Typing { before: Stretch?, text: Text, last_key_at: F64 }

// Other keys, and shortcuts, are left to the browser, and don't end a name.
pub fn Key.is_character(self) -> Bool { @text.char_count() == 1 and not @is_modified }

// What's being typed once a character is added, or none if that's a space on its own, which opens
// the list. `newest` gives the stretch that a new name starts from.
pub fn with_key(typing: Typing?, key: Key, names: [Text], newest: fn() -> Stretch?) -> Typing? {
  if typing is some(typed) and typed.goes_on_with(key, names) {
    return Typing { ..typed, text: typed.text + key.text, last_key_at: key.time }
  }

  if key.text == " " { return none }
  Typing { before: newest(), text: key.text, last_key_at: key.time }
}

// Whether a key belongs to this name. After a pause, it does only if it helps to finish one.
fn Typing.goes_on_with(self, key: Key, names: [Text]) -> Bool {
  if key.time - @last_key_at <= pause { return true }
  is_whole = names.any(name => loosely(name) == loosely(@text))
  longer = @text + key.text
  not is_whole and not longer.ends_with("  ") and row_for(longer, names) is not none
}

// The stretch that this leaves. Text that begins no row's name changes nothing.
pub fn Typing.stretch(self, end: End, names: [Text]) -> Stretch? {
  // A whole name does just what picking its row would have done.
  claim if names.find(@text) is some(row) { result == with_end(@before, end, row) }

  if row_for(@text, names) is some(row) { with_end(@before, end, row) } else { @before }
}

// The row that has this name, or else the first whose name begins with it.
fn row_for(text: Str, names: [Text]) -> Size? {
  if names.find(text) is some(row) { return row }
  (typed, known) = (loosely(text), names.map(name => loosely(name)))
  known.find(typed) else try known.find_where(name => name.starts_with(typed))
}

// Case and spacing don't count.
fn loosely(name: Str) -> Text { unicode.name_key(unicode.words(name).join(" ")) }
