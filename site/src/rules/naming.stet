// Names that a reader can tell apart.
import unicode

// Adds its number to any name that would read like an earlier one.
pub fn distinct(names: [Text]) -> List<Text> {
  // Every name is kept whole, and no two read alike.
  claim result.size == names.size
  claim every i, name in names { result[i].starts_with(name) }
  claim every later in 0..result.size {
    every earlier in 0..later { as_shown(result[earlier]) != as_shown(result[later]) }
  }

  var taken = List<Text>()
  for i, given in names {
    var name = copy given
    while taken.any(other => as_shown(other) == as_shown(name)) { name += " ({i + 1})" }
    taken.push(name)
  }

  taken
}

// A browser shows any run of spaces as one, hides some characters, and joins letters to accents.
fn as_shown(name: Str) -> Text {
  var visible = ""
  for letter in name.chars {
    if not unicode.is_default_ignorable(letter) { visible.push_char(letter) }
  }

  unicode.nfc(unicode.words(visible).join(" "))
}
