const names: List<Text> = ["2020 Q1", "2020 Q2", "2021 Q1"]

// What's being typed after these keys, when they come `apart` milliseconds from one another.
fn typed_after(keys: Str, apart: F64) -> Text? {
  var typing: Typing? = none, time = 0.0
  for letter in keys.chars {
    time += apart
    typing = with_key(typing, Key { text: "{letter}", is_modified: false, time }, names, () => none)
  }

  typing?.text
}

test "after a second's pause, a key begins another name unless it helps to finish this one" {
  expect typed_after("2020 Q12", 1000.0) == "2020 Q12"
  expect typed_after("2020 Q12", 1001.0) == "2"
  expect typed_after("2020 Q1", 1001.0) == "2020 Q1"
}

test "a space on its own begins no name" {
  expect typed_after(each(" ", "2020 Q1 ", "2020  "), 1001.0) is none
}

test "only a character with no modifier is typed" {
  (text, is_modified, is_typed) =
    each(("ж", false, true), ("a", true, false), ("ArrowUp", false, false))
  expect Key { text, is_modified, time: 0.0 }.is_character() == is_typed
}
