// Types rows into the stretch's ends, a key at a time and with no list open.
import random
import test_tabs { BrowserTab, css, open_tab, wait }
import ./display/wording
import ./testing/labels { counting_from, quarters, short_month }
import ./testing/page { paste_series, skipped }
import ./testing/tables { a_and_b }

with test_tabs

const first = "First row to skip"
const last = "Last row to skip"

// Asking for a box moves the test to Chromium, whose selects answer to keys by themselves.
fn open_settings(browser: Str = "tab") -> BrowserTab {
  tab = open_tab("/", browser: browser)
  _ = tab.bounding_box(css("h1"))
  tab.click("Data and fit")
  tab
}

fn press_keys(tab: BrowserTab, text: Str) {
  for letter in text.chars {
    tab.press(if letter == ' ' { "space" } else { "{letter}" })
  }
}

test "typing the last row moves the first only if it comes before it" {
  (from, to, typed, stretch, fitted) = each(
    ("2020 Q1", "2025 Q4", "2020 Q4", "2020 Q1 to 2020 Q4", 152),
    ("2008 Q3", "2010 Q4", "2009 Q2", "2008 Q3 to 2009 Q2", 152),
    ("2020 Q1", "2020 Q4", "2010 Q2", "2010 Q2", 155),
    ("", "", "2020 Q1", "2020 Q1", 155),
  )

  tab = open_settings()
  if from != "" {
    tab.type(first, from)
    tab.type(last, to)
  }

  tab.press_in(first, "tab")
  expect tab.is_focused(last)
  press_keys(tab, typed)
  expect skipped(tab) == [stretch] and tab.is_visible("{fitted} rows are fitted.")
}

test "any rows that are typed, one after another, end just as if they were picked" {
  set_time_limit(120s)
  labels = each(
    quarters,
    List.filled_by(120, row => "{short_month(row)} {1995 + row / 12}"),
    counting_from(1, 120),
    List.filled_by(120, row => "{1990 + row / 4}"),
  )

  names = wording.row_names(labels)
  (typed, picked) = (open_settings(), open_settings("other"))
  for tab in [typed, picked] { paste_series(tab, a_and_b(labels)) }

  // As numbers, 12 begins 120, and 11 repeats a key.
  var rng = random.new(1)
  for row in [118, 11, 10] + List.filled_by(7, _ => rng.below(120)) {
    end = if rng.below(2) == 0 { first } else { last }
    picked.type(end, names[row])
    typed.focus(end)
    press_keys(typed, names[row])
    expect skipped(typed) == skipped(picked) and typed.value(end) == "{row}"
    expect typed.stored(:local, "desk") == picked.stored(:local, "desk")
    wait(2s)
  }
}

fn open_with_2020_on() -> BrowserTab {
  tab = open_settings()
  tab.type(first, "2020 Q1")
  tab.type(last, "2025 Q4")
  tab.focus(last)
  tab
}

test "a year goes to its first row, and text that's no row changes nothing" {
  (typed, stretch) = each(
    ("2022", "2020 Q1 to 2022 Q1"),
    ("2022 q3 ", "2020 Q1 to 2022 Q3"),
    ("2030", "2020 Q1 to 2025 Q4"),
  )

  tab = open_with_2020_on()
  press_keys(tab, typed)
  expect skipped(tab) == [stretch]
}

test "a row can be typed slowly" {
  tab = open_with_2020_on()
  for letter in "2020 Q4".chars {
    press_keys(tab, "{letter}")
    wait(2s)
  }

  expect skipped(tab) == ["2020 Q1 to 2020 Q4"]
}

test "an arrow key or leaving the select ends a name at once" {
  tab = open_with_2020_on()
  press_keys(tab, "2010 Q2")
  tab.press("up")
  press_keys(tab, "2012 Q1")
  expect skipped(tab) == ["2010 Q1 to 2012 Q1"]

  tab.press("shift+tab")
  press_keys(tab, "2011 Q1")
  tab.press("tab")
  press_keys(tab, "2013 Q1")
  expect skipped(tab) == ["2011 Q1 to 2013 Q1"]
}

test "typing doesn't undo another tab's change that this one missed" {
  tab = open_with_2020_on()
  text = tab.stored(:local, "desk") else panic("the board was saved")
  tab.store(:local, "desk", text.replace(`"first":136`, `"first":132`), is_heard: false)
  press_keys(tab, "2020 Q4")
  expect skipped(tab) == ["2019 Q1 to 2020 Q4"]
}

test "typing keeps the choices that couldn't be saved" {
  tab = open_settings()
  tab.set_storage_full(true)
  tab.type(first, "2020 Q1")
  tab.focus(last)
  press_keys(tab, "2020 Q4")
  expect skipped(tab) == ["2020 Q1 to 2020 Q4"]
}
