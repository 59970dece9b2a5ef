// Types rows into the stretch's ends, a key at a time and with no list open.
import test_tabs { BrowserTab, css, open_tab, wait }

with test_tabs

const first = "First row to skip"
const last = "Last row to skip"

// Asking for a box moves the test to Chromium, whose selects answer to keys by themselves.
fn open_settings() -> BrowserTab {
  tab = open_tab("/")
  _ = tab.bounding_box(css("h1"))
  tab.click("Data and fit")
  tab
}

fn press_keys(tab: BrowserTab, text: Str) {
  for letter in text.chars {
    tab.press(if letter == ' ' { "space" } else { "{letter}" })
  }
}

fn named(tab: BrowserTab) -> Text { tab.texts(css(".skipping b")).join("") }

test "typing the last row moves the first only if it comes before it" {
  (from, to, typed, stretch, fitted) = each(
    ("2020 Q1", "2025 Q4", "2020 Q4", "2020 Q1 to 2020 Q4", 152),
    ("2008 Q3", "2010 Q4", "2009 Q2", "2008 Q3 to 2009 Q2", 152),
    ("2020 Q1", "2020 Q4", "2010 Q2", "2010 Q2", 155),
    ("", "", "2020 Q1", "2020 Q1", 155),
  )

  tab = open_settings()
  if from != "" {
    tab.type(first, from)
    tab.type(last, to)
  }

  tab.press_in(first, "tab")
  expect tab.is_focused(last)
  press_keys(tab, typed)
  expect named(tab) == stretch and tab.is_visible("{fitted} rows are fitted.")
}
