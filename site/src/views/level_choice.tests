// What the level changes, and what it doesn't. The figures are the owner's, or else the
// reference's.
import test_tabs { BrowserTab, css, open_tab }
import ../testing/labels { quarters }
import ../testing/numbers
import ../testing/page { curves, order, paste_series, tiles, values_drawn }
import ../testing/tables { a_and_b, small_csv }

with test_tabs

fn set_level(tab: BrowserTab, level: Str) { tab.type("Margins at", level) }

test "a lower level makes reversals clear, but only where the swap's side is clear too" {
  tab = open_tab("/")
  set_level(tab, "68%")
  expect tiles(tab, 0)[1..] == [
    "rises +0.071 | ±0.048 | clear | reverses | clearly",
    "rises +0.072 | ±0.067 | clear | reverses | clearly",
  ]
  expect tiles(tab, 2)[2] == "rises +0.064 | ±0.052 | clear | reverses | not clearly"
  expect tab.count(css("li.clear[data-verdict=reverses]")) == 2
  expect tab.attribute(css("[data-series='2'] li:last-child"), "data-tip")
    == "It falls (−0.018 ±0.041) if Policy rate and Credit spread swap, but that may be noise. You'd conclude the same in 106 of all 120 orders."

  set_level(tab, "95%")
  expect tiles(tab, 1)[1] == "falls −0.051 | ±0.054 | may be noise | holds"
}

test "the headline and the count between two cards say how many reversals are clear" {
  tab = open_tab("/")
  expect tab.count(css(".headline.clear, .count.clear")) == 0
  set_level(tab, "68%")
  expect tab.texts(css(".headline.clear h2"))
    == ["3 of 15 conclusions reverse when two neighbors swap, 2 clearly"]
  expect tab.texts(css(".count.clear")) == ["3 reversed, 2 clearly"]
  expect tab.attribute("Swap Policy rate and Credit spread", "data-tip")
    == "Swap Policy rate and Credit spread, which reverses 3 conclusions about this shock, 2 clearly"

  // With nothing reversed, the headline isn't green, since what holds may be noise.
  tab.click("Shock Output")
  expect tab.texts(css(".headline:not(.clear) h2"))
    == ["None of 15 conclusions reverses when two neighbors swap"]
}

test "a conclusion that two swaps reverse is counted at each, and is clear by each one's margin" {
  tab = open_tab("/")
  for pair in [
    "Inflation and Policy rate",
    "Credit spread and Currency",
    "Inflation and Currency",
  ] {
    tab.click("Swap {pair}")
  }

  expect order(tab) == ["Output", "Policy rate", "Currency", "Inflation", "Credit spread"]
  set_level(tab, "68%")
  expect tiles(tab, 1)[1] == "falls −0.039 | ±0.029 | clear | reverses | clearly"
  expect tab.attribute(css("[data-series='1'] li:nth-child(2)"), "data-tip")
    == "It rises (+0.022 ±0.031) if Output and Policy rate swap, but that may be noise. It rises (+0.029 ±0.029) if Policy rate and Currency swap. You'd conclude the same in 60 of all 120 orders."
  expect tab.texts(css(".seam:nth-child(1) .count")) == ["2 reversed, none clearly"]
  expect tab.texts(css(".seam:nth-child(2) .count")) == ["2 reversed, 1 clearly"]

  tab.click("All shocks")
  expect tab.texts(css(".reversed")) == ["4", "6", "1", "0"]
  expect tab.texts(css(".clearly")) == ["0", "1", "0", "0"]
}

test "the example is the starkest clear reversal, though another is starker" {
  tab = open_tab("/")
  tab.type("Data", "Taxes and spending")
  for pair in ["Spending and Output", "Tax revenue and Bond yield", "Spending and Bond yield"] {
    tab.click("Swap {pair}")
  }

  tab.click("Shock Bond yield")
  expect order(tab) == ["Output", "Bond yield", "Spending", "Tax revenue"]
  set_level(tab, "95%")
  example = tab.texts(css(".example"))[0]
  expect example.starts_with("Output ") and example.contains("over the second year")
  expect example.ends_with("That reversal may be noise.")

  set_level(tab, "68%")
  expect tab.texts(css(".headline h2"))
    == ["6 of 12 conclusions reverse when two neighbors swap, 1 clearly"]
  expect tab.texts(css(".example")) == [
    "Tax revenue falls at once (−0.05 ±0.05). Swap Output and Bond yield, and it rises (+0.11 ±0.06).",
  ]

  tab.click("Try that swap")
  expect order(tab) == ["Bond yield", "Output", "Spending", "Tax revenue"]
  expect tiles(tab, 2)[0] == "rises +0.11 | ±0.06 | clear | reverses | clearly"
}

test "a chart's margin follows the level, on a scale that no level or swap moves" {
  tab = open_tab("/")
  rules = List.filled_by(5, series => css("[data-series='{series}'] .rule.zero"))
  heights = rules.map(rule => tab.attribute(rule, "y1"))
  for (level, margin) in [("68%", 0.0412), ("95%", 0.0813)] {
    set_level(tab, level)
    edge = values_drawn(tab, 0, ".margin-edge")
    expect numbers.are_close(
      [edge[1], edge[32]],
      [0.048 + margin, 0.048 - margin],
      tolerance: 0.0015,
    )
    expect tab.is_visible("Its {level} margin of sampling error")
    expect tab.count(css(".reversed-span")) == 3
    expect tab.count(css(".reversed-span.clear")) == if level == "68%" { 2 } else { 0 }
  }

  tab.click("Swap Policy rate and Credit spread")
  expect rules.map(rule => tab.attribute(rule, "y1")) == heights
}

test "the level outlasts other data, an Undo and a reload" {
  tab = open_tab("/")
  expect tab.value("Margins at") == "ninety"
  paste_series(tab, small_csv(24))
  paste_series(tab, a_and_b(quarters))
  set_level(tab, "95%")
  tab.click("Undo")
  expect order(tab) == ["GDP", "Prices", "Rate"] and tab.value("Margins at") == "ninety_five"

  paste_series(tab, a_and_b(quarters))
  tab.type("Data", "The oil market")
  tab.reload()
  expect order(tab)[0] == "Oil supply" and tab.value("Margins at") == "ninety_five"
}

test "two tabs share the level, and neither undoes the other's change" {
  (first, second) = (open_tab("/"), open_tab("/"))
  set_level(first, "68%")
  second.click("Swap Output and Inflation")
  expect second.value("Margins at") == "sixty_eight"
  set_level(second, "95%")
  expect first.value("Margins at") == "ninety_five" and order(first)[..2] == ["Inflation", "Output"]
}

test "the level changes no curve, verdict or forecast, and nothing else that's saved" {
  tab = open_tab("/")
  tab.click("Shock Inflation")
  said = css(".reading, .verdict")
  (drawn, verdicts, saved) = (curves(tab), tab.texts(said), tab.stored(:local, "desk"))
  tab.click("Forecasts")
  forecasts = tab.texts(css(".panel"))

  set_level(tab, each("68%", "95%"))
  expect forecasts.size == 5 and tab.texts(css(".panel")) == forecasts
  tab.click("Responses")
  expect curves(tab) == drawn
    and tab.texts(said) == verdicts
    and tab.stored(:local, "desk") == saved
}

test "refused data gets its explanation and no margins, at any level" {
  (sample, title) = each(
    ("Too little data", "Too little data: 20 rows, and 23 are needed"),
    ("A duplicated series", "Rate in basis points duplicates Policy rate"),
  )

  tab = open_tab("/")
  expect tab.has_text(css("main"), "±")
  tab.type("Data", sample)
  for level in ["68%", "90%", "95%"] {
    set_level(tab, level)
    expect tab.texts(css(".refusal h2")) == [title]
    expect tab.count(css(".chart")) == 0 and not tab.has_text(css("main"), "±")
  }
}
