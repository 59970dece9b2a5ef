// The expected figures come from a separate program, which solved the same data in exact fractions.
// The margins are the owner's, or else the reference's.
import csv
import test_tabs { BrowserTab, css, open_tab }
import ../testing/page { number }

with test_tabs

fn marks(tab: BrowserTab, row: Int) -> Text {
  tab.texts(css(".shock-table tbody tr")).get(row)?.replace(" ", "") else panic("no such row")
}

test "each shock's row has its conclusions, with zeros for the slower series" {
  tab = open_tab("/")
  tab.click("All shocks")
  expect tab.texts(css(".overview h2"))
    == ["Across every shock, 6 of 75 conclusions can be reversed, 1 clearly"]
  expect marks(tab, 0) == "Output▲▲▲▲▲▲▲▲▲▼▽–▲▲△"
  expect marks(tab, 2) == "Policyrate0△△0▼▽▲▲△▼▼▼▲▲▲"
  expect marks(tab, 4) == "Currency0▼▽0▼▼0▼▼0▲△▲▲▽"
  expect tab.count(css(".marks [data-verdict=reverses]")) == 6
  expect tab.count(css(".marks [data-verdict=fragile]")) == 10
}

test "a mark says its figure, and what a swap would make of it" {
  tab = open_tab("/")
  tab.click("All shocks")
  for words in [
    "Year 1: +0.071 ±0.079, may be noise. Reverses, not clearly. It falls (−0.113 ±0.066) if Policy rate and Credit spread swap.",
    "At once: −0.182 ±0.032, clear. It's flat (0 ±0) if Policy rate and Credit spread swap.",
    "Year 1: −0.117 ±0.040, clear. No swap of neighbors changes this.",
  ] {
    expect tab.count(css(".marks .mark[aria-label=\"{words}\"]")) == 1
  }
}

test "the rows and the columns both follow the ranking" {
  tab = open_tab("/")
  tab.click("All shocks")
  tab.click("Swap Output and Inflation")
  expect tab.texts(css(".shock-table th"))[..3] == ["A shock to", "Inflation", "Output"]
  expect marks(tab, 2) == "Policyrate0▼▽0△△▲▲△▼▼▼▲▲▲"
}

test "each swap has its correlation and its count" {
  tab = open_tab("/")
  tab.click("All shocks")
  expect tab.texts(css(".correlation")) == ["+0.31", "+0.21", "−0.68", "−0.34"]
  expect tab.texts(css(".reversed")) == ["2", "0", "4", "0"]
  expect tab.texts(css(".clearly")) == ["0", "0", "1", "0"]
  expect tab.count(css(".marks .clear[data-verdict=reverses]")) == 1

  tab.type("Margins at", "68%")
  expect tab.texts(css(".reversed")) == ["2", "0", "4", "0"]
  expect tab.texts(css(".clearly"))[2] == "3"
}

test "a row's name opens that shock's curves" {
  tab = open_tab("/")
  tab.click("All shocks")
  tab.click("See the responses to Inflation")
  expect tab.texts(css(".eyebrow")) == ["After a shock that raises Inflation"]
}

test "the download has every curve, in the order of the cards" {
  tab = open_tab("/")
  tab.click("Swap Policy rate and Credit spread")
  tab.click("All shocks")
  tab.click("Download the curves")
  lines = csv.rows(tab.downloads()[0].text(), ',').map(row => row.join(","))
  expect lines.size == 1 + 5 * 17
  expect lines[0]
    == "shock,quarter,Output,Inflation,Credit spread,Policy rate,Currency,"
      + "Output ±90%,Inflation ±90%,Credit spread ±90%,Policy rate ±90%,Currency ±90%"
  expect lines[52].starts_with("Policy rate,0,0,0,0,0.2")
  expect lines[54].starts_with("Policy rate,2,-0.11")
}

test "the download has each curve's margins, at the level that's chosen" {
  tab = open_tab("/")
  tab.click("All shocks")
  tab.click("Download the curves")
  lines = csv.rows(tab.downloads()[0].text(), ',')
  expect lines[0].size == 12 and lines[0][7] == "Output ±90%" and lines[0][11] == "Currency ±90%"

  rate = lines.filter(cells => cells[0] == "Policy rate")
  expect rate[0][7] == "0"
  expect [rate[1][7], rate[16][7], rate[1][9]].map(cell => number(cell).to_fixed(4))
    == ["0.0682", "0.0579", "0.0592"]

  tab.type("Margins at", "95%")
  tab.click("Download the curves")
  wider = csv.rows(tab.downloads()[1].text(), ',')
  expect wider[0][7] == "Output ±95%"
  expect wider.map(cells => cells[..7].join(",")) == lines.map(cells => cells[..7].join(","))
  expect (number(wider[2][7]) / number(lines[2][7]) - 1.96 / 1.6449).abs() < 1e-12
}
