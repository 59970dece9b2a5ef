import test_tabs { BrowserTab, css, open_tab }
import ../testing/page { curves, open_with, order }
import ../testing/tables { small_csv }

with test_tabs

const usual: List<Text> = ["Output", "Inflation", "Policy rate", "Credit spread", "Currency"]

test "a swap exchanges two cards and their panels, and a second one undoes it" {
  tab = open_tab("/")
  before = curves(tab)
  tab.click("Swap Policy rate and Credit spread")
  expect order(tab) == ["Output", "Inflation", "Credit spread", "Policy rate", "Currency"]
  expect tab.texts(css(".panel h3")) == order(tab)
  expect curves(tab) != before

  tab.click("Swap Credit spread and Policy rate")
  expect order(tab) == usual and curves(tab) == before
}

test "each card says how it stands to the shock" {
  tab = open_tab("/")
  tab.click("Shock Inflation")
  expect tab.texts(css(".series-card small"))
    == ["has to wait", "is shocked", "can react at once", "can react at once", "can react at once"]
}

test "a card can be dragged to another place" {
  tab = open_tab("/")
  tab.drag(css(".series-card strong", text: "Currency"), css(".series-card strong", text: "Output"))
  expect order(tab) == ["Currency", "Output", "Inflation", "Policy rate", "Credit spread"]
}

test "the curves follow a card that's held, and go back if the move is canceled" {
  tab = open_tab("/")
  before = curves(tab)
  tab.press_in(css(".cards li:nth-child(3) > button"), "space")
  tab.press("down")
  expect tab.texts(css(".series-card.shocked .place")) == ["4"]
  expect tab.texts(css(".panel h3"))[3] == "Policy rate" and curves(tab) != before

  tab.press("escape")
  expect order(tab) == usual and curves(tab) == before
}

test "other data can be chosen while a card is held" {
  tab = open_tab("/")
  tab.press_in(css(".cards li:nth-child(5) > button"), "space")
  tab.press("up")
  tab.type("Data", "The oil market")
  expect order(tab) == ["Oil supply", "World activity", "Oil price", "Inventories"]
}

test "a swap can't be pressed while a held card is showing another order" {
  tab = open_tab("/")
  tab.press_in(css(".cards li:nth-child(3) > button"), "space")
  tab.press("down")
  expect tab.is_disabled("Try that swap")
  expect tab.is_disabled("Swap Policy rate and Currency")
  tab.point_at(css(".seam:nth-child(4)"), 22, 30)
  tab.pointer_down()
  tab.pointer_up()
  tab.press("escape")
  expect order(tab) == usual and not tab.is_disabled("Try that swap")
}

type Control = drag | keys | swap_button | offered_swap

fn swap_rate_and_spread(tab: BrowserTab, control: Control) {
  match control {
    :drag => tab.drag(css(".series-card strong", text: "Credit spread"), css(".shocked strong"))
    :keys => {
      tab.press_in("Move Policy rate", "space")
      tab.press("down")
      tab.press("space")
    }
    :swap_button => tab.click("Swap Policy rate and Credit spread")
    :offered_swap => tab.click("Try that swap")
  }
}

test "each way to move a card changes the saved ranking, and nothing else that's saved" {
  tab = open_with(small_csv(24))
  tab.type("Data", "Monetary policy")
  tab.click("Data and fit")
  tab.type("Lags", "Look back 3 quarters")
  tab.type("Use Currency", "Its change")
  tab.click("Responses")
  before = tab.stored(:local, "desk") else panic("the board was saved")

  swap_rate_and_spread(tab, each(Control.all))
  expect order(tab)[2..4] == ["Credit spread", "Policy rate"]
  expect tab.stored(:local, "desk") == before.replace("[0,1,2,3,4]", "[0,1,3,2,4]")
}
