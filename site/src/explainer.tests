// The screen that explains three in four.
import test_tabs { css, open_tab }
import ./app
import ./host { label }

with test_tabs

test "changing a plan moves its loss, and never removes it" {
  tab = open_tab("/")
  tab.click("Why 3 in 4?")
  expect tab.texts(css(".cases strong")) == ["Win", "Win", "Win", "Loss"]
  tab.click("On heads, Bob says red")
  expect tab.texts(css(".cases strong")) == ["Win", "Loss", "Win", "Win"]
  expect tab.is_visible("This plan wins 3 in 4.")
  tab.click("On tails, Bob says red")
  expect tab.is_visible("This plan wins 1 in 4.")
}

test "the plan builder shows what each player says to each pair of coins" {
  tab = open_tab("/")
  tab.click("Why 3 in 4?")
  for switch in ["On heads, Alice says red", "On tails, Bob says red"] { tab.click(switch) }
  expect tab.texts(css(".picker button")) == ["H → blue", "T → red", "H → red", "T → blue"]
  expect tab.texts(css(".cases .coin")).join("") == "TTTHHTHH"
  expect tab.texts(css(".cases .muted"))
    == ["must match", "must match", "must match", "must differ"]
  answers = [1, 2, 3, 4].map(row => {
    [3, 4].map(n => label(tab, ".cases li:nth-child({row}) > :nth-child({n})")).join(" ")
  })

  expect answers == ["red blue", "red red", "blue blue", "blue red"]
  tab.click("On heads, Alice says blue")
  expect tab.is_visible("On heads, Alice says red")
}
