// Setting up a game.
import test_tabs { css, open_tab }
import ./app
import ./host { begin, label, open_game, play, totals }

with test_tabs

test "the first screen gives the rule" {
  tab = open_tab("/")
  expect tab.texts(css(".rules .coin")).join("") == "TTTHHTHH"
  expect tab.texts(css(".rules strong")) == ["Match", "Match", "Match", "Differ"]
  examples = [1, 2, 3, 4].map(card => {
    [1, 2].map(n => label(tab, ".rules li:nth-child({card}) .lamp:nth-child({n})")).join(" ")
  })

  expect examples == ["red red", "blue blue", "blue blue", "red blue"]
  expect tab.texts(css(".segmented [aria-pressed='true']")) == ["40"]
}

test "setup says what the chosen length can show, and refuses a bad one" {
  tab = open_tab("/")
  expect tab.texts(css(".outlook")) == [
    "It will take 35 wins in 40 to count as a surprise. "
      + "Perfect entangled light would get there about 46 times in 100.",
  ]
  tab.click("100")
  expect tab.has_text(css(".outlook"), "83 wins in 100")
  tab.type("Rounds", "10")
  expect tab.is_visible("In 10 rounds, even a perfect score could easily be luck.")
  for typed in ["", "3", "501", "many"] {
    tab.type("Rounds", typed)
    expect tab.is_disabled("Fix the rounds and start")
    expect tab.has_text(css(".outlook"), "Choose from 4 to 500 rounds.")
  }
}

test "the host can go back to setup until the first tap" {
  tab = open_game(4)
  play(tab, "TTrr TTrr TTrr TTrr")
  tab.click("Next pair")
  tab.type("First player", "Mo")
  tab.click("Fix the rounds and start")
  expect tab.is_visible("Mo") and tab.is_visible("Round 1 of 4")
  tab.click("Back to setup")
  expect tab.is_visible("Who's playing?") and tab.value("First player") == "Mo"
}

test "a tab that was left at setup still shows the verdict of a game played in another" {
  tab = open_game(4)
  play(tab, "HHrr ".repeat(4))
  tab.click("Next pair")
  other = open_tab("/")
  other.click("Next pair")
  begin(other, 4)
  play(other, "TTrr ".repeat(4))
  expect totals(tab) == ["4", "0", "100%"]
}
