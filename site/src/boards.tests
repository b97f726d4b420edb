// The board of the day's games, and the day's totals.
import test_tabs { css, open_tab }
import ./app
import ./host { begin, clear_day, open_game, play, stop_game, tap_in, totals }

with test_tabs

test "the board counts finished, stopped and running games, and only judges the first" {
  tab = open_game(4)
  play(tab, "TTrr ".repeat(4))
  begin(tab, 5)
  play(tab, "TTrr HHrr")
  tap_in(tab, "H")
  stop_game(tab)
  begin(tab, 6)
  play(tab, "TTrr")
  tab.click("Today")
  expect tab.texts(css(".overview dd")) == ["8", "6", "2"]
  expect tab.texts(css(".tally"))
    == ["Of 1 finished game, 1 beat three in four, and 0 did so by enough to surprise."]
  expect tab.texts(css(".ladder .measured strong")) == ["75%"]
  expect tab.texts(css(".board td:not(:first-child)")) == [
    "3",
    "1",
    "0",
    "6",
    "100%",
    "Still playing",
    "2",
    "1",
    "2",
    "5",
    "33.3%",
    "Stopped early, so no verdict",
    "1",
    "4",
    "0",
    "4",
    "100%",
    "Above three in four, but it could be luck",
  ]
  expect tab.is_disabled("Clear the day")
  tab.click(css(".board tbody tr:nth-child(2) button"))
  expect totals(tab) == ["1", "2", "33.3%"]
  tab.click("← All of today's games")
  tab.click(css(".board tbody tr:first-child button"))
  expect tab.is_visible("Round 2 of 6")
}

test "a game is on the board before its first tap, with no rate" {
  tab = open_game(4)
  tab.click("Today")
  expect tab.texts(css(".stats > div")) == ["Rounds 0", "Wins 0", "Losses 0"]
  expect tab.texts(css(".ladder .measured .label")) == ["Everyone today 0 of 0 won"]
  expect tab.texts(css(".board td")) == ["Alice and Bob", "1", "0", "0", "4", "–", "Still playing"]
}

test "the board sorts by win rate, and a sorted row opens its own game" {
  tab = open_game(4)
  play(tab, "TTrr TTrr TTrr HHrr")
  for (planned, rounds) in [(8, "TTrr TTrr"), (4, "TTrr HHrr")] {
    begin(tab, planned)
    play(tab, rounds)
    stop_game(tab)
  }

  tab.click("Today")
  tab.click(css(".board th button", showing: "Win rate"))
  expect tab.texts(css(".board td:nth-child(6)")) == ["50%", "75%", "100%"]
  tab.click(css(".board tbody tr:nth-child(2) button"))
  expect totals(tab) == ["3", "1", "75%"]
}

test "a game that's on show doesn't make way for one that's still being played" {
  tab = open_game(4)
  play(tab, "TTrr ".repeat(4))
  tab.click("Today")
  tab.click("Alice and Bob")
  expect tab.texts(css(".outcome h2")) == ["Above three in four, but it could be luck"]
  other = open_tab("/")
  clear_day(other)
  other.click("Set up a game")
  other.click("Fix the rounds and start")
  expect tab.texts(css(".outcome h2")) == []
  expect tab.texts(css(".board td:last-child")) == ["Still playing"]
}

test "the board tells a surprise from a game that only beat three in four" {
  tab = open_game(11)
  play(tab, "TTrr ".repeat(11))
  for rounds in ["TTrr TTrr TTrr TTrr", "TTrr TTrr TTrr HHrr"] {
    begin(tab, 4)
    play(tab, rounds)
  }

  tab.click("Today")
  expect tab.texts(css(".tally"))
    == ["Of 3 finished games, 2 beat three in four, and 1 did so by enough to surprise."]
}

test "the board marks a game for signaling, and another for unfair coins" {
  tab = open_game(20)
  play(tab, "TTrr THrr HTrr HHbr ".repeat(5))
  begin(tab, 20)
  play(tab, "TTrr ".repeat(20))
  tab.click("Today")
  expect tab.texts(css(".board td:last-child")) == [
    "Surprising, but not proof The coins look unfair",
    "Surprising, but not proof A hint of signaling",
  ]
}

test "the board marks a game's hints only once it's over, even if it was stopped" {
  tab = open_game(40)
  play(tab, "HTrr HHbr ".repeat(10))
  tab.click("Today")
  expect tab.texts(css(".board td:last-child")) == ["Still playing"]
  tab.click("Alice and Bob")
  stop_game(tab)
  tab.click("Today")
  expect tab.texts(css(".board td:last-child"))
    == ["Stopped early, so no verdict A hint of signaling The coins look unfair"]
}
