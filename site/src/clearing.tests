// Clearing the day.
import test_tabs { css, open_tab }
import ./app
import ./host { begin, challenge, clear_day, fix_challenge, open_game, play, play_game, won }

with test_tabs

test "clearing the day asks first" {
  tab = open_game(4)
  play(tab, "TTrr ".repeat(4))
  tab.click("Today")
  tab.click("Clear the day")
  tab.click("Cancel")
  expect tab.is_visible("Today's games")
  clear_day(tab)
  expect tab.is_visible("Nobody has played yet")
  tab.click("Set up a game")
  expect tab.is_visible("Who's playing?")
}

test "a yes to clearing the day doesn't take a game that another tab has begun since" {
  tab = open_game(4)
  play(tab, "TTrr ".repeat(4))
  tab.click("Today")
  tab.click("Clear the day")
  other = open_tab("/")
  begin(other, 4)
  play(other, "HHrr")
  tab.click("Clear them")
  tab.reload()
  tab.click("Today")
  expect tab.texts(css(".overview dd")) == ["5", "4", "1"]
}

test "a yes to clearing the day doesn't take a game that another tab has finished since" {
  tab = open_game(4)
  play(tab, "TTrr ".repeat(4))
  tab.click("Today")
  tab.click("Download every round")
  tab.click("Clear the day")
  other = open_tab("/")
  begin(other, 4)
  play(other, "HHrr ".repeat(4))
  tab.click("Clear them")
  expect tab.texts(css(".overview dd")) == ["8", "4", "4"]
  expect tab.is_visible("Play has moved on in another tab, so nothing was cleared.")
  clear_day(tab)
  expect tab.is_visible("Nobody has played yet")
}

test "a yes to clearing doesn't take a challenge that another tab has fixed since" {
  (tab, other) = (open_tab("/"), open_tab("/"))
  play_game(tab, won.repeat(4))
  tab.click("Today")
  tab.click("Clear the day")
  expect not tab.has_text(css("dialog"), "challenges")
  fix_challenge(other, 20)
  tab.click("Clear them")
  expect tab.is_visible("Play has moved on in another tab, so nothing was cleared.")
  expect challenge(tab, 1)[0] == "0 of 20 rounds" and tab.texts(css(".overview dd"))[0] == "4"
}
