// The simulated pairs.
import test_tabs { css, open_tab, wait }
import ./app
import ./host { totals }

with test_tabs

test "the whisperers win everything, are caught, and stay off the day's board" {
  tab = open_tab("/")
  tab.click("Watch the whisperers")
  wait(15s)
  expect totals(tab) == ["100", "0", "100%"]
  expect tab.texts(css(".outcome h2")) == ["Very surprising, but not proof"]
  expect tab.has_text(css(".outcome"), "Whisperer B's answers follow Whisperer A's coin.")
  expect tab.is_visible("Simulation")
  tab.click("Today")
  expect tab.is_visible("Nobody has played yet")
}

test "a simulation can be restarted or left partway" {
  tab = open_tab("/")
  tab.click("Watch the whisperers")
  wait(1500ms)
  expect totals(tab) == ["2", "0", "100%"]
  tab.click("Run it again")
  wait(1s)
  expect totals(tab) == ["1", "0", "100%"]
  tab.click("Back to setup")
  wait(15s)
  expect tab.is_visible("Who's playing?")
}
