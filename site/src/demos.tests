// The simulated pairs.
import test_tabs { css, open_tab, wait }
import ./app
import ./host { label, totals }

with test_tabs

test "the whisperers win everything, are caught, and stay off the day's board" {
  tab = open_tab("/")
  tab.click("Watch the whisperers")
  wait(15s)
  expect totals(tab) == ["100", "0", "100%"]
  expect tab.texts(css(".outcome h2")) == ["Very surprising, but not proof"]
  expect tab.has_text(css(".outcome"), "Whisperer B's answers follow Whisperer A's coin.")
  expect tab.is_visible("Simulation")
  tab.click("Today")
  expect tab.is_visible("Nobody has played yet")
}

test "the simulated players' hands are those of the latest round" {
  tab = open_tab("/")
  tab.click("Watch the guessers")
  expect tab.texts(css(".robot h3")) == ["Guesser A", "Guesser B"]
  for _ in 0..8 {
    wait(800ms)
    latest = ".log tbody tr:first-child"
    expect tab.texts(css(".robot .coin")) == tab.texts(css("{latest} .coin"))
    expect label(tab, ".robot:first-child .lamp") == label(tab, "{latest} td:nth-child(2) .lamp")
    expect label(tab, ".robot:last-child .lamp") == label(tab, "{latest} td:nth-child(3) .lamp")
  }
}

test "a simulation can be restarted or left partway" {
  tab = open_tab("/")
  tab.click("Watch the whisperers")
  wait(1500ms)
  expect totals(tab) == ["2", "0", "100%"]
  tab.click("Run it again")
  wait(1s)
  expect totals(tab) == ["1", "0", "100%"]
  tab.click("Back to setup")
  wait(15s)
  expect tab.is_visible("Who's playing?")
}
