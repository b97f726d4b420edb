// What outlasts a reload, and what happens when the browser's storage is full.
import test_tabs { BrowserTab, css, open_tab, role, wait }
import ./app
import ./host { clear_day, download, open_game, play, tap_in, totals, use_example }

with test_tabs

fn is_warning(tab: BrowserTab) -> Bool {
  tab.texts(role(:alert)).any(alert => alert.starts_with("The games aren't being saved"))
}

test "with storage full the page warns, and a reload loses just the rounds played since" {
  tab = open_game(8)
  play(tab, "TTrr")
  expect not is_warning(tab)
  tab.set_storage_full(true)
  tap_in(tab, "H")
  expect is_warning(tab)
  play(tab, "HHrr TTrr")
  expect totals(tab) == ["2", "1", "66.7%"] and is_warning(tab)
  tab.reload()
  expect totals(tab) == ["1", "0", "100%"] and tab.is_visible("Round 2 of 8")
}

test "the browser asks before leaving, just while there are rounds to lose" {
  tab = open_game(8)
  tab.set_storage_full(true)
  play(tab, "TTrr")
  tab.set_storage_full(false)
  play(tab, "TTrr")
  tab.reload()
  expect tab.browser_messages() == []
  tab.set_storage_full(true)
  tap_in(tab, "H")
  tab.click(role(:tab, each("Game", "Today")))
  tab.reload()
  expect tab.browser_messages() == ["Leave site?"]
}

test "a tab with unsaved rounds doesn't erase another's save, and says why it still can't save" {
  tab = open_game(8)
  other = open_tab("/")
  tab.set_storage_full(true)
  play(tab, "HHrr")
  tab.set_storage_full(false)
  play(other, "TTrr")
  play(tab, "HHrr")
  other.reload()
  expect totals(tab) == ["0", "2", "0%"] and totals(other) == ["1", "0", "100%"]
  expect tab.has_text(role(:alert), "or another tab has saved since")
}

test "the warning can't be put away, and shows on every screen" {
  tab = open_game(8)
  tab.set_storage_full(true)
  tab.click("Alice: Heads")
  expect tab.count(role(:button, "Dismiss")) == 0
  wait(1h)
  for screen in ["Lab results", "Today", "Why 3 in 4?", "Game"] {
    tab.click(role(:tab, screen))
    expect is_warning(tab)
  }
}

test "rounds that couldn't be saved are still in the download" {
  tab = open_game(8)
  tab.set_storage_full(true)
  play(tab, "HTrb")
  expect download(tab)[1..] == ["1,Alice,Bob,8,1,heads,tails,red,blue,loss,,"]
}

test "once there's room again, the next tap saves all that was missed" {
  tab = open_game(8)
  tab.set_storage_full(true)
  play(tab, "HHrr TTrr")
  tab.set_storage_full(false)
  tap_in(tab, "H")
  expect not is_warning(tab)
  tab.reload()
  expect totals(tab) == ["1", "1", "50%"] and tab.is_visible("Started. This round counts.")
}

test "lab results that can't be saved are warned of, and last until a reload" {
  tab = open_tab("/")
  tab.set_storage_full(true)
  use_example(tab)
  expect tab.has_text(role(:alert), "Your changes couldn't be saved on this device.")
  expect tab.count(role(:button, "Dismiss")) == 1 and tab.count(css(".summary")) == 1
  tab.reload()
  tab.click("Lab results")
  expect tab.count(css(".summary")) == 0
}

test "the day and the lab's results are saved apart" {
  tab = open_game(4)
  play(tab, "TTrr ".repeat(4))
  day = tab.stored(:unsent, "day")
  use_example(tab)
  tab.click("Remove these results")
  tab.click("Undo")
  expect day is not none and tab.stored(:unsent, "day") == day
  clear_day(tab)
  tab.reload()
  tab.click("Lab results")
  expect tab.texts(css(".summary h2")) == ["Made-up lab example: 83.1%"]
}
