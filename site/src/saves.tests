// What outlasts a reload, and what happens when the browser's storage is full or a save is damaged.
import test_tabs { BrowserTab, css, open_tab, role, wait }
import ./app
import ./host { clear_day, download, open_game, play, tap_in, totals, use_example }

with test_tabs

fn is_warning(tab: BrowserTab) -> Bool {
  tab.texts(role(:alert)).any(alert => alert.starts_with("The games aren't being saved"))
}

test "with storage full the page warns, and a reload loses just the rounds played since" {
  tab = open_game(8)
  play(tab, "TTrr")
  expect not is_warning(tab)
  tab.set_storage_full(true)
  tap_in(tab, "H")
  expect is_warning(tab)
  play(tab, "HHrr TTrr")
  expect totals(tab) == ["2", "1", "66.7%"] and is_warning(tab)
  tab.reload()
  expect totals(tab) == ["1", "0", "100%"] and tab.is_visible("Round 2 of 8")
}

test "the browser asks before leaving, just while there are rounds to lose" {
  tab = open_game(8)
  tab.set_storage_full(true)
  play(tab, "TTrr")
  tab.set_storage_full(false)
  play(tab, "TTrr")
  tab.reload()
  expect tab.browser_messages() == []
  tab.set_storage_full(true)
  tap_in(tab, "H")
  tab.click(role(:tab, each("Game", "Today")))
  tab.reload()
  expect tab.browser_messages() == ["Leave site?"]
}

test "a tab with unsaved rounds doesn't erase another's save, and says why it still can't save" {
  tab = open_game(8)
  other = open_tab("/")
  tab.set_storage_full(true)
  play(tab, "HHrr")
  tab.set_storage_full(false)
  play(other, "TTrr")
  play(tab, "HHrr")
  other.reload()
  expect totals(tab) == ["0", "2", "0%"] and totals(other) == ["1", "0", "100%"]
  expect tab.has_text(role(:alert), "or another tab has saved since")
}

test "the warning can't be put away, and shows on every screen" {
  tab = open_game(8)
  tab.set_storage_full(true)
  tab.click("Alice: Heads")
  expect tab.count(role(:button, "Dismiss")) == 0
  wait(1h)
  for screen in ["Lab results", "Today", "Why 3 in 4?", "Game"] {
    tab.click(role(:tab, screen))
    expect is_warning(tab)
  }
}

test "rounds that couldn't be saved are still in the download" {
  tab = open_game(8)
  tab.set_storage_full(true)
  play(tab, "HTrb")
  expect download(tab)[1..] == ["1,Alice,Bob,8,1,heads,tails,red,blue,loss,,"]
}

test "once there's room again, the next tap saves all that was missed" {
  tab = open_game(8)
  tab.set_storage_full(true)
  play(tab, "HHrr TTrr")
  tab.set_storage_full(false)
  tap_in(tab, "H")
  expect not is_warning(tab)
  tab.reload()
  expect totals(tab) == ["1", "1", "50%"] and tab.is_visible("Started. This round counts.")
}

test "lab results that can't be saved are warned of, and last until a reload" {
  tab = open_tab("/")
  tab.set_storage_full(true)
  use_example(tab)
  expect tab.has_text(role(:alert), "Your changes couldn't be saved on this device.")
  expect tab.count(role(:button, "Dismiss")) == 1 and tab.count(css(".summary")) == 1
  tab.reload()
  tab.click("Lab results")
  expect tab.count(css(".summary")) == 0
}

test "the day and the lab's results are saved apart" {
  tab = open_game(4)
  play(tab, "TTrr ".repeat(4))
  day = tab.stored(:unsent, "day")
  use_example(tab)
  tab.click("Remove these results")
  tab.click("Undo")
  expect day is not none and tab.stored(:unsent, "day") == day
  clear_day(tab)
  tab.reload()
  tab.click("Lab results")
  expect tab.texts(css(".summary h2")) == ["Made-up lab example: 83.1%"]
}

test "a damaged save is reported, and the page still works" {
  tab = open_tab("/")
  tab.store(:unsent, "day", `{"games":7}`)
  tab.reload()
  expect tab.is_visible("The saved games couldn't be read, so the day starts afresh.")
  tab.click("Fix the rounds and start")
  expect tab.is_visible("Round 1 of 40")
}

test "a save that breaks the rules is treated as damaged" {
  game = `{"names":{"left":"A","right":"B"},"planned":4,"entries":[],"is_stopped":false}`
  stopped_midway = game.replace("false", `true,"open":{"left":{},"right":{}}`)
  (games, is_read) = each(("{game}", true), ("{game},{game}", false), ("{stopped_midway}", false))
  tab = open_tab("/")
  tab.store(:unsent, "day", "\{\"games\":[{games}]}")
  tab.reload()
  expect tab.is_visible("Round 1 of 4") == is_read
  expect tab.is_visible("The saved games couldn't be read, so the day starts afresh.") != is_read
}

test "a save whose challenge doesn't fit its rounds is treated as damaged" {
  (start, is_read) = each((0, true), (1, false))
  tab = open_tab("/")
  tab.store(
    :unsent,
    "day",
    `{"games":[],"challenges":[{"planned":20,"start":N}]}`.replace("N", "{start}"),
  )
  tab.reload()
  expect tab.is_visible("0 of 20 rounds") == is_read
  expect tab.is_visible("The saved games couldn't be read, so the day starts afresh.") != is_read
}
