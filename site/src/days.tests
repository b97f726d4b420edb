// The log of rounds, and the board of the day's games.
import test_tabs { css, open_tab }
import ./app
import ./host { begin, clear_day, correct, download, open_game, play, press_keys, stop_game, tap_in, totals }

with test_tabs

test "the log lists the latest rounds first" {
  tab = open_game(8)
  expect tab.is_visible("No rounds have been scored yet.")
  play(tab, "TTrr HHrr TTr- HTbr")
  expect tab.texts(css(".log td:last-child")) == ["Loss", "Loss, incomplete", "Loss", "Win"]
  expect tab.texts(css(".log th")) == ["Round", "Alice", "Bob", "Result"]
  expect tab.texts(css(".log .won")) == ["Win"] and tab.is_visible("1–4 of 4")
  latest = ".log tbody tr:first-child"
  expect tab.texts(css("{latest} .coin")) == ["H", "T"]
  expect tab.attribute(css("{latest} td:nth-child(2) .lamp"), "aria-label") == "blue"
}

test "the board counts finished, stopped and running games, and only judges the first" {
  tab = open_game(4)
  play(tab, "TTrr ".repeat(4))
  begin(tab, 5)
  play(tab, "TTrr HHrr")
  tap_in(tab, "H")
  stop_game(tab)
  begin(tab, 6)
  play(tab, "TTrr")
  tab.click("Today")
  expect tab.texts(css(".overview dd")) == ["8", "6", "2"]
  expect tab.texts(css(".tally"))
    == ["Of 1 finished game, 1 beat three in four, and 0 did so by enough to surprise."]
  expect tab.texts(css(".ladder .measured strong")) == ["75%"]
  expect tab.texts(css(".board td:not(:first-child)")) == [
    "3",
    "1",
    "0",
    "6",
    "100%",
    "Still playing",
    "2",
    "1",
    "2",
    "5",
    "33.3%",
    "Stopped early, so no verdict",
    "1",
    "4",
    "0",
    "4",
    "100%",
    "Above three in four, but it could be luck",
  ]
  expect tab.is_disabled("Clear the day")
  tab.click(css(".board tbody tr:nth-child(2) button"))
  expect totals(tab) == ["1", "2", "33.3%"]
  tab.click("← All of today's games")
  tab.click(css(".board tbody tr:first-child button"))
  expect tab.is_visible("Round 2 of 6")
}

test "the download has every started round" {
  tab = open_game(4)
  play(tab, "HTrb HHr-")
  correct(tab, 2, ["Bob: Blue"], :win)
  expect tab.is_visible("Win (corrected)")
  tap_in(tab, "T")
  expect download(tab)[1..] == [
    "1,Alice,Bob,4,1,heads,tails,red,blue,loss,,",
    "1,Alice,Bob,4,2,heads,heads,red,blue,win,heads heads red missing,",
    "1,Alice,Bob,4,3,tails,missing,missing,missing,in progress,,",
  ]
}

test "a stopped game keeps its names and its rounds, and an open round isn't yet in the totals" {
  tab = open_tab("/")
  begin(tab, 40, left: "Mo", right: "Jo")
  press_keys(tab, "w p a k g q")
  stop_game(tab)
  begin(tab, 4)
  play(tab, "TTrr TTrr")
  tap_in(tab, "H")
  tab.click("Today")
  expect tab.texts(css(".board td:first-child")) == ["Alice and Bob", "Mo and Jo"]
  expect tab.texts(css(".stats > div")) == ["Rounds 4", "Wins 3", "Losses 1"]
  expect download(tab)[1..] == [
    "1,Mo,Jo,40,1,tails,tails,red,red,win,,",
    "1,Mo,Jo,40,2,heads,missing,missing,missing,loss,,",
    "2,Alice,Bob,4,1,tails,tails,red,red,win,,",
    "2,Alice,Bob,4,2,tails,tails,red,red,win,,",
    "2,Alice,Bob,4,3,heads,missing,missing,missing,in progress,,",
  ]
}

test "the download keeps each pair's names in their columns, and lets none run as a formula" {
  tab = open_tab("/")
  begin(tab, 40, left: "=1+1", right: "Zoë, \"Z\"")
  press_keys(tab, "q p a k g")
  tab.click("Today")
  tab.click("Download every round")
  expect tab.downloads()[0].body.starts_with("\u{feff}game,")
  expect tab.downloads()[0].text().lines() == [
    "game,first player,second player,planned rounds,round,"
      + "first coin,second coin,first answer,second answer,result,as first entered,challenge",
    `"1","'=1+1","Zoë, ""Z""","40","1","heads","tails","red","red","win","",""`,
  ]
}

test "the board sorts by win rate, and a sorted row opens its own game" {
  tab = open_game(4)
  play(tab, "TTrr TTrr TTrr HHrr")
  for (planned, rounds) in [(8, "TTrr TTrr"), (4, "TTrr HHrr")] {
    begin(tab, planned)
    play(tab, rounds)
    stop_game(tab)
  }

  tab.click("Today")
  tab.click(css(".board th button", showing: "Win rate"))
  expect tab.texts(css(".board td:nth-child(6)")) == ["50%", "75%", "100%"]
  tab.click(css(".board tbody tr:nth-child(2) button"))
  expect totals(tab) == ["3", "1", "75%"]
}

test "clearing the day asks first" {
  tab = open_game(4)
  play(tab, "TTrr ".repeat(4))
  tab.click("Today")
  tab.click("Clear the day")
  tab.click("Cancel")
  expect tab.is_visible("Today's games")
  clear_day(tab)
  expect tab.is_visible("Nobody has played yet")
  tab.click("Set up a game")
  expect tab.is_visible("Who's playing?")
}

test "a yes to clearing the day doesn't take a game that another tab has begun since" {
  tab = open_game(4)
  play(tab, "TTrr ".repeat(4))
  tab.click("Today")
  tab.click("Clear the day")
  other = open_tab("/")
  begin(other, 4)
  play(other, "HHrr")
  tab.click("Clear them")
  tab.reload()
  tab.click("Today")
  expect tab.texts(css(".overview dd")) == ["5", "4", "1"]
}

test "a yes to clearing the day doesn't take a game that another tab has finished since" {
  tab = open_game(4)
  play(tab, "TTrr ".repeat(4))
  tab.click("Today")
  tab.click("Download every round")
  tab.click("Clear the day")
  other = open_tab("/")
  begin(other, 4)
  play(other, "HHrr ".repeat(4))
  tab.click("Clear them")
  expect tab.texts(css(".overview dd")) == ["8", "4", "4"]
  expect tab.is_visible("Play has moved on in another tab, so nothing was cleared.")
  clear_day(tab)
  expect tab.is_visible("Nobody has played yet")
}

test "a game that's on show doesn't make way for one that's still being played" {
  tab = open_game(4)
  play(tab, "TTrr ".repeat(4))
  tab.click("Today")
  tab.click("Alice and Bob")
  expect tab.texts(css(".outcome h2")) == ["Above three in four, but it could be luck"]
  other = open_tab("/")
  clear_day(other)
  other.click("Set up a game")
  other.click("Fix the rounds and start")
  expect tab.texts(css(".outcome h2")) == []
  expect tab.texts(css(".board td:last-child")) == ["Still playing"]
}

test "a damaged save is reported, and the page still works" {
  tab = open_tab("/")
  tab.store(:unsent, "day", `{"games":7}`)
  tab.reload()
  expect tab.is_visible("The saved games couldn't be read, so the day starts afresh.")
  tab.click("Fix the rounds and start")
  expect tab.is_visible("Round 1 of 40")
}

test "a save that breaks the rules is treated as damaged" {
  game = `{"names":{"left":"A","right":"B"},"planned":4,"entries":[],"is_stopped":false}`
  stopped_midway = game.replace("false", `true,"open":{"left":{},"right":{}}`)
  (games, is_read) = each(("{game}", true), ("{game},{game}", false), ("{stopped_midway}", false))
  tab = open_tab("/")
  tab.store(:unsent, "day", "\{\"games\":[{games}]}")
  tab.reload()
  expect tab.is_visible("Round 1 of 4") == is_read
  expect tab.is_visible("The saved games couldn't be read, so the day starts afresh.") != is_read
}

test "a save whose challenge doesn't fit its rounds is treated as damaged" {
  (start, is_read) = each((0, true), (1, false))
  tab = open_tab("/")
  tab.store(
    :unsent,
    "day",
    `{"games":[],"challenges":[{"planned":20,"start":N}]}`.replace("N", "{start}"),
  )
  tab.reload()
  expect tab.is_visible("0 of 20 rounds") == is_read
  expect tab.is_visible("The saved games couldn't be read, so the day starts afresh.") != is_read
}

test "the board tells a surprise from a game that only beat three in four" {
  tab = open_game(11)
  play(tab, "TTrr ".repeat(11))
  for rounds in ["TTrr TTrr TTrr TTrr", "TTrr TTrr TTrr HHrr"] {
    begin(tab, 4)
    play(tab, rounds)
  }

  tab.click("Today")
  expect tab.texts(css(".tally"))
    == ["Of 3 finished games, 2 beat three in four, and 1 did so by enough to surprise."]
}

test "the board marks a game for signaling, and another for unfair coins" {
  tab = open_game(20)
  play(tab, "TTrr THrr HTrr HHbr ".repeat(5))
  begin(tab, 20)
  play(tab, "TTrr ".repeat(20))
  tab.click("Today")
  expect tab.texts(css(".board td:last-child")) == [
    "Surprising, but not proof The coins look unfair",
    "Surprising, but not proof A hint of signaling",
  ]
}

test "the board marks a game's hints only once it's over, even if it was stopped" {
  tab = open_game(40)
  play(tab, "HTrr HHbr ".repeat(10))
  tab.click("Today")
  expect tab.texts(css(".board td:last-child")) == ["Still playing"]
  tab.click("Alice and Bob")
  stop_game(tab)
  tab.click("Today")
  expect tab.texts(css(".board td:last-child"))
    == ["Stopped early, so no verdict A hint of signaling The coins look unfair"]
}
