// The download of every round.
import test_tabs { css, open_tab }
import ./app
import ./host { begin, correct, download, open_game, play, press_keys, stop_game, tap_in }

with test_tabs

test "the download has every started round" {
  tab = open_game(4)
  play(tab, "HTrb HHr-")
  correct(tab, 2, ["Bob: Blue"], :win)
  expect tab.is_visible("Win (corrected)")
  tap_in(tab, "T")
  expect download(tab)[1..] == [
    "1,Alice,Bob,4,1,heads,tails,red,blue,loss,,",
    "1,Alice,Bob,4,2,heads,heads,red,blue,win,heads heads red missing,",
    "1,Alice,Bob,4,3,tails,missing,missing,missing,in progress,,",
  ]
}

test "a stopped game keeps its names and its rounds, and an open round isn't yet in the totals" {
  tab = open_tab("/")
  begin(tab, 40, left: "Mo", right: "Jo")
  press_keys(tab, "w p a k g q")
  stop_game(tab)
  begin(tab, 4)
  play(tab, "TTrr TTrr")
  tap_in(tab, "H")
  tab.click("Today")
  expect tab.texts(css(".board td:first-child")) == ["Alice and Bob", "Mo and Jo"]
  expect tab.texts(css(".stats > div")) == ["Rounds 4", "Wins 3", "Losses 1"]
  expect download(tab)[1..] == [
    "1,Mo,Jo,40,1,tails,tails,red,red,win,,",
    "1,Mo,Jo,40,2,heads,missing,missing,missing,loss,,",
    "2,Alice,Bob,4,1,tails,tails,red,red,win,,",
    "2,Alice,Bob,4,2,tails,tails,red,red,win,,",
    "2,Alice,Bob,4,3,heads,missing,missing,missing,in progress,,",
  ]
}

test "the download keeps each pair's names in their columns, and lets none run as a formula" {
  tab = open_tab("/")
  begin(tab, 40, left: "=1+1", right: "Zoë, \"Z\"")
  press_keys(tab, "q p a k g")
  tab.click("Today")
  tab.click("Download every round")
  expect tab.downloads()[0].body.starts_with("\u{feff}game,")
  expect tab.downloads()[0].text().lines() == [
    "game,first player,second player,planned rounds,round,"
      + "first coin,second coin,first answer,second answer,result,as first entered,challenge",
    `"1","'=1+1","Zoë, ""Z""","40","1","heads","tails","red","red","win","",""`,
  ]
}
