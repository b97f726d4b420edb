// The page at the largest sizes that an open day could bring.
import json
import test_tabs { css, open_tab }
import ./app
import ./host { challenge, clear_day, paste, paste_box, play, totals }
import ./rules/day { Day }
import ./rules/game { Names, Planned }
import ./rules/round { Seat }

with test_tabs

// Both players always say red, and every fourth round has two heads.
fn add_game(edit day: Day, planned: Planned, played: Int) {
  _ = day.begin(Names.from_typed("", ""), planned)
  for round in 1..=played {
    for seat in Seat.all {
      day.make(:tap(:coin(seat, if round % 4 == 0 { :heads } else { :tails })))
      day.make(:tap(:answer(seat, :red)))
    }

    day.make(:score_round)
  }
}

test "the longest game, at the end of a busy day" {
  set_time_limit(120s)
  var day = Day()
  for _ in 0..60 { add_game(edit day, 40, 40) }
  add_game(edit day, 500, 496)
  tab = open_tab("/")
  tab.store(:unsent, "day", json.encode(day))
  tab.reload()
  play(tab, "TTrr ".repeat(4))
  expect totals(tab) == ["376", "124", "75.2%"]
  expect tab.texts(css(".outcome h2")) == ["Above three in four, but it could be luck"]
  tab.click("Today")
  expect tab.texts(css(".overview dd")) == ["2,900", "2,176", "724"]
}

test "a paste of twenty thousand lines, and one of a billion trials" {
  set_time_limit(120s)
  tab = open_tab("/")
  tab.click("Lab results")
  tab.paste(paste_box, "0,0,1,1\n0,1,0,0\n1,0,1,1\n1,1,0,0\n".repeat(5000))
  tab.click("Use these results")
  expect tab.has_text(css(".summary"), "It won 15,000 of 20,000 trials.")
  even = ["T T", "T H", "H T", "H H"].map(coins => "{coins} r r 125000000\n{coins} b b 125000000\n")
  tab.type(paste_box, even.join(""))
  tab.click("Use these results")
  expect tab.has_text(css(".summary"), "It won 750,000,000 of 1,000,000,000 trials.")
  expect tab.has_text(css(".summary"), "about 50 times in 100")
}

test "a billion trials with silences everywhere make eight comparisons" {
  set_time_limit(120s)
  lines = ["T T", "T H", "H T", "H H"].flat_map(
    coins => ["r r 100000000", "b b 100000000", "? r 25000000", "b ? 25000000"].map(
      rest => "{coins} {rest}"
    )
  )
  tab = open_tab("/")
  paste(tab, lines.join("\n"))
  expect tab.has_text(css(".signals .lead"), "No hint") and tab.count(css(".comparison")) == 8
  expect tab.texts(css(".player .note"))
    == List.filled(2, "No answer in 100,000,000 of 1,000,000,000 rounds.")
}

test "the longest challenge fills in the middle of a game, and fits a phone" {
  set_time_limit(120s)
  var day = Day()
  _ = day.fix_challenge(5000)
  for _ in 0..124 { add_game(edit day, 40, 40) }
  add_game(edit day, 60, 39)
  tab = open_tab("/")
  tab.resize(360, 740)
  tab.store(:unsent, "day", json.encode(day))
  expect tab.is_visible("4,999 of 5,000 rounds") and not tab.overflows_horizontally(css("html"))
  play(tab, "TTrr TTrr")
  tab.click("Today")
  expect challenge(tab, 1)[..4]
    == ["5,000 of 5,000 rounds", "Above three in four, but it could be luck", "3,751", "1,249"]
  expect not tab.overflows_horizontally(css("html, .challenge"))
}

test "a day of many challenges lists the earlier ones ten at a time" {
  set_time_limit(120s)
  var day = Day()
  for _ in 0..12 {
    _ = day.fix_challenge(20)
    add_game(edit day, 20, 20)
  }

  tab = open_tab("/")
  tab.store(:unsent, "day", json.encode(day))
  tab.click("Today")
  expect tab.texts(css(".challenge h2")) == List.filled_by(11, i => "Challenge {12 - i}")
  tab.click(css("nav[aria-label='Earlier challenges'] button", text: "2"))
  expect tab.texts(css(".challenge h2")) == ["Challenge 12", "Challenge 1"]
  clear_day(tab)
  expect tab.count(css(".challenge")) == 0 and tab.is_visible("Nobody has played yet")
}
