import json
import ./day { Day }
import ./game { Names, Planned }
import ./round { Seat }

const pair = Names { left: "Ada", right: "Max" }

fn win_round(edit day: Day) {
  for seat in Seat.all {
    day.make(:tap(:coin(seat, :tails)))
    day.make(:tap(:answer(seat, :red)))
  }

  day.make(:score_round)
}

fn win_game(edit day: Day, rounds: Planned) {
  _ = day.begin(pair, rounds)
  for _ in 0..rounds { win_round(edit day) }
}

test "a challenge is fixed only between games, and only one runs at a time" {
  var day = Day()
  expect day.begin(pair, 4) and not day.fix_challenge(20)
  for _ in 0..4 { win_round(edit day) }
  expect day.fix_challenge(20) and not day.fix_challenge(40)
  win_game(edit day, 19)
  expect not day.fix_challenge(40) and not day.clear(copy day)
  win_game(edit day, 4)
  expect not day.stop_challenge(copy day) and day.fix_challenge(40)
  expect day.challenges
    == [Challenge { planned: 20, start: 4 }, Challenge { planned: 40, start: 27 }]
}

test "a challenge is stopped only between games, and as the host saw it" {
  var day = Day()
  expect not day.stop_challenge(copy day) and day.fix_challenge(20)
  seen = copy day
  expect day.begin(pair, 4) and not day.stop_challenge(copy day)
  for _ in 0..4 { win_round(edit day) }
  expect not day.stop_challenge(seen) and day.stop_challenge(copy day)
  expect day.challenges == [Challenge { planned: 20, start: 0, stopped_after: 4 }]
  expect not day.stop_challenge(copy day) and day.clear(copy day) and day == Day()
}

test "a challenge that's stopped with no rounds leaves no trace" {
  var day = Day()
  win_game(edit day, 4)
  before = copy day
  expect day.fix_challenge(20) and day.stop_challenge(copy day) and day == before
}

test "a saved day is read only if its challenges fit its rounds" {
  var day = Day()
  win_game(edit day, 30)
  (challenges, is_read) = each(
    (`{"planned":20,"start":0},{"planned":20,"start":20}`, true),
    (`{"planned":20,"start":0},{"planned":20,"start":19}`, false),
    (`{"planned":5000,"start":30}`, true),
    (`{"planned":5001,"start":30}`, false),
    (`{"planned":20,"start":31}`, false),
    (`{"planned":20,"start":25,"stopped_after":5}`, true),
    (`{"planned":20,"start":25,"stopped_after":6}`, false),
    (`{"planned":20,"start":0,"stopped_after":0}`, false),
    (`{"planned":20,"start":0,"stopped_after":20}`, false),
  )
  saved = json.encode(day).replace(`"challenges":[]`, "\"challenges\":[{challenges}]")
  expect (json.try_decode<Day>(saved) is not none) == is_read
}

test "a day that was saved before there were challenges has none" {
  var day = Day()
  win_game(edit day, 4)
  saved = json.encode(day).replace(`,"challenges":[]`, "")
  expect not saved.contains("challenges") and json.try_decode<Day>(saved) == day
}
