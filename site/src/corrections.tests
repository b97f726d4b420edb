// Correcting a round: the dialog, the marks that it leaves, and when it's offered.
import json
import random
import test_tabs { BrowserTab, css, open_tab, role, wait }
import ./app
import ./host {
  band, band_rounds, begin, challenge, challenge_reasons, clear_day, correct, fix_challenge, lost,
  open_correction, open_crowd, open_game, play, play_game, press_keys, pressed, stop_game, totals,
  won,
}
import ./rules/day { Day }
import ./rules/game { Names }
import ./rules/round { Answer, Round, Seat }

with test_tabs

test "a correction starts from the round as it was, and can turn an answer into a silence" {
  tab = open_game(4)
  play(tab, "TTrr HTbb")
  open_correction(tab, 2, [])
  expect tab.texts(css("dialog h2")) == ["Correct round 2"]
  expect pressed(tab, "dialog") == ["Heads Blue", "Tails Blue"]
  tab.click(css("dialog [aria-label='Bob: No answer']"))
  tab.click("Save as a loss")
  expect totals(tab) == ["1", "1", "50%"]
}

test "a correction changes the score and not the count, and the verdict owns up to it" {
  tab = open_game(4)
  play(tab, "TTrr TTrb")
  open_correction(tab, 2, ["Bob: Red"])
  tab.click("Cancel")
  expect totals(tab) == ["1", "1", "50%"]
  open_correction(tab, 2, [])
  expect tab.is_visible("Save as a loss")
  tab.click(css("dialog [aria-label='Bob: Red']"))
  tab.click("Save as a win")
  expect totals(tab) == ["2", "0", "100%"]
  play(tab, "TTrr TTrr")
  expect tab.texts(css(".caution"))
    == ["The host corrected 1 round. As first entered, they had 3 wins."]
}

test "a correction is refused once another tab has played on" {
  tab = open_game(4)
  play(tab, "TTrb")
  open_correction(tab, 1, ["Bob: Red"])
  play(open_tab("/"), "HHrr")
  tab.click("Save as a win")
  expect totals(tab) == ["0", "2", "0%"]
  expect tab.is_visible("Play has moved on, so that round can't be corrected now.")
}

test "a correction isn't made to another pair's game that has taken the same place" {
  tab = open_game(4)
  play(tab, "TTrr")
  open_correction(tab, 1, [])

  // A tab that slept while another cleared the day and played on sees all that as one change.
  day = tab.stored(:unsent, "day") else panic("the day is saved")
  tab.store(:unsent, "day", day.replace("Alice", "Mo").replace("tails", "heads"))
  tab.click("Save as a win")
  expect totals(tab) == ["0", "1", "0%"]
  expect tab.is_visible("Play has moved on, so that round can't be corrected now.")
}

test "the band shows a correction at once, and its mark goes if the round is put back" {
  (tab, crowd) = (open_tab("/"), open_crowd())
  begin(tab, 10)
  play(tab, won.repeat(3) + "THr-")
  correct(tab, 4, ["Bob: Red"], :win)
  expect band(crowd)[1..] == ["4 wins", "4 of 10 rounds", "Corrected, with 3 wins as first entered"]
  expect band_rounds(crowd)
    == [1, 2, 3].map(n => "Round {n} tails tails red red Win") + ["Round 4 tails heads red red Win"]
  correct(tab, 4, ["Bob: No answer"], :loss)
  expect band(crowd)[1..] == ["3 wins", "4 of 10 rounds"]
  expect band_rounds(crowd)[3] == "Round 4 tails heads red missing Loss"
}

test "a correction reaches the challenge that holds its round, though another has been fixed" {
  tab = open_tab("/")
  fix_challenge(tab, 20)
  play_game(tab, won.repeat(9) + lost)
  play_game(tab, won.repeat(9) + "THr-")
  fix_challenge(tab, 40)
  expect challenge(tab, 1)[..4]
    == ["20 of 20 rounds", "Above three in four, but it could be luck", "18", "2"]
  tab.click(role(:tab, "Game"))
  correct(tab, 10, ["Bob: Red"], :win)
  tab.click("Today")
  expect challenge(tab, 1) == [
    "20 of 20 rounds",
    "Surprising, but not proof",
    "19",
    "1",
    "The coins look unfair: heads–tails came up too seldom.",
    "Corrected, with 18 wins as first entered",
  ]
  expect challenge_reasons(tab)[1].ends_with("about 1 time in 41.")
  expect challenge(tab, 2) == ["0 of 40 rounds", "It will take 35 wins to surprise", "0", "0"]
}

test "a surprise that rests on a correction is marked on the board, and counted" {
  tab = open_game(11)
  play(tab, "TTrr ".repeat(10) + "THr-")
  correct(tab, 11, ["Bob: Red"], :win)
  for _ in 0..2 {
    tab.click("Today")
    expect tab.texts(css(".board td:nth-child(3)")) == ["11"]
    expect tab.texts(css(".board td:last-child"))
      == ["Surprising, but not proof Corrected, with 10 wins as first entered"]
    expect tab.texts(css(".tally")) == [
      "Of 1 finished game, 1 beat three in four, and 1 did so by enough to surprise.",
      "1 surprise rests on a correction, and wasn't one as first entered.",
    ]
    tab.reload()
  }
}

test "a correction that makes no surprise is marked on the board alone" {
  tab = open_game(4)
  play(tab, "TTrr ".repeat(4))
  correct(tab, 4, ["Bob: Blue"], :loss)
  tab.click("Today")
  expect tab.texts(css(".board td:nth-child(3)")) == ["3"]
  expect tab.texts(css(".board td:last-child"))
    == ["Within the ordinary limit Corrected, with 4 wins as first entered"]
  expect not tab.has_text(css(".overview"), "correct")
}

test "corrections that cancel out are still marked everywhere" {
  (tab, crowd) = (open_tab("/"), open_crowd())
  fix_challenge(tab, 20)
  begin(tab, 4)
  play(tab, "TTrb")
  correct(tab, 1, ["Bob: Red"], :win)
  play(tab, "THrr")
  correct(tab, 2, ["Bob: Blue"], :loss)
  play(tab, "HTrr HHrb")
  expect totals(tab) == ["3", "1", "75%"]
  expect tab.texts(css(".outcome .caution"))
    == ["The host corrected 2 rounds. As first entered, they had 3 wins."]
  mark = "Corrected, with 3 wins as first entered"
  tab.click("Today")
  expect tab.texts(css(".board .flagged")) == [mark] and band(crowd)[4..] == [mark]
  for screen in [tab, crowd] { expect challenge(screen, 1)[2..] == ["3", "1", mark] }
}

// Scores a round on two tails in which Alice says red, and then corrects Bob's answer.
fn add_round(edit day: Day, first_entered: Answer, corrected: Answer) {
  for seat in Seat.all { day.make(:tap(:coin(seat, :tails))) }
  day.make(:tap(:answer(:left, :red)))
  day.make(:tap(:answer(:right, first_entered)))
  day.make(:score_round)
  latest = day.games.size - 1
  seen = copy day.games[latest]
  _ = day.correct(latest, seen, seen.entries.size - 1, Round.of(:tails, :tails, :red, corrected))
}

test "however games are corrected and end, the board marks each, and counts the surprises made" {
  set_time_limit(120s)
  var rng = random.new(each(1, 2, 3)), day = Day(), marks = List<Text>(), made = 0
  for number in 1..=24 {
    _ = day.begin(Names.from_typed("", ""), 25)
    played = if number % 6 == 0 { 24 } else { 25 }
    var first_wins = 0, wins = 0, is_corrected = false
    for _ in 0..played {
      first = if rng.chance(0.1) { Answer.all[1 + rng.below(2)] } else { Answer.red }
      now = if rng.chance(if first == :red { 0.02 } else { 0.5 }) {
        Answer.all[rng.below(3)]
      } else {
        first
      }

      add_round(edit day, first, now)
      if first == :red { first_wins += 1 }
      if now == :red { wins += 1 }
      if now != first { is_corrected = true }
    }

    // The last game is left running. It takes 23 wins in 25 to surprise, and 25 are very
    // surprising.
    if number < 24 { day.make(:stop) }
    if played == 25 and wins >= 23 and first_wins < 23 { made += 1 }
    marks.insert(0, if is_corrected { ", with {first_wins} wins as first entered" } else { "" })
  }

  tab = open_tab("/")
  tab.store(:unsent, "day", json.encode(day))
  tab.click("Today")
  expect tab.texts(css(".board td:last-child"))
      .map(cell => "{cell.cut_text("Corrected").1 else ""}")
    == marks
  expect tab.texts(css(".tally"))[1..] == match made {
    0 => List<Text>()
    1 => ["1 surprise rests on a correction, and wasn't one as first entered."]
    else => ["{made} surprises rest on corrections, and weren't surprises as first entered."]
  }
}

const offer: Text = "Correct round 4 of Ann and Ben's game"

fn offers(tab: BrowserTab) -> List<Text> {
  tab.texts(css("button")).filter(label => label.starts_with("Correct"))
}

// Ann and Ben say red on each pair of coins, and so lose round 4. Cy is next.
fn between_pairs() -> BrowserTab {
  tab = open_tab("/")
  begin(tab, 4, left: "Ann", right: "Ben")
  press_keys(tab, "w p a k g w o a k g q p a k g q o a k g")
  tab.click("Next pair")
  tab.type("First player", "Cy")
  tab
}

test "the last round can be corrected while the next game is being set up" {
  (tab, crowd) = (between_pairs(), open_crowd())
  tab.type("Rounds", "12")
  expect offers(tab) == [offer]
  correct(tab, 4, ["Ben: Blue"], :win, whose: "Ann and Ben")
  expect tab.value("First player") == "Cy" and tab.value("Rounds") == "12"
  mark = "Corrected, with 3 wins as first entered"
  expect crowd.texts(css(".band :is(.score > *, .flagged)")) == ["4 wins", "4 of 4 rounds", mark]
  tab.click("Today")
  expect tab.texts(css(".board :is(td:nth-child(3), .flagged)")) == ["4", mark]
  tab.click(role(:tab, "Game"))
  tab.click("Fix the rounds and start")
  expect offers(tab) == []
  tab.click("Back to setup")
  expect offers(tab) == [offer]
  correct(tab, 4, ["Ben: Red"], :loss, whose: "Ann and Ben")
  expect crowd.texts(css(".band :is(.score > *, .flagged)")) == ["3 wins", "4 of 4 rounds"]
  expect tab.value("First player") == "Cy"
}

test "a correction during a simulation leaves it running" {
  tab = open_game(4)
  play(tab, "TTrr THrr HTrr HHrr")
  tab.click("Next pair")
  tab.click("Watch the planners")
  wait(2s)
  correct(tab, 4, ["Bob: Blue"], :win, whose: "Alice and Bob")
  expect tab.is_visible("Simulation") and tab.count(css(".outcome")) == 0
  wait(15s)
  expect tab.texts(css(".outcome .pair")) == ["Planner A and Planner B"]
  expect tab.has_text(css(".outcome .reason"), "of the 100 rounds that were fixed beforehand.")
  tab.click("Today")
  expect tab.texts(css(".board :is(td:nth-child(3), .flagged)"))
    == ["4", "Corrected, with 3 wins as first entered"]
}

test "a game that was stopped early isn't offered for correction" {
  tab = open_game(4)
  play(tab, "TTrr")
  expect offers(tab) == ["Correct round 1"]
  stop_game(tab)
  tab.click("Next pair")
  expect tab.is_visible("Who's playing?") and offers(tab) == []
}

test "a correction from setup is refused once another tab has started a game" {
  tab = between_pairs()
  open_correction(tab, 4, ["Ben: Blue"], whose: "Ann and Ben")
  begin(open_tab("/"), 4)
  saved = tab.stored(:unsent, "day")
  tab.click("Save as a win")
  expect tab.is_visible("Play has moved on, so that round can't be corrected now.")
  expect tab.stored(:unsent, "day") == saved
}

test "the offer fits a phone with long names, at setup and beside a simulation" {
  set_time_limit(120s)
  tab = open_tab("/")
  tab.resize(360, 740)
  begin(tab, 4, left: "W".repeat(20), right: "W".repeat(20))
  press_keys(tab, "x g x g x g x g")
  for button in ["Next pair", "Watch the guessers"] {
    tab.click(button)
    box = tab.bounding_box(css(".offer"))
    expect box.x >= 0.0 and box.x + box.width <= 360.0
    expect not tab.overflows_horizontally(css("html, .stage, .offer"))
  }
}

// A game of four rounds, as it's kept on paper.
data Sheet { player: Text, scored: Int = 0, is_open: Bool = false, is_stopped: Bool = false }

fn is_playing(day: [Sheet]) -> Bool {
  day.last() is some(sheet) and sheet.scored < 4 and not sheet.is_stopped
}

fn step_in_game(tab: BrowserTab, edit day: List<Sheet>, wants_to_stop: Bool) {
  var sheet = day.pop() else panic("a game is on")
  if sheet.is_open {
    press_keys(tab, "p a k g")
    (sheet.scored, sheet.is_open) = (sheet.scored + 1, false)
  } else if not wants_to_stop {
    tab.press("w")
    sheet.is_open = true
  } else if sheet.scored == 0 {
    return tab.click("Back to setup")
  } else {
    stop_game(tab)
    sheet.is_stopped = true
  }

  day.push(sheet)
}

fn step_between_games(tab: BrowserTab, edit day: List<Sheet>, choice: Int) {
  for button in ["Next pair", "Back to setup"] {
    if tab.is_visible(button) { return tab.click(button) }
  }

  match choice {
    0 | 1 => tab.click("Watch the guessers")
    2 if not day.is_empty() => {
      clear_day(tab)
      tab.click("Game")
      day.clear()
    }
    else => {
      player = "Player {day.size + 1}"
      begin(tab, 4, left: player)
      if choice == 3 { tab.click("Back to setup") } else { day.push(Sheet { player }) }
    }
  }
}

fn shows_a_game(tab: BrowserTab) -> Bool { tab.count(css("[aria-label='Scoreboard']")) == 1 }

test "whatever the Game screen shows, it offers a correction just when the rules allow one" {
  set_time_limit(120s)
  var rng = random.new(each(1, 2, 3)), day = List<Sheet>()
  tabs = [open_tab("/"), open_tab("/")]
  for _ in 0..100 {
    tab = tabs[rng.below(2)]
    match rng.below(12) {
      0 => tab.reload()
      1 | 2 if not offers(tab).is_empty() and day.last() is some(sheet) => {
        before = tabs.map(shows_a_game)
        key: Text = "Bob: {["Red", "Blue", "No answer"][rng.below(3)]}"
        whose = if shows_a_game(tab) { "" } else { "{sheet.player} and Bob" }
        correct(
          tab,
          sheet.scored,
          [key],
          if key == "Bob: Red" { :win } else { :loss },
          whose: whose,
        )
        expect tabs.map(shows_a_game) == before and tab.count(css("[data-kind='warning']")) == 0
      }
      _ if is_playing(day) => step_in_game(tab, edit day, rng.chance(0.1))
      else => step_between_games(tab, edit day, rng.below(7))
    }

    latest = day.last() else Sheet { player: "" }
    is_allowed = latest.scored > 0 and not latest.is_open and not latest.is_stopped
    for either in tabs {
      whose = if shows_a_game(either) { "" } else { " of {latest.player} and Bob's game" }
      expect offers(either)
        == if is_allowed { ["Correct round {latest.scored}{whose}"] } else { [] }
    }
  }
}
