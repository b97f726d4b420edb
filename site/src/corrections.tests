// Correcting a game's last round once the host has called the next pair.
import random
import test_tabs { BrowserTab, css, open_tab, role }
import ./app
import ./host {
  begin, clear_day, correct, open_correction, open_crowd, open_game, play, press_keys, stop_game,
}

with test_tabs

const offer: Text = "Correct round 4 of Ann and Ben's game"

fn offers(tab: BrowserTab) -> List<Text> {
  tab.texts(css("button")).filter(label => label.starts_with("Correct"))
}

// Ann and Ben say red on each pair of coins, and so lose round 4. Cy is next.
fn between_pairs() -> BrowserTab {
  tab = open_tab("/")
  begin(tab, 4, left: "Ann", right: "Ben")
  press_keys(tab, "w p a k g w o a k g q p a k g q o a k g")
  tab.click("Next pair")
  tab.type("First player", "Cy")
  tab
}

test "the last round can be corrected while the next game is being set up" {
  (tab, crowd) = (between_pairs(), open_crowd())
  tab.type("Rounds", "12")
  expect offers(tab) == [offer]
  correct(tab, 4, ["Ben: Blue"], :win, whose: "Ann and Ben")
  expect tab.value("First player") == "Cy" and tab.value("Rounds") == "12"
  mark = "Corrected, with 3 wins as first entered"
  expect crowd.texts(css(".band :is(.score > *, .flagged)")) == ["4 wins", "4 of 4 rounds", mark]
  tab.click("Today")
  expect tab.texts(css(".board :is(td:nth-child(3), .flagged)")) == ["4", mark]
  tab.click(role(:tab, "Game"))
  tab.click("Fix the rounds and start")
  expect offers(tab) == []
  tab.click("Back to setup")
  expect offers(tab) == [offer]
  correct(tab, 4, ["Ben: Red"], :loss, whose: "Ann and Ben")
  expect crowd.texts(css(".band :is(.score > *, .flagged)")) == ["3 wins", "4 of 4 rounds"]
  expect tab.value("First player") == "Cy"
}

test "a game that was stopped early isn't offered for correction" {
  tab = open_game(4)
  play(tab, "TTrr")
  expect offers(tab) == ["Correct round 1"]
  stop_game(tab)
  tab.click("Next pair")
  expect tab.is_visible("Who's playing?") and offers(tab) == []
}

test "a correction from setup is refused once another tab has started a game" {
  tab = between_pairs()
  open_correction(tab, 4, ["Ben: Blue"], whose: "Ann and Ben")
  begin(open_tab("/"), 4)
  saved = tab.stored(:unsent, "day")
  tab.click("Save as a win")
  expect tab.is_visible("Play has moved on, so that round can't be corrected now.")
  expect tab.stored(:unsent, "day") == saved
}

test "the offer fits a phone with long names, at setup and beside a simulation" {
  set_time_limit(120s)
  tab = open_tab("/")
  tab.resize(360, 740)
  begin(tab, 4, left: "W".repeat(20), right: "W".repeat(20))
  press_keys(tab, "x g x g x g x g")
  for button in ["Next pair", "Watch the guessers"] {
    tab.click(button)
    box = tab.bounding_box(css(".offer"))
    expect box.x >= 0.0 and box.x + box.width <= 360.0
    expect not tab.overflows_horizontally(css("html, .stage, .offer"))
  }
}

// A game of four rounds, as it's kept on paper.
data Sheet { player: Text, scored: Int = 0, is_open: Bool = false, is_stopped: Bool = false }

fn is_playing(day: [Sheet]) -> Bool {
  day.last() is some(sheet) and sheet.scored < 4 and not sheet.is_stopped
}

fn step_in_game(tab: BrowserTab, edit day: List<Sheet>, wants_to_stop: Bool) {
  var sheet = day.pop() else panic("a game is on")
  if sheet.is_open {
    press_keys(tab, "p a k g")
    (sheet.scored, sheet.is_open) = (sheet.scored + 1, false)
  } else if not wants_to_stop {
    tab.press("w")
    sheet.is_open = true
  } else if sheet.scored == 0 {
    return tab.click("Back to setup")
  } else {
    stop_game(tab)
    sheet.is_stopped = true
  }

  day.push(sheet)
}

fn step_between_games(tab: BrowserTab, edit day: List<Sheet>, choice: Int) {
  for button in ["Next pair", "Back to setup"] {
    if tab.is_visible(button) { return tab.click(button) }
  }

  match choice {
    0 | 1 => tab.click("Watch the guessers")
    2 if not day.is_empty() => {
      clear_day(tab)
      tab.click("Game")
      day.clear()
    }
    else => {
      player = "Player {day.size + 1}"
      begin(tab, 4, left: player)
      if choice == 3 { tab.click("Back to setup") } else { day.push(Sheet { player }) }
    }
  }
}

fn shows_a_game(tab: BrowserTab) -> Bool { tab.count(css("[aria-label='Scoreboard']")) == 1 }

test "whatever the Game screen shows, it offers a correction just when the rules allow one" {
  set_time_limit(120s)
  var rng = random.new(each(1, 2, 3)), day = List<Sheet>()
  tabs = [open_tab("/"), open_tab("/")]
  for _ in 0..100 {
    tab = tabs[rng.below(2)]
    match rng.below(12) {
      0 => tab.reload()
      1 | 2 if not offers(tab).is_empty() and day.last() is some(sheet) => {
        before = tabs.map(shows_a_game)
        key: Text = "Bob: {["Red", "Blue", "No answer"][rng.below(3)]}"
        whose = if shows_a_game(tab) { "" } else { "{sheet.player} and Bob" }
        correct(
          tab,
          sheet.scored,
          [key],
          if key == "Bob: Red" { :win } else { :loss },
          whose: whose,
        )
        expect tabs.map(shows_a_game) == before and tab.count(css("[data-kind='warning']")) == 0
      }
      _ if is_playing(day) => step_in_game(tab, edit day, rng.chance(0.1))
      else => step_between_games(tab, edit day, rng.below(7))
    }

    latest = day.last() else Sheet { player: "" }
    is_allowed = latest.scored > 0 and not latest.is_open and not latest.is_stopped
    for either in tabs {
      whose = if shows_a_game(either) { "" } else { " of {latest.player} and Bob's game" }
      expect offers(either)
        == if is_allowed { ["Correct round {latest.scored}{whose}"] } else { [] }
    }
  }
}
