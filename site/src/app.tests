import test_tabs { css, open_tab, role }
import ./host { begin, label, open_correction, open_game, play, press_keys, stop_game, tap_in, totals }

with test_tabs

test "setup says what the chosen length can show, and refuses a bad one" {
  tab = open_tab("/")
  expect tab.texts(css(".outlook")) == [
    "It will take 35 wins in 40 to count as a surprise. "
      + "Perfect entangled light would get there about 46 times in 100.",
  ]
  tab.click("100")
  expect tab.has_text(css(".outlook"), "83 wins in 100")
  tab.type("Rounds", "10")
  expect tab.is_visible("In 10 rounds, even a perfect score could easily be luck.")
  for typed in ["", "3", "501", "many"] {
    tab.type("Rounds", typed)
    expect tab.is_disabled("Fix the rounds and start")
    expect tab.has_text(css(".outlook"), "Choose from 4 to 500 rounds.")
  }
}

test "rounds are scored by the rule, and a missing answer is a loss" {
  tab = open_game(8)
  expect totals(tab) == ["0", "0", "–"]
  play(tab, "TTrr HHrb HHbb HTbb TT--")
  expect totals(tab) == ["3", "2", "60%"]
  expect tab.is_visible("Round 6 of 8")
  expect tab.attribute(css(".strip span:nth-child(3)"), "data-state") == "lost"
  expect ["won", "lost", "to come"].map(state => tab.count(css("[data-state='{state}']")))
    == [3, 2, 3]
}

test "a round can't be scored half entered, and a wrong tap can be changed" {
  tab = open_game(4)
  tap_in(tab, "HHr")
  expect tab.is_visible("Two heads: they must differ.") and tab.is_disabled("Score the round")
  tab.click("Bob: Red")
  expect tab.is_visible("They matched on two heads: a loss.")
  tab.click("Bob: Tails")
  expect tab.is_visible("They matched: a win.")
  tab.double_click("Score the round")
  expect totals(tab) == ["1", "0", "100%"]
}

test "a started round outlasts a reload, and is a loss if the game is stopped" {
  tab = open_game(20)
  play(tab, "TTrr")
  tap_in(tab, "H")
  tab.reload()
  expect tab.attribute("Alice: Heads", "aria-pressed") == "true"
  tab.click("Stop early")
  expect tab.has_text(css("dialog"), "Round 2 has started, and will count as a loss.")
  tab.click("Keep playing")
  expect totals(tab) == ["1", "0", "100%"]
  stop_game(tab)
  expect totals(tab) == ["1", "1", "50%"]
}

test "the host can go back to setup until the first tap" {
  tab = open_game(4)
  play(tab, "TTrr TTrr TTrr TTrr")
  tab.click("Next pair")
  tab.type("First player", "Mo")
  tab.click("Fix the rounds and start")
  expect tab.is_visible("Mo") and tab.is_visible("Round 1 of 4")
  tab.click("Back to setup")
  expect tab.is_visible("Who's playing?") and tab.value("First player") == "Mo"
}

test "two tabs share one game, and a stale question doesn't stop it" {
  tab = open_game(8)
  other = open_tab("/")
  tab.click("Alice: Tails")
  other.click("Bob: Heads")
  tab.click("Alice: Red")
  other.click("Bob: Red")
  other.click("Stop early")
  tab.click("Score the round")
  other.click("Stop the game")
  expect totals(tab) == ["1", "0", "100%"] and totals(other) == totals(tab)
  expect other.is_visible("Round 2 of 8")
}

test "changing a plan moves its loss, and never removes it" {
  tab = open_tab("/")
  tab.click("Why 3 in 4?")
  expect tab.texts(css(".cases strong")) == ["Win", "Win", "Win", "Loss"]
  tab.click("On heads, Bob says red")
  expect tab.texts(css(".cases strong")) == ["Win", "Loss", "Win", "Win"]
  expect tab.is_visible("This plan wins 3 in 4.")
  tab.click("On tails, Bob says red")
  expect tab.is_visible("This plan wins 1 in 4.")
}

test "the plan builder shows what each player says to each pair of coins" {
  tab = open_tab("/")
  tab.click("Why 3 in 4?")
  for switch in ["On heads, Alice says red", "On tails, Bob says red"] { tab.click(switch) }
  expect tab.texts(css(".picker button")) == ["H → blue", "T → red", "H → red", "T → blue"]
  expect tab.texts(css(".cases .coin")).join("") == "TTTHHTHH"
  expect tab.texts(css(".cases .muted"))
    == ["must match", "must match", "must match", "must differ"]
  answers = [1, 2, 3, 4].map(row => {
    [3, 4].map(n => label(tab, ".cases li:nth-child({row}) > :nth-child({n})")).join(" ")
  })

  expect answers == ["red blue", "red red", "blue blue", "blue red"]
  tab.click("On heads, Alice says blue")
  expect tab.is_visible("On heads, Alice says red")
}

test "the keyboard plays as the buttons do, and only on the game's screen" {
  tab = open_game(8)
  press_keys(tab, "q o a g l g g w p s l g x g w o s k g m g")
  expect totals(tab) == ["2", "3", "40%"]
  tab.click("Today")
  tab.press("q")
  tab.click(role(:tab, "Game"))
  open_correction(tab, 5, [])
  tab.press("q")
  tab.click("Cancel")
  expect tab.is_visible("Round 5 was a loss. Flip again!")
}

test "a tab that was left at setup still shows the verdict of a game played in another" {
  tab = open_game(4)
  play(tab, "HHrr ".repeat(4))
  tab.click("Next pair")
  other = open_tab("/")
  other.click("Next pair")
  begin(other, 4)
  play(other, "TTrr ".repeat(4))
  expect totals(tab) == ["4", "0", "100%"]
}

test "whatever is pressed, nothing panics" {
  set_time_limit(120s)
  tab = open_game(4)
  play(tab, "TTrr HHrb")
  tab.run_random_steps(200)
}

test "every screen fits a phone, even with long names" {
  set_time_limit(120s)
  tab = open_tab("/")
  tab.resize(360, 740)
  tab.type("First player", "W".repeat(20))
  tab.type("Second player", "M".repeat(20))
  expect not tab.overflows_horizontally(css("html"))
  tab.click("Fix the rounds and start")
  press_keys(tab, "q o a l g")
  for screen in ["Today", "Lab results", "Why 3 in 4?", "Game"] {
    tab.click(role(:tab, screen))
    expect not tab.overflows_horizontally(css("html"))
  }
}

test "the first screen gives the rule" {
  tab = open_tab("/")
  expect tab.texts(css(".rules .coin")).join("") == "TTTHHTHH"
  expect tab.texts(css(".rules strong")) == ["Match", "Match", "Match", "Differ"]
  examples = [1, 2, 3, 4].map(card => {
    [1, 2].map(n => label(tab, ".rules li:nth-child({card}) .lamp:nth-child({n})")).join(" ")
  })

  expect examples == ["red red", "blue blue", "blue blue", "red blue"]
  expect tab.texts(css(".segmented [aria-pressed='true']")) == ["40"]
}

test "stopping with a round tapped in scores it as the question said it would" {
  (round, outcome, wins) = each(("HHrr", "loss", "0"), ("HHrb", "win", "1"))
  tab = open_game(4)
  tap_in(tab, round)
  expect tab.attribute(css(".strip span:first-child"), "data-state") == "open"
  tab.click("Stop early")
  expect tab.has_text(css("dialog"), "will count as a {outcome}.")
  tab.click("Stop the game")
  expect totals(tab)[0] == wins
}
