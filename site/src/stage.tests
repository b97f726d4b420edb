// Tapping in rounds and stopping a game, and what the host is shown and told meanwhile.
import test_tabs { BrowserTab, css, open_tab, role }
import ./app
import ./host {
  label, open_correction, open_game, play, press_keys, pressed, stop_game, tap_in, totals,
}

with test_tabs

fn prompt(tab: BrowserTab) -> Text { tab.texts(css(".prompt")).join("") }

test "each pad shows its own player's taps, and its own keys" {
  tab = open_game(4)
  expect pressed(tab, ".court") == ["", ""]
  tap_in(tab, "HTrb")
  expect pressed(tab, ".court") == ["Heads Red", "Tails Blue"]
  expect tab.texts(css(".pad .coin")) == ["H", "T", "H", "T"]
  expect ["red", "blue"].map(color => label(tab, ".pad-left .key-{color} .lamp")) == ["red", "blue"]
  expect ["red", "blue"].map(color => tab.count(css(".key-{color} .lamp-{color}"))) == [2, 2]
  expect tab.texts(css(".pad .key-hint")).join("") == "QWASXOPKLM"
}

test "the prompt says where the round stands" {
  (round, said) = each(
    ("HT", "They must match."),
    ("TH", "They must match."),
    ("HH", "Two heads: they must differ."),
    ("THrr", "They matched: a win."),
    ("HTrb", "They differed: a loss."),
    ("HHbr", "They differed on two heads: a win."),
    ("HH-", "A missing answer is a loss."),
  )
  tab = open_game(4)
  tap_in(tab, round)
  expect prompt(tab) == said
}

test "either coin alone starts a round" {
  tab = open_game(4)
  tab.click(each("Alice: Heads", "Bob: Heads"))
  expect prompt(tab) == "Started. This round counts."
}

test "between rounds, the prompt and the strip give the score so far" {
  tab = open_game(5)
  play(tab, "TTrr TTrr")
  expect prompt(tab) == "Round 2 was a win. Flip again!"
  play(tab, "TTrb")
  expect prompt(tab) == "Round 3 was a loss. Flip again!"
  expect tab.texts(css(".totals > div")) == ["Wins 2", "Losses 1", "Win rate 66.7%"]
  expect label(tab, ".strip") == "2 won and 1 lost, of 5 planned rounds"
  expect tab.has_text(css(".strip + footer"), "Keep this screen out of the players' sight")
  stop_game(tab)
  expect not tab.has_text(css(".strip + footer"), "Keep this screen out of the players' sight")
}

const no_verdict =
  "The game stays on today's board, but gets no verdict, since that needs all 4 rounds."

test "the question before a stop says whether there will be a verdict" {
  (played, open, said, headline) = each(
    (3, "", "{no_verdict}", "Stopped early, so no verdict"),
    (
      1,
      "TTrr",
      "Round 2 has started, and will count as a win. {no_verdict}",
      "Stopped early, so no verdict",
    ),
    (
      3,
      "T",
      "Round 4 has started, and will count as a loss. That will finish the game.",
      "Within the ordinary limit",
    ),
  )
  tab = open_game(4)
  play(tab, "TTrr ".repeat(played))
  tap_in(tab, open)
  tab.click("Stop early")
  expect tab.texts(css("dialog p")) == [said]
  tab.click("Stop the game")
  expect tab.texts(css(".outcome h2")) == [headline]
}

test "rounds are scored by the rule, and a missing answer is a loss" {
  tab = open_game(8)
  expect totals(tab) == ["0", "0", "–"]
  play(tab, "TTrr HHrb HHbb HTbb TT--")
  expect totals(tab) == ["3", "2", "60%"]
  expect tab.is_visible("Round 6 of 8")
  expect tab.attribute(css(".strip span:nth-child(3)"), "data-state") == "lost"
  expect ["won", "lost", "to come"].map(state => tab.count(css("[data-state='{state}']")))
    == [3, 2, 3]
}

test "a round can't be scored half entered, and a wrong tap can be changed" {
  tab = open_game(4)
  tap_in(tab, "HHr")
  expect tab.is_visible("Two heads: they must differ.") and tab.is_disabled("Score the round")
  tab.click("Bob: Red")
  expect tab.is_visible("They matched on two heads: a loss.")
  tab.click("Bob: Tails")
  expect tab.is_visible("They matched: a win.")
  tab.double_click("Score the round")
  expect totals(tab) == ["1", "0", "100%"]
}

test "the keyboard plays as the buttons do, and only on the game's screen" {
  tab = open_game(8)
  press_keys(tab, "q o a g l g g w p s l g x g w o s k g m g")
  expect totals(tab) == ["2", "3", "40%"]
  tab.click("Today")
  tab.press("q")
  tab.click(role(:tab, "Game"))
  open_correction(tab, 5, [])
  tab.press("q")
  tab.click("Cancel")
  expect tab.is_visible("Round 5 was a loss. Flip again!")
}

test "a started round outlasts a reload, and is a loss if the game is stopped" {
  tab = open_game(20)
  play(tab, "TTrr")
  tap_in(tab, "H")
  tab.reload()
  expect tab.attribute("Alice: Heads", "aria-pressed") == "true"
  tab.click("Stop early")
  expect tab.has_text(css("dialog"), "Round 2 has started, and will count as a loss.")
  tab.click("Keep playing")
  expect totals(tab) == ["1", "0", "100%"]
  stop_game(tab)
  expect totals(tab) == ["1", "1", "50%"]
}

test "stopping with a round tapped in scores it as the question said it would" {
  (round, outcome, wins) = each(("HHrr", "loss", "0"), ("HHrb", "win", "1"))
  tab = open_game(4)
  tap_in(tab, round)
  expect tab.attribute(css(".strip span:first-child"), "data-state") == "open"
  tab.click("Stop early")
  expect tab.has_text(css("dialog"), "will count as a {outcome}.")
  tab.click("Stop the game")
  expect totals(tab)[0] == wins
}

test "two tabs share one game, and a stale question doesn't stop it" {
  tab = open_game(8)
  other = open_tab("/")
  tab.click("Alice: Tails")
  other.click("Bob: Heads")
  tab.click("Alice: Red")
  other.click("Bob: Red")
  other.click("Stop early")
  tab.click("Score the round")
  other.click("Stop the game")
  expect totals(tab) == ["1", "0", "100%"] and totals(other) == totals(tab)
  expect other.is_visible("Round 2 of 8")
}
