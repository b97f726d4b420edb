// What the host is shown and told while tapping in a round.
import test_tabs { BrowserTab, css }
import ./app
import ./host { label, open_game, play, pressed, stop_game, tap_in }

with test_tabs

fn prompt(tab: BrowserTab) -> Text { tab.texts(css(".prompt")).join("") }

test "each pad shows its own player's taps, and its own keys" {
  tab = open_game(4)
  expect pressed(tab, ".court") == ["", ""]
  tap_in(tab, "HTrb")
  expect pressed(tab, ".court") == ["Heads Red", "Tails Blue"]
  expect tab.texts(css(".pad .coin")) == ["H", "T", "H", "T"]
  expect ["red", "blue"].map(color => label(tab, ".pad-left .key-{color} .lamp")) == ["red", "blue"]
  expect ["red", "blue"].map(color => tab.count(css(".key-{color} .lamp-{color}"))) == [2, 2]
  expect tab.texts(css(".pad .key-hint")).join("") == "QWASXOPKLM"
}

test "the prompt says where the round stands" {
  (round, said) = each(
    ("HT", "They must match."),
    ("TH", "They must match."),
    ("HH", "Two heads: they must differ."),
    ("THrr", "They matched: a win."),
    ("HTrb", "They differed: a loss."),
    ("HHbr", "They differed on two heads: a win."),
    ("HH-", "A missing answer is a loss."),
  )
  tab = open_game(4)
  tap_in(tab, round)
  expect prompt(tab) == said
}

test "either coin alone starts a round" {
  tab = open_game(4)
  tab.click(each("Alice: Heads", "Bob: Heads"))
  expect prompt(tab) == "Started. This round counts."
}

test "between rounds, the prompt and the strip give the score so far" {
  tab = open_game(5)
  play(tab, "TTrr TTrr")
  expect prompt(tab) == "Round 2 was a win. Flip again!"
  play(tab, "TTrb")
  expect prompt(tab) == "Round 3 was a loss. Flip again!"
  expect tab.texts(css(".totals > div")) == ["Wins 2", "Losses 1", "Win rate 66.7%"]
  expect label(tab, ".strip") == "2 won and 1 lost, of 5 planned rounds"
  expect tab.has_text(css(".strip + footer"), "Keep this screen out of the players' sight")
  stop_game(tab)
  expect not tab.has_text(css(".strip + footer"), "Keep this screen out of the players' sight")
}

const no_verdict =
  "The game stays on today's board, but gets no verdict, since that needs all 4 rounds."

test "the question before a stop says whether there will be a verdict" {
  (played, open, said, headline) = each(
    (3, "", "{no_verdict}", "Stopped early, so no verdict"),
    (
      1,
      "TTrr",
      "Round 2 has started, and will count as a win. {no_verdict}",
      "Stopped early, so no verdict",
    ),
    (
      3,
      "T",
      "Round 4 has started, and will count as a loss. That will finish the game.",
      "Within the ordinary limit",
    ),
  )
  tab = open_game(4)
  play(tab, "TTrr ".repeat(played))
  tap_in(tab, open)
  tab.click("Stop early")
  expect tab.texts(css("dialog p")) == [said]
  tab.click("Stop the game")
  expect tab.texts(css(".outcome h2")) == [headline]
}
