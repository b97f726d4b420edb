// What the strategy and signaling cards make of a player who gives no answer.
import test_tabs { css, open_tab }
import ./app
import ./host { even_silences, open_game, paste, play, stop_game, tap_in, telling_silences, totals }

with test_tabs

test "a station with silences mostly says red, and they're counted under its habit" {
  (text, won, silent) = each((telling_silences, 300, 95), (even_silences, 240, 80))
  tab = open_tab("/")
  paste(tab, text)
  expect tab.has_text(css(".summary"), "It won {won} of 400 trials.")
  expect tab.texts(css(".player p")) == [
    "Station A mostly says red.",
    "No answer in {silent} of 400 rounds.",
    "Station B always says red.",
  ]
}

test "a silence with no coins counts, and an answer that was never tapped in doesn't" {
  tab = open_game(20)
  tab.click("Bob: No answer")
  tab.click("Score the round")
  play(tab, "HHr-")
  expect tab.texts(css(".player p")) == [
    "Alice hasn't shown a habit yet.",
    "Bob hasn't shown a habit yet.",
    "No answer in 2 of 2 rounds.",
  ]
  play(tab, "HHrr TTrr ".repeat(3))
  tap_in(tab, "HH")
  expect tab.texts(css(".player .note")) == ["No answer in 2 of 8 rounds."]
  stop_game(tab)
  expect tab.texts(css(".player p"))
    == ["Alice always says red.", "Bob mostly says red.", "No answer in 2 of 9 rounds."]
}

test "a pasted line that counts no trials holds no silence" {
  tab = open_tab("/")
  paste(tab, "T,T,r,r,5\nT,H,r,r,5\nH,T,r,r,5\nH,H,r,r,5\nH,H,?,?,0")
  expect tab.texts(css(".player p")) == ["Station A always says red.", "Station B always says red."]
}

// The signaling card's first sentence, when Station A follows Station B's coin on heads.
fn hint(subject: Str, odds: Str) -> List<Text> {
  [
    "A hint: on heads, Station A's {subject} follow Station B's coin. "
      + "Luck makes a gap like it {odds}.",
  ]
}

const all_but_two_heads = "T,T,red,red,5\nT,H,red,red,5\nH,T,red,red,5"

test "silences that follow the far coin are a hint, on the card and beside the score" {
  tab = open_tab("/")
  paste(tab, telling_silences)
  expect tab.texts(css(".signals .lead")) == hint("silences", "less than 1 time in a billion")
  expect tab.texts(css(".summary .flagged"))[0]
    == "There's a hint of signaling: Station A's silences follow Station B's coin."
  expect tab.texts(css(".comparison")) == [
    "H Station A 5 red, 0 blue 100 red, 0 blue",
    "T Station A 100 red, 0 blue 100 red, 0 blue",
    "H Station B 100 red, 0 blue 100 red, 0 blue",
    "T Station B 100 red, 0 blue 100 red, 0 blue",
    "H Station A 95 of 100 silent 0 of 100 silent",
  ]
  expect tab.texts(css(".hint .split-bar")) == ["95 of 100 silent", "0 of 100 silent"]
  expect tab.attribute(css(".hint .split-bar:nth-child(2) .silences"), "style") == "width: 95%;"
}

test "each comparison of silences makes a hint about silences need more evidence" {
  five = "{all_but_two_heads}\nH,H,?,red,5"
  tab = open_tab("/")

  // There are 252 ways to split ten rounds in half, and two tails, so these are 10 and 12 in 252.
  paste(tab, five)
  expect tab.texts(css(".signals .lead")) == hint("silences", "about 1 time in 25, or less")
  expect tab.count(css(".comparison")) == 5
  paste(tab, "{five}\nT,T,red,?,1")
  expect tab.texts(css(".signals .lead")) == hint("silences", "about 1 time in 21, or less")
  expect tab.count(css(".comparison")) == 6
  paste(tab, "{five}\nT,T,red,?,1\nT,H,red,?,1")
  expect tab.has_text(css(".signals .lead"), "Too few rounds to tell.")
  expect tab.count(css(".comparison")) == 7 and tab.count(css(".hint")) == 0
}

test "a hint about colors allows for the comparisons of silences too" {
  four = "{all_but_two_heads}\nH,H,blue,red,5"
  tab = open_tab("/")
  paste(tab, four)
  expect tab.texts(css(".signals .lead")) == hint("answers", "about 1 time in 31, or less")
  paste(tab, "{four}\nT,T,red,?,1")
  expect tab.texts(css(".signals .lead")) == hint("answers", "about 1 time in 25, or less")
}

test "silences that ignore the far coin are no hint" {
  tab = open_tab("/")
  paste(tab, even_silences)
  expect tab.has_text(css(".signals .lead"), "No hint") and tab.count(css(".hint")) == 0
  expect tab.texts(css(".comparison"))[4..] == [
    "H Station A 20 of 100 silent 20 of 100 silent",
    "T Station A 20 of 100 silent 20 of 100 silent",
  ]
}

test "a visitor's silences are named beside the verdict, which they don't change" {
  tab = open_game(20)
  play(tab, "TTrr THrr HTr- HHrr ".repeat(5))
  expect tab.texts(css(".outcome h2")) == ["Within the ordinary limit"]
  expect totals(tab) == ["10", "10", "50%"]
  expect tab.texts(css(".caution"))
    == ["There's a hint of signaling: Bob's silences follow Alice's coin."]
  expect tab.texts(css(".hint")) == ["T Bob 5 of 5 silent 0 of 5 silent"]
}
