// What the strategy and signaling cards make of a player who gives no answer.
import test_tabs { css, open_tab }
import ./app
import ./host { even_silences, paste, play, start_game, tap_in, telling_silences }

with test_tabs

test "a station with silences mostly says red, and they're counted under its habit" {
  (text, won, silent) = each((telling_silences, 300, 95), (even_silences, 240, 80))
  tab = open_tab("/")
  paste(tab, text)
  expect tab.has_text(css(".summary"), "It won {won} of 400 trials.")
  expect tab.texts(css(".player p")) == [
    "Station A mostly says red.",
    "No answer in {silent} of 400 rounds.",
    "Station B always says red.",
  ]
}

test "a silence with no coins counts, and an answer that was never tapped in doesn't" {
  tab = start_game(20)
  tab.click("Bob: No answer")
  tab.click("Score the round")
  play(tab, "HHr-")
  expect tab.texts(css(".player p")) == [
    "Alice hasn't shown a habit yet.",
    "Bob hasn't shown a habit yet.",
    "No answer in 2 of 2 rounds.",
  ]
  play(tab, "HHrr TTrr ".repeat(3))
  tap_in(tab, "HH")
  expect tab.texts(css(".player .note")) == ["No answer in 2 of 8 rounds."]
  tab.click("Stop early")
  tab.click("Stop the game")
  expect tab.texts(css(".player p"))
    == ["Alice always says red.", "Bob mostly says red.", "No answer in 2 of 9 rounds."]
}

test "a pasted line that counts no trials holds no silence" {
  tab = open_tab("/")
  paste(tab, "T,T,r,r,5\nT,H,r,r,5\nH,T,r,r,5\nH,H,r,r,5\nH,H,?,?,0")
  expect tab.texts(css(".player p")) == ["Station A always says red.", "Station B always says red."]
}
