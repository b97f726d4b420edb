// What the strategy and signaling cards make of a player who gives no answer.
import test_tabs { css, open_tab }
import ./app
import ./host { even_silences, paste, telling_silences }

with test_tabs

test "a station with silences mostly says red, and they're counted under its habit" {
  (text, won, silent) = each((telling_silences, 300, 95), (even_silences, 240, 80))
  tab = open_tab("/")
  paste(tab, text)
  expect tab.has_text(css(".summary"), "It won {won} of 400 trials.")
  expect tab.texts(css(".player p")) == [
    "Station A mostly says red.",
    "No answer in {silent} of 400 rounds.",
    "Station B always says red.",
  ]
}
