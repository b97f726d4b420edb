// Correcting a game's last round once the host has called the next pair.
import test_tabs { BrowserTab, css, open_tab, role }
import ./app
import ./host { play, start_game }

with test_tabs

const offer: Text = "Correct round 4 of Ann and Ben's game"

fn offers(tab: BrowserTab) -> List<Text> {
  tab.texts(css("button")).filter(label => label.starts_with("Correct"))
}

// Ann and Ben say red on each pair of coins, and so lose round 4. Cy is next.
fn between_pairs() -> BrowserTab {
  tab = open_tab("/")
  tab.type("First player", "Ann")
  tab.type("Second player", "Ben")
  host.begin(tab, 4)
  for key in "w p a k g w o a k g q p a k g q o a k g".words() { tab.press(key) }
  tab.click("Next pair")
  tab.type("First player", "Cy")
  tab
}

fn correct(tab: BrowserTab, key: Str) {
  tab.click(offer)
  tab.click(css("dialog [aria-label='{key}']"))
  tab.click(css("dialog button.primary"))
}

test "the last round can be corrected while the next game is being set up" {
  (tab, crowd) = (between_pairs(), open_tab("/?screen=crowd"))
  tab.type("Rounds", "12")
  expect offers(tab) == [offer]
  correct(tab, "Ben: Blue")
  expect tab.value("First player") == "Cy" and tab.value("Rounds") == "12"
  mark = "Corrected, with 3 wins as first entered"
  expect crowd.texts(css(".band :is(.score > *, .flagged)")) == ["4 wins", "4 of 4 rounds", mark]
  tab.click("Today")
  expect tab.texts(css(".board :is(td:nth-child(3), .flagged)")) == ["4", mark]
  tab.click(role(:tab, "Game"))
  tab.click("Fix the rounds and start")
  expect offers(tab) == []
  tab.click("Back to setup")
  expect offers(tab) == [offer]
  correct(tab, "Ben: Red")
  expect crowd.texts(css(".band :is(.score > *, .flagged)")) == ["3 wins", "4 of 4 rounds"]
  expect tab.value("First player") == "Cy"
}

test "a game that was stopped early isn't offered for correction" {
  tab = start_game(4)
  play(tab, "TTrr")
  expect offers(tab) == ["Correct round 1"]
  for button in ["Stop early", "Stop the game", "Next pair"] { tab.click(button) }
  expect tab.is_visible("Who's playing?") and offers(tab) == []
}
