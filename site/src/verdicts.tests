// The end of a game, and corrections.
import test_tabs { BrowserTab, css, open_tab }
import ./app
import ./host { open_correction, open_game, play, stop_game, totals }

with test_tabs

fn headline(tab: BrowserTab) -> List<Text> { tab.texts(css(".outcome h2")) }

test "the verdict waits for the last round, and exactly three in four is within the limit" {
  tab = open_game(4)
  play(tab, "TTrr THrr HTrr")
  expect headline(tab) == []
  play(tab, "HHrr")
  expect headline(tab) == ["Within the ordinary limit"]

  // That's 189 in 256.
  expect tab.has_text(css(".reason"), "won 3 of the 4 rounds")
  expect tab.has_text(css(".reason"), "about 74 times in 100")
  expect tab.has_text(css(".reason"), "No entanglement is needed to explain it.")
  expect tab.texts(css(".outcome .pair")) == ["Alice and Bob"]
  expect not tab.is_visible("Alice: Heads")
}

test "a perfect short game is put down to luck" {
  tab = open_game(4)
  play(tab, "TTrr THrr HTrr HHrb")
  expect headline(tab) == ["Above three in four, but it could be luck"]
  expect tab.has_text(css(".reason"), "about 32 times in 100")
  expect tab.has_text(css(".reason"), "a short game often lands above it.")
}

test "whisperers surprise, aren't said to prove anything, and are noticed" {
  tab = open_game(20)
  play(tab, "TTrr THrr HTrr HHrb ".repeat(5))
  expect headline(tab) == ["Surprising, but not proof"]

  // (4/3)²⁰ is 315.
  expect tab.has_text(css(".reason"), "about 1 time in 310")
  expect tab.has_text(css(".reason"), "luck hands this to a few of them.")
  expect tab.texts(css(".caution"))
    == ["There's a hint of signaling: Bob's answers follow Alice's coin."]
}

test "a pair that dodges two heads is noticed" {
  tab = open_game(27)
  play(tab, "TTrr THrr HTrr ".repeat(9))
  expect headline(tab) == ["Very surprising, but not proof"]
  expect tab.has_text(css(".reason"), "Rule out a signal, unfair coins and slips in the record")
  expect tab.texts(css(".caution")) == ["The coins look unfair: heads–heads came up too seldom."]
}

test "the pair of coins that was dodged is named in the players' order" {
  tab = open_game(16)
  play(tab, "TTrr THrr HHrr ".repeat(5) + "TTrr")
  expect tab.texts(css(".caution")) == ["The coins look unfair: heads–tails came up too seldom."]
  expect tab.has_text(css(".signals .coins"), "heads–tails came up in 0 of 16 rounds.")
}

test "quitting while ahead earns no verdict" {
  tab = open_game(20)
  play(tab, "TTrr THrr HTrr HHrb ".repeat(3))
  stop_game(tab)
  expect headline(tab) == ["Stopped early, so no verdict"]
  expect tab.has_text(css(".reason"), "They played 12 of the 20 rounds")
}

test "a correction changes the score and not the count, and the verdict owns up to it" {
  tab = open_game(4)
  play(tab, "TTrr TTrb")
  open_correction(tab, 2, ["Bob: Red"])
  tab.click("Cancel")
  expect totals(tab) == ["1", "1", "50%"]
  open_correction(tab, 2, [])
  expect tab.is_visible("Save as a loss")
  tab.click(css("dialog [aria-label='Bob: Red']"))
  tab.click("Save as a win")
  expect totals(tab) == ["2", "0", "100%"]
  play(tab, "TTrr TTrr")
  expect tab.texts(css(".caution"))
    == ["The host corrected 1 round. As first entered, they had 3 wins."]
}

test "a correction is refused once another tab has played on" {
  tab = open_game(4)
  play(tab, "TTrb")
  open_correction(tab, 1, ["Bob: Red"])
  play(open_tab("/"), "HHrr")
  tab.click("Save as a win")
  expect totals(tab) == ["0", "2", "0%"]
  expect tab.is_visible("Play has moved on, so that round can't be corrected now.")
}

test "a correction isn't made to another pair's game that has taken the same place" {
  tab = open_game(4)
  play(tab, "TTrr")
  open_correction(tab, 1, [])

  // A tab that slept while another cleared the day and played on sees all that as one change.
  day = tab.stored(:unsent, "day") else panic("the day is saved")
  tab.store(:unsent, "day", day.replace("Alice", "Mo").replace("tails", "heads"))
  tab.click("Save as a win")
  expect totals(tab) == ["0", "1", "0%"]
  expect tab.is_visible("Play has moved on, so that round can't be corrected now.")
}
