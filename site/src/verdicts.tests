// The end of a game.
import test_tabs { BrowserTab, css }
import ./app
import ./host { open_game, play, stop_game }

with test_tabs

fn headline(tab: BrowserTab) -> List<Text> { tab.texts(css(".outcome h2")) }

test "the verdict waits for the last round, and exactly three in four is within the limit" {
  tab = open_game(4)
  play(tab, "TTrr THrr HTrr")
  expect headline(tab) == []
  play(tab, "HHrr")
  expect headline(tab) == ["Within the ordinary limit"]

  // That's 189 in 256.
  expect tab.has_text(css(".reason"), "won 3 of the 4 rounds")
  expect tab.has_text(css(".reason"), "about 74 times in 100")
  expect tab.has_text(css(".reason"), "No entanglement is needed to explain it.")
  expect tab.texts(css(".outcome .pair")) == ["Alice and Bob"]
  expect not tab.is_visible("Alice: Heads")
}

test "a perfect short game is put down to luck" {
  tab = open_game(4)
  play(tab, "TTrr THrr HTrr HHrb")
  expect headline(tab) == ["Above three in four, but it could be luck"]
  expect tab.has_text(css(".reason"), "about 32 times in 100")
  expect tab.has_text(css(".reason"), "a short game often lands above it.")
}

test "whisperers surprise, aren't said to prove anything, and are noticed" {
  tab = open_game(20)
  play(tab, "TTrr THrr HTrr HHrb ".repeat(5))
  expect headline(tab) == ["Surprising, but not proof"]

  // (4/3)²⁰ is 315.
  expect tab.has_text(css(".reason"), "about 1 time in 310")
  expect tab.has_text(css(".reason"), "luck hands this to a few of them.")
  expect tab.texts(css(".caution"))
    == ["There's a hint of signaling: Bob's answers follow Alice's coin."]
}

test "a pair that dodges two heads is noticed" {
  tab = open_game(27)
  play(tab, "TTrr THrr HTrr ".repeat(9))
  expect headline(tab) == ["Very surprising, but not proof"]
  expect tab.has_text(css(".reason"), "Rule out a signal, unfair coins and slips in the record")
  expect tab.texts(css(".caution")) == ["The coins look unfair: heads–heads came up too seldom."]
}

test "the pair of coins that was dodged is named in the players' order" {
  tab = open_game(16)
  play(tab, "TTrr THrr HHrr ".repeat(5) + "TTrr")
  expect tab.texts(css(".caution")) == ["The coins look unfair: heads–tails came up too seldom."]
  expect tab.has_text(css(".signals .coins"), "heads–tails came up in 0 of 16 rounds.")
}

test "quitting while ahead earns no verdict" {
  tab = open_game(20)
  play(tab, "TTrr THrr HTrr HHrb ".repeat(3))
  stop_game(tab)
  expect headline(tab) == ["Stopped early, so no verdict"]
  expect tab.has_text(css(".reason"), "They played 12 of the 20 rounds")
}
