// Reads back the cards under the scoreboard.
import test_tabs { css }
import ./app
import ./host { play, start_game }

with test_tabs

test "the cards have something to say before the first round" {
  tab = start_game(20)
  expect tab.texts(css(".ladder strong")) == ["–", "50%", "75%", "85.4%"]
  expect tab.texts(css(".habit"))
    == ["Alice hasn't shown a habit yet.", "Bob hasn't shown a habit yet."]
  expect tab.has_text(css(".signals .lead"), "Too few rounds to tell.")
}

test "a fixed plan is read from the answers, and a silence counts against it" {
  tab = start_game(20)
  play(tab, "TTbb TTbb TTbb THbb THbb HTrb HHrb HHrb HHrb HHr-")
  expect tab.texts(css(".ladder .measured strong")) == ["80%"]
  expect tab.attribute(css(".ladder .measured .fill"), "style") == "width: 80%;"
  expect tab.texts(css(".habit"))
    == ["Alice always says red on heads and blue on tails.", "Bob always says blue."]
  expect tab.has_text(css(".strategy .lead"), "a fixed plan that wins 3 in 4")
  expect tab.texts(css(".strategy .split-bar"))
    == ["5 red, 0 blue", "0 red, 5 blue", "0 red, 5 blue", "0 red, 4 blue"]
  expect tab.texts(css(".pairs small")) == ["3 of 3", "2 of 2", "0 of 1", "3 of 4"]
}

test "a poor plan is called one in four" {
  tab = start_game(20)
  play(tab, "TTrb HHrb ".repeat(3))
  expect tab.texts(css(".strategy .lead")) == ["This looks like a fixed plan that wins 1 in 4."]
}

test "the signaling card marks the answers that follow the far coin" {
  tab = start_game(40)
  play(tab, "TTrr THrr HTrr HHbr ".repeat(5) + "HTrr")
  expect tab.texts(css(".hint .split-bar")) == ["0 red, 5 blue", "6 red, 0 blue"]
  expect tab.attribute(css(".hint .split-bar:last-child .reds"), "style") == "width: 100%;"

  // There are 462 ways to pick five answers of eleven, two tails, and four comparisons.
  expect tab.texts(css(".signals .lead")) == [
    "A hint: on heads, Alice's answers follow Bob's coin. Luck makes a gap like it about 1 time in 57, or less.",
  ]
}

test "honest play shows no hint" {
  tab = start_game(20)
  play(tab, "TTrr THrr HTrr HHrr ".repeat(5))
  expect tab.has_text(css(".signals .lead"), "No hint") and tab.count(css(".hint")) == 0
  expect tab.is_visible("No pair of coins has come up suspiciously seldom.")
}

test "one slip makes a habit \"mostly\", and two make it a mix" {
  tab = start_game(20)
  play(tab, "HHrr HHrr HHrr HHrb HHbb TTrr TTrr TTrr")
  expect tab.texts(css(".habit")) == ["Alice mostly says red.", "Bob mixes red and blue."]
  expect tab.has_text(css(".strategy .lead"), "One seems to have a plan")
}

test "the odds on a pair of coins that never comes up" {
  tab = start_game(20)
  play(tab, "TTrr THrr HTrr ".repeat(6))

  // (4/3)¹⁸ is 177, and there are four pairs that could have been the rare one.
  expect tab.has_text(css(".signals .coins"), "heads–heads came up in 0 of 18 rounds.")
  expect tab.has_text(css(".signals .coins"), "about 1 time in 44,")
}
