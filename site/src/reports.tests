// Reads back the cards under the scoreboard.
import test_tabs { css, open_tab }
import ./app
import ./host { open_game, paste, play, stop_game }

with test_tabs

test "the cards have something to say before the first round" {
  tab = open_game(20)
  expect tab.texts(css(".ladder strong")) == ["–", "50%", "75%", "85.4%"]
  expect tab.texts(css(".ladder .label")) == [
    "Alice and Bob 0 of 0 won",
    "Pure guessing on average",
    "Best ordinary plan on average",
    "Perfect entangled light in theory",
  ]
  expect tab.texts(css(".habit"))
    == ["Alice hasn't shown a habit yet.", "Bob hasn't shown a habit yet."]
  expect tab.has_text(css(".signals .lead"), "Too few rounds to tell.")
}

test "a fixed plan is read from the answers, and a silence counts against it" {
  tab = open_game(20)
  play(tab, "TTbb TTbb TTbb THbb THbb HTrb HHrb HHrb HHrb HHr-")
  expect tab.texts(css(".ladder .measured strong")) == ["80%"]
  expect tab.attribute(css(".ladder .measured .fill"), "style") == "width: 80%;"
  expect tab.texts(css(".habit"))
    == ["Alice always says red on heads and blue on tails.", "Bob mostly says blue."]
  expect tab.has_text(css(".strategy .lead"), "a fixed plan that wins 3 in 4")
  expect tab.texts(css(".strategy .split-bar"))
    == ["5 red, 0 blue", "0 red, 5 blue", "0 red, 5 blue", "0 red, 4 blue"]
  expect tab.texts(css(".pairs small")) == ["3 of 3", "2 of 2", "0 of 1", "3 of 4"]
}

test "a poor plan is called one in four" {
  tab = open_game(20)
  play(tab, "TTrb HHrb ".repeat(3))
  expect tab.texts(css(".strategy .lead")) == ["This looks like a fixed plan that wins 1 in 4."]
}

test "the signaling card marks the answers that follow the far coin" {
  tab = open_game(40)
  play(tab, "TTrr THrr HTrr HHbr ".repeat(5) + "HTrr")
  expect tab.texts(css(".hint .split-bar")) == ["0 red, 5 blue", "6 red, 0 blue"]
  expect tab.attribute(css(".hint .split-bar:last-child .reds"), "style") == "width: 100%;"

  // There are 462 ways to pick five answers of eleven, two tails, and four comparisons.
  expect tab.texts(css(".signals .lead")) == [
    "A hint: on heads, Alice's answers follow Bob's coin. Luck makes a gap like it about 1 time in 57, or less.",
  ]
}

test "a hint of signaling during a game is called a running figure" {
  tab = open_game(40)
  play(tab, "TTrr THrr HTrr HHbr ".repeat(5))
  expect tab.has_text(css(".signals"), "about 1 time in 31")
  expect tab.has_text(css(".signals"), "running figure")
}

test "every card that gives odds calls them running, unless all the planned rounds were played" {
  rounds = each("TTrr THrr HTrr HHrr ", "TTrr THrr HTrr HHbr ", "TTrr THrr HTrr TTrr ")
  (planned, is_stopped) = each((20, false), (40, false), (40, true))
  tab = open_game(planned)
  play(tab, rounds.repeat(5))
  if is_stopped { stop_game(tab) }

  cards = tab.texts(css(".panel"))
  expect cards.size >= 6
  for card in cards {
    has_odds = card.contains("time in ") or card.contains("times in ")
    expect card.contains("running figure") == (has_odds and planned > 20)
  }
}

test "honest play shows no hint" {
  tab = open_game(20)
  play(tab, "TTrr THrr HTrr HHrr ".repeat(5))
  expect tab.has_text(css(".signals .lead"), "No hint") and tab.count(css(".hint")) == 0
  expect tab.is_visible("No pair of coins has come up suspiciously seldom.")
}

test "one slip makes a habit \"mostly\", and two make it a mix" {
  tab = open_game(20)
  play(tab, "HHrr HHrr HHrr HHrb HHbb TTrr TTrr TTrr")
  expect tab.texts(css(".habit")) == ["Alice mostly says red.", "Bob mixes red and blue."]
  expect tab.has_text(css(".strategy .lead"), "One seems to have a plan")
}

test "the odds on a pair of coins that never comes up" {
  tab = open_game(20)
  play(tab, "TTrr THrr HTrr ".repeat(6))

  // (4/3)¹⁸ is 177, and there are four pairs that could have been the rare one.
  expect tab.has_text(css(".signals .coins"), "heads–heads came up in 0 of 18 rounds.")
  expect tab.has_text(css(".signals .coins"), "about 1 time in 44, or less.")
}

test "the longest odds on unfair coins say \"less\" only once" {
  tab = open_tab("/")
  paste(tab, "T,T,r,r,100\nT,H,r,r,100\nH,T,r,r,100\nH,H,r,r,1")
  expect tab.has_text(css(".signals .coins"), "that rare less than 1 time in a billion. The limit")
}

test "every count on the strategy and signaling cards stands beside its own player and coins" {
  tab = open_game(20)
  play(tab, "TTrr THrb THrb HTbr HTbr HTrr HHbb HHbb HHbb HHbr")
  expect tab.texts(css(".strategy .answers"))
    == ["H 1 red, 6 blue", "T 3 red, 0 blue", "H 1 red, 5 blue", "T 4 red, 0 blue"]
  expect tab.texts(css(".pairs .coin")).join("") == "TTTHHTHH"
  expect tab.texts(css(".pairs strong")) == ["100%", "0%", "33.3%", "25%"]
  expect tab.texts(css(".comparisons > small")) == ["Far coin heads", "Far coin tails"]
  expect tab.texts(css(".comparison")) == [
    "H Alice 0 red, 4 blue 1 red, 2 blue",
    "T Alice 2 red, 0 blue 1 red, 0 blue",
    "H Bob 1 red, 3 blue 0 red, 2 blue",
    "T Bob 3 red, 0 blue 1 red, 0 blue",
  ]
}

test "the strategy's summary takes both players into account" {
  (rounds, summary) = each(
    (
      "HHrr HTrr HHrr THrr TTrr THrr",
      "It takes three answers on each face of a coin to see a habit.",
    ),
    (
      "HHrr THrr HHrr HTrr TTrr HTrr",
      "It takes three answers on each face of a coin to see a habit.",
    ),
    (
      "HHrr HHrr HHrr TTrr TTrr TTrr",
      "This looks like a fixed plan that wins 3 in 4, which is as good as a plan gets.",
    ),
    (
      "HHrr HHbb HHrr TTrr TTrr TTrr",
      "Neither sticks to a plan, so any skill is in how their answers line up.",
    ),
    (
      "HHrr HHbr HHrr TTrr TTrr TTrr",
      "One seems to have a plan, and the other doesn't stick to one.",
    ),
  )
  tab = open_game(8)
  play(tab, rounds)
  expect tab.texts(css(".strategy .lead")) == [summary]
}

test "the log lists the latest rounds first" {
  tab = open_game(8)
  expect tab.is_visible("No rounds have been scored yet.")
  play(tab, "TTrr HHrr TTr- HTbr")
  expect tab.texts(css(".log td:last-child")) == ["Loss", "Loss, incomplete", "Loss", "Win"]
  expect tab.texts(css(".log th")) == ["Round", "Alice", "Bob", "Result"]
  expect tab.texts(css(".log .won")) == ["Win"] and tab.is_visible("1–4 of 4")
  latest = ".log tbody tr:first-child"
  expect tab.texts(css("{latest} .coin")) == ["H", "T"]
  expect tab.attribute(css("{latest} td:nth-child(2) .lamp"), "aria-label") == "blue"
}
