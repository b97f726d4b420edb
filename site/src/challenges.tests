// Challenges, as the host sees them.
import test_tabs { BrowserTab, css, open_tab, role, wait }
import ./app
import ./host {
  begin, challenge, challenge_reasons, correct, download, even_silences, fix_challenge, lost,
  open_crowd, paste, play, play_game, press_keys, stop_challenge, stop_game, tap_in, won,
}

with test_tabs

// Rounds that are all on two tails look like unfair coins, once there are 16.
const unfair = "The coins look unfair: tails–heads came up too seldom."

const enough = "Enough wins, if it runs to the end"
const filled = "Challenge 1 is full: this game has filled it. Its verdict is on Today."

fn news(tab: BrowserTab) -> List<Text> { tab.texts(css(".filled, .progress")) }

// Each cell is followed by a comma.
fn last_column(tab: BrowserTab) -> Text {
  download(tab)[1..].map(row => "{row.cut_last(',').1 else "?"},").join("")
}

fn expect_headline(screens: [BrowserTab], headline: Str) {
  for screen in screens { expect challenge(screen, 1)[1] == headline }
}

test "a challenge takes the next rounds from every game, and gets its verdict when it's full" {
  tab = open_tab("/")
  play_game(tab, won.repeat(4))
  fix_challenge(tab, 20)
  expect challenge(tab, 1) == ["0 of 20 rounds", "It will take 19 wins to surprise", "0", "0"]
  expect challenge_reasons(tab) == ["The next 20 rounds count, whoever plays them."]
  play_game(tab, won.repeat(6) + lost.repeat(2))
  begin(tab, 10)
  play(tab, won.repeat(3))
  tap_in(tab, "T")
  stop_game(tab)
  tab.click("Next pair")
  tab.click("Watch the photons")
  wait(1m)
  expect news(tab) == ["Challenge 1 12 of 20 rounds"]
  tab.click("Back to setup")
  for _ in 0..2 {
    tab.click("Today")
    expect challenge(tab, 1) == ["12 of 20 rounds", "A surprise is out of reach", "9", "3"]
    expect challenge_reasons(tab) == [
      "The best ordinary strategy does at least this well about 65 times in 100. "
        + "That's a running figure, and only round 20 gives a verdict.",
    ]
    expect tab.attribute(css(".meter .won"), "style") == "width: 45%;"
    expect tab.attribute(css(".meter .lost"), "style") == "width: 15%;"
    tab.reload()
  }

  begin(tab, 11)
  for rounds in [8, 3] {
    tab.click(role(:tab, "Game"))
    play(tab, won.repeat(rounds))
    expect news(tab) == [filled]
    tab.click("Today")
    expect challenge(tab, 1)
      == ["20 of 20 rounds", "Above three in four, but it could be luck", "17", "3", unfair]
    expect challenge_reasons(tab) == [
      "The 20 rounds were fixed beforehand. "
        + "The best ordinary strategy does at least this well about 23 times in 100.",
    ]
  }

  expect tab.texts(css(".board td:last-child"))[0] == "Surprising, but not proof"
  expect tab.texts(css(".overview dd")) == ["27", "24", "3"]
  expect last_column(tab) == ",".repeat(4) + "1,".repeat(20) + ",".repeat(3)
}

test "a challenge's rate stands beside three in four and the lab's, whose trials don't count" {
  tab = open_tab("/")
  fix_challenge(tab, 20)
  play_game(tab, won.repeat(4) + lost)
  tab.click("Today")
  expect tab.texts(css(".challenge .label")) == [
    "Everyone together 4 of 5 won",
    "Perfect entangled light in theory",
    "Best ordinary plan on average",
  ]
  expect tab.texts(css(".challenge strong")) == ["80%", "85.4%", "75%"]
  paste(tab, even_silences)
  tab.click("Today")
  expect tab.texts(css(".challenge .label"))[1] == "The lab's light 240 of 400 won"
  expect tab.texts(css(".challenge strong")) == ["80%", "60%", "75%"]
}

test "a surprise goes out of reach on Today and the crowd's screen, and a correction brings it back" {
  (tab, today, crowd) = (open_tab("/"), open_tab("/"), open_crowd())
  fix_challenge(today, 20)
  begin(tab, 4)
  play(tab, lost)
  for screen in [today, crowd] {
    expect challenge(screen, 1) == ["1 of 20 rounds", "It will take 19 wins to surprise", "0", "1"]
  }

  play(tab, lost)
  for screen in [today, crowd] {
    expect challenge(screen, 1) == ["2 of 20 rounds", "A surprise is out of reach", "0", "2"]
    expect challenge_reasons(screen)[0]
      .ends_with("a running figure, and only round 20 gives a verdict.")
  }

  correct(tab, 2, ["Bob: Red"], :win)
  for screen in [today, crowd] {
    expect challenge(screen, 1)[1..4] == ["It will take 19 wins to surprise", "1", "1"]
  }
}

test "a challenge that's out of reach runs on, until it's full or stopped" {
  tab = open_tab("/")
  fix_challenge(tab, 20)
  play_game(tab, lost.repeat(2) + won.repeat(17))
  tab.click("Today")
  expect challenge(tab, 1)[..2] == ["19 of 20 rounds", "A surprise is out of reach"]
  play_game(tab, won + lost.repeat(3))
  fix_challenge(tab, 20)
  expect challenge(tab, 1)[..2] == ["20 of 20 rounds", "Above three in four, but it could be luck"]
  play_game(tab, lost.repeat(4))
  stop_challenge(tab)
  expect challenge(tab, 2)[..2] == ["4 of 20 rounds", "Stopped early, so no verdict"]
}

test "a running challenge says when it has enough wins, and a correction can take that back" {
  (tab, today, crowd) = (open_tab("/"), open_tab("/"), open_crowd())
  fix_challenge(today, 20)
  begin(tab, 20)
  play(tab, won.repeat(18))
  expect_headline([today, crowd], "It will take 19 wins to surprise")
  play(tab, won)
  expect_headline([today, crowd], enough)
  for screen in [today, crowd] {
    expect challenge_reasons(screen)[0]
      .ends_with("a running figure, and only round 20 gives a verdict.")
  }

  correct(tab, 19, ["Bob: Blue"], :loss)
  expect_headline([today, crowd], "It will take 19 wins to surprise")
  correct(tab, 19, ["Bob: Red"], :win)
  expect_headline([today, crowd], enough)
  play(tab, lost)
  expect_headline([today, crowd], "Surprising, but not proof")
}

test "a challenge that's stopped with enough wins gets no verdict" {
  tab = open_tab("/")
  fix_challenge(tab, 20)
  play_game(tab, won.repeat(19))
  tab.click("Today")
  expect_headline([tab], enough)
  stop_challenge(tab)
  expect_headline([tab], "Stopped early, so no verdict")
}

test "the host is offered 200 rounds, and told why a bad length is refused" {
  tab = open_tab("/")
  tab.click("Today")
  expect tab.value("Rounds in the challenge") == "200"
  for typed in ["19", "5001", "5,001", "20.5", ""] {
    tab.type("Rounds in the challenge", "200")
    tab.type("Rounds in the challenge", typed)
    expect tab.is_disabled("Fix the challenge")
    expect tab.is_visible("Choose a whole number of rounds, from 20 to 5,000.")
    tab.press_in("Rounds in the challenge", "enter")
    expect tab.count(css(".challenge")) == 0
  }

  (typed, length, needed) =
    each(("200", "200", "161"), ("5000", "5,000", "3,801"), ("5,000", "5,000", "3,801"))
  tab.type("Rounds in the challenge", typed)
  tab.click("Fix the challenge")
  expect challenge(tab, 1)[..2]
    == ["0 of {length} rounds", "It will take {needed} wins to surprise"]
}

test "no challenge can be fixed during a game, even before its first tap, or while one runs" {
  (tab, other) = (open_tab("/"), open_tab("/"))
  other.click("Today")
  begin(tab, 4)
  expect other.is_disabled("Fix the challenge")
  expect other.is_visible("A challenge can be fixed once the current game is over.")
  tab.click("Back to setup")
  expect other.is_enabled("Fix the challenge")
  fix_challenge(tab, 20)
  expect other.count(role(:button, "Fix the challenge")) == 0
}

test "pooled rounds can show a signal that no game does" {
  tab = open_tab("/")
  fix_challenge(tab, 20)
  for _ in 0..5 { play_game(tab, "TTrr THrr HTrr HHbr") }
  tab.click("Today")
  expect challenge(tab, 1) == [
    "20 of 20 rounds",
    "Surprising, but not proof",
    "20",
    "0",
    "There's a hint of signaling: the first players' answers follow the second players' coin.",
  ]
  expect challenge_reasons(tab)[0].ends_with("about 1 time in 310.")
  expect tab.count(css(".cautions .note")) == 0
  expect tab.texts(css(".board td:last-child"))
    == List.filled(5, "Above three in four, but it could be luck")
}

test "a hint names a game's players by their names, and a challenge's by their seats" {
  tab = open_tab("/")
  fix_challenge(tab, 20)
  begin(tab, 20, left: "Iris", right: "James")
  press_keys(tab, "w p a k g  w o a k g  q p a k g  q o a l g ".repeat(5))
  expect tab.texts(css(".outcome .caution"))
    == ["There's a hint of signaling: James's answers follow Iris's coin."]
  tab.click("Today")
  expect challenge(tab, 1)[4..]
    == ["There's a hint of signaling: the second players' answers follow the first players' coin."]
}

test "a hint before the end is called a running check, and a marked game's rounds still count" {
  tab = open_tab("/")
  fix_challenge(tab, 40)
  play_game(tab, "TTrr THrr HTr- HHrr ".repeat(5))
  tab.click("Today")
  expect challenge(tab, 1)[2..] == [
    "10",
    "10",
    "There's a hint of signaling: the second players' silences follow the first players' coin.",
  ]
  expect tab.has_text(css(".cautions .note"), "That's a running check.")
  expect tab.texts(css(".board .flagged")) == ["A hint of signaling"]
}

test "a stopped challenge stays listed, unless it has no rounds, until the day is cleared" {
  tab = open_tab("/")
  fix_challenge(tab, 20)
  begin(tab, 11)
  tab.click("Today")
  expect tab.is_disabled("Stop the challenge")
  expect tab.is_visible("The challenge can be stopped once the current game is over.")
  tab.click(role(:tab, "Game"))
  play(tab, won.repeat(11))
  tab.click("Today")
  expect tab.is_disabled("Clear the day")
  expect tab.is_visible("The day can't be cleared while a challenge is running.")
  tab.click("Stop the challenge")
  expect tab.has_text(css("dialog"), "It stays listed, but gets no verdict")
  tab.click("Keep it running")
  expect challenge(tab, 1)[1] == "It will take 19 wins to surprise"
  stop_challenge(tab)
  stopped: List<Text> = ["11 of 20 rounds", "Stopped early, so no verdict", "11", "0"]
  expect challenge(tab, 1) == stopped
  expect challenge_reasons(tab) == ["Anyone can look lucky by choosing when to stop."]

  fix_challenge(tab, 30)
  tab.click("Stop the challenge")
  expect tab.has_text(css("dialog"), "It has no rounds yet, so it will leave no trace.")
  tab.click("Stop it")
  expect tab.texts(css(".challenge h2")) == ["Challenge 1"]

  fix_challenge(tab, 40)
  play_game(tab, won.repeat(4))
  tab.reload()
  tab.click("Today")
  expect tab.texts(css(".challenge h2")) == ["Challenge 2", "Challenge 1"]
  expect challenge(tab, 2) == ["4 of 40 rounds", "It will take 35 wins to surprise", "4", "0"]
  expect challenge(tab, 1) == stopped

  stop_challenge(tab)
  tab.click("Clear the day")
  expect tab.has_text(css("dialog"), "That removes all of today's challenges too.")
  tab.click("Clear them")
  expect tab.count(css(".challenge")) == 0 and tab.is_visible("Nobody has played yet")
  fix_challenge(tab, 20)
  expect tab.texts(css(".challenge h2")) == ["Challenge 1"]
}

test "the Game screen follows a challenge, and says so for just the game that filled it" {
  tab = open_tab("/")
  expect news(tab) == []
  fix_challenge(tab, 20)
  tab.click(role(:tab, "Game"))
  expect news(tab) == ["Challenge 1 0 of 20 rounds"]
  begin(tab, 30)
  play(tab, won.repeat(19))
  tap_in(tab, "T")
  expect news(tab) == ["Challenge 1 19 of 20 rounds"]
  stop_game(tab)
  expect news(tab) == [filled]
  fix_challenge(tab, 40)
  expect challenge(tab, 1)[..2] == ["20 of 20 rounds", "Surprising, but not proof"]
  tab.click(role(:tab, "Game"))
  expect news(tab) == [filled, "Challenge 2 0 of 40 rounds"]
  tab.click("Next pair")
  expect news(tab) == ["Challenge 2 0 of 40 rounds"]
  play_game(tab, won.repeat(4))
  expect news(tab) == ["Challenge 2 4 of 40 rounds"]
  stop_challenge(tab)
  tab.click(role(:tab, "Game"))
  expect news(tab) == []
}

test "the download names the challenge that holds an open round, if one does" {
  (scored, open_cell) = each((19, "2,"), (20, ","))
  tab = open_tab("/")
  fix_challenge(tab, 20)
  play_game(tab, won.repeat(4))
  stop_challenge(tab)
  play_game(tab, won.repeat(4))
  fix_challenge(tab, 20)
  begin(tab, 30)
  play(tab, won.repeat(scored))
  tap_in(tab, "H")
  tab.click("Today")
  expect last_column(tab) == "1,".repeat(4) + ",".repeat(4) + "2,".repeat(scored) + open_cell
}

type Meddling = begins | plays | corrects | stops | fixes

fn meddle(other: BrowserTab, meddling: Meddling) {
  match meddling {
    :begins => begin(other, 4)
    :plays => play_game(other, lost.repeat(4))
    :corrects => correct(other, 4, ["Bob: Blue"], :loss)
    :stops => stop_challenge(other)
    :fixes => fix_challenge(other, 30)
  }
}

test "a yes to stopping is refused if another tab has changed the day since the question" {
  (tab, other) = (open_tab("/"), open_tab("/"))
  fix_challenge(tab, 20)
  play_game(tab, won.repeat(4))
  tab.click("Today")
  tab.click("Stop the challenge")
  meddlings: List<Meddling> = each([:begins], [:plays], [:corrects], [:stops], [:stops, :fixes])
  for meddling in meddlings { meddle(other, meddling) }
  saved = other.stored(:unsent, "day")
  tab.click("Stop it")
  expect tab.stored(:unsent, "day") == saved
  expect tab.is_visible("Play has moved on in another tab, so nothing was stopped.")
}

test "with a challenge running, whatever is pressed, nothing panics" {
  set_time_limit(120s)
  tab = open_tab("/")
  fix_challenge(tab, 20)
  play_game(tab, won.repeat(18))
  tab.click("Today")
  tab.run_random_steps(100)
}
