// The band for the latest pair, on the crowd's screen.
import test_tabs { BrowserTab, css, open_tab, wait }
import ./app
import ./host {
  band, band_rounds, begin, challenge, clear_day, correct, fix_challenge, open_crowd, play,
  play_game, stop_game, tap_in, won,
}

with test_tabs

const waiting: List<Text> = ["Waiting for the first pair"]

fn open_both() -> (BrowserTab, BrowserTab) { (open_tab("/"), open_crowd()) }

fn wins_from(first: Int, last: Int) -> List<Text> {
  List.filled_by(last - first + 1, i => "Round {first + i} tails tails red red Win")
}

fn press_and_score(tab: BrowserTab, keys: [Str]) {
  for key in keys { tab.click(key) }
  tab.click("Score the round")
}

test "the band waits for a real pair, and then shows each of their rounds" {
  (tab, crowd) = open_both()
  expect band(crowd) == waiting
  tab.click("Watch the photons")
  wait(10s)
  expect tab.count(css(".log .result")) > 0 and band(crowd) == waiting
  tab.click("Back to setup")
  begin(tab, 20, left: "Mo", right: "Jo")
  expect band(crowd) == waiting and band_rounds(crowd) == []
  press_and_score(tab, ["Mo: Heads", "Jo: Tails", "Mo: Red", "Jo: Red"])
  press_and_score(tab, ["Mo: Heads", "Jo: Heads", "Mo: Red", "Jo: Red"])
  press_and_score(tab, ["Mo: Tails", "Jo: Tails", "Mo: Blue", "Jo: No answer"])
  for _ in 0..2 {
    expect band(crowd) == ["Mo and Jo", "1 win", "3 of 20 rounds"]
    expect band_rounds(crowd) == [
      "Round 1 heads tails red red Win",
      "Round 2 heads heads red red Loss",
      "Round 3 tails tails blue missing Loss",
    ]
    expect crowd.texts(css(".band .won .round")) == ["Round 1"]
    crowd.reload()
  }
}

test "a pair stays up until the next pair's first round is scored" {
  (tab, crowd) = open_both()
  play_game(tab, won.repeat(11))
  expect band(crowd) == ["Alice and Bob", "11 wins", "11 of 11 rounds", "Surprising, but not proof"]
  expect band_rounds(crowd) == wins_from(7, 11)
  before = crowd.screen()
  tab.click("Next pair")
  expect crowd.screen() == before
  begin(tab, 4, left: "Ada", right: "Max")
  for key in ["Ada: Tails", "Max: Tails", "Ada: Red", "Max: Blue"] {
    expect crowd.screen() == before
    tab.click(key)
  }

  expect crowd.screen() == before and band_rounds(crowd) == wins_from(7, 11)
  tab.click("Score the round")
  expect band(crowd) == ["Ada and Max", "0 wins", "1 of 4 rounds"]
  expect band_rounds(crowd) == ["Round 1 tails tails red blue Loss"]
}

test "a stopped game stays up past a false start, until the day is cleared" {
  (tab, crowd) = open_both()
  begin(tab, 10)
  play(tab, won.repeat(2))
  stop_game(tab)
  stopped = band(crowd)
  expect stopped == ["Alice and Bob", "2 wins", "2 of 10 rounds", "Stopped early, so no verdict"]
  begin(tab, 4)
  tab.click("Back to setup")
  expect band(crowd) == stopped and band_rounds(crowd) == wins_from(1, 2)
  clear_day(tab)
  expect band(crowd) == waiting and band_rounds(crowd) == []
}

test "a coin or an answer that was never tapped in is shown as missing, in its own place" {
  (tab, crowd) = open_both()
  begin(tab, 10)
  press_and_score(tab, ["Alice: No answer"])
  press_and_score(tab, ["Bob: Heads", "Alice: No answer", "Bob: Blue"])
  tap_in(tab, "T")
  stop_game(tab)
  expect band_rounds(crowd) == [
    "Round 1 missing missing missing missing Loss",
    "Round 2 missing heads missing blue Loss",
    "Round 3 tails missing missing missing Loss",
  ]
}

test "the band goes on once a challenge is full" {
  (tab, crowd) = open_both()
  fix_challenge(tab, 20)
  expect band(crowd) == waiting
  play_game(tab, won.repeat(16))
  play_game(tab, won.repeat(8))
  expect challenge(crowd, 1)[..4] == ["20 of 20 rounds", "Surprising, but not proof", "20", "0"]
  expect band(crowd)
    == ["Alice and Bob", "8 wins", "8 of 8 rounds", "Above three in four, but it could be luck"]
  expect band_rounds(crowd) == wins_from(4, 8)
}

test "a hint is marked only once the game is over" {
  (tab, crowd) = open_both()
  begin(tab, 20)
  play(tab, "TTrr THrr HTrr HHbr ".repeat(4) + "TTrr THrr HTrr")
  expect band(crowd)[1..] == ["19 wins", "19 of 20 rounds"]
  play(tab, "HHbr")
  expect band(crowd)[3..] == ["Surprising, but not proof", "A hint of signaling"]
}

test "a stopped game gets the board's marks, which wait while it's on" {
  (tab, crowd) = open_both()
  begin(tab, 40)
  play(tab, "TTrr HTr- ".repeat(10))
  correct(tab, 20, ["Alice: Blue"], :loss)
  corrected = "Corrected, with 10 wins as first entered"
  expect band(crowd)[3..] == [corrected]
  stop_game(tab)
  expect band(crowd)[3..]
    == ["Stopped early, so no verdict", "A hint of signaling", "The coins look unfair", corrected]
  tab.click("Today")
  expect tab.texts(css(".board td:last-child")) == [band(crowd)[3..].join(" ")]
}
