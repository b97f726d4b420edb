// The crowd's screen.
import json
import test_tabs { BrowserTab, css, open_tab, role }
import ./app
import ./host {
  begin, challenge, correct, fix_challenge, open_crowd, paste, play, play_game, press_keys,
  stop_challenge, tap_in, totals, use_example,
}
import ./rules/day { Day }
import ./rules/game { Names }
import ./rules/round { Answer, Coin, Round, coin_pairs, must_differ }

with test_tabs

test "Today links to the crowd's screen, even before any game" {
  tab = open_tab("/")
  tab.click("Today")
  link = "Open the crowd's screen in a new tab"
  expect tab.attribute(link, "target") == "_blank"
  crowd = open_tab("/{tab.attribute(link, "href") else panic("a link has an address")}")
  expect crowd.texts(css(".projector h3")) == ["0 wins of 0 rounds"]
}

test "with no challenge, it shows the day's totals and no verdict" {
  (tab, crowd) = (open_tab("/"), open_crowd())
  play_game(tab, "TTrr THrr HTrr HHbr ".repeat(5))
  play_game(tab, "TTrr ".repeat(20))
  expect crowd.texts(css("h3")) == ["40 wins of 40 rounds", "Surprising, but not proof"]
  expect crowd.has_text(css(".reason"), "gets no verdict")
  expect not crowd.has_text(css(".challenge"), "proof") and crowd.has_text(css(".band"), "proof")
  begin(tab, 4)
  play(tab, "TTrb")
  expect totals(crowd) == ["40", "1", "97.6%"]
  expect crowd.texts(css(".rates strong")) == ["97.6%", "85.4%", "75%"]
}

test "it follows the scored rounds, gives nothing away before, and takes no keys" {
  tab = open_tab("/")
  use_example(tab)
  fix_challenge(tab, 20)
  begin(tab, 4)
  crowd = open_crowd()
  expect crowd.texts(css(".rates li"))[1] == "Made-up lab example 8,306 of 10,000 won 83.1%"
  before = crowd.screen()
  for key in "w p a k".words() {
    tab.press(key)
    expect crowd.screen() == before
  }

  saved = tab.stored(:unsent, "day")
  press_keys(crowd, "l g q w a s x o p k m g enter")
  crowd.click(css(".challenge"))
  expect crowd.count(css("button, a, input, [tabindex]")) == 0
  expect tab.stored(:unsent, "day") == saved and tab.is_visible("They matched: a win.")
  tab.click("Score the round")
  for _ in 0..2 {
    expect challenge(crowd, 1) == ["1 of 20 rounds", "It will take 19 wins to surprise", "1", "0"]
    expect crowd.count(css(".projector")) == 1
    crowd.reload()
  }
}

test "an open round doesn't show, with no challenge or as the last of one" {
  (tab, crowd) = (open_tab("/"), open_crowd())
  has_challenge = each(false, true)
  if has_challenge { fix_challenge(tab, 20) }
  begin(tab, 20)
  play(tab, "TTrr ".repeat(if has_challenge { 19 } else { 0 }))
  before = crowd.screen()
  for round in ["H", "HHrb", "HHrr", "TT--"] {
    tap_in(tab, round)
    expect crowd.screen() == before
  }

  tab.click("Score the round")
  expect crowd.screen() != before
}

test "it shows the latest challenge as Today does, and how many came before" {
  (tab, crowd) = (open_tab("/"), open_crowd())
  fix_challenge(tab, 20)
  for _ in 0..5 { play_game(tab, "TTrr THrr HTrr HHbr") }
  expect crowd.is_visible("No challenge came before this one")
  expect challenge(crowd, 1)[1..] == [
    "Surprising, but not proof",
    "20",
    "0",
    "There's a hint of signaling: the first players' answers follow the second players' coin.",
  ]

  fix_challenge(tab, 40)
  play_game(tab, "TTrr ".repeat(4))
  expect crowd.is_visible("1 challenge came before this one")
  expect crowd.texts(css(".challenge h2")) == ["Challenge 2"]
    and totals(crowd) == ["4", "0", "100%"]
  stop_challenge(tab)
  tab.click(role(:tab, "Game"))
  correct(tab, 4, ["Bob: Blue"], :loss)
  expect challenge(crowd, 2)[1..]
    == ["Stopped early, so no verdict", "3", "1", "Corrected, with 4 wins as first entered"]
  tab.click("Today")
  expect crowd.texts(css(".challenge")) == tab.texts(css(".challenge"))[..1]
}

// Two names that are the same get a number each, which makes them longer still.
const widest_names = Names.from_typed("W".repeat(20), "W".repeat(20))

// Seven rounds in nine are won. If they're doubtful, Bob's coin is always tails, his silences
// follow Alice's, and the last round is corrected.
fn busy_day(planned: Int?, played: Int, is_doubtful: Bool) -> Day {
  var day = Day()
  if planned is some(length) { _ = day.fix_challenge(length) }
  for round in 0..played {
    (left, right) = if is_doubtful {
      (if round % 9 < 2 { Coin.heads } else { Coin.tails }, Coin.tails)
    } else {
      coin_pairs[round % 4]
    }

    // The colors swap every 20 rounds, so that neither follows the far coin.
    first = if round / 20 % 2 == 0 { Answer.red } else { Answer.blue }
    is_match = (round % 9 < 2) == must_differ(left, right)
    second = if is_match { first } else if first == :red { Answer.blue } else { Answer.red }
    _ = day.begin(widest_names, 500)
    day.make(:tap(:coin(:left, left)))
    day.make(:tap(:coin(:right, right)))
    day.make(:tap(:answer(:left, first)))
    day.make(:tap(:answer(:right, if is_doubtful and left == :heads { :missing } else { second })))
    day.make(:score_round)
  }

  seen = copy day.games[day.games.size - 1]
  if is_doubtful {
    _ = day.correct(day.games.size - 1, seen, seen.entries.size - 1, Round {})
  }

  day
}

fn expect_to_fit(crowd: BrowserTab) {
  for (width, height) in [(1280, 720), (1920, 1080), (1024, 768)] {
    crowd.resize(width, height)
    expect crowd.bounding_box(css("body")).height <= F64(height)
    expect not crowd.overflows_horizontally(css("html, .challenge, .totals, .band, .band *"))
    parts = crowd.bounding_boxes(css("h1, h2, h3, p, li, .meter, .totals"))
    for i, part in parts {
      expect part.y + part.height <= F64(height)
      expect not parts[..i].any(other => other.overlaps(part))
    }

    // It mustn't fit by shrinking, so even the smallest words have a line of some height.
    expect crowd.bounding_boxes(css(".round, .note, .limit"))
      .all(box => box.height >= F64(width) / 60.0)
  }
}

test "whatever it has to say, it fits a projector without scrolling" {
  set_time_limit(120s)
  tab = open_tab("/")
  paste(tab, ["T T", "T H", "H T", "H H"].map(coins => "{coins} r r 250000000").join("\n"))
  crowd = open_crowd()
  days: List<(Int?, Int)> = [(5000, 4999), (5000, 4500), (5000, 5000), (200, 200), (none, 13_000)]
  for (planned, played) in days {
    for is_doubtful in [false, true] {
      crowd.store(:unsent, "day", json.encode(busy_day(planned, played, is_doubtful)))
      expect crowd.count(css(".caution")) == if is_doubtful and planned is not none { 3 } else { 0 }

      // Each game has 500 rounds, and its hints are marked only once it's over.
      marks = if not is_doubtful { 0 } else if played % 500 == 0 { 3 } else { 1 }
      expect crowd.count(css(".band .flagged")) == marks and crowd.count(css(".band li")) == 5
      expect_to_fit(crowd)
    }
  }
}
