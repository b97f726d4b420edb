// Plays a random day on the page, from two tabs in turn, and keeps the same day on paper. The paper
// follows README.md and calls none of the page's code. Rounds are written as in host.tests.
import random { Rng }
import test_tabs { BrowserTab, css, open_tab }
import ./app
import ./host { begin, correct, download, keys_for, open_crowd, play, stop_game, tap_in, totals }

with test_tabs

data Sheet {
  planned: Int,
  rounds: List<Text> = [],
  first_entered: List<Text> = [],
  is_stopped: Bool = false,
}

fn Sheet.is_over(self) -> Bool { @is_stopped or @rounds.size == @planned }

fn Sheet.wins(self) -> Int { @rounds.count(round => is_win(round)) }

fn is_win(round: Str) -> Bool {
  if round.size < 4 or round.has('-') { return false }
  if round.starts_with("HH") { round[2] != round[3] } else { round[2] == round[3] }
}

// In four or five rounds, no score is a surprise.
fn Sheet.verdict(self) -> Text {
  if not @is_over() { return "Still playing" }
  if @is_stopped { return "Stopped early, so no verdict" }
  if @wins() < 4 {
    "Within the ordinary limit"
  } else {
    "Above three in four, but it could be luck"
  }
}

// The last cell of the game's line on the board.
fn Sheet.remarks(self) -> Text {
  if @rounds == @first_entered { return @verdict() }
  wins = @first_entered.count(round => is_win(round))
  "{@verdict()} Corrected, with {wins.with_noun("win")} as first entered"
}

// What the band says of the game, and then the number and the result of each round on show.
fn Sheet.band(self) -> Text {
  var said = "{@wins().with_noun("win")} {@rounds.size} of {@planned} rounds"
  said.add(" {@remarks()}".replace(" Still playing", ""))
  for index, round in @rounds {
    said.add(" Round {index + 1} {if is_win(round) { "Win" } else { "Loss" }}")
  }

  said
}

fn any_round(edit rng: Rng) -> Text {
  coins = ["TT", "TH", "HT", "HH"][rng.below(4)]
  "{coins}{["rr", "bb", "rr", "bb", "rb", "br", "r-", "--"][rng.below(8)]}"
}

fn take_turn(tab: BrowserTab, edit sheet: Sheet, edit rng: Rng) {
  round = any_round(edit rng)
  match rng.below(10) {
    0 => {
      part = round.first_bytes(1 + rng.below(4))
      tap_in(tab, part)
      if rng.chance(0.5) { tab.reload() }
      stop_game(tab)
      sheet.rounds.push(part)
      sheet.first_entered.push(part)
      sheet.is_stopped = sheet.rounds.size < sheet.planned
    }
    1 | 2 if not sheet.rounds.is_empty() => {
      correct(tab, sheet.rounds.size, keys_for(round), if is_win(round) { :win } else { :loss })
      sheet.rounds[sheet.rounds.size - 1] = round
    }
    3 => tab.reload()
    else => {
      play(tab, round)
      sheet.rounds.push(round)
      sheet.first_entered.push(round)
    }
  }
}

test "the scoreboard, the band and the day's board agree with a day that's kept on paper" {
  set_time_limit(120s)
  var rng = random.new(each(1, 2, 3)), day = List<Sheet>()
  tabs = [open_tab("/"), open_tab("/")]
  crowd = open_crowd()
  for _ in 0..6 {
    var sheet = Sheet { planned: 4 + rng.below(2) }
    begin(tabs[rng.below(2)], sheet.planned)
    while not sheet.is_over() {
      take_turn(tabs[rng.below(2)], edit sheet, edit rng)
      for tab in tabs {
        expect totals(tab)[..2] == ["{sheet.wins()}", "{sheet.rounds.size - sheet.wins()}"]
        expect tab.texts(css(".outcome h2")) == if sheet.is_over() { [sheet.verdict()] } else { [] }
      }

      on_show = (day + [sheet]).last_where(it => not it.rounds.is_empty())
      expect crowd.texts(css(".band :is(.waiting, .score > *, h3, .flagged, .round, li strong)"))
          .join(" ")
        == if on_show is some(it) { it.band() } else { "Waiting for the first pair" }
    }

    day.push(sheet)
  }

  tab = open_tab("/")
  tab.click("Today")
  (rounds, wins) = (day.sum(sheet => sheet.rounds.size), day.sum(sheet => sheet.wins()))
  expect tab.texts(css(".overview dd")) == ["{rounds}", "{wins}", "{rounds - wins}"]
  expect tab.texts(css(".board td:last-child")) == day.reversed().map(sheet => sheet.remarks())
  results = download(tab)[1..].map(row => row.contains(",win,"))
  expect results == day.flat_map(sheet => sheet.rounds.map(round => is_win(round)))
}
