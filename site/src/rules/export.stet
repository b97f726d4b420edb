// The day's record, as a file that anyone can check in a spreadsheet.
import csv
import ./day { Day }
import ./round { Round }

const headings: List<Text> = [
  "game", "first player", "second player", "planned rounds", "round",
  "first coin", "second coin", "first answer", "second answer", "result", "as first entered",
  "challenge",
]

// There's a row for each round that was started, including one that's still open.
pub fn as_csv(day: Day) -> Text {
  var out = csv.Writer.for_people(',')
  out.write_row(headings)
  var place = 0
  for number, game in day.games {
    about: List<Text> = ["{number + 1}", game.names.left, game.names.right, "{game.planned}"]
    for index, entry in game.entries {
      original = entry.original.map(round => cells(round).join(" ")) else ""
      result = if entry.round.is_won() { "win" } else { "loss" }
      out.write_row(
        copy about + ["{index + 1}"] + cells(entry.round) + [result, original, holder(day, place)]
      )
      place += 1
    }

    if game.open is some(round) {
      out.write_row(
        about + ["{game.started()}"] + cells(round) + ["in progress", "", holder(day, place)]
      )
    }
  }

  // Excel needs this mark to read names with accents.
  "\u{feff}{out.take_text()}"
}

fn holder(day: Day, place: Int) -> Text { day.holder(place).map(number => "{number}") else "" }

fn cells(round: Round) -> List<Text> {
  [
    round.left.coin?.name else "missing",
    round.right.coin?.name else "missing",
    round.left.answer?.name else "missing",
    round.right.answer?.name else "missing",
  ]
}
