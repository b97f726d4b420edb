// The card that lists a game's rounds, with the latest first.
import fields
import extra/data_table { Query }
import ../rules/game { Entry, Game }
import ../rules/round { Side }
import ./tokens { CoinFace, Lamp }

data Line { number: Int, result: Text }
Line is fields.Fields

pub view LogCard(game: Game) {
  var query = Query { page_size: 5 }
  live lines = List
    .filled_by(game.entries.size, i => Line { number: i + 1, result: result(game.entries[i]) })
    .reversed()
  live columns = [
    data_table.column("number", "Round", sortable: false),
    data_table.column("left", game.names.left, sortable: false, has_data: false),
    data_table.column("right", game.names.right, sortable: false, has_data: false),
    data_table.column("result", "Result", sortable: false),
  ]
  live table =
    data_table.table(@lines, line => "{line.number}", @columns, @query, on.query: @query = value)

  <section class="panel log">
    <h2>"Every round"</h2>
    <data_table.Table
      table={@table}
      label="Rounds"
      empty="No rounds have been scored yet."
      cards={false}
    >
      view cell(line, field) {
        entry = game.entries.get(line.number - 1) else return
        match field {
          "left" => <Played side={entry.round.left}/>
          "right" => <Played side={entry.round.right}/>
          "result" => <span class="result" class.won={entry.round.is_won()}>{line.result}</span>
          else => "{line.number}"
        }
      }
    </data_table.Table>
    if not game.entries.is_empty() { <data_table.Footer table={@table}/> }
  </section>
}

view Played(side: Side) {
  <span class="played">
    if side.coin is some(coin) { <CoinFace coin={coin}/> }
    <Lamp answer={side.answer else :missing}/>
  </span>
}

fn result(entry: Entry) -> Text {
  outcome = if entry.round.is_won() {
    "Win"
  } else if entry.round.is_complete() {
    "Loss"
  } else {
    "Loss, incomplete"
  }

  if entry.original is none { outcome } else { "{outcome} (corrected)" }
}
