// The band along the bottom of the crowd's screen, which follows the latest pair.
import ../rules/chance { Share }
import ../rules/game { Game }
import ../rules/round { Round }
import ../rules/verdict { verdict }
import ../words
import ./headlines
import ./hints
import ./tokens { CoinFace, Lamp, MissingCoin }

const rounds_on_show = 5

pub view Band(pair: Game?) {
  <section class="stage dark band" aria-label="The latest pair">
    if pair is some(game) {
      <Summary game={game}/>
      <div class="marks">
        for mark in hints.marks(game) { <p class="flagged">{mark}</p> }
      </div>
      <ol aria-label="Their latest rounds">
        for index in max(0, game.entries.size - rounds_on_show)..game.entries.size {
          <Tile number={index + 1} round={game.entries[index].round}/>
        }
      </ol>
    } else {
      <p class="waiting">"Waiting for the first pair"</p>
    }
  </section>
}

view Summary(game: Game) {
  live played = Share { hits: game.entries.size, tries: game.planned }

  <div class="summary">
    <h2>{game.names.both()}</h2>
    <p class="score">
      <strong>{game.score().wins.with_noun("win")}</strong>
      <span>"{words.out_of(@played)} rounds"</span>
    </p>
    if headlines.of_game(game) is some(headline) {
      <h3 data-finding={verdict(game)?.name}>{headline}</h3>
    }
  </div>
}

// Each answer is under its player's coin.
view Tile(number: Int, round: Round) {
  <li class.won={round.is_won()}>
    <span class="round">"Round {number}"</span>
    for seat, side in [round.left, round.right] key seat {
      if side.coin is some(coin) { <CoinFace coin={coin}/> } else { <MissingCoin/> }
    }
    <Lamp answer={round.left.answer else :missing}/>
    <Lamp answer={round.right.answer else :missing}/>
    <strong>
      if round.is_won() { "Win" } else { "Loss" }
    </strong>
  </li>
}
