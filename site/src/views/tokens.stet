// The small pictures of coins and answers that appear all over the page.
import ../rules/chance { Share }
import ../rules/round { Answer, Coin }
import ../words

pub view CoinFace(coin: Coin) {
  <span class="coin coin-{coin.name}" role="img" aria-label={coin.name}>{coin.letter}</span>
}

pub view MissingCoin() {
  <span class="coin coin-missing" role="img" aria-label="missing"></span>
}

pub view CoinPair(left: Coin, right: Coin) {
  <span class="coin-pair"><CoinFace coin={left}/><CoinFace coin={right}/></span>
}

// Red is round and blue is square, for those who can't tell the colors apart.
pub view Lamp(answer: Answer) {
  <span class="lamp lamp-{answer.name}" role="img" aria-label={answer.name}></span>
}

// A bar that's divided between a player's red answers and their blue ones.
pub view SplitBar(reds: Share) {
  live blues = reds.tries - reds.hits

  <div class="split-bar">
    <div class="bar" aria-hidden="true">
      if reds.rate() is some(rate) {
        <span class="reds" style.width="{rate * 100.0}%"></span>
        <span class="blues"></span>
      }
    </div>
    <small>"{reds.hits.with_commas()} red, {@blues.with_commas()} blue"</small>
  </div>
}

// A bar that's filled as far as a player was silent.
pub view SilenceBar(silences: Share) {
  <div class="split-bar">
    <div class="bar" aria-hidden="true">
      if silences.rate() is some(rate) {
        <span class="silences" style.width="{rate * 100.0}%"></span>
      }
    </div>
    <small>"{words.out_of(silences)} silent"</small>
  </div>
}
