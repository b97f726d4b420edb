// The small pictures of coins and answers that appear all over the page.
import ../rules/round { Answer, Coin }

pub view CoinFace(coin: Coin) {
  <span class="coin coin-{coin.name}" role="img" aria-label={coin.name}>{coin.letter}</span>
}

pub view CoinPair(left: Coin, right: Coin) {
  <span class="coin-pair"><CoinFace coin={left}/><CoinFace coin={right}/></span>
}

// Red is round and blue is square, for those who can't tell the colors apart.
pub view Lamp(answer: Answer) {
  <span class="lamp lamp-{answer.name}" role="img" aria-label={answer.name}></span>
}
