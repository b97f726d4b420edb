// The buttons with which the host taps in one player's coin and answer.
import ../rules/round { Answer, Coin, Seat, Side, Tap }
import ./tokens { CoinFace, Lamp }

pub view Pad(name: Str, seat: Seat, side: Side, on.tap: Tap) {
  <div class="pad pad-{seat.name}" role="group" aria-label={name}>
    <h3>{name}</h3>
    for coin in Coin.all {
      <button
        type="button"
        class="plain key key-coin"
        aria-label="{name}: {coin.label}"
        aria-pressed={side.coin == some(coin)}
        on.click={on.tap(:coin(seat, coin))}
      >
        <CoinFace coin={coin}/>
        <span>{coin.label}</span>
      </button>
    }
    for answer in Answer.all {
      <button
        type="button"
        class="plain key key-{answer.name}"
        aria-label="{name}: {answer.label}"
        aria-pressed={side.answer == some(answer)}
        on.click={on.tap(:answer(seat, answer))}
      >
        if answer != :missing { <Lamp answer={answer}/> }
        <span>{answer.label}</span>
      </button>
    }
  </div>
}
