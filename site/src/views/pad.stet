// The buttons with which the host taps in one player's coin and answer.
import widgets/shortcuts { KeyCaps, Keys }
import ../keys
import ../rules/round { Answer, Coin, Seat, Side, Tap }
import ./tokens { CoinFace, Lamp }

pub view Pad(name: Str, seat: Seat, side: Side, shows_keys: Bool = false, on.tap: Tap) {
  <div class="pad pad-{seat.name}" role="group" aria-label={name}>
    <h3>{name}</h3>
    for coin in Coin.all {
      <button
        type="button"
        class="plain key key-coin"
        aria-label="{name}: {coin.label}"
        aria-pressed={side.coin == some(coin)}
        on.click={on.tap(:coin(seat, coin))}
      >
        <CoinFace coin={coin}/>
        <span>{coin.label}</span>
        if shows_keys { <KeyHint shortcut={keys.key_for(:coin(seat, coin))}/> }
      </button>
    }
    for answer in Answer.all {
      <button
        type="button"
        class="plain key key-{answer.name}"
        aria-label="{name}: {answer.label}"
        aria-pressed={side.answer == some(answer)}
        on.click={on.tap(:answer(seat, answer))}
      >
        if answer != :missing { <Lamp answer={answer}/> }
        <span>{answer.label}</span>
        if shows_keys { <KeyHint shortcut={keys.key_for(:answer(seat, answer))}/> }
      </button>
    }
  </div>
}

// A key in the corner of its button, on devices that are likely to have a keyboard.
pub view KeyHint(shortcut: Keys) {
  <div class="key-hint" aria-hidden="true"><KeyCaps keys={shortcut}/></div>
}
