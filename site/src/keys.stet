// The host's keyboard, which is laid out as the pads are: a hand for each player.
import widgets/shortcuts { Command, Keys }
import ./desk
import ./nav
import ./rules/day { Move }
import ./rules/round { Answer, Coin, Seat, Tap }

// This isn't Enter, which has to go on pressing whichever button has the focus.
pub const score_key: Keys = "g"

pub table key_for(tap: Tap) -> Keys {
  :coin(:left, :heads)      => "q"
  :coin(:left, :tails)      => "w"
  :answer(:left, :red)      => "a"
  :answer(:left, :blue)     => "s"
  :answer(:left, :missing)  => "x"
  :coin(:right, :heads)     => "o"
  :coin(:right, :tails)     => "p"
  :answer(:right, :red)     => "k"
  :answer(:right, :blue)    => "l"
  :answer(:right, :missing) => "m"
}

var listener = shortcuts.Listener()

// The keys only work while their buttons would, so that a stray one can't start a round unseen.
fn commands() -> List<Command<Move>> {
  if nav.screen != :game or not desk.is_playing { return [] }
  taps = Seat.all.flat_map(seat => {
    Coin.all.map(coin => Tap.coin(seat, coin)) + Answer.all.map(answer => Tap.answer(seat, answer))
  })

  var found = taps.map(tap => Command { id: Move.tap(tap), label: "Tap in", keys: key_for(tap) })
  if desk.current?.open is some(round) and round.is_ready() {
    found.push(Command { id: Move.score_round, label: "Score the round", keys: score_key })
  }

  found
}

pub fn press(key: KeyEvent) {
  if @listener.press(key, commands()) is some(move) { desk.make(move) }
}
