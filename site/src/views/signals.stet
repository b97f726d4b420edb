// The card that looks for signaling, and for coins that aren't fair.
import ../rules/checks { Comparison }
import ../rules/game { Names }
import ../rules/round { Coin }
import ../rules/tally { Tally }
import ../words
import ./hints
import ./tokens { CoinFace, SilenceBar, SplitBar }

// A tally is whole if it has all the rounds that were fixed beforehand.
pub view SignalsCard(tally: Tally, names: Names, is_whole: Bool) {
  live signaling = checks.signaling(tally)
  live rare = checks.rare_pair(tally)

  <section class="panel signals">
    <h2>"Any signaling?"</h2>
    <p class="lead" class.flagged={@signaling is :hint(_)}>
      match @signaling {
        :too_few => "Too few rounds to tell. A signal would make answers follow the far coin."
        :no_hint => "No hint that anyone's answers follow the far coin, though a signal can be hidden."
        :hint(hint) => "{describe(hint, names)}"
      }
    </p>
    <div class="comparisons">
      <span></span>
      for coin in Coin.all { <small>"Far coin {coin.name}"</small> }
      for compared in checks.comparisons(tally)
          key (compared.subject, compared.seat, compared.own) {
        <div class="comparison" class.hint={compared.is_hint()}>
          <span class="who">
            <CoinFace coin={compared.own}/>
            <span>{names.at(compared.seat)}</span>
          </span>
          for far, share in [compared.partner_heads, compared.partner_tails] key far {
            match compared.subject {
              :colors => <SplitBar reds={share}/>
              :silences => <SilenceBar silences={share}/>
            }
          }
        </div>
      }
    </div>
    if @rare is some(rare) {
      <p class="coins flagged">
        "The coins look unfair: {words.coins(rare.left, rare.right)} came up in "
        "{words.out_of(rare.share)} rounds. Fair coins leave a pair that rare "
        "{words.odds_or_less(rare.by_luck)}. The limit only holds for fair coins."
      </p>
    } else {
      <p class="coins note">"No pair of coins has come up suspiciously seldom."</p>
    }
    if not is_whole and (@signaling is :hint(_) or @rare is not none) {
      <p class="note">
        "That's a running figure. Checked after every round, honest players look suspicious more "
        "often than it says."
      </p>
    }
  </section>
}

fn describe(hint: Comparison, names: Names) -> Text {
  "A hint: on {hint.own.name}, {hints.what_follows(hint, :pair(names))}. "
    + "Luck makes a gap like it {words.odds_or_less(hint.by_luck)}."
}
