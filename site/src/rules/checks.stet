// The three-in-four limit assumes that no message passes and that the coins are fair. These checks
// look for signs that either is false. Each multiplies its chances by the number of places that it
// looks in, so honest players with steady habits end at most one game in twenty with it set off.
import ./chance { Share }
import ./round { Coin, Seat, coin_pairs }
import ./tally { Tally, counted }
import ./verdict { one_in_twenty }

fn allowing_for(looks: Int, by_luck: F64) -> F64 { min(1.0, F64(looks) * by_luck) }

// What might follow the far coin.
pub table Subject | noun: Str {
  colors          | "answers"
  silences        | "silences"
}

// One player's reds or silences on one face of their own coin, split by the coin that they can't
// see.
pub data Comparison {
  subject: Subject,
  seat: Seat,
  own: Coin,
  partner_heads: Share,
  partner_tails: Share,
  by_luck: F64,
}

pub fn Comparison.is_hint(self) -> Bool { @by_luck <= one_in_twenty }

// This ranks hints, which `by_luck` can't. With thousands of trials, the chances of two strong ones
// both round to zero, and only their logarithms tell them apart. It doesn't allow for the number of
// looks, since that's the same for all of them.
fn Comparison.strength(self) -> F64 { -chance.ln_of_gap(@partner_heads, @partner_tails) }

const faces: List<(Seat, Coin)> = [
  (:left, :heads), (:left, :tails), (:right, :heads), (:right, :tails),
]

// Colors are always compared, and silences only where there's one in a round that has both coins.
spec fn is_compared(tally: Tally, subject: Subject, seat: Seat, own: Coin) -> Bool {
  subject == :colors
    or any partner: Coin { counted(tally, :said(seat, own, partner, :missing)) > 0 }
}

spec fn looks(tally: Tally) -> Int {
  4 + faces.count(((seat, own)) => is_compared(tally, :silences, seat, own))
}

// A comparison has the right player's rounds under the right coins, and allows for every look.
spec fn is_drawn_from(tally: Tally, compared: Comparison) -> Bool {
  (seat, own) = (compared.seat, compared.own)
  (heads, tails) = match compared.subject {
    :colors =>
      (tally.share_red(seat, own, partner: :heads), tally.share_red(seat, own, partner: :tails))
    :silences =>
      (tally.share_silent_on(seat, own, :heads), tally.share_silent_on(seat, own, :tails))
  }

  compared.partner_heads == heads
    and compared.partner_tails == tails
    and identical(compared.by_luck, min(1.0, F64(looks(tally)) * chance.of_gap(heads, tails)))
}

pub fn comparisons(tally: Tally) -> List<Comparison> {
  claim result.size == looks(tally) and 4 <= result.size <= 8
  claim every compared in result { is_drawn_from(tally, compared) }
  claim every compared in result {
    is_compared(tally, compared.subject, compared.seat, compared.own)
  }

  claim every place: (Subject, Seat, Coin) {
    if is_compared(tally, place.0, place.1, place.2) {
      result.any(compared => (compared.subject, compared.seat, compared.own) == place)
    }
  }

  silent_faces = faces.filter(
    ((seat, own)) => Coin.all.any(far => tally.share_silent_on(seat, own, far).hits > 0)
  )
  made = faces.size + silent_faces.size
  faces.map(((seat, own)) => compare(tally, :colors, seat, own, made))
    + silent_faces.map(((seat, own)) => compare(tally, :silences, seat, own, made))
}

fn compare(tally: Tally, subject: Subject, seat: Seat, own: Coin, made: Int) -> Comparison {
  claim (result.subject, result.seat, result.own) == (subject, seat, own)

  partner_heads = share(tally, subject, seat, own, :heads)
  partner_tails = share(tally, subject, seat, own, :tails)
  by_luck = allowing_for(made, chance.of_gap(partner_heads, partner_tails))
  Comparison { subject, seat, own, partner_heads, partner_tails, by_luck }
}

fn share(tally: Tally, subject: Subject, seat: Seat, own: Coin, partner: Coin) -> Share {
  match subject {
    :colors => tally.share_red(seat, own, partner)
    :silences => tally.share_silent_on(seat, own, partner)
  }
}

pub type Signaling = too_few | no_hint | hint(Comparison)

// A perfect split of four answers against four isn't a hint, so the check needs this many on each
// side of every comparison of colors before finding nothing means anything.
const fewest_answers = 5

pub fn signaling(tally: Tally) -> Signaling {
  // Nobody is suspected except on their own rounds, and at odds of 1 in 20 or longer.
  claim if result is :hint(found) { is_drawn_from(tally, found) and found.by_luck <= 0.05 }

  // Nobody is named while there's a stronger hint of the same kind, whether colors or silences.
  claim if result is :hint(found) {
    every it in comparisons(tally) {
      not (it.is_hint() and it.subject == found.subject and it.strength() > found.strength())
    }
  }

  // Nobody is cleared while a comparison points at them, or before there's enough to go on.
  claim if result is not :hint(_) {
    every it in comparisons(tally) { not (it.by_luck <= 0.05) }
  }

  claim if result is not :hint(_) {
    (result is :no_hint) == every it in comparisons(tally) {
      if it.subject == :colors { it.partner_heads.tries >= 5 and it.partner_tails.tries >= 5 }
    }
  }

  compared = comparisons(tally)
  colors = compared.filter(it => it.is_hint() and it.subject == :colors)
  silences = compared.filter(it => it.is_hint() and it.subject == :silences)

  // A color wins a tie. Equal chances can be computed a hair apart, and further with more rounds,
  // so a silence has to be stronger by more than that.
  rounding = 1e-13 * F64(tally.rounds())
  if silences.max_by(it => it.strength()) is some(silence)
      and colors.all(color => silence.strength() > color.strength() + rounding) {
    return :hint(silence)
  }

  if colors.max_by(it => it.strength()) is some(color) { return :hint(color) }

  has_enough = compared.all(it => {
    it.subject != :colors or min(it.partner_heads.tries, it.partner_tails.tries) >= fewest_answers
  })

  if has_enough { :no_hint } else { :too_few }
}

// A pair of coins that came up too seldom. Players who could avoid one pair could win every round.
pub data RarePair { left: Coin, right: Coin, share: Share, by_luck: F64 }

spec fn is_rarest(tally: Tally, left: Coin, right: Coin) -> Bool {
  every pair: (Coin, Coin) {
    counted(tally, :landed(left, right)) <= counted(tally, :landed(pair.0, pair.1))
  }
}

spec fn chance_of_so_few(tally: Tally, left: Coin, right: Coin) -> F64 {
  flips = tally.count(round => round.left.coin is not none and round.right.coin is not none)
  min(1.0, 4.0 * chance.at_most(tally.share_won_on(left, right).tries, flips, 0.25))
}

pub fn rare_pair(tally: Tally) -> RarePair? {
  claim if result is some(rare) {
    rare.share.hits == counted(tally, :landed(rare.left, rare.right))
      and is_rarest(tally, rare.left, rare.right)
  }

  // The coins are called unfair just when the rarest pair's chance is at most 1 in 20.
  claim if result is some(rare) { not (chance_of_so_few(tally, rare.left, rare.right) > 0.05) }
  claim if result is none {
    coin_pairs.any(((a, b)) => is_rarest(tally, a, b) and chance_of_so_few(tally, a, b) > 0.05)
  }

  flips = tally.count(round => round.left.coin is not none and round.right.coin is not none)
  (left, right) = try coin_pairs.min_by(((a, b)) => tally.share_won_on(a, b).tries)
  seen = tally.share_won_on(left, right).tries
  by_luck = allowing_for(coin_pairs.size, chance.at_most(seen, flips, 0.25))
  prove is_rarest(tally, left, right)
  prove identical(by_luck, chance_of_so_few(tally, left, right))
  if by_luck > one_in_twenty { return none }
  RarePair { left, right, share: Share { hits: seen, tries: flips }, by_luck }
}
