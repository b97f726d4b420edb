// The three-in-four limit assumes that no message passes and that the coins are fair. These checks
// look for signs that either is false. Each looks in four places, so it multiplies its chances by
// four, and honest players with steady habits end at most one game in twenty with it set off.
import ./chance { Share }
import ./round { Coin, Seat, coin_pairs }
import ./tally { Tally, counted }
import ./verdict { one_in_twenty }

fn allowing_for_four_looks(by_luck: F64) -> F64 { min(1.0, 4.0 * by_luck) }

// One player's reds on one face of their own coin, split by the coin that they can't see.
pub data Comparison {
  seat: Seat,
  own: Coin,
  partner_heads: Share,
  partner_tails: Share,
  by_luck: F64,
}

pub fn Comparison.is_hint(self) -> Bool { @by_luck <= one_in_twenty }

// A comparison has the right player's answers under the right coins, and allows for four looks.
spec fn is_drawn_from(tally: Tally, compared: Comparison) -> Bool {
  heads = tally.share_red(compared.seat, compared.own, partner: :heads)
  tails = tally.share_red(compared.seat, compared.own, partner: :tails)
  compared.partner_heads == heads
    and compared.partner_tails == tails
    and identical(compared.by_luck, min(1.0, 4.0 * chance.of_gap(heads, tails)))
}

pub fn comparisons(tally: Tally) -> List<Comparison> {
  claim result.size == 4 and every compared in result { is_drawn_from(tally, compared) }
  claim every place: (Seat, Coin) {
    result.any(compared => (compared.seat, compared.own) == place)
  }

  Seat.all.flat_map(seat => Coin.all.map(own => compare(tally, seat, own)))
}

fn compare(tally: Tally, seat: Seat, own: Coin) -> Comparison {
  partner_heads = tally.share_red(seat, own, partner: :heads)
  partner_tails = tally.share_red(seat, own, partner: :tails)
  by_luck = allowing_for_four_looks(chance.of_gap(partner_heads, partner_tails))
  Comparison { seat, own, partner_heads, partner_tails, by_luck }
}

pub type Signaling = too_few | no_hint | hint(Comparison)

// A perfect split of four answers against four isn't a hint, so the check needs this many on each
// side of every comparison before its silence means anything.
const fewest_answers = 5

pub fn signaling(tally: Tally) -> Signaling {
  // Nobody is suspected except on their own answers, and at odds of 1 in 20 or longer.
  claim if result is :hint(found) { is_drawn_from(tally, found) and found.by_luck <= 0.05 }

  // Nobody is cleared while a comparison points at them, or before there's enough to go on.
  claim if result is not :hint(_) {
    every it in comparisons(tally) { not (it.by_luck <= 0.05) }
  }

  claim if result is not :hint(_) {
    (result is :no_hint) == every it in comparisons(tally) {
      it.partner_heads.tries >= 5 and it.partner_tails.tries >= 5
    }
  }

  compared = comparisons(tally)
  if compared.min_by(it => it.by_luck) is some(strongest) and strongest.is_hint() {
    return :hint(strongest)
  }

  has_enough =
    compared.all(it => min(it.partner_heads.tries, it.partner_tails.tries) >= fewest_answers)
  if has_enough { :no_hint } else { :too_few }
}

// A pair of coins that came up too seldom. Players who could avoid one pair could win every round.
pub data RarePair { left: Coin, right: Coin, share: Share, by_luck: F64 }

spec fn is_rarest(tally: Tally, left: Coin, right: Coin) -> Bool {
  every pair: (Coin, Coin) {
    counted(tally, :landed(left, right)) <= counted(tally, :landed(pair.0, pair.1))
  }
}

spec fn chance_of_so_few(tally: Tally, left: Coin, right: Coin) -> F64 {
  flips = tally.count(round => round.left.coin is not none and round.right.coin is not none)
  min(1.0, 4.0 * chance.at_most(tally.share_won_on(left, right).tries, flips, 0.25))
}

pub fn rare_pair(tally: Tally) -> RarePair? {
  claim if result is some(rare) {
    rare.share.hits == counted(tally, :landed(rare.left, rare.right))
      and is_rarest(tally, rare.left, rare.right)
  }

  // The coins are called unfair just when the rarest pair's chance is at most 1 in 20.
  claim if result is some(rare) { not (chance_of_so_few(tally, rare.left, rare.right) > 0.05) }
  claim if result is none {
    coin_pairs.any(((a, b)) => is_rarest(tally, a, b) and chance_of_so_few(tally, a, b) > 0.05)
  }

  flips = tally.count(round => round.left.coin is not none and round.right.coin is not none)
  (left, right) = try coin_pairs.min_by(((a, b)) => tally.share_won_on(a, b).tries)
  seen = tally.share_won_on(left, right).tries
  by_luck = allowing_for_four_looks(chance.at_most(seen, flips, 0.25))
  prove is_rarest(tally, left, right)
  prove identical(by_luck, chance_of_so_few(tally, left, right))
  if by_luck > one_in_twenty { return none }
  RarePair { left, right, share: Share { hits: seen, tries: flips }, by_luck }
}
