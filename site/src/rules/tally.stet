// How often each kind of round came up. A visitors' game and a laboratory's run are both reduced to
// this, so that the same code judges them.
import json { Json }
import ./chance { Share }
import ./game { Entry, Score }
import ./round { Answer, Coin, Round, Seat, Side }

data Batch { round: Round, count: Size }

pub type Tally { batches: List<Batch> = [] }

pub Tally is Json

pub fn Tally.new() -> Tally { Tally {} }

// The claims count with these, since a spec function's sums can't overflow.
pub spec fn all_rounds(tally: Tally) -> Int { tally.batches.sum(batch => Int(batch.count)) }

pub spec fn all_wins(tally: Tally) -> Int {
  tally.batches.sum(batch => if batch.round.is_won() { Int(batch.count) } else { 0 })
}

// The kinds of round that the strategy and signaling cards count.
pub spec type Kind =
  | landed(left: Coin, right: Coin)
  | won_on(left: Coin, right: Coin)
  | said(seat: Seat, own: Coin, partner: Coin?, answer: Answer)
  | silent(seat: Seat)

spec fn is_of_kind(round: Round, kind: Kind) -> Bool {
  coins = (round.left.coin, round.right.coin)
  match kind {
    :landed(left, right) => coins == (some(left), some(right))
    :won_on(left, right) => coins == (some(left), some(right)) and round.is_won()
    :said(:left, own, partner, answer) =>
      round.left == Side { coin: own, answer } and (partner is none or round.right.coin == partner)
    :said(:right, own, partner, answer) =>
      round.right == Side { coin: own, answer } and (partner is none or round.left.coin == partner)
    :silent(:left) => round.left.answer == some(:missing)
    :silent(:right) => round.right.answer == some(:missing)
  }
}

pub spec fn counted(tally: Tally, kind: Kind) -> Int {
  tally.batches.sum(batch => if is_of_kind(batch.round, kind) { Int(batch.count) } else { 0 })
}

pub fn Tally.rounds(self) -> Int {
  claim result == all_rounds(self)

  @count(_ => true)
}

pub fn Tally.wins(self) -> Int {
  claim result == all_wins(self)

  @count(round => round.is_won())
}

pub fn Tally.add(edit self, round: Round, count: Size) {
  claim all_rounds(self) == all_rounds(old self) + count
  claim all_wins(self) == all_wins(old self) + (if round.is_won() { count } else { 0 })
  claim every kind: Kind {
    counted(self, kind)
      == counted(old self, kind) + (if is_of_kind(round, kind) { count } else { 0 })
  }

  if @batches.find_where(batch => batch.round == round) is some(index) {
    @batches[index].count += count
  } else {
    @batches.push(Batch { round, count })
  }
}

pub fn Tally.of(entries: [Entry]) -> Tally {
  claim all_rounds(result) == entries.size and all_wins(result) == Score.of(entries).wins
  claim every kind: Kind {
    counted(result, kind) == entries.count(entry => is_of_kind(entry.round, kind))
  }

  var tally = Tally()
  for done, entry in entries {
    invariant every kind: Kind {
      counted(tally, kind) == entries[..done].count(earlier => is_of_kind(earlier.round, kind))
    }

    tally.add(entry.round, 1)
  }

  tally
}

pub fn Tally.count(self, matches: fn(Round) -> Bool) -> Int {
  @batches.sum(batch => if matches(batch.round) { Int(batch.count) } else { 0 })
}

// Unlike ==, this ignores the order in which the rounds came.
pub fn Tally.has_same_counts(self, other: Tally) -> Bool {
  @rounds() == other.rounds()
    and @batches.all(batch => other.count(round => round == batch.round) == batch.count)
}

pub fn Tally.share_won(self) -> Share {
  claim result.hits == all_wins(self) and result.tries == all_rounds(self)
  claim 0 <= result.hits <= result.tries

  Share { hits: @wins(), tries: @rounds() }
}

// The wins among the rounds in which the coins landed this way.
pub fn Tally.share_won_on(self, left: Coin, right: Coin) -> Share {
  claim result.hits == counted(self, :won_on(left, right))
  claim result.tries == counted(self, :landed(left, right))
  claim 0 <= result.hits <= result.tries

  Share {
    hits: @count(round => round.has_coins(left, right) and round.is_won()),
    tries: @count(round => round.has_coins(left, right)),
  }
}

// The reds among one player's answers on one face of their coin. With `partner`, it's only for the
// rounds in which the other player's coin showed that.
pub fn Tally.share_red(self, seat: Seat, own: Coin, partner: Coin? = none) -> Share {
  claim result.hits == counted(self, :said(seat, own, partner, :red))

  // The cards draw whatever isn't red as blue, so a missing answer has to be left out.
  claim result.tries - result.hits == counted(self, :said(seat, own, partner, :blue))
  claim 0 <= result.hits <= result.tries

  reds = @answers(seat, own, partner, :red)
  Share { hits: reds, tries: reds + @answers(seat, own, partner, :blue) }
}

// One player's silences, out of all the rounds. An answer that was never tapped in isn't one.
pub fn Tally.share_silent(self, seat: Seat) -> Share {
  claim result.hits == counted(self, :silent(seat)) and result.tries == all_rounds(self)

  Share { hits: @count(round => round.side(seat).answer == some(:missing)), tries: @rounds() }
}

// One player's silences under these coins, out of their colors and silences.
pub fn Tally.share_silent_on(self, seat: Seat, own: Coin, partner: Coin) -> Share {
  claim result.hits == counted(self, :said(seat, own, partner, :missing))
  claim result.tries - result.hits
    == counted(self, :said(seat, own, partner, :red))
      + counted(self, :said(seat, own, partner, :blue))
  claim 0 <= result.hits <= result.tries

  silences = @answers(seat, own, partner, :missing)
  Share { hits: silences, tries: silences + @share_red(seat, own, partner).tries }
}

fn Tally.answers(self, seat: Seat, own: Coin, partner: Coin?, answer: Answer) -> Int {
  @count(round => {
    side = round.side(seat)
    side.coin == some(own)
      and side.answer == some(answer)
      and (partner is none or round.side(seat.other()).coin == partner)
  })
}

test "shares leave out just the rounds that say nothing about them" {
  var tally = Tally()
  tally.add(Round.of(:heads, :tails, :red, :red), 5)
  tally.add(Round.of(:heads, :heads, :blue, :missing), 3)
  tally.add(Round.of(:heads, :tails, :red, :red), 2)
  tally.add(Round {}, 1)
  expect tally.share_won() == Share { hits: 7, tries: 11 }
  expect tally.share_won_on(:heads, :heads) == Share { hits: 0, tries: 3 }
  expect tally.share_won_on(:tails, :heads) == Share { hits: 0, tries: 0 }
  expect tally.share_red(:left, :heads) == Share { hits: 7, tries: 10 }
  expect tally.share_red(:left, :heads, partner: :heads) == Share { hits: 0, tries: 3 }
  expect tally.share_red(:right, :heads) == Share { hits: 0, tries: 0 }
}
