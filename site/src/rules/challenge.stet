// A number of rounds that all the visitors play together. A challenge keeps no rounds of its own:
// it names a stretch of the day's, so it can't disagree with the games, even after a correction.

pub const shortest = 20
pub const longest = 5000

pub type Length = Int where shortest <= it <= longest, "Choose from 20 to 5,000 rounds."

// A round's *place* is the number of the day's rounds that were started before it.
pub data Challenge {
  planned: Length,
  // The place of its first round.
  start: Size,
  // If it was stopped early, this is how many rounds it has.
  stopped_after: Size? = none,
} where stopped_after is none or (stopped_after is some(held) and 0 < held < planned)

// The place after its last round.
pub fn Challenge.end(self) -> Int { @start + (@stopped_after else @planned) }

pub fn Challenge.holds(self, place: Int) -> Bool { @start <= place < @end() }

// Whether these could be the challenges of a day on which so many rounds have been scored.
pub spec fn are_in_order(challenges: [Challenge], scored: Int) -> Bool {
  (every i in 1..challenges.size { challenges[i - 1].end() <= challenges[i].start })
    and challenges.all(it => {
      it.start <= scored and (it.stopped_after is none or it.end() <= scored)
    })
}
