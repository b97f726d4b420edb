// The lab's results as they're saved, and the ways to change them, each of which can be undone.
import json { Json }
import ./tally { Tally }

// The id tells apart two pastes that have the same counts.
pub type Bench { pub readonly results: Tally? = none, pub readonly paste_id: Text = "" }

pub Bench is Json

// A change that put `added` in place of `lost`.
pub type Undo { pub readonly lost: Bench, pub readonly added: Bench }
  claim @lost.results is not none

pub fn Bench.new() -> Bench { Bench {} }

// Gives none if no results were replaced.
pub fn Bench.paste(edit self, results: Tally, paste_id: Str) -> Undo? {
  claim @results == results and @paste_id == paste_id

  // No results are replaced without a way back, and a first paste offers none.
  claim (result is none) == (old @results is none or self == old self)
  claim if result is some(undo) { undo.lost == old self and undo.added == self }

  @replace_with(Bench { results, paste_id })
}

// Gives none if there were no results.
pub fn Bench.remove(edit self) -> Undo? {
  claim @results is none and (result is none) == (old @results is none)
  claim if result is some(undo) { undo.lost == old self and undo.added == self }

  @replace_with(Bench {})
}

fn Bench.replace_with(edit self, added: Bench) -> Undo? {
  lost = replace(edit self, added)
  if lost.results is none or lost == added { return none }
  Undo { lost, added }
}

// Returns false if other results have been pasted since.
pub fn Bench.undo(edit self, undo: Undo) -> Bool {
  // Undo never erases results other than those of the paste that it undoes.
  claim if old @results is some(results) and self != old self {
    undo.added.results == results and undo.added.paste_id == old @paste_id
  }

  claim result == (old @results is none or old self == undo.added)
  claim if result { self == undo.lost } else { identical(self, old self) }

  if @results is not none and self != undo.added { return false }
  self = undo.lost
  true
}
