// The laboratory's results, which stay in the browser until they're replaced or removed.
import page
import storage
import ./rules/lab
import ./rules/pastes { Bench, Undo }
import ./rules/tally { Tally }

live saved = storage.slot("lab", Bench())

// The id of this tab's latest paste.
var paste_id = page.uuid()

pub live results: Tally? = @saved.value.results
pub live is_example = @results is some(tally) and lab.is_example(tally)
pub live label: Text = if @is_example { "Made-up lab example" } else { "The lab's light" }

// The results, so long as they're still those of this tab's latest paste.
pub live own_results: Tally? = if @saved.value.paste_id == @paste_id { @results } else { none }

pub fn paste(tally: Tally) -> Undo? {
  claim Bench.paste(_, tally, _) called

  // A second press of the button is the same paste, or it would spoil the first one's Undo.
  if not @saved.value.holds(tally, @paste_id) { @paste_id = page.uuid() }
  id = @paste_id
  @saved.change(bench => bench.paste(tally, id))
}

pub fn remove() -> Undo? {
  claim Bench.remove called

  @saved.change(bench => bench.remove())
}

// Returns false if other results have been pasted since.
pub fn undo(change: Undo) -> Bool {
  claim Bench.undo(_, change) called

  is_undone = @saved.change(bench => bench.undo(change))

  // A tab whose paste couldn't be saved only hears of another tab's once it has taken its own back.
  @saved.read_again()
  is_undone and @saved.value == change.lost
}
