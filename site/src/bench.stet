// The laboratory's results, which stay in the browser until they're replaced or removed, and the
// box that they're pasted into.
import page
import storage
import ./rules/lab { Problem }
import ./rules/pastes { Bench, Undo }
import ./rules/tally { Tally }

live saved = storage.slot("lab", Bench())

pub live results: Tally? = @saved.value.results
pub live is_example = @results is some(tally) and lab.is_example(tally)
pub live label: Text = if @is_example { "Made-up lab example" } else { "The lab's light" }

type Contents = typed(Text) | emptied_by_use

// This is outside the views, so that it outlasts a look at another screen.
var box = Contents.typed("")
pub live box_text: Text = if @box is :typed(text) { text } else { "" }

pub fn fill_box(text: Str) { @box = :typed(text) }

// The id of this tab's latest paste, and its results, so long as they're still the saved ones.
var paste_id = page.uuid()
live own_results: Tally? = if @saved.value.paste_id == @paste_id { @results } else { none }

// Pastes the box's results, and empties it. If they're refused, nothing changes.
//
// A second press is the same paste, whether it finds the box emptied or the same results in it. It
// keeps the first's id, so as not to spoil its Undo, and saves the results if the first couldn't.
pub fn use_box() -> Undo? fails Problem {
  tally = match @own_results {
    some(own) if @box == :emptied_by_use => own
    else => lab.read(@box_text)
  }

  if @own_results != tally { @paste_id = page.uuid() }
  @box = :emptied_by_use
  paste(tally)
}

fn paste(tally: Tally) -> Undo? {
  claim Bench.paste(_, tally, _) called

  id = @paste_id
  @saved.change(bench => bench.paste(tally, id))
}

pub fn remove() -> Undo? {
  claim Bench.remove called

  @saved.change(bench => bench.remove())
}

// Returns false if other results have been pasted since.
pub fn undo(change: Undo) -> Bool {
  claim Bench.undo(_, change) called

  is_undone = @saved.change(bench => bench.undo(change))

  // A tab whose paste couldn't be saved only hears of another tab's once it has taken its own back.
  @saved.read_again()
  is_undone and @saved.value == change.lost
}
