// The notices that offer to bring back the lab's results.
import widgets/toasts
import ../bench
import ../rules/pastes { Undo }
import ../words

pub fn tell_removed(undo: Undo) { offer_undo("The lab's results were removed.", undo) }

// Several can be on offer at once, so each names the results that it would bring back.
pub fn tell_replaced(undo: Undo) {
  earlier = undo.lost.results else panic("an Undo has results to bring back")
  offer_undo(
    "The earlier results, with {words.out_of(earlier.share_won())} won, were replaced.",
    undo,
  )
}

action offer_undo(notice: Text, undo: Undo) {
  overlap if running

  is_pressed = await toasts.show_with_button(notice, "Undo")
  if is_pressed and not bench.undo(undo) {
    toasts.show("Other results have been pasted since, so those stay.", kind: :warning)
  }
}
