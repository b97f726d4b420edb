// The form in which the lab's results are pasted.
import ../bench
import ../nav
import ../rules/lab { Problem }
import ./paste_help { PasteHelp }
import ./refusals
import ./undo_notices

pub view PasteForm() {
  var problem: Problem? = none

  fn fill(text: Str) {
    bench.fill_box(text)
    @problem = none
  }

  fn use_results() {
    way_back = bench.use_box() catch found {
      @problem = found
      return
    }

    @problem = none
    if way_back is some(undo) { undo_notices.tell_replaced(undo) }
    nav.scroll_to_top()
  }

  <form class="panel" on.submit={use_results()}>
    <h2>
      if bench.results is none { "Paste the lab's results" } else { "Paste other results" }
    </h2>
    <textarea
      aria-label="Lab results to read"
      placeholder="H, T, red, red, 1047\nH, H, red, blue, 1035\n…"
      spellcheck="false"
      value={bench.box_text}
      on.input={fill(value)}
    ></textarea>
    if @problem is some(problem) {
      <p class="alert danger" role="alert">{refusals.explain(problem)}</p>
    }
    <div class="row">
      <button class="primary">"Use these results"</button>
      if bench.box_text.is_blank() {
        <button type="button" on.click={fill(lab.example)}>"Fill in an example"</button>
      }
    </div>
    if bench.results is not none {
      <details><summary>"What to paste"</summary><PasteHelp/></details>
    }
  </form>
}
