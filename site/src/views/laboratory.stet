// The screen on which the lab's results are pasted, and judged as a pair of players would be.
import ../bench
import ../rules/game { Names }
import ./lab_summary { LabSummary }
import ./ladder { LadderCard }
import ./lights
import ./paste_form { PasteForm }
import ./paste_help { PasteHelp }
import ./signals { SignalsCard }
import ./strategy { StrategyCard }

const stations = Names { left: "Station A", right: "Station B" }

pub view Laboratory() {
  if bench.results is some(tally) { <LabSummary tally={tally} stations={stations}/> }
  <div class="panels">
    if lights.lab is some(lab) { <LadderCard rungs={[lab]}/> }
    if bench.results is some(tally) {
      <SignalsCard tally={tally} names={stations} is_whole={true}/>
      <StrategyCard tally={tally} names={stations}/>
    }
    <PasteForm/>
    if bench.results is none {
      <section class="panel"><h2>"What to paste"</h2><PasteHelp/></section>
    }
  </div>
}
