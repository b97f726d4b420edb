// The entangled light that a score is set against.
import ../bench
import ../rules/chance { quantum_rate }
import ./chart { Light }
import ./ladder { Rung, perfect_light }

pub live lab: Rung? =
  bench.results.map(tally => ladder.measured(bench.label, tally.share_won(), :light))

// Until the lab's results are pasted, it's what theory allows.
pub live lab_or_perfect: Rung = @lab else perfect_light

// The same light, for the charts. They need a rate, which a damaged save with no trials can't give.
pub live charted = match @lab_or_perfect.rate {
  some(rate) => Light { label: @lab_or_perfect.label, rate }
  none => Light { label: perfect_light.label, rate: quantum_rate }
}
