// The card that sets win rates side by side, on a scale from none to all.
import ../rules/chance { Share, guessing_rate, ordinary_rate, quantum_rate }
import ../words

pub type Tone = players | benchmark | light

// A rung with no rate is waiting for its first round.
pub data Rung { label: Text, detail: Text, rate: F64?, tone: Tone }

pub fn measured(label: Str, won: Share, tone: Tone) -> Rung {
  Rung { label, detail: "{words.out_of(won)} won", rate: won.rate(), tone }
}

const guessing = Rung {
  label: "Pure guessing",
  detail: "on average",
  rate: guessing_rate,
  tone: :benchmark,
}

pub const ordinary = Rung {
  label: "Best ordinary plan",
  detail: "on average",
  rate: ordinary_rate,
  tone: :benchmark,
}

pub const perfect_light = Rung {
  label: "Perfect entangled light",
  detail: "in theory",
  rate: quantum_rate,
  tone: :light,
}

pub view LadderCard(rungs: List<Rung>, children: view()) {
  <section class="panel ladder">
    <h2>"Win rates compared"</h2>
    <Ladder rungs={rungs} benchmarks={[guessing, ordinary, perfect_light]}/>
    <p class="note">"The limit is on the average. Any one game can land above it by luck."</p>
    <div>children()</div>
  </section>
}

pub view Ladder(rungs: List<Rung>, benchmarks: List<Rung>) {
  <ul>
    for i, rung in rungs + benchmarks key i {
      <li class="tone-{rung.tone.name}" class.measured={i < rungs.size}>
        <span class="label">{rung.label} " " <small>{rung.detail}</small></span>
        <strong>
          if rung.rate is some(rate) { {words.percent(rate)} } else { "–" }
        </strong>
        <span class="track" aria-hidden="true">
          <span class="fill" style.width="{(rung.rate else 0.0) * 100.0}%"></span>
        </span>
      </li>
    }
  </ul>
  <small class="limit" aria-hidden="true">"three in four"</small>
}
