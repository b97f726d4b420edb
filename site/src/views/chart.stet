// What the two charts share. Their styles are in style.css, under "Charts".
import ../words

// The entangled light that a game is drawn against.
pub data Light { label: Text, rate: F64 }

// Maps the values from `low` to `high` onto the positions from `start` to `end`.
pub data Axis { low: F64, high: F64, start: F64, end: F64 }

pub fn Axis.at(self, value: F64) -> F64 {
  (@start + (value - @low) / (@high - @low) * (@end - @start)).round_to(1)
}

pub fn points(places: [(F64, F64)]) -> Text { places.map(((x, y)) => "{x},{y}").join(" ") }

// A round step that puts at most ten ticks on an axis that spans this many rounds.
pub fn tick_step(span: Int) -> Int {
  [1, 2, 5, 10, 20, 50].first_where(step => span <= 10 * step) else 100
}

pub view Legend(light: Light, children: view()) {
  <ul class="legend">
    children()
    <li class="entangled">"{light.label} ({words.percent(light.rate)})"</li>
    <li class="guessing">"Guessing"</li>
  </ul>
}

expect Axis { low: -10.0, high: 10.0, start: 200.0, end: 0.0 }.at(5.0) == 50.0
expect [4, 10, 11, 40, 500].map(tick_step) == [1, 1, 2, 5, 50]
