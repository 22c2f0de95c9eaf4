// Where things are along the fretboard, as a share of its length.
import ./steel { BarPosition, cents_per_fret, last_fret }

// Real frets halve their spacing every octave. These take two, so the high ones are easy to hit.
const cents_to_halve = 2400.0

// This is the room at each end, for the bar to rest on the first fret and the last.
const margin = 0.025
const span = 1.0 - 2.0 * margin

pub fn share_at(cents: Int) -> F64 {
  margin + span * 2.0 * (1.0 - 0.5.pow(F64(cents) / cents_to_halve))
}

pub fn percent_at(cents: Int) -> F64 { (share_at(cents) * 10_000.0).round() / 100.0 }

// A pointer that's dragged past either end leaves the bar at that end.
pub fn bar_at(share: F64) -> BarPosition {
  along = ((share - margin) / span).clamp(0.0, 1.0)
  cents = -cents_to_halve * (1.0 - along / 2.0).log2()
  cents.round().to_int_clamped(0, last_fret * cents_per_fret)
}

expect percent_at(0) == 2.5 and percent_at(2400) == 97.5
expect bar_at(-3.0) == 0 and bar_at(3.0) == 2400

test "pointing at the bar leaves it where it is" (bar: BarPosition) {
  expect bar_at(share_at(bar)) == bar
}
