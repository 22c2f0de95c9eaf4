// The guitar as it's being played: where the bar is, which pedals are down, and what's ringing.
import ./copedent { Copedent, StringNumber, all_strings, string_count }
import ./pedals { Pedal, Pedals }

pub const last_fret = 24
pub const cents_per_fret = 100
pub const ring_ms = 15_000
const fading_ms = 6_000

// At fret 0 the bar is at the nut, and the strings are open.
pub type Fret = Int where 0 <= it <= last_fret

pub const all_frets: List<Fret> = List.filled_by(last_fret + 1, fret => Fret(fret))

// The frets are only painted on, so the bar's place is in cents, which are hundredths of a fret.
pub type BarPosition = Int where 0 <= it <= last_fret * cents_per_fret

type RingTime = Int where 0 <= it <= ring_ms

pub type Steel {
  pub readonly bar: BarPosition,
  pub readonly down: Pedals = Pedals {},
  ms_left: [RingTime; string_count] = [0; string_count],
  picks: [Int; string_count] = [0; string_count],
}
  // Only a pick starts a string, or strikes one again. This covers any method that's added later.
  claim every method except [pick] {
    every string: StringNumber {
      @times_picked(string) == (old self).times_picked(string)
        and ((old self).is_ringing(string) or not @is_ringing(string))
    }
  }

pub fn Steel.new(fret: Fret) -> Steel {
  claim every string: StringNumber { not result.is_ringing(string) }

  Steel { bar: fret * cents_per_fret }
}

pub fn Steel.is_ringing(self, string: StringNumber) -> Bool { @ms_left[string - 1] > 0 }

pub fn Steel.ringing(self) -> List<StringNumber> {
  claim every string: StringNumber { result.has(string) == @is_ringing(string) }
  claim every i in 1..result.size { result[i - 1] < result[i] }

  all_strings.filter(string => @is_ringing(string))
}

// Returns how much life a string has left, from 1 when it's picked to 0 when it has died away.
pub fn Steel.life(self, string: StringNumber) -> F64 {
  claim 0.0 <= result <= 1.0

  F64(@ms_left[string - 1]) / F64(ring_ms)
}

// Returns those of the strings that are too faint to melt into another chord, or are silent.
pub fn Steel.fading_among(self, strings: [StringNumber]) -> List<StringNumber> {
  claim every string: StringNumber {
    result.has(string) == (strings.has(string) and @ms_left[string - 1] < 6_000)
  }

  strings.filter(string => @ms_left[string - 1] < fading_ms)
}

pub fn Steel.times_picked(self, string: StringNumber) -> Int { @picks[string - 1] }

spec fn differ_only_on(string: StringNumber, one: Steel, other: Steel) -> Bool {
  one.bar == other.bar and one.down == other.down and every i in 0..string_count {
    i + 1 == string or (one.ms_left[i] == other.ms_left[i] and one.picks[i] == other.picks[i])
  }
}

pub fn Steel.pick(edit self, string: StringNumber) {
  claim @is_ringing(string) and @ms_left[string - 1] == 15_000
  claim @times_picked(string) == (old self).times_picked(string) + 1
  claim differ_only_on(string, self, old self)

  @ms_left[string - 1] = ring_ms
  @picks[string - 1] += 1
}

pub fn Steel.mute(edit self, string: StringNumber) {
  claim not @is_ringing(string) and differ_only_on(string, self, old self)

  @ms_left[string - 1] = 0
}

pub fn Steel.mute_all_but(edit self, kept: [StringNumber]) {
  claim every i, before in old @ms_left {
    @ms_left[i] == if kept.has(i + 1) { before } else { 0 }
  }

  claim identical(self, Steel { ..old self, ms_left: @ms_left })

  for string in 1..=string_count {
    if not kept.has(string) { @ms_left[string - 1] = 0 }
  }
}

pub fn Steel.fade(edit self, ms: Size) {
  claim every i, before in old @ms_left {
    @ms_left[i] == if ms < before { before - ms } else { 0 }
  }

  claim identical(self, Steel { ..old self, ms_left: @ms_left })

  for edit left in @ms_left { left = max(left - ms, 0) }
}

// A player's volume pedal brings a fading string back up, but not one that has stopped.
pub fn Steel.swell(edit self, ms: Size) {
  claim every string: StringNumber { @is_ringing(string) == (old self).is_ringing(string) }
  claim every i, before in old @ms_left { before == 0 or @ms_left[i] == min(before + ms, 15_000) }
  claim identical(self, Steel { ..old self, ms_left: @ms_left })

  for edit left in @ms_left {
    if left > 0 { left = min(left + ms, ring_ms) }
  }
}

// Neither the bar nor a pedal ever picks a string or stops one.
pub fn Steel.move_bar(edit self, bar: BarPosition) {
  claim identical(self, Steel { ..old self, bar })

  @bar = bar
}

pub fn Steel.set_pedals(edit self, down: Pedals) {
  claim identical(self, Steel { ..old self, down })

  @down = down
}

pub fn Steel.nearest_fret(self) -> Fret {
  claim (result * cents_per_fret - @bar).abs() <= cents_per_fret / 2

  (@bar + cents_per_fret / 2) / cents_per_fret
}

pub fn Steel.cents_off_fret(self) -> Int { @bar - @nearest_fret() * cents_per_fret }

// This is a string's note as someone would work it out from the table, apart from the bar.
pub spec fn listed_note(copedent: Copedent, string: StringNumber, down: Pedals) -> Int {
  copedent.open_note(string)
    + Pedal.all.sum(pedal => if down.has(pedal) { Int(copedent.pull(pedal, string)) } else { 0 })
}

// Returns the exact pitch of a string, in hundredths of a MIDI note.
pub fn Steel.pitch(self, copedent: Copedent, string: StringNumber) -> Int {
  claim result == listed_note(copedent, string, @down) * 100 + @bar

  copedent.note(string, @down) * cents_per_fret + @bar
}

// Returns the note that a string is closest to.
pub fn Steel.note(self, copedent: Copedent, string: StringNumber) -> Int {
  claim result == listed_note(copedent, string, @down) + @nearest_fret()
  claim -50 <= @pitch(copedent, string) - result * 100 < 50

  copedent.note(string, @down) + @nearest_fret()
}

pub fn Steel.heard(self, copedent: Copedent) -> List<Int> {
  claim result == @ringing().map(string => listed_note(copedent, string, @down) + @nearest_fret())

  // No silent string is named, and no ringing one is left out.
  claim every note: Int {
    result.has(note)
      == any string: StringNumber { @is_ringing(string) and @note(copedent, string) == note }
  }

  @ringing().map(string => @note(copedent, string))
}

// This is the spec's first rule, for the pitch that's heard, with the bar anywhere.
pub proof fn a_pedal_is_heard_as_listed(
  before: Steel,
  copedent: Copedent,
  pedal: Pedal,
  string: StringNumber,
) {
  require not before.down.has(pedal)

  spec pressed = Steel { ..before, down: before.down.plus(pedal) }
  spec released = Steel { ..pressed, down: pressed.down.minus(pedal) }
  claim pressed.pitch(copedent, string)
    == before.pitch(copedent, string) + copedent.pull(pedal, string) * 100
  claim released.pitch(copedent, string) == before.pitch(copedent, string)
}

// Returns the positions along a slide, which speeds up and slows down. A longer one has more steps.
pub fn slide(from: BarPosition, to: Fret) -> List<BarPosition> {
  claim never panics
  claim result.last() == to * 100

  // The bar never overshoots the fret, or starts off the wrong way.
  claim every position in result { min(from, to * 100) <= position <= max(from, to * 100) }

  distance = to * cents_per_fret - from
  steps = 18 + distance.abs() / 50
  List.filled_by(steps, i => BarPosition(from + eased(distance, i + 1, steps)))
}

// Returns how much of the distance a slide has covered after this step.
fn eased(distance: Int, step: Int, steps: Int) -> Int {
  proved require 1 <= step <= steps <= 100 and distance.abs() <= last_fret * cents_per_fret
  claim never panics
  claim min(distance, 0) <= result <= max(distance, 0)
  claim if step == steps { result == distance }

  (part, whole) = (step * step * (3 * steps - 2 * step), steps * steps * steps)

  // What's left of the slide is a square times a positive number, so it's never negative.
  prove whole - part == (steps - step) * (steps - step) * (steps + 2 * step)
  prove 0 <= part <= whole
  distance * part / whole
}
