// The guitar as it's being played: where the bar is, which pedals are down, and what's ringing.
import ./copedent { Copedent, StringNumber, all_strings, string_count }
import ./pedals { Pedals }

pub const last_fret = 24
pub const cents_per_fret = 100
pub const ring_ms = 15_000

// At fret 0 the bar is at the nut, and the strings are open.
pub type Fret = Int where 0 <= it <= last_fret

pub const all_frets: List<Fret> = List.filled_by(last_fret + 1, fret => Fret(fret))

// The frets are only painted on, so the bar's place is in cents, which are hundredths of a fret.
pub type BarPosition = Int where 0 <= it <= last_fret * cents_per_fret

type RingTime = Int where 0 <= it <= ring_ms

pub type Steel {
  pub readonly bar: BarPosition,
  pub readonly down: Pedals = Pedals {},
  ms_left: [RingTime; string_count] = [0; string_count],
  picks: [Int; string_count] = [0; string_count],
}

pub fn Steel.new(fret: Fret) -> Steel { Steel { bar: fret * cents_per_fret } }

pub fn Steel.is_ringing(self, string: StringNumber) -> Bool { @ms_left[string - 1] > 0 }

pub fn Steel.ringing(self) -> List<StringNumber> {
  claim every string: StringNumber { result.has(string) == @is_ringing(string) }

  all_strings.filter(string => @is_ringing(string))
}

// Returns how much life a string has left, from 1 when it's picked to 0 when it has died away.
pub fn Steel.life(self, string: StringNumber) -> F64 { F64(@ms_left[string - 1]) / F64(ring_ms) }

pub fn Steel.times_picked(self, string: StringNumber) -> Int { @picks[string - 1] }

pub fn Steel.pick(edit self, string: StringNumber) {
  @ms_left[string - 1] = ring_ms
  @picks[string - 1] += 1
}

pub fn Steel.mute(edit self, string: StringNumber) { @ms_left[string - 1] = 0 }

pub fn Steel.fade(edit self, ms: Size) {
  for edit left in @ms_left { left = max(left - ms, 0) }
}

// A player's volume pedal brings a fading string back up, but not one that has stopped.
pub fn Steel.swell(edit self, ms: Size) {
  for edit left in @ms_left {
    if left > 0 { left = min(left + ms, ring_ms) }
  }
}

// Neither the bar nor a pedal ever picks a string or stops one.
pub fn Steel.move_bar(edit self, bar: BarPosition) {
  claim identical(self, Steel { ..old self, bar })

  @bar = bar
}

pub fn Steel.set_pedals(edit self, down: Pedals) {
  claim identical(self, Steel { ..old self, down })

  @down = down
}

pub fn Steel.nearest_fret(self) -> Fret {
  claim (result * cents_per_fret - @bar).abs() <= cents_per_fret / 2

  (@bar + cents_per_fret / 2) / cents_per_fret
}

pub fn Steel.cents_off_fret(self) -> Int { @bar - @nearest_fret() * cents_per_fret }

// Returns the exact pitch of a string, in hundredths of a MIDI note.
pub fn Steel.pitch(self, copedent: Copedent, string: StringNumber) -> Int {
  copedent.note(string, @down) * cents_per_fret + @bar
}

// Returns the note that a string is closest to.
pub fn Steel.note(self, copedent: Copedent, string: StringNumber) -> Int {
  copedent.note(string, @down) + @nearest_fret()
}

pub fn Steel.heard(self, copedent: Copedent) -> List<Int> {
  @ringing().map(string => @note(copedent, string))
}

// Returns the positions along a slide, which speeds up and slows down. A longer one has more steps.
pub fn slide(from: BarPosition, to: Fret) -> List<BarPosition> {
  distance = to * cents_per_fret - from
  steps = 18 + distance.abs() / 50
  List.filled_by(steps, i => {
    step = i + 1
    BarPosition(from + distance * step * step * (3 * steps - 2 * step) / steps.pow(3))
  })
}
