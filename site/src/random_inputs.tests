// Random tables, chords and pins, for the tests that compare a search with its slow model.
import random
import ./chords { Chord, Quality }
import ./copedent { Copedent, OpenNote, Pull, StringNumber }
import ./necks { Neck }
import ./notes { PitchClass }
import ./pedals { Pedal }
import ./steel { Fret }

// Some of these are standard, and some have so many edits that little of that is left.
pub fn any_table(edit rng: random.Rng, neck: Neck) -> Copedent {
  var table = neck.standard_copedent()
  for _ in 0..[0, 2, 10, 60][rng.below(4)] {
    string = StringNumber(1 + rng.below(10))
    table.set_pull(Pedal.all[rng.below(8)], string, Pull([0, rng.below(25) - 12][rng.below(2)]))
    if rng.below(5) == 0 { table.tune(string, OpenNote(36 + rng.below(37))) }
  }

  table
}

pub fn any_chord(edit rng: random.Rng) -> Chord {
  Chord { root: PitchClass(rng.below(12)), quality: Quality.all[rng.below(Quality.all.size)] }
}

pub fn any_pin(edit rng: random.Rng) -> Fret? {
  if rng.below(3) == 0 { Fret(rng.below(25)) } else { none }
}
