// A slow, plain model of a song's rules. It shares only the tables of pulls and of chords' tones.
import random
import ./chords { Chord, Quality }
import ./copedent { Copedent, OpenNote, Pull, StringNumber }
import ./necks { Neck }
import ./notes { PitchClass }
import ./pedals { Pedal, Pedals }
import ./steel { Fret }
import ./string_sets { StringSet }
import ./voicings { Voicing }

pub fn is_holdable(down: Pedals) -> Bool {
  letters = down.list().map(pedal => pedal.letter).join("")
  ["AC", "DG", "EF", "EV", "FV"].all(pair => not (letters.has(pair[0]) and letters.has(pair[1])))
}

// Returns, for each of the 1,024 choices of strings, whether it makes the chord.
fn makes(table: Copedent, chord: Chord, fret: Fret, down: Pedals) -> List<Bool> {
  var tones: List<Int> = [0]
  for string in 1..=10 {
    note = table.open_note(string) + fret + down.list().sum(pedal => Int(table.pull(pedal, string)))
    tones += tones.map(before => before | (1 << (note - chord.root).floor_mod(12)))
  }

  needed = chord.quality.needs.sum(tone => 1 << Int(tone))
  tones.map(set => set == needed or (chord.quality.may_add_fifth and set == (needed | (1 << 7))))
}

// Returns every voicing that the rules allow, by trying each fret, pedal and string.
pub fn fair_ways(table: Copedent, grip: StringSet, chord: Chord, pin: Fret?) -> List<Voicing> {
  var ways = List<Voicing>()
  for fret in 0..=24 {
    if pin is not none and pin != fret { continue }
    var made_by = List.filled(1024, List<u8>())
    for bits in 0..256 {
      down = Pedals { bits: u8(bits) }
      if not is_holdable(down) { continue }
      for strings, is_made in makes(table, chord, fret, down) {
        if not is_made { continue }
        if not made_by[strings].any(fewer => (fewer | down.bits) == down.bits) {
          ways.push(Voicing { fret, down, strings: StringSet { bits: u16(strings) } })
        }

        made_by[strings].push(down.bits)
      }
    }
  }

  fewest = ways.map(way => (way.strings.bits ^ grip.bits).count_ones()).min()
  ways.filter(way => (way.strings.bits ^ grip.bits).count_ones() == fewest)
}

// Some of these are standard, and some have so many edits that little of that is left.
pub fn any_table(edit rng: random.Rng, neck: Neck) -> Copedent {
  var table = neck.standard_copedent()
  for _ in 0..[0, 2, 10, 60][rng.below(4)] {
    string = StringNumber(1 + rng.below(10))
    table.set_pull(Pedal.all[rng.below(8)], string, Pull([0, rng.below(25) - 12][rng.below(2)]))
    if rng.below(5) == 0 { table.tune(string, OpenNote(36 + rng.below(37))) }
  }

  table
}

pub fn any_chord(edit rng: random.Rng) -> Chord {
  Chord { root: PitchClass(rng.below(12)), quality: Quality.all[rng.below(Quality.all.size)] }
}

pub fn any_pin(edit rng: random.Rng) -> Fret? {
  if rng.below(3) == 0 { Fret(rng.below(25)) } else { none }
}
