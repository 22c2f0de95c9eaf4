// A slow, plain model of a song's rules. It shares only the tables of pulls and of chords' tones.
import ./chords { Chord }
import ./copedent { Copedent }
import ./pedals { Pedals }
import ./slow_pedals { is_holdable }
import ./steel { Fret }
import ./string_sets { StringSet }
import ./voicings { Voicing }

// Returns, for each of the 1,024 choices of strings, whether it makes the chord.
fn makes(table: Copedent, chord: Chord, fret: Fret, down: Pedals) -> List<Bool> {
  var tones: List<Int> = [0]
  for string in 1..=10 {
    note = table.open_note(string) + fret + down.list().sum(pedal => Int(table.pull(pedal, string)))
    tones += tones.map(before => before | (1 << (note - chord.root).floor_mod(12)))
  }

  needed = chord.quality.needs.sum(tone => 1 << Int(tone))
  tones.map(set => set == needed or (chord.quality.may_add_fifth and set == (needed | (1 << 7))))
}

// Returns every voicing that the rules allow, by trying each fret, pedal and string.
pub fn fair_ways(table: Copedent, grip: StringSet, chord: Chord, pin: Fret?) -> List<Voicing> {
  var ways = List<Voicing>()
  for fret in 0..=24 {
    if pin is not none and pin != fret { continue }
    var made_by = List.filled(1024, List<u8>())
    for bits in 0..256 {
      down = Pedals { bits: u8(bits) }
      if not is_holdable(down) { continue }
      for strings, is_made in makes(table, chord, fret, down) {
        if not is_made { continue }
        if not made_by[strings].any(fewer => (fewer | down.bits) == down.bits) {
          ways.push(Voicing { fret, down, strings: StringSet { bits: u16(strings) } })
        }

        made_by[strings].push(down.bits)
      }
    }
  }

  fewest = ways.map(way => (way.strings.bits ^ grip.bits).count_ones()).min()
  ways.filter(way => (way.strings.bits ^ grip.bits).count_ones() == fewest)
}
