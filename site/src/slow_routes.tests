// A slow, plain model of the suggestions. It shares only the tables of pulls and of chords' tones.
import random
import ./chords { Chord }
import ./copedent { Copedent, StringNumber, all_strings }
import ./necks { Neck }
import ./pedals { Pedals }
import ./random_inputs { any_chord, any_table }
import ./routes { Route, Search }
import ./slow_pedals { is_holdable }
import ./steel { Fret }

// Returns the way on all the strings that fit the chord here, if those are enough to make it.
fn way_at(search: Search, fret: Fret, down: Pedals) -> Route? {
  (table, quality) = (search.copedent, search.chord.quality)
  var strings = List<StringNumber>(), tones = List<Int>()
  for string in search.ringing {
    note = table.open_note(string) + fret + down.list().sum(pedal => Int(table.pull(pedal, string)))
    tone = (note - search.chord.root).floor_mod(12)
    if quality.needs.any(needed => needed == tone) or (tone == 7 and quality.may_add_fifth) {
      strings.push(string)
      tones.push(tone)
    }
  }

  if quality.needs.all(needed => tones.has(needed)) { Route { fret, down, strings } } else { none }
}

// These are in order of fret and then of pedals, which is the order that ranking leaves ties in.
fn expected_routes(search: Search) -> List<Route> {
  var whole = List<Route>(), muted = List<Route>()
  for fret in 0..=24 {
    var ways = List<Route>()
    for bits in 0..256 {
      down = Pedals { bits: u8(bits) }
      if search.is_for_one_player and not is_holdable(down) { continue }
      if way_at(search, fret, down) is some(way) { ways.push(way) }
    }

    keeping = ways.filter(way => way.strings == search.ringing)
    whole += keeping.filter(way => keeping.count(other => other.down.is_within(way.down)) == 1)
    ways.sort_by(way => (-way.strings.size, way.down.bits.count_ones(), way.down.bits))
    if ways.first() is some(best) { muted.push(best) }
  }

  if whole.is_empty() { muted } else { whole }
}

fn any_search(edit rng: random.Rng) -> Search {
  var strings = copy all_strings
  rng.shuffle(edit strings)
  ringing = strings[..[0, 2, 3, 3, 4, 4, 5, 6, 10][rng.below(9)]].sorted()
  neck = Neck.all[rng.below(2)]
  Search { copedent: any_table(edit rng, neck), ringing, chord: any_chord(edit rng) }
}

test "the search finds just what the model does, in the same order" {
  set_time_limit(120s)
  var rng = random.new(each(0..100))
  search = Search { ..any_search(edit rng), is_for_one_player: each(false, true) }
  expect search.routes() == expected_routes(search)
}
