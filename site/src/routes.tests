import ./chords { Quality }
import ./copedent { Pull, all_strings }
import ./necks { Neck }
import ./notes { PitchClass }
import ./pedals { Pedal }

const e9 = Neck.e9.standard_copedent()
const c_major = Chord { root: 0, quality: :major }

fn summary(route: Route) -> Text {
  "{route.fret}{route.down.list().map(pedal => pedal.letter).join("")}"
}

fn suggest(
  ringing: List<StringNumber>,
  chord: Chord,
  bar: BarPosition,
  down: [Pedal] = [],
) -> List<Text> {
  ranked(Search { copedent: e9, ringing, chord }.routes(), bar, Pedals(down)).map(summary)
}

test "it finds the three places for C that every steel player learns, nearest first" {
  usual = suggest([3, 4, 5], c_major, 1000).filter(route => route is "3AB" | "8" | "11AF")
  expect usual == ["11AF", "8", "3AB"]
}

test "movement is measured from where the bar really is" {
  // With E and V down, strings 4 and 5 sound at fret 9 as they do at fret 8 with no pedals.
  c_fifth = Chord { root: 0, quality: :fifth }
  expect suggest([4, 5], c_fifth, 849)[0] == "8"
  expect suggest([4, 5], c_fifth, 851)[0] == "9EV"
}

test "a tie goes to the route with the least footwork" {
  c_fifth = Chord { root: 0, quality: :fifth }
  expect suggest([4, 5], c_fifth, 850)[0] == "8"
  expect suggest([4, 5], c_fifth, 850, down: [:e, :v])[0] == "9EV"
}

test "pedals that do nothing, or cancel out, aren't offered" {
  offered = suggest([3, 4, 5], c_major, 800)
  expect offered.has("8") and not offered.has("8G") and not offered.has("8EF")
}

test "too few strings reach nothing" {
  expect suggest([], c_major, 300) == []
  expect suggest([4, 5], c_major, 300) == []
}

test "strings are muted only when there's no other way" {
  // With no pedals, this is E G♯ B F♯, so the F♯ of string 1 has to go.
  copedent = Copedent([66, 63, 68, 64, 59, 56, 54, 52, 50, 47])
  found = Search { copedent, ringing: [1, 3, 4, 5], chord: c_major }.routes()
  expect found.map(summary) == ["8", "20"]
  expect found.all(route => route.strings == [3, 4, 5])

  kept = Search { copedent: e9, ringing: [3, 4, 5, 6], chord: c_major }.routes()
  expect not kept.is_empty() and kept.all(route => route.strings == [3, 4, 5, 6])
}

test "a route uses another pedal to keep a string from being muted" {
  // At fret 3, lever D lowers string 9 from F to E. Nothing brings 1, 2 or 7 into the chord.
  found = Search { copedent: e9, ringing: all_strings, chord: c_major }.routes()
  expect found.filter(route => route.fret == 3)
    == [Route { fret: 3, down: Pedals([:a, :b, :d]), strings: [3, 4, 5, 6, 8, 9, 10] }]
}

// At fret 4, strings 5, 6 and 8 are E♭, C and A♭. String 5 only gets up to G with both A and C.
test "one player mutes a string where keeping them all takes pedals that can't be held" {
  anyone = Search { copedent: e9, ringing: [5, 6, 8], chord: Chord { root: 0, quality: :fifth } }
  expect anyone.routes().map(summary) == ["4ACE", "16ACE"]
  found = Search { ..anyone, is_for_one_player: true }.routes()
  expect found.filter(route => route.fret == 4)
    == [Route { fret: 4, down: Pedals([:e]), strings: [6, 8] }]
}

// This works out a triad its own way, so that it shares no mistake with chords.stet.
fn is_triad(copedent: Copedent, route: Route, root: PitchClass, third: Int) -> Bool {
  var tones = Set<Int>()
  for string in route.strings {
    var note: Int = copedent.open_note(string) + route.fret
    for pedal in route.down.list() { note += copedent.pull(pedal, string) }
    _ = tones.add((note - root).floor_mod(12))
  }

  tones == Set.of([0, third, 7])
}

test "the first suggestion is the nearest of all, on any table" (
  edits: List<(Pedal, StringNumber, Pull)>,
  root: PitchClass,
  is_minor: Bool,
  bar: BarPosition,
) {
  var copedent = copy e9
  for (pedal, string, pull) in edits { copedent.set_pull(pedal, string, pull) }
  (quality, third) = if is_minor { (Quality.minor, 3) } else { (Quality.major, 4) }
  ringing: List<StringNumber> = [4, 5, 6]

  var distances = List<Int>()
  for fret in 0..=24 {
    for bits in 0..256 {
      route = Route { fret, down: Pedals { bits: u8(bits) }, strings: ringing }
      if is_triad(copedent, route, root, third) { distances.push((fret * 100 - bar).abs()) }
    }
  }

  found =
    ranked(Search { copedent, ringing, chord: Chord { root, quality } }.routes(), bar, Pedals {})
  expect found.first()?.travel(bar) == distances.min()
  expect found.all(route => is_triad(copedent, route, root, third))
}
