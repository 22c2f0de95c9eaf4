import random
import ./chart
import ./grips { Grip }
import ./necks { Neck }
import ./random_inputs { any_chord, any_pin, any_table }
import ./slow_song { fair_ways }

const e9 = Neck.e9.standard_copedent()

fn summary(way: Voicing) -> Text {
  letters = way.down.list().map(pedal => pedal.letter).join("")
  "{way.fret}{letters} on {way.strings.list().map(string => "{string}").join(" ")}"
}

fn on_high_grip(name: Str) -> List<Text> {
  entry = chart.read(name)[0] catch _ { panic("the test names a chord") }
  request = Request { copedent: e9, grip: StringSet([3, 4, 5]), chord: entry.chord, pin: entry.pin }
  request.voicings().sorted_by(way => way.fret).map(summary)
}

test "a chord keeps to the grip, on pedals that one player can hold and has a need for" {
  expect on_high_grip("C")[..5]
    == ["3AB on 3 4 5", "8 on 3 4 5", "11CE on 3 4 5", "11AF on 3 4 5", "15AB on 3 4 5"]
}

test "a chord adds a string only if it has to, and a pin considers only its own fret" {
  expect on_high_grip("G6@3") == ["3D on 3 4 5 9"]
  expect on_high_grip("C@2") == []
}

test "a chord drops a string of the grip that can't be made to fit" {
  // At fret 3, string 5 can be C♯, D or E, and none of those is in C5.
  expect on_high_grip("C5@3") == ["3B on 3 4"]
}

test "the voicings are those that trying every fret, pedal and string finds, on any table" {
  set_time_limit(120s)
  var rng = random.new(u64(each(0..24)))
  (neck, grip) = (Neck.all[rng.below(2)], Grip.all[rng.below(4)])
  copedent = any_table(edit rng, neck)
  for _ in 0..4 {
    (chord, pin) = (any_chord(edit rng), any_pin(edit rng))
    request = Request { copedent, grip: StringSet(grips.strings_of(neck, grip)), chord, pin }
    (found, fair) = (request.voicings(), fair_ways(copedent, request.grip, chord, pin))
    expect found.all(way => fair.has(way))
    expect Set.of(found.map(way => (way.fret, way.down)))
      == Set.of(fair.map(way => (way.fret, way.down)))
  }
}
