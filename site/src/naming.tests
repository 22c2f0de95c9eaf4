import ./chords { Quality }
import ./notes { PitchClass }

fn symbols(heard: [Int]) -> List<Text> { chords.made_by(heard).map(chord => chord.symbol()) }

fn spelling(heard: [Int]) -> Text { heard.map(note => of(heard).spell(note)).join(" ") }

test "each kind of chord is known by its notes" {
  // These are written from a piano's keys, and not from the table of qualities.
  (c, d, e_flat, e, f, g_flat, g, g_sharp, a, b_flat, b) =
    (48, 62, 63, 64, 65, 66, 67, 68, 69, 70, 71)
  expect symbols([c, e, g]) == ["C"]
  expect symbols([c, e_flat, g]) == ["Cm"]
  expect symbols([c, e, g, b_flat]) == ["C7"]
  expect symbols([c, e, g, a]) == ["C6", "Am7"]
  expect symbols([c, e_flat, g, b_flat]) == ["Cm7", "E♭6"]
  expect symbols([c, e, g, b]) == ["Cmaj7"]
  expect symbols([c, f, g]) == ["Csus4", "Fsus2"]
  expect symbols([c, d, g]) == ["Csus2", "Gsus4"]
  expect symbols([c, e_flat, g_flat]) == ["Cdim"]
  expect symbols([c, e, g_sharp]) == ["Caug", "Eaug", "A♭aug"]
  expect symbols([c, e, g, b_flat, d]) == ["C9"]
  expect symbols([c, e, g, d]) == ["Cadd9"]
  expect symbols([c, e_flat, g, a]) == ["Cm6", "Am7♭5"]
  expect symbols([c, e_flat, g_flat, b_flat]) == ["Cm7♭5", "D♯m6"]
  expect symbols([c, e_flat, g_flat, a]) == ["Cdim7", "D♯dim7", "F♯dim7", "Adim7"]
  expect symbols([c, e, g, b, d]) == ["Cmaj9"]
  expect symbols([c, f, g, b_flat]) == ["C7sus4"]
  expect symbols([c, g]) == ["C5"]
}

test "a seventh can do without its fifth, but not without its third or its root" {
  expect symbols([60, 64, 70]) == ["C7"]
  expect symbols([60, 67, 70]) == []
  expect symbols([64, 67, 70]) == ["Edim"]
}

test "order, octaves and doubled notes don't change a chord" {
  expect symbols([68, 64, 59, 56, 52, 47]) == ["E"]
}

test "the chord that was asked for keeps its name" (root: PitchClass, quality: Quality) {
  asked = Chord { root, quality }
  expect of(quality.needs.map(tone => 60 + pitch_class(root + tone)), asked).chord == asked
}

test "asking for a chord doesn't put its name on other notes" {
  expect of([60, 64, 67], Chord { root: 9, quality: :minor }).symbol == "C"
}

test "notes are spelled as their chord has them" {
  expect spelling([59, 63, 66]) == "B D♯ F♯"
  expect spelling([60, 63, 67]) == "C E♭ G"
  expect spelling([56, 59, 63]) == "G♯ B D♯"
  expect spelling([58, 62, 65, 68]) == "B♭ D F A♭"
  expect spelling([59, 63, 67]) == "B D♯ G"
}

test "what isn't a chord is still described" {
  expect of([]).words == "Nothing is ringing"
  expect of([64, 52]) == Naming { symbol: "E", words: "one note" }
  expect of([64, 56]) == Naming { symbol: "G♯·E", words: "a minor sixth" }
  expect of([62, 61, 60]) == Naming { symbol: "?", words: "no common name for C C♯ D" }
}
