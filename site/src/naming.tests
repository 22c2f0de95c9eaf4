import ./chords { Quality }
import ./notes { PitchClass }

fn symbols(heard: [Int]) -> List<Text> { chords.made_by(heard).map(chord => chord.symbol()) }

fn spelling(heard: [Int]) -> Text { heard.map(note => of(heard).spell(note)).join(" ") }

test "each kind of chord is known by its notes" {
  // These are written from a piano's keys, and not from the table of qualities.
  (c, d, e_flat, e, f, g_flat, g, g_sharp, a, b_flat, b) =
    (48, 62, 63, 64, 65, 66, 67, 68, 69, 70, 71)
  expect symbols([c, e, g]) == ["C"]
  expect symbols([c, e_flat, g]) == ["Cm"]
  expect symbols([c, e, g, b_flat]) == ["C7"]
  expect symbols([c, e, g, a]) == ["C6", "Am7"]
  expect symbols([c, e_flat, g, b_flat]) == ["Cm7", "E♭6"]
  expect symbols([c, e, g, b]) == ["Cmaj7"]
  expect symbols([c, f, g]) == ["Csus4", "Fsus2"]
  expect symbols([c, d, g]) == ["Csus2", "Gsus4"]
  expect symbols([c, e_flat, g_flat]) == ["Cdim"]
  expect symbols([c, e, g_sharp]) == ["Caug", "Eaug", "A♭aug"]
  expect symbols([c, e, g, b_flat, d]) == ["C9"]
  expect symbols([c, e, g, d]) == ["Cadd9"]
  expect symbols([c, e_flat, g, a]) == ["Cm6", "Am7♭5"]
  expect symbols([c, e_flat, g_flat, b_flat]) == ["Cm7♭5", "D♯m6"]
  expect symbols([c, e_flat, g_flat, a]) == ["Cdim7", "D♯dim7", "F♯dim7", "Adim7"]
  expect symbols([c, e, g, b, d]) == ["Cmaj9"]
  expect symbols([c, f, g, b_flat]) == ["C7sus4"]
  expect symbols([c, g]) == ["C5"]
}

// This is a chord book's page for C, with the commoner kinds first.
const chord_book = [
  ("", "C E G"), ("m", "C E♭ G"), ("7", "C E G B♭"), ("7", "C E B♭"), ("6", "C E G A"),
  ("m7", "C E♭ G B♭"), ("m7", "C E♭ B♭"), ("maj7", "C E G B"), ("maj7", "C E B"),
  ("sus4", "C F G"), ("sus2", "C D G"), ("dim", "C E♭ G♭"), ("aug", "C E G♯"),
  ("9", "C D E G B♭"), ("9", "C D E B♭"), ("add9", "C D E G"), ("add9", "C D E"),
  ("m6", "C E♭ G A"), ("m7♭5", "C E♭ G♭ B♭"), ("dim7", "C E♭ G♭ A"),
  ("maj9", "C D E G B"), ("maj9", "C D E B"), ("7sus4", "C F G B♭"), ("5", "C G"),
]

const piano_keys = ["C", "C♯", "D", "E♭", "E", "F", "G♭", "G", "G♯", "A", "B♭", "B"]

// Returns the root and the kind of each name, by moving the notes to C and looking them up.
fn look_up(heard: [Int]) -> List<(Int, Text)> {
  on_c = List.filled_by(12, root => {
    keys = heard.map(note => (note - root) % 12).sorted()
    keys.map(key => piano_keys[key]).join(" ")
  })

  var found = List<(Int, Text)>()
  for (kind, keys) in chord_book {
    for root in 0..12 {
      if on_c[root] == keys { found.push((root, kind)) }
    }
  }

  found
}

test "each of the 4,096 sets of notes has just the chord book's names, its bass's first" {
  for set in 0..4096 {
    var heard = List<Int>()
    for key in reverse 0..12 {
      if ((set >> key) & 1) == 1 { heard.push(60 + key) }
    }

    (expected, bass) = (look_up(heard), heard.last())
    named = of(heard)
    names = [named.chord].filter_map(chord => chord) + named.other_names
    expect names.map(chord => (Int(chord.root), Text(chord.quality.symbol)))
      == expected.filter(name => 60 + name.0 == bass) + expected.filter(name => 60 + name.0 != bass)
  }
}

test "a seventh can do without its fifth, but not without its third or its root" {
  expect symbols([60, 64, 70]) == ["C7"]
  expect symbols([60, 67, 70]) == []
  expect symbols([64, 67, 70]) == ["Edim"]
}

test "order, octaves and doubled notes don't change a chord" {
  expect symbols([68, 64, 59, 56, 52, 47]) == ["E"]
}

test "the chord that was asked for keeps its name" (root: PitchClass, quality: Quality) {
  asked = Chord { root, quality }
  expect of(quality.needs.map(tone => 60 + pitch_class(root + tone)), asked).chord == asked
}

test "asking for a chord doesn't put its name on other notes" {
  expect of([60, 64, 67], Chord { root: 9, quality: :minor }).symbol == "C"
}

test "notes are spelled as their chord has them" {
  expect spelling([59, 63, 66]) == "B D♯ F♯"
  expect spelling([60, 63, 67]) == "C E♭ G"
  expect spelling([56, 59, 63]) == "G♯ B D♯"
  expect spelling([58, 62, 65, 68]) == "B♭ D F A♭"
  expect spelling([59, 63, 67]) == "B D♯ G"
  expect spelling([56, 59, 62, 65]) == "G♯ B D F"
}

table formula(quality: Quality) -> Str {
  :major              => "1 3 5"
  :minor              => "1 b3 5"
  :seventh            => "1 3 5 b7"
  :sixth              => "1 3 5 6"
  :minor_seventh      => "1 b3 5 b7"
  :major_seventh      => "1 3 5 7"
  :suspended_fourth   => "1 4 5"
  :suspended_second   => "1 2 5"
  :diminished         => "1 b3 b5"
  :augmented          => "1 3 #5"
  :ninth              => "1 3 5 b7 9"
  :added_ninth        => "1 3 5 9"
  :minor_sixth        => "1 b3 5 6"
  :half_diminished    => "1 b3 b5 b7"
  :diminished_seventh => "1 b3 b5 bb7"
  :major_ninth        => "1 3 5 7 9"
  :suspended_seventh  => "1 4 5 b7"
  :fifth              => "1 5"
}

const major_scale = [0, 2, 4, 5, 7, 9, 11]
const scale_letters = ["C", "D", "E", "F", "G", "A", "B"]

test "each note of every chord has its degree's letter, unless that needs a double sharp or flat" {
  chord = Chord { root: each(notes.pitch_classes), quality: each(Quality.all) }
  root_letter = "CDEFGAB".find(chord.root_name()[0]) else panic("a name begins with a letter")
  expect chord.spell(chord.root) == chord.root_name()
  for degree in formula(chord.quality).split(' ') {
    steps = Int(degree[degree.size - 1] - '1')
    note = chord.root
      + major_scale[steps % 7]
      + degree.bytes.count(sign => sign == '#')
      - degree.bytes.count(sign => sign == 'b')

    letter = (root_letter + steps) % 7
    var expected = notes.name(note)
    for (sign, semitones) in [("♭", -1), ("", 0), ("♯", 1)] {
      if (major_scale[letter] + semitones - note) % 12 == 0 {
        expected = "{scale_letters[letter]}{sign}"
      }
    }

    expect chord.spell(note) == expected
  }
}

test "what isn't a chord is still described" {
  expect of([]).words == "Nothing is ringing"
  expect of([64, 52]) == Naming { symbol: "E", words: "one note" }
  expect of([64, 56]) == Naming { symbol: "G♯·E", words: "a minor sixth" }
  expect of([62, 61, 60]) == Naming { symbol: "?", words: "no common name for C C♯ D" }
}
