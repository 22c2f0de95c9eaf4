// Puts whatever is ringing into words, whether or not it's a chord.
import ./chart { Entry }
import ./chords { Chord }
import ./notes { pitch_class }

const interval_names = [
  "an octave", "a minor second", "a major second", "a minor third", "a major third", "a fourth",
  "a tritone", "a fifth", "a minor sixth", "a major sixth", "a minor seventh", "a major seventh",
]

pub data Naming {
  symbol: Text,
  words: Text,
  chord: Chord? = none,
  other_names: List<Chord> = [],
  root_name: Text = "",
}

// Where the notes have several names and `preferred` is one of them, it's the one that's used.
pub fn of(heard: [Int], preferred: Chord? = none) -> Naming {
  claim if result.chord is some(chord) {
    chord.is_made_by(heard) and result.symbol == chord.symbol() and result.words == chord.words()
  }

  claim every chord in result.other_names { chord.is_made_by(heard) }

  // A chord that's ringing gets a name, and none of its names is left out.
  claim every chord: Chord {
    if chord.is_made_by(heard) {
      result.chord is not none and (result.chord == chord or result.other_names.has(chord))
    }
  }

  claim if preferred is some(chord) and chord.is_made_by(heard) { result.chord == chord }

  names = chords.made_by(heard).sorted_by(chord => chord != preferred)
  chord = names.first() else return without_chord(heard)
  Naming {
    symbol: chord.symbol(),
    words: chord.words(),
    chord,
    other_names: names[1..],
    root_name: chord.root_name(),
  }
}

// Names the notes as a song writes its chord, or returns none if they aren't that chord.
pub fn as_written(heard: [Int], entry: Entry) -> Naming? {
  claim (result is none) == not entry.chord.is_made_by(heard)
  claim if result is some(named) {
    named.chord == entry.chord and named.symbol == entry.symbol()
  }

  claim if result is some(named) {
    named.other_names == of(heard, preferred: entry.chord).other_names
  }

  if not entry.chord.is_made_by(heard) { return none }
  Naming {
    ..of(heard, preferred: entry.chord),
    symbol: entry.symbol(),
    words: "{entry.root_name} {entry.chord.quality.words}",
    root_name: entry.root_name,
  }
}

pub fn Naming.spell(self, note: Int) -> Text {
  @chord?.spell_from(@root_name, note) else notes.name(note)
}

fn without_chord(heard: [Int]) -> Naming {
  var distinct = List<Int>()
  for note in heard.sorted() {
    if not distinct.has(pitch_class(note)) { distinct.push(pitch_class(note)) }
  }

  names = distinct.map(notes.name)
  match distinct {
    [] => Naming { symbol: "", words: "Nothing is ringing" }
    [_] => Naming { symbol: names[0], words: "one note" }
    [low, high] => Naming {
      symbol: names.join("·"),
      words: interval_names[pitch_class(high - low)],
    }
    else => Naming { symbol: "?", words: "no common name for {names.join(" ")}" }
  }
}
