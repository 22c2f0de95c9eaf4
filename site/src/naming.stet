// Puts whatever is ringing into words, whether or not it's a chord.
import ./chords { Chord }
import ./notes { pitch_class }

const interval_names = [
  "an octave", "a minor second", "a major second", "a minor third", "a major third", "a fourth",
  "a tritone", "a fifth", "a minor sixth", "a major sixth", "a minor seventh", "a major seventh",
]

pub data Naming { symbol: Text, words: Text, chord: Chord? = none, other_names: List<Chord> = [] }

// Where the notes have several names and `preferred` is one of them, it's the one that's used.
pub fn of(heard: [Int], preferred: Chord? = none) -> Naming {
  claim if result.chord is some(chord) {
    chord.is_made_by(heard) and result.symbol == chord.symbol() and result.words == chord.words()
  }

  claim every chord in result.other_names { chord.is_made_by(heard) }

  // A chord that's ringing gets a name, and none of its names is left out.
  claim every chord: Chord {
    if chord.is_made_by(heard) {
      result.chord is not none and (result.chord == chord or result.other_names.has(chord))
    }
  }

  claim if preferred is some(chord) and chord.is_made_by(heard) { result.chord == chord }

  names = chords.made_by(heard).sorted_by(chord => chord != preferred)
  chord = names.first() else return without_chord(heard)
  Naming { symbol: chord.symbol(), words: chord.words(), chord, other_names: names[1..] }
}

pub fn Naming.spell(self, note: Int) -> Text { @chord?.spell(note) else notes.name(note) }

fn without_chord(heard: [Int]) -> Naming {
  var distinct = List<Int>()
  for note in heard.sorted() {
    if not distinct.has(pitch_class(note)) { distinct.push(pitch_class(note)) }
  }

  names = distinct.map(notes.name)
  match distinct {
    [] => Naming { symbol: "", words: "Nothing is ringing" }
    [_] => Naming { symbol: names[0], words: "one note" }
    [low, high] => Naming {
      symbol: names.join("·"),
      words: interval_names[pitch_class(high - low)],
    }
    else => Naming { symbol: "?", words: "no common name for {names.join(" ")}" }
  }
}
