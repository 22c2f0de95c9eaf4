import ./notes { PitchClass, pitch_class, pitch_classes }

// `needs` are the tones that a chord must have, in semitones above its root. Players leave the
// fifth out of the larger chords, so those are the same chord with it or without it.
pub table Quality    | symbol: Str | words: Str           | needs: List<PitchClass> | may_add_fifth: Bool {
  major              | ""          | "major"              | [0, 4, 7]               | false
  minor              | "m"         | "minor"              | [0, 3, 7]               | false
  seventh            | "7"         | "seventh"            | [0, 4, 10]              | true
  sixth              | "6"         | "sixth"              | [0, 4, 7, 9]            | false
  minor_seventh      | "m7"        | "minor seventh"      | [0, 3, 10]              | true
  major_seventh      | "maj7"      | "major seventh"      | [0, 4, 11]              | true
  suspended_fourth   | "sus4"      | "suspended fourth"   | [0, 5, 7]               | false
  suspended_second   | "sus2"      | "suspended second"   | [0, 2, 7]               | false
  diminished         | "dim"       | "diminished"         | [0, 3, 6]               | false
  augmented          | "aug"       | "augmented"          | [0, 4, 8]               | false
  ninth              | "9"         | "ninth"              | [0, 4, 10, 2]           | true
  added_ninth        | "add9"      | "added ninth"        | [0, 4, 2]               | true
  minor_sixth        | "m6"        | "minor sixth"        | [0, 3, 7, 9]            | false
  half_diminished    | "m7♭5"      | "half-diminished"    | [0, 3, 6, 10]           | false
  diminished_seventh | "dim7"      | "diminished seventh" | [0, 3, 6, 9]            | false
  major_ninth        | "maj9"      | "major ninth"        | [0, 4, 11, 2]           | true
  suspended_seventh  | "7sus4"     | "suspended seventh"  | [0, 5, 7, 10]           | false
  fifth              | "5"         | "open fifth"         | [0, 7]                  | false
}

const perfect_fifth = 7

const major_roots = ["C", "D♭", "D", "E♭", "E", "F", "F♯", "G", "A♭", "A", "B♭", "B"]
const minor_roots = ["C", "C♯", "D", "D♯", "E", "F", "F♯", "G", "G♯", "A", "B♭", "B"]

// How many letters above the root each tone is written, by its semitones above the root.
const letter_steps: [Size; 12] = [0, 1, 1, 2, 2, 3, 4, 4, 4, 5, 6, 6]

pub data Chord { root: PitchClass, quality: Quality }

pub fn Chord.root_name(self) -> Text {
  if @quality.needs.has(3) { minor_roots[@root] } else { major_roots[@root] }
}

pub fn Chord.symbol(self) -> Text { "{@root_name()}{@quality.symbol}" }

pub fn Chord.words(self) -> Text { "{@root_name()} {@quality.words}" }

// Returns how far a note is above the root, in any octave. Dropping the octave first rules out an
// overflow, which the search's proofs rely on.
fn Chord.tone(self, note: Int) -> PitchClass {
  claim never panics
  claim result == (note - @root).floor_mod(12)

  pitch_class(note % 12 - @root)
}

pub fn Chord.has(self, note: Int) -> Bool {
  @quality.needs.has(@tone(note)) or (@quality.may_add_fifth and @tone(note) == perfect_fifth)
}

// Whether these notes have every tone that the chord needs, and nothing from outside it.
pub fn Chord.is_made_by(self, heard: [Int]) -> Bool {
  spec tones = heard.map(note => (note - @root).floor_mod(12))
  spec is_complete = every needed in @quality.needs { tones.has(needed) }
  spec has_nothing_else = every tone in tones {
    @quality.needs.any(needed => needed == tone) or (tone == 7 and @quality.may_add_fifth)
  }

  claim result == (is_complete and has_nothing_else)
  claim never panics

  heard.all(note => @has(note))
    and @quality.needs.all(tone => heard.any(note => @tone(note) == tone))
}

// Names a note as it's written in this chord.
pub fn Chord.spell(self, note: Int) -> Text { @spell_from(@root_name(), note) }

pub fn Chord.spell_from(self, root_name: Str, note: Int) -> Text {
  // A diminished seventh is as wide as a sixth, but is written a letter higher.
  is_seventh = @quality == :diminished_seventh and @tone(note) == 9
  notes.name_above(root_name, if is_seventh { 6 } else { letter_steps[@tone(note)] }, note)
}

fn all_chords() -> List<Chord> {
  claim every chord: Chord { result.has(chord) }

  Quality.all.flat_map(on_every_root)
}

fn on_every_root(quality: Quality) -> List<Chord> {
  claim every chord: Chord { result.has(chord) == (chord.quality == quality) }

  pitch_classes.map(root => Chord { root, quality })
}

// Returns every chord that these notes make. The same notes can have several names, as C6 and Am7
// do, so one whose root is in the bass comes first, and then the commoner kinds.
pub fn made_by(heard: [Int]) -> List<Chord> {
  claim every chord: Chord { result.has(chord) == chord.is_made_by(heard) }

  // If any of the names has its root in the bass, the first one does.
  claim if heard.min() is some(bass) {
    every chord in result {
      if (bass - chord.root) % 12 == 0 { result[0].root == chord.root }
    }
  }

  bass = heard.min() else return []
  all_chords().filter(chord => chord.is_made_by(heard)).sorted_by(chord => chord.tone(bass) != 0)
}
