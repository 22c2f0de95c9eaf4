// A note's place in the octave, in semitones above C.
pub type PitchClass = Int where 0 <= it < 12

pub const pitch_classes: List<PitchClass> = [0, 1, 2, 3, 4, 5, 6, 7, 8, 9, 10, 11]

const sharp_names = ["C", "C♯", "D", "D♯", "E", "F", "F♯", "G", "G♯", "A", "A♯", "B"]
const letters = ["C", "D", "E", "F", "G", "A", "B"]
const white_keys = [0, 2, 4, 5, 7, 9, 11]

pub fn pitch_class(note: Int) -> PitchClass { note.floor_mod(12) }

pub fn name(note: Int) -> Text { sharp_names[pitch_class(note)] }

pub fn name_with_octave(note: Int) -> Text { "{name(note)}{note.floor_div(12) - 1}" }

// Reads a name such as "C", "E♯" or "B♭".
pub fn named(text: Str) -> PitchClass? {
  for index, letter in letters {
    sign = text.strip_prefix(letter) else continue
    match sign {
      "" => return pitch_class(white_keys[index])
      "♯" => return pitch_class(white_keys[index] + 1)
      "♭" => return pitch_class(white_keys[index] - 1)
      else => {}
    }
  }

  none
}

// Names a note by the letter that's `steps` above the root's, so that the third of F minor is A♭
// and not G♯. One that would need a double sharp or flat gets its everyday name.
pub fn name_above(root_name: Str, steps: Size, note: Int) -> Text {
  root_letter = letters.find_where(letter => root_name.starts_with(letter))
    else panic("a root's name begins with a letter")
  index = (root_letter + steps) % letters.size
  match pitch_class(note - white_keys[index]) {
    0 => letters[index]
    1 => "{letters[index]}♯"
    11 => "{letters[index]}♭"
    else => name(note)
  }
}

// Writes a change of pitch with its sign, as in "+2" and "−1".
pub fn signed(amount: Int) -> Text {
  if amount < 0 { "−{-amount}" } else { "+{amount}" }
}

expect name_with_octave(60) == "C4" and name_with_octave(59) == "B3"
expect name(-1) == "B"
expect signed(2) == "+2" and signed(-1) == "−1"
