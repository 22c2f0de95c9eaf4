// Reads a song's chords from the text that someone typed.
import unicode
import ./chords { Chord, Quality }
import ./notes
import ./steel { Fret }

pub const most_chords = 64

// A chord as the song has it. The song may spell its root another way than the page would.
pub data Entry { chord: Chord, root_name: Text, pin: Fret? = none }

pub fn Entry.symbol(self) -> Text { "{@root_name}{@chord.quality.symbol}" }

pub type Mistake = not_a_chord(Text) | too_many

pub fn read(text: Str) -> List<Entry> fails Mistake {
  claim if succeeds { result.size <= 64 }

  var entries = List<Entry>()
  for word in unicode.words(text.replace("|", " ")) {
    seen = visible(word)
    if seen.is_empty() { continue }
    entry = entry_for(seen) else fail Mistake.not_a_chord(word)
    if entries.size == most_chords { fail Mistake.too_many }
    entries.push(entry)
  }

  entries
}

// Pasted text can have characters that don't show, and nobody could find one to take it out.
fn visible(word: Str) -> Text {
  var seen = ""
  for char in word.chars {
    if not unicode.is_default_ignorable(char) { seen.push_char(char) }
  }

  seen
}

// A word such as "F#m7/A@5" has a root, a kind of chord, a bass note and a pin, in that order.
fn entry_for(word: Str) -> Entry? {
  signed = word.replace("#", "♯").replace("b", "♭")
  (unpinned, pin_digits) = signed.cut('@')
  (name, bass) = unpinned.cut('/')
  if bass is some(bass_name) and notes.named(bass_name) is none { return none }
  pin: Fret? = if pin_digits is some(digits) {
    try Fret.of(try digits.parse_digits(10))
  } else {
    none
  }

  for quality in Quality.all {
    root_name = name.strip_suffix(quality.symbol) else continue
    root = notes.named(root_name) else continue
    return Entry { chord: Chord { root, quality }, root_name, pin }
  }

  none
}
