// A copedent is what steel players call the table of a guitar's tuning and what each pedal pulls.
import json { Json }
import ./pedals { Pedal, Pedals, pedal_count }

pub const string_count = 10
pub const longest_pull = 12
pub const lowest_open_note = 36
pub const highest_open_note = 72

// Players number the strings from 1, which is the farthest from them.
pub type StringNumber = Int where 1 <= it <= string_count

// A number of semitones. A pedal's pull is 0 on each string that it doesn't list.
pub type Pull = Int where -longest_pull <= it <= longest_pull

// Notes are MIDI numbers, which count semitones and have middle C at 60.
pub type OpenNote = Int where lowest_open_note <= it <= highest_open_note

pub const all_strings: List<StringNumber> = [1, 2, 3, 4, 5, 6, 7, 8, 9, 10]

pub type Copedent {
  open_notes: [OpenNote; string_count],
  pulls: [[Pull; string_count]; pedal_count],
}

pub Copedent is Json

// Returns a tuning whose pedals pull nothing yet.
pub fn Copedent.new(open_notes: [OpenNote; string_count]) -> Copedent {
  Copedent { open_notes, pulls: [[0; string_count]; pedal_count] }
}

pub fn Copedent.open_note(self, string: StringNumber) -> OpenNote { @open_notes[string - 1] }

pub fn Copedent.pull(self, pedal: Pedal, string: StringNumber) -> Pull {
  @pulls[Int(pedal)][string - 1]
}

pub fn Copedent.set_pull(edit self, pedal: Pedal, string: StringNumber, pull: Pull) {
  claim @pull(pedal, string) == pull and @open_notes == old @open_notes
  claim every other_pedal: Pedal {
    every other: StringNumber {
      (other_pedal == pedal and other == string)
        or @pull(other_pedal, other) == (old self).pull(other_pedal, other)
    }
  }

  @pulls[Int(pedal)][string - 1] = pull
}

pub fn Copedent.tune(edit self, string: StringNumber, note: OpenNote) {
  claim @open_note(string) == note and @pulls == old @pulls
  claim every other: StringNumber {
    other == string or @open_note(other) == (old self).open_note(other)
  }

  @open_notes[string - 1] = note
}

// Returns how many semitones these pedals move a string, all together.
pub fn Copedent.bend(self, string: StringNumber, down: Pedals) -> Int {
  Pedal.all.sum(pedal => if down.has(pedal) { Int(@pull(pedal, string)) } else { 0 })
}

// Returns the note that a string sounds without the bar.
pub fn Copedent.note(self, string: StringNumber, down: Pedals) -> Int {
  @open_note(string) + @bend(string, down)
}

// Returns those of the pedals that pull a string. They alone give it the same note.
pub fn Copedent.pulling(self, string: StringNumber, down: Pedals) -> Pedals {
  claim every pedal: Pedal {
    result.has(pedal) == (down.has(pedal) and @pull(pedal, string) != 0)
  }

  claim @note(string, result) == @note(string, down)

  Pedals(down.list().filter(pedal => @pull(pedal, string) != 0))
}

// Whatever else is down, a pedal moves each string by just what's listed, and then gives it back.
pub proof fn a_pedal_pulls_what_it_lists(
  copedent: Copedent,
  down: Pedals,
  pedal: Pedal,
  string: StringNumber,
) {
  require not down.has(pedal)
  claim copedent.note(string, down.plus(pedal))
    == copedent.note(string, down) + copedent.pull(pedal, string)
  claim copedent.note(string, down.plus(pedal).minus(pedal)) == copedent.note(string, down)
}

pub proof fn pulls_add_together(
  copedent: Copedent,
  one: Pedal,
  other: Pedal,
  string: StringNumber,
) {
  require one != other
  claim copedent.note(string, Pedals {}) == copedent.open_note(string)
  claim copedent.note(string, Pedals {}.plus(one).plus(other))
    == copedent.open_note(string) + copedent.pull(one, string) + copedent.pull(other, string)
}
