// Keeps strings in phase while they're on one note, so that they add up and never cancel. Octaves
// count too, since a lower string's overtone is on the higher one's note.
import ./voice { Cue, Voice }

// Strings are known here by their places in the lists of cues and voices.
data Pair { follower: Int, leader: Int }

// `arrivals` has the strings in the order that they came to their notes. A string only follows one
// that came before it, so a bend or a pick never disturbs a string that's already there.
pub type Unisons { arrivals: List<Int>, pairs: List<Pair> = [] }

pub fn Unisons.new(string_count: Size) -> Unisons {
  Unisons { arrivals: List.filled_by(string_count, i => i) }
}

pub fn Unisons.follow(edit self, before: [Cue], cues: [Cue]) {
  @arrivals.sort_by(i => (before[i].life == 0.0, before[i].note != cues[i].note))
  ringing = @arrivals.filter(i => cues[i].life > 0.0)
  @pairs.clear()
  for rank, follower in ringing {
    earlier = ringing[..rank].filter(i => are_octaves_apart(cues[i], cues[follower]))

    // To be in step with the lowest is to be in step with all, which isn't so of a higher one.
    if earlier.min_by(i => cues[i].note) is some(leader) { @pairs.push(Pair { follower, leader }) }
  }
}

fn are_octaves_apart(one: Cue, other: Cue) -> Bool { (one.note - other.note).round() % 12.0 == 0.0 }

pub fn Unisons.keep_in_step(self, edit voices: [Voice]) {
  for pair in @pairs {
    (note, phase) = (voices[pair.leader].cue.note, voices[pair.leader].settled_phase())
    voices[pair.follower].keep_step(note, phase)
  }
}
