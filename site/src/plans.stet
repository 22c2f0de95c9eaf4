// Chooses a voicing for each of a song's chords, so that the bar moves as little as it can.
import ./pedals { Pedals }
import ./voicings { Request, Voicing }

// A move is none for a chord that can't be made. `opening` is the first that can, and the costs run
// from there to the end.
pub data Plan {
  moves: List<Voicing?> = [],
  opening: Voicing? = none,
  frets: Int = 0,
  pedal_changes: Int = 0,
}

pub fn best(song: [Request]) -> Plan {
  best_endings(song).min_by(plan => plan.rank()) else panic("every song has a plan")
}

// Plans go by their bar movement, then their footwork with all pedals up at first, then their fret.
fn Plan.rank(self) -> (Int, Int, Int) {
  first = @opening else return (0, 0, 0)
  (@frets, Pedals {}.changes_to(first.down) + @pedal_changes, first.fret)
}

// Returns the best plan that opens with each voicing. Whatever comes before these chords, the best
// plan for the whole song ends with one of them.
fn best_endings(song: [Request]) -> List<Plan> {
  request = song.first() else return [Plan {}]
  (ways, endings) = (request.voicings(), best_endings(song[1..]))
  if ways.is_empty() { return endings.map(ending => ending.after_rest()) }
  ways.map(way => best_from(way, endings))
}

fn best_from(way: Voicing, endings: [Plan]) -> Plan {
  ending = endings.min_by(plan => plan.cost_after(way)) else panic("every song has a plan")
  (frets, pedal_changes) = ending.cost_after(way)
  Plan { moves: [some(way)] + ending.moves, opening: way, frets, pedal_changes }
}

fn Plan.after_rest(self) -> Plan { Plan { ..self, moves: [none] + @moves } }

fn Plan.cost_after(self, way: Voicing) -> (Int, Int) {
  next = @opening else return (0, 0)
  ((way.fret - next.fret).abs() + @frets, way.down.changes_to(next.down) + @pedal_changes)
}
