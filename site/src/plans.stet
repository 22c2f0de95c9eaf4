// Chooses a voicing for each of a song's chords, so that the bar moves as little as it can.
import ./pedals { Pedals }
import ./voicings { Request, Voicing }

part proofs/plans

// A move is none for a chord that can't be made. `opening` is the first that can, and the costs run
// from there to the end.
pub data Plan {
  moves: List<Voicing?> = [],
  opening: Voicing? = none,
  frets: Int = 0,
  pedal_changes: Int = 0,
}

// Whether each chord has a voicing that the rules accept, or is a rest because there's none.
pub spec fn keeps_the_rules(moves: [Voicing?], song: [Request]) -> Bool {
  moves.size == song.size and every i, move in moves {
    if move is some(way) { song[i].accepts(way) } else { song[i].cannot_be_made() }
  }
}

pub spec fn first_played(moves: [Voicing?]) -> Voicing? {
  if moves.is_empty() { return none }
  if moves[0] is none { first_played(moves[1..]) } else { moves[0] }
}

// This counts the frets from each chord that's played to the next, across any rests.
pub spec fn bar_movement(moves: [Voicing?]) -> Int {
  if moves.is_empty() { return 0 }
  later = bar_movement(moves[1..])
  if moves[0] is some(way) and first_played(moves[1..]) is some(next) {
    (way.fret - next.fret).abs() + later
  } else {
    later
  }
}

// This counts the presses and releases that take these pedals through the moves.
pub spec fn footwork(down: Pedals, moves: [Voicing?]) -> Int {
  if moves.is_empty() { return 0 }
  way = moves[0] else return footwork(down, moves[1..])
  down.changes_to(way.down) + footwork(way.down, moves[1..])
}

// Tuples compare by their first parts, then their second, and then their third.
pub spec fn standing(moves: [Voicing?]) -> (Int, Int, Int) {
  (bar_movement(moves), footwork(Pedals {}, moves), Int(first_played(moves)?.fret else 0))
}

pub spec fn is_best(moves: [Voicing?], song: [Request]) -> Bool {
  keeps_the_rules(moves, song) and every other: List<Voicing?> {
    if keeps_the_rules(other, song) { standing(moves) <= standing(other) }
  }
}

pub fn best(song: [Request]) -> Plan {
  claim is_best(result.moves, song) and result.frets == bar_movement(result.moves)

  plans = best_endings(song)
  chosen = copy plans.min_by(plan => plan.rank()) else panic("every song has a plan")
  prove every other: List<Voicing?> {
    if keeps_the_rules(other, song) { standing(chosen.moves) <= standing(other) }
  } by {
    footwork_splits(Pedals {}, other)
    footwork_splits(Pedals {}, chosen.moves)
  }

  chosen
}

// Plans go by their bar movement, then their footwork with all pedals up at first, then their fret.
fn Plan.rank(self) -> (Int, Int, Int) {
  first = @opening else return (0, 0, 0)
  (@frets, Pedals {}.changes_to(first.down) + @pedal_changes, first.fret)
}

// Returns the best plan that opens with each voicing. Whatever comes before these chords, the best
// plan for the whole song ends with one of them.
fn best_endings(song: [Request]) -> List<Plan> {
  claim not result.is_empty()
  claim every plan in result { keeps_the_rules(plan.moves, song) and plan.adds_up() }
  claim every other: List<Voicing?> {
    if keeps_the_rules(other, song) {
      any plan in result { plan.rivals(other) }
    }
  }

  request = song.first() else return [Plan {}]
  (ways, endings) = (request.voicings(), best_endings(song[1..]))
  prove every other: List<Voicing?> {
    if keeps_the_rules(other, song) {
      keeps_the_rules(other[1..], song[1..]) and any ending in endings { ending.rivals(other[1..]) }
    }
  }

  if ways.is_empty() { return endings.map(ending => ending.after_rest()) }
  ways.map(way => best_from(way, endings))
}

fn best_from(way: Voicing, endings: [Plan]) -> Plan {
  proved require every ending in endings { ending.adds_up() }
  claim result.adds_up() and any ending in endings { result.moves == [some(way)] + ending.moves }
  claim every other: List<Voicing?> {
    if other.first() is some(some(first))
        and first.fret == way.fret
        and first.down == way.down
        and (any ending in endings { ending.rivals(other[1..]) }) {
      result.rivals(other)
    }
  }

  ending = endings.min_by(plan => plan.cost_after(way)) else panic("every song has a plan")
  (frets, pedal_changes) = ending.cost_after(way)
  moves = [some(way)] + ending.moves
  proof footwork_splits(way.down, ending.moves)
  prove every other: List<Voicing?> {
    if other.first() is some(some(first)) and first.down == way.down {
      later_footwork(other) == footwork_into(way.down, other[1..]) + later_footwork(other[1..])
    }
  } by {
    footwork_splits(way.down, other[1..])
  }

  Plan { moves, opening: way, frets, pedal_changes }
}

fn Plan.after_rest(self) -> Plan {
  claim result.moves == [none] + @moves and result.moves[1..] == @moves
  claim if @adds_up() { result.adds_up() }
  claim every other: List<Voicing?> {
    if other.first() is some(none) and @rivals(other[1..]) { result.rivals(other) }
  }

  Plan { ..self, moves: [none] + @moves }
}

fn Plan.cost_after(self, way: Voicing) -> (Int, Int) {
  next = @opening else return (0, 0)
  ((way.fret - next.fret).abs() + @frets, way.down.changes_to(next.down) + @pedal_changes)
}
