// Arranges a song, and writes it as tab.
import ./chart { Entry }
import ./copedent { Copedent, StringNumber }
import ./plans
import ./routes { Route }
import ./string_sets { StringSet }
import ./voicings { Request, Voicing }

// A column with no route is a rest.
pub data Column { entry: Entry, route: Route? }

pub data Tablature { columns: List<Column> = [], frets_moved: Int = 0 }

pub fn arrange(entries: [Entry], copedent: Copedent, grip: [StringNumber]) -> Tablature {
  claim result.columns.map(column => column.entry) == entries

  // Nobody is shown a wrong chord, one that they can't hold, or one that's off its pin.
  claim every column in result.columns {
    if column.route is some(route) {
      route.reaches(column.entry.chord, copedent)
        and route.down.can_be_held()
        and (column.entry.pin is none or column.entry.pin == route.fret)
    }
  }

  // The tab and its total are those of a plan that no other within the rules comes before.
  claim any moves: List<Voicing?> {
    result.shows(moves) and plans.is_best(moves, requests_for(entries, copedent, StringSet(grip)))
  }

  plan = plans.best(requests_for(entries, copedent, StringSet(grip)))
  columns =
    List.filled_by(entries.size, i => Column { entry: entries[i], route: plan.moves[i]?.route() })
  Tablature { columns, frets_moved: plan.frets }
}

fn requests_for(entries: [Entry], copedent: Copedent, grip: StringSet) -> List<Request> {
  entries.map(entry => Request { copedent, grip, chord: entry.chord, pin: entry.pin })
}

spec fn Tablature.shows(self, moves: [Voicing?]) -> Bool {
  @frets_moved == plans.bar_movement(moves)
    and @columns.size == moves.size
    and every i, column in @columns { column.route == moves[i]?.route() }
}

// Returns what's written on a string's line, such as "3A". It's empty if the string isn't used.
pub fn Column.mark(self, string: StringNumber, copedent: Copedent) -> Text {
  route = @route else return ""
  if not route.strings.has(string) { return "" }
  pulling = copedent.pulling(string, route.down).list()
  "{route.fret}{pulling.map(pedal => pedal.letter).join("")}"
}
