// Arranges a song, and writes it as tab.
import ./chart { Entry }
import ./copedent { Copedent, StringNumber }
import ./plans
import ./routes { Route }
import ./string_sets { StringSet }
import ./voicings { Request }

// A column with no route is a rest.
pub data Column { entry: Entry, route: Route? }

pub data Tablature { columns: List<Column> = [], frets_moved: Int = 0 }

pub fn arrange(entries: [Entry], copedent: Copedent, grip: [StringNumber]) -> Tablature {
  strings = StringSet(grip)
  plan = plans.best(entries.map(entry => Request {
    copedent,
    grip: strings,
    chord: entry.chord,
    pin: entry.pin,
  }))

  columns =
    List.filled_by(entries.size, i => Column { entry: entries[i], route: plan.moves[i]?.route() })
  Tablature { columns, frets_moved: plan.frets }
}

// Returns what's written on a string's line, such as "3A". It's empty if the string isn't used.
pub fn Column.mark(self, string: StringNumber, copedent: Copedent) -> Text {
  route = @route else return ""
  if not route.strings.has(string) { return "" }
  pulling = route.down.list().filter(pedal => copedent.pull(pedal, string) != 0)
  "{route.fret}{pulling.map(pedal => pedal.letter).join("")}"
}
