// The lemmas behind the claims about routes that mute.
part of routes

// Whether a route keeps more strings than another way does, or as many with no more pedals.
spec fn Search.beats(self, route: Route, way: Route) -> Bool {
  @kept_by(route) > @kept_by(way)
    or (@kept_by(route) == @kept_by(way) and route.down.list().size <= way.down.list().size)
}

// This is why the search tries only one choice of strings for each fret and combination of pedals.
proof fn muting_more_never_helps(search: Search, way: Route) {
  require search.allows(way)

  spec fullest = search.muting_what_clashes(way.fret, way.down)
  claim fullest.reaches(search.chord, search.copedent)
  claim search.kept_by(fullest) >= search.kept_by(way)

  spec heard = way.strings.map(string => search.copedent.note(string, way.down) + way.fret)
  prove every i in 0..way.strings.size {
    search.chord.has(heard[i]) and fullest.strings.has(way.strings[i])
  }

  spec all_heard = fullest.strings.map(string => search.copedent.note(string, way.down) + way.fret)
  prove every note in heard { all_heard.has(note) }
  adding_its_own_notes_keeps_a_chord(search.chord, heard, all_heard)
}

proof fn adding_its_own_notes_keeps_a_chord(chord: Chord, few: [Int], more: [Int]) {
  require chord.is_made_by(few)
  require every note in few { more.has(note) }
  require every note in more { chord.has(note) }
  claim chord.is_made_by(more)
}

proof fn the_best_has_no_pedal_to_spare(search: Search, best: Route) {
  require search.allows(best)
  require every way: Route {
    if way.fret == best.fret and search.allows(way) { search.beats(best, way) }
  }

  claim search.has_no_pedal_to_spare(best)

  prove every fewer: Pedals {
    if fewer.is_within(best.down) and fewer != best.down {
      not search.allows(Route { ..best, down: fewer })
    }
  } by {
    letting_up_leaves_fewer(fewer, best.down)
  }
}

proof fn letting_up_leaves_fewer(fewer: Pedals, more: Pedals) {
  require fewer.is_within(more) and fewer != more
  claim fewer.list().size < more.list().size
}
