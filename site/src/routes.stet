// Finds the ways to turn the strings that are ringing into another chord, without picking again.
import ./chords { Chord }
import ./copedent { Copedent, StringNumber }
import ./naming
import ./pedals { Pedals, combination_count }
import ./steel { BarPosition, Fret, Steel, all_frets, cents_per_fret, last_fret }

part proofs/routes

// Where to put the bar and the pedals, and the strings that go on ringing there. This is what the
// page shows and plays, for a suggestion or a column. The song's planner has its own form, Voicing.
pub data Route { fret: Fret, down: Pedals, strings: List<StringNumber> }

pub fn Route.reaches(self, chord: Chord, copedent: Copedent) -> Bool {
  claim never panics

  chord.is_made_by(@strings.map(string => copedent.note(string, @down) + @fret))
}

// Returns how far the bar has to move, in cents.
pub fn Route.travel(self, bar: BarPosition) -> Int { (@fret * cents_per_fret - bar).abs() }

pub data Search {
  copedent: Copedent,
  ringing: List<StringNumber>,
  chord: Chord,
  is_for_one_player: Bool = false,
}

// The search asks this as it goes. Dropping routes afterward would miss the ways that one player
// has by muting.
pub fn Search.permits(self, down: Pedals) -> Bool {
  claim if @is_for_one_player { result == down.can_be_held() } else { result }

  not @is_for_one_player or down.can_be_held()
}

// Returns the routes that keep every string ringing. If there are none, it returns those that get
// there by muting some.
pub fn Search.routes(self) -> List<Route> {
  claim every route in result { route.reaches(@chord, @copedent) }

  // One player is never asked for pedals that they can't hold.
  claim every route in result { route.down.can_be_held() or not @is_for_one_player }

  // Nobody is ever told to use a string that has stopped.
  claim every route in result {
    every string in route.strings { @ringing.has(string) }
  }

  // No way of getting there is missed, unless it only adds pedals to one that's offered.
  claim every fret: Fret {
    every down: Pedals {
      if @works(fret, down) {
        any route in result {
          route.fret == fret and route.down.is_within(down) and route.strings == @ringing
        }
      }
    }
  }

  // Nobody is told to mute a string if there's any way to keep them all.
  claim every route in result { route.strings == @ringing or @must_mute() }

  // If there's none, each fret that can make the chord has a route, and no way there mutes fewer.
  claim every way: Route {
    if @must_mute() and @allows(way) {
      any route in result { route.fret == way.fret and @kept_by(route) >= @kept_by(way) }
    }
  }

  // No route is listed twice, and no fret has two that mute.
  claim result.all_distinct(route => (route.fret, route.down))
  claim if @must_mute() { result.all_distinct(route => route.fret) }

  claim every route in result { @has_no_pedal_to_spare(route) }

  whole = all_frets.flat_map(fret => @whole_routes_at(fret))
  prove whole.all_distinct(route => (route.fret, route.down))
  prove if whole.first() is some(route) { @works(route.fret, route.down) }
  prove whole.is_empty() == @must_mute()
  if not whole.is_empty() { return whole }

  var muted = List<Route>()
  for fret in 0..=last_fret {
    invariant every route in muted { route.fret < fret }
    invariant every way: Route {
      if way.fret < fret and @allows(way) {
        any route in muted { route.fret == way.fret and @kept_by(route) >= @kept_by(way) }
      }
    }

    if @muted_route_at(fret) is some(route) { muted.push(route) }
  }

  muted
}

spec fn Search.must_mute(self) -> Bool {
  every fret: Fret {
    every down: Pedals { not @works(fret, down) }
  }
}

// Whether this is a way to the chord without picking, whatever it mutes.
spec fn Search.allows(self, way: Route) -> Bool {
  @permits(way.down)
    and way.reaches(@chord, @copedent)
    and every string in way.strings { @ringing.has(string) }
}

spec fn Search.kept_by(self, route: Route) -> Int {
  @ringing.count(string => route.strings.has(string))
}

// Whether letting up any one or more of its pedals would lose the chord.
spec fn Search.has_no_pedal_to_spare(self, route: Route) -> Bool {
  every fewer: Pedals {
    if fewer.is_within(route.down) and fewer != route.down {
      not Route { ..route, down: fewer }.reaches(@chord, @copedent)
    }
  }
}

fn Search.works(self, fret: Fret, down: Pedals) -> Bool {
  @permits(down) and Route { fret, down, strings: @ringing }.reaches(@chord, @copedent)
}

// Returns the routes to a fret that keep every string, apart from those with pedals to spare.
fn Search.whole_routes_at(self, fret: Fret) -> List<Route> {
  claim every route in result {
    route.fret == fret and route.strings == @ringing and route.reaches(@chord, @copedent)
  }

  claim every route in result { @permits(route.down) }

  claim every down: Pedals {
    if @works(fret, down) {
      any route in result { route.down.is_within(down) }
    }
  }

  claim result.all_distinct(route => (route.fret, route.down))
  claim every route in result { @has_no_pedal_to_spare(route) }

  // Counting upward comes to each combination before any that adds pedals to it.
  var found = List<Route>()
  for bits in 0..combination_count {
    invariant every tried: Pedals {
      if tried.bits < bits and @works(fret, tried) {
        any route in found { route.down.is_within(tried) }
      }
    }

    down = Pedals { bits: u8(bits) }
    if @works(fret, down) and not found.any(route => route.down.is_within(down)) {
      found.push(Route { fret, down, strings: @ringing })
    }
  }

  found
}

// Returns the route to a fret that mutes the fewest strings, and then uses the fewest pedals.
fn Search.muted_route_at(self, fret: Fret) -> Route? {
  claim if result is some(route) {
    route.fret == fret and @allows(route) and @has_no_pedal_to_spare(route)
  }

  claim every way: Route {
    if way.fret == fret and @allows(way) {
      result is some(route) and @kept_by(route) >= @kept_by(way)
    }
  }

  found = @muted_routes_at(fret)
  best = copy found.min_by(route => (-route.strings.size, route.down.list().size))
  prove every way: Route {
    if way.fret == fret and @allows(way) { best is some(route) and @beats(route, way) }
  } by {
    muting_more_never_helps(self, way)
  }

  if best is some(route) {
    proof the_best_has_no_pedal_to_spare(self, route)
  }

  best
}

// Returns a route for each combination of pedals that can make the chord at a fret.
fn Search.muted_routes_at(self, fret: Fret) -> List<Route> {
  claim every route in result {
    route.fret == fret and @allows(route) and route.strings.size == @kept_by(route)
  }

  claim every down: Pedals {
    route = @muting_what_clashes(fret, down)
    if @permits(down) and route.reaches(@chord, @copedent) { result.has(route) }
  }

  var found = List<Route>()
  for bits in 0..combination_count {
    invariant every tried: Pedals {
      earlier = @muting_what_clashes(fret, tried)
      if tried.bits < bits and @permits(tried) and earlier.reaches(@chord, @copedent) {
        found.has(earlier)
      }
    }

    down = Pedals { bits: u8(bits) }
    if not @permits(down) { continue }
    route = @muting_what_clashes(fret, down)
    if route.reaches(@chord, @copedent) { found.push(route) }
  }

  found
}

fn Search.muting_what_clashes(self, fret: Fret, down: Pedals) -> Route {
  claim result.strings.size == @kept_by(result)

  strings = @ringing.filter(string => @chord.has(@copedent.note(string, down) + fret))
  Route { fret, down, strings }
}

// Puts the routes in order of least bar movement, and those that tie in order of least footwork.
pub fn ranked(routes: [Route], bar: BarPosition, down: Pedals) -> List<Route> {
  claim is_permutation(result, routes)
  claim every i in 1..result.size {
    (result[i - 1].fret * 100 - bar).abs() <= (result[i].fret * 100 - bar).abs()
  }

  claim every i in 1..result.size {
    if result[i - 1].travel(bar) == result[i].travel(bar) {
      down.changes_to(result[i - 1].down) <= down.changes_to(result[i].down)
    }
  }

  routes.sorted_by(route => (route.travel(bar), down.changes_to(route.down)))
}

// Nobody who takes the first suggestion slides farther than they had to, to keep every string.
pub proof fn the_first_suggestion_is_the_nearest(search: Search, guitar: Steel, way: Route) {
  require way.strings == search.ringing and way.reaches(search.chord, search.copedent)
  require way.down.can_be_held() or not search.is_for_one_player

  spec listed = ranked(search.routes(), guitar.bar, guitar.down)
  claim listed.first() is some(first) and first.travel(guitar.bar) <= way.travel(guitar.bar)

  prove search.works(way.fret, way.down)
}

// The search and the readout never disagree. A route reaches a chord just if a guitar that has
// followed it would be given that chord's name.
pub proof fn a_route_ends_at_its_name(
  route: Route,
  chord: Chord,
  copedent: Copedent,
  guitar: Steel,
) {
  require guitar.bar == route.fret * 100 and guitar.down == route.down
  require guitar.ringing() == route.strings
  claim route.reaches(chord, copedent)
    == (naming.of(guitar.heard(copedent), preferred: chord).chord == chord)
}
