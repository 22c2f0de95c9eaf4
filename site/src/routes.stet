// Finds the ways to turn the strings that are ringing into another chord, without picking again.
import ./chords { Chord }
import ./copedent { Copedent, StringNumber }
import ./pedals { Pedals, combination_count }
import ./steel { BarPosition, Fret, all_frets, cents_per_fret }

// Where to put the bar and the pedals, and the strings that go on ringing there.
pub data Route { fret: Fret, down: Pedals, strings: List<StringNumber> }

pub fn Route.reaches(self, chord: Chord, copedent: Copedent) -> Bool {
  chord.is_made_by(@strings.map(string => copedent.note(string, @down) + @fret))
}

// Returns how far the bar has to move, in cents.
pub fn Route.travel(self, bar: BarPosition) -> Int { (@fret * cents_per_fret - bar).abs() }

pub data Search { copedent: Copedent, ringing: List<StringNumber>, chord: Chord }

// Returns the routes that keep every string ringing. If there are none, it returns those that get
// there by muting some.
pub fn Search.routes(self) -> List<Route> {
  claim every route in result { route.reaches(@chord, @copedent) }

  // Nobody is ever told to use a string that has stopped.
  claim every route in result {
    every string in route.strings { @ringing.has(string) }
  }

  // No way of getting there is missed, unless it only adds pedals to one that's offered.
  claim every fret: Fret {
    every down: Pedals {
      if @works(fret, down) {
        any route in result {
          route.fret == fret and route.down.is_within(down) and route.strings == @ringing
        }
      }
    }
  }

  whole = all_frets.flat_map(fret => @whole_routes_at(fret))
  if whole.is_empty() { all_frets.filter_map(fret => @muted_route_at(fret)) } else { whole }
}

fn Search.works(self, fret: Fret, down: Pedals) -> Bool {
  Route { fret, down, strings: @ringing }.reaches(@chord, @copedent)
}

// Returns the routes to a fret that keep every string, apart from those with pedals to spare.
fn Search.whole_routes_at(self, fret: Fret) -> List<Route> {
  claim every route in result {
    route.fret == fret and route.strings == @ringing and route.reaches(@chord, @copedent)
  }

  claim every down: Pedals {
    if @works(fret, down) {
      any route in result { route.down.is_within(down) }
    }
  }

  // Counting upward comes to each combination before any that adds pedals to it.
  var found = List<Route>()
  for bits in 0..combination_count {
    invariant every tried: Pedals {
      if tried.bits < bits and @works(fret, tried) {
        any route in found { route.down.is_within(tried) }
      }
    }

    down = Pedals { bits: u8(bits) }
    if @works(fret, down) and not found.any(route => route.down.is_within(down)) {
      found.push(Route { fret, down, strings: @ringing })
    }
  }

  found
}

// Returns the route to a fret that mutes the fewest strings, and then uses the fewest pedals.
fn Search.muted_route_at(self, fret: Fret) -> Route? {
  claim if result is some(route) { route.reaches(@chord, @copedent) }
  claim if result is some(route) {
    every string in route.strings { @ringing.has(string) }
  }

  var found = List<Route>()
  for bits in 0..combination_count {
    down = Pedals { bits: u8(bits) }
    strings = @ringing.filter(string => @chord.has(@copedent.note(string, down) + fret))
    route = Route { fret, down, strings }
    if route.reaches(@chord, @copedent) { found.push(route) }
  }

  found.min_by(route => (-route.strings.size, route.down.list().size))
}

// Puts the routes in order of least bar movement, and those that tie in order of least footwork.
pub fn ranked(routes: [Route], bar: BarPosition, down: Pedals) -> List<Route> {
  claim is_permutation(result, routes)
  claim every i in 1..result.size {
    (result[i - 1].fret * 100 - bar).abs() <= (result[i].fret * 100 - bar).abs()
  }

  routes.sorted_by(route => (route.travel(bar), down.changes_to(route.down)))
}
