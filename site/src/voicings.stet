// Finds the ways for one player to make a song's chord, on strings as close to a grip as can be.
import ./chords { Chord }
import ./copedent { Copedent, all_strings, string_count }
import ./pedals { Pedals }
import ./routes { Route }
import ./steel { Fret, all_frets }
import ./string_sets { StringSet }

pub data Voicing { fret: Fret, down: Pedals, strings: StringSet }

pub fn Voicing.route(self) -> Route { Route { fret: @fret, down: @down, strings: @strings.list() } }

pub data Request { copedent: Copedent, grip: StringSet, chord: Chord, pin: Fret? = none }

// Returns a voicing for each fret and combination of pedals that a plan may use for the chord.
pub fn Request.voicings(self) -> List<Voicing> {
  holdable = pedals.all_that_can_be_held()
  fullest = holdable.flat_map(down => @fullest_with(down))
  for changes in 0..=string_count {
    choices = @grip.all_at(changes)
    found = fullest.filter_map(way => @thinned(way, choices, holdable))
    if not found.is_empty() { return found }
  }

  []
}

fn Request.is_made_by(self, way: Voicing) -> Bool { way.route().reaches(@chord, @copedent) }

// Returns a voicing for each fret where these pedals can make the chord, on every string that fits.
fn Request.fullest_with(self, down: Pedals) -> List<Voicing> {
  frets = all_frets.filter(fret => @pin is none or @pin == fret)
  frets
    .map(fret => Voicing { fret, down, strings: @fitting(fret, down) })
    .filter(way => @is_made_by(way))
}

fn Request.fitting(self, fret: Fret, down: Pedals) -> StringSet {
  StringSet(all_strings.filter(string => @chord.has(@copedent.note(string, down) + fret)))
}

// Returns the voicing on the first choice of strings that makes the chord and needs every pedal.
fn Request.thinned(self, fullest: Voicing, choices: [StringSet], holdable: [Pedals]) -> Voicing? {
  for strings in choices {
    if not strings.is_within(fullest.strings) { continue }
    way = Voicing { ..fullest, strings }
    if @is_made_by(way) and not @can_spare_a_pedal(way, holdable) { return way }
  }

  none
}

fn Request.can_spare_a_pedal(self, way: Voicing, holdable: [Pedals]) -> Bool {
  holdable.any(
    fewer => fewer.is_within(way.down)
      and fewer != way.down
      and @is_made_by(Voicing { ..way, down: fewer })
  )
}
