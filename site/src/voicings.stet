// Finds the ways for one player to make a song's chord, on strings as close to a grip as can be.
import ./chords { Chord }
import ./copedent { Copedent, all_strings, string_count }
import ./notes { PitchClass, pitch_class }
import ./pedals { Pedals }
import ./routes { Route }
import ./steel { Fret, all_frets }
import ./string_sets { StringSet }

const holdable = pedals.all_that_can_be_held()

pub data Voicing { fret: Fret, down: Pedals, strings: StringSet }

pub fn Voicing.route(self) -> Route { Route { fret: @fret, down: @down, strings: @strings.list() } }

pub data Request { copedent: Copedent, grip: StringSet, chord: Chord, pin: Fret? = none }

// A fret and pedals, with the strings that fit the chord there, and those that give each tone that
// it needs. These rule out most choices of strings without working out a note.
data Place { fret: Fret, down: Pedals, fitting: StringSet, sources: List<StringSet> }

// Returns a voicing for each fret and combination of pedals that a plan may use for the chord.
pub fn Request.voicings(self) -> List<Voicing> {
  places = holdable.flat_map(down => @places_with(down))
  for changes in 0..=string_count {
    choices = @grip.all_at(changes)
    found = places.filter_map(place => @voicing_at(place, choices))
    if not found.is_empty() { return found }
  }

  []
}

// Leaves out the frets where no string gives one of the tones that the chord needs.
fn Request.places_with(self, down: Pedals) -> List<Place> {
  open = all_strings.map(string => pitch_class(@copedent.note(string, down)))
  var places = List<Place>()
  for fret in all_frets {
    if @pin is not none and @pin != fret { continue }
    needs = @chord.quality.needs
    if not needs.all(tone => open.has(@open_note_for(tone, fret))) { continue }
    fitting = string_sets.of(string => @chord.has(open[string - 1] + fret))
    sources = needs.map(tone => {
      wanted = @open_note_for(tone, fret)
      string_sets.of(string => open[string - 1] == wanted)
    })

    places.push(Place { fret, down, fitting, sources })
  }

  places
}

// Returns the note that the bar raises to this tone of the chord.
fn Request.open_note_for(self, tone: PitchClass, fret: Fret) -> PitchClass {
  pitch_class(@chord.root + tone - fret)
}

// Returns the voicing on the first choice of strings that makes the chord and needs every pedal.
fn Request.voicing_at(self, place: Place, choices: [StringSet]) -> Voicing? {
  for strings in choices {
    if not strings.is_within(place.fitting) { continue }
    if not place.sources.all(source => source.overlaps(strings)) { continue }
    way = Voicing { fret: place.fret, down: place.down, strings }
    if not @can_spare_a_pedal(way) and @is_made_by(way) { return way }
  }

  none
}

fn Request.is_made_by(self, way: Voicing) -> Bool { way.route().reaches(@chord, @copedent) }

fn Request.can_spare_a_pedal(self, way: Voicing) -> Bool {
  holdable.any(
    fewer => fewer.is_within(way.down)
      and fewer != way.down
      and @is_made_by(Voicing { ..way, down: fewer })
  )
}
