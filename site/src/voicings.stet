// Finds the ways for one player to make a song's chord, on strings as close to a grip as can be.
import ./chords { Chord }
import ./copedent { Copedent, StringNumber, all_strings, string_count }
import ./notes { PitchClass, pitch_class }
import ./pedals { Pedals }
import ./routes { Route }
import ./steel { Fret, last_fret }
import ./string_sets { StringSet }

part proofs/voicings

// This is a Route in the planner's form. A suggestion starts from the strings that are ringing, so
// a list suits it. The planner chooses among all 1,024 sets of strings, so it keeps each as bits,
// which are quick to copy and to compare with the grip. A finished plan is turned into Routes.
pub data Voicing { fret: Fret, down: Pedals, strings: StringSet }

pub fn Voicing.route(self) -> Route { Route { fret: @fret, down: @down, strings: @strings.list() } }

pub data Request { copedent: Copedent, grip: StringSet, chord: Chord, pin: Fret? = none }

// Whether one player can make the chord this way, on its own fret if it's pinned.
pub spec fn Request.allows(self, way: Voicing) -> Bool {
  way.down.can_be_held()
    and (@pin is none or @pin == way.fret)
    and way.route().reaches(@chord, @copedent)
}

// Whether a plan may use this way. No other may add and drop fewer of the grip's strings.
pub spec fn Request.accepts(self, way: Voicing) -> Bool {
  @allows(way) and @needs_every_pedal(way) and every other: Voicing {
    if @allows(other) {
      @grip.changes_to(way.strings) <= @grip.changes_to(other.strings)
    }
  }
}

pub spec fn Request.needs_every_pedal(self, way: Voicing) -> Bool {
  every fewer: Pedals {
    if fewer.is_within(way.down) and fewer != way.down {
      not Voicing { ..way, down: fewer }.route().reaches(@chord, @copedent)
    }
  }
}

pub spec fn Request.cannot_be_made(self) -> Bool {
  every way: Voicing { not @allows(way) }
}

// A fret and pedals, with the strings that fit the chord there, and those that give each tone that
// it needs. These rule out most choices of strings without working out a note.
data Place { fret: Fret, down: Pedals, fitting: StringSet, sources: List<StringSet> }

fn Place.may_use(self, strings: StringSet) -> Bool {
  strings.is_within(@fitting) and @sources.all(source => source.overlaps(strings))
}

// Returns a voicing for each fret and combination of pedals that a plan may use for the chord.
pub fn Request.voicings(self) -> List<Voicing> {
  claim every way in result { @accepts(way) }
  claim result.is_empty() == @cannot_be_made()
  claim every way: Voicing {
    if @accepts(way) {
      any listed in result { listed.fret == way.fret and listed.down == way.down }
    }
  }

  holdable = pedals.all_that_can_be_held()
  places = holdable.flat_map(down => @places_with(down))
  prove every place in places {
    place.down.can_be_held() and (@pin is none or @pin == place.fret)
  }

  prove every way: Voicing {
    if @allows(way) {
      any place in places { place.admits(way) }
    }
  } by {
    prove holdable.has(way.down)
  }

  for changes in 0..string_count + 1 {
    invariant every way: Voicing {
      if @allows(way) { @grip.changes_to(way.strings) >= changes }
    }

    found = @voicings_among(places, @grip.all_at(changes))
    if not found.is_empty() { return found }
    prove every way: Voicing {
      if @allows(way) { @grip.changes_to(way.strings) != changes }
    } by {
      spare_pedals_can_go(self, way)
    }
  }

  []
}

fn Request.places_with(self, down: Pedals) -> List<Place> {
  claim every place in result { place.down == down and (@pin is none or @pin == place.fret) }
  claim every way: Voicing {
    if way.down == down and @allows(way) {
      any place in result { place.admits(way) }
    }
  }

  open = all_strings.map(string => pitch_class(@copedent.note(string, down)))
  var places = List<Place>()
  for fret in 0..last_fret + 1 {
    invariant every way: Voicing {
      if way.fret < fret and way.down == down and @allows(way) {
        any place in places { place.admits(way) }
      }
    }

    if @pin is not none and @pin != fret { continue }
    if @place_at(fret, down, open) is some(place) { places.push(place) }
  }

  places
}

// `open` has each string's note with these pedals, and no bar. This returns none if no string gives
// one of the tones that the chord needs.
fn Request.place_at(self, fret: Fret, down: Pedals, open: [PitchClass]) -> Place? {
  proved require @are_open_notes(open, down)
  claim if result is some(place) { place.fret == fret and place.down == down }
  claim every way: Voicing {
    if way.fret == fret and way.down == down and @allows(way) {
      result is some(place) and place.admits(way)
    }
  }

  prove every way: Voicing {
    if way.fret == fret and way.down == down and @allows(way) { @has_just_its_tones(way, open) }
  } by {
    a_chord_has_just_its_tones(self, way, open)
  }

  needs = @chord.quality.needs
  if not needs.all(tone => open.has(@open_note_for(tone, fret))) { return none }
  fitting = string_sets.of(string => @chord.has(open[string - 1] + fret))
  sources = needs.map(tone => strings_tuned_to(@open_note_for(tone, fret), open))
  Place { fret, down, fitting, sources }
}

fn strings_tuned_to(note: PitchClass, open: [PitchClass]) -> StringSet {
  proved require open.size == string_count
  claim never panics
  claim every string: StringNumber { result.has(string) == (open[string - 1] == note) }

  string_sets.of(string => open[string - 1] == note)
}

// Returns the note that the bar raises to this tone of the chord.
fn Request.open_note_for(self, tone: PitchClass, fret: Fret) -> PitchClass {
  pitch_class(@chord.root + tone - fret)
}

fn Request.voicings_among(self, places: [Place], choices: [StringSet]) -> List<Voicing> {
  proved require every place in places {
    place.down.can_be_held() and (@pin is none or @pin == place.fret)
  }

  claim every way in result {
    @allows(way) and @needs_every_pedal(way) and choices.has(way.strings)
  }

  claim every way: Voicing {
    if @allows(way)
        and @needs_every_pedal(way)
        and choices.has(way.strings)
        and (any place in places { place.admits(way) }) {
      any listed in result { listed.fret == way.fret and listed.down == way.down }
    }
  }

  places.filter_map(place => @voicing_at(place, choices))
}

// Returns the voicing on the first choice of strings that makes the chord and needs every pedal.
fn Request.voicing_at(self, place: Place, choices: [StringSet]) -> Voicing? {
  claim if result is some(way) {
    way.fret == place.fret
      and way.down == place.down
      and choices.has(way.strings)
      and @is_made_by(way)
      and @needs_every_pedal(way)
  }

  claim every way: Voicing {
    if place.admits(way) and choices.has(way.strings) and @allows(way) and @needs_every_pedal(way) {
      result is not none
    }
  }

  for strings in choices {
    if not place.may_use(strings) { continue }
    way = Voicing { fret: place.fret, down: place.down, strings }
    if not @can_spare_a_pedal(way) and @is_made_by(way) { return way }
  }

  none
}

fn Request.is_made_by(self, way: Voicing) -> Bool { way.route().reaches(@chord, @copedent) }

fn Request.can_spare_a_pedal(self, way: Voicing) -> Bool {
  claim result == not @needs_every_pedal(way)

  // Letting a pedal up always gives a lower number.
  for bits in 0..way.down.bits {
    invariant every tried: Pedals {
      if tried.bits < bits and tried.is_within(way.down) {
        not @is_made_by(Voicing { ..way, down: tried })
      }
    }

    fewer = Pedals { bits }
    if fewer.is_within(way.down) and @is_made_by(Voicing { ..way, down: fewer }) { return true }
  }

  false
}
