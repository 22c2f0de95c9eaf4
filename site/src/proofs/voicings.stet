// The lemmas behind the claims about voicings.
part of voicings

spec fn Place.admits(self, way: Voicing) -> Bool {
  @fret == way.fret and @down == way.down and @may_use(way.strings)
}

spec fn Request.are_open_notes(self, open: [PitchClass], down: Pedals) -> Bool {
  open.size == string_count and every string: StringNumber {
    open[string - 1] == @copedent.note(string, down).floor_mod(12)
  }
}

spec fn Request.has_just_its_tones(self, way: Voicing, open: [PitchClass]) -> Bool {
  open.size == string_count
    and (every string: StringNumber {
      if way.strings.has(string) { @chord.has(open[string - 1] + way.fret) }
    })
    and every tone in @chord.quality.needs {
      any string: StringNumber {
        way.strings.has(string) and open[string - 1] == @open_note_for(tone, way.fret)
      }
    }
}

// This is why a place rules out no choice of strings that makes the chord.
proof fn a_chord_has_just_its_tones(request: Request, way: Voicing, open: [PitchClass]) {
  require request.allows(way) and request.are_open_notes(open, way.down)
  claim request.has_just_its_tones(way, open)

  spec strings = way.strings.list()
  spec heard = strings.map(string => request.copedent.note(string, way.down) + way.fret)
  prove request.chord.is_made_by(heard)
  prove every i in 0..strings.size {
    way.strings.has(strings[i])
      and request.chord.has(heard[i])
      and (heard[i] - request.chord.root).floor_mod(12)
        == (open[strings[i] - 1] + way.fret - request.chord.root).floor_mod(12)
  }

  prove every i in 0..strings.size { request.chord.has(open[strings[i] - 1] + way.fret) }
  prove every tone in request.chord.quality.needs {
    any i in 0..strings.size { (heard[i] - request.chord.root).floor_mod(12) == tone }
  }
}

// This is why asking for no spare pedal never takes a chord farther from the grip.
proof fn spare_pedals_can_go(request: Request, way: Voicing) {
  require request.allows(way)
  claim request.has_a_lean_form(way)
  decreases way.down.bits

  prove every fewer: Pedals {
    if fewer.is_within(way.down)
        and fewer != way.down
        and Voicing { ..way, down: fewer }.route().reaches(request.chord, request.copedent) {
      request.has_a_lean_form(way)
    }
  } by {
    spare_pedals_can_go(request, Voicing { ..way, down: fewer })
  }
}

spec fn Request.has_a_lean_form(self, way: Voicing) -> Bool {
  any lean: Voicing {
    lean.strings == way.strings and @allows(lean) and @needs_every_pedal(lean)
  }
}
