// The chords that have been asked for, under Melt into and by the song. Notes with several names go
// by one of these if they can.
import ./chart { Entry }
import ./chords { Chord }
import ./player

pub var wanted = Chord { root: 0, quality: :major }

// This is the song's chord that was last heard, until something else is asked for or all is silent.
pub var from_song: Entry? = none

pub fn ask_for(chord: Chord) {
  @wanted = chord
  forget_song()
}

pub fn name_as(entry: Entry) { @from_song = entry }

pub fn forget_song() { @from_song = none }

task forget_in_silence {
  run while player.ringing.is_empty()

  forget_song()
}
