// The name of whatever is ringing.
import ./chart { Entry }
import ./finder
import ./naming
import ./notes
import ./player

// This is the song's chord that was last heard, until something else is asked for or all is silent.
var from_song: Entry? = none

live as_written = if @from_song is some(entry) {
  naming.as_written(player.heard, entry)
} else {
  none
}

pub live named = @as_written else naming.of(player.heard, preferred: finder.wanted)

pub fn name_as(entry: Entry) { @from_song = entry }

pub fn forget_song() { @from_song = none }

task forget_in_silence {
  run while player.ringing.is_empty()

  forget_song()
}

live position = {
  cents = player.guitar.cents_off_fret()
  fret = "Fret {player.guitar.nearest_fret()}"
  if cents == 0 { fret } else { "{fret} {notes.signed(cents)}¢" }
}

pub view Readout() {
  <div class="readout">
    <div role="status">
      if not @named.symbol.is_empty() { <p class="symbol">{@named.symbol}</p> }
      <p class="words">
        {@named.words}
        if not @named.other_names.is_empty() {
          ", or {@named.other_names.map(chord => chord.symbol()).join(", ")}"
        }
      </p>
    </div>
    <p class="position">{@position}</p>
  </div>
}
