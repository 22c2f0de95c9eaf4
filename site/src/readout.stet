// The name of whatever is ringing.
import ./asked
import ./naming
import ./notes
import ./player

live as_written = if asked.from_song is some(entry) {
  naming.as_written(player.heard, entry)
} else {
  none
}

pub live named = @as_written else naming.of(player.heard, preferred: asked.wanted)

live position = {
  cents = player.guitar.cents_off_fret()
  fret = "Fret {player.guitar.nearest_fret()}"
  if cents == 0 { fret } else { "{fret} {notes.signed(cents)}¢" }
}

pub view Readout() {
  <div class="readout">
    <div role="status">
      if not @named.symbol.is_empty() { <p class="symbol">{@named.symbol}</p> }
      <p class="words">
        {@named.words}
        if not @named.other_names.is_empty() {
          ", or {@named.other_names.map(chord => chord.symbol()).join(", ")}"
        }
      </p>
    </div>
    <p class="position">{@position}</p>
  </div>
}
