// Plays the song's columns on the guitar.
import ./copedent { all_strings }
import ./player
import ./readout
import ./songbook

// The song may have got shorter since a finger landed on this column.
pub fn hear(index: Int) {
  column = songbook.arranged.columns.get(index) else return
  route = column.route else return player.mute(all_strings)
  player.follow(route)
  player.pick(player.guitar.fading_among(route.strings))
  readout.name_as(column.entry)
}
