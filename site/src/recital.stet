// Plays the song's columns on the guitar.
import ./copedent { all_strings }
import ./player
import ./readout
import ./setup
import ./songbook

const column_time = 2s

var reached = 0

// Any touch of the guitar beyond this count wasn't the song's.
var own_touches = 0

pub live current: Int? = if play.running { @reached } else { none }

// The song may have got shorter since a finger landed on this column.
pub fn hear(index: Int) {
  column = songbook.arranged.columns.get(index) else return
  route = column.route else return player.mute(all_strings)
  player.follow(route)
  player.pick(player.guitar.fading_among(route.strings))
  readout.name_as(column.entry)
}

pub action play() {
  skip if running

  columns = songbook.arranged.columns
  if columns.filter_map(column => column.route?.fret).first() is some(fret) {
    player.put_bar_on(fret)
  }

  for index in 0..columns.size {
    @reached = index
    hear(index)
    @own_touches = player.touches
    await sleep(column_time)
  }
}

pub fn stop() {
  play.stop()
  player.lift_off()
}

// The tune touches the guitar too, so this also stops the song when that starts.
task give_way {
  run while player.touches != @own_touches

  play.stop()
}

task give_way_to_edits {
  restart on songbook.text, songbook.grip, setup.neck, setup.copedent

  play.stop()
}
