// Plays the song's columns on the guitar.
import ./asked
import ./copedent { all_strings }
import ./performances { PlayButton, performance }
import ./player
import ./setup
import ./songbook

const column_time = 2s

var reached = 0

live song = performance(play.running, on.end: play.stop())

pub live current: Int? = if play.running { @reached } else { none }

// The song may have got shorter since a finger landed on this column.
pub fn hear(index: Int) {
  column = songbook.arranged.columns.get(index) else return
  route = column.route else return player.mute(all_strings)
  player.follow(route)
  player.pick(player.guitar.fading_among(route.strings))
  asked.name_as(column.entry)
}

action play() {
  skip if running

  columns = songbook.arranged.columns
  if columns.filter_map(column => column.route?.fret).first() is some(fret) {
    player.put_bar_on(fret)
  }

  for index in 0..columns.size {
    @reached = index
    hear(index)
    await @song.let_ring(column_time)
  }
}

// The plan that's being played is out of date after any of these.
task give_way_to_edits {
  restart on songbook.text, songbook.grip, setup.neck, setup.copedent

  play.stop()
}

pub view SongButton() {
  <PlayButton
    piece={@song}
    play_label="Play the song"
    stop_label="Stop the song"
    disabled={songbook.arranged.columns.is_empty()}
    on.play={play()}
  />
}
