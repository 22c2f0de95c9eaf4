// Plays a tune on the guitar, with the same moves that a person has.
import ./asked
import ./pedals { Pedals }
import ./performances { PlayButton, performance }
import ./player
import ./setup
import ./tunes { Move }

live tune = performance(play.running, on.end: play.stop())

action play() {
  skip if running

  moves = tunes.for_neck(setup.neck)
  asked.forget_song()
  player.put_bar_on(moves[0].fret)
  for move in moves {
    make(move)
    await @tune.let_ring(tunes.beat * move.beats)
  }
}

fn make(move: Move) {
  if not move.pick.is_empty() { player.mute_all_but(move.pick) }
  player.set_pedals(Pedals(move.down))
  player.slide_to(move.fret)
  player.pick(move.pick)
}

pub view TuneButton() {
  <PlayButton
    class="primary"
    piece={@tune}
    play_label="Play me a tune"
    stop_label="Stop the tune"
    on.play={play()}
  />
}
