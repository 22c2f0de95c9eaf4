// Plays a tune on the guitar, with the same moves that a person has.
import icons { Icon }
import ./pedals { Pedals }
import ./player
import ./readout
import ./setup
import ./tunes { Move }

// Any touch of the guitar beyond this count was the person's.
var own_touches = 0

action play() {
  skip if running

  tune = tunes.for_neck(setup.neck)
  readout.forget_song()
  player.put_bar_on(tune[0].fret)
  for move in tune {
    make(move)
    await sleep(tunes.beat * move.beats)
  }
}

fn make(move: Move) {
  if not move.pick.is_empty() { player.mute_all_but(move.pick) }
  player.set_pedals(Pedals(move.down))
  player.slide_to(move.fret)
  player.pick(move.pick)
  @own_touches = player.touches
}

task give_way {
  run while player.touches != @own_touches

  play.stop()
}

fn stop() {
  play.stop()
  player.lift_off()
}

pub view TuneButton() {
  <button class="primary tune" on.click={if play.running { stop() } else { play() }}>
    if play.running {
      <Icon name={icons.square}/>"Stop the tune"
    } else {
      <Icon name={icons.play}/>"Play me a tune"
    }
  </button>
}
