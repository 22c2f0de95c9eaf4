// What the tune and the song share. Each plays the guitar by itself until it ends, it's stopped, or
// anything else touches the guitar. That may be the person, or the other of the two.
import icons { Icon }
import ./player

// The owner keeps the action that makes the moves, so that app.stet can claim just what may pick.
// `is_running` says whether that's under way, and `on.end` has to stop it.
pub helper performance(is_running: Bool, on.end) {
  // Any touch of the guitar beyond this count wasn't this performance's.
  var own_touches = 0

  pub live is_playing = is_running

  // The owner calls this after each move, and it counts every touch so far as the owner's.
  pub fn let_ring(time: Duration) {
    @own_touches = player.touches
    await sleep(time)
  }

  // Giving way leaves the strings ringing, for whoever has taken over.
  task give_way {
    run while player.touches != @own_touches

    on.end()
  }

  pub fn stop() {
    on.end()
    player.lift_off()
  }
}

pub view PlayButton(piece: performance, play_label: Str, stop_label: Str, on.play, ...button) {
  <button ... class="play" on.click={if piece.is_playing { piece.stop() } else { on.play() }}>
    if piece.is_playing {
      <Icon name={icons.square}/>{stop_label}
    } else {
      <Icon name={icons.play}/>{play_label}
    }
  </button>
}
