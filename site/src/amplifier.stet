// Runs the synthesizer on the browser's audio thread, and keeps it in step with the guitar.
import browser
import sound
import widgets/toasts
import ./keyboard
import ./notices
import ./player
import ./setup
import ./synth { Controls, Synth }

// Page tests answer no, since one that starts Web Audio has to run in Chromium, which is slower.
pub port Speakers {
  are_available() -> Bool
}

pub data BrowserSpeakers {}

pub BrowserSpeakers is Speakers {
  fn are_available(self) -> Bool { window.supports("AudioContext") }
}

var volume_percent = 80
var has_vibrato = true
var is_known_silent = false
var has_failed_to_load = false

live controls = Controls {
  cues: synth.cues(player.guitar, setup.copedent),
  volume: F64(@volume_percent) / 100.0,
  has_vibrato: @has_vibrato,
}

var audio: AudioContext? = none

// A press that comes while the sound is loading counts, if that load then fails.
var presses = 0

fn report_no_speakers() {
  if @is_known_silent { return }
  @is_known_silent = true
  message = "This browser couldn't start the sound, which needs Web Audio and an https address."
  toasts.show(message, kind: :warning, duration: 0s)
}

task report_failure_to_load {
  run while @has_failed_to_load

  notice = "The sound couldn't be loaded. Check your connection, and play on to try again."
  await notices.show_standing(notice)
}

// A browser starts sound only during a click, a tap or a key press, so each of those calls this.
pub action wake() {
  overlap if running

  if not Speakers.are_available() {
    report_no_speakers()
    return
  }

  @presses += 1
  context = @audio else AudioContext()
  @audio = context

  // If the browser refuses, the next press tries again.
  if context.state != :running {
    _ = await context.resume() catch _ {}
  }
}

task play {
  run while @audio is not none
  restart on @audio

  context = @audio else return

  // A page with no https address has no audio thread, and trying again won't give it one.
  if not context.supports("audioWorklet") {
    report_no_speakers()
    return
  }

  rate = F64(context.sample_rate)
  presses_before = @presses
  var (node, playing) = await sound.keep(context, () => Synth(rate), Synth.fill, channels: 2) else {
    // A context remembers a script that failed, so each try needs a new one.
    @has_failed_to_load = true
    _ = await context.close() catch _ {}
    @audio = none
    if @presses != presses_before { wake() }
    return
  }

  @has_failed_to_load = false
  node.connect(context.destination)
  loop {
    sent = @controls
    await playing.run((edit it) => it.follow(sent))
    await until @controls != sent
  }
}

pub view Amplifier() {
  <div class="row amplifier">
    <label>
      <input
        type="checkbox"
        role="switch"
        checked={player.is_sustained}
        on.change={player.set_sustained(checked)}
      />
      "Ring forever"
    </label>
    <label><input type="checkbox" role="switch" checked={edit @has_vibrato}/>"Bar vibrato"</label>
    <label class="volume">
      "Volume"
      <input
        type="range"
        min="0"
        max="100"
        value={edit @volume_percent}
        on.keydown={keyboard.key_down_on_volume(event)}
      />
    </label>
  </div>
}
