// Starts the browser's sound at a press, and tries again at each later one if that fails.
import browser
import sound
import widgets/toasts
import ./amplifier
import ./notices
import ./synth { Synth }

// Page tests answer no, since one that starts Web Audio has to run in Chromium, which is slower.
pub port Speakers {
  are_available() -> Bool
}

pub data BrowserSpeakers {}

pub BrowserSpeakers is Speakers {
  fn are_available(self) -> Bool { window.supports("AudioContext") }
}

type Stage = not_started | loading(Attempt) | failed | playing(AudioContext) | unsupported

// A context remembers a script that failed, so each attempt has a new one.
data Attempt { context: AudioContext, is_retry: Bool, has_press_waiting: Bool = false }

var stage = Stage.not_started

live open_context: AudioContext? = match @stage {
  :loading(attempt) => attempt.context
  :playing(context) => context
  else => none
}

// A browser starts sound only during a click, a tap or a key press, so each of those calls this.
pub action wake() {
  overlap if running

  match @stage {
    :not_started => start(is_retry: false)
    :failed => start(is_retry: true)
    :loading(attempt) => @stage = :loading(Attempt { ..attempt, has_press_waiting: true })
    :playing(_) | :unsupported => {}
  }

  // If the browser refuses, the next press tries again.
  if @open_context is some(context) and context.state != :running {
    _ = await context.resume() catch _ {}
  }
}

fn start(is_retry: Bool) {
  context = new_context() else {
    @stage = :unsupported
    message = "This browser couldn't start the sound, which needs Web Audio and an https address."
    return toasts.show(message, kind: :warning, duration: 0s)
  }

  @stage = :loading(Attempt { context, is_retry })
  load_and_play(context)
}

// A page with no https address has Web Audio, but no audio thread.
fn new_context() -> AudioContext? {
  if not Speakers.are_available() { return none }
  context = AudioContext()
  if context.supports("audioWorklet") { context } else { none }
}

// The synthesizer lasts as long as the action that loaded it, so this goes on to feed it.
action load_and_play(context: AudioContext) {
  overlap if running

  rate = F64(context.sample_rate)
  var (node, kept) = await sound.keep(context, () => Synth(rate), Synth.fill, channels: 2)
    else return await give_up(context)

  @stage = :playing(context)
  node.connect(context.destination)
  await amplifier.feed(edit kept)
}

// A press that came during the load gets its own attempt, since the network may be back by now.
fn give_up(context: AudioContext) {
  has_press_waiting = @stage is :loading(attempt) and attempt.has_press_waiting
  @stage = :failed
  _ = await context.close() catch _ {}
  if has_press_waiting and @stage is :failed { wake() }
}

// This lasts through the retries, so there's just one notice however many of them fail.
task report_failure {
  run while @stage is :failed | :loading(Attempt { is_retry: true, .. })

  notice = "The sound couldn't be loaded. Check your connection, and play on to try again."
  await notices.show_standing(notice)
}
