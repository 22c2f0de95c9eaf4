// The controls under the guitar: the pedals, the knee levers and the grips.
import ./copedent { all_strings }
import ./grips { Grip }
import ./notes
import ./pedals { Pedal, Pedals }
import ./player
import ./setup

// A press that's shorter than this leaves the pedal down, so that one pointer can combine several.
const longest_tap_ms = 350.0

pub view Pedalboard() {
  <section class="pedalboard" aria-label="Pedals and knee levers">
    for pedal in Pedal.all { <PedalButton pedal={pedal}/> }
    <div class="advice">
      <small class="wide-only">"Hold a letter key, or tap a pedal to latch it."</small>
      <small class="narrow-only">"Hold a pedal, or tap to latch it."</small>
      <button
        class="small"
        disabled={player.down == Pedals {}}
        on.click={player.set_pedals(Pedals {})}
      >
        "Release all"
      </button>
    </div>
  </section>
}

view PedalButton(pedal: Pedal) {
  var pressed_at: F64? = none
  live is_down = player.down.has(pedal)
  live pulled = all_strings.filter(string => setup.copedent.pull(pedal, string) != 0)

  fn toggle() {
    if @is_down { player.release(pedal) } else { player.press(pedal) }
  }

  fn push(event: PointerEvent) {
    if event.button != 0 { return }
    @pressed_at = event.time_stamp
    toggle()
  }

  fn let_up(event: PointerEvent, was_interrupted: Bool) {
    since = @pressed_at.take() else return
    if was_interrupted or event.time_stamp - since > longest_tap_ms { player.release(pedal) }
  }

  // The empty on.pointermove makes the button hear a release that happens outside it.
  <button
    class="plain pedal"
    class.lever={pedal.is_lever}
    aria-label={pedal.title()}
    aria-pressed={@is_down}
    on.pointerdown={push(event)}
    on.pointermove={}
    on.pointerup={let_up(event, was_interrupted: false)}
    on.pointercancel={let_up(event, was_interrupted: true)}
    on.click={if event.click_count == 0 { toggle() }}
  >
    <span class="plate"><b>{pedal.letter}</b></span>
    <span class="title">{pedal.title()}</span>
    <span class="pulls">
      for string in @pulled {
        <span>
          <b class="string-{string}">"{string}"</b>
          {notes.signed(setup.copedent.pull(pedal, string))}
        </span>
      }
      if @pulled.is_empty() { "no pulls" }
    </span>
  </button>
}

pub view Grips() {
  <div class="grips" role="group" aria-label="Pick several strings">
    for grip in Grip.all {
      strings = grips.strings_of(setup.neck, grip)
      <button aria-label="{grip.title} grip" on.click={player.pick(strings)}>
        <kbd>{grip.key}</kbd>
        "{grip.title} grip"
        <small>{strings.map(string => "{string}").join(" ")}</small>
      </button>
    }
    <button aria-label="Mute all" on.click={player.mute(all_strings)}>
      <kbd>"X"</kbd>"Mute all"
    </button>
  </div>
}
