// The controls under the guitar: the pedals, the knee levers and the grips.
import ./copedent { all_strings }
import ./grips { Grip }
import ./notes
import ./pedals { Pedal, Pedals }
import ./player
import ./setup

// A press that's shorter than this leaves the pedal down, so that one pointer can combine several.
const longest_tap_ms = 350.0

pub view Pedalboard() {
  <section class="pedalboard" aria-label="Pedals and knee levers">
    for pedal in Pedal.all { <PedalButton pedal={pedal}/> }
    <div class="advice">
      <small class="wide-only">"Hold a letter key, or tap a pedal to latch it."</small>
      <small class="narrow-only">"Hold a pedal, or tap to latch it."</small>
      <PlayingButton
        class="small"
        is_disabled={player.down == Pedals {}}
        on.press={player.set_pedals(Pedals {})}
      >
        "Release all"
      </PlayingButton>
    </div>
  </section>
}

view PedalButton(pedal: Pedal) {
  var pressed_at: F64? = none
  live is_down = player.down.has(pedal)
  live pulled = all_strings.filter(string => setup.copedent.pull(pedal, string) != 0)

  fn toggle() {
    if @is_down { player.release(pedal) } else { player.press(pedal) }
  }

  fn push(event: PointerEvent) {
    if event.button != 0 { return }
    @pressed_at = event.time_stamp
    toggle()
  }

  fn let_up(event: PointerEvent, was_interrupted: Bool) {
    since = @pressed_at.take() else return
    if was_interrupted or event.time_stamp - since > longest_tap_ms { player.release(pedal) }
  }

  // The empty on.pointermove makes the button hear a release that happens outside it.
  <button
    class="plain pedal"
    class.lever={pedal.is_lever}
    aria-label={pedal.title()}
    aria-pressed={@is_down}
    on.pointerdown={push(event)}
    on.pointermove={}
    on.pointerup={let_up(event, was_interrupted: false)}
    on.pointercancel={let_up(event, was_interrupted: true)}
    on.click={if event.click_count == 0 { toggle() }}
  >
    <span class="plate"><b>{pedal.letter}</b></span>
    <span class="title">{pedal.title()}</span>
    <span class="pulls">
      for string in @pulled {
        <span>
          <b class="string-{string}">"{string}"</b>
          {notes.signed(setup.copedent.pull(pedal, string))}
        </span>
      }
      if @pulled.is_empty() { "no pulls" }
    </span>
  </button>
}

pub view Grips() {
  <div class="grips" role="group" aria-label="Pick several strings">
    for grip in Grip.all {
      strings = grips.strings_of(setup.neck, grip)
      <PlayingButton aria-label="{grip.title} grip" on.press={player.pick(strings)}>
        <kbd>{grip.key}</kbd>
        "{grip.title} grip"
        <small>{strings.map(string => "{string}").join(" ")}</small>
      </PlayingButton>
    }
    <PlayingButton aria-label="Mute all" on.press={player.mute(all_strings)}>
      <kbd>"X"</kbd>"Mute all"
    </PlayingButton>
  </div>
}

// This acts as it's pressed, since a browser sends no click while another finger is down.
view PlayingButton(is_disabled: Bool = false, children: view(), on.press, ...button) {
  <button
    ...
    style.touch-action="none"
    disabled={is_disabled}
    on.pointerdown={if event.button == 0 and not is_disabled { on.press() }}
    on.click={if event.click_count == 0 { on.press() }}
  >
    children()
  </button>
}
