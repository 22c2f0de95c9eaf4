// Buttons that take a tap whatever the other fingers are doing. They all share one record of the
// fingers, since the first half of a double tap may bring another panel under the second.
import browser
import ./asked
import ./chords { Chord, Quality }
import ./keyboard
import ./notes { PitchClass }
import ./recital
import ./routes { Route }
import ./suggestions
import ./taps { Taps }

pub type Choice =
  | root(PitchClass)
  | quality(Quality)
  | route(Route)
  | list_length
  | one_player
  | column(Int)

var fingers = Taps<Choice>()

// A lone finger's tap is followed by a click, on whatever is under it by then.
var is_click_spent = false

fn act_on(choice: Choice) {
  // Only a column of the song picks, so a suggestion never does.
  claim before recital.hear(index) { choice == :column(index) }

  match choice {
    :root(root) => asked.ask_for(Chord { ..asked.wanted, root })
    :quality(quality) => asked.ask_for(Chord { ..asked.wanted, quality })
    :route(route) => suggestions.follow(route)
    :list_length => suggestions.toggle_list_length()
    :one_player => suggestions.toggle_one_player()
    :column(index) => recital.hear(index)
  }
}

// The whole page calls these two, since a button may have moved or gone before its finger lifts.
pub fn pointer_up(event: PointerEvent) {
  lift = @fingers.lift(event)
  @is_click_spent = lift != :no_tap
  :tap(choice) = lift else return
  keyboard.give_keys_back()
  act_on(choice)
}

pub fn touch_end(event: BasicEvent) {
  if @is_click_spent and browser.event_of(event.handle)?.cancelable == true {
    event.prevent_default()
  }
}

// A lone touch that can't be canceled came while the page was scrolling, and is there to stop it.
fn touch_start(event: BasicEvent) {
  touch = browser.event_of(event.handle)?.as<TouchEvent>() else return
  if touch.touches.size == 1 and not touch.cancelable { @fingers.cancel_all() }
}

// This goes around the buttons, and follows the fingers that land on them.
pub view ChoicePanel(children: view(), ...section) {
  <section
    ...
    on.touchstart={touch_start(event)}
    on.pointermove={@fingers.move(event)}
    on.pointercancel={@fingers.cancel(event)}
  >
    children()
  </section>
}

// A finger chooses as it lifts, and not as it lands, so that a swipe can still scroll the page.
pub view ChoiceButton(choice: Choice, children: view(), ...button) {
  fn click(event: PointerEvent) {
    if event.click_count > 0 and @is_click_spent { return }

    // The list changes order as the bar moves, so a double click's second half may be on another
    // row. Stet drops that too, but only for half a second, and a double click can be slower.
    if event.click_count > 1 and choice is :route(_) { return }
    act_on(choice)
  }

  <button ... on.pointerdown={@fingers.start(event, choice)} on.click={click(event)}>
    children()
  </button>
}

// A tap has already flipped this as the finger lifted, so its click mustn't flip it back.
pub view ChoiceSwitch(choice: Choice, is_on: Bool, children: view(), ...label) {
  <label ... on.pointerdown={@fingers.start(event, choice)}>
    <input
      type="checkbox"
      role="switch"
      checked={is_on}
      on.click={if event.click_count > 0 and @is_click_spent { event.prevent_default() }}
      on.change={act_on(choice)}
    />
    children()
  </label>
}
