// The pedals that keys are holding. Each lifts with its key, or as soon as the page might not hear
// that key come up, so that none is left stuck.
import browser
import ./pedals { Pedal }
import ./player

// Other pedals may have been latched with the pointer. Each of these has its key's place on the
// keyboard, since what a key types can change before it's let go.
var held = Map<Pedal, Text>()

pub fn hold(pedal: Pedal, event: KeyEvent) {
  @held[pedal] = event.code
  player.press(pedal)
}

pub fn let_go(event: KeyEvent) {
  for pedal, code in @held {
    if code == event.code { player.release(pedal) }
  }

  @held.retain((_, code) => code != event.code)
}

fn lift_all() {
  for pedal in @held.keys() { player.release(pedal) }
  @held.clear()
}

// A key that's let go in another window, or in the browser's menu, is never reported.
task lift_on_leaving {
  loop {
    await Window.wait_for(["blur", "contextmenu"])
    lift_all()
  }
}

pub fn lift_if_key_hides_releases(event: KeyEvent) {
  // A Mac doesn't report a key that's let go while Command is down.
  if event.meta { lift_all() }
  if opens_a_list(event) { lift_for_browsers_list(event.handle) }
}

// A list opens as the mouse goes down. A finger's tap sends that too, and its swipe doesn't.
pub fn lift_if_click_hides_releases(mouse_down: PointerEvent) {
  if mouse_down.button == 0 { lift_for_browsers_list(mouse_down.handle) }
}

// This has to foresee it, since not every browser can be asked whether a list is open.
fn opens_a_list(event: KeyEvent) -> Bool {
  // Stet counts a list as a text field, except while Ctrl or Command makes the key a shortcut.
  if not event.in_text_field { return false }
  match event.key {
    " " | "Enter" | "F4" => true
    "ArrowUp" | "ArrowDown" => event.alt or navigator.user_agent.contains("Mac")
    else => false
  }
}

// A list that the browser draws for itself keeps the keys while it's open. One that has the
// appearance `base-select` is drawn in the page, which goes on hearing them.
fn lift_for_browsers_list(opening: EventHandle) {
  if @held.is_empty() { return }
  list = browser.event_of(opening)?.target?.as<HTMLSelectElement>() else return
  appearance = window.get_computed_style(list).get_property_value("appearance")
  if appearance != "base-select" { lift_all() }
}
