// Plays the guitar from the computer's keys.
import browser
import ./copedent { StringNumber, all_strings }
import ./grips { Grip }
import ./pedals { Pedal }
import ./player
import ./setup

type Command =
  | pick(StringNumber)
  | mute(StringNumber)
  | mute_all
  | step_bar(Int)
  | grip(Grip)
  | hold(Pedal)

// These are the pedals whose keys are down. Others may have been latched with the pointer. Each has
// its key's place on the keyboard, since what a key types can change before it's let go.
var held = Map<Pedal, Text>()

// These are the places of the keys whose latest press played the guitar.
var played = Set<Text>()

// A key that types no English letter, as on a Russian keyboard, goes by its place instead.
fn letter_of(event: KeyEvent) -> Text {
  typed = event.key.upper_ascii()
  if typed.bytes is ['A'..='Z'] { typed } else { event.code.strip_prefix("Key") else "" }
}

fn pedal_for(event: KeyEvent) -> Pedal? {
  Pedal.all.first_where(pedal => pedal.letter == letter_of(event))
}

fn command_for(event: KeyEvent) -> Command? {
  // Only a string's own digit, without Shift, or a grip's letter asks for a pick.
  claim if result is some(:pick(string)) { event.code == "Digit{string % 10}" and not event.shift }
  claim if result is some(:grip(_)) { letter_of(event) is "Q" | "W" | "Z" | "S" }

  // Digits go by their place on the keyboard, since Shift and some layouts change what they type.
  if all_strings.first_where(string => event.code == "Digit{string % 10}") is some(string) {
    return if event.shift { :mute(string) } else { :pick(string) }
  }

  if pedal_for(event) is some(pedal) { return :hold(pedal) }
  if Grip.all.first_where(grip => grip.key == letter_of(event)) is some(grip) { return :grip(grip) }

  if letter_of(event) == "X" { return :mute_all }
  match event.key {
    "ArrowLeft" => :step_bar(-1)
    "ArrowRight" => :step_bar(1)
    else => none
  }
}

pub fn key_down(event: KeyEvent) {
  // A Mac doesn't report a key that's let go while Command is down.
  if event.meta { release_held() }
  if event.in_text_field and opens_a_list(event) { release_for_list(event.handle) }
  if event.ctrl or event.meta or event.alt { return }
  command = command_for(event) else return
  event.prevent_default()
  if event.repeat and command is not :step_bar(_) { return }
  @played.add(event.code)

  match command {
    :pick(string) => player.pick([string])
    :mute(string) => player.mute([string])
    :mute_all => player.mute(all_strings)
    :step_bar(frets) => player.step_bar(frets)
    :grip(grip) => player.pick(grips.strings_of(setup.neck, grip))
    :hold(pedal) => {
      @held[pedal] = event.code
      player.press(pedal)
    }
  }
}

// Keys stop at a box, so they don't play the guitar. Command goes on, to lift the pedals that keys
// hold. A key that has played may still be down as the box takes the focus, and mustn't type there.
pub fn key_down_in_box(event: KeyEvent) {
  if event.meta { return }
  event.stop_propagation()
  if not event.repeat { _ = @played.swap_remove(event.code) }
  if @played.has(event.code) { event.prevent_default() }
}

pub fn key_up(event: KeyEvent) {
  for pedal, code in @held {
    if code == event.code { player.release(pedal) }
  }

  @held.retain((_, code) => code != event.code)
}

fn release_held() {
  for pedal in @held.keys() { player.release(pedal) }
  @held.clear()
}

// A list opens as the mouse goes down. A finger's tap sends that too, and its swipe doesn't.
pub fn mouse_down(event: PointerEvent) {
  if event.button == 0 { release_for_list(event.handle) }
}

// This has to foresee it, since not every browser can be asked whether a list is open.
fn opens_a_list(event: KeyEvent) -> Bool {
  match event.key {
    " " | "Enter" | "F4" => true
    "ArrowUp" | "ArrowDown" => event.alt or navigator.user_agent.contains("Mac")
    else => false
  }
}

// A list that the browser draws for itself keeps the keys while it's open.
fn release_for_list(opening: EventHandle) {
  if @held.is_empty() { return }
  list = browser.event_of(opening)?.target?.as<HTMLSelectElement>() else return
  appearance = window.get_computed_style(list).get_property_value("appearance")
  if appearance != "base-select" { release_held() }
}

// A key that's let go in another window, or in the browser's menu, is never reported.
task release_on_leaving {
  loop {
    await Window.wait_for(["blur", "contextmenu"])
    release_held()
  }
}

test "a pedal's key works on any layout" {
  expect pedal_for(KeyEvent { key: "a", code: "KeyQ" }) == :a
  expect pedal_for(KeyEvent { key: "ф", code: "KeyA" }) == :a
  expect pedal_for(KeyEvent { key: "Dead", code: "KeyE" }) == :e
  expect pedal_for(KeyEvent { key: "Alt", code: "AltLeft" }) is none
}

test "a key that types anything but an English letter does what its place does" (typed: Char) {
  if typed is 'a'..='z' | 'A'..='Z' { return }
  for letter in Pedal.all.map(pedal => pedal.letter) + Grip.all.map(grip => grip.key) + ["X"] {
    american = KeyEvent { key: letter, code: "Key{letter}" }
    expect command_for(american) is not none
    expect command_for(KeyEvent { ..american, key: "{typed}" }) == command_for(american)
  }
}
