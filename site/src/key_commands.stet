// Reads a key as a command for the guitar. keyboard.stet says when one is obeyed.
import ./copedent { StringNumber, all_strings }
import ./grips { Grip }
import ./pedals { Pedal }

pub type Command =
  | pick(StringNumber)
  | mute(StringNumber)
  | mute_all
  | step_bar(Int)
  | grip(Grip)
  | hold(Pedal)

// A key that types no English letter, as on a Russian keyboard, goes by its place instead.
fn letter_of(event: KeyEvent) -> Text {
  typed = event.key.upper_ascii()
  if typed.bytes is ['A'..='Z'] { typed } else { event.code.strip_prefix("Key") else "" }
}

fn pedal_for(event: KeyEvent) -> Pedal? {
  Pedal.all.first_where(pedal => pedal.letter == letter_of(event))
}

pub fn command_for(event: KeyEvent) -> Command? {
  // Only a string's own digit, without Shift, or a grip's letter asks for a pick.
  claim if result is some(:pick(string)) { event.code == "Digit{string % 10}" and not event.shift }
  claim if result is some(:grip(_)) { letter_of(event) is "Q" | "W" | "Z" | "S" }

  // Digits go by their place on the keyboard, since Shift and some layouts change what they type.
  if all_strings.first_where(string => event.code == "Digit{string % 10}") is some(string) {
    return if event.shift { :mute(string) } else { :pick(string) }
  }

  if pedal_for(event) is some(pedal) { return :hold(pedal) }
  if Grip.all.first_where(grip => grip.key == letter_of(event)) is some(grip) { return :grip(grip) }

  if letter_of(event) == "X" { return :mute_all }
  match event.key {
    "ArrowLeft" => :step_bar(-1)
    "ArrowRight" => :step_bar(1)
    else => none
  }
}

test "a pedal's key works on any layout" {
  expect pedal_for(KeyEvent { key: "a", code: "KeyQ" }) == :a
  expect pedal_for(KeyEvent { key: "ф", code: "KeyA" }) == :a
  expect pedal_for(KeyEvent { key: "Dead", code: "KeyE" }) == :e
  expect pedal_for(KeyEvent { key: "Alt", code: "AltLeft" }) is none
}

test "a key that types anything but an English letter does what its place does" (typed: Char) {
  if typed is 'a'..='z' | 'A'..='Z' { return }
  for letter in Pedal.all.map(pedal => pedal.letter) + Grip.all.map(grip => grip.key) + ["X"] {
    american = KeyEvent { key: letter, code: "Key{letter}" }
    expect command_for(american) is not none
    expect command_for(KeyEvent { ..american, key: "{typed}" }) == command_for(american)
  }
}
