// Plays the guitar from the computer's keys.
import ./copedent { StringNumber, all_strings }
import ./player

type Command = pick(StringNumber) | mute(StringNumber) | mute_all | step_bar(Int)

fn command_for(event: KeyEvent) -> Command? {
  // Digits go by their place on the keyboard, since Shift and some layouts change what they type.
  if all_strings.first_where(string => event.code == "Digit{string % 10}") is some(string) {
    return if event.shift { :mute(string) } else { :pick(string) }
  }

  match event.key.lower_ascii() {
    "x" => :mute_all
    "arrowleft" => :step_bar(-1)
    "arrowright" => :step_bar(1)
    else => none
  }
}

pub fn key_down(event: KeyEvent) {
  if event.ctrl or event.meta or event.alt { return }
  command = command_for(event) else return
  event.prevent_default()
  if event.repeat and command is not :step_bar(_) { return }

  match command {
    :pick(string) => player.pick([string])
    :mute(string) => player.mute([string])
    :mute_all => player.mute(all_strings)
    :step_bar(frets) => player.step_bar(frets)
  }
}
