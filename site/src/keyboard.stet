// Decides whether a key plays the guitar, types, or does neither. Every key's handler is here.
//
// A key that key_commands.stet reads as a command plays wherever the focus is, so that nobody has
// to click back on the guitar. It then does nothing else. These are the exceptions:
//
// - With Ctrl, Alt or Command, a key is a shortcut of the browser's.
// - In the song's box, keys type, since chords are spelled with the pedals' letters. One that's
//   still held from playing does neither, or it would fill the song as it repeats.
// - On Volume, the arrows move the slider, which has no other keys for a small step.
// - In a list that the browser draws, the page hears no keys while it's open. held_pedals.stet
//   foresees that, and the other times when a key's release would be lost.
//
// In the table nothing types, even a key that doesn't play, since that would change a saved pull.
import browser
import ./copedent { all_strings }
import ./grips
import ./held_pedals
import ./key_commands
import ./player
import ./setup
import ./speakers

// These are the places of the keys whose latest press played the guitar.
var played = Set<Text>()

// The page hears each key that the song's box or Volume hasn't kept.
pub fn key_down(event: KeyEvent) {
  // A repeat isn't a press. If it were, a held key would keep reloading a sound that has failed.
  if not event.repeat { speakers.wake() }
  held_pedals.lift_if_key_hides_releases(event)

  if event.ctrl or event.meta or event.alt { return }
  command = key_commands.command_for(event) else return
  event.prevent_default()

  // A held arrow goes on moving the bar, but a held digit lets its string die away.
  if event.repeat and command is not :step_bar(_) { return }
  @played.add(event.code)

  match command {
    :pick(string) => player.pick([string])
    :mute(string) => player.mute([string])
    :mute_all => player.mute(all_strings)
    :step_bar(frets) => player.step_bar(frets)
    :grip(grip) => player.pick(grips.strings_of(setup.neck, grip))
    :hold(pedal) => held_pedals.hold(pedal, event)
  }
}

// Nothing keeps a release from the page, so a pedal lifts wherever the focus has gone.
pub fn key_up(event: KeyEvent) { held_pedals.let_go(event) }

pub fn key_down_in_song_box(event: KeyEvent) {
  // Command goes on to the page, where it lifts the pedals that keys hold.
  if event.meta { return }
  event.stop_propagation()
  if not event.repeat { _ = @played.swap_remove(event.code) }
  if @played.has(event.code) { event.prevent_default() }
}

pub fn key_down_on_volume(event: KeyEvent) {
  if event.key.starts_with("Arrow") { event.stop_propagation() }
}

// A list would jump to the option that starts with a typed character. This hears `keypress`, which
// comes just when one is typed, by any means, so the arrows and Tab are untouched. Space and Enter
// type nothing there: they open a list, and choose from it.
pub fn key_press_in_table(event: KeyboardEvent) {
  if event.key is not " " | "Enter" { event.prevent_default() }
}

// A click takes the focus from the song's box or Volume. A tap that choices.stet acts on has no
// click, so it calls this.
pub fn give_keys_back() {
  if document.active_element is some(focused) { focused.blur() }
}
