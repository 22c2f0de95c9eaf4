import widgets/toasts
import ./choices
import ./finder { Finder }
import ./guitar { Guitar }
import ./held_pedals
import ./jukebox { TuneButton }
import ./keyboard
import ./knobs { Knobs }
import ./pedalboard { Grips, Pedalboard }
import ./pull_table { NeckChoice, PullTable }
import ./recital
import ./setup
import ./sky { Sky }
import ./song { SongPanel }
import ./songbook
import ./speakers { BrowserSpeakers, Speakers }
import ./steel { Steel }
import ./suggestions

with Speakers = BrowserSpeakers {}

// Nothing picks a string but a key, a string's own button, a grip, the tune or the song.
claim never uses Steel.pick except [
  keyboard.key_down,
  guitar.Pick,
  Grips,
  jukebox.play,
  recital.hear,
]

// Nothing is saved but an edit, a choice of neck or grip, or a flip of One player, so loading the
// page overwrites nothing.
claim never uses Storage.set except [
  setup.set_pull,
  setup.tune,
  setup.restore_standard,
  setup.choose_neck,
  songbook.set_text,
  songbook.choose_grip,
  suggestions.toggle_one_player,
]

// A finger counts as a press only when it lifts, so that's when it can start the sound.
view Page() {
  <main
    class="porch dark"
    on.pointerdown={if not event.touch { speakers.wake() }}
    on.pointerup={
      speakers.wake()
      choices.pointer_up(event)
    }
    on.touchend={choices.touch_end(event)}
    on.mousedown={held_pedals.lift_if_click_hides_releases(event)}
    on.keydown={keyboard.key_down(event)}
    on.keyup={keyboard.key_up(event)}
  >
    <header class="masthead">
      <hgroup>
        <h1>"Pedal Steel Porch"</h1>
        <p>"Pick a few strings. While they ring, slide the bar and lean on a pedal."</p>
      </hgroup>
      <NeckChoice/>
      <TuneButton/>
    </header>
    <div class="stage">
      <Sky/>
      <Grips/>
      <Guitar/>
      <Pedalboard/>
      <Knobs/>
      <KeyLegend/>
    </div>
    <Finder/>
    <SongPanel/>
    <PullTable/>
    <toasts.ToastList/>
  </main>
}

view KeyLegend() {
  <p class="legend wide-only">
    <span><kbd>"1"</kbd> " to " <kbd>"0"</kbd> " pick a string"</span>
    <span><kbd>"Shift"</kbd> " and a number mutes one"</span>
    <span>"Drag the bar, or step it with " <kbd>"←"</kbd> " " <kbd>"→"</kbd></span>
  </p>
}
