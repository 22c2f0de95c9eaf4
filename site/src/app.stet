import widgets/toasts
import ./amplifier { Amplifier, BrowserSpeakers, Speakers }
import ./finder { Finder }
import ./guitar { Guitar }
import ./jukebox { TuneButton }
import ./keyboard
import ./pedalboard { Grips, Pedalboard }
import ./pull_table { NeckChoice, PullTable }
import ./sky { Sky }

with Speakers = BrowserSpeakers {}

view Page() {
  <main
    class="porch dark"
    on.pointerdown={if not event.touch { amplifier.wake() }}
    on.pointerup={amplifier.wake()}
    on.keydown={
      amplifier.wake()
      keyboard.key_down(event)
    }
    on.keyup={keyboard.key_up(event)}
  >
    <header class="masthead">
      <hgroup>
        <h1>"Pedal Steel Porch"</h1>
        <p>"Pick a few strings. While they ring, slide the bar and lean on a pedal."</p>
      </hgroup>
      <NeckChoice/>
      <TuneButton/>
    </header>
    <div class="stage">
      <Sky/>
      <Grips/>
      <Guitar/>
      <Pedalboard/>
      <Amplifier/>
    </div>
    <Finder/>
    <PullTable/>
    <toasts.ToastList/>
  </main>
}
