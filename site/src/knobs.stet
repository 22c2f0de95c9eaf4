// The row of switches and the slider under the pedals. None of them is saved.
import ./amplifier
import ./keyboard
import ./player

pub view Knobs() {
  <div class="row knobs">
    <Switch is_on={player.is_sustained} on.flip={player.set_sustained(value)}>
      "Ring forever"
    </Switch>
    <Switch is_on={amplifier.has_vibrato} on.flip={amplifier.set_vibrato(value)}>
      "Bar vibrato"
    </Switch>
    <label class="volume">
      "Volume"
      <input
        type="range"
        min="0"
        max="100"
        value={amplifier.volume_percent}
        on.input={amplifier.set_volume(value)}
        on.keydown={keyboard.key_down_on_volume(event)}
      />
    </label>
  </div>
}

view Switch(is_on: Bool, children: view(), on.flip: Bool) {
  <label>
    <input type="checkbox" role="switch" checked={is_on} on.change={on.flip(checked)}/>
    children()
  </label>
}
