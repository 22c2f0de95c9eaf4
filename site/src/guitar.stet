// The guitar, seen from the player's seat.
import ./copedent { StringNumber, all_strings, string_count }
import ./fretboard { Fretboard }
import ./notes
import ./player
import ./readout
import ./setup

pub view Guitar() {
  <section class="guitar" aria-label="Guitar">
    <div class="keyhead" aria-hidden="true">
      for string in all_strings {
        <span>{notes.name(setup.copedent.open_note(string))}</span>
      }
    </div>
    <Fretboard/>
    <div class="picking">
      for string in all_strings { <Pick string={string}/> }
    </div>
    <div class="wires">
      for string in all_strings {
        <div
          class="wire string-{string}"
          class.ringing={player.ringing.has(string)}
          style.--life={player.guitar.life(string)}
          style.--gauge={string}
        ></div>
      }
    </div>
  </section>
}

// The end of one string. A press picks it, and a drag from there strums its neighbors.
view Pick(string: StringNumber) {
  var last_picked: StringNumber? = none
  live bend = setup.copedent.bend(string, player.down)

  fn start(event: PointerEvent) {
    if event.button != 0 { return }
    if event.shift { return player.mute([string]) }
    @last_picked = string
    player.pick([string])
  }

  fn strum(event: PointerEvent) {
    from = @last_picked else return
    to: StringNumber =
      (F64(string) + event.y / event.height).floor().to_int_clamped(1, string_count)
    if to == from { return }
    player.pick(all_strings.filter(crossed => from < crossed <= to or to <= crossed < from))
    @last_picked = to
  }

  <button
    class="plain pick string-{string}"
    aria-label="Pick string {string}"
    on.pointerdown={start(event)}
    on.pointermove={strum(event)}
    on.pointerup={@last_picked = none}
    on.pointercancel={@last_picked = none}
    on.click={if event.click_count == 0 { player.pick([string]) }}
  >
    <kbd>"{string % 10}"</kbd>
    if player.ringing.has(string) {
      <b class="note">{readout.named.spell(player.guitar.note(setup.copedent, string))}</b>
    }
    if @bend != 0 {
      <span class="bend" class.raised={@bend > 0} class.lowered={@bend < 0}>
        {notes.signed(@bend)}
      </span>
    }
  </button>
}
