import ./frets
import ./player
import ./steel { BarPosition, Fret, all_frets, cents_per_fret, last_fret }
import ./suggestions
import ./taps

// A resting finger is never quite still. This is in pixels.
const widest_tremble = 5.0

// Old Nashville steels mark their frets with the suits from a deck of cards.
table inlay(fret: Fret) -> Str {
  3 or 15  => "♣"
  5 or 17  => "♦"
  7 or 19  => "♠"
  9 or 21  => "♥"
  12 or 24 => "★"
  else     => ""
}

fn bar_under(pointer: PointerEvent) -> BarPosition { frets.bar_at(pointer.x / pointer.width) }

pub view Fretboard() {
  // This is the pointer that has the bar, as it last placed it. A second finger can't snatch it.
  var holder: PointerEvent? = none

  fn grab(event: PointerEvent) {
    if event.button != 0 or @holder is not none { return }
    place(event)
  }

  fn place(event: PointerEvent) {
    @holder = event
    player.move_bar(bar_under(event))
  }

  fn drag(event: PointerEvent) {
    last = @holder else return
    if last.id != event.id { return }

    // Once something else has the bar, such as a suggestion, it takes a real move to get it back.
    is_taken = player.slide_to.running or player.bar != bar_under(last)
    if not is_taken or taps.distance(last, event) > widest_tremble { place(event) }
  }

  // A slide that's under way ends on a fret by itself.
  fn let_go(event: PointerEvent) {
    if @holder?.id != event.id { return }
    @holder = none
    if not player.slide_to.running { player.put_bar_on(player.guitar.nearest_fret()) }
  }

  <div
    class="fretboard"
    class.held={@holder is not none}
    role="slider"
    tabindex="0"
    aria-label="Bar"
    aria-valuemin="0"
    aria-valuemax={last_fret}
    aria-valuenow={player.guitar.nearest_fret()}
    on.pointerdown={grab(event)}
    on.pointermove={drag(event)}
    on.pointerup={let_go(event)}
    on.pointercancel={let_go(event)}
  >
    for fret in all_frets { <FretLine fret={fret}/> }
    <div class="bar" style.left="{frets.percent_at(player.bar)}%"></div>
  </div>
}

view FretLine(fret: Fret) {
  cents = fret * cents_per_fret
  is_marked = not inlay(fret).is_empty()

  <div
    class="fret"
    class.marked={is_marked}
    class.under-bar={fret == player.guitar.nearest_fret()}
    style.left="{frets.percent_at(cents)}%"
  >
    <span>"{fret}"</span>
  </div>
  if suggestions.listed.find_where(route => route.fret == fret) is some(i) {
    <span class="rank pin" style.left="{frets.percent_at(cents)}%">"{i + 1}"</span>
  }
  if is_marked {
    <span class="inlay" style.left="{frets.percent_at(cents - cents_per_fret / 2)}%">
      {inlay(fret)}
    </span>
  }
}
