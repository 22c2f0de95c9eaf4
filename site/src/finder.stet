// Asks which chord comes next, and lists the ways to get there.
import browser
import ./chords { Chord, Quality }
import ./directions
import ./notes { PitchClass, pitch_classes }
import ./player
import ./routes { Route, Search }
import ./setup
import ./taps { Taps }

const short_list_size = 5

type Choice = root(PitchClass) | quality(Quality) | route(Route) | list_length

pub var wanted = Chord { root: 0, quality: :major }
var shows_all = false
var fingers = Taps<Choice>()

// A lone finger's tap is followed by a click, on whatever is under it by then.
var is_click_spent = false

// The search doesn't depend on the bar or the pedals, so playing only has to rank its results
// again.
live found = Search { copedent: setup.copedent, ringing: player.ringing, chord: @wanted }.routes()
live ranked = routes.ranked(@found, player.bar, player.down)

pub live listed: List<Route> = if @shows_all {
  @ranked
} else {
  @ranked[..min(@ranked.size, short_list_size)]
}

live summary = {
  (symbol, needed) = (@wanted.symbol(), @wanted.quality.needs.size)
  strings = directions.string_list(player.ringing)
  if player.ringing.is_empty() {
    "Pick some strings. While they ring, the ways to melt them into {symbol} will show here."
  } else if player.ringing.size < needed {
    "{symbol} needs {needed} strings ringing. Pick {needed - player.ringing.size} more."
  } else if @found.is_empty() {
    "No fret or pedal turns {strings} into {symbol}. Try another grip, or change what a pedal pulls."
  } else if @found.any(route => route.strings != player.ringing) {
    "These strings can't all fit {symbol}, so each way mutes some. Least bar movement first."
  } else {
    "To {symbol} on {strings}, least bar movement first. Choose one to hear it."
  }
}

// A string may have been picked since a finger landed on this route, and the route may keep it.
fn up_to_date(route: Route) -> Route {
  @found.first_where(other => other.fret == route.fret and other.down == route.down) else route
}

fn act_on(choice: Choice) {
  match choice {
    :root(root) => @wanted.root = root
    :quality(quality) => @wanted.quality = quality
    :route(route) => player.follow(up_to_date(route))
    :list_length => @shows_all = not @shows_all
  }
}

// The whole page calls these two, since a button may have moved or gone before its finger lifts.
pub fn pointer_up(event: PointerEvent) {
  lift = @fingers.lift(event)
  @is_click_spent = lift != :no_tap
  if lift is :tap(choice) { act_on(choice) }
}

pub fn touch_end(event: BasicEvent) {
  if @is_click_spent and browser.event_of(event.handle)?.cancelable == true {
    event.prevent_default()
  }
}

// A lone touch that can't be canceled came while the page was scrolling, and is there to stop it.
fn touch_start(event: BasicEvent) {
  touch = browser.event_of(event.handle)?.as<TouchEvent>() else return
  if touch.touches.size == 1 and not touch.cancelable { @fingers.cancel_all() }
}

pub view Finder() {
  <section
    class="panel finder"
    aria-label="Find the next chord"
    tabindex="-1"
    on.touchstart={touch_start(event)}
    on.pointermove={@fingers.move(event)}
    on.pointercancel={@fingers.cancel(event)}
  >
    <h2>"Melt into " <em>{@wanted.words()}</em></h2>
    <ChordChooser/>
    <p class="summary" class.alone={@found.is_empty()}>{@summary}</p>
    <ol>
      for i, route in @listed key "{route.fret} {route.down.bits}" {
        <li><Suggestion rank={i + 1} route={route}/></li>
      }
    </ol>
    if @found.size > short_list_size {
      <ChoiceButton class="ghost small" choice={:list_length}>
        if @shows_all { "Show the nearest {short_list_size}" } else { "Show all {@found.size}" }
      </ChoiceButton>
    }
  </section>
}

view ChordChooser() {
  <div class="choices" role="group" aria-label="Root">
    for root in pitch_classes {
      name = Chord { ..@wanted, root }.root_name()
      <ChoiceButton
        aria-label="Root {name}"
        aria-pressed={root == @wanted.root}
        choice={:root(root)}
      >
        {name}
      </ChoiceButton>
    }
  </div>
  <div class="choices kinds" role="group" aria-label="Kind of chord">
    for quality in Quality.all {
      <ChoiceButton
        aria-label={quality.words}
        aria-pressed={quality == @wanted.quality}
        choice={:quality(quality)}
      >
        if quality is :major | :minor { {quality.words} } else { {quality.symbol} }
      </ChoiceButton>
    }
  </div>
}

view Suggestion(rank: Int, route: Route) {
  <ChoiceButton class="plain route" choice={:route(route)}>
    <span class="rank">"{rank}"</span>
    <b class="place">{directions.place(route)}</b>
    <span class="tones">
      for string in route.strings {
        <span class="string-{string}">
          {@wanted.spell(setup.copedent.note(string, route.down) + route.fret)}
        </span>
      }
    </span>
    <small class="steps">{directions.steps(route, player.guitar)}</small>
  </ChoiceButton>
}

// A finger chooses as it lifts, and not as it lands, so that a swipe can still scroll the page.
view ChoiceButton(choice: Choice, children: view(), ...button) {
  fn click(event: PointerEvent) {
    if event.click_count > 0 and @is_click_spent { return }

    // The list changes order as the bar moves, so a double click's second half may be on another
    // row. Stet drops that too, but only for half a second, and a double click can be slower.
    if event.click_count > 1 and choice is :route(_) { return }
    act_on(choice)
  }

  <button ... on.pointerdown={@fingers.start(event, choice)} on.click={click(event)}>
    children()
  </button>
}
