// Asks which chord comes next, and lists the ways to get there.
import storage
import ./choices { ChoiceButton, ChoicePanel, ChoiceSwitch }
import ./chords { Chord, Quality }
import ./directions
import ./notes { pitch_classes }
import ./player
import ./readout
import ./routes { Route, Search }
import ./setup
import ./steel { Steel }

const short_list_size = 5

pub var wanted = Chord { root: 0, quality: :major }
var shows_all = false

live one_player = storage.slot("one_player", false)

live search = Search {
  copedent: setup.copedent,
  ringing: player.ringing,
  chord: @wanted,
  is_for_one_player: @one_player.value,
}

// The search doesn't depend on the bar or the pedals, so playing only has to rank its results
// again.
live found = @search.routes()
live ranked = routes.ranked(@found, player.bar, player.down)

pub live listed: List<Route> = if @shows_all {
  @ranked
} else {
  @ranked[..min(@ranked.size, short_list_size)]
}

live summary = {
  (symbol, needed) = (@wanted.symbol(), @wanted.quality.needs.size)
  strings = directions.string_list(player.ringing)
  for_whom = if @one_player.value { " for one player" } else { "" }
  if player.ringing.is_empty() {
    "Pick some strings. While they ring, the ways to melt them into {symbol} will show here."
  } else if player.ringing.size < needed {
    "{symbol} needs {needed} strings ringing. Pick {needed - player.ringing.size} more."
  } else if @found.is_empty() {
    "No fret or pedal turns {strings} into {symbol}{for_whom}. Try another grip, or change what a pedal pulls."
  } else if @found.any(route => route.strings != player.ringing) {
    "These strings can't all fit {symbol}{for_whom}, so each way mutes some. Least bar movement first."
  } else {
    "To {symbol} on {strings}, least bar movement first. Choose one to hear it."
  }
}

// A string may have been picked since a finger landed on this route, and the route may keep it.
fn up_to_date(route: Route) -> Route {
  @found.first_where(other => other.fret == route.fret and other.down == route.down) else route
}

pub fn ask_for(chord: Chord) {
  @wanted = chord
  readout.forget_song()
}

pub fn follow(route: Route) {
  // One player may have come on since a finger landed on this route.
  if not @search.permits(route.down) { return }
  player.follow(up_to_date(route))
  readout.forget_song()
}

pub fn toggle_list_length() { @shows_all = not @shows_all }

pub fn toggle_one_player() {
  // Flipping the switch never touches the strings, the pedals or the bar.
  claim never uses Steel.pick
  claim never uses Steel.mute
  claim never uses Steel.mute_all_but
  claim never uses Steel.set_pedals
  claim never uses Steel.move_bar

  @one_player.set(not @one_player.value)
}

pub view Finder() {
  <ChoicePanel class="panel finder" aria-label="Find the next chord" tabindex="-1">
    <h2>"Melt into " <em>{@wanted.words()}</em></h2>
    <ChordChooser/>
    <ChoiceSwitch class="one-player" choice={:one_player} is_on={@one_player.value}>
      "One player"
    </ChoiceSwitch>
    <p class="summary" class.alone={@found.is_empty()}>{@summary}</p>
    <ol>
      for i, route in @listed key "{route.fret} {route.down.bits}" {
        <li><Suggestion rank={i + 1} route={route}/></li>
      }
    </ol>
    if @found.size > short_list_size {
      <ChoiceButton class="ghost small" choice={:list_length}>
        if @shows_all { "Show the nearest {short_list_size}" } else { "Show all {@found.size}" }
      </ChoiceButton>
    }
  </ChoicePanel>
}

view ChordChooser() {
  <div class="choices" role="group" aria-label="Root">
    for root in pitch_classes {
      name = Chord { ..@wanted, root }.root_name()
      <ChoiceButton
        aria-label="Root {name}"
        aria-pressed={root == @wanted.root}
        choice={:root(root)}
      >
        {name}
      </ChoiceButton>
    }
  </div>
  <div class="choices kinds" role="group" aria-label="Kind of chord">
    for quality in Quality.all {
      <ChoiceButton
        aria-label={quality.words}
        aria-pressed={quality == @wanted.quality}
        choice={:quality(quality)}
      >
        if quality is :major | :minor { {quality.words} } else { {quality.symbol} }
      </ChoiceButton>
    }
  </div>
}

view Suggestion(rank: Int, route: Route) {
  <ChoiceButton class="plain route" choice={:route(route)}>
    <span class="rank">"{rank}"</span>
    <b class="place">{directions.place(route)}</b>
    <span class="tones">
      for string in route.strings {
        <span class="string-{string}">
          {@wanted.spell(setup.copedent.note(string, route.down) + route.fret)}
        </span>
      }
    </span>
    <small class="steps">{directions.steps(route, player.guitar)}</small>
  </ChoiceButton>
}
