// The panel Melt into, which asks which chord comes next, and lists the ways to get there.
import ./asked
import ./choices { ChoiceButton, ChoicePanel, ChoiceSwitch }
import ./chords { Chord, Quality }
import ./directions
import ./notes { pitch_classes }
import ./player
import ./routes { Route }
import ./setup
import ./suggestions { short_list_size }

live summary = {
  (symbol, needed) = (asked.wanted.symbol(), asked.wanted.quality.needs.size)
  strings = directions.string_list(player.ringing)
  for_whom = if suggestions.is_for_one_player { " for one player" } else { "" }
  if player.ringing.is_empty() {
    "Pick some strings. While they ring, the ways to melt them into {symbol} will show here."
  } else if player.ringing.size < needed {
    "{symbol} needs {needed} strings ringing. Pick {needed - player.ringing.size} more."
  } else if suggestions.found.is_empty() {
    "No fret or pedal turns {strings} into {symbol}{for_whom}. Try another grip, or change what a pedal pulls."
  } else if suggestions.found.any(route => route.strings != player.ringing) {
    "These strings can't all fit {symbol}{for_whom}, so each way mutes some. Least bar movement first."
  } else {
    "To {symbol} on {strings}, least bar movement first. Choose one to hear it."
  }
}

pub view Finder() {
  <ChoicePanel class="panel finder" aria-label="Find the next chord" tabindex="-1">
    <h2>"Melt into " <em>{asked.wanted.words()}</em></h2>
    <ChordChooser/>
    <ChoiceSwitch class="one-player" choice={:one_player} is_on={suggestions.is_for_one_player}>
      "One player"
    </ChoiceSwitch>
    <p class="summary" class.alone={suggestions.found.is_empty()}>{@summary}</p>
    <ol>
      for i, route in suggestions.listed key "{route.fret} {route.down.bits}" {
        <li><Suggestion rank={i + 1} route={route}/></li>
      }
    </ol>
    if suggestions.found.size > short_list_size {
      <ChoiceButton class="ghost small" choice={:list_length}>
        if suggestions.shows_all {
          "Show the nearest {short_list_size}"
        } else {
          "Show all {suggestions.found.size}"
        }
      </ChoiceButton>
    }
  </ChoicePanel>
}

view ChordChooser() {
  <div class="choices" role="group" aria-label="Root">
    for root in pitch_classes {
      name = Chord { ..asked.wanted, root }.root_name()
      <ChoiceButton
        aria-label="Root {name}"
        aria-pressed={root == asked.wanted.root}
        choice={:root(root)}
      >
        {name}
      </ChoiceButton>
    }
  </div>
  <div class="choices kinds" role="group" aria-label="Kind of chord">
    for quality in Quality.all {
      <ChoiceButton
        aria-label={quality.words}
        aria-pressed={quality == asked.wanted.quality}
        choice={:quality(quality)}
      >
        if quality is :major | :minor { {quality.words} } else { {quality.symbol} }
      </ChoiceButton>
    }
  </div>
}

view Suggestion(rank: Int, route: Route) {
  <ChoiceButton class="plain route" choice={:route(route)}>
    <span class="rank">"{rank}"</span>
    <b class="place">{directions.place(route)}</b>
    <span class="tones">
      for string in route.strings {
        <span class="string-{string}">
          {asked.wanted.spell(setup.copedent.note(string, route.down) + route.fret)}
        </span>
      }
    </span>
    <small class="steps">{directions.steps(route, player.guitar)}</small>
  </ChoiceButton>
}
