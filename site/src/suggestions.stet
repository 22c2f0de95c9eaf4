// The ways from the ringing strings to the wanted chord, and the saved setting of One player.
import storage
import ./asked
import ./player
import ./routes { Route, Search }
import ./setup
import ./steel { Steel }

pub const short_list_size = 5

pub var shows_all = false

live one_player = storage.slot("one_player", false)

pub live is_for_one_player = @one_player.value

live search = Search {
  copedent: setup.copedent,
  ringing: player.ringing,
  chord: asked.wanted,
  is_for_one_player: @is_for_one_player,
}

// The search doesn't depend on the bar or the pedals, so playing only has to rank its results
// again.
pub live found = @search.routes()
live ranked = routes.ranked(@found, player.bar, player.down)

pub live listed: List<Route> = if @shows_all {
  @ranked
} else {
  @ranked[..min(@ranked.size, short_list_size)]
}

// A string may have been picked since a finger landed on this route, and the route may keep it.
fn up_to_date(route: Route) -> Route {
  @found.first_where(other => other.fret == route.fret and other.down == route.down) else route
}

pub fn follow(route: Route) {
  // One player may have come on since a finger landed on this route.
  if not @search.permits(route.down) { return }
  player.follow(up_to_date(route))
  asked.forget_song()
}

pub fn toggle_list_length() { @shows_all = not @shows_all }

pub fn toggle_one_player() {
  // Flipping the switch never touches the strings, the pedals or the bar.
  claim never uses Steel.pick
  claim never uses Steel.mute
  claim never uses Steel.mute_all_but
  claim never uses Steel.set_pedals
  claim never uses Steel.move_bar

  @one_player.set(not @one_player.value)
}
