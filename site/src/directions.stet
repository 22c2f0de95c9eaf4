// Puts a route into the words that one player would say to another.
import ./copedent { StringNumber }
import ./pedals { Pedals }
import ./routes { Route }
import ./steel { BarPosition, Steel, cents_per_fret }

pub fn place(route: Route) -> Text {
  combination = if route.down == Pedals {} { "no pedals" } else { letters(route.down) }
  "Fret {route.fret} · {combination}"
}

pub fn steps(route: Route, from: Steel) -> Text {
  released = from.down.except(route.down)
  pressed = route.down.except(from.down)
  muted = from.ringing().filter(string => not route.strings.has(string))

  var parts = List<Text>()
  if route.travel(from.bar) > 0 { parts.push(slide(route, from.bar)) }
  if released != Pedals {} { parts.push("release {letters(released)}") }
  if pressed != Pedals {} { parts.push("press {letters(pressed)}") }
  if not muted.is_empty() { parts.push("mute {string_list(muted)}") }

  if parts.is_empty() { return "You're there" }
  if route.travel(from.bar) == 0 { parts.insert(0, "Bar stays") }
  parts.join(", ")
}

pub fn string_list(strings: [StringNumber]) -> Text {
  noun = if strings.size == 1 { "string" } else { "strings" }
  "{noun} {strings.map(string => "{string}").join(" ")}"
}

fn letters(down: Pedals) -> Text { down.list().map(pedal => pedal.letter).join("+") }

fn slide(route: Route, bar: BarPosition) -> Text {
  way = if route.fret * cents_per_fret > bar { "Up" } else { "Down" }
  (whole, cents) = (route.travel(bar) / cents_per_fret, route.travel(bar) % cents_per_fret)
  if cents == 0 {
    "{way} {whole.with_noun("fret", "frets")}"
  } else {
    "{way} {whole}.{cents.zero_pad(2)} frets"
  }
}

test "a bar that's between frets has part of a fret to go" {
  route = Route { fret: 3, down: Pedals {}, strings: [] }
  expect slide(route, 405) == "Down 1.05 frets"
  expect slide(route, 200) == "Up 1 fret"
}
