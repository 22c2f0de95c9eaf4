// What fingers do on a touch screen, in three parts: taps under Melt into, a finger on the bar, and
// where the keys go after a touch. recital.tests has the taps on the tab's columns.
import test_tabs { BrowserTab, css, wait }
import ./reading {
  chord, heading, open_on_touch_screen, pedals_down, position, press_each, ringing_notes, show_all,
  song_column,
}
import ./silence { NoSpeakers }
import ./speakers { Speakers }

with test_tabs, Speakers = NoSpeakers {}

fn open_with_high_grip(width: Int = 1280, height: Int = 800) -> BrowserTab {
  tab = open_on_touch_screen(width, height)
  tab.press("q")
  tab.click("Ring forever")
  tab
}

fn suggestion(place: Str) -> Text { css(".route", showing: place) }

fn tap_with(tab: BrowserTab, target: Str, finger: Int) {
  tab.finger_down(target, 20.0, 15.0, finger)
  tab.finger_up(finger)
}

// Returns where a fret is, in pixels along the fretboard.
fn along(tab: BrowserTab, fret: Int) -> F64 {
  tab.bounding_boxes(css(".fret"))[fret].x - tab.bounding_box("Bar").x
}

// The buttons and the switch under Melt into take a tap, whatever the other fingers are doing.

test "a second finger follows a suggestion, and the held pedal still lifts with the first" {
  set_time_limit(120s)
  tab = open_with_high_grip()
  tab.finger_down("Pedal A", 40.0, 40.0)
  wait(1s)
  expect chord(tab) == "Em"

  // A pick would put back the life that the strings lose here.
  tab.press_in("Ring forever", "space")
  wait(5s)
  tap_with(tab, suggestion("Fret 3 · A+B"), finger: 2)
  expect (chord(tab), pedals_down(tab)) == ("C", "AB")
  tab.finger_up()
  expect pedals_down(tab) == "B"
  wait(10500ms)
  expect ringing_notes(tab) == ""
}

test "a second finger chooses a root, Show all and a kind of chord" {
  tab = open_with_high_grip()
  tab.finger_down("Pedal A", 40.0, 40.0)
  tap_with(tab, "Root D", finger: 2)
  expect (heading(tab), pedals_down(tab)) == ("D major", "A")
  tap_with(tab, css(".finder > button", showing: "Show all"), finger: 2)
  expect tab.is_visible("Fret 10 · no pedals") and pedals_down(tab) == "A"
  expect tab.is_visible("Show the nearest 5")
  tap_with(tab, "minor", finger: 2)
  expect (heading(tab), pedals_down(tab)) == ("D minor", "A")
}

test "a swipe from a suggestion scrolls a phone's page, and chooses nothing" {
  tab = open_with_high_grip(390, 800)
  swiped = suggestion("Fret 8 · no pedals")
  tab.finger_down(swiped, 100.0, 15.0)
  before = tab.bounding_box(css(".finder")).y
  tab.finger_move(swiped, 100.0, -150.0)
  tab.finger_up()
  wait(1s)
  expect tab.bounding_box(css(".finder")).y < before - 100.0
  expect (position(tab), pedals_down(tab)) == ("Fret 3", "")
}

// There's one of each kind of the finder's buttons here, with what pressing it once leaves.
const buttons: List<(Text, Text)> = [
  ("Root D", "D major, 5 listed, Fret 3"),
  ("minor", "C minor, 5 listed, Fret 3"),
  (css(".finder > button"), "C major, 16 listed, Fret 3"),
  (suggestion("Fret 8 · no pedals"), "C major, 5 listed, Fret 8"),
]

const untouched = "C major, 5 listed, Fret 3"

fn outcome(tab: BrowserTab) -> Text {
  wait(700ms)
  "{heading(tab)}, {tab.count(css(".route"))} listed, {position(tab)}"
}

type OtherFinger = absent | on_bar | on_pedal

fn put_down(other: OtherFinger, tab: BrowserTab) {
  match other {
    :absent => {}
    :on_bar => tab.finger_down("Bar", along(tab, 3), 50.0)
    :on_pedal => tab.finger_down("Lever G", 40.0, 40.0)
  }
}

test "a tap acts once, even if it wobbles, and whether another finger lands before or during it" {
  set_time_limit(120s)
  (button, expected) = each(buttons)
  (other, is_first) =
    each((OtherFinger.absent, true), (OtherFinger.on_bar, true), (OtherFinger.on_pedal, false))
  tab = open_with_high_grip()
  if is_first { put_down(other, tab) }
  tab.finger_down(button, 20.0, 15.0, finger: 2)
  if not is_first { put_down(other, tab) }
  tab.finger_move(button, 24.0, 12.0, finger: 2)
  tab.finger_up(finger: 2)
  expect outcome(tab) == expected
}

test "a swipe chooses nothing, even if it comes back, and nor does an interrupted touch" {
  set_time_limit(120s)
  other = each(OtherFinger.all)
  tab = open_with_high_grip()
  for (button, _) in buttons {
    put_down(other, tab)
    tab.finger_down(button, 5.0, 15.0, finger: 2)
    tab.finger_move(button, 35.0, 15.0, finger: 2)
    tab.finger_move(button, 5.0, 15.0, finger: 2)
    tab.finger_up(finger: 2)
    tab.finger_down(button, 5.0, 15.0, finger: 2)
    tab.cancel_touch()
    expect outcome(tab) == untouched
  }
}

// Five frets up, that suggestion is on another row. Twenty up, it has left the short list.
test "a tap follows the suggestion that was touched, wherever that has gone by the lift" {
  set_time_limit(120s)
  (other, frets) = (each(OtherFinger.absent, :on_pedal), each(5, 20))
  tab = open_with_high_grip()
  put_down(other, tab)
  tab.finger_down(suggestion("Fret 4 · A+E+V"), 20.0, 15.0, finger: 2)
  for _ in 0..frets { tab.press("right") }
  expect not tab.has_text(css("li:nth-child(2) .route"), "Fret 4")
  tab.finger_up(finger: 2)
  wait(1s)
  expect (position(tab), pedals_down(tab), chord(tab)) == ("Fret 4", "AEV", "C")
}

test "a suggestion keeps a string that fits, though it was picked during the tap" {
  tab = open_with_high_grip()
  tab.finger_down(suggestion("Fret 3 · A+B"), 20.0, 15.0)
  tap_with(tab, "Low grip", finger: 2)
  tab.finger_up()
  expect ringing_notes(tab) == "C G E C G E"
}

// That suggestion mutes some strings, so another takes its place at once.
test "a double tap follows only the suggestion that it began on, and a later tap counts" {
  set_time_limit(120s)
  other = each(OtherFinger.absent, :on_pedal)
  (pause, expected) = each((150ms, "Fret 2"), (1s, "Fret 14"))
  tab = open_with_high_grip()
  press_each(tab, "s 1 2 7 9")
  put_down(other, tab)
  y = tab.bounding_box(suggestion("Fret 2 · F+V")).y - tab.bounding_box(css(".finder")).y + 15.0
  for _ in 0..2 {
    tab.finger_down(css(".finder"), 100.0, y, finger: 2)
    tab.finger_up(finger: 2)
    wait(pause)
  }

  wait(1s)
  expect (position(tab), pedals_down(tab)) == (expected, "FV")
}

test "a tap on One player or its words flips it once, and the other finger keeps what it holds" {
  set_time_limit(120s)
  (target, x) = each((Text("One player"), 10.0), (css(".one-player"), 70.0))
  is_pedal_held = each(false, true)
  tab = open_with_high_grip()
  if is_pedal_held { tab.finger_down("Pedal B", 40.0, 40.0) }
  for is_on in [true, false] {
    tab.finger_down(target, x, 10.0, finger: 2)
    tab.finger_up(finger: 2)
    wait(600ms)
    expect tab.is_checked("One player") == is_on
    expect show_all(tab) == if is_on { "Show all 8" } else { "Show all 16" }
    expect pedals_down(tab) == if is_pedal_held { "B" } else { "" }
  }
}

test "a swipe or an interrupted touch leaves One player, and a key still flips it after a tap" {
  set_time_limit(120s)
  tab = open_with_high_grip()
  label = css(".one-player")
  tab.finger_down(label, 10.0, 15.0)
  tab.finger_move(label, 70.0, 15.0)
  tab.finger_up()
  tab.finger_down(label, 10.0, 15.0)
  tab.cancel_touch()
  expect not tab.is_checked("One player") and show_all(tab) == "Show all 16"
  tap_with(tab, label, finger: 1)
  expect tab.is_checked("One player")
  tab.press_in("One player", "space")
  expect not tab.is_checked("One player") and show_all(tab) == "Show all 16"
}

test "if One player comes on during a tap, the suggestion is followed only if it can be held" {
  set_time_limit(120s)
  (place, expected) =
    each(("Fret 4 · A+E+V", ("Fret 3", "")), ("Fret 8 · no pedals", ("Fret 8", "")))
  tab = open_with_high_grip()
  tab.finger_down(suggestion(place), 20.0, 15.0)
  tap_with(tab, css(".one-player"), finger: 2)
  tab.finger_up()
  wait(1s)
  expect tab.is_checked("One player") and (position(tab), pedals_down(tab)) == expected
}

// A finger on the bar shares it with a suggestion's slide.

test "lifting a finger that rested on the bar lets a suggestion's slide finish" {
  tab = open_with_high_grip()
  tab.finger_down("Bar", along(tab, 3), 50.0)
  tap_with(tab, suggestion("Fret 8 · no pedals"), finger: 2)
  tab.finger_up()
  wait(1s)
  expect (position(tab), chord(tab)) == ("Fret 8", "C")
}

test "a finger takes the bar from a suggestion by moving, and not by trembling or leaving" {
  set_time_limit(120s)
  (pause, is_interrupted) = each((0ms, false), (100ms, true), (1s, false))
  (fret, expected) = each((3, "Fret 8"), (5, "Fret 5"))
  tab = open_with_high_grip()
  tab.finger_down("Bar", along(tab, 1), 50.0)
  tab.finger_move("Bar", along(tab, 3), 50.0)
  tap_with(tab, suggestion("Fret 8 · no pedals"), finger: 2)
  wait(pause)
  tab.finger_move("Bar", along(tab, fret) + 2.0, 51.0)
  if is_interrupted { tab.cancel_touch() } else { tab.finger_up() }
  wait(1s)
  expect position(tab) == expected
}

test "a finger that has the bar moves it by the least amount" {
  tab = open_with_high_grip()
  tab.finger_down("Bar", along(tab, 1), 50.0)
  tab.finger_move("Bar", along(tab, 3), 50.0)
  tab.finger_move("Bar", along(tab, 3) + 2.0, 50.0)
  expect position(tab).starts_with("Fret 3 +")
}

// A tap gives the keys back to the guitar, and a swipe or a drag doesn't.

const first_song = "G Em C D7 G"

fn open_with_the_box_tapped(width: Int = 1280) -> BrowserTab {
  tab = open_with_high_grip(width)
  tab.tap("Chords")
  expect tab.is_focused("Chords")
  tab
}

test "after a tap on the song's box and then on a column, a pedal's key plays the guitar" {
  tab = open_with_the_box_tapped()
  tab.tap(song_column(1))
  tab.key_down("a")
  expect (pedals_down(tab), chord(tab), tab.value("Chords")) == ("A", "Em", first_song)
}

test "a swipe from the tab chooses nothing, and leaves the keys in the song's box" {
  tab = open_with_the_box_tapped(390)
  tab.finger_down(song_column(2), 20.0, 15.0)
  before = tab.bounding_box("Chords").y
  tab.finger_move(song_column(2), 20.0, -100.0)
  tab.finger_up()
  wait(1s)
  expect tab.bounding_box("Chords").y < before - 50.0
  tab.press("a")
  expect (pedals_down(tab), chord(tab), tab.value("Chords")) == ("", "G", "{first_song}a")
}

test "a tap that chooses gives the keys back, from the box or Volume, and a held pedal stays" {
  set_time_limit(120s)
  (field, is_pedal_held) = each(("Chords", false), ("Chords", true), ("Volume", false))
  tab = open_with_high_grip()
  if is_pedal_held { put_down(:on_pedal, tab) }

  // These choose a route, which sets the pedals.
  routes = [suggestion("Fret 8 · no pedals"), song_column(1)]
  others: List<Text> = ["Root C", "major", css(".finder > button"), css(".one-player")]
  for target in others + routes {
    tab.focus(field)
    tap_with(tab, target, finger: 2)
    wait(1s)
    held = if is_pedal_held and not routes.has(target) { "G" } else { "" }
    before = position(tab)
    tab.key_down("a")
    tab.press("right")
    expect (pedals_down(tab), tab.value("Chords")) == ("A{held}", first_song)
    expect position(tab) != before and tab.value("Volume") == "80"
    tab.key_up("a")
    tab.press("left")
  }
}

// README.md lists this among its limits.
test "a drag on the bar leaves the keys in the song's box, though a tap on it gives them back" {
  tab = open_with_the_box_tapped()
  tab.finger_down("Bar", along(tab, 3), 50.0)
  tab.finger_move("Bar", along(tab, 8), 50.0)
  tab.finger_up()
  expect position(tab) == "Fret 8" and tab.is_focused("Chords")
  wait(1s)
  tab.tap("Bar")
  tab.key_down("a")
  expect (pedals_down(tab), tab.value("Chords")) == ("A", first_song)
}
