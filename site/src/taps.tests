// The finder's buttons take a tap, whatever the other fingers are doing.
import test_tabs { BrowserTab, css, open_blank_tab, wait }
import ./amplifier { Speakers }
import ./reading { chord, pedals_down, position, ringing_notes }
import ./silence { NoSpeakers }

with test_tabs, Speakers = NoSpeakers {}

fn open_with_high_grip(width: Int = 1280, height: Int = 800) -> BrowserTab {
  tab = open_blank_tab()
  tab.add_touch_screen()
  tab.resize(width, height)
  tab.visit("/")
  tab.press("q")

  // The warning that there's no sound would cover some of the buttons.
  tab.click(css(".toast button"))
  tab.click("Ring forever")
  tab
}

fn suggestion(place: Str) -> Text { css(".route", showing: place) }

fn heading(tab: BrowserTab) -> Text { tab.texts(css(".finder h2 em")).join("") }

fn tap_with(tab: BrowserTab, target: Str, finger: Int) {
  tab.finger_down(target, 20.0, 15.0, finger)
  tab.finger_up(finger)
}

// Returns where a fret is, in pixels along the fretboard.
fn along(tab: BrowserTab, fret: Int) -> F64 {
  tab.bounding_boxes(css(".fret"))[fret].x - tab.bounding_box("Bar").x
}

test "a second finger follows a suggestion, and the held pedal still lifts with the first" {
  tab = open_with_high_grip()
  tab.finger_down("Pedal A", 40.0, 40.0)
  wait(1s)
  expect chord(tab) == "Em"

  // A pick would put back the life that the strings lose here.
  tab.press_in("Ring forever", "space")
  wait(5s)
  tap_with(tab, suggestion("Fret 3 · A+B"), finger: 2)
  expect (chord(tab), pedals_down(tab)) == ("C", "AB")
  tab.finger_up()
  expect pedals_down(tab) == "B"
  wait(10500ms)
  expect ringing_notes(tab) == ""
}

test "a second finger chooses a root, Show all and a kind of chord" {
  tab = open_with_high_grip()
  tab.finger_down("Pedal A", 40.0, 40.0)
  tap_with(tab, "Root D", finger: 2)
  expect (heading(tab), pedals_down(tab)) == ("D major", "A")
  tap_with(tab, css(".finder > button", showing: "Show all"), finger: 2)
  expect tab.is_visible("Fret 10 · no pedals") and pedals_down(tab) == "A"
  expect tab.is_visible("Show the nearest 5")
  tap_with(tab, "minor", finger: 2)
  expect (heading(tab), pedals_down(tab)) == ("D minor", "A")
}

test "lifting a finger that rested on the bar lets a suggestion's slide finish" {
  tab = open_with_high_grip()
  tab.finger_down("Bar", along(tab, 3), 50.0)
  tap_with(tab, suggestion("Fret 8 · no pedals"), finger: 2)
  tab.finger_up()
  wait(1s)
  expect (position(tab), chord(tab)) == ("Fret 8", "C")
}

test "a swipe from a suggestion scrolls a phone's page, and chooses nothing" {
  tab = open_with_high_grip(390, 800)
  swiped = suggestion("Fret 8 · no pedals")
  tab.finger_down(swiped, 100.0, 15.0)
  before = tab.bounding_box(css(".finder")).y
  tab.finger_move(swiped, 100.0, -150.0)
  tab.finger_up()
  wait(1s)
  expect tab.bounding_box(css(".finder")).y < before - 100.0
  expect (position(tab), pedals_down(tab)) == ("Fret 3", "")
}
