import test_tabs { BrowserTab, css, open_tab, wait }
import ./reading { advice, chord, pedals_down, places, position, press_each, ringing_notes }
import ./silence { NoSpeakers }
import ./speakers { Speakers }

with test_tabs, Speakers = NoSpeakers {}

fn choose(tab: BrowserTab, place: Str) { tab.click(css(".route .place", text: place)) }

// Strings 6, 8 and 10 are G♯, E and B. Pedals can make those G♯ or A, then D♯, E or F, and then A♯,
// B, C or C♯. So the major chords at the nut are E, A (A+B), C♯ (A+F), F (A+B+F+V) and G♯ (A+E+V).
test "it lists every way to C on the low grip, nearest first" {
  tab = open_tab("/")
  tab.press("z")
  expect places(tab)
    == ["Fret 3 · A+B", "Fret 4 · A+E+V", "Fret 7 · A+B+F+V", "Fret 8 · no pedals", "Fret 11 · A+F"]
  expect tab.texts(css("li:first-child .tones span")) == ["C", "G", "E"]
  expect tab.texts(css("li:last-child .tones span")) == ["G", "E", "C"]
  tab.click("Show all 10")
  expect places(tab)[5..] == [
    "Fret 15 · A+B",
    "Fret 16 · A+E+V",
    "Fret 19 · A+B+F+V",
    "Fret 20 · no pedals",
    "Fret 23 · A+F",
  ]
}

test "the order, the directions and the pins follow the bar and the pedals" {
  tab = open_tab("/")
  press_each(tab, "z right right right right right right right")
  tab.key_down("b")
  expect tab.texts(css(".route .steps")) == [
    "Up 1 fret, release B, press A+F", "Down 2 frets, release B", "Down 3 frets, press A+F+V",
    "Up 5 frets, press A", "Down 6 frets, release B, press A+E+V",
  ]

  expect tab.texts(css(".pin")) == ["5", "3", "2", "1", "4"]
  (pins, lines) = (tab.bounding_boxes(css(".pin")), tab.bounding_boxes(css(".fret")))
  for i, fret in [4, 7, 8, 11, 15] {
    expect (pins[i].x + pins[i].width / 2.0 - lines[fret].x).abs() < 1.0
  }
}

test "choosing a route gets there without picking again" {
  tab = open_tab("/")
  tab.press("z")
  wait(12s)
  choose(tab, "Fret 11 · A+F")
  wait(1s)
  expect (chord(tab), position(tab), pedals_down(tab)) == ("C", "Fret 11", "AF")
  expect tab.texts(css(".route .steps"))[0] == "You're there"
  wait(2500ms)
  expect ringing_notes(tab) == "" and places(tab) == []
}

test "a string that has died away is left out" {
  tab = open_tab("/")
  tab.press("3")
  wait(10s)
  tab.press("z")
  expect advice(tab).starts_with("To C on strings 3 6 8 10,")
  wait(6s)
  expect advice(tab).starts_with("To C on strings 6 8 10,")
  tab.press("shift+6")
  expect advice(tab) == "C needs 3 strings ringing. Pick 1 more." and places(tab) == []
}

test "taking the bar stops a slide" {
  tab = open_tab("/")
  tab.press("z")
  choose(tab, "Fret 11 · A+F")
  tab.press("left")
  wait(1s)
  expect position(tab) == "Fret 2"
}

test "it says so when a chord is out of reach" {
  tab = open_tab("/")
  expect advice(tab).starts_with("Pick some strings.")

  // Strings 3 and 6 are always an octave apart, so these never make three different notes.
  press_each(tab, "3 4 6")
  expect advice(tab).starts_with("No fret or pedal turns strings 3 4 6 into C.")
    and places(tab) == []
}

test "where the strings can't all fit, a route says which to mute, and mutes them" {
  tab = open_tab("/")

  // At fret 3, strings 3 and 8 can be C and G, but string 7 can only be A or A♯.
  press_each(tab, "3 7 8")
  tab.click("open fifth")
  expect advice(tab).starts_with("These strings can't all fit C5")
  expect tab.texts(css(".route .steps"))[0] == "Bar stays, press B, mute string 7"
  choose(tab, "Fret 3 · B")
  expect (chord(tab), ringing_notes(tab)) == ("C5", "C G")
}

test "a chord with two names goes by the one that was asked for" {
  tab = open_tab("/")
  tab.press("z")
  tab.click("suspended second")
  choose(tab, "Fret 3 · B")
  expect chord(tab) == "Csus2"
  tab.click("Root G")
  tab.click("suspended fourth")
  expect chord(tab) == "Gsus4"
}

test "between two routes, the pedals that are down break the tie" {
  tab = open_tab("/")
  tab.press("z")
  for _ in 3..13 { tab.press("right") }
  (key, first) = each(("b", "Fret 15 · A+B"), ("f", "Fret 11 · A+F"))
  tab.key_down(key)
  expect places(tab)[0] == first
}

// Both Stet and the page drop a second half that lands on another row, so this passes with either.
// test/double_click.mjs tests the page's guard alone.
test "a double click follows only the route that it began on" {
  tab = open_tab("/")

  // This route mutes some strings, so the whole list has changed by the second click.
  press_each(tab, "s 1 2 7 9")
  tab.double_click(css(".route .place", text: "Fret 2 · F+V"))
  wait(1s)
  expect (chord(tab), position(tab), pedals_down(tab)) == ("C", "Fret 2", "FV")
}

// If that double click's second half landed on no other route, its test would prove nothing.
test "two separate clicks in that place follow two different routes" {
  tab = open_tab("/")
  press_each(tab, "s 1 2 7 9")
  place = tab.bounding_box(css(".route .place", text: "Fret 2 · F+V"))
  panel = tab.bounding_box(css(".finder"))
  (x, y) = (place.x + place.width / 2.0, place.y + place.height / 2.0)
  tab.point_at(css(".finder"), x - panel.x, y - panel.y)
  for _ in 0..2 {
    tab.pointer_down()
    tab.pointer_up()
    wait(1s)
  }

  expect (chord(tab), position(tab), pedals_down(tab)) == ("C", "Fret 14", "FV")
}
