import test_tabs { css, open_tab, wait }
import ./reading { chord, point_at_fret, position, press_each, ringing_notes }
import ./silence { NoSpeakers }
import ./speakers { Speakers }

with test_tabs, Speakers = NoSpeakers {}

test "the number keys pick strings, and the page names the chord" {
  tab = open_tab("/")
  expect tab.is_visible("Nothing is ringing")
  press_each(tab, "3 4 0")
  expect (chord(tab), ringing_notes(tab)) == ("G", "B G D")
  tab.press("9")
  expect (chord(tab), ringing_notes(tab)) == ("G7", "B G F D")
  expect tab.count(css(".wire.ringing")) == 4 and tab.count(css(".wire.ringing.string-9")) == 1
}

test "Shift mutes one string, and X mutes them all" {
  tab = open_tab("/")
  press_each(tab, "3 4 5 shift+4")
  expect ringing_notes(tab) == "B D"
  tab.press("x")
  expect ringing_notes(tab) == ""
}

test "the browser keeps its own shortcuts" {
  tab = open_tab("/")
  press_each(tab, "ctrl+3 alt+4")
  expect ringing_notes(tab) == ""
}

test "a string dies away, even if its key is held" {
  tab = open_tab("/")
  tab.key_down("4")
  wait(14s)
  tab.key_repeat("4")
  expect ringing_notes(tab) == "G"
  wait(1200ms)
  expect ringing_notes(tab) == ""
}

test "the arrows move the bar, as far as the nut" {
  tab = open_tab("/")
  press_each(tab, "3 4 5 right right")
  expect (chord(tab), position(tab)) == ("A", "Fret 5")
  press_each(tab, "left left left left left left")
  expect (chord(tab), position(tab)) == ("E", "Fret 0")
}

test "the chord is named during a slide, and the bar settles on a fret afterward" {
  tab = open_tab("/")
  press_each(tab, "3 4 5")
  point_at_fret(tab, 3)
  tab.pointer_down()
  point_at_fret(tab, 8, beyond: 6.0)
  expect chord(tab) == "C" and position(tab).starts_with("Fret 8 +")
  tab.pointer_up()
  point_at_fret(tab, 12)
  expect position(tab) == "Fret 8"
}

test "a second finger can't take the bar, and an interrupted slide lets it go" {
  tab = open_tab("/")
  tab.finger_down("Bar", 2.0, 50.0)
  tab.finger_down("Bar", 300.0, 50.0, finger: 2)
  expect position(tab) == "Fret 0"
  tab.cancel_touch()
  point_at_fret(tab, 12)
  tab.pointer_down()
  expect position(tab) == "Fret 12"
}

test "a string can be clicked, or picked with Enter" {
  tab = open_tab("/")
  tab.click("Pick string 4")
  tab.press_in("Pick string 5", "enter")
  expect ringing_notes(tab) == "G D"
}

test "a quick strum picks each string that it crosses" {
  tab = open_tab("/")
  tab.hover("Pick string 6")
  tab.pointer_down()
  tab.point_at("Pick string 3", 20.0, 10.0)
  tab.pointer_up()
  tab.hover("Pick string 1")
  expect ringing_notes(tab) == "B G D B"
}

test "a strum either way stops at the pointer, and doesn't strike its first string again" {
  tab = open_tab("/")
  (last, expected) = each((3, "B G"), (7, "B A"))
  tab.hover("Pick string 5")
  tab.pointer_down()
  tab.press("x")
  tab.point_at("Pick string {last}", 20.0, 10.0)
  expect ringing_notes(tab) == expected
}

test "a click with Shift mutes a string" {
  tab = open_tab("/")
  press_each(tab, "3 4 5")
  tab.key_down("shift")
  tab.click("Pick string 4")
  expect ringing_notes(tab) == "B D"
}
