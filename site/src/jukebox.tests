import test_tabs { open_tab, wait }
import ./necks { Neck }
import ./reading { chord, pedals_down, position, song_names }
import ./silence { NoSpeakers }
import ./speakers { Speakers }

with test_tabs, Speakers = NoSpeakers {}

test "each tune plays its chords, and ends with the pedals up" {
  set_time_limit(120s)
  (neck, expected) = each(
    (Neck.e9, "G Em C G G G G F C Am D D7 G G C G"),
    (Neck.c6, "E6 F6 B♭9 F6 D7 G9 D♭9 C9 F6 F6"),
  )
  tab = open_tab("/")
  tab.click(neck.title)
  tab.click("Play me a tune")

  var heard = List<Text>()
  for move in tunes.for_neck(neck) {
    wait(tunes.beat * move.beats - 120ms)
    heard.push(chord(tab))
    wait(120ms)
  }

  expect heard.join(" ") == expected
  expect tab.is_visible("Play me a tune") and pedals_down(tab) == ""
}

test "stopping the tune silences it and lifts its pedals" {
  tab = open_tab("/")
  tab.click("Play me a tune")
  wait(2s)
  expect pedals_down(tab) == "AB"
  tab.click(each("Stop the tune", "C6 Texas swing"))
  wait(5s)
  expect (chord(tab), pedals_down(tab)) == ("", "")
}

test "the tune gives way to someone who starts playing, and can be started again" {
  tab = open_tab("/")
  tab.click("Play me a tune")
  wait(2s)
  tab.press("right")
  expect tab.is_visible("Play me a tune")
  wait(5s)
  expect (chord(tab), position(tab)) == ("D♭", "Fret 4")
  tab.click("Play me a tune")
  wait(1300ms)
  expect chord(tab) == "Em"
}

test "the tune plays on through an edit to the table and to the song" {
  set_time_limit(120s)
  tab = open_tab("/")
  tab.click("Play me a tune")
  wait(500ms)
  tab.type("Lever G on string 1", "+2")
  tab.type("Chords", "C F")
  wait(800ms)
  expect tab.is_visible("Stop the tune") and chord(tab) == "Em"
  expect (tab.value("Lever G on string 1"), song_names(tab)) == ("2", "C F")
}
