import test_tabs { BrowserTab, open_tab, wait }
import ./reading { chord, position, ringing_notes }
import ./silence { NoSpeakers }
import ./speakers { Speakers }

with test_tabs, Speakers = NoSpeakers {}

test "Ring forever holds a chord until it's turned off" {
  tab = open_tab("/")
  tab.press("q")
  tab.click("Ring forever")
  wait(10m)
  tab.click("Ring forever")
  wait(10s)
  expect chord(tab) == "G"
  wait(6s)
  expect chord(tab) == ""
}

test "Ring forever swells a fading string back up, but not one that has stopped" {
  set_time_limit(120s)
  tab = open_tab("/")
  tab.press("3")
  wait(2s)
  tab.press("4")
  wait(14s)
  tab.click("Ring forever")
  wait(1s)
  tab.click("Ring forever")
  wait(14s)
  expect ringing_notes(tab) == "G"
}

test "the volume slider keeps its arrow keys" {
  tab = open_tab("/")
  tab.press_in("Volume", "right")
  expect (tab.value("Volume"), position(tab)) == ("81", "Fret 3")
}

fn settings(tab: BrowserTab) -> (Bool, Bool, Text) {
  (tab.is_checked("Ring forever"), tab.is_checked("Bar vibrato"), tab.value("Volume"))
}

test "Ring forever, Bar vibrato and Volume aren't saved" {
  tab = open_tab("/")
  tab.click("Ring forever")
  tab.click("Bar vibrato")
  tab.type("Volume", "30")
  expect settings(tab) == (true, false, "30")
  tab.reload()
  expect settings(tab) == (false, true, "80") and tab.stored_keys(:local) == []
}
