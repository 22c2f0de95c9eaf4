import test_tabs { open_tab, wait }
import ./reading { chord, position }

with test_tabs

test "Ring forever holds a chord until it's turned off" {
  tab = open_tab("/")
  tab.press("q")
  tab.click("Ring forever")
  wait(10m)
  tab.click("Ring forever")
  wait(10s)
  expect chord(tab) == "G"
  wait(6s)
  expect chord(tab) == ""
}

test "the volume slider keeps its arrow keys" {
  tab = open_tab("/")
  tab.press_in("Volume", "right")
  expect (tab.value("Volume"), position(tab)) == ("81", "Fret 3")
}
