import test_tabs { BrowserTab, css, open_tab, wait }
import ./reading { press_each }
import ./silence { NoSpeakers }
import ./speakers { Speakers }

with test_tabs, Speakers = NoSpeakers {}

fn line(tab: BrowserTab, string: Int) -> Text {
  tab.attribute(css(".trail .string-{string}"), "d") else panic("every string has a path")
}

// Returns how far down the picture a string's line starts and ends.
fn ends(tab: BrowserTab, string: Int) -> (Text, Text) {
  heights = line(tab, string).split('L').list().map(point => Text(point.split(' ').list()[1]))
  (heights[0], heights[heights.size - 1])
}

test "a pedal bends only its own string's line, and each chord is labeled" {
  tab = open_tab("/")

  // Strings 4 and 8 are an octave apart, so they fill the picture. String 5 is five semitones from
  // the top, and then three.
  press_each(tab, "4 8")
  wait(1s)
  tab.press("5")
  wait(1s)
  tab.key_down("a")
  wait(1s)
  expect ends(tab, 4) == ("0.0", "0.0") and ends(tab, 8) == ("100.0", "100.0")
  expect ends(tab, 5) == ("41.7", "25.0")
  expect line(tab, 10) == ""
  expect tab.texts(css(".span")) == ["G", "G5", "G·E"]
}

test "the lines follow the edited table" {
  tab = open_tab("/")
  tab.type("Pedal A on string 5", "−1")
  press_each(tab, "4 5 8")
  wait(1s)
  tab.key_down("a")
  wait(1s)
  expect ends(tab, 5) == ("41.7", "50.0")
}

test "the picture waits through a silence, and leaves a gap for it" {
  tab = open_tab("/")
  tab.press("q")
  wait(1s)
  tab.press("x")
  wait(100ms)
  before = line(tab, 4)
  wait(1m)
  expect line(tab, 4) == before
  tab.press("q")
  wait(1s)
  expect line(tab, 4).bytes.count(byte => byte == 'M') == 2
  wait(7s)
  expect line(tab, 4) == "M0 45.8L200 45.8"
}

test "a low note just before a silence is left inside the picture" {
  tab = open_tab("/")
  tab.press("3")
  wait(1s)
  tab.press("0")
  wait(100ms)
  tab.press("x")
  wait(1s)
  expect ends(tab, 10) == ("100.0", "100.0")
}
