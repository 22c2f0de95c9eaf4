// Reads the page back, for the tests of each of its parts.
import test_tabs { BrowserTab, css }

pub fn chord(tab: BrowserTab) -> Text { tab.texts(css(".symbol")).join("") }

pub fn position(tab: BrowserTab) -> Text { tab.texts(css(".position")).join("") }

pub fn ringing_notes(tab: BrowserTab) -> Text { tab.texts(css(".pick .note")).join(" ") }

pub fn press_each(tab: BrowserTab, keys: Str) {
  for key in keys.split(' ') { tab.press(key) }
}

// Moves the pointer to the line that's drawn for a fret, or some pixels to its right.
pub fn point_at_fret(tab: BrowserTab, fret: Int, beyond: F64 = 0.0) {
  line = tab.bounding_boxes(css(".fret"))[fret]
  tab.point_at("Bar", line.x - tab.bounding_box("Bar").x + beyond, 50.0)
}

pub fn pedals_down(tab: BrowserTab) -> Text {
  tab.texts(css(".pedal[aria-pressed=true] .plate")).join("")
}

pub fn song_names(tab: BrowserTab) -> Text { tab.texts(css(".column .name")).join(" ") }

// Returns what's written along one string's line of the tab.
pub fn tab_line(tab: BrowserTab, string: Int) -> Text {
  tab.texts(css(".column .string-{string} span")).join(" ")
}

pub fn song_grip(tab: BrowserTab) -> Text {
  tab.texts(css(".grip-choice [aria-pressed=true]")).join("")
}

// The tab's columns count from 1.
pub fn song_column(number: Int) -> Text { css(".tablature li:nth-child({number}) .column") }
