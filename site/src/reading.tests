// Reads the page back, and takes the steps that the tests of several of its parts share.
import test_tabs { BrowserTab, css, open_blank_tab }

// The first press brings a warning that there's no sound, which would cover some of the buttons.
pub fn dismiss_no_sound_warning(tab: BrowserTab) { tab.click(css(".toast button")) }

// Nothing is ringing, and the warning has come and gone.
pub fn open_on_touch_screen(width: Int, height: Int) -> BrowserTab {
  tab = open_blank_tab()
  tab.add_touch_screen()
  tab.resize(width, height)
  tab.visit("/")
  tab.press("x")
  dismiss_no_sound_warning(tab)
  tab
}

pub fn chord(tab: BrowserTab) -> Text { tab.texts(css(".symbol")).join("") }

pub fn chord_words(tab: BrowserTab) -> Text { tab.texts(css(".readout .words")).join("") }

pub fn position(tab: BrowserTab) -> Text { tab.texts(css(".position")).join("") }

pub fn ringing_notes(tab: BrowserTab) -> Text { tab.texts(css(".pick .note")).join(" ") }

pub fn press_each(tab: BrowserTab, keys: Str) {
  for key in keys.split(' ') { tab.press(key) }
}

// Moves the pointer to the line that's drawn for a fret, or some pixels to its right.
pub fn point_at_fret(tab: BrowserTab, fret: Int, beyond: F64 = 0.0) {
  line = tab.bounding_boxes(css(".fret"))[fret]
  tab.point_at("Bar", line.x - tab.bounding_box("Bar").x + beyond, 50.0)
}

pub fn pedals_down(tab: BrowserTab) -> Text {
  tab.texts(css(".pedal[aria-pressed=true] .plate")).join("")
}

// Returns the chord that's asked for under Melt into.
pub fn heading(tab: BrowserTab) -> Text { tab.texts(css(".finder h2 em")).join("") }

pub fn advice(tab: BrowserTab) -> Text { tab.texts(css(".summary")).join("") }

// Returns each suggestion's fret and pedals, as in "Fret 3 · A+B".
pub fn places(tab: BrowserTab) -> List<Text> { tab.texts(css(".route .place")) }

// Returns the words on the button that lengthens the list, or shortens it again.
pub fn show_all(tab: BrowserTab) -> Text { tab.texts(css(".finder > button")).join("") }

pub fn song_names(tab: BrowserTab) -> Text { tab.texts(css(".column .name")).join(" ") }

// Returns what's written along one string's line of the tab.
pub fn tab_line(tab: BrowserTab, string: Int) -> Text {
  tab.texts(css(".column .string-{string} span")).join(" ")
}

pub fn song_grip(tab: BrowserTab) -> Text {
  tab.texts(css(".grip-choice [aria-pressed=true]")).join("")
}

// The tab's columns count from 1.
pub fn song_column(number: Int) -> Text { css(".tablature li:nth-child({number}) .column") }
