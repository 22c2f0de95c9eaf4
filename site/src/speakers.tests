// A page test has no audio thread, so test/sound_loading.mjs has the stages that need one.
import test_tabs { css, open_tab }
import ./reading { chord }
import ./silence { NoSpeakers }

with test_tabs, Speakers = NoSpeakers {}

test "a browser with no sound says so once, and still names chords" {
  tab = open_tab("/")
  expect tab.count(css(".toast")) == 0
  tab.press("q")
  tab.press("q")
  expect tab.count(css(".toast")) == 1
  expect tab.has_text(css(".toast"), "couldn't start the sound") and chord(tab) == "G"
}
