import test_tabs { css, open_tab, wait }
import ./reading { chord_words, dismiss_no_sound_warning, heading, position, press_each }
import ./silence { NoSpeakers }

with test_tabs, Speakers = NoSpeakers {}

test "README.md's first chord melts as it says" {
  tab = open_tab("/")
  tab.click("Ring forever")
  tab.press("q")
  dismiss_no_sound_warning(tab)
  expect (chord_words(tab), position(tab)) == ("G major", "Fret 3")
  tab.key_down("a")
  expect chord_words(tab) == "E minor"
  tab.key_down("b")
  expect chord_words(tab) == "C major"
  for key in ["a", "b"] { tab.key_up(key) }
  expect (chord_words(tab), heading(tab)) == ("G major", "C major")
  tab.click(css(".route .place", text: "Fret 8 · no pedals"))
  wait(1s)
  expect (chord_words(tab), position(tab)) == ("C major", "Fret 8")
}

test "the page fits each size of screen, with every string ringing" {
  tab = open_tab("/")
  press_each(tab, "s 1 2 7 9")
  for width in [360, 768, 1100, 1920] {
    tab.resize(width, 800)
    expect not tab.overflows_horizontally(css("html, .route, .grips, .readout"))
  }
}

test "the page stands up to someone who presses things at random" {
  set_time_limit(120s)
  tab = open_tab("/")
  tab.press("q")
  tab.run_random_steps(40)
}
