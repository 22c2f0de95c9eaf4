import test_tabs { css, open_tab }
import ./reading { press_each }
import ./silence { NoSpeakers }

with test_tabs, Speakers = NoSpeakers {}

test "the page fits each size of screen, with every string ringing" {
  tab = open_tab("/")
  press_each(tab, "s 1 2 7 9")
  for width in [360, 768, 1100, 1920] {
    tab.resize(width, 800)
    expect not tab.overflows_horizontally(css("html, .route, .grips, .readout"))
  }
}

test "the page stands up to someone who presses things at random" {
  set_time_limit(120s)
  tab = open_tab("/")
  tab.press("q")
  tab.run_random_steps(40)
}
