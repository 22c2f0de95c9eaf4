import test_tabs { css, open_tab, wait }
import ./reading {
  chord, chord_words, dismiss_no_sound_warning, pedals_down, press_each, ringing_notes,
}
import ./silence { NoSpeakers }
import ./speakers { Speakers }

with test_tabs, Speakers = NoSpeakers {}

test "held keys melt G into Em and then C, and letting go brings it back" {
  tab = open_tab("/")
  tab.press("q")
  tab.key_down("a")
  expect (chord(tab), ringing_notes(tab)) == ("Em", "B G E")
  tab.key_down("b")
  expect (chord(tab), ringing_notes(tab), pedals_down(tab)) == ("C", "C G E", "AB")
  tab.key_up("a")
  expect tab.is_visible("G suspended fourth, or Csus2")
  tab.key_up("b")
  expect (chord(tab), ringing_notes(tab), pedals_down(tab)) == ("G", "B G D", "")
}

test "each string shows its total bend, with opposing pulls added" {
  tab = open_tab("/")
  for key in ["a", "v", "e", "f", "d"] { tab.key_down(key) }
  expect tab.texts(css(".pick:has(.bend) kbd")) == ["2", "5", "9", "0"]
  expect tab.texts(css(".bend")) == ["−1", "+1", "−1", "+1"]
}

test "each pedal lists what it pulls" {
  tab = open_tab("/")
  expect tab.texts(css("[aria-label='Pedal C'] .pulls > span")) == ["4+2", "5+2"]
  expect tab.texts(css("[aria-label='Lever E'] .pulls > span")) == ["4−1", "8−1"]
}

test "a tap or Enter latches a pedal, and another releases it" {
  tab = open_tab("/")
  tab.click("Pedal A")
  tab.tap("Pedal B")
  tab.press_in("Lever F", "enter")
  expect pedals_down(tab) == "ABF"
  tab.click("Pedal A")
  expect pedals_down(tab) == "BF"
  tab.click("Release all")
  expect pedals_down(tab) == ""
}

test "letting go of a latched pedal's key lifts that pedal, and leaves one that's held" {
  tab = open_tab("/")
  tab.press("q")
  dismiss_no_sound_warning(tab)
  tab.click("Pedal B")
  tab.key_down("a")
  expect pedals_down(tab) == "AB"
  tab.press("b")
  expect (pedals_down(tab), chord_words(tab)) == ("A", "E minor")
}

test "Release all lifts a pedal that a key is holding, and it stays up as the key repeats" {
  tab = open_tab("/")
  tab.press("q")
  dismiss_no_sound_warning(tab)
  tab.key_down("a")
  expect pedals_down(tab) == "A"
  tab.click("Release all")
  for _ in 0..3 {
    expect (pedals_down(tab), chord_words(tab)) == ("", "G major")
    tab.key_repeat("a")
  }
}

test "a long press ends when it's let go, even off the pedal" {
  tab = open_tab("/")
  tab.hover("Pedal B")
  tab.pointer_down()
  wait(1s)
  tab.point_at("Bar", 10.0, 10.0)
  expect pedals_down(tab) == "B"
  tab.pointer_up()
  expect pedals_down(tab) == ""
}

test "an interrupted touch leaves no pedal stuck" {
  tab = open_tab("/")
  tab.finger_down("Pedal A", 40.0, 40.0)
  tab.finger_down("Pedal B", 40.0, 40.0, finger: 2)
  expect pedals_down(tab) == "AB"
  tab.cancel_touch()
  expect pedals_down(tab) == ""
}

test "a shortcut releases the keys that were held, and leaves a latched pedal alone" {
  tab = open_tab("/")
  tab.press_in("Pedal C", "enter")
  tab.key_down("a")
  tab.press("meta+c")
  expect pedals_down(tab) == "C"
}

test "leaving the window releases the keys that were held" {
  tab = open_tab("/")
  tab.key_down("a")
  tab.hide()
  tab.show()
  expect pedals_down(tab) == ""
}

test "each grip picks the strings that it lists" {
  tab = open_tab("/")
  for (key, label, expected) in [
    ("q", "High grip", "B G D"), ("w", "Middle grip", "D B G"), ("z", "Low grip", "B G D"),
    ("s", "Full grip", "B G D B G D"),
  ] {
    press_each(tab, "x {key}")
    expect ringing_notes(tab) == expected
    tab.click("Mute all")
    tab.click(label)
    expect ringing_notes(tab) == expected
    tab.press_in("Mute all", "enter")
    tab.right_click(label)
    expect ringing_notes(tab) == ""
    tab.press_in(label, "enter")
    expect ringing_notes(tab) == expected
  }
}

test "each of the guitar's own buttons works while another finger is down" {
  set_time_limit(120s)
  tab = open_tab("/")
  press_each(tab, "1 9")
  tab.press_in("Lever D", "enter")
  dismiss_no_sound_warning(tab)
  (held, x) = each(("Bar", 2.0), ("Lever V", 40.0))
  tab.finger_down(held, x, 40.0)

  buttons = Grip.all.map(grip => "{grip.title} grip")
    + ["Mute all"]
    + all_strings.map(string => "Pick string {string}")
    + Pedal.all.map(pedal => pedal.title()).filter(title => title != held)
    + ["Release all"]

  var dead = List<Text>()
  for button in buttons {
    // This leaves each grip a string to start.
    press_each(tab, "shift+4 shift+6")
    before = (ringing_notes(tab), pedals_down(tab))
    tab.finger_down(button, 20.0, 10.0, finger: 2)
    tab.finger_up(finger: 2)
    if (ringing_notes(tab), pedals_down(tab)) == before { dead.push(button) }
  }

  expect dead == []
}
