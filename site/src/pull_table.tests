import test_tabs { css, open_tab }
import ./reading { chord, pedals_down, places, ringing_notes }
import ./silence { NoSpeakers }
import ./speakers { Speakers }

with test_tabs, Speakers = NoSpeakers {}

test "the table shows the standard E9 setup" {
  tab = open_tab("/")
  expect all_strings.map(string => tab.value("Pedal A on string {string}")).join(" ")
    == "0 0 0 0 2 0 0 0 0 2"
  expect Pedal.all.map(pedal => tab.value("{pedal.title()} on string 4")).join(" ")
    == "0 0 2 0 -1 1 0 0"
  expect tab.texts(css(".keyhead span")).join(" ") == "F♯ D♯ G♯ E B G♯ F♯ E D B"
  expect tab.is_disabled("Back to standard")
}

test "a pedal that's edited while it's down still restores its strings" {
  tab = open_tab("/")
  tab.press("q")
  tab.key_down("a")
  tab.type("Pedal A on string 5", "·")
  tab.type("Pedal A on string 3", "−1")
  expect (chord(tab), ringing_notes(tab)) == ("Gm", "B♭ G D")
  tab.key_up("a")
  expect (chord(tab), ringing_notes(tab)) == ("G", "B G D")
}

test "suggestions use the edited table" {
  tab = open_tab("/")
  tab.press("z")
  tab.type("Pedal B on string 10", "+2")
  expect places(tab)[0] == "Fret 3 · B"
  expect tab.texts(css("li:first-child .tones span")) == ["C", "G", "E"]
}

test "keys play the guitar from inside the table, and don't edit it" {
  tab = open_tab("/")
  tab.type("Tuning of string 3", "G4")
  tab.press_in("Tuning of string 3", "q")
  tab.press("a")
  tab.press("right")
  expect (chord(tab), tab.value("Tuning of string 3")) == ("G♯m", "67")
}

test "each neck keeps its own table, after a reload too" {
  tab = open_tab("/")
  tab.type("Pedal A on string 1", "+3")
  tab.click("C6 Texas swing")
  expect tab.value("Pedal A on string 1") == "0"
  tab.type("Pedal A on string 1", "−2")
  tab.reload()
  tab.press("s")
  expect (chord(tab), tab.value("Pedal A on string 1")) == ("E♭6", "-2")
  tab.click("E9 Nashville")
  expect tab.value("Pedal A on string 1") == "3"
}

test "changing necks mutes and releases everything, from any tab" {
  tab = open_tab("/")
  chooser = if each(true, false) { tab } else { open_tab("/") }
  tab.press("q")
  tab.press_in("Pedal A", "enter")
  chooser.click("E9 Nashville")
  expect (ringing_notes(tab), pedals_down(tab)) == ("B G E", "A")
  chooser.click("C6 Texas swing")
  expect (ringing_notes(tab), pedals_down(tab)) == ("", "")
}

test "going back to standard can be undone, even from the other neck" {
  tab = open_tab("/")
  tab.type("Pedal A on string 1", "+3")
  tab.click("Back to standard")
  expect tab.value("Pedal A on string 1") == "0"
  tab.click("C6 Texas swing")
  tab.click("Undo")
  expect tab.is_disabled("Back to standard")
  tab.click("E9 Nashville")
  expect tab.value("Pedal A on string 1") == "3"
}

test "Undo is withdrawn once it would erase a newer edit, from any tab" {
  tab = open_tab("/")
  editor = if each(true, false) { tab } else { open_tab("/") }
  tab.type("Pedal A on string 1", "+3")
  tab.click("Back to standard")
  expect tab.is_visible("Undo")
  editor.type("Pedal B on string 2", "+1")
  expect not tab.is_visible("Undo") and tab.value("Pedal B on string 2") == "1"
}

test "a saved table that's damaged gives way to the standard one" {
  tab = open_tab("/")
  tab.type("Pedal A on string 1", "+11")
  saved = tab.stored(:local, "tables") else panic("an edit is saved")
  tab.store(:local, "tables", saved.replace("11", "99"))
  tab.reload()
  expect tab.is_disabled("Back to standard")
}
