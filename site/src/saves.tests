// Damage to the saved tables costs only the neck that it's in, and the page says which that is.
import test_tabs { BrowserTab, css, open_tab }
import ./amplifier { Speakers }
import ./silence { NoSpeakers }

with test_tabs, Speakers = NoSpeakers {}

fn saved_text(tab: BrowserTab) -> Text {
  tab.stored(:local, "tables") else panic("an edit is saved")
}

fn open_with_both_edits() -> BrowserTab {
  tab = open_tab("/")
  tab.type("Pedal A on string 5", "+1")
  tab.click("C6 Texas swing")
  tab.type("Pedal B on string 2", "+2")
  tab
}

// Returns E9's pedal A on string 5, and C6's pedal B on string 2. They're +2 and +1 as standard.
fn pulls(tab: BrowserTab) -> (Text, Text) {
  tab.click("C6 Texas swing")
  on_c6 = tab.value("Pedal B on string 2")
  tab.click("E9 Nashville")
  (tab.value("Pedal A on string 5"), on_c6)
}

fn necks_in_notice(tab: BrowserTab) -> List<Text> {
  notice = tab.texts(css(".toast", showing: "couldn't be read")).join(" ")
  ["E9", "C6"].filter(name => notice.contains(name)).map(name => Text(name))
}

// String 1 is tuned to 66 on E9, and 67 on C6.
fn reload_with_bad_tuning(tab: BrowserTab, tuning: Int) -> Text {
  damaged = saved_text(tab).replace("[{tuning},", "[99,")
  tab.store(:local, "tables", damaged)
  tab.reload()
  damaged
}

test "a bad tuning costs only its own neck, which the notice names" {
  (tuning, kept, named) = each((67, ("1", "1"), "C6"), (66, ("2", "2"), "E9"))
  tab = open_with_both_edits()
  damaged = reload_with_bad_tuning(tab, tuning)
  expect pulls(tab) == kept
  expect necks_in_notice(tab) == [named]
  expect saved_text(tab) == damaged and tab.stored_keys(:local) == ["neck", "tables"]
}

test "the next edit keeps the good table, puts the damaged text aside, and ends the notice" {
  tab = open_with_both_edits()
  damaged = reload_with_bad_tuning(tab, 67)
  tab.click("E9 Nashville")
  tab.type("Pedal A on string 10", "+1")
  tab.reload()
  expect pulls(tab) == ("1", "1") and tab.value("Pedal A on string 10") == "1"
  expect necks_in_notice(tab) == []
  expect tab.stored(:local, "tables.unread") == damaged
}

test "a save that can't be read at all names both necks, and no save names none" {
  tab = open_with_both_edits()
  tab.store(:local, "tables", `{"e9":`)
  tab.reload()
  expect pulls(tab) == ("2", "1") and necks_in_notice(tab) == ["E9", "C6"]
  for key in tab.stored_keys(:local) { tab.store(:local, key, none) }
  tab.reload()
  expect pulls(tab) == ("2", "1") and necks_in_notice(tab) == []
}
