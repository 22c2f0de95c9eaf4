// Going back to standard, and undoing that, must never lose anyone's edit.
import json
import test_tabs { BrowserTab, css, open_tab }
import ./saves { Tables }
import ./silence { NoSpeakers }
import ./speakers { Speakers }

with test_tabs, Speakers = NoSpeakers {}

// A tab that's frozen doesn't hear of another's edit.
type Edit = pull_here | tuning_here | heard_elsewhere | unheard_elsewhere

fn saved(tab: BrowserTab) -> Tables {
  json.decode<Tables>(tab.stored(:local, "tables") else panic("an edit is saved"))
}

fn open_with_both_necks_edited() -> BrowserTab {
  var edited = Tables {}
  for chosen in Neck.all { edited.on(chosen).set_pull(:a, 1, 3) }
  tab = open_tab("/")
  tab.store(:local, "tables", json.encode(edited))
  tab
}

fn make(change: Edit, tab: BrowserTab, chosen: Neck) {
  tab.click(chosen.title)
  match change {
    :pull_here => tab.type("Pedal B on string 1", "+5")
    :tuning_here => tab.type("Tuning of string 1", "A4")
    :heard_elsewhere | :unheard_elsewhere => {
      var edited = saved(tab)
      edited.on(chosen).set_pull(:b, 1, 5)
      tab.store(:local, "tables", json.encode(edited), is_heard: change == :heard_elsewhere)
    }
  }
}

fn reset(tab: BrowserTab, chosen: Neck) {
  tab.click(chosen.title)
  tab.click("Back to standard")
  expect saved(tab).on(chosen) == chosen.standard_copedent()
}

test "Undo brings back just its own neck, unless that has been edited since" {
  set_time_limit(120s)
  (change, reset_neck, edited_neck) = (each(Edit.all), each(Neck.all), each(Neck.all))
  tab = open_with_both_necks_edited()
  before = saved(tab)
  reset(tab, reset_neck)
  make(change, tab, edited_neck)

  var expected = saved(tab)
  if edited_neck != reset_neck { expected.on(reset_neck) = before.on(reset_neck) }
  if tab.is_visible("Undo") { tab.click("Undo") }
  expect saved(tab) == expected
}

test "Undo brings back every edit that going back to standard erased" {
  set_time_limit(120s)
  (change, chosen) = (each(Edit.all), each(Neck.all))
  tab = open_with_both_necks_edited()
  make(change, tab, chosen)
  before = saved(tab)
  reset(tab, chosen)
  tab.click("Undo")
  expect saved(tab) == before
}

test "each neck has its own Undo" {
  tab = open_with_both_necks_edited()
  before = saved(tab)
  for chosen in Neck.all { reset(tab, chosen) }
  expect tab.count(css(".toast"), showing: "Undo") == 2

  // F8 goes to the newest toast's button.
  for _ in Neck.all {
    tab.press("f8")
    tab.press("enter")
  }

  expect saved(tab) == before
}

test "Undo works in a browser that can't save" {
  tab = open_with_both_necks_edited()
  tab.set_storage_full(true)
  tab.type("Pedal B on string 1", "+12")
  tab.click("Back to standard")
  expect tab.value("Pedal A on string 1") == "0"
  tab.click("Undo")
  expect (tab.value("Pedal A on string 1"), tab.value("Pedal B on string 1")) == ("3", "12")
}
