// Damage to the saved song never costs a table, and damage to the tables never costs the song.
import test_tabs { BrowserTab, css, open_tab }
import ./reading { song_grip, tab_line }
import ./silence { NoSpeakers }
import ./speakers { Speakers }

with test_tabs, Speakers = NoSpeakers {}

fn open_with_edits() -> BrowserTab {
  tab = open_tab("/")
  tab.type("Chords", "A D E7 A")
  tab.click("Low")
  tab.type("Lever G on string 1", "+2")
  tab.reload()
  tab
}

// Returns the song's text and grip, and the pull that was edited.
fn shown(tab: BrowserTab) -> (Text, Text, Text) {
  (tab.value("Chords"), song_grip(tab), tab.value("Lever G on string 1"))
}

fn notices(tab: BrowserTab) -> List<Text> {
  texts = tab.texts(css(".toast", showing: "couldn't be read")).join(" ")
  ["song", "table"].filter(word => texts.contains(word)).map(word => Text(word))
}

test "the text, the grip and the table are all kept" {
  tab = open_with_edits()
  expect shown(tab) == ("A D E7 A", "Low", "2") and notices(tab) == []
  expect [6, 8, 10].map(string => tab_line(tab, string)) == ["5 5B 5B 5", "5 5 5E 5", "5 5A 5 5"]
}

test "a damaged song gives the first visit's and a notice, and nothing is written until an edit" {
  set_time_limit(120s)
  tab = open_with_edits()
  tables = tab.stored(:local, "tables")
  damages = [
    "",
    "null",
    "[]",
    `{}`,
    `{"text":"A D`,
    `{"text":"A"}`,
    `{"text":7,"grip":"low"}`,
    `{"text":"A","grip":"wide"}`,
  ]
  for damaged in damages {
    tab.store(:local, "song", damaged)
    tab.reload()
    expect shown(tab) == ("G Em C D7 G", "High", "2") and notices(tab) == ["song"]
    expect tab.stored(:local, "song") == damaged and tab.stored_keys(:local) == ["song", "tables"]
  }

  tab.click("Full")
  expect notices(tab) == [] and tab.stored(:local, "song.unread") == damages.last()
  tab.reload()
  expect shown(tab) == ("G Em C D7 G", "Full", "2") and tab.stored(:local, "tables") == tables
}

test "damaged tables leave the song and the grip, and editing either leaves the other's save" {
  tab = open_with_edits()
  tab.store(:local, "tables", `{"e9":`)
  tab.reload()
  expect shown(tab) == ("A D E7 A", "Low", "1") and notices(tab) == ["table"]
  tab.type("Chords", "A")
  expect tab.stored(:local, "tables") == `{"e9":`
  tab.type("Lever G on string 1", "+3")
  tab.reload()
  expect shown(tab) == ("A", "Low", "3") and notices(tab) == []
}

test "a song can be typed while storage is full, and is saved once there's room" {
  tab = open_with_edits()
  if each(false, true) { tab.store(:local, "song", "damaged") }
  tab.set_storage_full(true)
  tab.type("Chords", "E A")
  tab.click("Middle")
  expect shown(tab) == ("E A", "Middle", "2") and notices(tab) == []
  tab.set_storage_full(false)
  tab.click("Full")
  tab.reload()
  expect shown(tab) == ("E A", "Full", "2")
}
