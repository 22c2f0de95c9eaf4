// Damage to the saved tables costs only the neck that it's in, and the page says which that is.
import test_tabs { BrowserTab, css, open_tab }
import ./reading { song_grip }
import ./silence { NoSpeakers }
import ./speakers { Speakers }

with test_tabs, Speakers = NoSpeakers {}

fn saved_text(tab: BrowserTab) -> Text {
  tab.stored(:local, "tables") else panic("an edit is saved")
}

fn open_with_both_edits() -> BrowserTab {
  tab = open_tab("/")
  tab.type("Pedal A on string 5", "+1")
  tab.click("C6 Texas swing")
  tab.type("Pedal B on string 2", "+2")
  tab
}

// Returns E9's pedal A on string 5, and C6's pedal B on string 2. They're +2 and +1 as standard.
fn pulls(tab: BrowserTab) -> (Text, Text) {
  tab.click("C6 Texas swing")
  on_c6 = tab.value("Pedal B on string 2")
  tab.click("E9 Nashville")
  (tab.value("Pedal A on string 5"), on_c6)
}

fn necks_in_notice(tab: BrowserTab) -> List<Text> {
  notice = tab.texts(css(".toast", showing: "couldn't be read")).join(" ")
  ["E9", "C6"].filter(name => notice.contains(name)).map(name => Text(name))
}

// String 1 is tuned to 66 on E9, and 67 on C6.
fn reload_with_bad_tuning(tab: BrowserTab, tuning: Int) -> Text {
  damaged = saved_text(tab).replace("[{tuning},", "[99,")
  tab.store(:local, "tables", damaged)
  tab.reload()
  damaged
}

test "a bad tuning costs only its own neck, which the notice names" {
  (tuning, kept, named) = each((67, ("1", "1"), "C6"), (66, ("2", "2"), "E9"))
  tab = open_with_both_edits()
  damaged = reload_with_bad_tuning(tab, tuning)
  expect pulls(tab) == kept
  expect necks_in_notice(tab) == [named]
  expect saved_text(tab) == damaged and tab.stored_keys(:local) == ["neck", "tables"]
}

test "the next edit keeps the good table, puts the damaged text aside, and ends the notice" {
  tab = open_with_both_edits()
  damaged = reload_with_bad_tuning(tab, 67)
  tab.click("E9 Nashville")
  tab.type("Pedal A on string 10", "+1")
  tab.reload()
  expect pulls(tab) == ("1", "1") and tab.value("Pedal A on string 10") == "1"
  expect necks_in_notice(tab) == []
  expect tab.stored(:local, "tables.unread") == damaged
}

test "a save that can't be read at all names both necks, and no save names none" {
  tab = open_with_both_edits()
  tab.store(:local, "tables", each(`{"e9":`, "", "null", "[]", `{"e9":1,"c6":2}`))
  tab.reload()
  expect pulls(tab) == ("2", "1") and necks_in_notice(tab) == ["E9", "C6"]
  for key in tab.stored_keys(:local) { tab.store(:local, key, none) }
  tab.reload()
  expect pulls(tab) == ("2", "1") and necks_in_notice(tab) == []
}

test "no byte of one neck's table, changed or cut off, costs the other its own" (
  e9: Copedent,
  c6: Copedent,
  at: u16,
  junk: Text,
) {
  (e9_text, c6_text) = (json.encode(e9), json.encode(c6))
  (i, j) = (Int(at) % e9_text.size, Int(at) % c6_text.size)
  (before_e9, before_c6) = (`{"e9":`, `,"c6":`)
  expect table_in("{before_e9}{e9_text[..i]}{junk}{e9_text[i + 1..]}{before_c6}{c6_text}\}", :c6)
    == c6
  expect table_in("{before_e9}{e9_text}{before_c6}{c6_text[..j]}{junk}{c6_text[j + 1..]}\}", :e9)
    == e9

  cut_short = "{before_e9}{e9_text}{before_c6}{c6_text[..j]}"
  expect table_in(cut_short, :e9) == e9 and table_in(cut_short, :c6) is none
}

test "damage that looks like the other neck's name doesn't hide that neck" {
  good = Neck.c6.standard_copedent()
  expect table_in(`{"e9":{"c6":1},"c6":` + json.encode(good) + "\}", :c6) == good
}

test "a good save opens with no notice, however it's laid out" {
  tab = open_with_both_edits()
  good = saved_text(tab)
  for text in [good, json.pretty(good), good.replace(`"pulls"`, `"later":{},"pulls"`)] {
    tab.store(:local, "tables", text)
    tab.reload()
    expect pulls(tab) == ("1", "2") and necks_in_notice(tab) == []
  }
}

// This is what an earlier build saved, so it mustn't be changed to suit a later one.
const earlier_save: List<(Text, Text)> = [
  ("neck", `"c6"`),
  ("one_player", "true"),
  ("song", `{"text":"C F","grip":"low"}`),
  (
    "tables",
    `{"e9":{"open_notes":[66,63,68,64,59,56,54,52,50,47],"pulls":[[0,0,0,0,1,0,0,0,0,2],`
      + `[0,0,1,0,0,1,0,0,0,0],[0,0,0,2,2,0,0,0,0,0],[0,-1,0,0,0,0,0,0,-1,0],`
      + `[0,0,0,-1,0,0,0,-1,0,0],[0,0,0,1,0,0,0,1,0,0],[1,0,0,0,0,0,1,0,0,0],`
      + `[0,0,0,0,-1,0,0,0,0,-1]]},"c6":{"open_notes":[62,64,60,57,55,52,48,45,41,36],`
      + `"pulls":[[0,0,0,0,-1,0,0,0,1,2],[0,1,0,0,0,-1,0,0,0,0],[0,0,2,2,0,0,0,0,0,0],`
      + `[0,0,0,0,0,0,1,0,-1,-3],[0,0,-1,0,0,0,0,0,0,0],[0,0,1,0,0,0,0,0,0,0],`
      + `[0,0,0,1,0,0,0,0,0,0],[0,0,0,-1,0,0,0,0,0,0]]}}`,
  ),
]

test "an earlier build's tables, neck, song and setting all open" {
  tab = open_tab("/")
  for (key, text) in earlier_save { tab.store(:local, key, text) }
  tab.reload()
  expect (tab.value("Tuning of string 1"), tab.value("Chords"), song_grip(tab))
    == ("62", "C F", "Low")
  expect tab.is_checked("One player") and tab.count(css(".toast")) == 0
  expect pulls(tab) == ("1", "1")
}

type Damage = pull_too_long | string_missing | not_a_number | not_a_table | not_json | cut_short

fn Damage.done_to(self, table: Str) -> Text {
  match self {
    :pull_too_long => table.replace("[[0,", "[[13,")
    :string_missing => table.replace("[[0,", "[[")
    :not_a_number => table.replace("[[0,", `[["0",`)
    :not_a_table => "null"
    :not_json => table.replace("[[0,", `[[0",`)
    :cut_short => table.first_bytes(60)
  }
}

// Returns the save with one neck's table damaged. That's the text in the braces after its name.
fn damaged_on(neck: Str, damage: Damage, saved: Str) -> Text {
  rest = saved.cut_text("\"{neck.lower_ascii()}\":").1 else panic("each neck is saved")
  table = "{rest.cut('}').0}\}"
  saved.replace(table, damage.done_to(table))
}

test "any damage to one neck leaves the other's table, before and after an edit" {
  set_time_limit(120s)
  (neck, kept) = each(("C6", ("1", "1")), ("E9", ("2", "2")))
  tab = open_with_both_edits()
  good = saved_text(tab)
  for damage in Damage.all {
    damaged = damaged_on(neck, damage, good)
    tab.store(:local, "tables", damaged)
    tab.reload()
    expect pulls(tab) == kept and necks_in_notice(tab) == [neck] and saved_text(tab) == damaged
    tab.type("Tuning of string 2", "C4")
    expect necks_in_notice(tab) == []
    tab.reload()
    expect pulls(tab) == kept and necks_in_notice(tab) == []
  }

  // No damaged text took the place of an earlier one.
  put_aside = tab.stored_keys(:local).filter(key => key.starts_with("tables.unread"))
  expect put_aside.filter_map(key => tab.stored(:local, key))
    == Damage.all.map(damage => damaged_on(neck, damage, good))
}

// A tab that's frozen doesn't hear of another's write.
test "no kind of edit loses the good table, even if the damage came while the page was open" {
  set_time_limit(120s)
  (is_heard, change) = (each(true, false), each("pull", "tuning", "reset", "undo"))
  tab = open_with_both_edits()
  good = saved_text(tab)
  if change == "undo" { tab.click("Back to standard") }

  // E9's good table has an edit that this tab has never seen.
  damaged = damaged_on("C6", :pull_too_long, good).replace("[66,", "[65,")
  tab.store(:local, "tables", damaged, is_heard)
  if is_heard {
    expect necks_in_notice(tab) == ["C6"]
    if change == "reset" { tab.type("Tuning of string 2", "C4") }
  }

  match change {
    "pull" => tab.type("Pedal C on string 1", "+1")
    "tuning" => tab.type("Tuning of string 2", "C4")
    "reset" => tab.click("Back to standard")
    else => tab.click("Undo")
  }

  tab.reload()
  expect pulls(tab).0 == "1" and tab.value("Tuning of string 1") == "65"
  expect tab.stored(:local, "tables.unread") == damaged
}

test "edits to a damaged save add up while storage is full, and are saved once there's room" {
  tab = open_with_both_edits()
  damaged = reload_with_bad_tuning(tab, 67)
  tab.set_storage_full(true)
  tab.type("Pedal B on string 2", "+3")
  tab.type("Pedal C on string 1", "+4")
  expect pulls(tab) == ("1", "3") and saved_text(tab) == damaged
  tab.set_storage_full(false)
  tab.type("Pedal C on string 1", "+5")
  tab.reload()
  expect pulls(tab) == ("1", "3") and tab.stored(:local, "tables.unread") == damaged
}

test "the notice is in the window on any screen, wherever the page is scrolled to" {
  (width, height) = each((360, 640), (1280, 800))
  tab = open_with_both_edits()
  tab.resize(width, height)
  _ = reload_with_bad_tuning(tab, 67)
  for place in ["E9 Nashville", "Pedal A on string 10"] {
    tab.focus(place)
    notice = tab.bounding_box(css(".toast", showing: "C6"))
    expect 0.0 <= notice.x and notice.x + notice.width <= F64(width)
    expect 0.0 <= notice.y and notice.y + notice.height <= F64(height)
  }
}
