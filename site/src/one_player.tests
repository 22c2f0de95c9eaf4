// The switch that keeps Melt into to the pedals that one player can hold.
import test_tabs { BrowserTab, css, open_tab, wait }
import ./reading {
  advice, chord, chord_words, dismiss_no_sound_warning, pedals_down, places, position, press_each,
  ringing_notes, show_all, tab_line,
}
import ./silence { NoSpeakers }
import ./speakers { Speakers }

with test_tabs, Speakers = NoSpeakers {}

fn open_asking(grip_key: Str, root: Str, kind: Str) -> BrowserTab {
  tab = open_tab("/")
  tab.press(grip_key)
  dismiss_no_sound_warning(tab)
  tab.click("Ring forever")
  tab.click("Root {root}")
  tab.click(kind)
  tab
}

// Returns the suggestions in short, as in "4 A+F" or "1".
fn ways(tab: BrowserTab) -> List<Text> {
  places(tab).map(place => place.replace("Fret ", "").replace(" · no pedals", "").replace(" ·", ""))
}

// Returns each mark on the fretboard with its fret, as in "1 at 3". A mark follows its fret's line.
fn marks(tab: BrowserTab) -> List<Text> {
  (ranks, frets) = (tab.texts(css(".pin")), tab.texts(css(".fret:has(+ .pin)")))
  List.filled_by(ranks.size, i => "{ranks[i]} at {frets[i]}")
}

test "the switch starts off, and the list follows it at once, by mouse or by key" {
  set_time_limit(120s)
  by_key = each(false, true)
  tab = open_asking("q", "F", "major")
  before = ways(tab)
  expect before == ["3 A+B+C+V", "4 C+E", "4 A+F", "1", "0 B+C+E+V"]
  expect not tab.is_checked("One player") and show_all(tab) == "Show all 18"

  if by_key { tab.press_in("One player", "space") } else { tab.click("One player") }
  expect ways(tab)[..2].sorted() == ["4 A+F", "4 C+E"] and ways(tab)[2..] == ["1", "8 A+B", "13"]
  expect tab.is_checked("One player") and show_all(tab) == "Show all 8"
  expect marks(tab) == ["3 at 1", "1 at 4", "4 at 8", "5 at 13"]

  if by_key { tab.press("space") } else { tab.click(css(".one-player")) }
  expect ways(tab) == before and show_all(tab) == "Show all 18" and not tab.is_checked("One player")
}

test "one player's first way to A minor slides there, and picks nothing" {
  set_time_limit(120s)
  tab = open_asking("z", "A", "minor")
  tab.click("One player")
  expect ways(tab) == ["1 E", "0 A+B+V", "8 A", "12 A+B+V", "13 E"]
  expect show_all(tab) == "Show all 7"

  // A pick would put back the life that the strings lose here.
  tab.click("Ring forever")
  wait(12s)
  tab.click(css(".route .place", text: "Fret 1 · E"))
  wait(1s)
  expect (position(tab), pedals_down(tab)) == ("Fret 1", "E")
  expect chord_words(tab) == "A minor"
  wait(2500ms)
  expect ringing_notes(tab) == ""
}

test "the marks and Show all go with the ways that can't be held" {
  tab = open_asking("w", "D", "seventh")
  expect show_all(tab) == "Show all 6"
  tab.click("One player")
  expect ways(tab) == ["3 B+E", "15 B+E"] and marks(tab) == ["1 at 3", "2 at 15"]
  expect show_all(tab) == ""
}

test "any pedals still go down by hand, and the ways lead out of them" {
  tab = open_asking("q", "D", "major")
  tab.click("One player")
  tab.click("Pedal A")
  tab.click("Pedal C")
  expect (pedals_down(tab), ringing_notes(tab)) == ("AC", "B A F♯")
  expect ways(tab)[..3].sorted() == ["1 A+F", "1 C+E", "5 A+B"] and ways(tab)[3] == "10"
}

test "one player's ways come from the edited table" {
  tab = open_asking("q", "C", "major")
  tab.click("One player")
  tab.type("Pedal A on string 5", "·")
  expect ways(tab) == ["8", "11 C+E", "20", "23 C+E"] and show_all(tab) == ""
}

test "the C6 neck follows the switch too" {
  tab = open_asking("q", "C", "major")
  tab.click("C6 Texas swing")
  tab.press("s")
  expect ways(tab) == ["3 D+F", "4 B+V", "2 B+C+V", "5 C", "1 A+B+C+F"]
  tab.click("One player")
  expect ways(tab) == ["3 D+F", "4 B+V", "2 B+C+V", "5 C", "1 A+B+E"]
}

test "the page says when it's one player who has to mute, or who has no way" {
  set_time_limit(120s)
  tab = open_asking("w", "C", "open fifth")
  expect ways(tab) == ["4 A+C+E", "16 A+C+E"]
  tab.click("One player")
  expect advice(tab).starts_with("These strings can't all fit C5 for one player, so each way mutes")
  expect tab.texts(css(".route .steps"))[0] == "Bar stays, press B, mute string 5"

  press_each(tab, "x q")
  tab.click("major seventh")
  expect advice(tab).starts_with("No fret or pedal turns strings 3 4 5 into Cmaj7 for one player.")
  expect ways(tab) == []
  tab.click("One player")
  expect ways(tab) == ["4 C+F+V", "16 C+F+V"]
}

fn whole_tab(tab: BrowserTab) -> List<Text> { List.filled_by(10, i => tab_line(tab, i + 1)) }

test "the song plays to its end through a flip, and its tab is unchanged" {
  set_time_limit(120s)
  tab = open_tab("/")
  tab.click("Ring forever")
  expect tab.value("Chords") == "G Em C D7 G"
  before = whole_tab(tab)
  tab.click("Play the song")
  wait(3s)
  tab.press_in("One player", "space")
  for name in ["Em", "C", "D7", "G"] {
    expect chord(tab) == name and tab.is_visible("Stop the song")
    wait(2s)
  }

  expect tab.is_visible("Play the song") and tab.is_checked("One player")
  expect whole_tab(tab) == before and before[4] == "3 3A 3A 3 3"
}

test "a flip leaves the tune playing" {
  tab = open_tab("/")
  tab.click("Play me a tune")
  wait(500ms)
  tab.click("One player")
  wait(800ms)
  expect tab.is_visible("Stop the tune") and chord(tab) == "Em"
}

test "a flip leaves a slide to finish, on pedals that the switch now rules out" {
  tab = open_asking("q", "C", "major")
  tab.click(css(".route .place", text: "Fret 4 · A+E+V"))
  tab.press_in("One player", "space")
  wait(1s)
  expect (position(tab), pedals_down(tab), ringing_notes(tab)) == ("Fret 4", "AEV", "C G E")
}

test "one setting is kept for both necks and every tab" {
  set_time_limit(120s)
  tab = open_tab("/")
  tab.click("One player")
  tab.click("C6 Texas swing")
  tab.reload()
  expect tab.is_checked("One player")
  tab.click("E9 Nashville")
  tab.press("q")
  expect tab.is_checked("One player") and show_all(tab) == "Show all 8"

  open_tab("/").click("One player")
  expect not tab.is_checked("One player") and show_all(tab) == "Show all 16"
  tab.reload()
  expect not tab.is_checked("One player")
}

test "a setting that can't be read is off, with no notice, and the next flip is saved" {
  set_time_limit(120s)
  tab = open_tab("/")
  expect tab.stored_keys(:local) == []
  for damaged in ["", "tru", "null", "1", `"true"`, `{}`] {
    tab.store(:local, "one_player", damaged)
    tab.reload()
    expect not tab.is_checked("One player") and not tab.screen().contains("couldn't")
    expect tab.stored(:local, "one_player") == damaged
  }

  tab.click("One player")
  tab.reload()
  expect tab.is_checked("One player")
}

test "the switch still works while storage is full" {
  tab = open_asking("q", "F", "major")
  tab.set_storage_full(true)
  tab.click("One player")
  expect tab.is_checked("One player") and show_all(tab) == "Show all 8"
  tab.click("One player")
  expect not tab.is_checked("One player") and show_all(tab) == "Show all 18"
}
