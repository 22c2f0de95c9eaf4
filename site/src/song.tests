import test_tabs { BrowserTab, css, open_tab }
import ./reading { pedals_down, position, ringing_notes, song_grip, song_names, tab_line }
import ./silence { NoSpeakers }
import ./speakers { Speakers }

with test_tabs, Speakers = NoSpeakers {}

// Returns each line that has anything on it, after its string's number.
fn lines(tab: BrowserTab) -> List<Text> {
  all_strings
    .filter(string => tab_line(tab, string) != "")
    .map(string => "{string}: {tab_line(tab, string)}")
}

fn movement(tab: BrowserTab) -> Text { tab.texts(css(".movement b")).join("") }

fn mistake(tab: BrowserTab) -> Text { tab.texts(css(".mistake")).join("") }

const first_lines: List<Text> = ["3: 3 3 3B 3B 3", "4: 3 3 3 3E 3", "5: 3 3A 3A 3 3"]

test "a first visit shows a song as tab, which playing the guitar doesn't change" {
  tab = open_tab("/")
  expect (tab.value("Chords"), song_grip(tab)) == ("G Em C D7 G", "High")
  expect (song_names(tab), lines(tab), movement(tab)) == ("G Em C D7 G", first_lines, "0 frets")
  expect tab.count(css(".column .line")) == 5 * 10

  for _ in 3..15 { tab.press("right") }
  tab.press_in("Pedal C", "enter")
  expect (position(tab), pedals_down(tab)) == ("Fret 15", "C")
  expect (lines(tab), movement(tab)) == (first_lines, "0 frets")
  expect tab.stored_keys(:local) == []
}

test "the tab follows the grip, the neck, the table and the text" {
  tab = open_tab("/")
  tab.click("Low")
  expect lines(tab) == ["6: 3 3 3B 3B 3", "8: 3 3 3 3E 3", "10: 3 3A 3A 3 3"]
  tab.click("High")
  tab.type("Pedal A on string 5", "·")
  expect (tab_line(tab, 4), movement(tab)) == ("6CE 8E 8 6C 6CE", "4 frets")
  tab.click("Back to standard")
  expect lines(tab) == first_lines
  tab.type("Chords", "G@3 C D G")
  expect (tab_line(tab, 5), movement(tab)) == ("3 3A 5A 6A", "3 frets")
  tab.click("C6 Texas swing")
  tab.type("Chords", "C D")
  expect lines(tab) == ["2: 0 2", "3: 0 2", "5: 0 2"]
}

test "a chord that can't be made is marked, and has nothing on its lines" {
  tab = open_tab("/")
  tab.type("Chords", "G C@2 D7 G")
  expect song_names(tab) == "G C D7 G"
  expect tab.texts(css(".column", showing: "Can't be made")).size == 1
  expect tab.has_text(css("li:nth-child(2) .column"), "Can't be made")
  expect lines(tab) == ["3: 3 3B 3", "4: 3 3E 3", "5: 3 3 3"]
}

test "typing in the box never plays the guitar" {
  tab = open_tab("/")
  tab.type("Chords", "| Bb  Eb/G |\nF7 A#")
  expect (song_names(tab), tab_line(tab, 4)) == ("B♭ E♭ F7 A♯", "6 6 6E 6")
  for key in ["left", "q", "7", "a"] {
    tab.key_down(key)
    expect (ringing_notes(tab), pedals_down(tab), position(tab)) == ("", "", "Fret 3")
    tab.key_up(key)
  }

  expect tab.value("Chords") == "| Bb  Eb/G |\nF7 Aq7a#"
}

test "a pedal that a key is holding still lifts once the box has the focus" {
  tab = open_tab("/")
  tab.key_down("a")
  tab.focus("Chords")
  expect pedals_down(tab) == "A"
  if each(true, false) { tab.key_up("a") } else { tab.key_down("meta") }
  expect pedals_down(tab) == ""
}

test "a key that played never types in the box as it repeats, and one that's pressed there does" {
  tab = open_tab("/")
  var song = "G Em C D7 G"
  for letter in "1234567890abcdefgvqwzsx".chars {
    key = "{letter}"
    tab.focus("Bar")
    tab.key_down(key)
    tab.focus("Chords")
    tab.key_repeat(key)
    tab.key_up(key)
    expect tab.value("Chords") == song

    tab.key_down(key)
    tab.key_repeat(key)
    tab.key_up(key)
    song += key.repeat(2)
    expect tab.value("Chords") == song
  }
}

test "F8 still reaches Undo from the box" {
  tab = open_tab("/")
  tab.type("Pedal A on string 5", "·")
  tab.click("Back to standard")
  tab.press_in("Chords", "F8")
  expect tab.is_focused("Undo")
}

test "a mistake gives a message and no tab, and an empty box gives neither" {
  tab = open_tab("/")
  for (text, named) in [("G Hm C", "“Hm”"), ("G C@25", "“C@25”")] {
    tab.type("Chords", text)
    expect mistake(tab).starts_with(named) and song_names(tab) == "" and movement(tab) == ""
  }

  tab.type("Chords", "")
  expect (mistake(tab), song_names(tab), movement(tab)) == ("", "", "")
}

test "a song can have 64 chords, and no more" {
  set_time_limit(120s)
  tab = open_tab("/")
  tab.type("Chords", "")
  tab.paste("Chords", "G C D G ".repeat(16))
  expect (tab.count(css(".column")), movement(tab)) == (64, "32 frets")
  tab.press("shift+g")
  expect mistake(tab).contains("up to 64 chords") and song_names(tab) == ""
}

test "all ten lines are drawn, though most are empty, and run on from one column to the next" {
  tab = open_tab("/")
  boxes = tab.bounding_boxes(css(".column .line"))
  expect boxes.size == 5 * 10 and boxes.all(box => box.height > 10.0)
  for i in 10..boxes.size {
    before = boxes[i - 10]
    expect boxes[i].y == before.y and (before.x + before.width - boxes[i].x).abs() < 1.0
  }
}

test "the longest song, with the longest names, fits each size of screen" {
  set_time_limit(120s)
  tab = open_tab("/")
  tab.click("Full")
  tab.type("Chords", "")
  tab.paste("Chords", "G#7sus4@24 Abm7b5@23 Dbmaj9 Bbadd9@22 ".repeat(16))
  for width in [320, 390, 768, 1920] {
    tab.resize(width, 800)
    expect not tab.overflows_horizontally(css("html, .tablature, .column, .name, .line"))
  }

  tab.resize(320, 800)
  tab.paste("Chords", "x".repeat(300))
  expect not tab.overflows_horizontally(css("html, .mistake"))
}

test "the text and the grip are kept for both necks, even with a mistake in the text" {
  tab = open_tab("/")
  tab.type("Chords", "G Hm\n C")
  tab.click("Middle")
  tab.click("C6 Texas swing")
  tab.reload()
  expect (tab.value("Chords"), song_grip(tab)) == ("G Hm\n C", "Middle")
  tab.type("Chords", "")
  tab.reload()
  expect tab.value("Chords") == ""
}

test "two tabs share the song, and one that missed a change doesn't undo it" {
  (one, other) = (open_tab("/"), open_tab("/"))
  one.type("Chords", "A D")
  expect song_names(other) == "A D"
  other.store(:local, "song", `{"text":"E","grip":"high"}`, is_heard: false)
  other.click("Low")
  expect (one.value("Chords"), song_grip(one)) == ("E", "Low")
}
