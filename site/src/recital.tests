import test_tabs { BrowserTab, css, open_tab, wait }
import ./reading {
  chord, chord_words, dismiss_no_sound_warning, heading, open_on_touch_screen, pedals_down,
  position, press_each, ringing_notes, show_all, song_column,
}
import ./silence { NoSpeakers }
import ./speakers { Speakers }

with test_tabs, Speakers = NoSpeakers {}

fn open_with(song: Str) -> BrowserTab {
  tab = open_tab("/")
  tab.type("Chords", song)
  tab.focus("Bar")
  tab
}

fn sounding(tab: BrowserTab) -> Text { "{chord(tab)} at {position(tab)} {pedals_down(tab)}".trim() }

// Returns each ringing string with its seconds left, to the nearest one, as in "3:15 4:9".
fn seconds_left(tab: BrowserTab) -> Text {
  all_strings
    .filter(string => tab.count(css(".wire.ringing.string-{string}")) == 1)
    .map(string => {
      style = tab.attribute(css(".wire.string-{string}"), "style") else ""
      life = style.cut_text("--life:").1?.cut(';').0.trim().to_float()
        else panic("a wire shows its life")
      "{string}:{(life * 15.0).to_fixed(0)}"
    })
    .join(" ")
}

test "a column mutes the other strings, sets the pedals and slides there, by mouse or by key" {
  set_time_limit(120s)
  tab = open_with("G C D G")
  press_each(tab, "z 4")
  tab.press_in("Pedal C", "enter")
  wait(3s)
  key = each("", "enter", "space")
  if key == "" { tab.click(song_column(2)) } else { tab.press_in(song_column(2), key) }
  expect (seconds_left(tab), pedals_down(tab)) == ("3:15 4:12 5:15", "AF")
  wait(200ms)
  expect position(tab).ends_with("¢")
  wait(1s)
  expect sounding(tab) == "C at Fret 11 AF"
  expect tab.name_of(song_column(2)) == "Chord 2, C: Fret 11 · A+F, strings 3 4 5"
}

test "a column picks a string with just under 6 seconds left, and not one with just over" {
  set_time_limit(120s)
  tab = open_with("G Em")
  tab.press("3")
  wait(400ms)
  tab.press("4")
  wait(8800ms)
  tab.click(song_column(2))
  expect seconds_left(tab) == "3:15 4:6 5:15"
}

test "a rest mutes everything, and leaves the bar and the pedals" {
  tab = open_with("Em C@2")
  tab.click(song_column(1))
  tab.press("9")
  tab.click(song_column(2))
  wait(1s)
  expect (seconds_left(tab), sounding(tab)) == ("", "at Fret 3 A")
}

test "the page names a chord as the song does, and Melt into keeps its own" {
  tab = open_with("G Em Am7 D7 G C6@3")
  tab.click(song_column(3))
  expect (sounding(tab), chord_words(tab)) == ("Am7 at Fret 3 AB", "A minor seventh, or C6")
  tab.click(song_column(6))
  expect (sounding(tab), chord_words(tab)) == ("C6 at Fret 3 AB", "C sixth, or Am7")
  expect heading(tab) == "C major"
}

test "the page spells a chord as the song does" {
  tab = open_with("Gb F#")
  tab.click(song_column(1))
  wait(1s)
  expect (chord(tab), chord_words(tab), ringing_notes(tab)) == ("G♭", "G♭ major", "B♭ G♭ D♭")
  tab.click(song_column(2))
  expect (chord(tab), chord_words(tab), ringing_notes(tab)) == ("F♯", "F♯ major", "A♯ F♯ C♯")
}

test "the song's name lasts through a pedal, but not through a silence or a choice under Melt into" {
  set_time_limit(120s)
  tab = open_with("Gb")
  tab.click("Root F♯")
  tab.click(song_column(1))
  wait(1s)
  tab.key_down("a")
  expect chord(tab) == "D♯m"
  tab.key_up("a")
  expect chord(tab) == "G♭"
  match each("silence", "root", "suggestion") {
    "silence" => press_each(tab, "x q")
    "root" => tab.click("Root F♯")
    else => tab.click(css(".route", showing: "You're there"))
  }

  expect chord(tab) == "F♯"
}

test "the song's spelling lasts through One player and Show all, until a root is chosen" {
  set_time_limit(120s)
  tab = open_with("A#")
  tab.click(song_column(1))
  dismiss_no_sound_warning(tab)
  wait(1s)
  expect (chord_words(tab), position(tab)) == ("A♯ major", "Fret 6")
  tab.click("One player")
  expect tab.is_checked("One player") and chord_words(tab) == "A♯ major"
  tab.click(show_all(tab))
  expect (show_all(tab), chord_words(tab)) == ("Show the nearest 5", "A♯ major")
  tab.click("Root C")
  expect (chord_words(tab), position(tab)) == ("B♭ major", "Fret 6")
}

test "a finger chooses a column as it lifts, whether or not another is down" {
  set_time_limit(120s)
  tab = open_on_touch_screen(1280, 1400)
  other = each("", "Lever G", "Bar")
  if other != "" { tab.finger_down(other, 40.0, 40.0) }
  tab.finger_down(song_column(3), 30.0, 60.0, finger: 2)
  expect chord(tab) == ""
  tab.finger_up(finger: 2)
  wait(1s)
  expect sounding(tab) == "C at Fret 3 AB"
}

test "a swipe over the tab scrolls a phone's page, and plays nothing" {
  tab = open_on_touch_screen(390, 800)
  tab.finger_down(song_column(2), 30.0, 60.0)
  before = tab.bounding_box(css(".song")).y
  tab.finger_move(song_column(2), 30.0, -100.0)
  tab.finger_up()
  tab.finger_down(song_column(2), 5.0, 60.0)
  tab.finger_move(song_column(2), 45.0, 60.0)
  tab.finger_up()
  wait(1s)
  expect tab.bounding_box(css(".song")).y < before - 100.0 and sounding(tab) == "at Fret 3"
}

fn marked(tab: BrowserTab) -> Text { tab.texts(css(".column[aria-current=true] .name")).join(" ") }

// Plays the song, and returns what `observe` sees just after each column begins.
fn played(tab: BrowserTab, observe: fn() -> Text) -> List<Text> {
  tab.click("Play the song")
  var seen = List<Text>()
  for _ in 0..tab.count(css(".column")) {
    wait(100ms)
    seen.push(observe())
    wait(1900ms)
  }

  seen
}

test "the song starts on its first fret, gives each column two seconds, and lets the last ring on" {
  set_time_limit(120s)
  tab = open_with("G C D G")
  tab.click("Play the song")
  expect (marked(tab), sounding(tab)) == ("G", "G at Fret 10 AB")
  wait(1900ms)
  expect (marked(tab), sounding(tab)) == ("G", "G at Fret 10 AB")
  for (name, place) in [("C", "11 AF"), ("D", "10"), ("G", "10 AB")] {
    wait(200ms)
    expect marked(tab) == name
    wait(1800ms)
    expect (marked(tab), sounding(tab)) == (name, "{name} at Fret {place}")
  }

  wait(200ms)
  expect (marked(tab), sounding(tab)) == ("", "G at Fret 10 AB") and tab.is_visible("Play the song")
}

test "the song picks a string that a chord adds, and then mutes it" {
  set_time_limit(120s)
  tab = open_with("G G6 G")
  expect played(tab, () => seconds_left(tab))
    == ["3:15 4:15 5:15", "3:13 4:13 5:13 9:15", "3:11 4:11 5:11"]
}

test "a rest is silent for its two seconds, and the next chord is picked again" {
  set_time_limit(120s)
  tab = open_with("G C@2 D7 G")
  expect played(tab, () => seconds_left(tab))
    == ["3:15 4:15 5:15", "", "3:15 4:15 5:15", "3:13 4:13 5:13"]
}

test "a song that opens with a rest starts with the bar on the first chord that can be made" {
  tab = open_with("C@2 D@10")
  tab.press("q")
  tab.click("Play the song")
  expect (marked(tab), sounding(tab)) == ("C", "at Fret 10")
}

test "the song picks again only when its strings have under 6 seconds left" {
  set_time_limit(120s)
  tab = open_with("G Em C D7 G Em")
  expect played(tab, () => seconds_left(tab))
    == [15, 13, 11, 9, 7, 15].map(left => "3:{left} 4:{left} 5:{left}")
}

// A pick doesn't show on a string that's full, so this looks just before each column would pick.
test "with Ring forever on, no string fades enough to be picked again" {
  set_time_limit(120s)
  tab = open_with("G Em C D7 G Em")
  tab.click("Ring forever")
  tab.click("Play the song")
  wait(1900ms)
  for name in ["G", "Em", "C", "D7", "G"] {
    expect (marked(tab), seconds_left(tab)) == (name, "3:15 4:15 5:15")
    wait(2s)
  }
}

test "stopping the song mutes everything and lifts the pedals, and it starts again from the top" {
  tab = open_with("Em C")
  tab.click("Play the song")
  wait(2100ms)
  tab.click("Stop the song")
  expect (marked(tab), seconds_left(tab), pedals_down(tab)) == ("", "", "")
  tab.click("Play the song")
  expect (marked(tab), chord(tab)) == ("Em", "Em")
}

test "pressing a pedal's key ends the song, and the strings ring on" {
  set_time_limit(120s)
  tab = open_with("G Em C D7 G Em")
  tab.click("Play the song")
  wait(5s)
  tab.press("f")
  expect marked(tab) == "" and tab.is_visible("Play the song")
  wait(2s)
  expect (sounding(tab), seconds_left(tab)) == ("C at Fret 3 AB", "3:8 4:8 5:8")
}

test "the song gives way to a column, and to a change of text, grip, table or neck" {
  set_time_limit(120s)
  tab = open_with("G Em C D7 G")
  tab.click("Play the song")
  expect marked(tab) == "G"
  change = each("column", "text", "grip", "table", "idle pull", "neck")
  match change {
    "column" => tab.click(song_column(5))
    "text" => tab.press_in("Chords", "space")
    "grip" => tab.click("Low")
    "table" => tab.type("Pedal A on string 5", "·")
    "idle pull" => tab.type("Lever G on string 1", "+2")
    else => tab.click("C6 Texas swing")
  }

  expect marked(tab) == "" and tab.is_visible("Play the song")
  wait(2100ms)
  expect sounding(tab) == if change == "neck" { "at Fret 3" } else { "G at Fret 3" }
}

test "the song goes on through a choice of chord under Melt into" {
  set_time_limit(120s)
  tab = open_tab("/")
  tab.click("Play the song")
  dismiss_no_sound_warning(tab)
  wait(3s)
  tab.click("Root D")
  tab.click("minor")
  for name in ["Em", "C", "D7", "G"] {
    expect (heading(tab), marked(tab), chord(tab)) == ("D minor", name, name)
    wait(2s)
  }

  expect tab.is_visible("Play the song") and chord(tab) == "G"
}

test "the song and the tune each stop the other" {
  set_time_limit(120s)
  tab = open_with("A D")
  tab.click("Play me a tune")
  tab.click("Play the song")
  wait(1500ms)
  expect tab.is_visible("Play me a tune") and (marked(tab), sounding(tab)) == ("A", "A at Fret 5")
  tab.click("Play me a tune")
  wait(1300ms)
  expect tab.is_visible("Stop the tune") and (marked(tab), sounding(tab)) == ("", "Em at Fret 3 A")
}

test "there's nothing to play without a tab" {
  tab = open_with("G")
  expect tab.is_enabled("Play the song")
  tab.type("Chords", each("", "G Hm"))
  expect tab.is_disabled("Play the song")
}

// Melt into is above the tab on a phone, and its list comes and goes with the strings.
test "the tab stays where it is as its chords are heard" {
  set_time_limit(120s)
  tab = open_on_touch_screen(each(360, 768), 3000)
  tab.type("Chords", "G C@2 G#7sus4@24 Dbmaj9")
  tab.click("Full")
  before = tab.bounding_box(css(".tablature")).y
  for number in 1..=4 {
    tab.press_in(song_column(number), "enter")
    expect tab.bounding_box(css(".tablature")).y == before
  }
}
