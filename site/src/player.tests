// The proofs stop at the rules. These test that the page passes them the right things.
import random
import test_tabs { BrowserTab, css, open_tab, wait }
import ./copedent { OpenNote, Pull }
import ./notes
import ./reading { pedals_down, places, position, press_each, ringing_notes }
import ./silence { NoSpeakers }
import ./speakers { Speakers }

with test_tabs, Speakers = NoSpeakers {}

type Step =
  | pick(StringNumber)
  | mute(StringNumber)
  | toggle(Pedal)
  | left
  | right
  | set_pull(Pedal, StringNumber, Pull)
  | tune(StringNumber, OpenNote)
  | choose(row: Int)

// This is an E9 guitar with its low grip ringing. It calls none of the program's rules.
data Model {
  open_notes: List<Int> = [66, 63, 68, 64, 59, 56, 54, 52, 50, 47],
  pulls: List<(Pedal, Int, Int)> = [
    (:a, 5, 2), (:a, 10, 2), (:b, 3, 1), (:b, 6, 1), (:c, 4, 2), (:c, 5, 2), (:d, 2, -1),
    (:d, 9, -1), (:e, 4, -1), (:e, 8, -1), (:f, 4, 1), (:f, 8, 1), (:g, 1, 1), (:g, 7, 1),
    (:v, 5, -1), (:v, 10, -1),
  ],
  fret: Int = 3,
  down: Set<Pedal> = Set(),
  ringing: Set<Int> = Set.of([6, 8, 10]),
}

// Returns each ringing string's note, in semitones above C.
fn Model.tones(self) -> List<Int> {
  var tones = List<Int>()
  for string in 1..=10 {
    if not @ringing.has(string) { continue }
    var note = @open_notes[string - 1] + @fret
    for (pedal, pulled, semitones) in @pulls {
      if pulled == string and @down.has(pedal) { note += semitones }
    }

    tones.push(note.floor_mod(12))
  }

  tones
}

fn tone_named(name: Str) -> Int {
  white_key = "C D EF G A B".find(name[0]) else panic("a note's name begins with a letter")
  accidental = if name.ends_with("♯") { 1 } else if name.ends_with("♭") { -1 } else { 0 }
  (white_key + accidental).floor_mod(12)
}

fn numbers_in(text: Str) -> List<Int> { text.split(' ').list().filter_map(word => word.to_int()) }

// Does as a suggestion says, such as "Fret 3 · A+B" and "Bar stays, press A+B, mute string 7".
fn Model.obey(edit self, place: Str, directions: Str) {
  @fret = numbers_in(place)[0]
  letters = place.cut_text(" · ").1 else panic("a place has two parts")
  @down = Set.of(Pedal.all.filter(pedal => letters.contains(pedal.letter)))
  if directions.cut_text("mute").1 is some(muted) {
    for string in numbers_in(muted) { _ = @ringing.swap_remove(string) }
  }
}

fn take_step(step: Step, tab: BrowserTab, edit model: Model) {
  match step {
    :pick(string) => {
      tab.press("{string % 10}")
      _ = model.ringing.add(string)
    }
    :mute(string) => {
      tab.press("shift+{string % 10}")
      _ = model.ringing.swap_remove(string)
    }
    :toggle(pedal) => {
      tab.press_in(pedal.title(), "enter")
      _ = if model.down.has(pedal) { model.down.swap_remove(pedal) } else { model.down.add(pedal) }
    }
    :left => {
      tab.press("left")
      model.fret = max(model.fret - 1, 0)
    }
    :right => {
      tab.press("right")
      model.fret = min(model.fret + 1, 24)
    }
    :set_pull(pedal, string, pull) => {
      tab.type(
        "{pedal.title()} on string {string}",
        if pull == 0 { "·" } else { notes.signed(pull) },
      )
      model.pulls.retain(listed => listed.0 != pedal or listed.1 != string)
      model.pulls.push((pedal, string, pull))
    }
    :tune(string, note) => {
      tab.type("Tuning of string {string}", notes.name_with_octave(note))
      model.open_notes[string - 1] = note
    }
    :choose(row) => {
      place = places(tab).get(row) else return
      model.obey(place, tab.texts(css(".route .steps"))[row])
      tab.press_in(css("li:nth-child({row + 1}) .route"), "enter")
      wait(1100ms)
      expect Set.of(model.tones()) == Set.of([0, 4, 7])
    }
  }
}

fn any_step(edit rng: random.Rng) -> Step {
  (string, pedal) = (StringNumber(1 + rng.below(10)), Pedal.all[rng.below(8)])
  match rng.below(11) {
    0 | 1 => :pick(string)
    2 => :mute(string)
    3 | 4 => :toggle(pedal)
    5 => :left
    6 => :right
    7 => :set_pull(pedal, string, Pull(rng.below(25) - 12))
    8 => :tune(string, OpenNote(36 + rng.below(37)))
    else => :choose(rng.below(5))
  }
}

// Twelve steps are over before any string dies away. A session takes seconds, so this plays a few
// from seeds, where a test's parameter would ask for hundreds.
test "the page agrees with a plain model of the guitar" {
  set_time_limit(120s)
  tab = open_tab("/")
  tab.press("z")
  var model = Model {}, rng = random.new(each(1, 2, 3, 4, 5, 6, 7, 8))
  for _ in 0..12 {
    take_step(any_step(edit rng), tab, edit model)
    expect tab.texts(css(".pick .note")).map(name => tone_named(name)) == model.tones()
    expect position(tab) == "Fret {model.fret}"
    expect pedals_down(tab)
      == Pedal.all.filter(pedal => model.down.has(pedal)).map(pedal => pedal.letter).join("")

    distances = places(tab).map(place => (numbers_in(place)[0] - model.fret).abs())
    expect distances == distances.sorted()
  }
}

test "no key for a pedal, the bar or a mute makes a string ring longer" {
  tab = open_tab("/")
  tab.press("q")
  wait(14s)
  press_each(tab, "a b c d e f g v right left shift+3")
  wait(900ms)
  expect ringing_notes(tab) == "G D"
  wait(300ms)
  expect ringing_notes(tab) == ""
}

test "choosing a second route during a slide ends exactly at the second" {
  tab = open_tab("/")
  tab.press("z")
  tab.click(css(".route .place", text: "Fret 11 · A+F"))
  wait(150ms)
  expect position(tab).ends_with("¢")
  tab.press_in(css(".route", showing: "Fret 4 · A+E+V"), "enter")
  wait(1s)
  expect (position(tab), pedals_down(tab), ringing_notes(tab)) == ("Fret 4", "AEV", "C G E")
}
