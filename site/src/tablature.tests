import random
import ./grips { Grip }
import ./necks { Neck }
import ./random_inputs { any_chord, any_pin, any_table }
import ./slow_song { fair_ways }
import ./voicings { Voicing }

const e9 = Neck.e9.standard_copedent()

fn arranged(text: Str, copedent: Copedent = e9, grip: Grip = :high) -> Tablature {
  entries = chart.read(text) catch _ { panic("the test's song has no mistake") }
  arrange(entries, copedent, grips.strings_of(:e9, grip))
}

// Writes a plan as the ticket does, with its bar movement at the end.
fn summary(tab: Tablature) -> Text {
  places = tab.columns.map(column => {
    route = column.route else return "rest"
    letters = route.down.list().map(pedal => pedal.letter).join("+")
    if letters.is_empty() { "{route.fret}" } else { "{route.fret} {letters}" }
  })

  "{places.join(", ")} moves {tab.frets_moved}"
}

fn line(tab: Tablature, string: StringNumber, copedent: Copedent = e9) -> Text {
  tab.columns.map(column => column.mark(string, copedent)).join(" ")
}

test "a song stays on one fret if it can, on either grip" {
  (grip, strings) = each((Grip.high, "3 4 5"), (Grip.low, "6 8 10"))
  tab = arranged("G Em C D7 G", grip: grip)
  expect summary(tab) == "3, 3 A, 3 A+B, 3 B+E, 3 moves 0"
  expect tab.columns.all(column => column.route?.strings.map(n => "{n}").join(" ") == strings)
  expect summary(arranged("| Bb  Eb/G |\nF7 A#")) == "6, 6 A+B, 6 B+E, 6 moves 0"
}

test "the whole song decides where it starts, unless a pin does" {
  expect summary(arranged("G C D G")) == "10 A+B, 11 A+F, 10, 10 A+B moves 2"
  expect summary(arranged("G@3 C D G")) == "3, 3 A+B, 5 A+B, 6 A+F moves 3"
  expect arranged("G C D G ".repeat(16)).frets_moved == 32
  expect summary(arranged("E@0 E@24")) == "0, 24 moves 24"
}

test "a chord of four notes adds a string" {
  sixth = arranged("G G6 G")
  expect summary(sixth) == "3, 3 D, 3 moves 0" and line(sixth, 9) == " 3D "
  seventh = arranged("G Em Am7 D7 G")
  expect summary(seventh) == "3, 3 A, 3 A+B, 3 B+E, 3 moves 0"
  expect seventh.columns[2].route?.strings is some([1, 3, 4, 5] | [3, 4, 5, 7])
}

test "a chord that can't be made is a rest, wherever it comes" {
  expect summary(arranged("G C@2 D7 G")) == "3, rest, 3 B+E, 3 moves 0"
  expect summary(arranged("C@2 G@3 C@2 C@2 A C@2")) == "rest, 3, rest, rest, 5, rest moves 2"
  expect summary(arranged("C@2")) == "rest moves 0"
  expect arranged("") == Tablature {}
}

test "the plan follows the table, and a string shows just the pedals that pull it" {
  var edited = copy e9
  edited.set_pull(:a, 5, 0)
  tab = arranged("G Em C D7 G", edited)
  expect summary(tab) == "6 C+E, 8 E, 8, 6 C+V, 6 C+E moves 4"
  expect [3, 4, 5].map(string => line(tab, StringNumber(string), edited))
    == ["6 8 8 6 6", "6CE 8E 8 6C 6CE", "6C 8 8 6CV 6C"]
}

// Returns the bar movement, the presses and releases, and the first fret.
fn costs(ways: [Voicing]) -> (Int, Int, Int) {
  first = ways.first() else return (0, 0, 0)
  var frets = 0, changes = first.down.bits.count_ones()
  for i in 1..ways.size {
    frets += (ways[i].fret - ways[i - 1].fret).abs()
    changes += (ways[i].down.bits ^ ways[i - 1].down.bits).count_ones()
  }

  (frets, changes, first.fret)
}

// Tries every plan that begins with `chosen`.
fn least_costs(chosen: [Voicing], choices: [List<Voicing>]) -> (Int, Int, Int) {
  ways = choices.get(chosen.size) else return costs(chosen)
  ways.map(way => least_costs(chosen + [way], choices)).min() else panic("rests are left out")
}

test "no plan costs less, on any table" {
  set_time_limit(120s)
  var rng = random.new(u64(each(0..40)))
  (neck, grip) = (Neck.all[rng.below(2)], Grip.all[rng.below(4)])
  (copedent, strings) = (any_table(edit rng, neck), grips.strings_of(neck, grip))
  var entries = List<Entry>(), choices = List<List<Voicing>>(), plan_count = 1
  while entries.size < 8 and plan_count < 2000 {
    (chord, pin) = (any_chord(edit rng), any_pin(edit rng))
    entries.push(Entry { chord, root_name: chord.root_name(), pin })
    ways = fair_ways(copedent, StringSet(strings), chord, pin)
    plan_count *= max(ways.size, 1)
    choices.push(ways)
  }

  tab = arrange(entries, copedent, strings)
  expect tab.columns.map(column => column.entry) == entries
  var played = List<Voicing>()
  for i, column in tab.columns {
    expect (column.route is none) == choices[i].is_empty()
    route = column.route else continue
    played.push(Voicing { fret: route.fret, down: route.down, strings: StringSet(route.strings) })
    expect choices[i].has(played[played.size - 1])
  }

  expect costs(played) == least_costs([], choices.filter(ways => not ways.is_empty()))
  expect tab.frets_moved == costs(played).0
}
