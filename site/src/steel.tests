import ./necks { Neck }

const e9 = Neck.e9.standard_copedent()

test "the bar moves every string, and a pedal bends some of them further" {
  var steel = Steel(3)
  for string in all_strings[2..5] { steel.pick(string) }
  expect steel.heard(e9) == [71, 67, 62]
  steel.set_pedals(Pedals([:a, :b]))
  expect steel.heard(e9) == [72, 67, 64]
  steel.move_bar(500)
  expect steel.heard(e9) == [74, 69, 66]
}

test "between frets, the pitch is exact and the note is the nearest one" {
  var steel = Steel(0)
  steel.move_bar(349)
  expect (steel.pitch(e9, 4), steel.note(e9, 4), steel.cents_off_fret()) == (6749, 67, 49)
  steel.move_bar(350)
  expect (steel.pitch(e9, 4), steel.note(e9, 4), steel.cents_off_fret()) == (6750, 68, -50)
}

test "each string rings for fifteen seconds from its own pick, unless it's muted" {
  var steel = Steel(0)
  steel.pick(10)
  steel.fade(5000)
  steel.pick(1)
  steel.pick(2)
  steel.fade(9999)
  expect steel.ringing() == [1, 2, 10]
  steel.fade(1)
  expect steel.ringing() == [1, 2]
  steel.mute(1)
  expect steel.ringing() == [2]
}

test "a slide never turns back, and ends on its fret" (from: BarPosition, to: Fret) {
  path = [from] + slide(from, to)
  expect path.last() == to * 100
  expect path == path.sorted() or path == path.sorted().reversed()
}

test "a slide never jumps as much as a fret" (from: BarPosition, to: Fret) {
  path = [from] + slide(from, to)
  for i in 1..path.size { expect (path[i] - path[i - 1]).abs() < 100 }
}
