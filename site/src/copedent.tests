import ./necks { Neck }

fn e9_bends(down: [Pedal]) -> List<Int> {
  e9 = Neck.e9.standard_copedent()
  all_strings.map(string => e9.bend(string, Pedals(down)))
}

test "a pedal moves only the strings that it lists" {
  expect e9_bends([]) == [0, 0, 0, 0, 0, 0, 0, 0, 0, 0]
  expect e9_bends([:a]) == [0, 0, 0, 0, 2, 0, 0, 0, 0, 2]
  expect e9_bends([:b, :e]) == [0, 0, 1, -1, 0, 1, 0, -1, 0, 0]
}

test "pulls on one string add together, whichever way they go" {
  expect e9_bends([:a, :v]) == [0, 0, 0, 0, 1, 0, 0, 0, 0, 1]
  expect e9_bends([:e, :f]) == e9_bends([])
  expect e9_bends([:a, :c]) == [0, 0, 0, 2, 4, 0, 0, 0, 0, 2]
}
