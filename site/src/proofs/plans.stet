// The lemmas behind the claims about the best plan.
part of plans

// This leaves out the pedals that are pressed for the first chord.
spec fn later_footwork(moves: [Voicing?]) -> Int {
  first = first_played(moves) else return 0
  footwork(first.down, moves)
}

spec fn Plan.adds_up(self) -> Bool {
  @opening == first_played(@moves)
    and @frets == bar_movement(@moves)
    and @pedal_changes == later_footwork(@moves)
}

// Whether a plan opens on the same fret and pedals as these moves, and costs no more from there.
spec fn Plan.rivals(self, moves: [Voicing?]) -> Bool {
  @opening?.fret == first_played(moves)?.fret
    and @opening?.down == first_played(moves)?.down
    and (@frets < bar_movement(moves)
      or (@frets == bar_movement(moves) and @pedal_changes <= later_footwork(moves)))
}

spec fn footwork_into(down: Pedals, moves: [Voicing?]) -> Int {
  first = first_played(moves) else return 0
  down.changes_to(first.down)
}

// The pedals that were down before some moves matter only to the first chord.
proof fn footwork_splits(down: Pedals, moves: [Voicing?]) {
  claim footwork(down, moves) == footwork_into(down, moves) + later_footwork(moves)
  claim if first_played(moves) is none { bar_movement(moves) == 0 }

  if not moves.is_empty() { footwork_splits(down, moves[1..]) }
}
