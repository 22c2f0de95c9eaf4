type Cents = Int where -6000 <= it <= 19_200

test "once the picture rests in a silence, every line is inside it" (notes: List<Cents?>) {
  var trail = Trail()
  for note in notes + [none] {
    now = Sample { pitches: [note.map(cents => Int(cents))], symbol: "" }
    if trail.needs(now) { trail.add(now) }
  }

  for i in 0..trail.samples.size {
    pitch = trail.pitch_at(i, 1) else continue
    expect 0.0 <= trail.y_of(pitch) <= 100.0
  }
}
