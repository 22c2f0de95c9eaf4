// The two necks of a full-size pedal steel, as they come from the factory.
import json { Json }
import ./copedent { Copedent, Pull, StringNumber }
import ./pedals { Pedal }

pub table Neck | title: Str {
  e9           | "E9 Nashville"
  c6           | "C6 Texas swing"
}

pub Neck is Json

table standard_pulls(neck: Neck, pedal: Pedal) -> List<(StringNumber, Pull)> {
  :e9 | :a => [(5, 2), (10, 2)]
  :e9 | :b => [(3, 1), (6, 1)]
  :e9 | :c => [(4, 2), (5, 2)]
  :e9 | :d => [(2, -1), (9, -1)]
  :e9 | :e => [(4, -1), (8, -1)]
  :e9 | :f => [(4, 1), (8, 1)]
  :e9 | :g => [(1, 1), (7, 1)]
  :e9 | :v => [(5, -1), (10, -1)]
  :c6 | :a => [(5, -1), (9, 1), (10, 2)]
  :c6 | :b => [(2, 1), (6, -1)]
  :c6 | :c => [(3, 2), (4, 2)]
  :c6 | :d => [(7, 1), (9, -1), (10, -3)]
  :c6 | :e => [(3, -1)]
  :c6 | :f => [(3, 1)]
  :c6 | :g => [(4, 1)]
  :c6 | :v => [(4, -1)]
}

pub fn Neck.standard_copedent(self) -> Copedent {
  var standard = match self {
    :e9 => Copedent([66, 63, 68, 64, 59, 56, 54, 52, 50, 47])  // F♯ D♯ G♯ E B G♯ F♯ E D B
    :c6 => Copedent([67, 64, 60, 57, 55, 52, 48, 45, 41, 36])  // G E C A G E C A F C
  }

  for pedal in Pedal.all {
    for (string, pull) in standard_pulls(self, pedal) { standard.set_pull(pedal, string, pull) }
  }

  standard
}
