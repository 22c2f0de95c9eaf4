// A short tune for each neck, to show what the guitar can do.
import ./copedent { StringNumber }
import ./necks { Neck }
import ./pedals { Pedal }
import ./steel { Fret }

// A move that picks nothing bends the strings that are already ringing.
pub data Move { beats: Int, fret: Fret, down: List<Pedal> = [], pick: List<StringNumber> = [] }

pub const beat = 560ms

const waltz: List<Move> = [
  Move { beats: 2, fret: 3, pick: [4, 5, 6, 8] },
  Move { beats: 1, fret: 3, down: [:a] },
  Move { beats: 3, fret: 3, down: [:a, :b] },
  Move { beats: 2, fret: 3 },
  Move { beats: 1, fret: 3, pick: [3, 4, 5] },
  Move { beats: 3, fret: 6, down: [:a, :f] },
  Move { beats: 2, fret: 10, down: [:a, :b] },
  Move { beats: 1, fret: 8, down: [:a, :b], pick: [3, 4, 5] },
  Move { beats: 3, fret: 8 },
  Move { beats: 2, fret: 8, down: [:a], pick: [4, 5, 6] },
  Move { beats: 1, fret: 5, down: [:a, :b] },
  Move { beats: 3, fret: 3, down: [:b, :e] },
  Move { beats: 2, fret: 3 },
  Move { beats: 1, fret: 3, pick: [4, 5, 6, 8, 10] },
  Move { beats: 3, fret: 15, down: [:a, :b] },
  Move { beats: 3, fret: 15 },
]

const swing: List<Move> = [
  Move { beats: 1, fret: 4, pick: [2, 3, 4, 5, 7] },
  Move { beats: 3, fret: 5 },
  Move { beats: 4, fret: 5, down: [:b], pick: [3, 4, 5, 6, 9] },
  Move { beats: 2, fret: 5, pick: [4, 5, 6, 7] },
  Move { beats: 2, fret: 5, down: [:d] },
  Move { beats: 3, fret: 5, down: [:a], pick: [2, 3, 4, 5, 10] },
  Move { beats: 2, fret: 8, down: [:b], pick: [3, 4, 5, 6, 9] },
  Move { beats: 3, fret: 7, down: [:b] },
  Move { beats: 2, fret: 5, pick: [2, 3, 4, 5, 7] },
  Move { beats: 4, fret: 17 },
]

pub table for_neck(neck: Neck) -> List<Move> {
  :e9 => waltz
  :c6 => swing
}
