import json { Json }
import ./copedent { StringNumber }
import ./necks { Neck }

// A grip is a set of strings that a player picks together.
pub table Grip | title: Str | key: Str {
  high         | "High"     | "Q"
  middle       | "Middle"   | "W"
  low          | "Low"      | "Z"
  full         | "Full"     | "S"
}

pub Grip is Json

// With no pedals down, each of these is a major chord, apart from the C6 neck's full sixth.
pub table strings_of(neck: Neck, grip: Grip) -> List<StringNumber> {
  :e9 | :high   => [3, 4, 5]
  :e9 | :middle => [5, 6, 8]
  :e9 | :low    => [6, 8, 10]
  :e9 | :full   => [3, 4, 5, 6, 8, 10]
  :c6 | :high   => [2, 3, 5]
  :c6 | :middle => [3, 5, 6]
  :c6 | :low    => [5, 6, 7]
  :c6 | :full   => [2, 3, 4, 5, 6, 7]
}
