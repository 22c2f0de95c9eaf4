// A choice of strings. Each string has a bit, so counting to 1023 tries every choice.
import ./copedent { StringNumber, all_strings, string_count }

const set_count = 1 << string_count

pub data StringSet { bits: u16 = 0 } where bits < set_count

fn bit(string: StringNumber) -> u16 { u16(1) << (string - 1) }

pub fn StringSet.has(self, string: StringNumber) -> Bool { (@bits & bit(string)) != 0 }

pub fn of(is_chosen: pure fn(StringNumber) -> Bool) -> StringSet {
  claim every string: StringNumber { result.has(string) == is_chosen(string) }

  var set = StringSet {}
  for i, string in all_strings {
    invariant every other: StringNumber { set.has(other) == (other <= i and is_chosen(other)) }

    if is_chosen(string) { set = StringSet { bits: set.bits | bit(string) } }
  }

  set
}

pub fn StringSet.new(strings: [StringNumber]) -> StringSet {
  claim every string: StringNumber { result.has(string) == strings.has(string) }

  of(string => strings.has(string))
}

pub fn StringSet.list(self) -> List<StringNumber> {
  claim every string: StringNumber { result.has(string) == @has(string) }

  all_strings.filter(string => @has(string))
}

pub fn StringSet.is_within(self, other: StringSet) -> Bool {
  claim result == all_strings.all(string => other.has(string) or not @has(string))

  (@bits & other.bits) == @bits
}

pub fn StringSet.overlaps(self, other: StringSet) -> Bool {
  claim result == all_strings.any(string => @has(string) and other.has(string))

  (@bits & other.bits) != 0
}

// Returns how many strings have to be added or dropped to get from these to the others.
pub fn StringSet.changes_to(self, other: StringSet) -> Int {
  claim result == all_strings.count(string => @has(string) != other.has(string))

  (@bits ^ other.bits).count_ones()
}

pub fn StringSet.all_at(self, changes: Int) -> List<StringSet> {
  claim every other: StringSet { result.has(other) == (@changes_to(other) == changes) }

  sets = List.filled_by(set_count, bits => StringSet { bits: u16(bits) })
  prove every other: StringSet { sets[other.bits] == other }
  sets.filter(other => @changes_to(other) == changes)
}

expect StringSet([10, 1, 1]).list() == [1, 10]
expect StringSet([3, 4, 5]).changes_to(StringSet([4, 5, 6, 9])) == 3
expect StringSet([3, 4, 5]).all_at(2).size == 45
