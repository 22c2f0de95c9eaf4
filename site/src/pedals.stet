// A knee lever does the same job as a floor pedal, so the rules call them all pedals.
pub table Pedal | letter: Str | is_lever: Bool {
  a             | "A"         | false
  b             | "B"         | false
  c             | "C"         | false
  d             | "D"         | true
  e             | "E"         | true
  f             | "F"         | true
  g             | "G"         | true
  v             | "V"         | true
}

pub const pedal_count = 8
pub const combination_count = 1 << pedal_count

const rivals: List<List<Pedal>> = [[:a, :c], [:d, :g], [:e, :f, :v]]

pub fn Pedal.title(self) -> Text {
  if @is_lever { "Lever {@letter}" } else { "Pedal {@letter}" }
}

fn Pedal.bit(self) -> u8 { u8(1) << Int(self) }

// The pedals that are down together. Each has a bit, so counting to 255 tries every combination.
pub data Pedals { bits: u8 = 0 }

pub fn Pedals.has(self, pedal: Pedal) -> Bool { (@bits & pedal.bit()) != 0 }

pub fn Pedals.plus(self, pedal: Pedal) -> Pedals {
  claim every other: Pedal { result.has(other) == (other == pedal or @has(other)) }

  Pedals { bits: @bits | pedal.bit() }
}

pub fn Pedals.minus(self, pedal: Pedal) -> Pedals {
  claim every other: Pedal { result.has(other) == (other != pedal and @has(other)) }

  Pedals { bits: @bits & ~pedal.bit() }
}

pub fn Pedals.new(down: [Pedal]) -> Pedals {
  claim every pedal: Pedal { result.has(pedal) == down.has(pedal) }

  var pedals = Pedals {}
  for pedal in down { pedals = pedals.plus(pedal) }
  pedals
}

pub fn Pedals.list(self) -> List<Pedal> {
  claim every pedal: Pedal { result.has(pedal) == @has(pedal) }

  Pedal.all.filter(pedal => @has(pedal))
}

pub fn Pedals.is_within(self, other: Pedals) -> Bool {
  claim result == Pedal.all.all(pedal => other.has(pedal) or not @has(pedal))

  (@bits & other.bits) == @bits
}

pub fn Pedals.except(self, other: Pedals) -> Pedals {
  claim every pedal: Pedal { result.has(pedal) == (@has(pedal) and not other.has(pedal)) }

  Pedals { bits: @bits & ~other.bits }
}

// Returns how many pedals have to be pressed or released to get from these to the others.
pub fn Pedals.changes_to(self, other: Pedals) -> Int {
  claim result == other.except(self).list().size + @except(other).list().size

  Pedal.all.count(pedal => @has(pedal) != other.has(pedal))
}

// One foot can't reach both A and C, and a knee pushes only one of its levers at a time.
pub fn Pedals.can_be_held(self) -> Bool {
  claim result
    == not ((@has(:a) and @has(:c))
      or (@has(:d) and @has(:g))
      or (@has(:e) and @has(:f))
      or (@has(:e) and @has(:v))
      or (@has(:f) and @has(:v)))

  rivals.all(group => group.count(pedal => @has(pedal)) <= 1)
}

pub fn all_that_can_be_held() -> List<Pedals> {
  claim every down: Pedals { result.has(down) == down.can_be_held() }

  combinations = List.filled_by(combination_count, bits => Pedals { bits: u8(bits) })
  prove every down: Pedals { combinations[down.bits] == down }
  combinations.filter(down => down.can_be_held())
}

expect all_that_can_be_held().size == 3 * 2 * 3 * 4
expect Pedal.all.size == pedal_count
expect Pedals([:v, :a, :a]).list() == [:a, :v]
expect Pedals([:a, :b]).minus(:a).minus(:c).list() == [:b]
