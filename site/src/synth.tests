import random
import ./necks { Neck }
import ./pedals { Pedal, Pedals }

const rate = 16_000.0
const e9 = Neck.e9.standard_copedent()

const blocks_a_second = 125

// Each passage is what the synthesizer is told, and how many blocks it then plays.
data Passage {
  guitar: Steel,
  copedent: Copedent = e9,
  volume: F64 = 0.8,
  has_vibrato: Bool = false,
  blocks: Int = blocks_a_second,
}

// `dry` is the strings before the amplifier, whose reverb would blur a click or a pitch.
data Recording {
  synth: Synth = Synth(rate),
  left: List<F64> = [],
  right: List<F64> = [],
  dry: List<F64> = [],
}

fn Recording.add(edit self, passage: Passage) {
  Passage { guitar, copedent, volume, has_vibrato, blocks } = passage
  @synth.follow(Controls { cues: cues(guitar, copedent), volume, has_vibrato })
  var block = List.filled(256, F32(0.0))
  for _ in 0..blocks {
    @synth.fill(edit block)
    @dry.extend(@synth.mix)
    for i in 0..256 by 2 {
      @left.push(F64(block[i]))
      @right.push(F64(block[i + 1]))
    }
  }
}

// Any other strings are muted throughout.
fn record(passages: [Passage], strings: [StringNumber] = all_strings) -> Recording {
  var heard = Recording {}
  for passage in passages {
    var guitar = copy passage.guitar
    guitar.mute_all_but(strings)
    heard.add(Passage { ..passage, guitar })
  }

  heard
}

// These are in samples. The shorter is for a tone that has only just settled.
const half_a_second = 8000
const an_eighth_of_a_second = 2000

// Returns the strength and phase of a tone over the samples that come just before `end`.
fn tone_before(end: Int, samples: [F64], hz: F64, size: Int = an_eighth_of_a_second) -> (F64, F64) {
  var across = 0.0, up = 0.0
  for i in end - size..end {
    tapered = samples[i] * (1.0 - (tau * F64(end - i) / F64(size)).cos())
    across += tapered * (tau * hz * F64(i) / rate).cos()
    up += tapered * (tau * hz * F64(i) / rate).sin()
  }

  (across.hypot(up) / F64(size), across.atan2(up))
}

// The next three are about the left channel's last half second.
fn Recording.ending(self) -> [F64] { @left[@left.size - half_a_second..] }

fn Recording.strength(self, hz: F64) -> F64 {
  tone_before(half_a_second, @ending(), hz, size: half_a_second).0
}

// Whether there's a strong tone whose peak is within about three cents of this frequency.
fn Recording.has_tone(self, hz: F64) -> Bool {
  here = @strength(hz)
  here > 0.004 and here > @strength(hz * 1.0035) and here > @strength(hz / 1.0035)
}

test "a pedal bends the sound of its own string, and leaves the other alone" {
  (b, c_sharp, e) = (246.94, 277.18, 329.63)
  var guitar = Steel(0)
  guitar.pick(4)
  guitar.pick(5)
  var heard = record([Passage { guitar }])
  expect heard.has_tone(e) and heard.has_tone(b) and not heard.has_tone(c_sharp)

  guitar.set_pedals(Pedals([:a]))
  heard.add(Passage { guitar })
  expect heard.has_tone(e) and heard.has_tone(c_sharp) and not heard.has_tone(b)

  guitar.set_pedals(Pedals {})
  heard.add(Passage { guitar })
  expect heard.has_tone(e) and heard.has_tone(b) and not heard.has_tone(c_sharp)
}

test "each of the ten strings sounds its own pitch" {
  open_hz = [369.99, 311.13, 415.3, 329.63, 246.94, 207.65, 185.0, 164.81, 146.83, 123.47]
  for string in all_strings {
    var guitar = Steel(0)
    guitar.pick(string)
    expect record([Passage { guitar }]).has_tone(open_hz[string - 1])
  }
}

test "a pedal or the bar bends a string without striking it again" {
  var guitar = Steel(5)
  guitar.pick(4)
  var heard = record([Passage { guitar }])
  first = heard.strength(440.0)
  if each(true, false) { guitar.set_pedals(Pedals([:f])) } else { guitar.move_bar(600) }
  heard.add(Passage { guitar })
  expect heard.has_tone(466.16) and heard.strength(466.16) < 0.9 * first
}

test "the bar is heard on the frets and between them" {
  var guitar = Steel(5)
  guitar.pick(4)
  var heard = record([Passage { guitar }])
  expect heard.has_tone(440.0)
  guitar.move_bar(550)
  heard.add(Passage { guitar })
  expect heard.has_tone(452.89)
}

test "vibrato changes the sound, and leaves it in tune" {
  var guitar = Steel(5)
  guitar.pick(4)
  wavering = record([Passage { guitar, has_vibrato: true }])
  expect wavering.has_tone(440.0) and wavering.ending() != record([Passage { guitar }]).ending()
}

test "it's silent before a pick, after a mute, and with the volume off" {
  var guitar = Steel(5)
  var heard = record([Passage { guitar }])
  expect heard.ending().all(sample => sample == 0.0)
  guitar.pick(4)
  heard.add(Passage { guitar, volume: 0.0 })
  expect heard.ending().all(sample => sample == 0.0)
  heard.add(Passage { guitar })
  expect heard.ending().any(sample => sample.abs() > 0.02)
  guitar.mute(4)
  heard.add(Passage { guitar, blocks: 2 * blocks_a_second })
  expect heard.ending().all(sample => sample.abs() < 0.001)
}

test "a string grows quieter as its time runs out, and is heard until then" {
  var guitar = Steel(5)
  guitar.pick(4)
  full = record([Passage { guitar }]).strength(440.0)
  guitar.fade(14_000)
  expect 0.05 * full < record([Passage { guitar }]).strength(440.0) < 0.2 * full
}

test "the wildest table at full volume stays within the speaker's range" {
  var copedent = copy e9, guitar = Steel(24)
  is_raised = each(true, false)
  for string in all_strings {
    guitar.pick(string)
    for pedal in Pedal.all {
      copedent.set_pull(pedal, string, if is_raised { 12 } else { -12 })
    }
  }

  open = Passage { guitar, copedent, volume: 1.0 }
  guitar.set_pedals(Pedals(Pedal.all))
  expect record([open, Passage { ..open, guitar }]).left.all(sample => sample.abs() < 1.0)
}

test "picking a ringing string gives it the same attack as the first pick did" {
  var guitar = Steel(5)
  guitar.pick(4)
  var heard = record([Passage { guitar }])
  first = heard.strength(440.0)
  heard.add(Passage { guitar })
  expect heard.strength(440.0) < 0.9 * first
  guitar.pick(4)
  heard.add(Passage { guitar })
  expect 0.95 * first < heard.strength(440.0) < 1.05 * first
}

// Returns how a tone ends, in decibels above the same tone in another recording, in the worse ear.
fn decibels_above(heard: Recording, other: Recording, hz: F64) -> F64 {
  end = heard.left.size
  left = tone_before(end, heard.left, hz).0 / tone_before(end, other.left, hz).0
  right = tone_before(end, heard.right, hz).0 / tone_before(end, other.right, hz).0
  20.0 * min(left, right).log10()
}

test "a string that's bent onto another's note doesn't cancel it, however long the pause was" {
  (other, pedal, hz) = each((StringNumber(1), Pedal.c, 440.0), (StringNumber(2), Pedal.e, 369.99))
  var guitar = Steel(3)
  for string in [other, 4] { guitar.pick(string) }
  var passages: List<Passage> = [Passage { guitar, blocks: each(20..32) }]
  guitar.set_pedals(Pedals([pedal]))

  // The second time, both have been picked again.
  for _ in 0..2 {
    passages.push(Passage { guitar })
    together = record(passages)
    for string in [other, 4] {
      expect decibels_above(together, record(passages, [string]), hz) > -3.0
      guitar.pick(string)
    }
  }
}

// Plays at random, then brings each string to some C in turn, and lets them ring for a second.
fn ending_on_c(seed: u32, strings: [StringNumber]) -> List<Passage> {
  var rng = random.new(seed), guitar = Steel(0), copedent = Copedent([48; string_count])
  var passages = List<Passage>()
  for _ in 0..rng.below(24) {
    string = strings[rng.below(strings.size)]
    match rng.below(8) {
      0..=2 => guitar.pick(string)
      3 => guitar.mute(string)
      4 => guitar.fade(rng.below(8000))
      5 => guitar.move_bar(rng.below(2401))
      else => copedent.tune(string, 36 + rng.below(37))
    }

    passages.push(Passage { guitar, copedent, blocks: rng.below(12) })
  }

  for string in strings {
    copedent.tune(string, 36 + 12 * rng.below(4))
    if not guitar.is_ringing(string) { guitar.pick(string) }
    passages.push(Passage { guitar, copedent, blocks: rng.below(2) * rng.below(30) })
  }

  passages + [Passage { guitar, copedent }]
}

fn final_hz(passages: [Passage], string: StringNumber) -> F64 {
  last = passages[passages.size - 1]
  440.0 * 2.0.pow(F64(last.guitar.pitch(last.copedent, string) - 6900) / 1200.0)
}

// A tone that's off its pitch drifts in phase between one eighth of a second and the next.
fn cents_off(samples: [F64], hz: F64) -> F64 {
  earlier = tone_before(samples.size - an_eighth_of_a_second, samples, hz).1
  turns = (tone_before(samples.size, samples, hz).1 - earlier) / tau
  1200.0 * (1.0 + (turns - turns.round()) * 8.0 / hz).log2()
}

// A lower string's overtone is on the note an octave up, so it can cancel that as a unison does.
test "however strings come to one note or its octaves, each note is heard and in tune" (seed: u32) {
  strings: List<StringNumber> = all_strings[..2 + seed % 4]
  passages = ending_on_c(seed, strings)
  together = record(passages)
  for string in strings {
    hz = final_hz(passages, string)
    expect decibels_above(together, record(passages, [string]), hz) > -3.0
    expect cents_off(together.dry, hz).abs() < 1.0
  }
}

// Returns what string 7 adds to string 8, which is just its own sound if string 8 is undisturbed.
fn added_by_string_7(passages: [Passage]) -> List<F64> {
  (together, other) = (record(passages).dry, record(passages, [8]).dry)
  List.filled_by(together.size, i => together[i] - other[i])
}

fn loudness(samples: [F64]) -> F64 { samples.sum(sample => sample * sample).sqrt() }

// Each round of differences shrinks a low string's tones, and sharpens a click.
fn sharpest_edge(samples: [F64], rounds: Int = 6) -> F64 {
  if rounds == 0 {
    return samples.map(sample => sample.abs()).max() else panic("there's a sound")
  }

  sharpest_edge(List.filled_by(samples.size - 1, i => samples[i + 1] - samples[i]), rounds - 1)
}

test "a bend into a unison and out again has no click, dip or new pick, and spares the other string" {
  var guitar = Steel(0), copedent = copy e9
  copedent.set_pull(:a, 7, -2)
  for string in [StringNumber(7), 8] { guitar.pick(string) }
  var passages: List<Passage> = [Passage { guitar, copedent, blocks: each(60..66) }]
  for (down, blocks) in [(Pedals([:a]), 6), (Pedals {}, 3), (Pedals([:a]), 60), (Pedals {}, 40)] {
    guitar.set_pedals(down)
    passages.push(Passage { guitar, copedent, blocks })
  }

  (bent, alone) = (added_by_string_7(passages), record(passages, [7]).dry)
  for start in 6400..alone.size - 1600 by 800 {
    expect 0.95 < loudness(bent[start..start + 1600]) / loudness(alone[start..start + 1600]) < 1.05
  }

  // Any bend has slight edges, and where they fall depends on the phase.
  expect sharpest_edge(bent[6400..]) < 1.5 * sharpest_edge(alone[6400..])
}

test "a string that's picked on another's note or its octave is in tune from the start" {
  var guitar = Steel(0), copedent = copy e9
  copedent.tune(7, each(40, 52, 64))
  guitar.pick(8)
  first = Passage { guitar, copedent, blocks: each(20..24) }
  guitar.pick(7)
  passages = [first, Passage { guitar, copedent, blocks: 32 }]
  expect cents_off(added_by_string_7(passages), final_hz(passages, 7)).abs() < 1.0
}

test "all ten strings keep their note, when they come to it from eight octaves above and below" {
  var guitar = Steel(3), copedent = Copedent([60; string_count])
  guitar.set_pedals(Pedals(Pedal.all))
  for string in all_strings {
    guitar.pick(string)
    for pedal in Pedal.all {
      copedent.set_pull(pedal, string, if string % 2 == 0 { 13 - string } else { string - 13 })
    }
  }

  first = Passage { guitar, copedent, blocks: 30 }
  guitar.set_pedals(Pedals {})
  passages = [first, Passage { guitar, copedent }]
  (together, hz) = (record(passages), final_hz(passages, 1))
  expect decibels_above(together, record(passages, [1]), hz) > 15.0
  expect cents_off(together.dry, hz).abs() < 1.0
}
