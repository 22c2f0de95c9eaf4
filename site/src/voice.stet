// The sound of one string. It's a sum of harmonics, which stays exactly in tune however it's bent.
import math { pi, tau }

const harmonic_count = 14

// The string is picked this far along from the bridge, which gives it its twang.
const pick_point = 0.11
const treble_limit_hz = 3400.0

// These are time constants, in seconds.
const glide_time = 0.035
const attack_time = 0.002
const mute_time = 0.03

const inaudible = 0.00001

// What a string should be doing. `note` is a MIDI number, and a change in `picks` is a new pick.
pub data Cue { note: F64 = 60.0, life: F64 = 0.0, picks: Int = 0 }

pub type Voice {
  rate: F64,
  pub readonly cue: Cue = Cue {},
  age: F64 = 0.0,
  leading_note: F64 = 60.0,
  note: F64 = 60.0,
  phase: F64 = 0.0,

  // This is how many cycles it has to gain to be in step, and the hertz that it adds to gain them.
  lag: F64 = 0.0,
  hurry: F64 = 0.0,
  levels: [F64; harmonic_count] = [0.0; harmonic_count],
}

pub fn Voice.new(rate: F64) -> Voice { Voice { rate } }

pub fn Voice.follow(edit self, cue: Cue) {
  // A string that was silent starts on its note, and doesn't swoop in from its last one.
  if @cue.life == 0.0 { (@leading_note, @note) = (cue.note, cue.note) }
  if cue.picks != @cue.picks { @age = 0.0 }
  @cue = cue
  @lag = 0.0
}

// Aims this string's phase at that of one on the same note, or whole octaves away. It has to be
// called for each block.
pub fn Voice.keep_step(edit self, leader_note: F64, leader_phase: F64) {
  // Two strings are compared where they overlap, which is on the higher one's note.
  top = max(@cue.note, leader_note)
  (own, leaders) = (harmonic_on(top, @cue.note), harmonic_on(top, leader_note))
  cycles = leader_phase * leaders - @settled_phase() * own
  @lag = (cycles - cycles.round()) / own

  // A string that can't be heard yet can jump there without a click.
  if @levels[0] < inaudible { (@phase, @lag, @hurry) = (@phase + @lag, 0.0, 0.0) }
}

fn harmonic_on(note: F64, fundamental: F64) -> F64 {
  2.0.pow(((note - fundamental) / 12.0).round())
}

// Returns the phase, with about what the rest of the glide will add. Aiming by this gets a string
// into step during its bend, where that isn't noticed, and not after it.
pub fn Voice.settled_phase(self) -> F64 {
  semitones = (@leading_note - @cue.note) + (@note - @cue.note)
  @phase + semitones * (hertz(@cue.note + 1.0) - hertz(@cue.note)) * glide_time
}

fn hertz(note: F64) -> F64 { 440.0 * 2.0.pow((note - 69.0) / 12.0) }

// Adds a few milliseconds of the string to `mix`. `wobble` is the bar's vibrato, in semitones.
pub fn Voice.add_to(edit self, edit mix: [F64], wobble: F64) {
  is_muted = @cue.life == 0.0
  if is_muted and @levels[0] < inaudible { return }

  @advance(F64(mix.size) / @rate)
  frequency = hertz(@note + wobble)
  var targets = [0.0; harmonic_count]
  for i in 0..harmonic_count { targets[i] = @level_of(F64(i + 1), frequency) }

  ease = easing(1.0 / @rate, if is_muted { mute_time } else { attack_time })
  for edit sample in mix {
    @phase += (frequency + @hurry) / @rate
    @phase -= @phase.floor()
    sample += @next_sample(targets, ease)
  }
}

// The pitch is eased twice, so that a bend starts gently as well as ending gently.
fn Voice.advance(edit self, seconds: F64) {
  @age += seconds
  ease = easing(seconds, glide_time)
  @leading_note += (@cue.note - @leading_note) * ease
  @note += (@leading_note - @note) * ease

  // The lag is made up over the bend's last semitone, so that it doesn't start off the wrong way.
  // With these factors, it dies away as gently and as soon as the bend does.
  nearness = max(1.0 - (@cue.note - @leading_note).abs(), 0.0)
  @hurry += (nearness * @lag / (2.0 * glide_time) - @hurry) * easing(seconds, glide_time / 2.0)
}

fn Voice.level_of(self, harmonic: F64, fundamental: F64) -> F64 {
  frequency = harmonic * fundamental
  if frequency > @rate * 0.45 { return 0.0 }

  plucked = (harmonic * pi * pick_point).sin() / (harmonic * pi * pick_point)
  amplified = 1.0 / (1.0 + (frequency / treble_limit_hz).pow(4.0)).sqrt()

  // The high harmonics fade first, and each swells a little at its own pace, as on a real string.
  mellowed = 0.9 / harmonic + 0.4 * (-@age * (1.0 + 0.35 * harmonic)).exp()
  swell = 1.0 + 0.15 * (@age * (0.7 + 0.53 * harmonic)).cos()
  plucked * amplified * mellowed * swell * @cue.life.pow(0.8)
}

// Each harmonic's sine comes from the two below it, which saves working out a sine for each.
fn Voice.next_sample(edit self, targets: [F64; harmonic_count], ease: F64) -> F64 {
  twice_cosine = 2.0 * (@phase * tau).cos()
  var below = 0.0, sine = (@phase * tau).sin(), total = 0.0
  for i in 0..harmonic_count {
    @levels[i] += (targets[i] - @levels[i]) * ease
    total += @levels[i] * sine
    (below, sine) = (sine, twice_cosine * sine - below)
  }

  total
}

// Returns the share of the way to its target that a value goes in this many seconds.
pub fn easing(seconds: F64, time_constant: F64) -> F64 { 1.0 - (-seconds / time_constant).exp() }
