// Turns the state of the guitar into samples.
import math { tau }
import ./copedent { Copedent, StringNumber, all_strings, string_count }
import ./reverb { Reverb }
import ./steel { Steel }
import ./unisons { Unisons }
import ./voice { Cue, Voice }

const string_gain = 0.075
const reverb_gain = 0.4
const vibrato_hz = 5.2
const vibrato_semitones = 0.07
const volume_seconds = 0.03

// `volume` goes from 0 to 1.
pub data Controls { cues: List<Cue>, volume: F64, has_vibrato: Bool }

pub fn cues(guitar: Steel, copedent: Copedent) -> List<Cue> {
  claim result.size == string_count
  claim every string: StringNumber {
    cue = result[string - 1]
    identical(cue.note, F64(guitar.pitch(copedent, string)) / 100.0)
      and cue.picks == guitar.times_picked(string)
      and identical(cue.life, guitar.life(string))
      and (cue.life == 0.0) == not guitar.is_ringing(string)
  }

  all_strings.map(string => Cue {
    note: F64(guitar.pitch(copedent, string)) / 100.0,
    life: guitar.life(string),
    picks: guitar.times_picked(string),
  })
}

pub type Synth {
  rate: F64,
  voices: List<Voice>,
  unisons: Unisons,
  left: Reverb,
  right: Reverb,
  mix: List<F64> = [],
  gain: F64 = 0.0,
  wanted_gain: F64 = 0.0,
  vibrato_depth: F64 = 0.0,
  seconds: F64 = 0.0,
}

pub fn Synth.new(rate: F64) -> Synth {
  Synth {
    rate,
    voices: List.filled(string_count, Voice(rate)),
    unisons: Unisons(string_count),
    left: Reverb(rate, 1.0),
    right: Reverb(rate, 1.07),
  }
}

pub fn Synth.follow(edit self, controls: Controls) {
  @unisons.follow(@voices.map(string => string.cue), controls.cues)
  for i, cue in controls.cues { @voices[i].follow(cue) }
  @wanted_gain = string_gain * controls.volume * controls.volume
  @vibrato_depth = if controls.has_vibrato { vibrato_semitones } else { 0.0 }
}

// Fills a block with the left and right channels, interleaved.
pub fn Synth.fill(edit self, edit block: [F32]) {
  frames = block.size / 2
  if @mix.size != frames { @mix = List.filled(frames, 0.0) }
  @mix.fill(0.0)

  @seconds += F64(frames) / @rate
  wobble = @vibrato_depth * (@seconds * vibrato_hz * tau).sin()
  @unisons.keep_in_step(edit @voices)
  for edit string in @voices { string.add_to(edit @mix, wobble) }

  // Easing alone would never quite arrive at silence.
  if (@wanted_gain - @gain).abs() < 1e-6 { @gain = @wanted_gain }
  ease = voice.easing(1.0 / @rate, volume_seconds)
  for i in 0..frames {
    @gain += (@wanted_gain - @gain) * ease
    dry = @mix[i]

    // Like a tube amplifier, tanh rounds off a loud strum instead of clipping it.
    block[2 * i] = F32((@gain * (dry + reverb_gain * @left.next(dry))).tanh())
    block[2 * i + 1] = F32((@gain * (dry + reverb_gain * @right.next(dry))).tanh())
  }
}
