// Keeps the synthesizer in step with the guitar, the volume and the vibrato.
import worker { Kept }
import ./player
import ./setup
import ./synth { Controls, Synth }

pub var volume_percent = 80
pub var has_vibrato = true

live controls = Controls {
  cues: synth.cues(player.guitar, setup.copedent),
  volume: F64(@volume_percent) / 100.0,
  has_vibrato: @has_vibrato,
}

pub fn set_volume(percent: Int) { @volume_percent = percent }

pub fn set_vibrato(is_on: Bool) { @has_vibrato = is_on }

// Sends each change to the synthesizer on the audio thread, and never returns.
pub fn feed(edit playing: Kept<Synth>) {
  loop {
    sent = @controls
    await playing.run((edit it) => it.follow(sent))
    await until @controls != sent
  }
}
