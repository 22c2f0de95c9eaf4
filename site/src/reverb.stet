// The amplifier's reverb, after Schroeder: echoes side by side, and then filters that smear them.

const echo_seconds = [0.0297, 0.0337, 0.0371, 0.0411, 0.0437, 0.0503]
const smear_seconds = [0.0126, 0.0077, 0.0051]
const echo_feedback = 0.85
const echo_brightness = 0.6

type Delay { samples: List<F64>, at: Int = 0, dulled: F64 = 0.0 }

fn Delay.new(length: F64) -> Delay {
  Delay { samples: List.filled(length.ceil().to_int() else panic("a sample rate is finite"), 0.0) }
}

fn Delay.oldest(self) -> F64 { @samples[@at] }

fn Delay.push(edit self, sample: F64) {
  // A tail would otherwise shrink into denormal numbers, which are slow to work with.
  @samples[@at] = if sample.abs() < 1e-12 { 0.0 } else { sample }
  @at = (@at + 1) % @samples.size
}

pub type Reverb { echoes: List<Delay>, smears: List<Delay> }

// Giving each ear a slightly different `size` makes the sound wide.
pub fn Reverb.new(rate: F64, size: F64) -> Reverb {
  Reverb {
    echoes: echo_seconds.map(seconds => Delay(seconds * size * rate)),
    smears: smear_seconds.map(seconds => Delay(seconds * size * rate)),
  }
}

pub fn Reverb.next(edit self, input: F64) -> F64 {
  var output = 0.0
  for edit echo in @echoes {
    output += echo.oldest()
    echo.dulled += (echo.oldest() - echo.dulled) * echo_brightness
    echo.push(input + echo.dulled * echo_feedback)
  }

  for edit smear in @smears {
    fed = output + smear.oldest() / 2.0
    output = smear.oldest() - fed / 2.0
    smear.push(fed)
  }

  output / F64(@echoes.size)
}
