// The last few seconds of each string's pitch, for drawing one chord melting into the next.
import ./copedent { StringNumber }

// A trail is drawn one unit wide for each sample, with the newest at the right.
pub const width = 200
pub const height = 100

// Even a single note is drawn on a scale this tall, so that a small bend looks small.
const least_span_cents = 1200

// A chord that's only passed through, as in a slide, has no room for a label.
const shortest_labeled_span = 10

// `pitches` has each string's in cents, or none if it's silent.
pub data Sample { pitches: List<Int?>, symbol: Text }

fn Sample.is_silent(self) -> Bool { @pitches.all(pitch => pitch is none) }

pub data Span { symbol: Text, from: Int, size: Int }

pub type Trail { samples: List<Sample> = [], lowest: Int = 0, highest: Int = 0 }

pub fn Trail.new() -> Trail { Trail {} }

pub fn Trail.is_empty(self) -> Bool { @samples.is_empty() }

// The trail rests during a silence, so that it can be studied, and once it's all one steady chord.
pub fn Trail.needs(self, now: Sample) -> Bool {
  if now.is_silent() {
    return @samples.last() is some(last) and not last.is_silent()
  }

  @samples.size <= width or @samples.any(sample => sample != now)
}

pub fn Trail.add(edit self, take now: Sample) {
  if @samples.last() is some(last) {
    for i, before in last.pitches {
      if before is some(from) and now.pitches[i] is some(to) { now.pitches[i] = approach(from, to) }
    }
  }

  @samples.push(now)
  if @samples.size > width + 1 { _ = @samples.remove(0) }
  @fit_scale()
}

fn Trail.fit_scale(edit self) {
  pitches = @samples.flat_map(sample => sample.pitches.filter_map(pitch => pitch))
  (some(low), some(high)) = (pitches.min(), pitches.max()) else return

  // A silence stops the picture, which leaves the scale no time to ease.
  is_resting = @samples[@samples.size - 1].is_silent()
  if @samples.size == 1 or is_resting { (@lowest, @highest) = (low, high) }
  (@lowest, @highest) = (approach(@lowest, low), approach(@highest, high))
}

// Goes part of the way, which draws a pedal's pull as the curve that's heard and not as a step.
fn approach(from: Int, to: Int) -> Int { to - (to - from) * 3 / 5 }

fn Trail.x_of(self, index: Int) -> Int { width + 1 - @samples.size + index }

fn Trail.y_of(self, pitch: Int) -> F64 {
  above_middle = F64(pitch) - F64(@lowest + @highest) / 2.0
  F64(height) * (0.5 - above_middle / F64(max(@highest - @lowest, least_span_cents)))
}

fn Trail.pitch_at(self, index: Int, string: StringNumber) -> Int? {
  (try @samples.get(index)).pitches[string - 1]
}

// Returns a string's line as an SVG path, which has a gap wherever the string was silent.
pub fn Trail.path(self, string: StringNumber) -> Text {
  var path = ""
  for i in 0..@samples.size {
    pitch = @pitch_at(i, string) else continue
    (before, after) = (@pitch_at(i - 1, string), @pitch_at(i + 1, string))
    if before == pitch and after == pitch { continue }
    command = if before is none { "M" } else { "L" }
    path.add("{command}{@x_of(i)} {@y_of(pitch).to_fixed(1)}")
  }

  path
}

pub fn Trail.spans(self) -> List<Span> {
  var spans = List<Span>()
  for i, sample in @samples {
    if spans.last()?.symbol != sample.symbol {
      spans.push(Span { symbol: sample.symbol, from: @x_of(i), size: 0 })
    }

    spans[spans.size - 1].size += 1
  }

  spans.filter(span => span.size >= shortest_labeled_span)
}
