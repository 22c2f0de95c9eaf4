// The view from the porch, where each ringing string draws its pitch across the evening sky.
import ./copedent { all_strings }
import ./player
import ./readout { Readout }
import ./setup
import ./trail { Sample, Trail }

const sample_time = 33ms

var recent = Trail()

live now = Sample {
  pitches: all_strings.map(string => if player.ringing.has(string) {
    some(player.guitar.pitch(setup.copedent, string))
  } else {
    none
  }),
  symbol: readout.named.symbol,
}

task record {
  run while @recent.needs(@now)

  loop {
    await sleep(sample_time)
    @recent.add(@now)
  }
}

fn percent(units: Int) -> F64 { 100.0 * F64(units) / F64(trail.width) }

pub view Sky() {
  <section class="sky" aria-label="What's ringing">
    if @recent.is_empty() {
      <p class="welcome">
        <span class="wide-only">
          "Press "
          <kbd>"Q"</kbd>
          " to pick a chord, then hold "
          <kbd>"A"</kbd>
          " and "
          <kbd>"B"</kbd>
          " and hear it melt."
        </span>
        <span class="narrow-only">
          "Tap a grip to pick a chord, then pedals A and B to melt it."
        </span>
      </p>
    } else {
      <div class="trail">
        <svg
          viewBox="0 0 {trail.width} {trail.height}"
          preserveAspectRatio="none"
          role="img"
          aria-label="Each string's pitch over the last few seconds"
        >
          for string in all_strings { <path class="string-{string}" d={@recent.path(string)}/> }
        </svg>
        for i, span in @recent.spans() key i {
          <span class="span" style.left="{percent(span.from)}%" style.width="{percent(span.size)}%">
            {span.symbol}
          </span>
        }
      </div>
    }
    <Readout/>
  </section>
}
