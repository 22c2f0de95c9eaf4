// The guitar that's being played, and all that a hand or a foot can do to it.
import ./copedent { StringNumber, all_strings }
import ./pedals { Pedal, Pedals }
import ./routes { Route }
import ./setup
import ./steel { BarPosition, Fret, Steel, cents_per_fret, last_fret }

// With no pedals down, this is a G chord.
const first_fret = 3

const step_time = 16ms
const swell_steps = 40

pub var guitar = Steel(first_fret)
pub var is_sustained = false

// The tune and the song give way when this changes under them. It counts the picks, mutes, pedal
// changes and placings of the bar, whoever makes them. A slide's steps, fading and swelling aren't
// counted, since they go on by themselves between moves.
pub var touches = 0

pub live bar = @guitar.bar
pub live down = @guitar.down
pub live ringing = @guitar.ringing()
pub live heard = @guitar.heard(setup.copedent)

pub fn pick(strings: [StringNumber]) {
  for string in strings { @guitar.pick(string) }
  @touches += 1
}

pub fn mute(strings: [StringNumber]) {
  for string in strings { @guitar.mute(string) }
  @touches += 1
}

pub fn mute_all_but(kept: [StringNumber]) {
  @guitar.mute_all_but(kept)
  @touches += 1
}

pub fn set_pedals(down: Pedals) {
  @guitar.set_pedals(down)
  @touches += 1
}

pub fn press(pedal: Pedal) { set_pedals(@down.plus(pedal)) }

pub fn release(pedal: Pedal) { set_pedals(@down.minus(pedal)) }

// Silences every string, and lets every pedal up.
pub fn lift_off() {
  mute(all_strings)
  set_pedals(Pedals {})
}

// The other neck has its own strings and pedals, so nothing that's being played carries over. This
// watches the neck itself, since another tab can change it too.
task leave_neck {
  restart on setup.neck

  lift_off()
}

// A hand on the bar takes over from any slide that's under way.
pub fn move_bar(position: BarPosition) {
  slide_to.stop()
  @guitar.move_bar(position)
  @touches += 1
}

pub fn put_bar_on(fret: Fret) { move_bar(fret * cents_per_fret) }

pub action slide_to(fret: Fret) {
  restart if running

  for position in steel.slide(@bar, fret) {
    await sleep(step_time)
    @guitar.move_bar(position)
  }
}

pub fn follow(route: Route) {
  claim never uses Steel.pick
  claim Steel.mute_all_but(kept: route.strings) called
  claim Steel.set_pedals(down: route.down) called
  claim slide_to(route.fret) called

  mute_all_but(route.strings)
  set_pedals(route.down)
  slide_to(route.fret)
}

// Moves the bar by whole frets, as far as the ends of the neck.
pub fn step_bar(frets: Int) {
  put_bar_on((@guitar.nearest_fret() + frets).clamp(0, last_fret))
}

pub fn set_sustained(is_on: Bool) { @is_sustained = is_on }

// Without this, a chord that was caught late would ring forever too faintly to hear.
task swell {
  run while @is_sustained

  for _ in 0..swell_steps {
    await sleep(step_time)
    @guitar.swell(steel.ring_ms / swell_steps)
  }
}

task die_away {
  run while not @ringing.is_empty() and not @is_sustained

  // A hidden tab's timers run late, so this goes by the time that has really passed.
  var before = Clock.monotonic()
  loop {
    await sleep(100ms)
    now = Clock.monotonic()
    @guitar.fade((now - before).ms())
    before = now
  }
}
