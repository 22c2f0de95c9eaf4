// Tells which button each finger has tapped, since a browser sends no click while another is down.

// These are in pixels. A finger that strays farther is swiping, as it is to Chromium.
const widest_tap = 15.0
const widest_double_tap = 24.0

const longest_double_tap_ms = 500.0

// Each has an event of the finger's, and what its button stood for when it was touched.
pub type Taps<Choice: Equal + Copy> {
  under_way: Map<Int, (PointerEvent, Choice)> = Map(),
  latest: (PointerEvent, Choice)? = none,
}

pub type Lift<Choice> = tap(Choice) | rest_of_double_tap | no_tap

pub fn Taps.new() -> Taps<Choice> { Taps {} }

pub fn distance(from: PointerEvent, to: PointerEvent) -> F64 {
  (to.client_x - from.client_x).hypot(to.client_y - from.client_y)
}

pub fn Taps.start(edit self, finger: PointerEvent, take choice: Choice) {
  if finger.touch { @under_way[finger.id] = (finger, choice) }
}

pub fn Taps.move(edit self, finger: PointerEvent) {
  (start, _) = @under_way.get(finger.id) else return
  if distance(start, finger) > widest_tap { @cancel(finger) }
}

pub fn Taps.cancel(edit self, finger: PointerEvent) { _ = @under_way.swap_remove(finger.id) }

pub fn Taps.cancel_all(edit self) { @under_way.clear() }

// The event's x and y have to be measured from the page, so that a scroll parts two taps.
pub fn Taps.lift(edit self, finger: PointerEvent) -> Lift<Choice> {
  // A tap chooses just what its own finger touched, and can't choose it again.
  claim if result is :tap(choice) { (old @under_way).get(finger.id)?.1 == choice }
  claim not @under_way.has(finger.id)

  @move(finger)
  touched = @under_way.swap_remove(finger.id).map(((_, choice)) => choice)

  // The first half of a double tap may have put something else under the second.
  if @latest is some((earlier, chosen)) and touched != chosen and is_double(earlier, finger) {
    return :rest_of_double_tap
  }

  choice = touched else return :no_tap
  @latest = (finger, choice)
  :tap(choice)
}

fn is_double(first: PointerEvent, second: PointerEvent) -> Bool {
  second.touch
    and second.time_stamp - first.time_stamp < longest_double_tap_ms
    and (second.x - first.x).hypot(second.y - first.y) < widest_double_tap
}
