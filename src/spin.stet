// Turns clicks into steps: one each while they're slow, and more as they get faster.

part spin_order

import ./curve { Curve, grain, never_falls }
import ./fine { fine_size }
import ./rescale { rescale }
import ./rules
import ./setting { Level, Setting, Steps }

// So many clicks of the largest size still fit in an Int.
pub const max_clicks = 1_000_000

// Clockwise is positive.
pub type Clicks = Int where -max_clicks <= it <= max_clicks

pub data Acceleration {
  // A click that comes at least this long after the last is one step.
  slow: Duration = 100ms,
  // A click that comes within this long of the last is its parameter's `fastest_click`.
  fast: Duration = 10ms,
  // After reaching a notch, fast clicks are ignored for this long, so that the hand can stop.
  notch_hold: Duration = 250ms,
} where 0s <= fast <= slow

pub const no_acceleration = Acceleration { slow: 0s, fast: 0s }

pub data LastClick { at: Duration, is_clockwise: Bool }

pub type Spin {
  pub readonly acceleration: Acceleration,
  pub readonly last: LastClick? = none,
  // The time of the last click that wasn't held at a notch.
  moved_at: Duration = 0s,
}

pub fn Spin.new(acceleration: Acceleration) -> Spin { Spin { acceleration } }

// Makes the next click a slow one.
pub fn Spin.forget_turn(edit self) { @last = none }

// Takes clicks that arrived together, and returns the level that they ask for.
pub fn Spin.turn(
  edit self,
  clicks: Clicks,
  at: Duration,
  setting: Setting,
  is_fine: Bool,
) -> Level {
  claim if not setting.parameter.wraps { setting.goes_with(clicks, result) }
  claim rules.steps_exactly(old self, clicks, at, setting, setting.value_at(result))
  claim rules.remembers(old self, self, clicks, at)

  if clicks == 0 { return setting.level }
  pace = @fast_pace(clicks, at)
  @last = LastClick { at, is_clockwise: clicks > 0 }
  if pace is not none and @is_held(at, setting) { return setting.level }
  @moved_at = at

  fast_pace = pace else return setting.level_after(clicks)
  full_size = click_size(@acceleration, fast_pace, setting.fastest_click)
  size = if is_fine { fine_size(full_size) } else { full_size }
  fast_level(setting, clicks, size)
}

// The level that fast clicks of this size lead to.
fn fast_level(setting: Setting, clicks: Clicks, size: Steps) -> Level {
  steps = if size > 1 and setting.curve is some(curve) {
    steps_along(curve, setting.level, clicks, size)
  } else {
    clicks * size
  }

  setting.level_after(setting.stop_at_notch(steps))
}

// The steps that accelerated clicks take on a taper. Each click moves the place as far as `size`
// steps would without one, and the level by at least one.
fn steps_along(curve: Curve, from: Level, clicks: Clicks, size: Steps) -> Int {
  require from <= curve.top
  claim if clicks > 0 {
    min(clicks, curve.top - from) <= result <= curve.top - from
  } else {
    -from <= result <= max(clicks, -from)
  }

  claim from + result == walk(curve, from, clicks, size)

  stride = i128(size) * grain
  var level = from
  for done in 0..clicks.abs() {
    invariant if clicks > 0 {
      min(from + done, curve.top) <= level <= curve.top
    } else {
      level <= max(from - done, 0)
    }

    invariant walk(curve, level, clicks - done * clicks.sign(), size)
      == walk(curve, from, clicks, size)

    place = curve.place_of(level)
    if clicks > 0 {
      if level == curve.top { break }
      level = max(level + 1, curve.level_at(min(place + stride, curve.end())))
    } else {
      if level == 0 { break }
      level = min(level - 1, curve.level_at(max(place - stride, 0)))
    }
  }

  level - from
}

fn Spin.is_held(self, at: Duration, setting: Setting) -> Bool {
  at - @moved_at < @acceleration.notch_hold and setting.notches.has(setting.level)
}

// The time that each click took, or none if they count as slow. A change of direction does, because
// the user is correcting an overshoot. So does a clock that went back, as a device's counter may.
fn Spin.fast_pace(self, clicks: Clicks, at: Duration) -> Duration? {
  require clicks != 0

  last = try @last
  if last.is_clockwise != (clicks > 0) or at < last.at { return none }
  pace = (at - last.at) / clicks.abs()
  if pace < @acceleration.slow { pace } else { none }
}

// The curve is a square, so that a turn that's only a little brisk stays precise.
fn click_size(acceleration: Acceleration, pace: Duration, fastest: Steps) -> Steps {
  require pace < acceleration.slow
  claim result <= fastest

  if pace <= acceleration.fast { return fastest }
  band = (acceleration.slow - acceleration.fast).micros()
  haste = (acceleration.slow - pace).micros()
  1 + rescale(haste, band, rescale(haste, band, fastest - 1))
}
