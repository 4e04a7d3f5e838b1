// A parameter as it's declared, and as it stands now.

import ./curve { Curve }
import ./problem { Problem }
import ./taper { Taper, curve_of }

// This leaves room for the arithmetic, and still allows for a radio that's tuned in hertz.
pub const max_value = 1_000_000_000_000

pub type Value = Int where -max_value <= it <= max_value
pub type Steps = Int where 1 <= it <= 2 * max_value
pub type Width = Int where 0 <= it <= 2 * max_value

// A value, counted in steps from its parameter's low end.
pub type Level = Int where 0 <= it <= 2 * max_value

// How a ring of lights shows a value.
pub type Ring =
  // One light.
  | dot
  // Every light from the low end to the value.
  | bar
  // Every light between the value and this one, such as the center of a pan control.
  | bar_from(Value)

// Values are whole numbers in a unit of your choice, such as tenths of a decibel, so that steps are
// exact and never drift.
pub data Parameter {
  name: Text,
  low: Value = 0,
  high: Value,
  step: Steps = 1,
  // The default is `low`.
  initial: Value? = none,
  // Whether `low` comes after `high`, as for a hue.
  wraps: Bool = false,
  // The steps in a click at full speed. The default crosses the range in about twenty clicks.
  fastest_click: Steps? = none,
  // Values that are easy to land on, such as the center of a pan control.
  notches: List<Value> = [],
  // The extra travel that each notch takes up on a pot or a dial, in steps. The default is a 25th
  // of the range, or less if there are more than 25 notches.
  notch_width: Width? = none,
  ring: Ring = :bar,
  // How the range is laid out along a knob. A parameter that wraps has to be linear.
  taper: Taper = :linear,
}

pub type Setting {
  pub readonly parameter: Parameter,
  // The level of the high end.
  pub readonly top: Steps,
  pub readonly fastest_click: Steps,
  // In order, with no repeats.
  pub readonly notches: List<Level>,
  pub readonly notch_width: Width,
  // Where the ring's bar starts, or none for a dot.
  pub readonly bar_base: Level?,
  // This is none for a linear taper.
  pub readonly curve: Curve?,
  pub readonly level: Level,
}
  claim @level <= @top and @parameter.low + @top * @parameter.step == @parameter.high
  claim every notch in @notches { notch <= @top }
  claim (@bar_base else 0) <= @top
  claim @notches.size * @notch_width <= 2 * max_value
  claim (@curve is none) == (@parameter.taper is :linear)
  claim if @curve is some(curve) { curve.top == @top and not @parameter.wraps }

pub fn Setting.new(take parameter: Parameter) -> Setting fails Problem {
  claim if succeeds { identical(result.parameter, old parameter) }
  claim if succeeds { result.value() == old (parameter.initial else parameter.low) }

  // Each notch counts once, however they were listed.
  claim if succeeds {
    (every i in 1..result.notches.size { result.notches[i - 1] < result.notches[i] })
      and every level: Level {
        result.notches.has(level)
          == result.parameter.notches.any(notch => notch == result.value_at(level))
      }
  }

  // By default, the notches take at most half of the travel.
  claim if succeeds {
    if result.parameter.notch_width is some(width) {
      result.notch_width == width
    } else {
      result.notches.size * result.notch_width <= result.top
    }
  }

  span = parameter.high - parameter.low
  if span <= 0 or span % parameter.step != 0 { fail :bad_range(parameter.name) }
  level = parameter.level_of(parameter.initial else parameter.low)
  top = span / parameter.step
  fastest_click = parameter.fastest_click else max(top / 20, 1)
  var notches = parameter.notches.map(notch => parameter.level_of(notch))
  notches.sort()
  notches.dedup()
  notch_width = parameter.notch_width else top / max(notches.size, 25)
  if i128(notches.size) * notch_width > 2 * max_value { fail :notches_too_wide(parameter.name) }

  bar_base: Level? = match parameter.ring {
    :dot => none
    :bar => 0
    :bar_from(value) => parameter.level_of(value)
  }

  curve = curve_of(parameter, top)
  Setting { top, fastest_click, notches, notch_width, bar_base, curve, level, parameter }
}

internal fn Parameter.level_of(self, value: Int) -> Level fails Problem {
  claim succeeds == @allows(value)
  claim if succeeds { @low + result * @step == value }

  if not @low <= value <= @high or (value - @low) % @step != 0 { fail :bad_value(@name, value) }
  (value - @low) / @step
}

pub spec fn Parameter.allows(self, value: Int) -> Bool {
  @low <= value <= @high and (value - @low) % @step == 0
}

pub spec fn Setting.value_at(self, level: Level) -> Int { @parameter.low + level * @parameter.step }

pub spec fn Setting.differs_only_in_level(self, other: Setting) -> Bool {
  identical(@parameter, other.parameter)
    and @top == other.top
    and @fastest_click == other.fastest_click
    and identical(@notches, other.notches)
    and @notch_width == other.notch_width
    and @bar_base == other.bar_base
    and identical(@curve, other.curve)
}

pub fn Setting.value(self) -> Int {
  claim @parameter.allows(result)

  @parameter.low + @level * @parameter.step
}

pub fn Setting.set(edit self, value: Int) fails Problem { @level = @parameter.level_of(value) }

pub fn Setting.move_to(edit self, level: Level) {
  require level <= @top

  @level = level
}

// Where a number of steps leads. A bounded parameter stops at its ends.
pub fn Setting.level_after(self, steps: Int) -> Level {
  require -(1 << 62) <= steps <= 1 << 62
  claim result <= @top

  if @parameter.wraps {
    (@level + steps).floor_mod(@top + 1)
  } else {
    (@level + steps).clamp(0, @top)
  }
}

// Shortens a move so that it ends at the first notch in its way. A notch where it starts isn't one.
pub fn Setting.stop_at_notch(self, steps: Int) -> Int {
  require -(1 << 62) <= steps <= 1 << 62
  claim result.sign() == steps.sign() and result.abs() <= steps.abs()
  claim every notch in @notches {
    not min(@level, @level + result) < notch < max(@level, @level + result)
  }

  claim if result != steps and not @parameter.wraps { @notches.has(@level + result) }

  var reach = steps.abs()
  for notch in @notches {
    ahead = (notch - @level) * steps.sign()
    distance = if @parameter.wraps and ahead <= 0 { ahead + @top + 1 } else { ahead }
    if 0 < distance < reach { reach = distance }
  }

  reach * steps.sign()
}

// A move to this level goes the way that the knob went, or nowhere.
pub spec fn Setting.goes_with(self, direction: Int, level: Level) -> Bool {
  (level <= @level or direction > 0) and (level >= @level or direction < 0)
}
