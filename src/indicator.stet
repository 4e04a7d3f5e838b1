// What to show on or beside a knob.

import ./rescale { rescale }
import ./setting { Level, Setting }

// Which way to turn a knob so that it points at its parameter's value.
pub type Hint =
  | in_step
  | turn_clockwise
  | turn_counterclockwise
  // The pot hasn't reported its position yet.
  | unknown

pub data Indicator {
  parameter: Text,
  value: Int,
  // The value's place along its taper, from 0 to 1.
  fraction: F64,
  // Where the knob itself points, on the same scale. For a pot, this goes by its marker.
  knob_fraction: F64?,
  hint: Hint,
  is_on_notch: Bool,
  // Which lights are on, going clockwise from the low end.
  ring: List<Bool>,
}

// `aim` is the level that the knob points at, if that's known.
pub fn indicator_for(setting: Setting, aim: Level?, hint: Hint, lights: Size) -> Indicator {
  require (aim else 0) <= setting.top

  Indicator {
    parameter: setting.parameter.name,
    value: setting.value(),
    fraction: fraction_of(setting, setting.level),
    knob_fraction: aim.map(level => fraction_of(setting, level)),
    hint,
    is_on_notch: setting.notches.has(setting.level),
    ring: ring(setting, lights),
  }
}

fn fraction_of(setting: Setting, level: Level) -> F64 {
  require level <= setting.top

  curve = setting.curve else return F64(level) / F64(setting.top)
  curve.fraction_of(level)
}

fn ring(setting: Setting, lights: Size) -> List<Bool> {
  if lights == 0 { return [] }
  tip = light_at(setting, setting.level, lights)
  base = light_at(setting, setting.bar_base else setting.level, lights)
  List.filled_by(lights, light => min(base, tip) <= light <= max(base, tip))
}

fn light_at(setting: Setting, level: Level, lights: Size) -> Size {
  require level <= setting.top and lights > 0
  claim result < lights

  // A parameter that wraps goes round a closed ring, where each light has an equal share.
  if setting.parameter.wraps { return Int(i128(level) * lights / (setting.top + 1)) }
  curve = setting.curve else return rescale(level, setting.top, lights - 1)
  Int(i128(lights - 1).mul_div(curve.place_of(level), curve.end(), :half_up) else never)
}
