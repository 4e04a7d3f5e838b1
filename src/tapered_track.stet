// Lays a tapered parameter's places out along the travel of a pot or a dial.
//
// The travel is as long as it would be without a taper, but is measured as finely as places are.
// Each notch's width is inserted at its value's place, and the curve fills the rest.

import ./curve { Curve, Place, grain }
import ./setting { Setting }
import ./track

pub fn length(setting: Setting) -> i128 { i128(track.last_cell(setting)) * grain }

// The place that lies this far along the travel.
pub fn place_at(setting: Setting, curve: Curve, distance: i128) -> Place {
  require curve.top == setting.top and 0 <= distance <= length(setting)
  claim result <= curve.end()
  claim if distance == 0 { result == 0 }
  claim if distance == length(setting) { result == curve.end() }

  width = i128(setting.notch_width) * grain
  var place = distance
  for notch in setting.notches {
    start = curve.place_of(notch)
    if place > start { place = max(start, place - width) }
  }

  place
}

// How far along the travel the current level's place is. For a notch, that's its middle.
pub fn distance_of(setting: Setting, curve: Curve) -> i128 {
  require curve.top == setting.top
  claim 0 <= result <= length(setting)
    and place_at(setting, curve, result) == curve.place_of(setting.level)

  width = i128(setting.notch_width) * grain
  var distance: i128 = curve.place_of(setting.level)
  for notch in reverse setting.notches {
    start = curve.place_of(notch)
    if distance > start { distance += width } else if distance == start { distance += width / 2 }
  }

  distance
}
