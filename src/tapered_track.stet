// Lays a tapered parameter's places out along the travel of a pot or a dial.
//
// The travel is as long as it would be without a taper, but is measured as finely as places are.
// Each notch's width is inserted at its value's place, and the curve fills the rest.

import ./curve { Curve, Place, grain }
import ./setting { Level, Setting }
import ./track

pub fn length(setting: Setting) -> i128 { i128(track.last_cell(setting)) * grain }

// The place that lies this far along the travel.
pub fn place_at(setting: Setting, curve: Curve, distance: i128) -> Place {
  require curve.top == setting.top and 0 <= distance <= length(setting)
  claim result == squeezed(distance, curve, setting.notches, setting.notch_width * grain)
  claim result <= curve.end()
  claim if distance == 0 { result == 0 }
  claim if distance == length(setting) { result == curve.end() }

  width = i128(setting.notch_width) * grain
  var place = distance
  for at, notch in setting.notches {
    invariant 0 <= place
      and squeezed(place, curve, setting.notches[at..], width)
        == squeezed(distance, curve, setting.notches, width)

    start = curve.place_of(notch)
    if place > start { place = max(start, place - width) }
  }

  proof squeezing_keeps_order(distance, length(setting), curve, setting.notches, width)
  proof length_is_end(curve, setting.notches, width)
  place
}

// How far along the travel the current level's place is. For a notch, that's its middle.
pub fn distance_of(setting: Setting, curve: Curve) -> i128 {
  require curve.top == setting.top
  claim 0 <= result <= length(setting)
    and place_at(setting, curve, result) == curve.place_of(setting.level)

  width = i128(setting.notch_width) * grain
  var distance: i128 = curve.place_of(setting.level)
  for at, notch in reverse setting.notches {
    invariant 0 <= distance <= curve.end() + (setting.notches.size - at) * width
    invariant squeezed(distance, curve, setting.notches[at..], width)
      == curve.place_of(setting.level)

    start = curve.place_of(notch)
    if distance > start { distance += width } else if distance == start { distance += width / 2 }
  }

  distance
}

pub proof fn levels_keep_order(setting: Setting, curve: Curve, a: i128, b: i128) {
  require curve.top == setting.top and 0 <= a <= b <= length(setting)
  claim place_at(setting, curve, a) <= place_at(setting, curve, b)
  claim curve.level_at(place_at(setting, curve, a)) <= curve.level_at(place_at(setting, curve, b))

  squeezing_keeps_order(a, b, curve, setting.notches, setting.notch_width * grain)
}

// Where a distance ends up once each notch's width is taken out.
pub spec fn squeezed(distance: Int, curve: Curve, notches: [Level], width: Int) -> Int {
  claim if width >= 0 { min(distance, 0) <= result <= distance }

  notch = notches.first() else return distance
  start = curve.place_of(min(notch, curve.top))
  rest = if distance > start { max(start, distance - width) } else { distance }
  squeezed(rest, curve, notches[1..], width)
}

proof fn squeezing_keeps_order(a: Int, b: Int, curve: Curve, notches: [Level], width: Int) {
  require a <= b
  claim squeezed(a, curve, notches, width) <= squeezed(b, curve, notches, width)
}

proof fn length_is_end(curve: Curve, notches: [Level], width: Int) {
  require width >= 0
  claim squeezed(curve.end() + notches.size * width, curve, notches, width) == curve.end()

  if notches.size > 0 { length_is_end(curve, notches[1..], width) }
}
