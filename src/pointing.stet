// Says which level a pot points at from each of its positions.

import ./curve { Curve, Place }
import ./pot { Position, Pot }
import ./rescale { rescale, rescale_up }
import ./setting { Level, Setting }
import ./tapered_track
import ./track

pub fn points_at(pot: Pot, position: Position, setting: Setting) -> Level {
  require position <= pot.max_position
  claim if position == 0 { result == 0 }
  claim if position == pot.max_position { result == setting.top }

  if setting.curve is some(curve) {
    return curve.level_at(place_of(pot, position, setting, curve))
  }

  track.level_at(setting, rescale(position, pot.max_position, track.last_cell(setting)))
}

pub fn place_of(pot: Pot, position: Position, setting: Setting, curve: Curve) -> Place {
  require position <= pot.max_position and curve.top == setting.top

  distance = rescale_up(position, pot.max_position, tapered_track.length(setting))
  tapered_track.place_at(setting, curve, distance)
}

pub proof fn pointing_keeps_order(pot: Pot, a: Position, b: Position, setting: Setting) {
  require a <= b <= pot.max_position
  claim points_at(pot, a, setting) <= points_at(pot, b, setting)
  claim if setting.curve is some(curve) {
    place_of(pot, a, setting, curve) <= place_of(pot, b, setting, curve)
  }

  if setting.curve is some(curve) {
    length = tapered_track.length(setting)
    tapered_track.levels_keep_order(
      setting,
      curve,
      rescale_up(a, pot.max_position, length),
      rescale_up(b, pot.max_position, length),
    )
  } else {
    last = track.last_cell(setting)
    track.levels_keep_order(
      setting,
      rescale(a, pot.max_position, last),
      rescale(b, pot.max_position, last),
    )
  }
}
