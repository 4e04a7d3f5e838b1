// Follows a pointer that circles a knob. Only the change in its angle is used, so it doesn't matter
// where a drag starts, and there's no seam at which a value could leap from one end to the other.

// Angles are in thousandths of a degree, so that many small moves add up exactly.
pub const degree = 1000
pub const full_turn = 360 * degree

pub type Angle = Int where 0 <= it < full_turn

// A change of angle. Clockwise is positive.
pub type Swing = Int where -full_turn / 2 < it < full_turn / 2

// In degrees. Half a turn isn't allowed, since it has no direction.
pub type Leap = Int where 1 <= it < 180

pub const default_max_leap = 120

// Returns none for an infinity or a NaN.
pub fn angle_of(degrees: F64) -> Angle? {
  rounded = try (degrees.floor_mod(360.0) * F64(degree)).round().to_int(0, full_turn)
  rounded % full_turn
}

pub type Drag { pub readonly max_leap: Leap, pub readonly angle: Angle? = none }

pub fn Drag.new(max_leap: Leap) -> Drag { Drag { max_leap } }

// Returns how far the pointer went, the short way round. A larger leap than `max_leap` means that
// it cut across the center, which isn't a turn.
pub fn Drag.move(edit self, to: Angle) -> Swing {
  claim @angle == to
  claim result == (old self).swing_to(to)

  from = replace(edit @angle, to) else return 0
  swing = (to - from + full_turn / 2).floor_mod(full_turn) - full_turn / 2
  if swing.abs() > @max_leap * degree { 0 } else { swing }
}

// How far a move to this angle turns the knob.
pub spec fn Drag.swing_to(self, to: Angle) -> Int {
  swing = short_way(@angle, to)
  if swing.abs() <= @max_leap * degree { swing } else { 0 }
}

// The shorter way round from the last angle, if there was one. Clockwise is positive.
pub spec fn short_way(last: Angle?, to: Angle) -> Int {
  from = last else return 0
  if (to - from).abs() < full_turn / 2 { return to - from }
  if to > from { to - from - full_turn } else { to - from + full_turn }
}
