// A knob or a fader that has two ends, and reports its absolute position.

import ./curve { Place }
import ./indicator { Hint }
import ./pointing { place_of, pointing_keeps_order, points_at }
import ./setting { Level, Setting }
import ./takeover { Takeover, glide_along, is_between, resume_glide, take_over }

pub type Position = Int where 0 <= it <= 0xffff_ffff

pub data Pot {
  // Positions run from 0 up to this, which is 127 for MIDI or 1023 for a 10-bit converter.
  max_position: Position = 127,
  takeover: Takeover = :pickup,
  // How far apart two readings can be while nobody touches the pot.
  jitter: Position = 0,
} where max_position > 0

// Which way a pot last moved, and the level that it left its parameter at. The way is none after a
// first reading, which may have come from a hand that's already turning the pot.
pub data Heading {
  is_clockwise: Bool?,
  level: Level,
  // Where a glide left a tapered value, so that moves of less than a step add up.
  place: Place? = none,
}

// A pickup pot at rest has read short of this level, and its hint has asked for a turn this way.
// The marker may yet catch up past the level, so the turn is judged from here as well.
pub data Approach {
  is_clockwise: Bool,
  level: Level,
  // The furthest back that it has read since.
  from: Position,
}

pub fn end_of(pot: Pot, is_clockwise: Bool) -> Position {
  if is_clockwise { pot.max_position } else { 0 }
}

fn Pot.is_end(self, position: Position) -> Bool { position == 0 or position == @max_position }

fn Pot.is_jitter(self, from: Position, to: Position) -> Bool { (to - from).abs() <= @jitter }

// A pot is in step exactly when its marker points at the value, so that's worked out and not
// stored.
//
// The heading and the approach can go stale, since a pot isn't told when something else changes its
// value. So each holds the level that it's about, and the next reading drops it if that differs.
pub type PotState {
  pub readonly pot: Pot,
  // The position that moves are measured from. This is none until the first reading.
  pub readonly marker: Position? = none,
  // The last reading. The marker lags behind it after a move that was taken for noise.
  pub readonly reading: Position? = none,
  // This is none while the pot is at rest, and the next two are none while it isn't.
  pub readonly heading: Heading? = none,
  // The last reading before the pot was put at rest, or none if the marker has moved since.
  pub readonly left_at: Position? = none,
  pub readonly approach: Approach? = none,
}
  where max(marker else 0, max(reading else 0, left_at else 0)) <= pot.max_position
    and (approach?.from else 0) <= pot.max_position
  claim @heading is none or @left_at is none and @approach is none
  claim @is_near(@reading) and @is_near(@left_at)

  // An approach never asks for a turn that the pot can't make.
  claim if @approach is some(approach) {
    @pot.takeover is :pickup and @marker != end_of(@pot, approach.is_clockwise)
  }

// If the position is known, it's within the jitter of the marker.
spec fn PotState.is_near(self, position: Position?) -> Bool {
  known = position else return true
  @marker is some(marker) and (known - marker).abs() <= @pot.jitter
}

pub fn PotState.new(pot: Pot) -> PotState { PotState { pot } }

// Puts the pot at rest.
pub fn PotState.forget_turn(edit self) {
  @heading = none
  @left_at = @reading
  @approach = none
}

// Takes a reading, and returns the level that it asks for. A pot that has no parameter is still
// followed, so that its position is known when it gets one.
pub fn PotState.move(edit self, to: Position, setting: read Setting?) -> Level? {
  require to <= @pot.max_position
  claim if result is some(level) and setting is some(current) and @pot.takeover is not :jump {
    current.goes_with(to - (old @marker else to), level)
  }

  // A preset puts the pot at rest before the reading is judged, so that noise can't undo it.
  if @heading is some(heading) and heading.level != setting?.level { @forget_turn() }

  // A first reading has nothing to be measured from, so it only says where the pot is.
  from = @marker else {
    @start_from(to, setting.map(current => Heading { is_clockwise: none, level: current.level }))
    return none
  }

  // A pickup that's due comes before noise and turns, since either would miss it. The reading
  // may be close enough to the marker to be noise, and the marker may be past the value already.
  if setting is some(current) and @completes_approach(from, to, current) {
    level = points_at(@pot, to, current)
    @start_from(to, Heading { is_clockwise: to > from, level })
    return level
  }

  if @is_noise_at_marker(from, to, setting) or @is_noise_where_left(to, setting) {
    @follow_noise(from, to, setting)
    return none
  }

  // Anything else is a turn.
  @start_from(to, setting.map(current => @heading_after_turn(from, to, current)))
  @heading?.level
}

// Puts the marker at a reading, and forgets all that came before. Assigning a whole new state would
// be shorter, but it makes every reading slower.
fn PotState.start_from(edit self, reading: Position, heading: Heading?) {
  require reading <= @pot.max_position

  @marker = reading
  @reading = reading
  @heading = heading
  @left_at = none
  @approach = none
}

// The way that a turn went, and where the pot's takeover puts the value.
fn PotState.heading_after_turn(self, from: Position, to: Position, setting: Setting) -> Heading {
  require from <= @pot.max_position and to <= @pot.max_position

  proof pointing_keeps_order(@pot, min(from, to), max(from, to), setting)
  is_clockwise = to > from
  if @pot.takeover is :glide and setting.curve is some(curve) {
    place = glide_along(
      curve,
      resume_glide(curve, @heading?.place, setting.level),
      place_of(@pot, from, setting, curve),
      place_of(@pot, to, setting, curve),
    )

    return Heading { is_clockwise, level: curve.level_at(place), place }
  }

  level =
    take_over(@pot.takeover, setting, points_at(@pot, from, setting), points_at(@pot, to, setting))
  Heading { is_clockwise, level }
}

// A reading that's within the jitter of the marker is noise, unless it goes on the way that the pot
// was heading. So a steady turn keeps its full resolution, and reaches the end.
fn PotState.is_noise_at_marker(
  self,
  marker: Position,
  to: Position,
  setting: read Setting?,
) -> Bool {
  require marker <= @pot.max_position and to <= @pot.max_position

  if to == marker { return true }
  if not @pot.is_jitter(marker, to) { return false }
  heading = @heading else return true
  if heading.is_clockwise is some(is_clockwise) { return is_clockwise != (to > marker) }

  // With no way known, it's only a turn if it takes along a value that lies before an end.
  current = setting else return true
  not (@pot.is_end(to)
    and is_between(current.level, points_at(@pot, marker, current), points_at(@pot, to, current)))
}

// A marker that lags can make noise look like a turn, although the pot is still where it was left.
// A pot that's in step takes it for one even so, or noise alone could put it out of step.
fn PotState.is_noise_where_left(self, to: Position, setting: read Setting?) -> Bool {
  (some(left_at), some(last)) = (@left_at, @reading) else return false
  @pot.is_jitter(left_at, to)
    and @pot.is_jitter(last, to)
    and not (setting is some(current) and @aim(current) == current.level)
}

// Noise changes no value, but it can move the marker, and begin or lengthen an approach.
fn PotState.follow_noise(edit self, marker: Position, to: Position, setting: read Setting?) {
  require to <= @pot.max_position
  proved require @marker == marker
    and (@pot.is_jitter(marker, to) or @left_at is some(left_at) and @pot.is_jitter(left_at, to))

  // The marker goes to an end, or a hint could ask for a turn that the pot can't make.
  if @pot.is_end(to) and to != marker { return @start_from(to, @heading) }

  // It catches up with where the pot was left, once a reading shows that it lags.
  if not @pot.is_jitter(marker, to) { @marker = @left_at.take() }
  @reading = to
  @approach = @approach_after(to, setting)
}

// An approach goes on through noise for as long as the value stays. Otherwise a new one may begin.
fn PotState.approach_after(self, reading: Position, setting: read Setting?) -> Approach? {
  require reading <= @pot.max_position

  current = try setting
  approach = @approach_to(current) else return @new_approach(reading, current)
  if is_beyond(approach.from, reading, approach.is_clockwise) {
    return Approach { ..approach, from: reading }
  }

  approach
}

// An approach begins if the marker and the reading are both short of the value, and the marker may
// yet catch up that way. It can't if every position beyond it is within its jitter.
fn PotState.new_approach(self, reading: Position, setting: Setting) -> Approach? {
  require reading <= @pot.max_position

  (some(marker), some(left_at)) = (@marker, @left_at) else return none
  is_clockwise = left_at > marker
  end = end_of(@pot, is_clockwise)
  if @pot.takeover is not :pickup or left_at == marker or @pot.is_jitter(marker, end) {
    return none
  }

  is_short = is_beyond(setting.level, points_at(@pot, marker, setting), is_clockwise)
    and is_beyond(setting.level, points_at(@pot, reading, setting), is_clockwise)
  if is_short {
    Approach { is_clockwise, level: setting.level, from: reading }
  } else {
    none
  }
}

// Whether a reading is past the value by more than noise could explain, or by all that an end
// allows.
fn PotState.completes_approach(self, marker: Position, to: Position, setting: Setting) -> Bool {
  require to <= @pot.max_position

  approach = @approach_to(setting) else return false
  is_onward = if approach.is_clockwise {
    to > marker and to - approach.from > @pot.jitter
  } else {
    to < marker and approach.from - to > @pot.jitter
  }

  if not is_onward { return false }
  noise = if @pot.is_end(to) { 0 } else { @pot.jitter }
  at_least = if approach.is_clockwise { to - noise } else { to + noise }
  proof pointing_keeps_order(@pot, min(at_least, to), max(at_least, to), setting)
  is_beyond(points_at(@pot, at_least, setting), setting.level, approach.is_clockwise)
}

// Compares two levels, or two positions.
fn is_beyond(this: Int, that: Int, is_clockwise: Bool) -> Bool {
  if is_clockwise { this > that } else { this < that }
}

// The turn that the hint has asked for, unless the value has changed since.
pub fn PotState.approach_to(self, setting: Setting) -> Approach? {
  if @approach?.level == setting.level { @approach } else { none }
}

// The level that the pot points at, or none before its first reading.
pub fn PotState.aim(self, setting: Setting) -> Level? { points_at(@pot, try @marker, setting) }

// Which way to turn the pot. The caller passes in its aim, which is slow to find with many notches.
pub fn PotState.hint(self, setting: Setting, aim: Level?) -> Hint {
  proved require aim == @aim(setting)

  pointed = aim else return :unknown
  if pointed == setting.level { return :in_step }

  // A turn that has been asked for is asked for until it picks the value up.
  is_clockwise = @approach_to(setting)?.is_clockwise else (pointed < setting.level)
  if is_clockwise { :turn_clockwise } else { :turn_counterclockwise }
}
