// A knob or a fader that has two ends, and reports its absolute position.

import ./curve { Place }
import ./indicator { Hint }
import ./pointing { place_of, pointing_keeps_order, points_at }
import ./setting { Level, Setting }
import ./takeover { Takeover, glide_along, is_between, resume_glide, take_over }

pub type Position = Int where 0 <= it <= 0xffff_ffff

pub data Pot {
  // Positions run from 0 up to this, which is 127 for MIDI or 1023 for a 10-bit converter.
  max_position: Position = 127,
  takeover: Takeover = :pickup,
  // How far apart two readings can be while nobody touches the pot.
  jitter: Position = 0,
} where max_position > 0

// Which way a pot last moved, and the level that it left its parameter at. Once something else has
// changed that level, the pot counts as being at rest, so that jitter can't undo a preset. The way
// is none after a first reading, which may have come from a hand that's already turning the pot.
pub data Heading {
  is_clockwise: Bool?,
  level: Level,
  // Where a glide left a tapered value, so that moves of less than a step add up.
  place: Place? = none,
}

// A pickup pot at rest has read short of this level, and its hint has asked for a turn this way.
// The marker may yet catch up past the level, so the turn is judged from here as well.
pub data Approach {
  is_clockwise: Bool,
  level: Level,
  // The furthest back that it has read since.
  from: Position,
}

pub fn end_of(pot: Pot, is_clockwise: Bool) -> Position {
  if is_clockwise { pot.max_position } else { 0 }
}

fn Pot.is_end(self, position: Position) -> Bool { position == 0 or position == @max_position }

fn Pot.is_jitter(self, from: Position, to: Position) -> Bool { (to - from).abs() <= @jitter }

// There's no "picked up" flag that could go stale. A pot is in step exactly when it points at the
// value, however the value or the bank last changed.
pub type PotState {
  pub readonly pot: Pot,
  // The position that moves are measured from. This is none until the first reading.
  pub readonly marker: Position? = none,
  pub readonly heading: Heading? = none,
  // The last reading. The marker lags behind it after a move that was small enough to be jitter.
  pub readonly reading: Position? = none,
  // The last reading before the pot was put at rest, or none if the marker has moved since.
  pub readonly left_at: Position? = none,
  pub readonly approach: Approach? = none,
}
  where max(marker else 0, max(reading else 0, left_at else 0)) <= pot.max_position
    and (approach?.from else 0) <= pot.max_position
  claim @heading is none or @left_at is none and @approach is none
  claim @is_near(@reading) and @is_near(@left_at)

  // An approach never asks for a turn that the pot can't make.
  claim if @approach is some(approach) {
    @pot.takeover is :pickup and @marker != end_of(@pot, approach.is_clockwise)
  }

// If the position is known, it's within the jitter of the marker.
spec fn PotState.is_near(self, position: Position?) -> Bool {
  known = position else return true
  @marker is some(marker) and (known - marker).abs() <= @pot.jitter
}

pub fn PotState.new(pot: Pot) -> PotState { PotState { pot } }

// Treats the pot as being at rest.
pub fn PotState.forget_turn(edit self) {
  @heading = none
  @left_at = @reading
  @approach = none
}

fn PotState.mark(edit self, position: Position) {
  require position <= @pot.max_position

  @marker = position
  @reading = position
  @left_at = none
  @approach = none
}

// Takes a reading, and returns the level that it asks for. A pot that has no parameter is still
// followed, so that its position is known when it gets one.
pub fn PotState.move(edit self, to: Position, setting: read Setting?) -> Level? {
  require to <= @pot.max_position
  claim if result is some(level) and setting is some(current) and @pot.takeover is not :jump {
    current.goes_with(to - (old @marker else to), level)
  }

  if @heading is some(heading) and heading.level != setting?.level { @forget_turn() }
  if @approach?.level != setting?.level { @approach = none }

  from = @marker else {
    @mark(to)
    @heading = setting.map(current => Heading { is_clockwise: none, level: current.level })
    return none
  }

  if setting is some(current) and @completes_approach(from, to, current) {
    @mark(to)
    level = points_at(@pot, to, current)
    @heading = Heading { is_clockwise: to > from, level }
    return level
  }

  if from == to or @pot.is_jitter(from, to) and not @is_on_its_way(from, to, setting) {
    @ignore(to)
    if @approach is none and setting is some(current) { @begin_approach(current) }
    return none
  }

  // The rest of this move was made before the pot came to rest, so only the marker catches up. A
  // pot that's in step keeps its hold on the value, and one that's approaching it goes on.
  if @left_at is some(rest)
      and @pot.is_jitter(rest, to)
      and @reading is some(last)
      and @pot.is_jitter(last, to)
      and not (setting is some(current) and @aim(current) == current.level) {
    approach = @approach
    @mark(rest)
    @approach = approach
    @ignore(to)
    return none
  }

  @mark(to)
  current = try setting
  proof pointing_keeps_order(@pot, min(from, to), max(from, to), current)
  if @pot.takeover is :glide and current.curve is some(curve) {
    place = glide_along(
      curve,
      resume_glide(curve, @heading?.place, current.level),
      place_of(@pot, from, current, curve),
      place_of(@pot, to, current, curve),
    )

    level = curve.level_at(place)
    @heading = Heading { is_clockwise: to > from, level, place }
    return level
  }

  level =
    take_over(@pot.takeover, current, points_at(@pot, from, current), points_at(@pot, to, current))
  @heading = Heading { is_clockwise: to > from, level }
  level
}

// Takes a reading for jitter. An end is remembered even so, or a hint could ask for a turn that the
// pot can't make.
fn PotState.ignore(edit self, to: Position) {
  require to <= @pot.max_position and @marker is some(marker) and @pot.is_jitter(marker, to)

  if @pot.is_end(to) and @marker != to { return @mark(to) }

  @reading = to
  if edit @approach is some(approach) {
    approach.from = if approach.is_clockwise {
      min(approach.from, to)
    } else {
      max(approach.from, to)
    }
  }
}

// Begins an approach if the marker and the reading are both short of the value, and the marker may
// yet catch up that way. It can't if every position beyond it is within its jitter.
fn PotState.begin_approach(edit self, setting: Setting) {
  (some(marker), some(reading), some(rest)) = (@marker, @reading, @left_at) else return
  is_clockwise = rest > marker
  end = end_of(@pot, is_clockwise)
  if @pot.takeover is not :pickup or rest == marker or @pot.is_jitter(marker, end) { return }

  if is_beyond(setting.level, points_at(@pot, marker, setting), is_clockwise)
      and is_beyond(setting.level, points_at(@pot, reading, setting), is_clockwise) {
    @approach = Approach { is_clockwise, level: setting.level, from: reading }
  }
}

// Whether a reading is past the value by more than noise could explain, or by all that an end
// allows.
fn PotState.completes_approach(self, marker: Position, to: Position, setting: Setting) -> Bool {
  require to <= @pot.max_position

  approach = @approach else return false
  is_onward = if approach.is_clockwise {
    to > marker and to - approach.from > @pot.jitter
  } else {
    to < marker and approach.from - to > @pot.jitter
  }

  if not is_onward { return false }
  noise = if @pot.is_end(to) { 0 } else { @pot.jitter }
  at_least = if approach.is_clockwise { to - noise } else { to + noise }
  proof pointing_keeps_order(@pot, min(at_least, to), max(at_least, to), setting)
  is_beyond(points_at(@pot, at_least, setting), setting.level, approach.is_clockwise)
}

// Whether a move that's small enough to be jitter is taken for a turn, so that a steady turn keeps
// its full resolution and reaches the end.
fn PotState.is_on_its_way(self, from: Position, to: Position, setting: read Setting?) -> Bool {
  require from <= @pot.max_position and to <= @pot.max_position

  heading = @heading else return false
  if heading.is_clockwise is some(is_clockwise) { return is_clockwise == (to > from) }

  // With no way known, it only takes along a value that lies between it and the end.
  current = setting else return false
  @pot.is_end(to)
    and is_between(current.level, points_at(@pot, from, current), points_at(@pot, to, current))
}

fn is_beyond(level: Level, other: Level, is_clockwise: Bool) -> Bool {
  if is_clockwise { level > other } else { level < other }
}

// The turn that the hint has asked for, unless the value has changed since.
pub fn PotState.approach_to(self, setting: Setting) -> Approach? {
  if @approach?.level == setting.level { @approach } else { none }
}

// The level that the pot points at, or none before its first reading.
pub fn PotState.aim(self, setting: Setting) -> Level? { points_at(@pot, try @marker, setting) }

// Which way to turn the pot. The caller passes in its aim, which is slow to find with many notches.
pub fn PotState.hint(self, setting: Setting, aim: Level?) -> Hint {
  proved require aim == @aim(setting)

  pointed = aim else return :unknown
  if pointed == setting.level { return :in_step }

  // A turn that has been asked for is asked for until it picks the value up.
  is_clockwise = @approach_to(setting)?.is_clockwise else (pointed < setting.level)
  if is_clockwise { :turn_clockwise } else { :turn_counterclockwise }
}
