// A knob or a fader that has two ends, and reports its absolute position.

import ./curve { Curve, Place, never_falls }
import ./rescale { rescale, rescale_up }
import ./setting { Level, Setting }
import ./tapered_track
import ./track

pub type Position = Int where 0 <= it <= 0xffff_ffff

// What turning a pot does while it doesn't point at its parameter's value.
pub type Takeover =
  // Nothing, until it reaches or crosses the value.
  | pickup
  // The value follows at once, and closes the gap: at half the pot's speed if the pot is coming
  // toward it, and at twice its speed if the pot is going away.
  | glide
  // The value leaps to where the pot points.
  | jump

pub data Pot {
  // Positions run from 0 up to this, which is 127 for MIDI or 1023 for a 10-bit converter.
  max_position: Position = 127,
  takeover: Takeover = :pickup,
  // How far apart two readings can be while nobody touches the pot.
  jitter: Position = 0,
} where max_position > 0

// Which way a pot last moved, and the level that it left its parameter at. Once something else has
// changed that level, the pot counts as being at rest, so that jitter can't undo a preset. The way
// is none after a first reading, which may have come from a hand that's already turning the pot.
pub data Heading {
  is_clockwise: Bool?,
  level: Level,
  // Where a glide left a tapered value, so that moves of less than a step add up.
  place: Place? = none,
}

// A pickup pot at rest has read short of this level, and its hint has asked for a turn this way.
// The marker may yet catch up past the level, so the turn is judged from here as well.
pub data Approach {
  is_clockwise: Bool,
  level: Level,
  // The furthest back that it has read since.
  from: Position,
}

pub fn end_of(pot: Pot, is_clockwise: Bool) -> Position {
  if is_clockwise { pot.max_position } else { 0 }
}

fn Pot.is_end(self, position: Position) -> Bool { position == 0 or position == @max_position }

fn Pot.is_jitter(self, from: Position, to: Position) -> Bool { (to - from).abs() <= @jitter }

// There's no "picked up" flag that could go stale. A pot is in step exactly when it points at the
// value, however the value or the bank last changed.
pub type PotState {
  pub readonly pot: Pot,
  // The marker that moves are measured from. This is none until the first reading.
  pub readonly position: Position? = none,
  pub readonly heading: Heading? = none,
  // The last reading. The marker lags behind it after a move that was small enough to be jitter.
  pub readonly reading: Position? = none,
  // The last reading before the pot was put at rest, or none if the marker has moved since.
  pub readonly rested_at: Position? = none,
  pub readonly approach: Approach? = none,
}
  where max(position else 0, max(reading else 0, rested_at else 0)) <= pot.max_position
    and (approach?.from else 0) <= pot.max_position
  claim @heading is none or @rested_at is none and @approach is none
  claim @is_near(@reading) and @is_near(@rested_at)

  // An approach never asks for a turn that the pot can't make.
  claim if @approach is some(approach) {
    @pot.takeover is :pickup and @position != end_of(@pot, approach.is_clockwise)
  }

// If the position is known, it's within the jitter of the marker.
spec fn PotState.is_near(self, position: Position?) -> Bool {
  known = position else return true
  @position is some(marker) and (known - marker).abs() <= @pot.jitter
}

pub fn PotState.new(pot: Pot) -> PotState { PotState { pot } }

// Treats the pot as being at rest.
pub fn PotState.stop(edit self) {
  @heading = none
  @rested_at = @reading
  @approach = none
}

fn PotState.mark(edit self, position: Position) {
  require position <= @pot.max_position

  @position = position
  @reading = position
  @rested_at = none
  @approach = none
}

// Takes a reading, and returns the level that it asks for. A pot that has no parameter is still
// followed, so that its position is known when it gets one.
pub fn PotState.move(edit self, to: Position, setting: read Setting?) -> Level? {
  require to <= @pot.max_position
  claim if result is some(level) and setting is some(current) and @pot.takeover is not :jump {
    current.goes_with(to - (old @position else to), level)
  }

  if @heading is some(heading) and heading.level != setting?.level { @stop() }
  if @approach?.level != setting?.level { @approach = none }

  from = @position else {
    @mark(to)
    @heading = setting.map(current => Heading { is_clockwise: none, level: current.level })
    return none
  }

  if setting is some(current) and @completes_approach(from, to, current) {
    @mark(to)
    level = points_at(@pot, to, current)
    @heading = Heading { is_clockwise: to > from, level }
    return level
  }

  if from == to or @pot.is_jitter(from, to) and not @is_on_its_way(from, to, setting) {
    @ignore(to)
    if @approach is none and setting is some(current) { @begin_approach(current) }
    return none
  }

  // The rest of this move was made before the pot came to rest, so only the marker catches up. A
  // pot that's in step keeps its hold on the value, and one that's approaching it goes on.
  if @rested_at is some(rest)
      and @pot.is_jitter(rest, to)
      and @reading is some(last)
      and @pot.is_jitter(last, to)
      and not (setting is some(current) and @aim(current) == current.level) {
    approach = @approach
    @mark(rest)
    @approach = approach
    @ignore(to)
    return none
  }

  @mark(to)
  current = try setting
  proof pointing_keeps_order(@pot, min(from, to), max(from, to), current)
  if @pot.takeover is :glide and current.curve is some(curve) {
    place = glide_along(
      curve,
      resume_glide(curve, @heading?.place, current.level),
      place_of(@pot, from, current, curve),
      place_of(@pot, to, current, curve),
    )

    level = curve.level_at(place)
    @heading = Heading { is_clockwise: to > from, level, place }
    return level
  }

  level =
    take_over(@pot.takeover, current, points_at(@pot, from, current), points_at(@pot, to, current))
  @heading = Heading { is_clockwise: to > from, level }
  level
}

// Takes a reading for jitter. An end is remembered even so, or a hint could ask for a turn that the
// pot can't make.
fn PotState.ignore(edit self, to: Position) {
  require to <= @pot.max_position and @position is some(marker) and @pot.is_jitter(marker, to)

  if @pot.is_end(to) and @position != to { return @mark(to) }

  @reading = to
  if edit @approach is some(approach) {
    approach.from = if approach.is_clockwise {
      min(approach.from, to)
    } else {
      max(approach.from, to)
    }
  }
}

// Begins an approach if the marker and the reading are both short of the value, and the marker may
// yet catch up that way. It can't if every position beyond it is within its jitter.
fn PotState.begin_approach(edit self, setting: Setting) {
  (some(marker), some(reading), some(rest)) = (@position, @reading, @rested_at) else return
  is_clockwise = rest > marker
  end = end_of(@pot, is_clockwise)
  if @pot.takeover is not :pickup or rest == marker or @pot.is_jitter(marker, end) { return }

  if is_beyond(setting.level, points_at(@pot, marker, setting), is_clockwise)
      and is_beyond(setting.level, points_at(@pot, reading, setting), is_clockwise) {
    @approach = Approach { is_clockwise, level: setting.level, from: reading }
  }
}

// Whether a reading is past the value by more than noise could explain, or by all that an end
// allows.
fn PotState.completes_approach(self, marker: Position, to: Position, setting: Setting) -> Bool {
  require to <= @pot.max_position

  approach = @approach else return false
  is_onward = if approach.is_clockwise {
    to > marker and to - approach.from > @pot.jitter
  } else {
    to < marker and approach.from - to > @pot.jitter
  }

  if not is_onward { return false }
  noise = if @pot.is_end(to) { 0 } else { @pot.jitter }
  at_least = if approach.is_clockwise { to - noise } else { to + noise }
  proof pointing_keeps_order(@pot, min(at_least, to), max(at_least, to), setting)
  is_beyond(points_at(@pot, at_least, setting), setting.level, approach.is_clockwise)
}

// Whether a move that's small enough to be jitter is taken for a turn, so that a steady turn keeps
// its full resolution and reaches the end.
fn PotState.is_on_its_way(self, from: Position, to: Position, setting: read Setting?) -> Bool {
  require from <= @pot.max_position and to <= @pot.max_position

  heading = @heading else return false
  if heading.is_clockwise is some(is_clockwise) { return is_clockwise == (to > from) }

  // With no way known, it only takes along a value that lies between it and the end.
  current = setting else return false
  @pot.is_end(to)
    and is_between(current.level, points_at(@pot, from, current), points_at(@pot, to, current))
}

fn is_between(level: Level, a: Level, b: Level) -> Bool { min(a, b) <= level <= max(a, b) }

fn is_beyond(level: Level, other: Level, is_clockwise: Bool) -> Bool {
  if is_clockwise { level > other } else { level < other }
}

// The turn that the hint has asked for, unless the value has changed since.
pub fn PotState.approach_to(self, setting: Setting) -> Approach? {
  if @approach?.level == setting.level { @approach } else { none }
}

// The level that the pot points at, or none before its first reading.
pub fn PotState.aim(self, setting: Setting) -> Level? { points_at(@pot, try @position, setting) }

pub fn points_at(pot: Pot, position: Position, setting: Setting) -> Level {
  require position <= pot.max_position
  claim if position == 0 { result == 0 }
  claim if position == pot.max_position { result == setting.top }

  if setting.curve is some(curve) {
    return curve.level_at(place_of(pot, position, setting, curve))
  }

  track.level_at(setting, rescale(position, pot.max_position, track.last_cell(setting)))
}

fn place_of(pot: Pot, position: Position, setting: Setting, curve: Curve) -> Place {
  require position <= pot.max_position and curve.top == setting.top

  distance = rescale_up(position, pot.max_position, tapered_track.length(setting))
  tapered_track.place_at(setting, curve, distance)
}

pub proof fn pointing_keeps_order(pot: Pot, a: Position, b: Position, setting: Setting) {
  require a <= b <= pot.max_position
  claim points_at(pot, a, setting) <= points_at(pot, b, setting)
  claim if setting.curve is some(curve) {
    place_of(pot, a, setting, curve) <= place_of(pot, b, setting, curve)
  }

  if setting.curve is some(curve) {
    length = tapered_track.length(setting)
    tapered_track.levels_keep_order(
      setting,
      curve,
      rescale_up(a, pot.max_position, length),
      rescale_up(b, pot.max_position, length),
    )
  } else {
    last = track.last_cell(setting)
    track.levels_keep_order(
      setting,
      rescale(a, pot.max_position, last),
      rescale(b, pot.max_position, last),
    )
  }
}

// Where a parameter goes when its pot turns from pointing at one level to pointing at another.
fn take_over(takeover: Takeover, setting: Setting, from: Level, to: Level) -> Level {
  level = setting.level
  if is_between(level, from, to) { return to }

  match takeover {
    :pickup => level
    :glide => glide(level, from, to, setting.top)
    :jump => to
  }
}

fn glide(level: Level, from: Level, to: Level, top: Level) -> Level {
  is_approaching = (to > from) == (level > from)

  // Halving each level, and not their difference, lets the smallest turns add up.
  if is_approaching { return (level + to / 2 - from / 2).clamp(0, top) }
  (level + 2 * (to - from)).clamp(min(level, to), max(level, to))
}

// A glide goes on from its last place, if that still gives the value.
fn resume_glide(curve: Curve, last: Place?, level: Level) -> Place {
  require level <= curve.top
  claim result <= curve.end() and curve.level_at(result) == level

  if last is some(place) and place <= curve.end() and curve.level_at(place) == level {
    return place
  }

  curve.place_of(level)
}

// Where a tapered value's place goes when its pot turns from one place to another. The value moves
// on while the pot comes toward it, so passing where it started isn't enough to meet it.
fn glide_along(curve: Curve, place: Place, from: Place, to: Place) -> Place {
  require max(place, max(from, to)) <= curve.end()
  claim result <= curve.end()
  claim if to >= from { curve.level_at(result) >= curve.level_at(place) }
  claim if to <= from { curve.level_at(result) <= curve.level_at(place) }
  claim if curve.level_at(from) <= curve.level_at(place) {
    curve.level_at(to) <= curve.level_at(result)
  }

  claim if curve.level_at(from) >= curve.level_at(place) {
    curve.level_at(to) >= curve.level_at(result)
  }

  // The code keeps places in order, and this carries that over to their levels.
  prove every a: Place {
    every b: Place {
      if a <= b <= curve.end() { curve.level_at(a) <= curve.level_at(b) }
    }
  } by {
    // The order of places is the order of their levels.
    never_falls(curve, a, b)
  }

  if curve.level_at(from) == curve.level_at(place) { return to }
  if from == to { return place }

  // Both of the pot's places were rounded up, so their difference can be short by nearly 1, which
  // would send a tie down.
  turn = to - from + 1
  is_approaching = (to > from) == (place > from)
  moved = place + if is_approaching { (turn + 1).floor_div(2) } else { 2 * turn }

  // The value stays on its own side of the pot, and waits for it at an end.
  if place > from { moved.clamp(to, curve.end()) } else { moved.clamp(0, to) }
}
