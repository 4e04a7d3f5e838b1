// A knob or a fader that has two ends, and reports its absolute position.

import ./rescale { rescale }
import ./setting { Level, Setting }
import ./track

pub type Position = Int where 0 <= it <= 0xffff_ffff

// What turning a pot does while it doesn't point at its parameter's value.
pub type Takeover =
  // Nothing, until it reaches or crosses the value.
  | pickup
  // The value leaps to where the pot points.
  | jump

pub data Pot {
  // Positions run from 0 up to this, which is 127 for MIDI or 1023 for a 10-bit converter.
  max_position: Position = 127,
  takeover: Takeover = :pickup,
} where max_position > 0

// There's no "picked up" flag that could go stale. A pot is in step exactly when it points at the
// value, however the value or the bank last changed.
pub type PotState {
  pub readonly pot: Pot,
  // This is none until the first reading.
  pub readonly position: Position? = none,
} where (position else 0) <= pot.max_position

pub fn PotState.new(pot: Pot) -> PotState { PotState { pot } }

// Takes a reading, and returns the level that it asks for. A pot that has no parameter is still
// followed, so that its position is known when it gets one.
pub fn PotState.move(edit self, to: Position, setting: read Setting?) -> Level? {
  require to <= @pot.max_position

  from = try replace(edit @position, to)
  if from == to { return none }
  current = try setting
  take_over(
    @pot.takeover,
    current.level,
    @pot.points_at(from, current),
    @pot.points_at(to, current),
  )
}

fn Pot.points_at(self, position: Position, setting: Setting) -> Level {
  require position <= @max_position

  track.level_at(setting, rescale(position, @max_position, track.last_cell(setting)))
}

// Where a parameter goes when its pot turns from pointing at one level to pointing at another.
fn take_over(takeover: Takeover, level: Level, from: Level, to: Level) -> Level {
  if min(from, to) <= level <= max(from, to) { return to }

  match takeover {
    :pickup => level
    :jump => to
  }
}
