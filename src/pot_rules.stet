// The rules that `Panel.move_pot` claims, and then the terms that they're written in. None of this
// is compiled. Some terms look like helpers in pot.stet, but they check those, so keep them apart.

import ./board { Change }
import ./pointing { points_at }
import ./pot { Approach, Position, PotState }
import ./rules
import ./setting { Setting }

// A call of `move_pot` that succeeded.
pub data PotMove {
  // The pot before and after the call.
  was: PotState,
  now: PotState,
  // Its setting before and after, or none if the bank gives it no parameter.
  before: Setting?,
  after: Setting?,
  position: Position,
  change: Change?,
}

pub spec fn PotMove.waits_for_pickup(self) -> Bool {
  setting = @before else return true
  if @was.pot.takeover is :pickup and @change is not none {
    @reaches(setting) or @turns_through(setting)
  }
}

pub spec fn PotMove.takes_over(self) -> Bool {
  (some(setting), some(marker)) = (@before, @was.marker) else return true
  if not @reaches(setting) or @is_near(marker) or @is_where_left(setting) { return true }

  level = @after?.level else return false
  aim = points_at(@was.pot, @position, setting)
  if not @is_gliding_by_place(setting) { return level == aim }
  if @position > marker { level >= aim } else { level <= aim }
}

pub spec fn PotMove.goes_with_the_hand(self) -> Bool {
  @was.pot.takeover is :jump or rules.goes_with(@position - (@was.marker else @position), @change)
}

pub spec fn PotMove.ignores_a_first_reading(self) -> Bool {
  if @was.marker is none { @change is none }
}

// A reading that turns through the value can't be noise, since it's too far from an earlier one.
pub spec fn PotMove.ignores_noise_at_rest(self) -> Bool {
  if @before is some(setting) and @turns_through(setting) { return true }
  if @was_at_rest() and @is_near(@was.marker) {
    @change is none
      and @now.heading is none
      and (@now.marker == @was.marker or @now.marker == @position)
  }
}

// The pot remembers what the rules above will need at its next reading.
pub spec fn PotMove.keeps_track(self) -> Bool {
  @tracks_reading() and @tracks_heading() and @tracks_where_left() and @tracks_approach()
}

// The next move is judged from this position, unless it could be noise.
spec fn PotMove.tracks_reading(self) -> Bool {
  @now.pot == @was.pot and @now.reading == @position and @is_near(@now.marker)
}

// Any later change to the value puts the pot at rest.
spec fn PotMove.tracks_heading(self) -> Bool {
  if @now.heading is some(heading) { heading.level == @after?.level }
}

// A pot remembers where it was left for just as long as its marker stays.
spec fn PotMove.tracks_where_left(self) -> Bool {
  if @now.marker == @was.marker { @now.left_at == @left_at() } else { @now.left_at is none }
}

// An approach only begins when both the marker and a reading are short of the value, and it ends if
// the value changes. So a pot that turns through the value has really crossed it.
spec fn PotMove.tracks_approach(self) -> Bool {
  approach = @now.approach else return true
  setting = @after else return false
  is_clockwise = approach.is_clockwise
  goes_on = @approach_to(setting)?.is_clockwise == is_clockwise
  begins = @now.marker is some(marker)
    and @is_short(marker, setting, is_clockwise)
    and @is_short(@position, setting, is_clockwise)
  approach.level == setting.level and (goes_on or begins)
}

// On its way from its marker to the reading, the pot points at the value or passes it.
spec fn PotMove.reaches(self, setting: Setting) -> Bool {
  from = @was.aim(setting) else return false
  to = points_at(@was.pot, @position, setting)
  from <= setting.level <= to or to <= setting.level <= from
}

// The pot read short of this value, and is now past it by more than its jitter. Or it's past it at
// an end, which is more than its jitter from there.
spec fn PotMove.turns_through(self, setting: Setting) -> Bool {
  approach = @approach_to(setting) else return false
  pot = @was.pot
  is_clockwise = approach.is_clockwise
  at_least = if is_clockwise { @position - pot.jitter } else { @position + pot.jitter }
  is_end = @position == 0 or @position == pot.max_position
  @is_past(if is_end { @position } else { at_least }, setting, is_clockwise)
    and if is_clockwise { at_least > approach.from } else { at_least < approach.from }
}

// The approach that the pot had begun, if it was to this value.
spec fn PotMove.approach_to(self, setting: Setting) -> Approach? {
  approach = try @was.approach
  if approach.level == setting.level { approach } else { none }
}

// Going this way, the pot has such a position, and hasn't got to the value there.
spec fn PotMove.is_short(self, position: Int, setting: Setting, is_clockwise: Bool) -> Bool {
  if not 0 <= position <= @was.pot.max_position { return false }
  aim = points_at(@was.pot, position, setting)
  if is_clockwise { aim < setting.level } else { aim > setting.level }
}

// Going this way, it has such a position, and has passed the value there.
spec fn PotMove.is_past(self, position: Int, setting: Setting, is_clockwise: Bool) -> Bool {
  if not 0 <= position <= @was.pot.max_position { return false }
  aim = points_at(@was.pot, position, setting)
  if is_clockwise { aim > setting.level } else { aim < setting.level }
}

// The pot glides a tapered value, and hasn't met it yet.
spec fn PotMove.is_gliding_by_place(self, setting: Setting) -> Bool {
  @was.pot.takeover is :glide
    and setting.parameter.taper is not :linear
    and @was.aim(setting) != setting.level
}

// This position is known, and the reading is within the jitter of it.
spec fn PotMove.is_near(self, position: Position?) -> Bool {
  position is some(known) and (@position - known).abs() <= @was.pot.jitter
}

// The pot was already at rest, or something else has changed its value since its last reading.
spec fn PotMove.was_at_rest(self) -> Bool {
  heading = @was.heading else return true
  @before?.level != heading.level
}

// Where the pot was left, if it was at rest and its marker hadn't moved since.
spec fn PotMove.left_at(self) -> Position? {
  heading = @was.heading else return @was.left_at
  if @before?.level == heading.level { none } else { @was.reading }
}

// The pot is out of step, and this could be noise about both its last reading and where it was
// left.
spec fn PotMove.is_where_left(self, setting: Setting) -> Bool {
  @was.aim(setting) != setting.level and @is_near(@left_at()) and @is_near(@was.reading)
}
