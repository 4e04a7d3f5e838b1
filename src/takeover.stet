// Says where a value goes when its pot is turned.

import ./curve { Curve, Place, never_falls }
import ./setting { Level, Setting }

// What turning a pot does while it doesn't point at its parameter's value.
pub type Takeover =
  // Nothing, until it reaches or crosses the value.
  | pickup
  // The value follows at once, and closes the gap: at half the pot's speed if the pot is coming
  // toward it, and at twice its speed if the pot is going away.
  | glide
  // The value leaps to where the pot points.
  | jump

pub fn is_between(level: Level, a: Level, b: Level) -> Bool { min(a, b) <= level <= max(a, b) }

// Where a parameter goes when its pot turns from pointing at one level to pointing at another.
pub fn take_over(takeover: Takeover, setting: Setting, from: Level, to: Level) -> Level {
  level = setting.level
  if is_between(level, from, to) { return to }

  match takeover {
    :pickup => level
    :glide => glide(level, from, to, setting.top)
    :jump => to
  }
}

fn glide(level: Level, from: Level, to: Level, top: Level) -> Level {
  is_toward_value = (to > from) == (level > from)

  // Halving each level, and not their difference, lets the smallest turns add up.
  if is_toward_value { return (level + to / 2 - from / 2).clamp(0, top) }
  (level + 2 * (to - from)).clamp(min(level, to), max(level, to))
}

// A glide goes on from its last place, if that still gives the value.
pub fn resume_glide(curve: Curve, last: Place?, level: Level) -> Place {
  require level <= curve.top
  claim result <= curve.end() and curve.level_at(result) == level

  if last is some(place) and place <= curve.end() and curve.level_at(place) == level {
    return place
  }

  curve.place_of(level)
}

// Where a tapered value's place goes when its pot turns from one place to another. The value moves
// on while the pot comes toward it, so passing where it started isn't enough to meet it.
pub fn glide_along(curve: Curve, place: Place, from: Place, to: Place) -> Place {
  require max(place, max(from, to)) <= curve.end()
  claim result <= curve.end()
  claim if to >= from { curve.level_at(result) >= curve.level_at(place) }
  claim if to <= from { curve.level_at(result) <= curve.level_at(place) }
  claim if curve.level_at(from) <= curve.level_at(place) {
    curve.level_at(to) <= curve.level_at(result)
  }

  claim if curve.level_at(from) >= curve.level_at(place) {
    curve.level_at(to) >= curve.level_at(result)
  }

  // The code keeps places in order, and this carries that over to their levels.
  prove every a: Place {
    every b: Place {
      if a <= b <= curve.end() { curve.level_at(a) <= curve.level_at(b) }
    }
  } by {
    // The order of places is the order of their levels.
    never_falls(curve, a, b)
  }

  if curve.level_at(from) == curve.level_at(place) { return to }
  if from == to { return place }

  // Both of the pot's places were rounded up, so their difference can be short by nearly 1, which
  // would send a tie down.
  turn = to - from + 1
  is_toward_value = (to > from) == (place > from)
  moved = place + if is_toward_value { (turn + 1).floor_div(2) } else { 2 * turn }

  // The value stays on its own side of the pot, and waits for it at an end.
  if place > from { moved.clamp(to, curve.end()) } else { moved.clamp(0, to) }
}
