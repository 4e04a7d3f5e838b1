// An on-screen knob whose value follows a circular drag, at any speed.

import ./drag { Angle, Drag, Leap, default_max_leap, degree, full_turn, short_way }
import ./fine { fine_ratio }
import ./setting { Level, Setting }
import ./tapered_track
import ./track

pub type Sweep = Int where 1 <= it <= 1_000_000

// A thousandth of a degree turns a dial by one tick in fine mode, and otherwise by `fine_ratio`.
const ticks_per_degree = degree * fine_ratio

type Ticks = Int where -full_turn * fine_ratio < it < full_turn * fine_ratio

pub data Dial {
  // The degrees of drag that cover a parameter's range. The default is 270, or a whole turn for a
  // parameter that wraps.
  sweep: Sweep? = none,
  // An angle that's more degrees than this from the last doesn't turn the dial.
  max_leap: Leap = default_max_leap,
}

pub type DialState {
  pub readonly dial: Dial,
  pub readonly drag: Drag,
  // Where the drag has got to along the track. Unlike a place, this includes notch widths. A cell
  // is as many of these units as the sweep has ticks, so nothing is rounded as moves add up, in
  // either mode.
  pub readonly offset: i128? = none,
}
  claim @drag.max_leap == @dial.max_leap

pub fn DialState.new(dial: Dial) -> DialState { DialState { dial, drag: Drag(dial.max_leap) } }

pub fn DialState.forget_turn(edit self) { self = DialState(@dial) }

// Takes the pointer's angle, and returns the level that it asks for.
pub fn DialState.move(edit self, to: Angle, setting: Setting, is_fine: Bool) -> Level {
  claim if not setting.parameter.wraps { setting.goes_with(short_way(old @drag.angle, to), result) }

  sweep = @dial.sweep else if setting.parameter.wraps { 360 } else { 270 }
  ruler = Ruler { setting, cell_size: sweep * ticks_per_degree }
  from = ruler.resume(@offset)
  swing = @drag.move(to)
  offset = ruler.slide(from, if is_fine { swing } else { swing * fine_ratio })
  proof if not setting.parameter.wraps {
    offsets_keep_order(ruler, min(from, offset), max(from, offset))
  }

  @offset = offset
  ruler.level_at(offset)
}

// Measures offsets along a parameter's track. A cell's center is at a multiple of `cell_size`. On a
// tapered track, each unit of distance is a cell.
type Ruler { setting: read Setting, cell_size: Int where 1 <= it <= 1_000_000 * ticks_per_degree }

// A track that wraps has one more gap between cells, from its last to its first.
fn Ruler.gaps(self) -> i128 {
  if @setting.curve is not none { return tapered_track.length(@setting) }
  track.last_cell(@setting) + if @setting.parameter.wraps { 1 } else { 0 }
}

fn Ruler.end(self) -> i128 { @gaps() * @cell_size }

fn Ruler.cell_at(self, offset: i128) -> Size {
  require 0 <= offset <= @end() and @setting.curve is none
  claim result <= @gaps()

  Int((offset + @cell_size / 2) / @cell_size)
}

// How far along a tapered track an offset is, rounded up.
fn Ruler.distance_at(self, offset: i128) -> i128 {
  require 0 <= offset <= @end()
  claim 0 <= result <= @gaps()

  (offset + @cell_size - 1) / @cell_size
}

fn Ruler.level_at(self, offset: i128) -> Level {
  require 0 <= offset <= @end()

  if @setting.curve is some(curve) {
    return curve.level_at(tapered_track.place_at(@setting, curve, @distance_at(offset)))
  }

  cell = @cell_at(offset)
  track.level_at(@setting, if cell > track.last_cell(@setting) { 0 } else { cell })
}

// A drag goes on from its last offset, unless something else has changed the value since.
fn Ruler.resume(self, last: i128?) -> i128 {
  claim 0 <= result <= @end() and @level_at(result) == @setting.level

  if last is some(offset) and 0 <= offset <= @end() and @level_at(offset) == @setting.level {
    return offset
  }

  if @setting.curve is some(curve) {
    return tapered_track.distance_of(@setting, curve) * @cell_size
  }

  i128(track.cell_of(@setting)) * @cell_size
}

// What's turned past a bounded end is forgotten, so turning back starts from that end. The value
// stays until the drag has crossed half a step, and the width of any notch that's there.
fn Ruler.slide(self, from: i128, ticks: Ticks) -> i128 {
  require 0 <= from <= @end()
  claim 0 <= result <= @end()
  claim if not @setting.parameter.wraps {
    (result <= from or ticks > 0) and (result >= from or ticks < 0)
  }

  to = from + i128(ticks) * @gaps()
  if @setting.parameter.wraps { (to % @end() + @end()) % @end() } else { min(max(to, 0), @end()) }
}

proof fn offsets_keep_order(ruler: Ruler, a: i128, b: i128) {
  require not ruler.setting.parameter.wraps and 0 <= a <= b <= ruler.end()
  claim ruler.level_at(a) <= ruler.level_at(b)

  if ruler.setting.curve is some(curve) {
    tapered_track.levels_keep_order(
      ruler.setting,
      curve,
      ruler.distance_at(a),
      ruler.distance_at(b),
    )
  } else {
    track.levels_keep_order(ruler.setting, ruler.cell_at(a), ruler.cell_at(b))
  }
}
