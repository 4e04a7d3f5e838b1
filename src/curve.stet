// Says which level lies at each place of a tapered parameter, by straight lines between knots.

import ./rescale { rescale_up }
import ./setting { Level, Steps, max_value }

// Places are whole numbers, so that moves add up without drift. The whole travel has this many for
// each of the range's steps, which leaves ten billion to a step where a taper is steepest. A place
// that falls between two is always rounded up, so that a tie between steps still goes up.
pub const grain = 10_000_000_000_000

pub type Place = i128 where 0 <= it <= i128(2 * max_value) * grain

// A part of the whole travel, where `grain` is all of it.
pub type Share = Int where 0 <= it <= grain

// Half steps above the low end. An odd height is where one level gives way to the next.
pub type Height = Int where 0 <= it <= 4 * max_value

data Knot { place: Place, height: Height }

// The line from here to there rises, and has a place for every height on the way.
fn Knot.leads_to(self, next: Knot) -> Bool { 0 < next.height - @height <= next.place - @place }

pub type Curve { pub readonly top: Steps, knots: List<Knot> }
  claim @knots.size >= 2
    and @knots[0] == Knot { place: 0, height: 0 }
    and @knots[@knots.size - 1] == Knot { place: @top * grain, height: 2 * @top }
  claim every j in 0..@knots.size {
    every i in 0..j { @knots[i].leads_to(@knots[j]) }
  }

// One straight line from the low end to the high end.
pub fn Curve.new(top: Steps) -> Curve {
  last = Knot { place: i128(top) * grain, height: 2 * top }
  Curve { top, knots: [Knot { place: 0, height: 0 }, last] }
}

// Bends the last line, so that it passes through a new knot. If either part of it wouldn't rise,
// this returns false and changes nothing.
pub fn Curve.bend(edit self, share: Share, height: Height) -> Bool {
  knot = Knot { place: i128(share) * @top, height }
  last = @knots.size - 1
  if not (@knots[last - 1].leads_to(knot) and knot.leads_to(@knots[last])) { return false }
  @knots.insert(last, knot)
  true
}

// The place of the high end.
pub fn Curve.end(self) -> Place { i128(@top) * grain }

// The nearest level. A tie goes up.
pub fn Curve.level_at(self, place: Place) -> Level {
  require place <= @end()
  claim result <= @top
  claim if place == 0 { result == 0 }
  claim if place == @end() { result == @top }

  line = @line_at(place)
  (height_between(@knots[line], @knots[line + 1], place) + 1) / 2
}

pub fn Curve.place_of(self, level: Level) -> Place {
  require level <= @top
  claim result <= @end() and @level_at(result) == level

  line = @knots[1..@knots.size - 1].partition_point(knot => knot.height <= 2 * level)
  place_between(@knots[line], @knots[line + 1], 2 * level)
}

// A level's place, from 0 to 1. Whole shares are taken out first, since a float holds them exactly.
// So a point at 750 thousandths gives just 0.75, on any range.
pub fn Curve.fraction_of(self, level: Level) -> F64 {
  require level <= @top

  place = @place_of(level)
  (F64(place / @top) + F64(place % @top) / F64(@top)) / F64(grain)
}

// A later place never gives a lower level.
pub proof fn never_falls(curve: Curve, a: Place, b: Place) {
  require a <= b <= curve.end()
  claim curve.level_at(a) <= curve.level_at(b)
}

// The index of the knot where this place's line starts.
fn Curve.line_at(self, place: Place) -> Size {
  require place <= @end()
  claim result + 1 < @knots.size and @knots[result].place <= place <= @knots[result + 1].place

  @knots[1..@knots.size - 1].partition_point(knot => knot.place <= place)
}

fn height_between(from: Knot, to: Knot, place: Place) -> Height {
  require from.leads_to(to) and from.place <= place <= to.place
  claim from.height <= result <= to.height

  from.height + Int((place - from.place) * (to.height - from.height) / (to.place - from.place))
}

fn place_between(from: Knot, to: Knot, height: Height) -> Place {
  require from.leads_to(to) and from.height <= height <= to.height
  claim from.place <= result <= to.place and height_between(from, to, result) == height

  from.place + rescale_up(height - from.height, to.height - from.height, to.place - from.place)
}
