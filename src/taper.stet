// Checks a parameter's taper, and makes its curve.

import ./curve { Curve, grain }
import ./problem { Problem }
import ./setting { Parameter, Steps }

// What value lies at each place along a knob, from 0 to 1.
pub type Taper =
  | linear
  // low × (high ÷ low)^place, as for a frequency. The low end has to be above zero.
  | logarithmic
  // Pairs of a place, in thousandths, and a value, as on a mixing desk's fader. Straight lines join
  // the low end, the points and the high end.
  | points(List<(Int, Int)>)

// A linear parameter has no curve. `top` is the level of the high end.
pub fn curve_of(parameter: Parameter, top: Steps) -> Curve? fails Problem {
  claim if succeeds { (result is none) == (parameter.taper is :linear) }
  claim if succeeds and result is some(curve) { curve.top == top and not parameter.wraps }

  match parameter.taper {
    :linear => none
    _ if parameter.wraps => fail :taper_wraps(parameter.name)
    :logarithmic => logarithmic(parameter, top)
    :points(points) => through_points(parameter, top, points)
  }
}

fn through_points(parameter: Parameter, top: Steps, points: [(Int, Int)]) -> Curve fails Problem {
  if points.is_empty() { fail :bad_points(parameter.name) }
  var curve = Curve(top)
  for (thousandths, value) in points {
    if not 1 <= thousandths <= 999 { fail :bad_points(parameter.name) }
    rises = curve.bend(thousandths * (grain / 1000), 2 * parameter.level_of(value))
    if not rises { fail :bad_points(parameter.name) }
  }

  curve
}

// A line that covers d of the travel strays by d² × ln(high ÷ low) ÷ 8 of a place. Moving its ends
// to half steps can double d, which makes that 0.00006 on the widest range. 0.0001 is allowed.
const logarithmic_lines = 500

// Floats only propose the knots, so their rounding can't put values out of order. expm1 and log1p
// stay accurate on a narrow range that's far from zero.
fn logarithmic(parameter: Parameter, top: Steps) -> Curve fails Problem {
  if parameter.low <= 0 { fail :bad_logarithm(parameter.name) }
  half_step = F64(parameter.step) / 2.0 / F64(parameter.low)
  log_ratio = (F64(2 * top) * half_step).log1p()

  var curve = Curve(top)
  for line in 1..logarithmic_lines {
    rise = (log_ratio * F64(line) / F64(logarithmic_lines)).expm1()
    height = (rise / half_step).round().to_int_clamped(0, 2 * top)
    place = (F64(height) * half_step).log1p() / log_ratio

    // Where steps are far apart, the same knot comes up several times, and only the first is kept.
    _ = curve.bend((place * F64(grain)).round().to_int_clamped(0, grain), height)
  }

  curve
}
