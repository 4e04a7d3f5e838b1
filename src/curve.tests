import ./setting { Parameter, Setting }

// Checks a level's own place, and where it gives way to the next, against the formula.
fn expect_logarithmic(parameter: Parameter, curve: Curve, level: Int) {
  true_place = logarithm_of(parameter, F64(level))
  expect (F64(curve.place_of(level)) / F64(curve.end()) - true_place).abs() <= 0.0001
  if level == curve.top { return }

  tie = logarithm_of(parameter, F64(level) + 0.5)
  expect level_near(curve, tie - 0.0001) <= level < level_near(curve, tie + 0.0001)
}

fn logarithm_of(parameter: Parameter, level: F64) -> F64 {
  low = F64(parameter.low)
  (level * F64(parameter.step) / low).log1p() / (F64(parameter.high - parameter.low) / low).log1p()
}

fn level_near(curve: Curve, place: F64) -> Int {
  curve.level_at(i128((place * F64(grain)).to_int_clamped(0, grain)) * curve.top)
}

test "a logarithmic curve strays by no more than 0.0001 of a place, on any range" {
  low = each(1, 2, 20, 999, 1_000_000, max_value - 1000, max_value - 1)
  step = min(each(1, 3, 1000, 1_000_000_000, max_value), max_value - low)
  top = min(each(1, 2, 9, 300, 20_000, max_value), (max_value - low) / step)
  parameter = Parameter { name: "p", low, high: low + top * step, step, taper: :logarithmic }
  curve = Setting(parameter).curve else panic("it has a taper")
  expect curve.level_at(0) == 0 and curve.level_at(curve.end()) == top

  var level = 0
  while level <= top {
    expect_logarithmic(parameter, curve, level)
    level += 1 + level / 200
  }
}
