// Proves that a larger click goes at least as far. None of this is compiled.

part of spin

// Where one accelerated click leads on a taper.
spec fn stride_from(curve: Curve, from: Level, is_up: Bool, size: Steps) -> Level {
  require from <= curve.top
  claim result <= curve.top

  place = curve.place_of(from)
  if is_up {
    min(max(from + 1, curve.level_at(min(place + size * grain, curve.end()))), curve.top)
  } else {
    max(min(from - 1, curve.level_at(max(place - size * grain, 0))), 0)
  }
}

// Where several lead, one after another.
spec fn walk(curve: Curve, from: Level, clicks: Int, size: Steps) -> Level {
  require from <= curve.top
  claim result <= curve.top
  decreases clicks.abs()

  if clicks == 0 or from == (if clicks > 0 { curve.top } else { 0 }) { return from }
  walk(curve, stride_from(curve, from, clicks > 0, size), clicks - clicks.sign(), size)
}

// This level is no further than that one, in the direction of the clicks.
pub spec fn is_no_further(clicks: Int, this: Int, that: Int) -> Bool {
  if clicks > 0 { this <= that } else { this >= that }
}

proof fn strides_keep_order(
  curve: Curve,
  a: Level,
  b: Level,
  clicks: Int,
  small: Steps,
  large: Steps,
) {
  require a <= curve.top and b <= curve.top and small <= large and is_no_further(clicks, a, b)
  claim is_no_further(
    clicks,
    stride_from(curve, a, clicks > 0, small),
    stride_from(curve, b, clicks > 0, large),
  )

  from_a = curve.place_of(a)
  from_b = curve.place_of(b)
  never_falls(curve, min(from_a, from_b), max(from_a, from_b))
  if clicks > 0 {
    never_falls(
      curve,
      min(from_a + small * grain, curve.end()),
      min(from_b + large * grain, curve.end()),
    )
  } else {
    never_falls(curve, max(from_b - large * grain, 0), max(from_a - small * grain, 0))
  }
}

proof fn walks_keep_order(
  curve: Curve,
  a: Level,
  b: Level,
  clicks: Int,
  small: Steps,
  large: Steps,
) {
  require a <= curve.top and b <= curve.top and small <= large and is_no_further(clicks, a, b)
  claim is_no_further(clicks, walk(curve, a, clicks, small), walk(curve, b, clicks, large))
  decreases clicks.abs()

  strides_keep_order(curve, a, b, clicks, small, large)
  if clicks.abs() > 1 {
    walks_keep_order(
      curve,
      stride_from(curve, a, clicks > 0, small),
      stride_from(curve, b, clicks > 0, large),
      clicks - clicks.sign(),
      small,
      large,
    )
  }
}

proof fn larger_clicks_go_as_far(setting: Setting, clicks: Clicks, small: Steps, large: Steps) {
  require not setting.parameter.wraps and small <= large
  claim is_no_further(
    clicks,
    fast_level(setting, clicks, small),
    fast_level(setting, clicks, large),
  )

  if setting.curve is some(curve) {
    walks_keep_order(curve, setting.level, setting.level, clicks, small, large)
  }
}

// The size of each of the clicks, if they come at this pace.
spec fn size_at(
  acceleration: Acceleration,
  pace: Duration,
  fastest: Steps,
  is_fine: Bool,
) -> Steps {
  if pace >= acceleration.slow { return 1 }
  size = click_size(acceleration, pace, fastest)
  if is_fine { fine_size(size) } else { size }
}

proof fn faster_is_never_smaller(
  acceleration: Acceleration,
  faster: Duration,
  slower: Duration,
  fastest: Steps,
  is_fine: Bool,
) {
  require faster <= slower
  claim size_at(acceleration, faster, fastest, is_fine)
    >= size_at(acceleration, slower, fastest, is_fine)
}

// The size of each of the clicks, if they arrive at this time.
spec fn Spin.size_for(
  self,
  clicks: Clicks,
  at: Duration,
  setting: Setting,
  is_fine: Bool,
) -> Steps {
  require clicks != 0

  pace = @fast_pace(clicks, at) else return 1
  size_at(@acceleration, pace, setting.fastest_click, is_fine)
}

pub proof fn fine_goes_no_further(spin: Spin, clicks: Clicks, at: Duration, setting: Setting) {
  require not setting.parameter.wraps
  claim if clicks != 0 {
    is_no_further(
      clicks,
      fast_level(setting, clicks, spin.size_for(clicks, at, setting, true)),
      fast_level(setting, clicks, spin.size_for(clicks, at, setting, false)),
    )
  }

  if clicks != 0 {
    larger_clicks_go_as_far(
      setting,
      clicks,
      spin.size_for(clicks, at, setting, true),
      spin.size_for(clicks, at, setting, false),
    )
  }
}

pub proof fn slower_goes_no_further(
  spin: Spin,
  clicks: Clicks,
  sooner: Duration,
  later: Duration,
  setting: Setting,
  is_fine: Bool,
) {
  require not setting.parameter.wraps
    and clicks != 0
    and spin.last is some(last)
    and last.at <= sooner <= later
  claim is_no_further(
    clicks,
    fast_level(setting, clicks, spin.size_for(clicks, later, setting, is_fine)),
    fast_level(setting, clicks, spin.size_for(clicks, sooner, setting, is_fine)),
  )

  if spin.fast_pace(clicks, sooner) is some(faster)
      and spin.fast_pace(clicks, later) is some(slower) {
    faster_is_never_smaller(spin.acceleration, faster, slower, setting.fastest_click, is_fine)
  }

  larger_clicks_go_as_far(
    setting,
    clicks,
    spin.size_for(clicks, later, setting, is_fine),
    spin.size_for(clicks, sooner, setting, is_fine),
  )
}
