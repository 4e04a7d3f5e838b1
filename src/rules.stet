// The terms that a panel's claims are written in. None of this is compiled.

import ./board { Board, Change }
import ./pot { Position, PotState, points_at }
import ./setting { Setting }
import ./spin { Spin }

// Nothing differs but the value of the knob's parameter, and the change says exactly how that did.
pub spec fn is_only_change(before: Board, after: Board, knob: Str, change: Change?) -> Bool {
  if after.bank != before.bank or not identical(after.banks, before.banks) { return false }
  reported = change else return identical(after.settings, before.settings)

  before.target(knob) == reported.parameter
    and reported.from != reported.to
    and before.settings.get(reported.parameter) is some(was)
    and was.value() == reported.from
    and after.settings.get(reported.parameter) is some(now)
    and now.value() == reported.to
    and identical(now.parameter, was.parameter)
    and every name: Text {
      name == reported.parameter or identical(after.settings.get(name), before.settings.get(name))
    }
}

// If there's a change, it goes the way that the knob went, and so doesn't wrap.
pub spec fn goes_with(direction: Int, change: Change?) -> Bool {
  reported = change else return true
  if reported.to > reported.from { direction > 0 } else { direction < 0 }
}

// On its way to a position, the pot points at the value or passes it.
pub spec fn reaches(state: PotState, position: Position, setting: Setting) -> Bool {
  from = state.aim(setting) else return false
  to = points_at(state.pot, position, setting)
  from <= setting.level <= to or to <= setting.level <= from
}

pub spec fn is_slow(spin: Spin, at: Duration) -> Bool {
  last = spin.last else return true
  at - last.at >= spin.acceleration.slow
}

// The value that's one step up or down.
pub spec fn next_value(setting: Setting, direction: Int) -> Int {
  parameter = setting.parameter
  next = setting.value() + direction * parameter.step
  if parameter.low <= next <= parameter.high { return next }
  if not parameter.wraps { return setting.value() }
  if direction > 0 { parameter.low } else { parameter.high }
}
