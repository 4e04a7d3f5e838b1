// The terms that a panel's claims are written in, apart from those in pot_rules.stet. None of this
// is compiled.

import ./board { Board, Change }
import ./control { Control }
import ./setting { Setting }
import ./spin { Spin }

// Nothing differs but the value of the knob's parameter, and the change says exactly how that did.
pub spec fn is_only_change(before: Board, after: Board, knob: Str, change: Change?) -> Bool {
  reported = change else return identical(after, before)

  before.banks[before.bank].get(knob) == reported.parameter
    and reported.from != reported.to
    and before.settings.get(reported.parameter)?.value() == reported.from
    and after.settings.get(reported.parameter)?.value() == reported.to
    and is_only_setting(before, after, reported.parameter)
}

// Nothing differs but the value of this parameter.
pub spec fn is_only_setting(before: Board, after: Board, parameter: Str) -> Bool {
  after.bank == before.bank
    and identical(after.banks, before.banks)
    and before.settings.get(parameter) is some(was)
    and after.settings.get(parameter) is some(now)
    and now.differs_only_in_level(was)
    and every name: Text {
      name == parameter or identical(after.settings.get(name), before.settings.get(name))
    }
}

// No knob differs but this one.
pub spec fn is_only_knob(before: Map<Text, Control>, after: Map<Text, Control>, knob: Str) -> Bool {
  every name: Text { name == knob or after.get(name) == before.get(name) }
}

// Nothing is left of a turn or a drag, but a pot or an encoder's shaft is still where it was.
pub spec fn forgets_turn(before: Control, after: Control) -> Bool {
  match after {
    :pot(now) => now.heading is none
      and now.approach is none
      and before is :pot(was)
      and now.marker == was.marker
      and now.reading == was.reading
      and now.left_at == was.reading
    :encoder(now) =>
      now.spin.last is none and before is :encoder(was) and now.decoder == was.decoder
    :wheel(now) => now.drag.angle is none and now.carry == 0 and now.spin.last is none
    :dial(now) => now.drag.angle is none and now.offset is none
  }
}

// If there's a change, it goes the way that the knob went, and so doesn't wrap.
pub spec fn goes_with(direction: Int, change: Change?) -> Bool {
  reported = change else return true
  if reported.to > reported.from { direction > 0 } else { direction < 0 }
}

// A click is slow if it's the first, comes long after the last or before it, or goes the other way.
pub spec fn is_slow(spin: Spin, click: Int, at: Duration) -> Bool {
  last = spin.last else return true
  at - last.at >= spin.acceleration.slow or at < last.at or last.is_clockwise != (click > 0)
}

// With no click the value stays, and with one slow click it moves by exactly one step.
pub spec fn steps_exactly(spin: Spin, clicks: Int, at: Duration, from: Setting, to: Int?) -> Bool {
  if clicks == 0 { return to == from.value() }
  if clicks is -1 | 1 and is_slow(spin, clicks, at) { to == next_value(from, clicks) }
}

// Whether the next click is slow is judged from the last one, and not from an input without any.
pub spec fn remembers(before: Spin, after: Spin, clicks: Int, at: Duration) -> Bool {
  if clicks == 0 { return after == before }
  after.last is some(last) and last.at == at and last.is_clockwise == (clicks > 0)
}

// The value that's one step up or down.
pub spec fn next_value(setting: Setting, direction: Int) -> Int {
  parameter = setting.parameter
  next = setting.value() + direction * parameter.step
  if parameter.low <= next <= parameter.high { return next }
  if not parameter.wraps { return setting.value() }
  if direction > 0 { parameter.low } else { parameter.high }
}
