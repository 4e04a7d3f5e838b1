// Laws about several calls. Each is a function that makes the calls, and is only here to be proved.

import ./knobs { Change, Hint, Panel, Position }
import ./src/dial { Dial, DialState }
import ./src/drag { Angle }
import ./src/pointing { pointing_keeps_order, points_at }
import ./src/pot { Pot, end_of }
import ./src/quadrature { Decoder, Detents, signals_at }
import ./src/setting { Setting }
import ./src/spin { Clicks, fine_goes_no_further, slower_goes_no_further }

// How a shaft seems to move between two readings, in quarters of a cycle. Bounce is any amount of
// going back and forth.
pub type Motion = Int where -1 <= it <= 1

// Contact bounce never adds a click, and never loses one. A click is reported only on arrival at a
// new detent, and the shaft is never a whole detent away from the one that was last reported.
pub fn clicks_follow_the_shaft(detents: Detents, start: u8, motions: [Motion]) -> Bool {
  claim result

  var shaft = Int(start), reported = Int(start)
  var decoder = Decoder(detents, signals_at(shaft))
  for motion in motions {
    invariant decoder.detents == detents and decoder.travel == shaft - reported
    invariant decoder.phase == shaft.floor_mod(4) and decoder.rest == start % 4

    shaft += motion
    click = decoder.read(signals_at(shaft))
    reported += click * detents.quarters
    if click != 0 and shaft != reported { return false }
    if (shaft - reported).abs() >= detents.quarters { return false }
  }

  true
}

// What can happen around a pot that nobody touches. A reading that's outside its jitter is skipped.
pub type Event = reading(Position) | preset(Text, Int) | bank(Text)

// The pot was last seen among the positions from `low` to `high`, which are within its jitter.
spec fn rests_among(panel: Panel, knob: Str, low: Int, high: Int) -> Bool {
  panel.pot(knob) is some(state)
    and state.marker is some(position)
    and low <= position <= high <= low + state.pot.jitter
}

// The pot is at rest, and hasn't read short of its value from outside these positions.
spec fn is_still(panel: Panel, knob: Str, low: Int, high: Int) -> Bool {
  state = panel.pot(knob) else return false
  approach = state.approach else return state.heading is none
  if approach.is_clockwise { low <= approach.from } else { approach.from <= high }
}

// After a new bank, a pot that nobody touches leaves every value alone, wherever it is.
pub fn pot_rests_after_a_new_bank(
  take panel: Panel,
  knob: Str,
  bank: Str,
  low: Position,
  high: Position,
  events: [Event],
) -> Bool {
  proved require rests_among(panel, knob, low, high) and bank != panel.bank()
  claim if succeeds { result }

  panel.select_bank(bank)
  stays_at_rest(edit panel, knob, low, high, events)
}

fn stays_at_rest(edit panel: Panel, knob: Str, low: Int, high: Int, events: [Event]) -> Bool {
  proved require rests_among(panel, knob, low, high) and is_still(panel, knob, low, high)
  claim if succeeds { result }

  for event in events {
    invariant rests_among(panel, knob, low, high) and is_still(panel, knob, low, high)

    match event {
      :reading(position) => if low <= position <= high {
        if panel.move_pot(knob, position) is not none { return false }
      }
      :preset(parameter, value) => panel.set(parameter, value)
      :bank(bank) => panel.select_bank(bank)
    }
  }

  true
}

// The same holds after a preset that changes the pot's value, whatever the pot did just before.
pub fn pot_rests_after_a_preset(
  take panel: Panel,
  knob: Str,
  value: Int,
  before: Position,
  after: Position,
  low: Position,
  high: Position,
  events: [Event],
) -> Bool {
  proved require rests_among(panel, knob, low, high)
    and low <= before <= high
    and low <= after <= high
  claim if succeeds { result }

  panel.move_pot(knob, before)
  shown = panel.show(knob) else return true
  if shown.value == value { return true }
  panel.set(shown.parameter, value)
  prove rests_among(panel, knob, low, high)
  if panel.move_pot(knob, after) is not none { return false }
  stays_at_rest(edit panel, knob, low, high, events)
}

// The pot is at rest, and either its marker or the place where it was left is among its readings.
spec fn was_left_among(panel: Panel, knob: Str, low: Int, high: Int) -> Bool {
  panel.pot(knob) is some(state)
    and is_still(panel, knob, low, high)
    and high <= low + state.pot.jitter
    and state.reading is some(reading)
    and low <= reading <= high
    and state.marker is some(marker)
    and (low <= marker <= high or state.left_at is some(rest) and low <= rest <= high)
}

// However a pot was moved before its last reading, it leaves every value alone after a new bank,
// for as long as nobody touches it and it's out of step. This doesn't trust the pot's marker.
pub fn pot_rests_after_any_turn(
  take panel: Panel,
  knob: Str,
  last: Position,
  bank: Str,
  low: Position,
  high: Position,
  events: [Event],
) -> Bool {
  proved require panel.pot(knob) is some(state) and low <= last <= high <= low + state.pot.jitter
  proved require bank != panel.bank()
  claim if succeeds { result }

  panel.move_pot(knob, last)
  panel.select_bank(bank)
  stays_as_left(edit panel, knob, low, high, events)
}

fn stays_as_left(edit panel: Panel, knob: Str, low: Int, high: Int, events: [Event]) -> Bool {
  proved require was_left_among(panel, knob, low, high)
  claim if succeeds { result }

  for event in events {
    invariant was_left_among(panel, knob, low, high)

    match event {
      :reading(position) => if low <= position <= high {
        if panel.show(knob)?.hint == :in_step { return true }
        if not ignores(edit panel, knob, low, high, position) { return false }
      }
      :preset(parameter, value) => panel.set(parameter, value)
      :bank(bank) => panel.select_bank(bank)
    }
  }

  true
}

fn ignores(edit panel: Panel, knob: Str, low: Int, high: Int, position: Int) -> Bool {
  proved require was_left_among(panel, knob, low, high) and low <= position <= high
  proved require not panel.is_in_step(knob)
  claim if succeeds { result and was_left_among(panel, knob, low, high) }

  panel.move_pot(knob, position) is none
}

// A turn of a pickup pot toward its value, from a first reading.
pub data Turn { knob: Text, pot: Pot, setting: Setting, is_clockwise: Bool, start: Position }

spec fn Turn.is_on(self, panel: Panel) -> Bool {
  panel.pot(@knob)?.pot == @pot
    and @pot.takeover is :pickup
    and panel.setting_of(@knob) is some(current)
    and identical(current, @setting)
}

fn Turn.hint(self) -> Hint {
  if @is_clockwise { :turn_clockwise } else { :turn_counterclockwise }
}

// Going this way, the pot has such a position, and has passed the value when it gets there.
fn Turn.is_past(self, position: Int, is_clockwise: Bool) -> Bool {
  if not 0 <= position <= @pot.max_position { return false }
  aim = points_at(@pot, position, @setting)
  if is_clockwise { aim > @setting.level } else { aim < @setting.level }
}

fn Turn.starts_short(self) -> Bool { @is_past(@start, not @is_clockwise) }

// The position is more than the jitter beyond the last one that hasn't passed the value.
fn Turn.is_well_past(self, position: Position) -> Bool {
  @is_past(
    if @is_clockwise { position - @pot.jitter } else { position + @pot.jitter },
    @is_clockwise,
  )
}

// A value that's too close to the end for that is due there, unless the whole turn is tiny.
fn Turn.is_due(self, position: Position) -> Bool {
  @is_well_past(position)
    or position == end_of(@pot, @is_clockwise)
      and @is_past(position, @is_clockwise)
      and (position - @start).abs() > 2 * @pot.jitter
}

// A pickup pot reads short of its value, and its hint points toward it. Whatever it read before or
// reads next, it picks the value up by the time that's due. Until then, or until it runs out of
// travel, the hint never points back.
pub fn a_pot_picks_up_what_it_turns_through(
  take panel: Panel,
  turn: Turn,
  readings: [Position],
) -> Bool {
  proved require turn.is_on(panel) and turn.starts_short()
  claim if succeeds { result }

  if not is_asked_for(edit panel, turn) { return true }
  for position in readings {
    // No reading that leaves the value alone can lose the pickup.
    invariant is_bound_to_pick_up(panel, turn)

    change = keep_turning(edit panel, turn, position)
    hint = panel.show(turn.knob)?.hint
    if change is not none { return hint == :in_step }
    if turn.is_due(position) { return false }
    if position == end_of(turn.pot, turn.is_clockwise) { return true }
    if hint != turn.hint() and hint != :in_step { return false }
  }

  true
}

// Either the pot remembers the turn that it was asked for, or its marker can't get past the value
// without picking it up.
spec fn is_bound_to_pick_up(panel: Panel, turn: Turn) -> Bool {
  if not turn.is_on(panel) or not turn.starts_short() { return false }
  state = panel.pot(turn.knob) else return false
  marker = state.marker else return false
  if state.approach is some(approach) {
    return approach.is_clockwise == turn.is_clockwise
      and approach.level == turn.setting.level
      and turn.progress(turn.start, approach.from) <= 0
      and not turn.is_well_past(marker)
  }

  if turn.is_past(marker, turn.is_clockwise) { return false }
  if state.heading is some(heading) and heading.level != turn.setting.level { return false }
  if turn.progress(marker, end_of(turn.pot, turn.is_clockwise)) > turn.pot.jitter {
    return turn.progress(marker, state.left_at else marker) <= 0
  }

  state.heading?.is_clockwise == turn.is_clockwise
    or turn.progress(turn.start, marker) <= turn.pot.jitter
}

spec fn Turn.progress(self, from: Int, to: Int) -> Int {
  if @is_clockwise { to - from } else { from - to }
}

fn is_asked_for(edit panel: Panel, turn: Turn) -> Bool {
  proved require turn.is_on(panel) and turn.starts_short()
  claim if succeeds and result { is_bound_to_pick_up(panel, turn) }

  proof all_pointing_keeps_order(turn.pot, turn.setting)
  change = panel.move_pot(turn.knob, turn.start)
  prove if change is not none { panel.is_in_step(turn.knob) }
  panel.show(turn.knob)?.hint == turn.hint()
}

fn keep_turning(edit panel: Panel, turn: Turn, position: Position) -> Change? {
  proved require is_bound_to_pick_up(panel, turn)
  claim if succeeds and result is not none { panel.is_in_step(turn.knob) }

  claim if succeeds and result is none { not turn.is_due(position) }
  claim if succeeds and result is none and position != end_of(turn.pot, turn.is_clockwise) {
    is_bound_to_pick_up(panel, turn)
  }

  proof all_pointing_keeps_order(turn.pot, turn.setting)
  panel.move_pot(turn.knob, position)
}

proof fn all_pointing_keeps_order(pot: Pot, setting: Setting) {
  claim every a: Position {
    every b: Position {
      if a <= b <= pot.max_position { points_at(pot, a, setting) <= points_at(pot, b, setting) }
    }
  } by {
    pointing_keeps_order(pot, a, b, setting)
  }
}

// On any taper and with any notches, a later position never gives a lower value, and the two ends
// give exactly the low and the high value.
pub fn values_rise_from_end_to_end(
  pot: Pot,
  setting: Setting,
  earlier: Position,
  later: Position,
) -> Bool {
  proved require earlier <= later <= pot.max_position
  claim result

  proof pointing_keeps_order(pot, earlier, later, setting)
  value_at(pot, setting, earlier) <= value_at(pot, setting, later)
    and value_at(pot, setting, 0) == setting.parameter.low
    and value_at(pot, setting, pot.max_position) == setting.parameter.high
}

fn value_at(pot: Pot, take setting: Setting, position: Position) -> Int {
  proved require position <= pot.max_position

  setting.move_to(points_at(pot, position, setting))
  setting.value()
}

// On any taper and in either mode, starting a drag changes nothing, and a move out and back
// restores a bounded value unless it got to an end.
pub fn a_dial_comes_back(
  dial: Dial,
  take setting: Setting,
  start: Angle,
  out: Angle,
  is_fine: Bool,
) -> Bool {
  proved require not setting.parameter.wraps
  claim result

  level = setting.level
  var state = DialState(dial)
  if state.move(start, setting, is_fine) != level { return false }
  spec at_start = state
  setting.move_to(state.move(out, setting, is_fine))
  if setting.level == 0 or setting.level == setting.top { return true }

  prove state.drag.swing_to(start) == -at_start.drag.swing_to(out)
  back = state.move(start, setting, is_fine)
  prove state.offset == at_start.offset
  back == level
}

// How far some clicks take an encoder's value, in the direction of the turn.
fn reach(take panel: Panel, knob: Str, clicks: Clicks, at: Duration, is_fine: Bool) -> Int {
  panel.set_fine_mode(is_fine)
  change = panel.turn(knob, clicks, at) else return 0
  if clicks > 0 { change.to - change.from } else { change.from - change.to }
}

// On any taper and with any notches, clicks never take a bounded value further in fine mode.
pub fn fine_clicks_go_no_further(panel: Panel, knob: Str, clicks: Clicks, at: Duration) -> Bool {
  proved require panel.encoder_spin(knob) is not none
  proved require panel.setting_of(knob) is some(setting) and not setting.parameter.wraps
  claim succeeds and result

  proof if panel.encoder_spin(knob) is some(spin) and panel.setting_of(knob) is some(setting) {
    fine_goes_no_further(spin, clicks, at, setting)
  }

  reach(panel, knob, clicks, at, is_fine: true) <= reach(panel, knob, clicks, at, is_fine: false)
}

// In either mode, a click that comes sooner after the last takes a bounded value at least as far,
// unless it starts on a notch, which may hold it.
pub fn a_faster_click_goes_as_far(
  panel: Panel,
  knob: Str,
  click: Clicks,
  sooner: Duration,
  later: Duration,
  is_fine: Bool,
) -> Bool {
  proved require click is -1 | 1
  proved require panel.encoder_spin(knob)?.last is some(last) and last.at <= sooner <= later
  proved require panel.setting_of(knob) is some(setting)
    and not setting.parameter.wraps
    and not setting.notches.has(setting.level)
  claim succeeds and result

  proof if panel.encoder_spin(knob) is some(spin) and panel.setting_of(knob) is some(setting) {
    slower_goes_no_further(spin, click, sooner, later, setting, is_fine)
  }

  reach(panel, knob, click, later, is_fine) <= reach(panel, knob, click, sooner, is_fine)
}

// On any taper, a fine move of a dial ends where a plain one that's a tenth as long would.
pub fn a_fine_move_is_a_tenth(state: DialState, setting: Setting, near: Angle, far: Angle) -> Bool {
  proved require state.drag.swing_to(far) == 10 * state.drag.swing_to(near)
  claim result

  var fine = state, plain = state
  fine.move(far, setting, is_fine: true) == plain.move(near, setting, is_fine: false)
    and fine.offset == plain.offset
}
