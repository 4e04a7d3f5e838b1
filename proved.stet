// Laws about several calls. Each is a function that makes the calls, and is only here to be proved.
// The helpers of the laws about pots are in the two parts.

part proofs/noise, proofs/pickup

import ./knobs { Change, Hint, Panel, Position }
import ./src/dial { Dial, DialState }
import ./src/drag { Angle }
import ./src/pointing { pointing_keeps_order, points_at }
import ./src/pot { Pot, end_of }
import ./src/quadrature { Decoder, Detents, signals_at }
import ./src/setting { Setting }
import ./src/spin { Clicks, fine_goes_no_further, slower_goes_no_further }

// How a shaft seems to move between two readings, in quarters of a cycle. Bounce is any amount of
// going back and forth.
pub type Motion = Int where -1 <= it <= 1

// Contact bounce never adds a click, and never loses one. A click is reported only on arrival at a
// new detent, and the shaft is never a whole detent away from the one that was last reported.
pub fn clicks_follow_the_shaft(detents: Detents, start: u8, motions: [Motion]) -> Bool {
  claim result

  var shaft = Int(start), reported = Int(start)
  var decoder = Decoder(detents, signals_at(shaft))
  for motion in motions {
    invariant decoder.detents == detents and decoder.travel == shaft - reported
    invariant decoder.phase == shaft.floor_mod(4) and decoder.rest == start % 4

    shaft += motion
    click = decoder.read(signals_at(shaft))
    reported += click * detents.quarters
    if click != 0 and shaft != reported { return false }
    if (shaft - reported).abs() >= detents.quarters { return false }
  }

  true
}

// What can happen around a pot that nobody touches. In the next three laws, its noise stays in a
// band from `low` to `high`, which is no wider than its jitter. Any other reading is skipped.
pub type Event = reading(Position) | preset(Text, Int) | bank(Text)

// After a new bank, a pot that nobody touches leaves every value alone, wherever it is.
pub fn pot_rests_after_a_new_bank(
  take panel: Panel,
  knob: Str,
  bank: Str,
  low: Position,
  high: Position,
  events: [Event],
) -> Bool {
  proved require is_marker_in_band(panel, knob, low, high) and bank != panel.bank()
  claim if succeeds { result }

  panel.select_bank(bank)
  ignores_all_noise(edit panel, knob, low, high, events)
}

// The same holds after a preset that changes the pot's value, whatever the pot did just before.
pub fn pot_rests_after_a_preset(
  take panel: Panel,
  knob: Str,
  value: Int,
  before: Position,
  after: Position,
  low: Position,
  high: Position,
  events: [Event],
) -> Bool {
  proved require is_marker_in_band(panel, knob, low, high)
    and low <= before <= high
    and low <= after <= high
  claim if succeeds { result }

  panel.move_pot(knob, before)
  shown = panel.show(knob) else return true
  if shown.value == value { return true }
  panel.set(shown.parameter, value)
  prove is_marker_in_band(panel, knob, low, high)
  if panel.move_pot(knob, after) is not none { return false }
  ignores_all_noise(edit panel, knob, low, high, events)
}

// However a pot was moved before its last reading, it leaves every value alone after a new bank,
// for as long as nobody touches it and it's out of step. This doesn't trust the pot's marker.
pub fn pot_rests_after_any_turn(
  take panel: Panel,
  knob: Str,
  last: Position,
  bank: Str,
  low: Position,
  high: Position,
  events: [Event],
) -> Bool {
  proved require panel.pot(knob) is some(state) and low <= last <= high <= low + state.pot.jitter
  proved require bank != panel.bank()
  claim if succeeds { result }

  panel.move_pot(knob, last)
  panel.select_bank(bank)
  ignores_noise_until_in_step(edit panel, knob, low, high, events)
}

// A turn of a pickup pot toward its value, which begins when it reads `start`.
pub data Turn { knob: Text, pot: Pot, setting: Setting, is_clockwise: Bool, start: Position }

// A pickup pot reads short of its value, and its hint points toward it. Whatever it read before or
// reads next, it picks the value up by the time that's due. Until then, or until it runs out of
// travel, the hint never points back.
pub fn a_pot_picks_up_what_it_turns_through(
  take panel: Panel,
  turn: Turn,
  readings: [Position],
) -> Bool {
  proved require turn.is_on(panel) and turn.starts_short()
  claim if succeeds { result }

  if not is_asked_for(edit panel, turn) { return true }
  for position in readings {
    // No reading that leaves the value alone can lose the pickup.
    invariant is_bound_to_pick_up(panel, turn)

    change = keep_turning(edit panel, turn, position)
    hint = shown_hint(panel, turn)
    if change is not none { return hint == :in_step }
    if turn.is_due(position) { return false }
    if position == end_of(turn.pot, turn.is_clockwise) { return true }
    if hint != turn.hint() and hint != :in_step { return false }
  }

  true
}

// On any taper and with any notches, a later position never gives a lower value, and the two ends
// give exactly the low and the high value.
pub fn values_rise_from_end_to_end(
  pot: Pot,
  setting: Setting,
  earlier: Position,
  later: Position,
) -> Bool {
  proved require earlier <= later <= pot.max_position
  claim result

  proof pointing_keeps_order(pot, earlier, later, setting)
  value_at(pot, setting, earlier) <= value_at(pot, setting, later)
    and value_at(pot, setting, 0) == setting.parameter.low
    and value_at(pot, setting, pot.max_position) == setting.parameter.high
}

fn value_at(pot: Pot, take setting: Setting, position: Position) -> Int {
  proved require position <= pot.max_position

  setting.move_to(points_at(pot, position, setting))
  setting.value()
}

// On any taper and in either mode, starting a drag changes nothing, and a move out and back
// restores a bounded value unless it got to an end.
pub fn a_dial_comes_back(
  dial: Dial,
  take setting: Setting,
  start: Angle,
  out: Angle,
  is_fine: Bool,
) -> Bool {
  proved require not setting.parameter.wraps
  claim result

  level = setting.level
  var state = DialState(dial)
  if state.move(start, setting, is_fine) != level { return false }
  spec at_start = state
  setting.move_to(state.move(out, setting, is_fine))
  if setting.level == 0 or setting.level == setting.top { return true }

  prove state.drag.swing_to(start) == -at_start.drag.swing_to(out)
  back = state.move(start, setting, is_fine)
  prove state.offset == at_start.offset
  back == level
}

// How far some clicks take an encoder's value, in the direction of the turn.
fn reach(take panel: Panel, knob: Str, clicks: Clicks, at: Duration, is_fine: Bool) -> Int {
  panel.set_fine_mode(is_fine)
  change = panel.turn(knob, clicks, at) else return 0
  if clicks > 0 { change.to - change.from } else { change.from - change.to }
}

// On any taper and with any notches, clicks never take a bounded value further in fine mode.
pub fn fine_clicks_go_no_further(panel: Panel, knob: Str, clicks: Clicks, at: Duration) -> Bool {
  proved require panel.encoder_spin(knob) is not none
  proved require panel.setting_of(knob) is some(setting) and not setting.parameter.wraps
  claim succeeds and result

  proof if panel.encoder_spin(knob) is some(spin) and panel.setting_of(knob) is some(setting) {
    fine_goes_no_further(spin, clicks, at, setting)
  }

  reach(panel, knob, clicks, at, is_fine: true) <= reach(panel, knob, clicks, at, is_fine: false)
}

// In either mode, a click that comes sooner after the last takes a bounded value at least as far,
// unless it starts on a notch, which may hold it.
pub fn a_faster_click_goes_as_far(
  panel: Panel,
  knob: Str,
  click: Clicks,
  sooner: Duration,
  later: Duration,
  is_fine: Bool,
) -> Bool {
  proved require click is -1 | 1
  proved require panel.encoder_spin(knob)?.last is some(last) and last.at <= sooner <= later
  proved require panel.setting_of(knob) is some(setting)
    and not setting.parameter.wraps
    and not setting.notches.has(setting.level)
  claim succeeds and result

  proof if panel.encoder_spin(knob) is some(spin) and panel.setting_of(knob) is some(setting) {
    slower_goes_no_further(spin, click, sooner, later, setting, is_fine)
  }

  reach(panel, knob, click, later, is_fine) <= reach(panel, knob, click, sooner, is_fine)
}

// On any taper, a fine move of a dial ends where a plain one that's a tenth as long would.
pub fn a_fine_move_is_a_tenth(state: DialState, setting: Setting, near: Angle, far: Angle) -> Bool {
  proved require state.drag.swing_to(far) == 10 * state.drag.swing_to(near)
  claim result

  var fine = state, plain = state
  fine.move(far, setting, is_fine: true) == plain.move(near, setting, is_fine: false)
    and fine.offset == plain.offset
}
