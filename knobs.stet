// Turns circular drags, noisy encoder clicks and physical knob positions into parameter changes.

pub module

must only panic explicitly

import ./src/board { Board, declare }
import ./src/control { Control }
import ./src/dial
import ./src/drag { angle_of }
import ./src/encoder
import ./src/indicator { indicator_for }
import ./src/pot
import ./src/pot_rules { PotMove }
import ./src/problem
import ./src/quadrature
import ./src/rules
import ./src/setting
import ./src/spin { Clicks }
import ./src/takeover
import ./src/taper
import ./src/wheel

pub type Problem = problem.Problem
pub type Parameter = setting.Parameter
pub type Value = setting.Value
pub type Steps = setting.Steps
pub type Width = setting.Width
pub type Ring = setting.Ring
pub type Taper = taper.Taper
pub type Indicator = indicator.Indicator
pub type Hint = indicator.Hint
pub type Bank = board.Bank
pub type Change = board.Change
pub type Knob = control.Knob
pub type Kind = control.Kind
pub type Pot = pot.Pot
pub type Position = pot.Position
pub type Takeover = takeover.Takeover
pub type Encoder = encoder.Encoder
pub type Detents = quadrature.Detents
pub type Signals = quadrature.Signals
pub type Acceleration = spin.Acceleration
pub type Wheel = wheel.Wheel
pub type Dial = dial.Dial
pub type Sweep = dial.Sweep
pub type Leap = drag.Leap

pub const no_acceleration: spin.Acceleration = spin.no_acceleration

pub type Panel { board: Board, controls: Map<Text, Control>, is_fine: Bool = false }
  // A knob keeps the options that it was declared with.
  claim every method {
    every name: Text {
      @controls.get(name)?.kind() == (old @controls).get(name)?.kind()
    }
  }

  // Only the caller switches fine mode, so it outlasts a new bank or a release.
  claim every method except [set_fine_mode] { @is_fine == old @is_fine }

// This lets the laws in proved.stet say where a pot is.
internal spec fn Panel.pot(self, knob: Str) -> pot.PotState? {
  :pot(state) = try @controls.get(knob) else return none
  state
}

// These let them say how an encoder was last turned, and what a knob controls.
internal spec fn Panel.encoder_spin(self, knob: Str) -> spin.Spin? {
  :encoder(state) = try @controls.get(knob) else return none
  state.spin
}

internal spec fn Panel.setting_of(self, knob: Str) -> setting.Setting? { @board.setting_of(knob) }

// The knob is a pot that points at its parameter's value.
internal spec fn Panel.is_in_step(self, knob: Str) -> Bool {
  @pot(knob) is some(state)
    and @board.setting_of(knob) is some(current)
    and state.aim(current) == current.level
}

// A call of `move_pot` that took the panel from one state to the other.
spec fn pot_move(
  before: Panel,
  after: Panel,
  knob: Str,
  position: Position,
  change: Change?,
) -> PotMove {
  require before.pot(knob) is not none and after.pot(knob) is not none

  PotMove {
    was: before.pot(knob) else never,
    now: after.pot(knob) else never,
    before: before.setting_of(knob),
    after: after.setting_of(knob),
    position,
    change,
  }
}

// The first bank starts out selected, and fine mode starts off.
pub fn Panel.new(parameters: [Parameter], knobs: [Knob], banks: [Bank]) -> Panel fails Problem {
  claim if succeeds {
    every knob in knobs {
      result.controls.get(knob.name) is some(control)
        and control.kind() == knob.kind
        and control.is_untouched()
    }
  }

  claim if succeeds {
    result.board.starts_as(parameters, banks) and not result.is_in_fine_mode()
  }

  var controls = Map<Text, Control>()
  for knob in knobs { declare(edit controls, knob.name, Control(knob.kind)) }
  Panel { board: Board(parameters, controls.keys(), banks), controls }
}

pub fn Panel.value(self, parameter: Str) -> Int fails Problem {
  claim succeeds == @board.settings.has(parameter)
  claim if succeeds { @board.settings[parameter].parameter.allows(result) }
  claim if succeeds { result == @board.settings[parameter].value() }

  current = @board.settings.get(parameter) else fail :unknown_parameter(parameter)
  current.value()
}

// Sets a value from somewhere other than a knob, such as a preset. A late echo of the panel's own
// change counts as one too, and makes a pickup pot let go, so leave echoes out.
pub fn Panel.set(edit self, parameter: Str, value: Int) fails Problem {
  claim succeeds
    == (old @board.settings.get(parameter) is some(was) and was.parameter.allows(value))
  claim if succeeds {
    @board.settings[parameter].value() == value
      and rules.is_only_setting(old @board, @board, parameter)
      and identical(@controls, old @controls)
  } else {
    identical(self, old self)
  }

  @board.set(parameter, value)
}

pub fn Panel.bank(self) -> Str { @board.bank }

pub fn Panel.select_bank(edit self, bank: Str) fails Problem {
  // Switching banks never changes a value, or what any bank assigns.
  claim identical(@board.settings, old @board.settings)
  claim identical(@board.banks, old @board.banks)
  claim succeeds == @board.banks.has(bank)
  claim if succeeds { @bank() == bank }

  // A turn that was meant for one bank doesn't carry over to the next.
  claim if fails or bank == old @board.bank {
    identical(self, old self)
  } else {
    every name, was in old @controls {
      @controls.get(name) is some(now) and rules.forgets_turn(was, now)
    }
  }

  if bank == @board.bank { return }
  @board.select(bank)
  for _, edit control in @controls { control.forget_turn() }
}

pub fn Panel.is_in_fine_mode(self) -> Bool { @is_fine }

// In fine mode a dial moves a tenth as far, and a click has a tenth of its size but at least one
// step. You can switch in the middle of a drag or a turn.
pub fn Panel.set_fine_mode(edit self, is_on: Bool) {
  claim @is_in_fine_mode() == is_on

  // No value changes, and every drag and turn goes on from where it has got to.
  claim identical(@board, old @board) and identical(@controls, old @controls)

  @is_fine = is_on
}

// What to show for a knob that has a ring of so many lights, or none if the current bank gives it
// no parameter.
pub fn Panel.show(self, knob: Str, lights: Size = 0) -> Indicator? fails Problem {
  claim if succeeds {
    result?.parameter == @board.target(knob) and result?.value == @board.setting_of(knob)?.value()
  }

  // A pot is shown as in step exactly when it points at the value.
  claim if succeeds and @pot(knob) is not none { (result?.hint == :in_step) == @is_in_step(knob) }

  control = @controls.get(knob) else fail :unknown_knob(knob)
  current = try @board.setting_of(knob)
  :pot(state) = control else return indicator_for(current, current.level, :in_step, lights)
  aim = state.aim(current)
  indicator_for(current, aim, state.hint(current, aim), lights)
}

// Takes a pot's absolute position. The first reading only says where the pot is.
pub fn Panel.move_pot(edit self, knob: Str, position: Int) -> ignorable Change? fails Problem {
  claim if succeeds {
    rules.is_only_change(old @board, @board, knob, result)
      and rules.is_only_knob(old @controls, @controls, knob)
  } else {
    identical(self, old self)
  }

  claim succeeds
    == (old @controls.get(knob) is some(:pot(was)) and 0 <= position <= was.pot.max_position)

  // In pickup mode, a knob does nothing until it reaches or crosses the value.
  claim if succeeds {
    pot_move(old self, self, knob, position, result).waits_for_pickup()
  }

  // In any mode, a turn that reaches or crosses the value, and can't be noise, takes it to where
  // the pot points. A tapered value that's gliding may move on ahead, but it's never left behind.
  claim if succeeds {
    pot_move(old self, self, knob, position, result).takes_over()
  }

  // Unless it's told to jump, a value never moves against the hand that turns it.
  claim if succeeds {
    pot_move(old self, self, knob, position, result).goes_with_the_hand()
  }

  // A first reading changes nothing, and nor does a reading of a pot at rest that could be noise.
  claim if succeeds {
    pot_move(old self, self, knob, position, result).ignores_a_first_reading()
  }

  claim if succeeds {
    pot_move(old self, self, knob, position, result).ignores_noise_at_rest()
  }

  // This one only keeps track of state, so that the rules above hold from one call to the next.
  claim if succeeds {
    pot_move(old self, self, knob, position, result).keeps_track()
  }

  edit control = @controls.get(knob) else fail :unknown_knob(knob)
  :pot(state) = edit control else fail :wrong_kind(knob)
  if not 0 <= position <= state.pot.max_position { fail :bad_position(knob, position) }
  level = try state.move(position, @board.setting_of(knob))
  @board.apply(knob, level)
}

// Takes an encoder's two signals, whenever either changes or as often as you poll them. `at` is the
// time at which they were read, since any fixed start.
pub fn Panel.feed(edit self, knob: Str, signals: Signals, at: Duration) -> ignorable Change?
    fails Problem {
  claim if succeeds {
    rules.is_only_change(old @board, @board, knob, result)
      and rules.is_only_knob(old @controls, @controls, knob)
  } else {
    identical(self, old self)
  }

  claim succeeds == (old @controls.get(knob) is some(:encoder(_)))

  // The decoder sees every reading, in any bank. proved.stet says which of them are clicks.
  claim if old @controls.get(knob) is some(:encoder(was)) {
    @controls.get(knob) is some(:encoder(now)) and now.decoder == was.decoder.after(signals)
  }

  // One slow click is exactly one step, and a bounce is none.
  claim if old @controls.get(knob) is some(:encoder(was))
      and (old @board).setting_of(knob) is some(current) {
    click = was.decoder.click_on(signals)
    rules.steps_exactly(was.spin, click, at, current, @board.setting_of(knob)?.value())
      and @controls.get(knob) is some(:encoder(now))
      and rules.remembers(was.spin, now.spin, click, at)
  }

  // However fast it's turned, a bounded parameter never wraps.
  claim if old @controls.get(knob) is some(:encoder(was))
      and (old @board).setting_of(knob) is some(current)
      and not current.parameter.wraps {
    succeeds and rules.goes_with(was.decoder.click_on(signals), result)
  }

  edit control = @controls.get(knob) else fail :unknown_knob(knob)
  :encoder(state) = edit control else fail :wrong_kind(knob)
  @turn(knob, state.decoder.read(signals), at)
}

// Takes clicks from an encoder that decodes its own signals, such as one on a MIDI controller.
// Clockwise is positive. `at` is when they happened, and not when they're handled.
pub fn Panel.turn(edit self, knob: Str, clicks: Int, at: Duration) -> ignorable Change?
    fails Problem {
  claim if succeeds {
    rules.is_only_change(old @board, @board, knob, result)
      and rules.is_only_knob(old @controls, @controls, knob)
  } else {
    identical(self, old self)
  }

  claim succeeds
    == (old @controls.get(knob) is some(:encoder(_)) and -1_000_000 <= clicks <= 1_000_000)

  // One slow click is exactly one step.
  claim if succeeds
      and old @controls.get(knob) is some(:encoder(was))
      and (old @board).setting_of(knob) is some(current) {
    rules.steps_exactly(was.spin, clicks, at, current, @board.setting_of(knob)?.value())
      and @controls.get(knob) is some(:encoder(now))
      and rules.remembers(was.spin, now.spin, clicks, at)
  }

  claim if old @controls.get(knob) is some(:encoder(was)) {
    @controls.get(knob) is some(:encoder(now)) and now.decoder == was.decoder
  }

  // However fast it's turned, a bounded parameter never wraps.
  claim if succeeds
      and (old @board).setting_of(knob) is some(current)
      and not current.parameter.wraps {
    rules.goes_with(clicks, result)
  }

  edit control = @controls.get(knob) else fail :unknown_knob(knob)
  :encoder(state) = edit control else fail :wrong_kind(knob)
  count = Clicks.of(clicks) else fail :too_many_clicks(knob, clicks)
  level = state.spin.turn(count, at, try @board.setting_of(knob), @is_fine)
  @board.apply(knob, level)
}

// Takes the angle of a pointer that's dragging a knob, in degrees clockwise from any fixed
// direction. The first angle of a drag only says where it starts.
pub fn Panel.drag(edit self, knob: Str, degrees: F64, at: Duration) -> ignorable Change?
    fails Problem {
  claim if succeeds {
    rules.is_only_change(old @board, @board, knob, result)
      and rules.is_only_knob(old @controls, @controls, knob)
  } else {
    identical(self, old self)
  }

  claim succeeds
    == (old @controls.get(knob) is some(:wheel(_) | :dial(_)) and angle_of(degrees) is not none)

  // The next move is measured from this angle.
  claim if succeeds and (old @board).target(knob) is not none {
    @controls[knob].angle() == angle_of(degrees)
  }

  // One slow click of a wheel is exactly one step, and what's left of the turn is kept for the
  // next.
  claim if old @controls.get(knob) is some(:wheel(was))
      and (old @board).setting_of(knob) is some(current)
      and angle_of(degrees) is some(to) {
    clicks = was.travel_to(to) / drag.full_turn
    rules.steps_exactly(was.spin, clicks, at, current, @board.setting_of(knob)?.value())
      and @controls.get(knob) is some(:wheel(now))
      and rules.remembers(was.spin, now.spin, clicks, at)
      and clicks * drag.full_turn + now.carry == was.travel_to(to)
  }

  // Circling past the end never wraps a bounded parameter to its other extreme.
  claim if succeeds
      and (old @board).setting_of(knob) is some(current)
      and not current.parameter.wraps {
    angle_of(degrees) is some(to)
      and rules.goes_with(drag.short_way((old @controls)[knob].angle(), to), result)
  }

  edit control = @controls.get(knob) else fail :unknown_knob(knob)
  angle = angle_of(degrees) else fail :bad_angle(knob)
  level = match edit control {
    :wheel(state) => state.move(angle, at, try @board.setting_of(knob), @is_fine)
    :dial(state) => state.move(angle, try @board.setting_of(knob), @is_fine)
    :pot(_) | :encoder(_) => fail :wrong_kind(knob)
  }

  @board.apply(knob, level)
}

// Ends a drag, so that the next can start anywhere.
pub fn Panel.release(edit self, knob: Str) fails Problem {
  claim identical(@board, old @board)
  claim succeeds == (old @controls.get(knob) is some(:wheel(_) | :dial(_)))
  claim if succeeds {
    rules.forgets_turn((old @controls)[knob], @controls[knob])
      and rules.is_only_knob(old @controls, @controls, knob)
  } else {
    identical(self, old self)
  }

  edit control = @controls.get(knob) else fail :unknown_knob(knob)
  if control is :pot(_) | :encoder(_) { fail :wrong_kind(knob) }
  control.forget_turn()
}
