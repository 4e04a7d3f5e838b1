// Turns circular drags, noisy encoder clicks and physical knob positions into parameter changes.

pub module

must only panic explicitly

import ./src/board { Board, declare }
import ./src/pot { PotState }
import ./src/problem
import ./src/setting

pub type Problem = problem.Problem
pub type Parameter = setting.Parameter
pub type Value = setting.Value
pub type Steps = setting.Steps
pub type Bank = board.Bank
pub type Change = board.Change
pub type Pot = pot.Pot
pub type Position = pot.Position
pub type Takeover = pot.Takeover

pub data Knob { name: Text, kind: Kind }
pub type Kind = pot(Pot)

// What's remembered about a knob from one input to the next.
type Control = pot(PotState)

pub type Panel { board: Board, controls: Map<Text, Control> }

// The first bank starts out selected.
pub fn Panel.new(parameters: [Parameter], knobs: [Knob], banks: [Bank]) -> Panel fails Problem {
  var controls = Map<Text, Control>()
  for knob in knobs { declare(edit controls, knob.name, Control(knob.kind)) }
  Panel { board: Board(parameters, controls.keys(), banks), controls }
}

fn Control.new(kind: Kind) -> Control {
  match kind {
    :pot(declared) => :pot(PotState(declared))
  }
}

pub fn Panel.value(self, parameter: Str) -> Int fails Problem {
  claim succeeds == @board.settings.has(parameter)
  claim if succeeds { @board.settings[parameter].parameter.allows(result) }

  current = @board.settings.get(parameter) else fail :unknown_parameter(parameter)
  current.value()
}

// Sets a value from somewhere other than a knob, such as a preset.
pub fn Panel.set(edit self, parameter: Str, value: Int) fails Problem {
  claim succeeds
    == (old @board.settings.get(parameter) is some(was) and was.parameter.allows(value))
  claim if succeeds {
    @board.settings[parameter].value() == value
  } else {
    identical(self, old self)
  }

  @board.set(parameter, value)
}

pub fn Panel.bank(self) -> Str { @board.bank }

pub fn Panel.select_bank(edit self, bank: Str) fails Problem {
  // Switching banks never changes a value.
  claim identical(@board.settings, old @board.settings)
  claim succeeds == @board.banks.has(bank)
  claim if succeeds { @bank() == bank } else { identical(self, old self) }

  @board.select(bank)
}

// Takes a pot's absolute position. The first reading only says where the pot is.
pub fn Panel.move_pot(edit self, knob: Str, position: Int) -> ignorable Change? fails Problem {
  :pot(state) = edit @controls.get(knob) else fail :unknown_knob(knob)
  if not 0 <= position <= state.pot.max_position { fail :bad_position(knob, position) }
  level = try state.move(position, @board.setting_of(knob))
  @board.apply(knob, level)
}
