// The parameters, and the banks that say which knob controls which of them.

import ./problem { Problem }
import ./setting { Level, Parameter, Setting }

// Each assignment is a knob's name and a parameter's. A knob that's left out does nothing.
pub data Bank { name: Text, assignments: List<(Text, Text)> }

pub data Change { parameter: Text, from: Int, to: Int }

pub type Board {
  pub readonly settings: Map<Text, Setting>,
  // For each bank, this maps a knob's name to a parameter's.
  pub readonly banks: Map<Text, Map<Text, Text>>,
  pub readonly bank: Text,
}
  claim @banks.has(@bank)
  claim every name, setting in @settings { setting.parameter.name == name }
  claim every _, assigned in @banks { are_declared(assigned, @settings) }

spec fn are_declared(assigned: Map<Text, Text>, settings: Map<Text, Setting>) -> Bool {
  every _, parameter in assigned { settings.has(parameter) }
}

pub fn Board.new(parameters: [Parameter], knobs: [Text], banks: [Bank]) -> Board fails Problem {
  claim if succeeds { result.starts_as(parameters, banks) }

  var settings = Map<Text, Setting>()
  for at, parameter in parameters {
    invariant has_parameters(settings, parameters[..at])

    declare(edit settings, parameter.name, Setting(parameter))
  }

  known_knobs = Set.of(knobs)
  var declared = Map<Text, Map<Text, Text>>()
  for at, bank in banks {
    invariant has_banks(declared, banks[..at])

    var assigned = Map<Text, Text>()
    for done, (knob, parameter) in bank.assignments {
      invariant has_just(assigned, bank.assignments[..done])
      invariant are_declared(assigned, settings)

      if not known_knobs.has(knob) { fail :unknown_knob(knob) }
      if not settings.has(parameter) { fail :unknown_parameter(parameter) }
      if assigned.has(knob) { fail :assigned_twice(bank.name, knob) }
      assigned[knob] = parameter
    }

    declare(edit declared, bank.name, assigned)
  }

  first = banks.first() else fail :no_banks
  Board { settings, banks: declared, bank: first.name }
}

// It has these parameters at their initial values, and these banks, with the first one selected.
pub spec fn Board.starts_as(self, parameters: [Parameter], banks: [Bank]) -> Bool {
  has_parameters(@settings, parameters)
    and has_banks(@banks, banks)
    and banks.first()?.name == @bank
}

spec fn has_parameters(settings: Map<Text, Setting>, parameters: [Parameter]) -> Bool {
  every parameter in parameters {
    settings.get(parameter.name) is some(setting)
      and identical(setting.parameter, parameter)
      and setting.value() == (parameter.initial else parameter.low)
  }
}

spec fn has_banks(declared: Map<Text, Map<Text, Text>>, banks: [Bank]) -> Bool {
  every bank in banks {
    declared.get(bank.name) is some(assigned) and has_just(assigned, bank.assignments)
  }
}

spec fn has_just(assigned: Map<Text, Text>, assignments: [(Text, Text)]) -> Bool {
  (every pair in assignments { assigned.get(pair.0) == pair.1 }) and every knob, _ in assigned {
    any pair in assignments { pair.0 == knob }
  }
}

pub fn declare<T: Owned>(edit declared: Map<Text, T>, name: Str, take item: T) fails Problem {
  if declared.has(name) { fail :duplicate_name(name) }
  declared[name] = item
}

pub fn Board.set(edit self, parameter: Str, value: Int) fails Problem {
  edit current = @settings.get(parameter) else fail :unknown_parameter(parameter)
  current.set(value)
}

pub fn Board.select(edit self, bank: Str) fails Problem {
  if not @banks.has(bank) { fail :unknown_bank(bank) }
  @bank = bank
}

// The name of the parameter that a knob controls in the current bank.
pub fn Board.target(self, knob: Str) -> read Text? { @banks[@bank].get(knob) }

pub fn Board.setting_of(self, knob: Str) -> read Setting? {
  claim never panics

  @settings[try @target(knob)]
}

// This is the only way for a knob to change a value.
pub fn Board.apply(edit self, knob: Str, level: Level) -> Change? {
  proved require @setting_of(knob) is some(setting) and level <= setting.top

  name = copy @banks[@bank][knob]
  edit current = @settings[name]
  if level == current.level { return none }
  from = current.value()
  current.move_to(level)
  Change { parameter: name, from, to: current.value() }
}
