// Turns circular drags, noisy encoder clicks and physical knob positions into parameter changes.

pub module

must only panic explicitly

import ./src/problem
import ./src/setting { Setting }

pub type Problem = problem.Problem
pub type Parameter = setting.Parameter
pub type Value = setting.Value
pub type Steps = setting.Steps

pub type Panel { settings: Map<Text, Setting> }

pub fn Panel.new(parameters: [Parameter]) -> Panel fails Problem {
  var settings = Map<Text, Setting>()
  for parameter in parameters { declare(edit settings, parameter.name, Setting(parameter)) }
  Panel { settings }
}

fn declare<T: Owned>(edit declared: Map<Text, T>, name: Str, take item: T) fails Problem {
  if declared.has(name) { fail :duplicate_name(name) }
  declared[name] = item
}

pub fn Panel.value(self, parameter: Str) -> Int fails Problem {
  claim succeeds == @settings.has(parameter)
  claim if succeeds { @settings[parameter].parameter.allows(result) }

  current = @settings.get(parameter) else fail :unknown_parameter(parameter)
  current.value()
}

// Sets a value from somewhere other than a knob, such as a preset.
pub fn Panel.set(edit self, parameter: Str, value: Int) fails Problem {
  claim succeeds == (old @settings.get(parameter) is some(was) and was.parameter.allows(value))
  claim if succeeds { @settings[parameter].value() == value } else { identical(self, old self) }

  edit current = @settings.get(parameter) else fail :unknown_parameter(parameter)
  current.set(value)
}
