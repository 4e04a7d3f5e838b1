import knobs { Bank, Knob, Panel, Parameter, Pot }

const gain = Parameter { name: "gain", low: -60, high: 12, step: 3, initial: 0 }
const fader = Knob { name: "fader", kind: :pot(Pot {}) }
const mixer = Bank { name: "mixer", assignments: [("fader", "gain")] }

fn panel_of(parameters: [Parameter]) -> Panel { Panel(parameters, [fader], [mixer]) }

test "a parameter starts at its initial value, or else at its low end" {
  panel = panel_of([gain, Parameter { name: "tempo", low: 40, high: 240 }])
  expect panel.value("gain") == 0 and panel.value("tempo") == 40
  expect panel.value("pan") fails :unknown_parameter("pan")
}

test "a parameter that makes no sense is refused" {
  expect panel_of([gain, gain]) fails :duplicate_name("gain")
  expect panel_of([Parameter { ..gain, high: each(-63, -60, 11) }]) fails :bad_range("gain")
  expect panel_of([Parameter { ..gain, initial: 1 }]) fails :bad_value("gain", 1)
}

test "only a declared value can be set" {
  var panel = panel_of([gain])
  panel.set("gain", -57)
  value = each(-63, -58, 15, Int.min_value(), Int.max_value())
  expect panel.set("gain", value) fails :bad_value("gain", _)
  expect panel.value("gain") == -57
}

test "knobs and banks that make no sense are refused" {
  expect Panel([gain], [fader, fader], [mixer]) fails :duplicate_name("fader")
  expect Panel([gain], [fader], [mixer, mixer]) fails :duplicate_name("mixer")
  expect Panel([gain], [fader], []) fails :no_banks
  expect Panel([gain], [], [mixer]) fails :unknown_knob("fader")
  expect Panel([], [fader], [mixer]) fails :unknown_parameter("gain")

  twice = Bank { ..mixer, assignments: mixer.assignments + mixer.assignments }
  expect Panel([gain], [fader], [twice]) fails :assigned_twice("mixer", "fader")
}

test "the first bank starts out selected, and only a declared one can replace it" {
  var panel = Panel([gain], [fader], [mixer, Bank { name: "effects", assignments: [] }])
  expect panel.select_bank("drums") fails :unknown_bank("drums")
  expect panel.bank() == "mixer"
  panel.select_bank("effects")
  expect panel.bank() == "effects"
}
