import knobs { Bank, Knob, Panel, Parameter, Pot, Problem }
import ./helpers { cutoff, level }

const gain = Parameter { name: "gain", low: -60, high: 12, step: 3, initial: 0 }
const fader = Knob { name: "fader", kind: :pot(Pot {}) }
const mixer = Bank { name: "mixer", assignments: [("fader", "gain")] }

fn panel_of(parameters: [Parameter]) -> Panel { Panel(parameters, [fader], [mixer]) }

test "a parameter starts at its initial value, or else at its low end" {
  panel = panel_of([gain, Parameter { name: "tempo", low: 40, high: 240 }])
  expect panel.value("gain") == 0 and panel.value("tempo") == 40
  expect panel.value("pan") fails :unknown_parameter("pan")
}

test "a parameter that makes no sense is refused" {
  expect panel_of([gain, gain]) fails :duplicate_name("gain")
  expect panel_of([Parameter { ..gain, high: each(-63, -60, 11) }]) fails :bad_range("gain")
  expect panel_of([Parameter { ..gain, initial: 1 }]) fails :bad_value("gain", 1)
}

test "only a declared value can be set" {
  var panel = panel_of([gain])
  panel.set("gain", -57)
  value = each(-63, -58, 15, Int.min_value(), Int.max_value())
  expect panel.set("gain", value) fails :bad_value("gain", _)
  expect panel.value("gain") == -57
}

test "knobs and banks that make no sense are refused" {
  expect Panel([gain], [fader, fader], [mixer]) fails :duplicate_name("fader")
  expect Panel([gain], [fader], [mixer, mixer]) fails :duplicate_name("mixer")
  expect Panel([gain], [fader], []) fails :no_banks
  expect Panel([gain], [], [mixer]) fails :unknown_knob("fader")
  expect Panel([], [fader], [mixer]) fails :unknown_parameter("gain")

  twice = Bank { ..mixer, assignments: mixer.assignments + mixer.assignments }
  expect Panel([gain], [fader], [twice]) fails :assigned_twice("mixer", "fader")
}

test "the first bank starts out selected, and only a declared one can replace it" {
  var panel = Panel([gain], [fader], [mixer, Bank { name: "effects", assignments: [] }])
  expect panel.select_bank("drums") fails :unknown_bank("drums")
  expect panel.bank() == "mixer"
  panel.select_bank("effects")
  expect panel.bank() == "effects"
}

test "a logarithmic taper needs a low end above zero" {
  expect panel_of([gain, cutoff]).value("p") == 20
  expect panel_of([gain, Parameter { ..cutoff, low: each(0, -20) }]) fails :bad_logarithm("p")
}

test "a parameter that wraps can't be tapered" {
  expect panel_of([gain, Parameter { ..each(cutoff, level), wraps: true }]) fails :taper_wraps("p")
}

fn with_points(points: List<(Int, Int)>) -> Panel {
  panel_of([gain, Parameter { ..level, step: 10, taper: :points(points) }])
}

test "a taper needs points whose places and values both rise" {
  expect with_points([]) fails :bad_points("p")
  expect with_points([(750, 0), (250, -300)]) fails :bad_points("p")
  expect with_points([
    (250, 0),
    each((750, 0), (750, -10), (250, 10), (249, 10)),
  ]) fails :bad_points("p")
}

test "a point has to be on a step, and strictly inside both the travel and the range" {
  expect with_points([(1, -590), (2, 80), (999, 90)]).value("p") == -600
  for place in [Int.min_value(), -1, 0, 1000, Int.max_value()] {
    expect with_points([(place, 50)]) fails :bad_points("p")
  }

  for end in [-600, 100] { expect with_points([(500, end)]) fails :bad_points("p") }
  for value in [Int.min_value(), -610, -155, 110, Int.max_value()] {
    expect with_points([(500, value)]) fails :bad_value("p", _)
  }
}

test "the message for a bad taper names its parameter" {
  problem: Problem = each(:taper_wraps("cutoff"), :bad_logarithm("cutoff"), :bad_points("cutoff"))
  expect "{problem}".contains("cutoff")
}
