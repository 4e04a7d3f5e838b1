import knobs { Bank, Knob, Panel, Parameter, Pot, Wheel }
import ./helpers { cliff, cutoff, encoder, grabbed_dial, one_knob }

const gain = Parameter { name: "p", high: 1000, initial: 500 }

test "fine mode starts off, outlasts a new bank, and doesn't affect a pot" {
  var panel = Panel(
    [gain],
    [Knob { name: "k", kind: :pot(Pot { max_position: 100, takeover: :jump }) }],
    [Bank { name: "idle", assignments: [] }, Bank { name: "main", assignments: [("k", "p")] }],
  )

  expect not panel.is_in_fine_mode()
  panel.set_fine_mode(true)
  panel.select_bank("main")
  expect panel.is_in_fine_mode()
  panel.move_pot("k", 0)
  expect panel.move_pot("k", 30)?.to == 300
}

test "fine mode outlasts a release, until it's switched off" {
  var panel = grabbed_dial(gain, is_fine: true)
  panel.release("k")
  expect panel.is_in_fine_mode()
  panel.set_fine_mode(false)
  expect not panel.is_in_fine_mode()
}

test "a fine dial moves a tenth as far, and a leap goes by the finger's real angle" {
  var panel = grabbed_dial(gain, is_fine: true)
  moves = each(1, 270, 27_000)
  for n in 1..=moves { panel.drag("k", 27.0 * F64(n) / F64(moves), 0s) }
  expect panel.value("p") == 510
  expect panel.drag("k", 157.0, 0s) is none
}

test "a drag goes on from where it has got to when the mode is switched" {
  var panel = grabbed_dial(gain, is_fine: false)
  expect panel.drag("k", 27.0, 0s)?.to == 600
  panel.set_fine_mode(true)
  expect panel.drag("k", 54.0, 0s)?.to == 610
  panel.set_fine_mode(false)
  expect panel.drag("k", 81.0, 0s)?.to == 710
}

test "parts of a step add up across a switch" {
  // A step is a degree, or ten in fine mode.
  var panel = grabbed_dial(gain, sweep: 1000, is_fine: false)
  expect panel.drag("k", 0.3, 0s) is none
  panel.set_fine_mode(true)
  expect panel.drag("k", 2.29, 0s) is none
  panel.set_fine_mode(false)
  expect panel.drag("k", 2.291, 0s)?.to == 501
}

test "ten fine quarter turns are a decade of a cutoff" {
  var panel = grabbed_dial(cutoff, is_fine: true)
  for n in 1..=10 { panel.drag("k", 90.0 * F64(n), 0s) }
  expect panel.value("p") == 200
}

test "a fine dial takes a parameter that wraps across its seam" {
  var panel =
    grabbed_dial(Parameter { name: "p", high: 359, wraps: true }, sweep: 360, is_fine: true)
  expect panel.drag("k", -20.0, 0s)?.to == 358
  expect panel.drag("k", 30.0, 0s)?.to == 3
}

test "the least fine move counts on the longest sweep of the widest taper" {
  parameter = Parameter {
    ..cliff,
    initial: 0,
    notches: [cliff.high],
    notch_width: 2_000_000_000_000,
  }

  var panel = grabbed_dial(parameter, sweep: 1_000_000, is_fine: true)
  expect panel.drag("k", 0.001, 0s)?.to == 400_000
  expect panel.drag("k", 0.0, 0s)?.to == 0
}

// An encoder that had its first click at 0s, and was then switched to fine mode.
fn turning(parameter: Parameter, direction: Int = 1) -> Panel {
  var panel = encoder(parameter)
  panel.turn("k", direction, 0s)
  panel.set_fine_mode(true)
  panel
}

test "a turn keeps its speed when the mode is switched, and each fine click is a tenth" {
  var panel = turning(gain)
  expect panel.value("p") == 501
  expect panel.turn("k", 1, 10ms)?.to == 506
  expect panel.turn("k", 3, 40ms)?.to == 521
  panel.set_fine_mode(false)
  expect panel.turn("k", 1, 50ms)?.to == 571
}

test "a fine click is rounded to the nearest step, but never to none" {
  (fastest_click, size) = each((1, 1), (4, 1), (5, 1), (14, 1), (15, 2), (24, 2), (25, 3))
  (direction, clicks) = (each(1, -1), each(1, 3))
  var panel = turning(Parameter { ..gain, fastest_click }, direction)
  expect panel.turn("k", direction * clicks, 10ms)?.to == 500 + direction * (1 + clicks * size)
}

test "a fine click is a tenth of the size for its speed, and a slow one is one step" {
  // Without fine mode, these would be 1, 2, 45, 178 and 400 steps.
  (pace, size) = each((100ms, 1), (95ms, 1), (70ms, 5), (40ms, 18), (10ms, 40))
  var panel = turning(Parameter { ..gain, fastest_click: 400 })
  expect panel.turn("k", 1, pace)?.to == 501 + size
}

test "a notch stops and holds fine clicks" {
  var panel = turning(Parameter { ..gain, notches: [504] })
  expect panel.value("p") == 501
  expect panel.turn("k", 1, 10ms)?.to == 504
  expect panel.turn("k", 1, 20ms) is none
  panel.set_fine_mode(false)
  expect panel.turn("k", 1, 30ms) is none
}

test "a notch stops and holds fast clicks that have shrunk to one step" {
  var panel = turning(Parameter { ..gain, fastest_click: 4, notches: [504] })
  expect panel.turn("k", 5, 10ms)?.to == 504
  expect panel.turn("k", 1, 20ms) is none
  expect panel.turn("k", 1, 120ms)?.to == 505
}

test "a wheel clicks at the same angles in fine mode, wherever it's switched" {
  var panel = one_knob(:wheel(Wheel {}), Parameter { ..gain, fastest_click: 25 })
  panel.drag("k", 0.0, 0s)
  expect panel.drag("k", each(15.0, 29.0), 0s)?.to == 501
  panel.set_fine_mode(true)
  expect panel.drag("k", 30.0, 10ms)?.to == 504
  expect panel.drag("k", 44.999, 20ms) is none
}

test "a fine click on a taper moves the place as any click of its size does" {
  var panel = turning(Parameter { ..cutoff, initial: 199 })
  expect panel.value("p") == 200
  expect panel.turn("k", 1, 10ms)?.to == 207
}

test "a click that has shrunk to one step is one step, however steep the taper" {
  var panel = turning(Parameter { ..cutoff, initial: 19_000, fastest_click: 14 })
  expect panel.turn("k", 3, 10ms)?.to == 19_004
}
