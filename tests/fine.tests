import knobs { Bank, Dial, Knob, Panel, Parameter, Pot }
import ./helpers { cliff, cutoff, one_knob }

const gain = Parameter { name: "p", high: 1000, initial: 500 }

// A dial whose drag has started at 0 degrees.
fn dial(parameter: Parameter, is_fine: Bool, sweep: Int = 270) -> Panel {
  var panel = one_knob(:dial(Dial { sweep }), parameter)
  panel.set_fine_mode(is_fine)
  expect panel.drag("k", 0.0, 0s) is none
  panel
}

test "fine mode starts off, outlasts a new bank, and doesn't affect a pot" {
  var panel = Panel(
    [gain],
    [Knob { name: "k", kind: :pot(Pot { max_position: 100, takeover: :jump }) }],
    [Bank { name: "idle", assignments: [] }, Bank { name: "main", assignments: [("k", "p")] }],
  )

  expect not panel.is_in_fine_mode()
  panel.set_fine_mode(true)
  panel.select_bank("main")
  expect panel.is_in_fine_mode()
  panel.move_pot("k", 0)
  expect panel.move_pot("k", 30)?.to == 300
}

test "fine mode outlasts a release, until it's switched off" {
  var panel = dial(gain, is_fine: true)
  panel.release("k")
  expect panel.is_in_fine_mode()
  panel.set_fine_mode(false)
  expect not panel.is_in_fine_mode()
}

test "a fine dial moves a tenth as far, and a leap goes by the finger's real angle" {
  var panel = dial(gain, is_fine: true)
  moves = each(1, 270, 27_000)
  for n in 1..=moves { panel.drag("k", 27.0 * F64(n) / F64(moves), 0s) }
  expect panel.value("p") == 510
  expect panel.drag("k", 157.0, 0s) is none
}

test "a drag goes on from where it has got to when the mode is switched" {
  var panel = dial(gain, is_fine: false)
  expect panel.drag("k", 27.0, 0s)?.to == 600
  panel.set_fine_mode(true)
  expect panel.drag("k", 54.0, 0s)?.to == 610
  panel.set_fine_mode(false)
  expect panel.drag("k", 81.0, 0s)?.to == 710
}

test "parts of a step add up across a switch" {
  // A step is a degree, or ten in fine mode.
  var panel = dial(gain, is_fine: false, sweep: 1000)
  expect panel.drag("k", 0.3, 0s) is none
  panel.set_fine_mode(true)
  expect panel.drag("k", 2.29, 0s) is none
  panel.set_fine_mode(false)
  expect panel.drag("k", 2.291, 0s)?.to == 501
}

test "ten fine quarter turns are a decade of a cutoff" {
  var panel = dial(cutoff, is_fine: true)
  for n in 1..=10 { panel.drag("k", 90.0 * F64(n), 0s) }
  expect panel.value("p") == 200
}

test "a fine dial takes a parameter that wraps across its seam" {
  var panel = dial(Parameter { name: "p", high: 359, wraps: true }, is_fine: true, sweep: 360)
  expect panel.drag("k", -20.0, 0s)?.to == 358
  expect panel.drag("k", 30.0, 0s)?.to == 3
}

test "the least fine move counts on the longest sweep of the widest taper" {
  parameter = Parameter {
    ..cliff,
    initial: 0,
    notches: [cliff.high],
    notch_width: 2_000_000_000_000,
  }

  var panel = dial(parameter, is_fine: true, sweep: 1_000_000)
  expect panel.drag("k", 0.001, 0s)?.to == 400_000
  expect panel.drag("k", 0.0, 0s)?.to == 0
}
