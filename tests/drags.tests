import knobs { Panel, Parameter, Pot, Wheel }
import ./helpers { one_knob, percent }

// Returns the value after each of some evenly spaced angles.
fn follow(edit panel: Panel, angles: [F64], pace: Duration = 1s) -> List<Int> {
  List.filled_by(angles.size, n => {
    panel.drag("k", angles[n], pace * n)
    panel.value("p")
  })
}

// It clicks every 15 degrees, and its parameter starts at 80.
fn wheel() -> Panel { one_knob(:wheel(Wheel {})) }

test "a wheel clicks as its angles add up, wherever the drag starts" {
  var panel = wheel()
  expect follow(edit panel, [200.0, 210.0, 214.9, 215.0, 245.0, 200.0]) == [80, 80, 80, 81, 83, 80]
}

test "an angle means the same whatever turn it's written in" {
  var panel = wheel()
  expect follow(edit panel, [345.0, -1e-20, 15.0, -330.0, 765.0]) == [80, 81, 82, 83, 84]
}

test "a finger that trembles at a click doesn't make the value flicker" {
  var panel = wheel()
  expect follow(edit panel, [0.0, 15.5, 14.5, 15.5, 14.0]) == [80, 81, 81, 81, 81]
}

test "a fast drag accelerates a wheel" {
  var panel = wheel()
  expect follow(edit panel, [0.0, -15.0, -30.0, -45.0], 10ms) == [80, 79, 74, 69]
}

test "cutting across the center isn't a turn, and the drag goes on from there" {
  var panel = wheel()
  expect follow(edit panel, [0.0, 170.0, 185.0, 5.0]) == [80, 80, 81, 81]
}

test "a release or a new bank ends a drag" {
  var panel = wheel()
  expect follow(edit panel, [0.0, 14.0]) == [80, 80]
  if each(true, false) {
    panel.release("k")
  } else {
    panel.select_bank("idle")
    expect panel.drag("k", 50.0, 0s) is none
    panel.select_bank("main")
  }

  expect follow(edit panel, [90.0, 104.0, 105.0]) == [80, 80, 81]
}

test "an angle that isn't a number is refused, and the drag goes on" {
  var panel = wheel()
  panel.drag("k", 0.0, 0s)
  expect panel.drag("k", each(F64.nan(), F64.infinity(), -F64.infinity()), 0s) fails :bad_angle("k")
  expect follow(edit panel, [15.0]) == [81]
}

test "any finite angle is accepted" (degrees: F64) {
  var panel = wheel()
  if degrees.is_finite() { expect panel.drag("k", degrees, 0s) is none }
}

test "a pot can't be dragged" {
  var panel = one_knob(:pot(Pot {}))
  expect panel.drag("k", 0.0, 0s) fails :wrong_kind("k")
  expect panel.release("k") fails :wrong_kind("k")
}
