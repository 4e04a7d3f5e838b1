import knobs { Acceleration, Dial, Kind, Panel, Parameter, Pot, Wheel, no_acceleration }
import ./helpers { circle, dial, grabbed_dial, one_knob, percent, visit_idle_bank }

// It clicks every 15 degrees, and its parameter starts at 80.
fn wheel() -> Panel { one_knob(:wheel(Wheel {})) }

test "a wheel clicks as its angles add up, wherever the drag starts" {
  var panel = wheel()
  expect circle(edit panel, [200.0, 210.0, 214.9, 215.0, 245.0, 200.0]) == [80, 80, 80, 81, 83, 80]
}

test "an angle means the same whatever turn it's written in" {
  var panel = wheel()
  expect circle(edit panel, [345.0, -1e-20, 15.0, -330.0, 765.0]) == [80, 81, 82, 83, 84]
}

test "an angle is rounded to the nearest thousandth of a degree" {
  var panel = wheel()
  expect circle(edit panel, [0.0, 14.9994, 14.9996]) == [80, 80, 81]
}

test "a finger that trembles at a click doesn't make the value flicker" {
  var panel = wheel()
  expect circle(edit panel, [0.0, 15.5, 14.5, 15.5, 14.0]) == [80, 81, 81, 81, 81]
}

test "a fast drag accelerates a wheel" {
  var panel = wheel()
  expect circle(edit panel, [0.0, -15.0, -30.0, -45.0], 10ms) == [80, 79, 74, 69]
}

test "a wheel's clicks that queue up with the same time count as the fastest" {
  var panel = one_knob(:wheel(Wheel {}), Parameter { name: "p", high: 1000, initial: 200 })
  expect circle(edit panel, [0.0, 15.0, 30.0, 45.0, 60.0], 0s) == [200, 201, 251, 301, 351]
}

test "cutting across the center isn't a turn, and the drag goes on from there" {
  var panel = wheel()
  expect circle(edit panel, [0.0, 170.0, 185.0, 5.0]) == [80, 80, 81, 81]
}

test "a release or a new bank ends a drag" {
  var panel = wheel()
  expect circle(edit panel, [0.0, 14.0]) == [80, 80]
  if each(true, false) {
    panel.release("k")
  } else {
    panel.select_bank("idle")
    expect panel.drag("k", 50.0, 0s) is none
    panel.select_bank("main")
  }

  expect circle(edit panel, [90.0, 104.0, 105.0]) == [80, 80, 81]
}

fn interrupt(edit panel: Panel, is_release: Bool) {
  if is_release { return panel.release("k") }
  visit_idle_bank(edit panel)
}

test "a release or a new bank makes a wheel's next click slow" {
  var panel = wheel()
  expect circle(edit panel, [0.0, 15.0, 30.0], 0s) == [80, 81, 86]
  interrupt(edit panel, is_release: each(true, false))
  expect circle(edit panel, [0.0, 15.0, 30.0], 0s) == [86, 87, 92]
}

test "a release or a new bank forgets a dial's part of a step" {
  var panel = dial(percent, sweep: 1000)
  expect circle(edit panel, [0.0, 4.0]) == [80, 80]
  interrupt(edit panel, is_release: each(true, false))
  expect circle(edit panel, [50.0, 54.0, 55.0]) == [80, 80, 81]
}

test "an angle that isn't a number is refused, and the drag goes on" {
  var panel = wheel()
  panel.drag("k", 0.0, 0s)
  expect panel.drag("k", each(F64.nan(), F64.infinity(), -F64.infinity()), 0s) fails :bad_angle("k")
  expect circle(edit panel, [15.0]) == [81]
}

test "any finite angle is accepted" (degrees: F64) {
  var panel = wheel()
  if degrees.is_finite() { expect panel.drag("k", degrees, 0s) is none }
}

test "a pot can't be dragged" {
  var panel = one_knob(:pot(Pot {}))
  expect panel.drag("k", 0.0, 0s) fails :wrong_kind("k")
  expect panel.release("k") fails :wrong_kind("k")
}

test "three quarters of a turn cover a dial's range, at any speed" {
  var panel = dial(Parameter { ..percent, initial: 0 })
  expect circle(edit panel, [300.0, 327.0, 75.0, 190.0, 210.0], each(1ms, 1s))
    == [0, 10, 50, 93, 100]
}

test "moves that are far smaller than a step add up on a dial, without drift" {
  var panel = dial(percent)
  there = List.filled_by(2701, n => F64(n) / 100.0)
  expect circle(edit panel, there).last() == 90
  expect circle(edit panel, there.reversed()).last() == 80
}

test "circling past an end stays there, and turning back starts from that end" {
  var panel = each(dial(percent), wheel())
  (direction, end) = each((1.0, 100), (-1.0, 0))
  values = circle(edit panel, List.filled_by(101, n => direction * F64(n * 30)))
  expect (if end == 0 { values.reversed() } else { values }).is_sorted() and values.last() == end
  expect panel.drag("k", direction * 2985.0, 200s) is some(change) and (change.to - end).abs() <= 6
}

test "turning back from past an end has to cross a notch that's there" {
  (is_fine, last_on_notch) = each((false, 80.0), (true, -15.0))
  parameter = Parameter { name: "p", high: 1000, initial: 1000, notches: [1000] }
  var panel = grabbed_dial(parameter, is_fine: is_fine)
  expect circle(edit panel, [90.0, last_on_notch, last_on_notch - 1.0])
    == [1000, 1000, if is_fine { 999 } else { 998 }]
}

test "a parameter that wraps follows a dial round and round" {
  var panel = dial(Parameter { name: "p", high: 359, wraps: true, initial: 350 })
  expect circle(edit panel, [0.0, 9.0, 9.6, 20.0, 140.0, 260.0, 0.0, 270.0])
    == [350, 359, 0, 10, 130, 250, 350, 260]
}

test "a declared sweep holds for a parameter that wraps, even if one move goes round it twice" {
  var panel = dial(Parameter { name: "p", high: 9, wraps: true }, sweep: 50)
  expect circle(edit panel, [0.0, 15.0, 125.0, 5.0]) == [0, 3, 5, 1]
}

test "a drag goes on from a value that was set in the middle of it" {
  var panel = dial(percent)
  expect circle(edit panel, [0.0, 27.0]) == [80, 90]
  panel.set("p", 20)
  expect circle(edit panel, [27.0, 54.0]) == [20, 30]
}

test "a notch holds a dial for its width, and a drag that starts there starts in its middle" {
  parameter = Parameter { name: "p", low: -5, high: 5, initial: 0, notches: [0], notch_width: 4 }
  var panel = dial(parameter, sweep: 140)
  expect circle(edit panel, [0.0, 24.0, 26.0, -24.0, -26.0, -70.0]) == [0, 0, 1, 0, -1, -5]
}

test "a dial covers the widest parameter" {
  widest = Parameter { name: "p", low: -1_000_000_000_000, high: 1_000_000_000_000, notches: [0] }
  var panel = dial(widest)
  expect circle(edit panel, [0.0, 90.0, 135.0, 180.0, 270.0])
    == [widest.low, -306_666_666_667, 0, 306_666_666_667, widest.high]
}

test "a wheel accelerates as it's declared to, in a later drag too" {
  (acceleration, values) = each(
    (no_acceleration, [80, 79, 78, 77]),
    (Acceleration { slow: 50ms }, [80, 79, 78, 77]),
    (Acceleration { fast: 50ms }, [80, 79, 74, 69]),
  )

  var panel = one_knob(:wheel(Wheel { acceleration }))
  if each(true, false) { panel.release("k") }
  expect circle(edit panel, [0.0, -15.0, -30.0, -45.0], 50ms) == values
}

test "a move of just max_leap turns a knob, and a longer one doesn't" {
  max_leap = each(10, 120, 170)
  direction = each(-1, 1)

  // Each of these takes a step for a degree.
  kind: Kind = each(
    :wheel(Wheel { clicks_per_turn: 360, acceleration: no_acceleration, max_leap }),
    :dial(Dial { sweep: 1000, max_leap }),
  )

  var panel = one_knob(kind, Parameter { name: "p", low: -500, high: 500, initial: 0 })
  if each(true, false) { panel.release("k") }
  leap = direction * max_leap
  expect circle(edit panel, [0.0, F64(leap), F64(leap) * 2.0 + F64(direction) * 0.001])
    == [0, leap, leap]
}

test "the default max_leap is 120 degrees" {
  var panel = each(dial(percent), wheel())
  expect circle(edit panel, [0.0, -120.001]) == [80, 80]
  expect panel.drag("k", -240.001, 5s) is not none
}

test "a swipe past a dial's center turns it, but less if the points near the center are left out" {
  (radius, expected) = each((0, 845), (10, 263))
  var panel = dial(Parameter { name: "p", high: 1000, initial: 200 })
  dy = -2
  for dx in -40..=40 {
    if dx * dx + dy * dy >= radius * radius {
      panel.drag("k", F64(dy).atan2(F64(dx)).to_degrees(), 0s)
    }
  }

  expect panel.value("p") == expected
}
