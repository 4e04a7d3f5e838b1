import knobs { Acceleration, Encoder, Panel, Parameter, Pot, Taper, Wheel }
import ./helpers { encoder, follow, one_knob }

const pan = Parameter { name: "p", low: -50, high: 50, notches: [0], fastest_click: 10 }

// Returns the value after each of some evenly spaced clicks.
fn spin(edit panel: Panel, clicks: Int, pace: Duration, start: Duration = 0s) -> List<Int> {
  List.filled_by(clicks.abs(), n => {
    panel.turn("k", clicks.sign(), start + pace * n)
    panel.value("p")
  })
}

test "a notch has to be one of its parameter's values" {
  expect encoder(Parameter { ..pan, notches: [51] }) fails :bad_value("p", 51)
}

test "slow clicks pass through a notch a step at a time" {
  var panel = encoder(Parameter { ..pan, initial: -2 })
  expect spin(edit panel, 4, 100ms) == [-1, 0, 1, 2]
}

test "a fast turn stops at a notch, and goes on after a quarter of a second" {
  var panel = encoder(Parameter { ..pan, initial: -14 })
  expect spin(edit panel, 29, 10ms) == [-13, -3] + List.filled(25, 0) + [10, 20]
}

test "a notch holds an encoder or a wheel for as long as it's declared to" {
  (notch_hold, held) = each((0ms, 0), (30ms, 2), (31ms, 3), (1s, 99))
  acceleration = Acceleration { notch_hold }
  parameter = Parameter { ..pan, initial: -2 }
  var knob = one_knob(:encoder(Encoder { acceleration }), parameter)
  var wheel = one_knob(:wheel(Wheel { acceleration }), parameter)
  wheel.drag("k", 0.0, 0s)
  for n, value in [-1, 0] + List.filled(held, 0) + [10] {
    knob.turn("k", 1, n * 10ms)
    wheel.drag("k", F64(n + 1) * 15.0, n * 10ms)
    expect knob.value("p") == value and wheel.value("p") == value
  }
}

test "a slow click, or one the other way, leaves a notch that's holding" {
  var panel = encoder(Parameter { ..pan, initial: -4 })
  expect spin(edit panel, 3, 10ms) == [-3, 0, 0]
  (click, at) = each((1, 120ms), (-1, 21ms))
  expect panel.turn("k", click, at)?.to == click
}

test "clicks that arrive together pass a notch if they're slow, and are held there if they're fast" {
  var panel = encoder(Parameter { ..pan, initial: -2 })
  expect panel.turn("k", 3, 0s)?.to == 1
  expect panel.turn("k", -1, 1s)?.to == 0
  expect panel.turn("k", -3, 1030ms) is none
}

test "fast clicks that arrive together all stop at the first notch, even if it has no hold" {
  taper: Taper = each(:linear, :points([(500, 500)]))
  parameter = Parameter { name: "p", high: 1000, initial: 200, notches: [210], taper }
  acceleration = Acceleration { notch_hold: 0s }
  var together = one_knob(:encoder(Encoder { acceleration }), parameter)
  expect together.turn("k", 1, 0s)?.to == 201
  var singly = copy together
  expect together.turn("k", 5, 50ms)?.to == 210
  expect spin(edit singly, 5, 10ms, start: 10ms) == [210, 260, 310, 360, 410]
}

test "a fast turn can't go all the way round and past the notch that it left" {
  var panel = encoder(Parameter { ..pan, wraps: true, fastest_click: 150, initial: -1 })
  expect spin(edit panel, 40, 10ms) == List.filled(40, 0)
}

test "a fast turn stops at the nearest notch, however they were listed" {
  var panel = encoder(Parameter { ..pan, initial: 12, notches: [2, 30, 5, 3, 5] })
  expect spin(edit panel, -2, 10ms) == [11, 5]
}

test "a fast turn stops at a notch beyond where its parameter wraps" {
  hue = Parameter { name: "p", high: 359, wraps: true, notches: [2, 120], initial: 355 }
  var panel = encoder(hue)
  expect spin(edit panel, 2, 10ms) == [356, 2]
  expect spin(edit panel, -2, 10ms, 1s) == [1, 344]
}

// Returns the value at each of a pot's positions, starting from the low end.
fn sweep(parameter: Parameter, pot: Pot) -> List<Int> {
  var panel = one_knob(:pot(pot), parameter)
  follow(edit panel, List.filled_by(pot.max_position + 1, position => position))
}

test "a notch takes up more of a pot's travel, and hides no value if it has positions enough" {
  parameter = Parameter { name: "p", high: 5, notches: [5, 0, 2], notch_width: 2 }
  expect sweep(parameter, Pot { max_position: 11 }) == [0, 0, 0, 1, 2, 2, 2, 3, 4, 5, 5, 5]
}

test "a notch can put values out of a coarse pot's reach" {
  parameter = Parameter { name: "p", high: 127, notches: [64] }
  every_value = List.filled_by(128, value => value)
  values = sweep(parameter, Pot {})
  expect values[61..=67] == [63, 64, 64, 64, 64, 64, 65]
  expect every_value.filter(value => not values.has(value)) == [13, 40, 87, 114]
  expect sweep(Parameter { ..parameter, notch_width: 0 }, Pot {}) == every_value
}

test "a notch that's listed twice counts once" {
  parameter = Parameter { name: "p", high: 3, notches: [2, 1, 2], notch_width: 2 }
  expect sweep(parameter, Pot { max_position: 7 }) == [0, 1, 1, 1, 2, 2, 2, 3]
}

test "the default width is a 25th of the range, and shrinks past 25 notches" {
  (count, width) = each((1, 40), (25, 40), (26, 38), (100, 10), (1001, 0))
  parameter = Parameter { name: "p", high: 1000, notches: List.filled_by(count, n => n) }
  values = sweep(parameter, Pot { max_position: 1000 + count * width })
  for value in 0..=1000 {
    expect values.count(seen => seen == value) == if value < count { 1 + width } else { 1 }
  }
}

test "a center notch is in the middle of a MIDI pot" {
  expect sweep(pan, Pot {})[60..68] == [-1, 0, 0, 0, 0, 0, 0, 1]
}

test "notches can't be wider than any range" {
  expect encoder(Parameter {
    ..pan,
    notches: [0, 1],
    notch_width: 2_000_000_000_000,
  }) fails :notches_too_wide("p")
}
