import knobs { Change, Encoder, Parameter, Pot, no_acceleration }
import ./helpers { encoder, one_knob, percent }

const wide = Parameter { name: "p", high: 1000, initial: 500, fastest_click: 37 }

test "a slow click is one step of its parameter's size" {
  var panel = encoder(Parameter { name: "p", low: -60, high: 12, step: 3, initial: 0 })
  expect panel.turn("k", 1, 0s) == Change { parameter: "p", from: 0, to: 3 }
  expect panel.turn("k", 1, 100ms)?.to == 6
  expect panel.turn("k", -1, 1s)?.to == 3
}

test "a click grows with its speed, up to its parameter's fastest" {
  (pace, steps) = each((100ms, 1), (95ms, 1), (70ms, 5), (40ms, 17), (10ms, 37), (0s, 37))
  direction = each(-1, 1)
  var panel = encoder(wide)
  panel.turn("k", direction, 1s)
  expect panel.turn("k", direction, 1s + pace)?.to == 500 + direction * (1 + steps)
}

test "clicks that arrive together share the time since the last" {
  var panel = encoder(wide)
  expect panel.turn("k", 3, 0s)?.to == 503
  expect panel.turn("k", 3, 300ms)?.to == 506
  expect panel.turn("k", 0, 320ms) is none
  expect panel.turn("k", 3, 330ms)?.to == 506 + 3 * 37
}

test "slow clicks that queue up are only slow if they keep their own times" {
  (gap, expected) = each((200ms, 204), (0s, 351))
  var panel = encoder(Parameter { name: "p", high: 1000, initial: 200 })
  for n in 0..4 { panel.turn("k", 1, gap * n) }
  expect panel.value("p") == expected
}

test "a reversal, a clock that goes back and a new bank each make a click slow" {
  var panel = encoder(wide)
  panel.turn("k", 1, 1000ms)
  expect panel.turn("k", -1, 1001ms)?.to == 500
  expect panel.turn("k", -1, 0s)?.to == 499
  panel.select_bank("idle")
  expect panel.turn("k", -1, 1ms) is none
  panel.select_bank("main")
  expect panel.turn("k", -1, 2ms)?.to == 498
}

test "selecting the current bank doesn't interrupt a turn" {
  var panel = encoder(wide)
  panel.turn("k", 1, 0s)
  panel.select_bank("main")
  expect panel.turn("k", 1, 1ms)?.to == 538
}

test "a release that's refused doesn't interrupt a turn" {
  var panel = encoder(wide)
  panel.turn("k", 1, 0s)
  expect panel.release("k") fails :wrong_kind("k")
  expect panel.release("other") fails :unknown_knob("other")
  expect panel.turn("k", 1, 1ms)?.to == 538
}

test "a short menu isn't accelerated, and nor is a knob that's declared not to be" {
  var panel = each(
    encoder(Parameter { name: "p", high: 12 }),
    one_knob(:encoder(Encoder { acceleration: no_acceleration }), Parameter { ..wide, initial: 0 }),
  )

  for _ in 0..5 { panel.turn("k", 1, 0s) }
  expect panel.value("p") == 5
}

test "a bounded parameter stops at its end, and comes back at once" {
  var panel = encoder(percent)
  for n in 0..200 { panel.turn("k", 1, n * 5ms) }
  expect panel.value("p") == 100 and panel.turn("k", 1, 2s) is none
  expect panel.turn("k", -1, 2s)?.to == 99
}

test "a parameter that wraps goes from one end to the other" {
  var panel = encoder(Parameter { name: "p", high: 345, step: 15, wraps: true })
  expect panel.turn("k", -1, 0s)?.to == 345
  expect panel.turn("k", 1, 1s)?.to == 0
}

test "the most clicks of the largest size don't overflow" {
  limit = 1_000_000_000_000
  var panel = encoder(Parameter { name: "p", low: -limit, high: limit, fastest_click: 2 * limit })
  panel.turn("k", 1, 0s)
  expect panel.turn("k", 1_000_000, 0s)?.to == limit
  expect panel.turn("k", each(1_000_001, Int.min_value()), 0s) fails :too_many_clicks("k", _)
}

test "a knob refuses input that's meant for another kind" {
  var endless = encoder(percent), fader = one_knob(:pot(Pot {}))
  expect endless.move_pot("k", 0) fails :wrong_kind("k")
  expect fader.turn("k", 1, 0s) fails :wrong_kind("k")
}
