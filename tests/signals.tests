import knobs { Encoder, Panel, Parameter, Signals }
import ./helpers { encoder, one_knob, percent }

// Feeds readings such as "01 00", a millisecond apart, and returns each new value.
fn feed(edit panel: Panel, readings: Str, start: Duration = 0s) -> List<Int> {
  var values = List<Int>()
  for n, reading in readings.words().list() {
    signals = Signals { a: reading[0] == '1', b: reading[1] == '1' }
    if panel.feed("k", signals, start + n * 1ms) is some(change) { values.push(change.to) }
  }

  values
}

test "a whole cycle is one click, and the signal that leads gives its direction" {
  var panel = encoder()
  expect feed(edit panel, "01 00 10 11") == [81]
  expect feed(edit panel, "10 00 01 11", 1s) == [80]
}

test "bounce on every edge, and readings that repeat, still make one step" {
  var panel = encoder()
  expect feed(edit panel, "11 01 11 01 01 00 01 00 10 00 10 11 10 11 10 11 11") == [81]
}

test "a knob that falls back into its detent hasn't clicked" {
  var panel = encoder()
  expect feed(edit panel, "01 00 10 00 01 11 10 00 01 00 10 11") == []
}

test "a click with a missed reading is dropped, and the next one counts either way" {
  var panel = encoder()
  expect feed(edit panel, each("00 10 11", "01 10 11", "01 00 11", "00 11")) == []
  (readings, value) = each(("01 00 10 11", 81), ("10 00 01 11", 79))
  expect feed(edit panel, readings, 1s) == [value]
}

test "a half-cycle encoder clicks twice in a cycle" {
  at_rest = Signals { a: false, b: false }
  var panel = one_knob(:encoder(Encoder { detents: :half_cycle, at_rest }))
  expect feed(edit panel, "10 00 10 11 10 11") == [81]
  expect feed(edit panel, "01 00 01 00", 1s) == [82]
  expect feed(edit panel, "01 11", 2s) == [81]
}

test "a half-cycle encoder that's read at start-up gets its first click, from either detent" {
  var panel = one_knob(:encoder(Encoder { detents: :half_cycle }))
  (start, clockwise) = each(("00", "10 00 10 11"), ("11", "01 11 01 00"))
  expect feed(edit panel, start) == []
  expect feed(edit panel, clockwise, 1s) == [81]
}

test "a fast turn accelerates, even if its contacts bounce" {
  var panel = encoder(Parameter { ..percent, initial: 0 })
  expect feed(edit panel, "01 00 10 11 10 11 ".repeat(3)) == [1, 6, 11]
}

test "the signals are followed while the knob has no parameter" {
  var panel = encoder()
  panel.select_bank("idle")
  expect feed(edit panel, "01 00 10 11 01 00") == []
  panel.select_bank("main")
  expect feed(edit panel, "10 11", 1s) == [81]
}
