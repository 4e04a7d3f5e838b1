// A pot in pickup mode, first without jitter and then with it.

import knobs { Bank, Change, Encoder, Hint, Knob, Panel, Parameter, Pot }
import ./helpers { cutoff, fader, follow, one_knob, percent, ten_bit }

test "a pot at zero does nothing until it reaches eighty" {
  var panel = fader()
  expect follow(edit panel, [0, 40, 79, 10, 80, 79, 0]) == [80, 80, 80, 80, 80, 79, 0]
}

test "a pot picks up a value that it leaps over, from either side" {
  var panel = fader()
  expect follow(edit panel, [100, 81]) == [80, 80]
  expect panel.move_pot("k", 75) == Change { parameter: "p", from: 80, to: 75 }
  panel.set("p", 90)
  expect follow(edit panel, [76, 95]) == [90, 95]
}

test "a pot that was turned in another bank has to pick up again" {
  var panel = fader()
  expect follow(edit panel, [80, 70]) == [80, 70]
  panel.select_bank("idle")
  expect follow(edit panel, [10]) == [70]
  panel.select_bank("main")
  expect follow(edit panel, [10, 11, 71]) == [70, 70, 71]
}

test "a coarse pot picks up a value that lies between two of its positions" {
  var panel = one_knob(:pot(Pot {}), Parameter { ..percent, high: 12_700, initial: 150 })
  expect follow(edit panel, [0, 1, 2]) == [150, 150, 200]
}

test "a late echo is a preset, so a pickup pot lets go unless it's left out" {
  (is_echoed, expected) = each((true, 12), (false, 60))
  var panel = one_knob(:pot(Pot {}), Parameter { name: "p", high: 127, initial: 10 })
  var echo: Int? = none
  for position in 10..=60 {
    change = panel.move_pot("k", position)
    if is_echoed and echo is some(value) { panel.set("p", value) }
    echo = change?.to
  }

  expect panel.value("p") == expected
}

// In the rest, a noisy pot was left close to its value, and is then turned through it.

const plain = Parameter { name: "p", high: 1023 }

// The pot "k" and the encoder "e" share a parameter in each of the banks "first" and "second".
fn two_banks(second: Parameter, first: Parameter = plain, pot: Pot = ten_bit) -> Panel {
  Panel(
    [Parameter { ..first, name: "first" }, Parameter { ..second, name: "second" }],
    [Knob { name: "k", kind: :pot(pot) }, Knob { name: "e", kind: :encoder(Encoder {}) }],
    ["first", "second"].map(name => Bank { name, assignments: [("k", name), ("e", name)] }),
  )
}

// Returns the value and the hint after the last reading.
fn read_all(edit panel: Panel, positions: [Int]) -> (Int, Hint) {
  for position in positions { panel.move_pot("k", position) }
  shown = panel.show("k") else panic("the pot has a parameter in both banks")
  (shown.value, shown.hint)
}

// Reads both positions, and every one on the way.
fn turn(edit panel: Panel, from: Int, to: Int) -> (Int, Hint) {
  read_all(edit panel, List.filled_by((to - from).abs() + 1, n => from + n * (to - from).sign()))
}

fn switched_after(
  positions: [Int],
  second: Parameter = Parameter { ..plain, initial: 502 },
) -> Panel {
  var panel = two_banks(second)
  _ = read_all(edit panel, positions)
  panel.select_bank("second")
  panel
}

test "a slow turn picks up a value that the pot was left just beyond" {
  var panel = switched_after([500, 504])
  expect read_all(edit panel, [500, 496]) == (502, :turn_clockwise)
  expect turn(edit panel, 497, 501) == (502, :turn_clockwise)
  expect turn(edit panel, 502, 507) == (507, :in_step)
  expect turn(edit panel, 508, 1023) == (1023, :in_step)
}

test "a slow turn down picks up a preset" {
  var panel = two_banks(plain)
  _ = read_all(edit panel, [500, 496])
  panel.set("first", 498)
  expect read_all(edit panel, [500, 504]) == (498, :turn_counterclockwise)
  expect turn(edit panel, 503, 499) == (498, :turn_counterclockwise)
  expect turn(edit panel, 498, 493) == (493, :in_step)
  expect turn(edit panel, 492, 0) == (0, :in_step)
}

test "a slow turn picks up a value that an encoder has moved" {
  var panel = two_banks(plain, first: Parameter { ..plain, initial: 600 })
  _ = turn(edit panel, 600, 500)
  panel.move_pot("k", 504)
  expect panel.turn("e", 1, 0s)?.to == 501
  expect read_all(edit panel, [500, 496]) == (501, :turn_clockwise)
  expect turn(edit panel, 497, 506) == (506, :in_step)
  expect turn(edit panel, 507, 1023) == (1023, :in_step)
}

test "a slow turn picks up a value without backing off first" {
  short = Parameter { ..plain, high: 100 }
  pot = Pot { max_position: 100, jitter: 2 }
  var panel = two_banks(Parameter { ..short, initial: 51 }, short, pot)
  _ = read_all(edit panel, [60, 50, 52])
  panel.select_bank("second")
  expect read_all(edit panel, [50]) == (51, :turn_clockwise)
  expect turn(edit panel, 51, 54) == (54, :in_step)
  expect turn(edit panel, 55, 100) == (100, :in_step)
}

test "a crossing that could be noise counts once the pot goes on" {
  var panel = switched_after([500, 504])
  expect read_all(edit panel, [501]) == (502, :turn_clockwise)
  expect panel.move_pot("k", 505) is none
  expect turn(edit panel, 506, 507) == (507, :in_step)
  expect turn(edit panel, 508, 1023) == (1023, :in_step)
}

test "a pot that never reads short of the value in this bank doesn't pick it up" {
  var panel = switched_after([500, 504])
  _ = read_all(edit panel, [505, 503, 507, 504])
  expect turn(edit panel, 505, 1023) == (502, :turn_counterclockwise)
}

test "a slow turn picks up a tapered value" {
  var panel = switched_after([500, 504], Parameter { ..cutoff, initial: 593 })
  expect read_all(edit panel, [500, 496]) == (593, :turn_clockwise)
  expect turn(edit panel, 497, 1023) == (20_000, :in_step)
}

test "a slow turn picks up a value that's within the jitter of an end" {
  var panel = switched_after([1018, 1022], Parameter { ..plain, initial: 1020 })
  expect read_all(edit panel, [1018]) == (1020, :turn_clockwise)
  expect turn(edit panel, 1019, 1023) == (1023, :in_step)
}

test "the hint keeps its way until the value is picked up" {
  var panel = switched_after([500, 504])
  for position in 500..=506 {
    expect read_all(edit panel, [position]) == (502, :turn_clockwise)
  }
}

test "a pot that turns back from a crossing picks the value up that way" {
  var panel = switched_after([500, 504])
  _ = read_all(edit panel, [501, 505])
  expect turn(edit panel, 504, 499) == (499, :in_step)
}

test "noise moves no value when a turn stops just short of it" {
  var panel = switched_after([500, 504])
  _ = read_all(edit panel, [500, 496])
  expect read_all(edit panel, [501, 503, 505, 502, 504]) == (502, :turn_clockwise)
}

test "noise doesn't finish a crossing after a new bank or a preset" {
  var panel = switched_after([500, 504])
  _ = read_all(edit panel, [501, 505])
  value = each(501, 502, 503)
  panel.set("second", value)
  if value == 502 {
    panel.select_bank("first")
    panel.select_bank("second")
  }

  expect panel.show("k")?.hint == :turn_counterclockwise
  expect read_all(edit panel, [508, 504, 507]) == (value, :turn_counterclockwise)
}

test "a preset that's undone before the next reading doesn't cancel a pickup" {
  var panel = switched_after([500, 504])
  _ = read_all(edit panel, [501, 505])
  panel.set("second", 100)
  expect panel.show("k")?.hint == :turn_counterclockwise
  panel.set("second", 502)
  expect panel.show("k")?.hint == :turn_clockwise
  expect panel.move_pot("k", 506) is none
  expect read_all(edit panel, [507]) == (507, :in_step)
}

test "a preset that a reading has seen cancels a pickup, even if it's undone" {
  var panel = switched_after([500, 504])
  _ = read_all(edit panel, [501, 505])
  panel.set("second", 100)
  expect read_all(edit panel, [505]) == (100, :turn_counterclockwise)
  panel.set("second", 502)
  expect panel.show("k")?.hint == :turn_counterclockwise
  expect panel.move_pot("k", 506) is none and panel.move_pot("k", 507) is none
}

test "an end picks up a value beside it, after a turn that's longer than the jitter" {
  var panel = switched_after([5, 1], Parameter { ..plain, initial: 3 })
  expect turn(edit panel, 5, 1) == (3, :turn_counterclockwise)
  expect read_all(edit panel, [0]) == (0, :in_step)
}

test "an end leaves a value beside it, if the marker was already within the jitter of that end" {
  var panel = switched_after([4], Parameter { ..plain, initial: 3 })
  expect read_all(edit panel, [4]) == (3, :turn_counterclockwise)
  for position in reverse 0..=3 { expect panel.move_pot("k", position) is none }
  expect panel.show("k")?.hint == :turn_clockwise
}

test "noise that crosses a value and touches an end leaves it, and the hint points back" {
  var panel = switched_after([1018, 1022], Parameter { ..plain, initial: 1020 })
  expect read_all(edit panel, [1019]) == (1020, :turn_clockwise)
  expect read_all(edit panel, [1023]) == (1020, :turn_counterclockwise)
}
