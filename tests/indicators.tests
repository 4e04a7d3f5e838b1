import knobs { Dial, Encoder, Hint, Indicator, Panel, Parameter, Pot, Wheel }
import ./helpers { one_knob, percent, ring_at }

fn hint(panel: Panel) -> Hint? { panel.show("k")?.hint }

test "an indicator shows the value, and where the pot points" {
  var panel = one_knob(:pot(Pot { max_position: 1000 }), Parameter { ..percent, notches: [80] })
  panel.move_pot("k", 0)
  expect panel.show("k", 3) == Indicator {
    parameter: "p",
    value: 80,
    fraction: 0.8,
    knob_fraction: 0.0,
    hint: :turn_clockwise,
    is_on_notch: true,
    ring: [true, true, true],
  }
}

test "an indicator measures from the low end, whatever the step" {
  gain = Parameter { name: "p", low: -60, high: 12, step: 3, initial: -6, ring: :bar_from(-42) }
  var panel = one_knob(:pot(Pot {}), Parameter { ..gain, notches: [0] })
  panel.move_pot("k", 127)
  expect panel.show("k", 5) == Indicator {
    parameter: "p",
    value: -6,
    fraction: 0.75,
    knob_fraction: 1.0,
    hint: :turn_counterclockwise,
    is_on_notch: false,
    ring: [false, true, true, true, false],
  }
}

test "a pot's hint leads to the value, and changes with a preset" {
  var panel = one_knob(:pot(Pot { max_position: 100 }))
  expect hint(panel) == :unknown and panel.show("k")?.knob_fraction is none
  panel.move_pot("k", 100)
  expect hint(panel) == :turn_counterclockwise
  panel.move_pot("k", 80)
  expect hint(panel) == :in_step
  panel.set("p", 81)
  expect hint(panel) == :turn_clockwise
}

test "a knob without ends is always in step" {
  expect hint(one_knob(each(:encoder(Encoder {}), :wheel(Wheel {}), :dial(Dial {})))) == :in_step
}

test "a knob without a parameter shows nothing" {
  var panel = one_knob(:pot(Pot {}))
  panel.select_bank("idle")
  expect panel.show("k") is none
  expect panel.show("other") fails :unknown_knob("other")
}

test "a bar grows from the low end to the nearest light" {
  expect [0, 12, 13, 50, 100].map(value => ring_at(percent, value, 5))
    == ["#....", "#....", "##...", "###..", "#####"]

  expect ring_at(percent, 50, 1) == "#" and ring_at(percent, 50, 0) == ""
}

test "a bar can grow both ways from a value, which has to be in range" {
  pan = Parameter { name: "p", low: -50, high: 50, ring: :bar_from(0) }
  expect [-50, 0, 25].map(value => ring_at(pan, value, 5)) == ["###..", "..#..", "..##."]
  expect ring_at(Parameter { ..pan, ring: :bar_from(51) }, 0, 5) fails :bad_value("p", 51)
}

test "a dot goes round a closed ring for a parameter that wraps" {
  hue = Parameter { name: "p", high: 359, wraps: true, ring: :dot }
  expect [0, 89, 90, 180, 359].map(value => ring_at(hue, value, 4))
    == ["#...", "#...", ".#..", "..#.", "...#"]
}
