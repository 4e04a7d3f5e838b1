import knobs { Panel, Parameter, Pot, Takeover, Wheel }
import ./helpers {
  circle, cliff, cutoff, encoder, follow, grabbed_dial, level, one_knob, ring_at, shown_at,
  visit_idle_bank,
}

test "1000 Hz is more than halfway along a cutoff" {
  shown = shown_at(cutoff, 1000)
  expect shown.fraction.to_fixed(3) == "0.566" and shown.knob_fraction == shown.fraction
  expect ring_at(cutoff, 1000, 15) == "#########......"
}

test "a fraction is the value's place, and leaves out notch widths" {
  parameter = each(level, Parameter { ..level, notches: [-300, 0], notch_width: 100 })
  (value, fraction) = each((-600, 0.0), (-450, 0.125), (0, 0.75), (100, 1.0))
  expect shown_at(parameter, value).fraction == fraction
}

test "a point's fraction is exact on the widest ranges" {
  high = cliff.high - each(0, 1, 12_345)
  for place in 1..=999 {
    parameter = Parameter { ..cliff, high, taper: :points([(place, 7)]) }
    expect shown_at(parameter, 7).fraction == F64(place) / 1000.0
  }
}

test "both ends of a bar go by places, and so does a dot" {
  expect ring_at(Parameter { ..level, ring: :bar_from(0) }, -300, 9) == "..#####.."
  expect ring_at(Parameter { ..level, ring: :dot }, -300, 9) == "..#......"
}

test "a place that's halfway between two lights gets the later one" {
  expect ring_at(level, -300, 3) == "##." and ring_at(level, -301, 3) == "#.."
}

// A pot whose first reading was 0.
fn pot(parameter: Parameter, max_position: Int, takeover: Takeover = :jump) -> Panel {
  var panel = one_knob(:pot(Pot { max_position, takeover }), parameter)
  panel.move_pot("k", 0)
  panel
}

test "each third of a pot is a decade of a cutoff" {
  var panel = pot(cutoff, 300)
  expect panel.move_pot("k", 100)?.to == 200
  expect panel.move_pot("k", 150)?.to is some(632 | 633)
  expect panel.move_pot("k", 200)?.to is some(1999..=2001)
  expect follow(edit panel, [300, 0]) == [20_000, 20]

  var midi = pot(cutoff, 127)
  expect follow(edit midi, [1]) == [21]
}

test "a pot picks up a tapered value at its place" {
  var panel = pot(Parameter { ..cutoff, initial: 1000 }, 300, :pickup)
  expect panel.move_pot("k", 150) is none
  shown = panel.show("k") else panic("it has a parameter")
  expect shown.hint == :turn_clockwise and shown.knob_fraction?.to_fixed(3) == "0.500"
  expect panel.move_pot("k", 200)?.to is some(1999..=2001)
}

test "a pot follows straight lines between points" {
  var panel = pot(level, 1000)
  expect follow(edit panel, [125, 500, 875, 750]) == [-450, -150, 50, 0]
}

test "a place that's halfway between two steps gives the higher" {
  var panel = pot(level, 7200)
  expect follow(edit panel, [2, 3, 8, 9]) == [-600, -599, -599, -598]
}

test "a notch is inserted at its value's place" {
  var panel = pot(Parameter { ..level, notches: [0], notch_width: 100 }, 800)
  expect follow(edit panel, [350, 520, 525, 625, 695]) == [-150, -4, 0, 0, 40]
}

test "the finest pot covers the widest tapers" {
  widest = each(cliff, Parameter { ..cutoff, low: 1, high: cliff.high })
  parameter = each(widest, Parameter { ..widest, notches: [5], notch_width: 2_000_000_000_000 })
  var panel = pot(parameter, 0xffff_ffff, each(Takeover.all))
  expect follow(edit panel, [0xffff_ffff, 0]) == [widest.high, widest.low]
}

test "a glide moves a place at half the pot's speed, in one reading or in many" {
  var panel = pot(Parameter { ..cutoff, initial: 40 }, 3000, :glide)
  stride = each(300, 1)
  expect follow(edit panel, List.filled_by(300 / stride, n => (n + 1) * stride)).last()
    is some(56 | 57)
}

test "a glide goes on past where the value started, until the pot meets it" {
  var panel = pot(Parameter { ..level, initial: -300 }, 1000, :glide)
  expect follow(edit panel, [400]) == [-180] and panel.show("k")?.hint == :turn_clockwise
  expect follow(edit panel, [600, 250]) == [-90, -300] and panel.show("k")?.hint == :in_step
}

test "a gliding place chases a pot at twice its speed, and doesn't overtake it" {
  var panel = pot(level, 1000, :glide)
  panel.move_pot("k", 500)
  panel.set("p", 0)
  expect follow(edit panel, [450, 375, 125]) == [-60, -150, -450]
}

test "a gliding place waits at its end for the pot" {
  var panel = pot(Parameter { ..level, initial: 0 }, 1000, :glide)
  expect follow(edit panel, [600, 900, 875, 1000]) == [100, 100, 80, 100]
}

test "a glide stands still while its pot is in a notch" {
  var panel = pot(Parameter { ..level, initial: 0, notches: [-300], notch_width: 100 }, 800, :glide)
  expect follow(edit panel, [175, 225, 275, 345]) == [50, 50, 50, 70]
}

test "a new bank or a preset forgets a glide of less than a step" {
  var panel = pot(Parameter { ..level, initial: 0 }, 1000, :glide)
  expect follow(edit panel, [1, 2]) == [0, 0]
  visit_idle_bank(edit panel)
  expect follow(edit panel, [3, 4, 5, 7]) == [0, 0, 1, 1]
  panel.set("p", 50)
  expect follow(edit panel, [8, 9, 10]) == [50, 50, 51]
}

test "a third of a dial is a decade of a cutoff, in one move or in many" {
  var panel = grabbed_dial(cutoff)
  moves = each(1, 900)
  expect circle(edit panel, List.filled_by(moves, n => 90.0 * F64(n + 1) / F64(moves))).last()
    == 200
}

test "dragging out and back restores the value, however steep the taper" {
  widest = Parameter { ..cutoff, low: 1, high: cliff.high }
  (parameter, initial) = each((cutoff, 12_345), (cliff, 12_345), (widest, widest.high - 1))
  notches: List<knobs.Value> = each([], [initial], [initial - 1, initial + 1])
  var panel = grabbed_dial(Parameter { ..parameter, initial, notches }, each(270, 1_000_000))
  expect circle(edit panel, [-30.0, -7.001, 0.0]).last() == initial
}

test "circling past the end of a taper stays there, and turning back starts from that end" {
  var panel = grabbed_dial(cutoff)
  expect circle(edit panel, [-90.0, 0.0, 120.0, 240.0, 360.0, 270.0, 180.0])[1..]
    is [200, _, 20_000, 20_000, _, 200]
}

test "a drag on a taper goes on from a value that was set in the middle of it" {
  var panel = grabbed_dial(level, 100)
  expect circle(edit panel, [25.0]) == [-300]
  panel.set("p", 0)
  expect circle(edit panel, [25.0, 37.5]) == [0, 50]
}

test "a fast click of an encoder or a wheel moves a cutoff's place, as far as a notch" {
  parameter = Parameter { ..cutoff, initial: 199, notches: each([], [250]) }
  var knob = encoder(parameter)
  var wheel = one_knob(:wheel(Wheel {}), parameter)
  wheel.drag("k", 0.0, 0s)
  values = List.filled_by(3, n => {
    expect knob.turn("k", 1, n * 10ms) == wheel.drag("k", F64(n + 1) * 15.0, n * 10ms)
    knob.value("p")
  })

  if parameter.notches.is_empty() {
    expect values is [200, 282 | 283, 398..=400]
  } else {
    expect values == [200, 250, 250]
  }
}

test "a click that would be one step is still one step, however steep the taper" {
  (fastest_click, pace) = each((999, 100ms), (999, 99ms), (1, 1ms))
  var panel = encoder(Parameter { ..cutoff, initial: 19_000, fastest_click })
  expect panel.turn("k", 1, 0s)?.to == 19_001
  expect panel.turn("k", 1, pace)?.to == 19_002
  expect panel.turn("k", 3, 4 * pace)?.to == 19_005
}

test "the most and the largest clicks stop at the end of the widest taper" {
  parameter = Parameter { ..cliff, initial: 0, fastest_click: 2_000_000_000_000 }
  var panel = encoder(parameter)
  (direction, end) = each((1, cliff.high), (-1, cliff.low))
  panel.turn("k", direction, 0s)
  expect panel.turn("k", direction * 1_000_000, 1ms)?.to == end
}
