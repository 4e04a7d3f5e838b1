import knobs { Encoder, Indicator, Parameter }
import ./helpers { cliff, cutoff, level, one_knob }

fn shown_at(parameter: Parameter, value: Int, lights: Size = 0) -> Indicator {
  panel = one_knob(:encoder(Encoder {}), Parameter { ..parameter, initial: value })
  panel.show("k", lights) else panic("it has a parameter")
}

fn ring_of(shown: Indicator) -> Text {
  shown.ring.map(is_on => if is_on { "#" } else { "." }).join("")
}

test "1000 Hz is more than halfway along a cutoff" {
  shown = shown_at(cutoff, 1000, lights: 15)
  expect shown.fraction.to_fixed(3) == "0.566" and shown.knob_fraction == shown.fraction
  expect ring_of(shown) == "#########......"
}

test "a fraction is the value's place, and leaves out notch widths" {
  parameter = each(level, Parameter { ..level, notches: [-300, 0], notch_width: 100 })
  (value, fraction) = each((-600, 0.0), (-450, 0.125), (0, 0.75), (100, 1.0))
  expect shown_at(parameter, value).fraction == fraction
}

test "a point's fraction is exact on the widest ranges" {
  high = cliff.high - each(0, 1, 12_345)
  for place in 1..=999 {
    parameter = Parameter { ..cliff, high, taper: :points([(place, 7)]) }
    expect shown_at(parameter, 7).fraction == F64(place) / 1000.0
  }
}

test "both ends of a bar go by places, and so does a dot" {
  expect ring_of(shown_at(Parameter { ..level, ring: :bar_from(0) }, -300, 9)) == "..#####.."
  expect ring_of(shown_at(Parameter { ..level, ring: :dot }, -300, 9)) == "..#......"
}

test "a place that's halfway between two lights gets the later one" {
  expect ring_of(shown_at(level, -300, 3)) == "##." and ring_of(shown_at(level, -301, 3)) == "#.."
}
