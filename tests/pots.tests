// A pot's readings, and jump mode. Pickup, glides and jitter each have a file of their own.

import knobs { Parameter, Pot, Takeover }
import ./helpers { fader, follow, one_knob }

test "neither a first reading nor a repeated one changes a value" {
  var panel = fader(each(Takeover.all))
  expect panel.move_pot("k", 5) is none and panel.move_pot("k", 5) is none
  expect panel.value("p") == 80
}

test "in jump mode the value leaps to a pot that moves" {
  var panel = fader(:jump)
  expect follow(edit panel, [0, 1]) == [80, 1]
}

test "the finest pot covers the widest parameter" {
  widest = Parameter { name: "p", low: -1_000_000_000_000, high: 1_000_000_000_000 }
  var panel = one_knob(:pot(Pot { max_position: 0xffff_ffff }), widest)
  expect follow(edit panel, [0, 0xffff_ffff, 0]) == [widest.low, widest.high, widest.low]
}

test "a position that the pot doesn't have is refused, and isn't remembered" {
  var panel = fader()
  panel.move_pot("k", 0)
  expect panel.move_pot("k", each(-1, 101)) fails :bad_position("k", _)
  expect panel.move_pot("other", 1) fails :unknown_knob("other")
  expect follow(edit panel, [1]) == [80]
}
