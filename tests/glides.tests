// A pot in glide mode, on a linear parameter. tapers.tests has the other tapers.

import knobs { Hint, Pot }
import ./helpers { fader, follow, one_knob }

test "in glide mode the value moves at half speed until the pot meets it" {
  var panel = fader(:glide)
  expect follow(edit panel, [60, 61, 62, 63, 64, 80, 95, 96]) == [80, 80, 81, 81, 82, 90, 95, 96]
}

test "in glide mode the value chases a pot that's going away, and doesn't overtake it" {
  var panel = fader(:glide)
  expect follow(edit panel, [70, 69, 65, 50, 49]) == [80, 78, 70, 50, 49]
}

test "in glide mode the value waits at its end for the pot" {
  var panel = fader(:glide)
  expect follow(edit panel, [0, 60, 99, 100, 90]) == [80, 100, 100, 100, 90]
}

test "obeying a glide's hint can take the value to its end before they meet" {
  var panel = one_knob(:pot(Pot { takeover: :glide }))
  for position in 0..=127 {
    panel.move_pot("k", position)
    expect (panel.value("p") == 100) == (position >= 51)
    expect panel.show("k")?.hint == if position < 127 { Hint.turn_clockwise } else { Hint.in_step }
  }
}

test "a gliding pot can reach its own end without the value" {
  var panel = one_knob(:pot(Pot { takeover: :glide }))
  for position in reverse 0..=13 { panel.move_pot("k", position) }
  expect panel.value("p") == 60
}
