import knobs { Change, Panel, Parameter, Pot, Takeover }
import ./helpers { one_knob, percent }

// Its positions are the same as its parameter's values, and that starts at 80.
fn fader(takeover: Takeover = :pickup) -> Panel {
  one_knob(:pot(Pot { max_position: 100, takeover }))
}

// Returns the value after each reading.
fn follow(edit panel: Panel, positions: [Int]) -> List<Int> {
  positions.map(position => {
    panel.move_pot("k", position)
    panel.value("p")
  })
}

test "a pot at zero does nothing until it reaches eighty" {
  var panel = fader()
  expect follow(edit panel, [0, 40, 79, 10, 80, 79, 0]) == [80, 80, 80, 80, 80, 79, 0]
}

test "a pot picks up a value that it leaps over, from either side" {
  var panel = fader()
  expect follow(edit panel, [100, 81]) == [80, 80]
  expect panel.move_pot("k", 75) == Change { parameter: "p", from: 80, to: 75 }
  panel.set("p", 90)
  expect follow(edit panel, [76, 95]) == [90, 95]
}

test "neither a first reading nor a repeated one changes a value" {
  var panel = fader(each(Takeover.all))
  expect panel.move_pot("k", 5) is none and panel.move_pot("k", 5) is none
  expect panel.value("p") == 80
}

test "in jump mode the value leaps to a pot that moves" {
  var panel = fader(:jump)
  expect follow(edit panel, [0, 1]) == [80, 1]
}

test "a pot that was turned in another bank has to pick up again" {
  var panel = fader()
  expect follow(edit panel, [80, 70]) == [80, 70]
  panel.select_bank("idle")
  expect follow(edit panel, [10]) == [70]
  panel.select_bank("main")
  expect follow(edit panel, [10, 11, 71]) == [70, 70, 71]
}

test "a coarse pot picks up a value that lies between two of its positions" {
  var panel = one_knob(:pot(Pot {}), Parameter { ..percent, high: 12_700, initial: 150 })
  expect follow(edit panel, [0, 1, 2]) == [150, 150, 200]
}

test "the finest pot covers the widest parameter" {
  widest = Parameter { name: "p", low: -1_000_000_000_000, high: 1_000_000_000_000 }
  var panel = one_knob(:pot(Pot { max_position: 0xffff_ffff }), widest)
  expect follow(edit panel, [0, 0xffff_ffff, 0]) == [widest.low, widest.high, widest.low]
}

test "a position that the pot doesn't have is refused, and isn't remembered" {
  var panel = fader()
  panel.move_pot("k", 0)
  expect panel.move_pot("k", each(-1, 101)) fails :bad_position("k", _)
  expect panel.move_pot("other", 1) fails :unknown_knob("other")
  expect follow(edit panel, [1]) == [80]
}

test "in glide mode the value moves at half speed until the pot meets it" {
  var panel = fader(:glide)
  expect follow(edit panel, [60, 61, 62, 63, 64, 80, 95, 96]) == [80, 80, 81, 81, 82, 90, 95, 96]
}

test "in glide mode the value chases a pot that's going away, and doesn't overtake it" {
  var panel = fader(:glide)
  expect follow(edit panel, [70, 69, 65, 50, 49]) == [80, 78, 70, 50, 49]
}

test "in glide mode the value waits at its end for the pot" {
  var panel = fader(:glide)
  expect follow(edit panel, [0, 60, 99, 100, 90]) == [80, 100, 100, 100, 90]
}

fn noisy_fader(takeover: Takeover) -> Panel {
  one_knob(:pot(Pot { max_position: 100, takeover, jitter: 2 }))
}

test "jitter is ignored, but a steady turn keeps every position" {
  var panel = noisy_fader(:pickup)
  expect follow(edit panel, [80, 81, 79, 82, 78]) == [80, 80, 80, 80, 80]
  expect follow(edit panel, [83, 84, 82, 85, 83, 82, 81]) == [83, 84, 84, 85, 85, 82, 81]
}

test "jitter doesn't undo a preset, or change a value after a bank switch" {
  var panel = noisy_fader(each(:jump, :glide))
  expect follow(edit panel, [80, 50]) == [80, 50]
  panel.set("p", 10)
  expect follow(edit panel, [49, 48]) == [10, 10]

  panel.set("p", 50)
  panel.select_bank("idle")
  panel.select_bank("main")
  expect follow(edit panel, [49, 48]) == [50, 50]
}

test "a noisy pot still reaches its end" {
  var panel = noisy_fader(:pickup)
  panel.set("p", 99)
  expect follow(edit panel, [99, 100, 99, 98]) == [99, 100, 100, 100]
}
