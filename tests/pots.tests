import knobs { Change, Hint, Panel, Parameter, Pot, Takeover }
import ./helpers { follow, one_knob, percent, ten_bit, visit_idle_bank }

// Its positions are the same as its parameter's values, and that starts at 80.
fn fader(takeover: Takeover = :pickup) -> Panel {
  one_knob(:pot(Pot { max_position: 100, takeover }))
}

test "a pot at zero does nothing until it reaches eighty" {
  var panel = fader()
  expect follow(edit panel, [0, 40, 79, 10, 80, 79, 0]) == [80, 80, 80, 80, 80, 79, 0]
}

test "a pot picks up a value that it leaps over, from either side" {
  var panel = fader()
  expect follow(edit panel, [100, 81]) == [80, 80]
  expect panel.move_pot("k", 75) == Change { parameter: "p", from: 80, to: 75 }
  panel.set("p", 90)
  expect follow(edit panel, [76, 95]) == [90, 95]
}

test "neither a first reading nor a repeated one changes a value" {
  var panel = fader(each(Takeover.all))
  expect panel.move_pot("k", 5) is none and panel.move_pot("k", 5) is none
  expect panel.value("p") == 80
}

test "in jump mode the value leaps to a pot that moves" {
  var panel = fader(:jump)
  expect follow(edit panel, [0, 1]) == [80, 1]
}

test "a pot that was turned in another bank has to pick up again" {
  var panel = fader()
  expect follow(edit panel, [80, 70]) == [80, 70]
  panel.select_bank("idle")
  expect follow(edit panel, [10]) == [70]
  panel.select_bank("main")
  expect follow(edit panel, [10, 11, 71]) == [70, 70, 71]
}

test "a coarse pot picks up a value that lies between two of its positions" {
  var panel = one_knob(:pot(Pot {}), Parameter { ..percent, high: 12_700, initial: 150 })
  expect follow(edit panel, [0, 1, 2]) == [150, 150, 200]
}

test "the finest pot covers the widest parameter" {
  widest = Parameter { name: "p", low: -1_000_000_000_000, high: 1_000_000_000_000 }
  var panel = one_knob(:pot(Pot { max_position: 0xffff_ffff }), widest)
  expect follow(edit panel, [0, 0xffff_ffff, 0]) == [widest.low, widest.high, widest.low]
}

test "a position that the pot doesn't have is refused, and isn't remembered" {
  var panel = fader()
  panel.move_pot("k", 0)
  expect panel.move_pot("k", each(-1, 101)) fails :bad_position("k", _)
  expect panel.move_pot("other", 1) fails :unknown_knob("other")
  expect follow(edit panel, [1]) == [80]
}

test "in glide mode the value moves at half speed until the pot meets it" {
  var panel = fader(:glide)
  expect follow(edit panel, [60, 61, 62, 63, 64, 80, 95, 96]) == [80, 80, 81, 81, 82, 90, 95, 96]
}

test "in glide mode the value chases a pot that's going away, and doesn't overtake it" {
  var panel = fader(:glide)
  expect follow(edit panel, [70, 69, 65, 50, 49]) == [80, 78, 70, 50, 49]
}

test "in glide mode the value waits at its end for the pot" {
  var panel = fader(:glide)
  expect follow(edit panel, [0, 60, 99, 100, 90]) == [80, 100, 100, 100, 90]
}

fn noisy_fader(takeover: Takeover) -> Panel {
  one_knob(:pot(Pot { max_position: 100, takeover, jitter: 2 }))
}

test "jitter is ignored, but a steady turn keeps every position" {
  var panel = noisy_fader(:pickup)
  expect follow(edit panel, [80, 81, 79, 82, 78]) == [80, 80, 80, 80, 80]
  expect follow(edit panel, [83, 84, 82, 85, 83, 82, 81]) == [83, 84, 84, 85, 85, 82, 81]
}

test "jitter doesn't undo a preset, or change a value after a bank switch" {
  var panel = noisy_fader(each(:jump, :glide))
  expect follow(edit panel, [80, 50]) == [80, 50]
  panel.set("p", 10)
  expect follow(edit panel, [49, 48]) == [10, 10]

  panel.set("p", 50)
  visit_idle_bank(edit panel)
  expect follow(edit panel, [49, 48]) == [50, 50]
}

test "a release that's refused doesn't put a pot at rest" {
  var panel = noisy_fader(:pickup)
  expect follow(edit panel, [80, 50]) == [80, 50]
  expect panel.release("k") fails :wrong_kind("k")
  expect follow(edit panel, [49]) == [49]
}

test "a noisy pot still reaches its end" {
  var panel = noisy_fader(:pickup)
  panel.set("p", 99)
  expect follow(edit panel, [99, 100, 99, 98]) == [99, 100, 100, 100]
}

fn ten_bit_fader(takeover: Takeover, initial: Int) -> Panel {
  one_knob(:pot(Pot { ..ten_bit, takeover }), Parameter { name: "p", high: 1023, initial })
}

test "jitter that touches an end doesn't undo a preset" {
  var panel = ten_bit_fader(each(Takeover.all), 0)
  (start, noise) = each((2, [3, 0]), (1021, [1020, 1023]))
  panel.move_pot("k", start)
  panel.set("p", 800)
  expect follow(edit panel, noise) == [800, 800]
}

test "jitter that touches an end doesn't change a value at start-up, or after a bank switch" {
  var panel = ten_bit_fader(each(Takeover.all), 800)
  expect follow(edit panel, [2, 3, 0]) == [800, 800, 800]
  panel.select_bank("idle")
  expect follow(edit panel, [1023, 1021]) == [800, 800]
  panel.select_bank("main")
  expect follow(edit panel, [1020, 1023]) == [800, 800]
}

test "a pot at rest leaves any value alone, at every position" {
  (takeover, is_preset) = (each(Takeover.all), each(true, false))
  for low in 0..=98 {
    for value in 0..=100 {
      for rest in low..=low + 2 {
        var panel = noisy_fader(takeover)
        _ = follow(edit panel, [(rest + 50) % 100, rest])
        if is_preset and panel.value("p") == value { continue }
        panel.set("p", value)
        if not is_preset { visit_idle_bank(edit panel) }
        expect follow(edit panel, [low + 1, low, low + 2, low]).all(now => now == value)
      }
    }
  }
}

test "a pot stays at rest when a preset brings back the value that it left" {
  var panel = noisy_fader(each(Takeover.all))
  expect follow(edit panel, [80, 50]) == [80, 50]
  panel.set("p", 10)
  expect follow(edit panel, [50]) == [10]
  panel.set("p", 50)
  expect follow(edit panel, [49, 48]) == [50, 50]
}

test "a steady turn takes a noisy pot all the way to either end" {
  var panel = noisy_fader(each(Takeover.all))
  expect follow(edit panel, [80, 97, 98, 99, 100]) == [80, 97, 98, 99, 100]
  expect follow(edit panel, [3, 2, 1, 0]) == [3, 2, 1, 0]
}

test "a pot at rest beside an end can still be brought into step" {
  var panel = ten_bit_fader(:pickup, 800)
  panel.move_pot("k", 2)
  (value, hint) = each((0, Hint.in_step), (1, Hint.turn_clockwise))
  panel.set("p", value)
  expect follow(edit panel, [1, 0]) == [value, value] and panel.show("k")?.hint == hint
  expect follow(edit panel, [4, 5, 0]) == [value, 5, 0]
}

test "a nudge that's smaller than the jitter counts once noise adds to it, if it began at rest" {
  var panel = noisy_fader(:jump)
  expect follow(edit panel, [50, 52]) == [80, 80]
  panel.set("p", 10)
  expect follow(edit panel, [53, 54]) == [10, 10]
  panel.set("p", 20)
  expect follow(edit panel, [55]) == [55]
}

// The turn ends by falling back to 48, which is too little to tell from jitter.
fn fallen_back(takeover: Takeover) -> Panel {
  var panel = noisy_fader(takeover)
  expect follow(edit panel, [80, 20, 50, 48]) == [80, 20, 50, 50]
  panel
}

test "noise doesn't finish a turn after a new bank or a preset" {
  var panel = fallen_back(each(Takeover.all))
  value = each(49, 90)
  panel.set("p", value)
  if each(true, false) { visit_idle_bank(edit panel) }
  expect follow(edit panel, [48, 47, 46, 48]) == [value, value, value, value]
}

test "noise doesn't finish a steady turn that was made while the pot had no parameter" {
  var panel = noisy_fader(each(Takeover.all))
  panel.select_bank("idle")
  for position in 0..=32 { panel.move_pot("k", position) }
  panel.select_bank("main")
  expect follow(edit panel, [32, 33, 34]) == [80, 80, 80]
}

test "a turn counts once it's more than the jitter from where the pot was left" {
  var panel = fallen_back(:jump)
  panel.set("p", 90)
  expect follow(edit panel, [47, 46, 45, 44]) == [90, 90, 45, 44]
}

test "the marker catches up with a pot that was left beyond the value" {
  var panel = fallen_back(:pickup)
  panel.set("p", 49)
  expect follow(edit panel, [47]) == [49] and panel.show("k")?.hint == :turn_clockwise
  expect follow(edit panel, [49, 50, 51]) == [49, 49, 51]
}

test "a pot picks up a value that it crosses from its last reading, wherever it was left" {
  var panel = fallen_back(:pickup)
  panel.set("p", 49)
  expect follow(edit panel, [50, 47]) == [49, 47]
}

test "a pot that's in step keeps its hold on the value through noise and a visit to another bank" {
  var panel = fallen_back(:pickup)
  visit_idle_bank(edit panel)
  expect follow(edit panel, [47, 46, 30]) == [47, 46, 30]
}

test "a slow turn is seen while something else keeps changing the value" {
  var panel = fallen_back(:jump)
  values = [47, 46, 45].map(position => {
    panel.set("p", position + 40)
    follow(edit panel, [position])[0]
  })

  expect values == [87, 86, 45]
}

test "a late echo is a preset, so a pickup pot lets go unless it's left out" {
  (is_echoed, expected) = each((true, 12), (false, 60))
  var panel = one_knob(:pot(Pot {}), Parameter { name: "p", high: 127, initial: 10 })
  var echo: Int? = none
  for position in 10..=60 {
    change = panel.move_pot("k", position)
    if is_echoed and echo is some(value) { panel.set("p", value) }
    echo = change?.to
  }

  expect panel.value("p") == expected
}

test "obeying a glide's hint can take the value to its end before they meet" {
  var panel = one_knob(:pot(Pot { takeover: :glide }))
  for position in 0..=127 {
    panel.move_pot("k", position)
    expect (panel.value("p") == 100) == (position >= 51)
    expect panel.show("k")?.hint == if position < 127 { Hint.turn_clockwise } else { Hint.in_step }
  }
}

test "a gliding pot can reach its own end without the value" {
  var panel = one_knob(:pot(Pot { takeover: :glide }))
  for position in reverse 0..=13 { panel.move_pot("k", position) }
  expect panel.value("p") == 60
}
