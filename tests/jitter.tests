// Telling a pot's noise from a turn.

import knobs { Hint, Panel, Parameter, Pot, Takeover }
import ./helpers { fader, follow, one_knob, ten_bit, visit_idle_bank }

fn noisy_fader(takeover: Takeover) -> Panel { fader(takeover, jitter: 2) }

fn ten_bit_fader(takeover: Takeover, initial: Int) -> Panel {
  one_knob(:pot(Pot { ..ten_bit, takeover }), Parameter { name: "p", high: 1023, initial })
}

test "jitter is ignored, but a steady turn keeps every position" {
  var panel = noisy_fader(:pickup)
  expect follow(edit panel, [80, 81, 79, 82, 78]) == [80, 80, 80, 80, 80]
  expect follow(edit panel, [83, 84, 82, 85, 83, 82, 81]) == [83, 84, 84, 85, 85, 82, 81]
}

test "jitter doesn't undo a preset, or change a value after a bank switch" {
  var panel = noisy_fader(each(:jump, :glide))
  expect follow(edit panel, [80, 50]) == [80, 50]
  panel.set("p", 10)
  expect follow(edit panel, [49, 48]) == [10, 10]

  panel.set("p", 50)
  visit_idle_bank(edit panel)
  expect follow(edit panel, [49, 48]) == [50, 50]
}

test "a release that's refused doesn't put a pot at rest" {
  var panel = noisy_fader(:pickup)
  expect follow(edit panel, [80, 50]) == [80, 50]
  expect panel.release("k") fails :wrong_kind("k")
  expect follow(edit panel, [49]) == [49]
}

test "a noisy pot still reaches its end" {
  var panel = noisy_fader(:pickup)
  panel.set("p", 99)
  expect follow(edit panel, [99, 100, 99, 98]) == [99, 100, 100, 100]
}

test "jitter that touches an end doesn't undo a preset" {
  var panel = ten_bit_fader(each(Takeover.all), 0)
  (start, noise) = each((2, [3, 0]), (1021, [1020, 1023]))
  panel.move_pot("k", start)
  panel.set("p", 800)
  expect follow(edit panel, noise) == [800, 800]
}

test "jitter that touches an end doesn't change a value at start-up, or after a bank switch" {
  var panel = ten_bit_fader(each(Takeover.all), 800)
  expect follow(edit panel, [2, 3, 0]) == [800, 800, 800]
  panel.select_bank("idle")
  expect follow(edit panel, [1023, 1021]) == [800, 800]
  panel.select_bank("main")
  expect follow(edit panel, [1020, 1023]) == [800, 800]
}

test "a pot at rest leaves any value alone, at every position" {
  (takeover, is_preset) = (each(Takeover.all), each(true, false))
  for low in 0..=98 {
    for value in 0..=100 {
      for rest in low..=low + 2 {
        var panel = noisy_fader(takeover)
        _ = follow(edit panel, [(rest + 50) % 100, rest])
        if is_preset and panel.value("p") == value { continue }
        panel.set("p", value)
        if not is_preset { visit_idle_bank(edit panel) }
        expect follow(edit panel, [low + 1, low, low + 2, low]).all(now => now == value)
      }
    }
  }
}

test "a pot stays at rest when a preset brings back the value that it left" {
  var panel = noisy_fader(each(Takeover.all))
  expect follow(edit panel, [80, 50]) == [80, 50]
  panel.set("p", 10)
  expect follow(edit panel, [50]) == [10]
  panel.set("p", 50)
  expect follow(edit panel, [49, 48]) == [50, 50]
}

test "a steady turn takes a noisy pot all the way to either end" {
  var panel = noisy_fader(each(Takeover.all))
  expect follow(edit panel, [80, 97, 98, 99, 100]) == [80, 97, 98, 99, 100]
  expect follow(edit panel, [3, 2, 1, 0]) == [3, 2, 1, 0]
}

test "a pot at rest beside an end can still be brought into step" {
  var panel = ten_bit_fader(:pickup, 800)
  panel.move_pot("k", 2)
  (value, hint) = each((0, Hint.in_step), (1, Hint.turn_clockwise))
  panel.set("p", value)
  expect follow(edit panel, [1, 0]) == [value, value] and panel.show("k")?.hint == hint
  expect follow(edit panel, [4, 5, 0]) == [value, 5, 0]
}

test "a nudge that's smaller than the jitter counts once noise adds to it, if it began at rest" {
  var panel = noisy_fader(:jump)
  expect follow(edit panel, [50, 52]) == [80, 80]
  panel.set("p", 10)
  expect follow(edit panel, [53, 54]) == [10, 10]
  panel.set("p", 20)
  expect follow(edit panel, [55]) == [55]
}

// The turn ends by falling back to 48, which is too little to tell from jitter.
fn fallen_back(takeover: Takeover) -> Panel {
  var panel = noisy_fader(takeover)
  expect follow(edit panel, [80, 20, 50, 48]) == [80, 20, 50, 50]
  panel
}

test "noise doesn't finish a turn after a new bank or a preset" {
  var panel = fallen_back(each(Takeover.all))
  value = each(49, 90)
  panel.set("p", value)
  if each(true, false) { visit_idle_bank(edit panel) }
  expect follow(edit panel, [48, 47, 46, 48]) == [value, value, value, value]
}

test "noise doesn't finish a steady turn that was made while the pot had no parameter" {
  var panel = noisy_fader(each(Takeover.all))
  panel.select_bank("idle")
  for position in 0..=32 { panel.move_pot("k", position) }
  panel.select_bank("main")
  expect follow(edit panel, [32, 33, 34]) == [80, 80, 80]
}

test "a turn counts once it's more than the jitter from where the pot was left" {
  var panel = fallen_back(:jump)
  panel.set("p", 90)
  expect follow(edit panel, [47, 46, 45, 44]) == [90, 90, 45, 44]
}

test "the marker catches up with a pot that was left beyond the value" {
  var panel = fallen_back(:pickup)
  panel.set("p", 49)
  expect follow(edit panel, [47]) == [49] and panel.show("k")?.hint == :turn_clockwise
  expect follow(edit panel, [49, 50, 51]) == [49, 49, 51]
}

test "a pot picks up a value that it crosses from its last reading, wherever it was left" {
  var panel = fallen_back(:pickup)
  panel.set("p", 49)
  expect follow(edit panel, [50, 47]) == [49, 47]
}

test "a pot that's in step keeps its hold on the value through noise and a visit to another bank" {
  var panel = fallen_back(:pickup)
  visit_idle_bank(edit panel)
  expect follow(edit panel, [47, 46, 30]) == [47, 46, 30]
}

test "a slow turn is seen while something else keeps changing the value" {
  var panel = fallen_back(:jump)
  values = [47, 46, 45].map(position => {
    panel.set("p", position + 40)
    follow(edit panel, [position])[0]
  })

  expect values == [87, 86, 45]
}
