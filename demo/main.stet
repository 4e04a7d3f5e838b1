// A small synthesizer panel, with a scripted hand in place of real hardware.

import knobs { Bank, Dial, Encoder, Hint, Knob, Panel, Parameter, Pot, Signals }

fn synthesizer() -> Panel {
  parameters = [
    Parameter { name: "volume", high: 100, initial: 80 },
    Parameter { name: "reverb", high: 100 },
    Parameter { name: "pan", low: -50, high: 50, initial: -45, notches: [0], ring: :bar_from(0) },
    Parameter { name: "drive", high: 10, initial: 2 },
    Parameter { name: "cutoff", low: 20, high: 20_000, initial: 1000, taper: :logarithmic },
  ]

  controls = [
    Knob { name: "fader", kind: :pot(Pot { max_position: 127 }) },
    Knob { name: "encoder", kind: :encoder(Encoder {}) },
    Knob { name: "screen", kind: :dial(Dial {}) },
  ]

  banks = [
    Bank { name: "effects", assignments: [("fader", "reverb"), ("screen", "drive")] },
    Bank { name: "mixer", assignments: [("fader", "volume"), ("encoder", "pan")] },
    Bank { name: "filter", assignments: [("fader", "cutoff"), ("screen", "cutoff")] },
  ]

  Panel(parameters, controls, banks)
}

table advice(hint: Hint) -> Str {
  :in_step               => ""
  :turn_clockwise        => "  turn up"
  :turn_counterclockwise => "  turn down"
  :unknown               => "  move the knob"
}

fn draw(panel: Panel, knob: Str, caption: Str) {
  shown = panel.show(knob, lights: 21) else return
  ring = shown.ring.map(is_on => if is_on { "#" } else { "." }).join("")
  value = "{shown.value}".pad_start(3)
  Console.print(
    "  {caption.pad_end(18)}{shown.parameter.pad_end(7)}{ring} {value}{advice(shown.hint)}"
  )
}

// One clockwise click, with a bounce as each contact closes.
fn click(edit panel: Panel, at: Duration) {
  for pins in "01 11 01 00 01 00 10 11".words() {
    panel.feed("encoder", Signals { a: pins[0] == '1', b: pins[1] == '1' }, at)
  }
}

fn circle_the_dial(edit panel: Panel) {
  Console.print("A finger circles a dial, and goes on past its end.")
  for degrees in [0, 90, 180, 270, 360, 450, 400] {
    panel.drag("screen", F64(degrees), 0s)
    draw(panel, "screen", "{degrees} degrees")
  }

  panel.release("screen")
}

fn pick_up_the_volume(edit panel: Panel) {
  Console.print("The fader is at zero when a new bank gives it the volume.")
  panel.move_pot("fader", 0)
  draw(panel, "fader", "position 0")
  panel.select_bank("mixer")
  for position in [0, 60, 104, 60] {
    panel.move_pot("fader", position)
    draw(panel, "fader", "position {position}")
  }
}

fn spin_to_the_center(edit panel: Panel) {
  Console.print("A noisy encoder is turned slowly, and then spun at the center notch.")
  var now = 0s
  for (count, pace) in [(1, 500ms), (1, 500ms), (5, 15ms), (5, 15ms), (10, 15ms), (1, 500ms)] {
    for _ in 0..count {
      now += pace
      click(edit panel, now)
    }

    draw(panel, "encoder", "{count.with_noun("click")} at {pace}")
  }
}

fn sweep_the_filter(edit panel: Panel) {
  Console.print("The fader picks up a logarithmic cutoff, where each octave has the same travel.")
  panel.select_bank("filter")
  for position in [60, 85, 127, 42, 1, 0] {
    panel.move_pot("fader", position)
    draw(panel, "fader", "position {position}")
  }
}

fn home_in(edit panel: Panel) {
  Console.print("A finger drags the cutoff too far, and holds Shift to come back to 440.")
  for (degrees, is_shift_held) in [
    (0, false),
    (60, false),
    (122, false),
    (116, true),
    (110, true),
  ] {
    panel.set_fine_mode(is_shift_held)
    panel.drag("screen", F64(degrees), 0s)
    draw(panel, "screen", "{degrees} degrees{if panel.is_in_fine_mode() { ", fine" } else { "" }}")
  }

  panel.release("screen")
}

fn main() {
  var panel = synthesizer()
  circle_the_dial(edit panel)
  pick_up_the_volume(edit panel)
  spin_to_the_center(edit panel)
  sweep_the_filter(edit panel)
  home_in(edit panel)
}
