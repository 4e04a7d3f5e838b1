// Whole sessions on a panel whose knobs share parameters, beside a model that follows the spec's
// words and calls nothing of the package's.

import knobs { Bank, Dial, Encoder, Hint, Knob, Panel, Parameter, Pot, Signals, Wheel }

// Each parameter has ten values, so that knobs often meet them.
type Digit = Int where 0 <= it <= 9
type Name = gain | pan | hue
type Page = first | second
type Fader = left | right

type Step =
  | select(Page)
  | preset(Name, Digit)
  | slide(Fader, Digit)
  // Each of these is one slow click, clockwise or not. The digit is the bounces on each edge.
  | click(Bool, Digit)
  | drag_wheel(Bool)
  | drag_dial(Bool)

fn assignments(page: Page) -> List<(Text, Text)> {
  match page {
    :first => [("left", "gain"), ("right", "gain"), ("encoder", "gain"), ("wheel", "hue")]
    :second => [("left", "pan"), ("encoder", "hue"), ("wheel", "pan"), ("dial", "gain")]
  }
}

fn new_panel() -> Panel {
  parameters =
    Name.all.map(name => Parameter { name: name.name, high: 9, wraps: name == :hue, notches: [4] })
  controls = [
    Knob { name: "left", kind: :pot(Pot { max_position: 9 }) },
    Knob { name: "right", kind: :pot(Pot { max_position: 9 }) },
    Knob { name: "encoder", kind: :encoder(Encoder {}) },
    Knob { name: "wheel", kind: :wheel(Wheel { clicks_per_turn: 12 }) },
    Knob { name: "dial", kind: :dial(Dial {}) },
  ]

  Panel(parameters, controls, Page.all.map(page => Bank {
    name: page.name,
    assignments: assignments(page),
  }))
}

fn perform(edit panel: Panel, step: Step, at: Duration) {
  match step {
    :select(page) => panel.select_bank(page.name)
    :preset(name, value) => panel.set(name.name, value)
    :slide(fader, position) => _ = panel.move_pot(fader.name, position)
    :click(is_clockwise, bounces) => click(edit panel, is_clockwise, bounces, at)
    :drag_wheel(is_clockwise) => stroke(edit panel, "wheel", is_clockwise, at)
    :drag_dial(is_clockwise) => stroke(edit panel, "dial", is_clockwise, at)
  }
}

fn click(edit panel: Panel, is_clockwise: Bool, bounces: Int, at: Duration) {
  var signals = Signals { a: true, b: true }
  for edge in 0..4 {
    for _ in 0..2 * bounces + 1 {
      if (edge % 2 == 0) == is_clockwise {
        signals.a = not signals.a
      } else {
        signals.b = not signals.b
      }

      panel.feed("encoder", signals, at)
    }
  }
}

// Drags by 30 degrees, across the angle where the numbers start again.
fn stroke(edit panel: Panel, knob: Str, is_clockwise: Bool, at: Duration) {
  panel.drag(knob, if is_clockwise { 350.0 } else { 20.0 }, at)
  panel.drag(knob, if is_clockwise { 20.0 } else { 350.0 }, at)
  panel.release(knob)
}

type Model {
  page: Page = :first,
  values: Map<Text, Int> = Map.of_pairs([("gain", 0), ("pan", 0), ("hue", 0)]),
  positions: Map<Text, Int> = Map(),
}

fn Model.target(self, knob: Str) -> Text? {
  assignments(@page).first_where(pair => pair.0 == knob)?.1
}

fn Model.perform(edit self, step: Step) {
  match step {
    :select(page) => @page = page
    :preset(name, value) => @values[name.name] = value
    :slide(fader, position) => @slide(fader.name, position)
    :click(is_clockwise, _) => @step("encoder", is_clockwise)
    :drag_wheel(is_clockwise) => @step("wheel", is_clockwise)
    :drag_dial(is_clockwise) => @step("dial", is_clockwise)
  }
}

// The fader goes a position at a time, and carries the value along once it's on it.
fn Model.slide(edit self, fader: Str, to: Int) {
  var position = @positions.put(fader, to) else return
  name = @target(fader) else return
  while position != to {
    next = position + (to - position).sign()
    if @values[name] == position { @values[name] = next }
    position = next
  }
}

fn Model.step(edit self, knob: Str, is_clockwise: Bool) {
  name = @target(knob) else return
  next = @values[name] + if is_clockwise { 1 } else { -1 }
  if 0 <= next <= 9 {
    @values[name] = next
  } else if name == "hue" {
    @values[name] = 9 - @values[name]
  }
}

fn Model.hint(self, fader: Str) -> Hint? {
  value = @values[try @target(fader)]
  position = @positions.get(fader) else return :unknown
  if position == value { return :in_step }
  if position < value { :turn_clockwise } else { :turn_counterclockwise }
}

test "a session on a shared panel agrees with the model" (steps: List<Step>) {
  var panel = new_panel(), model = Model {}
  for n, step in steps {
    perform(edit panel, step, n * 1s)
    model.perform(step)
    for name, value in model.values { expect panel.value(name) == value }
    for fader in Fader.all {
      expect panel.show(fader.name)?.hint == model.hint(fader.name)
    }
  }
}
