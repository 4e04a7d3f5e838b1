// Whole sessions on a panel whose knobs share parameters, beside a model that follows the spec's
// words and calls nothing of the package's.

import knobs { Bank, Dial, Encoder, Hint, Knob, Panel, Parameter, Pot, Signals, Takeover, Wheel }

// Each parameter has ten values, so that knobs often meet them.
type Digit = Int where 0 <= it <= 9
type Name = gain | pan | hue
type Page = first | second
type Fader = left | right

type Small = Int where 0 <= it <= 2
type Nudge = Int where -2 <= it <= 2

// How the panel is declared. The right fader always picks up.
type Setup { takeover: Takeover = :pickup, jitter: Small = 0, notch_width: Small = 0 }

// A fader has one position for each value, and the notch's width besides.
fn Setup.max_position(self) -> Int { 9 + @notch_width }

fn Setup.takeover_of(self, fader: Fader) -> Takeover {
  if fader == :left { @takeover } else { :pickup }
}

table notch_of(name: Name) -> Int {
  :gain => 4
  :pan  => 9
  :hue  => 1
}

type Step =
  | select(Page)
  | preset(Name, Digit)
  | slide(Fader, Digit)
  // A reading that's close to the fader's last.
  | nudge(Fader, Nudge)
  // Each of these is one slow click, clockwise or not. The digit is the bounces on each edge.
  | click(Bool, Digit)
  | drag_wheel(Bool)
  | drag_dial(Bool)

fn assignments(page: Page) -> List<(Text, Text)> {
  match page {
    :first => [("left", "gain"), ("right", "gain"), ("encoder", "gain"), ("wheel", "hue")]
    :second => [("left", "pan"), ("encoder", "hue"), ("wheel", "pan"), ("dial", "gain")]
  }
}

fn new_panel(setup: Setup) -> Panel {
  parameters = Name.all.map(name => Parameter {
    name: name.name,
    high: 9,
    wraps: name == :hue,
    notches: [notch_of(name)],
    notch_width: setup.notch_width,
  })

  pot = Pot { max_position: setup.max_position(), jitter: setup.jitter }
  controls = [
    Knob { name: "left", kind: :pot(Pot { ..pot, takeover: setup.takeover }) },
    Knob { name: "right", kind: :pot(pot) },
    Knob { name: "encoder", kind: :encoder(Encoder {}) },
    Knob { name: "wheel", kind: :wheel(Wheel { clicks_per_turn: 12 }) },
    Knob { name: "dial", kind: :dial(Dial { sweep: 30 * setup.max_position() }) },
  ]

  Panel(parameters, controls, Page.all.map(page => Bank {
    name: page.name,
    assignments: assignments(page),
  }))
}

// The model is only asked where the hand is.
fn perform(edit panel: Panel, model: Model, step: Step, at: Duration) {
  match step {
    :select(page) => panel.select_bank(page.name)
    :preset(name, value) => panel.set(name.name, value)
    :slide(fader, position) => _ = panel.move_pot(fader.name, position)
    :nudge(fader, by) => _ = panel.move_pot(fader.name, model.nudged(fader, by))
    :click(is_clockwise, bounces) => click(edit panel, is_clockwise, bounces, at)
    :drag_wheel(is_clockwise) => stroke(edit panel, "wheel", is_clockwise, at)
    :drag_dial(is_clockwise) => stroke(edit panel, "dial", is_clockwise, at)
  }
}

fn click(edit panel: Panel, is_clockwise: Bool, bounces: Int, at: Duration) {
  var signals = Signals { a: true, b: true }
  for edge in 0..4 {
    for _ in 0..2 * bounces + 1 {
      if (edge % 2 == 0) == is_clockwise {
        signals.a = not signals.a
      } else {
        signals.b = not signals.b
      }

      panel.feed("encoder", signals, at)
    }
  }
}

// Drags by 30 degrees, across the angle where the numbers start again.
fn stroke(edit panel: Panel, knob: Str, is_clockwise: Bool, at: Duration) {
  panel.drag(knob, if is_clockwise { 350.0 } else { 20.0 }, at)
  panel.drag(knob, if is_clockwise { 20.0 } else { 350.0 }, at)
  panel.release(knob)
}

// What a fader was last seen doing. It's at rest once its value isn't the one that it left.
type Move { direction: Int, left_value: Int }

type Slider { reading: Int = 0, seen_at: Int? = none, last_move: Move? = none }

type Model {
  setup: Setup,
  page: Page = :first,
  values: [Int; 3] = [0; 3],
  sliders: [Slider; 2] = [Slider {}; 2],
}

fn Model.target(self, knob: Str) -> Name? {
  Name.from_name(try assignments(@page).first_where(pair => pair.0 == knob)?.1)
}

// The value at each position of a fader, or at every 30 degrees of the dial.
fn Model.travel(self, name: Name) -> List<Int> {
  (List.filled_by(10, n => n) + List.filled(@setup.notch_width, notch_of(name))).sorted()
}

fn Model.perform(edit self, step: Step) {
  match step {
    :select(page) => @select(page)
    :preset(name, value) => @values[Int(name)] = value
    :slide(fader, position) => @read(fader, position)
    :nudge(fader, by) => @read(fader, @nudged(fader, by))
    :click(is_clockwise, _) => @step("encoder", is_clockwise)
    :drag_wheel(is_clockwise) => @step("wheel", is_clockwise)
    :drag_dial(is_clockwise) => @turn_dial(is_clockwise)
  }
}

fn Model.select(edit self, page: Page) {
  if page == @page { return }
  @page = page
  for edit slider in @sliders { slider.last_move = none }
}

fn Model.nudged(self, fader: Fader, by: Int) -> Int {
  (@sliders[Int(fader)].reading + by).clamp(0, @setup.max_position())
}

fn Model.read(edit self, fader: Fader, to: Int) {
  value = @target(fader.name).map(name => @values[Int(name)])
  edit slider = @sliders[Int(fader)]
  slider.reading = to
  if slider.last_move?.left_value != value { slider.last_move = none }

  from = slider.seen_at else {
    slider.seen_at = to
    slider.last_move = value.map(left_value => Move { direction: 0, left_value })
    return
  }

  is_turn = @is_turn(fader, from, to)
  if is_turn or to == 0 or to == @setup.max_position() { @sliders[Int(fader)].seen_at = to }
  if is_turn and @target(fader.name) is some(name) {
    left_value = @slide(@setup.takeover_of(fader), name, from, to)
    @values[Int(name)] = left_value
    @sliders[Int(fader)].last_move = Move { direction: (to - from).sign(), left_value }
  }
}

fn Model.is_turn(self, fader: Fader, from: Int, to: Int) -> Bool {
  if from == to { return false }
  if (to - from).abs() > @setup.jitter { return true }
  last = @sliders[Int(fader)].last_move else return false
  if last.direction != 0 { return last.direction == (to - from).sign() }

  travel = @travel(@target(fader.name) else return false)
  (to == 0 and travel[..=from].has(last.left_value))
    or (to == @setup.max_position() and travel[from..].has(last.left_value))
}

// The fader goes a position at a time, and carries the value along once it's on it. If it never is,
// the takeover decides.
fn Model.slide(self, takeover: Takeover, name: Name, from: Int, to: Int) -> Int {
  travel = @travel(name)
  start = @values[Int(name)]
  var position = from, value = start
  while position != to {
    next = position + (to - position).sign()
    if value == travel[position] { value = travel[next] }
    position = next
  }

  if value == travel[to] { return value }
  match takeover {
    :pickup => start
    :jump => travel[to]
    :glide => glide(start, travel[from], travel[to])
  }
}

// The value takes a step for every other one of a fader that's coming, and two for each of one
// that's going away, until it catches up.
fn glide(start: Int, from: Int, to: Int) -> Int {
  direction = (to - from).sign()
  is_coming = direction == (start - from).sign()
  var value = start
  for upper in min(from, to) + 1..=max(from, to) {
    steps = if not is_coming { 2 } else if upper % 2 == 0 { 1 } else { 0 }
    for _ in 0..steps {
      if value != to and 0 <= value + direction <= 9 { value += direction }
    }
  }

  value
}

fn Model.step(edit self, knob: Str, is_clockwise: Bool) {
  name = @target(knob) else return
  edit value = @values[Int(name)]
  next = value + if is_clockwise { 1 } else { -1 }
  if 0 <= next <= 9 { value = next } else if name == :hue { value = 9 - value }
}

// A drag starts in the middle of its value's travel.
fn Model.turn_dial(edit self, is_clockwise: Bool) {
  name = @target("dial") else return
  travel = @travel(name)
  edit value = @values[Int(name)]
  middle = travel.count(n => n < value) + (travel.count(n => n == value) - 1) / 2
  value = travel.get(middle + if is_clockwise { 1 } else { -1 }) else value
}

fn Model.hint(self, fader: Fader) -> Hint? {
  name = try @target(fader.name)
  position = @sliders[Int(fader)].seen_at else return :unknown
  (pointed, value) = (@travel(name)[position], @values[Int(name)])
  if pointed == value { return :in_step }
  if pointed < value { :turn_clockwise } else { :turn_counterclockwise }
}

fn compare(setup: Setup, steps: [Step]) {
  var panel = new_panel(setup), model = Model { setup }
  for n, step in steps {
    perform(edit panel, model, step, n * 1s)
    model.perform(step)
    for name in Name.all { expect panel.value(name.name) == model.values[Int(name)] }
    for fader in Fader.all { expect panel.show(fader.name)?.hint == model.hint(fader) }
  }
}

test "a session on a shared panel agrees with the model" (steps: List<Step>) {
  compare(Setup {}, steps)
}

test "so does one with jitter, any takeover and wide notches" (setup: Setup, steps: List<Step>) {
  compare(setup, steps)
}
