// Whole sessions on a panel whose knobs share parameters, beside a model that follows the spec's
// words and calls nothing of the package's.

import knobs {
  Acceleration, Bank, Dial, Encoder, Hint, Knob, Panel, Parameter, Pot, Signals, Takeover, Wheel,
}

// Each parameter has ten values, so that knobs often meet them.
type Digit = Int where 0 <= it <= 9
type Name = gain | pan | hue
type Page = first | second
type Fader = left | right

type Touch = wheel | dial

// Time goes in ticks. Clicks that are none apart are at full speed, and two apart are slow.
const tick = 45ms
const long_pause = 20
const acceleration = Acceleration { fast: 0s, slow: 2 * tick, notch_hold: 3 * tick }

// The ticks since the last step. The clock may go back.
table Gap | ticks: Int {
  at_once | 0
  brisk   | 1
  slow    | 2
  back    | -1
}

// A click of the wheel is 30 degrees. A tenth of each arc is a whole number of degrees.
table Arc | degrees: Int {
  click   | 30
  most    | 20
  part    | 10
  leap    | 130
}

type Small = Int where 0 <= it <= 2
type Nudge = Int where -2 <= it <= 2

// How the panel is declared. The right fader always picks up.
type Setup {
  takeover: Takeover = :pickup,
  jitter: Small = 0,
  notch_width: Small = 0,
  reach: Reach = :short,
}

// The steps in a click at full speed, and at half of it, which gives a quarter of the extra steps.
table Reach | fastest: knobs.Steps | brisk: Int {
  short     | 5                    | 2
  long      | 25                   | 7
}

// A fader has one position for each value, and the notch's width besides.
fn Setup.max_position(self) -> Int { 9 + @notch_width }

fn Setup.end(self, direction: Int) -> Int {
  if direction > 0 { @max_position() } else { 0 }
}

fn Setup.takeover_of(self, fader: Fader) -> Takeover {
  if fader == :left { @takeover } else { :pickup }
}

table notch_of(name: Name) -> Int {
  :gain => 4
  :pan  => 9
  :hue  => 1
}

type Step =
  | select(Page)
  | preset(Name, Digit)
  | slide(Fader, Digit)
  // A reading that's close to the fader's last.
  | nudge(Fader, Nudge)
  // Each of these is one slow click, clockwise or not. The digit is the bounces on each edge.
  | click(Bool, Digit)
  | drag_wheel(Bool)
  | drag_dial(Bool)
  // Clicks that may be fast, each after the same gap. There's one more of them than the number.
  | spin(Bool, Gap, Small)
  // A finger goes on round a knob, and stays there until it's lifted.
  | circle(Touch, Bool, Arc, Gap)
  | lift(Touch)
  | fine(Bool)

fn sign(is_clockwise: Bool) -> Int {
  if is_clockwise { 1 } else { -1 }
}

fn assignments(page: Page) -> List<(Text, Text)> {
  match page {
    :first => [("left", "gain"), ("right", "gain"), ("encoder", "gain"), ("wheel", "hue")]
    :second => [("left", "pan"), ("encoder", "hue"), ("wheel", "pan"), ("dial", "gain")]
  }
}

fn new_panel(setup: Setup) -> Panel {
  parameters = Name.all.map(name => Parameter {
    name: name.name,
    high: 9,
    wraps: name == :hue,
    fastest_click: setup.reach.fastest,
    notches: [notch_of(name)],
    notch_width: setup.notch_width,
  })

  pot = Pot { max_position: setup.max_position(), jitter: setup.jitter }
  controls = [
    Knob { name: "left", kind: :pot(Pot { ..pot, takeover: setup.takeover }) },
    Knob { name: "right", kind: :pot(pot) },
    Knob { name: "encoder", kind: :encoder(Encoder { acceleration }) },
    Knob { name: "wheel", kind: :wheel(Wheel { clicks_per_turn: 12, acceleration }) },
    Knob { name: "dial", kind: :dial(Dial { sweep: 30 * setup.max_position() }) },
  ]

  Panel(parameters, controls, Page.all.map(page => Bank {
    name: page.name,
    assignments: assignments(page),
  }))
}

// The model is only asked for the time, and where the hand is.
fn perform(edit panel: Panel, model: Model, step: Step) {
  at = (model.now + long_pause) * tick
  match step {
    :select(page) => panel.select_bank(page.name)
    :preset(name, value) => panel.set(name.name, value)
    :slide(fader, position) => _ = panel.move_pot(fader.name, position)
    :nudge(fader, by) => _ = panel.move_pot(fader.name, model.nudged(fader, by))
    :click(is_clockwise, bounces) => click(edit panel, is_clockwise, bounces, at)
    :drag_wheel(is_clockwise) => stroke(edit panel, "wheel", is_clockwise, at)
    :drag_dial(is_clockwise) => stroke(edit panel, "dial", is_clockwise, at)
    :spin(is_clockwise, gap, more) => for n in 1..=more + 1 {
      click(edit panel, is_clockwise, 1, (model.now + n * gap.ticks) * tick)
    }
    :circle(touch, is_clockwise, arc, gap) => {
      angle = model.angles[Int(touch)]
      for degrees in [angle, angle + sign(is_clockwise) * arc.degrees] {
        panel.drag(touch.name, F64(degrees), (model.now + gap.ticks) * tick)
      }
    }
    :lift(touch) => panel.release(touch.name)
    :fine(is_on) => panel.set_fine_mode(is_on)
  }
}

fn click(edit panel: Panel, is_clockwise: Bool, bounces: Int, at: Duration) {
  var signals = Signals { a: true, b: true }
  for edge in 0..4 {
    for _ in 0..2 * bounces + 1 {
      if (edge % 2 == 0) == is_clockwise {
        signals.a = not signals.a
      } else {
        signals.b = not signals.b
      }

      panel.feed("encoder", signals, at)
    }
  }
}

// Drags by 30 degrees, across the angle where the numbers start again.
fn stroke(edit panel: Panel, knob: Str, is_clockwise: Bool, at: Duration) {
  panel.release(knob)
  panel.drag(knob, if is_clockwise { 350.0 } else { 20.0 }, at)
  panel.drag(knob, if is_clockwise { 20.0 } else { 350.0 }, at)
  panel.release(knob)
}

// What a fader was last seen doing. It's at rest once its value isn't the one that it left.
type Move { direction: Int, left_value: Int }

// A pickup fader read short of its value, and its hint then pointed toward it.
type Request { direction: Int, value: Int, seen_at: Int, readings: List<Int> = [] }

type Slider {
  reading: Int = 0,
  seen_at: Int? = none,
  last_move: Move? = none,
  // Where it was left, if it hasn't been seen to move since.
  left_at: Int? = none,
  request: Request? = none,
}

fn Slider.rest(edit self) {
  @last_move = none
  @request = none
  if @seen_at is not none { @left_at = @reading }
}

fn Slider.see(edit self, position: Int) {
  @seen_at = position
  @left_at = none
}

// The last click of the encoder or the wheel, and when one last wasn't held at a notch.
type Click { at: Int, direction: Int, moved_at: Int }

type Model {
  setup: Setup,
  page: Page = :first,
  is_fine: Bool = false,
  values: [Int; 3] = [0; 3],
  sliders: List<Slider> = [Slider {}, Slider {}],
  now: Int = 0,
  last_clicks: Map<Text, Click> = Map(),
  angles: [Int; 2] = [0; 2],
  // These are in degrees, from the wheel's last click and from the dial's low end.
  wheel_turned: Int = 0,
  dial_offset: Int? = none,
}

fn Model.target(self, knob: Str) -> Name? {
  Name.from_name(try assignments(@page).first_where(pair => pair.0 == knob)?.1)
}

// The value at each position of a fader, or at every 30 degrees of the dial.
fn Model.travel(self, name: Name) -> List<Int> {
  (List.filled_by(10, n => n) + List.filled(@setup.notch_width, notch_of(name))).sorted()
}

fn Model.perform(edit self, step: Step) {
  match step {
    :select(page) => @select(page)
    :preset(name, value) => @values[Int(name)] = value
    :slide(fader, position) => @read(fader, position)
    :nudge(fader, by) => @read(fader, @nudged(fader, by))
    :click(is_clockwise, _) => {
      @now += long_pause
      @click("encoder", sign(is_clockwise))
    }
    :drag_wheel(is_clockwise) => @stroke(:wheel, is_clockwise)
    :drag_dial(is_clockwise) => @stroke(:dial, is_clockwise)
    :spin(is_clockwise, gap, more) => for _ in 0..=more {
      @now += gap.ticks
      @click("encoder", sign(is_clockwise))
    }
    :circle(touch, is_clockwise, arc, gap) => {
      @now += gap.ticks
      @circle(touch, sign(is_clockwise) * arc.degrees)
    }
    :lift(touch) => @lift(touch)
    :fine(is_on) => @is_fine = is_on
  }
}

fn Model.select(edit self, page: Page) {
  if page == @page { return }
  @page = page
  for edit slider in @sliders { slider.rest() }
  @last_clicks.clear()
  for touch in Touch.all { @lift(touch) }
}

fn Model.nudged(self, fader: Fader, by: Int) -> Int {
  (@sliders[Int(fader)].reading + by).clamp(0, @setup.max_position())
}

fn Model.read(edit self, fader: Fader, to: Int) {
  name = @target(fader.name) else return @follow(fader, to)
  if @sliders[Int(fader)].request is some(request) and @meets(request, name, to) {
    direction = request.direction
    left_value = @travel(name)[to]
    @values[Int(name)] = left_value
    @sliders[Int(fader)] = Slider {
      reading: to,
      seen_at: to,
      last_move: Move { direction, left_value },
    }

    return
  }

  @follow(fader, to)
  @update_request(fader, name, to)
}

// The fader is more than its jitter beyond the last position that hasn't passed the value. Or it
// has passed it and come to an end, which is too far from where it was for that to be jitter.
fn Model.meets(self, request: Request, name: Name, to: Int) -> Bool {
  travel = @travel(name)
  behind = if request.direction > 0 { travel[..=to] } else { travel[to..] }
  beyond = behind.count(value => (value - request.value).sign() == request.direction)
  is_far = (to - request.seen_at).abs() > @setup.jitter
    and request.readings.any(reading => (to - reading).abs() > @setup.jitter)
  request.value == @values[Int(name)]
    and (beyond > @setup.jitter or beyond > 0 and to == @setup.end(request.direction) and is_far)
}

// A request stands until the value changes, or the fader can go no further.
fn Model.update_request(edit self, fader: Fader, name: Name, reading: Int) {
  value = @values[Int(name)]
  travel = @travel(name)
  edit slider = @sliders[Int(fader)]
  if slider.request is some(request)
      and (request.value != value or reading == @setup.end(request.direction)) {
    slider.request = none
  }

  direction = (value - travel[reading]).sign()
  if slider.request is none
      and @setup.takeover_of(fader) == :pickup
      and slider.seen_at is some(seen_at)
      and (value - travel[seen_at]) * direction > 0 {
    slider.request = Request { direction, value, seen_at }
  }

  if edit slider.request is some(request) { request.readings.push(reading) }
}

fn Model.follow(edit self, fader: Fader, to: Int) {
  value = @target(fader.name).map(name => @values[Int(name)])
  is_in_step = @hint(fader) == :in_step
  edit slider = @sliders[Int(fader)]
  if slider.last_move is some(last) and last.left_value != value { slider.rest() }
  is_close = (to - slider.reading).abs() <= @setup.jitter
  slider.reading = to

  // What looks like a turn isn't one if the fader is still where it was left.
  if slider.left_at is some(left_at)
      and slider.seen_at is some(seen_at)
      and is_close
      and not is_in_step {
    if (to - left_at).abs() <= @setup.jitter < (to - seen_at).abs() { slider.see(left_at) }
  }

  from = slider.seen_at else {
    slider.see(to)
    slider.last_move = value.map(left_value => Move { direction: 0, left_value })
    return
  }

  is_turn = @is_turn(fader, from, to)
  is_new_end = to != from and (to == 0 or to == @setup.max_position())
  if is_turn or is_new_end { @sliders[Int(fader)].see(to) }
  if is_turn and @target(fader.name) is some(name) {
    left_value = @slide(@setup.takeover_of(fader), name, from, to)
    @values[Int(name)] = left_value
    @sliders[Int(fader)].last_move = Move { direction: (to - from).sign(), left_value }
  }
}

fn Model.is_turn(self, fader: Fader, from: Int, to: Int) -> Bool {
  if from == to { return false }
  if (to - from).abs() > @setup.jitter { return true }
  last = @sliders[Int(fader)].last_move else return false
  if last.direction != 0 { return last.direction == (to - from).sign() }

  travel = @travel(@target(fader.name) else return false)
  (to == 0 and travel[..=from].has(last.left_value))
    or (to == @setup.max_position() and travel[from..].has(last.left_value))
}

// The fader goes a position at a time, and carries the value along once it's on it. If it never is,
// the takeover decides.
fn Model.slide(self, takeover: Takeover, name: Name, from: Int, to: Int) -> Int {
  travel = @travel(name)
  start = @values[Int(name)]
  var position = from, value = start
  while position != to {
    next = position + (to - position).sign()
    if value == travel[position] { value = travel[next] }
    position = next
  }

  if value == travel[to] { return value }
  match takeover {
    :pickup => start
    :jump => travel[to]
    :glide => glide(start, travel[from], travel[to])
  }
}

// The value takes a step for every other one of a fader that's coming, and two for each of one
// that's going away, until it catches up.
fn glide(start: Int, from: Int, to: Int) -> Int {
  direction = (to - from).sign()
  is_coming = direction == (start - from).sign()
  var value = start
  for upper in min(from, to) + 1..=max(from, to) {
    steps = if not is_coming { 2 } else if upper % 2 == 0 { 1 } else { 0 }
    for _ in 0..steps {
      if value != to and 0 <= value + direction <= 9 { value += direction }
    }
  }

  value
}

fn Model.click(edit self, knob: Str, direction: Int) {
  name = @target(knob) else return
  last = @last_clicks.get(knob) else Click { at: @now - long_pause, direction, moved_at: 0 }
  gap = if last.direction == direction { @now - last.at } else { long_pause }
  is_held = gap is 0 | 1 and @values[Int(name)] == notch_of(name) and @now - last.moved_at < 3
  moved_at = if is_held { last.moved_at } else { @now }
  @last_clicks[knob] = Click { at: @now, direction, moved_at }
  if is_held { return }

  size: Int = if gap == 0 {
    @setup.reach.fastest
  } else if gap == 1 {
    @setup.reach.brisk
  } else {
    1
  }

  tenth = size / 10 + if size % 10 >= 5 or size < 10 { 1 } else { 0 }
  for _ in 0..if @is_fine { tenth } else { size } {
    @step(name, direction)
    if @values[Int(name)] == notch_of(name) { return }
  }
}

fn Model.step(edit self, name: Name, direction: Int) {
  edit value = @values[Int(name)]
  if 0 <= value + direction <= 9 { value += direction } else if name == :hue { value = 9 - value }
}

fn Model.stroke(edit self, touch: Touch, is_clockwise: Bool) {
  @now += long_pause
  @lift(touch)
  @circle(touch, sign(is_clockwise) * 30)
  @lift(touch)
}

fn Model.lift(edit self, touch: Touch) {
  match touch {
    :wheel => {
      @wheel_turned = 0
      _ = @last_clicks.swap_remove("wheel")
    }
    :dial => @dial_offset = none
  }
}

fn Model.circle(edit self, touch: Touch, degrees: Int) {
  @angles[Int(touch)] += degrees
  name = @target(touch.name) else return
  turned = if degrees.abs() > 120 { 0 } else { degrees }
  if touch == :dial {
    return @turn_dial(name, if @is_fine { turned / 10 } else { turned })
  }

  @wheel_turned += turned
  if @wheel_turned.abs() >= 30 {
    @click("wheel", turned.sign())
    @wheel_turned -= 30 * turned.sign()
  }
}

// A drag starts in the middle of its value's travel, and again there if the value has been changed.
fn Model.turn_dial(edit self, name: Name, degrees: Int) {
  travel = @travel(name)
  value = @values[Int(name)]
  var offset = 30 * (travel.count(n => n < value) + (travel.count(n => n == value) - 1) / 2)
  if @dial_offset is some(last) and travel[(last + 15) / 30] == value { offset = last }
  offset = (offset + degrees).clamp(0, 30 * @setup.max_position())
  @dial_offset = offset
  @values[Int(name)] = travel[(offset + 15) / 30]
}

fn Model.hint(self, fader: Fader) -> Hint? {
  name = try @target(fader.name)
  position = @sliders[Int(fader)].seen_at else return :unknown
  (pointed, value) = (@travel(name)[position], @values[Int(name)])
  if pointed == value { return :in_step }
  var direction = value - pointed
  if @sliders[Int(fader)].request is some(request) and request.value == value {
    direction = request.direction
  }

  if direction > 0 { :turn_clockwise } else { :turn_counterclockwise }
}

fn compare(setup: Setup, steps: [Step]) {
  var panel = new_panel(setup), model = Model { setup }
  for step in steps {
    perform(edit panel, model, step)
    model.perform(step)
    expect panel.is_in_fine_mode() == model.is_fine
    for name in Name.all { expect panel.value(name.name) == model.values[Int(name)] }
    for fader in Fader.all { expect panel.show(fader.name)?.hint == model.hint(fader) }
  }
}

test "a session on a shared panel agrees with the model" (steps: List<Step>) {
  compare(Setup {}, steps)
}

test "so does one with jitter, any takeover and wide notches" (setup: Setup, steps: List<Step>) {
  compare(setup, steps)
}

// Whole sessions seldom leave a noisy fader this close to its value.
test "so does a fader that's left anywhere beside a new value, and is then turned slowly" (
  setup: Setup,
  before: List<Nudge>,
  is_preset: Bool,
  after: List<Nudge>,
  is_clockwise: Bool,
) {
  wander = before.map(by => Step.nudge(:left, by))
  turn = after.map(by => Step.nudge(:left, by))
    + List.filled(setup.max_position(), Step.nudge(:left, sign(is_clockwise)))
  for start in 0..=9 {
    for value in 0..=9 {
      handover: List<Step> = if is_preset {
        [:preset(:gain, value)]
      } else {
        [:preset(:pan, value), :select(:second)]
      }

      compare(setup, [Step.slide(:left, start)] + wander + handover + turn)
    }
  }
}
