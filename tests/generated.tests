// What has to hold for any parameter and any knob, however oddly they're declared.

import knobs { Dial, Kind, Panel, Parameter, Pot, Signals, Takeover, Taper }
import ./helpers { encoder, follow, one_knob }

type Shape {
  low: i16,
  step: u8,
  steps: u16,
  start: u16,
  notches: List<u16>,
  width: u8,
  wraps: Bool,
  layout: Layout,
}

// A taper that can be fitted to any range. Each point is a place, and a step.
type Layout = linear | logarithmic | points(List<(u16, u16)>)

fn Layout.taper(self, low: Int, step: Int, steps: Int) -> Taper {
  match self {
    :logarithmic if low > 0 => :logarithmic
    :points(points) if steps > 1 and not points.is_empty() => {
      places = Set.of(points.map(point => 1 + Int(point.0) % 999)).keys().sorted()
      levels = Set.of(points.map(point => 1 + Int(point.1) % (steps - 1))).keys().sorted()
      count = min(places.size, levels.size)
      :points(List.filled_by(count, n => (places[n], low + levels[n] * step)))
    }
    else => :linear
  }
}

fn Shape.value(self, n: Int) -> Int { @low + (n % (@steps + Int(2))) * (@step + Int(1)) }

fn Shape.parameter(self) -> Parameter {
  Parameter {
    name: "p",
    low: @low,
    high: @value(Int(@steps) + 1),
    step: Int(@step) + 1,
    initial: @value(@start),
    notches: @notches.map(n => @value(n)),
    notch_width: @width,
    wraps: @wraps,
    taper: if @wraps { :linear } else { @layout.taper(@low, Int(@step) + 1, Int(@steps) + 1) },
  }
}

type Input =
  | position(u16)
  | signals(Signals)
  | clicks(i8)
  | angle(F64)
  | preset(u16)
  | bank(Bool)
  | fine(Bool)

fn send(edit panel: Panel, shape: Shape, input: Input, at: Duration) {
  match input {
    :position(position) => _ = panel.move_pot("k", position)
    :signals(signals) => _ = panel.feed("k", signals, at)
    :clicks(clicks) => _ = panel.turn("k", clicks, at)
    :angle(degrees) => _ = panel.drag("k", degrees, at)
    :preset(n) => panel.set("p", shape.value(n))
    :bank(is_main) => panel.select_bank(if is_main { "main" } else { "idle" })
    :fine(is_on) => panel.set_fine_mode(is_on)
  }
}

test "any input at any time leaves a declared value, and an unbroken bar" (
  shape: Shape,
  kind: Kind,
  inputs: List<(Input, Duration)>,
  lights: u8,
) {
  parameter = shape.parameter()
  var panel = one_knob(kind, parameter)
  for (input, at) in inputs {
    send(edit panel, shape, input, at) catch e {
      expect e is :wrong_kind(_) | :bad_position(_, _) | :bad_angle(_)
    }

    shown = panel.show("k", lights) else continue
    expect parameter.low <= shown.value <= parameter.high
    expect (shown.value - parameter.low) % parameter.step == 0
    expect shown.ring.size == lights and shown.ring.reversed().is_sorted()
  }
}

test "switching fine mode on and back changes no answer, and a pot ignores the mode" (
  shape: Shape,
  kind: Kind,
  inputs: List<(Input, u8)>,
) {
  var plain = one_knob(kind, shape.parameter()), now = 0s
  var switched = copy plain
  for (input, gap) in inputs {
    now += Int(gap) * 1ms
    switched.set_fine_mode(not plain.is_in_fine_mode())
    expect switched.show("k") == plain.show("k")
    if kind is not :pot(_) { switched.set_fine_mode(plain.is_in_fine_mode()) }
    send(edit plain, shape, input, now) catch _ { continue }
    send(edit switched, shape, input, now)
    expect switched.show("k") == plain.show("k")
  }
}

type Tenths = Int where -120 <= it <= 120

test "a fine drag gives the values of one that's a tenth as long" (
  shape: Shape,
  sweep: knobs.Sweep?,
  moves: List<(Tenths, Bool)>,
) {
  var plain = one_knob(:dial(Dial { sweep }), shape.parameter())
  plain.drag("k", 0.0, 0s)
  var switched = copy plain, plain_tenths = 0, switched_tenths = 0
  for (tenths, is_fine) in moves {
    plain_tenths += tenths
    switched_tenths += if is_fine { 10 * tenths } else { tenths }
    switched.set_fine_mode(is_fine)
    expect switched.drag("k", F64(switched_tenths) / 10.0, 0s)
      == plain.drag("k", F64(plain_tenths) / 10.0, 0s)
  }
}

type Burst = Int where 1 <= it <= 4

// How far some clicks take the value, if each takes this long after a click at 0s.
fn reach(take panel: Panel, is_fine: Bool, clicks: Int, pace: Duration) -> Int {
  panel.set_fine_mode(is_fine)
  change = panel.turn("k", clicks, pace * clicks.abs()) else return 0
  (change.to - change.from) * clicks.sign()
}

test "a fine click never goes further, and a faster one goes as far unless it's held" (
  shape: Shape,
  fastest: u16,
  burst: Burst,
  is_clockwise: Bool,
) {
  parameter = Parameter { ..shape.parameter(), wraps: false, fastest_click: Int(fastest) + 1 }
  var panel = encoder(parameter)
  direction = if is_clockwise { 1 } else { -1 }
  panel.turn("k", direction, 0s)

  var slower = 0
  for ms in reverse 0..=100 {
    fine = reach(panel, true, direction * burst, ms * 1ms)
    expect fine <= reach(panel, false, direction * burst, ms * 1ms)
    is_held = ms < 100 and burst * ms < 250 and panel.show("k")?.is_on_notch == true
    expect if is_held { fine == 0 } else { fine >= slower }

    // A slow click passes a notch that would stop a fast one.
    if ms < 100 or parameter.notches.is_empty() { slower = fine }
  }
}

test "following a pot's hint always brings it into step" (
  shape: Shape,
  start: u8,
  jitter: u8,
  glides: Bool,
) {
  pot = Pot { max_position: 255, jitter, takeover: if glides { :glide } else { :pickup } }
  var panel = one_knob(:pot(pot), shape.parameter())
  var position = Int(start)
  panel.move_pot("k", position)

  while panel.show("k")?.hint is some(hint) and hint != :in_step {
    position += if hint == :turn_clockwise { 1 } else { -1 }
    expect 0 <= position <= 255
    panel.move_pot("k", position)
    expect panel.show("k")?.hint == hint or panel.show("k")?.hint == :in_step
  }
}

test "a pot's values never fall as it's turned up, from the low end to the high" (shape: Shape) {
  parameter = shape.parameter()
  var panel = one_knob(:pot(Pot { takeover: :jump }), parameter)
  panel.move_pot("k", 1)
  values = follow(edit panel, List.filled_by(128, position => position))
  expect values.is_sorted() and values[0] == parameter.low and values[127] == parameter.high
}

test "a glide never moves a value more than twice as far as the pot" (
  start: u8,
  positions: List<u8>,
) {
  parameter = Parameter { name: "p", high: 255, initial: start }
  var panel = one_knob(:pot(Pot { max_position: 255, takeover: :glide }), parameter)
  for n, position in positions {
    change = panel.move_pot("k", position) else continue
    expect (change.to - change.from).abs() <= 2 * (Int(position) - positions[n - 1]).abs()
  }
}

type Jitter = Int where 1 <= it <= 5
type Move = Int where -8 <= it <= 8
type Handover = preset | new_bank | from_idle_bank

test "whatever a pot did before, its noise leaves a value that it's out of step with alone" (
  takeover: Takeover,
  jitter: Jitter,
  start: u8,
  moves: List<Move>,
  handover: Handover,
  value: u8,
  band: u8,
  noise: List<u8>,
) {
  taper: Taper = each(:linear, :logarithmic, :points([(100, 20), (900, 22)]))
  parameter = Parameter { name: "p", low: 1, high: 32, taper }
  var panel = one_knob(:pot(Pot { max_position: 31, takeover, jitter }), parameter)
  if handover == :from_idle_bank { panel.select_bank("idle") }
  var position = Int(start % 32)
  for move in [0] + moves {
    position = (position + move).clamp(0, 31)
    panel.move_pot("k", position)
  }

  if handover == :preset and panel.value("p") == 1 + value % 32 { return }
  if handover == :new_bank { panel.select_bank("idle") }
  panel.set("p", 1 + value % 32)
  panel.select_bank("main")
  if panel.show("k")?.hint == :in_step { return }

  // The readings from here on, and the last one, are all within `jitter` of one another.
  low = position - band % (jitter + 1)
  for offset in noise {
    expect panel.move_pot("k", (low + offset % (jitter + 1)).clamp(0, 31)) is none
  }
}
