// Tapers by points, beside a model in exact fractions that calls nothing of the package's. The
// numbers are small, so that ties are common.

import knobs { Dial, Encoder, Parameter, Pot }
import ./helpers { one_knob }

type Ratio { over: Int, under: Int }

fn ratio(over: Int, under: Int = 1) -> Ratio {
  common = over.gcd(under)
  Ratio { over: over / common, under: under / common }
}

fn Ratio.plus(self, other: Ratio) -> Ratio {
  under = @under / @under.gcd(other.under) * other.under
  ratio(@over * (under / @under) + other.over * (under / other.under), under)
}

fn Ratio.times(self, over: Int, under: Int = 1) -> Ratio { ratio(@over * over, @under * under) }
fn Ratio.minus(self, other: Ratio) -> Ratio { @plus(other.times(-1)) }
fn Ratio.is_below(self, other: Ratio) -> Bool { @minus(other).over < 0 }

type Count = Int where 1 <= it <= 6
type Small = Int where 0 <= it <= 18
type Positions = Int where 1 <= it <= 60

// A parameter from 0, with two points. Each line has a rise in steps, and a run in twentieths.
type Fader { rises: [Count; 3], runs: [Count; 2], notches: List<Small>, width: Small, start: Small }

fn Fader.high(self) -> Int { @rises[0] + @rises[1] + @rises[2] }
fn Fader.value(self, n: Int) -> Int { n % (@high() + 1) }
fn Fader.notch_values(self) -> List<Int> { Set.of(@notches.map(n => @value(n))).keys().sorted() }

fn Fader.points(self) -> List<(Int, Int)> {
  [(50 * @runs[0], @rises[0]), (50 * (@runs[0] + @runs[1]), @rises[0] + @rises[1])]
}

fn Fader.parameter(self) -> Parameter {
  Parameter {
    name: "p",
    high: @high(),
    initial: @value(@start),
    notches: @notches.map(n => @value(n)),
    notch_width: @width,
    taper: :points(@points()),
  }
}

fn Fader.place_of(self, value: Int) -> Ratio {
  var from = (0, 0)
  for to in @points() + [(1000, @high())] {
    if value <= to.1 {
      return ratio(value - from.1, to.1 - from.1)
        .times(to.0 - from.0)
        .plus(ratio(from.0))
        .times(1, 1000)
    }

    from = to
  }

  panic("{value} is outside the range")
}

// Points are on steps, so the nearest step is also the one whose place is nearest.
fn Fader.value_at(self, place: Ratio) -> Int {
  for value in 0..@high() {
    if place.times(2).is_below(@place_of(value).plus(@place_of(value + 1))) { return value }
  }

  @high()
}

// The whole travel, in steps.
fn Fader.length(self) -> Int { @high() + @notch_values().size * @width }

// The place at a part of the travel.
fn Fader.place_at(self, part: Ratio) -> Ratio {
  var left = part.times(@length(), @high())
  for notch in @notch_values() {
    if left.is_below(@place_of(notch)) { break }
    left = left.minus(ratio(@width, @high()))
    if left.is_below(@place_of(notch)) { return @place_of(notch) }
  }

  left
}

test "a pot points at the value for its place" (fader: Fader, max_position: Positions) {
  var panel = one_knob(:pot(Pot { max_position, takeover: :jump }), fader.parameter())
  panel.move_pot("k", max_position)
  for position in 0..=max_position {
    panel.move_pot("k", position)
    expect panel.value("p") == fader.value_at(fader.place_at(ratio(position, max_position)))
  }
}

// Where the value's place goes when the pot's goes from one to another.
fn Fader.glide(self, place: Ratio, from: Ratio, to: Ratio) -> Ratio {
  if @value_at(from) == @value_at(place) { return to }
  turn = to.minus(from)
  is_coming = from.is_below(to) == from.is_below(place)
  moved = place.plus(if is_coming { turn.times(1, 2) } else { turn.times(2) })
  have_met = to.is_below(moved) != from.is_below(place)
  if have_met { to } else { within_ends(moved) }
}

fn within_ends(place: Ratio) -> Ratio { ratio(place.over.clamp(0, place.under), place.under) }

test "a glide moves the value's place" (
  fader: Fader,
  max_position: Positions,
  first: u8,
  readings: List<u8>,
) {
  var panel = one_knob(:pot(Pot { max_position, takeover: :glide }), fader.parameter())
  var place = fader.place_of(fader.value(fader.start)), from = first % (max_position + 1)
  panel.move_pot("k", from)
  for reading in readings {
    to = reading % (max_position + 1)
    panel.move_pot("k", to)
    place = fader.glide(
      place,
      fader.place_at(ratio(from, max_position)),
      fader.place_at(ratio(to, max_position)),
    )
    expect panel.value("p") == fader.value_at(place)
    from = to
  }
}

type Swing = Int where -10 <= it <= 10

test "a dial moves evenly along the travel, and a tenth as far in fine mode" (
  fader: Fader,
  sweep: Positions,
  swings: List<(Swing, Bool)>,
) {
  var panel = one_knob(:dial(Dial { sweep }), fader.parameter())
  start = fader.value(fader.start)
  half_widths = fader.notch_values().sum(notch => 1 + (start - notch).sign())
  steps = fader.place_of(start).times(fader.high()).plus(ratio(half_widths * fader.width, 2))
  var part = steps.times(1, fader.length()), degrees = 0
  panel.drag("k", 0.0, 0s)
  expect panel.value("p") == start
  for (swing, is_fine) in swings {
    degrees += swing
    panel.set_fine_mode(is_fine)
    panel.drag("k", F64(degrees), 0s)
    part = within_ends(part.plus(ratio(swing, if is_fine { 10 * sweep } else { sweep })))
    expect panel.value("p") == fader.value_at(fader.place_at(part))
  }
}

// The value after a click that would be so many steps without a taper.
fn Fader.click(self, value: Int, steps: Int) -> Int {
  aim = @value_at(@place_of(value).plus(ratio(steps, @high())))
  if steps.abs() == 1 or aim == value { return (value + steps.sign()).clamp(0, @high()) }
  passed = @notch_values().filter(notch => min(value, aim) < notch < max(value, aim))
  passed.min_by(notch => (notch - value).abs()) else aim
}

test "each fast click moves the place, and at least a step" (
  fader: Fader,
  size: Count,
  clicks: Count,
) {
  direction = each(1, -1)
  (is_fine, fastest_click) = each((false, Int(size)), (true, 10 * size - 5), (true, 10 * size + 4))
  var panel = one_knob(:encoder(Encoder {}), Parameter { ..fader.parameter(), fastest_click })
  panel.set_fine_mode(is_fine)
  panel.turn("k", direction, 0s)
  var value = fader.click(fader.value(fader.start), direction)
  expect panel.value("p") == value

  panel.turn("k", direction * clicks, 10ms)
  for _ in 0..clicks {
    if not fader.notch_values().has(value) { value = fader.click(value, direction * size) }
  }

  expect panel.value("p") == value
}
