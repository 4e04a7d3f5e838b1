# knobs
This Stet package is for programs that are controlled by knobs, such as a synthesizer or a mixer. It turns circular drags, noisy encoder clicks and physical knob positions into parameter changes. It rejects contact bounce, speeds up fast turns, and keeps a value from jumping when its knob points somewhere else. It reads no clock and no device: you pass in readings and times, and get back values, rings of lights and hints about which way to turn.

## Getting started
Add the package with `stet add DIR local/knobs`, where DIR is this folder.

1. Make a `Panel` from your parameters, knobs and banks. A *bank* says which knob controls which parameter.
2. Pass each input to the panel, which returns the change that it made, if any.
3. Call `show` to find out what to draw for a knob.

This program has a *pot*, which is a knob or a fader with two ends, and an *encoder*, which turns without end and clicks as it goes.

```stet
import local/knobs { Bank, Encoder, Knob, Panel, Parameter, Pot, Signals }

fn main() {
  parameters = [
    Parameter { name: "volume", high: 100, initial: 80 },
    Parameter { name: "pan", low: -50, high: 50, initial: 0, notches: [0] },
  ]
  controls = [
    Knob { name: "fader", kind: :pot(Pot { max_position: 127 }) },
    Knob { name: "wheel", kind: :encoder(Encoder {}) },
  ]
  banks = [Bank { name: "mixer", assignments: [("fader", "volume"), ("wheel", "pan")] }]
  var panel = Panel(parameters, controls, banks)

  // The fader is far below 80, so nothing happens until it gets there.
  for position in [0, 60, 104] {
    panel.move_pot("fader", position)
    shown = panel.show("fader") else continue
    Console.print("{shown.value} {shown.hint.name}")
  }

  // This is one click, with a bounce on its first edge.
  for n, (a, b) in [(0, 1), (1, 1), (0, 1), (0, 0), (1, 0), (1, 1)] {
    if panel.feed("wheel", Signals { a: a == 1, b: b == 1 }, at: n * 1ms) is some(change) {
      Console.print("{change.parameter} went from {change.from} to {change.to}")
    }
  }
}
```
It prints this:
```
80 turn_clockwise
80 turn_clockwise
82 in_step
pan went from 0 to 1
```
demo/main.stet is a longer program, with banks, a dial, rings, a taper and fine mode.

## Parameters
Values are whole numbers within ±10¹², in a unit of your choice, such as tenths of a decibel. For a curve such as a logarithmic frequency, give the parameter a taper.

| Field | Default | Meaning |
|-|-|-|
| `low`, `high`, `step` | 0, required, 1 | The range, which has to be one or more whole steps. |
| `initial` | `low` | The value at the start. |
| `wraps` | false | Whether `low` comes after `high`, as for a hue. |
| `fastest_click` | a 20th of the steps, or at least 1 | The steps in a click at full speed. |
| `notches` | none | Values that are easy to land on. |
| `notch_width` | a 25th of the steps | The extra travel that a notch takes up on a pot or a dial, in steps. |
| `ring` | `:bar` | Or `:dot`, or `:bar_from(value)` for a bar that grows both ways. |
| `taper` | `:linear` | Or `:logarithmic`, or `:points([(place, value), …])`. |

A notch takes its travel from the other values, so it can put some of them out of a coarse pot's reach. On a pot and a parameter that both run from 0 to 127, a notch at 64 takes positions 62 to 66, and no position gives 13, 40, 87 or 114. With a `notch_width` of 0, that pot reaches every value.

## Tapers
A taper says what value lies at each *place* along a knob, from 0 to 1. Values, presets, notches and changes stay in the parameter's own units.

```stet
// Each third of a pot or a dial is a decade: 20, 200, 2000 and 20000 Hz.
Parameter { name: "cutoff", low: 20, high: 20_000, taper: :logarithmic }

// A fader in tenths of a decibel, with -30 dB a quarter of the way up and 0 dB at three quarters.
Parameter { name: "level", low: -600, high: 100, taper: :points([(250, -300), (750, 0)]) }
```
- `:logarithmic` is low × (high ÷ low)^place, to within 0.0001 of a place. A `low` of zero or less is refused with `:bad_logarithm`.
- `:points` joins the low end, the points and the high end by straight lines. It needs one or more points, with places from 1 to 999 thousandths and values strictly inside the range, and both have to rise strictly. A value that the parameter doesn't have is refused with `:bad_value`, and any other fault with `:bad_points`.
- A parameter that wraps has to be linear, or it's refused with `:taper_wraps`.

A place gives the nearest step, and a tie goes up. With a taper that isn't linear:

| | What it does |
|-|-|
| A pot | Points at the value for its place. |
| A glide | Moves the value's place at half or twice the pot's speed, until the pot catches the moving value. Small moves add up. |
| A dial | Moves the place evenly over its sweep. Small moves add up. |
| A click | Is still one step if it would have been one. If it would have been n, it moves the place by n ÷ the range's steps, and the value by at least one step. |
| A notch | Takes the same share of a pot's or a dial's travel as without a taper, at its value's place. |
| An indicator | Gives both fractions and its ring by the places of the values, without notch widths. |

## Knobs
| Kind | Input | What it does |
|-|-|-|
| `:pot(Pot {})` | `move_pot(knob, position)` | Covers the range with positions from 0 to `max_position` (127). Set `jitter` to how far its readings wander at rest. |
| `:encoder(Encoder {})` | `feed(knob, signals, at)`, or `turn(knob, clicks, at)` if it decodes its own | Clicks at each detent. `detents` is `:full_cycle` or `:half_cycle`, and `at_rest` gives its signals at the start (both high). Clockwise, `a` leads. |
| `:dial(Dial {})` | `drag(knob, degrees, at)`, then `release(knob)` | Follows a finger, and covers the range in `sweep` degrees (270, or 360 if it wraps). |
| `:wheel(Wheel {})` | The same as a dial | Clicks like an encoder, `clicks_per_turn` times (24). |

An input returns a `Change { parameter, from, to }`, or none if no value changed.

**Times.** `at` is when the event happened, as a Duration since any fixed start. Pass the event's own timestamp, and not the time at which you handle it, or slow clicks that have queued up will count as the fastest. If you have no such time and may fall behind, turn acceleration off with `no_acceleration`.

**Angles.** They go clockwise from any fixed direction, so on a screen you can pass `dy.atan2(dx).to_degrees()`. A single move of more than `max_leap` degrees (120) counts as cutting across the center, and turns nothing. Only such a move is caught, so a straight swipe past the center that arrives as smaller moves still turns a dial or a wheel, by up to half a circle. You can lessen that by leaving out points near the center.

**Acceleration.** Encoders and wheels have an `acceleration`. A click is one step if it comes `slow` (100ms) or more after the last, or changes direction. It grows to `fastest_click` steps at `fast` (10ms). Fast clicks stop at a notch, and rest there for `notch_hold` (250ms). With `no_acceleration`, every click is slow.

**Takeover.** A pot's `takeover` says what it does while it doesn't point at the value.
- `:pickup`, the default, does nothing until the pot reaches or crosses the value.
- `:glide` moves the value at once, at half or twice the pot's speed, until they meet.
- `:jump` sets the value as soon as the pot moves.

A glide can take a value to its end before they meet. With a MIDI pot at 0 and a volume at 80 of 100, obeying the hint gives full volume at position 51. The pot can also reach its own end without the value, so pulling it down may not mute. Pickup is the safer choice for a volume.

Any value that's `set` is a preset, so a late echo of an earlier change makes a pickup pot let go. If your host sends the panel's own changes back, leave those echoes out.

**Jitter.** If a pot's readings wander while nobody touches it, set its `jitter` to the widest gap between two of them. One that wanders from 500 to 504 needs a `jitter` of 4. With the default of 0, every new position counts as a turn. Once you've set it, you'll see this:
- A pot usually has to move by more than `jitter` to start a turn, or to turn back. After that every position counts, so a steady turn keeps its full resolution and reaches the ends.
- After a new bank, or once a reading finds that something else has changed its value, a pot is *at rest*. It then ignores noise, even at an end. NOTES.md lists the few cases in which noise can still move a value.
- A pickup can come a little late. Say that a pickup pot reads short of the value, and its hint points toward it. Unless the bank or the value changes, it picks the value up by the time that it reads more than `jitter` past it, and the hint doesn't point back before then.
- For a value that's within `jitter` of an end, the pot may have to back off and be turned to the end again.

The position that the panel takes a pot to be at is its *marker*, which is within `jitter` of its last reading. Hints, `knob_fraction`, and whether the pot has reached or crossed a value go by the marker. Noise is measured from there too, and for a pot that's at rest and out of step, also from the reading that it was left at.

**Starting up.** Pass in each pot's position at start-up if you can, since its first reading only says where it is. A half-cycle encoder rests in two ways, so `feed` it its pins at start-up, or give them as `at_rest`. Otherwise its first click can be lost, or go the wrong way. Poll an encoder fast enough to see every change, since a click in which both signals change at once is dropped.

## Fine mode
Fine mode lets a hand home in on a value, as when Shift is held. It covers the whole panel, starts off, and stays as it is through a new bank or a release.

```stet
// On a dial from 0 to 1000, 27 degrees is 100 steps, or 10 while Shift is held.
panel.set_fine_mode(is_shift_held)
panel.drag("dial", degrees, at)
```

| | What it does in fine mode |
|-|-|
| A dial | Moves a tenth as far along its travel, on any taper. Small moves add up. `max_leap` still goes by the finger's real angle. |
| A click | Has a tenth of its size, to the nearest step with a tie going up, but is at least one step. So a slow click is still one step, and a click of 25 becomes 3. On a taper, it then moves the value as any click of that size does. |
| A wheel | Clicks at the same angles. |
| A notch | Stops and holds fast clicks as usual, even those that have shrunk to one step. |
| A pot | Works as usual. |

You can switch at any time, and no value changes. A drag goes on from where it has got to, and a turn keeps its speed.

## The rest of a panel
| Call | What it does |
|-|-|
| `value(parameter)`, `set(parameter, value)` | Read a value, or set it from a preset. Leave out echoes of the panel's own changes (see Takeover). |
| `bank()`, `select_bank(name)` | Read or switch the bank. The first starts out selected. |
| `is_in_fine_mode()`, `set_fine_mode(is_on)` | Read or switch fine mode. |
| `show(knob, lights: 15)` | Returns an `Indicator`, or none if the knob has no parameter in this bank. It has `parameter`, `value`, `fraction`, `knob_fraction`, `is_on_notch`, a `ring` of Bools and a `hint`: `:in_step`, `:turn_clockwise`, `:turn_counterclockwise` or `:unknown`. |

An unknown name, a declaration that doesn't fit together or an input that's out of range fails with a `Problem`, and changes nothing. An option that's outside its type, such as a `step` or `max_position` of 0, a `slow` that's less than `fast`, or a negative `lights`, is a compile error or a panic in your own code, so check any that come from a file.

## What's proved
The compiler proves each of these for every input, on every taper, with fine mode on or off.

**Values and banks**
- A value is always within its range, and on a step.
- Switching banks never changes a value, or what a bank assigns.
- A knob changes only the value of its parameter in the current bank, and the `Change` says exactly how. `set` changes only the value that it names. Neither alters a parameter's range, taper, notches, speed or ring.
- A call that's refused changes nothing.
- A panel starts with the parameters, initial values and assignments that were declared, and with no knob read or turned. Each knob keeps its declared options.
- Each notch counts once, and by default the notches take at most half of the travel.
- Given arguments that are within their types, no call panics. Memory isn't bounded: a ring has as many lights as you ask for.

**Pots.** Where a pot points goes by its marker, which is within `jitter` of its last reading.
- A pot's first reading changes nothing.
- In pickup mode, a pot changes nothing until it reaches or crosses the value. The value then goes to where the pot points, if that reading is more than `jitter` from both the marker and the last reading.
- A pickup pot that reads short of the value, with its hint pointing toward it, picks it up and is in step by its first reading that's more than `jitter` beyond the last position that hasn't passed the value. That's whatever came before, and for any run of its readings after. It also picks it up at an end beyond the value, if that's more than twice `jitter` from the reading that was short. Until it picks up or reads that end, the hint never points back.
- Outside jump mode, a value never moves against the pot.
- A later position never points at a lower value, and the two ends point at exactly the low and the high value, with any notches.
- A pot's hint is `:in_step` exactly when it points at the value.
- After a new bank, or once a reading finds that a preset has changed its value, a pot leaves the value alone while its readings and its marker are all within `jitter` of one another.
- After a new bank, a pot that's out of step does so wherever its marker is. It's enough that its readings are within `jitter` of one another, counting the last one before the switch.

Noise can still move a value in other cases, which NOTES.md lists.

**Clicks and drags**
- One slow click is exactly one step, or none past a bounded end, whether it comes from `feed`, `turn` or a wheel. An input without a click changes neither the value nor the speed.
- `feed` finds one click for each new detent that the shaft arrives at, and no others, however the contacts bounce and in any bank. That's if the encoder starts at its `at_rest` signals, and you pass in every change.
- A wheel clicks as its angles add up, and loses no part of a move that's within `max_leap`.
- No signal, click or drag moves a bounded parameter against the direction of the turn, so it never wraps.
- On a bounded parameter, starting to drag a dial changes nothing. If the drag's first move is taken straight back in the same mode, that restores the value, unless it got to an end.
- A new bank ends every drag, and a release ends its own knob's. That leaves no angle, no speed, and no part of a wheel's click or a dial's step.
- A new bank makes an encoder's next click slow. It keeps the signals so far, so a click that's under way counts in the new bank.

**Fine mode**
- It starts off, and only `set_fine_mode` switches it. That changes no value, and nothing about any knob: no angle, no speed, and no part of a click or a step.
- At any point in a drag, a dial's move ends exactly where a fine move of ten times the angle would, if that's within `max_leap`.
- Clicks that are passed to `turn` never take a bounded value further in fine mode than they would without it.
- In either mode, a click that's passed to `turn` takes a bounded value at least as far if it comes sooner after the last. The exception is one that starts on a notch, which may hold it.

## What's only tested
- **Declarations and inputs.** Tests check which declarations are accepted, and which `Problem` a refusal gives. They also check how degrees are read as an angle, and which value a pot points at between its ends. The proofs above take those two as given.
- **Tapers.** Tests check that a taper has the shape that was declared: how close it is to the logarithm, its points, its ties, and where its notches lie.
- **Dials.** Tests check how far a dial moves its value, and that it comes back after several moves or in the middle of a drag. They also check that `drag` hands a dial its mode, and remembers how far it has been turned from one move to the next. Coming back and moving a tenth as far are proved of the dial alone, and rely on that.
- **Takeover.** Tests check the speed of a glide, and that a jump pot leaps. They check that a pickup which noise could explain comes no sooner than it has to, and which shorter turns pick a value up at an end.
- **Jitter.** Tests check which small moves count as a turn while a pot isn't at rest, and that a preset, like a new bank, keeps noise from finishing a pot's last turn.
- **Fast clicks and notches.** Tests check the acceleration curve, how far a fast click goes on a taper, several clicks at once, stopping at a notch, `notch_hold`, and the default widths and speeds.
- **Fine mode.** Tests check that a fine click is a tenth of the size, how fine clicks compare on a wheel or a parameter that wraps, and that a pot ignores fine mode.
- **Indicators.** Tests check rings, fractions, and which way a hint points.

The tests are examples, generated inputs, and a model that runs whole sessions with fast clicks, bounce, jitter, each takeover, wide notches, drags and switches of fine mode. A second model works out tapers by points in exact fractions.
