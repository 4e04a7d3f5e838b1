// The helpers of the three laws about a pot's noise, which stays in a band from `low` to `high`.

part of proved

// Plays the events, and returns whether every reading in the band left the value alone.
fn ignores_all_noise(edit panel: Panel, knob: Str, low: Int, high: Int, events: [Event]) -> Bool {
  proved require is_marker_in_band(panel, knob, low, high)
    and has_no_turn_to_finish(panel, knob, low, high)
  claim if succeeds { result }

  for event in events {
    invariant is_marker_in_band(panel, knob, low, high)
      and has_no_turn_to_finish(panel, knob, low, high)

    match event {
      :reading(position) => if low <= position <= high {
        if panel.move_pot(knob, position) is not none { return false }
      }
      :preset(parameter, value) => panel.set(parameter, value)
      :bank(bank) => panel.select_bank(bank)
    }
  }

  true
}

// Does the same for a pot whose marker may lag outside the band, but stops at a reading that finds
// the pot in step, since noise can then take the value along.
fn ignores_noise_until_in_step(
  edit panel: Panel,
  knob: Str,
  low: Int,
  high: Int,
  events: [Event],
) -> Bool {
  proved require can_marker_catch_up(panel, knob, low, high)
    and has_no_turn_to_finish(panel, knob, low, high)
  claim if succeeds { result }

  for event in events {
    invariant can_marker_catch_up(panel, knob, low, high)
      and has_no_turn_to_finish(panel, knob, low, high)

    match event {
      :reading(position) => if low <= position <= high {
        if panel.show(knob)?.hint == :in_step { return true }
        if not ignores_one_reading(edit panel, knob, low, high, position) { return false }
      }
      :preset(parameter, value) => panel.set(parameter, value)
      :bank(bank) => panel.select_bank(bank)
    }
  }

  true
}

// One reading of that loop, which is easier to prove by itself.
fn ignores_one_reading(edit panel: Panel, knob: Str, low: Int, high: Int, position: Int) -> Bool {
  proved require can_marker_catch_up(panel, knob, low, high)
    and has_no_turn_to_finish(panel, knob, low, high)
    and low <= position <= high
  proved require not panel.is_in_step(knob)
  claim if succeeds {
    result
      and can_marker_catch_up(panel, knob, low, high)
      and has_no_turn_to_finish(panel, knob, low, high)
  }

  panel.move_pot(knob, position) is none
}

// The band is no wider than the pot's jitter, and the marker is in it.
spec fn is_marker_in_band(panel: Panel, knob: Str, low: Int, high: Int) -> Bool {
  panel.pot(knob) is some(state)
    and state.marker is some(marker)
    and low <= marker <= high <= low + state.pot.jitter
}

// The band is no wider than the pot's jitter, and the last reading is in it. So is the marker, or
// it will be once it catches up with where the pot was left.
spec fn can_marker_catch_up(panel: Panel, knob: Str, low: Int, high: Int) -> Bool {
  panel.pot(knob) is some(state)
    and high <= low + state.pot.jitter
    and state.reading is some(reading)
    and low <= reading <= high
    and state.marker is some(marker)
    and (low <= marker <= high or state.left_at is some(left_at) and low <= left_at <= high)
}

// The pot is at rest, and hasn't read short of its value from outside the band.
spec fn has_no_turn_to_finish(panel: Panel, knob: Str, low: Int, high: Int) -> Bool {
  state = panel.pot(knob) else return false
  approach = state.approach else return state.heading is none
  if approach.is_clockwise { low <= approach.from } else { approach.from <= high }
}
