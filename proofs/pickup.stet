// The helpers of the law about pickup: first the terms that it's stated in, and then its proof.

part of proved

// The panel has this pot in pickup mode, and gives it this setting.
spec fn Turn.is_on(self, panel: Panel) -> Bool {
  panel.pot(@knob)?.pot == @pot
    and @pot.takeover is :pickup
    and panel.setting_of(@knob) is some(current)
    and identical(current, @setting)
}

fn Turn.hint(self) -> Hint {
  if @is_clockwise { :turn_clockwise } else { :turn_counterclockwise }
}

// The pot has the position where the turn starts, and hasn't got to the value there.
fn Turn.starts_short(self) -> Bool {
  if @start > @pot.max_position { return false }
  aim = points_at(@pot, @start, @setting)
  if @is_clockwise { aim < @setting.level } else { aim > @setting.level }
}

// The pot has such a position, and has passed the value there.
fn Turn.is_past(self, position: Int) -> Bool {
  if not 0 <= position <= @pot.max_position { return false }
  aim = points_at(@pot, position, @setting)
  if @is_clockwise { aim > @setting.level } else { aim < @setting.level }
}

// The position is more than the jitter beyond the last one that hasn't passed the value.
fn Turn.is_well_past(self, position: Position) -> Bool {
  @is_past(if @is_clockwise { position - @pot.jitter } else { position + @pot.jitter })
}

// A value that's too close to the end for that is due there, unless the whole turn is tiny.
fn Turn.is_due(self, position: Position) -> Bool {
  @is_well_past(position)
    or position == end_of(@pot, @is_clockwise)
      and @is_past(position)
      and (position - @start).abs() > 2 * @pot.jitter
}

// Either the pot remembers the turn that it was asked for, or its marker can't get past the value
// without picking it up.
spec fn is_bound_to_pick_up(panel: Panel, turn: Turn) -> Bool {
  if not turn.is_on(panel) or not turn.starts_short() { return false }
  state = panel.pot(turn.knob) else return false
  marker = state.marker else return false
  if state.approach is some(approach) {
    return approach.is_clockwise == turn.is_clockwise
      and approach.level == turn.setting.level
      and turn.progress(turn.start, approach.from) <= 0
      and not turn.is_well_past(marker)
  }

  if turn.is_past(marker) { return false }
  if state.heading is some(heading) and heading.level != turn.setting.level { return false }
  if turn.progress(marker, end_of(turn.pot, turn.is_clockwise)) > turn.pot.jitter {
    return turn.progress(marker, state.left_at else marker) <= 0
  }

  state.heading?.is_clockwise == turn.is_clockwise
    or turn.progress(turn.start, marker) <= turn.pot.jitter
}

spec fn Turn.progress(self, from: Int, to: Int) -> Int {
  if @is_clockwise { to - from } else { from - to }
}

// Reads the turn's start, and returns whether the hint then asks for that turn.
fn is_asked_for(edit panel: Panel, turn: Turn) -> Bool {
  proved require turn.is_on(panel) and turn.starts_short()
  claim if succeeds and result { is_bound_to_pick_up(panel, turn) }

  proof all_pointing_keeps_order(turn.pot, turn.setting)
  change = panel.move_pot(turn.knob, turn.start)
  prove if change is not none { panel.is_in_step(turn.knob) }
  panel.show(turn.knob)?.hint == turn.hint()
}

fn keep_turning(edit panel: Panel, turn: Turn, position: Position) -> Change? {
  proved require is_bound_to_pick_up(panel, turn)
  claim if succeeds and result is not none { panel.is_in_step(turn.knob) }

  claim if succeeds and result is none { not turn.is_due(position) }
  claim if succeeds and result is none and position != end_of(turn.pot, turn.is_clockwise) {
    is_bound_to_pick_up(panel, turn)
  }

  proof all_pointing_keeps_order(turn.pot, turn.setting)
  panel.move_pot(turn.knob, position)
}

fn shown_hint(panel: Panel, turn: Turn) -> Hint? {
  claim if succeeds and panel.is_in_step(turn.knob) { result == :in_step }
  claim if succeeds and is_bound_to_pick_up(panel, turn) {
    result == turn.hint() or result == :in_step
  }

  panel.show(turn.knob)?.hint
}

proof fn all_pointing_keeps_order(pot: Pot, setting: Setting) {
  claim every a: Position {
    every b: Position {
      if a <= b <= pot.max_position { points_at(pot, a, setting) <= points_at(pot, b, setting) }
    }
  } by {
    pointing_keeps_order(pot, a, b, setting)
  }
}
