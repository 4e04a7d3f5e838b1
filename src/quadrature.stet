// Finds clicks in an encoder's two alternating signals.
//
// A bouncing contact looks like a shaft that rocks a quarter of a cycle back and forth. So quarters
// are counted both ways, and a click is reported only on arrival at the next detent. That needs no
// timer, and so sets no limit on speed.

// Turning clockwise, `a` changes first, and then `b` changes to match it.
pub data Signals { a: Bool, b: Bool }

// How much of the signals' cycle of four changes lies between two detents.
pub table Detents | quarters: Int {
  full_cycle      | 4
  half_cycle      | 2
}

pub type Phase = Int where 0 <= it <= 3

table phase_of(a: Bool, b: Bool) -> Phase {
  false | false => 0
  true  | false => 1
  true  | true  => 2
  false | true  => 3
}

// The signals of a shaft that's so many quarters clockwise from where both are low. This is only
// for claims, and doesn't use `phase_of`, since they check that.
pub fn signals_at(shaft: Int) -> Signals {
  Signals { a: shaft.floor_mod(4) is 1 | 2, b: shaft.floor_mod(4) is 2 | 3 }
}

pub type Decoder {
  pub readonly detents: Detents,
  pub readonly rest: Phase,
  pub readonly phase: Phase,
  // Quarters turned clockwise since the last detent, or none if a missed reading lost the count.
  pub readonly travel: Int?,
}
  claim if @travel is some(quarters) {
    -@detents.quarters < quarters < @detents.quarters
      and (@phase - @rest - quarters) % @detents.quarters == 0
  }

pub fn Decoder.new(detents: Detents, at_rest: Signals) -> Decoder {
  rest = phase_of(at_rest.a, at_rest.b)
  Decoder { detents, rest, phase: rest, travel: 0 }
}

// Returns 1 for a clockwise click, -1 for a counterclockwise one, and otherwise 0.
pub fn Decoder.read(edit self, signals: Signals) -> Int {
  claim -1 <= result <= 1

  phase = phase_of(signals.a, signals.b)
  travel = @travel_after((phase - @phase).floor_mod(4))
  @phase = phase

  if (phase - @rest) % @detents.quarters != 0 {
    @travel = travel
    return 0
  }

  @travel = 0
  if travel is some(quarters) { quarters.sign() } else { 0 }
}

// A claim can't call `read`, since that edits the decoder. These two call it on a copy.
pub fn Decoder.click_on(self, signals: Signals) -> Int {
  var decoder = self
  decoder.read(signals)
}

pub fn Decoder.after(self, signals: Signals) -> Decoder {
  var decoder = self
  _ = decoder.read(signals)
  decoder
}

fn Decoder.travel_after(self, phase_change: Phase) -> Int? {
  quarters = try @travel

  match phase_change {
    0 => quarters
    1 => quarters + 1
    3 => quarters - 1
    // Both signals changed, which could be either direction. A guess might be a click the wrong
    // way.
    else => none
  }
}
