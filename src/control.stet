// A knob of any kind, as it's declared and as it stands now.

import ./dial { Dial, DialState }
import ./drag { Angle }
import ./encoder { Encoder, EncoderState }
import ./pot { Pot, PotState }
import ./wheel { Wheel, WheelState }

pub data Knob { name: Text, kind: Kind }
pub type Kind = pot(Pot) | encoder(Encoder) | wheel(Wheel) | dial(Dial)

// What's remembered about a knob from one input to the next.
pub type Control = pot(PotState) | encoder(EncoderState) | wheel(WheelState) | dial(DialState)

pub fn Control.new(kind: Kind) -> Control {
  claim result.kind() == kind and result.is_untouched()

  match kind {
    :pot(declared) => :pot(PotState(declared))
    :encoder(declared) => :encoder(EncoderState(declared))
    :wheel(declared) => :wheel(WheelState(declared))
    :dial(declared) => :dial(DialState(declared))
  }
}

// Keeps a turn that was meant for one parameter from carrying over to the next.
pub fn Control.forget_turn(edit self) {
  match edit self {
    :pot(state) => state.forget_turn()
    :encoder(state) => state.spin.forget_turn()
    :wheel(state) => state.forget_turn()
    :dial(state) => state.forget_turn()
  }
}

// The declaration that it's working by.
pub spec fn Control.kind(self) -> Kind {
  match self {
    :pot(state) => :pot(state.pot)
    :encoder(state) => :encoder(state.encoder())
    :wheel(state) => :wheel(state.wheel)
    :dial(state) => :dial(state.dial)
  }
}

// It has had no input, so its next reading or angle is a first one, and its next click is slow.
pub spec fn Control.is_untouched(self) -> Bool {
  match self {
    :pot(state) => state.marker is none and state.heading is none and state.approach is none
    :encoder(state) => state.spin.last is none
      and state.decoder.phase == state.decoder.rest
      and state.decoder.travel == 0
    :wheel(state) => state.drag.angle is none and state.carry == 0 and state.spin.last is none
    :dial(state) => state.drag.angle is none and state.offset is none
  }
}

// The last angle of the drag that's under way, if any.
pub spec fn Control.angle(self) -> Angle? {
  match self {
    :wheel(state) => state.drag.angle
    :dial(state) => state.drag.angle
    :pot(_) | :encoder(_) => none
  }
}
