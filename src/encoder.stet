// An endless knob that clicks as it turns.

import ./quadrature { Decoder, Detents, Signals, signals_at }
import ./spin { Acceleration, Spin }

pub data Encoder {
  acceleration: Acceleration = Acceleration {},
  detents: Detents = :full_cycle,
  // The signals in the detent where it starts. The default suits pull-up resistors. A half-cycle
  // encoder rests in two ways, so read its pins at start-up.
  at_rest: Signals = Signals { a: true, b: true },
}

pub data EncoderState { decoder: Decoder, spin: Spin }

// The declaration that it's working by.
pub spec fn EncoderState.encoder(self) -> Encoder {
  Encoder {
    acceleration: @spin.acceleration,
    detents: @decoder.detents,
    at_rest: signals_at(@decoder.rest),
  }
}

pub fn EncoderState.new(encoder: Encoder) -> EncoderState {
  EncoderState {
    decoder: Decoder(encoder.detents, encoder.at_rest),
    spin: Spin(encoder.acceleration),
  }
}
