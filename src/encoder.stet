// An endless knob that clicks as it turns.

import ./quadrature { Decoder, Detents, Signals }
import ./spin { Acceleration, Spin }

pub data Encoder {
  acceleration: Acceleration = Acceleration {},
  detents: Detents = :full_cycle,
  // The signals in the detent where it starts. The default suits pull-up resistors. A half-cycle
  // encoder rests in two ways, so read its pins at start-up.
  at_rest: Signals = Signals { a: true, b: true },
}

pub data EncoderState { decoder: Decoder, spin: Spin }

pub fn EncoderState.new(encoder: Encoder) -> EncoderState {
  EncoderState {
    decoder: Decoder(encoder.detents, encoder.at_rest),
    spin: Spin(encoder.acceleration),
  }
}
