// An endless knob that clicks as it turns.

import ./spin { Acceleration, Spin }

pub data Encoder { acceleration: Acceleration = Acceleration {} }

pub data EncoderState { spin: Spin }

pub fn EncoderState.new(encoder: Encoder) -> EncoderState {
  EncoderState { spin: Spin(encoder.acceleration) }
}
