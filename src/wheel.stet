// A circular drag that clicks and accelerates like an encoder, such as a jog wheel or a touch ring.

import ./drag { Angle, Drag, Leap, default_max_leap, full_turn, short_way }
import ./setting { Level, Setting }
import ./spin { Acceleration, Spin, max_clicks }

pub data Wheel {
  clicks_per_turn: Int where 1 <= it <= max_clicks = 24,
  acceleration: Acceleration = Acceleration {},
  // An angle that's more degrees than this from the last doesn't turn the wheel.
  max_leap: Leap = default_max_leap,
}

pub type WheelState {
  pub readonly wheel: Wheel,
  pub readonly drag: Drag,
  pub readonly spin: Spin,
  // How far it has turned since the last click, where `full_turn` is one click. The next takes a
  // whole click's angle either way, so a trembling finger can't make the value flicker.
  pub readonly carry: Int where -full_turn < it < full_turn = 0,
}
  claim @drag.max_leap == @wheel.max_leap and @spin.acceleration == @wheel.acceleration

pub fn WheelState.new(wheel: Wheel) -> WheelState {
  WheelState { wheel, drag: Drag(wheel.max_leap), spin: Spin(wheel.acceleration) }
}

pub fn WheelState.release(edit self) { self = WheelState(@wheel) }

// Takes the pointer's angle, and returns the level that it asks for.
pub fn WheelState.move(edit self, to: Angle, at: Duration, setting: Setting) -> Level {
  claim if not setting.parameter.wraps { setting.goes_with(short_way(old @drag.angle, to), result) }

  travel = @carry + @drag.move(to) * @wheel.clicks_per_turn
  @carry = travel % full_turn
  @spin.turn(travel / full_turn, at, setting)
}
