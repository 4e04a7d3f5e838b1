// A circular drag that clicks and accelerates like an encoder, such as a jog wheel or a touch ring.

import ./drag { Angle, Drag, Leap, default_max_leap, full_turn, short_way }
import ./rules
import ./setting { Level, Setting }
import ./spin { Acceleration, Spin, max_clicks }

pub data Wheel {
  clicks_per_turn: Int where 1 <= it <= max_clicks = 24,
  acceleration: Acceleration = Acceleration {},
  // An angle that's more degrees than this from the last doesn't turn the wheel.
  max_leap: Leap = default_max_leap,
}

pub type WheelState {
  pub readonly wheel: Wheel,
  pub readonly drag: Drag,
  pub readonly spin: Spin,
  // How far it has turned since the last click, where `full_turn` is one click. The next takes a
  // whole click's angle either way, so a trembling finger can't make the value flicker.
  pub readonly carry: Int where -full_turn < it < full_turn = 0,
}
  claim @drag.max_leap == @wheel.max_leap and @spin.acceleration == @wheel.acceleration

pub fn WheelState.new(wheel: Wheel) -> WheelState {
  WheelState { wheel, drag: Drag(wheel.max_leap), spin: Spin(wheel.acceleration) }
}

pub fn WheelState.forget_turn(edit self) { self = WheelState(@wheel) }

// Takes the pointer's angle, and returns the level that it asks for.
pub fn WheelState.move(
  edit self,
  to: Angle,
  at: Duration,
  setting: Setting,
  is_fine: Bool,
) -> Level {
  spec clicks = (old self).travel_to(to) / full_turn

  claim if not setting.parameter.wraps { setting.goes_with(short_way(old @drag.angle, to), result) }
  claim rules.steps_exactly(old @spin, clicks, at, setting, setting.value_at(result))
  claim rules.remembers(old @spin, @spin, clicks, at)
  claim clicks * full_turn + @carry == (old self).travel_to(to)

  travel = @carry + @drag.move(to) * @wheel.clicks_per_turn
  @carry = travel % full_turn
  @spin.turn(travel / full_turn, at, setting, is_fine)
}

// How far it is from its last click once the pointer is at this angle, in the units of `carry`.
pub spec fn WheelState.travel_to(self, to: Angle) -> Int {
  @carry + @drag.swing_to(to) * @wheel.clicks_per_turn
}
