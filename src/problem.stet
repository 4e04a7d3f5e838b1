// Why a declaration or an input was refused. A call that's refused changes nothing.

pub type Problem =
  | duplicate_name(Text)
  | unknown_parameter(Text)
  | unknown_knob(Text)
  | unknown_bank(Text)
  | no_banks
  | assigned_twice(Text, Text)
  | bad_range(Text)
  | bad_value(Text, Int)
  | notches_too_wide(Text)
  | taper_wraps(Text)
  | bad_logarithm(Text)
  | bad_points(Text)
  | bad_position(Text, Int)
  | bad_angle(Text)
  | too_many_clicks(Text, Int)
  | wrong_kind(Text)

Problem is Shown {
  fn text(self) -> Text {
    match self {
      :duplicate_name(name) => "{name} is declared twice"
      :unknown_parameter(name) => "there's no parameter named {name}"
      :unknown_knob(name) => "there's no knob named {name}"
      :unknown_bank(name) => "there's no bank named {name}"
      :no_banks => "a panel needs at least one bank"
      :assigned_twice(bank, knob) => "the bank {bank} assigns {knob} twice"
      :bad_range(name) => "the high end of {name} must be one or more whole steps above its low end"
      :bad_value(name, value) => "{value} is outside the range of {name}, or between its steps"
      :notches_too_wide(name) => "the notch_width of {name} adds up to more than any range can hold"
      :taper_wraps(name) => "{name} wraps, so its taper must be linear"
      :bad_logarithm(name) => "{name} has a logarithmic taper, so its low end must be above zero"
      :bad_points(name) => "the taper of {name} needs one or more points between its ends, "
        + "each with a higher place (1 to 999) and value than the last"
      :bad_position(name, position) => "{position} is outside the travel of {name}"
      :bad_angle(name) => "the angle for {name} isn't a finite number"
      :too_many_clicks(name, clicks) => "{name} can't take {clicks} clicks at once"
      :wrong_kind(name) => "{name} is a different kind of knob, and doesn't take this input"
    }
  }
}
