// Why a declaration or an input was refused. A call that's refused changes nothing.

pub type Problem =
  | duplicate_name(Text)
  | unknown_parameter(Text)
  | bad_range(Text)
  | bad_value(Text, Int)

Problem is Shown {
  fn text(self) -> Text {
    match self {
      :duplicate_name(name) => "{name} is declared twice"
      :unknown_parameter(name) => "there's no parameter named {name}"
      :bad_range(name) => "the high end of {name} must be one or more whole steps above its low end"
      :bad_value(name, value) => "{value} is outside the range of {name}, or between its steps"
    }
  }
}
