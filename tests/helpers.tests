import knobs {
  Bank, Dial, Encoder, Indicator, Kind, Knob, Panel, Parameter, Position, Pot, Sweep, Takeover,
}

pub const percent = Parameter { name: "p", high: 100, initial: 80 }
pub const cutoff = Parameter { name: "p", low: 20, high: 20_000, taper: :logarithmic }

pub const level = Parameter {
  name: "p",
  low: -600,
  high: 100,
  taper: :points([(250, -300), (750, 0)]),
}

// The widest range, with all but two of its steps in one thousandth of the travel.
pub const cliff = Parameter {
  name: "p",
  low: -1_000_000_000_000,
  high: 1_000_000_000_000,
  taper: :points([(500, -999_999_999_999), (501, 999_999_999_999)]),
}

// A noisy pot on a 10-bit converter.
pub const ten_bit = Pot { max_position: 1023, jitter: 4 }

// A panel with one knob, "k". It controls the parameter in the bank "main", and nothing in "idle".
pub fn one_knob(kind: Kind, parameter: Parameter = percent) -> Panel {
  Panel(
    [parameter],
    [Knob { name: "k", kind }],
    [
      Bank { name: "main", assignments: [("k", parameter.name)] },
      Bank { name: "idle", assignments: [] },
    ],
  )
}

// A pot whose positions are the same as its parameter's values. The value starts at 80.
pub fn fader(takeover: Takeover = :pickup, jitter: Position = 0) -> Panel {
  one_knob(:pot(Pot { max_position: 100, takeover, jitter }))
}

pub fn encoder(parameter: Parameter = percent) -> Panel {
  one_knob(:encoder(Encoder {}), parameter)
}

pub fn dial(parameter: Parameter, sweep: Sweep? = none) -> Panel {
  one_knob(:dial(Dial { sweep }), parameter)
}

// A dial whose drag has started at 0 degrees.
pub fn grabbed_dial(parameter: Parameter, sweep: Sweep = 270, is_fine: Bool = false) -> Panel {
  var panel = dial(parameter, sweep)
  panel.set_fine_mode(is_fine)
  expect panel.drag("k", 0.0, 0s) is none
  panel
}

pub fn visit_idle_bank(edit panel: Panel) {
  panel.select_bank("idle")
  panel.select_bank("main")
}

// Returns the value after each of a pot's readings.
pub fn follow(edit panel: Panel, positions: [Int]) -> List<Int> {
  positions.map(position => {
    panel.move_pot("k", position)
    panel.value("p")
  })
}

// Returns the value after each of a drag's angles, which come `pace` apart.
pub fn circle(edit panel: Panel, angles: [F64], pace: Duration = 1s) -> List<Int> {
  List.filled_by(angles.size, n => {
    panel.drag("k", angles[n], pace * n)
    panel.value("p")
  })
}

pub fn shown_at(parameter: Parameter, value: Int, lights: Size = 0) -> Indicator {
  panel = encoder(Parameter { ..parameter, initial: value })
  panel.show("k", lights) else panic("the knob has a parameter")
}

// Draws a value's ring, with a # for each light that's on.
pub fn ring_at(parameter: Parameter, value: Int, lights: Size) -> Text {
  shown_at(parameter, value, lights).ring.map(is_on => if is_on { "#" } else { "." }).join("")
}
