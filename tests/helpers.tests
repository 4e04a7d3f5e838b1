import knobs { Bank, Kind, Knob, Panel, Parameter }

pub const percent = Parameter { name: "p", high: 100, initial: 80 }
pub const cutoff = Parameter { name: "p", low: 20, high: 20_000, taper: :logarithmic }

pub const level = Parameter {
  name: "p",
  low: -600,
  high: 100,
  taper: :points([(250, -300), (750, 0)]),
}

// The widest range, with all but two of its steps in one thousandth of the travel.
pub const cliff = Parameter {
  name: "p",
  low: -1_000_000_000_000,
  high: 1_000_000_000_000,
  taper: :points([(500, -999_999_999_999), (501, 999_999_999_999)]),
}

// A panel with one knob, "k". It controls the parameter in the bank "main", and nothing in "idle".
pub fn one_knob(kind: Kind, parameter: Parameter = percent) -> Panel {
  Panel(
    [parameter],
    [Knob { name: "k", kind }],
    [
      Bank { name: "main", assignments: [("k", parameter.name)] },
      Bank { name: "idle", assignments: [] },
    ],
  )
}
