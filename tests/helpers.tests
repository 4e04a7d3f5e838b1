import knobs { Bank, Kind, Knob, Panel, Parameter }

pub const percent = Parameter { name: "p", high: 100, initial: 80 }

// A panel with one knob, "k". It controls the parameter in the bank "main", and nothing in "idle".
pub fn one_knob(kind: Kind, parameter: Parameter = percent) -> Panel {
  Panel(
    [parameter],
    [Knob { name: "k", kind }],
    [
      Bank { name: "main", assignments: [("k", parameter.name)] },
      Bank { name: "idle", assignments: [] },
    ],
  )
}
