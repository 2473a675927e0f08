// How conventions are spelled, on the command line and in the report.
import ./conventions {
  Averaging, Conventions, Divisor, Duplicates, Empty, Gain, Ideal, Scope, Ties, corrected,
}

// A switch and its value, spelled as on the command line, and how many values it can have.
pub data Switch { name: Text, value: Text, value_count: Size }

fn Switch.new(name: Str, case_name: Str, value_count: Size) -> Switch {
  Switch { name, value: case_name.replace("_", "-"), value_count }
}

// Returns the switches that are for the metrics in this scope, in the order of the report's
// columns.
pub fn switches_of(conventions: Conventions, scope: Scope) -> List<Switch> {
  Conventions { ties, empty, duplicates, averaging, formula } = conventions
  var switches: List<Switch> = [
    Switch("ties", ties.name, Ties.all.size),
    Switch("empty", empty.name, Empty.all.size),
    Switch("duplicates", duplicates.name, Duplicates.all.size),
    Switch("averaging", averaging.name, Averaging.all.size),
  ]

  if scope.has_ndcg {
    switches.push(Switch("gain", formula.gain.name, Gain.all.size))
    switches.push(Switch("ideal", formula.ideal.name, Ideal.all.size))
  }

  if scope.has_map_at_k {
    switches.push(Switch("divisor", formula.divisor.name, Divisor.all.size))
  }

  switches
}

// The switches that the score command needs for these conventions.
pub fn command_line(conventions: Conventions, scope: Scope) -> Text {
  defaults = switches_of(corrected, scope)
  needed = switches_of(conventions, scope).filter(switch => not defaults.has(switch))
  needed.map(switch => "--{switch.name} {switch.value}").join(" ")
}

// Spells a choice among some of this switch's values. They come in the order that they were tried,
// which is README.md's.
pub fn Switch.choice_text(self, values: [Text]) -> Text {
  if values.size == @value_count { "any" } else { values.join("/") }
}
