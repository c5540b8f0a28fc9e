import ./plan { Plan }

pub const example: [u8] = embed "../examples/malatya.json"

pub fn example_plan() -> Plan {
  plan.parse(example) catch e { panic("the example is invalid: {e}") }
}

// The example's text, with one part of it replaced.
pub fn example_with(part: Str, replacement: Str) -> List<u8> {
  require example.contains(part)

  example.replace(part, replacement)
}
