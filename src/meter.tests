import ./helpers { plan_of, round_of }

// The terminals are battery, ground, a, b and c.
const in_series = """
  wire brown 8A battery a
  lamp dome 12W a b
  wire red 8A b c
  motor fan 3A c ground
  """

fn is_lawful(volts: [F64]) -> Bool {
  plan = plan_of(in_series)
  Meter { round: round_of(plan, ""), volts }.obeys_laws(plan)
}

test is_lawful {
  [12.0, 0.0, 12.0, 3.0, 3.0]     => true
  [12.0, 0.0, 12.0, 3.001, 3.001] => false  // More flows out of b and c than in.
  [12.0, 0.0, 8.0, 2.0, 2.0]      => false  // The brown wire loses voltage.
  [8.0, 0.0, 8.0, 2.0, 2.0]       => false  // The battery is too low.
  [12.0, 4.0, 12.0, 6.0, 6.0]     => false  // Ground is too high.
}

fn amps(lines: Str, cut: [PartId]) -> Text? {
  plan = plan_of(lines)
  meter = try Meter.of(plan, round_of(plan, ""))
  (try meter.amps_through(plan, cut)).to_fixed(2)
}

test "a current is measured beside a post, and between two loads" {
  expect amps(in_series, [0]) == "0.75" and amps(in_series, [2]) == "0.75"
}

test "a loop is only measured whole" {
  wiring = "wire red 8A battery a\nwire red 8A a battery\nmotor fan 3A a ground"
  expect amps(wiring, [0, 1]) == "3.00" and amps(wiring, [0]) is none
}

test "nothing is measured in a short" { expect amps("wire red 8A battery ground", [0]) is none }
