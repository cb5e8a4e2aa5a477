import ./helpers { plan_of, round_of }

test "a gate is refused if there's a way around it" {
  // The terminals are battery, ground, a and b.
  plan = plan_of(
    "wire black 8A a ground\nwire black 8A b a\nwire black 8A b ground\nlamp x 5W battery b"
  )
  steps = paths.closed_steps(plan, round_of(plan, ""))
  (chain, ring) = (steps[..4], steps[..6])
  expect are_gates([none, none, 1, 2], chain) and not are_gates([none, none, 1, 2], ring)
  expect are_gates([none, none, 1, 1], ring)
  expect not are_gates([none, 2, none, 2], chain)
}
