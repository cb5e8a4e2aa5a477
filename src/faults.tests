import ./helpers { plan_of, round_of }

const wiring = """
  switch horn off on
  wire brown 8A battery a
  contact horn=on a b
  wire black 8A ground b
  lamp tail 8.01A a ground
  fuse F1 8A battery a
  """

// The terminals are battery, ground, a and b.
const brown = Step { part: 0, from: 0, to: 2 }
const contact = Step { part: 1, from: 2, to: 3 }
const black = Step { part: 2, from: 3, to: 1 }
const tail = Step { part: 3, from: 2, to: 1 }

fn accepts(problem: Problem, positions: Str, path: [Step]) -> Bool {
  plan = plan_of(wiring)
  Fault { problem, round: round_of(plan, positions), path }.is_reproducible(plan)
}

test "a short's path runs unbroken from the battery to ground, with no load" {
  expect accepts(:short, "horn=on", [brown, contact, black])
  expect not accepts(:short, "horn=off", [brown, contact, black])
  expect not accepts(:short, "horn=on", [])
  expect not accepts(:short, "horn=on", [brown, black])
  expect not accepts(:short, "horn=on", [contact, black])
  expect not accepts(:short, "horn=on", [brown, contact])
  expect not accepts(:short, "horn=on", [brown, tail])
  expect not accepts(:short, "horn=on", [Step { ..brown, to: ground }])
}

test "a load that's on by mistake has a path through it to ground" {
  expect accepts(:stray_power(3, 12.0), "", [brown, tail])
  expect not accepts(:stray_power(3, 12.0), "", [brown])
  expect not accepts(:stray_power(3, 12.0), "horn=on", [brown, contact, black])
}

test "an overload has a path through the wire to ground, and more than its rating" {
  overload = Overload { part: 0, amps: 8.01, block: [0, 4], loads_on: [3] }
  expect accepts(:overload(overload), "", [brown, tail])
  expect not accepts(:overload(overload), "", [brown])
  expect not accepts(:overload(Overload { ..overload, amps: 8 }), "", [brown, tail])
  expect not accepts(:overload(Overload { ..overload, part: 2 }), "", [brown, tail])
}

test "an overload's amps are what a meter shows, and a loop is called one" {
  overload = Overload { part: 0, amps: 8.01, block: [0, 4], loads_on: [3] }
  expect not accepts(:overload(Overload { ..overload, amps: 8.03 }), "", [brown, tail])
  expect not accepts(:overload(Overload { ..overload, block: [0] }), "", [brown, tail])
  expect not accepts(:overload(overload), "horn=on", [brown, tail])

  plan = plan_of("wire red 1A battery a\nwire red 1A a b\nlamp tail 3A b ground")
  at_rest = round_of(plan, "")
  single = Overload { part: 0, amps: 3, block: [0], loads_on: [2] }
  expect single.is_measured(plan, at_rest)
  expect not Overload { ..single, amps: 2.99 }.is_measured(plan, at_rest)
  expect not Overload { ..single, block: [1] }.is_measured(plan, at_rest)
  expect not Overload { ..single, block: [0, 1] }.is_measured(plan, at_rest)
}

test "a wrongly powered load's volts are what a meter shows, and enough to light it" {
  expect not accepts(:stray_power(3, 11.99), "", [brown, tail])
  expect not accepts(:stray_power(3, 12.0), "horn=on", [brown, tail])

  plan = plan_of("lamp warning 1W battery a\nlamp flasher 11W a ground")
  expect is_lit(plan, round_of(plan, ""), 0, 11.0)
  expect not is_lit(plan, round_of(plan, ""), 1, 1.0)
}

fn unprotected(wire: PartId) -> Problem { :unprotected(wire, is_doubtful: false) }

test "an unprotected wire's path ends with it, and has no fuse that's small enough" {
  expect accepts(unprotected(2), "horn=on", [brown, contact, black])
  expect not accepts(unprotected(0), "horn=on", [brown, contact, black])
  expect not accepts(unprotected(2), "horn=on", [Step { ..brown, part: 4 }, contact, black])
}

test "chatter has a path through the coil to ground, in a round that pulls it in" {
  plan = plan_of("relay a 1W battery ground\nlamp pilot 1W battery x\nrelay b 1.01W x ground")
  cold = round_of(plan, "")
  fault = Fault { problem: :chatter(0), round: cold, path: [Step { part: 0, from: 0, to: 1 }] }
  to_b: List<Step> = [Step { part: 1, from: 0, to: 2 }, Step { part: 2, from: 2, to: 1 }]
  expect fault.is_reproducible(plan)
  expect not Fault { ..fault, path: to_b }.is_reproducible(plan)
  expect not Fault { ..fault, round: Round { ..cold, relays_on: [0] } }.is_reproducible(plan)
  expect not Fault { ..fault, problem: :chatter(2), path: to_b }.is_reproducible(plan)
}
