// Why no feed takes a step that `live_steps` leaves out.
part of feeds

spec fn are_conductors(plan: Plan, round: Round, steps: [Step]) -> Bool {
  every step: Step {
    steps.has(step) == (paths.is_closed_step(plan, round, step) and paths.is_conductor(plan, step))
  }
}

proof fn reached_is_grounded(plan: Plan, round: Round, conductors: [Step], terminal: TerminalId) {
  require are_conductors(plan, round, conductors), paths.leads_to(conductors, ground, terminal)
  claim is_grounded(plan, round, terminal)
}

spec fn gate_of(gates: [TerminalId?], terminal: TerminalId) -> TerminalId? {
  if terminal < gates.size { gates[terminal] } else { none }
}

spec fn are_sealed(gates: [TerminalId?], conductors: [Step]) -> Bool {
  gate_of(gates, ground) is none and every step in conductors {
    if gate_of(gates, step.from) is some(gate) {
      step.to == gate or gate_of(gates, step.to) == gate or gate_of(gates, step.to) == step.from
    }
  }
}

// Where a route to ground, from its step at `i` on, gets to the gate of that step's start.
spec fn passes_gate(gates: [TerminalId?], route: [Step], i: Int) -> Bool {
  if 0 <= i < route.size and gate_of(gates, route[i].from) is some(gate) {
    any later in i..route.size { route[later].to == gate }
  }
}

// A step that goes behind its own start has to come back there, and then has less far to go.
proof fn gates_are_passed(
  gates: [TerminalId?],
  conductors: [Step],
  route: [Step],
  start: TerminalId,
  from: Int,
) {
  require are_sealed(gates, conductors), paths.is_path(route, conductors, start)
  require route.last()?.to == ground, 0 <= from <= route.size
  claim every i in from..route.size { passes_gate(gates, route, i) }
  decreases route.size - from

  if from < route.size {
    gates_are_passed(gates, conductors, route, start, from + 1)
    step = route[from]
    if gate_of(gates, step.from) is some(gate) and step.to != gate {
      prove passes_gate(gates, route, from + 1)

      // If the route comes back to this step's start, it passes the gate after that.
      prove every back in from + 1..route.size {
        if route[back].to == step.from { passes_gate(gates, route, from) }
      } by {
        prove passes_gate(gates, route, back + 1)
      }
    }
  }
}

// The step isn't a load, and from there a current can get to ground without coming back.
spec fn heads_for_ground(plan: Plan, round: Round, step: Step) -> Bool {
  paths.is_conductor(plan, step) and any route: List<Step> {
    joins(plan, round, route, step.to, ground) and every later in route { later.to != step.from }
  }
}

proof fn is_not_from_gate(
  plan: Plan,
  round: Round,
  conductors: [Step],
  gates: [TerminalId?],
  step: Step,
) {
  require are_conductors(plan, round, conductors), are_sealed(gates, conductors)
  require heads_for_ground(plan, round, step)
  claim gate_of(gates, step.to) != step.from

  prove every route: List<Step> {
    if joins(plan, round, route, step.to, ground) and gate_of(gates, step.to) == step.from {
      any later in route { later.to == step.from }
    }
  } by {
    gates_are_passed(gates, conductors, route, step.to, 0)
  }
}
