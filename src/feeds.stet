// Decides which paths from the battery the fuse rule has to cover.
part proofs/feeds

import ./blocks
import ./paths
import ./paths { Step }
import ./plan { Plan, Round, TerminalId, battery, ground }

// A closed path from the battery that a current could take if a wire chafed or a load failed. It
// ends if it gets to ground. Once it's past a load and in the wiring that's joined to ground, it
// only goes toward ground. Otherwise it could turn back up another lamp's ground wire, where
// there's no voltage to drive it.
pub spec fn is_feed(plan: Plan, round: Round, path: [Step]) -> Bool {
  paths.is_closed_path(plan, round, path) and every i in 0..path.size {
    path[i].from != ground
      and (has_no_load(plan, path[..i])
        or not is_grounded(plan, round, path[i].from)
        or heads_for_ground(plan, round, path[i]))
  }
}

spec fn is_grounded(plan: Plan, round: Round, terminal: TerminalId) -> Bool {
  any route: List<Step> { joins(plan, round, route, ground, terminal) }
}

// The step isn't a load, and from there a current can get to ground without coming back.
spec fn heads_for_ground(plan: Plan, round: Round, step: Step) -> Bool {
  paths.is_conductor(plan, step) and any route: List<Step> {
    joins(plan, round, route, step.to, ground) and every later in route { later.to != step.from }
  }
}

// The route runs from one terminal to the other by wires, fuses and closed contacts.
spec fn joins(plan: Plan, round: Round, route: [Step], start: TerminalId, end: TerminalId) -> Bool {
  has_no_load(plan, route) and (route.last()?.to else start) == end and every i in 0..route.size {
    paths.is_closed_step(plan, round, route[i])
      and route[i].from == if i == 0 { start } else { route[i - 1].to }
  }
}

spec fn has_no_load(plan: Plan, path: [Step]) -> Bool {
  every step in path { paths.is_conductor(plan, step) }
}

// A closed path from the battery that has no load on it, and doesn't go on from ground.
spec fn is_direct_feed(plan: Plan, round: Round, path: [Step]) -> Bool {
  paths.is_closed_path(plan, round, path) and every step in path {
    step.from != ground and plan.parts.get(step.part)?.kind is not some(:load(_))
  }
}

// The steps that feeds take.
pub fn live_steps(plan: Plan, round: Round) -> List<Step> {
  claim every step in result {
    paths.is_closed_step(plan, round, step) and step.from != ground
  }

  claim every path: List<Step> {
    if is_feed(plan, round, path) { paths.is_path(path, result, battery) }
  }

  // The harm: a wire that would be a dead short if it chafed is never left out.
  claim every path: List<Step> {
    if is_direct_feed(plan, round, path) { paths.is_path(path, result, battery) }
  }

  closed = paths.closed_steps(plan, round)
  conductors = closed.filter(step => not plan.parts[step.part].is_load())
  prove are_conductors(plan, round, conductors)

  // A short joins the battery's own wiring to ground. That still counts as live.
  direct = conductors.filter(step => step.from != ground)
  is_live = paths.reached(plan, direct, battery)
  has_ground = paths.reached(plan, conductors, ground)
  gates = find_gates(plan, conductors)
  live = closed.filter(step => {
    leads_away = plan.parts[step.part].is_load() or gates[step.to] == step.from
    step.from != ground and (is_live[step.from] or not has_ground[step.from] or not leads_away)
  })

  // A feed's step is kept for one of three reasons, as in `is_feed`.
  prove every step in closed {
    if step.from != ground and not is_grounded(plan, round, step.from) { live.has(step) }
  } by {
    if has_ground.get(step.from) == true { reached_is_grounded(plan, round, conductors, step.from) }
  }

  prove every step in closed {
    if step.from != ground and heads_for_ground(plan, round, step) { live.has(step) }
  } by {
    is_not_from_gate(plan, round, conductors, gates, step)
  }

  prove every path: List<Step> {
    if is_feed(plan, round, path) { paths.is_path(path, live, battery) }
  } by {
    prove every i in 0..path.size {
      if has_no_load(plan, path[..i]) { is_live.get(path[i].from) == true }
    } by {
      prove paths.is_path(path[..i], direct, battery)
    }
  }

  live
}

// A terminal's gate, if it has one, is a terminal that every way from it to ground has to pass.
fn find_gates(plan: Plan, conductors: [Step]) -> List<TerminalId?> {
  claim are_sealed(result, conductors)

  var gates: List<TerminalId?> = List.filled(plan.terminals.size, none)
  for block in blocks.split(plan, conductors) {
    for terminal in block.below { gates[terminal] = block.top }
  }

  if not are_gates(gates, conductors) { panic("there's a way around a block's top") }
  gates
}

// Every step goes to the gate, stays behind it, or goes behind the terminal that it starts from.
fn are_gates(gates: [TerminalId?], conductors: [Step]) -> Bool {
  claim if result { are_sealed(gates, conductors) }

  gates[ground] is none and conductors.all(step => {
    gate = gates[step.from] else return true
    step.to == gate or gates[step.to] == gate or gates[step.to] == step.from
  })
}
