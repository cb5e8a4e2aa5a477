// Searches for paths. Each check lists the steps that its kind of path may take.
import graph
import ./plan { Combination, PartId, Plan, TerminalId }

// Crosses a part in one direction.
pub data Step { part: PartId, from: TerminalId, to: TerminalId }

pub fn both_ways(plan: Plan, part: PartId) -> [Step; 2] {
  (from, to) = (plan.parts[part].from, plan.parts[part].to)
  [Step { part, from, to }, Step { part, from: to, to: from }]
}

// Both directions of every part that conducts.
pub fn closed_steps(plan: Plan, combination: Combination) -> List<Step> {
  var steps = List<Step>()
  for id, part in plan.parts {
    if part.conducts(combination) { steps.extend(both_ways(plan, id)) }
  }

  steps
}

// Its edges are numbered as the steps are.
pub fn network(plan: Plan, steps: [Step]) -> graph.Network {
  graph.Network.from_edges(plan.terminals.size, steps.map(step => (step.from, step.to)))
    else panic("steps join the plan's terminals")
}

// Says for each terminal whether the steps lead to it from `start`.
pub fn reached(plan: Plan, steps: [Step], start: TerminalId) -> List<Bool> {
  network(plan, steps).graph.reached([start])
}

// The path with the fewest steps, which therefore visits no terminal twice.
pub fn shortest(plan: Plan, steps: [Step], from: TerminalId, to: TerminalId) -> List<Step>? {
  path = try network(plan, steps).shortest_path(from, to, List.filled(steps.size, u32(1)))
  path.edges.map(edge => steps[edge])
}

pub fn is_closed(plan: Plan, combination: Combination, path: [Step]) -> Bool {
  path.all(step => plan.parts[step.part].conducts(combination))
}
