// Searches for paths. Each check lists the steps that its kind of path may take.
import graph
import ./plan { Combination, PartId, Plan, TerminalId, battery }

// Crosses a part in one direction.
pub data Step { part: PartId, from: TerminalId, to: TerminalId }

pub fn both_ways(plan: Plan, part: PartId) -> [Step; 2] {
  (from, to) = (plan.parts[part].from, plan.parts[part].to)
  [Step { part, from, to }, Step { part, from: to, to: from }]
}

// The step crosses one of the plan's parts from end to end, and that part conducts.
pub spec fn is_closed_step(plan: Plan, combination: Combination, step: Step) -> Bool {
  plan.parts.get(step.part) is some(part)
    and part.conducts(combination)
    and ((step.from == part.from and step.to == part.to)
      or (step.from == part.to and step.to == part.from))
}

// The step crosses a wire, a fuse or a contact.
pub spec fn is_conductor(plan: Plan, step: Step) -> Bool {
  plan.parts.get(step.part)?.kind is some(:wire(_, _) | :fuse(_, _) | :contact(_))
}

// The path starts at the battery, has no gaps, and crosses only parts that conduct.
pub spec fn is_closed_path(plan: Plan, combination: Combination, path: [Step]) -> Bool {
  every i in 0..path.size {
    is_closed_step(plan, combination, path[i])
      and path[i].from == if i == 0 { battery } else { path[i - 1].to }
  }
}

// Both directions of every part that conducts.
pub fn closed_steps(plan: Plan, combination: Combination) -> List<Step> {
  claim every step: Step { result.has(step) == is_closed_step(plan, combination, step) }

  var steps = List<Step>()
  for id, part in plan.parts {
    if part.conducts(combination) { steps.extend(both_ways(plan, id)) }
  }

  steps
}

// Its edges are numbered as the steps are.
pub fn network(plan: Plan, steps: [Step]) -> graph.Network {
  graph.Network.from_edges(plan.terminals.size, steps.map(step => (step.from, step.to)))
    else panic("steps join the plan's terminals")
}

// Says for each terminal whether the steps lead to it from the battery.
pub fn reached(plan: Plan, steps: [Step]) -> List<Bool> {
  claim is_complete(result, steps)

  links = graph.Graph.from_edges(plan.terminals.size, steps.map(step => (step.from, step.to)))
    else panic("steps join the plan's terminals")
  if links.node_count <= battery { panic("every plan has a battery") }
  var is_reached = List.filled(plan.terminals.size, false)
  _ = links.mark_reached(edit is_reached, [battery], (_, _) => true)
  is_reached
}

// The battery is marked, and no step leads from a marked terminal to one that isn't.
pub spec fn is_complete(is_marked: [Bool], steps: [Step]) -> Bool {
  is_marked.get(battery) == true and every step in steps {
    if is_marked.get(step.from) == true { is_marked.get(step.to) == true }
  }
}

// The path starts at the battery, has no gaps, and takes only these steps.
pub spec fn is_path(path: [Step], steps: [Step]) -> Bool {
  every i in 0..path.size {
    steps.has(path[i]) and path[i].from == if i == 0 { battery } else { path[i - 1].to }
  }
}

// A complete marking has the start of each of a path's first `count` steps.
pub proof fn stays_marked(is_marked: [Bool], steps: [Step], path: [Step], count: Int) {
  require is_complete(is_marked, steps), 0 <= count <= path.size
  claim if is_path(path, steps) {
    every i in 0..count { is_marked.get(path[i].from) == true }
  }

  if count > 0 { stays_marked(is_marked, steps, path, count - 1) }
}

// The path with the fewest steps, which therefore visits no terminal twice.
pub fn shortest(plan: Plan, steps: [Step], from: TerminalId, to: TerminalId) -> List<Step>? {
  path = try network(plan, steps).shortest_path(from, to, List.filled(steps.size, u32(1)))
  path.edges.map(edge => steps[edge])
}

pub fn is_closed(plan: Plan, combination: Combination, path: [Step]) -> Bool {
  path.all(step => plan.parts[step.part].conducts(combination))
}
