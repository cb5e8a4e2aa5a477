// Searches for paths. Each check lists the steps that its kind of path may take.
part proofs/paths

import graph
import ./plan { PartId, Plan, Round, TerminalId, battery }

// Crosses a part in one direction.
pub data Step { part: PartId, from: TerminalId, to: TerminalId }

pub fn both_ways(plan: Plan, part: PartId) -> [Step; 2] {
  (from, to) = (plan.parts[part].from, plan.parts[part].to)
  [Step { part, from, to }, Step { part, from: to, to: from }]
}

pub fn Step.crosses_load(self, plan: Plan) -> Bool { plan.parts[@part].is_load() }

// The step crosses one of the plan's parts from end to end, and that part conducts.
pub spec fn is_closed_step(plan: Plan, round: Round, step: Step) -> Bool {
  plan.parts.get(step.part) is some(part)
    and part.conducts(round)
    and ((step.from == part.from and step.to == part.to)
      or (step.from == part.to and step.to == part.from))
}

// The step crosses a wire, a fuse or a contact.
pub spec fn is_conductor(plan: Plan, step: Step) -> Bool {
  plan.parts.get(step.part)?.kind is some(:wire(_, _, _) | :fuse(_, _) | :contact(_))
}

// The path starts at the battery, has no gaps, and crosses only parts that conduct.
pub spec fn is_closed_path(plan: Plan, round: Round, path: [Step]) -> Bool {
  every i in 0..path.size {
    is_closed_step(plan, round, path[i])
      and path[i].from == if i == 0 { battery } else { path[i - 1].to }
  }
}

// Both directions of every part that conducts.
pub fn closed_steps(plan: Plan, round: Round) -> List<Step> {
  claim every step: Step { result.has(step) == is_closed_step(plan, round, step) }

  var steps = List<Step>()
  for id, part in plan.parts {
    if part.conducts(round) { steps.extend(both_ways(plan, id)) }
  }

  steps
}

// Those of the steps that cross a wire, a fuse or a contact.
pub fn conductors(plan: Plan, steps: [Step]) -> List<Step> {
  steps.filter(step => not step.crosses_load(plan))
}

// Its edges are numbered as the steps are.
pub fn network(plan: Plan, steps: [Step]) -> graph.Network {
  graph.Network.from_edges(plan.terminals.size, steps.map(step => (step.from, step.to)))
    else panic("steps join the plan's terminals")
}

// Says for each terminal whether the steps lead to it from `start`.
pub fn reached(plan: Plan, steps: [Step], start: TerminalId) -> List<Bool> {
  claim is_complete(result, steps, start)
  claim every terminal, is_reached in result {
    if is_reached { leads_to(steps, start, terminal) }
  }

  edges: List<(Int, Int)> = steps.map(step => (step.from, step.to))
  links =
    graph.Graph.from_edges(plan.terminals.size, edges) else panic("steps join the plan's terminals")
  (is_reached, _order) = search(links, [start])
  proof order_is_reached(_order, steps, start)
  is_reached
}

// Says for each terminal whether the links lead to it from a start, and lists those that they do
// in the order that they were found.
fn search(links: graph.Graph, starts: [Int]) -> (List<Bool>, List<u32>) {
  claim links.has_all(starts) and result.0.size == links.node_count

  if not links.has_all(starts) { panic("a search starts at the plan's terminals") }
  var is_reached = List.filled(links.node_count, false)
  order = links.mark_reached(edit is_reached, starts, (_, _) => true)
  (is_reached, order)
}

// The start is reached, and no step leads from a terminal that's reached to one that isn't.
pub spec fn is_complete(is_reached: [Bool], steps: [Step], start: TerminalId) -> Bool {
  is_reached.get(start) == true and every step in steps {
    if is_reached.get(step.from) == true { is_reached.get(step.to) == true }
  }
}

// The path begins at `start`, has no gaps, and takes only these steps.
pub spec fn is_path(path: [Step], steps: [Step], start: TerminalId) -> Bool {
  every i in 0..path.size {
    steps.has(path[i]) and path[i].from == if i == 0 { start } else { path[i - 1].to }
  }
}

// No step goes to a terminal that the path has been at.
pub spec fn never_returns(path: [Step]) -> Bool {
  every later in 0..path.size {
    every earlier in 0..=later { path[later].to != path[earlier].from }
  }
}

pub spec fn leads_to(steps: [Step], start: TerminalId, end: Int) -> Bool {
  any path: List<Step> {
    path.size <= longest and is_path(path, steps, start) and (path.last()?.to else start) == end
  }
}

// A graph has no more terminals than this. The limit leaves a proof room to add a step to a path.
const longest = 1 << 32

// A complete search reaches both ends of each of a path's first `count` steps.
pub proof fn stays_reached(
  is_reached: [Bool],
  steps: [Step],
  start: TerminalId,
  path: [Step],
  count: Int,
) {
  require is_complete(is_reached, steps, start), 0 <= count <= path.size
  claim if is_path(path, steps, start) {
    every i in 0..count {
      is_reached.get(path[i].from) == true and is_reached.get(path[i].to) == true
    }
  }

  if count > 0 { stays_reached(is_reached, steps, start, path, count - 1) }
}

// The step is the last of some path from the battery.
pub spec fn ends_a_path(step: Step, steps: [Step]) -> Bool {
  any path: List<Step> { is_path(path, steps, battery) and path.last() == step }
}

pub proof fn goes_on(steps: [Step], step: Step) {
  require steps.has(step), leads_to(steps, battery, step.from)
  claim ends_a_path(step, steps)

  prove every path: List<Step> {
    if path.size <= longest
        and is_path(path, steps, battery)
        and (path.last()?.to else battery) == step.from {
      ends_a_path(step, steps)
    }
  } by {
    shows_end(path + [step], steps, step)
  }
}

// The path with the fewest steps, which therefore visits no terminal twice.
pub fn shortest(plan: Plan, steps: [Step], from: TerminalId, to: TerminalId) -> List<Step>? {
  path = try network(plan, steps).shortest_path(from, to, List.filled(steps.size, u32(1)))
  path.edges.map(edge => steps[edge])
}

// A shortest path from any of the starts to the first of the goals that they lead to.
pub fn between(
  plan: Plan,
  steps: [Step],
  starts: [TerminalId],
  goals: [TerminalId],
) -> List<Step>? {
  claim if result is none {
    every start in starts {
      every path: List<Step> {
        if is_path(path, steps, start) { not goals.has(path.last()?.to else start) }
      }
    }
  }

  links = network(plan, steps)
  nodes: List<Int> = starts.map(start => start)
  (is_reached, _) = search(links.graph, nodes)
  prove every start in starts {
    every path: List<Step> {
      if is_path(path, steps, start) { is_reached.get(path.last()?.to else start) == true }
    }
  } by {
    stays_reached(is_reached, steps, start, path, path.size)
  }

  goal = try goals.first_where(each => is_reached[each])
  path = links.shortest_paths(nodes, List.filled(steps.size, u32(1))).path(goal)
    else panic("the goal was reached")
  path.edges.map(edge => steps[edge])
}

pub fn is_continuous(plan: Plan, round: Round, path: [Step]) -> Bool {
  claim result == is_closed_path(plan, round, path)

  var at = battery
  for count, step in path {
    invariant at == if count == 0 { battery } else { path[count - 1].to }

    part = plan.parts.get(step.part) else return false
    is_joined =
      (step.from, step.to) == (part.from, part.to) or (step.to, step.from) == (part.from, part.to)
    if step.from != at or not is_joined or not part.conducts(round) { return false }
    at = step.to
  }

  true
}

pub fn is_simple(path: [Step]) -> Bool {
  claim if result { never_returns(path) }

  var passed = Set<TerminalId>()
  for step in path {
    _ = passed.add(step.from)
    if passed.has(step.to) { return false }
  }

  true
}
