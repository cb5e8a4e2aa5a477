// Defines which paths count for a fuse, as README.md does in words. It's what wiring.stet and
// protection.stet are proved against, so it uses none of their code.
import ./paths
import ./paths { Step }
import ./plan { Plan, Round, TerminalId, battery, ground }

// A closed path from the battery that a current could take if a wire chafed or a load failed. It
// ends if it gets to ground. Once it has passed a load and come to ground wiring, it has to be able
// to go on to ground. Otherwise it could turn back up another lamp's ground wire, where there's no
// voltage to drive it.
pub spec fn counts(plan: Plan, round: Round, path: [Step]) -> Bool {
  paths.is_closed_path(plan, round, path) and every at in 0..path.size {
    path[at].from != ground
      and if is_returning(plan, round, path, at) { can_finish(plan, round, path, at) }
  }
}

// The step at `at` is taken from ground wiring, after a load.
pub spec fn is_returning(plan: Plan, round: Round, path: [Step], at: Int) -> Bool {
  0 <= at < path.size
    and not has_no_load(plan, path[..at])
    and is_ground_wiring(plan, round, path[at].from)
}

spec fn can_finish(plan: Plan, round: Round, path: [Step], at: Int) -> Bool {
  any way: List<Step> { finishes(plan, round, way, path, at) }
}

// The way starts as the path does, and gets to ground with no load from the step at `at` on, and
// without returning to a terminal.
pub spec fn finishes(plan: Plan, round: Round, way: [Step], path: [Step], at: Int) -> Bool {
  0 <= at < path.size <= way.size
    and way[..path.size] == path
    and paths.is_closed_path(plan, round, way)
    and way.last()?.to == ground
    and has_no_load(plan, way[at..])
    and paths.never_returns(way)
}

// The terminal is in the ground wiring.
pub spec fn is_ground_wiring(plan: Plan, round: Round, terminal: TerminalId) -> Bool {
  any route: List<Step> { joins(plan, round, route, ground, terminal) }
}

// The route runs from one terminal to the other by wires, fuses and closed contacts, and stays
// off the battery.
pub spec fn joins(
  plan: Plan,
  round: Round,
  route: [Step],
  start: TerminalId,
  end: TerminalId,
) -> Bool {
  has_no_load(plan, route) and (route.last()?.to else start) == end and every i in 0..route.size {
    paths.is_closed_step(plan, round, route[i])
      and route[i].from != battery
      and route[i].to != battery
      and route[i].from == if i == 0 { start } else { route[i - 1].to }
  }
}

pub spec fn has_no_load(plan: Plan, path: [Step]) -> Bool {
  every step in path { paths.is_conductor(plan, step) }
}

// A closed path from the battery that has no load on it, and doesn't go on from ground. Such a
// path, and each terminal on it, is live.
pub spec fn is_live_path(plan: Plan, round: Round, path: [Step]) -> Bool {
  paths.is_closed_path(plan, round, path) and every step in path {
    step.from != ground and plan.parts.get(step.part)?.kind is not some(:load(_))
  }
}
