// Decides which paths from the battery the fuse rule has to cover.
part proofs/feeds

import ./blocks
import ./blocks { Block }
import ./maze { Maze }
import ./paths
import ./paths { Step }
import ./plan { PartId, Plan, Round, TerminalId, battery, ground }

// A closed path from the battery that a current could take if a wire chafed or a load failed. It
// ends if it gets to ground. Once it has passed a load and come to ground wiring, it has to be able
// to go on to ground. Otherwise it could turn back up another lamp's ground wire, where there's no
// voltage to drive it.
pub spec fn is_feed(plan: Plan, round: Round, path: [Step]) -> Bool {
  paths.is_closed_path(plan, round, path) and every at in 0..path.size {
    path[at].from != ground
      and if is_returning(plan, round, path, at) { can_finish(plan, round, path, at) }
  }
}

// The step at `at` is taken from ground wiring, after a load.
spec fn is_returning(plan: Plan, round: Round, path: [Step], at: Int) -> Bool {
  0 <= at < path.size
    and not has_no_load(plan, path[..at])
    and is_grounded(plan, round, path[at].from)
}

spec fn can_finish(plan: Plan, round: Round, path: [Step], at: Int) -> Bool {
  any way: List<Step> { finishes(plan, round, way, path, at) }
}

// The way starts as the path does, and gets to ground with no load from the step at `at` on, and
// without returning to a terminal.
spec fn finishes(plan: Plan, round: Round, way: [Step], path: [Step], at: Int) -> Bool {
  0 <= at < path.size <= way.size
    and way[..path.size] == path
    and paths.is_closed_path(plan, round, way)
    and way.last()?.to == ground
    and has_no_load(plan, way[at..])
    and paths.never_returns(way)
}

// The terminal is in the ground wiring.
spec fn is_grounded(plan: Plan, round: Round, terminal: TerminalId) -> Bool {
  any route: List<Step> { joins(plan, round, route, ground, terminal) }
}

// The route runs from one terminal to the other by wires, fuses and closed contacts, and stays
// off the battery.
spec fn joins(plan: Plan, round: Round, route: [Step], start: TerminalId, end: TerminalId) -> Bool {
  has_no_load(plan, route) and (route.last()?.to else start) == end and every i in 0..route.size {
    paths.is_closed_step(plan, round, route[i])
      and route[i].from != battery
      and route[i].to != battery
      and route[i].from == if i == 0 { start } else { route[i - 1].to }
  }
}

spec fn has_no_load(plan: Plan, path: [Step]) -> Bool {
  every step in path { paths.is_conductor(plan, step) }
}

// A closed path from the battery that has no load on it, and doesn't go on from ground.
spec fn is_direct_feed(plan: Plan, round: Round, path: [Step]) -> Bool {
  paths.is_closed_path(plan, round, path) and every step in path {
    step.from != ground and plan.parts.get(step.part)?.kind is not some(:load(_))
  }
}

// One round's closed steps, and the shape of its ground wiring.
pub type Wiring {
  pub readonly round: Round,
  closed: List<Step>,
  pub readonly blocks: List<Block>,  // None of these has the battery in it.
  has_ground: List<Bool>,
  gates: List<TerminalId?>,
}

pub fn Wiring.of(plan: Plan, round: Round) -> Wiring {
  claim result.round == round and result.is_of(plan)

  closed = paths.closed_steps(plan, round)
  links = closed.filter(step => is_link(plan, step))
  all = blocks.split(plan, links)
  has_ground = paths.reached(plan, links, ground)
  gates = find_gates(plan, links, all)
  proof marks_are_ground_wiring(plan, round, links, has_ground)
  prove every step: Step {
    if heads_for_ground(plan, round, step) { gate_of(gates, step.to) != step.from }
  } by {
    is_not_from_gate(plan, round, links, gates, step)
  }

  Wiring { round, closed, blocks: all, has_ground, gates }
}

// The step could be part of the ground wiring.
fn is_link(plan: Plan, step: Step) -> Bool {
  not step.crosses_load(plan) and step.from != battery and step.to != battery
}

// The step is in the ground wiring, and doesn't lead into a dead end.
fn Wiring.is_toward_ground(self, plan: Plan, step: Step) -> Bool {
  claim result == @leads_on(plan, step)

  @has_ground[step.from] and is_link(plan, step) and @gates[step.to] != step.from
}

// Says for each terminal whether these steps lead to it from the battery with no load between. A
// short makes that so of some ground wiring.
fn find_live(plan: Plan, usable: [Step]) -> List<Bool> {
  claim marks_live(plan, usable, result)

  direct = usable.filter(step => step.from != ground and not step.crosses_load(plan))
  paths.reached(plan, direct, battery)
}

// Leaves out the steps that only a path that has passed a load could take, away from ground.
fn Wiring.onward(self, plan: Plan, usable: [Step], is_live: [Bool]) -> List<Step> {
  proved require @is_of(plan), marks_live(plan, usable, is_live)
  claim every step in result { usable.has(step) and step.from != ground }
  claim every path: List<Step> {
    if is_feed(plan, @round, path) and paths.is_path(path, usable, battery) {
      paths.is_path(path, result, battery)
    }
  }

  kept = usable.filter(step => {
    step.from != ground
      and (is_live[step.from] or not @has_ground[step.from] or @is_toward_ground(plan, step))
  })

  prove every path: List<Step> {
    if is_feed(plan, @round, path) and paths.is_path(path, usable, battery) {
      every at in 0..path.size { kept.has(path[at]) }
    }
  } by {
    prove every at in 0..path.size { kept.has(path[at]) } by {
      step_is_kept(self, plan, usable, is_live, path, at)
    }
  }

  kept
}

// The steps that feeds take. A path that's made of them may still not be a feed.
pub fn Wiring.live_steps(self, plan: Plan) -> List<Step> {
  proved require @is_of(plan)
  claim every step in result {
    paths.is_closed_step(plan, @round, step) and step.from != ground
  }

  claim every path: List<Step> {
    if is_feed(plan, @round, path) { paths.is_path(path, result, battery) }
  }

  // The harm: a wire that would be a dead short if it chafed is never left out.
  claim every path: List<Step> {
    if is_direct_feed(plan, @round, path) {
      is_feed(plan, @round, path) and paths.is_path(path, result, battery)
    }
  }

  @onward(plan, @closed, find_live(plan, @closed))
}

// Where the feeds can go that take only some of a round's steps. One that gets to a `sure` part
// needn't go on to ground.
pub data Feeds { sure: Set<PartId>, maze: Maze }

pub spec fn Feeds.may_reach(self, part: PartId) -> Bool { @sure.has(part) or @maze.crosses(part) }

pub fn Wiring.feeds(self, plan: Plan, usable: [Step]) -> Feeds {
  proved require @is_of(plan)
  claim every path: List<Step> {
    if is_feed(plan, @round, path)
        and paths.is_path(path, usable, battery)
        and path.last() is some(last) {
      result.may_reach(last.part)
    }
  }

  is_live = find_live(plan, usable)
  steps = @onward(plan, usable, is_live)
  is_reached = paths.reached(plan, steps, battery)
  taken = steps.filter(step => is_reached[step.from])
  prove every path: List<Step> {
    if paths.is_path(path, steps, battery) { paths.is_path(path, taken, battery) }
  } by {
    paths.stays_reached(is_reached, steps, battery, path, path.size)
  }

  // A path that comes to shorted ground wiring by a load can do no more than one that comes
  // directly.
  heads = taken.filter(step => {
    not (step.crosses_load(plan) and is_live[step.to] and @has_ground[step.to])
  })

  sure = taken.filter(step => is_live[step.from] or not @has_ground[step.from])
  tails = @closed.filter(step => @is_toward_ground(plan, step))
  feeds = Feeds {
    sure: Set.of(sure.map(step => step.part)),
    maze: Maze { entries: [battery], heads, tails, exits: [ground] },
  }

  prove every path: List<Step> {
    if is_feed(plan, @round, path)
        and paths.is_path(path, usable, battery)
        and path.last() is some(last) {
      feeds.may_reach(last.part)
    }
  } by {
    feed_is_covered(self, feeds, plan, usable, taken, is_live, path)
  }

  feeds
}

// Whether the path is a feed. If it has to go on to ground, this looks for a way that does.
pub fn Wiring.counts(self, plan: Plan, path: [Step]) -> Bool {
  proved require @is_of(plan)
  claim if result { is_feed(plan, @round, path) }

  if not paths.is_continuous(plan, @round, path) or path.any(step => step.from == ground) {
    return false
  }

  load_at = path.find_where(step => step.crosses_load(plan)) else return true
  past_load = path[load_at + 1..].find_where(step => @has_ground[step.from]) else return true
  arrival = load_at + 1 + past_load

  passed = Set.of(path.map(step => step.from))
  onward = @closed.filter(step => @is_toward_ground(plan, step) and not passed.has(step.to))
  way = path + (paths.shortest(plan, onward, path[path.size - 1].to, ground) else return false)
  is_finished = paths.is_continuous(plan, @round, way)
    and way[way.size - 1].to == ground
    and paths.is_simple(way)
    and way[arrival..].all(step => not step.crosses_load(plan))
  prove every at in 0..path.size {
    if is_returning(plan, @round, path, at) { arrival <= at }
  }

  prove every at in arrival..path.size {
    if is_finished { finishes(plan, @round, way, path, at) }
  }

  is_finished
}

// A terminal's gate, if it has one, is a terminal that every way from it to ground has to pass.
fn find_gates(plan: Plan, conductors: [Step], all: [Block]) -> List<TerminalId?> {
  claim are_sealed(result, conductors)

  var gates: List<TerminalId?> = List.filled(plan.terminals.size, none)
  for block in all {
    for terminal in block.below { gates[terminal] = block.top }
  }

  if not are_gates(gates, conductors) { panic("there's a way around a block's top") }
  gates
}

// Every step goes to the gate, stays behind it, or goes behind the terminal that it starts from.
fn are_gates(gates: [TerminalId?], conductors: [Step]) -> Bool {
  claim if result { are_sealed(gates, conductors) }

  gates[ground] is none and conductors.all(step => {
    gate = gates[step.from] else return true
    step.to == gate or gates[step.to] == gate or gates[step.to] == step.from
  })
}
