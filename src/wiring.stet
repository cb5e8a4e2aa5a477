// Finds one round's ground wiring, and from that, where the paths that count for a fuse can go.
part proofs/wiring

import ./blocks
import ./blocks { Block }
import ./counting { counts, finishes, has_no_load, is_ground_wiring, is_live_path, is_returning }
import ./counting { joins }
import ./maze { Maze }
import ./paths
import ./paths { Step }
import ./plan { PartId, Plan, Round, TerminalId, battery, ground }

// One round's closed steps, and the shape of its ground wiring.
pub type Wiring {
  pub readonly round: Round,
  closed: List<Step>,
  pub readonly blocks: List<Block>,  // None of these has the battery in it.
  has_ground: List<Bool>,
  gates: List<TerminalId?>,
}

pub fn Wiring.of(plan: Plan, round: Round) -> Wiring {
  claim result.round == round and result.is_of(plan)

  closed = paths.closed_steps(plan, round)
  links = closed.filter(step => is_link(plan, step))
  all = blocks.split(plan, links)
  has_ground = paths.reached(plan, links, ground)
  gates = find_gates(plan, links, all)
  proof marks_are_ground_wiring(plan, round, links, has_ground)
  prove every step: Step {
    if has_route_to_ground(plan, round, step) { gate_of(gates, step.to) != step.from }
  } by {
    is_not_from_gate(plan, round, links, gates, step)
  }

  Wiring { round, closed, blocks: all, has_ground, gates }
}

// The step could be part of the ground wiring.
fn is_link(plan: Plan, step: Step) -> Bool {
  not step.crosses_load(plan) and step.from != battery and step.to != battery
}

// A quick test that every step in the ground wiring passes if it has a route on to ground. It only
// rules out a step through a gate into the dead end behind it.
fn Wiring.may_lead_to_ground(self, plan: Plan, step: Step) -> Bool {
  claim result == @avoids_dead_end(plan, step)

  @has_ground[step.from] and is_link(plan, step) and @gates[step.to] != step.from
}

// Says for each terminal whether it's live: these steps lead to it from the battery with no load
// between. A short makes some ground wiring live.
fn find_live(plan: Plan, usable: [Step]) -> List<Bool> {
  claim marks_live(plan, usable, result)

  direct = usable.filter(step => step.from != ground and not step.crosses_load(plan))
  paths.reached(plan, direct, battery)
}

// Leaves out the steps that only a path that has passed a load could take, away from ground.
fn Wiring.onward(self, plan: Plan, usable: [Step], is_live: [Bool]) -> List<Step> {
  proved require @is_of(plan), marks_live(plan, usable, is_live)
  claim every step in result { usable.has(step) and step.from != ground }
  claim every path: List<Step> {
    if counts(plan, @round, path) and paths.is_path(path, usable, battery) {
      paths.is_path(path, result, battery)
    }
  }

  kept = usable.filter(step => {
    step.from != ground
      and (is_live[step.from] or not @has_ground[step.from] or @may_lead_to_ground(plan, step))
  })

  prove every path: List<Step> {
    if counts(plan, @round, path) and paths.is_path(path, usable, battery) {
      every at in 0..path.size { kept.has(path[at]) }
    }
  } by {
    prove every at in 0..path.size { kept.has(path[at]) } by {
      step_is_kept(self, plan, usable, is_live, path, at)
    }
  }

  kept
}

// The steps that the paths that count take. A path that's made of them may still not count.
pub fn Wiring.countable_steps(self, plan: Plan) -> List<Step> {
  proved require @is_of(plan)
  claim every step in result {
    paths.is_closed_step(plan, @round, step) and step.from != ground
  }

  claim every path: List<Step> {
    if counts(plan, @round, path) { paths.is_path(path, result, battery) }
  }

  // The harm: a wire that would be a dead short if it chafed is never left out.
  claim every path: List<Step> {
    if is_live_path(plan, @round, path) {
      counts(plan, @round, path) and paths.is_path(path, result, battery)
    }
  }

  @onward(plan, @closed, find_live(plan, @closed))
}

// Where the paths that count can go, if they take only some of a round's steps. One that gets to a
// `sure` part needn't go on to ground. One that gets to any other part starts a way through `maze`.
pub data Reach { sure: Set<PartId>, maze: Maze }

pub spec fn Reach.may_reach(self, part: PartId) -> Bool { @sure.has(part) or @maze.crosses(part) }

pub fn Wiring.reach(self, plan: Plan, usable: [Step]) -> Reach {
  proved require @is_of(plan)
  claim every path: List<Step> {
    if counts(plan, @round, path)
        and paths.is_path(path, usable, battery)
        and path.last() is some(last) {
      result.may_reach(last.part)
    }
  }

  is_live = find_live(plan, usable)
  steps = @onward(plan, usable, is_live)
  is_reached = paths.reached(plan, steps, battery)
  taken = steps.filter(step => is_reached[step.from])
  prove every path: List<Step> {
    if paths.is_path(path, steps, battery) { paths.is_path(path, taken, battery) }
  } by {
    paths.stays_reached(is_reached, steps, battery, path, path.size)
  }

  // A path that comes to shorted ground wiring by a load can do no more than one that comes
  // directly.
  heads = taken.filter(step => {
    not (step.crosses_load(plan) and is_live[step.to] and @has_ground[step.to])
  })

  sure = taken.filter(step => is_live[step.from] or not @has_ground[step.from])
  tails = @closed.filter(step => @may_lead_to_ground(plan, step))
  reach = Reach {
    sure: Set.of(sure.map(step => step.part)),
    maze: Maze { entries: [battery], heads, tails, exits: [ground] },
  }

  prove every path: List<Step> {
    if counts(plan, @round, path)
        and paths.is_path(path, usable, battery)
        and path.last() is some(last) {
      reach.may_reach(last.part)
    }
  } by {
    path_is_covered(self, reach, plan, usable, taken, is_live, path)
  }

  reach
}

// Returns true only if the path counts. If it has to go on to ground, this looks for a way that
// does.
pub fn Wiring.confirms(self, plan: Plan, path: [Step]) -> Bool {
  proved require @is_of(plan)
  claim if result { counts(plan, @round, path) }

  if not paths.is_continuous(plan, @round, path) or path.any(step => step.from == ground) {
    return false
  }

  load_at = path.find_where(step => step.crosses_load(plan)) else return true
  past_load = path[load_at + 1..].find_where(step => @has_ground[step.from]) else return true
  arrival = load_at + 1 + past_load

  passed = Set.of(path.map(step => step.from))
  onward = @closed.filter(step => @may_lead_to_ground(plan, step) and not passed.has(step.to))
  way = path + (paths.shortest(plan, onward, path[path.size - 1].to, ground) else return false)
  is_finished = paths.is_continuous(plan, @round, way)
    and way[way.size - 1].to == ground
    and paths.is_simple(way)
    and way[arrival..].all(step => not step.crosses_load(plan))
  prove every at in 0..path.size {
    if is_returning(plan, @round, path, at) { arrival <= at }
  }

  prove every at in arrival..path.size {
    if is_finished { finishes(plan, @round, way, path, at) }
  }

  is_finished
}

// A terminal's gate, if it has one, is a terminal that every way from it to ground has to pass.
fn find_gates(plan: Plan, conductors: [Step], all: [Block]) -> List<TerminalId?> {
  claim are_sealed(result, conductors)

  var gates: List<TerminalId?> = List.filled(plan.terminals.size, none)
  for block in all {
    for terminal in block.below { gates[terminal] = block.top }
  }

  if not are_gates(gates, conductors) { panic("there's a way around a block's top") }
  gates
}

// Every step goes to the gate, stays behind it, or goes behind the terminal that it starts from.
fn are_gates(gates: [TerminalId?], conductors: [Step]) -> Bool {
  claim if result { are_sealed(gates, conductors) }

  gates[ground] is none and conductors.all(step => {
    gate = gates[step.from] else return true
    step.to == gate or gates[step.to] == gate or gates[step.to] == step.from
  })
}
