// Decides which wires are protected by a fuse.
import ./blocks { Block }
import ./counting { counts }
import ./faults { Fault }
import ./maze { DeadEnds, Maze, Outcome }
import ./paths
import ./paths { Step }
import ./plan { PartId, Plan, Rating, Round, battery, ground }
import ./wiring { Reach, Wiring }

// Each wire is in one of these.
pub data Protection {
  protected: List<PartId>,
  unprotected: Map<PartId, Fault>,
  unreached: List<PartId>,  // No tested path gets to these, so nothing is known about them.
}

spec fn is_fuse_within(plan: Plan, step: Step, limit: Rating) -> Bool {
  plan.parts.get(step.part)?.kind is some(:fuse(_, rating)) and rating <= limit
}

// The path counts, ends with the wire, and has no fuse that's rated as low as the wire.
pub spec fn exposes(plan: Plan, round: Round, path: [Step], wire: PartId) -> Bool {
  plan.parts.get(wire)?.kind is some(:wire(_, wire_rating, _))
    and counts(plan, round, path)
    and path.last()?.part == wire
    and every step in path { not is_fuse_within(plan, step, wire_rating) }
}

pub spec fn is_exposed_in(plan: Plan, round: Round, wire: PartId) -> Bool {
  any path: List<Step> { exposes(plan, round, path, wire) }
}

// The fault is the wire's, and its path counts unless the search gave up.
pub spec fn blames_fairly(plan: Plan, fault: Fault, wire: PartId) -> Bool {
  fault.problem is :unprotected(id, is_doubtful)
    and id == wire
    and (is_doubtful or counts(plan, fault.round, fault.path))
}

// Some closed path from the battery ends with the part, and doesn't go by way of ground.
pub spec fn is_reached_in(plan: Plan, round: Round, part: PartId) -> Bool {
  any path: List<Step> {
    paths.is_closed_path(plan, round, path)
      and path.last()?.part == part
      and every step in path { step.from != ground }
  }
}

// A wire's fault is from the first of the rounds that shows it.
pub fn Protection.of(plan: Plan, rounds: [Round]) -> Protection {
  claim every _, fault in result.unprotected { rounds.has(fault.round) }
  claim every wire in result.protected {
    any round in rounds { is_reached_in(plan, round, wire) }
  }

  claim every wire in result.protected { not result.unprotected.has(wire) }
  claim every wire, fault in result.unprotected { blames_fairly(plan, fault, wire) }
  claim every round in rounds {
    every wire: PartId {
      if is_exposed_in(plan, round, wire) { result.unprotected.has(wire) }
    }
  }

  ratings = Set.of(plan.parts.filter_map(part => part.wire_rating())).keys()
  var reached = Set<PartId>(), unprotected = Map<PartId, Fault>(), dead_ends = DeadEnds()
  for at, round in rounds {
    invariant every part in reached {
      any done in rounds { is_reached_in(plan, done, part) }
    }

    wiring = Wiring.of(plan, round)
    steps = wiring.countable_steps(plan)
    parts = reached_parts(plan, steps)
    prove every part in parts { is_reached_in(plan, round, part) }
    reached.extend(parts)
    for count, rating in ratings {
      invariant every done in rounds[..at] { are_all_found(plan, done, ratings, unprotected) }
      invariant are_all_found(plan, round, ratings[..count], unprotected)

      find_unprotected(plan, wiring, steps, rating, edit dead_ends, edit unprotected)
    }
  }

  prove every part in plan.parts {
    if part.kind is :wire(_, rating, _) { ratings.has(rating) }
  }

  var protected = List<PartId>(), unreached = List<PartId>()
  for id, part in plan.parts {
    if part.wire_rating() is none or unprotected.has(id) { continue }
    if reached.has(id) { protected.push(id) } else { unreached.push(id) }
  }

  Protection { protected, unprotected, unreached }
}

spec fn are_all_found(
  plan: Plan,
  round: Round,
  ratings: [Rating],
  found: Map<PartId, Fault>,
) -> Bool {
  every id, part in plan.parts {
    if part.kind is :wire(_, rating, _) and ratings.has(rating) {
      found.has(id) or not is_exposed_in(plan, round, id)
    }
  }
}

// Adds the wires of one rating that a path that counts can reach with no small enough fuse.
fn find_unprotected(
  plan: Plan,
  wiring: Wiring,
  steps: [Step],
  rating: Rating,
  edit dead_ends: DeadEnds,
  edit found: Map<PartId, Fault>,
) {
  proved require wiring.is_of(plan),
    every path: List<Step> {
      if counts(plan, wiring.round, path) { paths.is_path(path, steps, battery) }
    }

  claim every id, _ in old found { found.has(id) }
  claim every id, fault in found {
    identical((old found).get(id), some(fault))
      or (fault.round == wiring.round and blames_fairly(plan, fault, id))
  }

  claim every id, part in plan.parts {
    if part.wire_rating() == rating and not found.has(id) {
      not is_exposed_in(plan, wiring.round, id)
    }
  }

  unfused = steps.filter(step => not plan.parts[step.part].protects(rating))
  prove every id, part in plan.parts {
    every path: List<Step> {
      if part.wire_rating() == rating and exposes(plan, wiring.round, path, id) {
        paths.is_path(path, unfused, battery)
      }
    }
  }

  suspects = Set.of(
    reached_parts(plan, unfused)
      .filter(id => plan.parts[id].wire_rating() == rating and not found.has(id))
  )
  prove every id, part in plan.parts {
    if part.wire_rating() == rating and is_exposed_in(plan, wiring.round, id) {
      found.has(id) or suspects.has(id)
    }
  }

  if suspects.is_empty() { return }

  reach = wiring.reach(plan, unfused)
  prove every id, part in plan.parts {
    if part.wire_rating() == rating and is_exposed_in(plan, wiring.round, id) {
      reach.may_reach(id)
    }
  }

  ruled_out = already_ruled_out(plan, wiring, reach, suspects, dead_ends)
  wires = suspects.keys().filter(wire => not ruled_out.has(wire))
  for count, wire in wires {
    invariant every done in wires[..count] { found.has(done) or not reach.may_reach(done) }

    if expose(plan, wiring, unfused, reach, wire, edit dead_ends) is some(fault) {
      found[wire] = fault
    }
  }
}

// The parts that an earlier search has settled, in the blocks that have a suspect.
fn already_ruled_out(
  plan: Plan,
  wiring: Wiring,
  reach: Reach,
  suspects: Set<PartId>,
  dead_ends: DeadEnds,
) -> Set<PartId> {
  claim every part in result { not reach.may_reach(part) }

  var parts = Set<PartId>()
  for block in wiring.blocks {
    if not block.parts.any(part => suspects.has(part)) { continue }
    parts.extend(
      dead_ends.among(plan, reach.maze, block.parts).filter(part => not reach.sure.has(part))
    )
  }

  parts
}

// Returns none if no path that counts gets to the wire by `unfused` steps.
fn expose(
  plan: Plan,
  wiring: Wiring,
  unfused: [Step],
  reach: Reach,
  wire: PartId,
  edit dead_ends: DeadEnds,
) -> Fault? {
  proved require wiring.is_of(plan)
  claim if result is none { not reach.may_reach(wire) }
  claim if result is some(fault) {
    fault.round == wiring.round and blames_fairly(plan, fault, wire)
  }

  nearest = Fault {
    problem: :unprotected(wire, is_doubtful: false),
    round: wiring.round,
    path: path_to(plan, unfused, wire),
  }

  if wiring.confirms(plan, nearest.path) { return nearest }

  path = if reach.sure.has(wire) {
    path_to(plan, reach.maze.heads, wire)
  } else {
    match search_ground_wiring(plan, wiring, reach.maze, wire, edit dead_ends) {
      :found(head) => head
      :no_way => return none
      :gave_up => return Fault { ..nearest, problem: :unprotected(wire, is_doubtful: true) }
    }
  }

  if not wiring.confirms(plan, path) { panic("a wire is blamed by a path that doesn't count") }
  Fault { ..nearest, path }
}

// The wire's own block decides, unless a short lets a path block its own way to ground before it
// gets to a load.
fn search_ground_wiring(
  plan: Plan,
  wiring: Wiring,
  maze: Maze,
  wire: PartId,
  edit dead_ends: DeadEnds,
) -> Outcome {
  proved require wiring.is_of(plan)
  claim if result is :no_way { not maze.crosses(wire) }

  block = wiring.blocks.first_where(each => each.parts.has(wire))
    else panic("all ground wiring is in a block")
  local = maze.within(plan, block.parts)
  outcome: Outcome = if easy_head(plan, block, local, wire) is some(head) {
    :found(head)
  } else {
    dead_ends.search(plan, local, wire)
  }

  :found(head) = outcome else return outcome
  inside = Set.of(block.parts)
  outside = maze.heads.filter(step => not inside.has(step.part))
  if paths.shortest(plan, outside, battery, head[0].from) is some(start)
      and wiring.confirms(plan, start + head) {
    return :found(start + head)
  }

  maze.search(plan, wire)
}

// Any block has a way from an entry across the wire to its top. So one that has no small enough
// fuse in it needs no search, however large it is.
fn easy_head(plan: Plan, block: Block, local: Maze, wire: PartId) -> List<Step>? {
  entry = try local.entries.first_where(each => each != block.top)
  way = block.path_across(plan, wire, entry, block.top)
  at = way.find_where(step => step.part == wire) else panic("the way crosses the wire")
  if Set.of(local.heads).has_all(Set.of(way[..at + 1])) { way[..at + 1] } else { none }
}

spec fn covers_paths(parts: [PartId], steps: [Step]) -> Bool {
  every path: List<Step> {
    if paths.is_path(path, steps, battery) {
      every step in path { parts.has(step.part) }
    }
  }
}

fn reached_parts(plan: Plan, steps: [Step]) -> List<PartId> {
  claim covers_paths(result, steps)
  claim every part in result {
    any step in steps { step.part == part and paths.ends_a_path(step, steps) }
  }

  is_reached = paths.reached(plan, steps, battery)
  prove every path: List<Step> {
    if paths.is_path(path, steps, battery) {
      every step in path { is_reached.get(step.from) == true }
    }
  }

  prove every step in steps {
    if is_reached.get(step.from) == true { paths.ends_a_path(step, steps) }
  } by {
    paths.goes_on(steps, step)
  }

  steps.filter(step => is_reached[step.from]).map(step => step.part)
}

// The path comes to the wire's nearer end, and then crosses it.
fn path_to(plan: Plan, steps: [Step], wire: PartId) -> List<Step> {
  options = steps.filter(step => step.part == wire).filter_map(step => {
    (try paths.shortest(plan, steps, battery, step.from)) + [step]
  })

  options.min_by(path => path.size) else panic("the wire was reached")
}
