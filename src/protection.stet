// Decides which wires are protected by a fuse. counting.stet defines the paths that count.
//
// For each round and each wire rating, it takes out the steps across a small enough fuse. Then the
// first of these that applies decides a wire:
// 1. The remaining steps don't reach it, so this round doesn't expose it.
// 2. The shortest path to it counts, so it's unprotected.
// 3. A path that needn't go on to ground gets to it, so it's unprotected.
// 4. It's in the ground wiring, so ground_loops.stet searches for a path that can go on to ground.
//    If that search gives up, the wire is called unprotected, to be safe.
//
// Skipping the wires that the memo has ruled out only saves time.
import ./counting { counts }
import ./faults { Fault }
import ./ground_loops
import ./ground_loops { Memo }
import ./paths
import ./paths { Step }
import ./plan { PartId, Plan, Rating, Round, battery, ground }
import ./wiring { Reach, Wiring }

// Each wire is in one of these.
pub data Protection {
  protected: List<PartId>,
  unprotected: Map<PartId, Fault>,
  unreached: List<PartId>,  // No tested path gets to these, so nothing is known about them.
}

spec fn is_fuse_within(plan: Plan, step: Step, limit: Rating) -> Bool {
  plan.parts.get(step.part)?.kind is some(:fuse(_, rating)) and rating <= limit
}

// The path counts, ends with the wire, and has no fuse that's rated as low as the wire.
pub spec fn exposes(plan: Plan, round: Round, path: [Step], wire: PartId) -> Bool {
  plan.parts.get(wire)?.kind is some(:wire(_, wire_rating, _))
    and counts(plan, round, path)
    and path.last()?.part == wire
    and every step in path { not is_fuse_within(plan, step, wire_rating) }
}

pub spec fn is_exposed_in(plan: Plan, round: Round, wire: PartId) -> Bool {
  any path: List<Step> { exposes(plan, round, path, wire) }
}

// The fault is the wire's, and its path counts unless the search gave up.
pub spec fn blames_fairly(plan: Plan, fault: Fault, wire: PartId) -> Bool {
  fault.problem is :unprotected(id, is_doubtful)
    and id == wire
    and (is_doubtful or counts(plan, fault.round, fault.path))
}

// Some closed path from the battery ends with the part, and doesn't go by way of ground.
pub spec fn is_reached_in(plan: Plan, round: Round, part: PartId) -> Bool {
  any path: List<Step> {
    paths.is_closed_path(plan, round, path)
      and path.last()?.part == part
      and every step in path { step.from != ground }
  }
}

// A wire's fault is from the first of the rounds that shows it.
pub fn Protection.of(plan: Plan, rounds: [Round]) -> Protection {
  claim every _, fault in result.unprotected { rounds.has(fault.round) }
  claim every wire in result.protected {
    any round in rounds { is_reached_in(plan, round, wire) }
  }

  claim every wire in result.protected { not result.unprotected.has(wire) }
  claim every wire, fault in result.unprotected { blames_fairly(plan, fault, wire) }
  claim every round in rounds {
    every wire: PartId {
      if is_exposed_in(plan, round, wire) { result.unprotected.has(wire) }
    }
  }

  ratings = Set.of(plan.parts.filter_map(part => part.wire_rating())).keys()
  var reached = Set<PartId>(), unprotected = Map<PartId, Fault>(), memo = Memo()
  for at, round in rounds {
    invariant every part in reached {
      any done in rounds { is_reached_in(plan, done, part) }
    }

    wiring = Wiring.of(plan, round)
    steps = wiring.countable_steps(plan)
    parts = reached_parts(plan, steps)
    prove every part in parts { is_reached_in(plan, round, part) }
    reached.extend(parts)
    for count, rating in ratings {
      invariant every done in rounds[..at] { are_all_found(plan, done, ratings, unprotected) }
      invariant are_all_found(plan, round, ratings[..count], unprotected)

      find_unprotected(plan, wiring, steps, rating, edit memo, edit unprotected)
    }
  }

  prove every part in plan.parts {
    if part.kind is :wire(_, rating, _) { ratings.has(rating) }
  }

  var protected = List<PartId>(), unreached = List<PartId>()
  for id, part in plan.parts {
    if part.wire_rating() is none or unprotected.has(id) { continue }
    if reached.has(id) { protected.push(id) } else { unreached.push(id) }
  }

  Protection { protected, unprotected, unreached }
}

spec fn are_all_found(
  plan: Plan,
  round: Round,
  ratings: [Rating],
  found: Map<PartId, Fault>,
) -> Bool {
  every id, part in plan.parts {
    if part.kind is :wire(_, rating, _) and ratings.has(rating) {
      found.has(id) or not is_exposed_in(plan, round, id)
    }
  }
}

// Adds the wires of one rating that a path that counts can reach with no small enough fuse.
fn find_unprotected(
  plan: Plan,
  wiring: Wiring,
  steps: [Step],
  rating: Rating,
  edit memo: Memo,
  edit found: Map<PartId, Fault>,
) {
  proved require wiring.is_of(plan),
    every path: List<Step> {
      if counts(plan, wiring.round, path) { paths.is_path(path, steps, battery) }
    }

  claim every id, _ in old found { found.has(id) }
  claim every id, fault in found {
    identical((old found).get(id), some(fault))
      or (fault.round == wiring.round and blames_fairly(plan, fault, id))
  }

  claim every id, part in plan.parts {
    if part.wire_rating() == rating and not found.has(id) {
      not is_exposed_in(plan, wiring.round, id)
    }
  }

  unfused = steps.filter(step => not plan.parts[step.part].protects(rating))
  prove every id, part in plan.parts {
    every path: List<Step> {
      if part.wire_rating() == rating and exposes(plan, wiring.round, path, id) {
        paths.is_path(path, unfused, battery)
      }
    }
  }

  suspects = Set.of(
    reached_parts(plan, unfused)
      .filter(id => plan.parts[id].wire_rating() == rating and not found.has(id))
  )
  prove every id, part in plan.parts {
    if part.wire_rating() == rating and is_exposed_in(plan, wiring.round, id) {
      found.has(id) or suspects.has(id)
    }
  }

  if suspects.is_empty() { return }

  reach = wiring.reach(plan, unfused)
  prove every id, part in plan.parts {
    if part.wire_rating() == rating and is_exposed_in(plan, wiring.round, id) {
      reach.may_reach(id)
    }
  }

  ruled_out = memo.ruled_out(plan, wiring, reach, suspects)
  wires = suspects.keys().filter(wire => not ruled_out.has(wire))
  for count, wire in wires {
    invariant every done in wires[..count] { found.has(done) or not reach.may_reach(done) }

    if find_fault(plan, wiring, unfused, reach, wire, edit memo) is some(fault) {
      found[wire] = fault
    }
  }
}

// Judges a wire that the `unfused` steps reach. Returns none if no path of them that counts does.
fn find_fault(
  plan: Plan,
  wiring: Wiring,
  unfused: [Step],
  reach: Reach,
  wire: PartId,
  edit memo: Memo,
) -> Fault? {
  proved require wiring.is_of(plan)
  claim if result is none { not reach.may_reach(wire) }
  claim if result is some(fault) {
    fault.round == wiring.round and blames_fairly(plan, fault, wire)
  }

  nearest = Fault {
    problem: :unprotected(wire, is_doubtful: false),
    round: wiring.round,
    path: path_to(plan, unfused, wire),
  }

  if wiring.confirms(plan, nearest.path) { return nearest }

  path = if reach.sure.has(wire) {
    path_to(plan, reach.maze.heads, wire)
  } else {
    match ground_loops.search(plan, wiring, reach.maze, wire, edit memo) {
      :found(head) => head
      :no_way => return none
      :gave_up => return Fault { ..nearest, problem: :unprotected(wire, is_doubtful: true) }
    }
  }

  if not wiring.confirms(plan, path) { panic("a wire is blamed by a path that doesn't count") }
  Fault { ..nearest, path }
}

spec fn covers_paths(parts: [PartId], steps: [Step]) -> Bool {
  every path: List<Step> {
    if paths.is_path(path, steps, battery) {
      every step in path { parts.has(step.part) }
    }
  }
}

fn reached_parts(plan: Plan, steps: [Step]) -> List<PartId> {
  claim covers_paths(result, steps)
  claim every part in result {
    any step in steps { step.part == part and paths.ends_a_path(step, steps) }
  }

  is_reached = paths.reached(plan, steps, battery)
  prove every path: List<Step> {
    if paths.is_path(path, steps, battery) {
      every step in path { is_reached.get(step.from) == true }
    }
  }

  prove every step in steps {
    if is_reached.get(step.from) == true { paths.ends_a_path(step, steps) }
  } by {
    paths.goes_on(steps, step)
  }

  steps.filter(step => is_reached[step.from]).map(step => step.part)
}

// The path comes to the wire's nearer end, and then crosses it.
fn path_to(plan: Plan, steps: [Step], wire: PartId) -> List<Step> {
  options = steps.filter(step => step.part == wire).filter_map(step => {
    (try paths.shortest(plan, steps, battery, step.from)) + [step]
  })

  options.min_by(path => path.size) else panic("the wire was reached")
}
