// Decides which wires are protected by a fuse.
import ./blocks
import ./faults { Fault }
import ./paths
import ./paths { Step }
import ./plan { Combination, PartId, Plan, Rating, battery, ground }

// Each wire is in one of these.
pub data Protection {
  protected: List<PartId>,
  unprotected: Map<PartId, Fault>,
  unreached: List<PartId>,  // No tested path gets to these, so nothing is known about them.
}

// A wire's fault is from the first of the combinations that shows it.
pub fn Protection.of(plan: Plan, combinations: [Combination]) -> Protection {
  ratings = Set.of(plan.parts.filter_map(part => part.wire_rating())).keys()
  var reached = Set<PartId>(), unprotected = Map<PartId, Fault>()
  for combination in combinations {
    steps = live_steps(plan, combination)
    reached.extend(reached_parts(plan, steps))
    for rating in ratings {
      find_unprotected(plan, combination, steps, rating, edit unprotected)
    }
  }

  var protected = List<PartId>(), unreached = List<PartId>()
  for id, part in plan.parts {
    if part.wire_rating() is none or unprotected.has(id) { continue }
    if reached.has(id) { protected.push(id) } else { unreached.push(id) }
  }

  Protection { protected, unprotected, unreached }
}

// Adds the wires of one rating that the battery can reach without crossing a small enough fuse.
fn find_unprotected(
  plan: Plan,
  combination: Combination,
  steps: [Step],
  rating: Rating,
  edit found: Map<PartId, Fault>,
) {
  unfused = steps.filter(step => not plan.parts[step.part].protects(rating))
  for id in reached_parts(plan, unfused) {
    if plan.parts[id].wire_rating() == rating and not found.has(id) {
      found[id] = Fault { problem: :unprotected(id), combination, path: path_to(plan, unfused, id) }
    }
  }
}

fn reached_parts(plan: Plan, steps: [Step]) -> List<PartId> {
  is_reached = paths.reached(plan, steps, battery)
  steps.filter(step => is_reached[step.from]).map(step => step.part)
}

// The path comes to the wire's nearer end, and then crosses it.
fn path_to(plan: Plan, steps: [Step], wire: PartId) -> List<Step> {
  options = steps.filter(step => step.part == wire).filter_map(step => {
    (try paths.shortest(plan, steps, battery, step.from)) + [step]
  })

  options.min_by(path => path.size) else panic("the wire was reached")
}

// The steps that a current could take if a wire chafed or a load failed. Once a path is in the
// wiring that's joined to ground, it only goes toward ground. Otherwise it could turn back up
// another lamp's ground wire, where there's no voltage to drive it.
fn live_steps(plan: Plan, combination: Combination) -> List<Step> {
  closed = paths.closed_steps(plan, combination)
  var is_grounded = List.filled(plan.terminals.size, false), leads_away = Set<Step>()
  is_grounded[ground] = true
  for block in blocks.split(plan, closed) {
    if not is_grounded[block.top] { continue }
    for terminal in block.below { is_grounded[terminal] = true }
    for part in block.parts {
      leads_away.extend(paths.both_ways(plan, part).filter(step => step.from == block.top))
    }
  }

  // A short joins the battery's own wiring to ground. That still counts as live.
  onward = closed.filter(step => step.from != ground)
  is_live = paths.reached(plan, onward.filter(step => not plan.parts[step.part].is_load()), battery)
  onward.filter(step => {
    is_live[step.from]
      or not is_grounded[step.from]
      or not (plan.parts[step.part].is_load() or leads_away.has(step))
  })
}
