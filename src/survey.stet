// Tests a plan in each of some combinations, and gathers what's wrong.
import ./faults { Fault, Problem }
import ./paths
import ./paths { Step }
import ./plan { Combination, Plan, battery, ground }

pub data Survey {
  tested: Set<Combination>,
  shorted_count: Int,  // How many of those have a short.
  faults: List<Fault>,
}

// A fault often shows in many combinations. These keep one of them.
type Findings { shorted_count: Int = 0, shorts: Map<List<Step>, Fault> = Map() }

pub fn Survey.of(plan: Plan, combinations: Set<Combination>) -> Survey {
  var findings = Findings {}
  for combination in combinations { findings.test(plan, combination) }

  faults = findings.shorts.values()
  if not faults.all(fault => fault.is_reproducible(plan)) {
    panic("a fault's path doesn't reproduce it")
  }

  Survey { tested: combinations, shorted_count: findings.shorted_count, faults }
}

pub fn Survey.has_problems(self) -> Bool { not @faults.is_empty() }

fn Findings.test(edit self, plan: Plan, combination: Combination) {
  closed = paths.closed_steps(plan, combination)
  if find_short(plan, closed) is some(path) {
    @shorted_count += 1
    if not @shorts.has(path) { @shorts[path] = Fault { problem: :short, combination, path } }
  }
}

// Prefers a path with no fuse, since that's the one that starts a fire.
fn find_short(plan: Plan, closed: [Step]) -> List<Step>? {
  conductors = closed.filter(step => not plan.parts[step.part].is_load())
  path = try paths.shortest(plan, conductors, battery, ground)
  unfused = conductors.filter(step => plan.parts[step.part].kind is not :fuse(_, _))
  paths.shortest(plan, unfused, battery, ground) else path
}
