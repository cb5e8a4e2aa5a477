// What a fault is, and what its path has to show. This judges the searches, so it uses none of
// them.
import ./paths
import ./paths { Step }
import ./plan { Combination, Hundredths, PartId, Plan, battery, ground }

pub type Problem =
  | short
  | overload(Overload)
  | stray_power(load: PartId, volts: F64)  // A load is on that no `operate` line asks for.
  | unprotected(wire: PartId)

// A wire or a fuse with too much current. In a loop, `amps` is an upper limit.
pub data Overload { part: PartId, amps: Hundredths, is_in_loop: Bool, loads_on: List<PartId> }

// The path starts at the battery.
pub data Fault { problem: Problem, combination: Combination, path: List<Step> }

// Whether an owner who sets the switches and follows the path will find the problem there.
pub fn Fault.is_reproducible(self, plan: Plan) -> Bool {
  claim if result {
    @path.size > 0 and paths.is_closed_path(plan, @combination, @path)
  }

  last = @path.last() else return false
  is_continuous(plan, @combination, @path) and match @problem {
    :short => last.to == ground and @path.all(step => not plan.parts[step.part].is_load())
    :overload(overload) => last.to == ground
      and @crosses(overload.part)
      and plan.parts[overload.part].is_overloaded_by(overload.amps)
    :stray_power(load, _) =>
      last.to == ground and @crosses(load) and not plan.intended_loads(@combination).has(load)
    :unprotected(wire) => last.part == wire
      and plan.parts[wire].wire_rating() is some(rating)
      and not @path.any(step => plan.parts[step.part].protects(rating))
  }
}

fn Fault.crosses(self, part: PartId) -> Bool { @path.any(step => step.part == part) }

fn is_continuous(plan: Plan, combination: Combination, path: [Step]) -> Bool {
  claim result == paths.is_closed_path(plan, combination, path)

  var at = battery
  for count, step in path {
    invariant at == if count == 0 { battery } else { path[count - 1].to }

    part = plan.parts.get(step.part) else return false
    is_joined =
      (step.from, step.to) == (part.from, part.to) or (step.to, step.from) == (part.from, part.to)
    if step.from != at or not is_joined or not part.conducts(combination) { return false }
    at = step.to
  }

  true
}
