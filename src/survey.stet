// Tests a plan in each of some combinations, and gathers what's wrong.
import ./blocks
import ./circuit { Circuit, Powered }
import ./currents
import ./currents { Current }
import ./faults { Fault, Overload, Problem }
import ./paths
import ./paths { Step }
import ./plan { Combination, Duty, PartId, Plan, battery, ground }
import ./protection { Protection, is_fused, live_steps }

// A load that gets less than this share isn't doing its job.
const working_share = 0.5

// A load that should be on, and isn't. It's not a Fault, since there may be no path to show.
pub data Failure { load: PartId, combination: Combination, volts: F64 }

pub data Survey {
  tested: Set<Combination>,
  shorted_count: Int,   // How many of those have a short.
  faults: List<Fault>,  // The most urgent kinds come first.
  failures: List<Failure>,
  untested_duties: List<Duty>,
  protected_wires: List<PartId>,
  unreached_wires: List<PartId>,
}

// A fault often shows in many combinations. These keep one of them.
type Findings {
  shorted_count: Int = 0,
  shorts: Map<List<Step>, Fault> = Map(),
  overloads: Map<PartId, Fault> = Map(),
  strays: Map<PartId, List<Fault>> = Map(),
  failures: Map<PartId, Failure> = Map(),
}

pub fn Survey.of(plan: Plan, combinations: Set<Combination>) -> Survey {
  claim result.tested == combinations
  claim every fault in result.faults { fault.is_reproducible(plan) }
  claim every wire in result.protected_wires {
    every combination in combinations { is_fused(plan, live_steps(plan, combination), wire) }
  }

  var findings = Findings {}
  for combination in combinations { findings.test(plan, combination) }

  protection = Protection.of(plan, combinations.keys())
  faults = findings.shorts.values()
    + by_line(findings.overloads)
    + by_line(findings.strays).flat_map(faults => faults)
    + by_line(protection.unprotected)
  if not faults.all(fault => fault.is_reproducible(plan)) {
    panic("a fault's path doesn't reproduce it")
  }

  Survey {
    tested: combinations,
    shorted_count: findings.shorted_count,
    faults,
    failures: by_line(findings.failures),
    untested_duties: plan.duties.filter(duty => not combinations.any(each => duty.applies(each))),
    protected_wires: protection.protected,
    unreached_wires: protection.unreached,
  }
}

fn by_line<T: Copy>(found: Map<PartId, T>) -> List<T> {
  found.entry_list().sorted_by(entry => entry.key).map(entry => entry.value)
}

pub fn Survey.has_problems(self) -> Bool { not @faults.is_empty() or not @failures.is_empty() }

// Returns none if the combination has a short.
pub fn loads_on(plan: Plan, combination: Combination) -> List<Powered>? {
  closed = paths.closed_steps(plan, combination)
  if find_short(plan, closed) is none { Circuit.of(plan, closed).loads_on() } else { none }
}

fn Findings.test(edit self, plan: Plan, combination: Combination) {
  closed = paths.closed_steps(plan, combination)
  if find_short(plan, closed) is some(path) {
    @shorted_count += 1
    if not @shorts.has(path) { @shorts[path] = Fault { problem: :short, combination, path } }
    return
  }

  circuit = Circuit.of(plan, closed)
  intended = plan.intended_loads(combination)
  @find_strays(plan, combination, circuit, intended)
  @find_failures(combination, circuit, intended)
  all_blocks = blocks.split(plan, closed)
  for current in currents.through(plan, circuit, all_blocks) {
    @find_overloads(plan, combination, circuit, current)
  }
}

// Keeps each part's highest current, since that's what its replacement has to carry.
fn Findings.find_overloads(
  edit self,
  plan: Plan,
  combination: Combination,
  circuit: Circuit,
  current: Current,
) {
  for part in current.block.parts {
    if not plan.parts[part].is_overloaded_by(current.amps) { continue }
    if @overloads.get(part)?.problem is some(:overload(known)) and known.amps >= current.amps {
      continue
    }

    overload = Overload {
      part,
      amps: current.amps,
      block: current.block.parts,
      loads_on: circuit.loads_on().map(load => load.step.part),
    }

    path = current.path(plan, circuit, part)
    @overloads[part] = Fault { problem: :overload(overload), combination, path }
  }
}

fn Findings.find_failures(
  edit self,
  combination: Combination,
  circuit: Circuit,
  intended: Set<PartId>,
) {
  for load in intended {
    powered = circuit.powered.first_where(each => each.step.part == load)
    if @failures.has(load) or (powered is some(each) and each.gets(working_share)) { continue }
    @failures[load] = Failure { load, combination, volts: powered?.volts else 0.0 }
  }
}

fn Findings.find_strays(
  edit self,
  plan: Plan,
  combination: Combination,
  circuit: Circuit,
  intended: Set<PartId>,
) {
  for load in circuit.loads_on() {
    if intended.has(load.step.part) { continue }

    // While a path that's been reported is still closed, the load is on for the same reason.
    edit known = @strays.get_or_insert(load.step.part, [])
    if known.any(fault => paths.is_closed(plan, combination, fault.path)) { continue }
    path = circuit.path_through(plan, [load.step])
    known.push(Fault { problem: :stray_power(load.step.part, load.volts), combination, path })
  }
}

// Prefers a path with no fuse, since that's the one that starts a fire.
fn find_short(plan: Plan, closed: [Step]) -> List<Step>? {
  conductors = closed.filter(step => not plan.parts[step.part].is_load())
  path = try paths.shortest(plan, conductors, battery, ground)
  unfused = conductors.filter(step => plan.parts[step.part].kind is not :fuse(_, _))
  paths.shortest(plan, unfused, battery, ground) else path
}
