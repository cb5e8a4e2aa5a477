// Tests a plan in each of some tries, and gathers what's wrong.
part proofs/survey

import ./circuit { Circuit, Powered }
import ./currents { Current, Flow }
import ./faults { Fault, Overload, Problem, has_short, is_short }
import ./paths
import ./paths { Step }
import ./plan { Combination, Duty, Hundredths, Load, PartId, Plan, Round, battery, ground }
import ./promises
import ./promises { is_dim_lamp, is_overloaded, is_stray, tell_all, tell_of_chatter }
import ./promises { tell_of_dim_lamps, tell_of_overload, tell_of_short, tell_of_stray }
import ./protection { Protection }
import ./tries { Try, moves_in, rounds_of }

// A load that should be on, and isn't. It's not a Fault, since there may be no path to show.
pub data Failure { load: PartId, round: Round, volts: F64 }

pub data Survey {
  tested: Set<Combination>,
  shorted_count: Int,           // How many of those have a try with a short.
  chatter_count: Int,           // How many have a try that chatters.
  faults: List<Fault>,          // The most urgent kinds come first.
  left_out_wires: Set<PartId>,  // Factory wires that are unprotected. `faults` doesn't say so.
  failures: List<Failure>,
  untested_duties: List<Duty>,
  protected_wires: List<PartId>,
  unreached_wires: List<PartId>,
}

// A fault often shows in many tries. These keep one of them.
type Findings {
  tested: Set<Combination> = Set(),
  shorts: Map<List<Step>, Fault> = Map(),
  chatters: Map<PartId, Fault> = Map(),
  overloads: Map<PartId, Fault> = Map(),
  strays: Map<PartId, List<Fault>> = Map(),
  failures: Map<PartId, Failure> = Map(),
}
  claim every path, fault in @shorts {
    @tested.has(fault.round.combination) and fault.problem is :short and fault.path == path
  }

  claim every coil, fault in @chatters {
    @tested.has(fault.round.combination) and fault.problem is :chatter(id) and id == coil
  }

  claim every part, fault in @overloads {
    @tested.has(fault.round.combination)
      and fault.problem is :overload(overload)
      and overload.part == part
  }

  claim every load, faults in @strays {
    faults.size > 0 and every fault in faults {
      @tested.has(fault.round.combination) and fault.problem is :stray_power(id, _) and id == load
    }
  }

  claim every load, failure in @failures { failure.load == load }

pub fn Survey.of(plan: Plan, tries: [Try]) -> Survey {
  proved require every attempt in tries {
    attempt.is_lawful(plan) and attempt.last().combination.is_possible(plan.switches)
  }

  claim every each: Combination {
    result.tested.has(each) == any attempt in tries { attempt.last().combination == each }
  }

  claim every fault in result.faults {
    result.tested.has(fault.round.combination) and fault.is_reproducible(plan)
  }

  claim promises.tell_every_short(result.faults, plan, tries)
  claim promises.tell_every_chatter(result.faults, tries)
  claim promises.tell_if_unsettled(result.faults, tries)
  claim promises.tell_every_overload_and_stray(result.faults, plan, tries)
  claim promises.tell_every_dim_lamp(result.failures, plan, tries)
  claim promises.counts_unsettled(result, tries)
  claim promises.tells_every_exposed_wire(result, plan, tries)
  claim promises.leaves_out_just_factory_wires(result, plan, tries)
  claim promises.only_counts_what_is_left_out(result, plan)
  claim promises.blames_no_wire_unfairly(result, plan)
  claim promises.protects_only_reached_wires(result, plan, tries)

  var findings = Findings {}
  for count, attempt in tries {
    invariant every each: Combination {
      findings.tested.has(each) == any done in tries[..count] { done.last().combination == each }
    }

    invariant every done in tries[..count] { findings.have_short_of(plan, done.last()) }
    invariant every done in tries[..count] { findings.have_chatter_of(done) }
    invariant every done in tries[..count] {
      if done.ending is :settled { findings.have_all_of(plan, done.last()) }
    }

    findings.test(plan, attempt)
  }

  protection = Protection.of(plan, rounds_of(tries))
  (unprotected, left_out_wires) = leave_out_factory_wires(plan, protection.unprotected)
  faults = findings.faults() + by_line(unprotected)
  prove findings.are_among(faults)
  prove every attempt in tries { tell_of_short(faults, plan, attempt.last()) }
  prove every attempt in tries {
    every round in attempt.rounds { tell_of_short(faults, plan, round) }
  } by {
    shorts_are_told(faults, plan, attempt)
  }

  prove every attempt in tries { attempt.ending is :settled or faults.size > 0 } by {
    unsettled_is_told(faults, plan, attempt)
  }

  prove every attempt in tries {
    if attempt.ending is :settled
        and Flow.of(plan, paths.closed_steps(plan, attempt.last())) returns flow {
      tell_all(faults, plan, attempt.last(), flow)
    }
  } by {
    all_is_told(findings, faults, plan, attempt.last())
  }

  failures = by_line(findings.failures)
  prove every attempt in tries {
    if attempt.ending is :settled { tell_of_dim_lamps(failures, plan, attempt.last()) }
  } by {
    dim_lamps_are_told(findings, failures, plan, attempt.last())
  }

  if not faults.all(fault => fault.is_reproducible(plan)) {
    panic("a fault's path doesn't reproduce it")
  }

  Survey {
    tested: findings.tested,
    shorted_count: count_with(findings.tested, tries, attempt => attempt.ending is :short),
    chatter_count: count_with(findings.tested, tries, attempt => attempt.ending is :chatter(_)),
    faults,
    left_out_wires,
    failures,
    untested_duties: plan.duties.filter(duty => not tries.any(attempt => meets(attempt, duty))),
    protected_wires: protection.protected,
    unreached_wires: protection.unreached,
  }
}

// Returns the faults that are kept, and the wires whose faults aren't. The mark only excuses a
// missing fuse. An overload may come from the owner's own work, and they have to be told of every
// one.
fn leave_out_factory_wires(
  plan: Plan,
  unprotected: Map<PartId, Fault>,
) -> (Map<PartId, Fault>, Set<PartId>) {
  left_out = Set.of(unprotected.keys().filter(wire => plan.parts[wire].is_factory_wire()))
  var kept = copy unprotected
  kept.retain((wire, _) => not left_out.has(wire))
  (kept, left_out)
}

// How many of the combinations have such a try that ends in them.
fn count_with(tested: Set<Combination>, tries: [Try], is_wanted: fn(Try) -> Bool) -> Int {
  claim result == tested.keys().count(each => {
    tries.any(attempt => attempt.last().combination == each and is_wanted(attempt))
  })

  var found = Set<Combination>()
  for count, attempt in tries {
    invariant every each: Combination {
      found.has(each)
        == tries[..count].any(done => done.last().combination == each and is_wanted(done))
    }

    if is_wanted(attempt) { _ = found.add(attempt.last().combination) }
  }

  tested.keys().count(each => found.has(each))
}

// A relay has no position to go by until it has settled.
fn meets(attempt: Try, duty: Duty) -> Bool {
  duty.applies(attempt.last()) and (attempt.ending is :settled or not duty.depends_on_relay())
}

fn Findings.faults(self) -> List<Fault> {
  claim every fault in result { @tested.has(fault.round.combination) }
  claim every fault in result { fault.problem is not :unprotected(_, _) }
  claim every path, _ in @shorts {
    any fault in result { fault.problem is :short and fault.path == path }
  }

  claim @are_among(result)

  var faults = @shorts.values() + by_line(@chatters) + by_line(@overloads)
  groups = by_line(@strays)
  for count, group in groups {
    invariant every done in groups[..count] {
      if done.first()?.problem is some(:stray_power(load, _)) { tell_of_stray(faults, load) }
    }

    faults.extend(group)
  }

  faults
}

fn by_line<T: Copy>(found: Map<PartId, T>) -> List<T> {
  claim every _, value in found {
    any item in result { identical(item, value) }
  }

  claim every item in result {
    any _, value in found { identical(item, value) }
  }

  found.entry_list().sorted_by(entry => entry.key).map(entry => entry.value)
}

pub fn Survey.has_problems(self) -> Bool { not @faults.is_empty() or not @failures.is_empty() }

fn Findings.test(edit self, plan: Plan, attempt: Try) {
  proved require attempt.is_lawful(plan), attempt.last().combination.is_in_order()
  claim every each: Combination {
    @tested.has(each) == ((old @tested).has(each) or each == attempt.last().combination)
  }

  claim @have_short_of(plan, attempt.last())
  claim @have_chatter_of(attempt)
  claim if attempt.ending is :settled { @have_all_of(plan, attempt.last()) }
  claim @keep(old self)

  round = attempt.last()
  _ = @tested.add(round.combination)
  match attempt.ending {
    :short => {
      fault = trace_short(plan, round)
      if not @shorts.has(fault.path) { @shorts[fault.path] = fault }
    }
    :chatter(from) => @find_chatter(plan, attempt.rounds[from..])
    :settled => @test_loads(plan, round)
  }
}

// A relay that moves at all in these rounds is pulled in by one of them, since they repeat.
fn Findings.find_chatter(edit self, plan: Plan, cycle: [Round]) {
  proved require every round in cycle { @tested.has(round.combination) }
  claim @keep(old self)
  claim every coil: PartId {
    if moves_in(cycle, coil) { @chatters.has(coil) }
  }

  for at, round in cycle {
    invariant every done in 0..at {
      every coil: PartId {
        if turns_on_after(cycle, done, coil) { @chatters.has(coil) }
      }
    }

    @note_pulling_in(plan, round, next: cycle[if at + 1 < cycle.size { at + 1 } else { 0 }])
  }

  prove every coil: PartId {
    if moves_in(cycle, coil) { @chatters.has(coil) }
  } by {
    turns_on_somewhere(cycle, coil)
  }
}

// Each relay that pulls in between two rounds of a cycle chatters.
fn Findings.note_pulling_in(edit self, plan: Plan, round: Round, next: Round) {
  proved require @tested.has(round.combination)
  claim every coil, _ in old @chatters { @chatters.has(coil) }
  claim every coil in next.relays_on { round.relays_on.has(coil) or @chatters.has(coil) }

  for coil in next.relays_on {
    if round.relays_on.has(coil) or @chatters.has(coil) { continue }
    circuit = Circuit.of(plan, paths.closed_steps(plan, round))
    load = circuit.powered.first_where(each => each.step.part == coil)
      else panic("a coil that pulls in has current")
    path = circuit.path_through(plan, [load.step])
    @chatters[coil] = Fault { problem: :chatter(coil), round, path }
  }
}

fn Findings.test_loads(edit self, plan: Plan, round: Round) {
  proved require round.combination.is_in_order(), @tested.has(round.combination)
  claim @have_all_of(plan, round)
  claim @keep(old self)

  flow = Flow.of(plan, paths.closed_steps(plan, round))
  intended = plan.intended_loads(round)
  @find_strays(plan, round, flow.circuit, intended)
  @find_failures(plan, round, flow.circuit, intended)
  for count, current in flow.currents {
    invariant @keep(old self)
    invariant @have_overloads_of(plan, flow.currents[..count])

    @find_overloads(plan, round, flow.circuit, current)
  }
}

// Keeps each part's highest current, since that's what its replacement has to carry.
fn Findings.find_overloads(
  edit self,
  plan: Plan,
  round: Round,
  circuit: Circuit,
  current: Current,
) {
  proved require @tested.has(round.combination)
  claim @keep(old self)
  claim every part in current.block.parts {
    if is_overloaded(plan, part, current) { @have_overload(part, current.amps) }
  }

  for part in current.block.parts {
    if not plan.parts[part].is_overloaded_by(current.amps) { continue }
    if @overloads.get(part)?.problem is some(:overload(known)) and known.amps >= current.amps {
      continue
    }

    overload = Overload {
      part,
      amps: current.amps,
      block: current.block.parts,
      loads_on: circuit.loads_on().map(load => load.step.part),
    }

    path = current.path(plan, circuit, part)
    @overloads[part] = Fault { problem: :overload(overload), round, path }
  }
}

fn Findings.find_failures(
  edit self,
  plan: Plan,
  round: Round,
  circuit: Circuit,
  intended: Set<PartId>,
) {
  proved require every load: PartId { intended.has(load) == plan.intends(load, round) }
  claim every load, _ in old @failures { @failures.has(load) }
  claim @have_dim_lamps_of(plan, round, circuit)

  for load in intended {
    powered = circuit.powered.first_where(each => each.step.part == load)
    if @failures.has(load) or (powered is some(each) and each.works(plan)) { continue }
    @failures[load] = Failure { load, round, volts: powered?.volts else 0.0 }
  }
}

fn Findings.find_strays(
  edit self,
  plan: Plan,
  round: Round,
  circuit: Circuit,
  intended: Set<PartId>,
) {
  proved require @tested.has(round.combination)
  claim every load, _ in old @strays { @strays.has(load) }
  claim every load in circuit.powered {
    if load.share >= 0.1 and not intended.has(load.step.part) { @strays.has(load.step.part) }
  }

  for load in circuit.loads_on() {
    if intended.has(load.step.part) { continue }

    // While a path that's been reported still carries current, the load is on for the same reason.
    edit known = @strays.get_or_insert(load.step.part, [])
    if known.any(fault => circuit.flows_along(fault.path)) { continue }
    path = circuit.path_through(plan, [load.step])
    known.push(Fault { problem: :stray_power(load.step.part, load.volts), round, path })
  }
}

// Prefers a path with no fuse, since that's the one that starts a fire.
fn trace_short(plan: Plan, round: Round) -> Fault {
  claim result.problem is :short and result.round == round and is_short(plan, round, result.path)

  conductors = paths.conductors(plan, paths.closed_steps(plan, round))
  unfused = conductors.filter(step => plan.parts[step.part].kind is not :fuse(_, _))
  path = paths.shortest(plan, unfused, battery, ground)
    else paths.shortest(plan, conductors, battery, ground)
    else panic("the round has a short")

  // A short keeps the try's other checks from running, so it's checked even if it's not
  // new.
  fault = Fault { problem: :short, round, path }
  if not fault.is_reproducible(plan) { panic("a short's path doesn't reproduce it") }
  fault
}
