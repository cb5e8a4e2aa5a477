// Looks in one try for each kind of fault, and adds what's new to the findings.
part of findings

fn Findings.test(edit self, plan: Plan, attempt: Try) {
  proved require attempt.is_lawful(plan), attempt.last().combination.is_in_order()
  claim every each: Combination {
    @tested.has(each) == ((old @tested).has(each) or each == attempt.last().combination)
  }

  claim @have_short_of(plan, attempt.last())
  claim @have_chatter_of(attempt)
  claim if attempt.ending is :settled { @have_all_of(plan, attempt.last()) }
  claim @keep(old self)

  round = attempt.last()
  _ = @tested.add(round.combination)
  match attempt.ending {
    :short => {
      fault = trace_short(plan, round)
      if not @shorts.has(fault.path) { @shorts[fault.path] = fault }
    }
    :chatter(from) => @find_chatter(plan, attempt.rounds[from..])
    :settled => @test_loads(plan, round)
  }
}

// A relay that moves at all in these rounds is pulled in by one of them, since they repeat.
fn Findings.find_chatter(edit self, plan: Plan, cycle: [Round]) {
  proved require every round in cycle { @tested.has(round.combination) }
  claim @keep(old self)
  claim every coil: PartId {
    if moves_in(cycle, coil) { @chatters.has(coil) }
  }

  for at, round in cycle {
    invariant every done in 0..at {
      every coil: PartId {
        if turns_on_after(cycle, done, coil) { @chatters.has(coil) }
      }
    }

    @note_pulling_in(plan, round, next: cycle[if at + 1 < cycle.size { at + 1 } else { 0 }])
  }

  prove every coil: PartId {
    if moves_in(cycle, coil) { @chatters.has(coil) }
  } by {
    turns_on_somewhere(cycle, coil)
  }
}

// Each relay that pulls in between two rounds of a cycle chatters.
fn Findings.note_pulling_in(edit self, plan: Plan, round: Round, next: Round) {
  proved require @tested.has(round.combination)
  claim every coil, _ in old @chatters { @chatters.has(coil) }
  claim every coil in next.relays_on { round.relays_on.has(coil) or @chatters.has(coil) }

  for coil in next.relays_on {
    if round.relays_on.has(coil) or @chatters.has(coil) { continue }
    circuit = Circuit.of(plan, paths.closed_steps(plan, round))
    load = circuit.powered.first_where(each => each.step.part == coil)
      else panic("a coil that pulls in has current")
    path = circuit.path_through(plan, [load.step])
    @chatters[coil] = Fault { problem: :chatter(coil), round, path }
  }
}

fn Findings.test_loads(edit self, plan: Plan, round: Round) {
  proved require round.combination.is_in_order(), @tested.has(round.combination)
  claim @have_all_of(plan, round)
  claim @keep(old self)

  flow = Flow.of(plan, paths.closed_steps(plan, round))
  intended = plan.intended_loads(round)
  @find_strays(plan, round, flow.circuit, intended)
  @find_failures(plan, round, flow.circuit, intended)
  for count, current in flow.currents {
    invariant @keep(old self)
    invariant @have_overloads_of(plan, flow.currents[..count])

    @find_overloads(plan, round, flow.circuit, current)
  }
}

// Keeps each part's highest current, since that's what its replacement has to carry.
fn Findings.find_overloads(
  edit self,
  plan: Plan,
  round: Round,
  circuit: Circuit,
  current: Current,
) {
  proved require @tested.has(round.combination)
  claim @keep(old self)
  claim every part in current.block.parts {
    if is_overloaded(plan, part, current) { @have_overload(part, current.amps) }
  }

  for part in current.block.parts {
    if not plan.parts[part].is_overloaded_by(current.amps) { continue }
    if @overloads.get(part)?.problem is some(:overload(known)) and known.amps >= current.amps {
      continue
    }

    overload = Overload {
      part,
      amps: current.amps,
      block: current.block.parts,
      loads_on: circuit.loads_on().map(load => load.step.part),
    }

    path = current.path(plan, circuit, part)
    @overloads[part] = Fault { problem: :overload(overload), round, path }
  }
}

fn Findings.find_failures(
  edit self,
  plan: Plan,
  round: Round,
  circuit: Circuit,
  intended: Set<PartId>,
) {
  proved require every load: PartId { intended.has(load) == plan.intends(load, round) }
  claim every load, _ in old @failures { @failures.has(load) }
  claim @have_dim_lamps_of(plan, round, circuit)

  for load in intended {
    powered = circuit.powered.first_where(each => each.step.part == load)
    if @failures.has(load) or (powered is some(each) and each.works(plan)) { continue }
    @failures[load] = Failure { load, round, volts: powered?.volts else 0.0 }
  }
}

fn Findings.find_strays(
  edit self,
  plan: Plan,
  round: Round,
  circuit: Circuit,
  intended: Set<PartId>,
) {
  proved require @tested.has(round.combination)
  claim every load, _ in old @strays { @strays.has(load) }
  claim every load in circuit.powered {
    if load.share >= 0.1 and not intended.has(load.step.part) { @strays.has(load.step.part) }
  }

  for load in circuit.loads_on() {
    if intended.has(load.step.part) { continue }

    // While a path that's been reported still carries current, the load is on for the same reason.
    edit known = @strays.get_or_insert(load.step.part, [])
    if known.any(fault => circuit.flows_along(fault.path)) { continue }
    path = circuit.path_through(plan, [load.step])
    known.push(Fault { problem: :stray_power(load.step.part, load.volts), round, path })
  }
}

// Prefers a path with no fuse, since that's the one that starts a fire.
fn trace_short(plan: Plan, round: Round) -> Fault {
  claim result.problem is :short and result.round == round and is_short(plan, round, result.path)

  conductors = paths.conductors(plan, paths.closed_steps(plan, round))
  unfused = conductors.filter(step => plan.parts[step.part].kind is not :fuse(_, _))
  path = paths.shortest(plan, unfused, battery, ground)
    else paths.shortest(plan, conductors, battery, ground)
    else panic("the round has a short")

  // A short keeps the try's other checks from running, so it's checked even if it's not
  // new.
  fault = Fault { problem: :short, round, path }
  if not fault.is_reproducible(plan) { panic("a short's path doesn't reproduce it") }
  fault
}
