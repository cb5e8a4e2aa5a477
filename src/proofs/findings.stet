// What the findings hold partway through a survey, and why that keeps its promises.
part of findings

spec fn Findings.have_overload(self, part: PartId, amps: Hundredths) -> Bool {
  @overloads.get(part)?.problem is some(:overload(found)) and found.amps >= amps
}

spec fn Findings.have_overloads_of(self, plan: Plan, currents: [Current]) -> Bool {
  every current in currents {
    every part in current.block.parts {
      if is_overloaded(plan, part, current) { @have_overload(part, current.amps) }
    }
  }
}

spec fn Findings.have_strays_of(self, plan: Plan, round: Round, loads: [Powered]) -> Bool {
  every load in loads {
    if is_stray(plan, round, load) { @strays.has(load.step.part) }
  }
}

spec fn Findings.have_dim_lamps_of(self, plan: Plan, round: Round, circuit: Circuit) -> Bool {
  every lamp: PartId {
    if is_dim_lamp(plan, round, circuit, lamp) { @failures.has(lamp) }
  }
}

spec fn Findings.have_all_of(self, plan: Plan, round: Round) -> Bool {
  if Flow.of(plan, paths.closed_steps(plan, round)) returns flow {
    @have_strays_of(plan, round, flow.circuit.powered)
      and @have_dim_lamps_of(plan, round, flow.circuit)
      and @have_overloads_of(plan, flow.currents)
  }
}

// Nothing that was found earlier has been lost.
spec fn Findings.keep(self, earlier: Findings) -> Bool {
  (every path, _ in earlier.shorts { @shorts.has(path) })
    and (every coil, _ in earlier.chatters { @chatters.has(coil) })
    and (every load, _ in earlier.strays { @strays.has(load) })
    and (every load, _ in earlier.failures { @failures.has(load) })
    and every part, fault in earlier.overloads {
      if fault.problem is :overload(found) { @have_overload(part, found.amps) }
    }
}

spec fn Findings.have_short_of(self, plan: Plan, round: Round) -> Bool {
  if has_short(plan, round) {
    any path, _ in @shorts { is_short(plan, round, path) }
  }
}

proof fn all_is_told(findings: Findings, faults: [Fault], plan: Plan, round: Round) {
  require findings.are_among(faults), findings.have_all_of(plan, round)
  claim if Flow.of(plan, paths.closed_steps(plan, round)) returns flow {
    tell_all(faults, plan, round, flow)
  }
}

proof fn dim_lamps_are_told(findings: Findings, failures: [Failure], plan: Plan, round: Round) {
  require findings.have_all_of(plan, round), findings.failures_are_among(failures)
  claim tell_of_dim_lamps(failures, plan, round)
}

pub spec fn Findings.failures_are_among(self, failures: [Failure]) -> Bool {
  every load, _ in @failures {
    any failure in failures { failure.load == load }
  }
}

pub spec fn Findings.are_among(self, faults: [Fault]) -> Bool {
  (every path, _ in @shorts {
    any fault in faults { fault.problem is :short and fault.path == path }
  })
    and (every coil, _ in @chatters { tell_of_chatter(faults, coil) })
    and (every load, _ in @strays { tell_of_stray(faults, load) })
    and every part, fault in @overloads {
      if fault.problem is :overload(found) { tell_of_overload(faults, part, found.amps) }
    }
}

spec fn Findings.have_chatter_of(self, attempt: Try) -> Bool {
  every coil: PartId {
    if attempt.keeps_moving(coil) { @chatters.has(coil) }
  }
}

// The relay is off in this round of the cycle, and on in the one after it.
spec fn turns_on_after(cycle: [Round], at: Int, coil: PartId) -> Bool {
  0 <= at < cycle.size
    and not cycle[at].relays_on.has(coil)
    and cycle[if at + 1 < cycle.size { at + 1 } else { 0 }].relays_on.has(coil)
}

proof fn turns_on_somewhere(cycle: [Round], coil: PartId) {
  require moves_in(cycle, coil)
  claim any at in 0..cycle.size { turns_on_after(cycle, at, coil) }

  // If it never turned on, it would stay off to the end, and then from the start.
  if not any at in 0..cycle.size { turns_on_after(cycle, at, coil) } {
    stays_off(cycle, coil, cycle.size - 1)
    prove not turns_on_after(cycle, cycle.size - 1, coil)
    prove every at in 0..cycle.size { not cycle[at].relays_on.has(coil) } by {
      stays_off(cycle, coil, at)
    }
  }
}

proof fn stays_off(cycle: [Round], coil: PartId, end: Int) {
  require 0 <= end < cycle.size, every at in 0..cycle.size { not turns_on_after(cycle, at, coil) }
  claim every at in 0..=end {
    if not cycle[at].relays_on.has(coil) { not cycle[end].relays_on.has(coil) }
  }

  if end > 0 { stays_off(cycle, coil, end - 1) }
}

// Only a try's last round can have a short.
proof fn shorts_are_told(faults: [Fault], plan: Plan, attempt: Try) {
  require attempt.is_lawful(plan), tell_of_short(faults, plan, attempt.last())
  claim every round in attempt.rounds { tell_of_short(faults, plan, round) }
}

// It ends in a short, or else some relay differs between its cycle's last round and its first.
proof fn unsettled_is_told(faults: [Fault], plan: Plan, attempt: Try) {
  require attempt.is_lawful(plan), tell_of_short(faults, plan, attempt.last())
  require every coil: PartId {
    if attempt.keeps_moving(coil) { tell_of_chatter(faults, coil) }
  }

  claim attempt.ending is :settled or faults.size > 0
}

// They have all that these tries show.
pub spec fn Findings.cover(self, plan: Plan, tries: [Try]) -> Bool {
  every attempt in tries {
    @have_short_of(plan, attempt.last())
      and @have_chatter_of(attempt)
      and if attempt.ending is :settled { @have_all_of(plan, attempt.last()) }
  }
}

// Any lists that have all of the findings keep the promises to miss nothing.
pub proof fn Findings.are_told(
  self,
  faults: [Fault],
  failures: [Failure],
  plan: Plan,
  tries: [Try],
) {
  require every attempt in tries { attempt.is_lawful(plan) }
  require @cover(plan, tries), @are_among(faults), @failures_are_among(failures)
  claim promises.tell_every_short(faults, plan, tries)
  claim promises.tell_every_chatter(faults, tries)
  claim promises.tell_if_unsettled(faults, tries)
  claim promises.tell_every_overload_and_stray(faults, plan, tries)
  claim promises.tell_every_dim_lamp(failures, plan, tries)

  prove every attempt in tries { tell_of_short(faults, plan, attempt.last()) }
  prove every attempt in tries {
    every round in attempt.rounds { tell_of_short(faults, plan, round) }
  } by {
    shorts_are_told(faults, plan, attempt)
  }

  prove every attempt in tries { attempt.ending is :settled or faults.size > 0 } by {
    unsettled_is_told(faults, plan, attempt)
  }

  prove every attempt in tries {
    if attempt.ending is :settled
        and Flow.of(plan, paths.closed_steps(plan, attempt.last())) returns flow {
      tell_all(faults, plan, attempt.last(), flow)
    }
  } by {
    all_is_told(self, faults, plan, attempt.last())
  }

  prove every attempt in tries {
    if attempt.ending is :settled { tell_of_dim_lamps(failures, plan, attempt.last()) }
  } by {
    dim_lamps_are_told(self, failures, plan, attempt.last())
  }
}
