// What the findings hold partway through a survey.
part of survey

spec fn Findings.have_overload(self, part: PartId, amps: Hundredths) -> Bool {
  @overloads.get(part)?.problem is some(:overload(found)) and found.amps >= amps
}

spec fn Findings.have_overloads_of(self, plan: Plan, currents: [Current]) -> Bool {
  every current in currents {
    every part in current.block.parts {
      if is_overloaded(plan, part, current) { @have_overload(part, current.amps) }
    }
  }
}

spec fn Findings.have_strays_of(self, plan: Plan, round: Round, loads: [Powered]) -> Bool {
  every load in loads {
    if is_stray(plan, round, load) { @strays.has(load.step.part) }
  }
}

spec fn Findings.have_all_of(self, plan: Plan, round: Round) -> Bool {
  if Flow.of(plan, paths.closed_steps(plan, round)) returns flow {
    @have_strays_of(plan, round, flow.circuit.powered) and @have_overloads_of(plan, flow.currents)
  }
}

// Nothing that was found earlier has been lost.
spec fn Findings.keep(self, earlier: Findings) -> Bool {
  (every path, _ in earlier.shorts { @shorts.has(path) })
    and (every load, _ in earlier.strays { @strays.has(load) })
    and every part, fault in earlier.overloads {
      if fault.problem is :overload(found) { @have_overload(part, found.amps) }
    }
}

spec fn Findings.have_short_of(self, plan: Plan, round: Round) -> Bool {
  if has_short(plan, round) {
    any path, _ in @shorts { is_short(plan, round, path) }
  }
}

proof fn all_is_told(findings: Findings, faults: [Fault], plan: Plan, round: Round) {
  require findings.are_among(faults), findings.have_all_of(plan, round)
  claim if not has_short(plan, round)
      and Flow.of(plan, paths.closed_steps(plan, round)) returns flow {
    tell_all(faults, plan, round, flow)
  }
}

spec fn Findings.are_among(self, faults: [Fault]) -> Bool {
  (every load, _ in @strays { tell_of_stray(faults, load) }) and every part, fault in @overloads {
    if fault.problem is :overload(found) { tell_of_overload(faults, part, found.amps) }
  }
}
