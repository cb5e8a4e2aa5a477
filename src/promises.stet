// What a survey promises the owner. Survey.of claims each of these. They judge the code that finds
// the faults, so they stay apart from it.
import ./circuit { Circuit, Powered }
import ./currents { Current, Flow }
import ./faults { Fault, has_short, is_short }
import ./findings { Failure }
import ./paths
import ./plan { Hundredths, Load, PartId, Plan, Round }
import ./protection { Protection, blames_fairly, is_exposed_in, is_reached_in }
import ./survey { Survey }
import ./tries { Try, rounds_of }

// No short is missed, though one fault may stand for all the rounds that close its path.
pub spec fn tell_every_short(faults: [Fault], plan: Plan, tries: [Try]) -> Bool {
  every round in rounds_of(tries) { tell_of_short(faults, plan, round) }
}

// Nor is a relay that keeps moving.
pub spec fn tell_every_chatter(faults: [Fault], tries: [Try]) -> Bool {
  every attempt in tries {
    every coil: PartId {
      if attempt.keeps_moving(coil) { tell_of_chatter(faults, coil) }
    }
  }
}

// The harm: relays that don't settle never leave a plan without a fault.
pub spec fn tell_if_unsettled(faults: [Fault], tries: [Try]) -> Bool {
  every attempt in tries {
    if attempt.ending is not :settled { faults.size > 0 }
  }
}

// No overload or back path is missed, going by the voltages and currents that are worked out.
pub spec fn tell_every_overload_and_stray(faults: [Fault], plan: Plan, tries: [Try]) -> Bool {
  every attempt in tries {
    if attempt.ending is :settled
        and Flow.of(plan, paths.closed_steps(plan, attempt.last())) returns flow {
      tell_all(faults, plan, attempt.last(), flow)
    }
  }
}

// Nor is a lamp that's too dim.
pub spec fn tell_every_dim_lamp(failures: [Failure], plan: Plan, tries: [Try]) -> Bool {
  every attempt in tries {
    if attempt.ending is :settled { tell_of_dim_lamps(failures, plan, attempt.last()) }
  }
}

// The combinations that have a try with a short are counted, and so are those with chatter.
pub spec fn counts_unsettled(survey: Survey, tries: [Try]) -> Bool {
  survey.shorted_count == survey.tested.keys().count(each => {
    tries.any(attempt => attempt.last().combination == each and attempt.ending is :short)
  })
    and survey.chatter_count == survey.tested.keys().count(each => {
      tries.any(attempt => attempt.last().combination == each and attempt.ending is :chatter(_))
    })
}

// The harm: a wire that can be fed with no small enough fuse is never passed over. It has a
// fault, unless it's the factory's, and then it's counted as left out.
pub spec fn tells_every_exposed_wire(survey: Survey, plan: Plan, tries: [Try]) -> Bool {
  every round in rounds_of(tries) {
    every wire: PartId {
      if is_exposed_in(plan, round, wire) {
        not survey.protected_wires.has(wire)
          and if has_factory_mark(plan, wire) {
            survey.left_out_wires.has(wire)
          } else {
            tell_of_unprotected(survey.faults, wire)
          }
      }
    }
  }
}

// Each fault that the check of the fuses finds is kept as it is, or else counted as left out.
pub spec fn leaves_out_just_factory_wires(survey: Survey, plan: Plan, tries: [Try]) -> Bool {
  if Protection.of(plan, rounds_of(tries)) returns found {
    (every wire: PartId {
      survey.left_out_wires.has(wire)
        == (found.unprotected.has(wire) and has_factory_mark(plan, wire))
    })
      and every wire, fault in found.unprotected {
        has_factory_mark(plan, wire) or any kept in survey.faults { identical(kept, fault) }
      }
  }
}

// A wire that's left out isn't called protected, and no factory wire is called unprotected.
pub spec fn only_counts_what_is_left_out(survey: Survey, plan: Plan) -> Bool {
  (every wire in survey.left_out_wires { not survey.protected_wires.has(wire) })
    and every fault in survey.faults {
      if fault.problem is :unprotected(wire, _) { not has_factory_mark(plan, wire) }
    }
}

// The harm: nobody is sent to change a fuse by a path that no current could take.
pub spec fn blames_no_wire_unfairly(survey: Survey, plan: Plan) -> Bool {
  every fault in survey.faults {
    if fault.problem is :unprotected(wire, _) { blames_fairly(plan, fault, wire) }
  }
}

// A wire isn't called protected just because no path gets to it.
pub spec fn protects_only_reached_wires(survey: Survey, plan: Plan, tries: [Try]) -> Bool {
  every wire in survey.protected_wires {
    any round in rounds_of(tries) { is_reached_in(plan, round, wire) }
  }
}

// The rest are the terms that those promises use.

// The load gets a tenth of the battery's voltage or more, and no `operate` line asks for it.
pub spec fn is_stray(plan: Plan, round: Round, load: Powered) -> Bool {
  load.share >= 0.1 and not plan.intends(load.step.part, round)
}

// The part is a lamp that should be on, and it gets half of the battery's voltage or less.
pub spec fn is_dim_lamp(plan: Plan, round: Round, circuit: Circuit, part: PartId) -> Bool {
  plan.parts.get(part)?.kind is some(:load(Load { kind: :lamp, .. }))
    and plan.intends(part, round)
    and every load in circuit.powered {
      if load.step.part == part { load.share <= 0.5 }
    }
}

pub spec fn is_overloaded(plan: Plan, part: PartId, current: Current) -> Bool {
  plan.parts.get(part)?.kind is some(:wire(_, rating, _) | :fuse(_, rating))
    and current.amps > rating
}

pub spec fn has_factory_mark(plan: Plan, part: PartId) -> Bool {
  plan.parts.get(part)?.kind is some(:wire(_, _, is_factory)) and is_factory
}

pub spec fn tell_of_short(faults: [Fault], plan: Plan, round: Round) -> Bool {
  if has_short(plan, round) {
    any fault in faults {
      fault.problem is :short and is_short(plan, round, fault.path)
    }
  }
}

spec fn tell_of_unprotected(faults: [Fault], wire: PartId) -> Bool {
  any fault in faults { fault.problem is :unprotected(id, _) and id == wire }
}

pub spec fn tell_of_chatter(faults: [Fault], coil: PartId) -> Bool {
  any fault in faults { fault.problem is :chatter(id) and id == coil }
}

pub spec fn tell_of_stray(faults: [Fault], load: PartId) -> Bool {
  any fault in faults { fault.problem is :stray_power(id, _) and id == load }
}

pub spec fn tell_of_overload(faults: [Fault], part: PartId, amps: Hundredths) -> Bool {
  any fault in faults {
    fault.problem is :overload(found) and found.part == part and found.amps >= amps
  }
}

// There's a fault for each load that's on by mistake, and for each overload at no fewer amps.
pub spec fn tell_all(faults: [Fault], plan: Plan, round: Round, flow: Flow) -> Bool {
  (every load in flow.circuit.powered {
    if is_stray(plan, round, load) { tell_of_stray(faults, load.step.part) }
  })
    and every current in flow.currents {
      every part in current.block.parts {
        if is_overloaded(plan, part, current) { tell_of_overload(faults, part, current.amps) }
      }
    }
}

pub spec fn tell_of_dim_lamps(failures: [Failure], plan: Plan, round: Round) -> Bool {
  if Flow.of(plan, paths.closed_steps(plan, round)) returns flow {
    every lamp: PartId {
      if is_dim_lamp(plan, round, flow.circuit, lamp) {
        any failure in failures { failure.load == lamp }
      }
    }
  }
}
