// Tests a plan in each of some tries, and gathers what's wrong.
import ./faults { Fault }
import ./findings { Failure, Findings, by_line }
import ./plan { Combination, Duty, PartId, Plan }
import ./promises
import ./protection { Protection }
import ./tries { Try, rounds_of }

pub data Survey {
  tested: Set<Combination>,
  shorted_count: Int,           // How many of those have a try with a short.
  chatter_count: Int,           // How many have a try that chatters.
  faults: List<Fault>,          // The most urgent kinds come first.
  left_out_wires: Set<PartId>,  // Factory wires that are unprotected. `faults` doesn't say so.
  failures: List<Failure>,
  untested_duties: List<Duty>,
  protected_wires: List<PartId>,
  unreached_wires: List<PartId>,
}

pub fn Survey.of(plan: Plan, tries: [Try]) -> Survey {
  proved require every attempt in tries {
    attempt.is_lawful(plan) and attempt.last().combination.is_possible(plan.switches)
  }

  claim every each: Combination {
    result.tested.has(each) == any attempt in tries { attempt.last().combination == each }
  }

  claim every fault in result.faults {
    result.tested.has(fault.round.combination) and fault.is_reproducible(plan)
  }

  claim promises.tell_every_short(result.faults, plan, tries)
  claim promises.tell_every_chatter(result.faults, tries)
  claim promises.tell_if_unsettled(result.faults, tries)
  claim promises.tell_every_overload_and_stray(result.faults, plan, tries)
  claim promises.tell_every_dim_lamp(result.failures, plan, tries)
  claim promises.counts_unsettled(result, tries)
  claim promises.tells_every_exposed_wire(result, plan, tries)
  claim promises.leaves_out_just_factory_wires(result, plan, tries)
  claim promises.only_counts_what_is_left_out(result, plan)
  claim promises.blames_no_wire_unfairly(result, plan)
  claim promises.protects_only_reached_wires(result, plan, tries)

  findings = Findings.of(plan, tries)
  protection = Protection.of(plan, rounds_of(tries))
  (unprotected, left_out_wires) = leave_out_factory_wires(plan, protection.unprotected)
  faults = findings.faults() + unprotected
  failures = findings.failures_by_line()
  proof findings.are_told(faults, failures, plan, tries)

  if not faults.all(fault => fault.is_reproducible(plan)) {
    panic("a fault's path doesn't reproduce it")
  }

  Survey {
    tested: findings.tested,
    shorted_count: count_with(findings.tested, tries, attempt => attempt.ending is :short),
    chatter_count: count_with(findings.tested, tries, attempt => attempt.ending is :chatter(_)),
    faults,
    left_out_wires,
    failures,
    untested_duties: plan.duties.filter(duty => not tries.any(attempt => meets(attempt, duty))),
    protected_wires: protection.protected,
    unreached_wires: protection.unreached,
  }
}

// Returns the faults that are kept, in the plan's order, and the wires whose faults are left out.
// The mark only excuses a missing fuse. An overload may come from the owner's own work, and they
// have to be told of every one.
fn leave_out_factory_wires(
  plan: Plan,
  unprotected: Map<PartId, Fault>,
) -> (List<Fault>, Set<PartId>) {
  claim every wire: PartId {
    result.1.has(wire) == (unprotected.has(wire) and promises.has_factory_mark(plan, wire))
  }

  claim every wire, fault in unprotected {
    result.1.has(wire) or any kept in result.0 { identical(kept, fault) }
  }

  claim every kept in result.0 {
    any wire, fault in unprotected { identical(kept, fault) and not result.1.has(wire) }
  }

  left_out = Set.of(unprotected.keys().filter(wire => plan.parts[wire].is_factory_wire()))
  var kept = copy unprotected
  kept.retain((wire, _) => not left_out.has(wire))
  (by_line(kept), left_out)
}

// How many of the combinations have such a try that ends in them.
fn count_with(tested: Set<Combination>, tries: [Try], is_wanted: fn(Try) -> Bool) -> Int {
  claim result == tested.keys().count(each => {
    tries.any(attempt => attempt.last().combination == each and is_wanted(attempt))
  })

  var found = Set<Combination>()
  for count, attempt in tries {
    invariant every each: Combination {
      found.has(each)
        == tries[..count].any(done => done.last().combination == each and is_wanted(done))
    }

    if is_wanted(attempt) { _ = found.add(attempt.last().combination) }
  }

  tested.keys().count(each => found.has(each))
}

// A relay has no position to go by until it has settled.
fn meets(attempt: Try, duty: Duty) -> Bool {
  duty.applies(attempt.last()) and (attempt.ending is :settled or not duty.depends_on_relay())
}

pub fn Survey.has_problems(self) -> Bool { not @faults.is_empty() or not @failures.is_empty() }
