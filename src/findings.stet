// Keeps what the tries show: every kind of fault but an unprotected wire, and the loads that don't
// work. finders.stet looks for them.
part finders, proofs/findings

import ./circuit { Circuit, Powered }
import ./currents { Current, Flow }
import ./faults { Fault, Overload, has_short, is_short }
import ./paths
import ./paths { Step }
import ./plan { Combination, Hundredths, PartId, Plan, Round, battery, ground }
import ./promises
import ./promises { is_dim_lamp, is_overloaded, is_stray, tell_all, tell_of_chatter }
import ./promises { tell_of_dim_lamps, tell_of_overload, tell_of_short, tell_of_stray }
import ./tries { Try, moves_in }

// A load that should be on, and isn't. It's not a Fault, since there may be no path to show.
pub data Failure { load: PartId, round: Round, volts: F64 }

// A fault often shows in many tries. These keep one of them.
pub type Findings {
  pub readonly tested: Set<Combination> = Set(),
  shorts: Map<List<Step>, Fault> = Map(),
  chatters: Map<PartId, Fault> = Map(),
  overloads: Map<PartId, Fault> = Map(),
  strays: Map<PartId, List<Fault>> = Map(),
  failures: Map<PartId, Failure> = Map(),
}
  claim every path, fault in @shorts {
    @tested.has(fault.round.combination) and fault.problem is :short and fault.path == path
  }

  claim every coil, fault in @chatters {
    @tested.has(fault.round.combination) and fault.problem is :chatter(id) and id == coil
  }

  claim every part, fault in @overloads {
    @tested.has(fault.round.combination)
      and fault.problem is :overload(overload)
      and overload.part == part
  }

  claim every load, faults in @strays {
    faults.size > 0 and every fault in faults {
      @tested.has(fault.round.combination) and fault.problem is :stray_power(id, _) and id == load
    }
  }

  claim every load, failure in @failures { failure.load == load }

pub fn Findings.of(plan: Plan, tries: [Try]) -> Findings {
  proved require every attempt in tries {
    attempt.is_lawful(plan) and attempt.last().combination.is_in_order()
  }

  claim every each: Combination {
    result.tested.has(each) == any attempt in tries { attempt.last().combination == each }
  }

  claim result.cover(plan, tries)

  var findings = Findings {}
  for count, attempt in tries {
    invariant every each: Combination {
      findings.tested.has(each) == any done in tries[..count] { done.last().combination == each }
    }

    invariant every done in tries[..count] { findings.have_short_of(plan, done.last()) }
    invariant every done in tries[..count] { findings.have_chatter_of(done) }
    invariant every done in tries[..count] {
      if done.ending is :settled { findings.have_all_of(plan, done.last()) }
    }

    findings.test(plan, attempt)
  }

  findings
}

// The most urgent kinds come first.
pub fn Findings.faults(self) -> List<Fault> {
  claim every fault in result { @tested.has(fault.round.combination) }
  claim every fault in result { fault.problem is not :unprotected(_, _) }
  claim @are_among(result)

  var faults = @shorts.values() + by_line(@chatters) + by_line(@overloads)
  groups = by_line(@strays)
  for count, group in groups {
    invariant every done in groups[..count] {
      if done.first()?.problem is some(:stray_power(load, _)) { tell_of_stray(faults, load) }
    }

    faults.extend(group)
  }

  faults
}

pub fn Findings.failures_by_line(self) -> List<Failure> {
  claim @failures_are_among(result)

  by_line(@failures)
}

pub fn by_line<T: Copy>(found: Map<PartId, T>) -> List<T> {
  claim every _, value in found {
    any item in result { identical(item, value) }
  }

  claim every item in result {
    any _, value in found { identical(item, value) }
  }

  found.entry_list().sorted_by(entry => entry.key).map(entry => entry.value)
}
