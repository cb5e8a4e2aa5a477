// What a fault is, and what its path has to show. This judges the searches, so it uses none of
// them.
import ./meter { Meter, battery_volts }
import ./paths
import ./paths { Step }
import ./plan { Hundredths, PartId, Plan, Round, battery, ground }

pub type Problem =
  | short
  | chatter(coil: PartId)  // A relay keeps moving, and the fault's round is one that pulls it in.
  | overload(Overload)
  | stray_power(load: PartId, volts: F64)  // A load is on that no `operate` line asks for.
  // If it's doubtful, the wire is in a tangle of ground loops, and the fault's path may not count.
  | unprotected(wire: PartId, is_doubtful: Bool)

// A wire or a fuse with too much current. In a loop, `amps` is an upper limit.
pub data Overload {
  part: PartId,
  amps: Hundredths,
  block: List<PartId>,  // All the parts of its loop, or else just the part.
  loads_on: List<PartId>,
}

pub fn Overload.is_in_loop(self) -> Bool { @block.size > 1 }

// Two ways to work out a figure may differ by this many volts or amps.
const tolerance = 1e-5

// The path starts at the battery.
pub data Fault { problem: Problem, round: Round, path: List<Step> }

// The path joins the battery to ground, with no load between.
pub spec fn is_short(plan: Plan, round: Round, path: [Step]) -> Bool {
  paths.is_closed_path(plan, round, path)
    and path.last()?.to == ground
    and every step in path { paths.is_conductor(plan, step) }
}

pub spec fn has_short(plan: Plan, round: Round) -> Bool {
  any path: List<Step> { is_short(plan, round, path) }
}

// Whether an owner who sets the switches and follows the path will find the problem there.
pub fn Fault.is_reproducible(self, plan: Plan) -> Bool {
  claim if result { @path.size > 0 and paths.is_closed_path(plan, @round, @path) }

  claim if result and @problem is :short { is_short(plan, @round, @path) }

  last = @path.last() else return false
  paths.is_continuous(plan, @round, @path) and match @problem {
    :short => last.to == ground and @path.all(step => not plan.parts[step.part].is_load())
    :chatter(coil) => last.to == ground and @crosses(coil) and pulls_in(plan, @round, coil)
    :overload(overload) => last.to == ground
      and @crosses(overload.part)
      and plan.parts[overload.part].is_overloaded_by(overload.amps)
      and overload.is_measured(plan, @round)
    :stray_power(load, volts) => last.to == ground
      and @crosses(load)
      and not plan.intended_loads(@round).has(load)
      and is_lit(plan, @round, load, volts)
    :unprotected(wire, _) => last.part == wire
      and plan.parts[wire].wire_rating() is some(rating)
      and not @path.any(step => plan.parts[step.part].protects(rating))
  }
}

fn Fault.crosses(self, part: PartId) -> Bool { @path.any(step => step.part == part) }

// The figure is the measured current, rounded up to a hundredth of an amp.
fn Overload.is_measured(self, plan: Plan, round: Round) -> Bool {
  meter = Meter.of(plan, round) else return false
  measured = meter.amps_through(plan, @block) else return false
  excess = F64(@amps.units) / 100.0 - measured
  slack = tolerance * max(1.0, measured / 1000.0)
  @block.has(@part)
    and @is_in_loop() == meter.is_in_loop(plan, @part)
    and -slack <= excess <= 0.01 + slack
}

// The load gets these volts, and they're at least a tenth of the battery's.
fn is_lit(plan: Plan, round: Round, load: PartId, volts: F64) -> Bool {
  meter = Meter.of(plan, round) else return false
  measured = meter.volts_across(plan.parts[load])
  (volts - measured).abs() <= tolerance and measured >= battery_volts(plan) / 10.0 - tolerance
}

// The relay is off, and its coil gets at least half of the battery's voltage.
fn pulls_in(plan: Plan, round: Round, coil: PartId) -> Bool {
  meter = Meter.of(plan, round) else return false
  not round.relays_on.has(coil)
    and meter.volts_across(plan.parts[coil]) >= battery_volts(plan) / 2.0 - tolerance
}
