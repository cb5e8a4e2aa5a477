// Measures volts and amps a second way, to check the figures in a fault. It takes the solver's
// voltages only if they obey Kirchhoff's laws, and works out the rest by itself.
import graph
import ./paths
import ./plan { Load, Part, PartId, Plan, Round, battery, ground }
import ./voltages { Voltages }

// Each terminal's voltage in one round.
pub type Meter { round: Round, volts: List<F64> }

// The currents at a net may be out of balance by this share of its loads' full current.
const balance_tolerance = 1e-9

// Returns none if the round has a short, or the solver is wrong.
pub fn Meter.of(plan: Plan, round: Round) -> Meter? {
  nets = nets_of(plan, round)
  if nets[battery] == nets[ground] { return none }
  shares = Voltages.of(plan, paths.closed_steps(plan, round)).shares
  meter = Meter { round, volts: shares.map(share => share * battery_volts(plan)) }
  if meter.obeys_laws(plan) { meter } else { none }
}

// The posts have their voltages, none is lost but in a load, and what flows into a net flows out.
fn Meter.obeys_laws(self, plan: Plan) -> Bool {
  nets = nets_of(plan, @round)
  inflows = @inflows(plan, nets)
  var limits = List.filled(nets.size, 0.0)
  for part in plan.parts {
    if part.kind is :load(load) {
      for end in [part.from, part.to] {
        limits[nets[end]] += balance_tolerance * battery_volts(plan) / ohms(plan, load)
      }
    } else if part.conducts(@round) and @drop(part) != 0.0 {
      return false
    }
  }

  @volts[battery] == battery_volts(plan)
    and @volts[ground] == 0.0
    and nets.all(net => has_post(nets, net) or inflows[net].abs() <= limits[net])
}

pub fn Meter.volts_across(self, part: Part) -> F64 { @drop(part).abs() }

// Cuts these parts out, and adds up the current that had to cross them. Returns none if there's
// another way between two of their terminals.
pub fn Meter.amps_through(self, plan: Plan, cut: [PartId]) -> F64? {
  nets = nets_of(plan, @round, without: Set.of(cut))
  ends = Set.of(cut.flat_map(id => [plan.parts[id].from, plan.parts[id].to]))
  sides = Set.of(ends.map(end => nets[end]))
  if sides.size < ends.size { return none }

  // A post makes up the difference between what the other sides give and take.
  inflows = @inflows(plan, nets)
  flows = sides.keys().filter(net => not has_post(nets, net)).map(net => inflows[net])
  max(flows.sum(flow => max(flow, 0.0)), flows.sum(flow => max(-flow, 0.0)))
}

// Whether there's another way between the part's ends.
pub fn Meter.is_in_loop(self, plan: Plan, part: PartId) -> Bool {
  nets = nets_of(plan, @round, without: Set.of([part]))
  nets[plan.parts[part].from] == nets[plan.parts[part].to]
}

// The amps that the loads bring to each net, less what they take from it.
fn Meter.inflows(self, plan: Plan, nets: [Size]) -> List<F64> {
  var inflows = List.filled(nets.size, 0.0)
  for part in plan.parts {
    :load(load) = part.kind else continue
    amps = @drop(part) / ohms(plan, load)
    inflows[nets[part.from]] -= amps
    inflows[nets[part.to]] += amps
  }

  inflows
}

fn Meter.drop(self, part: Part) -> F64 { @volts[part.from] - @volts[part.to] }

// Gives one number to the terminals that wires, fuses and closed contacts join.
fn nets_of(plan: Plan, round: Round, without: Set<PartId> = Set()) -> List<Size> {
  var joined = graph.UnionFind.new()
  for id, part in plan.parts {
    if part.conducts(round) and not part.is_load() and not without.has(id) {
      _ = joined.union(part.from, part.to)
    }
  }

  joined.labels(plan.terminals.size)
}

fn has_post(nets: [Size], net: Size) -> Bool { net == nets[battery] or net == nets[ground] }

pub fn battery_volts(plan: Plan) -> F64 { F64(plan.volts.units) / 100.0 }

fn ohms(plan: Plan, load: Load) -> F64 {
  volts = battery_volts(plan)
  match load.draw {
    :watts(watts) => volts * volts / (F64(watts.units) / 100.0)
    :amps(amps) => volts / (F64(amps.units) / 100.0)
  }
}
