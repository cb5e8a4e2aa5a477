// Where the current goes in one round that has no short.
import ./paths
import ./paths { Step }
import ./plan { PartId, Plan, battery, ground }
import ./voltages { Voltages }

// A load with current in it. `step` crosses it the way that the current does.
pub data Powered { step: Step, share: F64, volts: F64, amps: F64 }

pub type Circuit {
  pub readonly powered: List<Powered>,
  onward: Set<Step>,  // The closed steps, but across a load only the way that current flows.
}

// A filament starts to glow at about this share of its voltage.
const glow_share = 0.1

// A load that gets less than this share isn't doing its job.
const working_share = 0.5

// Lets a load that gets exactly some share be judged so, whichever way the division rounded.
const share_tolerance = 1e-9

// Two voltages that should be equal can differ by nearly this share, from rounding alone. The least
// current that lights a lamp loses 1e-9 in the largest load that a plan can have.
const rounding_noise = 1e-14

pub fn Powered.gets(self, share: F64) -> Bool { @share >= share - share_tolerance }

// A lamp barely glows at half of the voltage, but twin fans are put in series on purpose.
pub fn Powered.works(self, plan: Plan) -> Bool {
  if plan.parts[@step.part].is_lamp() {
    @share > working_share + share_tolerance
  } else {
    @gets(working_share)
  }
}

pub fn Circuit.of(plan: Plan, closed: [Step]) -> Circuit {
  // No load that has a voltage across it is left out.
  claim if Voltages.of(plan, closed) returns solved {
    every step in closed {
      if plan.parts[step.part].kind is :load(_) and solved.drop(step) > 0.0 {
        any load in result.powered { load.step == step and load.share == solved.drop(step) }
      }
    }
  }

  voltages = Voltages.of(plan, closed)
  var powered = List<Powered>(), onward = Set<Step>()
  for step in closed {
    if plan.parts[step.part].kind is :load(load) {
      share = voltages.drop(step)
      if share <= 0.0 { continue }
      volts = share * F64(plan.volts.units) / 100.0
      powered.push(Powered { step, share, volts, amps: share * plan.full_amps(load) })
      if share < rounding_noise { continue }
    }

    _ = onward.add(step)
  }

  Circuit { powered, onward }
}

pub fn Circuit.loads_on(self) -> List<Powered> { @powered.filter(load => load.gets(glow_share)) }

// The path is closed, and each of its loads has current going its way.
pub fn Circuit.flows_along(self, path: [Step]) -> Bool { path.all(step => @onward.has(step)) }

// Extends some steps that carry current into a whole path from the battery to ground.
pub fn Circuit.path_through(
  self,
  plan: Plan,
  middle: [Step],
  avoiding: [PartId] = [],
) -> List<Step> {
  steps = @onward.keys().filter(step => not avoiding.has(step.part))
  before = paths.shortest(plan, steps, battery, middle[0].from)
    else panic("current comes from the battery")
  after = paths.shortest(plan, steps, middle[middle.size - 1].to, ground)
    else panic("current goes to ground")
  before + middle + after
}
