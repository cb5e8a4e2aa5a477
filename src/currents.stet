// Works out the current in the wires, fuses and contacts from the current in the loads.
import ./blocks
import ./blocks { Block }
import ./circuit { Circuit }
import ./paths { Step }
import ./plan { Hundredths, PartId, Plan, TerminalId }

// What flows through a block. A loop shares it among its parts by their lengths, which a plan
// doesn't give, but none of them can carry more than all of it.
pub data Current {
  block: Block,
  amps: Hundredths,
  entry: TerminalId,  // where the most comes in
  exit: TerminalId,   // where the most goes out
}

// The loads' and the wiring's currents in one round that has no short.
pub data Flow { circuit: Circuit, currents: List<Current> }

pub fn Flow.of(plan: Plan, closed: [Step]) -> Flow {
  circuit = Circuit.of(plan, closed)
  currents = through(plan, circuit, blocks.split(plan, closed))
  Flow { circuit, currents }
}

// `all` is in the order that `blocks.split` gives.
fn through(plan: Plan, circuit: Circuit, take all: List<Block>) -> List<Current> {
  // What each terminal gets from its loads, and from the blocks below it once those are done.
  var inflow = List.filled(plan.terminals.size, 0.0)
  for load in circuit.powered {
    inflow[load.step.from] -= load.amps
    inflow[load.step.to] += load.amps
  }

  var currents = List<Current>()
  while all.pop() is some(block) {
    var ends = block.below.map(terminal => (terminal, inflow[terminal]))
    surplus = ends.sum(end => end.1)
    inflow[block.top] += surplus
    ends.push((block.top, -surplus))

    amps = round_up(ends.filter(end => end.1 > 0.0).sum(end => end.1))
    (entry, _) = ends.max_by(end => end.1) else panic("a block has a top")
    (exit, _) = ends.min_by(end => end.1) else panic("a block has a top")
    if amps > 0 { currents.push(Current { block, amps, entry, exit }) }
  }

  currents
}

// Rounding error is left out first, so that a wire that carries just its rating isn't overloaded.
fn round_up(amps: F64) -> Hundredths {
  Hundredths.from_float(max(amps - 1e-6, 0.0), :up) else panic("each load's current is limited")
}

// A path from the battery to ground by way of one of the block's parts.
pub fn Current.path(self, plan: Plan, circuit: Circuit, part: PartId) -> List<Step> {
  circuit.path_through(plan, @block.path_across(plan, part, @entry, @exit), avoiding: @block.parts)
}
