// Works out the voltage at every terminal. Each load is a fixed resistance, and wires, fuses and
// contacts have none, so the terminals that they join form a net with one voltage.
import graph
import ./paths { Step }
import ./plan { Plan, battery, ground }

// Each terminal's share of the battery's voltage, from 0 to 1.
pub type Voltages { pub readonly shares: List<F64> }

// The conductance from one net to each of its neighbors, as amps at the full voltage.
type Links = Map<Size, F64>

// `closed` has the steps of a round that has no short.
pub fn Voltages.of(plan: Plan, closed: [Step]) -> Voltages {
  var joined = graph.UnionFind.new()
  for step in closed {
    if not step.crosses_load(plan) { _ = joined.union(step.from, step.to) }
  }

  nets = joined.labels(plan.terminals.size)
  if nets[battery] == nets[ground] { panic("a short has no voltages") }

  var links = List.filled(nets.size, Links())
  for step in closed {
    if plan.parts[step.part].kind is :load(load) and nets[step.from] != nets[step.to] {
      links[nets[step.from]].get_or_insert(nets[step.to], 0.0) += plan.full_amps(load)
    }
  }

  net_shares = solve(links, high: nets[battery], low: nets[ground])
  Voltages { shares: nets.map(net => net_shares[net]) }
}

// The share of the battery's voltage that's lost along a step. It's negative against the current.
pub fn Voltages.drop(self, step: Step) -> F64 { @shares[step.from] - @shares[step.to] }

// Removes the nets between the posts one at a time, and then finds their voltages in reverse. Each
// is the weighted mean of its neighbors'. Nothing is subtracted, so rounding errors stay small.
fn solve(take links: List<Links>, high: Size, low: Size) -> List<F64> {
  var between = List<Size>()
  for net, neighbors in links {
    if net != high and net != low and not neighbors.is_empty() { between.push(net) }
  }

  between.sort_by(net => links[net].size)  // Removing a busy net early would add many links.
  for net in between { bypass(edit links, net) }

  var shares = List.filled(links.size, 0.0)
  shares[high] = 1.0
  for _, net in reverse between {
    var weighted = 0.0, total = 0.0
    for neighbor, conductance in links[net] {
      weighted += conductance * shares[neighbor]
      total += conductance
    }

    // With no neighbors left, it's the last net of an island that neither post reaches.
    if not links[net].is_empty() { shares[net] = weighted / total }
  }

  shares
}

// The star-mesh transform: links a net's neighbors to each other, so that they behave as they did
// with it. The net keeps its own links, but nothing links to it any more.
fn bypass(edit links: List<Links>, net: Size) {
  star = copy links[net]
  total = star.values().sum()
  for from, from_conductance in star {
    _ = links[from].swap_remove(net)
    for to, to_conductance in star {
      if to != from {
        links[from].get_or_insert(to, 0.0) += from_conductance * to_conductance / total
      }
    }
  }
}
