// Splits the closed wires, fuses and contacts into blocks, or biconnected components. A block is
// either one part with no way around it, or a loop, in which a current has a choice of routes.
import graph
import ./paths
import ./paths { Step }
import ./plan { PartId, Plan, TerminalId, battery, ground }

// The blocks of a net hang from each other as a tree, whose root is ground or the battery if the
// net has one. `top` is the block's terminal that's nearest the root, and `below` has the others.
pub data Block { top: TerminalId, below: List<TerminalId>, parts: List<PartId> }

// A breadth-first spanning forest.
type Forest {
  branches: List<Step>,   // in the order that they were found, each leading away from its root
  arrivals: List<Step?>,  // the branch that leads to each terminal
  depths: List<Int>,
}

// Each block comes after the one that it hangs from.
pub fn split(plan: Plan, closed: [Step]) -> List<Block> {
  conductors = paths.conductors(plan, closed)
  forest = Forest.of(plan, conductors)

  // Any other part closes a loop with the branches between its two ends. Loops that share a part
  // are one block.
  var same_block = graph.UnionFind.new()
  one_way = conductors.filter(step => step.from < step.to)
  for step in one_way {
    var a = step.from, b = step.to
    while a != b {
      if forest.depths[a] < forest.depths[b] { swap(edit a, edit b) }
      branch = forest.arrivals[a] else panic("joined terminals have the same root")
      _ = same_block.union(step.part, branch.part)
      a = branch.from
    }
  }

  var blocks = Map<Size, Block>()
  for branch in forest.branches {
    empty = Block { top: branch.from, below: [], parts: [] }
    blocks.get_or_insert(same_block.find(branch.part), empty).below.push(branch.to)
  }

  for step in one_way {
    edit block = blocks.get(same_block.find(step.part)) else panic("every block has a branch")
    block.parts.push(step.part)
  }

  blocks.values()
}

fn Forest.of(plan: Plan, steps: [Step]) -> Forest {
  count = plan.terminals.size
  network = paths.network(plan, steps)
  var forest = Forest {
    branches: [],
    arrivals: List.filled(count, none),
    depths: List.filled(count, 0),
  }

  var is_seen = List.filled(count, false), waiting = Deque<TerminalId>()
  for root in [ground, battery][..] + List.filled_by(count, terminal => TerminalId(terminal)) {
    if is_seen[root] { continue }
    is_seen[root] = true
    waiting.push_back(root)
    while waiting.pop_front() is some(at) {
      for edge in network.out_edges(at) {
        step = steps[edge]
        if is_seen[step.to] { continue }
        is_seen[step.to] = true
        waiting.push_back(step.to)
        forest.branches.push(step)
        forest.arrivals[step.to] = step
        forest.depths[step.to] = forest.depths[at] + 1
      }
    }
  }

  forest
}

// A path between two different terminals of the block that crosses the given part of it, and visits
// no terminal twice. Every block has one.
pub fn Block.path_across(
  self,
  plan: Plan,
  part: PartId,
  from: TerminalId,
  to: TerminalId,
) -> List<Step> {
  // It's made of two paths that don't meet, from those terminals to the part's ends, so send two
  // units of flow. Splitting each terminal into a way in and a way out lets only one unit through.
  count = plan.terminals.size
  (source, sink) = (2 * count, 2 * count + 1)
  steps = @parts.filter(id => id != part).flat_map(id => paths.both_ways(plan, id))
  var edges: List<(Int, Int)> = steps.map(step => (way_out(step.from), way_in(step.to)))
  for terminal in @below + [@top] { edges.push((way_in(terminal), way_out(terminal))) }
  for start in [from, to] { edges.push((source, way_in(start))) }
  for end in [plan.parts[part].from, plan.parts[part].to] { edges.push((way_out(end), sink)) }

  network = graph.Network.from_edges(sink + 1, edges) else panic("the edges join these nodes")
  ones = List.filled(edges.size, u32(1))
  flow = network.min_cost_flow(source, sink, capacities: ones, costs: ones, max_total: 2)
  var used: List<Step> = paths.both_ways(plan, part)[..]
  for edge, step in steps {
    if flow.edge_flows[edge] > 0 { used.extend(paths.both_ways(plan, step.part)) }
  }

  paths.shortest(plan, used, from, to) else panic("a block has two paths that don't meet")
}

fn way_in(terminal: TerminalId) -> Int { 2 * terminal }
fn way_out(terminal: TerminalId) -> Int { 2 * terminal + 1 }
