// Looks for a way across a wire that never returns to a terminal. The steps up to the wire and the
// steps after it come from different lists, so no quick method settles every case.
part proofs/maze

import ./paths
import ./paths { Step }
import ./plan { PartId, Plan, TerminalId }

// A way starts at an entry, takes `heads` to the wire, and then takes `tails` to an exit. The step
// across the wire is in both.
pub data Maze {
  entries: List<TerminalId>,
  heads: List<Step>,
  tails: List<Step>,
  exits: List<TerminalId>,
}

// The way crosses its wire by the step at `at`.
pub spec fn Maze.is_way(self, way: [Step], at: Int) -> Bool {
  0 <= at < way.size
    and @entries.has(way[0].from)
    and @exits.has(way[way.size - 1].to)
    and paths.never_returns(way)
    and (every i in 1..way.size { way[i].from == way[i - 1].to })
    and (every i in 0..=at { @heads.has(way[i]) })
    and every i in at..way.size { @tails.has(way[i]) }
}

pub spec fn Maze.crosses(self, wire: PartId) -> Bool {
  any way: List<Step> {
    any at in 0..way.size { @is_way(way, at) and way[at].part == wire }
  }
}

pub type Outcome =
  | found(head: List<Step>)  // A way, as far as its step across the wire.
  | no_way
  | gave_up

// The ways that take this step, and keep their heads and their tails off these terminals.
data Branch { step: Step, not_in_head: List<TerminalId>, not_in_tail: List<TerminalId> }

// A search gives up once its branches have looked at this many steps, but always tries a few. Each
// wire has its own allowance, so that `--only` gives the same answer as the whole check.
const max_work = 500_000
const min_branches = 50

// The maze of just these parts. Its entries and exits are where the other parts meet them.
pub fn Maze.within(self, plan: Plan, parts: [PartId]) -> Maze {
  claim every wire in parts {
    if @crosses(wire) { result.crosses(wire) }
  }

  var is_inside = List.filled(plan.parts.size, false)
  for part in parts { is_inside[part] = true }

  heads = @heads.filter(step => is_inside[step.part])
  tails = @tails.filter(step => is_inside[step.part])
  is_entry = mark_doors(plan, @entries, @heads, is_inside, step => step.to)
  is_exit = mark_doors(plan, @exits, @tails, is_inside, step => step.from)
  local = Maze {
    entries: Set.of(heads.map(step => step.from).filter(terminal => is_entry[terminal])).keys(),
    heads,
    tails,
    exits: Set.of(tails.map(step => step.to).filter(terminal => is_exit[terminal])).keys(),
  }

  prove every step in local.heads {
    if is_entry.get(step.from) == true { local.entries.has(step.from) }
  }

  prove every step in local.tails {
    if is_exit.get(step.to) == true { local.exits.has(step.to) }
  }

  prove every wire in parts {
    if @crosses(wire) { local.crosses(wire) }
  } by {
    crossing_is_kept(local, self, is_inside, wire)
  }

  local
}

// Marks the listed terminals, and one end of each step that isn't inside.
fn mark_doors(
  plan: Plan,
  listed: [TerminalId],
  steps: [Step],
  is_inside: [Bool],
  end_of: pure fn(Step) -> TerminalId,
) -> List<Bool> {
  claim every terminal in listed { result.get(terminal) == true }
  claim every step in steps {
    crosses_inside(is_inside, step) or result.get(end_of(step)) == true
  }

  var is_door = List.filled(plan.terminals.size, false)
  for terminal in listed { is_door[terminal] = true }
  for step in steps {
    if not is_inside[step.part] { is_door[end_of(step)] = true }
  }

  is_door
}

// Finds the shortest head and the shortest tail. If they meet at a terminal, then one of them has
// to do without it, so it tries both, breadth first. Loops in which they don't meet cost nothing.
pub fn Maze.search(self, plan: Plan, wire: PartId) -> Outcome {
  claim if result is :no_way { not @crosses(wire) }

  var waiting = @first_branches(wire), work = 0, count = 0
  while waiting.pop_front() is some(branch) {
    invariant @are_ways_in(waiting, wire)

    if work > max_work and count >= min_branches { return :gave_up }
    work += @heads.size + @tails.size
    count += 1

    (head, tail) = @shortest_in(plan, branch) else continue
    in_tail = Set.of(tail.map(step => step.to))
    clash = head.first_where(step => in_tail.has(step.from))?.from
      else return :found(head + [branch.step])
    [first, second] = branch.split(clash)
    waiting.push_back(first)
    waiting.push_back(second)
  }

  :no_way
}

// There's one for each direction that the wire can be crossed in.
fn Maze.first_branches(self, wire: PartId) -> Deque<Branch> {
  claim @are_ways_in(result, wire)

  var branches = Deque<Branch>()
  crossings = @heads.filter(step => step.part == wire and @tails.has(step))
  for count, step in crossings {
    invariant every done in crossings[..count] {
      any each in branches { each.is_first_of(done) }
    }

    branches.push_back(Branch { step, not_in_head: [step.to], not_in_tail: [step.from] })
  }

  prove every way: List<Step> {
    every at in 0..way.size {
      if @is_way(way, at) and way[at].part == wire {
        any each in branches { each.allows(way, at) }
      }
    }
  } by {
    prove crossings.has(way[at])
    prove every each in branches {
      if each.is_first_of(way[at]) { each.allows(way, at) }
    }
  }

  branches
}

// The branch's shortest head, up to its step, and its shortest tail, after that.
fn Maze.shortest_in(self, plan: Plan, branch: Branch) -> (List<Step>, List<Step>)? {
  claim if result is none {
    every way: List<Step> {
      every at in 0..way.size { not (@is_way(way, at) and branch.allows(way, at)) }
    }
  }

  heads = @heads.filter(step => not branch.not_in_head.has(step.from))
  tails = @tails.filter(step => not branch.not_in_tail.has(step.to))
  prove every way: List<Step> {
    every at in 0..way.size {
      if @is_way(way, at) and branch.allows(way, at) {
        paths.is_path(way[..at], heads, way[0].from)
          and (way[..at].last()?.to else way[0].from) == branch.step.from
          and paths.is_path(way[at + 1..], tails, branch.step.to)
          and @exits.has(way[at + 1..].last()?.to else branch.step.to)
      }
    }
  }

  head = try paths.between(plan, heads, @entries, [branch.step.from])
  tail = try paths.between(plan, tails, [branch.step.to], @exits)
  (head, tail)
}

fn Branch.split(self, terminal: TerminalId) -> [Branch; 2] {
  claim every way: List<Step> {
    every at in 0..way.size {
      if paths.never_returns(way) and @allows(way, at) {
        result[0].allows(way, at) or result[1].allows(way, at)
      }
    }
  }

  [
    Branch { ..self, not_in_head: @not_in_head + [terminal] },
    Branch { ..self, not_in_tail: @not_in_tail + [terminal] },
  ]
}
