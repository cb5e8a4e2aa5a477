// Looks for a way across a wire that never returns to a terminal. The steps up to the wire and the
// steps after it come from different lists, so no quick method settles every case.
import ./paths
import ./paths { Step }
import ./plan { PartId, Plan, TerminalId }

// A way starts at an entry, takes `heads` to the wire, and then takes `tails` to an exit. The step
// across the wire is in both.
pub data Maze {
  entries: List<TerminalId>,
  heads: List<Step>,
  tails: List<Step>,
  exits: List<TerminalId>,
}

pub type Outcome =
  | found(head: List<Step>)  // A way, as far as its step across the wire.
  | no_way
  | gave_up

// The ways that take this step, and keep their heads and their tails off these terminals.
data Branch { step: Step, not_in_head: List<TerminalId>, not_in_tail: List<TerminalId> }

// A search gives up once its branches have looked at this many steps, but always tries a few. Each
// wire has its own allowance, so that `--only` gives the same answer as the whole check.
const max_work = 500_000
const min_branches = 50

// The maze of just these parts. Its entries and exits are where the other parts meet them.
pub fn Maze.within(self, plan: Plan, parts: [PartId]) -> Maze {
  var is_inside = List.filled(plan.parts.size, false)
  for part in parts { is_inside[part] = true }

  var is_entry = List.filled(plan.terminals.size, false), is_exit = copy is_entry
  for entry in @entries { is_entry[entry] = true }
  for exit in @exits { is_exit[exit] = true }
  for step in @heads {
    if not is_inside[step.part] { is_entry[step.to] = true }
  }

  for step in @tails {
    if not is_inside[step.part] { is_exit[step.from] = true }
  }

  heads = @heads.filter(step => is_inside[step.part])
  tails = @tails.filter(step => is_inside[step.part])
  Maze {
    entries: Set.of(heads.map(step => step.from).filter(terminal => is_entry[terminal])).keys(),
    heads,
    tails,
    exits: Set.of(tails.map(step => step.to).filter(terminal => is_exit[terminal])).keys(),
  }
}

// Finds the shortest head and the shortest tail. If they meet at a terminal, then one of them has
// to do without it, so it tries both, breadth first. Loops in which they don't meet cost nothing.
pub fn Maze.search(self, plan: Plan, wire: PartId) -> Outcome {
  var waiting = Deque<Branch>()
  for step in @heads.filter(each => each.part == wire and @tails.has(each)) {
    waiting.push_back(Branch { step, not_in_head: [step.to], not_in_tail: [step.from] })
  }

  var work = 0, count = 0
  while waiting.pop_front() is some(branch) {
    if work > max_work and count >= min_branches { return :gave_up }
    work += @heads.size + @tails.size
    count += 1

    heads = @heads.filter(step => not branch.not_in_head.has(step.from))
    head = paths.between(plan, heads, @entries, [branch.step.from]) else continue
    tails = @tails.filter(step => not branch.not_in_tail.has(step.to))
    tail = paths.between(plan, tails, [branch.step.to], @exits) else continue

    in_tail = Set.of(tail.map(step => step.to))
    clash = head.first_where(step => in_tail.has(step.from))?.from
      else return :found(head + [branch.step])
    waiting.push_back(Branch { ..branch, not_in_head: branch.not_in_head + [clash] })
    waiting.push_back(Branch { ..branch, not_in_tail: branch.not_in_tail + [clash] })
  }

  :no_way
}

// The wires that each maze is known to have no way across. A loop of ground wiring is the same in
// most rounds, and would otherwise be searched in every one.
pub type DeadEnds { wires: Map<Maze, Set<PartId>> = Map() }

pub fn DeadEnds.new() -> DeadEnds { DeadEnds {} }

// As `maze.search`, and remembers it if there's no way.
pub fn DeadEnds.search(edit self, plan: Plan, maze: Maze, wire: PartId) -> Outcome {
  outcome = maze.search(plan, wire)
  if outcome is :no_way { _ = @wires.get_or_insert(maze, Set()).add(wire) }
  outcome
}

// Those of a block's parts that a search of that block has already ruled out.
pub fn DeadEnds.among(self, plan: Plan, maze: Maze, parts: [PartId]) -> List<PartId> {
  known = @wires.get(maze.within(plan, parts)) else return []
  parts.filter(part => known.has(part))
}
