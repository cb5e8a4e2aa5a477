// Looks for a way across a wire that never returns to a terminal. The steps up to the wire and the
// steps after it come from different lists, so no quick method settles every case.
import ./paths
import ./paths { Step }
import ./plan { PartId, Plan, TerminalId }

// A way starts at an entry, takes `heads` to the wire, and then takes `tails` to an exit. The step
// across the wire is in both.
pub data Maze {
  entries: List<TerminalId>,
  heads: List<Step>,
  tails: List<Step>,
  exits: List<TerminalId>,
}

pub type Outcome =
  | found(head: List<Step>)  // A way, as far as its step across the wire.
  | no_way
  | gave_up

// The ways that take this step, and keep their heads and their tails off these terminals.
data Branch { step: Step, not_in_head: List<TerminalId>, not_in_tail: List<TerminalId> }

// A search gives up once its branches have looked at this many steps, but always tries a few. Each
// wire has its own allowance, so that `--only` gives the same answer as the whole check.
const max_work = 500_000
const min_branches = 50

// Finds the shortest head and the shortest tail. If they meet at a terminal, then one of them has
// to do without it, so it tries both. Loops in which they don't meet cost nothing.
pub fn Maze.search(self, plan: Plan, wire: PartId) -> Outcome {
  crossings = @heads.filter(step => step.part == wire and @tails.has(step))
  var waiting =
    crossings.map(step => Branch { step, not_in_head: [step.to], not_in_tail: [step.from] })
  var work = 0, count = 0
  while waiting.pop() is some(branch) {
    if work > max_work and count >= min_branches { return :gave_up }
    work += @heads.size + @tails.size
    count += 1

    heads = @heads.filter(step => not branch.not_in_head.has(step.from))
    head = paths.between(plan, heads, @entries, [branch.step.from]) else continue
    tails = @tails.filter(step => not branch.not_in_tail.has(step.to))
    tail = paths.between(plan, tails, [branch.step.to], @exits) else continue

    in_tail = Set.of(tail.map(step => step.to))
    clash = head.first_where(step => in_tail.has(step.from))?.from
      else return :found(head + [branch.step])
    waiting.push(Branch { ..branch, not_in_head: branch.not_in_head + [clash] })
    waiting.push(Branch { ..branch, not_in_tail: branch.not_in_tail + [clash] })
  }

  :no_way
}
