// Looks for a path that counts across a wire in the ground wiring, where a loop may offer many.
//
// A search of the whole maze would decide that by itself. Three shortcuts only save time:
// - The wire's own block is searched first, since no way there means no way at all.
// - A block with no small enough fuse in it has a way that takes no search to find.
// - A Memo keeps the wires that a block has no way across, so later rounds can skip them.
//
// None of them can change whether a path that counts exists. But the first two choose which one is
// shown, and settle large mazes that a search of the whole would give up on.
import ./blocks { Block }
import ./maze { Maze, Outcome }
import ./paths
import ./paths { Step }
import ./plan { PartId, Plan, battery }
import ./wiring { Reach, Wiring }

// The wires that each block's maze is known to have no way across. A loop of ground wiring is the
// same in most rounds, and would otherwise be searched in every one.
pub type Memo { uncrossed: Map<Maze, Set<PartId>> = Map() }
  claim every maze, wires in @uncrossed {
    every wire in wires { not maze.crosses(wire) }
  }

pub fn Memo.new() -> Memo { Memo {} }

// The parts that earlier searches have ruled out, in the blocks that have one of the suspects.
pub fn Memo.ruled_out(
  self,
  plan: Plan,
  wiring: Wiring,
  reach: Reach,
  suspects: Set<PartId>,
) -> Set<PartId> {
  claim every part in result { not reach.may_reach(part) }

  var parts = Set<PartId>()
  for block in wiring.blocks {
    if not block.parts.any(part => suspects.has(part)) { continue }
    parts.extend(@uncrossed_in(plan, reach.maze, block).filter(part => not reach.sure.has(part)))
  }

  parts
}

fn Memo.uncrossed_in(self, plan: Plan, maze: Maze, block: Block) -> List<PartId> {
  claim every wire in result { not maze.crosses(wire) }

  known = @uncrossed.get(maze.within(plan, block.parts)) else return []
  block.parts.filter(part => known.has(part))
}

// If there's a way, this returns its head, which runs from the battery to across the wire.
pub fn search(plan: Plan, wiring: Wiring, maze: Maze, wire: PartId, edit memo: Memo) -> Outcome {
  proved require wiring.is_of(plan)
  claim if result is :no_way { not maze.crosses(wire) }

  block = wiring.blocks.first_where(each => each.parts.has(wire))
    else panic("all ground wiring is in a block")
  outcome = search_block(plan, block, maze.within(plan, block.parts), wire, edit memo)
  :found(head) = outcome else return outcome
  if extend_to_battery(plan, maze, block, head) is some(path) and wiring.confirms(plan, path) {
    return :found(path)
  }

  // A short can let a path block its own way to ground before it gets to a load, and then the
  // block alone doesn't decide.
  maze.search(plan, wire)
}

// `local` is the maze of just this block.
fn search_block(plan: Plan, block: Block, local: Maze, wire: PartId, edit memo: Memo) -> Outcome {
  claim if result is :no_way { not local.crosses(wire) }

  if head_without_search(plan, block, local, wire) is some(head) { return :found(head) }
  outcome = local.search(plan, wire)
  if outcome is :no_way { _ = memo.uncrossed.get_or_insert(local, Set()).add(wire) }
  outcome
}

// Any block has a way from an entry across the wire to its top. This takes one, and returns its
// head unless a small enough fuse is on that.
fn head_without_search(plan: Plan, block: Block, local: Maze, wire: PartId) -> List<Step>? {
  entry = try local.entries.first_where(each => each != block.top)
  way = block.path_across(plan, wire, entry, block.top)
  at = way.find_where(step => step.part == wire) else panic("the way crosses the wire")
  if Set.of(local.heads).has_all(Set.of(way[..at + 1])) { way[..at + 1] } else { none }
}

// Extends a head that starts in the block back to the battery, by steps outside the block.
fn extend_to_battery(plan: Plan, maze: Maze, block: Block, head: [Step]) -> List<Step>? {
  inside = Set.of(block.parts)
  outside = maze.heads.filter(step => not inside.has(step.part))
  (try paths.shortest(plan, outside, battery, head[0].from)) + head
}
