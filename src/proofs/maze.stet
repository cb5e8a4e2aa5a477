// Why a search, or a smaller maze, loses no way.
part of maze

spec fn Branch.allows(self, way: [Step], at: Int) -> Bool {
  0 <= at < way.size
    and way[at] == @step
    and (every i in 0..=at { not @not_in_head.has(way[i].from) })
    and every i in at..way.size { not @not_in_tail.has(way[i].to) }
}

spec fn Branch.is_first_of(self, step: Step) -> Bool {
  @step == step and @not_in_head == [step.to] and @not_in_tail == [step.from]
}

// Each way across the wire is in one of the branches.
spec fn Maze.are_ways_in(self, branches: Deque<Branch>, wire: PartId) -> Bool {
  every way: List<Step> {
    every at in 0..way.size {
      if @is_way(way, at) and way[at].part == wire {
        any each in branches { each.allows(way, at) }
      }
    }
  }
}

spec fn crosses_inside(is_inside: [Bool], step: Step) -> Bool { is_inside.get(step.part) == true }

// `local` has the steps that are inside, and an entry or an exit wherever a way could come or go.
spec fn is_part_of(local: Maze, whole: Maze, is_inside: [Bool]) -> Bool {
  (every step in whole.heads {
    if crosses_inside(is_inside, step) {
      local.heads.has(step)
        and (if whole.entries.has(step.from) { local.entries.has(step.from) })
        and every before in whole.heads {
          if not crosses_inside(is_inside, before) and before.to == step.from {
            local.entries.has(step.from)
          }
        }
    }
  })
    and every step in whole.tails {
      if crosses_inside(is_inside, step) {
        local.tails.has(step)
          and (if whole.exits.has(step.to) { local.exits.has(step.to) })
          and every next in whole.tails {
            if not crosses_inside(is_inside, next) and next.from == step.to {
              local.exits.has(step.to)
            }
          }
      }
    }
}

proof fn crossing_is_kept(local: Maze, whole: Maze, is_inside: [Bool], wire: PartId) {
  require is_part_of(local, whole, is_inside), is_inside.get(wire) == true, whole.crosses(wire)
  claim local.crosses(wire)

  prove every way: List<Step> {
    every at in 0..way.size {
      if whole.is_way(way, at) and way[at].part == wire { local.crosses(wire) }
    }
  } by {
    stretch_is_way(local, whole, is_inside, way, at, at, at)
  }
}

// The steps from `first` to `last` are inside. The longest such stretch is a way of `local`.
proof fn stretch_is_way(
  local: Maze,
  whole: Maze,
  is_inside: [Bool],
  way: [Step],
  at: Int,
  first: Int,
  last: Int,
) {
  require is_part_of(local, whole, is_inside), whole.is_way(way, at)
  require 0 <= first <= at <= last < way.size <= 1 << 48
  require every i in first..=last { crosses_inside(is_inside, way[i]) }
  claim local.crosses(way[at].part)
  decreases way.size - last + first

  if first > 0 and crosses_inside(is_inside, way[first - 1]) {
    stretch_is_way(local, whole, is_inside, way, at, first - 1, last)
  } else if last + 1 < way.size and crosses_inside(is_inside, way[last + 1]) {
    stretch_is_way(local, whole, is_inside, way, at, first, last + 1)
  } else {
    prove local.is_way(way[first..last + 1], at - first)
  }
}
