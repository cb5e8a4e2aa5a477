// Why no path that counts takes a step that's left out, or gets to a part that its Reach lacks.
part of wiring

spec fn is_link_step(plan: Plan, step: Step) -> Bool {
  paths.is_conductor(plan, step) and step.from != battery and step.to != battery
}

spec fn are_links(plan: Plan, round: Round, steps: [Step]) -> Bool {
  every step: Step {
    steps.has(step) == (paths.is_closed_step(plan, round, step) and is_link_step(plan, step))
  }
}

spec fn marks_ground(plan: Plan, round: Round, has_ground: [Bool]) -> Bool {
  (every terminal: TerminalId {
    (has_ground.get(terminal) == true) == is_ground_wiring(plan, round, terminal)
  })
    and every step: Step {
      if paths.is_closed_step(plan, round, step)
          and is_link_step(plan, step)
          and has_ground.get(step.from) == true {
        has_ground.get(step.to) == true
      }
    }
}

spec fn marks_live(plan: Plan, usable: [Step], is_live: [Bool]) -> Bool {
  is_live.get(battery) == true and every step in usable {
    if step.from != ground and paths.is_conductor(plan, step) and is_live.get(step.from) == true {
      is_live.get(step.to) == true
    }
  }
}

pub spec fn Wiring.is_of(self, plan: Plan) -> Bool {
  opaque
  (every step: Step {
    @closed.has(step) == paths.is_closed_step(plan, @round, step)
  })
    and marks_ground(plan, @round, @has_ground)
    and every step: Step {
      if has_route_to_ground(plan, @round, step) { gate_of(@gates, step.to) != step.from }
    }
}

// The step is in the ground wiring, and doesn't go from a gate to a terminal behind it.
spec fn Wiring.avoids_dead_end(self, plan: Plan, step: Step) -> Bool {
  @has_ground.get(step.from) == true
    and is_link_step(plan, step)
    and gate_of(@gates, step.to) != step.from
}

proof fn marks_are_ground_wiring(plan: Plan, round: Round, links: [Step], has_ground: [Bool]) {
  require are_links(plan, round, links), paths.is_complete(has_ground, links, ground)
  require every terminal, is_reached in has_ground {
    if is_reached { paths.leads_to(links, ground, terminal) }
  }

  claim marks_ground(plan, round, has_ground)

  prove every terminal: TerminalId {
    every route: List<Step> {
      if joins(plan, round, route, ground, terminal) { has_ground.get(terminal) == true }
    }
  } by {
    paths.stays_reached(has_ground, links, ground, route, route.size)
  }
}

// A path stays live for as long as it crosses no load.
proof fn stays_live(plan: Plan, usable: [Step], is_live: [Bool], path: [Step], from: Int, to: Int) {
  require marks_live(plan, usable, is_live), paths.is_path(path, usable, battery)
  require 0 <= from <= to < path.size, is_live.get(path[from].from) == true
  require every i in from..to { path[i].from != ground and paths.is_conductor(plan, path[i]) }
  claim is_live.get(path[to].from) == true
  decreases to

  if from < to { stays_live(plan, usable, is_live, path, from, to - 1) }
}

// From where it comes to the ground wiring, no step of a way to ground enters a dead end.
proof fn way_avoids_dead_ends(
  wiring: Wiring,
  plan: Plan,
  way: [Step],
  path: [Step],
  at: Int,
  i: Int,
) {
  require wiring.is_of(plan), is_returning(plan, wiring.round, path, at)
  require finishes(plan, wiring.round, way, path, at), at <= i < way.size <= 1 << 48
  claim wiring.avoids_dead_end(plan, way[i])
  decreases i

  prove at > 0 and way[at] == path[at]

  if i > at { way_avoids_dead_ends(wiring, plan, way, path, at, i - 1) }
  prove every later in at..way.size { is_link_step(plan, way[later]) }
  prove joins(plan, wiring.round, way[i + 1..], way[i].to, ground)
}

proof fn step_is_kept(
  wiring: Wiring,
  plan: Plan,
  usable: [Step],
  is_live: [Bool],
  path: [Step],
  at: Int,
) {
  require wiring.is_of(plan), marks_live(plan, usable, is_live), 0 <= at < path.size
  require counts(plan, wiring.round, path), paths.is_path(path, usable, battery)
  claim is_live.get(path[at].from) == true
    or wiring.has_ground.get(path[at].from) != true
    or (is_returning(plan, wiring.round, path, at) and wiring.avoids_dead_end(plan, path[at]))

  if has_no_load(plan, path[..at]) {
    stays_live(plan, usable, is_live, path, 0, at)
  } else if wiring.has_ground.get(path[at].from) == true {
    prove every way: List<Step> {
      if finishes(plan, wiring.round, way, path, at) { wiring.avoids_dead_end(plan, path[at]) }
    } by {
      way_avoids_dead_ends(wiring, plan, way, path, at, at)
    }
  }
}

// The load leads to ground wiring that a short makes live.
spec fn Wiring.is_detour(self, plan: Plan, is_live: [Bool], step: Step) -> Bool {
  not paths.is_conductor(plan, step)
    and is_live.get(step.to) == true
    and @has_ground.get(step.to) == true
}

spec fn Wiring.are_sorted_into(
  self,
  reach: Reach,
  plan: Plan,
  taken: [Step],
  is_live: [Bool],
) -> Bool {
  reach.maze.entries.has(battery)
    and reach.maze.exits.has(ground)
    and (every step in taken {
      @is_detour(plan, is_live, step) or reach.maze.heads.has(step)
    })
    and (every step in taken {
      if is_live.get(step.from) == true or @has_ground.get(step.from) != true {
        reach.sure.has(step.part)
      }
    })
    and every step in @closed {
      if @avoids_dead_end(plan, step) { reach.maze.tails.has(step) }
    }
}

// After a detour, a path that counts would be live to its end.
proof fn detour_stays_live(
  wiring: Wiring,
  plan: Plan,
  usable: [Step],
  is_live: [Bool],
  path: [Step],
  at: Int,
) {
  require wiring.is_of(plan), marks_live(plan, usable, is_live), 0 <= at < path.size - 1
  require counts(plan, wiring.round, path), paths.is_path(path, usable, battery)
  require wiring.is_detour(plan, is_live, path[at])
  claim is_live.get(path[path.size - 1].from) == true

  stays_live(plan, usable, is_live, path, at + 1, path.size - 1)
}

proof fn path_is_covered(
  wiring: Wiring,
  reach: Reach,
  plan: Plan,
  usable: [Step],
  taken: [Step],
  is_live: [Bool],
  path: [Step],
) {
  require wiring.is_of(plan), marks_live(plan, usable, is_live), path.size > 0
  require wiring.are_sorted_into(reach, plan, taken, is_live), counts(plan, wiring.round, path)
  require paths.is_path(path, usable, battery), paths.is_path(path, taken, battery)
  claim reach.may_reach(path[path.size - 1].part)

  at = path.size - 1
  if is_live.get(path[at].from) != true and wiring.has_ground.get(path[at].from) == true {
    step_is_kept(wiring, plan, usable, is_live, path, at)
    prove every i in 0..at { not wiring.is_detour(plan, is_live, path[i]) } by {
      if wiring.is_detour(plan, is_live, path[i]) {
        detour_stays_live(wiring, plan, usable, is_live, path, i)
      }
    }

    prove every i in 0..=at { reach.maze.heads.has(path[i]) }
    prove every way: List<Step> {
      if finishes(plan, wiring.round, way, path, at) { reach.maze.crosses(path[at].part) }
    } by {
      prove every i in at..way.size { reach.maze.tails.has(way[i]) } by {
        way_avoids_dead_ends(wiring, plan, way, path, at, i)
      }
    }
  }
}

spec fn gate_of(gates: [TerminalId?], terminal: TerminalId) -> TerminalId? {
  if terminal < gates.size { gates[terminal] } else { none }
}

spec fn are_sealed(gates: [TerminalId?], conductors: [Step]) -> Bool {
  gate_of(gates, ground) is none and every step in conductors {
    if gate_of(gates, step.from) is some(gate) {
      step.to == gate or gate_of(gates, step.to) == gate or gate_of(gates, step.to) == step.from
    }
  }
}

// Where a route to ground, from its step at `i` on, gets to the gate of that step's start.
spec fn passes_gate(gates: [TerminalId?], route: [Step], i: Int) -> Bool {
  if 0 <= i < route.size and gate_of(gates, route[i].from) is some(gate) {
    any later in i..route.size { route[later].to == gate }
  }
}

// A step that goes behind its own start has to come back there, and then has less far to go.
proof fn gates_are_passed(
  gates: [TerminalId?],
  conductors: [Step],
  route: [Step],
  start: TerminalId,
  from: Int,
) {
  require are_sealed(gates, conductors), paths.is_path(route, conductors, start)
  require route.last()?.to == ground, 0 <= from <= route.size
  claim every i in from..route.size { passes_gate(gates, route, i) }
  decreases route.size - from

  if from < route.size {
    gates_are_passed(gates, conductors, route, start, from + 1)
    step = route[from]
    if gate_of(gates, step.from) is some(gate) and step.to != gate {
      // If the route comes back to this step's start, it passes the gate after that.
      prove every back in from + 1..route.size {
        if route[back].to == step.from { passes_gate(gates, route, from) }
      }
    }
  }
}

// The step isn't a load, and from there a current can get to ground without coming back.
spec fn has_route_to_ground(plan: Plan, round: Round, step: Step) -> Bool {
  paths.is_conductor(plan, step) and any route: List<Step> {
    joins(plan, round, route, step.to, ground) and every later in route { later.to != step.from }
  }
}

proof fn is_not_from_gate(
  plan: Plan,
  round: Round,
  conductors: [Step],
  gates: [TerminalId?],
  step: Step,
) {
  require are_links(plan, round, conductors), are_sealed(gates, conductors)
  require has_route_to_ground(plan, round, step)
  claim gate_of(gates, step.to) != step.from

  prove every route: List<Step> {
    if joins(plan, round, route, step.to, ground) and gate_of(gates, step.to) == step.from {
      any later in route { later.to == step.from }
    }
  } by {
    gates_are_passed(gates, conductors, route, step.to, 0)
  }
}
