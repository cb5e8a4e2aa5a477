// Why there's a path to each terminal that a search reaches.
part of paths

// Each terminal is the start, or is one step on from an earlier one.
spec fn is_search_order(order: [u32], steps: [Step], start: TerminalId) -> Bool {
  order.size <= longest and every i in 0..order.size {
    order[i] == start or any earlier in 0..i {
      any step in steps { step.from == order[earlier] and step.to == order[i] }
    }
  }
}

spec fn is_within(steps: [Step], start: TerminalId, end: Int, limit: Int) -> Bool {
  any path: List<Step> {
    path.size <= limit and is_path(path, steps, start) and (path.last()?.to else start) == end
  }
}

proof fn shows_within(path: [Step], steps: [Step], start: TerminalId, end: Int, limit: Int) {
  require path.size <= limit <= longest, is_path(path, steps, start)
  require (path.last()?.to else start) == end
  claim is_within(steps, start, end, limit)
}

proof fn shows_end(path: [Step], steps: [Step], step: Step) {
  require path.size <= longest + 1, is_path(path, steps, battery), path.last() == step
  claim ends_a_path(step, steps)
}

proof fn one_step_on(steps: [Step], start: TerminalId, step: Step, before: Int, limit: Int) {
  require steps.has(step), is_within(steps, start, step.from, before), before < limit <= longest
  claim is_within(steps, start, step.to, limit)

  prove every path: List<Step> {
    if path.size <= before
        and is_path(path, steps, start)
        and (path.last()?.to else start) == step.from {
      is_within(steps, start, step.to, limit)
    }
  } by {
    shows_within(path + [step], steps, start, step.to, limit)
  }
}

proof fn is_near(order: [u32], steps: [Step], start: TerminalId, i: Int) {
  require is_search_order(order, steps, start), 0 <= i < order.size
  claim is_within(steps, start, order[i], i)
  decreases i

  if order[i] == start {
    shows_within([], steps, start, start, i)
  } else {
    prove every earlier in 0..i {
      every step in steps {
        if step.from == order[earlier] and step.to == order[i] {
          is_within(steps, start, order[i], i)
        }
      }
    } by {
      is_near(order, steps, start, earlier)
      one_step_on(steps, start, step, earlier, i)
    }
  }
}

proof fn order_is_reached(order: [u32], steps: [Step], start: TerminalId) {
  require is_search_order(order, steps, start)
  claim every terminal in order { leads_to(steps, start, terminal) }

  prove every i in 0..order.size { leads_to(steps, start, order[i]) } by {
    is_near(order, steps, start, i)
  }
}
