// Why the untested combinations can be counted by a subtraction. Each possible combination has a
// number of its own below the total, so if that many are tested, none is left out.
part of combinations

// Reads the switches' positions as the digits of a number.
spec fn number(switches: [Switch], combination: Combination) -> Int {
  last = switches.last() else return 0
  number(switches[..switches.size - 1], combination) * last.positions.size
    + digit(combination, switches.size - 1)
}

spec fn digit(combination: Combination, switch: Int) -> Int {
  combination.moves.first_where(move => move.switch == switch)?.position else rest
}

spec fn has_digits(switches: [Switch], combination: Combination) -> Bool {
  every id, switch in switches { 0 <= digit(combination, id) < switch.positions.size }
}

proof fn number_is_below_total(switches: [Switch], combination: Combination) {
  require has_digits(switches, combination)
  claim 0 <= number(switches, combination) < total(switches)

  if switches.size > 0 {
    number_is_below_total(switches[..switches.size - 1], combination)
  }
}

proof fn same_digits(switches: [Switch], a: Combination, b: Combination) {
  require has_digits(switches, a), has_digits(switches, b)
  require number(switches, a) == number(switches, b)
  claim every id in 0..switches.size { digit(a, id) == digit(b, id) }

  if switches.size > 0 { same_digits(switches[..switches.size - 1], a, b) }
}

proof fn moved_to(combination: Combination, move: Move) {
  require combination.is_in_order(), move.position != rest
  claim combination.moves.has(move) == (combination.position_of(move.switch) == move.position)
}

proof fn has_own_number(plan: Plan, a: Combination, b: Combination) {
  require a.is_possible(plan.switches), b.is_possible(plan.switches)
  claim 0 <= number(plan.switches, a) < total(plan.switches)
  claim if number(plan.switches, a) == number(plan.switches, b) { a == b }

  switches = plan.switches

  number_is_below_total(switches, a)
  if number(switches, a) == number(switches, b) {
    same_digits(switches, a, b)
    is_written_one_way(plan, a, b)
  }
}

proof fn none_is_left_out(plan: Plan, tested: Set<Combination>) {
  require plan.allows(tested)
  claim tested.size <= total(plan.switches)
  claim if tested.size == total(plan.switches) { are_all(plan, tested) }

  switches = plan.switches
  listed = tested.keys()
  prove every a in listed {
    every b: Combination {
      if b.is_possible(switches) and number(switches, a) == number(switches, b) { a == b }
    }
  } by {
    has_own_number(plan, a, b)
  }

  prove every a: Combination {
    if a.is_possible(switches) { 0 <= number(switches, a) < total(switches) }
  } by {
    has_own_number(plan, a, a)
  }

  pigeonhole_in_range(listed, each => number(switches, each), 0, total(switches))
}
