// Why the untested combinations can be counted by a subtraction. Each possible combination has a
// number of its own below the total, so if that many are tested, none is left out.
part of combinations

// Reads the switches' positions as the digits of a number.
spec fn number(switches: [Switch], combination: Combination) -> Int {
  last = switches.last() else return 0
  number(switches[..switches.size - 1], combination) * last.positions.size
    + digit(combination, switches.size - 1)
}

spec fn digit(combination: Combination, switch: Int) -> Int {
  combination.moves.first_where(move => move.switch == switch)?.position else rest
}

spec fn has_digits(switches: [Switch], combination: Combination) -> Bool {
  every id, switch in switches { 0 <= digit(combination, id) < switch.positions.size }
}

proof fn number_is_below_total(switches: [Switch], combination: Combination) {
  require has_digits(switches, combination)
  claim 0 <= number(switches, combination) < total(switches)

  if switches.size > 0 {
    number_is_below_total(switches[..switches.size - 1], combination)
  }
}

proof fn same_digits(switches: [Switch], a: Combination, b: Combination) {
  require has_digits(switches, a), has_digits(switches, b)
  require number(switches, a) == number(switches, b)
  claim every id in 0..switches.size { digit(a, id) == digit(b, id) }

  if switches.last() is some(last) {
    id = switches.size - 1
    others = switches[..id]
    same_quotient(
      last.positions.size,
      number(others, a),
      digit(a, id),
      number(others, b),
      digit(b, id),
    )
    same_digits(others, a, b)
  }
}

proof fn same_quotient(base: Int, a: Int, a_digit: Int, b: Int, b_digit: Int) {
  require 0 <= a_digit < base, 0 <= b_digit < base, a * base + a_digit == b * base + b_digit
  claim a == b and a_digit == b_digit
}

proof fn moved_to(combination: Combination, move: Move) {
  require combination.is_in_order(), move.position != rest
  claim combination.moves.has(move) == (combination.position_of(move.switch) == move.position)
}

proof fn same_moves(a: Combination, b: Combination, count: Int) {
  require a.is_in_order(), b.is_in_order(), 0 <= count <= min(a.moves.size, b.moves.size)
  require every move in a.moves { b.moves.has(move) }, every move in b.moves { a.moves.has(move) }
  claim every i in 0..count { a.moves[i] == b.moves[i] }

  if count > 0 {
    same_moves(a, b, count - 1)
    prove b.moves.has(a.moves[count - 1]) and a.moves.has(b.moves[count - 1])
  }
}

proof fn has_own_number(plan: Plan, a: Combination, b: Combination) {
  require a.is_possible(plan.switches), b.is_possible(plan.switches)
  claim 0 <= number(plan.switches, a) < total(plan.switches)
  claim if number(plan.switches, a) == number(plan.switches, b) { a == b }

  switches = plan.switches
  prove has_digits(switches, a) and has_digits(switches, b)

  number_is_below_total(switches, a)
  if number(switches, a) == number(switches, b) {
    same_digits(switches, a, b)
    is_written_one_way(plan, a, b)
  }
}

proof fn none_is_left_out(plan: Plan, tested: Set<Combination>) {
  require plan.allows(tested)
  claim tested.size <= total(plan.switches)
  claim if tested.size == total(plan.switches) { are_all(plan, tested) }

  switches = plan.switches
  listed = tested.keys()
  prove every a in listed {
    every b: Combination {
      if b.is_possible(switches) and number(switches, a) == number(switches, b) { a == b }
    }
  } by {
    has_own_number(plan, a, b)
  }

  prove every a: Combination {
    if a.is_possible(switches) { 0 <= number(switches, a) < total(switches) }
  } by {
    has_own_number(plan, a, a)
  }

  pigeonhole_in_range(listed, each => number(switches, each), 0, total(switches))
}
