// Chooses the combinations of switch positions to test, and counts those that are left out.
part proofs/combinations

import big
import ./plan { Combination, Move, Plan, PositionId, Switch, SwitchId, rest }

// The simplest come first: all at rest, one switch moved, two moved, and then the named ones.
pub fn to_test(plan: Plan) -> Set<Combination> {
  proved require plan.has_possible_names()
  claim plan.allows(result)
  claim result.has(Combination { moves: [] })
  claim every move: Move {
    if move.is_possible(plan.switches) { result.has(Combination { moves: [move] }) }
  }

  claim every first: Move {
    every second: Move {
      if first.is_possible(plan.switches)
          and second.is_possible(plan.switches)
          and first.switch < second.switch {
        result.has(Combination { moves: [first, second] })
      }
    }
  }

  claim every named in plan.named { result.has(named.combination) }

  moves = possible_moves(plan.switches)
  var chosen = Set<Combination>()
  _ = chosen.add(Combination { moves: [] })
  for move in moves { _ = chosen.add(Combination { moves: [move] }) }
  for first_count, first in moves {
    for second in moves {
      invariant every done in moves[..first_count] { has_pairs(chosen, done, moves) }

      if first.switch < second.switch { _ = chosen.add(Combination { moves: [first, second] }) }
    }
  }

  for named in plan.named { _ = chosen.add(named.combination) }
  chosen
}

spec fn has_pairs(chosen: Set<Combination>, first: Move, seconds: [Move]) -> Bool {
  every second in seconds {
    if first.switch < second.switch { chosen.has(Combination { moves: [first, second] }) }
  }
}

fn possible_moves(switches: [Switch]) -> List<Move> {
  claim every move: Move { result.has(move) == move.is_possible(switches) }

  var moves = List<Move>()
  for switch, each in switches {
    for position in rest + 1..each.positions.size {
      invariant every move: Move {
        if move.is_possible(switches[..switch])
            or (move.switch == switch and rest < move.position < position) {
          moves.has(move)
        }
      }

      moves.push(Move { switch, position })
    }
  }

  moves
}

// They differ in just one switch.
pub spec fn are_neighbors(plan: Plan, a: Combination, b: Combination) -> Bool {
  any switch in 0..plan.switches.size { differ_only_in(plan, a, b, switch) }
}

spec fn differ_only_in(plan: Plan, a: Combination, b: Combination, switch: SwitchId) -> Bool {
  every id in 0..plan.switches.size { (a.position_of(id) != b.position_of(id)) == (id == switch) }
}

// The tested combinations that differ from `first` in just one switch, in the order of `tested`.
pub fn neighbors(plan: Plan, tested: Set<Combination>, first: Combination) -> List<Combination> {
  proved require plan.allows(tested), tested.has(first)
  claim every second in result { tested.has(second) }
  claim every second in tested {
    if are_neighbors(plan, first, second) { result.has(second) }
  }

  var found = List<Combination>()
  for switch, each in plan.switches {
    for position in 0..each.positions.size {
      invariant every second in found { tested.has(second) }
      invariant every second in tested {
        every id in 0..=switch {
          if differ_only_in(plan, first, second, id)
              and (id < switch or second.position_of(id) < position) {
            found.has(second)
          }
        }
      }

      second = moved(first, switch, position)
      prove every other in tested {
        if differ_only_in(plan, first, other, switch) and other.position_of(switch) == position {
          other == second
        }
      } by {
        is_written_one_way(plan, other, second)
      }

      if second != first and tested.has(second) { found.push(second) }
    }
  }

  found.sorted_by(second => tested.position(second) else panic("only tested ones were kept"))
}

fn moved(first: Combination, switch: SwitchId, position: PositionId) -> Combination {
  proved require first.is_in_order()
  claim result.is_in_order()
  claim every id: SwitchId {
    result.position_of(id) == if id == switch { position } else { first.position_of(id) }
  }

  claim every move: Move {
    result.moves.has(move)
      == if move.switch == switch {
        move.position == position and position != rest
      } else {
        first.moves.has(move)
      }
  }

  var moves = first.moves.filter(move => move.switch != switch)
  if position != rest { moves.push(Move { switch, position }) }
  Combination { moves: moves.sorted_by(move => move.switch) }
}

// Combinations that put every switch in the same position are equal, so a Set counts them once.
pub proof fn is_written_one_way(plan: Plan, a: Combination, b: Combination) {
  require a.is_possible(plan.switches), b.is_possible(plan.switches)
  require every switch in 0..plan.switches.size { a.position_of(switch) == b.position_of(switch) }
  claim a == b

  // They have the same moves, and both list them in the switches' order.
  prove every move in a.moves { b.moves.has(move) } by { moved_to(a, move) }
  prove every move in b.moves { a.moves.has(move) }
}

// How many ways there are to set the switches.
pub spec fn total(switches: [Switch]) -> Int {
  claim result >= 1

  last = switches.last() else return 1
  total(switches[..switches.size - 1]) * last.positions.size
}

// There's no way to set the switches that isn't among these.
pub spec fn are_all(plan: Plan, tested: Set<Combination>) -> Bool {
  every combination: Combination {
    if combination.is_possible(plan.switches) { tested.has(combination) }
  }
}

// Some forty switches are enough to overflow an Int.
pub fn count_untested(plan: Plan, tested: Set<Combination>) -> big.Nat {
  proved require plan.allows(tested)
  claim result.value() == total(plan.switches) - tested.size
  claim if result.value() == 0 { are_all(plan, tested) }

  var count = big.Nat.from_u64(1)
  for switch in plan.switches {
    count = count.mul(big.Nat.from_u64(u64(switch.positions.size)))
  }

  proof none_is_left_out(plan, tested)
  count.checked_sub(big.Nat.from_u64(u64(tested.size)))
    else panic("each combination is written in only one way")
}
