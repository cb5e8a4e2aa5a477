// Chooses the combinations of switch positions to test, and counts those that are left out.
import big
import ./plan { Combination, Move, Plan, Switch, rest }

// The simplest come first: all at rest, one switch moved, two moved, and then the named ones.
pub fn to_test(plan: Plan) -> Set<Combination> {
  claim result.has(Combination { moves: [] })
  claim every move: Move {
    if is_possible(plan.switches, move) { result.has(Combination { moves: [move] }) }
  }

  claim every first: Move {
    every second: Move {
      if is_possible(plan.switches, first)
          and is_possible(plan.switches, second)
          and first.switch < second.switch {
        result.has(Combination { moves: [first, second] })
      }
    }
  }

  claim every named in plan.named { result.has(named.combination) }

  moves = possible_moves(plan.switches)
  var chosen = Set<Combination>()
  _ = chosen.add(Combination { moves: [] })
  for move in moves { _ = chosen.add(Combination { moves: [move] }) }
  for first_count, first in moves {
    for second in moves {
      invariant every done in moves[..first_count] { has_pairs(chosen, done, moves) }

      if first.switch < second.switch { _ = chosen.add(Combination { moves: [first, second] }) }
    }
  }

  for named in plan.named { _ = chosen.add(named.combination) }
  chosen
}

spec fn has_pairs(chosen: Set<Combination>, first: Move, seconds: [Move]) -> Bool {
  every second in seconds {
    if first.switch < second.switch { chosen.has(Combination { moves: [first, second] }) }
  }
}

spec fn is_possible(switches: [Switch], move: Move) -> Bool {
  move.switch < switches.size and rest < move.position < switches[move.switch].positions.size
}

fn possible_moves(switches: [Switch]) -> List<Move> {
  claim every move: Move {
    if is_possible(switches, move) { result.has(move) }
  }

  var moves = List<Move>()
  for switch, each in switches {
    for position in rest + 1..each.positions.size {
      invariant every move: Move {
        if is_possible(switches[..switch], move)
            or (move.switch == switch and rest < move.position < position) {
          moves.has(move)
        }
      }

      moves.push(Move { switch, position })
    }
  }

  moves
}

// Some forty switches are enough to overflow an Int.
pub fn count_untested(switches: [Switch], tested: Set<Combination>) -> big.Nat {
  var total = big.Nat.from_u64(1)
  for switch in switches {
    total = total.mul(big.Nat.from_u64(u64(switch.positions.size)))
  }

  total.checked_sub(big.Nat.from_u64(u64(tested.size)))
    else panic("each combination is written in only one way")
}
