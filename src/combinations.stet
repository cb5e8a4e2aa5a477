// Chooses the combinations of switch positions to test, and counts those that are left out.
import big
import ./plan { Combination, Move, Plan, Switch, rest }

// The simplest come first: all at rest, one switch moved, two moved, and then the named ones.
pub fn to_test(plan: Plan) -> Set<Combination> {
  proved require plan.has_possible_names()
  claim every combination in result { combination.is_possible(plan.switches) }
  claim result.has(Combination { moves: [] })
  claim every move: Move {
    if move.is_possible(plan.switches) { result.has(Combination { moves: [move] }) }
  }

  claim every first: Move {
    every second: Move {
      if first.is_possible(plan.switches)
          and second.is_possible(plan.switches)
          and first.switch < second.switch {
        result.has(Combination { moves: [first, second] })
      }
    }
  }

  claim every named in plan.named { result.has(named.combination) }

  moves = possible_moves(plan.switches)
  var chosen = Set<Combination>()
  _ = chosen.add(Combination { moves: [] })
  for move in moves { _ = chosen.add(Combination { moves: [move] }) }
  for first_count, first in moves {
    for second in moves {
      invariant every done in moves[..first_count] { has_pairs(chosen, done, moves) }

      if first.switch < second.switch { _ = chosen.add(Combination { moves: [first, second] }) }
    }
  }

  for named in plan.named { _ = chosen.add(named.combination) }
  chosen
}

spec fn has_pairs(chosen: Set<Combination>, first: Move, seconds: [Move]) -> Bool {
  every second in seconds {
    if first.switch < second.switch { chosen.has(Combination { moves: [first, second] }) }
  }
}

fn possible_moves(switches: [Switch]) -> List<Move> {
  claim every move: Move { result.has(move) == move.is_possible(switches) }

  var moves = List<Move>()
  for switch, each in switches {
    for position in rest + 1..each.positions.size {
      invariant every move: Move {
        if move.is_possible(switches[..switch])
            or (move.switch == switch and rest < move.position < position) {
          moves.has(move)
        }
      }

      moves.push(Move { switch, position })
    }
  }

  moves
}

// Some forty switches are enough to overflow an Int.
pub fn count_untested(switches: [Switch], tested: Set<Combination>) -> big.Nat {
  var total = big.Nat.from_u64(1)
  for switch in switches {
    total = total.mul(big.Nat.from_u64(u64(switch.positions.size)))
  }

  total.checked_sub(big.Nat.from_u64(u64(tested.size)))
    else panic("each combination is written in only one way")
}
