// Chooses the combinations of switch positions to test, and counts those that are left out.
import big
import ./plan { Combination, Move, Plan, Switch, rest }

// The simplest come first: all at rest, one switch moved, two moved, and then the named ones.
pub fn to_test(plan: Plan) -> Set<Combination> {
  moves = possible_moves(plan.switches)
  var chosen = Set<Combination>()
  _ = chosen.add(Combination { moves: [] })
  for move in moves { _ = chosen.add(Combination { moves: [move] }) }
  for first in moves {
    for second in moves {
      if first.switch < second.switch { _ = chosen.add(Combination { moves: [first, second] }) }
    }
  }

  for named in plan.named { _ = chosen.add(named.combination) }
  chosen
}

fn possible_moves(switches: [Switch]) -> List<Move> {
  var moves = List<Move>()
  for switch, each in switches {
    for position in rest + 1..each.positions.size { moves.push(Move { switch, position }) }
  }

  moves
}

// Some forty switches are enough to overflow an Int.
pub fn count_untested(switches: [Switch], tested: Set<Combination>) -> big.Nat {
  var total = big.Nat.from_u64(1)
  for switch in switches {
    total = total.mul(big.Nat.from_u64(u64(switch.positions.size)))
  }

  total.checked_sub(big.Nat.from_u64(u64(tested.size)))
    else panic("each combination is written in only one way")
}
