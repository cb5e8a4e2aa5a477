// Sets the switches, and follows the relays round by round until they settle or can't.
part proofs/tries

import ./circuit { Circuit }
import ./combinations
import ./faults { has_short, is_short }
import ./paths
import ./paths { Step }
import ./plan { Combination, PartId, Plan, Round, battery, ground }

// A relay pulls in at the first share of the battery's voltage, and drops out below the second.
const pull_in_share = 0.5
const hold_share = 0.1

pub type Ending =
  | settled              // No relay moves after the last round.
  | short                // The last round has one.
  | chatter(from: Size)  // The rounds from this one on repeat forever.

pub data Try { rounds: List<Round>, ending: Ending } where rounds.size > 0

pub fn Try.last(self) -> read Round { @rounds[@rounds.size - 1] }

// The round has no short, and a relay is on after it just if its coil gets half of the voltage, or
// it was on and gets a tenth. A billionth is allowed for rounding.
pub spec fn is_followed_by(plan: Plan, round: Round, next: Round) -> Bool {
  not has_short(plan, round) and are_moved(plan, round, next.relays_on)
}

spec fn are_moved(plan: Plan, round: Round, relays_on: [PartId]) -> Bool {
  if Circuit.of(plan, paths.closed_steps(plan, round)) returns circuit {
    every coil in plan.relays.values() {
      relays_on.has(coil) == any load in circuit.powered {
        load.step.part == coil
          and load.share >= (if round.relays_on.has(coil) { 0.1 } else { 0.5 }) - 1e-9
      }
    }
  }
}

// The switches stay put, each round leads to the next, and it ends as it says.
pub spec fn Try.is_lawful(self, plan: Plan) -> Bool {
  opaque
  (every round in @rounds { round.combination == @last().combination })
    and (every at in 1..@rounds.size { is_followed_by(plan, @rounds[at - 1], @rounds[at]) })
    and match @ending {
      :settled => is_followed_by(plan, @last(), @last())
      :short => has_short(plan, @last())
      :chatter(from) => from < @rounds.size
        and is_followed_by(plan, @last(), @rounds[from])
        and any coil in plan.relays.values() {
          @rounds[from].relays_on.has(coil) != @last().relays_on.has(coil)
        }
    }
}

// The relay is on in one of the rounds that repeat, and off in another.
pub spec fn Try.keeps_moving(self, coil: PartId) -> Bool {
  @ending is :chatter(from) and from < @rounds.size and moves_in(@rounds[from..], coil)
}

pub spec fn moves_in(rounds: [Round], coil: PartId) -> Bool {
  (any round in rounds { round.relays_on.has(coil) })
    and any round in rounds { not round.relays_on.has(coil) }
}

pub fn Try.of(plan: Plan, first: Round) -> Try {
  claim result.rounds[0] == first and result.last().combination == first.combination
  claim result.is_lawful(plan)

  var rounds: List<Round> = [first], seen = Map<List<PartId>, Size>()
  loop {
    invariant rounds.size > 0 and rounds[0] == first
    invariant every each in rounds { each.combination == first.combination }
    invariant every at in 1..rounds.size { is_followed_by(plan, rounds[at - 1], rounds[at]) }
    invariant every relays_on, at in seen { at < rounds.size and rounds[at].relays_on == relays_on }

    round = rounds[rounds.size - 1]
    closed = paths.closed_steps(plan, round)
    if is_shorted(plan, round, closed) { return Try { rounds, ending: :short } }

    next = Round { ..round, relays_on: relays_after(plan, round, closed) }
    if not plan.relays.values().any(coil => next.relays_on.has(coil) != round.relays_on.has(coil)) {
      return Try { rounds, ending: :settled }
    }

    if seen.get(next.relays_on) is some(from) { return Try { rounds, ending: :chatter(from) } }
    seen[round.relays_on] = rounds.size - 1
    rounds.push(next)
  }
}

// The relays that are on once they've all moved, after a round that has no short.
fn relays_after(plan: Plan, round: Round, closed: [Step]) -> List<PartId> {
  proved require closed == paths.closed_steps(plan, round)
  claim are_moved(plan, round, result)

  if plan.relays.is_empty() { return [] }
  powered = Circuit.of(plan, closed).powered
  plan.relays.values().filter(coil => {
    needed = if round.relays_on.has(coil) { hold_share } else { pull_in_share }
    powered.any(load => load.step.part == coil and load.gets(needed))
  })
}

fn is_shorted(plan: Plan, round: Round, closed: [Step]) -> Bool {
  proved require every step: Step { closed.has(step) == paths.is_closed_step(plan, round, step) }

  claim result == has_short(plan, round)

  conductors = paths.conductors(plan, closed)
  is_live = paths.reached(plan, conductors, battery)
  prove every path: List<Step> {
    if is_short(plan, round, path) {
      paths.is_path(path, conductors, battery) and is_live.get(ground) == true
    }
  } by {
    paths.stays_reached(is_live, conductors, battery, path, path.size)
  }

  is_live[ground]
}

pub fn rounds_of(tries: [Try]) -> List<Round> {
  claim every round: Round {
    result.has(round) == any attempt in tries { attempt.rounds.has(round) }
  }

  tries.flat_map(attempt => attempt.rounds)
}

spec fn Try.is_cold(self) -> Bool {
  @rounds[0].earlier.is_empty() and @rounds[0].relays_on.is_empty()
}

// Some round has the switches and the relays this way.
spec fn visit(tries: [Try], setting: Setting) -> Bool {
  any attempt in tries {
    any round in attempt.rounds { setting_of(round) == setting }
  }
}

// Tries each combination from cold, and then again after each neighbor that settled from cold.
pub fn to_run(plan: Plan, tested: Set<Combination>) -> List<Try> {
  proved require plan.allows(tested)
  claim every attempt in result {
    attempt.is_lawful(plan) and tested.has(attempt.last().combination)
  }

  claim every combination in tested {
    any attempt in result {
      attempt.is_cold() and attempt.last().combination == combination
    }
  }

  // Each neighbor of one that settled from cold is met with the relays as that one left them.
  claim every first in result {
    every second in tested {
      if not plan.relays.is_empty()
          and first.is_cold()
          and first.ending is :settled
          and combinations.are_neighbors(plan, first.last().combination, second) {
        visit(result, (second, first.last().relays_on))
      }
    }
  }

  cold = from_cold(plan, tested.keys())
  if plan.relays.is_empty() { return cold }

  var done = Done {}
  for count, attempt in cold {
    invariant done.tries == cold[..count]

    done.add(attempt)
  }

  for count, first in cold {
    invariant every attempt in done.tries[cold.size..] { attempt.is_warm(plan, tested) }
    invariant every earlier in cold[..count] { follow_up(done.visited, plan, tested, earlier) }

    if first.ending is :settled { done.add_after(plan, tested, first.last()) }
  }

  done.tries
}

fn from_cold(plan: Plan, listed: [Combination]) -> List<Try> {
  claim result.size == listed.size and every at, attempt in result {
    attempt.is_cold() and attempt.is_lawful(plan) and attempt.last().combination == listed[at]
  }

  listed.map(combination => Try.of(plan, Round { combination }))
}

// The tries so far, and where their rounds have been.
type Done { tries: List<Try> = [], visited: Set<Setting> = Set() }
  claim every setting in @visited { visit(@tries, setting) }

fn Done.add(edit self, attempt: Try) {
  claim @tries == old @tries + [attempt]
  claim @visited.has(setting_of(attempt.rounds[0]))
  claim every setting in old @visited { @visited.has(setting) }

  @tries.push(attempt)
  for round in attempt.rounds { _ = @visited.add(setting_of(round)) }
}

// A try that would start where an earlier one has been can only find the same, so it's left out.
fn Done.add_after(edit self, plan: Plan, tested: Set<Combination>, left: Round) {
  proved require plan.allows(tested), tested.has(left.combination)
  claim @tries.size >= (old @tries).size and @tries[..(old @tries).size] == old @tries
  claim every attempt in @tries[(old @tries).size..] { attempt.is_warm(plan, tested) }
  claim every setting in old @visited { @visited.has(setting) }
  claim every second in tested {
    if combinations.are_neighbors(plan, left.combination, second) {
      @visited.has((second, left.relays_on))
    }
  }

  for combination in combinations.neighbors(plan, tested, left.combination) {
    start = Round { earlier: [copy left.combination], combination, relays_on: copy left.relays_on }
    if not @visited.has(setting_of(start)) { @add(Try.of(plan, start)) }
  }
}

// Where a round's switches and relays stand, however they got there.
type Setting = (Combination, List<PartId>)

fn setting_of(round: Round) -> Setting { (round.combination, round.relays_on) }

// Sets each combination in turn, from cold. Returns the try of the last, or of the first that
// doesn't settle.
pub fn follow(plan: Plan, sequence: [Combination]) -> Try {
  proved require sequence.size > 0
  claim result.is_lawful(plan) and sequence.has(result.last().combination)

  var at = 0, relays_on = List<PartId>()
  while at < sequence.size - 1 {
    passed = Try.of(plan, Round { combination: sequence[at], relays_on: copy relays_on })
    if passed.ending is not :settled { break }
    relays_on = passed.last().relays_on
    at += 1
  }

  Try.of(plan, Round { earlier: sequence[..at], combination: sequence[at], relays_on })
}
