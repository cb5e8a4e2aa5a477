// Sets the switches, and follows the relays round by round until they settle or can't.
import ./circuit { Circuit }
import ./combinations
import ./faults { has_short, is_short }
import ./paths
import ./paths { Step }
import ./plan { Combination, PartId, Plan, Round, battery, ground }

// A relay pulls in at the first share of the battery's voltage, and drops out below the second.
const pull_in_share = 0.5
const hold_share = 0.1

pub type Ending =
  | settled              // No relay moves after the last round.
  | short                // The last round has one.
  | chatter(from: Size)  // The rounds from this one on repeat forever.

pub data Try { rounds: List<Round>, ending: Ending } where rounds.size > 0

pub fn Try.last(self) -> read Round { @rounds[@rounds.size - 1] }

// Tries each combination from cold, and then again after each neighbor that settled from cold.
pub fn to_run(plan: Plan, tested: Set<Combination>) -> List<Try> {
  cold = tested.map(combination => Try.of(plan, Round { combination }))
  if plan.relays.is_empty() { return cold }

  // A try that would start where an earlier one has been can only find the same, so it's left out.
  var visited = Set<Setting>(), warm = List<Try>()
  for attempt in cold { visited.extend(attempt.settings()) }
  for first in cold {
    if first.ending is not :settled { continue }
    left = first.last()
    for combination in combinations.neighbors(plan, tested, left.combination) {
      start = Round {
        earlier: [copy left.combination],
        combination,
        relays_on: copy left.relays_on,
      }

      if visited.has(setting_of(start)) { continue }
      attempt = Try.of(plan, start)
      visited.extend(attempt.settings())
      warm.push(attempt)
    }
  }

  cold + warm
}

// Where a round's switches and relays stand, however they got there.
type Setting = (Combination, List<PartId>)

fn setting_of(round: Round) -> Setting { (round.combination, round.relays_on) }

fn Try.settings(self) -> List<Setting> { @rounds.map(round => setting_of(round)) }

// Takes the steps from cold, and returns the try of the last, or of the first that doesn't settle.
pub fn follow(plan: Plan, steps: [Combination]) -> Try {
  require steps.size > 0

  var at = 0, relays_on = List<PartId>()
  while at < steps.size - 1 {
    passed = Try.of(plan, Round { combination: steps[at], relays_on: copy relays_on })
    if passed.ending is not :settled { break }
    relays_on = passed.last().relays_on
    at += 1
  }

  Try.of(plan, Round { earlier: steps[..at], combination: steps[at], relays_on })
}

pub fn Try.of(plan: Plan, first: Round) -> Try {
  var rounds: List<Round> = [first], seen = Map<List<PartId>, Size>()
  loop {
    round = rounds[rounds.size - 1]
    closed = paths.closed_steps(plan, round)
    if is_shorted(plan, round, closed) { return Try { rounds, ending: :short } }

    next = Round { ..round, relays_on: relays_after(plan, round, closed) }
    if not plan.relays.any((_, coil) => next.relays_on.has(coil) != round.relays_on.has(coil)) {
      return Try { rounds, ending: :settled }
    }

    if seen.get(next.relays_on) is some(from) { return Try { rounds, ending: :chatter(from) } }
    seen[round.relays_on] = rounds.size - 1
    rounds.push(next)
  }
}

// The relays that are on once they've all moved, after a round that has no short.
fn relays_after(plan: Plan, round: Round, closed: [Step]) -> List<PartId> {
  if plan.relays.is_empty() { return [] }
  powered = Circuit.of(plan, closed).powered
  plan.relays.values().filter(coil => {
    needed = if round.relays_on.has(coil) { hold_share } else { pull_in_share }
    powered.any(load => load.step.part == coil and load.gets(needed))
  })
}

fn is_shorted(plan: Plan, round: Round, closed: [Step]) -> Bool {
  proved require every step: Step { closed.has(step) == paths.is_closed_step(plan, round, step) }

  claim result == has_short(plan, round)

  conductors = closed.filter(step => not plan.parts[step.part].is_load())
  is_live = paths.reached(plan, conductors, battery)
  prove every path: List<Step> {
    if is_short(plan, round, path) {
      paths.is_path(path, conductors, battery) and is_live.get(ground) == true
    }
  } by {
    paths.stays_marked(is_live, conductors, path, path.size)
  }

  is_live[ground]
}
