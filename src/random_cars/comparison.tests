// Compares a survey of a car with what the slow model finds.
import ../paths { Step }
import ../plan { Combination, Round }
import ../survey { Survey }
import ./cars { Car, battery, switch_count }
import ./model
import ./model { Outcome, Run }

// Each round once, of those that `pick` takes from the runs.
fn distinct(runs: [Run], pick: fn(Run) -> List<List<Int>>) -> List<List<Int>> {
  Set.of(runs.flat_map(pick)).keys()
}

// The model's wires lose a little voltage, so it can't settle a value that's this near a limit.
const margin = 0.001

fn positions_of(combination: Combination) -> List<Int> {
  var positions = List.filled(switch_count, 0)
  for move in combination.moves { positions[move.switch] = move.position }
  positions
}

fn positions_in(car: Car, round: Round) -> List<Int> {
  positions_of(round.combination)
    + List.filled_by(car.pieces.size, id => if round.relays_on.any(on => on == id) { 1 } else { 0 })
}

fn pieces_on(path: [Step]) -> List<Int> { path.map(step => Int(step.part)) }

// Expects that the model has a try with the round's sequence, and that the round is in it.
fn run_with(car: Car, runs: [Run], round: Round) -> Run {
  sequence = (round.earlier + [round.combination]).map(each => positions_of(each))
  found = runs.first_where(each => each.sequence == sequence) else panic("{sequence} isn't tried")
  expect found.rounds.has(positions_in(car, round)) and round.relays_on.is_sorted()
  found
}

// Expects that whatever the model finds in a round that shorts or settles is in the survey.
fn expect_nothing_missed(car: Car, positions: [Int], survey: Survey) {
  if model.has_short(car, positions) {
    expect survey.faults.any(fault => {
      fault.problem is :short
        and fault.path.all(step => model.is_closed(car.pieces[step.part], positions))
    })

    return
  }

  for id, amps in model.solve(car, positions) {
    piece = car.pieces[id]
    share = amps / model.full_amps(car, piece)
    if piece.kind is :wire | :fuse and share > 1.0 + margin {
      expect survey.faults.any(fault => {
        fault.problem is :overload(found)
          and found.part == id
          and F64(found.amps.units) / 100.0 > amps - margin
      })
    }

    if not piece.is_load() { continue }
    if model.should_be_on(car, id, positions) {
      expect model.is_working(car, positions, id)
        or survey.failures.any(failure => failure.load == id)
    } else if share > 0.1 + margin {
      expect survey.faults.any(fault => {
        fault.problem is :stray_power(load, _)
          and load == id
          and model.carries_current(car, positions, pieces_on(fault.path))
      })
    }
  }
}

// Expects that the model sees each of the survey's findings, in the round that it gives.
fn expect_nothing_invented(car: Car, runs: [Run], survey: Survey, volts_rounding: F64) {
  share_margin = margin + volts_rounding / car.volts
  for fault in survey.faults {
    positions = positions_in(car, fault.round)
    tried = run_with(car, runs, fault.round)
    pieces = pieces_on(fault.path)
    expect model.all_paths(car, positions, battery)
      .any(path => path.map(hop => hop.piece) == pieces)
    if fault.problem is :overload(_) | :stray_power(_, _) {
      expect tried.outcome == :settles and positions == tried.end()
      expect model.carries_current(car, positions, pieces)
    }

    match fault.problem {
      :short => expect model.has_short(car, positions)
      :chatter(coil) => {
        expect tried.keeps_moving(coil) and tried.cycle.has(positions)
        expect runs.all(
          each => each.sequence.size >= tried.sequence.size or not each.keeps_moving(coil)
        )
        expect pieces.has(coil) and model.carries_current(car, positions, pieces)
        expect positions[switch_count + coil]
          < model.next_round(car, positions)[switch_count + coil]
      }
      :overload(found) => if not found.is_in_loop() {
        expect (model.solve(car, positions)[found.part] - F64(found.amps.units) / 100.0).abs()
          < 0.01 + margin
      }
      :stray_power(load, volts) => {
        share = model.solve(car, positions)[load] / model.full_amps(car, car.pieces[load])
        expect not model.should_be_on(car, load, positions)
        expect share > 0.1 - margin and (share - volts / car.volts).abs() < share_margin
      }
      :unprotected(wire, is_doubtful) => {
        expect pieces.last() == wire and pieces.all(id => {
          car.pieces[id].kind != :fuse or car.pieces[id].amount > car.pieces[wire].amount
        })

        expect model.counting_paths(car, positions).has(pieces)
        expect not is_doubtful
      }
    }
  }

  for failure in survey.failures {
    positions = positions_in(car, failure.round)
    tried = run_with(car, runs, failure.round)
    expect tried.outcome == :settles and positions == tried.end()
    expect model.should_be_on(car, failure.load, positions)
    share =
      model.solve(car, positions)[failure.load] / model.full_amps(car, car.pieces[failure.load])
    expect not model.is_working(car, positions, failure.load)
    expect (share - failure.volts / car.volts).abs() < share_margin
  }
}

fn expect_same_protection(car: Car, runs: [Run], survey: Survey) {
  var reached = Set<Int>(), exposed = Set<Int>()
  for positions in distinct(runs, each => copy each.rounds) {
    for path in model.counting_paths(car, positions) {
      wire = path[path.size - 1]
      if car.pieces[wire].kind != :wire { continue }
      _ = reached.add(wire)
      fuses = path.map(id => car.pieces[id]).filter(piece => piece.kind == :fuse)
      if fuses.all(fuse => fuse.amount > car.pieces[wire].amount) { _ = exposed.add(wire) }
    }
  }

  for id, piece in car.pieces {
    if piece.kind != :wire { continue }
    has_fault = survey.faults.any(fault => fault.problem is :unprotected(wire, _) and wire == id)
    is_left_out = survey.left_out_wires.any(wire => wire == id)
    expect if piece.is_factory { not has_fault } else { not is_left_out }
    is_reported = has_fault or is_left_out
    is_protected = survey.protected_wires.any(wire => wire == id)
    expect is_reported == exposed.has(id)
    expect is_protected == (reached.has(id) and not exposed.has(id))
  }
}

fn count_ending(runs: [Run], outcome: Outcome) -> Int {
  distinct(runs.filter(each => each.outcome == outcome), each => each.sequence.last_items(1)).size
}

// `volts_rounding` is for a survey that's been read back from a report.
pub fn expect_same_findings(car: Car, survey: Survey, volts_rounding: F64 = 0.0) {
  runs = model.all_runs(car)
  expect survey.shorted_count == count_ending(runs, :shorts)
  expect survey.chatter_count == count_ending(runs, :chatters)
  expect survey.faults.any(fault => fault.problem is :short) == (survey.shorted_count > 0)
  for id in 0..car.pieces.size {
    expect survey.faults.count(fault => fault.problem is :chatter(coil) and coil == id)
      == if runs.any(each => each.keeps_moving(id)) { 1 } else { 0 }
  }

  for positions in distinct(runs.filter(each => each.outcome != :chatters), each => [each.end()]) {
    expect_nothing_missed(car, positions, survey)
  }

  expect_nothing_invented(car, runs, survey, volts_rounding)
  expect_same_protection(car, runs, survey)

  untried = car.orders.count(order => {
    names_relay = order.settings.any(setting => setting.switch >= switch_count)
    not runs.any(
      each => model.applies(order, each.end()) and (each.outcome == :settles or not names_relay)
    )
  })

  expect survey.untested_duties.size == untried
}

pub fn expect_same_combinations(car: Car, survey: Survey) {
  expect Set.of(survey.tested.keys().map(each => positions_of(each)))
    == Set.of(model.tested_positions(car))
}
