// Compares the checker with a slow model on small random cars. The model lists every path, and
// solves the whole circuit with a small resistance in each wire. It shares no code with the
// checker.
import ./cars { Car, Order, Piece, Setting, bridged_car, plain_car, switch_count, varied_car }
import ./helpers { survey_of }
import ./parse
import ./paths { Step }
import ./plan { Combination }
import ./survey { Survey }

type Hop { piece: Int, to: Int }

pub fn all_positions(car: Car) -> List<List<Int>> {
  var all: List<List<Int>> = [[]]
  for count in car.position_counts {
    all = all.flat_map(start => List.filled_by(count, position => start + [position]))
  }

  all
}

pub fn tested_positions(car: Car) -> List<List<Int>> {
  all_positions(car).filter(positions => {
    positions.count(position => position != 0) <= 2 or car.named.has(positions)
  })
}

fn holds(setting: Setting, positions: [Int]) -> Bool {
  setting.positions.has(positions[setting.switch])
}

fn applies(order: Order, positions: [Int]) -> Bool {
  order.settings.all(setting => holds(setting, positions))
}

fn should_be_on(car: Car, load: Int, positions: [Int]) -> Bool {
  car.orders.any(order => order.loads.has(load) and applies(order, positions))
}

fn is_closed(piece: Piece, positions: [Int]) -> Bool {
  piece.kind != :contact or holds(piece.setting, positions)
}

// A rating, or what a load draws at the full voltage.
fn full_amps(car: Car, piece: Piece) -> F64 {
  if piece.is_in_watts { piece.amount / car.volts } else { piece.amount }
}

// Every path from `start` that repeats no terminal, and doesn't go on from ground.
fn all_paths(car: Car, positions: [Int], start: Int) -> List<List<Hop>> {
  var found: List<List<Hop>> = [[]], next = 0
  while next < found.size {
    path = copy found[next]
    next += 1
    at = path.last()?.to else start
    for id, piece in car.pieces {
      if at == 1 or not piece.ends.has(at) or not is_closed(piece, positions) { continue }
      to = piece.ends.sum() - at
      if to != start and not path.any(hop => hop.to == to) {
        found.push(path + [Hop { piece: id, to }])
      }
    }
  }

  found
}

fn has_load(car: Car, path: [Hop]) -> Bool { path.any(hop => car.pieces[hop.piece].is_load()) }

fn is_grounded(car: Car, positions: [Int], terminal: Int) -> Bool {
  all_paths(car, positions, terminal).any(path => {
    (path.last()?.to else terminal) == 1 and not has_load(car, path)
  })
}

// A path that has come to grounded wiring only counts if it stays there and gets to ground.
fn current_paths(car: Car, positions: [Int]) -> List<List<Hop>> {
  grounded = List.filled_by(7, terminal => is_grounded(car, positions, terminal))
  all_paths(car, positions, 0).filter(path => {
    arrival = path.find_where(hop => grounded[hop.to]) else return not path.is_empty()
    arrival == path.size - 1
      or (path[path.size - 1].to == 1 and not has_load(car, path[arrival + 1..]))
  })
}

fn conductance(car: Car, piece: Piece) -> F64 {
  if piece.is_load() { full_amps(car, piece) } else { 1e9 / piece.length }
}

// Each terminal's share of the voltage, by Kirchhoff's laws and Gaussian elimination.
fn shares_of(car: Car, positions: [Int]) -> List<F64> {
  paths = all_paths(car, positions, 0)
  var rows = List.filled(7, List.filled(8, 0.0))
  for terminal in 0..7 {
    if terminal < 2 or not paths.any(path => path.any(hop => hop.to == terminal)) {
      rows[terminal][terminal] = 1.0
      continue
    }

    for piece in car.pieces {
      if not piece.ends.has(terminal) or not is_closed(piece, positions) { continue }
      rows[terminal][terminal] += conductance(car, piece)
      rows[terminal][piece.ends.sum() - terminal] -= conductance(car, piece)
    }
  }

  rows[0][7] = 1.0
  for pivot in 0..7 {
    for row in pivot + 1..7 {
      factor = rows[row][pivot] / rows[pivot][pivot]
      for column in 0..8 { rows[row][column] -= factor * rows[pivot][column] }
    }
  }

  var shares = List.filled(7, 0.0)
  for row in reverse 0..7 {
    var rest = rows[row][7]
    for column in row + 1..7 { rest -= rows[row][column] * shares[column] }
    shares[row] = rest / rows[row][row]
  }

  shares
}

// The amps in each piece.
fn solve(car: Car, positions: [Int]) -> List<F64> {
  shares = shares_of(car, positions)
  car.pieces.map(piece => {
    if not is_closed(piece, positions) { return 0.0 }
    (shares[piece.ends[0]] - shares[piece.ends[1]]).abs() * conductance(car, piece)
  })
}

// The lowest of the terminals that are joined to this one with no load between.
fn net_of(car: Car, positions: [Int], terminal: Int) -> Int {
  if is_grounded(car, positions, terminal) { return 1 }
  joined = all_paths(car, positions, terminal).filter(path => not has_load(car, path))
  joined.map(path => path.last()?.to else terminal).min() else panic("the empty path is there")
}

// The path is closed, and the voltage falls across each of its loads. This takes the wires out of
// the car, since what they lose would look like a small current in a load that has none.
fn carries_current(car: Car, positions: [Int], path: [Step]) -> Bool {
  nets = List.filled_by(7, terminal => net_of(car, positions, terminal))
  loads = car.pieces
    .filter(piece => piece.is_load())
    .map(piece => Piece { ..piece, ends: [nets[piece.ends[0]], nets[piece.ends[1]]] })
  shares = shares_of(Car { ..car, pieces: loads }, positions)
  var from = 0
  for step in path {
    piece = car.pieces[step.part]
    to = piece.ends.sum() - from
    if not is_closed(piece, positions) { return false }
    if piece.is_load() and shares[nets[from]] - shares[nets[to]] < 1e-12 { return false }
    from = to
  }

  true
}

// The model's wires lose a little voltage, so it can't settle a value that's this near a limit.
const margin = 0.001

fn positions_of(combination: Combination) -> List<Int> {
  var positions = List.filled(switch_count, 0)
  for move in combination.moves { positions[move.switch] = move.position }
  positions
}

// Expects that whatever the model finds in one combination is in the survey.
fn expect_nothing_missed(car: Car, positions: [Int], survey: Survey) {
  if is_grounded(car, positions, 0) {
    expect survey.faults.any(fault => {
      fault.problem is :short
        and fault.path.all(step => is_closed(car.pieces[step.part], positions))
    })

    return
  }

  for id, amps in solve(car, positions) {
    piece = car.pieces[id]
    share = amps / full_amps(car, piece)
    if piece.kind is :wire | :fuse and share > 1.0 + margin {
      expect survey.faults.any(fault => {
        fault.problem is :overload(found)
          and found.part == id
          and F64(found.amps.units) / 100.0 > amps - margin
      })
    }

    if not piece.is_load() { continue }
    if should_be_on(car, id, positions) {
      if share < 0.5 - margin { expect survey.failures.any(failure => failure.load == id) }
    } else if share > 0.1 + margin {
      expect survey.faults.any(fault => {
        fault.problem is :stray_power(load, _)
          and load == id
          and carries_current(car, positions, fault.path)
      })
    }
  }
}

// Expects that the model sees each of the survey's findings, in the combination that it gives.
fn expect_nothing_invented(car: Car, survey: Survey, volts_rounding: F64) {
  share_margin = margin + volts_rounding / car.volts
  for fault in survey.faults {
    positions = positions_of(fault.round.combination)
    expect tested_positions(car).has(positions)
    pieces = fault.path.map(step => step.part)
    expect all_paths(car, positions, 0)
      .any(path => path.map(hop => hop.piece) == pieces[..].map(id => Int(id)))
    if fault.problem is :overload(_) | :stray_power(_, _) {
      expect carries_current(car, positions, fault.path)
    }

    match fault.problem {
      :short => expect is_grounded(car, positions, 0)
      :chatter(_) => panic("these cars have no relays")
      :overload(found) => if not found.is_in_loop() {
        expect (solve(car, positions)[found.part] - F64(found.amps.units) / 100.0).abs()
          < 0.01 + margin
      }
      :stray_power(load, volts) => {
        share = solve(car, positions)[load] / full_amps(car, car.pieces[load])
        expect not should_be_on(car, load, positions)
        expect share > 0.1 - margin and (share - volts / car.volts).abs() < share_margin
      }
      :unprotected(wire) => expect pieces.last() == wire and pieces.all(id => {
        car.pieces[id].kind != :fuse or car.pieces[id].amount > car.pieces[wire].amount
      })
    }
  }

  for failure in survey.failures {
    positions = positions_of(failure.round.combination)
    expect should_be_on(car, failure.load, positions)
    share = solve(car, positions)[failure.load] / full_amps(car, car.pieces[failure.load])
    expect share < 0.5 and (share - failure.volts / car.volts).abs() < share_margin
  }
}

fn expect_same_protection(car: Car, survey: Survey) {
  var reached = Set<Int>(), exposed = Set<Int>(), is_exact = true
  for positions in tested_positions(car) {
    // The checker errs toward too many faults around a short, or a fuse in the ground wiring.
    is_shorted = is_grounded(car, positions, 0)
    if is_shorted
        or car.pieces.any(
          piece => piece.kind == :fuse and is_grounded(car, positions, piece.ends[0])
        ) {
      is_exact = false
    }

    paths = if is_shorted {
      all_paths(car, positions, 0).filter(path => not has_load(car, path))
    } else {
      current_paths(car, positions)
    }

    for path in paths {
      for at, hop in path {
        if car.pieces[hop.piece].kind != :wire { continue }
        _ = reached.add(hop.piece)
        fuses =
          path[..at].map(earlier => car.pieces[earlier.piece]).filter(piece => piece.kind == :fuse)
        if fuses.all(fuse => fuse.amount > car.pieces[hop.piece].amount) {
          _ = exposed.add(hop.piece)
        }
      }
    }
  }

  for id, piece in car.pieces {
    if piece.kind != :wire { continue }
    is_reported = survey.faults.any(fault => fault.problem is :unprotected(wire) and wire == id)
    is_protected = survey.protected_wires.any(wire => wire == id)
    if exposed.has(id) { expect is_reported and not is_protected }
    if is_exact {
      expect is_reported == exposed.has(id)
      expect is_protected == (reached.has(id) and not exposed.has(id))
    }
  }
}

// `volts_rounding` is for a survey that's been read back from a report.
pub fn expect_same_findings(car: Car, survey: Survey, volts_rounding: F64 = 0.0) {
  tested = tested_positions(car)
  expect survey.shorted_count == tested.count(positions => is_grounded(car, positions, 0))
  expect survey.faults.any(fault => fault.problem is :short) == (survey.shorted_count > 0)
  for positions in tested { expect_nothing_missed(car, positions, survey) }
  expect_nothing_invented(car, survey, volts_rounding)
  expect_same_protection(car, survey)

  untried = car.orders.count(order => not tested.any(positions => applies(order, positions)))
  expect survey.untested_duties.size == untried
}

fn compare(car: Car) {
  plan = parse.read_plan(car.written())
  survey = survey_of(plan)
  expect Set.of(survey.tested.keys().map(each => positions_of(each)))
    == Set.of(tested_positions(car))
  expect_same_findings(car, survey)
}

pub fn ten_seeds(seed: u64) -> List<u64> { List.filled_by(10, offset => seed *% 10 +% u64(offset)) }

test "plain cars agree with the model" (seed: u64) {
  for each in ten_seeds(seed) { compare(plain_car(each)) }
}

test "varied cars agree with the model" (seed: u64) {
  for each in ten_seeds(seed) { compare(varied_car(each)) }
}

test "cars with two matching sides agree with the model" (seed: u64) {
  for each in ten_seeds(seed) { compare(bridged_car(each)) }
}

test "a car with several wires between its lamps agrees with the model" {
  for each in ten_seeds(7329222553968019435) { compare(plain_car(each)) }
}
