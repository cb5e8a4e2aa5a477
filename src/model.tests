// Compares the checker with a slow model on small random cars. The model lists every path, and
// solves the whole circuit with a small resistance in each wire. It shares no code with the
// checker.
import random
import ./combinations
import ./parse
import ./plan { Combination }
import ./survey { Survey }

const terminal_names: List<Text> = ["battery", "ground", "a", "b", "c", "d", "e"]
const switch_count = 3
const position_count = 3

type Kind = wire | fuse | contact | lamp

// `amps` is a rating or a lamp's draw. A contact is closed, and a lamp should be on, when `switch`
// is in `position`. `length` is what the plan doesn't say.
type Piece { kind: Kind, ends: [Int; 2], amps: Int, switch: Int, position: Int, length: F64 }

type Hop { piece: Int, to: Int }

fn random_car(seed: u64) -> List<Piece> {
  var rng = random.new(seed), car = List<Piece>()
  kinds: List<Kind> = [:wire, :wire, :fuse, :contact, :contact, :lamp, :lamp]
  for index in 0..4 + rng.below(9) {
    from = if index < 2 { index } else { rng.below(7) }  // Both posts have to be connected.
    car.push(Piece {
      kind: kinds[rng.below(kinds.size)],
      ends: [from, (from + 1 + rng.below(6)) % 7],
      amps: [1, 3, 8, 20][rng.below(4)],
      switch: rng.below(switch_count),
      position: rng.below(position_count),
      length: 1.0 + 20.0 * rng.float(),
    })
  }

  car
}

// The pieces come out as the plan's parts, in the same order.
fn written(car: [Piece]) -> Text {
  var text = "battery 12V\ncombination all s0=1 s1=2 s2=1\n"
  for switch in 0..switch_count { text.add("switch s{switch} 0 1 2\n") }
  for id, piece in car {
    ends = "{terminal_names[piece.ends[0]]} {terminal_names[piece.ends[1]]}"
    condition = "s{piece.switch}={piece.position}"
    text.add(match piece.kind {
      :contact => "contact {condition} {ends}\n"
      :wire | :fuse => "{piece.kind.name} p{id} {piece.amps}A {ends}\n"
      :lamp => "lamp p{id} {piece.amps}A {ends}\noperate p{id} when {condition}\n"
    })
  }

  text
}

fn tested_positions() -> List<List<Int>> {
  all: List<List<Int>> = List.filled_by(27, n => [n / 9, n / 3 % 3, n % 3])
  all.filter(positions => positions.has(0) or positions == [1, 2, 1])
}

fn is_selected(piece: Piece, positions: [Int]) -> Bool { positions[piece.switch] == piece.position }

fn is_closed(piece: Piece, positions: [Int]) -> Bool {
  piece.kind != :contact or is_selected(piece, positions)
}

// Every path from `start` that repeats no terminal, and doesn't go on from ground.
fn all_paths(car: [Piece], positions: [Int], start: Int) -> List<List<Hop>> {
  var found: List<List<Hop>> = [[]], next = 0
  while next < found.size {
    path = copy found[next]
    next += 1
    at = path.last()?.to else start
    for id, piece in car {
      if at == 1 or not piece.ends.has(at) or not is_closed(piece, positions) { continue }
      to = piece.ends.sum() - at
      if to != start and not path.any(hop => hop.to == to) {
        found.push(path + [Hop { piece: id, to }])
      }
    }
  }

  found
}

fn has_lamp(car: [Piece], path: [Hop]) -> Bool { path.any(hop => car[hop.piece].kind == :lamp) }

fn is_grounded(car: [Piece], positions: [Int], terminal: Int) -> Bool {
  all_paths(car, positions, terminal).any(path => {
    (path.last()?.to else terminal) == 1 and not has_lamp(car, path)
  })
}

// A path that has come to grounded wiring only counts if it stays there and gets to ground.
fn current_paths(car: [Piece], positions: [Int]) -> List<List<Hop>> {
  grounded = List.filled_by(7, terminal => is_grounded(car, positions, terminal))
  all_paths(car, positions, 0).filter(path => {
    arrival = path.find_where(hop => grounded[hop.to]) else return not path.is_empty()
    arrival == path.size - 1
      or (path[path.size - 1].to == 1 and not has_lamp(car, path[arrival + 1..]))
  })
}

fn conductance(piece: Piece) -> F64 {
  if piece.kind == :lamp { F64(piece.amps) } else { 1e9 / piece.length }
}

// The amps in each piece, by Kirchhoff's laws and Gaussian elimination.
fn solve(car: [Piece], positions: [Int]) -> List<F64> {
  paths = all_paths(car, positions, 0)
  var rows = List.filled(7, List.filled(8, 0.0))
  for terminal in 0..7 {
    if terminal < 2 or not paths.any(path => path.any(hop => hop.to == terminal)) {
      rows[terminal][terminal] = 1.0
      continue
    }

    for piece in car {
      if not piece.ends.has(terminal) or not is_closed(piece, positions) { continue }
      rows[terminal][terminal] += conductance(piece)
      rows[terminal][piece.ends.sum() - terminal] -= conductance(piece)
    }
  }

  rows[0][7] = 1.0
  for pivot in 0..7 {
    for row in pivot + 1..7 {
      factor = rows[row][pivot] / rows[pivot][pivot]
      for column in 0..8 { rows[row][column] -= factor * rows[pivot][column] }
    }
  }

  var shares = List.filled(7, 0.0)
  for row in reverse 0..7 {
    var rest = rows[row][7]
    for column in row + 1..7 { rest -= rows[row][column] * shares[column] }
    shares[row] = rest / rows[row][row]
  }

  car.map(piece => {
    if not is_closed(piece, positions) { return 0.0 }
    (shares[piece.ends[0]] - shares[piece.ends[1]]).abs() * conductance(piece)
  })
}

// The model's wires lose a little voltage, so it can't settle a value that's this near a limit.
const margin = 0.001

fn positions_of(combination: Combination) -> List<Int> {
  var positions = List.filled(switch_count, 0)
  for move in combination.moves { positions[move.switch] = move.position }
  positions
}

// Expects that whatever the model finds in one combination is in the survey.
fn expect_nothing_missed(car: [Piece], positions: [Int], survey: Survey) {
  if is_grounded(car, positions, 0) { return }
  for id, amps in solve(car, positions) {
    piece = car[id]
    share = amps / F64(piece.amps)
    if piece.kind is :wire | :fuse and share > 1.0 + margin {
      expect survey.faults.any(fault => {
        fault.problem is :overload(found)
          and found.part == id
          and F64(found.amps.units) / 100.0 > amps - margin
      })
    }

    if piece.kind != :lamp { continue }
    if is_selected(piece, positions) {
      if share < 0.5 - margin { expect survey.failures.any(failure => failure.load == id) }
    } else if share > 0.1 + margin {
      expect survey.faults.any(fault => fault.problem is :stray_power(load, _) and load == id)
    }
  }
}

// Expects that the model sees each of the survey's findings, in the combination that it gives.
fn expect_nothing_invented(car: [Piece], survey: Survey) {
  for fault in survey.faults {
    positions = positions_of(fault.combination)
    pieces = fault.path.map(step => step.part)
    expect all_paths(car, positions, 0)
      .any(path => path.map(hop => hop.piece) == pieces[..].map(id => Int(id)))
    match fault.problem {
      :short => expect is_grounded(car, positions, 0)
      :overload(found) => if not found.is_in_loop {
        expect (solve(car, positions)[found.part] - F64(found.amps.units) / 100.0).abs()
          < 0.01 + margin
      }
      :stray_power(load, volts) => {
        share = solve(car, positions)[load] / F64(car[load].amps)
        expect not is_selected(car[load], positions)
        expect share > 0.1 - margin and (share - volts / 12.0).abs() < margin
      }
      :unprotected(_) => {}  // `expect_same_protection` covers these.
    }
  }

  for failure in survey.failures {
    positions = positions_of(failure.combination)
    expect is_selected(car[failure.load], positions)
    expect solve(car, positions)[failure.load] / F64(car[failure.load].amps) < 0.5
  }
}

fn expect_same_protection(car: [Piece], survey: Survey) {
  var reached = Set<Int>(), exposed = Set<Int>(), is_exact = true
  for positions in tested_positions() {
    // The checker errs toward too many faults around a short, or a fuse in the ground wiring.
    is_shorted = is_grounded(car, positions, 0)
    if is_shorted
        or car.any(piece => piece.kind == :fuse and is_grounded(car, positions, piece.ends[0])) {
      is_exact = false
    }

    paths = if is_shorted {
      all_paths(car, positions, 0).filter(path => not has_lamp(car, path))
    } else {
      current_paths(car, positions)
    }

    for path in paths {
      for at, hop in path {
        if car[hop.piece].kind != :wire { continue }
        _ = reached.add(hop.piece)
        fuses = path[..at].map(earlier => car[earlier.piece]).filter(piece => piece.kind == :fuse)
        if fuses.all(fuse => fuse.amps > car[hop.piece].amps) { _ = exposed.add(hop.piece) }
      }
    }
  }

  for id, piece in car {
    if piece.kind != :wire { continue }
    is_reported = survey.faults.any(fault => fault.problem is :unprotected(wire) and wire == id)
    is_protected = survey.protected_wires.any(wire => wire == id)
    if exposed.has(id) { expect is_reported and not is_protected }
    if is_exact {
      expect is_reported == exposed.has(id)
      expect is_protected == (reached.has(id) and not exposed.has(id))
    }
  }
}

fn compare(seed: u64) {
  car = random_car(seed)
  plan = parse.read_plan(written(car))
  survey = Survey.of(plan, combinations.to_test(plan))
  expect Set.of(survey.tested.keys().map(each => positions_of(each))) == Set.of(tested_positions())
  expect survey.shorted_count
    == tested_positions().count(positions => is_grounded(car, positions, 0))
  expect survey.faults.any(fault => fault.problem is :short) == (survey.shorted_count > 0)
  for positions in tested_positions() { expect_nothing_missed(car, positions, survey) }
  expect_nothing_invented(car, survey)
  expect_same_protection(car, survey)
}

fn compare_ten(seed: u64) {
  for offset in 0..10 { compare(seed *% 10 +% u64(offset)) }
}

test "random cars agree with the model" (seed: u64) { compare_ten(seed) }

test "a car with several wires between its lamps agrees with the model" {
  compare_ten(7329222553968019435)
}
