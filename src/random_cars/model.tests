// A slow model of the checker, for small cars. It lists every path, and solves the whole circuit
// with a small resistance in each wire. It shares no code with the checker.
import ./cars { Car, Order, Piece, Setting, battery, ground, switch_count, terminal_count }

// Most `positions` here have one for each switch, and then one for each piece, as Setting says.
pub data Hop { piece: Int, to: Int }

pub fn all_positions(car: Car) -> List<List<Int>> {
  var all: List<List<Int>> = [[]]
  for count in car.position_counts {
    all = all.flat_map(start => List.filled_by(count, position => start + [position]))
  }

  all
}

pub fn tested_positions(car: Car) -> List<List<Int>> {
  all_positions(car).filter(positions => {
    positions.count(position => position != 0) <= 2 or car.named.has(positions)
  })
}

fn holds(setting: Setting, positions: [Int]) -> Bool {
  setting.positions.has(positions[setting.switch])
}

pub fn applies(order: Order, positions: [Int]) -> Bool {
  order.settings.all(setting => holds(setting, positions))
}

pub fn should_be_on(car: Car, load: Int, positions: [Int]) -> Bool {
  car.orders.any(order => order.loads.has(load) and applies(order, positions))
}

pub fn is_closed(piece: Piece, positions: [Int]) -> Bool {
  piece.kind != :contact or holds(piece.setting, positions)
}

// A rating, or what a load draws at the full voltage.
pub fn full_amps(car: Car, piece: Piece) -> F64 {
  if piece.is_in_watts { piece.amount / car.volts } else { piece.amount }
}

// Every path from `start` that repeats no terminal, and doesn't go on from ground.
pub fn all_paths(car: Car, positions: [Int], start: Int) -> List<List<Hop>> {
  var found: List<List<Hop>> = [[]], next = 0
  while next < found.size {
    path = copy found[next]
    next += 1
    at = path.last()?.to else start
    for id, piece in car.pieces {
      if at == ground or not piece.ends.has(at) or not is_closed(piece, positions) { continue }
      to = piece.ends.sum() - at
      if to != start and not path.any(hop => hop.to == to) {
        found.push(path + [Hop { piece: id, to }])
      }
    }
  }

  found
}

fn has_load(car: Car, path: [Hop]) -> Bool { path.any(hop => car.pieces[hop.piece].is_load()) }

// Wires, fuses and closed contacts join the terminal to ground, even if by way of the battery.
fn is_joined_to_ground(car: Car, positions: [Int], terminal: Int) -> Bool {
  all_paths(car, positions, terminal).any(path => {
    (path.last()?.to else terminal) == ground and not has_load(car, path)
  })
}

pub fn has_short(car: Car, positions: [Int]) -> Bool {
  is_joined_to_ground(car, positions, battery)
}

// Wires, fuses and closed contacts join the terminal to ground, and not by way of the battery.
fn is_ground_wiring(car: Car, positions: [Int], terminal: Int) -> Bool {
  terminal != battery and all_paths(car, positions, terminal).any(path => {
    (path.last()?.to else terminal) == ground
      and not has_load(car, path)
      and path.all(hop => hop.to != battery)
  })
}

// The pieces of each path that counts for the fuses. Once a path has passed a load and come to
// ground wiring, it only counts further as the start of one that gets to ground with no more loads.
pub fn counting_paths(car: Car, positions: [Int]) -> Set<List<Int>> {
  in_ground_wiring =
    List.filled_by(terminal_count, terminal => is_ground_wiring(car, positions, terminal))
  var found = Set<List<Int>>()
  for path in all_paths(car, positions, battery) {
    arrival = List
      .filled_by(path.size, at => at)
      .first_where(at => in_ground_wiring[path[at].to] and has_load(car, path[..at + 1]))
    if arrival is some(at)
        and at < path.size - 1
        and (path[path.size - 1].to != ground or has_load(car, path[at + 1..])) {
      continue
    }

    for size in 1..=path.size { _ = found.add(path[..size].map(hop => hop.piece)) }
  }

  found
}

fn conductance(car: Car, piece: Piece) -> F64 {
  if piece.is_load() { full_amps(car, piece) } else { 1e9 / piece.length }
}

// Each terminal's share of the voltage, by Kirchhoff's laws and Gaussian elimination.
fn shares_of(car: Car, positions: [Int]) -> List<F64> {
  paths = all_paths(car, positions, battery)

  // Each row is an equation. It has a column for each terminal, and then its right-hand side.
  right_side = terminal_count
  var rows = List.filled(terminal_count, List.filled(right_side + 1, 0.0))
  for terminal in 0..terminal_count {
    is_post = terminal == battery or terminal == ground
    if is_post or not paths.any(path => path.any(hop => hop.to == terminal)) {
      rows[terminal][terminal] = 1.0
      continue
    }

    for piece in car.pieces {
      if not piece.ends.has(terminal) or not is_closed(piece, positions) { continue }
      rows[terminal][terminal] += conductance(car, piece)
      rows[terminal][piece.ends.sum() - terminal] -= conductance(car, piece)
    }
  }

  rows[battery][right_side] = 1.0
  for pivot in 0..terminal_count {
    for row in pivot + 1..terminal_count {
      factor = rows[row][pivot] / rows[pivot][pivot]
      for column in 0..=right_side { rows[row][column] -= factor * rows[pivot][column] }
    }
  }

  var shares = List.filled(terminal_count, 0.0)
  for row in reverse 0..terminal_count {
    var rest = rows[row][right_side]
    for column in row + 1..terminal_count { rest -= rows[row][column] * shares[column] }
    shares[row] = rest / rows[row][row]
  }

  shares
}

// The amps in each piece.
pub fn solve(car: Car, positions: [Int]) -> List<F64> {
  shares = shares_of(car, positions)
  car.pieces.map(piece => {
    if not is_closed(piece, positions) { return 0.0 }
    (shares[piece.ends[0]] - shares[piece.ends[1]]).abs() * conductance(car, piece)
  })
}

// The lowest of the terminals that are joined to this one with no load between.
fn net_of(car: Car, positions: [Int], terminal: Int) -> Int {
  if is_joined_to_ground(car, positions, terminal) { return ground }
  joined = all_paths(car, positions, terminal).filter(path => not has_load(car, path))
  joined.map(path => path.last()?.to else terminal).min() else panic("the empty path is there")
}

// This takes the wires out of the car, since what they lose would look like a small current in a
// load that has none, or keep a relay that gets just half from pulling in.
fn lossless_shares(car: Car, positions: [Int]) -> List<F64> {
  nets = List.filled_by(terminal_count, terminal => net_of(car, positions, terminal))
  loads = car.pieces
    .filter(piece => piece.is_load())
    .map(piece => Piece { ..piece, ends: [nets[piece.ends[0]], nets[piece.ends[1]]] })
  shares = shares_of(Car { ..car, pieces: loads }, positions)
  nets.map(net => shares[net])
}

// A lamp needs more than half of the voltage, and any other load needs half.
pub fn is_working(car: Car, positions: [Int], load: Int) -> Bool {
  (piece, shares) = (car.pieces[load], lossless_shares(car, positions))
  share = (shares[piece.ends[0]] - shares[piece.ends[1]]).abs()
  is_half = (share - 0.5).abs() < 1e-10
  if is_half { piece.kind != :lamp } else { share > 0.5 }
}

// The path is closed, and the voltage falls across each of its loads.
pub fn carries_current(car: Car, positions: [Int], path: [Int]) -> Bool {
  shares = lossless_shares(car, positions)
  var from = battery
  for id in path {
    piece = car.pieces[id]
    to = piece.ends.sum() - from
    if not is_closed(piece, positions) { return false }
    if piece.is_load() and shares[from] - shares[to] < 1e-12 { return false }
    from = to
  }

  true
}

pub type Outcome = settles | shorts | chatters

// A try. `sequence` has only the switches' positions, and `cycle` the rounds that repeat.
pub data Run {
  sequence: List<List<Int>>,
  rounds: List<List<Int>>,
  cycle: List<List<Int>>,
  outcome: Outcome,
}

pub fn Run.end(self) -> List<Int> { @rounds[@rounds.size - 1] }

pub fn Run.keeps_moving(self, relay: Int) -> Bool {
  [0, 1].all(position => @cycle.any(round => round[switch_count + relay] == position))
}

pub fn next_round(car: Car, positions: [Int]) -> List<Int> {
  var next = copy positions
  if not car.has_relay() { return next }
  shares = lossless_shares(car, positions)
  for id, piece in car.pieces {
    if piece.kind != :relay { continue }
    share = (shares[piece.ends[0]] - shares[piece.ends[1]]).abs() + 1e-10
    if share >= 0.5 { next[switch_count + id] = 1 }
    if share < 0.1 { next[switch_count + id] = 0 }
  }

  next
}

fn run(car: Car, sequence: [List<Int>], relays: [Int]) -> Run {
  var rounds = List<List<Int>>(), now = sequence[sequence.size - 1] + relays
  while not rounds.has(now) {
    rounds.push(copy now)
    if has_short(car, now) { return Run { sequence, rounds, cycle: [], outcome: :shorts } }
    now = next_round(car, now)
  }

  cycle = copy rounds[(rounds.find(now) else panic("it came back"))..]
  Run { sequence, rounds, outcome: if cycle.size == 1 { :settles } else { :chatters }, cycle }
}

// Every try, even those that are sure to repeat another, so long as there's a relay to stay in.
pub fn all_runs(car: Car) -> List<Run> {
  tested = tested_positions(car)
  var runs = tested.map(positions => run(car, [positions], List.filled(car.pieces.size, 0)))
  if not car.has_relay() { return runs }
  for at, first in tested {
    for second in tested {
      if runs[at].outcome == :settles and [0, 1, 2].count(s => first[s] != second[s]) == 1 {
        runs.push(run(car, [copy first, second], runs[at].end()[switch_count..]))
      }
    }
  }

  runs
}
