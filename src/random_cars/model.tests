// Compares the checker with a slow model on small random cars. The model lists every path, and
// solves the whole circuit with a small resistance in each wire. It shares no code with the
// checker.
import ./cars
import ./cars { Car, Order, Piece, Setting, bridged_car, plain_car, relay_car, switch_count }
import ./cars { ten_seeds, varied_car }
import ../helpers { survey_of }
import ../parse
import ../paths { Step }
import ../plan { Combination, Round }
import ../survey { Survey }

// Most `positions` here have one for each switch, and then one for each piece, as Setting says.
type Hop { piece: Int, to: Int }

pub fn all_positions(car: Car) -> List<List<Int>> {
  var all: List<List<Int>> = [[]]
  for count in car.position_counts {
    all = all.flat_map(start => List.filled_by(count, position => start + [position]))
  }

  all
}

pub fn tested_positions(car: Car) -> List<List<Int>> {
  all_positions(car).filter(positions => {
    positions.count(position => position != 0) <= 2 or car.named.has(positions)
  })
}

fn holds(setting: Setting, positions: [Int]) -> Bool {
  setting.positions.has(positions[setting.switch])
}

fn applies(order: Order, positions: [Int]) -> Bool {
  order.settings.all(setting => holds(setting, positions))
}

fn should_be_on(car: Car, load: Int, positions: [Int]) -> Bool {
  car.orders.any(order => order.loads.has(load) and applies(order, positions))
}

fn is_closed(piece: Piece, positions: [Int]) -> Bool {
  piece.kind != :contact or holds(piece.setting, positions)
}

// A rating, or what a load draws at the full voltage.
fn full_amps(car: Car, piece: Piece) -> F64 {
  if piece.is_in_watts { piece.amount / car.volts } else { piece.amount }
}

// Every path from `start` that repeats no terminal, and doesn't go on from ground.
fn all_paths(car: Car, positions: [Int], start: Int) -> List<List<Hop>> {
  var found: List<List<Hop>> = [[]], next = 0
  while next < found.size {
    path = copy found[next]
    next += 1
    at = path.last()?.to else start
    for id, piece in car.pieces {
      if at == 1 or not piece.ends.has(at) or not is_closed(piece, positions) { continue }
      to = piece.ends.sum() - at
      if to != start and not path.any(hop => hop.to == to) {
        found.push(path + [Hop { piece: id, to }])
      }
    }
  }

  found
}

fn has_load(car: Car, path: [Hop]) -> Bool { path.any(hop => car.pieces[hop.piece].is_load()) }

fn is_grounded(car: Car, positions: [Int], terminal: Int) -> Bool {
  all_paths(car, positions, terminal).any(path => {
    (path.last()?.to else terminal) == 1 and not has_load(car, path)
  })
}

// Wires, fuses and closed contacts join the terminal to ground, and not by way of the battery.
fn is_ground_wiring(car: Car, positions: [Int], terminal: Int) -> Bool {
  terminal != 0 and all_paths(car, positions, terminal).any(path => {
    (path.last()?.to else terminal) == 1
      and not has_load(car, path)
      and path.all(hop => hop.to != 0)
  })
}

// The pieces of each path that counts for the fuses. Once a path has passed a load and come to
// ground wiring, it only counts further as the start of one that gets to ground with no more loads.
fn counting_paths(car: Car, positions: [Int]) -> Set<List<Int>> {
  grounded = List.filled_by(7, terminal => is_ground_wiring(car, positions, terminal))
  var found = Set<List<Int>>()
  for path in all_paths(car, positions, 0) {
    arrival = List
      .filled_by(path.size, at => at)
      .first_where(at => grounded[path[at].to] and has_load(car, path[..at + 1]))
    if arrival is some(at)
        and at < path.size - 1
        and (path[path.size - 1].to != 1 or has_load(car, path[at + 1..])) {
      continue
    }

    for size in 1..=path.size { _ = found.add(path[..size].map(hop => hop.piece)) }
  }

  found
}

fn conductance(car: Car, piece: Piece) -> F64 {
  if piece.is_load() { full_amps(car, piece) } else { 1e9 / piece.length }
}

// Each terminal's share of the voltage, by Kirchhoff's laws and Gaussian elimination.
fn shares_of(car: Car, positions: [Int]) -> List<F64> {
  paths = all_paths(car, positions, 0)
  var rows = List.filled(7, List.filled(8, 0.0))
  for terminal in 0..7 {
    if terminal < 2 or not paths.any(path => path.any(hop => hop.to == terminal)) {
      rows[terminal][terminal] = 1.0
      continue
    }

    for piece in car.pieces {
      if not piece.ends.has(terminal) or not is_closed(piece, positions) { continue }
      rows[terminal][terminal] += conductance(car, piece)
      rows[terminal][piece.ends.sum() - terminal] -= conductance(car, piece)
    }
  }

  rows[0][7] = 1.0
  for pivot in 0..7 {
    for row in pivot + 1..7 {
      factor = rows[row][pivot] / rows[pivot][pivot]
      for column in 0..8 { rows[row][column] -= factor * rows[pivot][column] }
    }
  }

  var shares = List.filled(7, 0.0)
  for row in reverse 0..7 {
    var rest = rows[row][7]
    for column in row + 1..7 { rest -= rows[row][column] * shares[column] }
    shares[row] = rest / rows[row][row]
  }

  shares
}

// The amps in each piece.
fn solve(car: Car, positions: [Int]) -> List<F64> {
  shares = shares_of(car, positions)
  car.pieces.map(piece => {
    if not is_closed(piece, positions) { return 0.0 }
    (shares[piece.ends[0]] - shares[piece.ends[1]]).abs() * conductance(car, piece)
  })
}

// The lowest of the terminals that are joined to this one with no load between.
fn net_of(car: Car, positions: [Int], terminal: Int) -> Int {
  if is_grounded(car, positions, terminal) { return 1 }
  joined = all_paths(car, positions, terminal).filter(path => not has_load(car, path))
  joined.map(path => path.last()?.to else terminal).min() else panic("the empty path is there")
}

// This takes the wires out of the car, since what they lose would look like a small current in a
// load that has none, or keep a relay that gets just half from pulling in.
fn lossless_shares(car: Car, positions: [Int]) -> List<F64> {
  nets = List.filled_by(7, terminal => net_of(car, positions, terminal))
  loads = car.pieces
    .filter(piece => piece.is_load())
    .map(piece => Piece { ..piece, ends: [nets[piece.ends[0]], nets[piece.ends[1]]] })
  shares = shares_of(Car { ..car, pieces: loads }, positions)
  nets.map(net => shares[net])
}

// A lamp needs more than half of the voltage, and any other load needs half.
fn is_working(car: Car, positions: [Int], load: Int) -> Bool {
  (piece, shares) = (car.pieces[load], lossless_shares(car, positions))
  share = (shares[piece.ends[0]] - shares[piece.ends[1]]).abs()
  is_half = (share - 0.5).abs() < 1e-10
  if is_half { piece.kind != :lamp } else { share > 0.5 }
}

// The path is closed, and the voltage falls across each of its loads.
fn carries_current(car: Car, positions: [Int], path: [Step]) -> Bool {
  shares = lossless_shares(car, positions)
  var from = 0
  for step in path {
    piece = car.pieces[step.part]
    to = piece.ends.sum() - from
    if not is_closed(piece, positions) { return false }
    if piece.is_load() and shares[from] - shares[to] < 1e-12 { return false }
    from = to
  }

  true
}

type Outcome = settles | shorts | chatters

// A try. `steps` has only the switches' positions, and `cycle` the rounds that repeat.
type Run {
  steps: List<List<Int>>,
  rounds: List<List<Int>>,
  cycle: List<List<Int>>,
  outcome: Outcome,
}

fn Run.end(self) -> List<Int> { @rounds[@rounds.size - 1] }

fn Run.keeps_moving(self, relay: Int) -> Bool {
  [0, 1].all(position => @cycle.any(round => round[switch_count + relay] == position))
}

fn next_round(car: Car, positions: [Int]) -> List<Int> {
  var next = copy positions
  if not car.has_relay() { return next }
  shares = lossless_shares(car, positions)
  for id, piece in car.pieces {
    if piece.kind != :relay { continue }
    share = (shares[piece.ends[0]] - shares[piece.ends[1]]).abs() + 1e-10
    if share >= 0.5 { next[switch_count + id] = 1 }
    if share < 0.1 { next[switch_count + id] = 0 }
  }

  next
}

fn run(car: Car, steps: [List<Int>], relays: [Int]) -> Run {
  var rounds = List<List<Int>>(), now = steps[steps.size - 1] + relays
  while not rounds.has(now) {
    rounds.push(copy now)
    if is_grounded(car, now, 0) { return Run { steps, rounds, cycle: [], outcome: :shorts } }
    now = next_round(car, now)
  }

  cycle = copy rounds[(rounds.find(now) else panic("it came back"))..]
  Run { steps, rounds, outcome: if cycle.size == 1 { :settles } else { :chatters }, cycle }
}

// Every try, even those that are sure to repeat another, so long as there's a relay to stay in.
fn all_runs(car: Car) -> List<Run> {
  tested = tested_positions(car)
  var runs = tested.map(positions => run(car, [positions], List.filled(car.pieces.size, 0)))
  if not car.has_relay() { return runs }
  for at, first in tested {
    for second in tested {
      if runs[at].outcome == :settles and [0, 1, 2].count(s => first[s] != second[s]) == 1 {
        runs.push(run(car, [copy first, second], runs[at].end()[switch_count..]))
      }
    }
  }

  runs
}

// Each round once, of those that `pick` takes from the runs.
fn distinct(runs: [Run], pick: fn(Run) -> List<List<Int>>) -> List<List<Int>> {
  Set.of(runs.flat_map(pick)).keys()
}

// The model's wires lose a little voltage, so it can't settle a value that's this near a limit.
const margin = 0.001

fn positions_of(combination: Combination) -> List<Int> {
  var positions = List.filled(switch_count, 0)
  for move in combination.moves { positions[move.switch] = move.position }
  positions
}

fn positions_in(car: Car, round: Round) -> List<Int> {
  positions_of(round.combination)
    + List.filled_by(car.pieces.size, id => if round.relays_on.any(on => on == id) { 1 } else { 0 })
}

// Expects that the model has a try with the round's steps, and that the round is in it.
fn run_with(car: Car, runs: [Run], round: Round) -> Run {
  steps = (round.earlier + [round.combination]).map(step => positions_of(step))
  found = runs.first_where(each => each.steps == steps) else panic("{steps} isn't tried")
  expect found.rounds.has(positions_in(car, round)) and round.relays_on.is_sorted()
  found
}

// Expects that whatever the model finds in a round that shorts or settles is in the survey.
fn expect_nothing_missed(car: Car, positions: [Int], survey: Survey) {
  if is_grounded(car, positions, 0) {
    expect survey.faults.any(fault => {
      fault.problem is :short
        and fault.path.all(step => is_closed(car.pieces[step.part], positions))
    })

    return
  }

  for id, amps in solve(car, positions) {
    piece = car.pieces[id]
    share = amps / full_amps(car, piece)
    if piece.kind is :wire | :fuse and share > 1.0 + margin {
      expect survey.faults.any(fault => {
        fault.problem is :overload(found)
          and found.part == id
          and F64(found.amps.units) / 100.0 > amps - margin
      })
    }

    if not piece.is_load() { continue }
    if should_be_on(car, id, positions) {
      expect is_working(car, positions, id) or survey.failures.any(failure => failure.load == id)
    } else if share > 0.1 + margin {
      expect survey.faults.any(fault => {
        fault.problem is :stray_power(load, _)
          and load == id
          and carries_current(car, positions, fault.path)
      })
    }
  }
}

// Expects that the model sees each of the survey's findings, in the round that it gives.
fn expect_nothing_invented(car: Car, runs: [Run], survey: Survey, volts_rounding: F64) {
  share_margin = margin + volts_rounding / car.volts
  for fault in survey.faults {
    positions = positions_in(car, fault.round)
    tried = run_with(car, runs, fault.round)
    pieces = fault.path.map(step => step.part)
    expect all_paths(car, positions, 0)
      .any(path => path.map(hop => hop.piece) == pieces[..].map(id => Int(id)))
    if fault.problem is :overload(_) | :stray_power(_, _) {
      expect tried.outcome == :settles and positions == tried.end()
      expect carries_current(car, positions, fault.path)
    }

    match fault.problem {
      :short => expect is_grounded(car, positions, 0)
      :chatter(coil) => {
        expect tried.keeps_moving(coil) and tried.cycle.has(positions)
        expect runs.all(each => each.steps.size >= tried.steps.size or not each.keeps_moving(coil))
        expect pieces.has(coil) and carries_current(car, positions, fault.path)
        expect positions[switch_count + coil] < next_round(car, positions)[switch_count + coil]
      }
      :overload(found) => if not found.is_in_loop() {
        expect (solve(car, positions)[found.part] - F64(found.amps.units) / 100.0).abs()
          < 0.01 + margin
      }
      :stray_power(load, volts) => {
        share = solve(car, positions)[load] / full_amps(car, car.pieces[load])
        expect not should_be_on(car, load, positions)
        expect share > 0.1 - margin and (share - volts / car.volts).abs() < share_margin
      }
      :unprotected(wire) => {
        expect pieces.last() == wire and pieces.all(id => {
          car.pieces[id].kind != :fuse or car.pieces[id].amount > car.pieces[wire].amount
        })

        expect counting_paths(car, positions).has(pieces.map(id => Int(id)))
        expect not fault.is_doubtful
      }
    }
  }

  for failure in survey.failures {
    positions = positions_in(car, failure.round)
    tried = run_with(car, runs, failure.round)
    expect tried.outcome == :settles and positions == tried.end()
    expect should_be_on(car, failure.load, positions)
    share = solve(car, positions)[failure.load] / full_amps(car, car.pieces[failure.load])
    expect not is_working(car, positions, failure.load)
    expect (share - failure.volts / car.volts).abs() < share_margin
  }
}

fn expect_same_protection(car: Car, runs: [Run], survey: Survey) {
  var reached = Set<Int>(), exposed = Set<Int>()
  for positions in distinct(runs, each => copy each.rounds) {
    for path in counting_paths(car, positions) {
      wire = path[path.size - 1]
      if car.pieces[wire].kind != :wire { continue }
      _ = reached.add(wire)
      fuses = path.map(id => car.pieces[id]).filter(piece => piece.kind == :fuse)
      if fuses.all(fuse => fuse.amount > car.pieces[wire].amount) { _ = exposed.add(wire) }
    }
  }

  for id, piece in car.pieces {
    if piece.kind != :wire { continue }
    has_fault = survey.faults.any(fault => fault.problem is :unprotected(wire) and wire == id)
    is_left_out = survey.left_out_wires.any(wire => wire == id)
    expect if piece.is_factory { not has_fault } else { not is_left_out }
    is_reported = has_fault or is_left_out
    is_protected = survey.protected_wires.any(wire => wire == id)
    expect is_reported == exposed.has(id)
    expect is_protected == (reached.has(id) and not exposed.has(id))
  }
}

fn count_ending(runs: [Run], outcome: Outcome) -> Int {
  distinct(runs.filter(each => each.outcome == outcome), each => each.steps.last_items(1)).size
}

// `volts_rounding` is for a survey that's been read back from a report.
pub fn expect_same_findings(car: Car, survey: Survey, volts_rounding: F64 = 0.0) {
  runs = all_runs(car)
  expect survey.shorted_count == count_ending(runs, :shorts)
  expect survey.chatter_count == count_ending(runs, :chatters)
  expect survey.faults.any(fault => fault.problem is :short) == (survey.shorted_count > 0)
  for id in 0..car.pieces.size {
    expect survey.faults.count(fault => fault.problem is :chatter(coil) and coil == id)
      == if runs.any(each => each.keeps_moving(id)) { 1 } else { 0 }
  }

  for positions in distinct(runs.filter(each => each.outcome != :chatters), each => [each.end()]) {
    expect_nothing_missed(car, positions, survey)
  }

  expect_nothing_invented(car, runs, survey, volts_rounding)
  expect_same_protection(car, runs, survey)

  untried = car.orders.count(order => {
    names_relay = order.settings.any(setting => setting.switch >= switch_count)
    not runs.any(
      each => applies(order, each.end()) and (each.outcome == :settles or not names_relay)
    )
  })

  expect survey.untested_duties.size == untried
}

fn compare(car: Car) {
  plan = parse.read_plan(car.written())
  survey = survey_of(plan)
  expect Set.of(survey.tested.keys().map(each => positions_of(each)))
    == Set.of(tested_positions(car))
  expect_same_findings(car, survey)
}

test "plain cars agree with the model" (seed: u64) {
  for each in ten_seeds(seed) { compare(plain_car(each)) }
}

test "varied cars agree with the model" (seed: u64) {
  for each in ten_seeds(seed) { compare(varied_car(each)) }
}

test "cars with relays agree with the model" (seed: u64) {
  for each in ten_seeds(seed) { compare(relay_car(each)) }
}

test "cars with loops in their ground wiring agree with the model" (seed: u64) {
  for each in ten_seeds(seed) { compare(cars.looped_car(each).marked(each)) }
}

test "cars with factory wires agree with the model" (seed: u64) {
  for each in ten_seeds(seed) {
    for car in [varied_car(each), relay_car(each)] { compare(car.marked(each)) }
  }
}

test "some cars with relays show each kind of problem only after a second step" {
  var kinds = Set<Text>()
  for seed in 0..1000 {
    survey = survey_of(parse.read_plan(relay_car(u64(seed)).written()))
    var found: List<Text> = survey.faults
      .filter(fault => not fault.round.earlier.is_empty())
      .map(fault => {
        match fault.problem {
          :short => "short"
          :chatter(_) => "chatter"
          :overload(_) => "overload"
          :stray_power(_, _) => "stray"
          :unprotected(_) => "unprotected"
        }
      })

    if survey.failures.any(failure => not failure.round.earlier.is_empty()) {
      found.push("failure")
    }

    if not found.is_empty() { compare(relay_car(u64(seed))) }
    kinds.extend(found)
  }

  expect kinds.size == 6
}

test "cars with two matching sides agree with the model" (seed: u64) {
  for each in ten_seeds(seed) { compare(bridged_car(each)) }
}

test "loads in series that get about half of the voltage agree with the model" {
  kinds = [cars.Kind.lamp, :motor, :accessory, :relay]
  compare(cars.in_series(each(kinds), each(kinds), each(20.99, 21.0, 21.01)))
}

test "a car with several wires between its lamps agrees with the model" {
  for each in ten_seeds(7329222553968019435) { compare(plain_car(each)) }
}
