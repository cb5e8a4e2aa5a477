// Small random cars for the tests, and their plans as text. This uses none of the checker's code.
import random

pub const terminal_names: List<Text> = ["battery", "ground", "a", "b", "c", "d", "e"]
pub const switch_count = 3

// A terminal is a position in `terminal_names`.
pub const terminal_count = terminal_names.size
pub const battery = 0
pub const ground = 1

pub type Kind = wire | fuse | contact | lamp | motor | accessory | relay

// The switch is in one of these positions. If piece N is a relay, it's switch `switch_count + N`,
// and its position is 1 when it's on.
pub data Setting { switch: Int, positions: List<Int> }

// `amount` is a rating or a load's draw. A contact is closed in its `setting`. `length` is what the
// plan doesn't say.
pub data Piece {
  kind: Kind,
  ends: [Int; 2],
  amount: F64,
  is_in_watts: Bool = false,
  is_factory: Bool = false,
  setting: Setting,
  length: F64,
}

// An `operate` line.
pub data Order { loads: List<Int>, settings: List<Setting> }

pub data Car {
  volts: F64,
  position_counts: List<Int>,
  pieces: List<Piece>,
  orders: List<Order>,
  named: List<List<Int>>,  // Each has a position for every switch.
}

pub fn Piece.is_load(self) -> Bool { @kind is :lamp | :motor | :accessory | :relay }

pub fn Car.has_relay(self) -> Bool { @pieces.any(piece => piece.kind == :relay) }

pub fn ten_seeds(seed: u64) -> List<u64> { List.filled_by(10, offset => seed *% 10 +% u64(offset)) }

// It has 12 V, loads in amps, contacts of one position, and one simple order for each lamp.
pub fn plain_car(seed: u64) -> Car {
  var rng = random.new(seed), pieces = List<Piece>(), orders = List<Order>()
  kinds: List<Kind> = [:wire, :wire, :fuse, :contact, :contact, :lamp, :lamp]
  for id in 0..4 + rng.below(9) {
    // Both posts have to be connected.
    from = [battery, ground].get(id) else rng.below(terminal_count)
    piece = Piece {
      kind: kinds[rng.below(kinds.size)],
      ends: [from, (from + 1 + rng.below(terminal_count - 1)) % terminal_count],
      amount: [1.0, 3.0, 8.0, 20.0][rng.below(4)],
      setting: Setting { switch: rng.below(switch_count), positions: [rng.below(3)] },
      length: 1.0 + 20.0 * rng.float(),
    }

    if piece.is_load() {
      orders.push(Order { loads: [id], settings: [piece.setting] })
    }

    pieces.push(piece)
  }

  Car { volts: 12.0, position_counts: [3, 3, 3], pieces, orders, named: [[1, 2, 1]] }
}

// It's wired as the plain car is, but uses everything else that a plan can say.
pub fn varied_car(seed: u64) -> Car {
  var rng = random.new(~seed), pieces = plain_car(seed).pieces, loads = List<Int>()
  position_counts = List.filled_by(switch_count, _ => 2 + rng.below(3))
  for id in 0..pieces.size {
    edit piece = pieces[id]
    piece.setting = random_setting(edit rng, position_counts, piece.setting.switch)
    piece.amount = [0.25, 1.0, 3.0, 7.5, 7.51, 20.0][rng.below(6)]
    if not piece.is_load() { continue }
    loads.push(id)
    piece.kind = [Kind.lamp, :motor, :accessory][rng.below(3)]
    piece.is_in_watts = rng.below(3) > 0
    if piece.is_in_watts { piece.amount = [2.2, 21.0, 55.0, 150.0][rng.below(4)] }
  }

  var orders = List<Order>()
  for _ in 0..rng.below(2 * loads.size + 1) {
    var switches = List.filled_by(switch_count, switch => switch)
    rng.shuffle(edit switches)
    rng.shuffle(edit loads)
    orders.push(Order {
      loads: loads.first_items(1 + rng.below(2)),
      settings: switches[..rng.below(switch_count + 1)].map(
        switch => random_setting(edit rng, position_counts, switch)
      ),
    })
  }

  named = List.filled_by(rng.below(4), _ => position_counts.map(count => rng.below(count)))
  Car { volts: [6.0, 12.0, 24.0][rng.below(3)], position_counts, pieces, orders, named }
}

// It has up to four relays. Few parts but loads go to ground, so that most tries get past a round.
pub fn relay_car(seed: u64) -> Car {
  var rng = random.new(seed), pieces = List<Piece>(), orders = List<Order>()
  position_counts = List.filled_by(switch_count, _ => 2 + rng.below(4) / 3)
  var kinds = List.filled(1 + rng.below(3), Kind.relay)
  kinds.extend([Kind.fuse, :motor, :lamp, :wire][rng.below(4)..])
  kinds.grow_by(3 + rng.below(4), :contact)
  rng.shuffle(edit kinds)
  relays = List.filled_by(kinds.size, id => id).filter(id => kinds[id] == :relay)
  for id, kind in kinds {
    setting = if rng.below(2) == 0 {
      Setting {
        switch: switch_count + relays[rng.below(relays.size)],
        positions: [min(rng.below(3), 1)],
      }
    } else {
      random_setting(edit rng, position_counts, rng.below(switch_count))
    }

    var ends: List<Int> = [battery, 2, 3, 4, 5]
    rng.shuffle(edit ends)
    amount = [0.25, 0.25, 1.0, 2.25, 7.5][rng.below(5)]
    var piece = Piece { kind, ends: [ends[0], ends[1]], amount, setting, length: 1.0 }
    if id == 0 { piece.ends = [battery, 2] }  // Both posts have to be connected.
    if id == relays[0] or rng.below(12) < if piece.is_load() { 8 } else { 1 } {
      piece.ends[1] = ground
    }

    if piece.is_load() and rng.below(3) > 0 {
      orders.push(Order { loads: [id], settings: [setting] })
    }

    pieces.push(piece)
  }

  // Chance seldom wires a latch, so half of the cars get one. A switch pulls it in, and it feeds
  // more of the car once that's back at rest.
  if rng.below(2) == 0 {
    latch = switch_count + pieces.size
    pieces.push(Piece { ..pieces[relays[0]], ends: [6, ground] })
    contacts = [(0, 1, battery, 6), (latch, 1, battery, 6), (0, 0, 6, 3)]
    for (switch, position, from, to) in contacts {
      setting = Setting { switch, positions: [position] }
      pieces.push(Piece { kind: :contact, ends: [from, to], amount: 1.0, setting, length: 1.0 })
    }
  }

  Car { volts: 12.0, position_counts, pieces, orders, named: List.filled(rng.below(2), [1, 1, 1]) }
}

// It's mostly ground wiring, with loops and fuses in it. About half of these cars have a short.
pub fn looped_car(seed: u64) -> Car {
  var rng = random.new(seed), pieces = List<Piece>()
  kinds: List<Kind> = [:wire, :wire, :wire, :wire, :fuse, :fuse, :fuse, :contact, :lamp]
  for id in 0..7 + rng.below(6) {
    var ends: List<Int> = [ground, 2, 3, 4, 5, 6]
    rng.shuffle(edit ends)
    var piece = Piece {
      kind: kinds[rng.below(kinds.size)],
      ends: [ends[0], ends[1]],
      amount: [3.0, 8.0, 8.0, 20.0][rng.below(4)],
      setting: Setting { switch: rng.below(switch_count), positions: [rng.below(2)] },
      length: 1.0 + 20.0 * rng.float(),
    }

    // Both posts have to be connected.
    if id == 0 { piece = Piece { ..piece, kind: :lamp, ends: [battery, 2] } }
    if id == 1 { piece.ends = [ground, 2 + rng.below(5)] }
    if id == 2 and rng.below(2) == 0 { piece.ends = [battery, 2 + rng.below(5)] }
    pieces.push(piece)
  }

  // Some have their lamps fed only from the shorted wiring.
  if rng.below(4) == 0 {
    pieces[0].kind = :wire
    pieces[3].kind = :lamp
  }

  Car { volts: 12.0, position_counts: [2, 2, 2], pieces, orders: [], named: [] }
}

// Each side has two lamps in series, in the same ratio, so a lamp between the sides gets nothing.
// The way across that lamp is shorter than the second side's wires.
pub fn bridged_car(seed: u64) -> Car {
  var rng = random.new(seed)
  amounts = List.filled_by(4, _ => F64(1 + rng.below(21)))
  (upper, lower, across, scale) = (amounts[0], amounts[1], amounts[2], amounts[3])
  setting = Setting { switch: 0, positions: [1] }
  first = Piece { kind: :lamp, ends: [battery, 2], amount: upper, setting, length: 1.0 }
  var pieces: List<Piece> = [
    first,
    Piece { ..first, ends: [2, ground], amount: lower },
    Piece { ..first, ends: [battery, 3], kind: :wire },
    Piece { ..first, ends: [3, 4], kind: :wire },
    Piece { ..first, ends: [4, 5], amount: scale * upper },
    Piece { ..first, ends: [5, 6], amount: scale * lower },
    Piece { ..first, ends: [6, ground], kind: :wire },
    Piece { ..first, ends: [2, 5], amount: across },
  ]
  rng.shuffle(edit pieces)
  Car { volts: 12.0, position_counts: [2, 2, 2], pieces, orders: [], named: [] }
}

// Two loads that should always be on. The first is of 21 W.
pub fn in_series(first: Kind, second: Kind, second_watts: F64) -> Car {
  setting = Setting { switch: 0, positions: [1] }
  upper = Piece {
    kind: first,
    ends: [battery, 2],
    amount: 21.0,
    is_in_watts: true,
    setting,
    length: 1.0,
  }

  pieces: List<Piece> = [
    upper,
    Piece { ..upper, kind: second, ends: [2, ground], amount: second_watts },
  ]
  orders: List<Order> = [Order { loads: [0, 1], settings: [] }]
  Car { volts: 12.0, position_counts: [2, 2, 2], pieces, orders, named: [] }
}

// A thin wire and then one more piece, which only the named combination connects to the battery.
pub fn behind_three_switches(kind: Kind) -> Car {
  setting = Setting { switch: 0, positions: [1] }
  first = Piece { kind: :contact, ends: [battery, 2], amount: 1.0, setting, length: 1.0 }
  pieces: List<Piece> = [
    first,
    Piece { ..first, ends: [2, 3], setting: Setting { switch: 1, positions: [2] } },
    Piece { ..first, ends: [3, 4], setting: Setting { switch: 2, positions: [1] } },
    Piece { ..first, kind: :wire, ends: [4, 5] },
    Piece { ..first, kind, ends: [5, ground], amount: 3.0 },
  ]
  Car { volts: 12.0, position_counts: [3, 3, 3], pieces, orders: [], named: [[1, 2, 1]] }
}

// The same car, with about half of its wires marked as the factory's.
pub fn Car.marked(self, seed: u64) -> Car {
  var rng = random.new(seed ^ 0xfac), pieces = copy @pieces
  for edit piece in pieces { piece.is_factory = piece.kind == :wire and rng.below(2) == 0 }
  Car { ..self, pieces }
}

fn random_setting(edit rng: random.Rng, position_counts: [Int], switch: Int) -> Setting {
  var positions = List.filled_by(position_counts[switch], position => position)
  rng.shuffle(edit positions)
  Setting { switch, positions: positions[..1 + rng.below(positions.size - 1)] }
}

pub fn Setting.written(self) -> Text {
  if @switch >= switch_count {
    return "p{@switch - switch_count}={if @positions == [1] { "on" } else { "off" }}"
  }

  "s{@switch}={@positions.map(position => "{position}").join(",")}"
}

// Piece 0 is on line 1, and so on, so they come out as the plan's parts in the same order.
pub fn Car.written(self) -> Text {
  var text = ""
  for id, piece in @pieces {
    ends = "{terminal_names[piece.ends[0]]} {terminal_names[piece.ends[1]]}"
    unit = if piece.is_in_watts { "W" } else { "A" }
    mark = if piece.is_factory { " factory" } else { "" }
    text.add(
      if piece.kind == :contact {
        "contact {piece.setting.written()} {ends}\n"
      } else {
        "{piece.kind.name} p{id} {piece.amount}{unit} {ends}{mark}\n"
      }
    )
  }

  for order in @orders {
    text.add("operate {order.loads.map(id => "p{id}").join(" ")}")
    if not order.settings.is_empty() {
      text.add(" when {order.settings.map(setting => setting.written()).join(" ")}")
    }

    text.add("\n")
  }

  for id, positions in @named {
    text.add("combination c{id} s2={positions[2]} s0={positions[0]} s1={positions[1]}\n")
  }

  for switch, count in @position_counts {
    text.add("switch s{switch} {List.filled_by(count, position => "{position}").join(" ")}\n")
  }

  text + "battery {@volts}V\n"
}
