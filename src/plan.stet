// A car's wiring: terminals, the parts that join them, and the switches.

// What lamps are made for. A load's watts are at this voltage, so a higher one, such as the
// dynamo's, would make its current seem lower.
pub type Volts = Hundredths where it == 6 or it == 12 or it == 24

// This is beyond any car. Within this range, the smallest current that can light a lamp stays far
// above the rounding error of the largest.
pub type Rating = Hundredths where 0.01 <= it <= 10_000
pub type Hundredths = Decimal(2)

// Positions in a Plan's lists.
pub type TerminalId = Size
pub type PartId = Size
pub type SwitchId = Size
pub type PositionId = Size

// Every plan has these two terminals. Ground is the body, and the battery's other post.
pub const battery: TerminalId = 0
pub const ground: TerminalId = 1

// A switch rests in its first position.
pub const rest: PositionId = 0

pub data Switch { name: Text, positions: List<Text> } where positions.size > rest

// A relay rests in the first of these, too.
pub const relay_positions: List<Text> = ["off", "on"]
const pulled_in: PositionId = 1

// What a contact or a `when` depends on. A relay goes by its coil, which is one of the loads.
pub type Control = switch(SwitchId) | relay(coil: PartId)

// Holds when the switch or the relay is in any of these positions.
pub data Condition { control: Control, positions: List<PositionId> }

pub data Move { switch: SwitchId, position: PositionId }

// A position for every switch. `moves` has those that aren't at rest, in the plan's order, so two
// combinations are equal when their positions are.
pub data Combination { moves: List<Move> }

// The report's words for switches that aren't moved, and between the combinations of a sequence.
// `--only` reads them back.
pub const all_at_rest = "all at rest"
pub const others_at_rest = "(the others at rest)"
pub const then_word = "then"

// One round of a try. Its switches and relays decide which contacts are closed.
pub data Round {
  earlier: List<Combination> = [],  // Those that were set before the try, starting from cold.
  combination: Combination,
  relays_on: List<PartId> = [],  // Their coils, in the plan's order.
}

pub data NamedCombination { name: Text, combination: Combination }

pub type LoadKind = lamp | motor | accessory | relay

// What a load draws at the battery's full voltage.
pub type Draw = watts(Rating) | amps(Rating)

pub data Load { kind: LoadKind, name: Text, draw: Draw }

pub type PartKind =
  | wire(color: Text, rating: Rating, is_factory: Bool)
  | fuse(name: Text, rating: Rating)
  | contact(closed_when: Condition)
  | load(Load)

// `line` is where the plan's file lists it. Current may flow either way.
pub data Part { kind: PartKind, from: TerminalId, to: TerminalId, line: Int }

// An `operate` line: these loads should be on whenever all of the conditions hold.
pub data Duty { loads: List<PartId>, conditions: List<Condition>, line: Int }

pub data Plan {
  volts: Volts = 12,
  terminals: List<Text> = ["battery", "ground"],
  switches: List<Switch> = [],
  parts: List<Part> = [],
  relays: Map<Text, PartId> = Map(),  // Each coil in order, by `unicode.name_key` of its name.
  duties: List<Duty> = [],
  named: List<NamedCombination> = [],
}

// The move takes one of the switches from rest to another of its positions.
pub spec fn Move.is_possible(self, switches: [Switch]) -> Bool {
  @switch < switches.size and rest < @position < switches[@switch].positions.size
}

// The switches can really be set this way, and it's written as Combination says.
pub spec fn Combination.is_possible(self, switches: [Switch]) -> Bool {
  @is_in_order() and every move in @moves { move.is_possible(switches) }
}

// So no switch is moved twice.
pub spec fn Combination.is_in_order(self) -> Bool {
  every later in 0..@moves.size {
    every earlier in 0..later { @moves[earlier].switch < @moves[later].switch }
  }
}

pub spec fn Plan.allows(self, combinations: Set<Combination>) -> Bool {
  every combination in combinations { combination.is_possible(@switches) }
}

pub spec fn Plan.has_possible_names(self) -> Bool {
  every named in @named { named.combination.is_possible(@switches) }
}

// The switch is moved to one of the condition's positions, or isn't moved and rests in one. Or
// the relay is in one of them.
pub spec fn Condition.holds(self, round: Round) -> Bool {
  moves = round.combination.moves
  match @control {
    :switch(switch) => if any move in moves { move.switch == switch } {
      any move in moves { move.switch == switch and @positions.has(move.position) }
    } else {
      @positions.has(rest)
    }
    :relay(coil) => @positions.has(if round.relays_on.has(coil) { pulled_in } else { rest })
  }
}

pub fn Combination.position_of(self, switch: SwitchId) -> PositionId {
  @moves.first_where(move => move.switch == switch)?.position else rest
}

pub fn Round.meets(self, condition: Condition) -> Bool {
  claim if @combination.is_in_order() { result == condition.holds(self) }

  position = match condition.control {
    :switch(switch) => @combination.position_of(switch)
    :relay(coil) => if @relays_on.has(coil) { pulled_in } else { rest }
  }

  condition.positions.has(position)
}

// Fuses are taken to hold, so that one fault doesn't hide the next.
pub fn Part.conducts(self, round: Round) -> Bool {
  // Only a contact is ever open, and that's just when its condition doesn't hold.
  claim if round.combination.is_in_order() {
    result != (@kind is :contact(condition) and not condition.holds(round))
  }

  if @kind is :contact(closed_when) { round.meets(closed_when) } else { true }
}

pub fn Part.is_load(self) -> Bool { @kind is :load(_) }

pub fn Part.is_lamp(self) -> Bool { @kind is :load(load) and load.kind == :lamp }

pub fn Part.is_factory_wire(self) -> Bool { @kind is :wire(_, _, is_factory) and is_factory }

pub fn Part.wire_rating(self) -> Rating? {
  if @kind is :wire(_, rating, _) { rating } else { none }
}

pub fn Part.protects(self, wire_rating: Rating) -> Bool {
  @kind is :fuse(_, rating) and rating <= wire_rating
}

pub fn Part.is_overloaded_by(self, amps: Hundredths) -> Bool {
  match @kind {
    :wire(_, rating, _) | :fuse(_, rating) => amps > rating
    :contact(_) | :load(_) => false
  }
}

pub fn Plan.name_of(self, control: Control) -> Str {
  match control {
    :switch(switch) => @switches[switch].name
    :relay(coil) => {
      :load(load) = @parts[coil].kind else panic("a coil is a load")
      load.name
    }
  }
}

pub fn Plan.positions_of(self, control: Control) -> [Text] {
  match control {
    :switch(switch) => @switches[switch].positions
    :relay(_) => relay_positions
  }
}

pub fn Plan.full_amps(self, load: Load) -> F64 {
  match load.draw {
    :watts(watts) => F64(watts.units) / F64(@volts.units)
    :amps(amps) => F64(amps.units) / 100.0
  }
}

pub fn Duty.applies(self, round: Round) -> Bool {
  @conditions.all(condition => round.meets(condition))
}

pub fn Duty.depends_on_relay(self) -> Bool {
  @conditions.any(condition => condition.control is :relay(_))
}

// All the conditions of one of the load's `operate` lines hold.
pub spec fn Plan.intends(self, load: PartId, round: Round) -> Bool {
  any duty in @duties {
    duty.loads.has(load) and every condition in duty.conditions { condition.holds(round) }
  }
}

pub fn Plan.intended_loads(self, round: Round) -> Set<PartId> {
  claim if round.combination.is_in_order() {
    every load: PartId { result.has(load) == @intends(load, round) }
  }

  var loads = Set<PartId>()
  for duty in @duties {
    if duty.applies(round) { loads.extend(duty.loads) }
  }

  loads
}

// The terminals that only one part is on. Such a name is often misspelled.
pub fn Plan.loose_ends(self) -> List<(TerminalId, Part)> {
  ends = @parts.flat_map(part => [(part.from, part), (part.to, part)])
  var counts = List.filled(@terminals.size, 0)
  for (terminal, _) in ends { counts[terminal] += 1 }
  ends.filter(
    ((terminal, _)) => counts[terminal] == 1 and terminal != battery and terminal != ground
  )
}
