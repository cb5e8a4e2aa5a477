// Reads a plan's text. README.md describes the format.
import unicode
import ./characters
import ./plan { Condition, Draw, Hundredths, Load, LoadKind, Part, PartId, PartKind, Plan, Rating }
import ./plan { Combination, Duty, Move, NamedCombination, rest }
import ./plan { Control, Switch, SwitchId, TerminalId, Volts, battery, ground }

// `line` is none for something that's missing from the whole plan.
pub data Mistake { line: Int?, message: Text }
pub data InvalidPlan { mistakes: List<Mistake> }

pub data BadLine { message: Text }

// Lines may come in any order, so they're read in passes. Each uses names from the ones before.
const pass_count = 3
const parts_pass = 1

table Keyword | pass: Int | form: Str {
  battery     | 0         | "battery 12V"
  switch      | 0         | "switch NAME REST-POSITION POSITION..."
  wire        | 1         | "wire COLOR 8A FROM TO"
  fuse        | 1         | "fuse NAME 15A FROM TO"
  contact     | 1         | "contact SWITCH=POSITION FROM TO"
  lamp        | 1         | "lamp NAME 21W FROM TO"
  motor       | 1         | "motor NAME 60W FROM TO"
  accessory   | 1         | "accessory NAME 2A FROM TO"
  relay       | 1         | "relay NAME 0.15A FROM TO"
  operate     | 2         | "operate LOAD... when SWITCH=POSITION..."
  combination | 2         | "combination NAME SWITCH=POSITION..."
}

type Statement { line: Int, keyword: Keyword, words: List<Text> }

// The keys of the maps and sets come from `unicode.name_key`, so that Ground isn't a new terminal.
type Reader {
  plan: Plan = Plan {},
  has_battery: Bool = false,
  terminals: Map<Text, TerminalId> = Map.of_pairs([("battery", battery), ("ground", ground)]),
  loads: Map<Text, PartId> = Map(),
  fuses: Set<Text> = Set(),
  combinations: Set<Text> = Set(),
}

pub fn read_plan(text: Str) -> Plan {
  claim if succeeds { result.has_possible_names() }

  // No line is skipped. The plan has the battery, and an entry for each other line with a word.
  claim if succeeds {
    entry_count(result) + 1 == text.trim_prefix("\u{feff}").lines().count(line => has_words(line))
  }

  statements = read_statements(text)
  var reader = Reader { plan: Plan { relays: find_relays(statements) } }
  for pass in 0..pass_count {
    invariant reader.entry_count() == statements.count(each => each.keyword.pass < pass)

    var mistakes = List<Mistake>()
    for count, statement in statements {
      invariant if mistakes.is_empty() {
        reader.entry_count()
          == statements.count(each => each.keyword.pass < pass)
            + statements[..count].count(each => each.keyword.pass == pass)
      }

      if statement.keyword.pass != pass { continue }
      reader.add(statement) catch e {
        mistakes.push(Mistake { line: statement.line, message: e.message })
      }
    }

    // A later pass would only complain about the names that this one couldn't read.
    if not mistakes.is_empty() { fail InvalidPlan { mistakes } }
  }

  if reader.missing_piece() is some(message) {
    fail InvalidPlan { mistakes: [Mistake { line: none, message }] }
  }

  reader.plan
}

// A contact may come before its relay, so the relays are looked for first. Each line of their pass
// becomes one part, or else the plan is refused.
fn find_relays(statements: [Statement]) -> Map<Text, PartId> {
  var relays = Map<Text, PartId>()
  for id, statement in statements.filter(each => each.keyword.pass == parts_pass) {
    if statement.keyword is :relay and statement.words.first() is some(name) {
      relays[unicode.name_key(name)] = id
    }
  }

  relays
}

spec fn has_words(line: Str) -> Bool { line.cut('#').0.word_list().size > 0 }

spec fn entry_count(plan: Plan) -> Int {
  plan.switches.size + plan.parts.size + plan.duties.size + plan.named.size
}

spec fn Reader.entry_count(self) -> Int {
  entry_count(@plan) + if @has_battery { 1 } else { 0 }
}

fn read_statements(text: Str) -> List<Statement> {
  claim if succeeds {
    result.size == text.trim_prefix("\u{feff}").lines().count(line => has_words(line))
  }

  var statements = List<Statement>(), mistakes = List<Mistake>()
  lines = text.trim_prefix("\u{feff}").lines()
  for index, content in lines {
    invariant if mistakes.is_empty() {
      statements.size == lines[..index].count(each => has_words(each))
    }

    line = index + 1
    if characters.bad_line_break(content) is some(message) {
      mistakes.push(Mistake { line, message })
      continue
    }

    (code, comment) = content.cut('#')
    words: List<Text> = code.words().map(word => copy word)
    first = words.first() else continue
    if characters.bad_character(code) is some(message) {
      mistakes.push(Mistake { line, message })
    } else if comment is not none and code.trim_end() == code {
      message = "a name can't have # in it, and a comment needs a space before it"
      mistakes.push(Mistake { line, message })
    } else if Keyword.from_name(first.lower_ascii()) is some(keyword) {
      statements.push(Statement { line, keyword, words: words[1..] })
    } else {
      known = Keyword.all.map(keyword => keyword.name).join(", ")
      mistakes.push(Mistake { line, message: "'{first}' isn't one of {known}" })
    }
  }

  if not mistakes.is_empty() { fail InvalidPlan { mistakes } }
  statements
}

fn Reader.add(edit self, statement: Statement) {
  claim if (old @plan).has_possible_names() { @plan.has_possible_names() }
  claim if succeeds { @entry_count() == (old self).entry_count() + 1 }

  line = statement.line
  match (statement.keyword, statement.words[..]) {
    (:battery, [volts]) => @set_battery(volts)
    (:switch, [name, _, _, ..]) => @add_switch(name, statement.words[1..])
    (:wire, [color, amps, from, to]) => {
      @add_part(:wire(color, read_amps(amps), is_factory: false), from, to, line)
    }
    (:wire, [color, amps, from, to, mark]) if is_same_name(mark, "factory") => {
      @add_part(:wire(color, read_amps(amps), is_factory: true), from, to, line)
    }
    (:fuse, [name, amps, from, to]) => @add_fuse(name, amps, from, to, line)
    (:contact, [condition, from, to]) => {
      @add_part(:contact(read_condition(@plan, condition)), from, to, line)
    }
    (:lamp | :motor | :accessory | :relay, [name, draw, from, to]) => {
      kind = LoadKind.from_name(statement.keyword.name) else panic("these keywords name loads")
      @add_load(kind, name, draw, from, to, line)
    }
    (:operate, [_, ..]) => @add_duty(statement.words, line)
    (:combination, [name, _, ..]) => @add_combination(name, statement.words[1..])
    else => fail wrong_form(statement.keyword)
  }
}

fn Reader.set_battery(edit self, word: Str) {
  if @has_battery { fail BadLine { message: "the plan already has a battery" } }
  @has_battery = true
  @plan.volts = read_volts(word) else fail BadLine {
    message: "'{word}' isn't 6V, 12V or 24V, so give the voltage that's marked on the lamps",
  }
}

fn Reader.add_switch(edit self, name: Str, positions: [Text]) {
  check_switch_name(@plan, name)
  var seen = Set<Text>()
  for position in positions {
    check_name(position)
    if not seen.add(unicode.name_key(position)) { fail repeated("a position", position) }
  }

  @plan.switches.push(Switch { name, positions })
}

fn Reader.add_fuse(edit self, name: Str, amps: Str, from: Str, to: Str, line: Int) {
  if not @fuses.add(unicode.name_key(name)) { fail repeated("a fuse", name) }
  @add_part(:fuse(name, read_amps(amps)), from, to, line)
}

fn Reader.add_load(edit self, kind: LoadKind, name: Str, draw: Str, from: Str, to: Str, line: Int) {
  if kind is :relay { check_switch_name(@plan, name) }
  if is_same_name(name, "when") { fail BadLine { message: "a load can't be named 'when'" } }
  if @loads.has(unicode.name_key(name)) { fail repeated("a load", name) }
  @loads[unicode.name_key(name)] = @plan.parts.size
  @add_part(:load(Load { kind, name, draw: read_draw(draw) }), from, to, line)
}

fn Reader.add_part(edit self, take kind: PartKind, from_name: Str, to_name: Str, line: Int) {
  from = @terminal(from_name)
  to = @terminal(to_name)
  if from == to { fail BadLine { message: "both ends are on '{from_name}'" } }
  @plan.parts.push(Part { kind, from, to, line })
}

// With no `when`, the loads should always be on, as a clock is.
fn Reader.add_duty(edit self, words: [Text], line: Int) {
  when_at = words.find_where(word => is_same_name(word, "when")) else words.size
  if when_at == 0 or when_at == words.size - 1 { fail wrong_form(:operate) }
  var loads = List<PartId>()
  for name in words[..when_at] {
    load = @loads.get(unicode.name_key(name))
      else fail BadLine { message: "no lamp, motor or accessory is named '{name}'" }
    loads.push(load)
  }

  conditions = if when_at < words.size {
    read_conditions(@plan, words[when_at + 1..])
  } else {
    List<Condition>()
  }

  @plan.duties.push(Duty { loads, conditions, line })
}

fn Reader.add_combination(edit self, name: Str, words: [Text]) {
  if not @combinations.add(unicode.name_key(name)) { fail repeated("a combination", name) }
  check_name(name)
  combination = read_combination(@plan, words)
  @plan.named.push(NamedCombination { name, combination })
}

// Terminals aren't declared, so a new name makes a new one.
fn Reader.terminal(edit self, name: Str) -> TerminalId {
  id = @terminals.get_or_insert(unicode.name_key(name), @plan.terminals.size)
  if id == @plan.terminals.size { @plan.terminals.push(name) }
  id
}

// Without these no current could flow, and the plan would pass for the wrong reason.
fn Reader.missing_piece(self) -> Text? {
  if not @has_battery { return "the plan needs a line like '{Keyword.battery.form}'" }
  for post in [battery, ground] {
    if not @plan.parts.any(part => part.from == post or part.to == post) {
      return "nothing is connected to the terminal '{@plan.terminals[post]}'"
    }
  }

  none
}

// Reads words of the form SWITCH=POSITION. The switches that they leave out are at rest.
pub fn read_combination(plan: Plan, words: [Text]) -> Combination {
  claim if succeeds { result.is_possible(plan.switches) }

  var moves = List<Move>()
  conditions = read_conditions(plan, words)
  for count, condition in conditions {
    invariant moves.all_distinct(move => move.switch)
    invariant every move in moves {
      any done in conditions[..count] { done.control == :switch(move.switch) }
    }

    name = plan.name_of(condition.control)
    :switch(switch) = condition.control
      else fail BadLine { message: "{name} is a relay, so only its coil can move it" }
    [position] = condition.positions
      else fail BadLine { message: "{name} can be in only one position" }
    if position != rest { moves.push(Move { switch, position }) }
  }

  Combination { moves: moves.sorted_by(move => move.switch) }
}

fn read_conditions(plan: Plan, words: [Text]) -> List<Condition> {
  claim if succeeds {
    result.all_distinct(condition => condition.control)
      and every condition in result { is_known(plan, condition) }
  }

  var conditions = List<Condition>()
  for word in words {
    condition = read_condition(plan, word)
    if conditions.any(earlier => earlier.control == condition.control) {
      fail BadLine { message: "{plan.name_of(condition.control)} is given twice" }
    }

    conditions.push(condition)
  }

  conditions
}

// Reads SWITCH=POSITION, or several positions with commas between them.
fn read_condition(plan: Plan, word: Str) -> Condition {
  claim if succeeds { is_known(plan, result) }

  (name, some(listed)) = word.cut('=')
    else fail BadLine { message: "expected SWITCH=POSITION, but found '{word}'" }
  control = find_control(plan, name) else fail BadLine { message: "no switch is named '{name}'" }
  known = plan.positions_of(control)
  var condition = Condition { control, positions: [] }
  for wanted in listed.split(',') {
    position = known.find_where(each => is_same_name(each, wanted))
      else fail BadLine { message: "{name} has no position '{wanted}', only {known.join(", ")}" }
    condition.positions.push_unique(position)
  }

  condition
}

spec fn is_known(plan: Plan, condition: Condition) -> Bool {
  if condition.control is :switch(id) {
    plan.switches.get(id) is some(switch)
      and every position in condition.positions { position < switch.positions.size }
  }
}

fn find_control(plan: Plan, name: Str) -> Control? {
  if find_switch(plan, name) is some(switch) { return :switch(switch) }
  :relay(try plan.relays.get(unicode.name_key(name)))
}

fn find_switch(plan: Plan, name: Str) -> SwitchId? {
  plan.switches.find_where(switch => is_same_name(switch.name, name))
}

pub fn is_same_name(a: Str, b: Str) -> Bool { unicode.name_key(a) == unicode.name_key(b) }

fn check_switch_name(plan: Plan, name: Str) {
  check_name(name)
  if find_switch(plan, name) is not none { fail repeated("a switch", name) }
}

fn check_name(name: Str) {
  if name.has('=') or name.has(',') {
    fail BadLine { message: "the name '{name}' can't have = or a comma in it" }
  }
}

fn wrong_form(keyword: Keyword) -> BadLine {
  BadLine { message: "expected a line like '{keyword.form}'" }
}

fn repeated(what: Str, name: Str) -> BadLine {
  BadLine { message: "there's already {what} named '{name}'" }
}

fn read_number(word: Str, unit: Str) -> Hundredths? {
  Hundredths.read(try word.upper_ascii().strip_suffix(unit))
}

fn read_volts(word: Str) -> Volts? { Volts.of(try read_number(word, "V")) }

fn read_rating(word: Str, unit: Str) -> Rating? { Rating.of(try read_number(word, unit)) }

const rating_range = "from 0.01 to 10000, with at most two decimals"

fn read_amps(word: Str) -> Rating {
  read_rating(word, "A")
    else fail BadLine { message: "'{word}' isn't a rating such as 8A, {rating_range}" }
}

fn read_draw(word: Str) -> Draw {
  if read_rating(word, "W") is some(watts) { return :watts(watts) }
  if read_rating(word, "A") is some(amps) { return :amps(amps) }
  fail BadLine { message: "'{word}' isn't a load such as 21W or 2A, {rating_range}" }
}
