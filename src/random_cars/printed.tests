// Reads a random car's report back as its owner would, so that the model can judge what's printed.
// The names, ratings and terminals are checked against the car on the way.
import ./cars { Car, battery, ground, switch_count, terminal_names }
import ../faults { Fault, Overload, Problem }
import ../findings { Failure }
import ./comparison
import ./model
import ../paths { Step }
import ../plan { Combination, Duty, Hundredths, Move, PartId, Round }
import ../survey { Survey }

// Blank lines separate the sections.
pub fn sections_of(report: Str) -> List<Text> {
  report.trim().split_text("\n\n").map(section => copy section)
}

pub fn is_fault(section: Str) -> Bool { section.contains("\n  Path from the battery:\n") }

pub fn switches_in(section: Str) -> Text { between(section + "\n", "Switches: ", "\n") }

pub fn expect_true_report(car: Car, report: Str) {
  sections = sections_of(report)
  survey = read_survey(car, sections)
  comparison.expect_same_findings(car, survey, volts_rounding: 0.05)

  summary = sections[sections.size - 1]
  tested = model.tested_positions(car).size
  found = if survey.faults.is_empty() { "no" } else { "{survey.faults.size}" }
  expect summary.starts_with("Found {found} fault")
  expect summary.contains(" in {tested} tested combinations.\n")
  wire_count = car.pieces.count(piece => piece.kind == :wire)
  expect summary.contains("every tested path: {survey.protected_wires.size} of {wire_count}.\n")

  untested = model.all_positions(car).size - tested
  warning = "Relays can stay in, so another order of switching could have a fault."
  expect summary.ends_with(warning) == car.has_relay()
  expect summary.trim_suffix(warning).lines().last()
    == if untested == 0 {
      "Every combination of the switches was tested."
    } else {
      "Combinations not tested: {untested}. Any of them could have a fault."
    }
}

// A report doesn't list the tested combinations, so this leaves them out.
fn read_survey(car: Car, sections: [Text]) -> Survey {
  faults = sections.filter(section => is_fault(section)).map(section => read_fault(car, section))
  unreached_wires = listed(sections, "NOT TESTED: no tested path").map(row => located(car, row))
  protected_wires = List.filled_by(car.pieces.size, id => PartId(id)).filter(id => {
    car.pieces[id].kind == :wire
      and not unreached_wires.has(id)
      and not faults.any(fault => fault.problem is :unprotected(wire, _) and wire == id)
  })

  summary = sections[sections.size - 1]
  Survey {
    tested: Set(),
    shorted_count: unchecked_count(summary, "A short"),
    chatter_count: unchecked_count(summary, "Chatter"),
    faults,
    left_out_wires: Set(),
    failures: read_failures(car, listed(sections, "NOT WORKING")),
    untested_duties: listed(sections, "NOT TESTED: no tested combination")
      .map(row => Duty { loads: [], conditions: [], line: whole(between(row, "(line ", ")")) }),
    protected_wires,
    unreached_wires,
  }
}

fn unchecked_count(summary: Str, cause: Str) -> Int {
  start = "\n{cause} keeps the loads and currents from being checked in "
  if summary.contains(start) { whole(between(summary, start, " of them.\n")) } else { 0 }
}

// Each load's row is followed by one or two that are indented further.
fn read_failures(car: Car, rows: [Text]) -> List<Failure> {
  var entries = List<Text>()
  for row in rows {
    if not row.starts_with("    ") { entries.push("") }
    entries[entries.size - 1].add("{row}\n")
  }

  entries.map(entry => {
    Failure { load: located(car, entry), round: read_round(entry), volts: read_volts(car, entry) }
  })
}

fn read_fault(car: Car, section: Str) -> Fault {
  path = read_path(car, section.cut_text("Path from the battery:\n").1 else "")
  problem: Problem = match section.cut(':').0 {
    "SHORT" => :short
    "CHATTERS" => :chatter(located(car, section))
    "OVERLOADED" => {
      part = located(car, section)
      expect section.contains("It's rated {car.pieces[part].amount} A and ")
      is_in_loop = section.contains(" is in a loop ")
      amps = Hundredths.read(between(section, if is_in_loop { "up to " } else { "carries " }, " A"))
        else panic("no amps in {section}")

      // A report doesn't list a loop's parts, and the model only asks if there's more than one.
      block = List.filled(if is_in_loop { 2 } else { 1 }, part)
      :overload(Overload { part, amps, block, loads_on: [] })
    }
    "POWERED BY MISTAKE" => :stray_power(located(car, section), read_volts(car, section))
    "UNPROTECTED" => :unprotected(located(car, section), is_doubtful: false)
    else => panic("an unknown fault: {section}")
  }

  if problem is :short | :unprotected(_, _) { expect section.contains(about_fuses(car, path)) }
  if problem is not :unprotected(_, _) { expect path.last()?.to == ground }
  Fault { problem, round: read_round(section), path }
}

// Follows the rows from the battery. Each has to start where the one before it ended.
fn read_path(car: Car, rows: Str) -> List<Step> {
  var path = List<Step>(), at = battery
  for row in rows.lines() {
    id = whole(row.cut_text(" line ").1 else "") - 1
    piece = car.pieces[id]
    expect piece.ends.has(at)
    to = piece.ends.sum() - at
    unit = if piece.is_in_watts { "W" } else { "A" }
    amount = if piece.kind == :contact { "" } else { " {piece.amount} {unit}" }
    expect row.words().list().join(" ")
      == "{name_of(car, id)}{amount} to {terminal_names[to]} line {id + 1}"
    path.push(Step { part: id, from: at, to })
    at = to
  }

  path
}

fn about_fuses(car: Car, path: [Step]) -> Text {
  fuses = path.map(step => step.part).filter(id => car.pieces[id].kind == :fuse)
  id = fuses.min_by(each => car.pieces[each].amount) else return "There's no fuse on this path."
  "The smallest fuse on this path is p{id}, {car.pieces[id].amount} A."
}

fn read_round(text: Str) -> Round {
  var earlier = switches_in(text).split_text(" then ").map(each => read_switches(each))
  combination = earlier.pop() else panic("no switches in {text}")
  if not text.contains("Relays on: ") { return Round { earlier, combination } }
  names = between(text, "Relays on: ", "\n")
  relays_on = names.split_text(", ").map(name => PartId(whole(name.trim_prefix("p"))))
  Round { earlier, combination, relays_on }
}

fn read_switches(switches: Str) -> Combination {
  if switches == "all at rest" { return Combination { moves: [] } }
  moves = switches.trim_suffix(" (the others at rest)").words().map(word => {
    Move { switch: whole(between(word, "s", "=")), position: whole(word.cut('=').1 else "") }
  })

  expect switches.ends_with(" (the others at rest)") == (moves.size < switch_count)
  Combination { moves }
}

fn read_volts(car: Car, text: Str) -> F64 {
  expect text.contains(" V of {car.volts} V")
  between(text, "gets ", " V").to_float() else panic("no volts in {text}")
}

// The piece that the text names first.
fn located(car: Car, text: Str) -> PartId {
  id = whole(between(text, "(line ", ")")) - 1
  (from, to) = (terminal_names[car.pieces[id].ends[0]], terminal_names[car.pieces[id].ends[1]])
  expect text.contains(" {name_of(car, id)} from {from} to {to} (line {id + 1})")
  id
}

fn name_of(car: Car, id: Int) -> Text {
  match car.pieces[id].kind {
    :wire => "p{id} wire"
    :contact => "contact {car.pieces[id].setting.written()}"
    :fuse | :lamp | :motor | :accessory | :relay => "{car.pieces[id].kind.name} p{id}"
  }
}

// The rows under a title.
fn listed(sections: [Text], title: Str) -> List<Text> {
  section = sections.first_where(each => each.starts_with(title)) else return []
  section.lines()[1..].map(row => copy row)
}

fn between(text: Str, start: Str, end: Str) -> Text {
  rest = text.cut_text(start).1 else panic("no '{start}' in {text}")
  rest.cut_text(end).0
}

fn whole(text: Str) -> Int { text.to_int() else panic("'{text}' isn't a number") }

// What the report on a marked car has to be, going by the report on that car with no marks.
pub fn with_marks(car: Car, unmarked: Str) -> Text {
  all = sections_of(unmarked)
  var kept = all.filter(section => {
    not (section.starts_with("UNPROTECTED") and car.pieces[located(car, section)].is_factory)
  })

  left_out = all.size - kept.size
  summary = kept.pop() else panic("no summary in {unmarked}")
  count = kept.count(section => is_fault(section))
  found = if count == 0 { "no faults" } else { count.with_noun("fault", "faults") }
  var lines: List<Text> = summary.lines().map(line => copy line)
  lines[0] = "Found {found} in {between(summary, " in ", "\n")}"
  if left_out > 0 {
    lines.insert(1, "Faults left out for factory wires: {left_out}.")
  }

  (kept + [lines.join("\n")]).join("\n\n") + "\n"
}
