// Puts a survey into words.
import unicode
import ./circuit { Circuit, Powered }
import ./combinations
import ./faults { Fault, Overload }
import ./findings { Failure }
import ./paths
import ./paths { Step }
import ./plan { Combination, Condition, Duty, Hundredths, Part, PartId, Plan, Round }
import ./plan { all_at_rest, then_word, others_at_rest }
import ./survey { Survey }
import ./tries { Try }

pub fn full(plan: Plan, survey: Survey) -> Text {
  proved require plan.allows(survey.tested)

  var sections = problems(plan, survey)
  add_listing(
    edit sections,
    "NOT TESTED: no tested path from the battery reaches these wires",
    survey.unreached_wires.map(wire => locate(plan, wire)),
  )
  add_listing(
    edit sections,
    "NOT TESTED: no tested combination meets these operate lines, so name one that does",
    survey.untested_duties.map(duty => describe_duty(plan, duty)),
  )
  add_listing(
    edit sections,
    "LOOSE ENDS: only one part is on each of these terminals, so check the spelling",
    plan.loose_ends().map(((terminal, part)) => "{plan.terminals[terminal]} (line {part.line})"),
  )
  sections.push(summary(plan, survey))
  sections.join("\n")
}

// For a survey of one try. It says what's on, and leaves out the long lists of what isn't.
pub fn single(plan: Plan, attempt: Try, survey: Survey) -> Text {
  proved require plan.allows(survey.tested)

  var sections: List<Text> = ["Switches: {sequence_to(plan, attempt.last())}\n"]
  if loads_on(plan, attempt) is some(loads) {
    if loads.is_empty() { sections.push("Nothing is on.\n") }
    add_listing(edit sections, "ON:", loads.map(load => {
      "{label(plan, plan.parts[load.step.part])} gets {share_of_battery(plan, load.volts)}"
    }))
  }

  sections.append(problems(plan, survey))
  sections.push(summary(plan, survey))
  sections.join("\n")
}

// Returns none if the try doesn't settle.
fn loads_on(plan: Plan, attempt: Try) -> List<Powered>? {
  if attempt.ending is not :settled { return none }
  Circuit.of(plan, paths.closed_steps(plan, attempt.last())).loads_on()
}

fn problems(plan: Plan, survey: Survey) -> List<Text> {
  var sections = survey.faults.map(fault => describe_fault(plan, fault))
  add_listing(
    edit sections,
    "NOT WORKING: these should be on, but get half of the voltage or less",
    survey.failures.map(failure => describe_failure(plan, failure)),
  )
  sections
}

fn add_listing(edit sections: List<Text>, title: Str, items: [Text]) {
  if not items.is_empty() { sections.push("{title}\n  {items.join("\n  ")}\n") }
}

fn describe_failure(plan: Plan, failure: Failure) -> Text {
  """
    {locate(plan, failure.load)} gets {share_of_battery(plan, failure.volts)}
        {describe_round(plan, failure.round).join("\n    ")}
    """
}

fn describe_round(plan: Plan, round: Round) -> List<Text> {
  var lines: List<Text> = ["Switches: {sequence_to(plan, round)}"]
  if not round.relays_on.is_empty() {
    lines.push("Relays on: {round.relays_on.map(coil => plan.name_of(:relay(coil))).join(", ")}")
  }

  lines
}

fn describe_duty(plan: Plan, duty: Duty) -> Text {
  conditions = duty.conditions.map(condition => condition_text(plan, condition))
  "when {conditions.join(" ")} (line {duty.line})"
}

fn describe_fault(plan: Plan, fault: Fault) -> Text {
  (headline, detail) = match fault.problem {
    :short => ("SHORT: battery to ground, with no load between", best_fuse(plan, fault.path))
    :chatter(coil) =>
      ("CHATTERS: {locate(plan, coil)}", "It pulls in and drops out without settling.")
    :overload(overload) =>
      ("OVERLOADED: {locate(plan, overload.part)}", overload_detail(plan, overload))
    :stray_power(load, volts) => (
      "POWERED BY MISTAKE: {locate(plan, load)}",
      "It gets {share_of_battery(plan, volts)}{back_path(plan, load, fault.path)}.",
    )
    :unprotected(wire, _) => (
      "UNPROTECTED: {locate(plan, wire)}",
      "It's rated {rating_of(plan.parts[wire])}. {best_fuse(plan, fault.path)}",
    )
  }

  """
    {headline}
      {detail}
      {describe_round(plan, fault.round).join("\n  ")}
      Path from the battery:
    {path_table(plan, fault.path)}
    """
}

fn overload_detail(plan: Plan, overload: Overload) -> Text {
  part = plan.parts[overload.part]
  carries = if overload.is_in_loop() {
    "is in a loop where it could carry up to"
  } else {
    "carries"
  }

  outcome = if part.kind is :fuse(_, _) { ", so it may blow" } else { "" }
  loads = overload.loads_on.map(load => label(plan, plan.parts[load]))
  """
    It's rated {rating_of(part)} and {carries} {number(overload.amps)} A{outcome}.
      On at the time: {loads.join(", ")}
    """
}

fn share_of_battery(plan: Plan, volts: F64) -> Text {
  "{volts.to_fixed(1).without_trailing_zeros()} V of {number(plan.volts)} V"
}

// Names the other loads on a load's path, if there are any.
fn back_path(plan: Plan, load: PartId, path: [Step]) -> Text {
  others = path.filter(step => step.part != load and step.crosses_load(plan))
  if others.is_empty() { return "" }
  ", by a back path through {others.map(step => label(plan, plan.parts[step.part])).join(" and ")}"
}

fn best_fuse(plan: Plan, path: [Step]) -> Text {
  fuses = path.filter_map(step => {
    if plan.parts[step.part].kind is :fuse(name, rating) { (copy name, rating) } else { none }
  })

  (name, rating) = fuses.min_by(fuse => fuse.1) else return "There's no fuse on this path."
  "The smallest fuse on this path is {name}, {number(rating)} A."
}

fn path_table(plan: Plan, path: [Step]) -> Text {
  rows: List<List<Text>> = path.map(step => {
    part = plan.parts[step.part]
    ["    {label(plan, part)}", rating_of(part), "to {plan.terminals[step.to]}", "line {part.line}"]
  })

  unicode.format_table(rows, [:left, :right])
}

// Many wires have the same color, so this adds the ends and the line.
fn locate(plan: Plan, id: PartId) -> Text {
  part = plan.parts[id]
  "{label(plan, part)} from {plan.terminals[part.from]} to {plan.terminals[part.to]} (line {part.line})"
}

fn label(plan: Plan, part: Part) -> Text {
  match part.kind {
    :wire(color, _, _) => "{color} wire"
    :fuse(name, _) => "fuse {name}"
    :contact(closed_when) => "contact {condition_text(plan, closed_when)}"
    :load(load) => "{load.kind.name} {load.name}"
  }
}

fn rating_of(part: Part) -> Text {
  match part.kind {
    :wire(_, amps, _) | :fuse(_, amps) => "{number(amps)} A"
    :contact(_) => ""
    :load(load) => match load.draw {
      :watts(watts) => "{number(watts)} W"
      :amps(amps) => "{number(amps)} A"
    }
  }
}

fn condition_text(plan: Plan, condition: Condition) -> Text {
  names = condition.positions.map(position => plan.positions_of(condition.control)[position])
  "{plan.name_of(condition.control)}={names.join(",")}"
}

fn sequence_to(plan: Plan, round: Round) -> Text {
  (round.earlier + [round.combination]).map(each => positions(plan, each)).join(" {then_word} ")
}

fn positions(plan: Plan, combination: Combination) -> Text {
  if combination.moves.is_empty() { return all_at_rest }
  moved = combination.moves.map(move => {
    condition_text(plan, Condition { control: :switch(move.switch), positions: [move.position] })
  })

  others = if moved.size < plan.switches.size { " {others_at_rest}" } else { "" }
  "{moved.join(" ")}{others}"
}

fn number(value: Hundredths) -> Text { value.text().without_trailing_zeros() }

fn summary(plan: Plan, survey: Survey) -> Text {
  proved require plan.allows(survey.tested)

  found = if survey.faults.is_empty() {
    "no faults"
  } else {
    survey.faults.size.with_noun("fault", "faults")
  }

  var lines: List<Text> = [
    "Found {found} in {survey.tested.size.with_noun("tested combination", "tested combinations")}.",
  ]
  if not survey.left_out_wires.is_empty() {
    lines.push("Faults left out for factory wires: {survey.left_out_wires.size.with_commas()}.")
  }

  if not survey.failures.is_empty() { lines.push("Loads not working: {survey.failures.size}.") }
  for (cause, count) in [("A short", survey.shorted_count), ("Chatter", survey.chatter_count)] {
    if count == 0 { continue }
    lines.push(
      "{cause} keeps the loads and currents from being checked in {count.with_commas()} of them."
    )
  }

  wire_count = plan.parts.count(part => part.wire_rating() is not none)
  lines.push("Wires protected on every tested path: {survey.protected_wires.size} of {wire_count}.")
  lines.push(coverage(plan, survey.tested))
  if not plan.relays.is_empty() {
    lines.push("Relays can stay in, so another order of switching could have a fault.")
  }

  lines.join("\n") + "\n"
}

fn coverage(plan: Plan, tested: Set<Combination>) -> Text {
  proved require plan.allows(tested)

  // The harm: the owner is never left to think that an untested combination is sound.
  claim combinations.are_all(plan, tested) or result.starts_with("Combinations not tested: ")

  untested = combinations.count_untested(plan, tested)
  if untested.is_zero() { return "Every combination of the switches was tested." }
  "Combinations not tested: {untested.decimal().with_commas()}. Any of them could have a fault."
}
