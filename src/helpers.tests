// Shared by the tests of several modules.
import ./combinations
import ./only
import ./parse
import ./paths { Step }
import ./plan { Plan, Round }
import ./survey { Survey }
import ./tries

pub fn plan_of(lines: Str) -> Plan { parse.read_plan("battery 12V\n{lines}") }

pub fn round_of(plan: Plan, positions: Str) -> Round {
  Round { combination: only.read_choice(plan, positions) }
}

pub fn survey_of(plan: Plan) -> Survey {
  Survey.of(plan, tries.to_run(plan, combinations.to_test(plan)))
}

// A word for each part on a path.
pub fn outline(plan: Plan, path: [Step]) -> Text {
  words: List<Text> = path.map(step => match plan.parts[step.part].kind {
    :wire(name, _, _) | :fuse(name, _) => copy name
    :contact(condition) => copy plan.name_of(condition.control)
    :load(load) => copy load.name
  })

  words.join(" ")
}
