// Shared by the tests of several modules.
import ./parse
import ./paths { Step }
import ./plan { Combination, Plan }

pub fn plan_of(lines: Str) -> Plan { parse.read_plan("battery 12V\n{lines}") }

pub fn combination_of(plan: Plan, positions: Str) -> Combination {
  parse.read_choice(plan, positions)
}

// A word for each part on a path.
pub fn outline(plan: Plan, path: [Step]) -> Text {
  words: List<Text> = path.map(step => match plan.parts[step.part].kind {
    :wire(name, _) | :fuse(name, _) => copy name
    :contact(condition) => copy plan.switches[condition.switch].name
    :load(load) => copy load.name
  })

  words.join(" ")
}
