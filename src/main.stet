// The command: reads a plan, and prints what's wrong with it.
import cli
import io
import system
import ./combinations
import ./only
import ./parse
import ./report
import ./survey { Survey }
import ./tries

const exit_problems: u8 = 1
const exit_bad_input: u8 = 2
const exit_lost_output: u8 = 3

// Checks a classic car's wiring plan under different switch positions.
data Options {
  plan: cli.FileOrDash,  // the plan's file, or - for standard input
  only: Text?,           // test one combination, as NAME, "lights=head brake=on" or "A then B"
}

Options is cli.Cli { plan as "PLAN", only as "--only COMBINATION" }

fn complain(exit_code: u8, message: Str) -> u8 {
  io.report(exit_code, "wirecheck: {system.unquoted_line(message)}")
}

fn main() -> u8 {
  options = cli.read<Options>("wirecheck", reject_repeats: true) catch e { return cli.report(e) }
  name = options.plan.text()
  bytes = io.reader_or_stdin(options.plan.path()).read_all() catch e {
    return complain(exit_bad_input, "{e}")
  }

  text = bytes.utf8() else return complain(exit_bad_input, "{name}: this isn't UTF-8 text")
  plan = parse.read_plan(text) catch e {
    for mistake in e.mistakes {
      place = if mistake.line is some(line) { "{name}:{line}" } else { "{name}" }
      _ = complain(exit_bad_input, "{place}: {mistake.message}")
    }

    return exit_bad_input
  }

  if options.only is some(choice) {
    sequence = only.read_sequence(plan, choice) catch e {
      return complain(exit_bad_input, "--only: {e.message}")
    }

    attempt = tries.follow(plan, sequence)
    survey = Survey.of(plan, [attempt])
    return finish(survey, report.single(plan, attempt, survey))
  }

  survey = Survey.of(plan, tries.to_run(plan, combinations.to_test(plan)))
  finish(survey, report.full(plan, survey))
}

fn finish(survey: Survey, text: Str) -> u8 {
  // A plan with a fault or a load that doesn't work never passes.
  claim if result == 0 { survey.faults.is_empty() and survey.failures.is_empty() }

  io.with_stdout(add => add(text)) catch e {
    return complain(exit_lost_output, "the report is incomplete: {e}")
  }

  if survey.has_problems() { exit_problems } else { 0 }
}
