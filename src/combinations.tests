import ./only
import ./parse

fn plan_with(lines: Str) -> Plan {
  parse.read_plan("battery 12V\nlamp x 5W battery ground\n{lines}")
}

const three_switches = "switch a 0 1\nswitch b 0 1 2\nswitch c 0 1\n"

// One digit for the position of each switch.
fn digits(plan: Plan) -> List<Text> { digits_of(plan, to_test(plan).keys()) }

fn digits_of(plan: Plan, combinations: [Combination]) -> List<Text> {
  combinations.map(combination => {
    var positions: List<Text> = List.filled(plan.switches.size, "0")
    for move in combination.moves { positions[move.switch] = "{move.position}" }
    positions.join("")
  })
}

fn untested(plan: Plan) -> Text { count_untested(plan, to_test(plan)).decimal() }

test "single switches come before pairs" {
  plan = plan_with(three_switches)
  expect digits(plan) == ["000", "100", "010", "020", "001", "110", "120", "101", "011", "021"]
  expect untested(plan) == "2"
}

test "a combination counts once, however it's written" {
  plan = plan_with(
    three_switches + """
      combination all c=1 b=2 a=1
      combination again a=1 b=2 c=1
      combination pair c=1 b=0 a=1
      combination nothing a=0
      """
  )
  expect digits(plan)[10..] == ["121"]
  expect untested(plan) == "1"
}

test "neighbors differ in one switch, are tested, and come simplest first" {
  plan = plan_with(three_switches + "combination all a=1 b=2 c=1")
  (first, expected) = each(
    ("", "100 010 020 001"),
    ("b=2", "000 010 120 021"),
    ("b=1 c=1", "010 001 021"),
    ("b=2 c=1", "020 001 011 121"),
    ("all", "120 101 021"),
  )
  found = neighbors(plan, to_test(plan), only.read_choice(plan, first))
  expect digits_of(plan, found).join(" ") == expected
}

test "a plan with no switches has one combination" {
  expect digits(plan_with("")) == [""]
  expect untested(plan_with("")) == "0"
}

test "the untested ones are counted exactly, however many there are" {
  plan = plan_with(List.filled_by(70, n => "switch s{n} off on\n").join(""))
  expect to_test(plan).size == 1 + 70 + 70 * 69 / 2
  expect untested(plan) == "1180591620717411300938"  // 2^70 - 2486
}
