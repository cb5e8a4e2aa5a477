import ./combinations
import ./helpers { outline, plan_of }

// A line for each fault of one kind, with its switch positions and its path.
fn found(lines: Str, is_wanted: fn(Problem) -> Bool) -> List<Text> {
  plan = plan_of(lines)
  survey = Survey.of(plan, combinations.to_test(plan))
  survey.faults.filter(fault => is_wanted(fault.problem)).map(fault => {
    positions = fault.combination.moves.map(move => {
      switch = plan.switches[move.switch]
      "{switch.name}={switch.positions[move.position]}"
    })

    "{positions.join(" ")}: {outline(plan, fault.path)}"
  })
}

fn shorts(lines: Str) -> List<Text> { found(lines, problem => problem is :short) }

const switches = "switch a off on\nswitch b off on\nswitch c off on\n"

test "a short is reported once, in its simplest combination" {
  expect shorts(switches + "wire brown 8A battery x\ncontact b=on x ground") == ["b=on: brown b"]
  expect shorts(switches + "wire brown 8A ground battery") == [": brown"]
  expect shorts(switches + "contact a=on battery x\ncontact c=on x ground") == ["a=on c=on: a c"]
}

test "a load isn't a short, and nor are two positions of one switch" {
  expect shorts("lamp tail 5W battery ground") == []
  expect shorts(switches + "contact a=off battery x\ncontact a=on x ground") == []
}

test "a short that needs three switches is found if they're named" {
  wiring = switches + "contact a=on battery x\ncontact b=on x y\ncontact c=on y ground\n"
  expect shorts(wiring) == []
  expect shorts(wiring + "combination all a=on b=on c=on") == ["a=on b=on c=on: a b c"]
}

test "a fused short doesn't hide one with no fuse" {
  expect shorts(
    switches + """
      fuse F1 8A battery ground
      wire brown 8A battery x
      contact a=on x ground
      """
  ) == [": F1", "a=on: brown a"]
}
