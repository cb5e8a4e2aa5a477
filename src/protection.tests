import random
import ./combinations
import ./helpers { outline, plan_of }
import ./plan { Combination }

// The protected wires, the path to each unprotected one, and the unreached ones.
fn verdicts(lines: Str) -> Text {
  plan = plan_of(lines)
  protection =
    Protection.of(plan, combinations.to_test(plan).map(combination => Round { combination }))
  faults = protection.unprotected.values().map(fault => outline(plan, fault.path))
  "{colors(plan, protection.protected)} | {faults.join(", ")} | {colors(plan, protection.unreached)}"
}

fn colors(plan: Plan, wires: [PartId]) -> Text {
  outline(plan, wires.map(id => paths.both_ways(plan, id)[0]))
}

const lamp = "lamp tail 5W x ground\n"

test "the fuse has to come first, and be rated no higher than the wire" {
  expect verdicts(lamp + "fuse F 8A battery a\nwire red 8A a x") == "red |  | "
  expect verdicts(lamp + "fuse F 8.01A battery a\nwire red 8A a x") == " | F red | "
  expect verdicts(lamp + "wire red 8A a battery\nfuse F 1A a x") == " | red | "
  expect verdicts(lamp + "fuse F 5A battery a\nfuse G 35A a b\nwire red 8A b x") == "red |  | "
}

test "one way around the fuse is enough, even from the wire's far end" {
  wiring = lamp + "fuse F 8A battery a\nwire red 8A a x\nswitch s off on\nswitch t off on\n"
  expect verdicts(wiring + "contact s=on battery b\ncontact t=on b x") == " | s t red | "
  expect verdicts(wiring + "lamp warning 2W battery a") == " | warning red | "
}

test "a wire that's never reached isn't called protected" {
  expect verdicts(lamp + "fuse F 8A battery a\nwire red 8A b x") == " |  | red"
}

test "a path goes down a ground wire, but not back up another" {
  expect verdicts("""
    fuse big 35A battery a
    lamp head 60W a splice
    wire shared 8A splice ground
    fuse small 5A battery b
    wire red 8A b c
    lamp side 5W c d
    wire black 8A d splice
    lamp back 5W splice b
    """)
    == "red black | big head shared | "
}

test "both of two ground wires may take the current" {
  wiring = "lamp head 60W battery a\nwire one 8A a ground\nwire two 8A a b\nwire three 8A ground b"
  expect verdicts(wiring) == " | head one, head two, head two three | "
}

test "a short doesn't make a wire count as protected" {
  expect verdicts("""
    switch s off on
    fuse F 8A battery a
    wire red 8A a b
    contact s=on battery a
    contact s=on battery ground
    """)
    == " | s red | "
}

test "a path in a ground loop crosses the wire the way that can get to ground" {
  expect verdicts("""
    lamp head 60W battery a
    wire near 8A a b
    wire strap 8A b ground
    wire long 8A a c
    wire far 8A c d
    wire back 8A d b
    wire spare 8A a ground
    """)
    .contains(", head long far back")
}

// A square of ground wires, with a lamp at one terminal and a strap at another.
fn grid(side: Int, lamp_at: Int, strap_at: Int) -> Text {
  var lines = "lamp head 60W battery g{lamp_at}\nwire strap 8A g{strap_at} ground\n"
  for at in 0..side * side {
    if at % side > 0 { lines.add("wire across 8A g{at - 1} g{at}\n") }
    if at >= side { lines.add("wire down 8A g{at - side} g{at}\n") }
  }

  lines
}

test "a large tangle with no fuse in it is settled" {
  var rng = random.new(u64(each(0..8)))
  lines = grid(20, rng.below(400), rng.below(400)).lines().filter(line => {
    not (line.contains("across") or line.contains("down")) or rng.below(4) > 0
  })

  protection =
    Protection.of(plan_of(lines.join("\n")), [Round { combination: Combination { moves: [] } }])
  expect protection.unprotected.all((_, fault) => fault.problem is :unprotected(_, false))
}

// The way to the green wire and the way on from its fuse would have to cross.
fn crossed_grid(side: Int) -> Text {
  grid(side, 0, side - 1) + "wire green 8A g{side * side - 1} z\nfuse F 8A z g{side * (side - 1)}\n"
}

test "a tangle with a fuse in it is settled if it's small, and otherwise errs on the safe side" {
  expect verdicts(crossed_grid(5)).starts_with("green | ")
  expect verdicts(crossed_grid(12)).starts_with(" | ")
}

const shorted = "wire brown 35A battery box\nwire strap 35A box ground\n"

test "a path can't get to ground by way of shorted wiring that it has already passed" {
  wiring = shorted + "lamp warning 2W box a\nwire red 8A a b\nfuse F 8A b box\n"
  expect verdicts(wiring) == "red | brown, brown strap | "
  expect verdicts(wiring + "fuse G 8A b ground") == " | brown, brown strap, brown warning red | "
}

test "a wire that a short's wiring feeds directly isn't shown by a shorter path through a load" {
  expect verdicts(shorted + "wire red 35A box a\nwire thin 8A a b\nlamp warning 2W battery a")
    .contains("brown red thin")
}

test "a wire that's ruled out in one round is still found in another" {
  wiring = """
    switch s off on
    lamp tail 5W battery holder
    wire black 35A holder stud
    wire strap 35A stud ground
    wire spare 35A holder ground
    fuse F 8A holder case
    wire green 8A case stud

    """
  expect verdicts(wiring).starts_with("green | ")
  other_way = each("contact s=on case ground", "contact s=on battery x\nlamp dome 5W x stud")
  expect verdicts(wiring + other_way).starts_with(" | ")
}
