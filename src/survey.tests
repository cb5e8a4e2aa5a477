import ./faults { Problem }
import ./helpers { outline, plan_of, survey_of }
import ./parse

// A line for each fault of one kind, with its switch positions and its path.
fn found(lines: Str, is_wanted: fn(Problem) -> Bool) -> List<Text> {
  plan = plan_of(lines)
  survey = survey_of(plan)
  survey.faults.filter(fault => is_wanted(fault.problem)).map(fault => {
    positions = fault.round.combination.moves.map(move => {
      switch = plan.switches[move.switch]
      "{switch.name}={switch.positions[move.position]}"
    })

    "{positions.join(" ")}: {outline(plan, fault.path)}"
  })
}

fn shorts(lines: Str) -> List<Text> { found(lines, problem => problem is :short) }

const switches = "switch a off on\nswitch b off on\nswitch c off on\n"

test "a short is reported once, in its simplest combination" {
  expect shorts(switches + "wire brown 8A battery x\ncontact b=on x ground") == ["b=on: brown b"]
  expect shorts(switches + "wire brown 8A ground battery") == [": brown"]
  expect shorts(switches + "contact a=on battery x\ncontact c=on x ground") == ["a=on c=on: a c"]
}

test "a load isn't a short, and nor are two positions of one switch" {
  expect shorts("lamp tail 5W battery ground") == []
  expect shorts(switches + "contact a=off battery x\ncontact a=on x ground") == []
}

test "a short that needs three switches is found if they're named" {
  wiring = switches + "contact a=on battery x\ncontact b=on x y\ncontact c=on y ground\n"
  expect shorts(wiring) == []
  expect shorts(wiring + "combination all a=on b=on c=on") == ["a=on b=on c=on: a b c"]
}

test "a fused short doesn't hide one with no fuse" {
  expect shorts(
    switches + """
      fuse F1 8A battery ground
      wire brown 8A battery x
      contact a=on x ground
      """
  ) == [": F1", "a=on: brown a"]
}

fn strays(lines: Str) -> List<Text> { found(lines, problem => problem is :stray_power(_, _)) }

test "a load may be on whenever any of its operate lines applies" {
  wiring = switches + "contact a=on battery x\ncontact b=on battery x\nlamp dome 5W x ground\n"
  expect strays(wiring) == ["a=on: a dome", "b=on: b dome"]
  expect strays(wiring + "operate dome when a=on") == ["b=on: b dome"]
  expect strays(wiring + "operate dome when a=on b=on") == ["a=on: a dome", "b=on: b dome"]
  expect strays(wiring + "operate dome when a=on\noperate dome when b=on") == []
  expect strays(wiring + "operate dome") == []
}

test "a glow by one path doesn't hide the full voltage by another" {
  expect strays("""
    switch lights off on
    lamp warning 2W battery x
    accessory radio 10W x ground
    contact lights=on battery x
    operate warning when lights=off
    """)
    == [": warning radio", "lights=on: lights radio"]
}

test "a stop lamp with no ground lights the tail lamps from behind" {
  wiring = """
    switch brake off on
    switch lights off on
    contact brake=on battery stops
    contact lights=on battery tails
    lamp stop 21W stops holder
    lamp tail 5W tails holder
    lamp other-tail 5W tails ground
    operate stop when brake=on
    operate tail other-tail when lights=on

    """
  expect strays(wiring)
    == ["brake=on: brake stop tail other-tail", "brake=on: brake stop tail other-tail"]
  expect strays(wiring + "wire black 8A holder ground") == []
}

test "a load is on from a tenth of the voltage" {
  wiring = "lamp warning 2W battery x\noperate warning\n"
  expect strays(wiring + "lamp flasher 18W x ground") == [": warning flasher"]
  expect strays(wiring + "lamp flasher 18.01W x ground") == []
}

test "a path goes the way that the current does, even if another is shorter" {
  expect strays("""
    wire brown 8A battery p
    wire red 8A p q
    lamp feed 50W q high
    lamp across 1W high low
    lamp drain 50W low ground
    lamp trickle 1W battery low
    lamp leak 1W high ground
    operate feed drain trickle leak
    """)
    == [": brown red feed across drain"]
}

test "a path doesn't cross a lamp that has the same voltage at both ends" {
  expect strays("""
    lamp left 5W battery l
    lamp left-rear 21W l ground
    wire brown 8A battery p
    wire red 8A p q
    lamp right 5W q r
    lamp right-rear 21W r ground
    lamp across 2W l r
    operate left left-rear right
    """)
    == [": brown red right right-rear"]
}

fn overloads(lines: Str) -> List<Text> { found(lines, problem => problem is :overload(_)) }

fn overload_amps(lines: Str) -> List<Text> {
  plan = plan_of(lines)
  survey_of(plan).faults.filter_map(fault => {
    if fault.problem is :overload(overload) { overload.amps.text() } else { none }
  })
}

test "a wire may carry its rating, and no more" {
  wiring = "wire red 0.3A battery x\nlamp a 0.1A x ground\nlamp b 0.2A x ground\n"
  expect overloads(wiring) == []
  expect overload_amps(wiring + "lamp c 0.01W x ground") == ["0.31"]
}

test "an overload is reported where it's worst" {
  wiring = switches + """
    fuse F1 10A battery box
    wire green 5A box feed
    contact a=on feed x
    motor wipers 6A x ground
    contact b=on feed y
    motor fan 7A y ground
    """
  expect overloads(wiring) == ["a=on b=on: F1 green a wipers", "a=on b=on: F1 green a wipers"]
  expect overload_amps(wiring) == ["13.00", "13.00"]
}

test "a shared ground wire carries the sum, and a wire between two loads their current" {
  expect overloads("lamp a 4A battery x\nlamp b 4A battery x\nwire black 5A ground x")
    == [": a black"]
  series = "lamp a 12A battery x\nwire red 5A x y\nlamp b 12A y ground"
  expect overloads(series) == [": a red b"]
  expect overload_amps(series) == ["6.00"]
}

test "each wire of a loop has to be able to carry it all, but not a loop that leads nowhere" {
  expect overloads("""
    wire thick 30A battery x
    wire thin 5A battery y
    wire link 30A y x
    motor fan 10A x ground
    wire idle 1A x z
    wire idle 1A z x
    """)
    == [": thin link fan"]
}

test "a lamp that should be on needs more than half of the voltage, and any other load half" {
  kind = each("lamp", "motor", "accessory", "relay")
  plan = plan_of("""
    {kind} a 5W battery x
    {kind} b 5W x ground
    {kind} c 5W battery y
    {kind} d 5.01W y ground
    {kind} e 5W battery z
    operate e d c b a
    """)
  survey = survey_of(plan)
  expected: List<PartId> = if kind == "lamp" { [0, 1, 3, 4] } else { [3, 4] }
  expect survey.failures.map(failure => failure.load) == expected
  expect survey.faults.is_empty() and survey.has_problems()
}

type LoadSize = tiny | usual | huge

// Survey.of panics if it can't trace a fault's path, so this only has to run it.
test "the smallest and largest loads together can still be traced" (
  loads: List<(u8, u8, LoadSize)>,
) {
  names: List<Text> = ["battery", "ground", "a", "b", "c", "d", "e", "f"]
  var text =
    "battery 24V\nwire red 0.01A battery a\nwire black 0.01A b ground\nwire blue 0.01A c d\n"
  for id, (from, to, size) in loads {
    draw = match size {
      :tiny => "0.01W"
      :usual => "21W"
      :huge => "10000A"
    }

    if from % 8 != to % 8 {
      text.add("lamp l{id} {draw} {names[from % 8]} {names[to % 8]}\n")
    }
  }

  plan = parse.read_plan(text)
  expect survey_of(plan).shorted_count == 0
}

test "only the relays that keep moving chatter, and each is reported once" {
  wiring = switches + """
    contact horn=on battery z
    relay follower 1W z ground
    relay main 1W battery ground
    contact main=on battery x
    contact horn=off x y
    relay horn 1W y ground
    """
  expect found(wiring, problem => problem is :chatter(_)) == [": horn follower", ": main horn horn"]
  survey = survey_of(plan_of(wiring))
  expect survey.chatter_count == 7 and survey.faults.size == 2
}

test "a round that passes is judged for its fuses, but not for its loads or currents" {
  wiring = """
    relay main 1W battery ground
    contact main=off battery x
    wire thin 1A x y
    motor fan 90W y ground
    operate main
    """
  expect found(wiring, _ => true) == [": main thin"]
  expect survey_of(plan_of(wiring)).protected_wires == []
}

test "an operate line that depends on a relay is only met once it has settled" {
  trouble = each("# It chatters.", "contact main=on battery ground")
  plan = plan_of("""
    {trouble}
    relay main 1W x ground
    contact main=off battery x
    operate main
    operate main when main=on
    operate main when main=off
    """)
  expect survey_of(plan).untested_duties.map(duty => duty.line) == [6, 7]
}

// The relay is still in for one round after the switch has gone from left to right.
const changeover = """
  switch s off left right
  contact s=left battery coil
  relay main 1W coil ground
  operate main when s=left
  contact main=on battery x
  contact s=right x y

  """

test "a short or an unprotected wire that lasts one round after a switch moves is found" {
  expect found(changeover + "wire thin 1A y z", _ => true) == ["s=right: main s thin"]
  survey = survey_of(plan_of(changeover + "fuse F 1A y ground"))
  expect survey.shorted_count == 1 and survey.tested.size == 3 and survey.faults.size == 1
  expect survey.faults[0].round.earlier.map(each => each.position_of(0)) == [1]
}

test "a combination that didn't settle from cold isn't followed by another" {
  wiring = changeover + "fuse F 1A y ground\ncontact s=left x ground"
  expect shorts(wiring) == ["s=left: main s"]
}
