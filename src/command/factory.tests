// What the command reports about wires that are marked as the factory's.
import server/scenarios { run_command, write_file }
import ../main { check, with_tool }

pub const factory_lights = """
  battery 12V
  switch lights off side
  wire brown 35A battery A1 factory
  contact lights=side A1 dash
  wire red 8A dash tails factory
  lamp tail 5W tails ground
  operate tail when lights=side

  """

test "unprotected factory wires are only counted, once each, and the plan passes" with scenarios {
  with_tool(() => {
    result = run_command("-", input: factory_lights)
    expect result.exit_code == 0
    expect result.stdout == """
      Found no faults in 2 tested combinations.
      Faults left out for factory wires: 2.
      Wires protected on every tested path: 0 of 2.
      Every combination of the switches was tested.

      """
  })
}

test "the mark doesn't cover a wire that's added behind a factory wire" with scenarios {
  with_tool(() => {
    result = run_command(
      "-",
      input: factory_lights + """
        wire yellow 5A dash map+
        lamp map 5W map+ ground
        operate map when lights=side
        """,
    )
    expect result.exit_code == 1
    expect result.stdout == """
      UNPROTECTED: yellow wire from dash to map+ (line 8)
        It's rated 5 A. There's no fuse on this path.
        Switches: lights=side
        Path from the battery:
          brown wire           35 A  to A1    line 3
          contact lights=side        to dash  line 4
          yellow wire           5 A  to map+  line 8

      Found 1 fault in 2 tested combinations.
      Faults left out for factory wires: 2.
      Wires protected on every tested path: 0 of 3.
      Every combination of the switches was tested.

      """
  })
}

test "nothing is left out for factory wires that are protected" with scenarios {
  with_tool(() => {
    result = check("""
      fuse F1 8A battery box
      wire purple 8A box factory
      wire purple/white 8A factory clock+ FACTORY # as built
      accessory clock 1W clock+ ground
      operate clock
      """)
    expect result.exit_code == 0
    expect result.stdout == """
      Found no faults in 1 tested combination.
      Wires protected on every tested path: 2 of 2.
      Every combination of the switches was tested.

      """
  })
}

test "a factory wire is still listed if no path reaches it" with scenarios {
  with_tool(() => {
    result = check("""
      switch ignition off on
      wire brown 35A battery A1 factory
      fuse F1 15A A1 A2
      contact ignition=on A2 key
      relay main 0.15A key ground
      contact main=on A2 out
      wire green 8A out wiper+ factory
      motor wiper 4A wiper+ ground
      wire green/black 8A spare heater+ factory
      motor heater 3A heater+ ground
      operate main wiper heater when ignition=on
      """)
    expect result.exit_code == 1
    expect result.stdout == """
      NOT WORKING: these should be on, but get half of the voltage or less
        motor heater from heater+ to ground (line 11) gets 0 V of 12 V
          Switches: ignition=on
          Relays on: main

      NOT TESTED: no tested path from the battery reaches these wires
        green/black wire from spare to heater+ (line 10)

      LOOSE ENDS: only one part is on each of these terminals, so check the spelling
        spare (line 10)

      Found no faults in 2 tested combinations.
      Faults left out for factory wires: 2.
      Loads not working: 1.
      Wires protected on every tested path: 0 of 3.
      Every combination of the switches was tested.
      Relays can stay in, so another order of switching could have a fault.

      """
  })
}

test "a factory wire is printed as any other in the path of a fault" with scenarios {
  with_tool(() => {
    result = check("""
      wire brown 35A battery A1 factory
      fuse F1 15A A1 A2
      wire purple 17.5A A2 radio+
      accessory radio 2A radio+ ground
      """)
    expect result.exit_code == 1
    expect result.stdout == """
      POWERED BY MISTAKE: accessory radio from radio+ to ground (line 5)
        It gets 12 V of 12 V.
        Switches: all at rest
        Path from the battery:
          brown wire         35 A  to A1      line 2
          fuse F1            15 A  to A2      line 3
          purple wire      17.5 A  to radio+  line 4
          accessory radio     2 A  to ground  line 5

      Found 1 fault in 1 tested combination.
      Faults left out for factory wires: 1.
      Wires protected on every tested path: 1 of 2.
      Every combination of the switches was tested.

      """
  })
}

// The owner is told of every wire that's overloaded, marked or not.
test "a factory wire that an added fan overloads still has that fault" with scenarios {
  with_tool(() => {
    write_file("car", factory_lights + "motor fan 10A tails ground\noperate fan when lights=side")
    result = run_command(each("car", "car --only lights=side"))
    expect result.exit_code == 1
    expect result.stdout.contains("OVERLOADED: red wire from dash to tails (line 5)\n")
    expect result.stdout.contains("\nFound 1 fault in ")
    expect result.stdout.contains("\nFaults left out for factory wires: 2.\n")
  })
}

test "a short through nothing but factory wires is still a fault" with scenarios {
  with_tool(() => {
    result = check("wire brown 35A battery ground factory")
    expect result.exit_code == 1
    expect result.stdout == """
      SHORT: battery to ground, with no load between
        There's no fuse on this path.
        Switches: all at rest
        Path from the battery:
          brown wire  35 A  to ground  line 2

      Found 1 fault in 1 tested combination.
      Faults left out for factory wires: 1.
      A short keeps the loads and currents from being checked in 1 of them.
      Wires protected on every tested path: 0 of 1.
      Every combination of the switches was tested.

      """
  })
}

test "a mark hides a missing fuse on a feed that's added to its wire" with scenarios {
  with_tool(() => {
    result = check("""
      fuse F1 8A battery box
      wire purple 8A box clock+ factory
      accessory clock 1W clock+ ground
      operate clock
      fuse F2 35A battery spare
      wire brown 35A spare box
      """)
    expect result.exit_code == 0
    expect result.stdout == """
      Found no faults in 1 tested combination.
      Faults left out for factory wires: 1.
      Wires protected on every tested path: 1 of 2.
      Every combination of the switches was tested.

      """
  })
}
