// What the command reports with `--only`.
import server/scenarios { CommandResult, run_command, write_file }
import ../main { refusal, with_tool }
import ./factory { factory_lights }
import ./relays { latch }

test "--only tests one combination, and says what's on" with scenarios {
  with_tool(() => {
    write_file(
      "car",
      """
        battery 6V
        switch lights off on
        switch horn off on
        contact lights=on battery x
        lamp tail 5W x ground
        contact horn=on x ground
        operate tail when lights=on
        combination night lights=on
        """,
    )
    expect run_command("car --only night") == CommandResult {
      stdout: """
        Switches: lights=on (the others at rest)

        ON:
          lamp tail gets 6 V of 6 V

        Found no faults in 1 tested combination.
        Wires protected on every tested path: 0 of 0.
        Combinations not tested: 3. Any of them could have a fault.

        """,
    }

    expect run_command("car --only ''").stdout
      .starts_with("Switches: all at rest\n\nNothing is on.")
    expect run_command("car --only 'all at rest'") == run_command("car --only ''")
    expect run_command("car --only 'lights=on (the others at rest)'")
      == run_command("car --only night")
    shorted = run_command("car --only 'horn=on lights=on'")
    expect shorted.exit_code == 1
      and shorted.stdout.starts_with("Switches: lights=on horn=on\n\nSHORT")
    expect run_command("car --only day")
      == refusal("wirecheck: --only: no combination is named 'day'\n")
    expect run_command("car --only fan=on")
      == refusal("wirecheck: --only: no switch is named 'fan'\n")
  })
}

test "--only takes steps, and a latch stays in from one to the next" with scenarios {
  with_tool(() => {
    write_file("car", latch)
    result =
      run_command("car --only 'ignition=on (the others at rest) then press then ignition=on'")
    expect result.exit_code == 0
    expect result.stdout == """
      Switches: ignition=on (the others at rest) then ignition=on button=on then ignition=on (the others at rest)

      ON:
        relay latch gets 12 V of 12 V
        accessory demister gets 12 V of 12 V

      Found no faults in 1 tested combination.
      Wires protected on every tested path: 1 of 1.
      Combinations not tested: 3. Any of them could have a fault.
      Relays can stay in, so another order of switching could have a fault.

      """
    expect run_command("car --only 'press then all at rest then ignition=on'").stdout
      .contains("\n\nNothing is on.\n")
  })
}

test "--only judges the last step, or else the first that shorts or chatters" with scenarios {
  (trouble, headline) = each(("s=short", "SHORT"), ("s=buzz", "CHATTERS"))
  with_tool(() => {
    write_file(
      "car",
      """
        battery 12V
        switch s off stray short buzz
        contact s=stray battery x
        lamp dome 5W x ground
        contact s=short battery ground
        contact s=buzz battery y
        contact horn=off y z
        relay horn 1W z ground
        """,
    )
    expect run_command("car --only s=stray").exit_code == 1
    expect run_command("car --only 's=stray then s=off'").exit_code == 0

    stopped = run_command("car --only 's=stray then {trouble} then s=off'")
    expect stopped == run_command("car --only 's=stray then {trouble}'")
    expect stopped.exit_code == 1
    expect stopped.stdout.starts_with("Switches: s=stray then {trouble}\n\n{headline}: ")
    expect stopped.stdout.contains("\n  Switches: s=stray then {trouble}\n")
    expect stopped.stdout.contains("Found 1 fault in 1 tested combination.")
  })
}

test "--only counts what's left out of the combination that it judges" with scenarios {
  with_tool(() => {
    result = run_command("- --only 'all at rest'", input: factory_lights)
    expect result.exit_code == 0
    expect result.stdout == """
      Switches: all at rest

      Nothing is on.

      Found no faults in 1 tested combination.
      Faults left out for factory wires: 1.
      Wires protected on every tested path: 0 of 2.
      Combinations not tested: 1. Any of them could have a fault.

      """
  })
}

test "the earlier steps of --only add nothing to what's left out" with scenarios {
  with_tool(() => {
    result = run_command("- --only 'lights=side then all at rest'", input: factory_lights)
    expect result.stdout.contains("\nFaults left out for factory wires: 1.\n")
  })
}

test "--only stops at a short, and counts the factory wire on its path" with scenarios {
  with_tool(() => {
    write_file(
      "car.plan",
      """
        battery 12V
        switch lights off side
        switch horn off on
        wire brown 35A battery A1 factory
        contact lights=side A1 tails
        lamp tail 5W tails ground
        contact horn=on A1 ground
        operate tail when lights=side
        combination parked lights=side
        """,
    )
    result = run_command("car.plan --only 'parked then horn=on then parked'")
    expect result.exit_code == 1
    expect result.stdout == """
      Switches: lights=side (the others at rest) then horn=on (the others at rest)

      SHORT: battery to ground, with no load between
        There's no fuse on this path.
        Switches: lights=side (the others at rest) then horn=on (the others at rest)
        Path from the battery:
          brown wire       35 A  to A1      line 4
          contact horn=on        to ground  line 7

      Found 1 fault in 1 tested combination.
      Faults left out for factory wires: 1.
      A short keeps the loads and currents from being checked in 1 of them.
      Wires protected on every tested path: 0 of 1.
      Combinations not tested: 3. Any of them could have a fault.

      """
  })
}
