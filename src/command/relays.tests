// What the command reports about relays.
import server/scenarios { run_command }
import ../main { check, with_tool }

test "a fan on a relay passes, with a warning about other orders" with scenarios {
  with_tool(() => {
    result = check("""
      switch ignition off on
      switch thermostat cold hot
      fuse F1 15A battery box
      contact ignition=on box key
      wire white 17.5A key dash
      contact thermostat=hot dash stat
      relay fan-relay 0.15A stat ground
      contact fan-relay=on box out
      wire green 17.5A out fan+
      motor fan 90W fan+ ground
      operate fan-relay fan when ignition=on thermostat=hot
      """)
    expect result.exit_code == 0
    expect result.stdout == """
      Found no faults in 4 tested combinations.
      Wires protected on every tested path: 2 of 2.
      Every combination of the switches was tested.
      Relays can stay in, so another order of switching could have a fault.

      """
  })
}

test "a relay that cuts its own feed chatters" with scenarios {
  with_tool(() => {
    result = check("""
      switch horn off on
      fuse F1 8A battery box
      contact horn=on box push
      wire purple 8A push pin
      contact horn-relay=off pin coil
      relay horn-relay 0.15A coil ground
      operate horn-relay when horn=on
      """)
    expect result.exit_code == 1
    expect result.stdout == """
      CHATTERS: relay horn-relay from coil to ground (line 7)
        It pulls in and drops out without settling.
        Switches: horn=on
        Path from the battery:
          fuse F1                    8 A  to box     line 3
          contact horn=on                 to push    line 4
          purple wire                8 A  to pin     line 5
          contact horn-relay=off          to coil    line 6
          relay horn-relay        0.15 A  to ground  line 7

      Found 1 fault in 2 tested combinations.
      Chatter keeps the loads and currents from being checked in 1 of them.
      Wires protected on every tested path: 1 of 1.
      Every combination of the switches was tested.
      Relays can stay in, so another order of switching could have a fault.

      """
  })
}

test "a short is found in the round before a relay clears it" with scenarios {
  with_tool(() => {
    result = check("""
      switch override off on
      fuse F1 15A battery box
      contact override=on box dash
      wire yellow 17.5A dash fan+
      motor fan 90W fan+ ground
      relay fan-brake 0.15A dash ground
      contact fan-brake=off fan+ ground
      operate fan fan-brake when override=on
      """)
    expect result.exit_code == 1
    expect result.stdout == """
      SHORT: battery to ground, with no load between
        The smallest fuse on this path is F1, 15 A.
        Switches: override=on
        Path from the battery:
          fuse F1                  15 A  to box     line 3
          contact override=on            to dash    line 4
          yellow wire            17.5 A  to fan+    line 5
          contact fan-brake=off          to ground  line 8

      Found 1 fault in 2 tested combinations.
      A short keeps the loads and currents from being checked in 1 of them.
      Wires protected on every tested path: 1 of 1.
      Every combination of the switches was tested.
      Relays can stay in, so another order of switching could have a fault.

      """
  })
}

test "a fault and a load that doesn't work say which relays are on" with scenarios {
  with_tool(() => {
    result = check("""
      switch cooling off on
      fuse F1 25A battery box
      contact cooling=on box dash
      relay upper 0.15A dash mid
      relay lower 0.15A mid ground
      contact upper=on box link
      contact lower=on link out
      wire green 5A out fan+
      motor fan 90W fan+ ground
      contact upper=off dash pilot+
      lamp pilot 2W pilot+ ground
      operate upper lower fan pilot when cooling=on
      """)
    expect result.exit_code == 1
    expect result.stdout == """
      OVERLOADED: green wire from out to fan+ (line 9)
        It's rated 5 A and carries 7.5 A.
        On at the time: relay upper, relay lower, motor fan
        Switches: cooling=on
        Relays on: upper, lower
        Path from the battery:
          fuse F1           25 A  to box     line 3
          contact upper=on        to link    line 7
          contact lower=on        to out     line 8
          green wire         5 A  to fan+    line 9
          motor fan         90 W  to ground  line 10

      UNPROTECTED: green wire from out to fan+ (line 9)
        It's rated 5 A. The smallest fuse on this path is F1, 25 A.
        Switches: cooling=on
        Relays on: upper, lower
        Path from the battery:
          fuse F1           25 A  to box   line 3
          contact upper=on        to link  line 7
          contact lower=on        to out   line 8
          green wire         5 A  to fan+  line 9

      NOT WORKING: these should be on, but get half of the voltage or less
        lamp pilot from pilot+ to ground (line 12) gets 0 V of 12 V
          Switches: cooling=on
          Relays on: upper, lower

      Found 2 faults in 2 tested combinations.
      Loads not working: 1.
      Wires protected on every tested path: 0 of 1.
      Every combination of the switches was tested.
      Relays can stay in, so another order of switching could have a fault.

      """
  })
}

test "a relay that gets too little doesn't pull in" with scenarios {
  with_tool(() => {
    result = check("""
      switch cooling off on
      fuse F1 15A battery box
      contact cooling=on box dash
      lamp pilot 2W dash coil
      relay fan-relay 0.3A coil ground
      contact fan-relay=on box out
      wire green 17.5A out fan+
      motor fan 90W fan+ ground
      operate pilot fan-relay fan when cooling=on
      """)
    expect result.exit_code == 1
    expect result.stdout == """
      NOT WORKING: these should be on, but get half of the voltage or less
        relay fan-relay from coil to ground (line 6) gets 4.3 V of 12 V
          Switches: cooling=on
        motor fan from fan+ to ground (line 9) gets 0 V of 12 V
          Switches: cooling=on

      NOT TESTED: no tested path from the battery reaches these wires
        green wire from out to fan+ (line 8)

      Found no faults in 2 tested combinations.
      Loads not working: 2.
      Wires protected on every tested path: 0 of 1.
      Every combination of the switches was tested.
      Relays can stay in, so another order of switching could have a fault.

      """
  })
}

test "a relay that stays in through a warning lamp is found after the key is turned off"
    with scenarios {
  with_tool(() => {
    result = check("""
      switch ignition off on
      fuse F1 8A battery box
      contact ignition=on box key
      relay main 0.3A key ground
      contact main=on box feed
      wire green 8A feed radio+
      accessory radio 2A radio+ ground
      lamp warning 2W feed key
      operate main radio when ignition=on
      """)
    expect result.exit_code == 1
    expect result.stdout == """
      POWERED BY MISTAKE: relay main from key to ground (line 5)
        It gets 4.3 V of 12 V, by a back path through lamp warning.
        Switches: ignition=on then all at rest
        Relays on: main
        Path from the battery:
          fuse F1            8 A  to box     line 3
          contact main=on         to feed    line 6
          lamp warning       2 W  to key     line 9
          relay main       0.3 A  to ground  line 5

      POWERED BY MISTAKE: accessory radio from radio+ to ground (line 8)
        It gets 12 V of 12 V.
        Switches: ignition=on then all at rest
        Relays on: main
        Path from the battery:
          fuse F1          8 A  to box     line 3
          contact main=on       to feed    line 6
          green wire       8 A  to radio+  line 7
          accessory radio  2 A  to ground  line 8

      POWERED BY MISTAKE: lamp warning from feed to key (line 9)
        It gets 7.7 V of 12 V, by a back path through relay main.
        Switches: ignition=on then all at rest
        Relays on: main
        Path from the battery:
          fuse F1            8 A  to box     line 3
          contact main=on         to feed    line 6
          lamp warning       2 W  to key     line 9
          relay main       0.3 A  to ground  line 5

      Found 3 faults in 2 tested combinations.
      Wires protected on every tested path: 1 of 1.
      Every combination of the switches was tested.
      Relays can stay in, so another order of switching could have a fault.

      """
  })
}

pub const latch = """
  battery 12V
  switch ignition off on
  switch button off on
  fuse F1 8A battery box
  contact ignition=on box key
  contact button=on key coil
  contact latch=on key coil
  relay latch 0.15A coil ground
  wire white/black 8A coil window
  accessory demister 5A window ground
  operate latch demister when ignition=on latch=on
  combination press ignition=on button=on

  """

test "a latch that's wanted passes" with scenarios {
  with_tool(() => {
    expect run_command("-", input: latch).exit_code == 0
    unwanted = run_command("-", input: latch.replace("latch=on\ncomb", "button=on\ncomb"))
    expect unwanted.exit_code == 1
    expect unwanted.stdout.contains("Switches: ignition=on button=on then ignition=on (the others")
  })
}

test "a latch that never lets go is only found by a line that names the ignition" with scenarios {
  with_tool(() => {
    result = check("""
      switch ignition off on
      switch button off on
      fuse F1 8A battery box
      contact ignition=on box key
      contact button=on key coil
      contact latch=on box coil
      relay latch 0.15A coil ground
      wire white 8A coil window
      accessory demister 5A window ground
      operate latch when latch=on
      operate demister when ignition=on latch=on
      """)
    expect result.exit_code == 1
    expect result.stdout == """
      POWERED BY MISTAKE: accessory demister from window to ground (line 10)
        It gets 12 V of 12 V.
        Switches: ignition=on button=on then button=on (the others at rest)
        Relays on: latch
        Path from the battery:
          fuse F1             8 A  to box     line 4
          contact latch=on         to coil    line 7
          white wire          8 A  to window  line 9
          accessory demister  5 A  to ground  line 10

      Found 1 fault in 4 tested combinations.
      Wires protected on every tested path: 1 of 1.
      Every combination of the switches was tested.
      Relays can stay in, so another order of switching could have a fault.

      """
  })
}
