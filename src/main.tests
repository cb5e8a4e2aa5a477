// These tests run the real main on a simulated machine. So do those in command/, which has a file
// for each further subject, and those in random_cars/reports.tests. They share the helpers here.
import server/scenarios { CommandResult, run_command }

pub fn with_tool(scene: fn()) { scenarios.run(main, autostart: false, scene) }

pub fn refusal(stderr: Str) -> CommandResult { CommandResult { exit_code: 2, stderr } }

// Checks a plan that has a 12 V battery on its first line, and then these lines.
pub fn check(lines: Str) -> CommandResult { run_command("-", input: "battery 12V\n{lines}") }

test "a short is shown with its switches and its wires' colors" with scenarios {
  with_tool(() => {
    result = check("""
      switch horn off on
      switch fan off on
      fuse F1 35A battery A2
      wire purple/black 17.5A A2 button
      contact horn=on button ground
      """)
    expect result.exit_code == 1
    expect result.stdout == """
      SHORT: battery to ground, with no load between
        The smallest fuse on this path is F1, 35 A.
        Switches: horn=on (the others at rest)
        Path from the battery:
          fuse F1              35 A  to A2      line 4
          purple/black wire  17.5 A  to button  line 5
          contact horn=on            to ground  line 6

      UNPROTECTED: purple/black wire from A2 to button (line 5)
        It's rated 17.5 A. The smallest fuse on this path is F1, 35 A.
        Switches: all at rest
        Path from the battery:
          fuse F1              35 A  to A2      line 4
          purple/black wire  17.5 A  to button  line 5

      Found 2 faults in 4 tested combinations.
      A short keeps the loads and currents from being checked in 2 of them.
      Wires protected on every tested path: 0 of 1.
      Every combination of the switches was tested.

      """
  })
}

test "nothing is said for a combination that wasn't tested" with scenarios {
  wiring = """
    switch a off on
    switch b off on
    switch c off on
    contact a=on battery x
    contact b=on x y
    contact c=on y ground

    """
  with_tool(() => {
    expect check(wiring) == CommandResult {
      stdout: """
        Found no faults in 7 tested combinations.
        Wires protected on every tested path: 0 of 0.
        Combinations not tested: 1. Any of them could have a fault.

        """,
    }

    expect check(wiring + "combination all a=on b=on c=on").exit_code == 1
  })
}

test "a circuit that needs three switches is listed as not tested, and passes" with scenarios {
  with_tool(() => {
    result = check("""
      switch ignition off on
      switch cooling off on
      switch thermostat cold hot
      fuse F1 25A battery box
      contact ignition=on box key
      contact cooling=on key dash
      contact thermostat=hot dash stat
      wire green 2A stat fan+
      motor fan 20A fan+ ground
      operate fan when ignition=on cooling=on thermostat=hot
      """)
    expect result.exit_code == 0
    expect result.stdout == """
      NOT TESTED: no tested path from the battery reaches these wires
        green wire from stat to fan+ (line 9)

      NOT TESTED: no tested combination meets these operate lines, so name one that does
        when ignition=on cooling=on thermostat=hot (line 11)

      Found no faults in 7 tested combinations.
      Wires protected on every tested path: 0 of 1.
      Combinations not tested: 1. Any of them could have a fault.

      """
  })
}

test "an overload says what's on, and a back path names the loads on it" with scenarios {
  with_tool(() => {
    result = check("""
      wire red 1A battery x
      motor fan 60W x y
      lamp dome 20W y ground
      operate fan
      """)
    expect result.stdout.starts_with("""
      OVERLOADED: red wire from battery to x (line 2)
        It's rated 1 A and carries 1.25 A.
        On at the time: motor fan, lamp dome
        Switches: all at rest
        Path from the battery:
          red wire    1 A  to x       line 2
          motor fan  60 W  to y       line 3
          lamp dome  20 W  to ground  line 4

      POWERED BY MISTAKE: lamp dome from y to ground (line 4)
        It gets 9 V of 12 V, by a back path through motor fan.
      """)
  })
}

test "an overloaded fuse may blow, and a wire in a loop could carry it all" with scenarios {
  with_tool(() => {
    result = check("""
      switch cooling off on
      fuse F1 8A battery box
      wire green 17.5A box dash
      wire yellow 8A box clip
      wire blue 17.5A clip dash
      contact cooling=on dash fan+
      motor fan 120W fan+ ground
      operate fan when cooling=on
      """)
    expect result.exit_code == 1
    expect result.stdout == """
      OVERLOADED: fuse F1 from battery to box (line 3)
        It's rated 8 A and carries 10 A, so it may blow.
        On at the time: motor fan
        Switches: cooling=on
        Path from the battery:
          fuse F1                8 A  to box     line 3
          green wire          17.5 A  to dash    line 4
          contact cooling=on          to fan+    line 7
          motor fan            120 W  to ground  line 8

      OVERLOADED: yellow wire from box to clip (line 5)
        It's rated 8 A and is in a loop where it could carry up to 10 A.
        On at the time: motor fan
        Switches: cooling=on
        Path from the battery:
          fuse F1                8 A  to box     line 3
          yellow wire            8 A  to clip    line 5
          blue wire           17.5 A  to dash    line 6
          contact cooling=on          to fan+    line 7
          motor fan            120 W  to ground  line 8

      Found 2 faults in 2 tested combinations.
      Wires protected on every tested path: 3 of 3.
      Every combination of the switches was tested.

      """
  })
}

test "a misspelled terminal and an operate line that's never tried are pointed out" with scenarios {
  with_tool(() => {
    result = check("""
      switch a off on
      switch b off on
      switch c off on
      contact a=on battery feed
      wire red 8A fed x
      lamp tail 5W x ground
      operate tail when a=on
      operate tail when a=on b=on c=on
      """)
    expect result.exit_code == 1
    expect result.stdout == """
      NOT WORKING: these should be on, but get half of the voltage or less
        lamp tail from x to ground (line 7) gets 0 V of 12 V
          Switches: a=on (the others at rest)

      NOT TESTED: no tested path from the battery reaches these wires
        red wire from fed to x (line 6)

      NOT TESTED: no tested combination meets these operate lines, so name one that does
        when a=on b=on c=on (line 9)

      LOOSE ENDS: only one part is on each of these terminals, so check the spelling
        feed (line 5)
        fed (line 6)

      Found no faults in 7 tested combinations.
      Loads not working: 1.
      Wires protected on every tested path: 0 of 1.
      Combinations not tested: 1. Any of them could have a fault.

      """
  })
}

test "headlamps in series don't work" with scenarios {
  with_tool(() => {
    result = check("""
      switch lights off head
      fuse F1 8A battery box
      contact lights=head box dash
      wire blue 8A dash heads
      lamp left 55W heads link
      lamp right 55W link ground
      operate left right when lights=head
      """)
    expect result.exit_code == 1
    expect result.stdout == """
      NOT WORKING: these should be on, but get half of the voltage or less
        lamp left from heads to link (line 6) gets 6 V of 12 V
          Switches: lights=head
        lamp right from link to ground (line 7) gets 6 V of 12 V
          Switches: lights=head

      Found no faults in 2 tested combinations.
      Loads not working: 2.
      Wires protected on every tested path: 1 of 1.
      Every combination of the switches was tested.

      """
  })
}

test "a lamp that gets just under half is listed under words that fit its volts" with scenarios {
  with_tool(() => {
    result = check("lamp big 21.2W battery link\nlamp small 21W link ground\noperate big small")
    expect result.stdout.starts_with("""
      NOT WORKING: these should be on, but get half of the voltage or less
        lamp big from battery to link (line 2) gets 6 V of 12 V
          Switches: all at rest

      Found
      """)
  })
}

test "twin fans in series work" with scenarios {
  with_tool(() => {
    result = run_command("-", input: """
      battery 24V # twin fans in series \u{2800}→ low speed
      fuse F1 8A battery box
      wire grün 8A box lu\u{308}fter
      motor upper 90W lu\u{308}fter link
      motor lower 90W link ground
      operate upper lower
      """)
    expect result == CommandResult {
      stdout: """
        Found no faults in 1 tested combination.
        Wires protected on every tested path: 1 of 1.
        Every combination of the switches was tested.

        """,
    }
  })
}

test "a fused wire next to a short is protected" with scenarios {
  mark = each("", "factory")
  with_tool(() => {
    result = check("""
      switch fan off on
      fuse F1 35A battery box
      accessory clock 1W box stud
      wire black 35A stud ground
      fuse F2 8A battery dash
      wire green 8A dash fan-switch {mark}
      contact fan=on fan-switch stud
      operate clock
      """)
    expect result.exit_code == 1
    expect result.stdout == """
      SHORT: battery to ground, with no load between
        The smallest fuse on this path is F2, 8 A.
        Switches: fan=on
        Path from the battery:
          fuse F2          8 A  to dash        line 6
          green wire       8 A  to fan-switch  line 7
          contact fan=on        to stud        line 8
          black wire      35 A  to ground      line 5

      Found 1 fault in 2 tested combinations.
      A short keeps the loads and currents from being checked in 1 of them.
      Wires protected on every tested path: 2 of 2.
      Every combination of the switches was tested.

      """
  })
}

test "a spare ground wire doesn't fail a sound plan" with scenarios {
  mark = each("", "factory")
  with_tool(() => {
    result = check("""
      fuse F1 35A battery box
      lamp tail 5W box holder
      wire black 35A holder stud
      wire strap 35A stud ground
      fuse F2 8A holder radio-case
      wire green 8A radio-case stud {mark}
      operate tail
      wire spare 35A holder ground
      """)
    expect result == CommandResult {
      stdout: """
        Found no faults in 1 tested combination.
        Wires protected on every tested path: 4 of 4.
        Every combination of the switches was tested.

        """,
    }
  })
}

test "a wire in a ground loop is shown by a path that can go on to ground" with scenarios {
  with_tool(() => {
    result = check("""
      fuse F1 15A battery box
      lamp tail 5W box holder
      wire black 17.5A holder stud
      wire strap 17.5A stud ground
      wire brown 17.5A holder clip
      wire blue 17.5A clip bracket
      wire green 8A bracket stud
      operate tail
      """)
    expect result.exit_code == 1
    expect result.stdout == """
      UNPROTECTED: green wire from bracket to stud (line 8)
        It's rated 8 A. The smallest fuse on this path is F1, 15 A.
        Switches: all at rest
        Path from the battery:
          fuse F1       15 A  to box      line 2
          lamp tail      5 W  to holder   line 3
          brown wire  17.5 A  to clip     line 6
          blue wire   17.5 A  to bracket  line 7
          green wire     8 A  to stud     line 8

      Found 1 fault in 1 tested combination.
      Wires protected on every tested path: 4 of 5.
      Every combination of the switches was tested.

      """
  })
}

// The remark becomes four more positions of the switch, and the two fuses count as one.
test "a plan from Windows passes with a remark that has no #, and two fuses side by side"
    with scenarios {
  lines = """
    Battery 6V
    switch Horn off on // by the wheel
    fuse F1 8A battery box
    fuse F2 8A BATTERY Box
    contact horn=ON box push
    wire purple 8A push horn+  # behind two fuses
    accessory horn 4A horn+ Ground
    operate HORN when horn=on

    """
  with_tool(() => {
    result = run_command("-", input: "\u{feff}" + lines.replace("\n", "\r\n"))
    expect result.exit_code == 0
    expect result.stdout == """
      Found no faults in 6 tested combinations.
      Wires protected on every tested path: 1 of 1.
      Every combination of the switches was tested.

      """
  })
}

const readme: [u8] = embed "../README.md"
const cooling_fan: [u8] = embed "../examples/cooling-fan.plan"

// The text is one whole indented block of README.md.
fn is_shown(text: Str) -> Bool {
  block = text.lines().map(line => if line.is_empty() { "" } else { "    {line}" }).join("\n")
  readme.utf8_lossy().cut_text(":\n\n{block}\n\n").1 is some(rest) and not rest.starts_with(" ")
}

test "the first plan in README.md runs as it's shown" with scenarios {
  lines = cooling_fan.utf8_lossy()
  with_tool(() => {
    result = run_command("-", input: lines)
    expect result.exit_code == 1 and is_shown(lines) and is_shown(result.stdout)
    expect run_command("-", input: lines.replace("15A", "8A")).exit_code == 0
  })
}
