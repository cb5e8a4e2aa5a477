// The plans and the options that the command refuses.
import server/scenarios { run_command, write_file }
import ../main { refusal, with_tool }
import ./factory { factory_lights }
import ./relays { latch }

test "a plan that can't be read is refused" with scenarios {
  with_tool(() => {
    write_file("car", "battery 12V\nwire red\nfuse F1 8A a a\n")
    expect run_command("car") == refusal("""
      wirecheck: car:2: expected a line like 'wire COLOR 8A FROM TO'
      wirecheck: car:3: both ends are on 'a'

      """)
    expect run_command("-") == refusal("wirecheck: -: the plan needs a line like 'battery 12V'\n")
    expect run_command("-", input: [0xff]) == refusal("wirecheck: -: this isn't UTF-8 text\n")
    expect run_command("van") == refusal("wirecheck: \"van\": no such file or folder\n")
    expect run_command("").exit_code == 2
    expect run_command("--help").stdout.contains("usage")
  })
}

test "a relay can't be set like a switch" with scenarios {
  with_tool(() => {
    write_file("car", latch)
    expect run_command("car --only 'press then latch=on'")
      == refusal("wirecheck: --only: latch is a relay, so only its coil can move it\n")
    write_file("car", latch + "combination held ignition=on latch=on")
    expect run_command("car")
      == refusal("wirecheck: car:13: latch is a relay, so only its coil can move it\n")
  })
}

test "--only refuses a name that no combination has" with scenarios {
  with_tool(() => {
    write_file(
      "car.plan",
      """
        battery 12V
        switch lights off side
        contact lights=side battery tails
        lamp tail 5W tails ground
        combination parked lights=side
        """,
    )
    expect run_command("car.plan --only night")
      == refusal("wirecheck: --only: no combination is named 'night'\n")
  })
}

test "--only can't be given twice" with scenarios {
  with_tool(() => {
    write_file("car", "battery 12V\nswitch a off on\nswitch b off on\ncontact a=on battery ground")
    result = run_command("car --only a=on --only b=on")
    expect result.exit_code == 2 and result.stdout == "" and result.stderr.contains("--only")
  })
}

test "a misspelled mark, or one on a lamp, is refused" with scenarios {
  with_tool(() => {
    write_file("car.plan", factory_lights.replace("tails factory", "tails factroy"))
    expect run_command("car.plan")
      == refusal("wirecheck: car.plan:5: expected a line like 'wire COLOR 8A FROM TO'\n")
    write_file("car.plan", factory_lights.replace("tails ground", "tails ground factory"))
    expect run_command("car.plan")
      == refusal("wirecheck: car.plan:6: expected a line like 'lamp NAME 21W FROM TO'\n")
  })
}

test "a blank character can't hide a dead short" with scenarios {
  (volts, blank, number) = each(("12V", '\u{2800}', "U+2800"), ("6V", '\u{fffc}', "U+FFFC"))
  with_tool(() => {
    write_file(
      "car.plan",
      """
        battery {volts}
        fuse F1 8A battery box
        lamp tail 5W box ground
        operate tail
        wire red 8A battery{blank} ground
        """,
    )
    expect run_command("car.plan") == refusal("""
      wirecheck: car.plan:5: this line has a character that isn't ASCII, a letter, an accent or a digit, {number}

      """)
  })
}

const headlamps = """
  fuse F1 15A battery box
  wire blue 8A box heads factory
  lamp left 55W heads ground
  lamp right 55W heads ground
  operate left right
  """

test "the charging voltage can't hide an overload" with scenarios {
  with_tool(() => {
    write_file("car.plan", "battery 13.8V\n" + headlamps.replace("15A", "8A"))
    expect run_command("car.plan") == refusal("""
      wirecheck: car.plan:1: '13.8V' isn't 6V, 12V or 24V, so give the voltage that's marked on the lamps

      """)

    result = run_command("-", input: "battery 12.0v\n" + headlamps)
    expect result.exit_code == 1
    expect result.stdout == """
      OVERLOADED: blue wire from box to heads (line 3)
        It's rated 8 A and carries 9.17 A.
        On at the time: lamp left, lamp right
        Switches: all at rest
        Path from the battery:
          fuse F1    15 A  to box     line 2
          blue wire   8 A  to heads   line 3
          lamp left  55 W  to ground  line 4

      Found 1 fault in 1 tested combination.
      Faults left out for factory wires: 1.
      Wires protected on every tested path: 0 of 1.
      Every combination of the switches was tested.

      """
  })
}

const fog_lamp: [u8] = embed "../../examples/fog-lamp.plan"

test "a damaged plan is checked or refused" (position: u16, new_byte: u8?) with scenarios {
  var input = copy fog_lamp
  index = Int(position) % input.size
  if new_byte is some(byte) { input[index] = byte } else { input.truncate(index) }
  with_tool(() => {
    result = run_command("-", input: input)
    if result.exit_code == 2 {
      expect result.stdout == "" and result.stderr.starts_with("wirecheck: -:")
    } else {
      expect result.exit_code <= 1 and result.stderr == "" and result.stdout.contains("Found ")
    }
  })
}
