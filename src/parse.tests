pub const start = "battery 12V\nswitch lights off side head\nlamp tail 5W battery ground\n"

fn mistakes_in(text: Str) -> List<Text> {
  _ = read_plan(text) catch e {
    return e.mistakes.map(mistake => "{mistake.line else 0}: {mistake.message}")
  }

  []
}

// What's said about one line that's added to a valid plan.
pub fn complaint(line: Str) -> Text { mistakes_in(start + line).join("\n").trim_prefix("4: ") }

test "reads each kind of part, in any order and any case" {
  plan = read_plan("""
    contact Lights=side,HEAD b c  # The switch comes later.
    Wire red/white 17.5a Battery a

    fuse F1 8A A b
    motor fan 2A c GROUND
    switch lights off side head
    battery 6V
    """)
  expect plan.volts == 6
  expect plan.terminals == ["battery", "ground", "b", "c", "a"]
  expect plan.switches == [Switch { name: "lights", positions: ["off", "side", "head"] }]
  expect plan.parts == [
    Part {
      kind: :contact(Condition { control: :switch(0), positions: [1, 2] }),
      from: 2,
      to: 3,
      line: 1,
    },
    Part { kind: :wire("red/white", 17.5, is_factory: false), from: 0, to: 4, line: 2 },
    Part { kind: :fuse("F1", 8), from: 4, to: 2, line: 4 },
    Part {
      kind: :load(Load { kind: :motor, name: "fan", draw: :amps(2) }),
      from: 3,
      to: 1,
      line: 5,
    },
  ]
}

test "reads what each switch should operate" {
  expect read_plan("operate tail\noperate TAIL when lights=side,head\n" + start).duties == [
    Duty { loads: [0], conditions: [], line: 1 },
    Duty {
      loads: [0],
      conditions: [Condition { control: :switch(0), positions: [1, 2] }],
      line: 2,
    },
  ]
}

test "a relay's coil is a load, and a contact or a condition may name it, even on an earlier line" {
  plan = read_plan(
    start + """
      operate fan-relay when FAN-relay=off lights=head
      contact Fan-Relay=on battery a
      switch horn off on
      relay fan-relay 1.8W a ground
      """
  )
  coil = Load { kind: :relay, name: "fan-relay", draw: :watts(1.8) }
  expect plan.parts[1].kind == :contact(Condition { control: :relay(2), positions: [1] })
  expect plan.parts[2] == Part { kind: :load(coil), from: 2, to: 1, line: 7 }
  expect plan.relays.values() == [2] and plan.switches.size == 2
  expect plan.duties[0].loads == [2]
  expect plan.duties[0].conditions[0] == Condition { control: :relay(2), positions: [0] }
}

// What's said about lines that come after a relay's, which is line 4.
fn complaint_after_relay(lines: Str) -> Text { complaint("relay main 1A a b\n{lines}") }

test complaint_after_relay {
  "relay Main 1A a b"                  => "5: there's already a load named 'Main'"
  "relay tail 1A a b"                  => "5: there's already a load named 'tail'"
  "lamp main 1A a b"                   => "5: there's already a load named 'main'"
  "relay Lights 1A a b"                => "5: there's already a switch named 'Lights'"
  "switch main off on"                 => "there's already a switch named 'main'"
  "relay when 1A a b"                  => "5: a load can't be named 'when'"
  "relay a=b 1A a b"                   => "5: the name 'a=b' can't have = or a comma in it"
  "relay a,b 1A a b"                   => "5: the name 'a,b' can't have = or a comma in it"
  "relay"                              => "5: expected a line like 'relay NAME 0.15A FROM TO'"
  "relay x 1A a\ncontact x=on a b"     => "5: expected a line like 'relay NAME 0.15A FROM TO'"
  "contact main=in a b"                => "5: main has no position 'in', only off, on"
  "contact tail=on a b"                => "5: no switch is named 'tail'"
  "operate tail when main=on main=off" => "5: main is given twice"
  "combination c lights=side main=on"  => "5: main is a relay, so only its coil can move it"
  "combination c main=off"             => "5: main is a relay, so only its coil can move it"
}

test "a wire may end with the word factory, in any case" {
  mark = each("factory", "FACTORY", "Factory # as built")
  expect read_plan(start + "wire red 8A a b {mark}").parts[1]
    == Part { kind: :wire("red", 8, is_factory: true), from: 2, to: 3, line: 4 }
}

test "a color or a terminal that's named factory isn't a mark" {
  plan = read_plan(start + "wire factory 8A a factory\nwire red 8A b factory factory")
  expect plan.terminals[2..] == ["a", "factory", "b"]
  expect plan.parts[1..] == [
    Part { kind: :wire("factory", 8, is_factory: false), from: 2, to: 3, line: 4 },
    Part { kind: :wire("red", 8, is_factory: true), from: 4, to: 3, line: 5 },
  ]
}

test "no other word may follow a wire's terminals" {
  words = each("factroy", "factory2", "factory factory", "c factory", "factory c")
  expect complaint("wire red 8A a b {words}") == "expected a line like 'wire COLOR 8A FROM TO'"
}

test "only a wire may be marked" {
  part = each(
    "fuse F 8A",
    "contact lights=side",
    "lamp x 5W",
    "motor x 5W",
    "accessory x 2A",
    "relay x 1A",
  )
  expect complaint("{part} a b") == ""
  expect complaint("{part} a b factory").starts_with("expected a line like '{part.cut(' ').0} ")
}

test "reads a file from Windows" {
  expect read_plan("\u{feff}" + start.replace("\n", "\r\n")) == read_plan(start)
}

test "a # in a name doesn't cut the line short" {
  line = each("wire red 8A a pin#1", "operate tail#left when lights=side")
  expect complaint(line) == "a name can't have # in it, and a comment needs a space before it"
}

// Reads a name back from the places where a line that's cut short would still make sense.
fn read_back(place: Str, name: Str) -> Text {
  match place {
    "terminal" => copy read_plan(start + "wire red 8A battery {name}").terminals[2]
    "position" => copy read_plan(start + "switch horn off {name}").switches[1].positions[1]
    else => {
      plan = read_plan(start + "operate tail {name} when lights=side\nlamp {name} 5W a b")
      expect plan.duties[0].conditions.size == 1
      :load(load) = plan.parts[plan.duties[0].loads[1]].kind else panic("only loads are operated")
      copy load.name
    }
  }
}

test "a name is read whole, or else refused" {
  mark = Char(u8(each(33..127)))
  name = each("tail{mark}", "tail{mark}2", "tail{mark}{mark}2")
  found = read_back(each("terminal", "position", "load"), name) catch _ {
    expect mark is not 'a'..='z' | 'A'..='Z' | '0'..='9' | '-' | '+' | '/' | '.' | '_'
    return
  }

  expect found == name
}

test complaint {
  "wire red 8A a"                             => "expected a line like 'wire COLOR 8A FROM TO'"
  "wire red 8A a b c"                         => "expected a line like 'wire COLOR 8A FROM TO'"
  "wire red 8A a A"                           => "both ends are on 'a'"
  "wire r\u{1b}d 8A a b"                      => "this line has a control character"
  "battery 6V"                                => "the plan already has a battery"
  "switch horn off"                           => "expected a line like 'switch NAME REST-POSITION POSITION...'"
  "switch Lights off on"                      => "there's already a switch named 'Lights'"
  "switch horn off OFF"                       => "there's already a position named 'OFF'"
  "switch horn off a,b"                       => "the name 'a,b' can't have = or a comma in it"
  "motor tail 5W a b"                         => "there's already a load named 'tail'"
  "contact lights a b"                        => "expected SWITCH=POSITION, but found 'lights'"
  "contact horn=on a b"                       => "no switch is named 'horn'"
  "contact lights=side, a b"                  => "lights has no position '', only off, side, head"
  "lamp When 5W a b"                          => "a load can't be named 'when'"
  "operate when lights=side"                  => "expected a line like 'operate LOAD... when SWITCH=POSITION...'"
  "operate tail when"                         => "expected a line like 'operate LOAD... when SWITCH=POSITION...'"
  "operate tail lights=side"                  => "no lamp, motor or accessory is named 'lights=side'"
  "combination night"                         => "expected a line like 'combination NAME SWITCH=POSITION...'"
  "combination lights=side lights=head"       => "the name 'lights=side' can't have = or a comma in it"
  "combination night lights=side,head"        => "lights can be in only one position"
  "combination night lights=side lights=head" => "lights is given twice"
}

test "a number has to have its unit, and be in range" {
  word = each("8", "8V", "0A", "-1A", "10000.01A", "0.001A", "A", "99999999999999999999A")
  expect complaint("fuse F1 {word} a b").starts_with("'{word}' isn't a rating")
  expect complaint("lamp x {word} a b").starts_with("'{word}' isn't a load")
  expect mistakes_in("battery 0V")
    == ["1: '0V' isn't 6V, 12V or 24V, so give the voltage that's marked on the lamps"]
}

// The amps that a 48 W lamp is taken to draw, or none if the voltage is refused.
fn amps_at(volts: Str) -> F64? {
  plan = read_plan("battery {volts}\nlamp head 48W battery ground") catch _ { return none }
  :load(lamp) = plan.parts[0].kind else panic("a lamp is a load")
  plan.full_amps(lamp)
}

test "watts only become amps at a voltage that lamps are made for" {
  for hundredths in 0..=12_000 {
    expected: F64? = match hundredths {
      600 => 8.0
      1200 => 4.0
      2400 => 2.0
      else => none
    }

    expect amps_at("{hundredths / 100}.{(hundredths % 100).zero_pad(2)}V") == expected
  }
}

test "a voltage may be written in any way" {
  expect amps_at(each("12V", "12v", "12.0v", "12.000V", "012V", "+12V", "12.V")) == 4.0
}

test "lists several mistakes at once" {
  expect mistakes_in(start + "fuse F 1A a b\nfuse f 1A a b\nwire red 8A a a")
    == ["5: there's already a fuse named 'f'", "6: both ends are on 'a'"]
  expect complaint("diode x").starts_with("'diode' isn't one of battery, switch, wire")
}

test "two combinations can't have one name" {
  expect complaint("combination a lights=off\ncombination A lights=side")
    == "5: there's already a combination named 'A'"
}

test "a plan needs a battery with both posts connected" {
  expect mistakes_in("") == ["0: the plan needs a line like 'battery 12V'"]
  expect mistakes_in("battery 12V\nlamp x 5W battery earth")
    == ["0: nothing is connected to the terminal 'ground'"]
  expect mistakes_in("battery 12V\nlamp x 5W plus ground")
    == ["0: nothing is connected to the terminal 'battery'"]
}
