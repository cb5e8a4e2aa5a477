import ./helpers { plan_of, round_of }
import ./paths

// The volts across each load, from its first terminal to its second.
fn across(lines: Str) -> Text {
  plan = plan_of(lines)
  voltages = Voltages.of(plan, paths.closed_steps(plan, round_of(plan, "")))
  var volts = List<Text>()
  for id, part in plan.parts {
    drop = voltages.drop(Step { part: id, from: part.from, to: part.to })
    if part.is_load() { volts.push("{(drop * 12000.0).round() / 1000.0 + 0.0}") }
  }

  volts.join(" ")
}

test across {
  "lamp a 5W battery ground\nlamp b 21W ground battery"                   => "12 -12"
  "wire red 8A battery x\nfuse F 8A y x\nlamp a 5W y ground"              => "12"
  "lamp a 5W battery x\nlamp b 15W x ground"                              => "9 3"
  "lamp a 12W battery x\nmotor b 1A x ground"                             => "6 6"
  "lamp a 5W battery x\nlamp b 5W x ground\nwire red 8A x ground"         => "12 0"
  "lamp a 5W battery x\nlamp b 5W y ground\nlamp c 5W p q\nlamp d 5W q r" => "0 0 0 0"
}

test "a lamp across a bridge is lit only when the bridge is out of balance" {
  bridge = "lamp across 1A x y\nlamp a 1A battery x\nlamp b 2A x ground\n"
  expect across(bridge + "lamp c 3A battery y\nlamp d 6A y ground") == "0 8 4 8 4"
  expect across(bridge + "lamp c 2A battery y\nlamp d 1A y ground") == "-2.4 7.2 4.8 4.8 7.2"
}
