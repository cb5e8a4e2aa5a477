import ./helpers { plan_of }

// The relays that are on in each round, and how it ends. Those in `held` are on at first.
fn followed(lines: Str, held: [Text] = []) -> Text {
  plan = plan_of(lines)
  relays_on = held.map(name => plan.relays[name])
  attempt = Try.of(plan, Round { combination: Combination { moves: [] }, relays_on })
  rounds = attempt.rounds.map(round => {
    "[{round.relays_on.map(coil => copy plan.name_of(:relay(coil))).join(" ")}]"
  })

  ending = match attempt.ending {
    :settled => "settled"
    :short => "short"
    :chatter(from) => "repeats from {from}"
  }

  "{rounds.join(" ")} {ending}"
}

test "a relay pulls in at half of the voltage, whichever way it's wired" {
  coil = each("x ground", "ground x")
  expect followed("lamp pilot 3W battery x\nrelay a 3W {coil}") == "[] [a] settled"
  expect followed("lamp pilot 3W battery x\nrelay a 3.01W {coil}") == "[] settled"
}

test "a relay stays in down to a tenth of the voltage" {
  expect followed("lamp pilot 1W battery x\nrelay a 9W x ground", ["a"]) == "[a] settled"
  expect followed("lamp pilot 1W battery x\nrelay a 9.01W x ground", ["a"]) == "[a] [] settled"
}

test "a chain of relays takes a round for each" {
  expect followed("relay b 1W x ground\ncontact a=on battery x\nrelay a 1W battery ground")
    == "[] [a] [b a] settled"
}

test "relays move together, so neither of two that cut each other off wins" {
  wiring = """
    contact b=off battery x
    relay a 1W x ground
    contact a=off battery y
    relay b 1W y ground
    """
  expect followed(wiring) == "[] [a b] repeats from 0"
  expect followed(wiring, ["b"]) == "[b] settled"
}

test "chatter can begin after some rounds that don't repeat" {
  expect followed("""
    relay main 1W battery ground
    contact main=on battery x
    contact horn=off x y
    relay horn 1W y ground
    """)
    == "[] [main] [main horn] repeats from 1"
}

test "a short ends a try, even if the relays would go on to clear it" {
  expect followed("relay a 1W battery ground\ncontact a=off battery ground") == "[] short"
  expect followed("relay a 1W battery ground\ncontact a=on battery ground") == "[] [a] short"
}
