import ./parse { read_plan, start }

// The position of the lights in each combination, or else what's wrong.
fn sequence_in(text: Str) -> Text {
  plan = read_plan(start + "combination then lights=head")
  sequence = read_sequence(plan, text) catch e { return e.message }
  sequence.map(combination => "{combination.position_of(0)}").join(" ")
}

test sequence_in {
  ""                                => "0"
  "lights=side THEN all at rest"    => "1 0"
  "lights=side (the others at rest) then lights=side" => "1 1"
  "then"                            => "2"
  "then then lights=side then then" => "2 1 2"
  "lights=side then"                => "expected a combination after 'then'"
  "then lights=side"                => "expected SWITCH=POSITION, but found 'then'"
  "lights=side then day"            => "no combination is named 'day'"
}
