import ./helpers { outline, plan_of, round_of }

// Makes a wire of each pair of letters. G is ground.
fn wired(pairs: Str) -> Plan {
  wires =
    pairs.words().map(pair => "wire {pair} 8A {pair[..1]} {pair[1..]}\n".replace(" G", " ground"))
  plan_of("lamp x 5W battery ground\n{wires.join("")}")
}

fn blocks_of(plan: Plan) -> List<Block> {
  split(plan, paths.closed_steps(plan, round_of(plan, "")))
}

// Each block's top, and its parts.
fn shape(pairs: Str) -> Text {
  plan = wired(pairs)
  blocks_of(plan)
    .map(block => {
      steps = block.parts.map(id => paths.both_ways(plan, id)[0])
      "{plan.terminals[block.top]}: {outline(plan, steps)}"
    })
    .join(", ")
}

test shape {
  ""               => ""
  "ab bG"          => "ground: bG, b: ab"
  "aG aG"          => "ground: aG aG"
  "aG aG bG bG"    => "ground: aG aG, ground: bG bG"
  "aG ab bc ca cd" => "ground: aG, a: ab bc ca, c: cd"
  "ab bc ca bd dc" => "a: ab bc ca bd dc"
}

test "any part of a block lies on a path between any two of its terminals" (pairs: List<(u8, u8)>) {
  letters = pairs.map(((a, b)) => "{Char('a' + a % 6)}{Char('a' + b % 6)}")
  plan = wired(letters.filter(pair => pair[0] != pair[1]).first_items(10).join(" "))
  for block in blocks_of(plan) {
    for part in block.parts {
      for from in block.below {
        for to in block.below + [block.top] {
          if from == to { continue }
          path = block.path_across(plan, part, from, to)
          expect path[0].from == from and path[path.size - 1].to == to
          expect path.any(step => step.part == part)
          expect Set.of(path.map(step => step.to) + [from]).size == path.size + 1
        }
      }
    }
  }
}
