import ./plan { Part }

// These mazes only use a plan for its count of terminals.
fn plan_with(count: Size) -> Plan { Plan { terminals: List.filled(count, "") } }

// Each link is a part that may be crossed either way. One that's fused is only open to a tail.
data Link { a: TerminalId, b: TerminalId, is_fused: Bool = false }

fn maze_of(links: [Link], entries: [TerminalId], exits: [TerminalId]) -> Maze {
  var tails = List<Step>()
  for part, link in links {
    tails.extend([Step { part, from: link.a, to: link.b }, Step { part, from: link.b, to: link.a }])
  }

  Maze { entries, heads: tails.filter(step => not links[step.part].is_fused), tails, exits }
}

// The head of every way across the wire, by listing every path.
fn all_heads(maze: Maze, wire: PartId) -> List<List<Step>> {
  var heads = List<List<Step>>()
  var waiting: List<List<Step>> =
    maze.tails.filter(step => maze.entries.has(step.from)).map(step => [step])
  while waiting.pop() is some(path) {
    end = path[path.size - 1].to
    if path.any(step => step.from == end) { continue }
    for step in maze.tails.filter(each => each.from == end) { waiting.push(path + [step]) }
    at = path.find_where(step => step.part == wire) else continue
    if maze.exits.has(end) and path[..at + 1].all(step => maze.heads.has(step)) {
      heads.push(path[..at + 1])
    }
  }

  heads
}

fn drawn_maze(drawn: [(u8, u8, u8)]) -> Maze {
  links = drawn.map(((a, b, kind)) => Link { a: a % 7, b: b % 7, is_fused: kind % 3 == 0 })
  entries: List<TerminalId> = if drawn.size % 2 == 0 { [0] } else { [0, 2] }
  maze_of(links.filter(link => link.a != link.b).first_items(12), entries, [1])
}

test "a small maze has a way just when one is found" (drawn: List<(u8, u8, u8)>) {
  maze = drawn_maze(drawn)
  for wire in 0..12 {
    match maze.search(plan_with(7), wire) {
      :found(head) => expect all_heads(maze, wire).has(head)
      :no_way => expect all_heads(maze, wire).is_empty()
      :gave_up => panic("a small maze is always settled")
    }
  }
}

test "a way across a wire is also one in any part of the maze that has the wire" (
  drawn: List<(u8, u8, u8)>,
  chosen: u16,
) {
  maze = drawn_maze(drawn)
  parts = List.filled_by(12, part => PartId(part)).filter(part => (Int(chosen) >> part) % 2 == 1)
  wire = Part { kind: :wire("red", 8, is_factory: false), from: 0, to: 1, line: 1 }
  local = maze.within(Plan { ..plan_with(7), parts: List.filled(12, wire) }, parts)
  for part in parts {
    expect all_heads(maze, part).is_empty() or not all_heads(local, part).is_empty()
  }
}

// The head runs from the top left corner to the bottom right, and the tail from the top right to
// the bottom left, so they'd have to cross. Link 0 is the wire.
fn search_grid(side: Size) -> Outcome {
  beyond = side * side
  var links: List<Link> = [
    Link { a: beyond - 1, b: beyond },
    Link { a: beyond, b: side - 1, is_fused: true },
  ]
  for at in 0..beyond {
    if at % side > 0 { links.push(Link { a: at - 1, b: at }) }
    if at >= side { links.push(Link { a: at - side, b: at }) }
  }

  maze_of(links, [0], [beyond - side]).search(plan_with(beyond + 1), 0)
}

test "paths that have to cross are ruled out, unless the tangle is large" {
  expect search_grid(each(2..=5)) == :no_way
  expect search_grid(20) == :gave_up
}
