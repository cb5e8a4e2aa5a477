// Reads the value of `--only`: the combinations to set, one after another.
import ./parse { BadLine, is_same_name, read_combination }
import ./plan { Combination, Plan, all_at_rest, others_at_rest, then_word }

// Reads combinations that are joined by `then`. A `then` that comes where a combination should
// begin is a combination's name.
pub fn read_sequence(plan: Plan, text: Str) -> List<Combination> {
  claim if succeeds { result.size > 0 }
  claim if succeeds and plan.has_possible_names() {
    every combination in result { combination.is_possible(plan.switches) }
  }

  var sequence = List<Combination>(), words = List<Text>()
  for word in text.words() {
    if is_same_name(word, then_word) and not words.is_empty() {
      sequence.push(read_choice(plan, words.join(" ")))
      words.clear()
    } else {
      words.push(word)
    }
  }

  if words.is_empty() and not sequence.is_empty() {
    fail BadLine { message: "expected a combination after '{then_word}'" }
  }

  sequence + [read_choice(plan, words.join(" "))]
}

// Reads a combination's name, or its positions as a fault gives them.
pub fn read_choice(plan: Plan, text: Str) -> Combination {
  claim if succeeds and plan.has_possible_names() { result.is_possible(plan.switches) }

  if text.trim() == all_at_rest { return Combination { moves: [] } }
  words: List<Text> = text.trim().trim_suffix(others_at_rest).words().map(word => copy word)
  if words[..] is [name] and not name.has('=') {
    named = plan.named.first_where(each => is_same_name(each.name, name))
      else fail BadLine { message: "no combination is named '{name}'" }
    return named.combination
  }

  read_combination(plan, words)
}
