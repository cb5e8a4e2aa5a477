// What's been done partway through the tries that follow another.
part of tries

spec fn Try.is_warm(self, plan: Plan, tested: Set<Combination>) -> Bool {
  not @is_cold() and @is_lawful(plan) and tested.has(@last().combination)
}

spec fn follow_up(visited: Set<Setting>, plan: Plan, tested: Set<Combination>, first: Try) -> Bool {
  every second in tested {
    if first.ending is :settled
        and combinations.are_neighbors(plan, first.last().combination, second) {
      visited.has((second, first.last().relays_on))
    }
  }
}
