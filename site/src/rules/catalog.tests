test "bananas and applesauce are only offered where fruit suits" {
  sweet = Task { role: :egg_in_batter, jobs: [:bind], reason: "", suits_fruit: true }
  expect swaps_for(sweet).any(swap => swap.name == "ripe banana")
  expect not swaps_for(Task { ..sweet, suits_fruit: false }).any(swap => swap.name == "ripe banana")
}

test "every swap does something with something, and has its own name in its role" {
  for role in Role.all {
    listed = by_role(role)
    expect listed.all(swap => not swap.jobs.is_empty() and not swap.portions.is_empty())
    expect listed.all(swap => swap.portions.all(portion => portion.per_cup > 0))
    expect Set.of(listed.map(swap => swap.name)).size == listed.size
  }
}

test "every role that the table knows has a swap with neither egg nor dairy" {
  for role in Role.all {
    expect by_role(role).any(swap => swap.is_allowed([:egg, :dairy])) == (role != :unknown)
  }
}
