import ./cooking { Dish, handlings }
import ./helpers { answers_for, holding }
import ./ingredients { Ingredient }
import ./plans { choose }
import ./recipe { read_recipe }
import ./tasks { task_of }

test "bananas and applesauce are only offered where fruit suits" {
  sweet = Task { role: :egg_in_batter, jobs: [:bind], reason: "", suits_fruit: true }
  expect swaps_for(sweet).any(swap => swap.name == "ripe banana")
  expect not swaps_for(Task { ..sweet, suits_fruit: false }).any(swap => swap.name == "ripe banana")
}

test "every swap does something with something, and has its own name in its role" {
  for role in Role.all {
    listed = by_role(role)
    expect listed.all(swap => not swap.jobs.is_empty() and not swap.portions.is_empty())
    expect listed.all(swap => swap.portions.all(portion => portion.per_cup > 0))
    expect Set.of(listed.map(swap => swap.name)).size == listed.size
  }
}

test "every role that the table knows has a swap with neither egg nor dairy" {
  for role in Role.all {
    expect by_role(role).any(swap => swap.is_allowed([:egg, :dairy])) == (role != :unknown)
  }
}

// A plan is proved to be the best of its role's swaps, which is no use if those are another role's.
test "with a full cupboard, no job of an egg or a dairy food is lost unless it has no stand-in" {
  cupboard = holding(Ingredient.all)
  for ingredient in Ingredient.all.filter(
    one => one.food is some(:egg | :dairy) and one.kind != :other
  ) {
    recipe = read_recipe("{ingredient.label}\n1 tsp baking soda")
    (part, line) = (recipe.parts[0], recipe.lines()[0])
    for dish in Dish.all {
      for handling in handlings(ingredient.kind, dish) {
        var answers = answers_for(recipe, dish)
        answers.handlings[line.key] = handling
        task = task_of(line, part, answers) else panic("a question is unanswered")
        lost = choose(task.jobs, swaps_for(task), cupboard).lost
        expect (ingredient, dish, handling, lost) == (ingredient, dish, handling, [])
      }
    }
  }
}

// Amounts are proved to be in the catalog's proportions, so these catch a cup put for a spoon
// there.
test "a swap is about the size of what it replaces, and a helper is a small addition" {
  for swap in Role.all.flat_map(by_role) {
    size = swap.portions.sum(portion => portion.per_cup)
    if swap.rank == :helper {
      expect (swap.name, size <= cup * 3 / 10) == (swap.name, true)
    } else if swap.jobs != [:flavor] {
      expect (swap.name, cup / 4 <= size <= 3 * cup) == (swap.name, true)
    }

    // More than this would be tasted: it's half a teaspoon for an egg.
    raising = swap.portions.filter(portion => portion.ingredient.kind == :leavening)
    expect raising.all(portion => portion.per_cup <= cup / 20)
  }
}
