import ./catalog { swaps_for }
import ./foods { Food }
import ./ingredients { Ingredient }
import ./jobs { Role, Task }

fn planned(
  role: Role,
  jobs: List<Job>,
  has: [Ingredient],
  avoided: List<Food> = [:egg, :dairy],
) -> (List<Text>, List<Job>) {
  cupboard = Cupboard { avoided, stock: Map.of(has, ingredient => (ingredient, true)) }
  plan = choose(jobs, swaps_for(Task { role, jobs, reason: "", suits_fruit: true }), cupboard)
  (plan.swaps.map(swap => swap.name), plan.lost)
}

const cake_egg: List<Job> = [:bind, :lift, :moisten]

test "swaps are combined where one can't do every job" {
  expect planned(:egg_in_batter, cake_egg, [:flaxseed, :baking_powder])
    == (["flax egg", "baking powder"], [])
  expect planned(:egg_in_batter, cake_egg, [:applesauce, :cornstarch, :baking_soda, :vinegar])
    == (["applesauce", "cornstarch", "soda and vinegar"], [])
}

test "a helper isn't added for a job that's already done, or isn't needed" {
  expect planned(:egg_in_batter, cake_egg, [:egg_replacer, :baking_powder])
    == (["egg replacer"], [])
  expect planned(:egg_in_batter, [:bind, :moisten], [:flaxseed, :baking_powder])
    == (["flax egg"], [])
}

test "what can't be covered is listed as lost" {
  expect planned(:egg_in_batter, cake_egg, [:baking_soda]) == (["water"], [:bind, :lift])
  expect planned(:egg_foam, [:foam], [:flaxseed, :baking_powder]) == ([], [:foam])
}

test "something that's avoided isn't used, even if it's in the cupboard" {
  expect planned(:glaze, [:brown], [:milk], avoided: [:egg]) == (["milk"], [])
  expect planned(:glaze, [:brown], [:milk]) == ([], [:brown])
  expect planned(:melted_fat, [:enrich, :flavor], [:plant_butter, :oil], avoided: [:dairy, :soy])
    == (["vegetable oil"], [:flavor])
}

test "a proper swap is preferred to a makeshift that does as much" {
  expect planned(:milk, [:moisten, :enrich], [:oil, :rice_milk])
    == (["rice milk", "vegetable oil"], [])
}
