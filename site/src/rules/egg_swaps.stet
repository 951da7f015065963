// What can stand in for an egg, in each of its roles.

import ./ingredients { Ingredient }
import ./jobs { Job }
import ./measures { cup, tablespoon, teaspoon }
import ./swaps { Swap, equal, fruit, per_cup, per_egg, single, swap }

pub fn in_batter() -> List<Swap> {
  [
    seed_egg("flax egg", :flaxseed, "Flax leaves brown flecks and a faintly nutty taste."),
    seed_egg("chia egg", :chia, "Chia leaves dark specks, rather like poppy seeds."),
    swap(
      "egg replacer",
      [:bind, :lift, :moisten],
      [per_egg(:egg_replacer, teaspoon * 3 / 2), per_egg(:water, 2 * tablespoon)],
      how: "Whisk the powder into the water until it's frothy.",
      effect: "Egg replacer gives a paler, slightly drier crumb.",
    ),
    chickpea_foam([:foam, :bind, :lift, :moisten]),
    fruit(
      single(
        per_egg(:banana, cup / 4),
        [:bind, :moisten],
        how: "Mash the banana until it's smooth, and then measure it.",
        effect: "You'll taste the banana, and it will brown sooner.",
      )
    ),
    single(
      per_egg(:silken_tofu, cup / 4),
      [:bind, :moisten],
      how: "Blend the tofu until it's smooth.",
      effect: "Tofu makes a dense, moist crumb, with no taste of its own.",
    ),
    fruit(
      single(
        per_egg(:applesauce, cup / 4),
        [:moisten],
        effect: "Applesauce makes it softer and a little sweeter.",
      )
    ),
    single(
      per_egg(:yogurt, cup / 4),
      [:moisten],
      effect: "Yogurt makes a closer crumb, with a slight tang.",
    ),
    single(per_egg(:water, 3 * tablespoon), [:moisten], rank: :makeshift),
    starch_binder(),
    single(
      per_egg(:baking_powder, teaspoon / 2),
      [:lift],
      rank: :helper,
      how: "Add the extra baking powder with the flour.",
      effect: "Baking powder lifts without an egg's strength, so the top may be flatter.",
    ),
    swap(
      "soda and vinegar",
      [:lift],
      [per_egg(:baking_soda, teaspoon / 4), per_egg(:vinegar, teaspoon)],
      rank: :helper,
      how: "Add the soda with the flour and the vinegar last of all, and cook it right away.",
      effect: "Soda and vinegar make a more open crumb that browns faster.",
    ),
    extra_oil(),
  ]
}

pub fn in_patties() -> List<Swap> {
  [
    seed_egg(
      "flax egg",
      :flaxseed,
      "With flax they're softer until they're cooked, so chill them before frying.",
    ),
    swap(
      "chickpea paste",
      [:bind, :moisten],
      [per_egg(:chickpea_flour, 3 * tablespoon), per_egg(:water, 3 * tablespoon)],
      how: "Stir the chickpea flour and water to a smooth paste.",
      effect: "Chickpea flour makes them firmer, and tastes bitter unless it's cooked through.",
    ),
    swap(
      "soaked oats",
      [:bind, :moisten],
      [per_egg(:oats, 3 * tablespoon), per_egg(:water, 3 * tablespoon)],
      how: "Soak the oats in the water for 10 minutes.",
      effect: "Oats make them a little coarser and softer.",
    ),
    single(
      per_egg(:yogurt, 3 * tablespoon),
      [:moisten],
      effect: "Yogurt makes them tender, with a slight tang.",
    ),
    single(per_egg(:water, 2 * tablespoon), [:moisten], rank: :makeshift),
    starch_binder(),
    single(
      per_egg(:flour, tablespoon),
      [:bind],
      rank: :helper,
      effect: "Flour makes them a little denser.",
    ),
  ]
}

pub fn in_custard() -> List<Swap> {
  [
    swap(
      "cornstarch slurry",
      [:set],
      [per_egg(:cornstarch, tablespoon), per_egg(:water, 2 * tablespoon)],
      how: "Stir the cornstarch into the cold water. It has to get hot enough to bubble, or it won't thicken.",
      effect: "Cornstarch sets like a pudding, and is paler than egg.",
    ),
    single(
      per_egg(:silken_tofu, cup / 4),
      [:set],
      how: "Blend the tofu with the other liquids.",
      effect: "Tofu sets softly, and firms up as it chills.",
    ),
    extra_oil(),
  ]
}

pub fn as_the_dish() -> List<Swap> {
  [
    swap(
      "chickpea batter",
      [:set],
      [per_egg(:chickpea_flour, 3 * tablespoon), per_egg(:water, 3 * tablespoon)],
      how: "Whisk the chickpea flour and water, and rest the batter for 15 minutes.",
      effect: "Chickpea batter is firmer and nuttier than egg, and takes longer to cook through.",
    ),
    single(
      per_egg(:firm_tofu, cup / 4),
      [:set],
      how: "Crumble the tofu for a scramble, or blend it for a quiche.",
      effect: "Tofu is paler than egg, and won't puff up.",
    ),
  ] + egg_flavors()
}

pub fn as_pieces() -> List<Swap> {
  [
    single(
      per_egg(:firm_tofu, cup / 4),
      [:body],
      how: "Pat the tofu dry, and dice or slice it.",
      effect: "Tofu is like the white, with nothing for the yolk.",
    ),
    single(
      per_egg(:chickpeas, cup / 4),
      [:body],
      how: "Use cooked chickpeas, lightly crushed.",
      effect: "Chickpeas are firmer and nuttier than egg.",
    ),
  ] + egg_flavors()
}

pub fn as_foam() -> List<Swap> { [chickpea_foam([:foam])] }

pub fn in_dressing() -> List<Swap> {
  [
    single(
      per_egg(:aquafaba, 3 * tablespoon),
      [:blend],
      effect: "Chickpea liquid makes it paler and a little thinner.",
    ),
    single(
      per_egg(:silken_tofu, cup / 4),
      [:blend],
      how: "Blend the tofu until it's smooth.",
      effect: "Tofu makes it thicker and milder.",
    ),
    extra_oil(),
  ]
}

// A glaze and a dip may be egg or milk, so these go by the cup.
pub fn as_glaze() -> List<Swap> {
  pale = "The glaze will be golden, but less glossy."
  [
    equal(:milk, [:brown], effect: pale),
    equal(:soy_milk, [:brown], effect: pale),
    equal(:oat_milk, [:brown], effect: pale),
    equal(:aquafaba, [:brown], effect: "The glaze will be shiny, but lighter in color."),
    single(
      per_cup(:oil, cup * 3 / 10),
      [:brown],
      rank: :makeshift,
      effect: "Oil browns the top, but doesn't make it shine.",
    ),
  ]
}

pub fn as_coating() -> List<Swap> {
  [
    equal(:buttermilk, [:bind], effect: "Buttermilk makes a craggier, slightly tangy crust."),
    dip("flour paste", :flour),
    dip("cornstarch paste", :cornstarch),
    equal(:aquafaba, [:bind], effect: "The coating will be thinner, so press it on well."),
  ]
}

fn seed_egg(name: Str, seed: Ingredient, effect: Str) -> Swap {
  swap(
    name,
    [:bind, :moisten],
    [per_egg(seed, tablespoon), per_egg(:water, 3 * tablespoon)],
    how: "Stir the {seed.label} into the water, and wait 10 minutes for it to gel.",
    effect: effect,
  )
}

fn chickpea_foam(jobs: List<Job>) -> Swap {
  swap(
    "chickpea liquid",
    jobs,
    [per_egg(:aquafaba, 3 * tablespoon)],
    how: "Whisk the chickpea liquid until it's foamy, or for about 10 minutes if you need peaks.",
    effect: "Chickpea foam is more fragile than egg, so fold it gently and don't keep it waiting.",
  )
}

fn dip(name: Str, starch: Ingredient) -> Swap {
  swap(
    name,
    [:bind],
    [per_egg(starch, 2 * tablespoon), per_egg(:water, 3 * tablespoon)],
    how: "Whisk the {starch.label} and water until they're like thin cream.",
    effect: "The coating will be crisper and paler.",
  )
}

fn starch_binder() -> Swap {
  single(
    per_egg(:cornstarch, tablespoon),
    [:bind],
    rank: :helper,
    how: "Mix the cornstarch with the dry ingredients.",
    effect: "Cornstarch binds less firmly than egg, so let it cool a little before you move it.",
  )
}

fn extra_oil() -> Swap {
  single(per_egg(:oil, teaspoon * 3 / 2), [:enrich], rank: :helper)
}

fn egg_flavors() -> List<Swap> {
  [
    single(
      per_egg(:black_salt, teaspoon / 16),
      [:flavor],
      rank: :helper,
      how: "Add the black salt at the end, since heat fades it, and use less of any other salt.",
      effect: "Black salt tastes surprisingly like egg.",
    ),
    single(
      per_egg(:nutritional_yeast, teaspoon),
      [:flavor],
      rank: :helper,
      effect: "Nutritional yeast is savory, but more cheesy than eggy.",
    ),
  ]
}
