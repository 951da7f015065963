// What can stand in for milk, cream, yogurt and cheese.

import ./ingredients { Ingredient }
import ./jobs { Job }
import ./measures { Volume, cup, tablespoon, teaspoon }
import ./swaps { Swap, equal, per_cup, single, swap }

pub fn for_milk() -> List<Swap> { milks([:moisten, :enrich], cup) + [extra_oil(2 * teaspoon)] }

pub fn for_buttermilk() -> List<Swap> { milks([:moisten], cup - tablespoon) + acids() }

pub fn for_pouring_cream() -> List<Swap> {
  rich = [
    equal(
      :coconut_milk,
      [:moisten, :enrich],
      how: "Shake the can well.",
      effect: tastes_of_coconut,
    ),
    cashew_cream([:moisten, :enrich], cup * 3 / 4),
  ]
  rich + milks([:moisten], cup * 3 / 4) + [extra_oil(cup / 4)]
}

pub fn for_whipped_cream() -> List<Swap> {
  [
    equal(
      :coconut_cream,
      [:foam, :enrich],
      how: "Chill the coconut cream overnight, and whip only the solid part.",
      effect: tastes_of_coconut,
    ),
    swap(
      "chickpea liquid",
      [:foam],
      [per_cup(:aquafaba, cup / 2)],
      how: "Whip the chickpea liquid for about 10 minutes.",
      effect: "Chickpea foam sinks within the hour, so whip it at the last minute.",
    ),
  ]
}

pub fn for_yogurt() -> List<Swap> {
  yogurts([:moisten, :sour, :lift])
    + [blended_tofu([:moisten])]
    + milks([:moisten], cup * 3 / 4)
    + acids()
    + [extra_oil(2 * tablespoon)]
}

pub fn for_creamy_topping() -> List<Swap> {
  yogurts([:body, :sour])
    + [
      equal(
        :egg_free_mayonnaise,
        [:body, :sour],
        effect: "Egg-free mayonnaise is rich, and savory.",
      ),
      cashew_cream([:body], cup / 2),
      blended_tofu([:body]),
    ]
    + acids()
}

pub fn for_soft_cheese() -> List<Swap> {
  [
    equal(
      :plant_cream_cheese,
      [:body, :enrich, :sour],
      effect: "Dairy-free cream cheese is softer, so chill the dish well.",
    ),
    cashew_cream([:body, :enrich], cup / 3),
    equal(
      :firm_tofu,
      [:body],
      how: "Press the tofu dry, and blend it.",
      effect: "Tofu is milder and a little grainier than cheese.",
    ),
    extra_oil(3 * tablespoon),
  ] + acids()
}

pub fn for_cheese() -> List<Swap> {
  [
    equal(
      :plant_cheese,
      [:melt, :flavor],
      effect: "Dairy-free cheese is milder, and melts best under a lid or foil.",
    ),
    single(
      per_cup(:nutritional_yeast, cup / 3),
      [:flavor],
      effect: "Nutritional yeast is nutty and savory, but less salty than cheese.",
    ),
    single(
      per_cup(:soy_sauce, 2 * teaspoon),
      [:flavor],
      rank: :makeshift,
      how: "Stir the soy sauce into the dish.",
      effect: "Soy sauce is salty and savory, but doesn't taste of cheese.",
    ),
  ]
}

pub fn for_condensed_milk() -> List<Swap> {
  [
    swap(
      "condensed coconut milk",
      [:body, :sweeten],
      [per_cup(:coconut_milk, cup * 3 / 2), per_cup(:sugar, cup / 2)],
      how: simmer_down,
      effect: tastes_of_coconut,
    ),
    swap(
      "condensed soy milk",
      [:body, :sweeten],
      [per_cup(:soy_milk, cup * 2), per_cup(:sugar, cup * 2 / 3)],
      how: simmer_down,
      effect: "Condensed soy milk is darker, and sets more softly.",
    ),
  ]
}

const tastes_of_coconut = "You'll taste the coconut."
const simmer_down = "Simmer the milk and sugar until they coat a spoon thickly, which takes about 40 minutes, and let them cool."

// Almond milk, rice milk and water are too thin to enrich anything.
fn milks(jobs: List<Job>, volume: Volume) -> List<Swap> {
  thin = jobs.filter(job => job != :enrich)
  [
    single(per_cup(:milk, volume), jobs),
    single(
      per_cup(:soy_milk, volume),
      jobs,
      effect: "Soy milk behaves much as milk does, if it's unsweetened.",
    ),
    single(per_cup(:oat_milk, volume), jobs, effect: "Oat milk is slightly sweeter than milk."),
    single(
      per_cup(:almond_milk, volume),
      thin,
      effect: "Almond milk is thin, and browns less than milk.",
    ),
    single(
      per_cup(:rice_milk, volume),
      thin,
      effect: "Rice milk is thin and sweet, and browns less than milk.",
    ),
    single(
      per_cup(:water, volume),
      thin,
      rank: :makeshift,
      effect: "With water it will be paler, and taste plainer.",
    ),
  ]
}

fn yogurts(jobs: List<Job>) -> List<Swap> {
  [
    equal(:yogurt, jobs, effect: "Yogurt is lighter and sharper."),
    equal(
      :soy_yogurt,
      jobs,
      effect: "Soy yogurt is a little thinner and milder. Use an unsweetened one.",
    ),
    equal(:coconut_yogurt, jobs + [:enrich], effect: tastes_of_coconut),
  ]
}

// An acid only lifts where there's soda for it to set off, which is when that job comes up.
fn acids() -> List<Swap> {
  [Ingredient.lemon_juice, :vinegar].map(acid => {
    single(
      per_cup(acid, tablespoon),
      [:sour, :lift],
      rank: :helper,
      how: "Stir in the {acid.label}, and let it stand for 5 minutes.",
    )
  })
}

fn cashew_cream(jobs: List<Job>, water: Volume) -> Swap {
  swap(
    "cashew cream",
    jobs,
    [per_cup(:cashews, cup + cup / 4 - water), per_cup(:water, water)],
    how: "Soak the cashews in hot water for 30 minutes, drain them, and blend them with the measured water.",
    effect: "Cashew cream is slightly sweet, and thickens as it stands.",
  )
}

fn blended_tofu(jobs: List<Job>) -> Swap {
  equal(
    :silken_tofu,
    jobs,
    how: "Blend the tofu until it's smooth.",
    effect: "Tofu is mild, so taste it for salt.",
  )
}

fn extra_oil(volume: Volume) -> Swap { single(per_cup(:oil, volume), [:enrich], rank: :helper) }
