// What can stand in for butter, in each of its roles.

import ./jobs { Job }
import ./measures { cup, teaspoon }
import ./swaps { Swap, equal, per_cup, single }

// Butter is about a sixth water, so it takes less of a pure fat to replace it.
const as_pure_fat = cup * 5 / 6

// Only a solid fat can be creamed or rubbed in.
pub fn for_baking() -> List<Swap> {
  solid_fats([:enrich, :lift, :flake]) + [
    single(
      per_cup(:lard, as_pure_fat),
      [:enrich, :lift, :flake],
      effect: "Lard makes it very short and tender, and faintly savory.",
    ),
    single(
      per_cup(:oil, as_pure_fat),
      [:enrich],
      rank: :makeshift,
      how: "Just stir the oil in, since it can't be creamed or rubbed.",
      effect: "Oil makes a moister, closer crumb, and a softer dough.",
    ),
    single(
      per_cup(:baking_powder, teaspoon),
      [:lift],
      rank: :helper,
      how: "Add the extra baking powder with the flour.",
    ),
  ]
}

pub fn for_melting() -> List<Swap> {
  [
    plant_butter([:enrich, :bind]),
    single(
      per_cup(:oil, as_pure_fat),
      [:enrich],
      effect: "With oil it stays moist for longer, but browns less.",
    ),
    coconut_oil([:enrich, :bind]),
    olive_oil([:enrich]),
  ]
}

pub fn for_the_pan() -> List<Swap> {
  [
    plant_butter([:grease]),
    single(per_cup(:oil, as_pure_fat), [:grease]),
    olive_oil([:grease]),
    coconut_oil([:grease]),
  ]
}

pub fn for_frosting() -> List<Swap> { solid_fats([:body]) }

pub fn for_finishing() -> List<Swap> {
  [plant_butter([:enrich]), olive_oil([:enrich]), coconut_oil([:enrich])]
}

fn solid_fats(jobs: List<Job>) -> List<Swap> {
  [
    plant_butter(jobs),
    equal(:butter, jobs + [:flavor]),
    coconut_oil(jobs),
    single(
      per_cup(:shortening, as_pure_fat),
      jobs,
      effect: "Shortening holds its shape better than butter, and is paler.",
    ),
  ]
}

fn plant_butter(jobs: List<Job>) -> Swap {
  equal(
    :plant_butter,
    jobs + [:flavor],
    effect: "Dairy-free butter softens faster, and may be saltier.",
  )
}

fn coconut_oil(jobs: List<Job>) -> Swap {
  single(
    per_cup(:coconut_oil, as_pure_fat),
    jobs,
    effect: "Coconut oil melts in a warm kitchen, and tastes of coconut unless it's refined.",
  )
}

fn olive_oil(jobs: List<Job>) -> Swap {
  single(per_cup(:olive_oil, as_pure_fat), jobs, effect: "You'll taste the olive oil.")
}
