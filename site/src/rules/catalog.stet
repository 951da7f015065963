// Finds the swaps that suit a task.

import ./dairy_swaps
import ./egg_swaps
import ./fat_swaps
import ./jobs { Role, Task }
import ./measures { cup, teaspoon }
import ./swaps { Swap, equal, per_cup, single }

// They come best first. Some contain avoided foods, which plans.stet rules out.
pub fn swaps_for(task: Task) -> List<Swap> {
  if task.batch is some(batch) { return batch.swaps() }
  by_role(task.role).filter(swap => task.suits_fruit or not swap.is_fruit)
}

table by_role(role: Role) -> List<Swap> {
  :egg_in_batter     => egg_swaps.in_batter()
  :egg_in_patties    => egg_swaps.in_patties()
  :egg_in_custard    => egg_swaps.in_custard()
  :egg_dish          => egg_swaps.as_the_dish()
  :egg_foam          => egg_swaps.as_foam()
  :egg_in_dressing   => egg_swaps.in_dressing()
  :egg_pieces        => egg_swaps.as_pieces()
  :glaze             => egg_swaps.as_glaze()
  :coating           => egg_swaps.as_coating()
  :baking_fat        => fat_swaps.for_baking()
  :melted_fat        => fat_swaps.for_melting()
  :pan_fat           => fat_swaps.for_the_pan()
  :frosting_fat      => fat_swaps.for_frosting()
  :finishing_fat     => fat_swaps.for_finishing()
  :milk              => dairy_swaps.for_milk()
  :sour_milk         => dairy_swaps.for_buttermilk()
  :pouring_cream     => dairy_swaps.for_pouring_cream()
  :whipped_cream     => dairy_swaps.for_whipped_cream()
  :yogurt_in_mixture => dairy_swaps.for_yogurt()
  :creamy_topping    => dairy_swaps.for_creamy_topping()
  :soft_cheese       => dairy_swaps.for_soft_cheese()
  :cheese            => dairy_swaps.for_cheese()
  :condensed_milk    => dairy_swaps.for_condensed_milk()
  :chocolate         => [equal(:plant_chocolate, [:flavor, :body], effect: "Dairy-free chocolate is usually darker.")]
  :pasta             => for_pasta()
  :flour             => for_flour()
  :crumbs            => for_crumbs()
  :unknown           => []
}

fn for_pasta() -> List<Swap> {
  [
    equal(:pasta, [:body], effect: "Dried pasta is firmer, and takes longer to cook."),
    equal(:rice_noodles, [:body], effect: "Rice noodles are softer, and cook quickly."),
  ]
}

fn for_flour() -> List<Swap> {
  [
    equal(
      :gluten_free_flour,
      [:body],
      effect: "Gluten-free flour makes it crumblier, and it goes stale sooner.",
    ),
    single(per_cup(:baking_powder, teaspoon * 3 / 2), [:lift], rank: :helper),
  ]
}

fn for_crumbs() -> List<Swap> {
  [
    equal(:panko, [:body], effect: "Panko is lighter and crisper than breadcrumbs."),
    equal(
      :oats,
      [:body],
      how: "Chop the oats, or pulse them in a blender.",
      effect: "Oats are chewier than breadcrumbs.",
    ),
    single(
      per_cup(:cornmeal, cup * 2 / 3),
      [:body],
      effect: "Cornmeal is grittier than breadcrumbs.",
    ),
  ]
}
