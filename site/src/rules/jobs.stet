// The jobs that an ingredient can do, and the roles that decide what can stand in for it.

import ./batches { Batch }

pub table Job | label: Str         | noun: Str    | if_lost: Str {
  bind        | "Binds"            | "binding"    | "It won't hold together as well, so handle it gently."
  lift        | "Lifts"            | "lift"       | "It will rise less, and be denser."
  moisten     | "Moistens"         | "moisture"   | "It will be drier."
  flavor      | "Flavors"          | "flavor"     | "It will taste plainer."
  enrich      | "Enriches"         | "richness"   | "It will be leaner and less tender."
  set         | "Sets"             | "thickening" | "It won't set, and will stay runny."
  foam        | "Whips"            | "foam"       | "There's nothing to whip, so it won't be airy."
  brown       | "Browns"           | "browning"   | "The top will be pale and matte."
  sour        | "Adds tang"        | "tang"       | "It will lack its tang."
  flake       | "Makes flakes"     | "flakiness"  | "It will be crumbly, not flaky."
  blend       | "Keeps it blended" | "blending"   | "It will separate, so whisk it just before serving."
  melt        | "Melts"            | "melt"       | "There will be no melted, stretchy layer."
  grease      | "Stops sticking"   | "greasing"   | "It may stick, so use a nonstick pan or baking paper."
  sweeten     | "Sweetens"         | "sweetness"  | "It will be much less sweet."
  body        | "Gives body"       | "body"       | "A real part of the dish will be missing."
}

// Liquid and fat are only balanced for what goes into a mixture. A glaze or a topping can be as
// wet as it likes, and water would ruin a frosting or a foam.
pub table Role      | is_mixed_in: Bool {
  egg_in_batter     | true
  egg_in_patties    | true
  egg_in_custard    | true
  egg_dish          | false
  egg_foam          | false
  egg_in_dressing   | false
  egg_pieces        | false
  glaze             | false
  coating           | false
  baking_fat        | true
  melted_fat        | true
  pan_fat           | false
  frosting_fat      | false
  finishing_fat     | false
  milk              | true
  sour_milk         | true
  pouring_cream     | true
  whipped_cream     | false
  yogurt_in_mixture | true
  creamy_topping    | false
  soft_cheese       | false
  cheese            | false
  condensed_milk    | false
  chocolate         | false
  pasta             | false
  flour             | false
  crumbs            | false
  unknown           | false
}

// What one line does in its recipe. `reason` explains that to the cook, and `suits_fruit` is true
// in a sweet batter, where a banana wouldn't be out of place.
pub data Task {
  role: Role,
  jobs: List<Job>,
  reason: Text,
  suits_fruit: Bool = false,
  // Cream that's poured over a cake has the role of any cream, but isn't in the batter.
  is_for_serving: Bool = false,
  // A ready-made thing has no role, but she may be able to make her own.
  batch: Batch? = none,
}

pub fn Task.is_mixed_in(self) -> Bool { @role.is_mixed_in and not @is_for_serving }
