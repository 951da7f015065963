// What the mixtures are made of, and so which foods each ingredient contains.

import ./foods { Food }
import ./ingredients { Ingredient }

// Brands differ. Where the common ones do, a mixture lists what any of them might have.
pub table parts(mixture: Ingredient) -> List<Ingredient> {
  // A mixture's parts come before it in the ingredient table, so none is made of itself.
  claim every part in result { Int(part) < Int(mixture) }

  :baking_powder                            => [:baking_soda, :cream_of_tartar, :cornstarch]
  :sourdough_starter                        => [:flour, :water, :yeast]
  :self_rising_flour                        => [:flour, :baking_powder, :salt]
  :gluten_free_flour                        => [:rice, :starch]
  :chickpea_flour                           => [:chickpeas]
  :aquafaba                                 => [:chickpeas, :water]
  :egg_replacer                             => [:starch, :baking_powder]
  :soy_milk                                 => [:soybeans, :water]
  :oat_milk                                 => [:oats, :water, :oil]
  :almond_milk                              => [:nuts, :water]
  :rice_milk                                => [:rice, :water, :oil]
  :coconut_milk or :coconut_cream           => [:coconut, :water]
  :silken_tofu or :firm_tofu or :soy_yogurt => [:soy_milk]
  :coconut_yogurt                           => [:coconut_milk, :starch]
  :shortening                               => [:soybeans, :oil]
  :plant_butter                             => [:oil, :coconut_oil, :soybeans, :beans, :water, :salt]
  :margarine                                => [:oil, :soybeans, :whey, :water, :salt]
  :plant_cheese                             => [:coconut_oil, :starch, :beans, :water]
  :plant_cream_cheese                       => [:coconut_oil, :cashews, :silken_tofu]
  :creamer                                  => [:water, :sugar, :coconut_oil, :soybeans, :casein]
  :condensed_milk                           => [:milk, :sugar]
  :malted_milk                              => [:milk_powder, :wheat]
  :mayonnaise                               => [:oil, :soybeans, :egg_yolk, :vinegar, :mustard]
  :egg_free_mayonnaise                      => [:oil, :soybeans, :aquafaba, :vinegar, :mustard]
  :creamy_dressing                          => [:mayonnaise, :buttermilk, :seasoning]
  :plant_chocolate                          => [:cocoa, :sugar, :soybeans]
  :chocolate                                => [:cocoa, :sugar, :milk_powder, :soybeans]
  :hazelnut_spread                          => [:chocolate, :nuts]
  :caramel                                  => [:sugar, :butter, :cream]
  :custard or :ice_cream                    => [:milk, :cream, :egg_yolk, :sugar]
  :curd                                     => [:lemon_juice, :sugar, :egg, :butter]
  :pasta                                    => [:wheat]
  :rice_noodles                             => [:rice]
  :egg_pasta                                => [:wheat, :egg]
  :filled_pasta                             => [:egg_pasta, :ricotta]
  :bread                                    => [:flour, :yeast, :milk_powder, :soybeans]
  :breadcrumbs                              => [:bread]
  :panko                                    => [:flour, :yeast, :salt]
  :rich_baking                              => [:flour, :sugar, :egg, :margarine]
  :pastry                                   => [:flour, :butter, :shortening]
  :cream_soup                               => [:vegetables, :cream, :flour, :soybeans]
  :pesto                                    => [:seasoning, :olive_oil, :nuts, :parmesan]
  :soy_sauce                                => [:soybeans, :wheat, :salt]
  :worcestershire                           => [:vinegar, :sugar, :meat, :soy_sauce]
  :ketchup                                  => [:vegetables, :vinegar, :sugar]
  _                                         => []
}

pub fn contains(ingredient: Ingredient, food: Food) -> Bool {
  claim terminates
  decreases Int(ingredient)

  ingredient.food == food or parts(ingredient).any(part => contains(part, food))
}

pub fn is_allowed(ingredient: Ingredient, avoided: [Food]) -> Bool {
  not avoided.any(food => contains(ingredient, food))
}

// An allowed ingredient isn't an avoided food, and all of its parts are allowed. So the same goes
// for their parts, however deep the mixtures are.
pub proof fn allowed_all_the_way_down(ingredient: Ingredient, avoided: [Food]) {
  require is_allowed(ingredient, avoided)
  claim every food in avoided { ingredient.food != food }
  claim every part in parts(ingredient) { is_allowed(part, avoided) }
}

// And nothing is ruled out without one of those reasons.
pub proof fn allowed_if_its_parts_are(ingredient: Ingredient, avoided: [Food]) {
  require every food in avoided { ingredient.food != food }
  require every part in parts(ingredient) { is_allowed(part, avoided) }
  claim is_allowed(ingredient, avoided)
}

// Says how a food gets into an ingredient, as a chain of parts that ends at the food itself. The
// chain is empty if the ingredient is that food, or doesn't contain it.
pub fn way_in(ingredient: Ingredient, food: Food) -> List<Ingredient> {
  claim terminates
  decreases Int(ingredient)

  part = parts(ingredient).first_where(part => contains(part, food)) else return []
  [part] + way_in(part, food)
}
