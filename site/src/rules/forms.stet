// Which things a step may mean by a food's name.

import ./ingredients { Ingredient }

pub fn is_form_of(listed: Ingredient, named: Ingredient) -> Bool {
  listed == named or forms_of(named).has(listed)
}

// Kinds won't do for this. Coconut milk does a cream's work, but a step calls it "the milk".
table forms_of(named: Ingredient) -> List<Ingredient> {
  :milk or :skim_milk   => [:milk, :skim_milk, :soy_milk, :oat_milk, :almond_milk, :rice_milk, :coconut_milk]
  :cream                => [:half_and_half, :coconut_cream]
  :butter or :margarine => [:plant_butter]
  :yogurt               => [:soy_yogurt, :coconut_yogurt]
  :cheese               => [:plant_cheese]
  :cream_cheese         => [:plant_cream_cheese]
  :chocolate            => [:plant_chocolate]
  :egg                  => [:egg_yolk, :egg_white, :egg_replacer]
  :mayonnaise           => [:egg_free_mayonnaise]
  :flour                => [:self_rising_flour, :gluten_free_flour, :chickpea_flour]
  :pasta or :egg_pasta  => [:pasta, :egg_pasta, :rice_noodles]
  :breadcrumbs          => [:panko]
  _                     => []
}

// This is looser than a form, and takes in whatever does the same work.
pub fn is_like(listed: Ingredient, named: Ingredient) -> Bool {
  (named == :cheese and listed.kind is :hard_cheese | :soft_cheese)
    or (named == :oil and listed == :coconut_oil)
    or (listed.kind == named.kind and named.kind != :other)
}

// A step may shorten these to one word, as in "stir in the milk".
pub table fuller_names(named: Ingredient) -> List<Ingredient> {
  :milk  => [:evaporated_milk, :condensed_milk, :buttermilk]
  :cream => [:sour_cream]
  _      => []
}

// "Mayo" is mayonnaise, but feta isn't cheddar, though each pair is one ingredient in the table.
pub fn has_varieties(ingredient: Ingredient) -> Bool {
  is_dish(ingredient)
    or ingredient is :cheese | :parmesan | :ricotta | :nuts | :beans | :soybeans | :wheat | :caramel
      | :curd
}

// In "bake the cookies", those are the dish itself.
pub fn is_dish(named: Ingredient) -> Bool { named is :rich_baking | :bread | :pastry | :custard }
