import ./helpers { holding, rewritten }
import ./mentions { names_of }

test "a food is found however deep it is in a mixture" {
  expect contains(:egg_yolk, :egg)
  expect contains(:mayonnaise, :egg) and not contains(:mayonnaise, :dairy)
  expect way_in(:creamy_dressing, :egg) == [:mayonnaise, :egg_yolk]
  expect way_in(:rich_baking, :dairy) == [:margarine, :whey]
  expect way_in(:silken_tofu, :soy) == [:soy_milk, :soybeans]
  expect way_in(:butter, :dairy).is_empty()
}

test "products that only sound free of dairy are ruled out" {
  expect not is_allowed(each(Ingredient.margarine, :creamer, :ghee, :chocolate), [:dairy])
}

test "an ingredient has to be free of every avoided food" {
  expect is_allowed(:soy_milk, [:egg, :dairy])
  expect not is_allowed(:soy_milk, [:egg, :dairy, :soy])
  expect is_allowed(:butter, [])
}

test "everything that's named for a food contains it" {
  named: List<(Text, Food)> = [
    ("soy", :soy), ("tofu", :soy), ("coconut", :coconut), ("chickpea", :pulses),
    ("almond", :tree_nuts), ("cashew", :tree_nuts), ("oat", :gluten),
  ]
  for (word, food) in named {
    for ingredient in Ingredient.all {
      if ingredient.label.contains(word) { expect contains(ingredient, food) }
    }
  }
}

// A name has the food if one of its words starts like this, unless it has one of the exceptions.
table signs_of(food: Food) -> (Str, Str) {
  :egg       => ("egg yolk meringue albumen mayo custard", "eggplant replacer flax chia free vegan")
  :dairy     => ("buttermilk cheese ghee whey casein", "free vegan")
  :soy       => ("soy tofu miso tempeh edamame tamari", "")
  :gluten    => ("wheat barley rye spelt semolina malt beer sourdough bread pastry cake oat", "")
  :tree_nuts => ("almond cashew walnut pecan hazelnut pistachio macadamia marzipan nutella", "")
  :peanuts   => ("peanut", "")
  :coconut   => ("coconut", "")
  :pulses    => ("chickpea garbanzo lentil besan aquafaba", "")
}

// A name takes the foods of the ingredient that it's filed under, which may only do the same work.
test "a line under any name that tells of a food isn't kept if she avoids that food" {
  food = each(Food.all)
  (signs, exceptions) = signs_of(food)
  kept = Ingredient.all.flat_map(names_of)
    .filter(name => signs.words().list().any(sign => " {name}".contains(" {sign}")))
    .filter(name => not exceptions.words().list().any(word => name.contains(word)))
    .filter(name => {
      rewritten("1 cup {name}", :bread, holding([], avoided: [food]))[0].replacements[0] is none
    })

  expect kept == []
}

// Every proof goes by the table, so these are written out by hand, apart from it.
fn found_in(food: Food) -> List<Ingredient> {
  match food {
    :egg => [
      :egg, :egg_yolk, :egg_white, :mayonnaise, :creamy_dressing, :custard, :ice_cream, :curd,
      :egg_pasta, :filled_pasta, :rich_baking,
    ]
    :dairy => [
      :milk, :skim_milk, :evaporated_milk, :half_and_half, :cream, :buttermilk, :butter, :ghee,
      :yogurt, :sour_cream, :cream_cheese, :ricotta, :cheese, :parmesan, :milk_powder, :whey,
      :casein, :margarine, :creamer, :condensed_milk, :malted_milk, :creamy_dressing, :chocolate,
      :hazelnut_spread, :caramel, :custard, :ice_cream, :curd, :filled_pasta, :bread, :breadcrumbs,
      :rich_baking, :pastry, :cream_soup, :pesto,
    ]
    :soy => [
      :soybeans, :soy_milk, :silken_tofu, :firm_tofu, :soy_yogurt, :shortening, :plant_butter,
      :margarine, :plant_cream_cheese, :creamer, :mayonnaise, :egg_free_mayonnaise,
      :creamy_dressing, :plant_chocolate, :chocolate, :hazelnut_spread, :bread, :breadcrumbs,
      :rich_baking, :pastry, :cream_soup, :soy_sauce, :worcestershire,
    ]
    :gluten => [
      :flour, :wheat, :oats, :sourdough_starter, :self_rising_flour, :oat_milk, :malted_milk,
      :pasta, :egg_pasta, :filled_pasta, :bread, :breadcrumbs, :panko, :rich_baking, :pastry,
      :cream_soup, :soy_sauce, :worcestershire,
    ]
    :tree_nuts => [:nuts, :cashews, :almond_milk, :plant_cream_cheese, :hazelnut_spread, :pesto]
    :peanuts => [:peanuts]
    :coconut => [
      :coconut_oil, :coconut, :coconut_milk, :coconut_cream, :coconut_yogurt, :plant_butter,
      :plant_cheese, :plant_cream_cheese, :creamer,
    ]
    :pulses => [
      :chickpeas, :beans, :chickpea_flour, :aquafaba, :plant_butter, :plant_cheese,
      :egg_free_mayonnaise,
    ]
  }
}

test "each food is in just these ingredients" {
  food = each(Food.all)
  expect Ingredient.all.filter(one => contains(one, food)) == found_in(food)
}

test "a line of any ingredient is kept just when it's free of the one food that she avoids" {
  food = each(Food.all)
  for one in Ingredient.all {
    done = rewritten("2 tbsp {one.label}", :simmered, holding([], avoided: [food]))[0]
    expect (one, done.replacements[0] is none) == (one, not found_in(food).has(one))
  }
}

test "the stand-ins that hide another avoided food are known to" {
  hidden: List<(Food, List<Ingredient>)> = [
    (
      :soy,
      [:plant_butter, :shortening, :plant_cream_cheese, :egg_free_mayonnaise, :plant_chocolate],
    ),
    (:gluten, [:flour, :self_rising_flour, :pasta, :panko, :soy_sauce]),
    (:tree_nuts, [:plant_cream_cheese]),
    (:coconut, [:plant_butter, :plant_cheese, :plant_cream_cheese]),
    (:pulses, [:plant_butter, :plant_cheese, :egg_free_mayonnaise]),
  ]

  for (food, ingredients) in hidden {
    expect ingredients.filter(one => not contains(one, food)).is_empty()
  }
}
