// The amounts in a method's steps.

import test_tabs { css }
import ./helpers { at_recipe, steps, stirred_into_cake }

with test_tabs

test "a step that uses the whole of a line gives the list's amount" {
  tab = at_recipe(
    "4 eggs\n1 cup sugar\n2 cups flour\n1 tsp baking powder",
    stirred_into_cake,
    ["ripe banana"],
    method: "Add 4 eggs. Bake for 40 minutes.",
  )

  expect steps(tab) == ["Add 1 cup ripe banana. Bake for 40 minutes."]
}

test "steps that divide a line divide its replacement in the same way" {
  tab = at_recipe(
    "8 oz macaroni\n3 cups shredded cheddar",
    ["Simmered, fried or roasted", "Cooked until it melts"],
    ["nutritional yeast"],
    method: "Boil 8 oz macaroni.\nStir in 2 cups of the cheese.\nTop with the remaining 1 cup cheese.",
  )

  expect steps(tab) == [
    "Boil 8 oz macaroni.",
    "Stir in ⅔ cup of the nutritional yeast.",
    "Top with the remaining ⅓ cup nutritional yeast.",
  ]
}

test "a step follows a cut for balance, unless it asks for more than the line has" {
  tab = at_recipe(
    "2 eggs\n1/2 cup warm water\n1 cup sugar",
    stirred_into_cake,
    ["applesauce", "vegetable oil"],
    method: "Beat the eggs with 1/2 cup warm water.\nStand the tin in 4 cups water.",
  )

  expect steps(tab) == [
    "Beat the applesauce with ¼ cup + 2 tbsp warm water.",
    "Stand the tin in 4 cups water (check the list).",
  ]
}

test "a mixture says what it stands for, and a metric recipe's steps stay metric" {
  tab = at_recipe(
    "2 eggs\n200 g butter\n300 g flour",
    ["Baked flat or dense", "Stirred or beaten in", "Melted or stirred in"],
    ["ground flaxseed", "vegetable oil"],
    method: "Add 2 eggs.\nStir in 80 g butter.",
  )

  expect tab.texts(css(".entry")).has("185 ml vegetable oil")
  expect steps(tab) == ["Add the flax egg (in place of 2 eggs).", "Stir in 75 ml vegetable oil."]
}

test "an amount in brackets after a name is its share of the list's, or is marked as old" {
  tab = at_recipe(
    "8 oz macaroni\n3 cups shredded cheddar\n1 cup milk",
    ["Simmered, fried or roasted", "Cooked until it melts"],
    ["nutritional yeast", "soy milk"],
    method: "Add the cheese (2 cups).\nAdd the cheese (4 cups).\nAdd the milk (110°F).",
  )

  expect steps(tab) == [
    "Add the nutritional yeast (⅔ cup).",
    "Add the nutritional yeast (in place of 4 cups cheese).",
    "Add the soy milk (110°F).",
  ]
}

test "an amount in brackets follows a cut for balance" {
  tab = at_recipe(
    "2 eggs\n1/2 cup water, from Buxton\n1 cup sugar",
    stirred_into_cake,
    ["applesauce", "vegetable oil"],
    method: "Add the water (1/2 cup).",
  )

  expect steps(tab) == ["Add the water (¼ cup + 2 tbsp)."]
}
