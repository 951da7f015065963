// Only a cooking oil makes up the fat.

import test_tabs { css }
import ./helpers {
  at_cupboard, at_recipe, copied, entries, own_only, prints_as_shown, steps, stirred_into_cake,
}

with test_tabs

const sponge = "2 cups flour\n1 cup sugar\n3 eggs"
const owned: List<Str> = ["liquid from canned chickpeas", "vegetable oil"]

test "orange oil stays as written, and vegetable oil is asked about and added" {
  step = "Add 1/2 tsp orange oil."
  tab = at_cupboard("{sponge}\n1/2 tsp orange oil", stirred_into_cake, method: step)
  expect own_only(tab, owned).has("vegetable oil")
  tab.click("See the recipe")
  expect entries(tab)[3..] == ["1/2 tsp orange oil", "1 tbsp vegetable oil"]
  expect tab.texts(css(".is-added .was")) == ["added for balance"]
  expect steps(tab) == [step] and prints_as_shown(tab)
}

test "corn oil still makes up the fat" {
  method = "Add 1/4 cup corn oil."
  tab = at_recipe("{sponge}\n1/4 cup corn oil", stirred_into_cake, owned, method: method)
  expect entries(tab)[3..] == ["⅓ cup corn oil"] and steps(tab) == ["Add ⅓ cup corn oil."]
}

test "with only cinnamon oil, she's told that there's less fat" {
  list = "2 cups flour\n1 cup sugar\n1/2 cup butter\n1/4 tsp cinnamon oil"
  tab = at_recipe(list, ["Baked flat or dense", "Melted or stirred in"], [])
  expect entries(tab)[2..4] == ["Leave it out", "1/4 tsp cinnamon oil"]
  less_fat = "There's less fat than in the original"
  expect tab.texts(css(".differences li")).any(words => words.starts_with(less_fat))
  expect copied(tab).contains(less_fat)
}
