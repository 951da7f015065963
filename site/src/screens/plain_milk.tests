// A step's plain "milk" or "cream", where the list has it under a fuller name.

import test_tabs
import ./helpers {
  at_editor, at_recipe, finish_interview, prints_as_shown, search_for, steps, stirred_into_cake,
}

with test_tabs

const pie = "1 can (15 oz) pumpkin\n3/4 cup sugar\n1 can (12 oz) evaporated milk"
const stirred_until_set: List<Str> = ["Cooked gently until it sets", "Stirred or beaten in"]
const coconut_milk: List<Str> = ["canned coconut milk"]

test "the milk in a pumpkin pie is the evaporated milk" {
  method = "Gradually stir in the milk.\nAdd 6 oz milk."
  tab = at_recipe(pie, stirred_until_set, coconut_milk, method: method)
  expect steps(tab)
    == ["Gradually stir in the canned coconut milk.", "Add ⅔ cup canned coconut milk."]
  expect prints_as_shown(tab)
}

test "her own almond milk still comes first" {
  list = "{pie}\n1 cup almond milk"
  expect steps(at_recipe(list, stirred_until_set, coconut_milk, method: "Add the milk."))
    == ["Add the almond milk."]
}

test "the cream in a dip is the sour cream, but the milk isn't" {
  tab = at_recipe(
    "1 cup sour cream\n1 cup onion",
    ["Not cooked at all", "Stirred or beaten in"],
    ["soy yogurt"],
    method: "Stir in the cream.\nServe with milk.",
  )

  expect steps(tab) == ["Stir in the soy yogurt.", "Serve with milk (leave this out)."]
}

const batter = "2 cups flour\n1 cup buttermilk"

test "the milk in a batter is the buttermilk" {
  tab = at_editor(batter, "Add the milk.")
  finish_interview(tab, ["Baked until it rises"], ["soy milk", "vinegar"])
  expect steps(tab) == ["Add the soy milk."]
}

test "once she has checked the buttermilk, the milk sends her to the list" {
  tab = at_editor(batter, "Add the milk.")
  search_for(tab, "1 cup buttermilk", "checked")
  tab.press("enter")
  tab.visit("/recipes/1/new")
  expect steps(tab) == ["Add the milk (check the list)."]
}
