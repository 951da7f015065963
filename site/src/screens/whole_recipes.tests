// Recipes in which several rules meet, from the editor to the print and the copied text.

import test_tabs { css }
import ./helpers {
  at_cupboard, at_editor, at_recipe, copied, correct, entries, finish_interview, own_only,
  prints_as_shown, steps, warnings,
}

with test_tabs

test "“at” and a bracket end a replaced line's name, but “with” doesn't" {
  list = "2 cups flour\n1 cup milk at blood heat\n1/2 cup milk (Jersey)\n1/4 cup milk with Nesquik"
  tab = at_recipe(list, ["Baked until it rises"], ["soy milk"])
  doubt = "The table doesn't know “with Nesquik”, so check that this line really is milk."
  expect entries(tab) == ["2 cups flour", "1 cup soy milk", "½ cup soy milk", "¼ cup soy milk"]
  expect warnings(tab) == [doubt] and tab.texts(css(".ingredient"))[3].ends_with(doubt)
  expect prints_as_shown(tab)
}

test "a correction stops at a square bracket, but not at “for”" {
  (buttered, for_sauce) = ("1 cup potato [buttered]", "1 cup potato for the cream sauce")
  tab = at_editor("{buttered}\n{for_sauce}\n1 cup milk", "")
  correct(tab, buttered, :vegetables)
  correct(tab, for_sauce, :vegetables)
  finish_interview(tab, ["Simmered, fried or roasted"], ["soy milk"])
  said = "You've said that this is vegetables."
  names_butter =
    "This line also names butter. Leave that out, or give it a line of its own to have it replaced."
  expect tab.texts(css(".is-kept")) == ["{buttered} {said} {names_butter}", "{for_sauce} {said}"]
  expect copied(tab)
    .contains("\n- {buttered}\n  {said}\n  {names_butter}\n- {for_sauce}\n  {said}\n- ")
  expect prints_as_shown(tab)
}

test "separated eggs have a second use of a whole egg" {
  tab = at_recipe(
    "2 cups flour\n3 eggs, separated, plus 1 for brushing",
    [
      "Baked until it rises",
      "Stirred or beaten in",
      "Whipped until it holds peaks",
      "Brushed on top",
    ],
    ["ground flaxseed", "liquid from canned chickpeas", "vegetable oil"],
    method: "Add 2 yolks.\nWhip 1 egg white.",
  )

  expect tab.texts(css(".was del")) == ["3 egg yolks", "3 egg whites", "1 egg for brushing"]
  expect entries(tab) == [
    "2 cups flour",
    "1 tbsp ground flaxseed",
    "3 tbsp water",
    "2½ tsp vegetable oil",
    "¼ cup + 2 tbsp liquid from canned chickpeas",
    "3 tbsp + 1 tsp liquid from canned chickpeas",
  ]
  expect steps(tab) == ["Add the flax egg (in place of 2 yolks).", "Whip 2 tbsp chickpea liquid."]
  expect prints_as_shown(tab)
}

test "one step has verbs, her own word, a short name, a checked line and a dish to serve with" {
  tab = at_editor(
    "2 cups flour\n100 g Stork, plus more for the tin\n1 cup buttermilk\n100 g chocolate chips",
    "Butter a cake tin, cream the Stork, add the milk and chocolate chips, and serve with custard.",
  )

  correct(tab, "100 g Stork", :margarine)
  correct(tab, "100 g chocolate chips", :checked)
  finish_interview(
    tab,
    ["Baked until it rises", "Beaten with sugar", "Used to grease the pan"],
    ["dairy-free butter", "soy milk", "vinegar"],
  )

  expect steps(tab) == [
    "Grease a cake tin, beat the Stork (check the list), add the soy milk and chocolate chips (the one you checked), and serve with custard (check for egg and dairy).",
  ]
  expect prints_as_shown(tab)
}

test "in a dish that's shaped by hand her sugar stays, though her plant milk is sweetened" {
  tab = at_cupboard(
    "1 lb ground beef\n1 cup milk\n2 tbsp sugar",
    ["Shaped or coated by hand", "Stirred or beaten in"],
    method: "Add 2 tbsp sugar.",
  )

  tab.click("My plant milk is sweetened")
  _ = own_only(tab, ["soy milk"])
  tab.click("See the recipe")
  expect entries(tab) == ["1 lb ground beef", "1 cup soy milk", "2 tbsp sugar"]
  expect steps(tab) == ["Add 2 tbsp sugar."] and prints_as_shown(tab)
  sweeter = "Your sweetened plant milk will make this a little sweeter."
  expect tab.texts(css(".differences li")).has(sweeter) and copied(tab).contains(sweeter)
}

test "both uses of a crust are kept for its label, beside a custard that's made" {
  tab = at_cupboard(
    "1 pie crust, plus more for the top\n1 cup custard\n2 cups apples",
    ["Rolled or patted, then baked"],
    method: "Line the dish with the pie crust, and pour in 1/2 cup custard.",
  )

  asked = own_only(tab, ["“1 pie crust”", "soy milk", "cornstarch", "sugar"])
  expect asked.filter(item => item.starts_with("“")) == ["“1 pie crust”", "“1 cup custard”"]
  tab.click("See the recipe")
  note = "Use the one whose label shows no egg or dairy."
  expect tab.texts(css(".is-kept"))
    == ["1 pie crust {note}", "more pie crust for the top {note}", "2 cups apples"]
  expect copied(tab).contains("\n- 1 pie crust\n  {note}\n- more pie crust for the top\n  {note}\n")
  expect entries(tab)[2..5] == ["1 cup soy milk", "2 tbsp cornstarch", "2 tbsp sugar"]
  expect steps(tab) == [
    "Line the dish with the pie crust (the one you checked), and pour in the homemade custard (in place of 1/2 cup custard).",
  ]
  expect prints_as_shown(tab)
}
