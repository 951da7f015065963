// What a step calls her safe forms, her checked lines, verbs, tools and the dish.

import test_tabs { css }
import ./helpers { at_editor, at_recipe, correct, finish_interview, steps, stirred_into_cake }

with test_tabs

test "a step's milk is her almond milk, and its amount follows the list" {
  tab = at_recipe(
    "2 eggs\n1 cup almond milk\n2 cups flour",
    stirred_into_cake,
    ["ground flaxseed"],
    method: "Whisk the eggs and milk.\nAdd 1 cup milk.\nAdd 1/2 cup of the milk.",
  )

  expect tab.texts(css(".is-adjusted .entry")) == ["1 cup minus 1 tbsp almond milk"]
  expect steps(tab) == [
    "Whisk the flax egg and almond milk.",
    "Add 1 cup minus 1 tbsp almond milk.",
    "Add ½ cup of the almond milk.",
  ]
}

test "a safe form is named as it is on her line, and butter is still a verb" {
  tab = at_recipe(
    "1 egg\n1/2 cup vegan butter, softened\n1 cup dairy-free chocolate chips\n2 cups flour",
    ["Baked flat or dense", "Stirred or beaten in"],
    ["ground flaxseed"],
    method: "Melt the butter.\nFold in the chocolate chips.\nButter the pan.",
  )

  expect steps(tab)
    == ["Melt the vegan butter.", "Fold in the dairy-free chocolate chips.", "Grease the pan."]
}

test "gluten-free flour is a form of flour, and coconut milk of milk" {
  tab = at_editor(
    "1 egg\n2 cups gluten-free flour\n1 can (400 ml) coconut milk",
    "Sift the flour.\nAdd the milk.",
  )

  tab.click("Gluten")
  finish_interview(tab, stirred_into_cake, ["ground flaxseed"])
  expect steps(tab) == ["Sift the gluten-free flour.", "Add the coconut milk."]
}

test "a corrected line gives its ingredient's name, and a food with no safe form is struck out" {
  tab = at_editor(
    "1 egg\n2 cups flour\n1 cup plant milk\n1 tsp cream of tartar\n1/2 cup shortening",
    "Add the milk.\nServe with cream, butter or buttermilk.",
  )

  correct(tab, "1 cup plant milk", :oat_milk)
  finish_interview(tab, stirred_into_cake, ["ground flaxseed"])
  expect steps(tab) == [
    "Add the oat milk.",
    "Serve with cream (leave this out), butter (leave this out) or buttermilk (leave this out).",
  ]
}

test "a step doesn't guess between two safe milks" {
  tab = at_recipe(
    "1 egg\n1 cup oat milk\n1 cup soy milk\n2 cups flour",
    stirred_into_cake,
    ["ground flaxseed"],
    method: "Add the milk.",
  )

  expect steps(tab) == ["Add the milk (check the list)."]
}

test "a line whose label she has checked keeps its words and its amount in a step" {
  tab = at_editor(
    "1 egg\n2 cups flour\n1/2 cup margarine\n1/4 cup butter\n1 cup chocolate chips",
    "Melt the margarine and butter.\nFold in 1 cup chocolate chips.",
  )

  correct(tab, "1/2 cup margarine", :checked)
  correct(tab, "1 cup chocolate chips", :checked)
  finish_interview(
    tab,
    ["Baked flat or dense", "Stirred or beaten in", "Melted or stirred in"],
    ["ground flaxseed", "vegetable oil"],
  )

  expect steps(tab) == [
    "Melt the margarine (the one you checked) and vegetable oil.",
    "Fold in 1 cup chocolate chips (the one you checked).",
  ]
}

test "a checked cheese is known by its variety, but plain cheese may be the replaced one" {
  tab = at_editor(
    "2 cups flour\n1 cup cheddar\n1/4 cup parmesan",
    "Add the cheddar and parmesan.\nTop with the cheese.",
  )

  correct(tab, "1 cup cheddar", :checked)
  finish_interview(tab, ["Baked until it rises"], ["nutritional yeast"])
  expect steps(tab) == [
    "Add the cheddar (the one you checked) and nutritional yeast.",
    "Top with the nutritional yeast.",
  ]
}

test "a step doesn't go on asking for a brand that she has said is margarine" {
  tab = at_editor("100 g Stork\n200 g flour", "Melt 100 g Stork.\nAdd the flour.")
  correct(tab, "100 g Stork", :margarine)
  finish_interview(tab, ["Baked until it rises", "Melted or stirred in"], ["vegetable oil"])
  expect steps(tab) == ["Melt 100 g Stork (check the list).", "Add the flour."]
}

test "cream and butter are verbs on a card that leaves out the word the" {
  tab = at_recipe(
    "1 cup shortening\n1 cup sugar\n2 tbsp butter\n2 cups flour",
    ["Baked flat or dense", "Melted or stirred in"],
    ["vegetable oil"],
    method: "Cream shortening and sugar.\nButter 2 loaf pans.\nButter baking dish.\nServe with cream.",
  )

  expect steps(tab) == [
    "Beat shortening and sugar.",
    "Grease 2 loaf pans.",
    "Grease baking dish.",
    "Serve with cream (leave this out).",
  ]
}

fn crust_steps(method: Str) -> List<Text> {
  answers: List<Str> = ["Not cooked at all", "Melted or stirred in"]
  steps(
    at_recipe(
      "1 cup graham crackers\n2 tbsp butter",
      answers,
      ["dairy-free butter"],
      method: method,
    )
  )
}

test "the cake isn't left out with the graham crackers" {
  expect crust_steps("Crush the graham crackers.\nChill the cake.")
    == ["Crush the graham crackers (leave this out).", "Chill the cake."]
}

test "a butter knife is no butter" {
  expect crust_steps("Butter pan.\nRun a butter knife around it.")
    == ["Grease pan.", "Run a butter knife around it."]
}
