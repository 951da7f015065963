// A line's second use, and what's for brushing or serving.

import test_tabs { css }
import ./helpers { at_cupboard, at_editor, at_recipe, copied, own_only, stirred_into_cake }

with test_tabs

test "a line's second use is asked about, and its job is lost if nothing does it" {
  tab = at_recipe(
    "2 cups flour\n1 tbsp baking powder\n3/4 cup milk, plus 2 tbsp for brushing",
    ["Rolled or patted, then baked", "Stirred or beaten in", "Brushed on top"],
    [],
  )

  expect tab.texts(css(".entry"))
    == ["2 cups flour", "1 tbsp baking powder", "⅔ cup water", "Leave it out"]
  expect tab.texts(css(".loss strong")) == [
    "Lost: the richness from “3/4 cup milk”.",
    "Lost: the browning from “2 tbsp milk for brushing”.",
  ]
  expect tab.is_visible("1 of 3 jobs covered")
}

test "more for the pan gets a replacement of its own" {
  tab = at_recipe(
    "2 cups flour\n1 cup sugar\n1/2 cup butter (plus more for the pan)",
    ["Baked until it rises", "Melted or stirred in", "Used to grease the pan"],
    ["vegetable oil"],
  )

  expect tab.texts(css(".ingredient"))[2..] == [
    "½ cup minus 1 tbsp vegetable oil was 1/2 cup butter",
    "vegetable oil, as needed was more butter for the pan This is for the pan.",
    "1 tbsp + 1 tsp water added for balance Add it with the other wet ingredients.",
  ]
  expect tab.texts(css(".job"))
    == ["Enriches vegetable oil", "Flavors lost", "Stops sticking vegetable oil"]
  expect tab.is_visible("2 of 3 jobs covered")
  tab.click("Copy as text")
  expect tab.copied()?.contains("- vegetable oil, as needed (was more butter for the pan)") == true
}

test "the first use of a kept line counts in the balance" {
  tab = at_cupboard(
    "2 eggs\n1/2 cup milk, plus more for brushing\n1 cup sugar\n2 cups flour",
    stirred_into_cake + ["Brushed on top"],
  )
  tab.click("Your recipe")
  tab.click("Dairy")
  tab.click("What you have")
  _ = own_only(tab, ["applesauce", "vegetable oil"])
  tab.click("See the recipe")
  expect tab.texts(css(".is-adjusted")) == ["⅓ cup milk adjusted from 1/2 cup milk"]
  expect tab.texts(css(".is-kept")) == ["more milk for brushing", "1 cup sugar", "2 cups flour"]
  expect tab.texts(css(".differences li")) == ["Applesauce makes it softer and a little sweeter."]
}

test "a glaze says what it's for, and stays out of the balance" {
  tab = at_cupboard("1 egg, to glaze\n1 cup water", ["Kneaded and left to rise", "Brushed on top"])
  _ = own_only(tab, ["soy milk"])
  tab.click("See the recipe")
  expect tab.texts(css(".entry")) == ["3 tbsp + 1 tsp soy milk", "1 cup water"]
  expect tab.texts(css(".tip")) == ["This is for brushing on top."]
    and tab.count(css(".tally")) == 0
}

test "milk for brushing or glazing a cake is asked about, and is a glaze" {
  purpose = each("for brushing", "to glaze", "for glazing")
  tab = at_editor("2 cups flour\n1 tbsp baking powder\n3/4 cup milk, plus 2 tbsp {purpose}", "")
  tab.click("Start the interview")
  tab.click("Baked until it rises")
  expect tab.texts(css(".eyebrow")) == ["2 tbsp milk {purpose}"]
  tab.click("Brushed on top")
  tab.click("Open the cupboard")
  _ = own_only(tab, [])
  tab.click("See the recipe")
  expect tab.texts(css(".entry"))
    == ["2 cups flour", "1 tbsp baking powder", "⅔ cup water", "Leave it out"]
  lost: List<Text> = [
    "Lost: the richness from “3/4 cup milk”.",
    "Lost: the browning from “2 tbsp milk {purpose}”.",
  ]
  expect tab.texts(css(".loss strong")) == lost

  text = copied(tab)
  expect text.contains("- ⅔ cup water (was 3/4 cup milk)\n- Leave out: 2 tbsp milk {purpose}")
  expect lost.all(words => text.contains(words))
}

test "milk for the glaze isn't asked about, since that's often an icing" {
  tab = at_editor("2 cups flour\n1 tbsp baking powder\n3/4 cup milk\n2 tbsp milk for the glaze", "")
  tab.click("Start the interview")
  tab.click("Baked until it rises")
  expect tab.is_visible("Open the cupboard") and not tab.is_visible("Brushed on top")
}

test "cream that a cake is served with doesn't change the cake" {
  tab = at_recipe(
    "1/2 cup oil\n1 cup water\n2 cups flour\n1 cup cream, to serve",
    stirred_into_cake,
    ["canned coconut milk"],
  )

  expect tab.texts(css(".entry"))
    == ["1/2 cup oil", "1 cup water", "2 cups flour", "1 cup canned coconut milk"]
  expect tab.texts(css(".tip")) == ["This isn't part of the mixture. Shake the can well."]
  expect tab.count(css(".tally")) == 0
}
