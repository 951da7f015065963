// Warnings on unknown words and further amounts, and remarks that need none.

import test_tabs { BrowserTab, css }
import ./helpers { at_editor, at_recipe, copied, stirred_into_cake, warnings }

with test_tabs

test "a line that's replaced says so if a word of its name isn't known" {
  tab = at_recipe("1 tsp cream of tarter\n1 cup sugar", stirred_into_cake, ["canned coconut milk"])
  doubt = "The table doesn't know “tarter”, so check that this line really is cream."
  expect tab.texts(css(".is-replaced .caution")) == [doubt] and copied(tab).contains(doubt)
}

test "a replaced line says so if it has an amount that the replacement leaves out" {
  tab = at_recipe("2 eggs (100 g) plus 1 yolk", stirred_into_cake, ["ground flaxseed"])
  expect tab.texts(css(".caution")) == [
    "The replacement doesn't count “1 yolk”. If that's more to go in, give it a line of its own.",
  ]
}

fn doubt_about(words: Str) -> Text { "The table doesn't know “{words}”, so check its label." }

test "an unknown word in a remark gets a warning, and an ordinary remark doesn't" {
  list = """
    2 cups stock (contains dairy)
    2 cups broccoli, in béchamel
    2 chicken breasts, breaded
    1 cup raisins (or Smarties)
    1 onion, peeled and cut into rings
    2 cups flour, sifted twice
    1 can tomatoes, drained and rinsed
    1 carrot, scrubbed and halved lengthwise
    1 cup sugar, divided
    Salt, to taste
    Oil, for frying
    1 cup water (110°F)
    """
  tab = at_recipe("1 egg\n{list}", ["Cooked as an egg dish", "Cooked by itself"], [])
  expect tab.texts(css(".is-kept .entry")).join("\n") == list
  expect warnings(tab)
    == ["dairy", "béchamel", "breaded", "Smarties"].map(word => doubt_about(word))
}

test "a line with an unknown word in a remark is still adjusted" {
  tab = at_recipe("2 eggs\n1/2 cup water, from Buxton\n1 cup sugar", stirred_into_cake, [
    "applesauce", "vegetable oil",
  ])

  expect tab.texts(css(".is-adjusted .entry")) == ["¼ cup + 2 tbsp water, from Buxton"]
  expect warnings(tab) == [doubt_about("Buxton")]
}

test "fish sticks and coconut milk powder get a warning, and other sticks and powders don't" {
  list =
    "8 fish sticks\n8 crab sticks\n2 tbsp coconut milk powder\n2 carrot sticks\n2 tbsp cocoa powder"
  tab = at_editor(list, "")
  tab.visit("/recipes/1/new")
  expect tab.texts(css(".is-kept .entry")).join("\n") == list
  expect warnings(tab) == ["sticks", "sticks", "powder"].map(word => doubt_about(word))
}

test "an adjusted line has one amount, and keeps its temperature" {
  (line, shown) = each(
    ("1 cup warm water (110°F)", "¾ cup + 2 tbsp warm water (110°F)"),
    ("1 cup water, 240 ml", "1 cup water, 240 ml"),
  )

  tab = at_recipe("4 eggs\n{line}", stirred_into_cake, ["ground flaxseed"])
  expect tab.texts(css(".entry")).last() == shown
}

// The eggs and the cream are both stirred in.
fn custard(eggs: Str, cream: Str) -> BrowserTab {
  at_recipe(
    "{eggs}\n1 cup sugar\n1 cup {cream}",
    ["Cooked gently until it sets", "Stirred or beaten in", "Stirred or beaten in"],
    ["cornstarch", "vegetable oil", "soy milk"],
  )
}

test "eggs that are yolks only are replaced as yolks" {
  tab = custard("3 eggs, yolks only", "half-and-half")
  expect tab.texts(css(".is-replaced:first-child .entry"))
    == ["1 tbsp cornstarch", "2 tbsp water", "1½ tsp vegetable oil"]
  expect warnings(tab).is_empty()
}

test "the second half of half and half isn't a further amount" {
  expect warnings(custard("3 eggs, yolks only", each("half and half", "half & half"))).is_empty()
}
