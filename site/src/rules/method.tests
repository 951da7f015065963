// What holds of any step. Verbs, amounts and the kinds of name have files of their own.

import ./helpers { Wording, holding, new_method, pantry, reworded, rewritten }
import ./ingredients { Ingredient }
import ./mixtures { is_allowed }

test "replaced ingredients are renamed, and nothing else changes" {
  method = "1. Beat the eggs and peanut butter.\n\n2. Milk goes in last, at 20°C."
  expect reworded(method, "2 egg yolks\n1 cup milk", owned: pantry).lines()
    == ["Beat the flax egg and peanut butter.", "Oat milk goes in last, at 20°C."]
  expect reworded("Stir in the cheese", "1 cup parmesan", owned: pantry)
    == "Stir in the nutritional yeast"
}

test "something that was left out of the list is left out of the method" {
  expect reworded("Add the pesto", "1 tbsp pesto", owned: pantry)
    == "Add the pesto (leave this out)"
}

test "an avoided food that only the method names is struck out, but the dish itself isn't" {
  expect reworded("Serve the cake with ice cream or cheese.", "1 egg", owned: pantry)
    == "Serve the cake with ice cream (leave this out) or cheese (leave this out)."
}

test "an ingredient that was replaced in two ways isn't given just one of their names" {
  cupboard = holding([:plant_butter, :oil])
  parts = rewritten("butter", :cake, cupboard) + rewritten("butter", :cake, holding([:oil]))
  expect new_method("Add the butter", parts, [:dairy]) == "Add the butter replacement"
}

test "any text comes through unchanged when nothing is avoided" (method: Text) {
  steps = rewrite_method(method, [], []).map(step => step_words(step))
  expect steps.all(step => method.contains(step))
}

test "whatever she has corrected a line to, her word for it is marked just when it isn't kept" (
  meant: Ingredient,
  wording: Wording,
) {
  (line, word) = each(
    ("100 g Stork", "stork"),
    ("1 box Bisquick", "Bisquick"),
    ("1 cup béchamel", "bechamel"),
    ("2 cups chicken gravy", "gravy"),
    ("1 cup chicken stock", "stock"),
    ("Stork, for the cake tin", "Stork"),
  )

  mark = if is_allowed(meant, [:egg, :dairy]) { "" } else { " (check the list)" }
  step = "Add the {wording.before}{word}{wording.after}."
  expect reworded(step, "{line}{wording.after}", first_is: meant)
    == "Add the {wording.before}{word}{mark}{wording.after}."
}

test "her word for a line is marked among other edits, but not where it may be a verb" {
  (line, step, becomes) = each(
    ("baking spread", "Spread on the spread.", "Spread on the spread (check the list)."),
    (
      "Stork\n2 eggs",
      "Stork, eggs, Stork.",
      "Stork (check the list), flax egg, Stork (check the list).",
    ),
    ("butter mix", "Then mix in the butter.", "Then mix in the vegetable oil."),
  )

  expect reworded(step, "100 g {line}", first_is: :margarine) == becomes
}

const scraps: List<Text> = [
  "1", "½", "a", "half", "cup", "c.", "g", "can", "of", "the", "about", "warm", "eggs", "milk",
  "cheddar", "cheese", "Butter", "cream", "water", "(", ")", "(240 ml)", ",", ".", "%", "°", "-",
  "é",
]

test "any jumble of method words can be rewritten" (picks: List<u8>) {
  step = "Add {picks.map(pick => scraps[pick % scraps.size]).join(" ")}"
  list = "2 eggs\n1 cup milk\n2 cups cheddar\n1 cup water\nbutter"
  expect reworded(step, list, owned: [:flaxseed, :oil, :nutritional_yeast]).starts_with("Add")
}

test "any jumble of method words can be rewritten beside a corrected line" (picks: List<u8>) {
  words = picks.map(pick => scraps[pick % scraps.size])
  list = "1 cup plant {words.first_items(5).join(" ")} milk\n2 eggs\n1 cup vegan cheese"
  expect reworded("Add {words.join(" ")}", list, first_is: each(Ingredient.checked, :oat_milk))
    .starts_with("Add")
}
