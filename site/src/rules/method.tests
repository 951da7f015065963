import ./cooking { Dish }
import ./helpers { holding, rewritten }

fn rewrite_words(method: Str, ingredients: Str, dish: Dish = :cake) -> List<Text> {
  cupboard = holding([:flaxseed, :coconut_oil, :oat_milk, :nutritional_yeast, :silken_tofu])
  rewrite_method(method, rewritten(ingredients, dish, cupboard), cupboard.avoided)
    .map(step => step_words(step))
}

test "replaced ingredients are renamed, and nothing else changes" {
  method = "1. Beat the eggs and peanut butter.\n\n2. Milk goes in last, at 20°C."
  expect rewrite_words(method, "2 egg yolks\n1 cup milk")
    == ["Beat the flax egg and peanut butter.", "Oat milk goes in last, at 20°C."]
  expect rewrite_words("Stir in the cheese", "1 cup parmesan") == ["Stir in the nutritional yeast"]
}

test "cream and butter can be verbs" {
  method = "Butter a tin, then cream the butter. Use a buttered knife."
  expect rewrite_words(method, "1 cup butter")
    == ["Grease a tin, then beat the coconut oil. Use a greased knife."]
  expect rewrite_words("Add the cream a little at a time", "1 cup cream")
    == ["Add the oat milk a little at a time"]
}

test "an avoided food that only the method names is struck out, but the dish itself isn't" {
  expect rewrite_words("Serve the cake with ice cream or cheese.", "1 egg")
    == ["Serve the cake with ice cream (leave this out) or cheese (leave this out)."]
}

test "something that was left out of the list is left out of the method" {
  expect rewrite_words("Add the pesto", "1 tbsp pesto") == ["Add the pesto (leave this out)"]
}

test "any text comes through unchanged when nothing is avoided" (method: Text) {
  steps = rewrite_method(method, [], []).map(step => step_words(step))
  expect steps.all(step => method.contains(step))
}

test "an ingredient that was replaced in two ways isn't given just one of their names" {
  cupboard = holding([:plant_butter, :oil])
  parts = rewritten("butter", :cake, cupboard) + rewritten("butter", :cake, holding([:oil]))
  expect step_words(rewrite_method("Add the butter", parts, [:dairy])[0])
    == "Add the butter replacement"
}
