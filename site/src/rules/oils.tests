import ./helpers { adjusted, holding, new_method, rewritten }
import ./mentions { names_of }
import ./mixtures { is_allowed }
import ./recipe { read_recipe }
import ./rewritten_parts { RewrittenPart }
import ./stocktaking { cupboard_for }

// The eggs lose their fat, so the largest oil that may be adjusted is.
fn sponge(oils: Str, first_is: Ingredient? = none) -> List<RewrittenPart> {
  rewritten(
    "{oils}\n3 eggs",
    :cake,
    holding([:aquafaba, :oil], avoided: [:egg]),
    first_is: first_is,
  )
}

const cooking_kinds: List<Text> = [
  "vegetable", "canola", "rapeseed", "sunflower", "corn", "peanut", "avocado", "olive", "coconut",
]

// These are all the other foods that the page knows, and a few that it doesn't.
const other_kinds: List<Text> = Ingredient.all
    .filter(one => one != :checked and is_allowed(one, [:egg]))
    .flat_map(names_of)
    .filter(name => not name.ends_with("oil") and not cooking_kinds.has(name.trim_suffix("s")))
  + ["truffle", "peppermint", "grapeseed"]

test "an oil of anything else stays as written, and doesn't show that she has vegetable oil" {
  kind = each(other_kinds)
  for name in ["{kind} oil", "oil of {kind}", "pure {kind} olive oil", "{kind} peanut oil"] {
    expect (name, adjusted(sponge("1/2 cup {name}")[0])) == (name, [])
    expect not cupboard_for(read_recipe("1/2 cup {name}"), [:egg], Map()).has(:oil)

    beside = sponge("1/2 cup {name}\n1 tbsp oil")
    expect (name, adjusted(beside[0])) == (name, ["2 tbsp oil"])
    step = "Add 1/2 cup {name}, or the {name} (1 tsp)."
    expect new_method(step, beside, [:egg]) == step
  }
}

test "a cooking oil makes up the fat in the list and the steps, however it's described" {
  kind = each([""] + cooking_kinds.map(word => "{word} "))
  for name in ["{kind}oil", "neutral {kind}oil", "extra-virgin {kind}oil"] {
    for remark in [
      "",
      ", melted",
      " (such as canola)",
      " or applesauce",
      ", mixed with the sugar",
    ] {
      parts = sponge("1/4 cup {name}{remark}")
      expect adjusted(parts[0]) == ["⅓ cup {name}{remark}"]
      expect new_method("Add 1/4 cup {name}.", parts, [:egg]) == "Add ⅓ cup {name}."
    }
  }
}

test "a flavor may follow in a remark, or be a second choice, but another fat isn't one" {
  other = each(
    "oil (orange)",
    "oil, toasted sesame",
    "oil, such as lemon or lime",
    "olive oil or walnut oil",
    "lime coconut oil",
    "cooking spray",
  )

  expect adjusted(sponge("1/4 cup {other}")[0]) == []
  expect adjusted(sponge("1/4 cup oil, butter or lard")[0]) == ["⅓ cup oil, butter or lard"]
}

test "an oil that she has corrected to a cooking oil is one, in the list and the steps" {
  name = each("walnut oil", "grapeseed oil")
  parts = sponge("1/4 cup {name}", first_is: each(Ingredient.oil, :olive_oil))
  expect adjusted(parts[0]) == ["⅓ cup {name}"]
  expect new_method("Add 1/4 cup {name} and the orange oil (1 tsp).", parts, [:egg])
    == "Add ⅓ cup {name} and the orange oil (1 tsp)."
}

test "another oil's fat is counted, and a step's plain oil could be either" {
  parts = sponge("1 tsp orange oil\n1 tbsp oil")
  expect parts[0].tallies.any(tally => tally.substance == :fat and tally.original / 1000 == 33)
  expect new_method("Add 1 tsp oil.", parts, [:egg]) == "Add 1 tsp oil (check the list)."
}

test "a food that a step lists beside the oil is no flavor of it" {
  expect new_method("Add the salt, oil (1 tbsp), lemon and pepper.", sponge("1 tbsp oil"), [:egg])
    == "Add the salt, oil (2 tbsp), lemon and pepper."
  expect new_method("Beat into the sugar the oil (1 tbsp).", sponge("1 tbsp oil"), [:egg])
    == "Beat into the sugar the oil (2 tbsp)."
}

test "a step with thousands of oils is rewritten without delay" {
  step = "Add the orange oil (1 tsp). ".repeat(3000).trim()
  expect new_method(step, sponge("1 tbsp oil"), [:egg]) == step
}
