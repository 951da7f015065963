test "a food is found however deep it is in a mixture" {
  expect contains(:egg_yolk, :egg)
  expect contains(:mayonnaise, :egg) and not contains(:mayonnaise, :dairy)
  expect way_in(:creamy_dressing, :egg) == [:mayonnaise, :egg_yolk]
  expect way_in(:rich_baking, :dairy) == [:margarine, :whey]
  expect way_in(:silken_tofu, :soy) == [:soy_milk, :soybeans]
  expect way_in(:butter, :dairy).is_empty()
}

test "products that only sound free of dairy are ruled out" {
  expect not is_allowed(each(Ingredient.margarine, :creamer, :ghee, :chocolate), [:dairy])
}

test "an ingredient has to be free of every avoided food" {
  expect is_allowed(:soy_milk, [:egg, :dairy])
  expect not is_allowed(:soy_milk, [:egg, :dairy, :soy])
  expect is_allowed(:butter, [])
}

test "everything that's named for a food contains it" {
  named: List<(Text, Food)> = [
    ("soy", :soy), ("tofu", :soy), ("coconut", :coconut), ("chickpea", :pulses),
    ("almond", :tree_nuts), ("cashew", :tree_nuts), ("oat", :gluten),
  ]
  for (word, food) in named {
    for ingredient in Ingredient.all {
      if ingredient.label.contains(word) { expect contains(ingredient, food) }
    }
  }
}
