fn named(text: Str) -> List<Ingredient> {
  find_mentions(tokenize(text)).map(found => found.ingredient)
}

test "every name in the vocabulary finds its own ingredient, and nothing else" {
  for ingredient in Ingredient.all {
    if ingredient == :checked { continue }
    for name in names_of(ingredient) { expect (name, named(name)) == (name, [ingredient]) }
  }
}

test "things that only sound like eggs or dairy aren't taken for them" {
  expect named("peanut butter") == [:peanuts]
  expect named("cream of tartar") == [:cream_of_tartar]
  expect named("coconut milk") == [:coconut_milk]
  expect named("eggplant, butternut squash") == [:vegetables, :vegetables, :vegetables]
  expect named("butter beans") == [:beans]
  expect named("white sugar") == [:sugar]
}

test "hazelnuts that are spread on a tray aren't hazelnut spread" {
  expect named("Roast the hazelnuts spread on a tray") == [:nuts]
  expect named("hazelnut spreads") == [:hazelnut_spread]
}

test "a name doesn't run across a comma" { expect named("peanut, butter") == [:peanuts, :butter] }

test "capitals, accents, hyphens and plurals don't matter" {
  expect named("CRÈME FRAÎCHE") == [:sour_cream]
  expect named("Half & half") == [:half_and_half]
  expect named("egg-yolks, 2 whites") == [:egg_yolk, :egg_white]
  expect named("blueberries, tomatoes, peaches, cookies")
    == [:fruit, :vegetables, :fruit, :rich_baking]
}
