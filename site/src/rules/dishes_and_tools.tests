// A step's bread, cake, pastry or custard, which may be the dish, a line, a batch or part of a
// tool's name.

import ./foods { Food }
import ./helpers { avoidable_names, pantry, reworded }
import ./ingredients { Ingredient }
import ./mentions { names_of }

test "custard, bread or cookies that a dish is served with aren't taken for the dish" {
  expect reworded("Serve with custard.\nServe hot on toast.", "1 egg", owned: pantry).lines()
    == ["Serve with custard (check for egg and dairy).", "Serve hot on toast (check for dairy)."]
  expect reworded("Top with nuts, crushed cookies or a few croutons", "1 egg", owned: pantry)
    == "Top with nuts, crushed cookies (check for egg and dairy) or a few croutons (check for dairy)"
}

test "the dish itself, and the tools that are named for it, aren't marked" {
  step = each(
    "Sprinkle with sugar and bake cookies.",
    "Fill with the warm custard.",
    "Serve hot. Pour syrup over cake.",
    "Cut with a cookie cutter, and mix with a pastry blender.",
    "Cover with remaining pastry.",
    "Toast the nuts.",
  )

  expect reworded(step, "1 egg", owned: pantry) == step
}

test "cake and cookies are struck out just when a line that's left out has that word" {
  name = each(names_of(:rich_baking))
  for (word, singular) in [
    ("cake", "cake"), ("Cakes", "cake"), ("cookies", "cookie"), ("cookie", "cookie"),
  ] {
    list = "1 cup {name}\n1 cup cake flour\n1 tbsp oil, for the cookie sheet"
    steps = reworded(
      "Chill the {word}.\nServe with {word}.\nCrush the {name}.",
      list,
      owned: pantry,
    ).lines()
    expect steps[2] == "Crush the {name} (leave this out)."
    if name.contains(singular) {
      expect steps[..2]
        == ["Chill the {word} (leave this out).", "Serve with {word} (leave this out)."]
    } else {
      expect steps[..2] == ["Chill the {word}.", "Serve with {word} (check for egg and dairy)."]
    }
  }
}

test "the word may be anywhere on her line, and a longer name is struck out without it" {
  expect reworded(
    "Crush the cookies.",
    "1 cup wafers, crushed to crumbs (or any cookie)",
    owned: pantry,
  ) == "Crush the cookies (leave this out)."
  expect reworded("Crush the wafer cookies.", "1 cup wafers", owned: pantry)
    == "Crush the wafer cookies (leave this out)."
}

const tool_words: List<Text> = [
  "knife", "beater", "grater", "pan", "tin", "dish", "cutter", "slicer", "whisk", "brush", "jug",
]

test "any food's name stays between an article and a tool, and nowhere else" (pick: u16, tool: u8) {
  (_, name) = avoidable_names[pick % avoidable_names.size]
  if name == "buttered" { return }
  (thing, all) = (tool_words[tool % tool_words.size], Food.all.list())
  for correction in [none, some(Ingredient.checked), some(Ingredient.water)] {
    for step in ["Use a {name} {thing}.", "An {name}-{thing} helps."] {
      expect reworded(step, "1 cup {name}", avoided: all, first_is: correction) == step
    }
  }

  for step in [
    "Add the {name} {thing}.",
    "Add a {name}, {thing} well.",
    "Add a {name} - {thing} well.",
    "Add a {name} {thing}-fried.",
    "Add a {name} layer.",
  ] {
    expect reworded(step, "1 cup {name}", avoided: all) != step
  }
}

test "a sheet, a plate or a bag of a food is that food, unless it's a tool that's known" {
  list = "1 cup cookies\n1 cup cake\n1 cup pastry\n1 cup cheese\n8 oz lasagna"
  for words in ["cookie sheet", "cake plate", "pastry bag"] {
    expect reworded("Use a {words}.", list, owned: pantry) == "Use a {words}."
  }

  for words in ["pastry sheet", "lasagna sheet", "cheese plate", "cookie bag"] {
    expect reworded("Use a {words}.", list, owned: pantry) != "Use a {words}."
  }

  expect reworded("Use a buttered dish.\nLet an egg stand.", list, owned: pantry).lines()
    == ["Use a greased dish.", "Let an egg (leave this out) stand."]
}

const for_batches: List<Ingredient> = [:flour, :lard, :soy_milk, :oil, :cornstarch, :sugar]

test "a batch's name takes the place of the whole of the old one" {
  (step, becomes) = each(
    ("Roll out the shortcrust pastry.", "Roll out the homemade pie crust."),
    ("Roll out the shortcrust.", "Roll out the homemade pie crust."),
    ("Add the all-butter puff pastry.", "Add the all-butter puff pastry (leave this out)."),
    ("Shortcrust pastry goes on top.", "Homemade pie crust goes on top."),
    ("Prick the pastry.", "Prick the homemade pie crust."),
    ("Fill a 9-inch pie shell.", "Fill a 9-inch homemade pie crust."),
    (
      "Roll 100 g shortcrust pastry.",
      "Roll the homemade pie crust (in place of 100 g shortcrust pastry).",
    ),
    ("Add the condensed cream of chicken soup.", "Add the homemade cream soup."),
    (
      "Add the cream of chicken soup (1 can).",
      "Add the homemade cream soup (in place of 1 can cream of chicken soup).",
    ),
    ("Serve with homemade custard.", "Serve with homemade custard."),
    ("Whisk the flour into the milk.", "Whisk the flour into the milk (leave this out)."),
  )

  list = "300 g shortcrust pastry\n2 cans cream of chicken soup\n1 cup custard"
  expect reworded(step, list, owned: for_batches) == becomes
}

test "a batch isn't taken for what can't be made, nor that for the batch" {
  list = "1 pie crust\n2 cups custard{each("", "\n1 sheet puff pastry\n1 cup pudding")}"
  expect reworded(
    "Fill the pie crust with custard and pudding, under puff pastry.",
    list,
    owned: for_batches,
  )
    == "Fill the homemade pie crust with homemade custard and pudding (leave this out), under puff pastry (leave this out)."
}

test "a step's other word for a batch's own line is the batch, and plain pastry could be either" {
  list = "300 g puff or shortcrust pastry\n1 cup custard or pudding"
  expect reworded("Spread the pudding on the puff pastry.", list, owned: for_batches)
    == "Spread the homemade custard on the homemade pie crust."
  expect reworded("Roll the pastry.", "1 pie crust\n1 sheet puff pastry", owned: for_batches)
    == "Roll the pastry replacement."
}
