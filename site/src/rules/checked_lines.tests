// A step that means a line whose label she has checked.

import ./foods { Food }
import ./helpers { Few, Link, Wording, avoidable_names, reworded }
import ./recipe { read_recipe }

// These are replaced, and there's one of each kind that a step's name could be mistaken for.
const neighbors: List<Text> = [
  "eggs", "yolks", "butter", "ghee", "milk", "skim milk", "cream", "evaporated milk", "yogurt",
  "sour cream", "ricotta", "mascarpone", "gouda", "parmesan", "mayonnaise", "ranch",
]

data CheckedLine { name: u16, wording: Wording, used: Few, link: Link, neighbor: u8 }

test "whatever she has checked is marked as that, whatever else is replaced" (drawn: CheckedLine) {
  (ingredient, name) = avoidable_names[drawn.name % avoidable_names.size]
  neighbor = neighbors[drawn.neighbor % neighbors.size]
  var list = "2 cups {drawn.wording.before}{name}{drawn.wording.after}"
  if read_recipe(neighbor).lines()[0].ingredient != ingredient and name != "cheese" {
    list.add("\n1 cup {neighbor}")
  }

  // "Buttered" is always taken for the verb.
  becomes = if name == "buttered" { "greased" } else { "{name} (the one you checked)" }
  asked = "Add {drawn.used} cups {drawn.link.words}"
  expect reworded("{asked}{name}.", list, avoided: Food.all.list(), first_is: :checked)
    == "{asked}{becomes}."
}

test "a checked line's remark about any food changes no step" (pick: u16) {
  (_, name) = avoidable_names[pick % avoidable_names.size]
  remark = each("for the", "to line the", "made with salt or", "without salt or", "no salt or")
  (step, avoided) = ("Add the {name} layer.", Food.all.list())
  expect reworded(step, "1 cup sugar, {remark} {name} layer", avoided: avoided, first_is: :checked)
    == reworded(step, "1 cup sugar", avoided: avoided, first_is: :checked)
}

test "a checked line is known by another name for it, or by a looser one" {
  (line, words) = each(
    ("oleo", "margarine"),
    ("heavy cream", "whipped cream"),
    ("dark chocolate", "chocolate chips"),
    ("chocolate chunks", "chocolate chunks"),
    ("cheddar cheese", "cheddar"),
    ("cheddar", "cheddar cheese"),
    ("parmesan", "cheese"),
    ("Parmigiano-Reggiano", "parmesan"),
    ("oat milk", "milk"),
    ("oat flour", "flour"),
    ("measure-for-measure flour", "flour"),
    ("gluten-free spaghetti", "pasta"),
    ("butter or margarine", "margarine"),
    ("butter (or soft margarine)", "margarine"),
    ("cake mix", "cake mix"),
    ("margarine, plus more for the pan", "margarine"),
  )

  expect reworded(
    "Add the {words}.",
    "1 cup {line}",
    avoided: [:dairy, :gluten],
    first_is: :checked,
  ) == "Add the {words} (the one you checked)."
}

test "what she hasn't checked is never said to be checked" {
  (line, words) = each(
    ("cheddar", "feta"),
    ("cheddar cheese", "goat cheese"),
    ("margarine", "butter"),
    ("almond extract", "walnuts"),
    ("chocolate wafers", "chocolate"),
    ("wafers, made without milk", "milk"),
    ("Stork", "butter"),
  )

  expect reworded("Add {words}.", "1 cup {line}", avoided: [:dairy, :tree_nuts], first_is: :checked)
    == "Add {words} (leave this out)."
}

test "a checked line is meant just when it fits the step's words better than a replaced one" {
  (checked, other, words, becomes) = each(
    ("butter", "butter", "butter", "vegetable oil"),
    ("oleo", "margarine", "oleo", "vegetable oil"),
    ("cheddar", "mozzarella cheese", "cheddar cheese", "cheddar cheese (the one you checked)"),
    ("cheddar", "mozzarella", "mozzarella", "nutritional yeast"),
    ("cheddar cheese", "parmesan", "cheese", "nutritional yeast"),
    ("cheddar cheese", "mozzarella", "cheeses", "nutritional yeast"),
    ("vegan cheddar", "cheddar", "vegan cheddar", "vegan cheddar (the one you checked)"),
    ("vegan cheddar", "cheddar", "cheddar", "nutritional yeast"),
    ("milk", "skim milk", "milk", "milk (the one you checked)"),
    ("milk", "skim milk", "skim milk", "water"),
    ("chocolate chips", "chocolate", "chocolate chips", "chocolate chips (the one you checked)"),
    ("chocolate chips", "chocolate", "chocolate", "chocolate (leave this out)"),
    ("butter extract", "butter", "butter extract", "butter extract (the one you checked)"),
  )

  expect reworded("Add the {words}.", "1 cup {checked}\n1/2 cup {other}", first_is: :checked)
    == "Add the {becomes}."
}

test "an amount doesn't pick the checked line over a replaced one" {
  expect reworded("Add 1 cup of butter.", "1 cup of butter\n2 tbsp butter", first_is: :checked)
    == "Add the vegetable oil (in place of 1 cup of butter)."
}

test "beside a safe form, a checked line is only meant if it has the plain name" {
  expect reworded("Add the milk.", "1 cup whole milk\n1 cup coconut milk", first_is: :checked)
    == "Add the milk (the one you checked)."
  expect reworded("Add the milk.", "1 cup hemp milk\n1 cup oat milk", first_is: :checked)
    == "Add the milk (check the list)."
}

test "a checked line brings no mark to the dish itself, to a tool or to a food that she may have" {
  (line, step) = each(
    ("1 box cake mix", "Bake the cake in a cake pan."),
    ("12 graham crackers", "Chill the cake."),
    ("4 slices bread", "Toast the nuts, and fetch a bread knife."),
    ("1 cup flour", "Add 1 cup flour."),
  )

  expect reworded(step, line, first_is: :checked) == step
}

test "what a line is for, or is made without, is no part of its name" {
  step = "Grease the cake tin."
  expect reworded(step, "{each("margarine", "Stork")}, for the cake tin", first_is: :checked)
    == step
  expect reworded("Add an egg.", "wafers, made without milk or eggs", first_is: :checked)
    == "Add an egg (leave this out)."
  expect reworded("Melt the butter.", "vegan butter, for the butter sauce\nbutter")
    == "Melt the vegetable oil."
}

test "a mark doesn't take in a word that belongs to the next amount" {
  expect reworded(
    "Add butter about 2 eggs at a time",
    "butter about room temperature\n4 eggs",
    first_is: :checked,
  ) == "Add butter (the one you checked) the flax egg (in place of about 2 eggs) at a time"
}
