// A step's plain "milk" or "cream", where the list has it under a fuller name.

import ./foods { Food }
import ./helpers { Few, Link, Selection, reworded }
import ./ingredients { Ingredient }

// `word` is what a step calls the line for short.
table Fuller | name: Str         | word: Str {
  evaporated | "evaporated milk" | "milk"
  condensed  | "condensed milk"  | "milk"
  buttermilk | "buttermilk"      | "milk"
  sour_cream | "sour cream"      | "cream"
  fraiche    | "crème fraîche"   | "cream"
}

// None of these is what a step would mean by "milk" or "cream".
const bystanders: List<Text> = ["4 eggs", "1 cup yogurt", "1 cup butter", "1 cup milk powder"]

data ShortName {
  fuller: Fuller,
  listed: Few,
  used: Few,
  link: Link,
  bystander: u8,
  avoids_dairy: Bool,
  owns: Selection,
}

test "a step with a line's short name reads as it would with the full one" (drawn: ShortName) {
  owned = drawn.owns.list()
  avoided: List<Food> = if drawn.avoids_dairy { [:egg, :dairy] } else { [:egg] }
  (name, word) = (drawn.fuller.name, drawn.fuller.word)
  list = "{drawn.listed} cups {name}\n{bystanders[drawn.bystander % bystanders.size]}\n3 eggs"
  for step in [
    "Stir in the #.",
    "Add {drawn.used} cups {drawn.link.words}#.",
    "Add the # ({drawn.used} cups).",
  ] {
    in_full = reworded(step.replace("#", name), list, owned: owned, avoided: avoided)
    expect reworded(step.replace("#", word), list, owned: owned, avoided: avoided)
      == in_full.replace(name, word)
  }
}

test "a short name for several lines takes their one replacement, or names none" {
  (list, becomes) = each(
    ("1 cup buttermilk\n1 cup evaporated milk", "oat milk"),
    ("1 cup buttermilk\n1 cup condensed milk", "milk replacement"),
    ("1 cup condensed milk\n1 cup condensed milk", "milk (leave this out)"),
  )

  expect reworded("Add the milk.", list, owned: [:oat_milk]) == "Add the {becomes}."
  list_of_two = "1 cup buttermilk\n1 cup evaporated milk"
  expect reworded("Add 1 cup milk.", list_of_two, owned: [:oat_milk, :coconut_milk])
    == "Add the milk replacement (in place of 1 cup milk)."
}

test "a name isn't short for another if it has a line of its own, or isn't plain" {
  (list, words, becomes) = each(
    ("1 cup condensed milk\n1 cup skim milk", "1 cup milk", "1 cup oat milk"),
    ("1 cup buttermilk\n1 cup coconut milk", "milk", "coconut milk"),
    ("1 cup sour cream\n1 cup cream", "cream", "oat milk"),
    ("1 cup sour cream\n1 cup coconut milk", "cream", "soy yogurt"),
    ("1 cup buttermilk", "goat milk", "goat milk (leave this out)"),
    ("1 cup buttermilk", "skim milk", "skim milk (leave this out)"),
    ("1 cup buttermilk", "cream", "cream (leave this out)"),
    ("1 cup sour cream", "whipped cream", "whipped cream (leave this out)"),
  )

  expect reworded("Add {words}.", list, owned: [:oat_milk, :soy_yogurt]) == "Add {becomes}."
}

test "a line has its short name as it was written or as it's corrected" {
  (list, meant, words, becomes) = each(
    ("1 cup sour cream", Ingredient.soy_yogurt, "cream", "soy yogurt"),
    ("1 cup Carnation", :evaporated_milk, "milk", "water"),
    ("1 cup milk", :evaporated_milk, "milk", "water"),
    ("1 cup sour cream", :checked, "1 cup cream", "1 cup cream (check the list)"),
    ("1 cup condensed milk\n1 cup buttermilk", :checked, "milk", "water"),
  )

  expect reworded("Add {words}.", list, first_is: meant) == "Add {becomes}."
}
