// A step's amount of something that's replaced or adjusted.

import ./foods { Food }
import ./helpers { Few, Link, holding, new_method, reworded, rewritten }
import ./ingredients { Ingredient }
import ./measures { nearest }
import ./recipe { read_recipe }
import ./rows { rows }

table Staple | unit: Str | noun: Str {
  eggs       | ""        | "eggs"
  butter     | " tbsp"   | "butter"
  cheddar    | " oz"     | "cheddar"
  milk       | " cups"   | "milk"
  cream      | " dl"     | "cream"
  water      | " fl oz"  | "water"
  oil        | " tsp"    | "oil"
  sugar      | "00 g"    | "sugar"
}

const stand_ins: List<Ingredient> = [
  :flaxseed, :banana, :applesauce, :oil, :plant_butter, :oat_milk, :cashews, :nutritional_yeast,
]

// The list has `listed` units of a staple, and the step asks for `used` of them.
data Drawn { staple: Staple, listed: Few, used: Few, link: Link, other: Staple, owns: [Bool; 8] }

// The answer is worked out from the numbers that were drawn, without reading the step.
test "a step's amount is its share of the list's, or else is marked as old" (drawn: Drawn) {
  (unit, noun, link) = (drawn.staple.unit, drawn.staple.noun, drawn.link.words)
  text = "{drawn.listed}{unit} {noun}\n3{drawn.other.unit} {drawn.other.noun}\n2 eggs\n1 cup honey"
  owned = stand_ins.filter(one => stand_ins.find(one) is some(at) and drawn.owns[at])
  cupboard = holding(owned, avoided: each([Food.egg].list(), [:egg, :dairy]))
  parts = rewritten(text, :cake, cupboard)
  (asked, bracketed) = ("{drawn.used}{unit} {link}{noun}", "the {noun} ({drawn.used}{unit})")
  [step, after] = new_method("Add {asked} at 350°F.\nAdd {bracketed} now.", parts, cupboard.avoided)
      .lines()
    else panic("there are two steps")

  all_rows = rows(parts[0], cupboard.avoided)
  meant = [0, 1, 2].filter(at => parts[0].part.lines[at].text.ends_with(noun))
  swap = parts[0].replacements[0]?.plan.swaps.first()
  if meant.all(at => all_rows[at].change == :kept) {
    expect step == "Add {asked} at 350°F."
    expect after == "Add {bracketed} now."
  } else if all_rows[0].change == :left_out {
    expect step == "Add {asked} (leave this out) at 350°F."
    expect after == "Add the {noun} (leave this out) ({drawn.used}{unit}) now."
  } else if meant.size == 1 and drawn.used <= drawn.listed and (swap?.portions.size else 1) == 1 {
    (entry, item) = (all_rows[0].entries[0], parts[0].items[0])
    share = item.volume() * drawn.used / drawn.listed
    rounded = nearest(share, item.ingredient, read_recipe(text).units).words()
    amount = if drawn.used == drawn.listed { entry.amount } else { rounded }
    expect step == "Add {amount} {link}{entry.name} at 350°F."
    expect after == "Add the {entry.name} ({amount}) now."
  } else if swap is some(main) {
    expect step == "Add the {main.name} (in place of {asked}) at 350°F."
    expect after == "Add the {main.name} (in place of {drawn.used}{unit} {noun}) now."
  } else {
    expect step == "Add {asked} (check the list) at 350°F."
    expect after == "Add {bracketed} (check the list) now."
  }
}

test "a share is worked out across units, and the whole is exactly the list's amount" {
  expect reworded("Melt 4 tbsp butter", "1 stick butter", owned: [:plant_butter])
    == "Melt ¼ cup dairy-free butter"
  expect reworded("Melt 4 oz of butter", "1 stick butter", owned: [:oil])
    == "Melt ½ cup minus 1 tbsp of vegetable oil"
  expect reworded("Add 5 tbsp + 1 tsp milk", "1/3 cup milk", owned: [:oat_milk])
    == "Add ⅓ cup oat milk"
  expect reworded("Add 1 cup milk (240 ml).", "2 cups milk", owned: [:oat_milk])
    == "Add 1 cup oat milk."
  expect reworded("Add 1 cup milk (45 C).", "2 cups milk", owned: [:oat_milk])
    == "Add 1 cup oat milk (45 C)."
  expect reworded("Add 90000 eggs", "99999 eggs", owned: [:silken_tofu])
    == "Add 22500 cups silken tofu"
}

test "yolks and whites share out whole eggs" {
  expect reworded("Beat 3 yolks, then 3 whites", "3 eggs", owned: [:silken_tofu])
    == "Beat ¼ cup silken tofu, then ½ cup silken tofu"
  expect reworded("Beat 2 eggs", "4 yolks", owned: [:silken_tofu])
    == "Beat 2 tbsp + 2 tsp silken tofu"
  expect reworded("Beat 2 whites", "4 yolks", owned: [:silken_tofu])
    == "Beat the silken tofu (in place of 2 whites)"
}

test "an amount isn't guessed at when the line has none, or several lines could be meant" {
  list = each("butter", "1 knob butter", "1 cup butter\nFrosting:\n2 tbsp butter", "1 tbsp butter")
  expect reworded("Add 2 tbsp soft butter.", list, owned: [:oil])
    == "Add the vegetable oil (in place of 2 tbsp soft butter)."
}

test "a cheese that's named is one line's, but plain cheese could be any" {
  list = "3 cups cheddar\n1 cup {each("mozzarella", "parmesan")}"
  expect reworded("Add 1 1/2 cups cheddar cheese, then 1 cup cheese", list, owned: [
    :nutritional_yeast,
  ]) == "Add ½ cup nutritional yeast, then the nutritional yeast (in place of 1 cup cheese)"
}

test "what stands in for an old amount fits its sentence" {
  expect reworded("Add about 2 eggs", "2 eggs", owned: [:flaxseed])
    == "Add the flax egg (in place of about 2 eggs)"
  expect reworded("2 eggs go in. Add the remaining 1 egg, or an egg.", "3 eggs", owned: [:flaxseed])
    == "The flax egg (in place of 2 eggs) go in. Add the remaining flax egg (in place of 1 egg), or the flax egg (in place of an egg)."
}

test "an adjusted line is followed under a looser name, but not under another thing's" {
  cut = "¼ cup + 2 tbsp"
  expect reworded(
    "Add 1/2 cup milk",
    "2 eggs\n1/2 cup skim milk\n1 cup sugar",
    owned: [:applesauce],
    avoided: [:egg],
  ) == "Add {cut} milk"
  expect reworded(
    "Add 1/2 cup chicken broth, and boil 1/2 cup water",
    "2 eggs\n1/2 cup chicken stock\n1 cup sugar",
    owned: [:applesauce],
  ) == "Add {cut} chicken broth, and boil 1/2 cup water"
}

test "an amount is marked if its line was replaced and the step's name for it wasn't" {
  expect reworded("Add 1 cup milk", "1 cup soy milk", owned: [:oat_milk], avoided: [:soy])
    == "Add 1 cup milk (check the list)"
}

test "a bracket is followed just when it has nothing but an amount" {
  (step, becomes) = each(
    ("Add half the milk (about 1 c.).", "Add half the oat milk (about 1 cup)."),
    (
      "Add the milk (240 ml/8 fl oz) and milk (½ cup).",
      "Add the oat milk (1 cup) and oat milk (½ cup).",
    ),
    ("Add the milk [2 (4 fl oz) cartons].", "Add the oat milk [1 cup]."),
    ("Add the milk (1 can).", "Add the oat milk (in place of 1 can milk)."),
    ("Milk (about 3 cups) is next.", "Oat milk (in place of about 3 cups milk) is next."),
    ("Add the milk\u{A0}( 3 cups ).", "Add the oat milk (in place of 3 cups milk)."),
    ("Add the milk (45 C).", "Add the oat milk (45 C)."),
    ("Add the milk (2%).", "Add the oat milk (2%)."),
    ("Boil the milk (2 minutes).", "Boil the oat milk (2 minutes)."),
    ("Add the milk (half).", "Add the oat milk (half)."),
    ("Add the milk (1 cup at a time).", "Add the oat milk (1 cup at a time)."),
    ("Add the milk (1 cup", "Add the oat milk (1 cup"),
    (
      "Add the milk (1 cup/8 fl oz cream).",
      "Add the oat milk (1 cup/8 fl oz cream (leave this out)).",
    ),
    (
      "Add the milk (1 cup (8 fl oz cream)).",
      "Add the oat milk (1 cup (8 fl oz cream (leave this out))).",
    ),
  )

  expect reworded(step, "2 cups milk", owned: [:oat_milk]) == becomes
}

test "an amount on each side of a name is marked as old, unless they agree" {
  (step, becomes) = each(
    ("Add 1 cup cheese (4 oz).", "Add ⅓ cup nutritional yeast."),
    ("Add 1 cup cheese (1 lb).", "Add the nutritional yeast (in place of 1 cup cheese (1 lb))."),
    (
      "Add 2 slices cheese (50 g).",
      "Add the nutritional yeast (in place of 2 slices cheese (50 g)).",
    ),
  )

  expect reworded(step, "3 cups cheddar", owned: [:nutritional_yeast]) == becomes
}

test "an amount in brackets follows her own safe form too" {
  expect reworded("Add the milk (1 cup), then milk (2 cups).", "1 cup oat milk\n4 eggs")
    == "Add the oat milk (¾ cup + 2 tbsp), then oat milk (2 cups) (check the list)."
}

test "a bracket that names something else isn't dropped with the old amount" {
  expect reworded("Add 1 cup milk (240 ml (1 cup cream))", "1 cup milk", owned: [:oat_milk])
    == "Add 1 cup oat milk (240 ml (1 cup cream (leave this out)))"
}
