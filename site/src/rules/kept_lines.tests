// A step that means her own safe form of an avoided food.

import ./foods { Food }
import ./helpers {
  Few, Link, Wording, avoidable_names, basics, holding, new_method, reworded, rewritten,
}
import ./ingredients { Ingredient }
import ./measures { nearest }
import ./mentions { find_mentions }
import ./method { rewrite_method }
import ./mixtures { is_allowed }
import ./recipe { read_recipe }
import ./rows { rows }

// `word` is what a step would call the safe thing, and has the food in it.
table SafeForm | written: Str                 | word: Str         | food: Food {
  almond_milk  | "almond milk"                | "milk"            | :dairy
  cashew_milk  | "cashew milk"                | "milk"            | :dairy
  oat_milk     | "oat milk"                   | "milk"            | :dairy
  rice_milk    | "rice milk"                  | "skim milk"       | :dairy
  soy_milk     | "soymilk"                    | "milk"            | :dairy
  coconut_milk | "coconut milk"               | "milk"            | :dairy
  cream        | "coconut cream"              | "heavy cream"     | :dairy
  butter       | "vegan butter"               | "butter"          | :dairy
  margarine    | "dairy-free margarine"       | "margarine"       | :dairy
  soy_yogurt   | "soya yoghurt"               | "yogurt"          | :dairy
  yogurt       | "coconut yogurt"             | "yogurt"          | :dairy
  cheese       | "vegan cheese"               | "cheese"          | :dairy
  cheddar      | "dairy-free cheese"          | "cheddar"         | :dairy
  cream_cheese | "vegan cream cheese"         | "cream cheese"    | :dairy
  soft_cheese  | "vegan cream cheese"         | "cheese"          | :dairy
  chips        | "dairy-free chocolate chips" | "chocolate chips" | :dairy
  panko        | "panko"                      | "breadcrumbs"     | :dairy
  mayonnaise   | "vegan mayo"                 | "mayonnaise"      | :egg
  spaghetti    | "spaghetti"                  | "noodles"         | :egg
  replacer     | "egg replacer"               | "egg"             | :egg
  flax_egg     | "flax egg"                   | "egg"             | :egg
  noodles      | "rice noodles"               | "pasta"           | :gluten
  flour        | "gluten-free flour"          | "flour"           | :gluten
  almond_flour | "almond flour"               | "flour"           | :gluten
  gram_flour   | "gram flour"                 | "flour"           | :gluten
}

data SafeLine { wording: Wording, listed: Few, used: Few, link: Link, is_corrected: Bool }

test "a step names the safe form that the list keeps, with the list's amount" (drawn: SafeLine) {
  for form in SafeForm.all {
    ingredient = read_recipe(form.written).lines()[0].ingredient else panic("it isn't known")
    (written, name) = if drawn.is_corrected {
      ("Acme {form.word}", ingredient.label)
    } else {
      ("{form.written}", form.written)
    }

    list = "{drawn.listed} cups {drawn.wording.before}{written}{drawn.wording.after}"
    wet = if form.food == :egg { "" } else { "\n8 eggs" }
    avoided: List<Food> = [:egg, form.food]
    parts = rewritten(
      list + wet,
      :cake,
      holding(basics, avoided: avoided),
      first_is: if drawn.is_corrected { ingredient } else { none },
    )
    (asked, link, item) = ("{drawn.used} cups", drawn.link.words, parts[0].items[0])
    step = new_method("Add {asked} {link}{form.word}.", parts, avoided)
    if item.quantity is not :measured(_) {
      expect step == "Add {asked} {link}{name}."
    } else if drawn.used > drawn.listed {
      expect step == "Add {asked} {link}{name} (check the list)."
    } else if drawn.used == drawn.listed {
      expect step == "Add {rows(parts[0], avoided)[0].entries[0].amount} {link}{name}."
    } else {
      share = nearest(item.volume() * drawn.used / drawn.listed, ingredient, :cups)
      expect step == "Add {share.words()} {link}{name}."
    }
  }
}

test "an avoided cheese takes the name of its kept line, even if another is replaced" {
  list = "1 cup vegan cheese or cheddar{each("", "\n1/2 cup parmesan")}"
  expect reworded("Top with cheddar.", list, owned: [:nutritional_yeast])
    == "Top with vegan cheese."
}

test "what only sounds like a food, or does its work, isn't a form of it" {
  (line, word) = each(
    ("cream of tartar", "cream"),
    ("coconut milk", "cream"),
    ("shortening or butter", "butter"),
    ("peanut butter", "butter"),
    ("butter beans", "butter"),
    ("oat milk", "buttermilk"),
    ("oat milk", "condensed milk"),
    ("potato, mashed with milk", "milk"),
    ("soy yogurt", "sour cream"),
    ("vegan cream cheese", "cheddar"),
    ("vegan mayo", "ranch"),
  )

  expect reworded("Add {word}.", "1 cup {line}") == "Add {word} (leave this out)."
}

test "a name that could as well mean a line that isn't kept goes with that line" {
  (kept, other, word, becomes) = each(
    ("oat milk", "milk", "milk", "water"),
    ("coconut milk", "skim milk", "milk", "water"),
    ("vegan butter", "butter", "butter", "vegetable oil"),
    ("vegan margarine", "oleo", "margarine", "vegetable oil"),
    ("vegan cheese", "parmesan", "cheese", "nutritional yeast"),
    ("vegan cheese", "mozzarella", "cheddar", "nutritional yeast"),
    ("vegan chocolate", "chocolate chips", "chocolate", "chocolate (leave this out)"),
  )

  list = each("1 cup {kept}\n1 cup {other}", "1 cup {other}\nTopping:\n1 cup {kept}")
  expect reworded("Add the {word}.", list) == "Add the {becomes}."
}

test "a safe form isn't given the replacement of a line that fits the step less well" {
  expect reworded("Melt the butter and ghee.", "1 cup vegan butter\n1 tbsp ghee")
    == "Melt the vegan butter and vegetable oil."
  expect reworded(
    "Add the plant milk, then the milk.",
    "plant milk\n1 cup milk",
    first_is: :oat_milk,
  ) == "Add the oat milk, then the water."
}

test "a form that she avoids too is never named, and may be what the step means" {
  list = "1 cup coconut milk{each("", "\n1 cup oat milk")}"
  expect reworded("Add the milk.", list, avoided: [:dairy, :coconut])
    == "Add the milk (leave this out)."
}

test "kept lines of one name give that name, but an amount isn't shared out between them" {
  list = "1 cup Oat Milk\nGlaze:\n2 tbsp warm oat-milk"
  expect reworded("Milk is last. Add 1 cup milk.", list) == "Oat milk is last. Add 1 cup oat milk."
  expect reworded("Add 1 cup milk.", "4 eggs\n{list}") == "Add 1 cup oat milk (check the list)."
}

test "neither an amount nor a describing word picks between two safe forms" {
  expect reworded("Add 1 cup warm milk.", "1 cup warm oat milk\n2 cups soymilk")
    == "Add 1 cup warm milk (check the list)."
  expect reworded("Add the milk.", "1 cup Oatly\n2 cups soy milk", first_is: :oat_milk)
    == "Add the milk (check the list)."
}

test "a corrected line's ingredient takes the place of the whole of her name for it" {
  expect reworded(
    "Add 1 cup warm plant milk.",
    "1 cup warm plant milk\n4 eggs",
    first_is: :oat_milk,
  ) == "Add ¾ cup + 2 tbsp warm oat milk."
  expect reworded("Vegan parmesan goes on.", "vegan parmesan", first_is: :plant_cheese)
    == "Dairy-free cheese goes on."
  expect reworded("Melt the butter.", "1 cup butter", first_is: :coconut_oil)
    == "Melt the coconut oil."
  expect reworded("Add the milk.", "1 cup nut milk", first_is: :almond_milk)
    == "Add the almond milk."
}

test "a step's word for a food that she doesn't avoid stays, whatever form the list has" {
  list = "1 cup almond milk{each("", "\n1 cup soy milk")}"
  expect reworded("Add 1 cup milk.", list, avoided: [:egg]) == "Add 1 cup milk."
}

test "a kept line's name may start with an accent" {
  expect reworded("Milk goes in.", "1 cup Álmond milk") == "Álmond milk goes in."
}

// The proof takes a line's name as it was read, so this reads the new step afresh.
test "whatever a step is renamed to, it names nothing that she avoids" (
  line: u16,
  word: u16,
  correction: Ingredient?,
  avoids: [Bool; Food.all.size],
) {
  avoided = Food.all.filter(food => avoids[Int(food)])
  written = avoidable_names[line % avoidable_names.size].1
  parts =
    rewritten("1 cup {written}", :cake, holding(basics, avoided: avoided), first_is: correction)
  step = "Add {written}, {SafeForm.all[word % SafeForm.all.size].word}."
  for piece in rewrite_method(step, parts, avoided)[0] {
    :reworded(words) = piece else continue
    if words.starts_with("(") { continue }
    expect find_mentions(tokenize(words)).all(name => is_allowed(name.ingredient, avoided))
  }
}
