import ./helpers { Selection, avoidable_names, basics, holding, new_method, reworded, rewritten }
import ./ingredients { Ingredient }
import ./measures { nearest }
import ./mentions { find_mentions, names_of }
import ./mixtures { is_allowed }
import ./recipe { read_recipe }
import ./rows { rows }

const pantry: List<Ingredient> = [
  :flaxseed, :coconut_oil, :oat_milk, :nutritional_yeast, :silken_tofu,
]

test "replaced ingredients are renamed, and nothing else changes" {
  method = "1. Beat the eggs and peanut butter.\n\n2. Milk goes in last, at 20°C."
  expect reworded(method, "2 egg yolks\n1 cup milk", owned: pantry).lines()
    == ["Beat the flax egg and peanut butter.", "Oat milk goes in last, at 20°C."]
  expect reworded("Stir in the cheese", "1 cup parmesan", owned: pantry)
    == "Stir in the nutritional yeast"
}

test "cream and butter can be verbs" {
  method = "Butter a tin, then cream the butter. Use a buttered knife."
  expect reworded(method, "1 cup butter", owned: pantry)
    == "Grease a tin, then beat the coconut oil. Use a greased knife."
  expect reworded("Add the cream a little at a time", "1 cup cream", owned: pantry)
    == "Add the oat milk a little at a time"
}

test "an avoided food that only the method names is struck out, but the dish itself isn't" {
  expect reworded("Serve the cake with ice cream or cheese.", "1 egg", owned: pantry)
    == "Serve the cake with ice cream (leave this out) or cheese (leave this out)."
}

test "something that was left out of the list is left out of the method" {
  expect reworded("Add the pesto", "1 tbsp pesto", owned: pantry)
    == "Add the pesto (leave this out)"
}

test "any text comes through unchanged when nothing is avoided" (method: Text) {
  steps = rewrite_method(method, [], []).map(step => step_words(step))
  expect steps.all(step => method.contains(step))
}

test "an ingredient that was replaced in two ways isn't given just one of their names" {
  cupboard = holding([:plant_butter, :oil])
  parts = rewritten("butter", :cake, cupboard) + rewritten("butter", :cake, holding([:oil]))
  expect new_method("Add the butter", parts, [:dairy]) == "Add the butter replacement"
}

table Staple | unit: Str | noun: Str {
  eggs       | ""        | "eggs"
  butter     | " tbsp"   | "butter"
  cheddar    | " oz"     | "cheddar"
  milk       | " cups"   | "milk"
  cream      | " dl"     | "cream"
  water      | " fl oz"  | "water"
  oil        | " tsp"    | "oil"
  sugar      | "00 g"    | "sugar"
}

table Link | words: Str {
  nothing  | ""
  of       | "of "
  of_the   | "of the "
  warm     | "warm "
}

type Few = Int where 1 <= it <= 8

const stand_ins: List<Ingredient> = [
  :flaxseed, :banana, :applesauce, :oil, :plant_butter, :oat_milk, :cashews, :nutritional_yeast,
]

// The list has `listed` units of a staple, and the step asks for `used` of them.
data Drawn { staple: Staple, listed: Few, used: Few, link: Link, other: Staple, owns: [Bool; 8] }

// The answer is worked out from the numbers that were drawn, without reading the step.
test "a step's amount is its share of the list's, or else is marked as old" (drawn: Drawn) {
  (unit, noun, link) = (drawn.staple.unit, drawn.staple.noun, drawn.link.words)
  text = "{drawn.listed}{unit} {noun}\n3{drawn.other.unit} {drawn.other.noun}\n2 eggs\n1 cup honey"
  owned = stand_ins.filter(one => stand_ins.find(one) is some(at) and drawn.owns[at])
  cupboard = holding(owned, avoided: each([Food.egg].list(), [:egg, :dairy]))
  parts = rewritten(text, :cake, cupboard)
  (asked, bracketed) = ("{drawn.used}{unit} {link}{noun}", "the {noun} ({drawn.used}{unit})")
  [step, after] = new_method("Add {asked} at 350°F.\nAdd {bracketed} now.", parts, cupboard.avoided)
      .lines()
    else panic("there are two steps")

  all_rows = rows(parts[0], cupboard.avoided)
  meant = [0, 1, 2].filter(at => parts[0].part.lines[at].text.ends_with(noun))
  swap = parts[0].replacements[0]?.plan.swaps.first()
  if meant.all(at => all_rows[at].change == :kept) {
    expect step == "Add {asked} at 350°F."
    expect after == "Add {bracketed} now."
  } else if all_rows[0].change == :left_out {
    expect step == "Add {asked} (leave this out) at 350°F."
    expect after == "Add the {noun} (leave this out) ({drawn.used}{unit}) now."
  } else if meant.size == 1 and drawn.used <= drawn.listed and (swap?.portions.size else 1) == 1 {
    (entry, item) = (all_rows[0].entries[0], parts[0].items[0])
    share = item.volume() * drawn.used / drawn.listed
    rounded = nearest(share, item.ingredient, read_recipe(text).units).words()
    amount = if drawn.used == drawn.listed { entry.amount } else { rounded }
    expect step == "Add {amount} {link}{entry.name} at 350°F."
    expect after == "Add the {entry.name} ({amount}) now."
  } else if swap is some(main) {
    expect step == "Add the {main.name} (in place of {asked}) at 350°F."
    expect after == "Add the {main.name} (in place of {drawn.used}{unit} {noun}) now."
  } else {
    expect step == "Add {asked} (check the list) at 350°F."
    expect after == "Add {bracketed} (check the list) now."
  }
}

test "a share is worked out across units, and the whole is exactly the list's amount" {
  expect reworded("Melt 4 tbsp butter", "1 stick butter", owned: [:plant_butter])
    == "Melt ¼ cup dairy-free butter"
  expect reworded("Melt 4 oz of butter", "1 stick butter", owned: [:oil])
    == "Melt ½ cup minus 1 tbsp of vegetable oil"
  expect reworded("Add 5 tbsp + 1 tsp milk", "1/3 cup milk", owned: [:oat_milk])
    == "Add ⅓ cup oat milk"
  expect reworded("Add 1 cup milk (240 ml).", "2 cups milk", owned: [:oat_milk])
    == "Add 1 cup oat milk."
  expect reworded("Add 1 cup milk (45 C).", "2 cups milk", owned: [:oat_milk])
    == "Add 1 cup oat milk (45 C)."
  expect reworded("Add 90000 eggs", "99999 eggs", owned: [:silken_tofu])
    == "Add 22500 cups silken tofu"
}

test "yolks and whites share out whole eggs" {
  expect reworded("Beat 3 yolks, then 3 whites", "3 eggs", owned: [:silken_tofu])
    == "Beat ¼ cup silken tofu, then ½ cup silken tofu"
  expect reworded("Beat 2 eggs", "4 yolks", owned: [:silken_tofu])
    == "Beat 2 tbsp + 2 tsp silken tofu"
  expect reworded("Beat 2 whites", "4 yolks", owned: [:silken_tofu])
    == "Beat the silken tofu (in place of 2 whites)"
}

test "an amount isn't guessed at when the line has none, or several lines could be meant" {
  list = each("butter", "1 knob butter", "1 cup butter\nFrosting:\n2 tbsp butter", "1 tbsp butter")
  expect reworded("Add 2 tbsp soft butter.", list, owned: [:oil])
    == "Add the vegetable oil (in place of 2 tbsp soft butter)."
}

test "a cheese that's named is one line's, but plain cheese could be any" {
  list = "3 cups cheddar\n1 cup {each("mozzarella", "parmesan")}"
  expect reworded("Add 1 1/2 cups cheddar cheese, then 1 cup cheese", list, owned: [
    :nutritional_yeast,
  ]) == "Add ½ cup nutritional yeast, then the nutritional yeast (in place of 1 cup cheese)"
}

test "what stands in for an old amount fits its sentence" {
  expect reworded("Add about 2 eggs", "2 eggs", owned: [:flaxseed])
    == "Add the flax egg (in place of about 2 eggs)"
  expect reworded("2 eggs go in. Add the remaining 1 egg, or an egg.", "3 eggs", owned: [:flaxseed])
    == "The flax egg (in place of 2 eggs) go in. Add the remaining flax egg (in place of 1 egg), or the flax egg (in place of an egg)."
}

test "an adjusted line is followed under a looser name, but not under another thing's" {
  cut = "¼ cup + 2 tbsp"
  expect reworded(
    "Add 1/2 cup milk",
    "2 eggs\n1/2 cup skim milk\n1 cup sugar",
    owned: [:applesauce],
    avoided: [:egg],
  ) == "Add {cut} milk"
  expect reworded(
    "Add 1/2 cup chicken broth, and boil 1/2 cup water",
    "2 eggs\n1/2 cup chicken stock\n1 cup sugar",
    owned: [:applesauce],
  ) == "Add {cut} chicken broth, and boil 1/2 cup water"
}

test "an amount is marked if its line was replaced and the step's name for it wasn't" {
  expect reworded("Add 1 cup milk", "1 cup soy milk", owned: [:oat_milk], avoided: [:soy])
    == "Add 1 cup milk (check the list)"
}

const card_words: List<Text> = [
  "shortening", "2", "loaf", "pans", "baking", "dish", "9x13", "well", "and", "flour", "sugar",
  "in", "large", "bowl", "½", "until", "light", "bottom", "of", "ramekins", "sides", "together",
]

test "cream and butter start a sentence as verbs, whatever they're done to" (
  first: u8,
  others: List<u8>,
) {
  object = ([first] + others.first_items(3).list())
    .map(pick => "{card_words[pick % card_words.size]}")
    .join(" ")
  before = each("", "Step 1: ", "2) ", "2 ", "Sift. ", "Heat to 180 C. ", "Be quick! ")
  (verb, instead) = each(("Cream", "Beat"), ("Butter", "Grease"))
  expect reworded("{before}{verb} {object}.", "1 cup butter", owned: [:oil])
    == "{before}{instead} {object}."
}

test "butter is never a verb where it's a thing to be added" {
  before = each("Add", "Add 1 c.", "Add 16 Tbsp.", "Beat sugar and", "Mix flour,")
  after = each("slowly", "to bowl", "and sugar", "together", "a little at a time")
  expect reworded("{before} butter {after}.", "1 cup butter", owned: [:plant_butter])
    .ends_with(" dairy-free butter {after}.")
}

test "a sentence may still be about the butter, or start with cream cheese" {
  list = "1 cup butter\n8 oz cream cheese"
  owned: List<Ingredient> = [:plant_butter, :plant_cream_cheese]
  expect reworded(
    "Butter should be soft. Cream cheese goes on top. Cream, if you like.",
    list,
    owned: owned,
  )
    == "Dairy-free butter should be soft. Dairy-free cream cheese goes on top. Cream (leave this out), if you like."
  expect reworded("heat to 180c. butter 2 tins", list, owned: owned)
    == "heat to 180c. grease 2 tins"
  expect reworded("Cream 1/2 c. butter. Cream butter and sugar.", list, owned: owned)
    == "Beat ½ cup dairy-free butter. Beat dairy-free butter and sugar."
}

const scraps: List<Text> = [
  "1", "½", "a", "half", "cup", "c.", "g", "can", "of", "the", "about", "warm", "eggs", "milk",
  "cheddar", "cheese", "Butter", "cream", "water", "(", ")", "(240 ml)", ",", ".", "%", "°", "-",
  "é",
]

test "a bracket that names something else isn't dropped with the old amount" {
  expect reworded("Add 1 cup milk (240 ml (1 cup cream))", "1 cup milk", owned: [:oat_milk])
    == "Add 1 cup oat milk (240 ml (1 cup cream (leave this out)))"
}

test "any jumble of method words can be rewritten" (picks: List<u8>) {
  step = "Add {picks.map(pick => scraps[pick % scraps.size]).join(" ")}"
  list = "2 eggs\n1 cup milk\n2 cups cheddar\n1 cup water\nbutter"
  expect reworded(step, list, owned: [:flaxseed, :oil, :nutritional_yeast]).starts_with("Add")
}

test "custard, bread or cookies that a dish is served with aren't taken for the dish" {
  expect reworded("Serve with custard.\nServe hot on toast.", "1 egg", owned: pantry).lines()
    == ["Serve with custard (check for egg and dairy).", "Serve hot on toast (check for dairy)."]
  expect reworded("Top with nuts, crushed cookies or a few croutons", "1 egg", owned: pantry)
    == "Top with nuts, crushed cookies (check for egg and dairy) or a few croutons (check for dairy)"
}

test "the dish itself, and the tools that are named for it, aren't marked" {
  step = each(
    "Sprinkle with sugar and bake cookies.",
    "Fill with the warm custard.",
    "Serve hot. Pour syrup over cake.",
    "Cut with a cookie cutter, and mix with a pastry blender.",
    "Cover with remaining pastry.",
    "Toast the nuts.",
  )

  expect reworded(step, "1 egg", owned: pantry) == step
}

test "an avoided cheese takes the name of its kept line, even if another is replaced" {
  list = "1 cup vegan cheese or cheddar{each("", "\n1/2 cup parmesan")}"
  expect reworded("Top with cheddar.", list, owned: [:nutritional_yeast])
    == "Top with vegan cheese."
}

// `word` is what a step would call the safe thing, and has the food in it.
table SafeForm | written: Str                 | word: Str         | food: Food {
  almond_milk  | "almond milk"                | "milk"            | :dairy
  cashew_milk  | "cashew milk"                | "milk"            | :dairy
  oat_milk     | "oat milk"                   | "milk"            | :dairy
  rice_milk    | "rice milk"                  | "skim milk"       | :dairy
  soy_milk     | "soymilk"                    | "milk"            | :dairy
  coconut_milk | "coconut milk"               | "milk"            | :dairy
  cream        | "coconut cream"              | "heavy cream"     | :dairy
  butter       | "vegan butter"               | "butter"          | :dairy
  margarine    | "dairy-free margarine"       | "margarine"       | :dairy
  soy_yogurt   | "soya yoghurt"               | "yogurt"          | :dairy
  yogurt       | "coconut yogurt"             | "yogurt"          | :dairy
  cheese       | "vegan cheese"               | "cheese"          | :dairy
  cheddar      | "dairy-free cheese"          | "cheddar"         | :dairy
  cream_cheese | "vegan cream cheese"         | "cream cheese"    | :dairy
  soft_cheese  | "vegan cream cheese"         | "cheese"          | :dairy
  chips        | "dairy-free chocolate chips" | "chocolate chips" | :dairy
  panko        | "panko"                      | "breadcrumbs"     | :dairy
  mayonnaise   | "vegan mayo"                 | "mayonnaise"      | :egg
  spaghetti    | "spaghetti"                  | "noodles"         | :egg
  replacer     | "egg replacer"               | "egg"             | :egg
  flax_egg     | "flax egg"                   | "egg"             | :egg
  noodles      | "rice noodles"               | "pasta"           | :gluten
  flour        | "gluten-free flour"          | "flour"           | :gluten
  almond_flour | "almond flour"               | "flour"           | :gluten
  gram_flour   | "gram flour"                 | "flour"           | :gluten
}

table Wording | before: Str | after: Str {
  bare        | ""          | ""
  described   | "warm "     | ""
  prepared    | "organic "  | ", chilled"
  remarked    | ""          | " (any brand)"
}

data SafeLine { wording: Wording, listed: Few, used: Few, link: Link, is_corrected: Bool }

test "a step names the safe form that the list keeps, with the list's amount" (drawn: SafeLine) {
  for form in SafeForm.all {
    ingredient = read_recipe(form.written).lines()[0].ingredient else panic("it isn't known")
    (written, name) = if drawn.is_corrected {
      ("Acme {form.word}", ingredient.label)
    } else {
      ("{form.written}", form.written)
    }

    list = "{drawn.listed} cups {drawn.wording.before}{written}{drawn.wording.after}"
    wet = if form.food == :egg { "" } else { "\n8 eggs" }
    avoided: List<Food> = [:egg, form.food]
    parts = rewritten(
      list + wet,
      :cake,
      holding(basics, avoided: avoided),
      first_is: if drawn.is_corrected { ingredient } else { none },
    )
    (asked, link, item) = ("{drawn.used} cups", drawn.link.words, parts[0].items[0])
    step = new_method("Add {asked} {link}{form.word}.", parts, avoided)
    if item.quantity is not :measured(_) {
      expect step == "Add {asked} {link}{name}."
    } else if drawn.used > drawn.listed {
      expect step == "Add {asked} {link}{name} (check the list)."
    } else if drawn.used == drawn.listed {
      expect step == "Add {rows(parts[0], avoided)[0].entries[0].amount} {link}{name}."
    } else {
      share = nearest(item.volume() * drawn.used / drawn.listed, ingredient, :cups)
      expect step == "Add {share.words()} {link}{name}."
    }
  }
}

test "what only sounds like a food, or does its work, isn't a form of it" {
  (line, word) = each(
    ("cream of tartar", "cream"),
    ("coconut milk", "cream"),
    ("shortening or butter", "butter"),
    ("peanut butter", "butter"),
    ("butter beans", "butter"),
    ("oat milk", "buttermilk"),
    ("oat milk", "condensed milk"),
    ("potato, mashed with milk", "milk"),
    ("soy yogurt", "sour cream"),
    ("vegan cream cheese", "cheddar"),
    ("vegan mayo", "ranch"),
  )

  expect reworded("Add {word}.", "1 cup {line}") == "Add {word} (leave this out)."
}

test "a name that could as well mean a line that isn't kept goes with that line" {
  (kept, other, word, becomes) = each(
    ("oat milk", "milk", "milk", "water"),
    ("coconut milk", "skim milk", "milk", "water"),
    ("vegan butter", "butter", "butter", "vegetable oil"),
    ("vegan margarine", "oleo", "margarine", "vegetable oil"),
    ("vegan cheese", "parmesan", "cheese", "nutritional yeast"),
    ("vegan cheese", "mozzarella", "cheddar", "nutritional yeast"),
    ("vegan chocolate", "chocolate chips", "chocolate", "chocolate (leave this out)"),
  )

  list = each("1 cup {kept}\n1 cup {other}", "1 cup {other}\nTopping:\n1 cup {kept}")
  expect reworded("Add the {word}.", list) == "Add the {becomes}."
}

test "a safe form isn't given the replacement of a line that fits the step less well" {
  expect reworded("Melt the butter and ghee.", "1 cup vegan butter\n1 tbsp ghee")
    == "Melt the vegan butter and vegetable oil."
  expect reworded(
    "Add the plant milk, then the milk.",
    "plant milk\n1 cup milk",
    first_is: :oat_milk,
  ) == "Add the oat milk, then the water."
}

test "a form that she avoids too is never named, and may be what the step means" {
  list = "1 cup coconut milk{each("", "\n1 cup oat milk")}"
  expect reworded("Add the milk.", list, avoided: [:dairy, :coconut])
    == "Add the milk (leave this out)."
}

test "kept lines of one name give that name, but an amount isn't shared out between them" {
  list = "1 cup Oat Milk\nGlaze:\n2 tbsp warm oat-milk"
  expect reworded("Milk is last. Add 1 cup milk.", list) == "Oat milk is last. Add 1 cup oat milk."
  expect reworded("Add 1 cup milk.", "4 eggs\n{list}") == "Add 1 cup oat milk (check the list)."
}

test "neither an amount nor a describing word picks between two safe forms" {
  expect reworded("Add 1 cup warm milk.", "1 cup warm oat milk\n2 cups soymilk")
    == "Add 1 cup warm milk (check the list)."
  expect reworded("Add the milk.", "1 cup Oatly\n2 cups soy milk", first_is: :oat_milk)
    == "Add the milk (check the list)."
}

test "a corrected line's ingredient takes the place of the whole of her name for it" {
  expect reworded(
    "Add 1 cup warm plant milk.",
    "1 cup warm plant milk\n4 eggs",
    first_is: :oat_milk,
  ) == "Add ¾ cup + 2 tbsp warm oat milk."
  expect reworded("Vegan parmesan goes on.", "vegan parmesan", first_is: :plant_cheese)
    == "Dairy-free cheese goes on."
  expect reworded("Melt the butter.", "1 cup butter", first_is: :coconut_oil)
    == "Melt the coconut oil."
  expect reworded("Add the milk.", "1 cup nut milk", first_is: :almond_milk)
    == "Add the almond milk."
}

test "a step's word for a food that she doesn't avoid stays, whatever form the list has" {
  list = "1 cup almond milk{each("", "\n1 cup soy milk")}"
  expect reworded("Add 1 cup milk.", list, avoided: [:egg]) == "Add 1 cup milk."
}

// These are replaced, and there's one of each kind that a step's name could be mistaken for.
const neighbors: List<Text> = [
  "eggs", "yolks", "butter", "ghee", "milk", "skim milk", "cream", "evaporated milk", "yogurt",
  "sour cream", "ricotta", "mascarpone", "gouda", "parmesan", "mayonnaise", "ranch",
]

data CheckedLine { name: u16, wording: Wording, used: Few, link: Link, neighbor: u8 }

test "whatever she has checked is marked as that, whatever else is replaced" (drawn: CheckedLine) {
  (ingredient, name) = avoidable_names[drawn.name % avoidable_names.size]
  neighbor = neighbors[drawn.neighbor % neighbors.size]
  var list = "2 cups {drawn.wording.before}{name}{drawn.wording.after}"
  if read_recipe(neighbor).lines()[0].ingredient != ingredient and name != "cheese" {
    list.add("\n1 cup {neighbor}")
  }

  // "Buttered" is always taken for the verb.
  becomes = if name == "buttered" { "greased" } else { "{name} (the one you checked)" }
  asked = "Add {drawn.used} cups {drawn.link.words}"
  expect reworded("{asked}{name}.", list, avoided: Food.all.list(), first_is: :checked)
    == "{asked}{becomes}."
}

test "a checked line's remark about any food changes no step" (pick: u16) {
  (_, name) = avoidable_names[pick % avoidable_names.size]
  remark = each("for the", "to line the", "made with salt or", "without salt or", "no salt or")
  (step, avoided) = ("Add the {name} layer.", Food.all.list())
  expect reworded(step, "1 cup sugar, {remark} {name} layer", avoided: avoided, first_is: :checked)
    == reworded(step, "1 cup sugar", avoided: avoided, first_is: :checked)
}

test "a checked line is known by another name for it, or by a looser one" {
  (line, words) = each(
    ("oleo", "margarine"),
    ("heavy cream", "whipped cream"),
    ("dark chocolate", "chocolate chips"),
    ("chocolate chunks", "chocolate chunks"),
    ("cheddar cheese", "cheddar"),
    ("cheddar", "cheddar cheese"),
    ("parmesan", "cheese"),
    ("Parmigiano-Reggiano", "parmesan"),
    ("oat milk", "milk"),
    ("oat flour", "flour"),
    ("measure-for-measure flour", "flour"),
    ("gluten-free spaghetti", "pasta"),
    ("butter or margarine", "margarine"),
    ("butter (or soft margarine)", "margarine"),
    ("cake mix", "cake mix"),
    ("margarine, plus more for the pan", "margarine"),
  )

  expect reworded(
    "Add the {words}.",
    "1 cup {line}",
    avoided: [:dairy, :gluten],
    first_is: :checked,
  ) == "Add the {words} (the one you checked)."
}

test "what she hasn't checked is never said to be checked" {
  (line, words) = each(
    ("cheddar", "feta"),
    ("cheddar cheese", "goat cheese"),
    ("margarine", "butter"),
    ("almond extract", "walnuts"),
    ("chocolate wafers", "chocolate"),
    ("wafers, made without milk", "milk"),
    ("Stork", "butter"),
  )

  expect reworded("Add {words}.", "1 cup {line}", avoided: [:dairy, :tree_nuts], first_is: :checked)
    == "Add {words} (leave this out)."
}

test "a checked line is meant just when it fits the step's words better than a replaced one" {
  (checked, other, words, becomes) = each(
    ("butter", "butter", "butter", "vegetable oil"),
    ("oleo", "margarine", "oleo", "vegetable oil"),
    ("cheddar", "mozzarella cheese", "cheddar cheese", "cheddar cheese (the one you checked)"),
    ("cheddar", "mozzarella", "mozzarella", "nutritional yeast"),
    ("cheddar cheese", "parmesan", "cheese", "nutritional yeast"),
    ("cheddar cheese", "mozzarella", "cheeses", "nutritional yeast"),
    ("vegan cheddar", "cheddar", "vegan cheddar", "vegan cheddar (the one you checked)"),
    ("vegan cheddar", "cheddar", "cheddar", "nutritional yeast"),
    ("milk", "skim milk", "milk", "milk (the one you checked)"),
    ("milk", "skim milk", "skim milk", "water"),
    ("chocolate chips", "chocolate", "chocolate chips", "chocolate chips (the one you checked)"),
    ("chocolate chips", "chocolate", "chocolate", "chocolate (leave this out)"),
    ("butter extract", "butter", "butter extract", "butter extract (the one you checked)"),
  )

  expect reworded("Add the {words}.", "1 cup {checked}\n1/2 cup {other}", first_is: :checked)
    == "Add the {becomes}."
}

test "an amount doesn't pick the checked line over a replaced one" {
  expect reworded("Add 1 cup of butter.", "1 cup of butter\n2 tbsp butter", first_is: :checked)
    == "Add the vegetable oil (in place of 1 cup of butter)."
}

test "beside a safe form, a checked line is only meant if it has the plain name" {
  expect reworded("Add the milk.", "1 cup whole milk\n1 cup coconut milk", first_is: :checked)
    == "Add the milk (the one you checked)."
  expect reworded("Add the milk.", "1 cup hemp milk\n1 cup oat milk", first_is: :checked)
    == "Add the milk (check the list)."
}

test "a checked line brings no mark to the dish itself, to a tool or to a food that she may have" {
  (line, step) = each(
    ("1 box cake mix", "Bake the cake in a cake pan."),
    ("12 graham crackers", "Chill the cake."),
    ("4 slices bread", "Toast the nuts, and fetch a bread knife."),
    ("1 cup flour", "Add 1 cup flour."),
  )

  expect reworded(step, line, first_is: :checked) == step
}

test "any jumble of method words can be rewritten beside a corrected line" (picks: List<u8>) {
  words = picks.map(pick => scraps[pick % scraps.size])
  list = "1 cup plant {words.first_items(5).join(" ")} milk\n2 eggs\n1 cup vegan cheese"
  expect reworded("Add {words.join(" ")}", list, first_is: each(Ingredient.checked, :oat_milk))
    .starts_with("Add")
}

test "what a line is for, or is made without, is no part of its name" {
  step = "Grease the cake tin."
  expect reworded(step, "{each("margarine", "Stork")}, for the cake tin", first_is: :checked)
    == step
  expect reworded("Add an egg.", "wafers, made without milk or eggs", first_is: :checked)
    == "Add an egg (leave this out)."
  expect reworded("Melt the butter.", "vegan butter, for the butter sauce\nbutter")
    == "Melt the vegetable oil."
}

// The proof takes a line's name as it was read, so this reads the new step afresh.
test "whatever a step is renamed to, it names nothing that she avoids" (
  line: u16,
  word: u16,
  correction: Ingredient?,
  avoids: [Bool; Food.all.size],
) {
  avoided = Food.all.filter(food => avoids[Int(food)])
  written = avoidable_names[line % avoidable_names.size].1
  parts =
    rewritten("1 cup {written}", :cake, holding(basics, avoided: avoided), first_is: correction)
  step = "Add {written}, {SafeForm.all[word % SafeForm.all.size].word}."
  for piece in rewrite_method(step, parts, avoided)[0] {
    :reworded(words) = piece else continue
    if words.starts_with("(") { continue }
    expect find_mentions(tokenize(words)).all(name => is_allowed(name.ingredient, avoided))
  }
}

test "a mark doesn't take in a word that belongs to the next amount" {
  expect reworded(
    "Add butter about 2 eggs at a time",
    "butter about room temperature\n4 eggs",
    first_is: :checked,
  ) == "Add butter (the one you checked) the flax egg (in place of about 2 eggs) at a time"
}

test "a kept line's name may start with an accent" {
  expect reworded("Milk goes in.", "1 cup Álmond milk") == "Álmond milk goes in."
}

test "whatever she has corrected a line to, her word for it is marked just when it isn't kept" (
  meant: Ingredient,
  wording: Wording,
) {
  (line, word) = each(
    ("100 g Stork", "stork"),
    ("1 box Bisquick", "Bisquick"),
    ("1 cup béchamel", "bechamel"),
    ("2 cups chicken gravy", "gravy"),
    ("1 cup chicken stock", "stock"),
    ("Stork, for the cake tin", "Stork"),
  )

  mark = if is_allowed(meant, [:egg, :dairy]) { "" } else { " (check the list)" }
  step = "Add the {wording.before}{word}{wording.after}."
  expect reworded(step, "{line}{wording.after}", first_is: meant)
    == "Add the {wording.before}{word}{mark}{wording.after}."
}

test "her word for a line is marked among other edits, but not where it may be a verb" {
  (line, step, becomes) = each(
    ("baking spread", "Spread on the spread.", "Spread on the spread (check the list)."),
    (
      "Stork\n2 eggs",
      "Stork, eggs, Stork.",
      "Stork (check the list), flax egg, Stork (check the list).",
    ),
    ("butter mix", "Then mix in the butter.", "Then mix in the vegetable oil."),
  )

  expect reworded(step, "100 g {line}", first_is: :margarine) == becomes
}

test "a bracket is followed just when it has nothing but an amount" {
  (step, becomes) = each(
    ("Add half the milk (about 1 c.).", "Add half the oat milk (about 1 cup)."),
    (
      "Add the milk (240 ml/8 fl oz) and milk (½ cup).",
      "Add the oat milk (1 cup) and oat milk (½ cup).",
    ),
    ("Add the milk [2 (4 fl oz) cartons].", "Add the oat milk [1 cup]."),
    ("Add the milk (1 can).", "Add the oat milk (in place of 1 can milk)."),
    ("Milk (about 3 cups) is next.", "Oat milk (in place of about 3 cups milk) is next."),
    ("Add the milk\u{A0}( 3 cups ).", "Add the oat milk (in place of 3 cups milk)."),
    ("Add the milk (45 C).", "Add the oat milk (45 C)."),
    ("Add the milk (2%).", "Add the oat milk (2%)."),
    ("Boil the milk (2 minutes).", "Boil the oat milk (2 minutes)."),
    ("Add the milk (half).", "Add the oat milk (half)."),
    ("Add the milk (1 cup at a time).", "Add the oat milk (1 cup at a time)."),
    ("Add the milk (1 cup", "Add the oat milk (1 cup"),
    (
      "Add the milk (1 cup/8 fl oz cream).",
      "Add the oat milk (1 cup/8 fl oz cream (leave this out)).",
    ),
    (
      "Add the milk (1 cup (8 fl oz cream)).",
      "Add the oat milk (1 cup (8 fl oz cream (leave this out))).",
    ),
  )

  expect reworded(step, "2 cups milk", owned: [:oat_milk]) == becomes
}

test "an amount on each side of a name is marked as old, unless they agree" {
  (step, becomes) = each(
    ("Add 1 cup cheese (4 oz).", "Add ⅓ cup nutritional yeast."),
    ("Add 1 cup cheese (1 lb).", "Add the nutritional yeast (in place of 1 cup cheese (1 lb))."),
    (
      "Add 2 slices cheese (50 g).",
      "Add the nutritional yeast (in place of 2 slices cheese (50 g)).",
    ),
  )

  expect reworded(step, "3 cups cheddar", owned: [:nutritional_yeast]) == becomes
}

test "an amount in brackets follows her own safe form too" {
  expect reworded("Add the milk (1 cup), then milk (2 cups).", "1 cup oat milk\n4 eggs")
    == "Add the oat milk (¾ cup + 2 tbsp), then oat milk (2 cups) (check the list)."
}

// Each of these weighs the same by the cup as its replacement does.
table Weighed | noun: Str    | food: Food | becomes: Ingredient {
  egg_pasta   | "fettuccine" | :egg       | :pasta
  pasta       | "spaghetti"  | :gluten    | :rice_noodles
  cheese      | "cheddar"    | :dairy     | :plant_cheese
  chocolate   | "chocolate"  | :dairy     | :plant_chocolate
}

type Ounces = Int where 1 <= it <= 64

// The answers are worked out from the numbers that were drawn. An ounce is 28.35 g.
test "what was weighed is weighed in the list and the steps, whatever the other lines use" (
  weighed: Weighed,
  listed: Ounces,
) {
  (noun, label) = (weighed.noun, weighed.becomes.label)
  others = each("1 cup peas\n1 cup onion", "100 g peas\n100 g onion")
  cupboard = holding([weighed.becomes], avoided: [weighed.food])
  parts = rewritten("{listed * 2} (0.5 oz) bags {noun}\n{others}", :simmered, cupboard)
  entry = rows(parts[0], cupboard.avoided)[0].entries[0]
  grams = entry.amount.strip_suffix(" g")?.to_int() else panic("{entry.amount} isn't in grams")
  expect entry.name == label and grams % 5 == 0 and (grams * 1000 - listed * 28_350).abs() <= 2_500

  method = "Add {listed} oz {noun}.\nAdd the {noun} ({listed * 2} (0.25 oz) bags)."
  [whole, half] =
    new_method(method, parts, cupboard.avoided).lines() else panic("there are two steps")
  expect whole == "Add {grams} g {label}."
  expect [grams / 10 * 5, (grams + 5) / 10 * 5].any(share => half == "Add the {label} ({share} g).")
}

test "other lines and other replacements keep the recipe's units, and a pinch is still spooned" {
  (line, owned, entry) = each(
    ("2 cups egg noodles", Ingredient.pasta, "2 cups dried pasta"),
    ("8 fl oz chocolate chips", :plant_chocolate, "1 cup dairy-free chocolate"),
    ("4 oz cheddar", :nutritional_yeast, "⅓ cup nutritional yeast"),
    ("8 oz butter", :plant_butter, "1 cup dairy-free butter"),
    ("10 g chocolate", :plant_chocolate, "10 g dairy-free chocolate"),
    ("1/4 oz chocolate", :plant_chocolate, "2 tsp dairy-free chocolate"),
  )

  done = rewritten("{line}\n1 cup peas", :simmered, holding([owned]))[0]
  expect rows(done, [:egg, :dairy])[0].entries[0].words() == entry
}

test "cake and cookies are struck out just when a line that's left out has that word" {
  name = each(names_of(:rich_baking))
  for (word, singular) in [
    ("cake", "cake"), ("Cakes", "cake"), ("cookies", "cookie"), ("cookie", "cookie"),
  ] {
    list = "1 cup {name}\n1 cup cake flour\n1 tbsp oil, for the cookie sheet"
    steps = reworded(
      "Chill the {word}.\nServe with {word}.\nCrush the {name}.",
      list,
      owned: pantry,
    ).lines()
    expect steps[2] == "Crush the {name} (leave this out)."
    if name.contains(singular) {
      expect steps[..2]
        == ["Chill the {word} (leave this out).", "Serve with {word} (leave this out)."]
    } else {
      expect steps[..2] == ["Chill the {word}.", "Serve with {word} (check for egg and dairy)."]
    }
  }
}

test "the word may be anywhere on her line, and a longer name is struck out without it" {
  expect reworded(
    "Crush the cookies.",
    "1 cup wafers, crushed to crumbs (or any cookie)",
    owned: pantry,
  ) == "Crush the cookies (leave this out)."
  expect reworded("Crush the wafer cookies.", "1 cup wafers", owned: pantry)
    == "Crush the wafer cookies (leave this out)."
}

const tool_words: List<Text> = [
  "knife", "beater", "grater", "pan", "tin", "dish", "cutter", "slicer", "whisk", "brush", "jug",
]

test "any food's name stays between an article and a tool, and nowhere else" (pick: u16, tool: u8) {
  (_, name) = avoidable_names[pick % avoidable_names.size]
  if name == "buttered" { return }
  (thing, all) = (tool_words[tool % tool_words.size], Food.all.list())
  for correction in [none, some(Ingredient.checked), some(Ingredient.water)] {
    for step in ["Use a {name} {thing}.", "An {name}-{thing} helps."] {
      expect reworded(step, "1 cup {name}", avoided: all, first_is: correction) == step
    }
  }

  for step in [
    "Add the {name} {thing}.",
    "Add a {name}, {thing} well.",
    "Add a {name} - {thing} well.",
    "Add a {name} {thing}-fried.",
    "Add a {name} layer.",
  ] {
    expect reworded(step, "1 cup {name}", avoided: all) != step
  }
}

test "a sheet, a plate or a bag of a food is that food, unless it's a tool that's known" {
  list = "1 cup cookies\n1 cup cake\n1 cup pastry\n1 cup cheese\n8 oz lasagna"
  for words in ["cookie sheet", "cake plate", "pastry bag"] {
    expect reworded("Use a {words}.", list, owned: pantry) == "Use a {words}."
  }

  for words in ["pastry sheet", "lasagna sheet", "cheese plate", "cookie bag"] {
    expect reworded("Use a {words}.", list, owned: pantry) != "Use a {words}."
  }

  expect reworded("Use a buttered dish.\nLet an egg stand.", list, owned: pantry).lines()
    == ["Use a greased dish.", "Let an egg (leave this out) stand."]
}

const for_batches: List<Ingredient> = [:flour, :lard, :soy_milk, :oil, :cornstarch, :sugar]

test "a batch's name takes the place of the whole of the old one" {
  (step, becomes) = each(
    ("Roll out the shortcrust pastry.", "Roll out the homemade pie crust."),
    ("Roll out the shortcrust.", "Roll out the homemade pie crust."),
    ("Add the all-butter puff pastry.", "Add the all-butter puff pastry (leave this out)."),
    ("Shortcrust pastry goes on top.", "Homemade pie crust goes on top."),
    ("Prick the pastry.", "Prick the homemade pie crust."),
    ("Fill a 9-inch pie shell.", "Fill a 9-inch homemade pie crust."),
    (
      "Roll 100 g shortcrust pastry.",
      "Roll the homemade pie crust (in place of 100 g shortcrust pastry).",
    ),
    ("Add the condensed cream of chicken soup.", "Add the homemade cream soup."),
    (
      "Add the cream of chicken soup (1 can).",
      "Add the homemade cream soup (in place of 1 can cream of chicken soup).",
    ),
    ("Serve with homemade custard.", "Serve with homemade custard."),
    ("Whisk the flour into the milk.", "Whisk the flour into the milk (leave this out)."),
  )

  list = "300 g shortcrust pastry\n2 cans cream of chicken soup\n1 cup custard"
  expect reworded(step, list, owned: for_batches) == becomes
}

test "a batch isn't taken for what can't be made, nor that for the batch" {
  list = "1 pie crust\n2 cups custard{each("", "\n1 sheet puff pastry\n1 cup pudding")}"
  expect reworded(
    "Fill the pie crust with custard and pudding, under puff pastry.",
    list,
    owned: for_batches,
  )
    == "Fill the homemade pie crust with homemade custard and pudding (leave this out), under puff pastry (leave this out)."
}

test "a step's other word for a batch's own line is the batch, and plain pastry could be either" {
  list = "300 g puff or shortcrust pastry\n1 cup custard or pudding"
  expect reworded("Spread the pudding on the puff pastry.", list, owned: for_batches)
    == "Spread the homemade custard on the homemade pie crust."
  expect reworded("Roll the pastry.", "1 pie crust\n1 sheet puff pastry", owned: for_batches)
    == "Roll the pastry replacement."
}

// `word` is what a step calls the line for short.
table Fuller | name: Str         | word: Str {
  evaporated | "evaporated milk" | "milk"
  condensed  | "condensed milk"  | "milk"
  buttermilk | "buttermilk"      | "milk"
  sour_cream | "sour cream"      | "cream"
  fraiche    | "crème fraîche"   | "cream"
}

// None of these is what a step would mean by "milk" or "cream".
const bystanders: List<Text> = ["4 eggs", "1 cup yogurt", "1 cup butter", "1 cup milk powder"]

data ShortName {
  fuller: Fuller,
  listed: Few,
  used: Few,
  link: Link,
  bystander: u8,
  avoids_dairy: Bool,
  owns: Selection,
}

test "a step with a line's short name reads as it would with the full one" (drawn: ShortName) {
  owned = drawn.owns.list()
  avoided: List<Food> = if drawn.avoids_dairy { [:egg, :dairy] } else { [:egg] }
  (name, word) = (drawn.fuller.name, drawn.fuller.word)
  list = "{drawn.listed} cups {name}\n{bystanders[drawn.bystander % bystanders.size]}\n3 eggs"
  for step in [
    "Stir in the #.",
    "Add {drawn.used} cups {drawn.link.words}#.",
    "Add the # ({drawn.used} cups).",
  ] {
    in_full = reworded(step.replace("#", name), list, owned: owned, avoided: avoided)
    expect reworded(step.replace("#", word), list, owned: owned, avoided: avoided)
      == in_full.replace(name, word)
  }
}

test "a short name for several lines takes their one replacement, or names none" {
  (list, becomes) = each(
    ("1 cup buttermilk\n1 cup evaporated milk", "oat milk"),
    ("1 cup buttermilk\n1 cup condensed milk", "milk replacement"),
    ("1 cup condensed milk\n1 cup condensed milk", "milk (leave this out)"),
  )

  expect reworded("Add the milk.", list, owned: [:oat_milk]) == "Add the {becomes}."
  list_of_two = "1 cup buttermilk\n1 cup evaporated milk"
  expect reworded("Add 1 cup milk.", list_of_two, owned: [:oat_milk, :coconut_milk])
    == "Add the milk replacement (in place of 1 cup milk)."
}

test "a name isn't short for another if it has a line of its own, or isn't plain" {
  (list, words, becomes) = each(
    ("1 cup condensed milk\n1 cup skim milk", "1 cup milk", "1 cup oat milk"),
    ("1 cup buttermilk\n1 cup coconut milk", "milk", "coconut milk"),
    ("1 cup sour cream\n1 cup cream", "cream", "oat milk"),
    ("1 cup sour cream\n1 cup coconut milk", "cream", "soy yogurt"),
    ("1 cup buttermilk", "goat milk", "goat milk (leave this out)"),
    ("1 cup buttermilk", "skim milk", "skim milk (leave this out)"),
    ("1 cup buttermilk", "cream", "cream (leave this out)"),
    ("1 cup sour cream", "whipped cream", "whipped cream (leave this out)"),
  )

  expect reworded("Add {words}.", list, owned: [:oat_milk, :soy_yogurt]) == "Add {becomes}."
}

test "a line has its short name as it was written or as it's corrected" {
  (list, meant, words, becomes) = each(
    ("1 cup sour cream", Ingredient.soy_yogurt, "cream", "soy yogurt"),
    ("1 cup Carnation", :evaporated_milk, "milk", "water"),
    ("1 cup milk", :evaporated_milk, "milk", "water"),
    ("1 cup sour cream", :checked, "1 cup cream", "1 cup cream (check the list)"),
    ("1 cup condensed milk\n1 cup buttermilk", :checked, "milk", "water"),
  )

  expect reworded("Add {words}.", list, first_is: meant) == "Add {becomes}."
}
