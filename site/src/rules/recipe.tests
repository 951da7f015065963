import ./avoided_lines { needs_replacing }
import ./cooking { Dish }
import ./foods { Food }
import ./helpers { Selection, holding, of_first_line, rewritten }
import ./mentions { names_of }

fn outline(text: Str) -> List<Text> {
  read_recipe(text).parts
    .map(part => "{part.heading}: {part.lines.map(line => line.text).join(" / ")}")
}

test "headings divide a recipe into parts" {
  text =
    "Ingredients\n- 2 eggs\n\n2. 1 cup flour\nFrosting:\n• butter\nEmpty:\nFor the glaze: 1 egg"
  expect outline(text) == [": 2 eggs / 1 cup flour", "Frosting: butter", "For the glaze: 1 egg"]
  expect outline(each("", " \n ", "Only a heading:")).is_empty()
}

test "two measured things on a line are read separately" {
  expect outline("2 eggs, plus 1 yolk") == [": 2 eggs / 1 yolk"]
  expect outline("1 egg beaten with 1 tbsp milk") == [": 1 egg beaten / 1 tbsp milk"]
  expect read_recipe("1 egg beaten with 1 tbsp water").lines()[1].is_on_the_side
  expect outline("1 cup plus 2 tbsp milk") == [": 1 cup plus 2 tbsp milk"]
  expect read_recipe("1 cup buttermilk, or 1 cup milk plus 1 tbsp vinegar").lines().size == 1
}

test "a recipe is metric if most of its cups and weights are" {
  expect read_recipe("200 g flour\n1 tsp salt\n1 tsp sugar\n2 eggs").units == :metric
  expect read_recipe("200 g flour\n1 cup milk\n1 stick butter").units == :cups
}

test "a correction applies to one line, even where two read the same" {
  text = "1 cup spread\n1 cup spread"
  key = read_recipe(text).lines()[1].key
  corrected =
    read_recipe("2 eggs\n{text}", Map.of([key], each_key => (each_key, Ingredient.margarine)))
  expect corrected.lines().map(line => line.ingredient)
    == [some(Ingredient.egg), none, some(Ingredient.margarine)]
}

const scraps: List<Text> = [
  "1", "½", "1/2", "cup", "g", "egg", "milk", "half", "and", "a", "plus", "for", "the", "or", "é",
  "(", ")", ",", ":", "-", "/", ".", "\n", " ", " ", " ", " plus more for ", "+ 1 to ",
]

test "any jumble of recipe words can be read, and no two lines share a key" (picks: List<u8>) {
  set_time_limit(120s)
  lines = read_recipe(picks.map(pick => scraps[pick % scraps.size]).join(each("", " "))).lines()
  expect Set.of(lines.map(line => line.key)).size == lines.size
}

test "any text can be read" (text: Text) { _ = read_recipe(text) }

table FirstUse | words: Str                        | name: Str {
  milk         | "3/4 cup milk"                    | "milk"
  two_parts    | "1 cup plus 2 tbsp milk"          | "milk"
  restated     | "1/2 cup (1 stick) butter"        | "butter"
  prepared     | "100 g unsalted butter, softened" | "unsalted butter"
  either       | "1 cup butter or margarine"       | "butter or margarine"
  name_first   | "Butter, 100 g"                   | "butter"
  unmeasured   | "cream"                           | "cream"
  after_eggs   | "2 eggs plus 1 yolk"              | "yolk"
  kept         | "2 cups flour"                    | "flour"
  unknown      | "100 g Stork"                     | "Stork"
}

table More | words: Str {
  more     | "more"
  extra    | "extra"
  spoons   | "2 tbsp"
  two_part | "1 tbsp + 1 tsp"
  grams    | "15g"
  one      | "1"
}

table Purpose | words: Str {
  brushing    | "for brushing"
  pan         | "for the pan"
  pastry      | "for brushing the pastry"
  serve       | "to serve"
  thin        | "to thin"
}

table Joint | opening: Str | closing: Str {
  comma     | ", plus "    | ""
  bare      | " plus "     | ""
  sign      | " + "        | ""
  bracket   | " (plus "    | ")"
  both      | " (+"        | ")"
}

data TwoUses { first: FirstUse, joint: Joint, more: More, purpose: Purpose }

test "a line with two uses comes out as it would on two lines" (line: TwoUses) {
  (first, more, purpose) = (line.first.words, line.more.words, line.purpose.words)
  one = "{first}{line.joint.opening}{more} {purpose}{line.joint.closing}\n1 egg"
  two = "{first}\n{more} {line.first.name} {purpose}\n1 egg"
  cupboard = holding([:oil, :flaxseed], avoided: each([Food.egg].list(), [:egg, :dairy]))
  (got, wanted) = (rewritten(one, :cake, cupboard)[0], rewritten(two, :cake, cupboard)[0])
  expect got.part.lines.map(reading) == wanted.part.lines.map(reading)
  expect got.replacements == wanted.replacements
  expect got.items == wanted.items and got.tallies == wanted.tallies
  expect Set.of(got.part.lines.map(each_one => each_one.key)).size == got.part.lines.size
}

fn reading(line: Line) -> (Ingredient?, Int?, List<Ingredient>, List<Text>, Bool) {
  (line.ingredient, line.amount?.size, line.others, line.unknown_words, line.is_on_the_side)
}

test "each use is written out with the ingredient's name" {
  expect outline("3/4 cup milk, plus 2 tbsp for brushing")
    == [": 3/4 cup milk / 2 tbsp milk for brushing"]
  expect outline("1 cup (plus 2 tbsp (30 ml) for brushing) milk, warmed")
    == [": 1 cup milk, warmed / 2 tbsp (30 ml) milk for brushing"]
  expect outline("1 cup butter (cold, plus a little extra, melted, for the tin)")
    == [": 1 cup butter (cold) / extra butter, melted, for the tin"]
  expect outline("2 large eggs, plus 1 to glaze") == [": 2 large eggs / 1 large egg to glaze"]
  expect outline("2 eggs (plus an extra 1 yolk for the top)") == [": 2 eggs / 1 yolk for the top"]
  expect outline("1 cup butter, plus extra butter for greasing")
    == [": 1 cup butter / extra butter for greasing"]
  expect outline("1 egg, plus 1 for brushing, beaten with 1 tbsp water")
    == [": 1 egg / 1 egg for brushing, beaten / 1 tbsp water"]
  expect outline("2 tbsp butter for the sauce, plus more for the pan, plus 1 tbsp to serve")
    == [": 2 tbsp butter for the sauce / more butter for the pan / 1 tbsp butter to serve"]
}

test "a plus that brings no second use leaves the line whole" {
  line = each(
    "1 cup plus 2 tbsp milk for the sauce",
    "1 cup (2 sticks) plus 2 tbsp butter, for the crust",
    "Milk: 1 cup plus 2 tbsp",
    "1 cup milk, plus more as needed",
    "1 cup buttermilk (or milk plus 1 tbsp vinegar to sour it)",
    "plus more for the pan",
  )

  expect outline(line) == [": {line}"]
}

test "a correction to a line goes for both uses, but one to the second use stays there" {
  text = "100 g Stork, plus {each("more for the pan", "20 g for the cake tin")}\n100 g Stork"
  var corrections = Map<Text, Ingredient>()
  corrections["/{text.lines()[0]}/1"] = :margarine
  lines = read_recipe(text, corrections).lines()
  expect lines.map(line => line.ingredient)
    == [some(Ingredient.margarine), some(Ingredient.margarine), none]
  corrections[lines[1].correction_key] = :oil
  expect read_recipe(text, corrections).lines().map(line => line.ingredient)
    == [some(Ingredient.margarine), some(Ingredient.oil), none]
}

test "a second use whose purpose names a food is corrected with the first too" {
  corrections = Map.of(["/1 cup milk/1"], key => ("{key}", Ingredient.oat_milk))
  lines = read_recipe("1 cup milk, plus 2 tbsp for the pastry\n1 egg", corrections).lines()
  expect lines.map(line => line.ingredient)
    == [some(Ingredient.oat_milk), some(Ingredient.oat_milk), some(Ingredient.egg)]
}

// Checks the first use of a line, and returns what each use then is.
fn with_first_checked(line: Str) -> List<Ingredient?> {
  read_recipe(line, of_first_line(line, some(Ingredient.checked)))
    .lines()
    .map(use => use.ingredient)
}

test "checking a line checks a second use that names no food" (line: TwoUses) {
  if line.first == :after_eggs { return }
  second = "{line.joint.opening}{line.more.words} {line.purpose.words}{line.joint.closing}"
  expect with_first_checked(line.first.words + second).all(use => use == :checked)
}

test "checking a line never checks a second use that names another food" {
  (joint, more) = (each(Joint.all), each(More.all))
  foods = Ingredient.all.filter(one => one.kind is :egg | :butter | :milk | :cream | :cheese)
  for first in foods {
    for other in foods.filter(one => one.kind == first.kind and one != first) {
      second = "{joint.opening}{more.words} {other.label} for the top{joint.closing}"
      line = "1 cup {first.label}{second}"
      expect (line, with_first_checked(line)) == (line, [some(Ingredient.checked), some(other)])
    }
  }
}

// The foods in each list are alike enough for one to be a second use of another.
const alike: List<List<Text>> = [
  ["butter", "margarine", "ghee", "vegan butter"],
  ["milk", "skim milk", "soy milk"],
  ["cheddar", "feta", "goat cheese", "mozzarella cheese"],
  ["parmesan", "pecorino"],
  ["chocolate", "vegan chocolate"],
  ["walnuts", "almonds"],
  ["ladyfingers", "wafers"],
]

test "any correction goes for a second use just when that names the same food" (
  meant: Ingredient,
  joint: Joint,
  more: More,
) {
  for names in alike {
    for first in names {
      for other in names {
        line = "1 cup {first}{joint.opening}{more.words} {other} for the top{joint.closing}"
        second = read_recipe(line, of_first_line(line, some(meant))).lines()[1]

        // With an amount and a name, it's read as a line of its own, which she corrects by itself.
        if first == other and more is not :more | :extra { continue }
        expect (line, second.is_corrected) == (line, first == other)
      }
    }
  }
}

test "a line with thousands of uses is read without delay" {
  expect read_recipe("1 cup milk{" plus more for .".repeat(3000)}").lines().size == 3001
  expect read_recipe(" plus more for .".repeat(3000)).lines().size == 1
}

test "an amount in two parts may still have a second use" {
  expect outline("1 cup plus 2 tbsp milk for the sauce, plus more for brushing")
    == [": 1 cup plus 2 tbsp milk for the sauce / more milk for brushing"]
  expect outline("1 cup milk, plus 1 cup plus 2 tbsp for soaking")
    == [": 1 cup milk / 1 cup plus 2 tbsp milk for soaking"]
}

fn volume_of_first(list: Str) -> Int? { read_recipe(list).lines()[0].volume() }

test "a fraction that's spelled out is read as that fraction" {
  expect volume_of_first("one-half cup butter") == 120_000
  expect volume_of_first("a stick and a half of butter") == 180_000
}

test "a count, a size and a line's number aren't taken for one another" {
  (line, plainly) = each(
    ("1-8 oz package cream cheese", "8 oz cream cheese"),
    ("3 (150 g) large eggs", "3 eggs"),
    ("1) 2 eggs", "2 eggs"),
  )

  expect volume_of_first(line) == volume_of_first(plainly)
}

type Few = Int where 1 <= it <= 6
type Ounces = Int where 2 <= it <= 32

// The answers are worked out from the numbers that were drawn.
test "however a line is numbered, packs come to their whole weight, and eggs to their count" (
  place: Few,
  count: Few,
  ounces: Ounces,
) {
  start = each("", "- ", "{place}. ", "{place}) ", "{place})")
  packs = if count == 1 { "package" } else { "packages" }
  var amounts: List<Text> = [
    "{count} ({ounces} oz) {packs}",
    "{count} ({ounces} oz)",
    "{count} {packs} ({ounces} oz each)",
    "{count} x {ounces} oz",
    "{count} {ounces}-ounce {packs}",
    "{count}-{ounces} oz. {packs}",
    "{count} - {ounces}oz {packs}",
  ]
  if ounces >= count * 4 { amounts.push("{count}-{ounces} oz") }
  for amount in amounts {
    read = read_recipe("{start}{amount} cream cheese").lines()[0].amount?.size
    expect (amount, read) == (amount, some(count * ounces * 28_350))
  }

  for weight in ["", " ({count * 50} g)", " (50 g)", " (50 g each)", " x 50 g"] {
    expect (weight, volume_of_first("{start}{count}{weight} eggs"))
      == (weight, some(count * 50_000))
  }
}

test "a range is still read as its lower end" {
  (range, low) = each(
    ("4-6 oz", "4 oz"),
    ("6-8 oz tub", "6 oz"),
    ("1-4 tbsp", "1 tbsp"),
    ("1-1/2 lb tubs", "1.5 lb"),
  )
  expect volume_of_first("{range} ricotta") == volume_of_first("{low} ricotta")
}

test "a food with an amount is a line, whatever introduces it, and a food with none may head a part" {
  (food, rest) = (each("butter", "egg", "pastry"), each("", "\n1 cup sugar"))
  for amount in [
    "1/2 cup", "½ cup", "¾", "two", "an ounce of", "a little", "some", "half a cup of",
  ] {
    for opening in [
      "For the top ", "For the top, ", "For the top - ", "For the top: ", "For the top (",
    ] {
      list = "2 cups flour\n{opening}{amount} {food}{rest}"
      expect (
        list,
        read_recipe(list).lines().get(1).map(line => needs_replacing(line, [:egg, :dairy])),
      ) == (list, some(true))
    }
  }

  expect outline("{each("½ cup", "1/2 cup")} {food}:").size == 1
  for heading in [
    "For the {food}",
    "For the {food} layer",
    "For the no-bake {food} base",
    "For the 9-inch {food} base:",
    "A quick {food} sauce:",
    "For the {food} (makes two)",
  ] {
    expect outline("{heading}\n1 cup sugar") == ["{heading.trim_suffix(":")}: 1 cup sugar"]
  }
}

data EggParts { count: Few, is_yolk: Bool, dish: Dish, owns: Selection }

test "eggs with only one part used come out as that many of the part" (drawn: EggParts) {
  (count, plural) = (drawn.count, if drawn.count == 1 { "" } else { "s" })
  (eggs, part) = ("egg{plural}", "{if drawn.is_yolk { "yolk" } else { "white" }}{plural}")
  cupboard = holding(drawn.owns.list())
  wanted = rewritten("{count} egg {part}\n1 cup water", drawn.dish, cupboard)[0]
  for line in [
    "{count} {eggs}, {part} only",
    "{count} large {eggs} ({part} only)",
    "{count} {eggs}, separated, egg {part} only",
    "{count} {eggs} (cold; use the {part} only)",
    "{count} ({count * 50} g) {eggs} [{part} ONLY]",
    "{count} {eggs} ({count * 50} g, {part} only)",
    "Eggs ({part} only): {count}",
  ] {
    got = rewritten("{line}\n1 cup water", drawn.dish, cupboard)[0]
    expect (line, got.replacements, got.items) == (line, wanted.replacements, wanted.items)
    expect got.part.lines[0].others.is_empty()
  }
}

test "yolks or whites that aren't said of all of a line's eggs leave it as it is" {
  (line, ingredient) = each(
    ("3 eggs, yolks and whites separated", Ingredient.egg),
    ("2 eggs (plus 1, yolk only)", :egg),
    ("2 eggs (or 4 whites only)", :egg),
    ("2 leeks, whites only", :vegetables),
    ("3 egg whites (not the yolks only)", :egg_white),
  )

  expect read_recipe(line).lines()[0].ingredient == ingredient
}

// Each line, as its text, its amount and any further one.
fn amounts_in(list: Str) -> List<(Text, Int?, Text?)> {
  read_recipe(list).lines().map(line => (line.text, line.amount?.size, line.further_amount))
}

test "no word within an ingredient's name is read as an amount, however the name is spelled" {
  for name in names_of(each(Ingredient.all)) {
    spaced = name.replace("-", " ")
    for words in [name, spaced, spaced.replace(" and ", " & ")] {
      expect amounts_in(words) == [(words, none, none)]
      for line in ["1 cup {words}", "1 cup {words}, for the custard"] {
        expect amounts_in(line) == [(line, some(240_000), none)]
      }

      // An amount that follows "or" may be the other food's.
      late = if words.contains(" or ") { none } else { some(240_000) }
      expect amounts_in("{words} (1 cup)") == [("{words} (1 cup)", late, none)]
    }
  }
}
