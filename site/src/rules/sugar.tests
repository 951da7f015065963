import ./cooking { Dish }
import ./helpers { Selection, adjusted, answers_for, holding, new_method }
import ./ingredients { Ingredient }
import ./recipe { read_recipe }
import ./rewrite { rewrite }
import ./rewritten_parts { RewrittenPart }
import ./rows { Entry, rows }
import ./stocktaking { cupboard_for }

fn sweetened(list: Str, dish: Dish = :cake, has: [Ingredient] = [:soy_milk]) -> RewrittenPart {
  recipe = read_recipe(list.replace(" / ", "\n"))
  rewrite(recipe, answers_for(recipe, dish), holding(has), is_milk_sweetened: true)[0]
}

test "two teaspoons come off for each cup of any of the four milks, and none for another" {
  milk = each(Ingredient.soy_milk, :oat_milk, :almond_milk, :rice_milk)
  expect sweetened("3 cups milk / 1/2 cup sugar", has: [milk]).sweetness is :less_sugar(cut)
    and cut.becomes.quantity == :measured(:quarter_cups(1, 2))
  expect sweetened("3 cups cream / 1/2 cup sugar", has: [:coconut_milk]).sweetness == :as_usual
}

test "it comes off the largest line of sugar, or the first of equals" {
  (lines, becomes) = each(
    ("1/4 cup sugar / 1/2 cup brown sugar / 1 cup honey", "¼ cup + 2 tbsp brown sugar"),
    ("1/2 cup white sugar / 8 tbsp brown sugar", "¼ cup + 2 tbsp white sugar"),
    ("90 g brown sugar / 1/2 cup sugar", "¼ cup + 2 tbsp sugar"),
  )

  expect adjusted(sweetened("3 cups milk / {lines}")) == [becomes]
}

test "what's left alone is passed over for the next largest" {
  other = each(
    "1 cup maple syrup",
    "1 cup sugar, for the top",
    "sugar",
    "2 packets sugar",
    "1 cup sugar plus 2 tbsp",
    "1 cup sugar substitute",
  )

  expect adjusted(sweetened("3 cups milk / {other} / 1/4 cup sugar")) == ["2 tbsp sugar"]
  expect sweetened("3 cups milk / {other}").sweetness == :sweeter
}

test "a line that she has corrected to sugar is sugar" {
  keys: List<Text> = ["/1/4 cup muscovado/1"]
  recipe =
    read_recipe("3 cups milk\n1/4 cup muscovado", Map.of(keys, key => (key, Ingredient.sugar)))
  parts = rewrite(recipe, answers_for(recipe, :cake), holding([:soy_milk]), is_milk_sweetened: true)
  expect adjusted(parts[0]) == ["2 tbsp muscovado"]
}

test "the cut stops at half, and the rest comes off no other line" {
  expect adjusted(sweetened("4 cups milk / 2 tbsp sugar / 1 tbsp brown sugar")) == ["1 tbsp sugar"]
}

// Four flax eggs are so wet that the cup of milk is cut. A whole cup would leave 1 tbsp + 1 tsp.
test "it goes by the milk in the new list, from however many lines" {
  expect adjusted(sweetened("1/2 cup milk / 1 cup skim milk / 1/4 cup sugar")) == ["3 tbsp sugar"]
  expect adjusted(sweetened("4 eggs / 1 cup milk / 4 tsp sugar", has: [:soy_milk, :flaxseed]))
    == ["2¼ tsp sugar"]
}

test "her own milk doesn't count, even once it's adjusted" {
  done = sweetened("4 eggs / 1 cup soy milk / 4 tsp sugar", has: [:soy_milk, :flaxseed])
  expect adjusted(done) == ["¾ cup + 2 tbsp soy milk"] and done.sweetness == :as_usual
}

test "nor does milk that stays out of the balance" {
  line = each("2 cups custard", "1 cup condensed milk", "2 cups milk, to serve")
  done = sweetened("{line} / 1/4 cup sugar", has: [:soy_milk, :cornstarch, :sugar])
  expect done.items.any(item => item.ingredient == :soy_milk) and done.sweetness == :as_usual
}

test "a line stays as she wrote it if rounding leaves no less" {
  list = each(
    "1/2 cup milk / 2 cups sugar",
    "1/4 cup milk / 2/3 cup sugar",
    "1/4 cup milk / 1 2/3 cups sugar",
    "50 ml milk / 100 g sugar",
    "2 cups milk / 1 pinch sugar",
  )

  done = sweetened(list)
  expect adjusted(done) == [] and done.sweetness == :sweeter
}

// In cups, 4 oz would be rounded down.
test "milk with no amount takes nothing off" {
  done = sweetened("milk / 4 oz sugar")
  expect adjusted(done) == [] and done.sweetness == :sweeter
}

// Written out by hand: how many teaspoons of each line may be cut, and whether the page mixes in
// what it's replaced by.
table Listed  | words: Str                  | teaspoons: Size | is_mixed_in: Bool {
  milk        | "1 1/2 cups milk"           | 0               | true
  metric_milk | "600 ml milk"               | 0               | true
  splash      | "2 tbsp milk"               | 0               | true
  unmeasured  | "milk"                      | 0               | true
  buttermilk  | "1 cup buttermilk"          | 0               | true
  cream       | "200 ml cream"              | 0               | true
  eggs        | "3 eggs"                    | 0               | true
  served      | "1 cup milk, to serve"      | 0               | false
  her_own     | "2 cups almond milk"        | 0               | false
  batch       | "2 cups custard"            | 0               | false
  condensed   | "1 cup condensed milk"      | 0               | false
  spoonful    | "1 tbsp sugar"              | 3               | false
  quarter     | "1/4 cup sugar"             | 12              | false
  half        | "1/2 cup brown sugar"       | 24              | false
  weighed     | "100 g caster sugar"        | 24              | false
  plenty      | "2 cups sugar"              | 96              | false
  dusted      | "3 cups sugar, for dusting" | 0               | false
  honey       | "3 cups honey"              | 0               | false
}

data Drawn { lines: [Listed; 6], owns: Selection, surely_has: u8 }

const plant_milks: List<Ingredient> = [:soy_milk, :oat_milk, :almond_milk, :rice_milk]

test "ticking the box changes just the line that a plain model does" (drawn: Drawn) {
  recipe = read_recipe(drawn.lines.map(line => line.words).join("\n"))
  owned = drawn.owns.list() + [plant_milks[drawn.surely_has % 4]]
  (answers, cupboard) = (answers_for(recipe, :cake), holding(owned))
  plain = rewrite(recipe, answers, cupboard)[0]
  ticked = rewrite(recipe, answers, cupboard, is_milk_sweetened: true)[0]

  var milk = 0, largest = 0
  for item in plain.items {
    is_mixed_in = item.line is some(at) and drawn.lines[at].is_mixed_in
    if is_mixed_in and plant_milks.has(item.ingredient) { milk += item.volume() }
  }

  for at, line in drawn.lines {
    if line.teaspoons > drawn.lines[largest].teaspoons { largest = at }
  }

  // A cup is 48 teaspoons, and a teaspoon is 5,000 microliters.
  was = drawn.lines[largest].teaspoons * 5000
  left = nearest(was - min(milk / 24, was / 2), :sugar, recipe.units)
  var wanted = rows(plain, cupboard.avoided)
  expect wanted.all(row => row.change != :adjusted or not row.was.contains("sugar"))
  if milk > 0 and left.volume(:sugar) < was {
    wanted[largest].change = :adjusted
    wanted[largest].was = drawn.lines[largest].words
    wanted[largest].entries = [Entry { amount: left.words(), name: recipe.lines()[largest].name }]
  }

  expect rows(ticked, cupboard.avoided) == wanted
  expect ticked.tallies == plain.tallies and ticked.replacements == plain.replacements
}

// These weights are written out by hand, apart from the ingredient table.
table Sugar | name: Str                         | grams_a_cup: Int {
  white     | "sugar"                           | 200
  caster    | "caster sugar"                    | 200
  brown     | "light brown sugar"               | 200
  powdered  | "powdered sugar"                  | 120
  icing     | "sifted icing sugar"              | 120
  bare      | "confectioners sugar"             | 120
  plural    | "Confectioners' sugar"            | 120
  singular  | "confectioner’s sugar"            | 120
  described | "powdered white sugar"            | 120
  explained | "confectioners' (powdered) sugar" | 120
  remarked  | "sugar, powdered"                 | 120
}

type Few = Int where 1 <= it <= 16

// It's that many quarter cups, or that many times 30 g.
data SugarLine { sugar: Sugar, size: Few, is_weighed: Bool }

fn SugarLine.text(self) -> Text {
  "{if @is_weighed { "{@size * 30} g" } else { "{@size * 4} tbsp" }} {@sugar.name}"
}

// This is in milligrams, and goes by the words that she's shown.
fn weight_of(line: Str, sugar: Sugar) -> Int {
  amount = read_recipe(line).lines()[0].amount else panic("{line} has no amount")
  if amount.dimension == :weight { amount.size } else { amount.size * sugar.grams_a_cup / 240 }
}

test "the heaviest sugar loses 2 tsp of itself a cup, and never weighs more or under half" (
  lines: [SugarLine; 2],
  cups: Few,
) {
  milk = each("{cups} cups milk", "{cups * 240} ml milk")
  done = sweetened("{lines[0].text()} / {lines[1].text()} / {milk}")
  weights = lines.map(line => weight_of(line.text(), line.sugar))
  at = if weights[1] > weights[0] { 1 } else { 0 }
  (shown, sugar, was) = (rows(done, [:egg, :dairy]), lines[at].sugar, weights[at])
  expect shown[1 - at].change == :kept

  // Rounding moves these amounts by half a tablespoon at most.
  rounding = sugar.grams_a_cup * 1000 / 32
  wanted = max(was - cups * sugar.grams_a_cup * 1000 / 24, was / 2)
  now = weight_of(shown[at].entries[0].words(), sugar)
  expect now <= was and (now - wanted).abs() <= rounding
}

test "a step's powdered sugar follows only its own line, but plain sugar may be any" {
  (lines, step, becomes) = each(
    ("1/2 cup icing sugar", "1/2 cup sugar", "¼ cup + 2 tbsp sugar"),
    ("1/2 cup icing sugar", "60 g confectioner's sugar", "¼ cup + 2 tbsp confectioner's sugar"),
    ("1/2 cup icing sugar / 1 tbsp sugar", "1/2 cup icing sugar", "¼ cup + 2 tbsp icing sugar"),
    ("1/2 cup sugar / 1/4 cup icing sugar", "1/4 cup icing sugar", "1/4 cup icing sugar"),
    ("1/2 cup sugar / 1/4 cup icing sugar", "1/2 cup sugar", "1/2 cup sugar (check the list)"),
    ("1/2 cup sugar", "the powdered sugar (1/4 cup)", "the powdered sugar (1/4 cup)"),
  )

  parts = [sweetened("3 cups milk / {lines}")]
  expect new_method("Add {step}.", parts, [:dairy]) == "Add {becomes}."
}

test "powdered sugar keeps its weight once she has said that it's sugar" {
  keys: List<Text> = ["/1 lb Domino powdered sugar/1"]
  corrections = Map.of(keys, key => (key, Ingredient.sugar))
  recipe = read_recipe("1/4 cup milk\n1 lb Domino powdered sugar", corrections)
  parts = rewrite(recipe, answers_for(recipe, :cake), holding([:soy_milk]), is_milk_sweetened: true)
  expect adjusted(parts[0]) == ["3¾ cups Domino powdered sugar"]
}

test "any sugar shows that she has sugar, and another powdered thing doesn't make it powdered" {
  expect cupboard_for(read_recipe("1 cup {each(Sugar.all).name}"), [], Map()).stock.keys()
    == [:sugar]
  expect read_recipe("1 cup sugar, powdered ginger").lines()[0].ingredient == :sugar
}
