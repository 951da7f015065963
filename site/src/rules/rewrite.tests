import ./cooking { Handling }
import ./helpers { Selection, answers_for, holding, rewritten }
import ./ingredients { Ingredient }
import ./recipe { read_recipe }

// Lists what the page has measured, which leaves out the lines that are as the cook wrote them.
fn measured(done: RewrittenPart) -> List<Text> {
  done.items.filter_map(item => match item.quantity {
    :measured(measure) => some("{measure.words()} {item.ingredient.label}")
    else => none
  })
}

fn grams(tally: Tally) -> (Int, Int, Int) {
  (tally.original / 1000, tally.swapped / 1000, tally.balanced / 1000)
}

// Three eggs hold 114 g of liquid and 15 g of fat, and a cup of milk 215 g and 7 g. Three flax eggs
// hold 135 g and 9 g. So about a teaspoon of oil is added, and 24 ml of milk is taken away.
test "flax eggs are wetter and leaner than eggs, so the milk and the oil change" {
  cupboard = holding([:flaxseed, :baking_powder, :oil], avoided: [:egg])
  done = rewritten("3 eggs\n1 cup milk\n1 tbsp oil\n2 cups flour", :cake, cupboard)[0]
  expect measured(done) == [
    "3 tbsp ground flaxseed",
    "½ cup + 1 tbsp water",
    "1½ tsp baking powder",
    "¾ cup + 2 tbsp milk",
    "1 tbsp + 1 tsp vegetable oil",
  ]
  expect done.tallies.map(grams) == [(328, 349, 322), (35, 29, 33)]
}

// 200 g of butter holds 32 g of water.
test "oil lacks butter's water, which is added back" {
  done = rewritten("200 g butter\n300 g flour", :cookies, holding([:oil]))[0]
  expect measured(done) == ["175 ml vegetable oil", "2 tbsp water"]
  expect done.replacements[0]?.plan.lost == [:flavor]
}

test "each part is balanced by itself" {
  done = rewritten("1 cup butter\nSyrup:\n1 cup water", :cake, holding([:oil]))
  expect measured(done[0]).last() == "2 tbsp + 1 tsp water" and measured(done[1]).is_empty()
}

test "no water is added to a frosting" {
  done = rewritten(
    "1 cup butter\n3 cups icing sugar",
    :uncooked,
    holding([:coconut_oil]),
    butter: :creamed,
  )[0]
  expect measured(done) == ["¾ cup + 1 tbsp coconut oil"]
}

test "a line that's on the side, half understood or partly avoided is never adjusted" {
  other = each("1 cup water, for the steamer", "1 cup rose water", "1 cup coconut water")
  done = rewritten("1 cup butter\n{other}", :cake, holding([:oil], avoided: [:dairy, :coconut]))[0]
  expect done.tallies.all(tally => tally.adjustment?.at != some(1))
  expect done.items.first_where(item => item.line == some(1))?.quantity == :as_written(cup)
}

test "a line with no amount gets a replacement with none" {
  done = rewritten("butter, for the tin", :cake, holding([:oil]), butter: :greasing)[0]
  expect done.items.map(item => (item.ingredient, item.quantity)) == [(:oil, :as_needed)]
}

test "a mixture that has no stand-in is left out, and its job is lost" {
  done = rewritten("2 tbsp pesto", :simmered, holding([:oil]))[0]
  expect done.items.is_empty() and done.replacements[0]?.plan.lost == [:body]
}

// Two eggs hold 10 g of fat, and the chickpea paste none.
test "the oil that meatballs are fried in isn't used to make up their fat" {
  done = rewritten("2 eggs\n3 tbsp olive oil", :patties, holding([:chickpea_flour]))[0]
  expect measured(done) == ["¼ cup + 2 tbsp chickpea flour", "¼ cup + 2 tbsp water"]
}

test "what's stirred in is balanced, but not a foam, a topping or what's for the pan" {
  (line, dish, handling, is_balanced): (Str, Dish, Handling, Bool) = each(
    ("1 cup buttermilk", Dish.cake, Handling.stirred, true),
    ("1 cup yogurt", :cake, :stirred, true),
    ("1 cup cream", :simmered, :stirred, true),
    ("1 cup butter", :cake, :creamed, true),
    ("2 eggs", :patties, :stirred, true),
    ("2 eggs", :custard, :stirred, true),
    ("1 cup cream", :uncooked, :whipped, false),
    ("2 egg whites", :airy, :whipped, false),
    ("2 eggs", :patties, :dipped, false),
    ("1 cup sour cream", :simmered, :topping, false),
    ("1 cup butter", :simmered, :topping, false),
    ("1 cup butter", :simmered, :frying, false),
  )

  recipe = read_recipe(line)
  var answers = answers_for(recipe, dish)
  answers.handlings[recipe.lines()[0].key] = handling
  expect rewrite(recipe, answers, holding(Ingredient.all))[0].has_new_mixture() == is_balanced
}

test "what's brushed on is a glaze in any dish, and the mixture is as it would be without it" {
  (dish, name) = (each(Dish.all), each("milk", "buttermilk", "cream"))
  (mixture, cupboard) = ("2 eggs\n1/2 cup water", holding([:applesauce, :soy_milk]))
  recipe = read_recipe("{mixture}\n1/4 cup {name} for brushing")
  var answers = answers_for(recipe, dish)
  answers.handlings[recipe.lines()[2].key] = :brushed
  done = rewrite(recipe, answers, cupboard)[0]
  expect done.replacements[2]?.task.jobs == [:brown] and measured(done).has("¼ cup soy milk")
  expect done.tallies.map(grams) == rewritten(mixture, dish, cupboard)[0].tallies.map(grams)
}

table Serving | words: Str {
  to_serve    | ", to serve"
  serving     | " for serving"
  garnish     | " (for garnish)"
  drizzling   | ", for drizzling"
  topping     | " for topping"
  dipping     | ", for dipping"
}

data Served { serving: Serving, dish: Dish, handling: Handling, owns: Selection }

test "whatever is served with a dish, the mixture is as it would be without it" (drawn: Served) {
  mixture = "2 eggs\n1/2 cup water\n1/4 cup oil"
  cupboard = holding(drawn.owns.list())
  alone = rewritten(mixture, drawn.dish, cupboard)[0]
  for name in ["milk", "buttermilk", "cream", "yogurt", "butter", "egg yolk", "oat milk"] {
    recipe = read_recipe("{mixture}\n1 cup {name}{drawn.serving.words}")
    var answers = answers_for(recipe, drawn.dish)
    answers.handlings[recipe.lines()[3].key] = drawn.handling
    done = rewrite(recipe, answers, cupboard)[0]
    expect (name, done.items.filter(item => item.line != some(3))) == (name, alone.items)
    expect done.tallies.map(grams) == alone.tallies.map(grams)
  }
}

test "a corrected line is adjusted, whatever a remark on it names" {
  (text, cupboard) = ("4 eggs\n1 cup Oatly, in place of milk", holding([:flaxseed]))
  keys = [read_recipe(text).lines()[1].correction_key]
  recipe = read_recipe(text, Map.of(keys, key => (key, Ingredient.oat_milk)))
  expect measured(rewrite(recipe, answers_for(recipe, :cake), cupboard)[0])
    .has("¾ cup + 2 tbsp oat milk")
}
