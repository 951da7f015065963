import ./cooking { Dish }
import ./cupboard { Cupboard }
import ./foods { Food }
import ./helpers { Selection, answers_for, holding, rewritten }
import ./kitchen { Card }
import ./mentions { find_mentions }
import ./mixtures { is_allowed }
import ./plain_text { plain_text }
import ./recipe { read_recipe }
import ./rows { Row, preparations, rows }
import ./stocktaking { next_question }
import ./tokens { tokenize }

fn first_row(list: Str, cupboard: Cupboard) -> Row {
  rows(rewritten(list, :simmered, cupboard)[0], cupboard.avoided)[0]
}

fn entries(list: Str, cupboard: Cupboard) -> List<Text> {
  first_row(list, cupboard).entries.map(entry => entry.words())
}

// This is README.md's table of batches, written out apart from the code's: a line for one batch,
// and each choice's ingredients with their amounts.
fn model(batch: Batch) -> (Text, List<List<(Ingredient, Text)>>) {
  milks: List<(Ingredient, Text)> = [
    (:milk, "1 cup"), (:soy_milk, "1 cup"), (:oat_milk, "1 cup"), (:almond_milk, "1 cup"),
    (:rice_milk, "1 cup"),
  ]
  fats: List<(Ingredient, Text)> = [
    (:butter, "½ cup"), (:plant_butter, "½ cup"), (:coconut_oil, "¼ cup + 2 tbsp"),
    (:shortening, "¼ cup + 2 tbsp"), (:lard, "¼ cup + 2 tbsp"),
  ]
  match batch {
    :pie_crust => (
      "1 pie crust",
      [[(:flour, "1¼ cups"), (:gluten_free_flour, "1¼ cups")], fats, [(:water, "3 tbsp")]],
    )
    :cream_soup => (
      "1 can cream of celery soup",
      [milks, [(:oil, "2 tbsp")], [(:flour, "3 tbsp"), (:cornstarch, "2 tbsp")]],
    )
    :custard => ("1 cup custard", [milks, [(:cornstarch, "2 tbsp")], [(:sugar, "2 tbsp")]])
  }
}

data Shelf { avoids: List<Food>, owns: Selection, has_answered: Selection }

fn Shelf.avoided(self, batch: Batch) -> List<Food> {
  foods = @avoids.first_items(3).list()
  if is_allowed(batch.original, foods) { foods + [:dairy] } else { foods }
}

test "for each choice she gets the first that she has and may eat, or else no batch" (
  shelf: Shelf,
) {
  for batch in Batch.all {
    (line, choices) = model(batch)
    owned = Ingredient.all.filter(one => one == :water or shelf.owns.has(one))
    picked = choices.filter_map(
      choice => choice.first_where(
        ((one, _)) => owned.has(one) and is_allowed(one, shelf.avoided(batch))
      )
    )

    wanted = if picked.size == 3 {
      picked.map(((one, amount)) => "{amount} {one.label}")
    } else {
      []
    }

    expect entries(line, holding(owned, avoided: shelf.avoided(batch))) == wanted
  }
}

// The first unasked thing of the first choice that isn't filled, unless some choice can't be.
fn modeled_question(batch: Batch, cupboard: Cupboard) -> Ingredient? {
  var open = List<Ingredient>()
  for choice in model(batch).1 {
    allowed = choice.map(pair => pair.0).filter(one => is_allowed(one, cupboard.avoided))
    if allowed.any(one => one == :water or cupboard.stock.get(one) == true) { continue }
    open.push(try allowed.first_where(one => not cupboard.stock.has(one)))
  }

  open.first()
}

test "she's never asked for a choice that's filled, or a batch that can't be finished" (
  shelf: Shelf,
) {
  for batch in Batch.all {
    recipe = read_recipe(model(batch).0)
    known = shelf.has_answered.list()
    var cupboard = Cupboard {
      avoided: shelf.avoided(batch),
      stock: Map.of(known, one => (one, shelf.owns.has(one))),
    }

    loop {
      asked = next_question(recipe, answers_for(recipe, :simmered), cupboard)?.ingredient
      expect asked == modeled_question(batch, cupboard)
      ingredient = asked else break
      cupboard.stock[ingredient] = shelf.owns.has(ingredient)
    }
  }
}

test "amounts follow the line's, in the recipe's units" {
  cupboard = holding([:flour, :plant_butter, :soy_milk, :oil, :cornstarch, :sugar])
  expect entries("600 g shortcrust pastry", cupboard)
    == ["315 g flour", "225 g dairy-free butter", "90 ml water"]
  expect entries("1/2 can cream of celery soup", cupboard)
    == ["½ cup soy milk", "1 tbsp vegetable oil", "1 tbsp + 2 tsp flour"]
  expect entries("600 ml custard", cupboard) == ["600 ml soy milk", "40 g cornstarch", "65 g sugar"]
}

test "with no usable amount she gets one batch, and is told how much that makes" {
  cupboard = holding(Ingredient.all)
  (batch, line, makes) = each(
    (Batch.pie_crust, "2 sheets shortcrust pastry", "one crust, or about 300 g"),
    (:cream_soup, "cream of celery soup", "one can, or about 300 g"),
    (:custard, "Custard, to serve", "1 cup"),
  )

  expect entries(line, cupboard) == entries(model(batch).0, cupboard)
  expect first_row(line, cupboard).tips.last() == "This is one batch, which makes {makes}."
  expect first_row(model(batch).0, cupboard).tips == ["These are for the {batch.label}."]
}

test "whatever the dish, the mixture is as it would be without the batch" (
  dish: Dish,
  batch: Batch,
  owns: Selection,
) {
  mixture = "2 eggs\n1/2 cup milk\n1/4 cup oil"
  parts: List<Ingredient> = [:flour, :lard, :rice_milk, :oil, :cornstarch, :sugar]
  cupboard = holding(owns.list() + parts)
  alone = rewritten(mixture, dish, cupboard)[0]
  done = rewritten("{mixture}\n{model(batch).0}", dish, cupboard)[0]
  expect done.items.count(item => item.line == some(3)) == 3
  expect done.items.filter(item => item.line != some(3)) == alone.items
  expect done.tallies.map(tally => (tally.original, tally.balanced))
    == alone.tallies.map(tally => (tally.original, tally.balanced))
}

test "the largest and smallest amounts can be made" {
  line = each(
    "99999 pie crusts",
    "999999 (0.001 g) pie crusts",
    "99999 cans cream of celery soup (100 kg each)",
    "100 kg custard",
    "0.001 g pie dough",
  )

  expect entries(line, holding(Ingredient.all)).size == 3
}

test "each kind is explained once, in words that name just its own ingredients" (shelf: Shelf) {
  list = "1 pie crust\n1 cup custard\n1 cup milk\nTop:\n2 pie shells\n1 can cream of celery soup"
  owned = Ingredient.all.filter(one => shelf.owns.has(one) or shelf.has_answered.has(one))
  cupboard = holding(owned, avoided: shelf.avoided(:custard) + [:dairy])
  var wanted = List<(Text, Set<Ingredient>)>()
  for batch in [Batch.pie_crust, :custard, :cream_soup] {
    items = rewritten(model(batch).0, :simmered, cupboard)[0].items
    if items.is_empty() { continue }
    wanted.push((batch.label, Set.of(items.map(item => item.ingredient))))
  }

  expect wanted == preparations(rewritten(list, :simmered, cupboard)).map(
    one => (one.name, Set.of(find_mentions(tokenize(one.directions)).map(name => name.ingredient)))
  )
}

const scraps: List<Text> = [
  "1",
  "½",
  "9",
  "999999",
  "a",
  "inch",
  "in",
  "\"",
  "x",
  "-",
  "(",
  ")",
  ",",
  ".",
  "oz",
  "cup",
  "can",
  "each",
  "or",
  "plus",
  "more",
  "for",
  "with",
  "puff",
  "shortcrust",
  "homemade",
  "pastry",
  "pie crust",
  "custard",
  "pudding",
  "cream of celery soup",
  "é",
]

test "any jumble of such words comes out as a recipe" (list: [u8; 8], method: [u8; 8]) {
  (line, step) = (
    list.map(pick => scraps[pick % scraps.size]).join(" "),
    method.map(pick => scraps[pick % scraps.size]).join(" "),
  )
  card = Card { ingredients: "{line}\n1 pie crust\n1 cup custard", method: "Add {step}" }
  cupboard = holding(Ingredient.all)
  expect plain_text(card, rewritten(card.ingredients, :cake, cupboard), cupboard)
    .contains("\nMake first\n")
}
