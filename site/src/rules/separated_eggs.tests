import ./cooking { Dish, Handling }
import ./helpers { Selection, answers_for, holding }
import ./recipe { read_recipe }
import ./rewrite { rewrite }
import ./rewritten_parts { RewrittenPart }

table Count | words: Str       | eggs: Int {
  one       | "1 egg"          | 1
  article   | "an egg"         | 1
  three     | "3 eggs"         | 3
  spelled   | "Two Eggs"       | 2
  large     | "4 large eggs"   | 4
  weighed   | "3 (150 g) eggs" | 3
  range     | "2-3 eggs"       | 2
  dozen     | "a dozen eggs"   | 12
}

table Separated | words: Str {
  comma         | ", separated"
  bracket       | " (separated)"
  square        | " [Separated]"
  remarked      | ", separated, at room temperature"
  inside        | " (separated while cold)"
  spelled_out   | ", separated into yolks and whites"
}

data Drawn {
  count: Count,
  separated: Separated,
  dish: Dish,
  yolks: Handling,
  whites: Handling,
  avoids_eggs: Bool,
  owns: Selection,
}

// The yolks are the first line, and the whites the second.
fn outcome(eggs: Str, drawn: Drawn) -> RewrittenPart {
  recipe = read_recipe("{eggs}\n1 cup milk\n1 cup sugar\n1 tbsp oil")
  var answers = answers_for(recipe, drawn.dish)
  answers.handlings[recipe.lines()[0].key] = drawn.yolks
  answers.handlings[recipe.lines()[1].key] = drawn.whites
  avoided: List<Food> = if drawn.avoids_eggs { [:egg, :dairy] } else { [:dairy] }
  owned = drawn.owns.list()
  rewrite(recipe, answers, holding(owned, avoided: avoided))[0]
}

test "separated eggs get just what their yolks and whites would on two lines" (drawn: Drawn) {
  got = outcome("{drawn.count.words}{drawn.separated.words}", drawn)
  wanted = outcome("{drawn.count.eggs} yolks\n{drawn.count.eggs} whites", drawn)
  expect got.part.lines.map(line => line.ingredient)
    == wanted.part.lines.map(line => line.ingredient)
  expect got.replacements == wanted.replacements
  expect got.items == wanted.items and got.tallies == wanted.tallies
}

fn warnings(list: Str, avoided: [Food]) -> List<Text?> {
  read_recipe(list).lines().map(line => warning(line, avoided))
}

test "the yolks and the whites each have the warning that the line would unseparated" {
  line = each(
    "3 eggs#",
    "3 duck eggs#",
    "3 eggs#, beaten with sugar",
    "3 eggs#, whisked with milk",
    "3 eggs#, in béchamel",
    "3 eggs# (plus 1 more)",
  )

  avoided = each([Food.egg].list(), [:dairy])
  [whole] = warnings(line.replace("#", ", cold"), avoided) else panic("it's one line")
  expect warnings(line.replace("#", each(Separated.all).words), avoided).map(said => said is none)
    == [whole is none, whole is none]
}

fn texts(list: Str) -> Text { read_recipe(list).lines().map(line => line.text).join(" / ") }

test "each part has the rest of her words" {
  (line, becomes) = each(
    ("1 large egg, separated", "1 large egg yolk / 1 large egg white"),
    ("3 (150 g) eggs (separated), cold", "3 egg yolks, cold / 3 egg whites, cold"),
    ("2 eggs (separated, cold)", "2 egg yolks (separated, cold) / 2 egg whites (separated, cold)"),
    ("2 eggs, separated, plus 1 yolk", "2 egg yolks / 2 egg whites / 1 yolk"),
    ("2 eggs, separated, plus 1 to glaze", "2 egg yolks / 2 egg whites / 1 egg to glaze"),
    (
      "2 eggs, separated, plus 1 for the pastry",
      "2 egg yolks / 2 egg whites / 1 egg for the pastry",
    ),
  )

  expect texts(line) == becomes
}

test "other wordings stay one line" {
  line = each(
    "3 eggs, 1 separated",
    "3 eggs separated",
    "3 separated eggs",
    "3 eggs, cold, separated",
    "3 eggs, not separated",
    "3 eggs, separated, yolks only",
    "3 egg whites, separated",
    "3 powdered eggs, separated",
    "150 g eggs, separated",
    "eggs, separated",
    "3 leeks, separated",
  )

  expect texts(line) == line
}

test "each part has its own key, and its own correction" {
  list = "3 eggs, separated\n3 eggs, separated\n3 egg yolks"
  keys = read_recipe(list).lines().map(line => line.correction_key)
  at = each(0..5)
  corrected = read_recipe(list, Map.of([keys[at]], key => (key, Ingredient.checked))).lines()
  expect Set.of(corrected.map(line => line.key)).size == 5
  expect corrected.filter(line => line.is_corrected).map(line => line.key) == [keys[at]]
}
