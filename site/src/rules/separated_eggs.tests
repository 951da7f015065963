import ./cooking { Dish, Handling }
import ./foods { Food }
import ./helpers { answers_for, holding }
import ./ingredients { Ingredient }
import ./recipe { read_recipe }
import ./rewrite { RewrittenPart, rewrite }
import ./wording { warning }

table Count | words: Str       | eggs: Int {
  one       | "1 egg"          | 1
  article   | "an egg"         | 1
  three     | "3 eggs"         | 3
  spelled   | "Two Eggs"       | 2
  large     | "4 large eggs"   | 4
  weighed   | "3 (150 g) eggs" | 3
  range     | "2-3 eggs"       | 2
  dozen     | "a dozen eggs"   | 12
}

table Separated | words: Str {
  comma         | ", separated"
  bracket       | " (separated)"
  square        | " [Separated]"
  remarked      | ", separated, at room temperature"
  inside        | " (separated while cold)"
  spelled_out   | ", separated into yolks and whites"
}

data Drawn {
  count: Count,
  separated: Separated,
  dish: Dish,
  yolks: Handling,
  whites: Handling,
  avoids_eggs: Bool,
  owns: [Bool; 128],
}

// The yolks are the first line, and the whites the second.
fn outcome(eggs: Str, drawn: Drawn) -> RewrittenPart {
  recipe = read_recipe("{eggs}\n1 cup milk\n1 cup sugar\n1 tbsp oil")
  var answers = answers_for(recipe, drawn.dish)
  answers.handlings[recipe.lines()[0].key] = drawn.yolks
  answers.handlings[recipe.lines()[1].key] = drawn.whites
  avoided: List<Food> = if drawn.avoids_eggs { [:egg, :dairy] } else { [:dairy] }
  owned = Ingredient.all.filter(one => drawn.owns[Int(one)])
  rewrite(recipe, answers, holding(owned, avoided: avoided))[0]
}

test "separated eggs get just what their yolks and whites would on two lines" (drawn: Drawn) {
  got = outcome("{drawn.count.words}{drawn.separated.words}", drawn)
  wanted = outcome("{drawn.count.eggs} yolks\n{drawn.count.eggs} whites", drawn)
  expect got.part.lines.map(line => line.ingredient)
    == wanted.part.lines.map(line => line.ingredient)
  expect got.replacements == wanted.replacements
  expect got.items == wanted.items and got.tallies == wanted.tallies
}

fn warnings(list: Str, avoided: [Food]) -> List<Text?> {
  read_recipe(list).lines().map(line => warning(line, avoided))
}

test "the yolks and the whites each have the warning that the line would unseparated" {
  line = each(
    "3 eggs#",
    "3 duck eggs#",
    "3 eggs#, beaten with sugar",
    "3 eggs#, whisked with milk",
    "3 eggs#, in béchamel",
    "3 eggs# (plus 1 more)",
  )

  avoided = each([Food.egg].list(), [:dairy])
  [whole] = warnings(line.replace("#", ", cold"), avoided) else panic("it's one line")
  expect warnings(line.replace("#", each(Separated.all).words), avoided).map(said => said is none)
    == [whole is none, whole is none]
}
