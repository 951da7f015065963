// What the tests of the rules share.

import ./cooking { Answers, Dish, Handling }
import ./cupboard { Cupboard }
import ./foods { Food }
import ./ingredients { Ingredient }
import ./mentions { names_of }
import ./method { rewrite_method, step_words }
import ./mixtures { is_allowed }
import ./recipe { Recipe, read_recipe }
import ./rewrite { rewrite }
import ./rewritten_parts { RewrittenPart }
import ./rows { rows }

// Says that every part is one dish, that cheese melts, and that eggs and milk are stirred in.
pub fn answers_for(recipe: Recipe, dish: Dish, butter: Handling = :melted) -> Answers {
  Answers {
    dishes: Map.of(recipe.parts, part => (part.heading, dish)),
    handlings: Map.of(
      recipe.lines(),
      line => (
        line.key,
        match line.ingredient?.kind {
          some(:butter) => butter
          some(:cheese) => Handling.heated
          else => Handling.stirred
        },
      ),
    ),
  }
}

pub fn holding(has: [Ingredient], avoided: List<Food> = [:egg, :dairy]) -> Cupboard {
  Cupboard { avoided, stock: Map.of(has, ingredient => (ingredient, true)) }
}

// Any of the table's ingredients, for a test to draw a cupboard from.
pub data Selection { is_picked: [Bool; Ingredient.all.size] }

pub fn Selection.has(self, ingredient: Ingredient) -> Bool { @is_picked[Int(ingredient)] }

pub fn Selection.list(self) -> List<Ingredient> { Ingredient.all.filter(one => @has(one)) }

// Files an answer under a list's first line, as her correction or as what she says of its label.
pub fn of_first_line<T: Copy + Owned>(list: Str, answer: T?) -> Map<Text, T> {
  var filed = Map<Text, T>()
  if answer is some(given) { filed[read_recipe(list).lines()[0].correction_key] = given }
  filed
}

// `first_is` is what she has corrected the first line to.
pub fn rewritten(
  list: Str,
  dish: Dish,
  cupboard: Cupboard,
  butter: Handling = :melted,
  first_is: Ingredient? = none,
) -> List<RewrittenPart> {
  recipe = read_recipe(list, of_first_line(list, first_is))
  rewrite(recipe, answers_for(recipe, dish, butter: butter), cupboard)
}

// The adjusted lines, as the new list has them.
pub fn adjusted(done: RewrittenPart) -> List<Text> {
  rows(done, [:egg, :dairy])
    .filter(row => row.change == :adjusted)
    .map(row => row.entries[0].words())
}

// The new method, with a line for each step.
pub fn new_method(method: Str, parts: [RewrittenPart], avoided: [Food]) -> Text {
  rewrite_method(method, parts, avoided).map(step => step_words(step)).join("\n")
}

// These replace eggs, butter and cheese, and leave only water for milk.
pub const basics: List<Ingredient> = [:flaxseed, :oil, :nutritional_yeast]

// These replace eggs, butter, milk, cream and cheese.
pub const pantry: List<Ingredient> = [
  :flaxseed, :coconut_oil, :oat_milk, :nutritional_yeast, :silken_tofu,
]

// The new method of a cake with this list.
pub fn reworded(
  method: Str,
  list: Str,
  owned: [Ingredient] = basics,
  avoided: List<Food> = [:egg, :dairy],
  first_is: Ingredient? = none,
) -> Text {
  new_method(
    method,
    rewritten(list, :cake, holding(owned, avoided: avoided), first_is: first_is),
    avoided,
  )
}

// Each name for a food that can be avoided, but for those with a comma, which ends a name on a
// line.
pub const avoidable_names = Ingredient.all
  .filter(one => not is_allowed(one, Food.all))
  .flat_map(one => names_of(one).filter(name => not name.has(',')).map(name => (one, name)))

pub type Few = Int where 1 <= it <= 8

// What comes between a step's amount and the name.
pub table Link | words: Str {
  nothing      | ""
  of           | "of "
  of_the       | "of the "
  warm         | "warm "
}

// What a line or a step has around a name.
pub table Wording | before: Str | after: Str {
  bare            | ""          | ""
  described       | "warm "     | ""
  prepared        | "organic "  | ", chilled"
  remarked        | ""          | " (any brand)"
}
