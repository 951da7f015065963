import ./cooking { Answers, Dish, Handling }
import ./cupboard { Cupboard }
import ./foods { Food }
import ./ingredients { Ingredient }
import ./recipe { Recipe, read_recipe }
import ./rewrite { rewrite }
import ./rewritten_parts { RewrittenPart }

// Says that every part is one dish, that cheese melts, and that eggs and milk are stirred in.
pub fn answers_for(recipe: Recipe, dish: Dish, butter: Handling = :melted) -> Answers {
  Answers {
    dishes: Map.of(recipe.parts, part => (part.heading, dish)),
    handlings: Map.of(
      recipe.lines(),
      line => (
        line.key,
        match line.ingredient?.kind {
          some(:butter) => butter
          some(:cheese) => Handling.heated
          else => Handling.stirred
        },
      ),
    ),
  }
}

pub fn holding(has: [Ingredient], avoided: List<Food> = [:egg, :dairy]) -> Cupboard {
  Cupboard { avoided, stock: Map.of(has, ingredient => (ingredient, true)) }
}

pub fn rewritten(
  text: Str,
  dish: Dish,
  cupboard: Cupboard,
  butter: Handling = :melted,
) -> List<RewrittenPart> {
  recipe = read_recipe(text)
  rewrite(recipe, answers_for(recipe, dish, butter: butter), cupboard)
}
