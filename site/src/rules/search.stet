// Finds the ingredients that the cook may mean by what she has typed, to correct a line.

import text_search
import ./ingredients { Ingredient }
import ./mentions { names_of }

pub fn matches_for(typed: Str) -> List<Ingredient> {
  Ingredient.all.filter(ingredient => {
    ingredient == :checked
      or names_of(ingredient).any(name => text_search.contains(name, typed.trim()))
  })
}
