// What the cook may use: it has to be allowed, and she has to have it.

import ./foods { Food }
import ./ingredients { Ingredient }
import ./mixtures { is_allowed }
import ./swaps { Swap }

pub data Cupboard {
  avoided: List<Food>,
  // This says whether she has an ingredient. One that's missing hasn't been asked about.
  stock: Map<Ingredient, Bool>,
  // A hopeful cupboard has whatever she hasn't been asked about. It's used to pick the next
  // question, and never for the recipe that she's given.
  is_hopeful: Bool = false,
}

// Every kitchen has a tap.
pub fn Cupboard.has(self, ingredient: Ingredient) -> Bool {
  ingredient == :water or @stock.get(ingredient) == true
}

pub fn Cupboard.is_unasked(self, ingredient: Ingredient) -> Bool {
  ingredient != :water and not @stock.has(ingredient)
}

pub fn Cupboard.can_use(self, ingredient: Ingredient) -> Bool {
  claim if result { is_allowed(ingredient, @avoided) }
  claim if result and not @is_hopeful { ingredient == :water or @stock.get(ingredient) == true }
  claim if is_allowed(ingredient, @avoided) and @stock.get(ingredient) == true { result }
  claim if ingredient == :water { result }
  claim if result and ingredient != :water { @stock.get(ingredient) != false }

  is_allowed(ingredient, @avoided)
    and (@has(ingredient) or (@is_hopeful and @is_unasked(ingredient)))
}

pub fn Cupboard.can_make(self, swap: Swap) -> Bool {
  // The claims on plans rely on this, and would all hold if nothing could be made.
  claim result == every portion in swap.portions { @can_use(portion.ingredient) }

  swap.portions.all(portion => @can_use(portion.ingredient))
}

pub fn Cupboard.unasked_in(self, swap: Swap) -> Size {
  swap.portions.count(portion => @is_unasked(portion.ingredient))
}

pub fn Cupboard.needs_asking(self, swap: Swap) -> Bool {
  swap.portions.any(portion => @is_unasked(portion.ingredient))
}
