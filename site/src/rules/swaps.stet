// A swap is one way to do some of an ingredient's jobs. catalog.stet finds those for a role.

import ./amounts { large_egg }
import ./foods { Food }
import ./ingredients { Ingredient }
import ./jobs { Job }
import ./measures { Volume, cup }
import ./mixtures { is_allowed }

// A main swap takes the original's place, so a line gets at most one. A makeshift is a main swap
// that's only used when no proper one does as much. Helpers are added for the jobs that are left.
pub type Rank = main | makeshift | helper

// `per_cup` is how much to use for each cup of the original, or for each batch.
pub data Portion { ingredient: Ingredient, per_cup: Volume }

pub data Swap {
  name: Text,
  rank: Rank,
  jobs: List<Job>,
  portions: List<Portion>,
  // This says what to do with it, where that isn't just what was done with the original.
  how: Text = "",
  // This says how the dish will differ.
  effect: Text = "",
  is_fruit: Bool = false,
  is_batch: Bool = false,
  // These say how to make a batch, which takes too many words for its row.
  directions: Text = "",
}

pub fn Swap.is_allowed(self, avoided: [Food]) -> Bool {
  @portions.all(portion => is_allowed(portion.ingredient, avoided))
}

pub fn per_cup(ingredient: Ingredient, volume: Volume) -> Portion {
  Portion { ingredient, per_cup: volume }
}

pub fn per_egg(ingredient: Ingredient, volume: Volume) -> Portion {
  Portion { ingredient, per_cup: volume * cup / large_egg }
}

pub fn swap(
  name: Str,
  jobs: List<Job>,
  portions: List<Portion>,
  rank: Rank = :main,
  how: Str = "",
  effect: Str = "",
) -> Swap {
  Swap { name, rank, jobs, portions, how, effect }
}

// A swap of one ingredient, which goes by that ingredient's name.
pub fn single(
  portion: Portion,
  jobs: List<Job>,
  rank: Rank = :main,
  how: Str = "",
  effect: Str = "",
) -> Swap {
  swap(portion.ingredient.label, jobs, [portion], rank: rank, how: how, effect: effect)
}

// A swap of one ingredient, measure for measure.
pub fn equal(
  ingredient: Ingredient,
  jobs: List<Job>,
  rank: Rank = :main,
  how: Str = "",
  effect: Str = "",
) -> Swap {
  single(per_cup(ingredient, cup), jobs, rank: rank, how: how, effect: effect)
}

pub fn fruit(plain: Swap) -> Swap { Swap { ..plain, is_fruit: true } }
