// Rewrites a recipe: replaces each avoided line, and then balances the fat and the liquid. Last of
// all it takes sugar off, if her plant milk is sweetened. rewritten_parts.stet spells out the
// claims.

import ./avoided_lines { needs_replacing, stowaways }
import ./balance { Adjustment, Item, Quantity, Standing, Substance, find_adjustment, total }
import ./catalog { swaps_for }
import ./cooking { Answers, Dish }
import ./cupboard { Cupboard }
import ./foods { Food }
import ./lines { Line }
import ./measures { Units, cup, nearest }
import ./mixtures { allowed_if_its_parts_are }
import ./plans { choose }
import ./recipe { Part, Recipe }
import ./rewritten_parts {
  Replacement, RewrittenPart, Tally, are_portions, balancing_keeps_lines, belongs, is_balanced_from,
  is_usable, on_line, stand_for,
}
import ./sugar { sweetness_of }
import ./swaps { Portion }
import ./tasks { task_of, unknown_task }

pub fn rewrite(
  recipe: Recipe,
  answers: Answers,
  cupboard: Cupboard,
  is_milk_sweetened: Bool = false,
) -> List<RewrittenPart> {
  claim result.size == recipe.parts.size
  claim every at, done in result { done.part == recipe.parts[at] }
  claim every done in result {
    done.is_safe(cupboard) and done.accounts_for_jobs(answers, cupboard.avoided)
  }

  claim every done in result { done.has_best_plans(cupboard) }
  claim every done in result { done.follows_lines() }
  claim every done in result { done.is_balanced_modestly() }
  claim is_milk_sweetened or every done in result { done.has_all_its_sugar() }

  recipe.parts.map(part => {
    done = rewrite_part(part, answers, cupboard, recipe.units)
    if is_milk_sweetened { with_sweetened_milk(done) } else { done }
  })
}

fn rewrite_part(part: Part, answers: Answers, cupboard: Cupboard, units: Units) -> RewrittenPart {
  claim result.part == part and result.is_safe(cupboard)
  claim result.accounts_for_jobs(answers, cupboard.avoided)
  claim result.has_best_plans(cupboard)
  claim result.follows_lines()
  claim result.is_balanced_modestly()
  claim result.has_all_its_sugar()

  replacements = part.lines.map(line => replacement_for(line, part, answers, cupboard))
  (originals, swapped) = before_and_after(part, replacements, answers.dish(part), cupboard, units)

  (items, tallies) = balanced(originals, swapped, cupboard, units)
  spec changes = tallies.filter_map(tally => tally.adjustment)
  prove every at, line in part.lines {
    stand_for(on_line(items, at), line, replacements[at], changes)
  } by {
    balancing_keeps_lines(items, swapped, changes, at)
  }

  prove every change in changes { not change.becomes.ingredient.is_sugar() }
  proof allowed_if_its_parts_are(:sugar, cupboard.avoided)
  proof allowed_if_its_parts_are(:powdered_sugar, cupboard.avoided)

  RewrittenPart { part, replacements, items, tallies, units }
}

fn balanced(
  originals: [Item],
  swapped: [Item],
  cupboard: Cupboard,
  units: Units,
) -> (List<Item>, List<Tally>) {
  claim is_balanced_from(result.0, swapped, result.1.filter_map(tally => tally.adjustment))
  claim every item in result.0[swapped.size..] { cupboard.can_use(item.ingredient) }
  claim every tally in result.1 {
    if tally.adjustment is some(change) {
      change.is_modest(tally.substance) and change.becomes.microliters() > 0
    }
  }

  // The fat goes first, since more or less butter means more or less water too.
  var items = swapped.list(), adjustments = Map<Substance, Adjustment>()
  for substance in [Substance.fat, :liquid] {
    found =
      find_adjustment(items, substance, total(originals, substance), cupboard, units) else continue
    if found.at is some(at) { items[at] = found.becomes } else { items.push(found.becomes) }
    adjustments[substance] = found
  }

  tallies = Substance.all.map(substance => Tally {
    substance,
    original: total(originals, substance),
    swapped: total(swapped, substance),
    balanced: total(items, substance),
    adjustment: adjustments.get(substance),
  })

  (items, tallies)
}

// Sugar holds no liquid or fat, so the tallies stand.
fn with_sweetened_milk(done: RewrittenPart) -> RewrittenPart {
  proved require done.follows_lines() and done.sweetness == :as_usual
  claim result.is_sweetened_from(done) and result.follows_lines()

  brought_in = done.items.filter(item => done.brings_in(item))
  sweetness = sweetness_of(done.items, brought_in, done.units)
  var items = copy done.items
  if sweetness is :less_sugar(cut) and cut.at is some(at) { items[at] = cut.becomes }
  RewrittenPart { ..done, items, sweetness }
}

fn replacement_for(line: Line, part: Part, answers: Answers, cupboard: Cupboard) -> Replacement? {
  claim is_usable(result, line, cupboard)
  claim if result is some(done) {
    done.plan.is_best_of(swaps_for(done.task), done.task.jobs, cupboard)
  }

  if not needs_replacing(line, cupboard.avoided) { return none }
  task = task_of(line, part, answers) else unknown_task()
  Replacement { plan: choose(task.jobs, swaps_for(task), cupboard), task }
}

// Lists what was in a part, and what's in it once the swaps are made.
fn before_and_after(
  part: Part,
  replacements: [Replacement?],
  dish: Dish?,
  cupboard: Cupboard,
  units: Units,
) -> (List<Item>, List<Item>) {
  proved require replacements.size == part.lines.size
  proved require every at, line in part.lines { is_usable(replacements[at], line, cupboard) }
  claim every item in result.1 { belongs(item, part, cupboard) }
  claim every item in result.1 { item.line is some(at) and at < part.lines.size }
  claim every at, line in part.lines {
    stand_for(on_line(result.1, at), line, replacements[at], [])
  }

  var before = List<Item>(), after = List<Item>()
  for at, line in part.lines {
    invariant every item in after { item.line is some(from) and from < at }
    invariant every earlier in 0..at {
      stand_for(on_line(after, earlier), part.lines[earlier], replacements[earlier], [])
    }

    ingredient = line.ingredient else continue
    quantity: Quantity = if line.volume() is some(volume) {
      :as_written(volume)
    } else {
      :as_needed
    }

    if replacements[at] is some(done) {
      standing: Standing = if done.task.is_mixed_in() { :fixed } else { :set_aside }
      before.push(Item { line: at, ingredient, quantity, standing })
      after.append(items_for(done, line, at, units))
    } else {
      kept = Item {
        line: at,
        ingredient,
        quantity,
        standing: standing_of(line, dish, cupboard.avoided),
      }

      before.push(kept)
      after.push(kept)
    }
  }

  (before, after)
}

fn items_for(done: Replacement, line: Line, at: Size, units: Units) -> List<Item> {
  claim every item in result {
    done.plan.swaps.any(swap => swap.portions.any(portion => portion.ingredient == item.ingredient))
  }

  claim every item in result { item.line == some(at) }
  claim stand_for(result, line, some(done), [])

  var items = List<Item>()
  for index, swap in done.plan.swaps {
    invariant are_portions(items, done.plan.swaps[..index], line, [])

    standing: Standing = if not done.task.is_mixed_in() {
      :set_aside
    } else if swap.portions.size == 1 {
      :adjustable
    } else {
      :fixed
    }

    items.append(swap.portions.map(portion => Item {
      line: at,
      ingredient: portion.ingredient,
      quantity: scaled(portion, line, units),
      standing,
    }))
  }

  items
}

fn scaled(portion: Portion, line: Line, units: Units) -> Quantity {
  original = line.volume_to_replace() else return :as_needed
  exact = original * portion.per_cup / cup
  :measured(nearest(exact, portion.ingredient, line.units_for(portion.ingredient, units)))
}

// A line is only changed if the page is sure what it is and how much, and that it goes in the
// mixture. With meatballs or fritters, the oil is for the pan and the stock for the sauce. An oil
// that's no cooking oil may be far too strong to increase.
fn standing_of(line: Line, dish: Dish?, avoided: [Food]) -> Standing {
  if line.is_on_the_side or (dish == :patties and line.ingredient?.kind is not some(:milk | :egg)) {
    return :set_aside
  }

  is_sure = line.is_understood() and line.further_amount is none and not line.is_other_oil
  if is_sure and stowaways(line, avoided).is_empty() { :adjustable } else { :fixed }
}

// Ticking the box changes no swap, no tally, and no amount but that of one line of sugar in a part.
pub proof fn ticking_changes_only_sugar(recipe: Recipe, answers: Answers, cupboard: Cupboard) {
  spec unticked = rewrite(recipe, answers, cupboard)
  claim every at, done in rewrite(recipe, answers, cupboard, is_milk_sweetened: true) {
    done.is_sweetened_from(unticked[at])
  }
}
