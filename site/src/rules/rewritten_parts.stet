// A part of a recipe once it's rewritten, and what rewrite.stet claims of it.

import ./avoided_lines { is_kept_by_label, needs_replacing }
import ./balance { Adjustment, Item, Substance }
import ./catalog { swaps_for }
import ./cooking { Answers }
import ./cupboard { Cupboard }
import ./foods { Food }
import ./jobs { Task }
import ./lines { Line }
import ./measures { Units, cup, is_rounded_from }
import ./mixtures { is_allowed }
import ./plans { Plan }
import ./recipe { Part }
import ./sugar { Sweetness, is_mixed_in_plant_milk, is_of_heaviest_sugar, makes_up_for }
import ./swaps { Portion, Swap }
import ./tasks { task_of, unknown_task }

pub data Replacement { task: Task, plan: Plan }

// The milligrams of a substance in the recipe as it was, after the swaps, and after balancing.
pub data Tally {
  substance: Substance,
  original: Int,
  swapped: Int,
  balanced: Int,
  adjustment: Adjustment?,
}

pub data RewrittenPart {
  part: Part,
  // There's one of these for each line, which is none if the line is kept.
  replacements: List<Replacement?>,
  // This is everything in the new recipe that the table knows.
  items: List<Item>,
  tallies: List<Tally>,
  units: Units,
  sweetness: Sweetness = :as_usual,
}

pub fn RewrittenPart.has_new_mixture(self) -> Bool {
  is_measured = @tallies.any(tally => tally.original > 0)
  is_measured and @replacements.any(replacement => replacement?.task.is_mixed_in() == true)
}

// It stands in for one of her lines.
pub fn RewrittenPart.brings_in(self, item: Item) -> Bool {
  item.line is some(at) and @replacements.get(at) is some(some(_))
}

// The rest of this file is for the prover, and none of it runs.

// Each thing in the new recipe is either in the cupboard or was on the same line of the old recipe.
// None contains an avoided food, unless it's a line that's kept because its label rules them out.
pub spec fn RewrittenPart.is_safe(self, cupboard: Cupboard) -> Bool {
  @items.all(item => belongs(item, @part, cupboard))
}

pub spec fn belongs(item: Item, part: Part, cupboard: Cupboard) -> Bool {
  is_allowed_here = is_allowed(item.ingredient, cupboard.avoided)
  is_her_own = item.line is some(at)
    and at < part.lines.size
    and part.lines[at].ingredient == item.ingredient
    and (is_allowed_here or is_kept_by_label(part.lines[at], cupboard.avoided))
  is_her_own or (is_allowed_here and cupboard.can_use(item.ingredient))
}

// Just the lines with an avoided food and no label to clear them are replaced, and each of their
// jobs is covered or lost.
pub spec fn RewrittenPart.accounts_for_jobs(self, answers: Answers, avoided: [Food]) -> Bool {
  if @replacements.size != @part.lines.size { return false }
  every at, line in @part.lines {
    match @replacements[at] {
      none => not needs_replacing(line, avoided)
      some(done) => needs_replacing(line, avoided)
        and done.task == (task_of(line, @part, answers) else unknown_task())
        and done.plan.accounts_for(done.task.jobs)
    }
  }
}

// No job is given up lightly: each line has the best plan that its swaps and her cupboard allow.
pub spec fn RewrittenPart.has_best_plans(self, cupboard: Cupboard) -> Bool {
  every replacement in @replacements {
    if replacement is some(done) {
      done.plan.is_best_of(swaps_for(done.task), done.task.jobs, cupboard)
    }
  }
}

// Each adjustment is a modest one, and leaves something to measure.
pub spec fn RewrittenPart.is_balanced_modestly(self) -> Bool {
  has_modest_tallies = every tally in @tallies {
    if tally.adjustment is some(change) {
      change.is_modest(tally.substance) and change.becomes.microliters() > 0
    }
  }

  has_modest_tallies
    and if @sweetness is :less_sugar(cut) {
      cut.at is not none and cut.keeps_half() and cut.becomes.microliters() > 0
    }
}

spec fn RewrittenPart.changes(self) -> [Adjustment] {
  balancing = @tallies.filter_map(tally => tally.adjustment)
  if @sweetness is :less_sugar(cut) { balancing + [cut] } else { balancing }
}

// No sugar is adjusted, so each line of it has the amount that she wrote.
pub spec fn RewrittenPart.has_all_its_sugar(self) -> Bool {
  @sweetness == :as_usual
    and @changes().all(change => not change.becomes.ingredient.is_sugar())
    and every at, line in @part.lines {
      if line.ingredient is some(ingredient) and ingredient.is_sugar() {
        stand_for(on_line(@items, at), line, none, [])
      }
    }
}

pub spec fn RewrittenPart.is_sweetened_from(self, plain: RewrittenPart) -> Bool {
  if not identical(self, RewrittenPart { ..plain, items: @items, sweetness: @sweetness }) {
    return false
  }

  milks = plain.items.filter(item => plain.brings_in(item)).filter(is_mixed_in_plant_milk)
  if (@sweetness == :as_usual) != milks.is_empty() { return false }
  :less_sugar(cut) = @sweetness else return @items == plain.items
  is_of_heaviest_sugar(cut, plain.items)
    and makes_up_for(cut, milks.sum(milk => milk.microliters()))
    and @items.size == plain.items.size
    and every at, item in @items {
      item == if cut.at == some(at) { cut.becomes } else { plain.items[at] }
    }
}

// Nothing goes missing from the new recipe, and nothing gets in or changes without being reported.
pub spec fn RewrittenPart.follows_lines(self) -> Bool {
  if @replacements.size != @part.lines.size { return false }
  changes = @changes()
  has_lines = every at, line in @part.lines {
    stand_for(on_line(@items, at), line, @replacements[at], changes)
  }

  has_no_others = every item in @items {
    if item.line is some(at) { at < @part.lines.size } else { is_added(item, changes) }
  }

  has_lines and has_no_others
}

// So every ingredient of every chosen swap is in the new recipe, and a covered job really is done.
pub proof fn has_every_portion(done: RewrittenPart, at: Size, made: Replacement) {
  require done.follows_lines()
    and at < done.part.lines.size
    and done.replacements.get(at) == some(some(made))
  claim every swap in made.plan.swaps {
    every portion in swap.portions {
      done.items.any(item => item.line == some(at) and item.ingredient == portion.ingredient)
    }
  }
}

// An oil that's no cooking oil is never given a new amount, unless she avoids it and it's replaced.
pub proof fn other_oil_stays(done: RewrittenPart, at: Size) {
  require done.follows_lines() and at < done.part.lines.size
  require done.part.lines[at].is_other_oil and done.replacements.get(at) == some(none)
  claim every item in on_line(done.items, at) {
    item.quantity is not :measured(_) and item.microliters() == done.part.lines[at].microliters()
  }
}

// A line that could be made has nothing at all, or else one thing from each of its batch's choices,
// which she has and may eat.
pub proof fn batch_is_whole(done: RewrittenPart, at: Size, made: Replacement, cupboard: Cupboard) {
  require done.follows_lines() and done.has_best_plans(cupboard) and not cupboard.is_hopeful
  require at < done.part.lines.size and done.replacements.get(at) == some(some(made))

  spec items = on_line(done.items, at)
  claim if made.task.batch is some(batch) and not items.is_empty() {
    items.size == 3
      and fills(items[0], batch.choices().first, cupboard)
      and fills(items[1], batch.choices().second, cupboard)
      and fills(items[2], batch.choices().third, cupboard)
  }
}

spec fn fills(item: Item, choice: [Portion], cupboard: Cupboard) -> Bool {
  ingredient = item.ingredient
  choice.any(portion => portion.ingredient == ingredient)
    and (ingredient == :water or cupboard.stock.get(ingredient) == true)
    and is_allowed(ingredient, cupboard.avoided)
}

pub spec fn on_line(items: [Item], at: Int) -> [Item] {
  items.filter(item => item.line is some(line) and line == at)
}

// A kept line has its own ingredient. A replaced one has just the ingredients of its swaps, in
// order.
pub spec fn stand_for(
  items: [Item],
  line: Line,
  replacement: Replacement?,
  changes: [Adjustment],
) -> Bool {
  if replacement is some(done) { return are_portions(items, done.plan.swaps, line, changes) }
  if line.ingredient is none { return items.is_empty() }
  items.size == 1 and is_as_written(items[0], line, changes)
}

pub spec fn are_portions(items: [Item], swaps: [Swap], line: Line, changes: [Adjustment]) -> Bool {
  portions = swaps.flat_map(swap => swap.portions)
  items.size == portions.size
    and every at, item in items { is_portion(item, portions[at], line, changes) }
}

// It has the line's amount, unless it may be adjusted and was adjusted from that.
spec fn is_as_written(item: Item, line: Line, changes: [Adjustment]) -> Bool {
  if line.ingredient != item.ingredient { return false }
  if line.is_other_oil and item.standing == :adjustable { return false }
  written = line.microliters()
  if written == 0 { return item.quantity == :as_needed }
  (item.quantity is :as_written(volume) and volume == written)
    or (item.quantity is :measured(_)
      and item.standing == :adjustable
      and changes.any(change => change.becomes == item and change.was == written))
}

// It's in proportion to the line's amount, or was adjusted from something that is.
spec fn is_portion(item: Item, portion: Portion, line: Line, changes: [Adjustment]) -> Bool {
  if item.ingredient != portion.ingredient { return false }
  written = line.microliters_to_replace()
  if written == 0 { return item.quantity == :as_needed }
  exact = written * portion.per_cup / cup
  item.quantity is :measured(_)
    and (is_rounded_from(item.microliters(), exact)
      or changes.any(change => change.becomes == item and is_rounded_from(change.was, exact)))
}

spec fn is_added(item: Item, changes: [Adjustment]) -> Bool {
  item.quantity is :measured(_)
    and changes.any(change => change.at is none and change.becomes == item)
}

// Balancing leaves an item as it is, or changes its amount once and says so.
spec fn comes_from(item: Item, was: Item, changes: [Adjustment]) -> Bool {
  item == was
    or (item == Item { ..was, quantity: item.quantity }
      and item.quantity is :measured(_)
      and was.quantity != :as_needed
      and was.standing == :adjustable
      and changes.any(change => change.becomes == item and change.was == was.microliters()))
}

pub spec fn is_balanced_from(items: [Item], swapped: [Item], changes: [Adjustment]) -> Bool {
  items.size >= swapped.size and every at, item in items {
    if at < swapped.size {
      comes_from(item, swapped[at], changes)
    } else {
      item.line is none and is_added(item, changes)
    }
  }
}

pub proof fn balancing_keeps_lines(
  items: [Item],
  swapped: [Item],
  changes: [Adjustment],
  line: Int,
) {
  require is_balanced_from(items, swapped, changes)
  claim on_line(items, line).size == on_line(swapped, line).size
  claim every at, item in on_line(items, line) {
    comes_from(item, on_line(swapped, line)[at], changes)
  }

  if items.size > 0 {
    balancing_keeps_lines(
      items[..items.size - 1],
      swapped[..min(swapped.size, items.size - 1)],
      changes,
      line,
    )
  }
}

pub spec fn is_usable(replacement: Replacement?, line: Line, cupboard: Cupboard) -> Bool {
  done = replacement else return not needs_replacing(line, cupboard.avoided)
  line.ingredient is not none and done.plan.swaps.all(swap => cupboard.can_make(swap))
}
