// The second half of the interview, which asks about the cupboard one item at a time.
//
// It works out the best recipe that the cupboard might still allow, and asks about the first thing
// in it that's in doubt. So it never asks about anything that it wouldn't use. The labels of
// ready-made things come before all of that, since a line that's kept needs nothing.

import ./avoided_lines { is_avoided, needs_replacing }
import ./catalog { swaps_for }
import ./cooking { Answers }
import ./cupboard { Cupboard }
import ./foods { Food }
import ./ingredients { Ingredient }
import ./jobs { Job, Task }
import ./lines { Line }
import ./mixtures { is_allowed }
import ./naming { naming_of }
import ./plans { choose, no_plan_loses_fewer }
import ./recipe { Recipe }
import ./rewrite { rewrite }
import ./rewritten_parts { RewrittenPart, has_every_portion }
import ./tokens { tokenize }
import ./vocabulary { look_alikes }

pub data Question { ingredient: Ingredient, purpose: Purpose }

pub type Purpose =
  | stand_in(original: Text, jobs: List<Job>)
  | batch(original: Text, name: Text)
  | balance

// A recipe's staples are taken to be in the cupboard, unless she has said otherwise. That doesn't
// go for things like bananas, of which she may have just enough.
pub fn cupboard_for(recipe: Recipe, avoided: List<Food>, stock: Map<Ingredient, Bool>) -> Cupboard {
  claim result.avoided == avoided and not result.is_hopeful

  // Her answers stand, so she's never taken to have something that she has said no to.
  claim every ingredient, answer in stock { result.stock.get(ingredient) == answer }

  // All that's added is a yes for each staple that a line plainly is.
  claim every ingredient: Ingredient {
    is_assumed = recipe.lines().any(line => is_plainly_staple(line, ingredient))
    stock.has(ingredient)
      or result.stock.get(ingredient) == if is_assumed { some(true) } else { none }
  }

  var known = copy stock
  for line in recipe.lines() {
    ingredient = shelved_as(line.ingredient else continue)
    if is_staple(ingredient)
        and line.is_understood()
        and line.others.is_empty()
        and not names_look_alike(line)
        and not known.has(ingredient) {
      known[ingredient] = true
    }
  }

  Cupboard { avoided, stock: known }
}

spec fn is_plainly_staple(line: Line, ingredient: Ingredient) -> Bool {
  names_nothing_else = line.others.is_empty() and line.unknown_words.is_empty()
  line.ingredient is some(listed)
    and shelved_as(listed) == ingredient
    and is_staple(ingredient)
    and names_nothing_else
    and not names_look_alike(line)
}

// Powdered sugar shows that she has sugar.
fn shelved_as(listed: Ingredient) -> Ingredient {
  if listed.is_sugar() { :sugar } else { listed }
}

fn names_look_alike(line: Line) -> Bool {
  naming = naming_of(line)
  not line.is_corrected and look_alikes.any(name => naming.has(tokenize(name)))
}

fn is_staple(ingredient: Ingredient) -> Bool {
  ingredient.kind is :oil | :milk | :flour
    or ingredient is :baking_powder | :baking_soda | :sugar | :cornstarch | :vinegar
}

// The lines that have a question about their label. A second use goes by the first's.
pub fn labeled_lines(recipe: Recipe, avoided: [Food]) -> List<Line> {
  recipe.lines().filter(
    line => line.is_ready_made()
      and is_avoided(line, avoided)
      and line.label_key == line.correction_key
  )
}

pub fn next_label(recipe: Recipe, avoided: [Food]) -> Line? {
  // She's asked about just the lines that must be replaced and have no answer that stands.
  claim if result is some(line) {
    line.is_ready_made() and needs_replacing(line, avoided) and line.label != some(:no)
  } else {
    every line in recipe.lines() {
      is_asked = line.is_ready_made() and line.label_key == line.correction_key
      if is_asked and needs_replacing(line, avoided) { line.label == some(:no) }
    }
  }

  labeled_lines(recipe, avoided).first_where(line => line.label?.stands_for(avoided) != true)
}

pub fn is_finished(recipe: Recipe, answers: Answers, cupboard: Cupboard) -> Bool {
  next_label(recipe, cupboard.avoided) is none and next_question(recipe, answers, cupboard) is none
}

pub fn next_question(recipe: Recipe, answers: Answers, cupboard: Cupboard) -> Question? {
  // She's never asked twice, or asked for something that she couldn't eat.
  claim if result is some(question) {
    cupboard.is_unasked(question.ingredient) and is_allowed(question.ingredient, cupboard.avoided)
  }

  // The questions only stop once she has all that the best recipe left would bring in.
  claim if result is none {
    every done in rewrite(recipe, answers, Cupboard { ..cupboard, is_hopeful: true }) {
      has_swaps_for(done, cupboard)
    }
  }

  for done in rewrite(recipe, answers, Cupboard { ..cupboard, is_hopeful: true }) {
    if question_about(done, cupboard) is some(question) { return question }
  }

  none
}

fn question_about(done: RewrittenPart, cupboard: Cupboard) -> Question? {
  proved require done.follows_lines() and done.is_safe(Cupboard { ..cupboard, is_hopeful: true })
  proved require done.has_best_plans(Cupboard { ..cupboard, is_hopeful: true })
  claim if result is some(question) {
    cupboard.is_unasked(question.ingredient) and is_allowed(question.ingredient, cupboard.avoided)
  } else {
    has_swaps_for(done, cupboard)
  }

  for position, item in done.items {
    invariant every seen in done.items[..position] {
      not (cupboard.is_unasked(seen.ingredient) and is_from_swap(seen.ingredient, seen.line, done))
    }

    if not cupboard.is_unasked(item.ingredient) { continue }
    purpose = purpose_of(item.ingredient, item.line, done) else continue
    return Question { ingredient: item.ingredient, purpose }
  }

  // Each ingredient of a swap is among the items, so none is still in doubt.
  prove every at, replacement in done.replacements {
    if replacement is some(made) {
      every swap in made.plan.swaps { not cupboard.needs_asking(swap) }
    }
  } by {
    if replacement is some(made) { has_every_portion(done, at, made) }
  }

  none
}

// Once the questions stop, no line loses more jobs than it would if she'd listed her whole
// cupboard. The three parts are what `rewrite` gives for what's known, what's hoped for and what
// she has.
pub proof fn interview_loses_no_more(
  given: RewrittenPart,
  hoped: RewrittenPart,
  best: RewrittenPart,
  answers: Answers,
  known: Cupboard,
  whole: Cupboard,
) {
  require not whole.is_hopeful and whole.avoided == known.avoided
  require every ingredient: Ingredient {
    known.stock.get(ingredient) != false or whole.stock.get(ingredient) != true
  }

  require hoped.part == given.part and best.part == given.part
  require is_planned(given, answers, known) and is_planned(best, answers, whole)
  require is_planned(hoped, answers, Cupboard { ..known, is_hopeful: true })
    and has_swaps_for(hoped, known)
  claim every at in 0..given.part.lines.size {
    (given.replacements[at]?.plan.lost.size else 0)
      <= (best.replacements[at]?.plan.lost.size else 0)
  } by {
    if (given.replacements[at], hoped.replacements[at], best.replacements[at])
        is (some(hers), some(hope), some(other)) {
      (jobs, options) = (hers.task.jobs, swaps_for(hers.task))
      no_plan_loses_fewer(hers.plan, hope.plan, jobs, options, known)
      no_plan_loses_fewer(hope.plan, other.plan, jobs, options, Cupboard {
        ..known,
        is_hopeful: true,
      })
    }
  }
}

spec fn is_planned(done: RewrittenPart, answers: Answers, cupboard: Cupboard) -> Bool {
  done.accounts_for_jobs(answers, cupboard.avoided) and done.has_best_plans(cupboard)
}

spec fn has_swaps_for(done: RewrittenPart, cupboard: Cupboard) -> Bool {
  every replacement in done.replacements {
    if replacement is some(made) {
      every swap in made.plan.swaps { cupboard.can_make(swap) }
    }
  }
}

spec fn is_from_swap(ingredient: Ingredient, line: Size?, done: RewrittenPart) -> Bool {
  line is some(at)
    and done.replacements.get(at) is some(some(made))
    and made.plan.swaps.any(swap => swap.portions.any(portion => portion.ingredient == ingredient))
}

// This is none for a line that's kept, since that's hers already.
fn purpose_of(ingredient: Ingredient, line: Size?, done: RewrittenPart) -> Purpose? {
  claim (result is not none) == (line is none or is_from_swap(ingredient, line, done))

  at = line else return :balance
  replacement = try done.replacements[at]
  swap = try replacement.plan.swaps.first_where(
    swap => swap.portions.any(portion => portion.ingredient == ingredient)
  )
  if swap.is_batch { return :batch(done.part.lines[at].text, swap.name) }
  :stand_in(done.part.lines[at].text, replacement.task.jobs.filter(job => swap.jobs.has(job)))
}

// The shortest shopping list that would get a lost job back. It's empty if nothing allowed would.
pub fn would_restore(job: Job, task: Task, cupboard: Cupboard) -> List<Ingredient> {
  claim every ingredient in result { is_allowed(ingredient, cupboard.avoided) }

  options = swaps_for(task)
  var best = List<Ingredient>()
  for swap in options {
    if not swap.jobs.has(job) or not swap.is_allowed(cupboard.avoided) { continue }
    missing = swap.portions
      .map(portion => portion.ingredient)
      .filter(ingredient => not cupboard.has(ingredient))
    var restocked = copy cupboard
    for ingredient in missing { restocked.stock[ingredient] = true }
    is_shorter = best.is_empty() or missing.size < best.size
    if is_shorter and choose(task.jobs, options, restocked).covers(job) { best = missing }
  }

  best
}
