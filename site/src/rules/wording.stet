// Sentences about lines and ingredients, which several screens share.

import ./avoided_lines { doubtful_words, is_kept_by_label, needs_replacing, stowaways }
import ./balance { Adjustment }
import ./foods { Food }
import ./ingredients { Ingredient }
import ./lines { Line }
import ./measures { Units, nearest }
import ./mixtures { contains, is_allowed, way_in }

// Joins words as in "egg, soy and gluten".
pub fn listed(words: [Text], last_joint: Str = "and") -> Text {
  if words.size <= 1 { return words.join("") }
  "{words[..words.size - 1].join(", ")} {last_joint} {words[words.size - 1]}"
}

pub fn labels(ingredients: [Ingredient]) -> Text {
  listed(ingredients.map(each_one => "{each_one.label}"))
}

pub fn avoided_words(avoided: [Food], last_joint: Str = "and") -> Text {
  listed(avoided.map(food => "{food.noun}"), last_joint: last_joint)
}

pub fn diet_words(avoided: [Food]) -> Text {
  if avoided.is_empty() {
    "No foods are being avoided"
  } else {
    "Rewritten to avoid {avoided_words(avoided)}"
  }
}

// As in "no egg or dairy".
pub fn none_of(foods: [Food]) -> Text { "no {avoided_words(foods, last_joint: "or")}" }

pub fn label_note(line: Line, avoided: [Food]) -> Text? {
  claim (result is not none) == is_kept_by_label(line, avoided)

  if not is_kept_by_label(line, avoided) { return none }
  "Use the one whose label shows {none_of(avoided)}."
}

// Says which avoided foods an ingredient has, and where any hidden ones are.
pub fn why_avoided(ingredient: Ingredient, avoided: [Food]) -> Text {
  foods = avoided.filter(food => contains(ingredient, food)).map(food => {
    source = way_in(ingredient, food).last() else return "{food.noun}"
    if source.label == food.noun { "{food.noun}" } else { "{food.noun} ({source.label})" }
  })

  "{if ingredient.food is none { "Often has" } else { "Contains" }} {listed(foods)}"
}

pub fn adjustment_words(change: Adjustment, units: Units) -> Text {
  (ingredient, gain) = (change.becomes.ingredient, change.becomes.volume() - change.was)
  amount = nearest(gain.abs(), ingredient, units).words()
  if change.at is none { return "{amount} {ingredient.label} added" }
  "{amount} {if gain > 0 { "more" } else { "less" }} {ingredient.label}"
}

// What the cook has to check for herself about a line, if anything.
pub fn warning(line: Line, avoided: [Food]) -> Text? {
  // A line that's kept goes without a warning just when all of it is known to be allowed.
  // A label that she has read speaks for the words of its name, and for that name said twice.
  spec by_label = is_kept_by_label(line, avoided)
  spec goes_on = any at in 0..line.unknown_words.size - 1 {
    line.unknown_words[at].lower_ascii() == "with"
  }

  spec is_known = line.ingredient is not none | some(:checked)
    and (line.unknown_words.is_empty() or (by_label and not goes_on))
    and line.unknown_in_remarks.is_empty()
  spec names_nothing_avoided = (every other in line.others {
    is_allowed(other, avoided)
      or (by_label and other == line.ingredient and not line.accompaniments.has(other))
  }) and every food in line.accompaniments { not line.is_corrected or is_allowed(food, avoided) }

  claim needs_replacing(line, avoided) or (result is none) == (is_known and names_nothing_avoided)

  // One that's replaced goes without just when nothing else goes with it, known or not.
  spec names_one_kind = every other in line.others { other.kind == line.ingredient?.kind }
  claim if needs_replacing(line, avoided) {
    (result is none)
      == (line.unknown_words.is_empty() and names_one_kind and line.further_amount is none)
  }

  if needs_replacing(line, avoided) and line.ingredient is some(ingredient) {
    return warning_if_replaced(line, ingredient)
  }

  unknown = doubtful_words(line, avoided)
  doubt = "The table doesn't know “{unknown.join(" ")}”, so check its label."
  uncorrected = if line.is_corrected and line.ingredient != :checked {
    line.accompaniments
  } else {
    []
  }

  in_passing = stowaways(line, avoided) + uncorrected.filter(food => not is_allowed(food, avoided))
  if not in_passing.is_empty() {
    named = "This line also names {labels(in_passing)}. Leave that out, or give it a line of its own to have it replaced."
    return if unknown.is_empty() { named } else { "{named} {doubt}" }
  }

  if line.ingredient is none {
    return "This isn't in the ingredient table, so check its label."
  }

  if line.ingredient == :checked {
    return "Only you have checked this, so look again if your diet changes."
  }

  if unknown.is_empty() { none } else { doubt }
}

// Replacing "butter or margarine" deals with both, but replacing "butter and sugar" loses the
// sugar.
fn warning_if_replaced(line: Line, ingredient: Ingredient) -> Text? {
  dropped = line.others.filter(other => other.kind != ingredient.kind)
  if not dropped.is_empty() {
    return "This whole line is replaced, though it also names {labels(dropped)}. If that's a separate ingredient, give it a line of its own."
  }

  if line.further_amount is some(words) {
    return "The replacement doesn't count “{words}”. If that's more to go in, give it a line of its own."
  }

  if line.is_understood() { return none }
  "The table doesn't know “{line.unknown_words.join(" ")}”, so check that this line really is {ingredient.label}."
}
